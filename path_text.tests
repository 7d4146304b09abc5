expect parse(each("/a/b", "a/b", "/a/b/", "//a//b")) == ["a", "b"]
expect parse(each("", "/")).is_empty()
expect parse_given("") is none and parse_given(each("/", "//")) is some([])
expect parse("/ a/../B") == [" a", "..", "B"]
expect format([]) == "/" and format(["a", "b"]) == "/a/b"

test "a path reads back as the names that it was made from" (texts: List<Text>) {
  names = texts.filter(text => is_name(text))
  expect parse(format(names)) == names
}
