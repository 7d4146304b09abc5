import pathtime { Action, Change, History, Reason, Refusal, Span, root }
import ./helpers { day, days, history_of, item_at }

test "a path means what it meant on the date" {
  var history = history_of(["/Sales", "/Overseas"])
  emea = history.create(day(2), "/Sales/EMEA")
  history.rename(day(3), "/Sales", "Revenue")
  history.move(day(4), "/Revenue/EMEA", "/Overseas")
  history.remove(day(5), "/Overseas")

  n = each(0..7)
  expect history.resolve("/Sales/EMEA", day(n)) == if n == 2 { emea } else { none }
  expect history.resolve("/Revenue/EMEA", day(n)) == if n == 3 { emea } else { none }
  expect history.resolve("/Overseas/EMEA", day(n)) == if n == 4 { emea } else { none }
  expect history.resolve("/", day(n)) == root
}

test "a change takes effect at its own moment" {
  history = history_of(["/a"])
  expect history.resolve("/a", day(1) - 1us) is none
  expect history.resolve("/a", day(1)) is not none
}

test "a reused name is a new item, without the old one's contents" {
  var history = history_of(["/a", "/a/x"])
  history.remove(day(2), "/a")
  second = history.create(day(each(2, 3)), "/a")
  expect history.resolve("/a", day(1)) is some(first) and first != second
  expect history.resolve("/a/x", day(3)) is none
}

test "two items can trade names at one moment, by way of a spare name" {
  var history = history_of(["/a", "/b"])
  history.rename(day(2), "/a", "spare")
  history.rename(day(2), "/b", "a")
  history.rename(day(2), "/spare", "b")
  expect history.resolve("/a", day(2)) == history.resolve("/b", day(1))
  expect history.resolve("/b", day(2)) == history.resolve("/a", day(1))
  expect history.resolve("/spare", day(2)) is none
}

test "a move of thousands of items is stored once" {
  var history = history_of(["/a", "/b"])
  for n in 0..3000 { _ = history.create(day(1), "/a/{n}") }
  history.move(day(2), "/a", "/b")
  expect history.events().size == 3003
  expect history.resolve("/b/a/2999", day(2)) is some(item)
    and history.resolve("/a/2999", day(1)) == item
}

test "a change that leaves an item where it is, is accepted" {
  var history = history_of(["/a"])
  history.rename(day(2), "/a", "a")
  history.move(day(2), "/a", "/")
  expect history.resolve("/a", day(2)) == history.resolve("/a", day(1))
}

const impossible: List<(Text, Action, Reason)> = [
  ("/a", :create, :name_taken),
  ("/c/x", :create, :no_such_parent),
  ("/", :create, :is_root),
  ("/a", :rename("b"), :name_taken),
  ("/a", :rename(""), :bad_name),
  ("/a", :rename("b/c"), :bad_name),
  ("/c", :rename("d"), :no_such_item),
  ("/", :rename("d"), :is_root),
  ("/a/b", :move("/"), :name_taken),
  ("/a", :move("/a"), :inside_itself),
  ("/a", :move("/a/b"), :inside_itself),
  ("/a", :move("/c"), :no_such_parent),
  ("/", :move("/a"), :is_root),
  ("/c", :remove, :no_such_item),
  ("/", :remove, :is_root),
]

test "an impossible change is refused, with its reason" {
  (path, action, reason) = each(impossible)
  change = Change { at: day(2), path, action }
  var history = history_of(["/a", "/a/b", "/b"])
  before = history
  expect history.record(change) fails Refusal { subject: :change(change), reason }
  expect history == before
}

test "a refusal says what was refused, and why" {
  (action, verb, why): (Action, Str, Str) = each(
    (:create, "create", "parent"),
    (:rename("c"), "rename", "item"),
    (:move("/"), "move", "item"),
    (:remove, "remove", "item"),
  )

  var history = History.new(), message = ""
  _ = history.record(Change { at: day(1), path: "/a/b", action }) catch refusal {
    message = "{refusal}"
  }

  expect message
    == "can't {verb} /a/b at 1970-01-02T00:00:00.000Z: the {why} doesn't exist at that time"
}

test "a name with a slash can be percent-encoded" {
  var history = history_of(["/a"])
  history.rename(day(2), "/a", "A/V".percent_encode())
  expect history.resolve("/A%2FV", day(2)) is not none
}

test "names are kept and compared exactly" {
  name = each(" a", "a ", "A", "a\t", "%61", "..")
  var history = history_of(["/a", "/b", "/b/a", "/b/x"])
  created = history.create(day(2), name)
  history.rename(day(2), "/b/x", name)
  history.move(day(3), "/a", name)
  history.remove(day(4), name)

  expect history.paths(created) == [Span { path: "/{name}", period: days(2, 4) }]
  expect history.path_at(item_at(history, "/b/x"), day(4)) == "/b/{name}"
  expect history.path_at(item_at(history, "/a"), day(3)) == "/{name}/a"
}
