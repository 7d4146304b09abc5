import pathtime { Id, Period, Span, root }
import ./helpers { day, days, history_of, item_at }

test "an item's paths include the changes to its ancestors" {
  var history = history_of(["/a", "/a/b", "/c"])
  item = history.create(day(2), "/a/b/x")
  history.rename(day(3), "/a", "d")
  history.move(day(4), "/d/b", "/c")
  history.rename(day(5), "/d", "no longer an ancestor")
  history.rename(day(6), "/c/b/x", "y")
  history.remove(day(7), "/c")

  expect history.paths(item) == [
    Span { path: "/a/b/x", period: days(2, 3) },
    Span { path: "/d/b/x", period: days(3, 4) },
    Span { path: "/c/b/x", period: days(4, 6) },
    Span { path: "/c/b/y", period: days(6, 7) },
  ]
  expect history.lifetime(item) == days(2, 7)
  expect [1, 2, 6, 7].map(n => history.path_at(item, day(n))) == [none, "/a/b/x", "/c/b/y", none]
}

test "a path that comes back is listed again" {
  var history = history_of(["/a"])
  history.rename(day(2), "/a", "b")
  history.rename(day(3), "/b", "a")
  expect history.paths(item_at(history, "/a")).map(span => span.path[..]) == ["/a", "/b", "/a"]
}

test "a new parent with the old one's path doesn't split a span" {
  var history = history_of(["/a", "/a/x"])
  history.rename(day(2), "/a", "old")
  _ = history.create(day(2), "/a")
  history.move(day(2), "/old/x", "/a")
  history.remove(day(2), "/old")
  expect history.paths(item_at(history, "/a/x")) == [Span { path: "/a/x", period: days(1) }]
}

test "an item that's removed as it's created never has a path" {
  var history = history_of(["/a"])
  item = history.create(day(2), "/a/x")
  history.remove(day(2), each("/a", "/a/x"))
  expect history.paths(item).is_empty() and history.lifetime(item) is none
}

test "an item that's moved into a folder that only lasts for that moment goes with it" {
  var history = history_of(["/x"])
  _ = history.create(day(2), "/passing")
  history.move(day(2), "/x", "/passing")
  history.remove(day(2), "/passing")
  expect history.lifetime(item_at(history, "/x")) == days(1, 2)
}

test "the root has always existed, and an unknown id never has" {
  history = history_of(["/a"])
  expect history.paths(root) == [Span { path: "/", period: Period.always() }]
  unknown = Id(each(-1, 2))
  expect history.paths(unknown).is_empty() and history.path_at(unknown, day(1)) is none
}

test "changes can be dated at the first and last moments" {
  first = Period.always().from
  last = Moment.checked_from_micros(1 << 59) else panic("that is a Moment")
  var history = history_of([])
  item = history.create(first, "/a")
  history.rename(last, "/a", "b")
  expect history.paths(item) == [
    Span { path: "/a", period: Period { from: first, until: last } },
    Span { path: "/b", period: Period { from: last } },
  ]

  expect history.lifetime(item) == Period.always()
  history.remove(last, "/b")
  expect history.lifetime(item) == Period { from: first, until: last }
}
