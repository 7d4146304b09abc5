import pathtime { Descendant, Id, Period, root }
import ./helpers { day, days, history_of, item_at }

test "an item is under an ancestor only while its whole chain of parents is" {
  var history = history_of(["/a", "/b", "/b/x"])
  history.move(day(2), "/b", "/a")
  history.move(day(4), "/a/b", "/")
  _ = history.create(day(5), "/b/passing")
  history.remove(day(6), "/b/passing")
  history.move(day(6), "/b/x", "/a")

  a = item_at(history, "/a")
  expect history.under(a, days(3, 9)) == [
    Descendant { item: item_at(history, "/b"), periods: [days(3, 4)] },
    Descendant { item: item_at(history, "/b/x"), periods: [days(3, 4), days(6, 9)] },
  ]
  expect history.under(a, each(days(1, 2), days(4, 6), Period.instant(day(4)))).is_empty()
}

test "renames and moves inside the ancestor, or of it, don't split a period" {
  var history = history_of(["/a", "/a/b", "/a/x"])
  history.rename(day(2), "/a", "c")
  history.move(day(3), "/c/x", "/c/b")
  history.rename(day(4), "/c/b/x", "y")
  found = history.under(item_at(history, "/a"), Period.always())
  expect found.size == 2 and found.all(descendant => descendant.periods == [days(1)])
}

test "a search ends with its ancestor, and ignores an item that takes its name" {
  var history = history_of(["/a", "/a/b", "/a/b/x"])
  history.remove(day(2), "/a")
  for path in ["/a", "/a/b", "/a/b/x"] { _ = history.create(day(2), path) }
  expect history.under(item_at(history, "/a/b"), Period.always())
    == [Descendant { item: item_at(history, "/a/b/x"), periods: [days(1, 2)] }]
  expect history.under(root, Period.always()).size == 6
}

test "a parent and its child can trade places" {
  var history = history_of(["/a", "/a/b", "/a/x"])
  history.move(day(2), "/a/b", "/")
  history.move(day(2), "/a", "/b")
  expect history.under(item_at(history, "/a"), Period.always()) == [
    Descendant { item: item_at(history, "/a/b"), periods: [days(1, 2)] },
    Descendant { item: item_at(history, "/a/x"), periods: [days(1)] },
  ]
}

test "a search tells apart changes that are a microsecond apart" {
  var history = history_of(["/a", "/b", "/x"])
  history.move(day(2), "/b", "/a")
  history.move(day(2) + 1us, "/x", "/a/b")
  history.move(day(2) + 2us, "/a/b", "/")
  expect history.under(item_at(history, "/a"), Period.always()) == [
    Descendant {
      item: item_at(history, "/b"),
      periods: [Period { from: day(2), until: day(2) + 2us }],
    },
    Descendant { item: item_at(history, "/x"), periods: [Period.instant(day(2) + 1us)] },
  ]
}

test "a folder that comes back brings what it holds by then" {
  var history = history_of(["/A", "/B", "/B/p", "/B/p/x"])
  history.move(day(2), "/B/p", "/A")
  history.move(day(3), "/A/p", "/B")
  _ = history.create(day(4), "/B/p/y")
  history.move(day(4), "/B/p/x", "/B")
  history.move(day(5), "/B/p", "/A")
  history.remove(day(6), "/A")
  expect history.under(Id(1), Period.always()) == [
    Descendant { item: Id(3), periods: [days(2, 3), days(5, 6)] },
    Descendant { item: Id(4), periods: [days(2, 3)] },
    Descendant { item: Id(5), periods: [days(5, 6)] },
  ]

  expect history.under(Id(1), days(3, 5)).is_empty()
  expect history.under(Id(2), days(3, 5)) == [
    Descendant { item: Id(3), periods: [days(3, 5)] },
    Descendant { item: Id(4), periods: [days(3, 5)] },
    Descendant { item: Id(5), periods: [days(4, 5)] },
  ]
}

expect history_of(["/a"]).under(Id(9), Period.always()).is_empty()
