// Following a path over a period.

import pathtime { History, Holder, Id, Period, Removal, Whereabouts, root }
import ./helpers { Trip, after_trip, day, days, history_of }

const today = day(30)

fn holder(id: Int, periods: [Period], whereabouts: Whereabouts) -> Holder {
  Holder { item: Id(id), periods, whereabouts }
}

fn removed(n: Int, last_path: Str) -> Whereabouts { :removed(Removal { at: day(n), last_path }) }

test "a path is found for the part of the period before or after its folder's rename" {
  var history = history_of(["/Sales", "/Sales/EMEA"])
  history.rename(day(10), "/Sales", "Revenue")
  expect history.follow_during("/Sales/EMEA", days(5, 20), today)
    == [holder(2, [days(5, 10)], :lives_at("/Revenue/EMEA"))]
  expect history.follow_during("/Sales/EMEA", days(10, 20), today).is_empty()
  expect history.follow_during("/Revenue/EMEA", days(5, 10), today).is_empty()
  expect history.follow_during("/Revenue/EMEA", Period.always(), today)
    == [holder(2, [days(10)], :lives_at("/Revenue/EMEA"))]
}

test "an item that leaves a path and comes back is given once, with two stretches" {
  var history = history_of(["/a", "/b", "/a/x"])
  history.move(day(3), "/a/x", "/b")
  history.move(day(5), "/b/x", "/a")
  history.rename(day(6), "/a/x", "x")
  expect history.follow_during("/a/x", days(2, 8), today)
    == [holder(3, [days(2, 3), days(5, 8)], :lives_at("/a/x"))]
  expect history.follow_during("/a/x", days(3, 5), today).is_empty()
  expect history.follow_during("/b/x", Period.always(), today)
    == [holder(3, [days(3, 5)], :lives_at("/a/x"))]
}

test "now may be before, in or after the period" {
  var history = History.new()
  _ = history.create(day(2), "/a")
  _ = history.create(day(4), "/a/x")
  history.rename(day(6), "/a/x", "y")
  history.remove(day(8), "/a")
  expect history.follow_during("/a/x", days(1, 10), day(each(0, 3)))
    == [holder(2, [days(4, 6)], :not_yet_created)]
  expect history.follow_during("/a/x", days(1, 10), day(7))
    == [holder(2, [days(4, 6)], :lives_at("/a/y"))]
  expect history.follow_during("/a/x", days(1, 10), day(each(8, 30)))
    == [holder(2, [days(4, 6)], removed(8, "/a/y"))]
}

test "a path that's held only within one moment isn't found, and the root always is" {
  var history = history_of(["/a"])
  history.rename(day(2), "/a", "t")
  history.rename(day(2), "/t", "a")
  _ = history.create(day(3), "/b")
  history.remove(day(3), "/b")
  expect history.follow_during("//a/", Period.always(), today)
    == [holder(1, [days(1)], :lives_at("/a"))]
  expect history.follow_during(each("/t", "/b"), Period.always(), today).is_empty()
  expect history.follow_during("/", days(0, 5), today)
    == [Holder { item: root, periods: [days(0, 5)], whereabouts: :lives_at("/") }]
}

fn withdraw_last(edit history: History) {
  _ = history.correct([:withdraw(history.events().last() else panic("there are changes"))])
}

test "the answer follows corrections, and is the same after saving" {
  trip = each(Trip.all)
  var history = history_of(["/a"])
  _ = history.create(day(2), "/a/x")
  history.remove(day(4), "/a/x")
  expect after_trip(history, trip).follow_during("/a/x", Period.always(), today)
    == [holder(2, [days(2, 4)], removed(4, "/a/x"))]

  withdraw_last(edit history)
  expect after_trip(history, trip).follow_during("/a/x", Period.always(), today)
    == [holder(2, [days(2)], :lives_at("/a/x"))]

  withdraw_last(edit history)
  expect after_trip(history, trip).follow_during("/a/x", Period.always(), today).is_empty()
}

test "a reused path gives each of its items, in the order that they first had it" {
  var history = history_of(["/spare", "/a"])
  history.rename(day(3), "/a", "old")
  history.rename(day(3), "/spare", "a")
  history.remove(day(5), "/a")
  history.rename(day(5), "/old", "a")
  expect history.follow_during("/a", Period.always(), today) == [
    holder(2, [days(1, 3), days(5)], :lives_at("/a")),
    holder(1, [days(3, 5)], removed(5, "/a")),
  ]

  expect history.follow_during("/a", days(4, 6), today)
    == [holder(1, [days(4, 5)], removed(5, "/a")), holder(2, [days(5, 6)], :lives_at("/a"))]
}

test "a path is reused when its folder's is, and each item has its own whereabouts" {
  var history = history_of(["/Current", "/Current/x"])
  history.rename(day(2), "/Current", "2026")
  _ = history.create(day(2), "/Current")
  _ = history.create(day(4), "/Current/x")
  expect history.follow_during("/Current/x", Period.always(), day(3))
    == [holder(2, [days(1, 2)], :lives_at("/2026/x")), holder(4, [days(4)], :not_yet_created)]
}

test "an item that keeps its path while its folder is replaced has one stretch" {
  var history = history_of(["/a", "/a/x", "/new"])
  history.move(day(2), "/a/x", "/new")
  history.remove(day(2), "/a")
  history.rename(day(2), "/new", "a")
  expect history.follow_during("/a/x", Period.always(), today)
    == [holder(2, [days(1)], :lives_at("/a/x"))]
}

test "a path that's used for one microsecond is found, even at either end of time" {
  last = Moment.checked_from_micros(1 << 59) else panic("that is the last Moment")
  at = each(Period.always().from, day(1), last - 1us)
  var history = History.new()
  _ = history.create(at, "/a")
  history.rename(at + 1us, "/a", "b")
  expect history.follow_during("/a", Period.always(), at + 1us)
    == [holder(1, [Period.instant(at)], :lives_at("/b"))]
  expect history.follow_during("/b", Period.instant(at + 1us), at)
    == [holder(1, [Period.instant(at + 1us)], :lives_at("/a"))]
}
