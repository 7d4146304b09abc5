// Backdated changes that put another item at a path that a later change was given.

import json
import pathtime { Action, Change, Event, History, Id, Refusal, Removal, Span }
import ./helpers { Trip, after_trip, change, day, days, expect_refusal, history_of }

// Expects the batch to be refused for reusing a path of the history's last event.
fn expect_reuse(edit history: History, changes: [Change]) {
  last = history.events().last() else panic("there's a later change")
  expect_refusal(edit history, :batch(changes), :event(last), :path_reused)
}

test "a late log can't put a later creation in last year's folder" {
  var history = history_of(["/Finance", "/Finance/Current"])
  _ = history.create(day(4), "/Finance/Current/budget")
  expect_reuse(edit history, [
    change(2, "/Finance/Current", :rename("2026")),
    change(2, "/Finance/Current", :create),
  ])

  expect history.events().size == 3
  expect history.resolve("/Finance/Current/budget", day(5)) == Id(3)
  expect history.create(day(5), "/next") == Id(4)
}

test "the path of a removal still counts after its item is renamed" {
  var history = history_of(["/a"])
  history.remove(day(4), "/a")
  history.rename(day(2), "/a", "b")
  history = after_trip(history, each(Trip.all))
  expect history.follow("/a", day(1), day(5))?.whereabouts
    == :removed(Removal { at: day(4), last_path: "/b" })

  expect_reuse(edit history, [change(3, "/a", :create)])
  expect history.create(day(4), "/a") == Id(2)
}

test "neither of a move's paths can be reused" {
  path = each("/a", "/x")
  var history = history_of(["/a", "/x"])
  history.move(day(4), "/x", "/a")
  expect_reuse(edit history, [change(2, path, :rename("b")), change(3, path, :create)])
}

test "reusing an ancestor's name is refused only if the whole path then names another item" {
  var history = history_of(["/a", "/a/x", "/c", "/c/x"])
  history.rename(day(4), "/a/x", "y")
  history.rename(day(2), "/a", "b")
  expect_reuse(edit history, [change(3, "/c", :rename("a"))])
  _ = history.create(day(3), "/a")
  expect history.path_at(Id(2), day(5)) == "/b/y"
}

test "a path can be reused for a while, if it's given back before the later change" {
  var history = history_of(["/a"])
  history.remove(day(5), "/a")
  _ = history.record_all([
    change(2, "/a", :rename("b")),
    change(2, "/a", :create),
    change(3, "/a", :remove),
    change(4, "/b", :rename("a")),
  ])

  expect history.paths(Id(1)) == [
    Span { path: "/a", period: days(1, 2) },
    Span { path: "/b", period: days(2, 4) },
    Span { path: "/a", period: days(4, 5) },
  ]

  expect history.paths(Id(2)) == [Span { path: "/a", period: days(2, 3) }]
}

test "later changes with one moment have their paths read in their order" {
  var history = history_of(["/a", "/b"])
  for (path, name) in [("/a", "t"), ("/b", "a"), ("/t", "b"), ("/a", "c")] {
    history.rename(day(4), path, name)
  }

  _ = history.create(day(2), "/d")
  expect history.path_at(Id(1), day(4)) == "/b" and history.path_at(Id(2), day(4)) == "/c"
}

test "a history that was saved without its paths is protected too" {
  var history = json.decode<History>(
    `[{"at":"1970-01-01T00:00:01.000Z","item":1,"effect":{"created":{"parent":0,"name":"a"}}},`
      + `{"at":"1970-01-01T00:00:04.000Z","item":1,"effect":"removed"}]`
  )

  history.rename(Moment.epoch() + 2s, "/a", "b")
  expect_reuse(edit history, [Change { at: Moment.epoch() + 3s, path: "/a", action: :create }])
}

test "the reason is the reuse, even if the later change's item would be gone too" {
  var history = history_of(["/a"])
  history.remove(day(4), "/a")
  expect_reuse(edit history, [change(2, "/a", :remove), change(3, "/a", :create)])
}

test "a list of events is refused if a path in it names another item" {
  removal = Event { at: day(2), item: Id(1), effect: :removed, item_path: each("/b", "b/", "/") }
  saved = history_of(["/a", "/b"]).events() + [removal]
  expect History.from_events(saved) fails Refusal { subject: :event(removal), reason: :path_reused }
  expect json.try_decode<History>(json.encode(saved)) is none
}

test "the refusal says that a path would name another item" {
  var history = history_of(["/a"]), message = ""
  history.remove(day(4), "/a")
  history.rename(day(2), "/a", "b")
  _ = history.create(day(3), "/a") catch refusal { message = "{refusal}" }
  expect message
    == "the event recorded for item 1 at 1970-01-05T00:00:00.000Z can't stand: "
      + "a path that was given for that change would name another item"
}
