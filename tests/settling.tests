// Corrections that put another item at a path that a recorded change was given.

import pathtime { Corrected, Event, History, Id, OnReuse, Period, Refusal, Span, Step }
import ./helpers { Trip, after_trip, change, day, days, expect_refusal, history_of }

test "withdrawing a removal and the creation after it needs a choice" {
  var history = history_of(["/a", "/a/x"])
  history.remove(day(2), "/a")
  _ = history.create(day(3), "/a")
  _ = history.create(day(4), "/a/y")
  before = history
  [_, _, removal, again, y] = before.events() else panic("there are five")
  expect history.correct([:withdraw(removal)]) fails Refusal {
    subject: :event(again),
    reason: :name_taken,
  }

  both: List<Step> = [:withdraw(removal), :withdraw(again)]
  expect history.correct(both) fails Refusal { subject: :event(y), reason: :path_reused }
  expect history.correct(both, :keep_items) fails Refusal {
    subject: :event(y),
    reason: :no_such_parent,
  }

  expect history == before

  expect history.correct(both, :go_by_paths) == Corrected { items: [Id(1), Id(3)], settled: [y] }
  expect history.lifetime(Id(1)) == days(1) and history.lifetime(Id(2)) == days(1)
  expect history.paths(Id(3)).is_empty()
  expect history.paths(Id(4)) == [Span { path: "/a/y", period: days(4) }]
  expect history.under(Id(1), Period.always()).map(one => one.item) == [Id(2), Id(4)]
}

fn finance() -> History {
  var history = history_of(["/Finance", "/Finance/Current"])
  _ = history.create(day(4), "/Finance/Current/budget")
  _ = history.create(day(5), "/Finance/Current/budget/draft")
  history.rename(day(6), "/Finance/Current", "2027")
  history
}

fn late_log() -> List<Step> {
  [
    :add(change(2, "/Finance/Current", :rename("2026"))),
    :add(change(2, "/Finance/Current", :create)),
  ]
}

test "going by paths gives later changes to the new folder" {
  var history = finance()
  [_, _, budget, _, renaming] = history.events() else panic("there are five")
  expect history.correct(late_log()) fails Refusal { subject: :event(budget), reason: :path_reused }
  expect history.correct(late_log(), :go_by_paths)
    == Corrected { items: [Id(2), Id(5)], settled: [budget, renaming] }

  expect history.path_at(Id(2), day(7)) == "/Finance/2026"
  expect history.path_at(Id(5), day(7)) == "/Finance/2027"
  expect history.path_at(Id(4), day(7)) == "/Finance/2027/budget/draft"
}

test "keeping items gives later changes the old folder's real path" {
  var history = finance()
  [_, _, budget, draft, renaming] = history.events() else panic("there are five")
  expect history.correct(late_log(), :keep_items)
    == Corrected { items: [Id(2), Id(5)], settled: [budget, renaming] }

  history = after_trip(history, each(Trip.all))
  expect history.path_at(Id(2), day(7)) == "/Finance/2027"
  expect history.path_at(Id(5), day(7)) == "/Finance/Current"
  expect history.path_at(Id(4), day(7)) == "/Finance/2027/budget/draft"

  // The draft's path names nothing, so it's left as it is.
  expect history.events().has(draft)

  rewritten = Event { ..budget, parent_path: "/Finance/2026" }
  expect history.record_all([
    change(3, "/Finance/2026", :rename("old")),
    change(3, "/Finance/2026", :create),
  ]) fails Refusal { subject: :event(rewritten), reason: :path_reused }
}

test "a change can be replaced to keep it with its item while the rest go by paths" {
  var history = finance()
  [_, _, budget, _, renaming] = history.events() else panic("there are five")
  steps = late_log() + [Step.replace(budget, change(4, "/Finance/2026/budget", :create))]
  expect history.correct(steps, :go_by_paths).settled == [renaming]
  expect history.path_at(Id(4), day(7)) == "/Finance/2026/budget/draft"
  expect history.path_at(Id(5), day(7)) == "/Finance/2027"
}

test "only the reused path of a move is settled" {
  var history = history_of(["/a", "/b"])
  history.move(day(3), "/a", "/b")
  moved = history.events()[2]
  (reused, on_reuse, expected): (Text, OnReuse, Event) = each(
    ("/a", :go_by_paths, Event { ..moved, item: Id(3) }),
    ("/b", :go_by_paths, Event { ..moved, effect: :moved(Id(3)) }),
    ("/a", :keep_items, Event { ..moved, item_path: "/c" }),
    ("/b", :keep_items, Event { ..moved, parent_path: "/d" }),
  )

  steps: List<Step> = [
    :add(change(2, "/a", :rename("c"))),
    :add(change(2, "/b", :rename("d"))),
    :add(change(2, reused, :create)),
  ]

  expect history.correct(steps, on_reuse).settled == [moved]
  expect history.events().last() == expected
}

test "a change that's impossible once it's settled is refused as it was listed" {
  var history = history_of(["/a"])
  _ = history.create(day(3), "/a/x")
  before = history
  x = before.events()[1]
  steps: List<Step> = [
    :add(change(2, "/a", :rename("b"))),
    :add(change(2, "/a", :create)),
    :add(change(2, "/a/x", :create)),
  ]

  expect history.correct(steps, :go_by_paths) fails Refusal {
    subject: :event(x),
    reason: :name_taken,
  }

  expect history == before
}

test "a move is settled when its parent's path is reused after a backdated rename" {
  var history = history_of(["/a"])
  _ = history.create(day(3), "/b")
  history.move(day(4), "/b", "/a")
  history.rename(day(2), "/a", "c")
  moved = history.events()[3]
  steps: List<Step> = [:add(change(2, "/a", :create))]
  expect_refusal(edit history, :correction(steps), :event(moved), :path_reused)

  (on_reuse, path, expected): (OnReuse, Text, Event) = each(
    (:keep_items, "/c/b", Event { ..moved, parent_path: "/c" }),
    (:go_by_paths, "/a/b", Event { ..moved, effect: :moved(Id(3)) }),
  )

  expect history.correct(steps, on_reuse) == Corrected { items: [Id(3)], settled: [moved] }
  expect history.paths(Id(2)).last() == Span { path, period: days(4) }
  expect history.events().last() == expected
}
