// Corrections that add, withdraw and replace changes.

import pathtime { Event, History, Id, Period, Span, Step, root }
import ./helpers { Trip, after_trip, change, day, days, expect_refusal, history_of }

test "a creation that replaces a creation keeps its id and its contents" {
  var history = history_of(["/Sales"])
  _ = history.create(day(2), "/Sales/EMAE")
  _ = history.create(day(3), "/Sales/EMAE/Nordics")
  [_, typo, nordics] = history.events() else panic("there are three")
  too_late = Step.replace(typo, change(4, "/Sales/EMEA", :create))
  expect_refusal(edit history, :correction([too_late]), :event(nordics), :no_such_parent)

  corrected = history.correct([:replace(typo, change(1, "/Sales/EMEA", :create))])
  expect corrected.items == [Id(2)] and corrected.settled.is_empty()
  expect history.paths(Id(2)) == [Span { path: "/Sales/EMEA", period: days(1) }]
  expect history.paths(Id(3)) == [Span { path: "/Sales/EMEA/Nordics", period: days(3) }]
  expect history.create(day(5), "/next") == Id(4)
}

test "a withdrawn creation's id is retired for good" {
  var history = history_of(["/a", "/b", "/b/x"])
  [_, b, x] = history.events() else panic("there are three")
  expect_refusal(edit history, :correction([:withdraw(b)]), :event(x), :no_such_parent)
  expect history.correct([:withdraw(b), :withdraw(x)]).items == [Id(2), Id(3)]

  history = after_trip(history, each(Trip.all))
  for item in [Id(2), Id(3)] {
    expect history.paths(item).is_empty() and history.lifetime(item) is none
  }

  expect history.under(root, Period.always()).map(one => one.item) == [Id(1)]
  expect_refusal(edit history, :correction([:withdraw(b)]), :event(b), :no_such_change)
  expect history.create(day(1), "/b") == Id(4)
}

test "withdrawing a removal leaves the item and its contents in place" {
  var history = history_of(["/a", "/a/x"])
  history.remove(day(2), "/a")
  expect history.correct([:withdraw(history.events()[2])]).items == [Id(1)]
  expect history == history_of(["/a", "/a/x"])
}

test "a replacement with the same moment keeps its place in that moment" {
  var history = history_of(["/a", "/b"])
  history.rename(day(2), "/a", "t")
  history.rename(day(2), "/b", "a")
  history.rename(day(2), "/t", "b")
  [_, _, first, second, _] = history.events() else panic("there are five")
  later = Step.replace(first, change(3, "/a", :rename("t")))
  expect_refusal(edit history, :correction([later]), :event(second), :name_taken)

  expect history.correct([:replace(first, change(2, "/a", :rename("u")))]).items == [Id(1)]
  expect history.paths(Id(1)).last() == Span { path: "/b", period: days(2) }
  expect history.paths(Id(2)).last() == Span { path: "/a", period: days(2) }
}

test "of events that are alike, a step names the last that's left" {
  var history = history_of(["/a"])
  history.rename(day(2), "/a", "b")
  history.rename(day(2), "/b", "a")
  history.rename(day(2), "/a", "b")
  before = history
  events = before.events()
  expect events[1] == events[3]
  step = Step.withdraw(events[1])
  expect_refusal(edit history, :correction([step, step, step]), :event(events[1]), :no_such_change)
  expect history.correct([]).items.is_empty() and history == before

  expect history.correct([step]).items == [Id(1)]
  expect history.paths(Id(1)) == [Span { path: "/a", period: days(1) }]
  expect history.events() == events[..3]

  history = copy before
  _ = history.correct([
    :replace(events[1], change(2, "/a", :rename("last"))),
    :replace(events[1], change(2, "/a", :rename("first"))),
  ])

  expect history.path_at(Id(1), day(2)) == "/last"
}

test "new changes follow the recorded ones of their moment, in the order of the steps" {
  var history = history_of(["/a"])
  _ = history.create(day(2), "/b")
  corrected = history.correct([
    :add(change(3, "/c/b/late", :create)),
    :add(change(2, "/c", :create)),
    :replace(history.events()[0], change(2, "/c/a", :create)),
    :add(change(2, "/b", :move("/c"))),
  ])

  expect corrected.items == [Id(4), Id(3), Id(1), Id(2)]
  expect history.events().map(event => Int(event.item)) == [2, 3, 1, 2, 4]
}

test "a replacement of another kind neither keeps nor passes on an id" {
  var history = history_of(["/a", "/b"])
  history.rename(day(2), "/a", "c")
  [_, b, renaming] = history.events() else panic("there are three")
  corrected = history.correct([
    :replace(b, change(1, "/a", :rename("d"))),
    :replace(renaming, change(2, "/b", :create)),
  ])

  expect corrected.items == [Id(1), Id(3)] and history.lifetime(Id(2)) is none
}

test "a step that names no change is refused before anything else" {
  var history = history_of(["/a", "/b"])
  _ = history.correct([:withdraw(history.events()[1])])
  [mark, a] = history.events() else panic("there are two")
  unknown = each(mark, Event { ..a, parent_path: none }, Event { ..a, at: day(9) })
  steps: List<Step> = [
    :add(change(0, "/nowhere/x", :create)),
    :replace(unknown, change(1, "/c", :create)),
    :withdraw(Event { ..a, at: day(0) }),
  ]

  expect_refusal(edit history, :correction(steps), :event(unknown), :no_such_change)
}

test "a refusal of a step says what was wrong" {
  var history = History.new()
  step = Step.withdraw(history_of(["/a"]).events()[0])
  _ = history.correct([step]) catch refusal {
    expect "{refusal}"
      == "can't correct the event for item 1 at 1970-01-02T00:00:00.000Z: "
        + "the history has no such change, or an earlier step has named it"
    return
  }

  panic("it was accepted")
}

test "a change can be added in a place that a later step frees" {
  var history = history_of(["/a"])
  _ = history.create(day(3), "/b")
  again = change(2, "/a", :create)
  expect_refusal(edit history, :correction([:add(again)]), :change(again), :name_taken)

  corrected = history.correct([:add(again), :withdraw(history.events()[0])])
  expect corrected.items == [Id(3), Id(1)] and corrected.settled.is_empty()
  expect history.paths(Id(1)).is_empty()
  expect history.paths(Id(3)) == [Span { path: "/a", period: days(2) }]
}
