import pathtime { Action, Change, History, Id, Period, Reason, Refusal, Span, Step, Subject }
import ./helpers { Attempt, change, day, days, expect_refusal, history_of, item_at }

test "later changes stay with their items when a rename is backdated" {
  var history = history_of(["/a", "/b"])
  item = history.create(day(3), "/a/x")
  history.move(day(4), "/a", "/b")
  history.rename(day(2), "/a", "c")
  expect history.paths(item)
    == [Span { path: "/c/x", period: days(3, 4) }, Span { path: "/b/c/x", period: days(4) }]
}

test "an item that was moved into a folder before its removal goes with it" {
  var history = history_of(["/a", "/x"])
  history.remove(day(3), "/a")
  history.move(day(2), "/x", "/a")
  expect history.lifetime(item_at(history, "/x")) == days(1, 3)
}

// Each is possible on day 2, but contradicts day 3, when /a moves into /b and /c is created.
const contradictions: List<(Text, Action, Reason)> = [
  ("/a", :remove, :no_such_item),
  ("/b", :remove, :no_such_parent),
  ("/b", :move("/a"), :inside_itself),
  ("/b/a", :create, :name_taken),
  ("/b", :rename("c"), :name_taken),
]

test "a backdated change is refused if it contradicts a later one" {
  (path, action, reason) = each(contradictions)
  var history = history_of(["/a", "/b"])
  history.move(day(3), "/a", "/b")
  _ = history.create(day(3), "/c")
  before = history
  expect history.record(Change { at: day(2), path, action }) fails Refusal {
    subject: :event(_),
    reason,
  }

  expect history == before
}

test "a contradiction names the later event" {
  var history = History.new(), message = ""
  _ = history.create(day(2), "/a")
  _ = history.create(day(1), "/a") catch refusal { message = "{refusal}" }
  expect message
    == "the event recorded for item 1 at 1970-01-03T00:00:00.000Z can't stand: "
      + "another item has that path at that time"
}

test "a change is judged by the outcome of its own moment, and then by the later events" {
  var history = History.new()
  _ = history.create(day(2), "/a")
  (recorded, again) = (history.events()[0], Change { at: day(2), path: "/a", action: :create })
  expect history.create(day(1), "/a") fails Refusal {
    subject: :event(recorded),
    reason: :name_taken,
  }

  expect history.record(again) fails Refusal { subject: :change(again), reason: :name_taken }

  history.remove(day(2), "/a")
  _ = history.create(day(3), "/b")
  expect history.record(again) == Id(3)
}

test "a batch can add an earlier item with the same name, in any order" {
  var history = History.new()
  newer = history.create(day(5), "/a")
  items = history.record_all([
    Change { at: day(3), path: "/a", action: :remove },
    Change { at: day(1), path: "/a", action: :create },
  ])

  expect items[0] == items[1] and history.lifetime(items[0]) == days(1, 3)
  expect history.lifetime(newer) == days(5)
}

test "one impossible change refuses its whole batch" {
  var history = history_of(["/a"])
  before = history
  bad = Change { at: day(3), path: "/missing", action: :remove }
  expect history.record_all([
    Change { at: day(2), path: "/b", action: :create },
    bad,
  ]) fails Refusal { subject: :change(bad), reason: :no_such_item }
  expect history.record_all([]).is_empty()
  expect history == before
}

test "a batch is put in order to the microsecond" {
  var history = History.new()
  items = history.record_all([
    Change { at: day(1) + 2us, path: "/b", action: :remove },
    Change { at: day(1) + 1us, path: "/a", action: :rename("b") },
    Change { at: day(1), path: "/a", action: :create },
  ])

  expect history.paths(items[2]) == [
    Span { path: "/a", period: Period.instant(day(1)) },
    Span { path: "/b", period: Period.instant(day(1) + 1us) },
  ]
}

test "a batch and a correction that adds it are refused alike, for what goes wrong first" {
  var history = history_of(["/a"])
  _ = history.create(day(3), "/b")
  (removal_day, subject, reason): (Int, Subject, Reason) = each(
    (4, :event(history.events()[1]), :name_taken),
    (2, :change(change(2, "/missing", :remove)), :no_such_item),
  )

  changes: List<Change> = [
    change(removal_day, "/missing", :remove),
    change(0, "/c", :create),
    change(2, "/a", :rename("b")),
  ]

  attempt: Attempt = each(:batch(changes), :correction(changes.map(one => Step.add(one))))
  expect_refusal(edit history, attempt, subject, reason)
  expect history.events().size == 2
  expect history.create(day(5), "/next") == Id(3)
}
