import json
import pathtime { Action, Event, History, Id, OnReuse, Period, Place, Reason, Refusal, Span, root }
import ./helpers { Trip, after_trip, change, day, days, history_of }

test "a move into a blank path is refused, alone, in a batch or in a correction" {
  var history = history_of(["/Sales", "/Sales/EMEA"])
  before = history
  move = change(2, "/Sales/EMEA", :move(""))
  refusal = Refusal { subject: :change(move), reason: :no_such_parent }
  expect history.move(day(2), "/Sales/EMEA", "") fails refusal
  expect history.record_all([change(1, "/Other", :create), move]) fails refusal
  expect history.correct([:add(move)], each(OnReuse.all)) fails refusal
  expect history == before and history.events().size == 2

  history.move(day(2), "/Sales/EMEA", "//")
  expect history.path_at(Id(2), day(2)) == "/EMEA"
}

test "a blank citation finds nothing" {
  history = history_of(["/Sales"])
  expect history.resolve("", day(2)) is none
  expect history.follow("", day(2), day(2)) is none
  expect history.follow_during("", Period.always(), day(2)).is_empty()
  expect history.resolve(each("/", "//"), day(2)) == root
  expect history.resolve("Sales/", day(2)) == Id(1)
}

test "a change to a blank path is refused" {
  (action, reason): (Action, Reason) = each(
    (:rename("x"), :no_such_item),
    (:move("/Sales"), :no_such_item),
    (:move("/Missing"), :no_such_item),
    (:remove, :no_such_item),
    (:create, :bad_name),
  )

  var history = history_of(["/Sales"])
  blank = change(each(0, 2), "", action)
  refusal = Refusal { subject: :change(blank), reason }
  expect history.record(blank) fails refusal
  expect history.correct([:replace(history.events()[0], blank)]) fails refusal
}

test "a space isn't blank" {
  var history = history_of(["/Sales"])
  expect history.create(day(2), "/ ") == Id(2)
  expect history.resolve(" ", day(2)) == Id(2)
}

test "an event that was saved with a blank path for the root still reads" {
  saved = `[{"at":"1970-01-01T00:00:01.000Z","item":1,`
    + `"effect":{"created":{"parent":0,"name":"a"}},"parent_path":""}]`
  var history = after_trip(json.decode<History>(saved), each(Trip.all))
  expect json.encode(history) == saved
  expect history.paths(Id(1)).map(span => (span.path, span.period))
    == [("/a", Period { from: Moment.epoch() + 1s })]

  // It can be replayed and withdrawn, too.
  expect history.correct([:add(change(-1, "/b", :create))], each(OnReuse.all)).settled.is_empty()
  expect history.correct([:withdraw(history.events()[1])]).items == [Id(1)]
}

test "a list of events that gives a blank path for another item is still refused" {
  listed = history_of(["/a", "/a/b"]).events()
  blank = Event { ..listed[1], parent_path: "" }
  expect History.from_events([listed[0], blank]) fails Refusal {
    subject: :event(blank),
    reason: :path_reused,
  }
}

test "a saved move can give a blank path for the root, and not for its item" {
  creations: List<Event> = [
    Event { at: day(1), item: Id(1), effect: :created(Place { parent: root, name: "a" }) },
    Event { at: day(1), item: Id(2), effect: :created(Place { parent: Id(1), name: "b" }) },
  ]

  move = Event { at: day(2), item: Id(2), effect: :moved(root), item_path: "/a/b", parent_path: "" }
  history = History.from_events(creations + [move])
  expect history.paths(Id(2)).last() == Span { path: "/b", period: days(2) }
  expect history.events().last() == move
  expect after_trip(history, each(Trip.all)) == history

  blank = Event { ..move, item_path: "" }
  expect History.from_events(creations + [blank]) fails Refusal {
    subject: :event(blank),
    reason: :path_reused,
  }
}
