import bytes
import json
import pathtime { Event, History, Id, Period, Place, Reason, Refusal, root }
import ./helpers { day, history_of }

fn eventful_history() -> History {
  var history = history_of(["/a", "/b"])
  history.rename(day(2), "/a", "c")
  history.move(day(3), "/c", "/b")
  history.remove(day(4), "/b")
  _ = history.create(day(0), "/backdated")
  history
}

fn creation(n: Int, id: Int, name: Str) -> Event {
  Event { at: day(n), item: Id(id), effect: :created(Place { parent: root, name }) }
}

test "a history reads back from JSON and from bytes" {
  history = eventful_history()
  expect json.decode<History>(json.encode(history)) == history
  expect bytes.try_decode<History>(bytes.encode(history)) == history
}

test "any moment reads back" (at: Moment) {
  var history = History.new()
  _ = history.create(Period.always().from, "/first")
  _ = history.create(at, "/a")
  expect json.decode<History>(json.encode(history)) == history
  expect bytes.try_decode<History>(bytes.encode(history)) == history
}

test "a history that was read back gives no id out again" {
  var history = History.from_events(eventful_history().events())
  expect history.create(day(5), "/b") == Id(4)
}

test "events that couldn't have happened are refused" {
  (event, reason): (Event, Reason) = each(
    (creation(3, 1, "b"), :bad_id),
    (creation(3, 3, "b"), :bad_id),
    (creation(3, 0, "b"), :bad_id),
    (creation(3, 2, "b/c"), :bad_name),
    (creation(1, 2, "a"), :name_taken),
    (Event { at: day(3), item: Id(1), effect: :moved(root) }, :no_such_item),
    (Event { at: day(3), item: root, effect: :removed }, :is_root),
  )

  saved = [creation(1, 1, "a"), Event { at: day(2), item: Id(1), effect: :removed }, event]
  expect History.from_events(saved) fails Refusal { subject: :event(event), reason }
  expect json.try_decode<History>(json.encode(saved)) is none
}
