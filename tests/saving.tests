import bytes
import codec
import json
import pathtime { Event, History, Id, Period, Place, Reason, Refusal, root }
import ./helpers { day, history_of }

fn eventful_history() -> History {
  var history = history_of(["/a", "/b"])
  history.rename(day(2), "/a", "c")
  history.move(day(3), "/c", "/b")
  history.remove(day(4), "/b")
  _ = history.create(day(0), "/backdated")
  history
}

fn creation(n: Int, id: Int, name: Str) -> Event {
  Event { at: day(n), item: Id(id), effect: :created(Place { parent: root, name }) }
}

test "a history reads back from JSON and from bytes" {
  history = eventful_history()
  expect json.decode<History>(json.encode(history)) == history
  expect bytes.try_decode<History>(bytes.encode(history)) == history
}

// What the first release wrote for `eventful_history`.
const first_json = """
  [\{"at":"1970-01-01T00:00:00.000Z","item":3,"effect":\{"created":\{"parent":0,"name":"backdated"}}},
  \{"at":"1970-01-02T00:00:00.000Z","item":1,"effect":\{"created":\{"parent":0,"name":"a"}}},
  \{"at":"1970-01-02T00:00:00.000Z","item":2,"effect":\{"created":\{"parent":0,"name":"b"}}},
  \{"at":"1970-01-03T00:00:00.000Z","item":1,"effect":\{"renamed":"c"}},
  \{"at":"1970-01-04T00:00:00.000Z","item":1,"effect":\{"moved":2}},
  \{"at":"1970-01-05T00:00:00.000Z","item":2,"effect":"removed"}]
  """

const first_bytes =
  "a603ad42deac3ae30003c15645823016df3000496261636b64617465641c0060d71d1401c1564582"
    + "3016df300041611c0060d71d1402c15645823016df300041621c00c0ae3b2801c1027d41631c002086593c01c1411e02"
    + "1c00805d775002c02cc0"

test "what the first release saved is read with the paths that it had" {
  history = eventful_history()
  expect json.decode<History>(first_json) == history
  expect bytes.try_decode<History>(codec.from_hex(first_bytes) else panic("it's hex")) == history
}

// What's written for it now that events keep their paths.
const current_json = """
  [\{"at":"1970-01-01T00:00:00.000Z","item":3,"effect":\{"created":\{"parent":0,"name":"backdated"}},
  "parent_path":"/"},
  \{"at":"1970-01-02T00:00:00.000Z","item":1,"effect":\{"created":\{"parent":0,"name":"a"}},
  "parent_path":"/"},
  \{"at":"1970-01-02T00:00:00.000Z","item":2,"effect":\{"created":\{"parent":0,"name":"b"}},
  "parent_path":"/"},
  \{"at":"1970-01-03T00:00:00.000Z","item":1,"effect":\{"renamed":"c"},"item_path":"/a"},
  \{"at":"1970-01-04T00:00:00.000Z","item":1,"effect":\{"moved":2},"item_path":"/c",
  "parent_path":"/b"},
  \{"at":"1970-01-05T00:00:00.000Z","item":2,"effect":"removed","item_path":"/b"}]
  """

const current_bytes =
  "a605ad4246510e67deac3ae300e0412f03c15645823016df3000496261636b64617465641c0060d71d14e041"
    + "2f01c15645823016df300041611c0060d71d14e0412f02c15645823016df300041621c00c0ae3b28422f61e0"
    + "01c1027d41631c002086593c422f63422f6201c1411e021c00805d7750422f62e002c02cc0"

test "a history is saved with the paths that its changes were given" {
  history = eventful_history()
  expect json.encode(history) == current_json.replace("\n", "")
  expect codec.hex(bytes.encode(history)) == current_bytes
}

test "an event keeps its paths as first given, apart from spare slashes" {
  var history = history_of(["/a", "/b"])
  history.move(day(3), "a/", "//b")
  history.rename(day(2), "/a", "c")
  moved = History.from_events(history.events()).events()[3]
  expect moved.item_path == "/a" and moved.parent_path == "/b"
}

test "an event with no paths gets those from just before it, even within a moment" {
  var history = history_of(["/a", "/b"])
  history.rename(day(1), "/a", "c")
  history.move(day(1), "/c", "/b")
  _ = history.create(day(1), "/b/c/x")
  history.remove(day(1), "/b/c")
  bare =
    history.events().map(event => Event { at: event.at, item: event.item, effect: event.effect })
  expect History.from_events(bare) == history
}

test "any moment reads back" (at: Moment) {
  var history = History.new()
  _ = history.create(Period.always().from, "/first")
  _ = history.create(at, "/a")
  expect json.decode<History>(json.encode(history)) == history
  expect bytes.try_decode<History>(bytes.encode(history)) == history
}

test "a history that was read back gives no id out again" {
  var history = History.from_events(eventful_history().events())
  expect history.create(day(5), "/b") == Id(4)
}

test "events that couldn't have happened are refused" {
  (event, reason): (Event, Reason) = each(
    (creation(3, 1, "b"), :bad_id),
    (creation(3, 3, "b"), :bad_id),
    (creation(3, 0, "b"), :bad_id),
    (creation(3, 2, "b/c"), :bad_name),
    (creation(1, 2, "a"), :name_taken),
    (Event { at: day(3), item: Id(1), effect: :moved(root) }, :no_such_item),
    (Event { at: day(3), item: root, effect: :removed }, :is_root),
  )

  saved = [creation(1, 1, "a"), Event { at: day(2), item: Id(1), effect: :removed }, event]
  expect History.from_events(saved) fails Refusal { subject: :event(event), reason }
  expect json.try_decode<History>(json.encode(saved)) is none
}

fn mark(id: Int) -> Event { Event { at: day(0), item: Id(id), effect: :retired } }

test "a mark keeps an id retired, wherever it is in the list" {
  var history = History.from_events([mark(3), creation(1, 2, "a"), Event { ..mark(1), at: day(9) }])
  expect history.events() == [mark(1), mark(3), Event { ..creation(1, 2, "a"), parent_path: "/" }]
  expect json.decode<History>(json.encode(history)) == history
  expect bytes.try_decode<History>(bytes.encode(history)) == history
  expect history.paths(Id(1)).is_empty() and history.lifetime(Id(3)) is none
  expect history.create(day(-1), "/b") == Id(4)
  expect history.events().map(event => event.at) == [day(-1), day(-1), day(-1), day(1)]
}

test "a mark can't share an id, skip one or stand for an item" {
  (event, reason): (Event, Reason) = each(
    (mark(2), :bad_id),
    (mark(4), :bad_id),
    (mark(0), :bad_id),
    (creation(3, 2, "b"), :bad_id),
    (creation(3, 4, "b"), :bad_id),
    (Event { at: day(3), item: Id(2), effect: :removed }, :no_such_item),
    (Event { at: day(3), item: Id(1), effect: :moved(Id(2)) }, :no_such_parent),
  )

  saved = [mark(2), creation(1, 1, "a"), event]
  expect History.from_events(saved) fails Refusal { subject: :event(event), reason }
  expect json.try_decode<History>(json.encode(saved)) is none
}

test "a mark is saved as an event" {
  saved = `[{"at":"1970-01-01T00:00:00.000Z","item":1,"effect":"retired"}]`
  history = History.from_events([mark(1)])
  expect json.encode(history) == saved
  expect codec.hex(bytes.encode(history)) == "a105ad4246510e67deac3ae300e0e001c01df1"
}
