// What the tests in this folder share.
//
// tests/ holds the tests that `stet test` runs, which use the package as a caller would. The
// scripts that time it, or build a project around it, are in test/. Two of those use the programs
// in importer/ and upgrader/.

import bytes
import json
import pathtime { Action, Change, History, Id, Period, Reason, Refusal, Step, Subject }

pub fn day(n: Int) -> Moment { Moment.epoch() + 24h * n }

pub fn change(n: Int, path: Str, action: Action) -> Change { Change { at: day(n), path, action } }

// Creates these items on day 1.
pub fn history_of(paths: [Str]) -> History {
  var history = History.new()
  for path in paths { _ = history.create(day(1), path) }
  history
}

pub fn days(from: Int, until: Int? = none) -> Period {
  Period { from: day(from), until: until.map(n => day(n)) }
}

// Returns the item that has this path on day 1.
pub fn item_at(history: History, path: Str) -> Id {
  history.resolve(path, day(1)) else panic("nothing is at {path}")
}

pub type Attempt = batch(List<Change>) | correction(List<Step>)

// Expects this very refusal, and that it changes nothing.
pub fn expect_refusal(edit history: History, attempt: Attempt, subject: Subject, reason: Reason) {
  before = history
  match attempt {
    :batch(changes) => expect history.record_all(changes) fails Refusal { subject, reason }
    :correction(steps) => expect history.correct(steps) fails Refusal { subject, reason }
  }

  expect history == before
}

pub type Trip = stays_in_memory | by_json | by_bytes | by_events

pub fn after_trip(history: History, trip: Trip) -> History {
  match trip {
    :stays_in_memory => history
    :by_json => json.decode<History>(json.encode(history))
    :by_bytes => bytes.try_decode<History>(bytes.encode(history)) else panic("it was just written")
    :by_events => History.from_events(history.events())
  }
}

// Some neighbors share a second or a millisecond, some are centuries apart, and some are before
// 1970.
const tick_offsets: List<Duration> = [
  24h * -200_000,
  1us * -2,
  1us * -1,
  0us,
  1us,
  2us,
  999ms,
  24h,
  24h * 200_000,
  24h * 200_000 + 1us,
]

// The moments of the random histories, which are numbered from 0 to 9.
pub fn tick(n: Int) -> Moment { Moment.epoch() + tick_offsets[n] }

pub fn ticks(from: Int, until: Int?) -> Period {
  Period { from: tick(from), until: until.map(n => tick(n)) }
}
