// Records one random log in many orders. These tests don't use the model, and don't say which calls
// should be refused. They only look for the harm that an accepted call must never do.

import pathtime { Action, Change, History, Id, Span }
import random { Rng }
import ./helpers { Trip, after_trip, day }

const log_size = 12
const orders_tried = 100

// Returns changes that are all accepted in date order, one each day. Names are often reused.
fn random_log(edit rng: Rng) -> List<Change> {
  var history = History.new(), log = List<Change>()
  while log.size < log_size {
    at = day(log.size)
    paths = List.filled_by(log.size + 1, n => Id(n)).filter_map(item => history.path_at(item, at))
    (path, name) = (paths[rng.below(paths.size)], ["a", "b", "c"][rng.below(3)])
    change = match rng.below(9) {
      0..=3 => Change { at, path: "{path}/{name}", action: :create }
      4..=5 => Change { at, path, action: :rename(name) }
      6..=7 => Change { at, path, action: :move(paths[rng.below(paths.size)]) }
      else => Change { at, path, action: :remove }
    }

    _ = history.record(change) catch _ { continue }
    log.push(change)
  }

  log
}

// Cuts the log into batches, and makes some of them late.
fn random_batches(edit rng: Rng, log: [Change]) -> List<List<Change>> {
  var batches = List<List<Change>>()
  for change in log {
    if batches.is_empty() or rng.below(2) == 0 { batches.push([]) }
    batches[batches.size - 1].push(change)
  }

  for _ in 0..rng.between(1, 3) {
    late = batches.remove(rng.below(batches.size))
    batches.insert(rng.below(batches.size + 1), late)
  }

  batches
}

// Half of the time, the history isn't saved.
fn random_trip(edit rng: Rng) -> Trip {
  [Trip.by_json, :by_bytes, :by_events].get(rng.below(6)) else :stays_in_memory
}

// Each item's paths, whatever its id. No two items are created at the same moment.
fn all_paths(history: History) -> List<List<Span>> {
  List
    .filled_by(log_size, n => history.paths(Id(n + 1)))
    .filter(spans => not spans.is_empty())
    .sorted_by(spans => spans[0].period.from)
}

test "any order that's accepted gives the same paths as date order" (seed: u32) {
  var rng = random.new(seed), in_order = History.new()
  log = random_log(edit rng)
  for change in log { _ = in_order.record(change) }
  for _ in 0..orders_tried {
    var history = History.new()
    for batch in random_batches(edit rng, log) {
      _ = history.record_all(batch) catch _ { break }
      history = after_trip(history, random_trip(edit rng))
    }

    if history.events().size == log_size { expect all_paths(history) == all_paths(in_order) }
  }
}

// The paths of a change that have to name existing items.
fn paths_given(change: Change) -> List<Text> {
  match change.action {
    :create => ["{change.path.cut_last('/').0}/"]
    :move(parent) => [change.path, parent]
    :rename(_) | :remove => [change.path]
  }
}

test "a path that was given for a change never comes to name another item" (seed: u32) {
  var rng = random.new(seed)
  log = random_log(edit rng)
  for _ in 0..orders_tried {
    var history = History.new(), given = List<(Text, Moment, Id)>()
    for batch in random_batches(edit rng, log) {
      _ = history.record_all(batch) catch _ { continue }
      for change in batch {
        just_before = change.at - 1us
        for path in paths_given(change) {
          item = history.resolve(path, just_before) else panic("the change was accepted")
          given.push((path, just_before, item))
        }
      }

      history = after_trip(history, random_trip(edit rng))
      for (path, at, item) in given {
        if history.resolve(path, at) is some(named) { expect named == item }
      }
    }
  }
}
