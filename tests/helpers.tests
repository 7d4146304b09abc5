import pathtime { History }

pub fn day(n: Int) -> Moment { Moment.epoch() + 24h * n }

// Creates these items on day 1.
pub fn history_of(paths: [Str]) -> History {
  var history = History.new()
  for path in paths { _ = history.create(day(1), path) }
  history
}
