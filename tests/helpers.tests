import pathtime { History, Id, Period }

pub fn day(n: Int) -> Moment { Moment.epoch() + 24h * n }

// Creates these items on day 1.
pub fn history_of(paths: [Str]) -> History {
  var history = History.new()
  for path in paths { _ = history.create(day(1), path) }
  history
}

pub fn days(from: Int, until: Int? = none) -> Period {
  Period { from: day(from), until: until.map(n => day(n)) }
}

// Returns the item that has this path on day 1.
pub fn item_at(history: History, path: Str) -> Id {
  history.resolve(path, day(1)) else panic("nothing is at {path}")
}
