// Stretches of time.
//
// Careful: `is_before` and `sooner` are used to read a history back. Editing that code can stop the
// build of every program that saves one, so read the top of restoring.stet first.

// The time from `from` up to, but not including, `until`. It has no end if `until` is none, and it
// is never empty.
pub data Period { from: Moment, until: Moment? = none } where is_before(from, until)

// No Moment comes before this one.
pub const earliest: Moment = Moment.checked_from_micros(-(1 << 59)) else panic("that is a Moment")

// No Moment comes after this one.
const latest: Moment = Moment.checked_from_micros(1 << 59) else panic("that is a Moment")

// Whether `at` comes before an end, where none is an end that never comes.
pub fn is_before(at: Moment, end: Moment?) -> Bool {
  if end is some(until) { at < until } else { true }
}

// Returns the last moment that comes before an end.
pub fn last_before(end: Moment?) -> Moment {
  require is_before(earliest, end)

  claim every at: Moment { is_before(at, end) == (at <= result) }

  if end is some(until) { until - 1us } else { latest }
}

// Returns the end that comes first.
pub fn sooner(a: Moment?, b: Moment?) -> Moment? {
  claim every at: Moment {
    is_before(at, result) == (is_before(at, a) and is_before(at, b))
  }

  if a is some(end) and is_before(end, b) { a } else { b }
}

// Returns none unless `from` is before `until`.
pub fn Period.between(from: Moment, until: Moment) -> Period? {
  claim every at: Moment {
    (result is some(period) and period.has(at)) == (from <= at < until)
  }

  if from < until { Period { from, until } } else { none }
}

// The period that holds `at` and no other moment.
pub fn Period.instant(at: Moment) -> Period {
  claim every other: Moment { result.has(other) == (other == at) }

  Period { from: at, until: Moment.checked_from_micros(at.micros() + 1) }
}

pub fn Period.always() -> Period {
  claim every at: Moment { result.has(at) }

  Period { from: earliest }
}

pub fn Period.has(self, at: Moment) -> Bool { @from <= at and is_before(at, @until) }

// Returns the time that's in both periods, or none if there isn't any.
pub fn Period.overlap(self, other: Period) -> Period? {
  claim every at: Moment {
    (result is some(both) and both.has(at)) == (@has(at) and other.has(at))
  }

  from = max(@from, other.from)
  until = sooner(@until, other.until)
  if is_before(from, until) { Period { from, until } } else { none }
}

// Whether the periods are in order, and no two of them overlap or touch.
pub spec fn are_apart(periods: [Period]) -> Bool {
  every j in 0..periods.size {
    every i in 0..j { periods[i].until is some(end) and end < periods[j].from }
  }
}
