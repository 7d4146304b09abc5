// Values that change over time.

import ./period { Period, is_before, sooner }

// From `at` until the next entry, the value is `value`.
data Entry<V> { at: Moment, value: V? }

// A value for every moment, which is none until it's first set. Only real changes take up room, so
// setting a value back at the same moment leaves no trace.
pub type Timeline<V: Equal + Copy + Owned> { pub readonly entries: List<Entry<V>> }
  claim every j in 0..@entries.size {
    every i in 0..j { @entries[i].at < @entries[j].at }
  }

Timeline is Equal

pub fn Timeline.new() -> Timeline<V> {
  claim every at: Moment { result.get(at) is none }

  Timeline { entries: [] }
}

pub fn Timeline.get(self, at: Moment) -> read V? {
  entry = try @entries.get(@count_through(at) - 1)
  try entry.value
}

// Returns the first moment after `at` when the value changes.
pub fn Timeline.next_change(self, at: Moment) -> Moment? {
  claim is_before(at, result)
  claim every later: Moment {
    if at <= later and is_before(later, result) { @get(later) == @get(at) }
  }

  @entries.get(@count_through(at))?.at
}

// Calls `visit` with each value from that period, oldest first, and the part of the period that it
// lasted for.
pub fn Timeline.each_during(self, period: Period, visit: fn(V, Period)) {
  var next: Moment? = period.from
  while next is some(from) and period.has(from) {
    next = @next_change(from)
    if @get(from) is some(value) {
      visit(value, Period { from, until: sooner(next, period.until) })
    }
  }
}

// Makes `value` the value from `from` onward.
pub fn Timeline.set(edit self, from: Moment, take value: V?) {
  claim every at: Moment {
    @get(at) == if at < from { (old self).get(at) } else { old value }
  }

  @entries.truncate(@entries.partition_point(entry => entry.at < from))
  if @get(from) != value { @entries.push(Entry { at: from, value }) }
}

// Returns how many entries have taken effect by `at`.
fn Timeline.count_through(self, at: Moment) -> Size {
  claim result <= @entries.size
  claim every i, entry in @entries { (i < result) == (entry.at <= at) }

  @entries.partition_point(entry => entry.at <= at)
}
