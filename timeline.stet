// Values that change over time.
//
// Careful: most of this file is used to read a history back. Editing that code can stop the build
// of every program that saves one, so read the top of restoring.stet first.

import ./period { Period, earliest, is_before, sooner }

// From `at` until the next entry, the value is `value`.
data Entry<V> { at: Moment, value: V? }

// A value, and a period that it lasted for.
pub data Run<V> { value: V, period: Period }

// A value for every moment, which is none until it's first set. Only real changes take up room, so
// setting a value back at the same moment leaves no trace.
pub type Timeline<V: Equal + Copy + Owned> { pub readonly entries: List<Entry<V>> }
  claim every j in 0..@entries.size {
    every i in 0..j { @entries[i].at < @entries[j].at }
  }

Timeline is Equal

pub fn Timeline.new() -> Timeline<V> {
  claim every at: Moment { result.get(at) is none }

  Timeline { entries: [] }
}

pub fn Timeline.get(self, at: Moment) -> read V? {
  entry = try @entries.get(@count_through(at) - 1)
  try entry.value
}

// Returns the first moment after `at` when the value changes.
pub fn Timeline.next_change(self, at: Moment) -> Moment? {
  claim is_before(at, result)
  claim every later: Moment {
    if at <= later and is_before(later, result) { @get(later) == @get(at) }
  }

  @entries.get(@count_through(at))?.at
}

// Returns the moment since which the value at `at` has been the same.
pub fn Timeline.last_change(self, at: Moment) -> Moment {
  claim result <= at
  claim every earlier: Moment {
    if result <= earlier <= at { @get(earlier) == @get(at) }
  }

  @entries.get(@count_through(at) - 1)?.at else earliest
}

// Adds each value from that period to `runs`, oldest first, with the part of the period that it
// lasted for.
pub fn Timeline.add_runs(self, period: Period, edit runs: List<Run<V>>) {
  claim (old runs).is_prefix_of(runs)
  claim every i in old runs.size..runs.size {
    every at: Moment {
      if runs[i].period.has(at) { period.has(at) and @get(at) == runs[i].value }
    }
  }

  claim every at: Moment {
    if period.has(at) and @get(at) is some(value) {
      runs.any(run => run.value == value and run.period.has(at))
    }
  }

  var next: Moment? = period.from
  while next is some(from) and period.has(from) {
    invariant every at: Moment {
      if period.has(at) and is_before(at, next) and @get(at) is some(value) {
        runs.any(run => run.value == value and run.period.has(at))
      }
    }

    next = @next_change(from)
    if @get(from) is some(value) {
      runs.push(Run { value, period: Period { from, until: sooner(next, period.until) } })
    }
  }
}

// Makes `value` the value from `from` onward.
pub fn Timeline.set(edit self, from: Moment, take value: V?) {
  claim every at: Moment {
    @get(at) == if at < from { (old self).get(at) } else { old value }
  }

  @entries.truncate(@entries.partition_point(entry => entry.at < from))
  if @get(from) != value { @entries.push(Entry { at: from, value }) }
}

// Returns how many entries have taken effect by `at`.
fn Timeline.count_through(self, at: Moment) -> Size {
  claim result <= @entries.size
  claim every i, entry in @entries { (i < result) == (entry.at <= at) }

  @entries.partition_point(entry => entry.at <= at)
}
