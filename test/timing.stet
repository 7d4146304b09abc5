// What the timed scripts in this folder share. It has no `main`, so it isn't run itself.
//
// test/ holds the scripts that `stet test --scripts` runs as real programs, since they need a real
// clock or a project of their own. The ordinary tests, whose time is simulated, are in tests/.

import pathtime { Period }

pub fn day(n: Int) -> Moment { Moment.epoch() + 24h * n }

pub fn days(from: Int, until: Int? = none) -> Period {
  Period { from: day(from), until: until.map(n => day(n)) }
}

pub data WrongAnswer { job: Text }
pub data TooSlow { job: Text, taken: Duration, limit: Duration }

// Does each of a job's numbered parts, checks its answer, and returns how long they took. It gives
// up as soon as that's over the limit.
pub fn time_of<E>(
  job: Str,
  parts: Int,
  limit: Duration?,
  is_right: fn(Int) -> Bool fails E,
) -> Duration {
  start = Clock.monotonic()
  for part in 0..parts {
    if not is_right(part) { fail WrongAnswer { job } }
    if limit is some(most) and Clock.monotonic() - start > most { break }
  }

  Clock.monotonic() - start
}

pub fn report(job: Str, taken: Duration) { Console.print("{job}: {taken.ms()} ms") }
