// Checks that questions don't get slower for each item as a history grows.
//
// Each job is timed once on a large history, and as many times on a small one as makes the same
// number of events. So the two times are alike unless the work grows faster than the history.

import pathtime { History }

const small_size = 250
const scale = 16

// Work that's quadratic takes `scale` times as long. The rest is room for caches and logarithms.
const most_slowdown = 5

// A busy machine can spoil one timing, but it can't make quadratic work fast.
const tries = 5

fn day(n: Int) -> Moment { Moment.epoch() + 24h * n }

// A project with `size` files moves `size` times between two shelves, and is then removed.
fn removed_project(size: Int) -> History {
  var history = History.new()
  for path in ["/shelf0", "/shelf1", "/shelf0/project"] { _ = history.create(day(0), path) }
  for n in 0..size { _ = history.create(day(0), "/shelf0/project/file{n}") }
  for n in 0..size {
    history.move(day(n + 1), "/shelf{n % 2}/project", "/shelf{(n + 1) % 2}")
  }

  history.remove(day(size + 1), "/shelf{size % 2}/project")
  history
}

fn follow_every_file(history: History, size: Int) -> Bool {
  List.filled_by(size, n => n).all(n => {
    history.follow("/shelf0/project/file{n}", day(0), day(size + 1))?.whereabouts
      is some(:removed(_))
  })
}

data WrongAnswer { job: Text }
data TooSlow { job: Text, on_small: Duration, on_large: Duration }

fn time_of(job: Str, repeats: Int, is_right: fn() -> Bool) -> Duration {
  start = Clock.monotonic()
  for _ in 0..repeats {
    if not is_right() { fail WrongAnswer { job } }
  }

  Clock.monotonic() - start
}

fn check_growth(job: Str, with_small: fn() -> Bool, with_large: fn() -> Bool) {
  for attempt in 1..=tries {
    on_small = time_of(job, scale, with_small)
    on_large = time_of(job, 1, with_large)
    if on_large <= on_small * most_slowdown { return }
    if attempt == tries { fail TooSlow { job, on_small, on_large } }
  }
}

fn main() {
  (small, large) = (removed_project(small_size), removed_project(small_size * scale))
  check_growth(
    "follow every file of a removed project",
    () => follow_every_file(small, small_size),
    () => follow_every_file(large, small_size * scale),
  )
}
