// Checks that questions and corrections don't get slower for each item as a history grows, whatever
// goes on in it.
//
// Each job is timed once on a large history, and as many times on a small one as makes the same
// number of events. So the two times are alike unless the work grows faster than the history.

import pathtime { Action, Change, History, Id, Period, Reason, Refusal, Step }
import random { Rng }
import ./timing { TooSlow, WrongAnswer, day, time_of }

const small_size = 250
const scale = 16

// Work that's quadratic takes `scale` times as long. The rest is room for caches and logarithms.
const most_slowdown = 5

// A busy machine can spoil one timing, but it can't make quadratic work fast. Each try times
// more work than the last, so that a pause counts for less.
const tries = 5

// A project on a shelf gets a new file each day. These may happen too, later each day, except that
// the project is only removed at the end.
type Activity = rename_file | remove_file | move_project | rename_project | remove_project

// The file at position n was created on day n.
data Sample { history: History, files: List<Id> }

fn sample(activities: [Activity], days: Int) -> Sample {
  var history = History.new(), files = List<Id>(), shelf = "/shelf0", project = "project"
  for path in ["/shelf0", "/shelf1", "/shelf0/project"] { _ = history.create(day(-1), path) }
  for n in 0..days {
    // A name that's given up each day is used again.
    var name: Text = if activities.has(:rename_file) { "draft" } else { "file{n}" }
    files.push(history.create(day(n), "{shelf}/{project}/{name}"))
    if activities.has(:rename_file) {
      history.rename(day(n) + 1h, "{shelf}/{project}/{name}", "file{n}")
      name = "file{n}"
    }

    if activities.has(:remove_file) { history.remove(day(n) + 2h, "{shelf}/{project}/{name}") }
    if activities.has(:move_project) {
      history.move(day(n) + 3h, "{shelf}/{project}", "/shelf{(n + 1) % 2}")
      shelf = "/shelf{(n + 1) % 2}"
    }

    if activities.has(:rename_project) {
      history.rename(day(n) + 4h, "{shelf}/{project}", "project{n}")
      project = "project{n}"
    }
  }

  if activities.has(:remove_project) { history.remove(day(days), "{shelf}/{project}") }
  Sample { history, files }
}

fn holders_of(history: History, path: Str, period: Period) -> List<Id> {
  history.follow_during(path, period, day(0)).map(holder => holder.item)
}

// Asks each question about each file, apart from `paths`, whose answer grows with the history.
fn ask_about_files(asked: Sample) -> Bool {
  history = asked.history
  for n, file in asked.files {
    path = history.path_at(file, day(n)) else return false
    is_right = history.resolve(path, day(n)) == file
      and history.follow(path, day(n), day(asked.files.size))?.item == file
      and history.follow(path, day(n), day(-1))?.whereabouts == :not_yet_created
      and holders_of(history, path, Period { from: day(n), until: day(n + 1) }) == [file]
      and history.lifetime(file)?.from == day(n)
      and history.under(file, Period.always()).is_empty()
    if not is_right { return false }
  }

  true
}

// Searches a folder over all time. Every file of an even day starts out in it.
fn search(asked: Sample, path: Str) -> Bool {
  folder = asked.history.resolve(path, day(0)) else return false
  asked.history.under(folder, Period.always()).size >= asked.files.size / 2
}

// The project stays put, so only the other files in it could slow this down.
fn follow_files_over_all_time(asked: Sample) -> Bool {
  for n, file in asked.files {
    path = "/shelf0/project/file{n}"
    if holders_of(asked.history, path, Period.always()) != [file] { return false }
  }

  true
}

fn follow_a_reused_name(asked: Sample) -> Bool {
  holders_of(asked.history, "/shelf0/project/draft", Period.always()) == asked.files
}

// Each job below starts with a copy of the history, whose cost for each event doesn't grow.
fn replace_all_at_once(asked: Sample) -> Bool {
  var history = copy asked.history
  steps = history.events().filter_map(event => {
    :created(place) = event.effect else return none
    path = "{try event.parent_path}/{place.name}"
    Step.replace(event, Change { at: event.at - 1us, path, action: :create })
  })

  history.correct(steps).items.last_items(asked.files.size) == asked.files
}

fn withdraw_from_the_end(asked: Sample) -> Bool {
  var history = copy asked.history
  for _, event in reverse asked.history.events() {
    if event.effect is not :retired { _ = history.correct([:withdraw(event)]) }
  }

  history.events().all(event => event.effect is :retired)
}

// Neither the other changes of one moment nor the ids that were retired after it are replayed.
fn correct_one_busy_moment(asked: Sample) -> Bool {
  var history = copy asked.history
  _ = history.correct(history.events().map(event => Step.withdraw(event)))
  for n in 0..asked.files.size {
    _ = history.correct([:add(Change { at: day(-2), path: "/file{n}", action: :create })])
  }

  withdraw_from_the_end(Sample { history, files: [] })
}

type Which = small | large

// Checks that some repeats of a job on the large history take about as long as some on the small.
fn check_slowdown<E>(
  job: Str,
  small_repeats: Int,
  large_repeats: Int,
  is_right: fn(Which) -> Bool fails E,
) {
  for attempt in 1..=tries {
    limit = time_of(job, small_repeats * attempt, none, _ => is_right(:small)) * most_slowdown
    taken = time_of(job, large_repeats * attempt, none, _ => is_right(:large))
    if taken <= limit { return }
    if attempt == tries { fail TooSlow { job, taken, limit } }
  }
}

// Checks a job whose time may grow with the history, and no faster.
fn check_growth<E>(job: Str, small: Sample, large: Sample, is_right: fn(Sample) -> Bool fails E) {
  check_slowdown(job, scale, 1, which => {
    if which is :small { is_right(small) } else { is_right(large) }
  })
}

// Checks a job that what the large history adds shouldn't slow down at all.
fn check_no_growth<E>(
  job: Str,
  edit small: History,
  edit large: History,
  is_right: fn(edit History) -> Bool fails E,
) {
  repeats = 200  // Once is too quick to time.
  check_slowdown(job, repeats, repeats, which => {
    if which is :small { is_right(edit small) } else { is_right(edit large) }
  })
}

const folder_count = 12
const last_day = 30

// The folders /1, /2 and so on, whose names are their ids, are created on day 0. They're then moved
// or removed at random, often several at one moment.
fn reorganized(edit rng: Rng) -> History {
  var history = History.new()
  for number in 1..=folder_count { _ = history.create(day(0), "/{number}") }
  for n in 1..=last_day {
    for _ in 0..rng.below(4) {
      path = history.path_at(Id(rng.between(1, folder_count)), day(n)) else continue
      parent = history.path_at(Id(rng.below(folder_count + 1)), day(n)) else continue
      action: Action = if rng.below(30) == 0 { :remove } else { :move(parent) }
      _ = history.record(Change { at: day(n), path, action }) catch _ { continue }
    }
  }

  history
}

// Fills each folder that a random search doesn't find.
fn check_searches_ignore_other_folders() {
  for seed in 0..200 {
    var rng = random.new(u32(seed)), small = reorganized(edit rng), large = copy small
    ancestor = Id(rng.between(1, folder_count))
    from = rng.below(last_day)
    period = Period { from: day(from), until: day(from + rng.between(1, last_day)) }
    found = small.under(ancestor, period)
    for number in 1..=folder_count {
      if Id(number) == ancestor or found.any(one => one.item == Id(number)) { continue }
      _ = large.record_all(List.filled_by(small_size, n => {
        Change { at: day(0), path: "/{number}/file{n}", action: :create }
      }))
    }

    check_no_growth("search random history {seed}", edit small, edit large, history => {
      history.under(ancestor, period) == found
    })
  }
}

// The calls that take a change.
type Call = record | record_all | correct

fn refusal_of(edit history: History, change: Change, call: Call) -> Refusal? {
  {
    match call {
      :record => _ = history.record(change)
      :record_all => _ = history.record_all([change])
      :correct => _ = history.correct([:add(change)], :keep_items)
    }
  } catch refusal {
    return refusal
  }

  none
}

fn random_path(edit rng: Rng, history: History, at: Moment) -> Text {
  if rng.below(10) == 0 { return "" }
  history.path_at(Id(rng.below(folder_count + 1)), at) else "/missing/folder"
}

// Whatever is refused as the latest change is refused alike, and as quickly, with many after it.
fn check_refusals_ignore_later_changes() {
  var reasons = Set<Reason>()
  for seed in 0..200 {
    var rng = random.new(u32(seed)), large = reorganized(edit rng)
    at = day(rng.below(last_day))
    var small = History.from_events(large.events().filter(event => event.at <= at))
    for n in 0..small_size { _ = large.create(day(last_day + n), "/file{n}") }
    action: Action = match rng.below(4) {
      0 => :create
      1 => :rename("{rng.below(folder_count)}")
      2 => :move(random_path(edit rng, small, at))
      else => :remove
    }

    change = Change { at, path: random_path(edit rng, small, at), action }
    refusal = refusal_of(edit small, change, :record) else continue
    reasons.add(refusal.reason)
    for call in Call.all {
      check_no_growth("refuse {change} by {call}", edit small, edit large, history => {
        refusal_of(edit history, change, call) == refusal
      })
    }
  }

  // The other three reasons aren't given to a change at its own moment.
  if reasons.size != Reason.all.size - 3 { fail WrongAnswer { job: "draw every kind of refusal" } }
}

fn check_corrections() {
  (small, large) = (sample([:rename_file], small_size), sample([:rename_file], small_size * scale))
  check_growth("replace every creation at once", small, large, replace_all_at_once)
  check_growth("withdraw each change, from the end", small, large, withdraw_from_the_end)
  check_growth("correct one busy moment", small, large, correct_one_busy_moment)
}

fn check_following_over_all_time() {
  activities: List<Activity> = [:rename_file, :remove_file]
  (small, large) = (sample(activities, small_size), sample(activities, small_size * scale))
  check_growth("follow each file over all time", small, large, follow_files_over_all_time)
  check_growth("follow a name that every file has had", small, large, follow_a_reused_name)
}

fn main() {
  check_searches_ignore_other_folders()
  check_refusals_ignore_later_changes()
  check_corrections()
  check_following_over_all_time()
  for choice in 0..1 << Activity.all.size {
    activities = Activity.all.filter(activity => ((choice >> Int(activity)) & 1) == 1)
    (small, large) = (sample(activities, small_size), sample(activities, small_size * scale))
    check_growth("ask about each file, with {activities}", small, large, ask_about_files)
    for path in ["/", "/shelf0", "/shelf0/project"] {
      // If the files stay, each comes to the shelf at every visit, so the answer itself is
      // quadratic.
      if path == "/shelf0" and activities.has(:move_project) and not activities.has(:remove_file) {
        continue
      }

      check_growth("search {path}, with {activities}", small, large, asked => search(asked, path))
    }
  }
}
