// Checks the answers to jobs that have a time limit, at their real sizes.
//
// Each limit is many times what its job takes, and well under what it takes with needless work.

import pathtime { Change, Descendant, History, Id, Period, Reason, Refusal }
import ./timing { TooSlow, WrongAnswer, day, days, report, time_of }

// A busy machine can spoil one timing.
const tries = 3

// Checks that all of a job's numbered parts can be done within the limit.
fn check<E>(job: Str, limit: Duration, parts: Int, is_right: fn(Int) -> Bool fails E) {
  for attempt in 1..=tries {
    taken = time_of(job, parts, limit, is_right)
    if taken <= limit { return report(job, taken) }
    if attempt == tries { fail TooSlow { job, taken, limit } }
  }
}

// Each issue of a daily paper is drafted inside the one before, and moved out the next day.
fn search_a_daily_paper() {
  var history = History.new(), contents = List<List<Descendant>>()
  var issues: List<Id> = [history.create(day(0), "/issue0")]
  for n in 0..3650 {
    files = List.filled_by(100, i => history.create(day(n), "/issue{n}/file{i}"))
    draft = history.create(day(n), "/issue{n}/issue{n + 1}")
    history.move(day(n + 1), "/issue{n}/issue{n + 1}", "/")
    issues.push(draft)
    contents.push(
      files.map(item => Descendant { item, periods: [days(n)] })
        + [Descendant { item: draft, periods: [days(n, n + 1)] }]
    )
  }

  contents.push([])
  check("search every issue", 5s, issues.size, n => {
    history.under(issues[n], Period.always()) == contents[n]
  })
}

fn search_where_a_project_started() {
  var history = History.new()
  intake = history.create(day(0), "/Intake")
  _ = history.create(day(0), "/Projects")
  project = history.create(day(1), "/Intake/p")
  history.move(day(2), "/Intake/p", "/Projects")
  var contents = List<Id>()
  for folder in 0..100 {
    contents.push(history.create(day(3), "/Projects/p/{folder}"))
    for file in 0..200 {
      contents.push(history.create(day(3), "/Projects/p/{folder}/{file}"))
    }
  }

  check("search a folder that a project left before it grew", 1s, 1000, _ => {
    history.under(intake, Period.always()) == [Descendant { item: project, periods: [days(1, 2)] }]
  })

  history.move(day(4), "/Projects/p", "/Intake")
  check("search it once the project is back", 1s, 1, _ => {
    history.under(intake, Period.always())
      == [Descendant { item: project, periods: [days(1, 2), days(4)] }]
        + contents.map(item => Descendant { item, periods: [days(4)] })
  })
}

// Big, which is item 4, gets 100,000 files and then goes back and forth between /Top/a and /Top/b.
fn restless_folder(is_emptied: Bool) -> History {
  var history = History.new()
  for path in ["/Top", "/Top/a", "/Top/b", "/Top/a/Big"] { _ = history.create(day(0), path) }
  for n in 0..100_000 { _ = history.create(day(1), "/Top/a/Big/{n}") }
  if is_emptied {
    for n in 0..100_000 { history.remove(day(2), "/Top/a/Big/{n}") }
  }

  for n in 0..5000 {
    history.move(day(3 + 2 * n), "/Top/a/Big", "/Top/b")
    history.move(day(4 + 2 * n), "/Top/b/Big", "/Top/a")
  }

  history
}

fn search_around_a_restless_folder() {
  full = restless_folder(false)
  check("search a folder that a full one moves around in", 3s, 1, _ => {
    found = full.under(Id(1), Period.always())
    found.size == 100_003 and found.all(one => one.periods.size == 1)
  })

  emptied = restless_folder(true)
  check("search a folder that an emptied one keeps coming back to", 3s, 1, _ => {
    found = emptied.under(Id(2), Period.always())
    found.size == 100_001
      and found[0].periods.size == 5001
      and found[1..].all(one => one.periods == [days(1, 2)])
  })
}

fn refuse_a_repeated_log() {
  var log: List<Change> = [
    Change { at: day(0), path: "/In", action: :create },
    Change { at: day(0), path: "/Out", action: :create },
  ]

  for n in 1..=2000 {
    log.append([
      Change { at: day(n), path: "/In/a{n}", action: :create },
      Change { at: day(n), path: "/In/t{n}", action: :create },
      Change { at: day(n) + 1h, path: "/In/a{n}", action: :rename("b{n}") },
      Change { at: day(n) + 2h, path: "/In/b{n}", action: :move("/Out") },
      Change { at: day(n) + 2h, path: "/In/t{n}", action: :remove },
    ])
  }

  var history = History.new()
  for change in log { _ = history.record(change) }
  check("refuse every line of a log that's repeated", 1s, log.size, n => {
    reason: Reason = if log[n].action is :create { :name_taken } else { :no_such_item }
    _ = history.record(log[n]) catch refusal {
      return refusal == Refusal { subject: :change(log[n]), reason }
    }

    false
  })

  if history.events().size != 10_002 { fail WrongAnswer { job: "keep the events" } }
}

fn main() {
  refuse_a_repeated_log()
  search_around_a_restless_folder()
  search_where_a_project_started()
  search_a_daily_paper()
}
