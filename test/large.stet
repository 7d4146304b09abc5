// Times each call on a large history, and checks its answer.
//
// The files are spread over 100 folders inside one project. The project then moves 1,000 times,
// back and forth between two shelves of an archive.

import json
import pathtime { Change, History, Holder, Id, Period, Step, root }
import ./timing { day, report, time_of }

const file_count = 100_000
const folder_count = 100
const move_count = 1000
const depth = 2000

fn project_path(moves: Int) -> Text { "/archive/shelf{moves % 2}/project" }

fn file_path(moves: Int, file: Int) -> Text {
  "{project_path(moves)}/folder{file % folder_count}/file{file}"
}

// Everything is created on day 0, and there's one move on each day after that.
fn changes() -> List<Change> {
  paths: List<Text> = ["/archive", "/archive/shelf0", "/archive/shelf1", project_path(0)]
    + List.filled_by(folder_count, n => "{project_path(0)}/folder{n}")
    + List.filled_by(file_count, n => file_path(0, n))

  moves = List.filled_by(move_count, n => {
    Change { at: day(n + 1), path: project_path(n), action: :move("/archive/shelf{(n + 1) % 2}") }
  })

  moves.reversed() + paths.map(path => Change { at: day(0), path, action: :create })
}

fn timed<E>(job: Str, is_right: fn() -> Bool fails E) {
  report(job, time_of(job, 1, none, _ => is_right()))
}

// A late log replaces a full folder, and then all its files turn out never to have existed.
fn correct_a_full_folder() {
  var history = History.new()
  old_folder = history.create(day(1), "/Current")
  for n in 0..file_count { _ = history.create(day(4), "/Current/file{n}") }
  creations = history.events()
  late_log: List<Step> = [
    :add(Change { at: day(2), path: "/Current", action: :rename("2026") }),
    :add(Change { at: day(2), path: "/Current", action: :create }),
  ]

  timed("settle every creation in a folder", () => {
    history.correct(late_log, :go_by_paths).settled == creations[1..]
      and history.under(old_folder, Period.always()).is_empty()
  })

  steps = history.events()[3..].map(event => Step.withdraw(event))
  timed(
    "withdraw every creation in a folder",
    () => history.correct(steps).items.size == file_count,
  )
  timed("save and read back the retired ids", () => {
    history = json.decode<History>(json.encode(history))
    history.create(day(5), "/next") == Id(file_count + 3)
  })
}

fn follow_a_full_folder() {
  var history = History.new()
  _ = history.create(day(1), "/Current")
  files = List.filled_by(file_count, n => history.create(day(1), "/Current/file{n}"))
  history.rename(day(2), "/Current", "2026")
  timed("follow every file of one folder over all time", () => {
    for n, item in files {
      periods: List<Period> = [Period { from: day(1), until: day(2) }]
      expected = Holder { item, periods, whereabouts: :lives_at("/2026/file{n}") }
      if history.follow_during("/Current/file{n}", Period.always(), day(30)) != [expected] {
        return false
      }
    }

    true
  })
}

fn main() {
  batch = changes()
  var history = History.new()
  timed("record a batch that's out of order", () => history.record_all(batch).size == batch.size)
  timed("list the events", () => history.events().size == batch.size)
  timed("follow every file", () => {
    List.filled_by(file_count, n => n).all(n => {
      history.follow(file_path(0, n), day(0), day(1))?.whereabouts == :lives_at(file_path(1, n))
    })
  })

  archive = history.resolve("/archive", day(0)) else panic("it was created")
  shelf = history.resolve("/archive/shelf1", day(0)) else panic("it was created")
  file = history.resolve(file_path(0, 0), day(0)) else panic("it was created")
  in_project = 1 + folder_count + file_count
  timed("list a file's paths", () => history.paths(file).size == move_count + 1)
  timed("follow a file that comes and goes, over all time", () => {
    history.follow_during(file_path(0, 0), Period.always(), day(0)).map(one => one.periods.size)
      == [move_count / 2 + 1]
  })

  timed("search the archive over all time", () => {
    history.under(archive, Period.always()).count(one => one.periods.size == 1) == in_project + 2
  })

  timed("search a shelf over four days", () => {
    history.under(shelf, Period { from: day(0), until: day(4) }).count(one => one.periods.size == 2)
      == in_project
  })

  timed("save and read back as JSON", () => json.decode<History>(json.encode(history)) == history)
  timed("backdate a change before all the others", () => history.create(day(-1), "/first") != root)
  timed("rename every file, one call each", () => {
    for n in 0..file_count {
      history.rename(day(move_count + 1) + 1s * n, file_path(move_count, n), "renamed{n}")
    }

    history.events().size == batch.size + 1 + file_count
  })

  timed("nest items 2,000 deep, and rename the top one", () => {
    var deep = History.new(), path = ""
    for _ in 0..depth {
      path.add("/d")
      _ = deep.create(day(0), path)
    }

    deep.rename(day(1), "/d", "top")
    deep.follow(path, day(0), day(1))?.whereabouts == :lives_at("/top{path[2..]}")
      and deep.follow_during(path, Period.always(), day(1)).size == 1
      and deep.under(root, Period.always()).size == depth
  })

  correct_a_full_folder()
  follow_a_full_folder()
}
