// A program that makes every public call, and has claims of its own that rely on the package's.
// test/importing.sh releases it from outside the package.

import bytes
import json
import pathtime { Change, History, Id, Period, root }

fn day(n: Int) -> Moment { Moment.epoch() + 24h * n }

fn current_path(history: History, path: Str, cited: Moment, now: Moment) -> Text? {
  // A link that's brought up to date still leads to the same item.
  claim if result is some(current) {
    history.resolve(current, now) == history.resolve(path, cited)
  }

  item = (try history.follow(path, cited, now)).item
  history.path_at(item, now)
}

fn was_in_use(history: History, path: Str, period: Period) -> Bool {
  claim every at: Moment {
    if period.has(at) and history.resolve(path, at) is not none { result }
  }

  not history.follow_during(path, period, period.from).is_empty()
}

fn listed_path(history: History, item: Id, at: Moment) -> Text? {
  claim result == history.path_at(item, at)

  history.paths(item).first_where(span => span.period.has(at))?.path
}

fn exists_at(history: History, item: Id, at: Moment) -> Bool {
  claim result == (history.path_at(item, at) is not none)

  history.lifetime(item) is some(period) and period.has(at)
}

fn contents(history: History, folder: Id, at: Moment) -> List<Id> {
  claim every j in 1..result.size { result[j - 1] != result[j] }

  history.under(folder, Period.instant(at)).map(descendant => descendant.item)
}

fn main() {
  var recorded = History.new()
  item = recorded.create(day(1), "/a")
  _ = recorded.record(Change { at: day(1), path: "/b", action: :create })
  _ = recorded.record_all([Change { at: day(1), path: "/c", action: :create }])
  recorded.rename(day(2), "/a", "d")
  recorded.move(day(3), "/d", "/b")
  recorded.remove(day(4), "/c")
  _ = recorded.create(day(4), "/mistake")
  _ = recorded.correct([:withdraw(recorded.events().last() else panic("it was just recorded"))])

  from_json = json.decode<History>(json.encode(History.from_events(recorded.events())))
  history = bytes.try_decode<History>(bytes.encode(from_json)) else panic("it was just written")
  Console.print(current_path(history, "/a", day(1), day(5)) else "gone")
  Console.print(listed_path(history, item, day(1)) else "never")
  Console.print("{exists_at(history, item, day(0))} {contents(history, root, day(5)).size}")
  Console.print("{was_in_use(history, "/d", Period.always())}")
}
