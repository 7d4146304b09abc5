// Random histories, with few names and few days so that they collide, compared with the model.

import pathtime { Action, Change, Descendant, History, Id, Period, Removal, Span, Whereabouts }
import random { Rng }
import ./helpers { day, days }
import ./model { Model, Request, is_below, owner }

// Changes are dated from day 1 to this day.
const last_day = 8

fn pick(edit rng: Rng, texts: [Text]) -> Text { texts[rng.below(texts.size)] }

// Mostly names items that exist on the day, so that many requests are accepted.
fn random_request(edit rng: Rng, model: Model, n: Int) -> Request {
  paths = model.paths_on(n).values() + ["/a/b"]
  path = pick(edit rng, paths)
  name = pick(edit rng, ["a", "b", "c"])
  action: Action = match rng.below(10) {
    0..=3 => return Request { day: n, path: "{path}/{name}", action: :create }
    4..=5 => :rename(name)
    6..=8 => :move(pick(edit rng, paths))
    else => :remove
  }

  Request { day: n, path, action }
}

fn change_for(request: Request) -> Change {
  Change { at: day(request.day), path: request.path, action: request.action }
}

fn record_in_both(edit history: History, edit model: Model, requests: [Request]) {
  before = history
  items: List<Id>? = history.record_all(requests.map(change_for)) catch _ { none }
  expect items == model.record_all(requests)
  expect items is not none or history == before
}

fn shown(path: Str) -> Text {
  if path.is_empty() { "/" } else { path }
}

// `worlds` has the model's paths for each day, from day 0.
fn expected_spans(worlds: [Map<Id, Text>], item: Id) -> List<Span> {
  var spans = List<Span>()
  for run in List.filled_by(worlds.size, n => n).chunks_by(n => worlds[n].get(item) else "") {
    path = worlds[run[0]].get(item) else continue
    end = run[0] + run.size
    spans.push(Span { path, period: days(run[0], if end < worlds.size { end } else { none }) })
  }

  spans
}

fn expected_whereabouts(worlds: [Map<Id, Text>], item: Id, now: Int) -> Whereabouts {
  if worlds[now].get(item) is some(path) { return :lives_at(shown(path)) }
  for n in reverse 0..now {
    if worlds[n].get(item) is some(last_path) {
      return :removed(Removal { at: day(n + 1), last_path })
    }
  }

  :not_yet_created
}

fn expected_under(
  worlds: [Map<Id, Text>],
  ancestor: Id,
  from: Int,
  until: Int?,
) -> List<Descendant> {
  var found = Map<Id, List<Period>>()
  for n in from..(until else worlds.size) {
    top = worlds[n].get(ancestor) else continue
    today = days(n, if n + 1 == worlds.size and until is none { none } else { n + 1 })
    for item, path in worlds[n] {
      if not is_below(path, top) { continue }
      edit periods = found.get_or_insert(item, [])
      if edit periods.last() is some(last) and last.until == today.from {
        last.until = today.until
      } else {
        periods.push(today)
      }
    }
  }

  found.map((item, periods) => Descendant { item, periods }).sorted_by(one => one.item)
}

fn expect_agreement(history: History, model: Model) {
  worlds = List.filled_by(last_day + 1, n => model.paths_on(n))
  expect history.events().size == model.change_count()
  expect History.from_events(history.events()) == history

  for number in 1..=model.item_count + 1 {
    item = Id(number)
    expect history.paths(item) == expected_spans(worlds, item)
    for n, world in worlds { expect history.path_at(item, day(n)) == world.get(item) }
  }

  for number in 0..=model.item_count + 1 {
    ancestor = Id(number)
    for from in 0..=last_day {
      for until in [some(from + 1), min(from + 4, worlds.size), none] {
        expect history.under(ancestor, days(from, until))
          == expected_under(worlds, ancestor, from, until)
      }
    }
  }

  for path in Set.of(worlds.flat_map(world => world.values())) {
    for n, world in worlds {
      item = owner(world, path)
      now = (n + path.size) % worlds.size
      expect history.resolve(path, day(n)) == item
      expect history.follow(path, day(n), day(now))?.whereabouts
        == item.map(found => expected_whereabouts(worlds, found, now))
    }
  }
}

test "changes in date order agree with the model" (seed: u32) {
  var rng = random.new(seed), history = History.new(), model = Model.new()
  for n in 1..=last_day {
    for _ in 0..rng.below(12) {
      record_in_both(edit history, edit model, [random_request(edit rng, model, n)])
    }
  }

  expect_agreement(history, model)
}

test "backdated changes and batches agree with the model" (seed: u32) {
  var rng = random.new(seed), history = History.new(), model = Model.new()
  for _ in 0..100 {
    requests = List.filled_by(rng.between(1, 3), _ => {
      random_request(edit rng, model, rng.between(1, last_day))
    })

    record_in_both(edit history, edit model, requests)
  }

  expect_agreement(history, model)
}
