// Random histories, with few names and few dates so that they collide, compared with the model.

import json
import pathtime {
  Action, Change, Corrected, Descendant, Event, History, Holder, Id, OnReuse, Period, Place,
  Refusal, Removal, Span, Step, Subject, Whereabouts, root,
}
import random { Rng }
import ./helpers { Trip, after_trip, tick, ticks }
import ./model { Amendment, Fact, Model, Objection, Request, is_below, owner }

// Changes are dated from tick 1 to this one.
const last_tick = 8

// Each history uses one set of names. Most sets have names that a careless comparison would
// confuse.
const name_sets: List<List<Text>> = [
  ["a", "b", "c"],
  ["a", " a", "a "],
  ["a", "A", "aa"],
  ["\u{e9}", "e\u{301}", "%C3%A9"],
  [".", "..", " "],
  ["a", "a\n", `a\b`],
]

fn pick(edit rng: Rng, texts: [Text]) -> Text { texts[rng.below(texts.size)] }

fn random_path(edit rng: Rng, paths: [Text]) -> Text {
  if rng.below(30) == 0 { "" } else { shown(pick(edit rng, paths)) }
}

// Mostly names items that exist at the tick, so that many requests are accepted.
fn random_request(edit rng: Rng, model: Model, names: [Text], n: Int) -> Request {
  paths = model.paths_on(n).values() + ["/a/b"]
  path = random_path(edit rng, paths)
  name = pick(edit rng, names)
  action: Action = match rng.below(22) {
    0..=7 => return Request { tick: n, path: "{pick(edit rng, paths)}/{name}", action: :create }
    8..=11 => :rename(name)
    12..=17 => :move(random_path(edit rng, paths))
    18..=19 => :remove
    20 => :rename(pick(edit rng, ["", "/", "{name}/", "{name}/{name}"]))
    else => :create
  }

  Request { tick: n, path, action }
}

// The slashes depend on the tick, so that each way of writing a path is tried.
fn respelled(path: Str, n: Int) -> Text {
  match n % 4 {
    0 => path
    1 if path != "" => "{path}/"
    2 if path != "/" => path.trim_prefix("/")
    else => path.replace("/", "//")
  }
}

fn change_for(request: Request) -> Change {
  n = request.tick
  action: Action = if request.action is :move(parent) {
    :move(respelled(parent, n))
  } else {
    request.action
  }

  Change { at: tick(n), path: respelled(request.path, n), action }
}

// A single change goes through the call that has its name.
fn record(edit history: History, changes: [Change]) -> List<Id> fails Refusal {
  [change] = changes else return history.record_all(changes)
  item = history.resolve(change.path, change.at)
  match change.action {
    :create => return [history.create(change.at, change.path)]
    :rename(name) => history.rename(change.at, change.path, name)
    :move(parent) => history.move(change.at, change.path, parent)
    :remove => history.remove(change.at, change.path)
  }

  [item else panic("a change was accepted for a path that named nothing")]
}

fn event_for(fact: Fact) -> Event {
  Event {
    at: tick(fact.tick),
    item: fact.item,
    effect: fact.effect,
    item_path: fact.item_path.map(path => shown(path)),
    parent_path: fact.parent_path.map(path => shown(path)),
  }
}

fn is_justified(refusal: Refusal, objection: Objection) -> Bool {
  subject: Subject = match objection.culprit {
    :request(request) => :change(change_for(request))
    :fact(fact) => :event(event_for(fact))
  }

  refusal.subject == subject and objection.reasons.has(refusal.reason)
}

fn record_in_both(edit history: History, edit model: Model, requests: [Request]) {
  before = history
  var objection: Objection? = none
  expected: List<Id>? = model.record_all(requests) catch found {
    objection = found
    none
  }

  items: List<Id>? = record(edit history, requests.map(change_for)) catch refusal {
    expect objection is some(found) and is_justified(refusal, found)
    expect history == before
    none
  }

  expect items == expected
}

fn shown(path: Str) -> Text {
  if path.is_empty() { "/" } else { path }
}

// `worlds` has the model's paths for each tick, from tick 0.
fn expected_spans(worlds: [Map<Id, Text>], item: Id) -> List<Span> {
  var spans = List<Span>()
  for run in List.filled_by(worlds.size, n => n).chunks_by(n => worlds[n].get(item) else "") {
    path = worlds[run[0]].get(item) else continue
    end = run[0] + run.size
    spans.push(Span { path, period: ticks(run[0], if end < worlds.size { end } else { none }) })
  }

  spans
}

fn expected_lifetime(worlds: [Map<Id, Text>], item: Id) -> Period? {
  from = try worlds.find_where(world => world.has(item))
  ticks(from, worlds[from..].find_where(world => not world.has(item)).map(length => from + length))
}

fn expected_whereabouts(worlds: [Map<Id, Text>], item: Id, now: Int) -> Whereabouts {
  if worlds[now].get(item) is some(path) { return :lives_at(shown(path)) }
  for n in reverse 0..now {
    if worlds[n].get(item) is some(last_path) {
      return :removed(Removal { at: tick(n + 1), last_path })
    }
  }

  :not_yet_created
}

fn expected_under(
  worlds: [Map<Id, Text>],
  ancestor: Id,
  from: Int,
  until: Int?,
) -> List<Descendant> {
  var found = Map<Id, List<Period>>()
  for n in from..(until else worlds.size) {
    top = worlds[n].get(ancestor) else continue
    step = ticks(n, if n + 1 == worlds.size and until is none { none } else { n + 1 })
    for item, path in worlds[n] {
      if not is_below(path, top) { continue }
      edit periods = found.get_or_insert(item, [])
      if edit periods.last() is some(last) and last.until == step.from {
        last.until = step.until
      } else {
        periods.push(step)
      }
    }
  }

  found.map((item, periods) => Descendant { item, periods }).sorted_by(one => one.item)
}

fn expected_holders(
  worlds: [Map<Id, Text>],
  path: Str,
  from: Int,
  until: Int?,
  now: Int,
) -> List<Holder> {
  var found = List<Holder>()
  asked = List.filled_by((until else worlds.size) - from, n => from + n)
  for run in asked.chunks_by(n => owner(worlds[n], path)) {
    item = owner(worlds[run[0]], path) else continue
    end = run[0] + run.size
    stretch = ticks(run[0], if end < worlds.size { end } else { until })
    if edit found.first_where(holder => holder.item == item) is some(holder) {
      holder.periods.push(stretch)
    } else {
      whereabouts = expected_whereabouts(worlds, item, now)
      found.push(Holder { item, periods: [stretch], whereabouts })
    }
  }

  found
}

fn expect_agreement(history: History, model: Model) {
  worlds = List.filled_by(last_tick + 1, n => model.paths_on(n))
  (listed, mark_count) = (history.events(), model.retired.size)
  expect listed[mark_count..] == model.in_date_order().map(event_for)
  expect listed[..mark_count].all(mark => mark.effect is :retired)
  expect listed[..mark_count].map(mark => mark.item) == model.retired.sorted()
  expect listed.map(event => event.at).is_sorted()
  expect History.from_events(history.events()) == history

  for number in 1..=model.item_count() + 1 {
    item = Id(number)
    expect history.paths(item) == expected_spans(worlds, item)
    expect history.lifetime(item) == expected_lifetime(worlds, item)
    for n, world in worlds { expect history.path_at(item, tick(n)) == world.get(item) }
  }

  for number in 0..=model.item_count() + 1 {
    ancestor = Id(number)
    for from in 0..=last_tick {
      for until in [some(from + 1), min(from + 4, worlds.size), none] {
        expect history.under(ancestor, ticks(from, until))
          == expected_under(worlds, ancestor, from, until)
      }
    }
  }

  // "/a/b" is there so that some paths were never used.
  for path in Set.of(worlds.flat_map(world => world.values()) + ["/a/b"]) {
    for n, world in worlds {
      item = owner(world, path)
      now = (n + path.size) % worlds.size
      cited = shown(path)
      expect history.resolve(respelled(cited, now), tick(n)) == item
      expect history.follow(cited, tick(n), tick(now))?.whereabouts
        == item.map(found => expected_whereabouts(worlds, found, now))
      for until in [some(n + 1), min(n + 4, worlds.size), none] {
        expect history.follow_during(respelled(cited, now), ticks(n, until), tick(now))
          == expected_holders(worlds, path, n, until, now)
      }

      at_instant = history.follow_during(cited, Period.instant(tick(n)), tick(now))
      expect at_instant == expected_holders(worlds, path, n, n + 1, now)
        .map(holder => { Holder { ..holder, periods: [Period.instant(tick(n))] } })
    }
  }
}

test "changes in date order agree with the model" (seed: u32) {
  var rng = random.new(seed), history = History.new(), model = Model.new()
  names = name_sets[rng.below(name_sets.size)]
  for n in 1..=last_tick {
    for _ in 0..rng.below(12) {
      record_in_both(edit history, edit model, [random_request(edit rng, model, names, n)])
    }
  }

  expect_agreement(history, model)
}

test "backdated changes and batches agree with the model" (seed: u32) {
  var rng = random.new(seed), history = History.new(), model = Model.new()
  names = name_sets[rng.below(name_sets.size)]
  for _ in 0..100 {
    requests = List.filled_by(rng.between(1, 3), _ => {
      random_request(edit rng, model, names, rng.between(1, last_tick))
    })

    record_in_both(edit history, edit model, requests)
  }

  expect_agreement(history, model)
}

// The request that a fact's paths were given in.
fn request_for(fact: Fact) -> Request {
  (path, parent) = (fact.item_path else "", fact.parent_path else "")
  action: Action = match fact.effect {
    :created(place) => return Request {
      tick: fact.tick,
      path: "{parent}/{place.name}",
      action: :create,
    }
    :renamed(name) => :rename(name)
    :moved(_) => :move(shown(parent))
    :removed => :remove
    :retired => panic("the model has no marks")
  }

  Request { tick: fact.tick, path, action }
}

fn random_amendments(edit rng: Rng, model: Model, names: [Text]) -> List<Amendment> {
  facts = model.in_date_order()
  var amendments = List<Amendment>()
  for _ in 0..rng.between(1, 3) {
    n = rng.between(1, last_tick)
    request = random_request(edit rng, model, names, n)
    fact = rng.choice(facts) else continue
    amendments.append(match rng.below(8) {
      0 => [Amendment { drops: none, adds: request }]
      1..=2 => [Amendment { drops: fact, adds: none }]
      3 => [Amendment { drops: fact, adds: request }]
      4 => [Amendment { drops: fact, adds: random_request(edit rng, model, names, fact.tick) }]
      5 => [Amendment { drops: fact, adds: Request { ..request_for(fact), tick: n } }]

      // A late log puts a new item at a path.
      else => [Action.rename("spare{rng.below(9)}"), :create].map(action => {
        Amendment { drops: none, adds: Request { ..request, action } }
      })
    })
  }

  amendments
}

fn step_for(amendment: Amendment) -> Step {
  match (amendment.drops, amendment.adds) {
    (some(fact), some(request)) => :replace(event_for(fact), change_for(request))
    (some(fact), none) => :withdraw(event_for(fact))
    (none, some(request)) => :add(change_for(request))
    (none, none) => panic("an amendment does something")
  }
}

fn correct_in_both(
  edit history: History,
  edit model: Model,
  amendments: [Amendment],
  on_reuse: OnReuse,
) {
  before = history
  var objection: Objection? = none
  expected: Corrected? = {
    (items, settled) = model.correct(amendments, on_reuse)
    Corrected { items, settled: settled.map(event_for) }
  } catch found {
    objection = found
    none
  }

  corrected: Corrected? = history.correct(amendments.map(step_for), on_reuse) catch refusal {
    expect objection is some(found) and is_justified(refusal, found)
    expect history == before
    none
  }

  expect corrected == expected
}

test "corrections agree with the model, among changes and saves" (seed: u32) {
  var rng = random.new(seed), history = History.new(), model = Model.new()
  names = name_sets[rng.below(name_sets.size)]
  for _ in 0..40 {
    request = random_request(edit rng, model, names, rng.between(1, last_tick))
    record_in_both(edit history, edit model, [request])
    amendments = random_amendments(edit rng, model, names)
    correct_in_both(edit history, edit model, amendments, OnReuse.all[rng.below(3)])
    history = after_trip(history, Trip.all[rng.below(4)])
  }

  expect_agreement(history, model)
}

// Each item's paths, whatever its id.
fn all_paths(history: History) -> List<Text> {
  history.under(root, Period.always()).map(one => "{history.paths(one.item)}").sorted()
}

// The model only puts the changes in order here. What's right comes from a new history.
test "going by paths is like recording what stands in a new history" (seed: u32) {
  var rng = random.new(seed), history = History.new(), model = Model.new()
  names = name_sets[rng.below(name_sets.size)]
  for n in 1..=last_tick {
    for _ in 0..rng.below(6) {
      record_in_both(edit history, edit model, [random_request(edit rng, model, names, n)])
    }
  }

  for _ in 0..100 {
    amendments = random_amendments(edit rng, model, names)
    lines = model.lineup(amendments) catch _ { continue }
    var anew = History.new(), corrected = copy history
    _ = anew.record_all(lines.map(line => change_for(match line {
      :stands(fact) => request_for(fact)
      :asked(_, request) => request
    }))) catch _ {
      continue
    }

    _ = corrected.correct(amendments.map(step_for), :go_by_paths)
    expect all_paths(corrected) == all_paths(anew)
  }
}

// Spoils one fact, or loses, repeats or misplaces it. The result is often still a possible history.
fn damage(edit rng: Rng, edit facts: List<Fact>, names: [Text]) {
  position = rng.below(facts.size)
  fact = copy facts[position]
  other = Id(rng.between(-1, facts.size / 2 + 1))
  name = pick(edit rng, names + ["", "a/b"])
  match rng.below(9) {
    0 => _ = facts.remove(position)
    1 => facts.push(Fact { ..fact, tick: rng.between(1, last_tick) })
    2 => facts.swap(position, rng.below(facts.size))
    3 => facts[position].tick = rng.between(1, last_tick)
    4 => facts[position].item = other
    5 => facts[position].effect = :created(Place { parent: other, name })
    6 => facts[position].effect = :renamed(name)
    7 => facts[position].effect = :moved(other)
    else => facts[position].effect = :removed
  }
}

test "damaged events are read back only if the model accepts them" (seed: u32) {
  var rng = random.new(seed), original = Model.new()
  names = name_sets[rng.below(name_sets.size)]
  while original.in_date_order().size < 15 {
    request = random_request(edit rng, original, names, rng.between(1, last_tick))
    _ = original.record_all([request]) catch _ { [] }
  }

  for _ in 0..10 {
    var facts = original.in_date_order(), objection: Objection? = none

    // None, half or all of them lose their paths, like events from an earlier release.
    halves = rng.below(3)
    for edit fact in facts {
      if rng.below(2) < halves { fact = Fact { ..fact, item_path: none, parent_path: none } }
    }

    for _ in 0..rng.between(1, 2) { damage(edit rng, edit facts, names) }
    expected: Model? = Model.from_facts(facts) catch found {
      objection = found
      none
    }

    saved = facts.map(event_for)
    var history = History.from_events(saved) catch refusal {
      expect objection is some(found) and is_justified(refusal, found)
      expect json.try_decode<History>(json.encode(saved)) is none
      continue
    }

    // What was read back has to go on as the model does, and give out the same ids.
    var model = expected else panic("impossible events were accepted")
    for n in 1..=last_tick {
      record_in_both(edit history, edit model, [random_request(edit rng, model, names, n)])
    }

    expect_agreement(history, model)
  }
}
