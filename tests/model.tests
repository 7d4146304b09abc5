// A slow, plain history to compare the package with. It keeps each item's whole path as text,
// rewrites those of all the descendants at each change, and replays everything for each question.

import pathtime { Action, Id }

pub data Request { tick: Int, path: Text, action: Action }

type Deed = create(Id, Text) | rename(Text) | move(Id) | remove

data Fact { tick: Int, item: Id, deed: Deed }

pub type Model { facts: List<Fact> = [], pub readonly item_count: Int = 0 }

pub fn Model.new() -> Model { Model {} }

pub fn Model.change_count(self) -> Int { @facts.size }

// The path of each item that exists once a tick's changes are made. The root's is empty.
pub fn Model.paths_on(self, tick: Int) -> Map<Id, Text> {
  replay(@facts.filter(fact => fact.tick <= tick)) else panic("the facts were checked")
}

// Returns the item that each request changed, or none if they're refused.
pub fn Model.record_all(edit self, requests: [Request]) -> List<Id>? {
  var trial = copy self, items = List.filled(requests.size, Id(0))
  for tick in Set.of(requests.map(request => request.tick).sorted()) {
    for position, request in requests {
      if request.tick != tick { continue }
      fact = try trial.fact_for(request, try replay(trial.facts.filter(fact => fact.tick <= tick)))
      trial.facts.push(fact)
      if fact.deed is :create(_, _) { trial.item_count += 1 }
      items[position] = fact.item
    }
  }

  _ = try replay(trial.facts)
  self = trial
  items
}

fn Model.fact_for(self, request: Request, paths: Map<Id, Text>) -> Fact? {
  deed: Deed = match request.action {
    :create => {
      (parent, name) = request.path.cut_last('/')
      creation: Deed = :create(try owner(paths, parent), try name)
      return Fact { tick: request.tick, item: Id(@item_count + 1), deed: creation }
    }
    :rename(name) => :rename(name)
    :move(parent) => :move(try owner(paths, parent))
    :remove => :remove
  }

  Fact { tick: request.tick, item: try owner(paths, request.path), deed }
}

pub fn owner(paths: Map<Id, Text>, path: Str) -> Id? {
  for item, its_path in paths {
    if its_path == path { return item }
  }

  none
}

pub fn is_below(path: Str, ancestor: Str) -> Bool { path.starts_with("{ancestor}/") }

// Returns none if any of the facts is impossible on its date.
fn replay(facts: [Fact]) -> Map<Id, Text>? {
  var paths = Map.of_pairs([(Id(0), Text())])
  for fact in facts.sorted_by(fact => fact.tick) { paths = try after(paths, fact) }
  paths
}

fn after(paths: Map<Id, Text>, fact: Fact) -> Map<Id, Text>? {
  var next = copy paths
  if fact.deed is :create(parent, name) {
    next[fact.item] = "{try paths.get(parent)}/{name}"
  } else {
    from = try paths.get(fact.item)
    (parent, last_part) = from.cut_last('/')
    name = try last_part
    to: Text? = match fact.deed {
      :rename(new_name) => "{parent}/{new_name}"
      :move(new_parent) => "{try paths.get(new_parent)}/{name}"
      else => none
    }

    if to is some(target) and is_below(target, from) { return none }
    for item, path in paths {
      if path != from and not is_below(path, from) { continue }
      if to is some(target) {
        next[item] = "{target}{path[from.size..]}"
      } else {
        _ = next.swap_remove(item)
      }
    }
  }

  if Set.of(next.values()).size == next.size { next } else { none }
}
