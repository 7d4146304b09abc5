// A slow, plain history to compare the package with. It keeps each item's whole path as text,
// rewrites those of all the descendants at each change, and replays everything for each question.

import pathtime { Action, Effect, Id, OnReuse, Place, Reason }

// Its paths have no spare slashes. The root's is "/", and a blank one names nothing.
pub data Request { tick: Int, path: Text, action: Action }

// Its paths are the ones that its request was given for the item and for the parent. Here, and
// wherever the model keeps an item's path, the root's is empty.
pub data Fact { tick: Int, item: Id, effect: Effect, item_path: Text?, parent_path: Text? }

// The first thing in date order that's impossible, and all that's wrong with it. The package may
// give any of those reasons.
pub data Objection { culprit: Culprit, reasons: List<Reason> }

pub type Culprit = request(Request) | fact(Fact)

// `facts` is in the order of recording.
pub type Model { facts: List<Fact> = [], pub readonly retired: List<Id> = [] }

pub fn Model.new() -> Model { Model {} }

// Takes facts that come from outside, whose ids can't be trusted.
pub fn Model.from_facts(facts: [Fact]) -> Model fails Objection {
  model = Model { facts }
  sorted = model.in_date_order()
  var unused = List.filled_by(model.item_count(), n => Id(n + 1))
  for position, fact in sorted {
    if not is_creation(fact) { continue }
    if not unused.has(fact.item) {
      reasons = faults(replay(sorted[..position]), fact) + [:bad_id]
      fail Objection { culprit: :fact(fact), reasons }
    }

    unused.retain(id => id != fact.item)
  }

  _ = replay(facts)
  Model { facts: List.filled_by(sorted.size, n => with_paths(replay(sorted[..n]), sorted[n])) }
}

// A fact with no paths counts as given with the ones that it has in this history.
fn with_paths(paths: Map<Id, Text>, fact: Fact) -> Fact {
  Fact {
    ..fact,
    item_path: fact.item_path else paths.get(fact.item),
    parent_path: fact.parent_path else parent_of(fact).map(parent => paths[parent]),
  }
}

fn parent_of(fact: Fact) -> Id? {
  match fact.effect {
    :created(place) => place.parent
    :moved(parent) => parent
    else => none
  }
}

pub fn Model.item_count(self) -> Int { @facts.count(is_creation) + @retired.size }

pub fn Model.in_date_order(self) -> List<Fact> { @facts.sorted_by(fact => fact.tick) }

// The path of each item that exists once a tick's changes are made.
pub fn Model.paths_on(self, tick: Int) -> Map<Id, Text> {
  replay(@facts.filter(fact => fact.tick <= tick)) catch _ { panic("the facts were checked") }
}

// Returns the item that each request changed.
pub fn Model.record_all(edit self, requests: [Request]) -> List<Id> fails Objection {
  var trial = copy self, items = List.filled(requests.size, Id(0))
  for tick in Set.of(requests.map(request => request.tick).sorted()) {
    for position, request in requests {
      if request.tick != tick { continue }
      paths = replay(trial.facts.filter(fact => fact.tick <= tick))
      fact = fact_for(request, paths, Id(trial.item_count() + 1))
      reasons = faults(paths, fact)
      if not reasons.is_empty() { fail Objection { culprit: :request(request), reasons } }
      trial.facts.push(fact)
      items[position] = fact.item
    }
  }

  _ = replay(trial.facts)
  self = trial
  items
}

// A step of a correction. It has both for a replacement.
pub data Amendment { drops: Fact?, adds: Request? }

// One of the changes that stand after a correction. `amendment` is the position of a new one's
// step.
pub type Line = stands(Fact) | asked(amendment: Int, request: Request)

// Returns the changes that stand, in their order.
pub fn Model.lineup(self, amendments: [Amendment]) -> List<Line> fails Objection {
  var named_by = Map<Int, Int>()
  for n, amendment in amendments {
    fact = amendment.drops else continue
    position = List
        .filled_by(@facts.size, i => i)
        .last_where(i => @facts[i] == fact and not named_by.has(i))
      else fail Objection { culprit: :fact(fact), reasons: [:no_such_change] }
    named_by[position] = n
  }

  var lines = List<Line>()
  ticks = @facts.map(fact => fact.tick) + amendments.filter_map(one => one.adds?.tick)
  for tick in Set.of(ticks.sorted()) {
    for position, fact in @facts {
      if fact.tick != tick { continue }
      if not named_by.has(position) {
        lines.push(:stands(fact))
      } else if amendments[named_by[position]].adds is some(request) and request.tick == tick {
        lines.push(:asked(named_by[position], request))
      }
    }

    for n, amendment in amendments {
      if amendment.adds is some(request)
          and request.tick == tick
          and amendment.drops?.tick != tick {
        lines.push(:asked(n, request))
      }
    }
  }

  lines
}

// Starts again from nothing. Returns the item of each amendment, and the facts that were settled.
pub fn Model.correct(
  edit self,
  amendments: [Amendment],
  on_reuse: OnReuse,
) -> (List<Id>, List<Fact>) fails Objection {
  var facts = List<Fact>(), settled = List<Fact>(), id_count = @item_count()
  var items = amendments.map(amendment => amendment.drops?.item else nobody)
  for line in @lineup(amendments) {
    paths = replay(facts)
    (fact, culprit): (Fact, Culprit) = match line {
      :stands(listed) => {
        if faults(paths, listed) == [:path_reused] { settled.push(listed) }
        (settle(paths, listed, on_reuse), :fact(listed))
      }
      :asked(n, request) => {
        keeps_id = amendments[n].drops?.effect is some(:created(_))
        if request.action is :create and not keeps_id { id_count += 1 }
        made = fact_for(request, paths, if keeps_id { items[n] } else { Id(id_count) })
        items[n] = made.item
        (made, :request(request))
      }
    }

    reasons = faults(paths, fact)
    if not reasons.is_empty() { fail Objection { culprit, reasons } }
    facts.push(fact)
  }

  for amendment in amendments {
    if amendment.drops is some(fact) and is_creation(fact) and amendment.adds?.action != :create {
      @retired.push(fact.item)
    }
  }

  @facts = facts
  (items, settled)
}

fn settle(paths: Map<Id, Text>, listed: Fact, on_reuse: OnReuse) -> Fact {
  var fact = copy listed
  if listed.item_path is some(path) and owner(paths, path) is some(holder) {
    if on_reuse is :go_by_paths { fact.item = holder }
    if on_reuse is :keep_items { fact.item_path = paths.get(listed.item) }
  }

  if listed.parent_path is some(path) and owner(paths, path) is some(holder) {
    if on_reuse is :go_by_paths {
      fact.effect = if listed.effect is :created(place) {
        :created(Place { parent: holder, name: place.name })
      } else {
        :moved(holder)
      }
    }

    if on_reuse is :keep_items { fact.parent_path = paths.get(parent_of(listed) else nobody) }
  }

  fact
}

// Stands in for an item that a request's path doesn't name.
const nobody = Id(-1)

fn fact_for(request: Request, paths: Map<Id, Text>, new_id: Id) -> Fact fails Objection {
  if request.path == "" {
    reason: Reason = if request.action is :create { :bad_name } else { :no_such_item }
    fail Objection { culprit: :request(request), reasons: [reason] }
  }

  if request.action == :move("") {
    fail Objection { culprit: :request(request), reasons: [:no_such_parent] }
  }

  path = request.path.trim_suffix("/")
  (parent, last_name) = path.cut_last('/')
  var item = owner(paths, path) else nobody
  effect: Effect = match request.action {
    :create => {
      name = last_name else fail Objection { culprit: :request(request), reasons: [:is_root] }
      item = new_id
      :created(Place { parent: owner(paths, parent) else nobody, name })
    }
    :rename(name) => :renamed(name)
    :move(new_parent) => :moved(owner(paths, new_parent.trim_suffix("/")) else nobody)
    :remove => :removed
  }

  (item_path, parent_path): (Text?, Text?) = match request.action {
    :create => (none, parent)
    :move(new_parent) => (path, new_parent.trim_suffix("/"))
    else => (path, none)
  }

  Fact { tick: request.tick, item, effect, item_path, parent_path }
}

pub fn owner(paths: Map<Id, Text>, path: Str) -> Id? {
  for item, its_path in paths {
    if its_path == path { return item }
  }

  none
}

pub fn is_below(path: Str, ancestor: Str) -> Bool { path.starts_with("{ancestor}/") }

fn is_creation(fact: Fact) -> Bool { fact.effect is :created(_) }

fn replay(facts: [Fact]) -> Map<Id, Text> fails Objection {
  var paths = Map.of_pairs([(Id(0), Text())])
  for fact in facts.sorted_by(fact => fact.tick) {
    reasons = faults(paths, fact)
    if not reasons.is_empty() { fail Objection { culprit: :fact(fact), reasons } }
    paths = after(paths, fact)
  }

  paths
}

// Returns all that makes a fact impossible.
fn faults(paths: Map<Id, Text>, fact: Fact) -> List<Reason> {
  parent = parent_of(fact)
  name: Text? = match fact.effect {
    :created(place) => place.name
    :renamed(name) => name
    else => none
  }

  // This reason is given whatever else is wrong.
  if not is_creation(fact) and names_another(paths, fact.item_path, fact.item) {
    return [:path_reused]
  }

  if parent is some(id) and names_another(paths, fact.parent_path, id) { return [:path_reused] }

  var reasons = List<Reason>()
  if fact.item == Id(0) { reasons.push(:is_root) }
  if not is_creation(fact) and not paths.has(fact.item) { reasons.push(:no_such_item) }
  if parent is some(id) and not paths.has(id) { reasons.push(:no_such_parent) }
  if name is some(text) and (text == "" or text.contains("/")) { reasons.push(:bad_name) }
  if reasons.is_empty() and destination(paths, fact) is some(to) {
    if paths.get(fact.item) is some(from) and is_below(to, from) { reasons.push(:inside_itself) }
    if owner(paths, to) is some(holder) and holder != fact.item { reasons.push(:name_taken) }
  }

  reasons
}

fn names_another(paths: Map<Id, Text>, given: Text?, item: Id) -> Bool {
  paths.any((other, path) => other != item and given == path)
}

// The path that a fact gives its item, which is none for a removal.
fn destination(paths: Map<Id, Text>, fact: Fact) -> Text? {
  match fact.effect {
    :created(place) => "{paths[place.parent]}/{place.name}"
    :renamed(name) => "{paths[fact.item].cut_last('/').0}/{name}"
    :moved(parent) => "{paths[parent]}/{try paths[fact.item].cut_last('/').1}"
    :removed | :retired => none
  }
}

fn after(paths: Map<Id, Text>, fact: Fact) -> Map<Id, Text> {
  var next = copy paths
  to = destination(paths, fact)
  if is_creation(fact) {
    next[fact.item] = to else panic("a creation has a destination")
    return next
  }

  from = paths[fact.item]
  for item, path in paths {
    if path != from and not is_below(path, from) { continue }
    if to is some(target) {
      next[item] = "{target}{path[from.size..]}"
    } else {
      _ = next.swap_remove(item)
    }
  }

  next
}
