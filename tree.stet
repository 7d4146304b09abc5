// Where each item was at every moment.
//
// An item only knows its own parent and name. A path is worked out when it's asked for, so moving
// an item touches none of its descendants.
//
// Careful: much of this file is used to read a history back. Editing that code can stop the build
// of every program that saves one, so read the top of restoring.stet first.

part proofs/tree

import ./path_text { are_names, is_name }
import ./period { Period, earliest, is_before, sooner }
import ./timeline { Run, Timeline }

pub type Id = distinct Int

// The top of the hierarchy, which always exists.
pub const root: Id = Id(0)

pub data Place { parent: Id, name: Text }

// `children` holds the same facts as `places`, but by parent and name. Neither keeps an empty
// entry, so a change that's undone leaves nothing behind.
pub type Tree { places: Map<Id, Timeline<Place>>, children: Map<Id, Map<Text, Timeline<Id>>> }
  claim every at: Moment { place_in(@places, root, at) is none }
  claim every item: Id, at: Moment {
    if place_in(@places, item, at) is some(place) {
      is_name(place.name) and child_in(@children, place.parent, place.name, at) == item
    }
  }
  claim every parent: Id, name: Text, at: Moment {
    if child_in(@children, parent, name, at) is some(item) {
      place_in(@places, item, at) is some(place) and place.parent == parent and place.name == name
    }
  }

Tree is Equal

pub fn Tree.new() -> Tree { Tree { places: Map(), children: Map() } }

// An item inside a removed one still has a place, though it has no path.
pub fn Tree.place(self, item: Id, at: Moment) -> read Place? { place_in(@places, item, at) }

pub fn Tree.child(self, parent: Id, name: Str, at: Moment) -> Id? {
  child_in(@children, parent, name, at)
}

pub spec fn Tree.parent(self, item: Id, at: Moment) -> Id? { @place(item, at)?.parent }

// Returns each time that an item held a name directly in `parent` during the period.
pub fn Tree.children_during(self, parent: Id, period: Period) -> List<Run<Id>> {
  claim every run in result {
    every at: Moment {
      if run.period.has(at) { period.has(at) and @parent(run.value, at) == parent }
    }
  }

  claim every item: Id, at: Moment {
    if period.has(at) and @parent(item, at) == parent {
      result.any(run => run.value == item and run.period.has(at))
    }
  }

  names = @children.get(parent) else return []
  var runs = List<Run<Id>>()
  for name, holders in names {
    invariant every run in runs {
      every at: Moment {
        if run.period.has(at) { period.has(at) and @parent(run.value, at) == parent }
      }
    }

    invariant every item: Id, at: Moment {
      if period.has(at)
          and @place(item, at) is some(place)
          and place.parent == parent
          and not _rest.has(place.name) {
        runs.any(run => run.value == item and run.period.has(at))
      }
    }

    prove every at: Moment { holders.get(at) == @child(parent, name, at) }
    holders.add_runs(period, edit runs)
  }

  runs
}

// Whether these names, from the root down, lead to `item` at that moment. This is what "a path
// names an item" means in every claim, and it doesn't use the index of children.
pub spec fn Tree.has_path(self, item: Id, names: [Text], at: Moment) -> Bool {
  claim if result { are_names(names) }
  decreases names.size

  name = names.last() else return item == root
  place = @place(item, at) else return false
  place.name == name and @has_path(place.parent, names[..names.size - 1], at)
}

// Whether every item had the same place in both trees at that moment.
pub spec fn Tree.agrees_with(self, other: Tree, at: Moment) -> Bool {
  every item: Id { @place(item, at) == other.place(item, at) }
}

// A number of levels, which unlike an Int has no limit.
pub spec data Levels { count: Int }

// Whether `ancestor` is the item itself, or its parent, or its parent's parent, and so on.
pub spec fn Tree.reaches(self, item: Id, ancestor: Id, at: Moment) -> Bool {
  opaque

  any levels: Levels { @reaches_in(levels.count, item, ancestor, at) }
}

pub spec fn Tree.reaches_in(self, levels: Int, item: Id, ancestor: Id, at: Moment) -> Bool {
  decreases max(levels, 0)

  if item == ancestor { return true }
  place = @place(item, at) else return false
  levels > 0 and @reaches_in(levels - 1, place.parent, ancestor, at)
}

// Whether climbing from any item comes to an end, at the root or at an item that was removed.
pub spec fn Tree.has_no_cycles(self) -> Bool {
  opaque

  every item: Id, at: Moment {
    any top: Id { @reaches(item, top, at) and @place(top, at) is none }
  }
}

// Returns the item that had this path.
pub fn Tree.resolve(self, names: [Text], at: Moment) -> Id? {
  // There's only one result, so no two items ever have the same path.
  claim every item: Id { @has_path(item, names, at) == (result == item) }

  var found: Id? = root
  for name in names {
    if found is some(parent) { found = @child(parent, name, at) }
  }

  found
}

// The item that a path names, if any. That stays the same until `until` at least.
pub data Tenure { item: Id?, until: Moment? }

// Like `resolve`, but also finds how long the answer lasts.
pub fn Tree.tenure(self, names: [Text], at: Moment) -> Tenure {
  claim is_before(at, result.until)
  claim every later: Moment, item: Id {
    if at <= later and is_before(later, result.until) {
      @has_path(item, names, later) == (result.item == item)
    }
  }

  var found: Id? = root, until: Moment? = none
  for done, name in names {
    invariant is_before(at, until)
    invariant every later: Moment, item: Id {
      if at <= later and is_before(later, until) {
        @has_path(item, names[..done], later) == (found == item)
      }
    }

    if found is some(parent) {
      until = sooner(until, @next_handover(parent, name, at))
      found = @child(parent, name, at)
    }
  }

  Tenure { item: found, until }
}

// An item's path, which is none if it doesn't exist. It stays the same until `until` at least.
pub data Sighting { names: List<Text>?, until: Moment? }

// Returns the path that an item had, by climbing to the root.
pub fn Tree.locate(self, item: Id, at: Moment) -> Sighting {
  claim is_before(at, result.until)
  claim every later: Moment, names: List<Text> {
    if at <= later and is_before(later, result.until) {
      @has_path(item, names, later) == (result.names == names)
    }
  }

  claim every later: Moment {
    if at <= later and is_before(later, result.until) {
      @reaches(item, root, later) == (result.names is not none)
    }
  }

  var current = item, upward = List<Text>(), until: Moment? = none
  while current != root {
    invariant every later: Moment, names: List<Text> {
      if at <= later and is_before(later, until) {
        @has_path(item, names, later) == @has_path_through(current, upward, names, later)
      }
    }

    invariant every later: Moment {
      if at <= later and is_before(later, until) {
        @reaches(item, root, later) == @reaches(current, root, later)
      }
    }

    proof climb_always(self, current, root)
    until = sooner(until, @next_move(current, at))
    place = @place(current, at) else return Sighting { names: none, until }
    upward.push(place.name)
    current = place.parent
  }

  proof climb_always(self, root, root)
  Sighting { names: upward.reversed(), until }
}

// Whether `names` is a path of `ancestor`, followed by `upward` in reverse.
spec fn Tree.has_path_through(
  self,
  ancestor: Id,
  upward: [Text],
  names: [Text],
  at: Moment,
) -> Bool {
  upward.size <= names.size
    and (every i, name in upward { names[names.size - 1 - i] == name })
    and @has_path(ancestor, names[..names.size - upward.size], at)
}

// Whether `ancestor` is the item itself or is above it. An item exists while it's within the root.
pub fn Tree.is_within(self, item: Id, ancestor: Id, at: Moment) -> Bool {
  claim result == @reaches(item, ancestor, at)

  var current = item
  while current != ancestor {
    invariant @reaches(item, ancestor, at) == @reaches(current, ancestor, at)

    proof climb(self, current, ancestor, at)
    current = (@place(current, at) else return false).parent
  }

  true
}

// Returns the moment since which neither the item nor anything above it has changed its place.
pub fn Tree.in_place_since(self, item: Id, at: Moment) -> Moment {
  claim result <= at
  claim every earlier: Moment {
    if result <= earlier <= at { @reaches(item, root, earlier) == @reaches(item, root, at) }
  }

  var current = item, since = @last_move(item, at)
  while @place(current, at) is some(place) {
    invariant since <= at and every earlier: Moment {
      if since <= earlier <= at {
        @place(current, earlier) == @place(current, at)
          and @reaches(item, root, earlier) == @reaches(current, root, earlier)
      }
    }

    current = place.parent
    since = max(since, @last_move(current, at))
  }

  proof climb_always(self, current, root)
  since
}

// Puts an item in a place from `from` onward, or takes it out of the tree if that's none. The place
// has to be vacant or the item's own, and neither it nor the item may have a later change.
pub fn Tree.put(edit self, item: Id, from: Moment, target: Place?) {
  require if target is some(place) { is_name(place.name) }
  require item != root and @next_move(item, from) is none
  require if target is some(place) { target == @place(item, from) or @stays_vacant(place, from) }

  // The callers prove it too, so the claims on Tree don't rest on those checks.
  proved require @can_put(item, from, target)

  claim every other: Id, at: Moment {
    @place(other, at)
      == if other == item and at >= from { target } else { (old self).place(other, at) }
  }

  if @place(item, from) is some(place) { set_child(edit @children, place, from, none) }
  if target is some(place) { set_child(edit @children, place, from, item) }
  set_place(edit @places, item, from, target)
}

// Whether the item has no later change, and no other item has the place from `from` onward.
pub spec fn Tree.can_put(self, item: Id, from: Moment, target: Place?) -> Bool {
  item != root and (if target is some(place) { is_name(place.name) }) and every at: Moment {
    if at >= from {
      @place(item, at) == @place(item, from) and every other: Id {
        other == item or target is none or @place(other, at) != target
      }
    }
  }
}

// Returns the first moment after `at` when the item's own place changes.
fn Tree.next_move(self, item: Id, at: Moment) -> Moment? {
  claim is_before(at, result)
  claim every later: Moment {
    if at <= later and is_before(later, result) { @place(item, later) == @place(item, at) }
  }

  (try @places.get(item)).next_change(at)
}

// Returns the first moment after `at` when a name in `parent` is taken or given up.
fn Tree.next_handover(self, parent: Id, name: Str, at: Moment) -> Moment? {
  claim is_before(at, result)
  claim every later: Moment {
    if at <= later and is_before(later, result) {
      @child(parent, name, later) == @child(parent, name, at)
    }
  }

  (try (try @children.get(parent)).get(name)).next_change(at)
}

// Returns the moment since which the item has had the place that it has at `at`.
fn Tree.last_move(self, item: Id, at: Moment) -> Moment {
  claim result <= at
  claim every earlier: Moment {
    if result <= earlier <= at { @place(item, earlier) == @place(item, at) }
  }

  (@places.get(item) else return earliest).last_change(at)
}

fn Tree.stays_vacant(self, place: Place, from: Moment) -> Bool {
  claim if result {
    every at: Moment { at < from or @child(place.parent, place.name, at) is none }
  }

  names = @children.get(place.parent) else return true
  holders = names.get(place.name) else return true
  holders.get(from) is none and holders.next_change(from) is none
}

fn place_in(places: Map<Id, Timeline<Place>>, item: Id, at: Moment) -> read Place? {
  (try places.get(item)).get(at)
}

fn child_in(children: Map<Id, Map<Text, Timeline<Id>>>, parent: Id, name: Str, at: Moment) -> Id? {
  (try (try children.get(parent)).get(name)).get(at)
}

fn set_place(edit places: Map<Id, Timeline<Place>>, item: Id, from: Moment, target: Place?) {
  claim every other: Id, at: Moment {
    place_in(places, other, at)
      == if other == item and at >= from { target } else { place_in(old places, other, at) }
  }

  edit timeline = places.get_or_insert(item, Timeline.new())
  timeline.set(from, target)
  if timeline.entries.is_empty() { _ = places.swap_remove(item) }
}

fn set_child(
  edit children: Map<Id, Map<Text, Timeline<Id>>>,
  place: Place,
  from: Moment,
  holder: Id?,
) {
  claim every parent: Id, name: Text, at: Moment {
    child_in(children, parent, name, at)
      == if parent == place.parent and name == place.name and at >= from {
        holder
      } else {
        child_in(old children, parent, name, at)
      }
  }

  edit names = children.get_or_insert(place.parent, Map())
  edit timeline = names.get_or_insert(place.name, Timeline.new())
  timeline.set(from, holder)
  if timeline.entries.is_empty() { _ = names.swap_remove(place.name) }
  if names.is_empty() { _ = children.swap_remove(place.parent) }
}
