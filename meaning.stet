// What a list of events means, worked out from the events alone. The claims hold the tree to this.
// None of it is ever run.

part proofs/meaning, proofs/lifetimes

import ./events { Effect, Event }
import ./path_text { is_name }
import ./period { is_before }
import ./tree { Id, Levels, Place, Tree, root }

// The events that have happened by `at`, of a list that's in date order.
pub spec fn through(events: [Event], at: Moment) -> [Event] {
  last = events.last() else return events
  if last.at <= at { events } else { through(events[..events.size - 1], at) }
}

// Where the events leave an item.
pub spec fn place(events: [Event], item: Id) -> Place? {
  last = events.last() else return none
  before = place(events[..events.size - 1], item)
  if last.item == item { changed(before, last.effect) } else { before }
}

pub spec fn changed(before: Place?, effect: Effect) -> Place? {
  match effect {
    :created(first) => first
    :renamed(name) => Place { parent: (try before).parent, name }
    :moved(parent) => Place { parent, name: (try before).name }
    :removed | :retired => none
  }
}

// Whether the events leave `ancestor` above the item, or it's the item itself.
pub spec fn reaches(events: [Event], item: Id, ancestor: Id) -> Bool {
  opaque

  any levels: Levels { reaches_in(events, levels.count, item, ancestor) }
}

spec fn reaches_in(events: [Event], levels: Int, item: Id, ancestor: Id) -> Bool {
  decreases max(levels, 0)

  if item == ancestor { return true }
  found = place(events, item) else return false
  levels > 0 and reaches_in(events, levels - 1, found.parent, ancestor)
}

// The item that the events leave at this path.
pub spec fn named(events: [Event], names: [Text]) -> Id? {
  name = names.last() else return root
  parent = try named(events, names[..names.size - 1])
  events.first_where(event => {
    place(events, event.item) is some(found) and found.parent == parent and found.name == name
  })?.item
}

pub spec fn is_creation(event: Event) -> Bool { event.effect is :created(_) }

pub spec fn is_mark(event: Event) -> Bool { event.effect is :retired }

pub spec fn creates(events: [Event], item: Id) -> Bool {
  any event in events { is_creation(event) and event.item == item }
}

// Whether the event comes last by date, and uses a new id if it's a creation.
pub spec fn is_new(events: [Event], event: Event) -> Bool {
  (every earlier in events { earlier.at <= event.at })
    and not (is_creation(event) and creates(events, event.item))
}

// Whether the events are in date order, and no two creations have the same id.
pub spec fn is_orderly(events: [Event]) -> Bool {
  every j in 0..events.size {
    every i in 0..j {
      events[i].at <= events[j].at
        and not (is_creation(events[i])
          and is_creation(events[j])
          and events[i].item == events[j].item)
    }
  }
}

// Whether each creation has an id from 1 to `count`.
pub spec fn has_ids_to(events: [Event], count: Int) -> Bool {
  every event in events {
    if is_creation(event) { 1 <= Int(event.item) <= count }
  }
}

// Whether the hierarchy that the events leave has room for one more.
pub spec fn allows(events: [Event], event: Event) -> Bool {
  opaque

  if event.item == root or is_mark(event) { return false }
  if not is_creation(event) and not reaches(events, event.item, root) { return false }
  target = changed(place(events, event.item), event.effect) else return true
  is_name(target.name)
    and reaches(events, target.parent, root)
    and not reaches(events, target.parent, event.item)
    and every other: Id { other == event.item or place(events, other) != target }
}

// The item that a creation or a move was given as the parent.
pub spec fn parent_given(event: Event) -> Id? {
  if event.effect is :created(first) { return first.parent }
  if event.effect is :moved(parent) { parent } else { none }
}

// Whether the event has a path for each existing item that it refers to.
pub spec fn has_paths(event: Event) -> Bool {
  (is_creation(event) or event.item_path is not none)
    and (parent_given(event) is none or event.parent_path is not none)
}

// Whether each of the event's paths, just after `events`, names its own item or nothing.
pub spec fn fits_paths(events: [Event], event: Event) -> Bool {
  opaque

  (is_creation(event) or names_no_other(events, event.item_path, event.item))
    and if parent_given(event) is some(parent) { names_no_other(events, event.parent_path, parent) }
}

pub spec fn names_no_other(events: [Event], given: Text?, item: Id) -> Bool {
  path = given else return true
  holder = named(events, path_text.parse(path)) else return true
  holder == item
}

// Whether these events could have happened, in this order, with the paths that they were given.
pub spec fn is_possible(events: [Event]) -> Bool {
  claim if result { is_orderly(events) }

  last = events.last() else return true
  earlier = events[..events.size - 1]
  is_possible(earlier)
    and is_new(earlier, last)
    and allows(earlier, last)
    and fits_paths(earlier, last)
}

// Whether, at that moment, the tree has each item where these events leave it.
pub spec fn matches(tree: Tree, at: Moment, events: [Event]) -> Bool {
  every item: Id { tree.place(item, at) == place(events, item) }
}

// Whether the tree is right at every moment.
pub spec fn shows(tree: Tree, events: [Event]) -> Bool {
  opaque

  every at: Moment { matches(tree, at, through(events, at)) }
}

pub spec fn created_at(events: [Event], item: Id) -> Moment? {
  last = try events.last()
  if is_creation(last) and last.item == item { return last.at }
  created_at(events[..events.size - 1], item)
}

// The date of the first removal of the item, or of anything that was above it at the time.
pub spec fn removed_at(events: [Event], item: Id) -> Moment? {
  last = try events.last()
  earlier = events[..events.size - 1]
  if removed_at(earlier, item) is some(at) { return at }
  if last.effect is :removed and reaches(earlier, item, last.item) { last.at } else { none }
}

// Whether a moment is between the item's creation and its removal.
pub spec fn lives(events: [Event], item: Id, at: Moment) -> Bool {
  item == root
    or (created_at(events, item) is some(from)
      and from <= at
      and is_before(at, removed_at(events, item)))
}
