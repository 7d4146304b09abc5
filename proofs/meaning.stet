// Lemmas that tie a tree to its events.

part of meaning

proof fn same_levels(tree: Tree, at: Moment, events: [Event], levels: Int, item: Id, ancestor: Id) {
  require matches(tree, at, events)
  claim tree.reaches_in(levels, item, ancestor, at) == reaches_in(events, levels, item, ancestor)
  decreases max(levels, 0)

  if levels > 0 and place(events, item) is some(found) {
    same_levels(tree, at, events, levels - 1, found.parent, ancestor)
  }
}

pub proof fn same_reach(tree: Tree, at: Moment, events: [Event], item: Id, ancestor: Id) {
  require matches(tree, at, events)
  claim tree.reaches(item, ancestor, at) == reaches(events, item, ancestor)

  prove every levels: Levels {
    tree.reaches_in(levels.count, item, ancestor, at)
      == reaches_in(events, levels.count, item, ancestor)
  } by {
    same_levels(tree, at, events, levels.count, item, ancestor)
  }
}

// Two trees differ only in the place of an event's item, from the event's date.
pub spec fn differ_by(before: Tree, after: Tree, event: Event, target: Place?) -> Bool {
  every item: Id, at: Moment {
    after.place(item, at)
      == if item == event.item and at >= event.at { target } else { before.place(item, at) }
  }
}

pub proof fn shows_applied(before: Tree, after: Tree, events: [Event], event: Event) {
  require shows(before, events), every earlier in events { earlier.at <= event.at }
  require differ_by(before, after, event, changed(place(events, event.item), event.effect))
  claim shows(after, events + [event])
}

pub proof fn shows_undone(before: Tree, after: Tree, events: [Event], event: Event) {
  require shows(before, events + [event]), every earlier in events { earlier.at <= event.at }
  require differ_by(before, after, event, place(events, event.item))
  claim shows(after, events)
}

pub proof fn same_places(a: Tree, b: Tree, events: [Event]) {
  require shows(a, events), shows(b, events)
  claim every at: Moment { a.agrees_with(b, at) }
}

pub proof fn through_keeps(past: [Event], events: [Event], at: Moment) {
  require past.is_prefix_of(events), every event in past { event.at <= at }
  claim past.is_prefix_of(through(events, at))
  decreases events.size

  if events.size > past.size { through_keeps(past, events[..events.size - 1], at) }
}

pub proof fn through_stops(past: [Event], later: [Event], at: Moment) {
  require every event in past { event.at <= at }, every event in later { event.at > at }
  claim through(past + later, at) == past
  decreases later.size

  if later.size > 0 { through_stops(past, later[..later.size - 1], at) }
}

pub proof fn starts_possible(past: [Event], events: [Event]) {
  require past.is_prefix_of(events)
  claim if is_possible(events) { is_possible(past) }
  decreases events.size

  if events.size > past.size { starts_possible(past, events[..events.size - 1]) }
}

// Every item that has a place or an event was created.
pub proof fn all_created(events: [Event]) {
  require is_possible(events)
  claim every event in events { creates(events, event.item) }
  claim every item: Id {
    if place(events, item) is not none { creates(events, item) }
  }

  decreases events.size

  if events.last() is some(last) {
    earlier = events[..events.size - 1]
    all_created(earlier)
  }
}

// What's known of the events up to a moment.
pub proof fn split_at(events: [Event], at: Moment) {
  require is_possible(events)
  claim through(events, at).is_prefix_of(events) and is_possible(through(events, at))
  claim every i, event in events { (i < through(events, at).size) == (event.at <= at) }
  decreases events.size

  if events.size > 0 { split_at(events[..events.size - 1], at) }
}

pub proof fn seen_at(tree: Tree, events: [Event], at: Moment) {
  require shows(tree, events), is_possible(events)
  claim matches(tree, at, through(events, at))
  claim through(events, at).is_prefix_of(events) and is_possible(through(events, at))

  split_at(events, at)
}

// No two items have the same place, and each has a valid name.
proof fn places_differ(events: [Event]) {
  require is_possible(events)
  claim every item: Id, other: Id {
    if place(events, item) is some(found) {
      is_name(found.name) and (other == item or place(events, other) != found)
    }
  }

  decreases events.size

  if events.last() is some(last) { places_differ(events[..events.size - 1]) }
}

// The place that the last event's item came from is still free.
pub proof fn can_undo(tree: Tree, events: [Event], earlier: [Event], last: Event) {
  require shows(tree, events), is_possible(events), events == earlier + [last]
  claim tree.can_put(last.item, last.at, place(earlier, last.item))

  prove events[..earlier.size] == earlier

  places_differ(earlier)
  prove every at: Moment {
    if at >= last.at { matches(tree, at, events) }
  }
}
