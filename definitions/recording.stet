// What recording a change means, for the claims on History's methods. None of it is ever run.

part of pathtime

// The event that a change stands for, if it comes just after `past`. It's none if one of the
// change's paths names nothing.
spec fn event_meant(past: [Event], change: Change, new_id: Id) -> Event? {
  opaque

  claim if result is some(event) {
    event.at == change.at
      and is_creation(event) == (change.action is :create)
      and (event.item == new_id or not is_creation(event))
      and has_paths(event)
      and not has_blank_path(change)
  }

  names = try path_text.parse_given(change.path)
  (effect, parent_path): (Effect, Text?) = match change.action {
    :create => {
      name = try names.last()
      above = names[..names.size - 1]
      return Event {
        at: change.at,
        item: new_id,
        effect: :created(Place { parent: try named(past, above), name }),
        parent_path: path_text.format(above),
      }
    }
    :rename(name) => (:renamed(name), none)
    :move(parent) => {
      above = try path_text.parse_given(parent)
      (:moved(try named(past, above)), path_text.format(above))
    }
    :remove => (:removed, none)
  }

  item_path = path_text.format(names)
  Event { at: change.at, item: try named(past, names), effect, item_path, parent_path }
}

spec fn has_blank_path(change: Change) -> Bool {
  change.path.size == 0 or (change.action is :move(parent) and parent.size == 0)
}

// The event that a change adds to a history, whose later events don't affect its paths. `retired`
// is how many of its ids have no creation.
spec fn added(events: [Event], retired: Int, change: Change) -> Event? {
  new_id = Id(try Int.of(events.count(is_creation) + retired + 1))
  event_meant(through(events, change.at), change, new_id)
}

// Puts an event after all those with the same date or an earlier one.
spec fn inserted(events: [Event], event: Event) -> [Event] {
  past = through(events, event.at)
  past + [event] + events[past.size..]
}

// The events after adding each change in turn. They may not be possible.
spec fn recorded(events: [Event], retired: Int, changes: [Change]) -> [Event]? {
  claim if result is some(all) and (every event in events { has_paths(event) }) {
    every event in all { has_paths(event) }
  }

  change = changes.last() else return events
  before = try recorded(events, retired, changes[..changes.size - 1])
  inserted(before, try added(before, retired, change))
}

spec fn can_record(events: [Event], retired: Int, changes: [Change]) -> Bool {
  recorded(events, retired, changes) is some(all) and is_possible(all)
}

// Whether `item` is the one that `changes[n]` is made to.
spec fn is_subject(events: [Event], retired: Int, changes: [Change], n: Int, item: Id) -> Bool {
  opaque

  0 <= n < changes.size
    and recorded(events, retired, changes[..n]) is some(before)
    and added(before, retired, changes[n])?.item == item
}

// Whether a call that `was_accepted` or refused did all that it should with one change.
spec fn History.follows_from(self, before: History, change: Change, was_accepted: Bool) -> Bool {
  earlier = events_of(before.journal.log)
  event = added(earlier, before.retired_count(), change)
    else return not was_accepted and @is_same_as(before)
  if not is_possible(inserted(earlier, event)) { return not was_accepted and @is_same_as(before) }
  was_accepted
    and events_of(@journal.log) == inserted(earlier, event)
    and @retired_count() == before.retired_count()
}

// Whether, from one tree to the other, the item at `from` has gone to `to` with all that's under
// it, and every other item has kept its path. If `to` is none, they have no paths any more.
spec fn is_relocation(before: Tree, after: Tree, at: Moment, from: [Text], to: [Text]?) -> Bool {
  opaque

  (any item: Id { before.has_path(item, from, at) }) and every item: Id, names: List<Text> {
    if before.has_path(item, names, at) {
      if not from.is_prefix_of(names) {
        after.has_path(item, names, at)
      } else if to is some(top) {
        after.has_path(item, top + names[from.size..], at)
      } else {
        every other: List<Text> { not after.has_path(item, other, at) }
      }
    }
  }
}

// Whether every item that had a path has kept it.
spec fn keeps_paths(before: Tree, after: Tree, at: Moment) -> Bool {
  opaque

  every item: Id, names: List<Text> {
    if before.has_path(item, names, at) { after.has_path(item, names, at) }
  }
}

// What a change to `item` does to the paths at its own moment. This doesn't go by the events, so it
// also checks the definitions above.
spec fn takes_effect(before: Tree, after: Tree, change: Change, item: Id) -> Bool {
  (at, names) = (change.at, path_text.parse(change.path))
  name = names.last() else return false
  to: [Text]? = match change.action {
    :create => return after.has_path(item, names, at) and keeps_paths(before, after, at)
    :rename(new_name) => names[..names.size - 1] + [new_name]
    :move(parent) => path_text.parse(parent) + [name]
    :remove => none
  }

  before.has_path(item, names, at) and is_relocation(before, after, at, names, to)
}

// Whether an id is unknown to the history: it isn't retired, and has no event and no path at any
// moment.
spec fn History.has_never_had(self, item: Id) -> Bool {
  Int(item) > @created_count
    and (every event in events_of(@journal.log) { event.item != item })
    and every at: Moment, names: List<Text> { not @journal.tree.has_path(item, names, at) }
}

spec fn History.retired_count(self) -> Int {
  @created_count - events_of(@journal.log).count(is_creation)
}

// Whether two histories have the same events and the same next id, and put each item in the same
// place at every moment.
spec fn History.is_same_as(self, other: History) -> Bool {
  events_of(@journal.log) == events_of(other.journal.log)
    and @created_count == other.created_count
    and every at: Moment { @journal.tree.agrees_with(other.journal.tree, at) }
}

spec fn in_order(changes: [Change], order: [Int]) -> [Change] {
  require every position in order { 0 <= position < changes.size }

  order.map(position => changes[position])
}
