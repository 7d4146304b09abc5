// Lemmas that tie the code that records changes to what definitions/recording.stet says it means.

part of pathtime

proof fn same_names(tree: Tree, at: Moment, events: [Event], names: [Text]) {
  require matches(tree, at, events)
  claim every item: Id {
    tree.has_path(item, names, at) == (named(events, names) == item)
  }

  decreases names.size

  if names.size > 0 {
    same_names(tree, at, events, names[..names.size - 1])
    prove every item: Id {
      if meaning.place(events, item) is not none {
        any event in events { event.item == item }
      }
    }
  }
}

// Where a change goes, if `past` has all the events up to its date.
proof fn goes_between(
  events: [Event],
  retired: Int,
  changes: [Change],
  n: Int,
  past: [Event],
  later: [Event],
  new_id: Id,
) {
  require 0 <= n < changes.size, recorded(events, retired, changes[..n]) == past + later
  require every event in past { event.at <= changes[n].at }
  require every event in later { event.at > changes[n].at }
  require Int(new_id) == past.count(is_creation) + later.count(is_creation) + retired + 1
  claim if event_meant(past, changes[n], new_id) is some(event) {
    recorded(events, retired, changes[..n + 1]) == past + [event] + later
      and is_subject(events, retired, changes, n, event.item)
  } else {
    recorded(events, retired, changes[..n + 1]) is none
  }

  meaning.through_stops(past, later, changes[n].at)
}

// If the first `n` changes already go wrong, by the date of the rest, the rest can't mend that.
proof fn stays_wrong(events: [Event], retired: Int, changes: [Change], n: Int, past: [Event]) {
  require 0 <= n <= changes.size
  require if recorded(events, retired, changes[..n]) is some(all) {
    past.is_prefix_of(all) and not is_possible(past)
  }

  require every j in n..changes.size {
    every event in past { event.at <= changes[j].at }
  }

  claim not can_record(events, retired, changes)
  decreases changes.size - n

  if n < changes.size {
    if recorded(events, retired, changes[..n]) is some(all)
        and added(all, retired, changes[n]) is some(event) {
      meaning.through_keeps(past, all, event.at)
    }

    stays_wrong(events, retired, changes, n + 1, past)
  } else {
    prove changes[..n] == changes
  }
}

// A batch can't be recorded unless its first change is possible at its own moment.
proof fn first_decides(events: [Event], retired: Int, changes: [Change], new_id: Id) {
  require is_possible(events),
    changes.size > 0,
    every change in changes { changes[0].at <= change.at }
  require Int(new_id) == events.count(is_creation) + retired + 1

  spec past = through(events, changes[0].at)

  claim if can_record(events, retired, changes) {
    event_meant(past, changes[0], new_id) is some(event) and allows(past, event)
  }

  meaning.split_at(events, changes[0].at)
  if event_meant(past, changes[0], new_id) is some(event) {
    if not allows(past, event) { stays_wrong(events, retired, changes, 1, past + [event]) }
  } else {
    stays_wrong(events, retired, changes, 1, [])
  }
}

proof fn unused_ids(history: History) {
  claim every item: Id {
    if Int(item) > history.created_count { history.has_never_had(item) }
  }

  all = events_of(history.journal.log)
  meaning.all_created(all)
  prove every item: Id, at: Moment {
    if Int(item) > history.created_count { history.journal.tree.place(item, at) is none }
  } by {
    meaning.seen_at(history.journal.tree, all, at)
    meaning.all_created(through(all, at))
  }
}

proof fn relocates(before: Tree, after: Tree, moved: Id, from: [Text], to: [Text]?, at: Moment) {
  require tree.differ_in(before, after, moved, at), before.has_path(moved, from, at), moved != root
  require if to is some(top) {
    after.has_path(moved, top, at)
  } else {
    after.place(moved, at) is none
  }

  claim is_relocation(before, after, at, from, to)

  prove every item: Id, names: List<Text> {
    if before.has_path(item, names, at) {
      if not from.is_prefix_of(names) {
        after.has_path(item, names, at)
      } else if to is some(top) {
        after.has_path(item, top + names[from.size..], at)
      } else {
        every other: List<Text> { not after.has_path(item, other, at) }
      }
    }
  } by {
    tree.prefix_reaches(before, item, names, moved, from, at)
    if not from.is_prefix_of(names) {
      tree.stays_behind(before, after, moved, item, names, at)
    } else if to is some(top) {
      tree.goes_along(before, after, moved, from, top, item, names, at)
    } else {
      prove every other: List<Text> { not after.has_path(item, other, at) } by {
        tree.goes_with_it(before, after, moved, item, other, at)
      }
    }
  }
}

proof fn adds_only(before: Tree, after: Tree, created: Id, at: Moment) {
  require tree.differ_in(before, after, created, at),
    created != root,
    before.place(created, at) is none
  claim keeps_paths(before, after, at)

  prove every item: Id, names: List<Text> {
    if before.has_path(item, names, at) { after.has_path(item, names, at) }
  } by {
    tree.ancestors_are_placed(before, item, names, created, at)
    tree.stays_behind(before, after, created, item, names, at)
  }
}

// An item that's put in a parent, and not inside itself, has that parent's path and then its name.
proof fn lands(before: Tree, after: Tree, moved: Id, target: Place, above: [Text], at: Moment) {
  require tree.differ_in(before, after, moved, at), after.place(moved, at) == target
  require before.has_path(target.parent, above, at), not before.reaches(target.parent, moved, at)
  claim after.has_path(moved, above + [target.name], at)

  tree.stays_behind(before, after, moved, target.parent, above, at)
}

proof fn event_takes_effect(
  before: Tree,
  after: Tree,
  past: [Event],
  change: Change,
  event: Event,
  new_id: Id,
) {
  require event_meant(past, change, new_id) == event, is_possible(past + [event])
  require matches(before, change.at, past), matches(after, change.at, past + [event])
  require path_text.parse(change.path) returns _
  require if change.action is :move(parent) { path_text.parse(parent) returns _ }
  claim takes_effect(before, after, change, event.item)

  (at, item, names) = (change.at, event.item, path_text.parse(change.path))
  unfold allows(past, event)
  prove after.place(item, at) == meaning.changed(before.place(item, at), event.effect)
  same_names(before, at, past, names)
  above = names[..names.size - 1]
  name = names[names.size - 1]
  if change.action is not :create { prove before.has_path(item, names, at) }
  if after.place(item, at) is some(target) {
    meaning.same_reach(before, at, past, target.parent, item)
    if change.action is :create {
      meaning.all_created(past)
      same_names(before, at, past, above)
      adds_only(before, after, item, at)
    } else if change.action is :move(parent) {
      same_names(before, at, past, path_text.parse(parent))
      lands(before, after, item, target, path_text.parse(parent), at)
      relocates(before, after, item, names, path_text.parse(parent) + [name], at)
    } else if change.action is :rename(new_name) {
      lands(before, after, item, target, above, at)
      relocates(before, after, item, names, above + [new_name], at)
    }
  } else {
    relocates(before, after, item, names, none, at)
  }
}

proof fn change_takes_effect(
  before: Journal,
  after: Journal,
  retired: Int,
  change: Change,
  event: Event,
) {
  require added(events_of(before.log), retired, change) == event
  require events_of(after.log) == inserted(events_of(before.log), event)
  require path_text.parse(change.path) returns _
  require if change.action is :move(parent) { path_text.parse(parent) returns _ }
  claim takes_effect(before.tree, after.tree, change, event.item)

  all = events_of(before.log)
  past = through(all, change.at)
  meaning.split_at(all, change.at)
  meaning.seen_at(after.tree, events_of(after.log), change.at)
  meaning.through_stops(past + [event], all[past.size..], change.at)
  event_takes_effect(
    before.tree,
    after.tree,
    past,
    change,
    event,
    Id(all.count(is_creation) + retired + 1),
  )
}
