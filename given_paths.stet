// The paths that an event was given: finds what they name, checks that none has been reused, and
// fills in those that are missing. Batches, corrections and `from_events` all rely on this.
//
// Careful: all of this file is used to read a history back. Editing that code can stop the build of
// every program that saves one, so read the top of restoring.stet first.

part of pathtime

// Fails if a path that an event was given has come to name another item, since there's then no
// telling which was meant. A path that names nothing leaves no such doubt.
fn check_paths(journal: Journal, event: Event) fails Reason {
  proved require is_new(events_of(journal.log), event)

  claim succeeds == fits_paths(events_of(journal.log), event)

  if other_item(journal, event) is not none or other_parent(journal, event) is not none {
    fail :path_reused
  }
}

// Returns the item that now has the path that was given for the event's own, if that's another.
fn other_item(journal: Journal, event: Event) -> Id? {
  proved require every earlier in events_of(journal.log) { earlier.at <= event.at }

  if event.effect is :created(_) { return none }
  other_holder(journal, event.item_path, event.item, event.at)
}

// The same for the parent of a creation or a move.
fn other_parent(journal: Journal, event: Event) -> Id? {
  proved require every earlier in events_of(journal.log) { earlier.at <= event.at }

  other_holder(journal, event.parent_path, try events.new_parent(event), event.at)
}

fn other_holder(journal: Journal, given: Text?, item: Id, at: Moment) -> Id? {
  proved require every event in events_of(journal.log) { event.at <= at }

  claim (result is none) == names_no_other(events_of(journal.log), given, item)
  claim if result is some(holder) { leads_to(events_of(journal.log), given, holder) }

  holder = try look_up(journal, path_text.parse(try given), at)
  if holder == item { none } else { holder }
}

// Fills in the paths that an event lacks, with those that its items have just before it.
fn with_paths(journal: Journal, event: Event) -> Event {
  spec past = events_of(journal.log)

  proved require is_new(past, event)

  claim is_same_change(result, event)
  claim if fits_paths(past, event) { fits_paths(past, result) }
  claim if allows(past, event) { is_filled_in(past, result, event) }

  var filled = copy event
  if event.item_path is none and event.effect is not :created(_) {
    filled.item_path = path_of(journal, event.item, event.at)
  }

  if event.parent_path is none and events.new_parent(event) is some(parent) {
    filled.parent_path = path_of(journal, parent, event.at)
  }

  filled
}

// Returns an item's path as it stands after all the journal's events.
fn path_of(journal: Journal, item: Id, at: Moment) -> Text? {
  spec past = events_of(journal.log)

  proved require every event in past { event.at <= at }

  claim (result is not none) == meaning.reaches(past, item, root)
  claim result is none or leads_to(past, result, item)

  proof meaning.same_reach(journal.tree, at, past, item, root)
  names = try journal.tree.locate(item, at).names
  proof same_names(journal.tree, at, past, names)
  path_text.format(names)
}

// Resolves a path as it stands after the journal's events up to that moment.
fn look_up(journal: Journal, names: [Text], at: Moment) -> Id? {
  spec past = through(events_of(journal.log), at)

  claim result == named(past, names)
  claim if result is not none { path_text.are_names(names) }

  proof same_names(journal.tree, at, past, names)
  found = journal.tree.resolve(names, at)
  prove if found is some(item) { journal.tree.has_path(item, names, at) }
  prove if named(past, names) is some(item) { journal.tree.has_path(item, names, at) }

  found
}
