// What batches and corrections share. Each undoes the events that it may affect, and then applies
// its new changes and the old events in date order.
//
// The two loops that do so stay apart: `merge` for a batch, and `replay` for a correction. `merge`
// is proved to accept exactly the possible batches, and to add exactly their events. Of `replay`,
// which also withdraws, replaces and settles, that's only tested, so a batch that went through it
// would lose those claims. It would also pay for a plan, which copies and sorts the later events.

part of pathtime

// Refuses a backdated change that's impossible at its own moment. The tree shows every moment, so
// this takes no undoing of the later events.
fn check_backdated(journal: Journal, created_count: Size, change: Change) fails Refusal {
  spec past = through(events_of(journal.log), change.at)

  claim if fails {
    not (event_meant(past, change, Id(created_count + 1)) is some(event) and allows(past, event))
  }

  if not (journal.log.last() is some(last) and change.at < last.event.at) { return }

  {
    event = event_for(journal, Id(created_count + 1), change)
    events.check(journal.tree, event, proof_only(past))
  } catch reason {
    fail Refusal { subject: :change(change), reason }
  }
}

// Undoes all but the first `kept` events, and hands them to `redo`, which applies what takes their
// place. If that refuses, the journal and the count of ids are put back as they were.
//
// The claims on `record_all` and `correct` cover this. A claim or a proof step here would have to
// hold whatever their closures had captured, and so can't be proved.
fn rewrite<T: Owned>(
  edit journal: Journal,
  edit created_count: Size,
  kept: Size,
  redo: fn(edit Journal, edit Size, [Event]) -> T fails Refusal,
) -> T fails Refusal {
  later = journal.rewind_to(kept)
  count_before = created_count
  redo(edit journal, edit created_count, later) catch refusal {
    put_back(edit journal, kept, later)
    created_count = count_before
    fail refusal
  }
}

// After a refusal, restores the events that had come after the first `kept`.
fn put_back(edit journal: Journal, kept: Size, later: [Event]) {
  spec earlier = events_of(old journal.log)[..kept]

  proved require kept <= journal.log.size
    and is_orderly(later)
    and every event in later { is_new(events_of(journal.log)[..kept], event) }

  claim events_of(journal.log) == earlier + later

  _ = journal.rewind_to(kept)
  reapply_all(edit journal, later) catch _ { panic("these events applied before") }
}

fn reapply_all(edit journal: Journal, later: [Event]) fails Refusal {
  proved require is_orderly(later)
    and every event in later { is_new(events_of(journal.log), event) }

  claim events_of(old journal.log).is_prefix_of(events_of(journal.log))
  claim succeeds == is_possible(events_of(old journal.log) + later)
  claim if succeeds { events_of(journal.log) == events_of(old journal.log) + later }
  claim every at: Moment {
    if later.all(event => at < event.at) { journal.tree.agrees_with(old journal.tree, at) }
  }

  for event in later {
    proof meaning.starts_possible(
      events_of(journal.log) + [event],
      events_of(old journal.log) + later,
    )
    _ = reapply(edit journal, event, :refuse)
  }
}

// Applies a recorded event again, after all the journal's. Returns whether it had a reused path to
// settle. It's inline because a backdated change calls it for every later event.
inline fn reapply(edit journal: Journal, event: Event, on_reuse: OnReuse) -> Bool fails Refusal {
  spec past = events_of(old journal.log)

  proved require is_new(past, event)

  claim if on_reuse is :refuse {
    succeeds == (allows(past, event) and fits_paths(past, event))
  }

  claim if succeeds {
    events_of(journal.log).last() is some(standing)
      and events_of(journal.log) == past + [standing]
      and stands_as(event, standing, on_reuse)
      and if has_paths(event) { has_paths(standing) }
  } else {
    events_of(journal.log) == past
  }

  claim every at: Moment {
    at >= event.at or journal.tree.agrees_with(old journal.tree, at)
  }

  (item, parent) = (other_item(journal, event), other_parent(journal, event))
  is_reused = item is not none or parent is not none
  {
    if is_reused {
      journal.append(with_paths(journal, settle(event, item, parent, on_reuse)))
    } else {
      journal.append(event)
    }
  } catch reason {
    fail Refusal { subject: :event(event), reason }
  }

  is_reused
}

// Returns what becomes of an event whose paths have come to name another `item` or `parent`. A path
// that has to be written again is left out.
fn settle(event: Event, item: Id?, parent: Id?, on_reuse: OnReuse) -> Event fails Reason {
  var settled = copy event
  match on_reuse {
    :refuse => fail :path_reused
    :go_by_paths => {
      if item is some(holder) { settled.item = holder }
      if parent is some(holder) { settled.effect = with_parent(event.effect, holder) }
    }
    :keep_items => {
      if item is not none { settled.item_path = none }
      if parent is not none { settled.parent_path = none }
    }
  }

  settled
}

fn with_parent(effect: Effect, parent: Id) -> Effect {
  match effect {
    :created(place) => :created(Place { ..place, parent })
    :moved(_) => :moved(parent)
    :renamed(_) | :removed | :retired => effect
  }
}

// Applies a new change after all the journal's events, and returns its item. A creation gets the
// next id, unless it has the `kept_id` of one that it replaces.
fn append(
  edit journal: Journal,
  edit created_count: Size,
  change: Change,
  kept_id: Id? = none,
) -> Id fails Refusal {
  spec past = events_of(old journal.log)
  spec made = event_meant(past, change, kept_id else Id(old created_count + 1))

  proved require has_ids_to(past, created_count) and every event in past { event.at <= change.at }
  proved require if kept_id is some(id) { change.action is :create and not creates(past, id) }

  claim succeeds == (made is some(event) and allows(past, event))
  claim if succeeds {
    made is some(event)
      and events_of(journal.log) == past + [event]
      and event.at == change.at
      and event.item == result
      and has_paths(event)
      and is_creation(event) == (change.action is :create)
      and not has_blank_path(change)
  } else {
    events_of(journal.log) == past
  }

  claim if succeeds and change.action is :create and kept_id is none {
    Int(result) == created_count == old created_count + 1
  } else {
    created_count == old created_count
  }

  claim if succeeds and kept_id is some(id) { result == id }
  claim every at: Moment {
    at >= change.at or journal.tree.agrees_with(old journal.tree, at)
  }

  {
    event = event_for(journal, kept_id else Id(created_count + 1), change)
    journal.append(event)
    if event.effect is :created(_) and kept_id is none { created_count += 1 }
    event.item
  } catch reason {
    fail Refusal { subject: :change(change), reason }
  }
}

// Looks up the items that a change's paths name at its moment.
fn event_for(journal: Journal, new_id: Id, change: Change) -> Event fails Reason {
  spec past = through(events_of(journal.log), change.at)

  claim succeeds == (event_meant(past, change, new_id) is not none)
  claim if succeeds {
    event_meant(past, change, new_id) == result and fits_paths(past, result)
  }

  at = change.at
  var names = path_text.parse_given(change.path)
    else fail if change.action is :create { Reason.bad_name } else { :no_such_item }
  var parent_path: Text? = none
  effect: Effect = match change.action {
    :create => {
      name = names.pop() else fail :is_root
      parent = look_up(journal, names, at) else fail :no_such_parent
      parent_path = path_text.format(names)
      return Event { at, item: new_id, effect: :created(Place { parent, name }), parent_path }
    }
    :rename(name) => :renamed(name)
    :move(parent) => {
      parent_names = path_text.parse_given(parent) else fail :no_such_parent
      new_parent = look_up(journal, parent_names, at) else fail :no_such_parent
      parent_path = path_text.format(parent_names)
      :moved(new_parent)
    }
    :remove => :removed
  }

  item = look_up(journal, names, at) else fail :no_such_item
  Event { at, item, effect, item_path: path_text.format(names), parent_path }
}
