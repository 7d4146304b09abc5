part of pathtime

proof fn same_names(tree: Tree, at: Moment, events: [Event], names: [Text]) {
  require matches(tree, at, events)
  claim every item: Id {
    tree.has_path(item, names, at) == (named(events, names) == item)
  }

  decreases names.size

  if names.size > 0 {
    same_names(tree, at, events, names[..names.size - 1])
    prove every item: Id {
      if meaning.place(events, item) is not none {
        any event in events { event.item == item }
      }
    }
  }
}

// Where a change goes, if `past` has all the events up to its date.
proof fn goes_between(
  events: [Event],
  changes: [Change],
  n: Int,
  past: [Event],
  later: [Event],
  new_id: Id,
) {
  require 0 <= n < changes.size, recorded(events, changes[..n]) == past + later
  require every event in past { event.at <= changes[n].at }
  require every event in later { event.at > changes[n].at }
  require Int(new_id) == past.count(is_creation) + later.count(is_creation) + 1
  claim if event_meant(past, changes[n], new_id) is some(event) {
    recorded(events, changes[..n + 1]) == past + [event] + later
      and is_subject(events, changes, n, event.item)
  } else {
    recorded(events, changes[..n + 1]) is none
  }

  meaning.through_stops(past, later, changes[n].at)
  prove changes[..n + 1][..n] == changes[..n]
  prove (past + later)[past.size..] == later
  unfold event_meant(past, changes[n], new_id)
  if event_meant(past, changes[n], new_id) is some(event) {
    unfold is_subject(events, changes, n, event.item)
  }
}

// If the first `n` changes already go wrong, by the date of the rest, the rest can't mend that.
proof fn stays_wrong(events: [Event], changes: [Change], n: Int, past: [Event]) {
  require 0 <= n <= changes.size
  require if recorded(events, changes[..n]) is some(all) {
    past.is_prefix_of(all) and not is_possible(past)
  }

  require every j in n..changes.size {
    every event in past { event.at <= changes[j].at }
  }

  claim not can_record(events, changes)
  decreases changes.size - n

  if n < changes.size {
    prove changes[..n + 1][..n] == changes[..n]
    if recorded(events, changes[..n]) is some(all) and added(all, changes[n]) is some(event) {
      unfold event_meant(through(all, changes[n].at), changes[n], Id(all.count(is_creation) + 1))
      prove event.at == changes[n].at
      meaning.through_keeps(past, all, event.at)
    }

    stays_wrong(events, changes, n + 1, past)
  } else {
    prove changes[..n] == changes
    if recorded(events, changes) is some(all) { meaning.starts_possible(past, all) }
  }
}

proof fn unused_ids(history: History) {
  claim every item: Id {
    if Int(item) > history.created_count { history.has_never_had(item) }
  }

  all = events_of(history.journal.log)
  meaning.all_created(all)
  prove every item: Id, at: Moment {
    if Int(item) > history.created_count { history.journal.tree.place(item, at) is none }
  } by {
    meaning.seen_at(history.journal.tree, all, at)
    meaning.all_created(through(all, at))
  }
}

// A history that's saved is always read back, with the same events, places and next id. Nothing
// calls this. It's here for its claim.
fn saved_and_read(history: History) -> History? {
  claim result is some(copied) and copied.is_same_as(history)

  copied = try History.from_stand_in(history.stand_in())
  proof meaning.same_places(
    copied.journal.tree,
    history.journal.tree,
    events_of(history.journal.log),
  )
  copied
}
