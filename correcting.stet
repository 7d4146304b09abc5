// Carries out a correction, by undoing the events that it may affect and replaying what stands.

part of pathtime

// What a correction has to replay. `withdrawn` does nothing, and only keeps the positions of the
// other entries from shifting during planning.
type Entry = recorded(Event) | withdrawn(Event) | new(NewChange)

// `step` is the position of the step that it comes from. A creation that replaces a creation has a
// `kept_id`.
data NewChange { step: Int, change: Change, kept_id: Id? }

fn Entry.at(self) -> Moment {
  match self {
    :recorded(event) | :withdrawn(event) => event.at
    :new(new) => new.change.at
  }
}

fn Step.old_event(self) -> read Event? {
  match self {
    :withdraw(event) | :replace(event, _) => event
    :add(_) => none
  }
}

fn Step.new_change(self) -> read Change? {
  match self {
    :add(change) | :replace(_, change) => change
    :withdraw(_) => none
  }
}

// Returns the id that a step's new creation takes over from the one that it replaces.
fn Step.kept_id(self) -> Id? {
  :replace(event, change) = self else return none
  if event.effect is :created(_) and change.action is :create { event.item } else { none }
}

// Returns the position in the log of the event that each step names, if it names one. It searches
// from the end, and no further back than it has to.
fn find_named(journal: Journal, steps: [Step]) -> List<Int?> fails Refusal {
  claim if succeeds { are_named(events_of(journal.log), 0, steps, result) }

  var positions = List<Int?>.filled(steps.size, none)
  start = steps.filter_map(step => step.old_event()?.at).min() else return positions

  // The steps that have yet to find each event, with the first of them last.
  var waiting = Map<Event, List<Int>>()
  for n, step in reverse steps {
    if step.old_event() is some(event) { waiting.get_or_insert(event, []).push(n) }
  }

  for position, logged in reverse journal.log {
    invariant are_waiting(waiting, steps) and positions.size == steps.size
    invariant every n, found in positions {
      if found is some(i) {
        position <= i < journal.log.size
          and steps[n].old_event() == journal.log[i].event
          and every m in 0..n { positions[m] != i }
      }
    }

    if waiting.is_empty() or logged.event.at < start { break }
    edit alike = waiting.get(logged.event) else continue
    positions[alike.pop() else panic("an empty list is removed")] = position
    if alike.is_empty() { _ = waiting.swap_remove(logged.event) }
  }

  for n, step in steps {
    if step.old_event() is some(event) and positions[n] is none {
      fail Refusal { subject: :event(event), reason: :no_such_change }
    }
  }

  positions
}

// Returns how many events come before all that the steps name or add.
fn count_untouched(journal: Journal, steps: [Step], positions: [Int?]) -> Size {
  spec all = events_of(journal.log)

  proved require are_named(all, 0, steps, positions)

  claim result <= all.size
  claim every n in 0..steps.size { comes_after(all, result, steps[n], positions[n]) }
  claim every at: Moment {
    if is_untouched(steps, at) and result < all.size { at < all[result].at }
  }

  var count = journal.log.size
  for n, step in steps {
    if positions[n] is some(position) { count = min(count, position) }
    if step.new_change() is some(change) {
      spec most = count
      while count > 0 and journal.log[count - 1].event.at > change.at {
        invariant 0 <= count <= most and (count == most or all[count].at > change.at)

        count -= 1
      }
    }
  }

  count
}

// Returns what takes the place of `later`, in order. Those events came after the first `kept`.
fn plan(later: [Event], kept: Int, steps: [Step], positions: [Int?]) -> List<Entry> {
  proved require is_orderly(later) and are_named(later, kept, steps, positions)

  claim every j in 0..result.size {
    every i in 0..j { result[i].at() <= result[j].at() }
  }

  claim have_own_ids(result)
  claim every entry in result { comes_from(entry, later, steps) }
  claim every event in later { is_named(steps, event) or result.has(:recorded(event)) }
  claim every n, step in steps { step.new_change() is none or has_step(result, n) }

  var entries = later.map(event => Entry.recorded(event))
  for n, step in steps {
    invariant entries.size >= later.size and have_own_ids(entries)
    invariant every i, event in later {
      if positions[..n].has(kept + i) {
        entries[i] is not :recorded(_)
      } else {
        entries[i] == :recorded(event)
      }
    }

    invariant every m in 0..n { steps[m].new_change() is none or has_step(entries, m) }

    position = positions[n] else {
      change = step.new_change() else panic("a withdrawal has a position")
      entries.push(:new(NewChange { step: n, change, kept_id: none }))
      continue
    }

    event = later[position - kept]
    entries[position - kept] = :withdrawn(event)
    change = step.new_change() else continue
    new = NewChange { step: n, change, kept_id: step.kept_id() }
    if change.at == event.at {
      entries[position - kept] = :new(new)
    } else {
      entries.push(:new(new))
    }
  }

  entries.sorted_by(entry => entry.at())
}

// Applies a plan to a journal that has been rewound for it. replaying.stet says why batches don't
// come through here.
fn replay(
  edit journal: Journal,
  edit created_count: Size,
  entries: [Entry],
  steps: [Step],
  on_reuse: OnReuse,
) -> Corrected fails Refusal {
  spec past = events_of(old journal.log)

  proved require every j in 0..entries.size {
    every i in 0..j { entries[i].at() <= entries[j].at() }
  }

  proved require have_own_ids(entries) and has_ids_to(past, created_count)
  proved require every entry in entries { can_follow(past, created_count, entry, steps) }

  claim past.is_prefix_of(events_of(journal.log))
  claim every at: Moment {
    if entries.all(entry => at < entry.at()) { journal.tree.agrees_with(old journal.tree, at) }
  }

  claim if succeeds {
    created_count >= old created_count and has_ids_to(events_of(journal.log), created_count)
  }

  claim if succeeds and (every event in past { has_paths(event) }) {
    every event in events_of(journal.log) { has_paths(event) }
  }

  claim every item: Id {
    if succeeds and Int(item) <= old created_count {
      creates(events_of(journal.log), item)
        == (creates(past, item) or entries.any(entry => entry.id() == item))
    }
  }

  claim every entry in entries {
    if succeeds and entry is :recorded(event) {
      any standing in events_of(journal.log) { stands_as(event, standing, on_reuse) }
    }
  }

  claim if succeeds {
    result.items.size == steps.size and every entry in entries {
      if entry is :new(new) {
        has_right_id(steps[new.step], result.items[new.step], old created_count)
          and not has_blank_path(new.change)
      }
    }
  }

  var items = steps.map(step => step.old_event()?.item else root), settled = List<Event>()
  for done, entry in entries {
    invariant past.is_prefix_of(events_of(journal.log))
    invariant every at: Moment {
      if entries.all(one => at < one.at()) { journal.tree.agrees_with(old journal.tree, at) }
    }

    invariant every j in done..entries.size {
      every event in events_of(journal.log) { event.at <= entries[j].at() }
    }

    invariant created_count >= old created_count
      and has_ids_to(events_of(journal.log), created_count)

    invariant every item: Id {
      if Int(item) <= old created_count {
        creates(events_of(journal.log), item)
          == (creates(past, item) or entries[..done].any(one => one.id() == item))
      }
    }

    invariant items.size == steps.size and every j in 0..done {
      if entries[j] is :new(new) {
        has_right_id(steps[new.step], items[new.step], old created_count)
          and not has_blank_path(new.change)
      }
    }

    match entry {
      :withdrawn(_) => {}
      :recorded(event) => {
        was_settled = reapply(edit journal, event, on_reuse)
        if was_settled { settled.push(event) }
      }
      :new(new) => {
        items[new.step] = append(edit journal, edit created_count, new.change, new.kept_id)
      }
    }
  }

  Corrected { items, settled }
}
