// Carries out a correction, by undoing the events that it may affect and replaying what stands.

part of pathtime

// What a correction has to replay. `withdrawn` only holds an event's place while that's planned.
type Entry = recorded(Event) | withdrawn(Event) | new(NewChange)

// `step` is the position of the step that it comes from. A creation that replaces a creation has a
// `kept_id`.
data NewChange { step: Int, change: Change, kept_id: Id? }

fn Entry.at(self) -> Moment {
  match self {
    :recorded(event) | :withdrawn(event) => event.at
    :new(new) => new.change.at
  }
}

fn Step.old_event(self) -> read Event? {
  match self {
    :withdraw(event) | :replace(event, _) => event
    :add(_) => none
  }
}

fn Step.new_change(self) -> read Change? {
  match self {
    :add(change) | :replace(_, change) => change
    :withdraw(_) => none
  }
}

// Returns the position in the log of the event that each step names, if it names one. It searches
// from the end, and no further back than it has to.
fn find_named(journal: Journal, steps: [Step]) -> List<Int?> fails Refusal {
  var positions = List<Int?>.filled(steps.size, none)
  start = steps.filter_map(step => step.old_event()?.at).min() else return positions

  // The steps that have yet to find each event, with the first of them last.
  var waiting = Map<Event, List<Int>>()
  for n, step in reverse steps {
    if step.old_event() is some(event) { waiting.get_or_insert(event, []).push(n) }
  }

  for position, logged in reverse journal.log {
    if waiting.is_empty() or logged.event.at < start { break }
    edit alike = waiting.get(logged.event) else continue
    positions[alike.pop() else panic("an empty list is removed")] = position
    if alike.is_empty() { _ = waiting.swap_remove(logged.event) }
  }

  for n, step in steps {
    if step.old_event() is some(event) and positions[n] is none {
      fail Refusal { subject: :event(event), reason: :no_such_change }
    }
  }

  positions
}

// Returns how many events come before all that the steps name or add.
fn count_untouched(journal: Journal, steps: [Step], positions: [Int?]) -> Size {
  var count = journal.log.size
  for n, step in steps {
    if positions[n] is some(position) { count = min(count, position) }
    if step.new_change() is some(change) {
      while count > 0 and journal.log[count - 1].event.at > change.at { count -= 1 }
    }
  }

  count
}

// Returns what takes the place of `later`, in order. Those events came after the first `kept`.
fn plan(later: [Event], kept: Int, steps: [Step], positions: [Int?]) -> List<Entry> {
  var entries = later.map(event => Entry.recorded(event))
  for n, step in steps {
    position = positions[n] else {
      change = step.new_change() else panic("a withdrawal has a position")
      entries.push(:new(NewChange { step: n, change, kept_id: none }))
      continue
    }

    event = later[position - kept]
    entries[position - kept] = :withdrawn(event)
    change = step.new_change() else continue
    keeps_id = event.effect is :created(_) and change.action is :create
    new = NewChange { step: n, change, kept_id: if keeps_id { event.item } else { none } }
    if change.at == event.at {
      entries[position - kept] = :new(new)
    } else {
      entries.push(:new(new))
    }
  }

  entries.sorted_by(entry => entry.at())
}

fn replay(
  edit journal: Journal,
  edit created_count: Size,
  entries: [Entry],
  steps: [Step],
  on_reuse: OnReuse,
) -> Corrected fails Refusal {
  var items = steps.map(step => step.old_event()?.item else root), settled = List<Event>()
  for entry in entries {
    match entry {
      :withdrawn(_) => {}
      :recorded(event) => {
        was_settled = carry_over(edit journal, event, on_reuse) catch reason {
          fail Refusal { subject: :event(event), reason }
        }

        if was_settled { settled.push(event) }
      }
      :new(new) => {
        items[new.step] = append_new(edit journal, edit created_count, new) catch reason {
          fail Refusal { subject: :change(new.change), reason }
        }
      }
    }
  }

  Corrected { items, settled }
}

// Applies a recorded event again. Returns whether it had a reused path to settle.
fn carry_over(edit journal: Journal, event: Event, on_reuse: OnReuse) -> Bool fails Reason {
  (item, parent) = (other_item(journal, event), other_parent(journal, event))
  if item is none and parent is none {
    journal.append(event)
    return false
  }

  var settled = copy event
  match on_reuse {
    :refuse => fail :path_reused
    :go_by_paths => {
      if item is some(holder) { settled.item = holder }
      if parent is some(holder) { settled.effect = with_parent(event.effect, holder) }
    }
    :keep_items => {
      if item is not none { settled.item_path = none }
      if parent is not none { settled.parent_path = none }
    }
  }

  journal.append(with_paths(journal, settled))
  true
}

fn with_parent(effect: Effect, parent: Id) -> Effect {
  match effect {
    :created(place) => :created(Place { ..place, parent })
    :moved(_) => :moved(parent)
    :renamed(_) | :removed | :retired => effect
  }
}

fn append_new(edit journal: Journal, edit created_count: Size, new: NewChange) -> Id fails Reason {
  kept_id = new.kept_id else return append(edit journal, edit created_count, new.change)
  journal.append(event_for(journal, kept_id, new.change))
  kept_id
}
