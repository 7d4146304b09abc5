// What the stages of a correction tell each other.

part of pathtime

// Whether each step that names an event has a position of its own that holds it. The first of
// `events` is at position `first`.
spec fn are_named(events: [Event], first: Int, steps: [Step], positions: [Int?]) -> Bool {
  positions.size == steps.size and every n, step in steps {
    if positions[n] is some(position) {
      first <= position < first + events.size
        and step.old_event() == events[position - first]
        and every m in 0..n { positions[m] != position }
    } else {
      step.old_event() is none
    }
  }
}

spec fn are_waiting(waiting: Map<Event, List<Int>>, steps: [Step]) -> Bool {
  every event, alike in waiting {
    every n in alike { 0 <= n < steps.size and steps[n].old_event() == event }
  }
}

// Whether all that a step names or adds comes after the first `count` events.
spec fn comes_after(events: [Event], count: Int, step: Step, position: Int?) -> Bool {
  (if position is some(i) { count <= i })
    and if step.new_change() is some(change) {
      every i, event in events { i >= count or event.at <= change.at }
    }
}

// The id that an entry creates, if that was given out before.
spec fn Entry.id(self) -> Id? {
  match self {
    :recorded(event) => if is_creation(event) { event.item } else { none }
    :withdrawn(_) => none
    :new(new) => new.kept_id
  }
}

spec fn have_own_ids(entries: [Entry]) -> Bool {
  every j in 0..entries.size {
    every i in 0..entries.size {
      i == j or entries[i].id() is none or entries[i].id() != entries[j].id()
    }
  }
}

spec fn has_step(entries: [Entry], n: Int) -> Bool {
  any entry in entries { entry is :new(new) and new.step == n }
}

spec fn is_of_step(new: NewChange, steps: [Step]) -> Bool {
  0 <= new.step < steps.size
    and steps[new.step].new_change() == new.change
    and steps[new.step].kept_id() == new.kept_id
}

spec fn comes_from(entry: Entry, later: [Event], steps: [Step]) -> Bool {
  match entry {
    :recorded(event) => later.has(event) and not (is_creation(event) and is_named(steps, event))
    :withdrawn(event) => later.has(event)
    :new(new) => is_of_step(new, steps)
  }
}

// Whether an entry can be replayed after `past`, when `id_count` ids have been given out.
spec fn can_follow(past: [Event], id_count: Int, entry: Entry, steps: [Step]) -> Bool {
  (every event in past { event.at <= entry.at() })
    and (if entry.id() is some(id) { 1 <= Int(id) <= id_count and not creates(past, id) })
    and match entry {
      :recorded(event) => has_paths(event)
      :withdrawn(_) => true
      :new(new) => is_of_step(new, steps)
    }
}
