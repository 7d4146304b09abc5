// Keeps retired ids in a list of events.
//
// A history itself holds no marks, so a backdated change never has to replay them.

part of pathtime

// Returns a mark for each id up to `created_count` that has no creation.
fn marks_for(changes: [Event], created_count: Size) -> List<Event> {
  var is_created = List.filled(created_count + 1, false)
  for event in changes {
    if event.effect is :created(_) { is_created[Int(event.item)] = true }
  }

  // The date only has to keep the list in order, and be one that any database can hold.
  at = min(Moment.epoch(), changes.first()?.at else Moment.epoch())
  var marks = List<Event>()
  for number in 1..created_count + 1 {
    if not is_created[number] { marks.push(Event { at, item: Id(number), effect: :retired }) }
  }

  marks
}

// An id that was used twice, now or by a later `create`, would join two items' histories.
fn use_id(edit used: Set<Id>, event: Event, created_count: Int) fails Refusal {
  if used.has(event.item) or not 1 <= Int(event.item) <= created_count {
    fail Refusal { subject: :event(event), reason: :bad_id }
  }

  used.add(event.item)
}

spec fn changes_in(listed: [Event]) -> [Event] { listed.filter(event => not is_mark(event)) }

spec fn marks_in(listed: [Event]) -> [Event] { listed.filter(is_mark) }

// Whether the creations and the marks have ids from 1 to `count`, and each mark's is its own.
spec fn share_ids(changes: [Event], marks: [Event], count: Int) -> Bool {
  has_ids_to(changes, count) and every j, mark in marks {
    1 <= Int(mark.item) <= count
      and not creates(changes, mark.item)
      and every i in 0..j { marks[i].item != mark.item }
  }
}
