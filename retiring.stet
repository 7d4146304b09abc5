// Keeps retired ids in a list of events.
//
// A history itself holds no marks, so a backdated change never has to replay them.
//
// Careful: this file's functions save a history and read it back. Editing that code can stop the
// build of every program that saves one, so read the top of restoring.stet first.

part of pathtime

// Returns a mark for each id up to `created_count` that has no creation.
fn marks_for(changes: [Event], created_count: Size) -> List<Event> {
  proved require has_ids_to(changes, created_count)

  claim share_ids(changes, result, created_count) and every mark in result { is_mark(mark) }
  claim result.size == count_missing(changes, created_count)

  var is_created = List.filled(created_count + 1, false)
  for done, event in changes {
    invariant every number in 1..created_count + 1 {
      is_created[number] == creates(changes[..done], Id(number))
    }

    if event.effect is :created(_) { is_created[Int(event.item)] = true }
  }

  // The date only has to keep the list in order, and be one that any database can hold.
  at = min(Moment.epoch(), changes.first()?.at else Moment.epoch())
  var marks = List<Event>()
  for number in 1..created_count + 1 {
    invariant every mark in marks { is_mark(mark) and Int(mark.item) < number }
    invariant marks.size == count_missing(changes, number - 1)

    if not is_created[number] { marks.push(Event { at, item: Id(number), effect: :retired }) }
  }

  marks
}

fn ids_of(marks: [Event], created_count: Int) -> Set<Id> fails Refusal {
  claim succeeds == are_own_ids(marks, created_count)
  claim every item: Id {
    if succeeds { result.has(item) == is_marked(marks, item) }
  }

  var used = Set<Id>()
  for done, mark in marks {
    invariant every item: Id { used.has(item) == is_marked(marks[..done], item) }

    use_id(edit used, mark, created_count)
  }

  used
}

// An id that was used twice, now or by a later `create`, would join two items' histories.
fn use_id(edit used: Set<Id>, event: Event, created_count: Int) fails Refusal {
  if used.has(event.item) or not 1 <= Int(event.item) <= created_count {
    fail Refusal { subject: :event(event), reason: :bad_id }
  }

  used.add(event.item)
}

// How many of the ids from 1 to `last` have no creation.
spec fn count_missing(changes: [Event], last: Int) -> Int {
  decreases max(last, 0)

  if last <= 0 { return 0 }
  count_missing(changes, last - 1)
    + if changes.any(event => is_creation(event) and Int(event.item) == last) { 0 } else { 1 }
}

spec fn changes_in(listed: [Event]) -> [Event] { listed.filter(event => not is_mark(event)) }

spec fn marks_in(listed: [Event]) -> [Event] { listed.filter(is_mark) }

// Whether the creations and the marks have ids from 1 to `count`, and each mark's is its own.
spec fn share_ids(changes: [Event], marks: [Event], count: Int) -> Bool {
  has_ids_to(changes, count)
    and are_own_ids(marks, count)
    and every event in changes { not (is_creation(event) and is_marked(marks, event.item)) }
}

spec fn are_own_ids(marks: [Event], count: Int) -> Bool {
  every j, mark in marks {
    1 <= Int(mark.item) <= count and every i in 0..j { marks[i].item != mark.item }
  }
}

spec fn is_marked(marks: [Event], item: Id) -> Bool {
  any mark in marks { mark.item == item }
}
