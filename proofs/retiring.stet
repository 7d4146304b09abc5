// Lemmas about the ids that have no creation.

part of pathtime

// Each id has either one creation or none.
proof fn ids_add_up(changes: [Event], last: Int) {
  require is_orderly(changes), has_ids_to(changes, last), last >= 0
  claim changes.count(is_creation) + count_missing(changes, last) == last
  decreases changes.size

  if changes.last() is some(event) {
    earlier = changes[..changes.size - 1]
    ids_add_up(earlier, last)
    one_more_event(earlier, event, last)
  }
}

proof fn one_more_event(earlier: [Event], event: Event, last: Int) {
  require is_new(earlier, event), last >= 0
  claim count_missing(earlier + [event], last)
    == count_missing(earlier, last) - Int(is_creation(event) and 1 <= Int(event.item) <= last)
  decreases last

  if last > 0 { one_more_event(earlier, event, last - 1) }
}

proof fn splits_again(marks: [Event], changes: [Event]) {
  require is_possible(changes), every mark in marks { is_mark(mark) }
  claim changes_in(marks + changes) == changes and marks_in(marks + changes) == marks
  claim changes_in(changes) == changes and marks_in(changes).size == 0

  filter_all(changes, event => not is_mark(event))
  filter_none(marks, event => not is_mark(event))
  filter_none(changes, is_mark)
}
