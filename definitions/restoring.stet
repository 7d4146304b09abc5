// What it means to read an event back and fill in its paths, for the claims. None of it is ever
// run.

part of pathtime

// Whether `events` are the `saved` ones, with any paths that they lacked filled in.
spec fn are_filled_in(events: [Event], saved: [Event]) -> Bool {
  events.size == saved.size
    and every i in 0..saved.size { is_filled_in(events[..i], events[i], saved[i]) }
}

// Whether `event` is `saved`, except that each path that it lacked is one that names its item just
// after `past`.
spec fn is_filled_in(past: [Event], event: Event, saved: Event) -> Bool {
  is_same_change(event, saved)
    and (if saved.item_path is none and not is_creation(saved) {
      leads_to(past, event.item_path, saved.item)
    } else {
      event.item_path == saved.item_path
    })
    and if saved.parent_path is none and parent_given(saved) is some(parent) {
      leads_to(past, event.parent_path, parent)
    } else {
      event.parent_path == saved.parent_path
    }
}

spec fn is_same_change(a: Event, b: Event) -> Bool {
  a.at == b.at and a.item == b.item and a.effect == b.effect
}

spec fn leads_to(events: [Event], given: Text?, item: Id) -> Bool {
  given is some(path) and named(events, path_text.parse(path)) == item
}
