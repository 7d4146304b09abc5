// Reads saved events back, for `from_events`. retiring.stet checks their ids.

part of pathtime

// Adds an event that comes from outside, which may lack its paths.
fn restore(edit journal: Journal, saved: Event) fails Reason {
  proved require is_new(events_of(journal.log), saved)

  spec past = events_of(old journal.log)

  claim succeeds == (allows(past, saved) and fits_paths(past, saved))
  claim if succeeds {
    events_of(journal.log).last() is some(event)
      and events_of(journal.log) == past + [event]
      and is_filled_in(past, event, saved)
  }

  check_paths(journal, saved)
  journal.append(with_paths(journal, saved))
}
