// Reads saved events back, for `from_events`. retiring.stet checks their ids.
//
// Careful: editing the code that saves a history or reads it back can stop the build of every
// program that saves one. `stet accept` keeps a copy of that code in the program's saved/ folder,
// and compares each later release of this package with it. After any difference, even a new name
// for a private type or a local variable, the program can't be released until its author runs
// `stet accept` again. If Stet can't prove that old data reads as it did, the program doesn't build
// at all (`old-bytes`) until they vouch for that.
//
// That code is `History.from_events` and `History.events`, with all that they call and the types
// that they use:
// - all of this file and of given_paths.stet, and the code that runs in retiring.stet;
// - in pathtime.stet, those two, `History` and its formats, and `Refusal` with its parts and text;
// - in events.stet, all but `check` and `undo`, so also `Step` and the messages of `Reason`;
// - in journal.stet, `Journal` with `new`, `events` and `append`, and `events_of`;
// - in tree.stet, `Tree` with `new`, `place`, `child`, `resolve`, `locate`, `is_within` and `put`,
//   and the types and helpers that those use;
// - in timeline.stet, all but `last_change`, `add_runs` and `Run`;
// - in path_text.stet, `is_name`, `parse` and `format`;
// - in period.stet, `is_before` and `sooner`.
//
// It's safe to edit its comments and its functions' claims and proof steps, to call it from new
// code, and to move it between the parts of one module. test/upgrading.sh fails if an edit would
// cost such a program an extra step.

part of pathtime

// Adds an event that comes from outside, which may lack its paths.
fn restore(edit journal: Journal, saved: Event) fails Reason {
  proved require is_new(events_of(journal.log), saved)

  spec past = events_of(old journal.log)

  claim succeeds == (allows(past, saved) and fits_paths(past, saved))
  claim if succeeds {
    events_of(journal.log).last() is some(event)
      and events_of(journal.log) == past + [event]
      and is_filled_in(past, event, saved)
  }

  check_paths(journal, saved)
  journal.append(with_paths(journal, saved))
}
