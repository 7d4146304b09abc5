// Lemmas about reading a history back.

part of pathtime

proof fn placed_alike(a: [Event], b: [Event]) {
  require a.size == b.size, every i in 0..a.size { is_same_change(a[i], b[i]) }
  claim every item: Id { meaning.place(a, item) == meaning.place(b, item) }
  decreases a.size

  if a.size > 0 { placed_alike(a[..a.size - 1], b[..b.size - 1]) }
}

// Filling in the paths of earlier events makes no difference to whether the next one can follow.
proof fn judged_alike(journal: Journal, saved: [Event], next: Event) {
  spec past = events_of(journal.log)

  require are_filled_in(past, saved), every event in saved { event.at <= next.at }

  claim allows(past, next) == allows(saved, next)
  claim fits_paths(past, next) == fits_paths(saved, next)
  claim is_new(past, next) == is_new(saved, next)

  placed_alike(past, saved)
  meaning.seen_at(journal.tree, past, next.at)
  prove matches(journal.tree, next.at, past)
  prove every item: Id, ancestor: Id {
    meaning.reaches(past, item, ancestor) == meaning.reaches(saved, item, ancestor)
  } by {
    meaning.same_reach(journal.tree, next.at, past, item, ancestor)
    meaning.same_reach(journal.tree, next.at, saved, item, ancestor)
  }

  prove every names: List<Text> { named(past, names) == named(saved, names) } by {
    same_names(journal.tree, next.at, past, names)
    same_names(journal.tree, next.at, saved, names)
  }
}

// A history that's saved is always read back, with the same events, places and next id. Nothing
// calls this. It's here for its claim.
fn saved_and_read(history: History) -> History? {
  claim result is some(copied) and copied.is_same_as(history)

  copied = try History.from_stand_in(history.stand_in())
  proof meaning.same_places(
    copied.journal.tree,
    history.journal.tree,
    events_of(history.journal.log),
  )
  copied
}
