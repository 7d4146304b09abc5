// What has become of an item doesn't depend on how it was found.

part of pathtime

proof fn one_answer(history: History, item: Id, a: Whereabouts, b: Whereabouts, now: Moment) {
  require history.has_become(item, a, now), history.has_become(item, b, now)
  claim a == b

  meaning.lifetime_shown(history.journal.tree, events_of(history.journal.log), item)
  prove every names: List<Text>, at: Moment {
    if history.journal.tree.has_path(item, names, at) { history.lives(item, at) }
  } by {
    tree.prefix_reaches(history.journal.tree, item, names, root, [], at)
  }

  prove every x: List<Text>, y: List<Text>, at: Moment {
    if history.journal.tree.has_path(item, x, at) and history.journal.tree.has_path(item, y, at) {
      x == y
    }
  } by {
    tree.one_path(history.journal.tree, item, x, y, at)
  }

  if a is :removed(removal) { prove history.lives(item, period.last_before(removal.at)) }
  if b is :removed(removal) { prove history.lives(item, period.last_before(removal.at)) }
}
