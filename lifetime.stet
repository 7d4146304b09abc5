// When an item existed. This looks only at the two ends, so it costs the same however many paths
// the item had between them.

import ./period { Period, earliest, is_before, last_before }
import ./spans { never_comes_back }
import ./tree { Id, Tree, root }

// Returns none if the item never existed.
pub fn of(tree: Tree, item: Id) -> Period? {
  proved require never_comes_back(tree, item)

  claim every at: Moment {
    (result is some(period) and period.has(at)) == tree.reaches(item, root, at)
  }

  from = try start(tree, item)
  Period { from, until: end(tree, item, from) }
}

// Returns the first moment when the item existed.
fn start(tree: Tree, item: Id) -> Moment? {
  claim if result is some(from) { tree.reaches(item, root, from) }
  claim every at: Moment {
    if is_before(at, result) { not tree.reaches(item, root, at) }
  }

  var next: Moment? = earliest
  while next is some(from) {
    invariant every at: Moment {
      if is_before(at, next) { not tree.reaches(item, root, at) }
    }

    sighting = tree.locate(item, from)
    if sighting.names is not none { return from }
    next = sighting.until
  }

  none
}

// Returns the moment from which an item that existed at `from` is gone for good. Nothing in a
// removed folder can change, so one step back from the end of time finds it.
fn end(tree: Tree, item: Id, from: Moment) -> Moment? {
  proved require tree.reaches(item, root, from)

  claim tree.reaches(item, root, last_before(result))
  claim every at: Moment {
    if tree.reaches(item, root, at) { is_before(at, result) }
  }

  var gone: Moment? = none
  while not tree.is_within(item, root, last_before(gone)) {
    // Each step back only passes moments when the item was gone.
    invariant every at: Moment {
      if tree.reaches(item, root, at) { is_before(at, gone) }
    }

    gone = tree.in_place_since(item, last_before(gone))
  }

  gone
}
