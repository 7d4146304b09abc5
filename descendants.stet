// Everything that was under an item during a period.
//
// The search goes through the moments when something may have come in or gone out, and only visits
// an item's subtree if it really did. So a large folder that's often moved around inside the
// ancestor is visited once, and not once for each move.

part proofs/descendants

import ./period { Period }
import ./timeline { Run }
import ./tree { Id, Levels, Tree }

// An item, and when it was under the ancestor. The periods are oldest first, never touch, and are
// cut to the period that was asked about.
pub data Descendant { item: Id, periods: List<Period> }

// A moment when an item took a place or left one.
data Crossing { at: Moment, item: Id }

// The ancestor has to exist throughout the period.
pub fn of(tree: Tree, ancestor: Id, period: Period) -> List<Descendant> {
  // An item that's inside at present has a last period that runs to the end of the search.
  var stays = Map<Id, List<Period>>()
  for crossing in crossings(tree, ancestor, period) {
    at = crossing.at
    is_inside = tree.is_within(crossing.item, ancestor, at)
    var pending: List<Id> = [crossing.item]
    while pending.pop() is some(item) {
      was_inside = stays.get(item) is some(periods) and periods[periods.size - 1].has(at)
      if was_inside == is_inside { continue }

      edit periods = stays.get_or_insert(item, [])
      if is_inside {
        periods.push(Period { from: at, until: period.until })
      } else {
        periods[periods.size - 1].until = at
      }

      for run in tree.children_during(item, Period.instant(at)) { pending.push(run.value) }
    }
  }

  var found = stays.map((item, periods) => Descendant { item, periods })
  found.sort_by_int(descendant => Int(descendant.item))
  found
}

// Returns, in date order, the crossings of each item that may have been under the ancestor. Some
// weren't, since an item may only have been in its parent while that was somewhere else.
fn crossings(tree: Tree, ancestor: Id, period: Period) -> List<Crossing> {
  claim every j in 0..result.size {
    every i in 0..j { result[i].at <= result[j].at }
  }

  claim every crossing in result { period.has(crossing.at) and crossing.item != ancestor }
  claim every item: Id, at: Moment {
    if period.has(at) and is_under(tree, item, ancestor, at) {
      is_watched(tree, period, result, item, at)
    }
  }

  var found = List<Crossing>(), seen = Set<Id>(), pending: List<Id> = [ancestor]
  while pending.pop() is some(parent) {
    invariant every crossing in found { period.has(crossing.at) and crossing.item != ancestor }
    invariant every item: Id, at: Moment {
      if period.has(at)
          and item != ancestor
          and tree.parent(item, at) is some(above)
          and (above == ancestor or seen.has(above))
          and not pending.has(above) {
        seen.has(item) and is_watched(tree, period, found, item, at)
      }
    }

    spec earlier = found
    visit(tree, ancestor, period, parent, edit found, edit seen, edit pending)
    proof still_watched(tree, period, earlier, found)
  }

  spec unsorted = found
  proof all_watched(tree, ancestor, period, found, seen)
  found.sort_by_int(crossing => crossing.at.micros())
  proof still_watched(tree, period, unsorted, found)
  found
}

// Adds the crossings of a parent's children, and queues those that haven't been seen.
fn visit(
  tree: Tree,
  ancestor: Id,
  period: Period,
  parent: Id,
  edit found: List<Crossing>,
  edit seen: Set<Id>,
  edit pending: List<Id>,
) {
  proved require every crossing in found { period.has(crossing.at) and crossing.item != ancestor }

  claim every crossing in found { period.has(crossing.at) and crossing.item != ancestor }
  claim (old found).is_prefix_of(found) and (old pending).is_prefix_of(pending)
  claim every item: Id {
    if (old seen).has(item) { seen.has(item) } else { not seen.has(item) or pending.has(item) }
  }

  claim every item: Id, at: Moment {
    if period.has(at) and item != ancestor and tree.parent(item, at) == parent {
      seen.has(item) and is_watched(tree, period, found, item, at)
    }
  }

  runs = tree.children_during(parent, period)
  for done, run in runs {
    invariant every crossing in found { period.has(crossing.at) and crossing.item != ancestor }
    invariant (old found).is_prefix_of(found) and (old pending).is_prefix_of(pending)
    invariant every item: Id {
      if (old seen).has(item) { seen.has(item) } else { not seen.has(item) or pending.has(item) }
    }

    invariant every i in 0..done {
      runs[i].value == ancestor or (seen.has(runs[i].value) and has_ends(period, found, runs[i]))
    }

    (item, held) = (run.value, run.period)
    prove held.has(held.from)

    // The ancestor may have been under one of its own descendants at another time.
    if item == ancestor { continue }

    found.push(Crossing { at: held.from, item })
    if held.until is some(at) and period.has(at) { found.push(Crossing { at, item }) }
    if not seen.has(item) {
      seen.add(item)
      pending.push(item)
    }
  }

  prove every run in runs {
    every at: Moment {
      if run.value != ancestor and run.period.has(at) {
        is_watched(tree, period, found, run.value, at)
      }
    }
  } by {
    ends_watch(tree, period, found, parent, run)
  }
}

// Whether an item is below `ancestor`, at any depth.
pub spec fn is_under(tree: Tree, item: Id, ancestor: Id, at: Moment) -> Bool {
  item != ancestor and tree.reaches(item, ancestor, at)
}
