// Everything that was under an item during a period.
//
// The search goes through the moments when something may have come in or gone out, and only visits
// an item's subtree if it really did. So a large folder that's often moved around inside the
// ancestor is visited once, and not once for each move.

import ./period { Period }
import ./tree { Id, Tree }

// An item, and when it was under the ancestor. The periods are oldest first, never touch, and are
// cut to the period that was asked about.
pub data Descendant { item: Id, periods: List<Period> }

// A moment when an item took a place or left one.
data Crossing { at: Moment, item: Id }

// The ancestor has to exist throughout the period.
pub fn of(tree: Tree, ancestor: Id, period: Period) -> List<Descendant> {
  // An item that's inside at present has a last period that runs to the end of the search.
  var stays = Map<Id, List<Period>>()
  for crossing in crossings(tree, ancestor, period) {
    at = crossing.at
    is_inside = tree.is_within(crossing.item, ancestor, at)
    var pending: List<Id> = [crossing.item]
    while pending.pop() is some(item) {
      was_inside = stays.get(item) is some(periods) and periods[periods.size - 1].has(at)
      if was_inside == is_inside { continue }

      edit periods = stays.get_or_insert(item, [])
      if is_inside {
        periods.push(Period { from: at, until: period.until })
      } else {
        periods[periods.size - 1].until = at
      }

      tree.each_child(item, Period.instant(at), (child, _) => pending.push(child))
    }
  }

  var found = stays.map((item, periods) => Descendant { item, periods })
  found.sort_by_int(descendant => Int(descendant.item))
  found
}

// Returns, in date order, the crossings of each item that may have been under the ancestor. Some
// weren't, since an item may only have been in its parent while that was somewhere else.
fn crossings(tree: Tree, ancestor: Id, period: Period) -> List<Crossing> {
  var found = List<Crossing>(), seen = Set<Id>(), pending: List<Id> = [ancestor]
  while pending.pop() is some(parent) {
    tree.each_child(parent, period, (item, held) => {
      // The ancestor may have been under one of its own descendants at another time.
      if item == ancestor { return }

      found.push(Crossing { at: held.from, item })
      if held.until is some(at) and period.has(at) { found.push(Crossing { at, item }) }
      if not seen.has(item) {
        seen.add(item)
        pending.push(item)
      }
    })
  }

  found.sort_by_int(crossing => crossing.at.micros())
  found
}
