// Every item that had a path during a period.

import ./period { Period, sooner }
import ./tree { Id, Tree }

// Returns when each item had the path, in the order that they first had it. It skips from each
// moment when one of the path's names changes hands to the next, and looks at no other name.
pub fn of(tree: Tree, names: [Text], period: Period) -> Map<Id, List<Period>> {
  var found = Map<Id, List<Period>>(), next: Moment? = period.from
  while next is some(from) and period.has(from) {
    tenure = tree.tenure(names, from)
    next = tenure.until
    if tenure.item is some(item) {
      extend(edit found.get_or_insert(item, []), Period { from, until: sooner(next, period.until) })
    }
  }

  found
}

// Adds a period, or lengthens the last one if they touch. That happens when an item goes to a new
// parent that has taken over the old one's path.
fn extend(edit periods: List<Period>, period: Period) {
  if edit periods.last() is some(last) and last.until == period.from {
    last.until = period.until
  } else {
    periods.push(period)
  }
}
