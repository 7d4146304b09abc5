// Every item that had a path during a period.

import ./period { Period, are_apart, is_before, sooner }
import ./tree { Id, Tree }

// Returns when each item had the path, in the order that they first had it. It skips from each
// moment when one of the path's names changes hands to the next, and looks at no other name.
pub fn of(tree: Tree, names: [Text], period: Period) -> Map<Id, List<Period>> {
  claim every item: Id, at: Moment {
    holds(result, item, at) == (period.has(at) and tree.has_path(item, names, at))
  }

  claim is_tidy(result)

  var found = Map<Id, List<Period>>(), next: Moment? = period.from
  while next is some(from) and period.has(from) {
    invariant every item: Id, at: Moment {
      holds(found, item, at)
        == (period.has(at) and is_before(at, next) and tree.has_path(item, names, at))
    }

    tenure = tree.tenure(names, from)
    next = tenure.until
    if tenure.item is some(item) {
      add(edit found, item, Period { from, until: sooner(next, period.until) })
    }
  }

  found
}

// Adds a period, or lengthens the item's last one if they touch. That happens when an item goes to
// a new parent that has taken over the old one's path.
fn add(edit found: Map<Id, List<Period>>, item: Id, period: Period) {
  proved require is_tidy(found)
  proved require every other: Id, at: Moment {
    if holds(found, other, at) { at < period.from }
  }

  claim is_tidy(found)
  claim every other: Id, at: Moment {
    holds(found, other, at) == (holds(old found, other, at) or (other == item and period.has(at)))
  }

  edit periods = found.get_or_insert(item, [])
  if edit periods.last() is some(last) and last.until == period.from {
    last.until = period.until
  } else {
    periods.push(period)
  }
}

pub spec fn holds(found: Map<Id, List<Period>>, item: Id, at: Moment) -> Bool {
  found.get(item) is some(periods) and periods.any(period => period.has(at))
}

// Whether each item has periods that are in order and apart, and the items are in the order of
// their first ones.
pub spec fn is_tidy(found: Map<Id, List<Period>>) -> Bool {
  (every _, periods in found { periods.size > 0 and are_apart(periods) })
    and every j in 0..found.size {
      every i in 0..j { found.value_at(i)[0].from < found.value_at(j)[0].from }
    }
}
