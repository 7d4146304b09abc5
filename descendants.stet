// Everything that was under an item during a period.
//
// The search goes through the moments when something may have come in or gone out, and only visits
// an item's subtree if it really did. So a large folder that's often moved around inside the
// ancestor is visited once, and not once for each move.

part proofs/crossings, proofs/stays

import ./period { Period, is_before }
import ./rosters { Rosters }
import ./timeline { Run }
import ./tree { Id, Levels, Tree }

// An item, and when it was under the ancestor. The periods are oldest first, never touch, and are
// cut to the period that was asked about.
pub data Descendant { item: Id, periods: List<Period> }

// A moment when an item took a place or left one.
data Crossing { at: Moment, item: Id }

// When each item has been under the ancestor, as far as the search has gone. An item that's inside
// at present has a last period that runs to the end of the search.
type Stays = Map<Id, List<Period>>

// The ancestor has to exist throughout the period.
pub fn of(tree: Tree, ancestor: Id, period: Period) -> List<Descendant> {
  proved require tree.has_no_cycles()

  claim every item: Id, at: Moment {
    reports(result, item, at) == (period.has(at) and is_under(tree, item, ancestor, at))
  }

  claim is_tidy(result)

  // It never looks into a folder that wasn't under the ancestor in the period.
  claim before Tree.children_during(_, folder, _) {
    any at: Moment { period.has(at) and tree.reaches(folder, ancestor, at) }
  }

  var stays = Stays(), rosters = Rosters.new()
  spec var now = period.from
  all = crossings(tree, ancestor, period)
  spec search = Search { tree, ancestor, period }
  proof starts(search, all, stays)
  for done, crossing in all {
    invariant period.has(now) and every i, other in all {
      if i < done { other.at <= now } else { now <= other.at }
    }

    // The record is right before `now`. Whatever is wrong at `now` has a crossing still to come, or
    // is under something that has.
    invariant is_settled(search, stays, now) and is_explained(search, stays, all, done, now)

    proof if now < crossing.at { advances(search, stays, all, done, now, crossing.at) }
    spec now = crossing.at
    spread(tree, ancestor, period, edit stays, edit rosters, crossing)
  }

  proof right_until(search, stays, all, all.size, now, none)
  in_order(stays)
}

// Brings an item up to date at its crossing, along with whatever it has taken in or out with it.
fn spread(
  tree: Tree,
  ancestor: Id,
  period: Period,
  edit stays: Stays,
  edit rosters: Rosters,
  crossing: Crossing,
) {
  spec search = Search { tree, ancestor, period }

  proved require tree.has_no_cycles() and period.has(crossing.at) and crossing.item != ancestor
  proved require is_settled(search, stays, crossing.at)
  proved require rosters.are_right(tree, period, crossing.at)

  claim is_settled(search, stays, crossing.at)
  claim rosters.are_right(tree, period, crossing.at)
  claim every item: Id { is_no_worse(search, old stays, stays, crossing, item) }

  at = crossing.at
  is_inside = tree.is_within(crossing.item, ancestor, at)
  rest = Period { from: at, until: period.until }
  var pending: List<Id> = [crossing.item]
  while pending.pop() is some(item) {
    invariant every other in pending { is_under(tree, other, ancestor, at) == is_inside }
    invariant every other: Id {
      if is_wrong(search, stays, other, at) { is_wrong(search, old stays, other, at) }
    }

    invariant every other: Id {
      pending.has(other) or is_no_worse(search, old stays, stays, crossing, other)
    }

    spec waiting = pending
    if not mark(proof_only(search), edit stays, item, rest, is_inside) { continue }

    proof children_follow(search, item, at)
    children = rosters.children(tree, period, item, at)
    for done, child in children {
      invariant waiting.is_prefix_of(pending) and every i in 0..done { pending.has(children[i]) }
      invariant every other in pending { is_under(tree, other, ancestor, at) == is_inside }

      pending.push(child)
    }

    prove every other: Id {
      if tree.parent(other, at) == item { pending.has(other) }
    }
  }
}

// Notes whether an item is inside for the `rest` of the search, and returns true if that's news.
fn mark(
  search: ProofOnly<Search>,
  edit stays: Stays,
  item: Id,
  rest: Period,
  is_inside: Bool,
) -> Bool {
  proved require is_settled(search, stays, rest.from)
    and search.period.has(rest.from)
    and rest.until == search.period.until
  proved require is_inside == is_under(search.tree, item, search.ancestor, rest.from)

  claim is_settled(search, stays, rest.from)
  claim result == is_wrong(search, old stays, item, rest.from)
  claim if result { item != search.ancestor }
  claim every other: Id {
    is_wrong(search, stays, other, rest.from)
      == (other != item and is_wrong(search, old stays, other, rest.from))
  }

  at = rest.from
  proof unfold is_settled(search, stays, at)
  prove are_settled(search, item, periods_of(stays, item), at)
  was_inside = stays.get(item) is some(periods) and periods[periods.size - 1].has(at)
  prove was_inside == holds(stays, item, at)
  if was_inside == is_inside { return false }

  edit periods = stays.get_or_insert(item, [])
  if is_inside { periods.push(rest) } else { periods[periods.size - 1].until = at }
  prove are_settled(search, item, periods, at)
    and periods.any(period => period.has(at)) == is_inside
  prove every other: Id {
    other == item or periods_of(stays, other) == periods_of(old stays, other)
  }

  proof unfold is_settled(search, stays, at)
  true
}

fn in_order(stays: Stays) -> List<Descendant> {
  claim every item: Id, at: Moment { reports(result, item, at) == holds(stays, item, at) }
  claim every j in 0..result.size {
    every i in 0..j { Int(result[i].item) < Int(result[j].item) }
  }

  claim every descendant in result { stays.get(descendant.item) == descendant.periods }

  var found = stays.map((item, periods) => Descendant { item, periods })
  found.sort_by_int(descendant => Int(descendant.item))
  found
}

// Returns, in date order, the crossings of each item that may have been under the ancestor. Some
// weren't, since an item may only have been in its parent while that was somewhere else.
fn crossings(tree: Tree, ancestor: Id, period: Period) -> List<Crossing> {
  claim every j in 0..result.size {
    every i in 0..j { result[i].at <= result[j].at }
  }

  claim every crossing in result { period.has(crossing.at) and crossing.item != ancestor }
  claim every item: Id, at: Moment {
    if period.has(at) and is_under(tree, item, ancestor, at) {
      is_watched(tree, period, result, item, at)
    }
  }

  var found = List<Crossing>(), seen = Set<Id>(), pending: List<Id> = [ancestor]
  while pending.pop() is some(parent) {
    invariant every item: Id, at: Moment {
      if period.has(at)
          and item != ancestor
          and tree.parent(item, at) is some(above)
          and (above == ancestor or seen.has(above))
          and not pending.has(above) {
        seen.has(item) and is_watched(tree, period, found, item, at)
      }
    }

    spec earlier = found
    visit(tree, ancestor, period, parent, edit found, edit seen, edit pending)
    proof still_watched(tree, period, earlier, found)
  }

  spec unsorted = found
  proof all_watched(tree, ancestor, period, found, seen)
  found.sort_by_int(crossing => crossing.at.micros())
  proof still_watched(tree, period, unsorted, found)
  found
}

// Adds the crossings of a parent's children, and queues those that haven't been seen.
fn visit(
  tree: Tree,
  ancestor: Id,
  period: Period,
  parent: Id,
  edit found: List<Crossing>,
  edit seen: Set<Id>,
  edit pending: List<Id>,
) {
  proved require every crossing in found { period.has(crossing.at) and crossing.item != ancestor }

  claim every crossing in found { period.has(crossing.at) and crossing.item != ancestor }
  claim (old found).is_prefix_of(found) and (old pending).is_prefix_of(pending)
  claim every item: Id {
    if (old seen).has(item) { seen.has(item) } else { not seen.has(item) or pending.has(item) }
  }

  claim every item: Id, at: Moment {
    if period.has(at) and item != ancestor and tree.parent(item, at) == parent {
      seen.has(item) and is_watched(tree, period, found, item, at)
    }
  }

  runs = tree.children_during(parent, period)
  for done, run in runs {
    invariant every i in 0..done {
      runs[i].value == ancestor or (seen.has(runs[i].value) and has_ends(period, found, runs[i]))
    }

    (item, held) = (run.value, run.period)

    // The ancestor may have been under one of its own descendants at another time.
    if item == ancestor { continue }

    found.push(Crossing { at: held.from, item })
    if held.until is some(at) and period.has(at) { found.push(Crossing { at, item }) }
    if not seen.has(item) {
      seen.add(item)
      pending.push(item)
    }
  }
}

// Whether an item is below `ancestor`, at any depth.
pub spec fn is_under(tree: Tree, item: Id, ancestor: Id, at: Moment) -> Bool {
  item != ancestor and tree.reaches(item, ancestor, at)
}

// Whether a search's answer says that the item was under the ancestor at that moment.
pub spec fn reports(found: [Descendant], item: Id, at: Moment) -> Bool {
  found.any(
    descendant => descendant.item == item and descendant.periods.any(period => period.has(at))
  )
}

// Whether each item is listed once, in the order of ids, with periods that are in order and apart.
pub spec fn is_tidy(found: [Descendant]) -> Bool {
  (every j in 0..found.size {
    every i in 0..j { Int(found[i].item) < Int(found[j].item) }
  })
    and every descendant in found {
      descendant.periods.size > 0 and are_apart(descendant.periods)
    }
}

pub spec fn are_apart(periods: [Period]) -> Bool {
  every j in 0..periods.size {
    every i in 0..j { periods[i].until is some(end) and end < periods[j].from }
  }
}
