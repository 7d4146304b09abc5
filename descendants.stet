// Everything that was under an item during a period.
//
// The search goes through the moments when something may have come in or gone out, and only visits
// an item's subtree if it really did. So a large folder that's often moved around inside the
// ancestor is visited once, and not once for each move. It learns of those moments from each folder
// as that first comes in, and so never looks into one that doesn't.
//
// `Agenda.watch` and `Rosters.children` each ask the tree for a folder's children, at most once for
// each folder, because neither can answer the other's question. The agenda says what happens next
// in any folder, and forgets a crossing once it's past, so it can't list what a folder brings along
// when it comes back. A roster can, but it only moves on when its own folder comes in or goes out,
// so it can't say when a child comes or goes in between.

part proofs/stays

import ./crossings { Agenda, Crossing }
import ./period { Period, are_apart, is_before }
import ./rosters { Rosters }
import ./tree { Id, Levels, Tree }

// An item, and when it was under the ancestor. The periods are oldest first, never touch, and are
// cut to the period that was asked about.
pub data Descendant { item: Id, periods: List<Period> }

// When each item has been under the ancestor, as far as the search has gone. An item that's inside
// at present has a last period that runs to the end of the search.
type Stays = Map<Id, List<Period>>

// The ancestor has to exist throughout the period.
pub fn of(tree: Tree, ancestor: Id, period: Period) -> List<Descendant> {
  proved require tree.has_no_cycles()

  claim every item: Id, at: Moment {
    reports(result, item, at) == (period.has(at) and is_under(tree, item, ancestor, at))
  }

  claim is_tidy(result)

  // It never looks into a folder that wasn't under the ancestor in the period.
  claim before Tree.children_during(_, folder, _) {
    any at: Moment { period.has(at) and tree.reaches(folder, ancestor, at) }
  }

  var stays = Stays(), rosters = Rosters.new(), agenda = Agenda.new()
  agenda.watch(tree, ancestor, period)
  spec var now = period.from
  spec search = Search { tree, ancestor, period }
  loop {
    // The agenda has all that's still to happen in the ancestor, and in whatever has been under it.
    invariant period.has(now) and is_watched(search, stays, agenda, now)

    // The stays are right until `now`. Whatever is wrong at `now` has a crossing still to come, or
    // is under something that has.
    invariant is_right_so_far(search, stays, now) and is_explained(search, stays, agenda, now)

    spec waiting = agenda
    crossing = agenda.pop() else {
      proof right_until(search, stays, waiting, now, none)
      return in_order(stays)
    }

    proof {
      if now < crossing.at { advances(search, stays, waiting, now, crossing.at) }
      stays_watched(search, stays, waiting, agenda, now, crossing.at)
    }

    spec now = crossing.at
    if is_out_of_step(tree, ancestor, stays, crossing) {
      spread(tree, ancestor, period, edit stays, edit rosters, edit agenda, crossing)
    } else {
      proof in_step(search, stays, crossing)
    }
  }
}

// Whether the stays have an item inside and its parent outside, or the other way around. If not,
// the item needs nothing of its own, so there's no need to climb through the folders above it.
fn is_out_of_step(tree: Tree, ancestor: Id, stays: Stays, crossing: Crossing) -> Bool {
  (at, item) = (crossing.at, crossing.item)

  // The ancestor may have been under one of its own descendants at another time.
  if item == ancestor { return false }

  is_parent_inside = tree.place(item, at)?.parent is some(parent)
    and (parent == ancestor or is_noted(stays, parent, at))
  is_noted(stays, item, at) != is_parent_inside
}

// Whether the stays have an item inside, at the moment that the search has got to.
fn is_noted(stays: Stays, item: Id, now: Moment) -> Bool {
  stays.get(item) is some(periods) and periods[periods.size - 1].has(now)
}

// Brings an item up to date at its crossing, along with whatever it has taken in or out with it.
fn spread(
  tree: Tree,
  ancestor: Id,
  period: Period,
  edit stays: Stays,
  edit rosters: Rosters,
  edit agenda: Agenda,
  crossing: Crossing,
) {
  spec search = Search { tree, ancestor, period }

  proved require tree.has_no_cycles() and period.has(crossing.at) and crossing.item != ancestor
  proved require is_right_so_far(search, stays, crossing.at)
  proved require rosters.are_right(tree, period, crossing.at)
  proved require is_watched(search, stays, agenda, crossing.at)

  claim is_right_so_far(search, stays, crossing.at)
  claim rosters.are_right(tree, period, crossing.at)
  claim is_watched(search, stays, agenda, crossing.at)
  claim every other: Crossing { not (old agenda).has(other) or agenda.has(other) }
  claim every item: Id { is_no_worse(search, old stays, stays, crossing, item) }
  claim before Tree.children_during(_, folder, _) { search.has_found(folder) }

  at = crossing.at
  is_inside = tree.is_within(crossing.item, ancestor, at)
  rest = Period { from: at, until: period.until }
  var pending: List<Id> = [crossing.item]
  while pending.pop() is some(item) {
    invariant is_watched(search, stays, agenda, at)
    invariant every other: Crossing { not (old agenda).has(other) or agenda.has(other) }
    invariant every other in pending { is_under(tree, other, ancestor, at) == is_inside }
    invariant every other: Id {
      if is_wrong(search, stays, other, at) { is_wrong(search, old stays, other, at) }
    }

    invariant every other: Id {
      pending.has(other) or is_no_worse(search, old stays, stays, crossing, other)
    }

    spec waiting = pending
    is_first_time = not stays.has(item)
    if not note_stay(proof_only(search), edit stays, item, rest, is_inside) { continue }

    spec earlier = agenda
    if is_first_time { agenda.watch(tree, item, rest) }
    proof crossings.still_covers(tree, earlier, agenda, rest, rest)

    proof children_follow(search, item, at)
    children = rosters.children(tree, period, item, at)
    for done, child in children {
      invariant waiting.is_prefix_of(pending) and every i in 0..done { pending.has(children[i]) }
      invariant every other in pending { is_under(tree, other, ancestor, at) == is_inside }

      pending.push(child)
    }

    prove every other: Id {
      if tree.parent(other, at) == item { pending.has(other) }
    }
  }
}

// Notes whether an item is inside for the `rest` of the search, and returns true if that's news.
fn note_stay(
  search: ProofOnly<Search>,
  edit stays: Stays,
  item: Id,
  rest: Period,
  is_inside: Bool,
) -> Bool {
  proved require is_right_so_far(search, stays, rest.from)
    and search.period.has(rest.from)
    and rest.until == search.period.until
  proved require is_inside == is_under(search.tree, item, search.ancestor, rest.from)

  claim is_right_so_far(search, stays, rest.from)
  claim result == is_wrong(search, old stays, item, rest.from)
  claim if result { item != search.ancestor and search.has_found(item) }
  claim every other: Id {
    stays.has(other) == ((old stays).has(other) or (result and other == item))
  }

  claim every other: Id {
    is_wrong(search, stays, other, rest.from)
      == (other != item and is_wrong(search, old stays, other, rest.from))
  }

  at = rest.from
  proof unfold is_right_so_far(search, stays, at)
  prove are_right_so_far(search, item, periods_of(stays, item), at)
  was_inside = is_noted(stays, item, at)
  prove was_inside == holds(stays, item, at)
  if was_inside == is_inside { return false }

  edit periods = stays.get_or_insert(item, [])
  if is_inside { periods.push(rest) } else { periods[periods.size - 1].until = at }
  prove are_right_so_far(search, item, periods, at)
    and periods.any(period => period.has(at)) == is_inside
  prove every other: Id {
    other == item or periods_of(stays, other) == periods_of(old stays, other)
  }

  proof unfold is_right_so_far(search, stays, at)
  true
}

fn in_order(stays: Stays) -> List<Descendant> {
  claim every item: Id, at: Moment { reports(result, item, at) == holds(stays, item, at) }
  claim every j in 0..result.size {
    every i in 0..j { Int(result[i].item) < Int(result[j].item) }
  }

  claim every descendant in result { stays.get(descendant.item) == descendant.periods }

  var found = stays.map((item, periods) => Descendant { item, periods })
  found.sort_by_int(descendant => Int(descendant.item))
  found
}

// Whether an item is below `ancestor`, at any depth.
pub spec fn is_under(tree: Tree, item: Id, ancestor: Id, at: Moment) -> Bool {
  item != ancestor and tree.reaches(item, ancestor, at)
}

// Whether a search's answer says that the item was under the ancestor at that moment.
pub spec fn reports(found: [Descendant], item: Id, at: Moment) -> Bool {
  found.any(
    descendant => descendant.item == item and descendant.periods.any(period => period.has(at))
  )
}

// Whether each item is listed once, in the order of ids, with periods that are in order and apart.
pub spec fn is_tidy(found: [Descendant]) -> Bool {
  (every j in 0..found.size {
    every i in 0..j { Int(found[i].item) < Int(found[j].item) }
  })
    and every descendant in found {
      descendant.periods.size > 0 and are_apart(descendant.periods)
    }
}
