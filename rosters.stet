// Each item's children, for a search that only goes forward in time.
//
// To list an item's children, the tree looks at every name that was ever used in it. A roster asks
// it once, and from then on only handles the children that have come or gone. descendants.stet
// says why the agenda asks for the same children.

import ./period { Period }
import ./timeline { Run }
import ./tree { Id, Tree }

pub type Rosters { by_parent: Map<Id, Roster> }

// `coming` has the soonest last.
type Roster { present: List<Run<Id>>, coming: List<Run<Id>> }
  claim every j in 0..@coming.size {
    every i in 0..j { @coming[i].period.from >= @coming[j].period.from }
  }

pub fn Rosters.new() -> Rosters {
  claim result.by_parent.is_empty()

  Rosters { by_parent: Map() }
}

// Returns the items that are directly in `parent`. No later call may ask about an earlier moment.
pub fn Rosters.children(edit self, tree: Tree, period: Period, parent: Id, at: Moment) -> List<Id> {
  proved require period.has(at) and @are_right(tree, period, at)

  claim @are_right(tree, period, at)
  claim every item: Id { result.has(item) == (tree.parent(item, at) == parent) }

  if not @by_parent.has(parent) {
    @by_parent[parent] = Roster.of(tree.children_during(parent, period))
  }

  @by_parent[parent].advance(at)
}

// Whether each roster is right from `now` to the end of the period.
pub spec fn Rosters.are_right(self, tree: Tree, period: Period, now: Moment) -> Bool {
  every parent, roster in @by_parent {
    roster.has_come_by(now) and every item: Id, at: Moment {
      if now <= at and period.has(at) {
        roster.lists(item, at) == (tree.parent(item, at) == parent)
      }
    }
  }
}

fn Roster.of(take runs: List<Run<Id>>) -> Roster {
  claim result.present.is_empty()
  claim every item: Id, at: Moment { result.lists(item, at) == holds(old runs, item, at) }

  runs.sort_by_int(run => -run.period.from.micros())
  Roster { present: [], coming: runs }
}

// Moves on to `now`, and returns the children at that moment.
fn Roster.advance(edit self, now: Moment) -> List<Id> {
  proved require @has_come_by(now)

  claim @has_come_by(now)
  claim every item: Id { result.has(item) == (old self).lists(item, now) }
  claim every item: Id, at: Moment {
    if now <= at { @lists(item, at) == (old self).lists(item, at) }
  }

  @present.append(@coming.split_off(@coming.partition_point(run => run.period.from > now)))
  @present.retain(run => run.period.has(now))
  @present.map(run => run.value)
}

spec fn Roster.has_come_by(self, now: Moment) -> Bool {
  every run in @present { run.period.from <= now }
}

spec fn Roster.lists(self, item: Id, at: Moment) -> Bool {
  holds(@present, item, at) or holds(@coming, item, at)
}

spec fn holds(runs: [Run<Id>], item: Id, at: Moment) -> Bool {
  runs.any(run => run.value == item and run.period.has(at))
}
