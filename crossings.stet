// The moments that a search has yet to go through, which it learns of as it finds folders.

import ./period { Period }
import ./timeline { Run }
import ./tree { Id, Tree }

// A moment when an item took a place or left one.
pub data Crossing { at: Moment, item: Id }

pub type Agenda { coming: Heap<Crossing> }
  claim is_heap(@coming.items(), is_sooner)

pub fn Agenda.new() -> Agenda {
  claim every crossing: Crossing { not result.has(crossing) }

  Agenda { coming: Heap() }
}

// Adds a crossing for each time that an item takes or leaves a place in the folder during the
// period. One that's there from the start takes its place then. descendants.stet says why a
// roster asks the tree for the same children.
pub fn Agenda.watch(edit self, tree: Tree, folder: Id, period: Period) {
  claim every crossing: Crossing {
    if (old self).has(crossing) {
      @has(crossing)
    } else {
      not @has(crossing) or period.has(crossing.at)
    }
  }

  claim every item: Id {
    if tree.parent(item, period.from) == folder { @has(Crossing { at: period.from, item }) }
  }

  claim @covers(tree, folder, period)

  runs = tree.children_during(folder, period)
  for done, run in runs {
    invariant every i in 0..done { @has_ends(period, runs[i]) }
    invariant every crossing: Crossing {
      if (old self).has(crossing) {
        @has(crossing)
      } else {
        not @has(crossing) or period.has(crossing.at)
      }
    }

    (item, held) = (run.value, run.period)
    @add(Crossing { at: held.from, item })
    if held.until is some(at) and period.has(at) { @add(Crossing { at, item }) }
  }
}

// Removes one of the soonest crossings, and returns it.
pub fn Agenda.pop(edit self) -> Crossing? {
  claim if result is some(first) { (old self).has(first) }
  claim every crossing: Crossing {
    if (old self).has(crossing) {
      result is some(first) and first.at <= crossing.at and (@has(crossing) or crossing == first)
    } else {
      not @has(crossing)
    }
  }

  @coming.pop(is_sooner)
}

fn Agenda.add(edit self, crossing: Crossing) {
  claim every other: Crossing { @has(other) == ((old self).has(other) or other == crossing) }

  @coming.push(crossing, is_sooner)
}

fn is_sooner(a: Crossing, b: Crossing) -> Bool { a.at < b.at }

pub spec fn Agenda.has(self, crossing: Crossing) -> Bool { @coming.items().has(crossing) }

// Whether an item has a crossing between any two moments of the period, if it's in the folder at
// just one of them.
pub spec fn Agenda.covers(self, tree: Tree, folder: Id, period: Period) -> Bool {
  opaque

  every item: Id, first: Moment, last: Moment {
    if period.from <= first < last
        and period.has(last)
        and (tree.parent(item, first) == folder) != (tree.parent(item, last) == folder) {
      any crossing: Crossing {
        @has(crossing) and crossing.item == item and first < crossing.at <= last
      }
    }
  }
}

spec fn Agenda.has_ends(self, period: Period, run: Run<Id>) -> Bool {
  @has(Crossing { at: run.period.from, item: run.value })
    and if run.period.until is some(at) and period.has(at) {
      @has(Crossing { at, item: run.value })
    }
}

// What an agenda covered, it covers from `rest` on, if it has only lost crossings from before then.
pub proof fn still_covers(
  searched: Tree,
  before: Agenda,
  after: Agenda,
  period: Period,
  rest: Period,
) {
  require period.from <= rest.from, period.until == rest.until
  require every crossing: Crossing {
    if before.has(crossing) and rest.from < crossing.at { after.has(crossing) }
  }

  claim every folder: Id {
    if before.covers(searched, folder, period) { after.covers(searched, folder, rest) }
  }
}
