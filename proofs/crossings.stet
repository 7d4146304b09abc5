// A search has a crossing wherever something that's under the ancestor gains or loses a parent.

part of descendants

// Whether the item has a crossing by `at`, and one between then and any moment of the period when
// it has another parent.
spec fn is_watched(tree: Tree, period: Period, found: [Crossing], item: Id, at: Moment) -> Bool {
  opaque

  found.any(crossing => crossing.item == item and crossing.at <= at) and every other: Moment {
    if period.has(other) and tree.parent(item, other) != tree.parent(item, at) {
      found.any(
        crossing => crossing.item == item
          and (at < crossing.at <= other or other < crossing.at <= at)
      )
    }
  }
}

spec fn has_ends(period: Period, found: [Crossing], run: Run<Id>) -> Bool {
  found.has(Crossing { at: run.period.from, item: run.value })
    and if run.period.until is some(at) and period.has(at) {
      found.has(Crossing { at, item: run.value })
    }
}

proof fn still_watched(searched: Tree, period: Period, before: [Crossing], after: [Crossing]) {
  require every crossing in before { after.has(crossing) }
  claim every item: Id, at: Moment {
    if is_watched(searched, period, before, item, at) {
      is_watched(searched, period, after, item, at)
    }
  }
}

// Whether each child of the ancestor, or of an item that's been seen, is seen and watched too.
spec fn is_closed(
  tree: Tree,
  ancestor: Id,
  period: Period,
  found: [Crossing],
  seen: Set<Id>,
) -> Bool {
  every item: Id, at: Moment {
    if period.has(at)
        and item != ancestor
        and tree.parent(item, at) is some(above)
        and (above == ancestor or seen.has(above)) {
      seen.has(item) and is_watched(tree, period, found, item, at)
    }
  }
}

proof fn all_watched(
  searched: Tree,
  ancestor: Id,
  period: Period,
  found: [Crossing],
  seen: Set<Id>,
) {
  require is_closed(searched, ancestor, period, found, seen)
  claim every item: Id, at: Moment {
    if period.has(at) and is_under(searched, item, ancestor, at) {
      is_watched(searched, period, found, item, at)
    }
  } by {
    prove every levels: Levels {
      if searched.reaches_in(levels.count, item, ancestor, at) {
        is_watched(searched, period, found, item, at)
      }
    } by {
      watched_in(searched, ancestor, period, found, seen, levels.count, item, at)
    }
  }
}

proof fn watched_in(
  searched: Tree,
  ancestor: Id,
  period: Period,
  found: [Crossing],
  seen: Set<Id>,
  levels: Int,
  item: Id,
  at: Moment,
) {
  require is_closed(searched, ancestor, period, found, seen), period.has(at)
  require item != ancestor, searched.reaches_in(levels, item, ancestor, at)
  claim seen.has(item) and is_watched(searched, period, found, item, at)
  decreases max(levels, 0)

  if searched.parent(item, at) is some(above) and above != ancestor {
    watched_in(searched, ancestor, period, found, seen, levels - 1, above, at)
  }
}
