// The search keeps its stays right for every moment before the one that it has got to. At that
// moment, an item is only wrong if it has a crossing still to come, or if its parent is wrong too.

part of descendants

spec data Search { tree: Tree, ancestor: Id, period: Period }

spec fn periods_of(stays: Stays, item: Id) -> [Period] { stays.get(item) else [] }

spec fn holds(stays: Stays, item: Id, at: Moment) -> Bool {
  periods_of(stays, item).any(period => period.has(at))
}

spec fn Search.finds(self, item: Id, at: Moment) -> Bool { is_under(@tree, item, @ancestor, at) }

spec fn Search.has_found(self, item: Id) -> Bool {
  any at: Moment { @period.has(at) and @finds(item, at) }
}

spec fn is_wrong(search: Search, stays: Stays, item: Id, at: Moment) -> Bool {
  holds(stays, item, at) != search.finds(item, at)
}

spec fn has_wrong_parent(search: Search, stays: Stays, item: Id, at: Moment) -> Bool {
  search.tree.parent(item, at) is some(parent) and is_wrong(search, stays, parent, at)
}

// Whether an item's periods are right before `now`, and carry on from there without a change.
spec fn are_right_so_far(search: Search, item: Id, periods: [Period], now: Moment) -> Bool {
  are_apart(periods)
    and (every period in periods {
      search.period.from <= period.from <= now
        and search.finds(item, period.from)
        and (period.until == search.period.until
          or (period.until is some(end) and end <= now and not search.finds(item, end)))
    })
    and every at: Moment {
      if search.period.from <= at < now {
        periods.any(period => period.has(at)) == search.finds(item, at)
      }
    }
}

spec fn is_right_so_far(search: Search, stays: Stays, now: Moment) -> Bool {
  opaque

  (every item: Id { are_right_so_far(search, item, periods_of(stays, item), now) })
    and every _, periods in stays { periods.size > 0 }
}

spec fn is_explained(search: Search, stays: Stays, agenda: Agenda, now: Moment) -> Bool {
  opaque

  every item: Id {
    if is_wrong(search, stays, item, now) {
      has_wrong_parent(search, stays, item, now) or agenda.has(Crossing { at: now, item })
    }
  }
}

// Whether dealing with a crossing has left an item right, or wrong for the same reason as before.
spec fn is_no_worse(
  search: Search,
  before: Stays,
  after: Stays,
  crossing: Crossing,
  item: Id,
) -> Bool {
  if is_wrong(search, after, item, crossing.at) {
    is_wrong(search, before, item, crossing.at)
      and item != crossing.item
      and if has_wrong_parent(search, before, item, crossing.at) {
        has_wrong_parent(search, after, item, crossing.at)
      }
  }
}

// Whether the agenda has all that happens after `now` in the ancestor and in each item that has
// been under it, and nothing that's past.
spec fn is_watched(search: Search, stays: Stays, agenda: Agenda, now: Moment) -> Bool {
  search.period.has(now)
    and (every crossing: Crossing {
      if agenda.has(crossing) { now <= crossing.at and search.period.has(crossing.at) }
    })
    and every folder: Id {
      if folder == search.ancestor or stays.has(folder) {
        agenda.covers(search.tree, folder, Period { from: now, until: search.period.until })
      }
    }
}

proof fn stays_watched(
  search: Search,
  stays: Stays,
  before: Agenda,
  after: Agenda,
  now: Moment,
  next: Moment,
) {
  require is_watched(search, stays, before, now), search.period.has(next), now <= next
  require every crossing: Crossing {
    if after.has(crossing) {
      before.has(crossing) and next <= crossing.at
    } else {
      not before.has(crossing) or crossing.at <= next
    }
  }

  claim is_watched(search, stays, after, next)
}

// An item that's in step with its parent is only wrong if that is too.
proof fn in_step(search: Search, stays: Stays, crossing: Crossing) {
  spec at = crossing.at
  spec item = crossing.item

  require is_right_so_far(search, stays, at), search.period.has(at)
  require not is_out_of_step(search.tree, search.ancestor, stays, crossing)

  claim if is_wrong(search, stays, item, at) { has_wrong_parent(search, stays, item, at) }

  tree.climb(search.tree, item, search.ancestor, at)
}

proof fn children_follow(search: Search, parent: Id, at: Moment) {
  require search.tree.has_no_cycles(), parent != search.ancestor
  claim every item: Id {
    if search.tree.parent(item, at) == parent { search.finds(item, at) == search.finds(parent, at) }
  } by {
    tree.climb(search.tree, item, search.ancestor, at)
    tree.not_inside_itself(search.tree, item, parent, at)
  }
}

// The blame can't be passed up forever.
proof fn none_wrong(search: Search, stays: Stays, at: Moment) {
  require search.tree.has_no_cycles()
  require every item: Id {
    if is_wrong(search, stays, item, at) { has_wrong_parent(search, stays, item, at) }
  }

  claim every item: Id { not is_wrong(search, stays, item, at) } by {
    prove every top: Id, levels: Levels {
      if search.tree.reaches_in(levels.count, item, top, at)
          and search.tree.place(top, at) is none {
        not is_wrong(search, stays, item, at)
      }
    } by {
      none_wrong_in(search, stays, levels.count, item, top, at)
    }
  }
}

proof fn none_wrong_in(search: Search, stays: Stays, levels: Int, item: Id, top: Id, at: Moment) {
  require search.tree.reaches_in(levels, item, top, at), search.tree.place(top, at) is none
  require every other: Id {
    if is_wrong(search, stays, other, at) { has_wrong_parent(search, stays, other, at) }
  }

  claim not is_wrong(search, stays, item, at)
  decreases max(levels, 0)

  if search.tree.parent(item, at) is some(parent) {
    none_wrong_in(search, stays, levels - 1, parent, top, at)
  }
}

// If everything is right at `now`, only a crossing or a parent can make an item wrong later.
proof fn goes_wrong(
  search: Search,
  stays: Stays,
  agenda: Agenda,
  now: Moment,
  at: Moment,
  item: Id,
) {
  require is_watched(search, stays, agenda, now),
    is_right_so_far(search, stays, now),
    search.period.has(now),
    search.period.has(at),
    now <= at
  require every other: Id { not is_wrong(search, stays, other, now) }
  require is_wrong(search, stays, item, at)
  claim has_wrong_parent(search, stays, item, at) or any crossing: Crossing {
    agenda.has(crossing) and crossing.item == item and now < crossing.at <= at
  }

  carries_on(search, stays, now, at, item)
  tree.climb(search.tree, item, search.ancestor, now)
  tree.climb(search.tree, item, search.ancestor, at)

  rest = Period { from: now, until: search.period.until }
  if search.tree.parent(item, now) is some(parent) {
    // If it has gone out, its old parent was watched.
    unfold agenda.covers(search.tree, parent, rest)
  }

  if search.tree.parent(item, at) is some(parent) {
    // If it has come in, its new one was.
    unfold agenda.covers(search.tree, parent, rest)
  }
}

proof fn carries_on(search: Search, stays: Stays, now: Moment, at: Moment, item: Id) {
  require is_right_so_far(search, stays, now), search.period.has(now)
  claim if not search.period.has(at) {
    not holds(stays, item, at)
  } else if at < now {
    not is_wrong(search, stays, item, at)
  } else {
    holds(stays, item, at) == holds(stays, item, now)
  }
}

// Once a moment's crossings are done, the stays are right until the next one.
proof fn right_until(search: Search, stays: Stays, agenda: Agenda, now: Moment, next: Moment?) {
  require search.tree.has_no_cycles(),
    is_watched(search, stays, agenda, now),
    search.period.has(now),
    is_before(now, next)
  require is_right_so_far(search, stays, now), is_explained(search, stays, agenda, now)
  require every crossing: Crossing { not (agenda.has(crossing) and is_before(crossing.at, next)) }

  claim every item: Id, at: Moment {
    if is_before(at, next) {
      holds(stays, item, at) == (search.period.has(at) and search.finds(item, at))
    }
  }

  none_wrong(search, stays, now)
  prove every item: Id, at: Moment {
    if is_before(at, next) {
      holds(stays, item, at) == (search.period.has(at) and search.finds(item, at))
    }
  } by {
    if search.period.has(at) and now <= at {
      prove every other: Id {
        if is_wrong(search, stays, other, at) { has_wrong_parent(search, stays, other, at) }
      } by {
        goes_wrong(search, stays, agenda, now, at, other)
      }

      none_wrong(search, stays, at)
    }
  }
}

proof fn advances(search: Search, stays: Stays, agenda: Agenda, now: Moment, next: Moment) {
  require search.tree.has_no_cycles(),
    is_watched(search, stays, agenda, now),
    search.period.has(now),
    search.period.has(next),
    now < next
  require is_right_so_far(search, stays, now), is_explained(search, stays, agenda, now)
  require every crossing: Crossing { not (agenda.has(crossing) and crossing.at < next) }

  claim is_right_so_far(search, stays, next) and is_explained(search, stays, agenda, next)

  right_until(search, stays, agenda, now, next)

  prove every item: Id {
    if is_wrong(search, stays, item, next) {
      has_wrong_parent(search, stays, item, next) or agenda.has(Crossing { at: next, item })
    }
  } by {
    goes_wrong(search, stays, agenda, now, next, item)
  }
}
