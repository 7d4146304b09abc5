// An item has a path from its creation to its removal, and at no other time.

part of meaning

proof fn reaches_by(events: [Event], levels: Levels, item: Id, ancestor: Id) {
  require reaches_in(events, levels.count, item, ancestor)
  claim reaches(events, item, ancestor)
}

// Takes one step toward the ancestor.
proof fn climb(events: [Event], item: Id, ancestor: Id) {
  claim reaches(events, item, ancestor)
    == (item == ancestor
      or (place(events, item) is some(found) and reaches(events, found.parent, ancestor)))

  unfold reaches(events, item, ancestor)
  if item == ancestor {
    reaches_by(events, Levels { count: 0 }, item, ancestor)
  } else if place(events, item) is some(found) {
    unfold reaches(events, found.parent, ancestor)
    prove every levels: Levels {
      if reaches_in(events, levels.count, item, ancestor) {
        reaches(events, found.parent, ancestor)
      }
    } by {
      reaches_by(events, Levels { count: levels.count - 1 }, found.parent, ancestor)
    }

    prove every levels: Levels {
      if reaches_in(events, levels.count, found.parent, ancestor) {
        reaches(events, item, ancestor)
      }
    } by {
      reaches_by(events, Levels { count: max(levels.count, 0) + 1 }, item, ancestor)
    }
  }
}

// An item goes on to wherever its ancestor does, and gets to the top only by way of it.
proof fn by_way_of(events: [Event], item: Id, middle: Id, top: Id) {
  require reaches(events, item, middle), place(events, top) is none
  claim reaches(events, item, top) == reaches(events, middle, top)

  prove every levels: Levels {
    if reaches_in(events, levels.count, item, middle) {
      reaches(events, item, top) == reaches(events, middle, top)
    }
  } by {
    by_way_of_in(events, levels.count, item, middle, top)
  }
}

proof fn by_way_of_in(events: [Event], levels: Int, item: Id, middle: Id, top: Id) {
  require reaches_in(events, levels, item, middle), place(events, top) is none
  claim reaches(events, item, top) == reaches(events, middle, top)
  decreases max(levels, 0)

  climb(events, item, top)
  if item != middle and place(events, item) is some(found) {
    by_way_of_in(events, levels - 1, found.parent, middle, top)
  }
}

spec fn differ_in(a: [Event], b: [Event], moved: Id) -> Bool {
  every item: Id { item == moved or place(a, item) == place(b, item) }
}

// An event doesn't change what's under its item, or the ancestors of anything else.
proof fn unaffected(before: [Event], after: [Event], moved: Id, item: Id, ancestor: Id) {
  require differ_in(before, after, moved), ancestor == moved or not reaches(before, item, moved)
  claim reaches(after, item, ancestor) == reaches(before, item, ancestor)

  prove every levels: Levels {
    reaches_in(after, levels.count, item, ancestor)
      == reaches_in(before, levels.count, item, ancestor)
  } by {
    unaffected_in(before, after, moved, levels.count, item, ancestor)
  }
}

proof fn unaffected_in(
  before: [Event],
  after: [Event],
  moved: Id,
  levels: Int,
  item: Id,
  ancestor: Id,
) {
  require differ_in(before, after, moved), ancestor == moved or not reaches(before, item, moved)
  claim reaches_in(after, levels, item, ancestor) == reaches_in(before, levels, item, ancestor)
  decreases max(levels, 0)

  climb(before, item, moved)
  if levels > 0 and item != ancestor and place(before, item) is some(found) {
    unaffected_in(before, after, moved, levels - 1, found.parent, ancestor)
  }
}

proof fn parents_were_created(events: [Event]) {
  require is_possible(events)
  claim place(events, root) is none
  claim every item: Id {
    if place(events, item) is some(found) { found.parent == root or creates(events, found.parent) }
  }

  decreases events.size

  if events.last() is some(last) {
    earlier = events[..events.size - 1]
    parents_were_created(earlier)
    all_created(earlier)
  }
}

// Nothing is under an id that hasn't been given out.
proof fn nothing_under(events: [Event], item: Id, unused: Id) {
  require is_possible(events), unused != root, not creates(events, unused), item != unused
  claim not reaches(events, item, unused)

  prove every levels: Levels { not reaches_in(events, levels.count, item, unused) } by {
    nothing_under_in(events, levels.count, item, unused)
  }
}

proof fn nothing_under_in(events: [Event], levels: Int, item: Id, unused: Id) {
  require is_possible(events), unused != root, not creates(events, unused), item != unused
  claim not reaches_in(events, levels, item, unused)
  decreases max(levels, 0)

  parents_were_created(events)
  if levels > 0 and place(events, item) is some(found) {
    nothing_under_in(events, levels - 1, found.parent, unused)
  }
}

// A creation adds one item, a removal takes one with all that's under it, and nothing else changes
// which items exist.
proof fn one_event(events: [Event], earlier: [Event], last: Event, item: Id) {
  require is_possible(events), events.last() == last, earlier == events[..events.size - 1]
  claim reaches(events, item, root) == match last.effect {
    :created(_) => reaches(earlier, item, root) or item == last.item
    :removed => reaches(earlier, item, root) and not reaches(earlier, item, last.item)
    else => reaches(earlier, item, root)
  }

  claim if not is_creation(last) and reaches(earlier, item, last.item) {
    reaches(earlier, item, root)
  }

  moved = last.item
  parents_were_created(earlier)
  if reaches(earlier, item, moved) {
    unaffected(earlier, events, moved, item, moved)
    by_way_of(earlier, item, moved, root)
    climb(events, moved, root)

    if is_creation(last) and item != moved { nothing_under(earlier, item, moved) }
  } else {
    // An item that isn't under the event's own keeps all its ancestors.
    unaffected(earlier, events, moved, item, root)
  }
}

proof fn exists_after(events: [Event], item: Id) {
  require is_possible(events), item != root
  claim reaches(events, item, root)
    == (created_at(events, item) is not none and removed_at(events, item) is none)
  claim if created_at(events, item) is some(at) {
    creates(events, item) and any event in events { event.at == at }
  }

  claim if removed_at(events, item) is some(at) {
    created_at(events, item) is not none and any event in events { event.at == at }
  }

  decreases events.size

  if events.last() is some(last) {
    earlier = events[..events.size - 1]
    exists_after(earlier, item)
    one_event(events, earlier, last, item)
  }
}

proof fn exists_at(events: [Event], item: Id, at: Moment) {
  require is_possible(events), item != root
  claim reaches(through(events, at), item, root) == lives(events, item, at)
  decreases events.size

  exists_after(events, item)
  if events.last() is some(last) and last.at > at {
    exists_after(events[..events.size - 1], item)
    exists_at(events[..events.size - 1], item, at)
  }
}

pub proof fn lifetime_shown(tree: Tree, events: [Event], item: Id) {
  require shows(tree, events), is_possible(events)
  claim every at: Moment { tree.reaches(item, root, at) == lives(events, item, at) }

  prove every at: Moment { tree.reaches(item, root, at) == lives(events, item, at) } by {
    same_reach(tree, at, through(events, at), item, root)
    if item == root { climb(through(events, at), root, root) } else { exists_at(events, item, at) }
  }
}

proof fn has_top(events: [Event], item: Id) {
  require is_possible(events)
  claim any top: Id { reaches(events, item, top) and place(events, top) is none }
  decreases events.size

  climb(events, item, item)
  if events.last() is some(last) {
    earlier = events[..events.size - 1]
    prove differ_in(earlier, events, last.item)
    if reaches(earlier, item, last.item) {
      unaffected(earlier, events, last.item, item, last.item)
      one_event(events, earlier, last, item)
      parents_were_created(events)
      if is_creation(last) and item != last.item { nothing_under(earlier, item, last.item) }
    } else {
      has_top(earlier, item)
    }
  }
}

pub proof fn no_cycles_shown(tree: Tree, events: [Event]) {
  require shows(tree, events), is_possible(events)
  claim tree.has_no_cycles()

  prove every item: Id, at: Moment {
    any top: Id { tree.reaches(item, top, at) and tree.place(top, at) is none }
  } by {
    seen_at(tree, events, at)
    has_top(through(events, at), item)
    prove every top: Id {
      tree.reaches(item, top, at) == reaches(through(events, at), item, top)
    } by {
      same_reach(tree, at, through(events, at), item, top)
    }
  }
}

pub proof fn lives_under(tree: Tree, events: [Event], item: Id, ancestor: Id, at: Moment) {
  require shows(tree, events), is_possible(events)
  claim if tree.reaches(item, ancestor, at) {
    lives(events, item, at) == lives(events, ancestor, at)
  }

  past = through(events, at)
  lifetime_shown(tree, events, item)
  same_reach(tree, at, past, item, ancestor)
  if reaches(past, item, ancestor) { by_way_of(past, item, ancestor, root) }
}
