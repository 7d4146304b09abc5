// Lemmas about paths and ancestors in a tree, and about two trees that differ in one item.

part of tree

pub proof fn paths_agree(a: Tree, b: Tree, item: Id, names: [Text], at: Moment) {
  about a.agrees_with(b, at), a.has_path(item, names, at)

  require a.agrees_with(b, at)

  claim a.has_path(item, names, at) == b.has_path(item, names, at)
}

pub proof fn reaches_by(tree: Tree, levels: Levels, item: Id, ancestor: Id, at: Moment) {
  require tree.reaches_in(levels.count, item, ancestor, at)
  claim tree.reaches(item, ancestor, at)
}

// Takes one step toward the ancestor.
pub proof fn climb(tree: Tree, item: Id, ancestor: Id, at: Moment) {
  claim tree.reaches(item, ancestor, at)
    == (item == ancestor
      or (tree.place(item, at) is some(place) and tree.reaches(place.parent, ancestor, at)))

  unfold tree.reaches(item, ancestor, at)
  if item == ancestor {
    reaches_by(tree, Levels { count: 0 }, item, ancestor, at)
  } else if tree.place(item, at) is some(place) {
    unfold tree.reaches(place.parent, ancestor, at)
    prove every levels: Levels {
      if tree.reaches_in(levels.count, item, ancestor, at) {
        tree.reaches(place.parent, ancestor, at)
      }
    } by {
      reaches_by(tree, Levels { count: levels.count - 1 }, place.parent, ancestor, at)
    }

    prove every levels: Levels {
      if tree.reaches_in(levels.count, place.parent, ancestor, at) {
        tree.reaches(item, ancestor, at)
      }
    } by {
      reaches_by(tree, Levels { count: max(levels.count, 0) + 1 }, item, ancestor, at)
    }
  }
}

// Whether only `moved` has a different place in the two trees, at that moment.
pub spec fn differ_in(a: Tree, b: Tree, moved: Id, at: Moment) -> Bool {
  every item: Id { item == moved or a.place(item, at) == b.place(item, at) }
}

pub proof fn one_path(tree: Tree, item: Id, a: [Text], b: [Text], at: Moment) {
  require tree.has_path(item, a, at), tree.has_path(item, b, at)
  claim a == b
  decreases a.size

  if a.size > 0 and b.size > 0 and tree.place(item, at) is some(place) {
    one_path(tree, place.parent, a[..a.size - 1], b[..b.size - 1], at)
  }
}

pub proof fn one_item(tree: Tree, a: Id, b: Id, names: [Text], at: Moment) {
  require tree.has_path(a, names, at), tree.has_path(b, names, at)
  claim a == b
  decreases names.size

  if names.size > 0 and tree.place(a, at) is some(of_a) and tree.place(b, at) is some(of_b) {
    one_item(tree, of_a.parent, of_b.parent, names[..names.size - 1], at)
  }
}

// An item's ancestors are the items whose paths its own starts with.
pub proof fn prefix_reaches(
  tree: Tree,
  item: Id,
  names: [Text],
  top: Id,
  from: [Text],
  at: Moment,
) {
  require tree.has_path(item, names, at), tree.has_path(top, from, at)
  claim tree.reaches(item, top, at) == from.is_prefix_of(names)
  decreases names.size

  climb(tree, item, top, at)
  if item == top { one_path(tree, item, names, from, at) }
  if names == from { one_item(tree, item, top, names, at) }
  if names.size > 0 and tree.place(item, at) is some(place) {
    prefix_reaches(tree, place.parent, names[..names.size - 1], top, from, at)
  }
}

// An item with a path has no ancestor that's out of the tree.
pub proof fn ancestors_are_placed(tree: Tree, item: Id, names: [Text], top: Id, at: Moment) {
  require tree.has_path(item, names, at), top != root, tree.place(top, at) is none
  claim not tree.reaches(item, top, at)
  decreases names.size

  if names.size > 0 and tree.place(item, at) is some(place) {
    ancestors_are_placed(tree, place.parent, names[..names.size - 1], top, at)
  }
}

pub proof fn stays_behind(
  before: Tree,
  after: Tree,
  moved: Id,
  item: Id,
  names: [Text],
  at: Moment,
) {
  require differ_in(before, after, moved, at), not before.reaches(item, moved, at)
  claim after.has_path(item, names, at) == before.has_path(item, names, at)
  decreases names.size

  climb(before, item, moved, at)
  if names.size > 0 and before.place(item, at) is some(place) {
    stays_behind(before, after, moved, place.parent, names[..names.size - 1], at)
  }
}

pub proof fn goes_along(
  before: Tree,
  after: Tree,
  moved: Id,
  from: [Text],
  to: [Text],
  item: Id,
  names: [Text],
  at: Moment,
) {
  require differ_in(before, after, moved, at),
    before.has_path(moved, from, at),
    after.has_path(moved, to, at)
  require before.has_path(item, names, at), from.is_prefix_of(names)
  claim after.has_path(item, to + names[from.size..], at)
  decreases names.size

  if names.size == from.size {
    one_item(before, item, moved, from, at)
  } else if before.place(item, at) is some(place) {
    if item == moved { one_path(before, item, names, from, at) }
    above = names[..names.size - 1]
    goes_along(before, after, moved, from, to, place.parent, above, at)
  }
}

pub proof fn goes_with_it(
  before: Tree,
  after: Tree,
  removed: Id,
  item: Id,
  names: [Text],
  at: Moment,
) {
  require differ_in(before, after, removed, at), removed != root, after.place(removed, at) is none
  require before.reaches(item, removed, at)
  claim not after.has_path(item, names, at)
  decreases names.size

  if names.size > 0 and before.place(item, at) is some(place) and item != removed {
    goes_with_it(before, after, removed, place.parent, names[..names.size - 1], at)
  }
}

proof fn climb_always(tree: Tree, item: Id, ancestor: Id) {
  claim every at: Moment {
    tree.reaches(item, ancestor, at)
      == (item == ancestor
        or (tree.place(item, at) is some(place) and tree.reaches(place.parent, ancestor, at)))
  } by {
    climb(tree, item, ancestor, at)
  }
}

// If there are no cycles, an item's parent isn't under it.
pub proof fn not_inside_itself(tree: Tree, item: Id, parent: Id, at: Moment) {
  require tree.has_no_cycles(), tree.parent(item, at) == parent
  claim not tree.reaches(parent, item, at)

  prove every top: Id, levels: Levels {
    if tree.reaches_in(levels.count, item, top, at) and tree.place(top, at) is none {
      not tree.reaches(parent, item, at)
    }
  } by {
    not_inside_itself_in(tree, levels.count, item, parent, top, at)
  }
}

pub proof fn has_top(tree: Tree, item: Id, at: Moment) {
  require tree.has_no_cycles()
  claim any top: Id, levels: Levels {
    tree.reaches_in(levels.count, item, top, at) and tree.place(top, at) is none
  }
}

proof fn not_inside_itself_in(tree: Tree, levels: Int, item: Id, parent: Id, top: Id, at: Moment) {
  require tree.reaches_in(levels, item, top, at),
    tree.place(top, at) is none,
    tree.parent(item, at) == parent
  claim not tree.reaches(parent, item, at)
  decreases max(levels, 0)

  if tree.reaches(parent, item, at) {
    is_no_deeper(tree, levels - 1, parent, item, top, at)
    not_inside_itself_in(tree, levels - 1, item, parent, top, at)
  }
}

proof fn is_no_deeper(tree: Tree, levels: Int, item: Id, ancestor: Id, top: Id, at: Moment) {
  require tree.reaches_in(levels, item, top, at),
    tree.place(top, at) is none,
    tree.reaches(item, ancestor, at)
  claim tree.reaches_in(levels, ancestor, top, at)
  decreases max(levels, 0)

  if item != ancestor and tree.parent(item, at) is some(parent) {
    is_no_deeper(tree, levels - 1, parent, ancestor, top, at)
    one_more_level(tree, levels - 1, ancestor, top, at)
  }
}

proof fn one_more_level(tree: Tree, levels: Int, item: Id, top: Id, at: Moment) {
  require tree.reaches_in(levels, item, top, at)
  claim tree.reaches_in(levels + 1, item, top, at)
  decreases max(levels, 0)

  if item != top and tree.parent(item, at) is some(parent) {
    one_more_level(tree, levels - 1, parent, top, at)
  }
}
