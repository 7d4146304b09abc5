part of tree

pub proof fn paths_agree(a: Tree, b: Tree, item: Id, names: [Text], at: Moment) {
  about a.agrees_with(b, at), a.has_path(item, names, at)

  require a.agrees_with(b, at)

  claim a.has_path(item, names, at) == b.has_path(item, names, at)
}

pub proof fn reaches_by(tree: Tree, levels: Levels, item: Id, ancestor: Id, at: Moment) {
  require tree.reaches_in(levels.count, item, ancestor, at)
  claim tree.reaches(item, ancestor, at)

  unfold tree.reaches(item, ancestor, at)
}

// Takes one step toward the ancestor.
pub proof fn climb(tree: Tree, item: Id, ancestor: Id, at: Moment) {
  claim tree.reaches(item, ancestor, at)
    == (item == ancestor
      or (tree.place(item, at) is some(place) and tree.reaches(place.parent, ancestor, at)))

  unfold tree.reaches(item, ancestor, at)
  if item == ancestor {
    reaches_by(tree, Levels { count: 0 }, item, ancestor, at)
  } else if tree.place(item, at) is some(place) {
    unfold tree.reaches(place.parent, ancestor, at)
    prove every levels: Levels {
      if tree.reaches_in(levels.count, item, ancestor, at) {
        tree.reaches(place.parent, ancestor, at)
      }
    } by {
      reaches_by(tree, Levels { count: levels.count - 1 }, place.parent, ancestor, at)
    }

    prove every levels: Levels {
      if tree.reaches_in(levels.count, place.parent, ancestor, at) {
        tree.reaches(item, ancestor, at)
      }
    } by {
      reaches_by(tree, Levels { count: max(levels.count, 0) + 1 }, item, ancestor, at)
    }
  }
}
