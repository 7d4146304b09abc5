// What can happen to an item, and when that's allowed.
//
// Careful: all but `check` and `undo` is used to read a history back. Editing that code can stop
// the build of every program that saves one, so read the top of restoring.stet first.

import bytes { Bytes }
import json { Json }
import ./meaning
import ./path_text
import ./tree { Id, Place, Tree, root }

// A change as it's stored. It refers to items by id, so its effect doesn't depend on their paths.
//
// It also keeps the paths that were given for those items: `item_path` unless it's a creation, and
// `parent_path` for a creation or a move. `from_events` fills in any that are left out.
pub data Event {
  at: Moment,
  item: Id,
  effect: Effect,
  item_path: Text? = none,
  parent_path: Text? = none,
}

pub Event is Json, Bytes { is_saved = true }

// `retired` isn't a change. It marks an id whose creation was withdrawn, in a list of events.
pub type Effect = created(Place) | renamed(Text) | moved(Id) | removed | retired

// Returns the item that a creation or a move puts its item in.
pub fn new_parent(event: Event) -> Id? {
  match event.effect {
    :created(place) => place.parent
    :moved(parent) => parent
    :renamed(_) | :removed | :retired => none
  }
}

pub table Reason | message: Str {
  no_such_item   | "the item doesn't exist at that time"
  no_such_parent | "the parent doesn't exist at that time"
  name_taken     | "another item has that path at that time"
  bad_name       | "a name can't be empty or contain a slash"
  inside_itself  | "an item can't be moved inside itself"
  is_root        | "the root can't be changed"
  bad_id         | "the ids of created items have to run from 1, with none skipped or repeated"
  path_reused    | "a path that was given for that change would name another item"
  no_such_change | "the history has no such change, or an earlier step has named it"
}

// An event that has been applied, and the place that its item had just before. It has nothing to do
// with a correction's `Step`, but has to keep its name, since reading a history back uses it.
pub data Step { event: Event, before: Place? }

// Applies an event to a tree that has no later ones. `past` is the events that made the tree.
pub fn apply(edit tree: Tree, event: Event, past: ProofOnly<List<Event>>) -> Step fails Reason {
  proved require every at: Moment {
    if at >= event.at { meaning.matches(tree, at, past) }
  }

  claim succeeds == meaning.allows(past, event)
  claim if succeeds { result.event == event } else { identical(tree, old tree) }

  // It changes the place of one item, and only from its own date.
  claim every item: Id, at: Moment {
    if item != event.item or at < event.at { tree.place(item, at) == (old tree).place(item, at) }
  }

  claim if succeeds {
    result.before == meaning.place(past, event.item)
      and meaning.differ_by(old tree, tree, event, meaning.changed(result.before, event.effect))
  }

  prove every item: Id, ancestor: Id {
    tree.reaches(item, ancestor, event.at) == meaning.reaches(past, item, ancestor)
  } by {
    meaning.same_reach(tree, event.at, past, item, ancestor)
  }

  if event.item == root { fail :is_root }
  target = place_after(tree, event)
  if target is some(place) { check_place(tree, event.item, place, event.at) }
  step = Step { event, before: tree.place(event.item, event.at) }

  // allow(slow-guard): the loops in its checks are binary searches.
  tree.put(event.item, event.at, target)
  step
}

// Fails as `apply` would after `past`, but changes nothing, so the tree may have later events.
//
// It repeats the start of `apply`, which can't be changed to call it: see the top of this file.
// Edit the two together. Their claims prove that they accept the same events.
pub fn check(tree: Tree, event: Event, past: ProofOnly<List<Event>>) fails Reason {
  proved require meaning.matches(tree, event.at, past)

  claim succeeds == meaning.allows(past, event)

  prove every item: Id, ancestor: Id {
    tree.reaches(item, ancestor, event.at) == meaning.reaches(past, item, ancestor)
  } by {
    meaning.same_reach(tree, event.at, past, item, ancestor)
  }

  if event.item == root { fail :is_root }
  if place_after(tree, event) is some(place) { check_place(tree, event.item, place, event.at) }
}

// Takes back the last step that was applied.
pub fn undo(edit tree: Tree, step: Step) {
  proved require tree.can_put(step.event.item, step.event.at, step.before)

  claim every at: Moment { at >= step.event.at or tree.agrees_with(old tree, at) }
  claim meaning.differ_by(old tree, tree, step.event, step.before)

  // allow(slow-guard): the loops in its checks are binary searches.
  tree.put(step.event.item, step.event.at, step.before)
}

fn place_after(tree: Tree, event: Event) -> Place? fails Reason {
  match event.effect {
    :created(place) => place
    :renamed(name) => Place { ..place_before(tree, event), name }
    :moved(parent) => Place { ..place_before(tree, event), parent }
    :removed => {
      _ = place_before(tree, event)
      none
    }
    :retired => fail :no_such_item
  }
}

fn place_before(tree: Tree, event: Event) -> Place fails Reason {
  if not tree.is_within(event.item, root, event.at) { fail :no_such_item }
  tree.place(event.item, event.at) else panic("an item below the root has a place")
}

fn check_place(tree: Tree, item: Id, place: Place, at: Moment) fails Reason {
  if not path_text.is_name(place.name) { fail :bad_name }
  if not tree.is_within(place.parent, root, at) { fail :no_such_parent }
  if tree.is_within(place.parent, item, at) { fail :inside_itself }
  if tree.child(place.parent, place.name, at) is some(holder) and holder != item {
    fail :name_taken
  }
}
