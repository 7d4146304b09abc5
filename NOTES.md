# Notes

## Open questions
None.

## Rules that must always hold
1. At any moment, a path names at most one item.
2. A reused name never joins two items' histories.
3. An item's reported paths cover its lifetime without gaps or overlaps, including the changes that
   came from renaming or moving its ancestors.
4. A search under an ancestor finds everything that was there during the period, and nothing else.
5. A change is stored once, however many descendants it affects.
6. A change never alters what a path meant before the change's date.
7. A refused change leaves the history as it was.
8. No path that was given for a change ever comes to name a different item than the one that it
   named when the change was recorded, read just before that change.
9. Take changes, each with its own moment, that are all accepted in date order. If they're all
   accepted in some other order, singly or in batches, the items have the same paths at every
   moment, though their ids may differ.

## Other rules
- Changes may arrive out of date order.
- An item's contents are removed with it, at the same moment. Nothing that was removed comes back.
- An ancestor is an item, and not a path. A search follows it through its own renames and moves, and
  never strays into another item that later took its name.
- The caller says when "now" is, since changes may be dated in the future.
- Depth has no limit.
- Empty names in a path are ignored, since listings often end a folder with a slash. An event keeps
  its change's paths without the spare slashes. "." and ".." are ordinary names.
- The root, "/", has always existed, and can't be renamed, moved or removed.
- An item isn't under itself.
- A rename to the same name, or a move to the same parent, is accepted and stored.
- An item that's created and removed at the same moment has an id, but no paths and no lifetime.
- An item that a backdated change puts in a folder is removed with that folder, if that's removed
  later. One that a backdated change takes out of it survives.
- Ids count up from 1 as creations are recorded, and by date within a batch. An id that the history
  hasn't given out has no paths, and nothing is under it.
- A refusal names the first change or event, in date order, that's impossible. If several things are
  wrong with it, the refusal gives one of them. A reused path comes before any other reason but
  `bad_id`.
- A recorded change can't be withdrawn. To correct a rename, a move or a removal, edit the list from
  `events` and pass it to `from_events`. The events keep their paths, so an edit that makes one of
  those name another item is refused with `path_reused`.
