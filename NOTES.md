# Notes

## Open questions
SPEC.md is silent on these. Each has the answer that the package gives today.

- **If a backdated change shows that a path was reused, which item did a later change mean?** The
  one that had the path when that change was recorded. Record "create /a" on day 1 and "remove /a"
  on day 4, and then backdate "rename /a to b" to day 2 and "create /a" to day 3. It's /b that goes
  on day 4, with no refusal. The same four changes in date order, or in one batch, remove the new
  /a. If changes come from logs that arrive out of order, that gives one item another's change,
  against the spirit of rule 2. The alternatives are to refuse the backdated change, or to read the
  later paths again. Both need each event to keep its path, which changes what's saved.
- **May changes arrive out of date order?** Yes. A backdated change is accepted if it's valid on its
  date and every later change still is. Later changes stay with the items that they were recorded
  for, even if those items' paths now read differently.
- **What happens to the contents of a removed item?** They're removed with it, at the same moment.
  Nothing that was removed comes back.
- **Is "a given ancestor" an item or a path?** An item, so the search follows it through its own
  renames and moves, and never strays into another item that later took its name.
- **When is "now"?** The caller says, since changes may be dated in the future.
- **Should an empty name in a path be refused?** It's ignored, like any spare slash. So if `name` is
  empty, removing "/Sales/{name}" removes Sales and all that's in it.
- **Should depth be limited?** It isn't. Each event costs time for each level above its item, so a
  saved history that's one long chain takes quadratic time to read or search. That matters only if
  histories come from someone who isn't trusted.

## Rules that must always hold
1. At any moment, a path names at most one item.
2. A reused name never joins two items' histories.
3. An item's reported paths cover its lifetime without gaps or overlaps, including the changes that
   came from renaming or moving its ancestors.
4. A search under an ancestor finds everything that was there during the period, and nothing else.
5. A change is stored once, however many descendants it affects.
6. A change never alters what a path meant before the change's date.
7. A refused change leaves the history as it was.

## Other rules
- Leading, trailing and doubled slashes in a path are ignored. "." and ".." are ordinary names.
- The root, "/", has always existed, and can't be renamed, moved or removed.
- An item isn't under itself.
- A rename to the same name, or a move to the same parent, is accepted and stored.
- An item that's created and removed at the same moment has an id, but no paths and no lifetime.
- An item that a backdated change puts in a folder is removed with that folder, if that's removed
  later. One that a backdated change takes out of it survives.
- Ids count up from 1 as creations are recorded, and by date within a batch. An id that the history
  hasn't given out has no paths, and nothing is under it.
- A refusal names the first change or event, in date order, that's impossible. If several things are
  wrong with it, the refusal gives one of them.
- A recorded change can't be withdrawn. To correct a rename, a move or a removal, edit the list from
  `events` and pass it to `from_events`.
