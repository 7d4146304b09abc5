# Notes

## Rules that must always hold
1. At any moment, a path names at most one item.
2. An id never passes to another item, so a reused name never joins two items' histories. Each
   creation that stands keeps its id, and a retired one is never given out again, even after saving.
3. An item's reported paths cover its lifetime without gaps or overlaps, including the changes that
   came from renaming or moving its ancestors.
4. A search under an ancestor finds everything that was there during the period, and nothing else.
   Its time doesn't grow with the contents of folders that were never under the ancestor then.
5. Following a path over a period finds each item that had it at any moment of the period, however
   briefly, and no other. The items come apart, in the order that they first had it in that period.
   Over a single instant, it gives the same item and whereabouts as following it from that moment.
6. A blank path names no item in a question, and no change that's given one is accepted. In a saved
   event it's still the root's, so the event reads and keeps its blank path if it means the root,
   and is refused with `path_reused` if it means another item.
7. A change is stored once, however many descendants it affects.
8. A change never alters what a path meant before the change's date, and a correction changes no
   path before the earliest moment that it touches.
9. A refused change or correction leaves the history as it was.
10. No path that was given for a change ever comes to name a different item than the one that it
    named when the change was recorded, read just before that change. Only a correction that's told
    to go by paths or to keep items settles such a path, and it then lists the change.
11. A correction withdraws nothing unasked, and only going by paths gives a recorded change to
    another item.
12. Take changes, each with its own moment, that are all accepted in date order. If they're all
    accepted in some other order, singly or in batches, the items have the same paths at every
    moment, though their ids may differ.
13. If a new history would accept the changes that stand after a correction, in their order and with
    their paths as given, the correction is accepted when it goes by paths. Both then have the same
    paths at every moment, though ids may differ.
14. A saved history or list of events that reads goes on reading in later releases, with the same
    ids and answers.

## Other rules
- The root has always existed, and can't be renamed, moved or removed.
- "." and ".." are ordinary names.
- A change may be dated in the future, which is why the caller says when "now" is.
- A rename to the same name, or a move to the same parent, is accepted and stored.
- An item that's created and removed at the same moment has an id, but no paths and no lifetime.
- An item that a backdated change puts in a folder is removed with that folder, if that's removed
  later. One that a backdated change takes out of it survives.
- Ids count up from 1 as creations are recorded, and by date within a batch or a correction. An id
  that's retired, or that the history hasn't given out, has no paths, and nothing is under it.
- An ancestor is an item, and not a path. A search follows it through its own renames and moves, and
  never strays into another item that later took its name. An item isn't under itself.
- A refusal names the first change or event, in date order, that's impossible. If several things are
  wrong with it, the refusal gives one of them. A reused path comes before any other reason but
  `bad_id`. But `no_such_change` comes before all else, for the first step that names no change.
- Moving a blank path is refused with `no_such_item`, whatever is wrong with the new parent.
- A replacement's item is that of its new change.
- The two paths of a move are settled one by one, so keeping items rewrites only the one that's
  reused. The move is listed once.
- The mark of a retired id isn't a change, so no step can name it. `from_events` checks the marks
  first, wherever they are in the list, and reads only their ids.
- An event keeps its change's paths without the spare slashes. If a list of events is edited by hand
  so that one of those paths names another item, it's refused with `path_reused`.
