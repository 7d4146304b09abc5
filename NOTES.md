# Notes

## Open questions
- Should a blank path in a saved event name nothing too? The ticket speaks of questions, changes,
  batches and corrections, and keeps every other refusal. So in an event that's read back, it's
  still the root's. Such an event reads if it means the root, and keeps its blank path. If it means
  another item, it's refused with `path_reused`.

## Rules that must always hold
1. At any moment, a path names at most one item.
2. A reused name never joins two items' histories.
3. An item's reported paths cover its lifetime without gaps or overlaps, including the changes that
   came from renaming or moving its ancestors.
4. A search under an ancestor finds everything that was there during the period, and nothing else.
5. A change is stored once, however many descendants it affects.
6. A change never alters what a path meant before the change's date, and a correction changes no
   path before the earliest moment that it touches.
7. A refused change or correction leaves the history as it was.
8. No path that was given for a change ever comes to name a different item than the one that it
   named when the change was recorded, read just before that change. Only a correction that's told
   to go by paths or to keep items settles such a path, and it then lists the change.
9. Take changes, each with its own moment, that are all accepted in date order. If they're all
   accepted in some other order, singly or in batches, the items have the same paths at every
   moment, though their ids may differ.
10. An id never passes to another item. Each creation that stands keeps its id, and a retired one is
    never given out again, even after saving.
11. If a new history would accept the changes that stand after a correction, in their order and with
    their paths as given, the correction is accepted when it goes by paths. Both then have the same
    paths at every moment, though ids may differ.
12. A correction withdraws nothing unasked, and only going by paths gives a recorded change to
    another item.
13. Following a path over a period finds it if it was in use at any moment of the period, however
    briefly, and never otherwise.
14. Over a period of a single instant, that gives the same item and whereabouts as following the
    path from that moment.
15. The time of a search doesn't grow with the contents of folders that were never under the
    ancestor in the period.
16. A blank path never names an item, and no change that's given one is accepted.
17. A path that was reused in a period gives every item that had it, each apart, in the order that
    they first had it.
18. A saved history or list of events that reads goes on reading in later releases, with the same
    ids and answers.

## Other rules
- Changes may arrive out of date order.
- An item's contents are removed with it, at the same moment. Nothing that was removed comes back,
  unless the removal is withdrawn.
- An ancestor is an item, and not a path. A search follows it through its own renames and moves, and
  never strays into another item that later took its name.
- The caller says when "now" is, since changes may be dated in the future.
- The order of the items that had a path goes by the period that was asked about, and not by any
  earlier use. Only one item's stretches are joined when they touch.
- A path that's held only between two changes of one moment was never in use.
- Depth has no limit.
- Empty names in a path are ignored, since listings often end a folder with a slash. An event keeps
  its change's paths without the spare slashes. "." and ".." are ordinary names.
- Moving a blank path is refused with `no_such_item`, whatever is wrong with the new parent.
- The root, "/", has always existed, and can't be renamed, moved or removed.
- An item isn't under itself.
- A rename to the same name, or a move to the same parent, is accepted and stored.
- An item that's created and removed at the same moment has an id, but no paths and no lifetime.
- An item that a backdated change puts in a folder is removed with that folder, if that's removed
  later. One that a backdated change takes out of it survives.
- Ids count up from 1 as creations are recorded, and by date within a batch or a correction. An id
  that's retired, or that the history hasn't given out, has no paths, and nothing is under it.
- A refusal names the first change or event, in date order, that's impossible. If several things are
  wrong with it, the refusal gives one of them. A reused path comes before any other reason but
  `bad_id`. But `no_such_change` comes before all else, for the first step that names no change.
- A replacement's item is that of its new change. Replacing a creation with another kind of change
  retires its id, and a creation that replaces another kind gets a new id.
- The two paths of a move are settled one by one, so keeping items rewrites only the one that's
  reused. The move is listed once.
- The mark of a retired id isn't a change, so no step can name it. `from_events` checks the marks
  first, wherever they are in the list, and reads only their ids.
- A list from `events` that's edited by hand keeps its paths, so an edit that makes one of those
  name another item is refused with `path_reused`.
