# pathtime

A Stet package that records the creations, renames, moves and removals in a hierarchy, such as
folders or departments. It tells you what a path meant on a date, where that item lives now, every
path that it has had, and what was under it during a period.

Add it with `stet add DIR local/pathtime`, where DIR is this folder.

```stet
import local/pathtime { History, Period }
import time

fn on(date: Str) -> Moment { (time.Date.parse(date) else panic("not a date")).start_of_day() }

fn main() {
  var history = History.new()
  sales = history.create(on("2019-01-01"), "/Sales")
  emea = history.create(on("2019-01-01"), "/Sales/EMEA")
  history.rename(on("2022-07-01"), "/Sales", "Revenue")

  // A report from 2020 cites /Sales/EMEA. This prints "now at /Revenue/EMEA".
  match history.follow("/Sales/EMEA", on("2020-06-30"), Clock.now())?.whereabouts {
    some(:lives_at(path)) => Console.print("now at {path}")
    some(:removed(removal)) => Console.print("removed from {removal.last_path}")
    some(:not_yet_created) | none => Console.print("not found")
  }

  for span in history.paths(emea) { Console.print("{span.path} from {span.period.from}") }
  Console.print("{history.under(sales, Period.always()).size} item has been under Sales")
}
```

demo/main.stet is a longer example.

## Recording

| Call | What it does |
|-|-|
| `create(at, path)` | Creates an item under an existing parent, and returns its `Id`. |
| `rename(at, path, new_name)` | Changes the last name in the item's path. |
| `move(at, path, new_parent)` | Moves the item, with all that's under it, into another. |
| `remove(at, path)` | Removes the item, and all that's under it. |
| `record(change)` | Does any of those, given as a `Change`. |
| `record_all(changes)` | Records a batch in any order of dates, all or nothing. |

- A change takes effect at its own moment, and its paths are read as they stood just before it.
  Changes with the same moment apply in the order they were recorded, and queries see only the
  outcome. So two items can trade names at one moment, by way of a spare name.
- A change may be backdated, as long as every later change is still possible. Later changes stay
  with the items that they were recorded for.
- A backdated change or batch is refused with `path_reused` if a path that was given for a later
  change would then name a different item, just before that change. That's the parent's path for a
  creation, the item's for a rename or a removal, and both for a move. A path that would name
  nothing is no obstacle, but it still counts if a reuse is backdated afterwards.
- An impossible change fails with a `Refusal`, which says what and why, and changes nothing.
- Paths look like `/Sales/EMEA`. A name is any text that isn't empty and has no slash, and is
  compared exactly. If a name may be like "A/V", pass every name through `percent_encode()`.
- Empty names in a path are ignored. **So removing "/Sales/" removes Sales** and all that's in it,
  as does removing "/Sales/{name}" when `name` is empty.

### Going on after `path_reused`

Say that /Finance/Current/budget was created on day 4, and a late log then renames /Finance/Current
to "2026" and creates a new /Finance/Current, on day 2. Only you can know which folder the budget
was meant for. These steps tell the history, and keep every id.

1. Take the list from `history.events()`.
2. Add an `Event { at, item, effect }` to its end for each late change. `resolve` gives the ids of
   existing items, and each creation takes the next id, which is one more than the creations in the
   list so far.
3. Find the refusal's event in the list, and edit it.
   - If **the new item** was meant, put its id in place of the old one's: in `item` if `item_path`
     was reused, or as the parent in `effect` if `parent_path` was.
   - If **the old item** was meant, set the reused path to `none`. The change then counts as given
     with that item's real path, here /Finance/2026.
4. Pass the list to `History.from_events`, and use the history that it returns. If it refuses
   another event with `path_reused`, go back to step 3 for that one. A refusal for any other reason
   means that the changes can't all have happened to the items that you chose.

tests/recovering.tests follows these steps.

## Asking

| Call | What it returns |
|-|-|
| `resolve(path, at)` | The item that the path named then, if any. |
| `follow(path, cited, now)` | That item, and its path at `now`, or when and where it was removed. |
| `path_at(item, at)` | The item's path then, if it existed. |
| `paths(item)` | Every path that it has had, oldest first, each with its period. |
| `lifetime(item)` | The period from its creation to its removal. |
| `under(ancestor, period)` | Each item that was under it, at any depth, and when. Pass `root` for everything. |

A `Period` includes its `from` and not its `until`, which is none if it has no end. Make one with
`Period.between(from, until)`, which is none unless `from` comes first, or with `Period { from }`,
`Period.instant(at)` or `Period.always()`.

## Saving

`json.encode(history)` and `bytes.encode(history)` write one event for each change. Reading them
back checks every event and keeps the ids. To keep them elsewhere, use `history.events()` and
`History.from_events(events)`. Keep their order too, since it decides between events with the same
moment.

An event holds the paths that its change was given, as `item_path` and `parent_path`, so keep those
too. One that has none, because you built it or an earlier release saved it, counts as given with
the paths that its items have just before it. An earlier release can't read the bytes that this one
writes. It reads the JSON, but drops the paths.

## Cost

Recording the latest change takes a few lookups for each level of the path, however many descendants
the item has. So do `resolve`, `follow`, `path_at` and `lifetime`, however many paths it has had. A
backdated change also replays all the later ones, so give many that are out of order to
`record_all`, which replays them once. `under` looks at every name that was ever used in each folder
that it searches, however short the period.

In one run with a million files, recording them all, following them all and searching them all each
took about two seconds. Depth has no limit, but it adds up, since each event holds a whole path. A
chain of 10,000 nested items with one-letter names took six seconds to read back, and 100 MB as
JSON.

## What's proved

An item "has a path" at a moment if its name and its ancestors' names at that moment spell it out.
All of this holds for every history, including one that has had backdated changes or refusals, or
was read back.

**Recording**
- At every moment, each item has the name and the parent that the events up to then give it.
- A change or a batch is accepted exactly if its paths name items, it and every later event are
  still possible, and no later event's path would name a different item. Each change then adds
  exactly one event, in date order, with the paths that it was given. The old events stay.
- No path that was given for a change ever names a different item, just before that change.
- At the moment of a single accepted change, a created item has its path. A renamed or moved one has
  its new path, and all that's under it follows. A removed one, and all that's under it, has none.
  Every other item keeps its path.
- An accepted change alters no item's path at any moment before its date.
- A refusal leaves the same events, the same paths at every moment, and the same next id.
- A reused name never joins two items' histories: each creation gets an id that no item has had.
- `from_events` accepts exactly the lists that could have happened, whose ids run from 1, and in
  which no event's path names a different item. It keeps the events, and fills in each missing path
  with one that names its item. Given a history's `events`, it returns one with the same events,
  paths and next id.

**Asking**
- At any moment, a path names at most one item, and `resolve` returns that item. `path_at` returns
  the item's path if it has one, and that path resolves back to the same item.
- An item has a path from its creation until it, or something above it, is removed, and at no other
  time. `lifetime` returns exactly that period.
- The periods from `paths` cover that lifetime in order, with no gap and no overlap. Each path is
  right at every moment of its period, including changes to ancestors.
- `follow` stays with the item that had the path on the cited date, whoever has taken it since. It
  gives the item's current path if it has one. Otherwise it rightly says that the item hasn't been
  created yet, or gives the date of its removal and its last path.
- `under` reports an item for a moment exactly if that's in the period, the ancestor existed then,
  and the item was below it. Items come once each, by id, with periods that are in order and don't
  touch.

**Where the proofs stop**
- They cover calls that return or refuse. That no call panics or runs forever is only tested. A few
  internal checks still run, and would panic at a bug.
- meaning.stet and recording.stet define what an event and a change mean, and which are possible.
  That those definitions are the right ones is only tested.
- Also only tested: that changes with moments of their own, if they're accepted both in date order
  and in another, give the items the same paths in both; which reason and subject a refusal gives,
  and its message; writing events as JSON or bytes and reading them; that a history is `==` to its
  old self after a refusal or after being read back; that a program that imports the package can be
  released; and that lookups and searches don't slow down faster than the history and the answer
  grow. The other costs are only measured.

The main tests compare random histories with a plain model that keeps each whole path as text. They
use backdated changes and batches, dates from a microsecond to centuries apart, names that differ
only in spaces, case or accents, and damaged lists of events. Others record one random log in many
orders, with saves in between.
