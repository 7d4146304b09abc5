# pathtime

A Stet package that records the creations, renames, moves and removals in a hierarchy, such as
folders or departments. It tells you what a path meant on a date, where that item lives now, every
path that it has had, and what was under it during a period.

Add it with `stet add DIR local/pathtime`, where DIR is this folder.

```stet
import local/pathtime { History, Period }
import time

fn on(date: Str) -> Moment { (time.Date.parse(date) else panic("not a date")).start_of_day() }

fn main() {
  var history = History.new()
  sales = history.create(on("2019-01-01"), "/Sales")
  emea = history.create(on("2019-01-01"), "/Sales/EMEA")
  history.rename(on("2022-07-01"), "/Sales", "Revenue")

  // A report from 2020 cites /Sales/EMEA. This prints "now at /Revenue/EMEA".
  match history.follow("/Sales/EMEA", on("2020-06-30"), Clock.now())?.whereabouts {
    some(:lives_at(path)) => Console.print("now at {path}")
    some(:removed(removal)) => Console.print("removed from {removal.last_path}")
    some(:not_yet_created) | none => Console.print("not found")
  }

  for span in history.paths(emea) { Console.print("{span.path} from {span.period.from}") }
  Console.print("{history.under(sales, Period.always()).size} item has been under Sales")
}
```

demo/main.stet is a longer example.

## Recording

| Call | What it does |
|-|-|
| `create(at, path)` | Creates an item under an existing parent, and returns its `Id`. |
| `rename(at, path, new_name)` | Changes the last name in the item's path. |
| `move(at, path, new_parent)` | Moves the item, with all that's under it, into another. |
| `remove(at, path)` | Removes the item, and all that's under it. |
| `record(change)` | Does any of those, given as a `Change`. |
| `record_all(changes)` | Records a batch in any order of dates, all or nothing. |

- A change takes effect at its own moment, and its paths are read as they stood just before it.
  Changes with the same moment apply in the order they were recorded, and queries see only the
  outcome. So two items can trade names at one moment, by way of a spare name.
- A change may be backdated, as long as every later change is still possible. Later changes
  stay with the items that they were recorded for, even if their paths now name other items. So if
  your changes come from logs, record them in date order or in one batch.
- An impossible change fails with a `Refusal`, which says what and why, and changes nothing.
- Paths look like `/Sales/EMEA`. A name is any text that isn't empty and has no slash, and is
  compared exactly. If a name may be like "A/V", pass every name through `percent_encode()`.

## Asking

| Call | What it returns |
|-|-|
| `resolve(path, at)` | The item that the path named then, if any. |
| `follow(path, cited, now)` | That item, and its path at `now`, or when and where it was removed. |
| `path_at(item, at)` | The item's path then, if it existed. |
| `paths(item)` | Every path that it has had, oldest first, each with its period. |
| `lifetime(item)` | The period from its creation to its removal. |
| `under(ancestor, period)` | Each item that was under it, at any depth, and when. Pass `root` for everything. |

A `Period` includes its `from` and not its `until`, which is none if it has no end. Make one with
`Period.between(from, until)`, which is none unless `from` comes first, or with `Period { from }`,
`Period.instant(at)` or `Period.always()`.

## Saving

`json.encode(history)` and `bytes.encode(history)` write one event for each change. Reading them back
checks every event and keeps the ids. To keep them elsewhere, use `history.events()` and
`History.from_events(events)`. Keep their order too, since it decides between events with the same
moment.

## Cost

Recording the latest change takes a few lookups for each level of the path, however many descendants
the item has. So do `resolve`, `follow`, `path_at` and `lifetime`, however many paths it has had. A
backdated change also replays all the later ones, so give many that are out of order to
`record_all`, which replays them once. `under` looks at every name that was ever used in each folder
that it searches, however short the period.

In one run with a million files, recording them all, following them all and searching them all each
took about two seconds. Depth adds up: reading back a chain of 10,000 nested items took as long.

## What's proved

An item "has a path" at a moment if its name and its ancestors' names at that moment spell it out.
All of this holds for every history, including one that has had backdated changes or refusals, or
was read back.

**Recording**
- At every moment, each item has the name and the parent that the events up to then give it.
- A change or a batch is accepted exactly if its paths name items, and it and every later event are
  still possible. Each change then adds exactly one event, in date order, and the old events stay.
- At the moment of a single accepted change, a created item has its path. A renamed or moved one has
  its new path, and all that's under it follows. A removed one, and all that's under it, has none.
  Every other item keeps its path.
- An accepted change alters no item's path at any moment before its date.
- A refusal leaves the same events, the same paths at every moment, and the same next id.
- A reused name never joins two items' histories: each creation gets an id that no item has had.
  That doesn't say which item you meant by a change, if you then backdate a reuse of its path (see
  Recording, above).
- `from_events` accepts exactly the lists that could have happened and whose ids run from 1. Given a
  history's `events`, it returns one with the same events, paths and next id.

**Asking**
- At any moment, a path names at most one item, and `resolve` returns that item. `path_at` returns
  the item's path if it has one, and that path resolves back to the same item.
- An item has a path from its creation until it, or something above it, is removed, and at no other
  time. `lifetime` returns exactly that period.
- The periods from `paths` cover that lifetime in order, with no gap and no overlap. Each path is
  right at every moment of its period, including changes to ancestors.
- `follow` stays with the item that had the path on the cited date, whoever has taken it since. It
  gives the item's current path if it has one. Otherwise it rightly says that the item hasn't been
  created yet, or gives the date of its removal and its last path.
- `under` reports an item for a moment exactly if that's in the period, the ancestor existed then,
  and the item was below it. Items come once each, by id, with periods that are in order and don't
  touch.

**Where the proofs stop**
- They cover calls that return or refuse. That no call panics or runs forever is only tested. A few
  internal checks still run, and would panic at a bug.
- meaning.stet and recording.stet define what an event and a change mean, and which are possible.
  That those definitions are the right ones is only tested.
- Also only tested: which reason and subject a refusal gives, and its message; writing events as JSON
  or bytes and reading them; that a history is `==` to its old self after a refusal or after being
  read back; that a program that imports the package can be released; and that lookups and
  searches don't slow down faster than the history and the answer grow. The other costs are only
  measured.

The main tests compare random histories with a plain model that keeps each whole path as text. They
use backdated changes and batches, dates from a microsecond to centuries apart, names that differ
only in spaces, case or accents, and damaged lists of events.
