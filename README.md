# pathtime

An old report cites a folder or a department by a path that no longer exists. This Stet package
finds out what became of it.

You give it the dated creations, renames, moves and removals in a hierarchy, and it keeps them in a
`History`. Each folder, file or department there is an *item*, which keeps its id whatever happens
to its path. The history can then tell you what a path meant on a date, where that item lives now,
every path that it has had, and what was under it during a period.

The answers to those questions are proved to be right for the changes that were recorded. Speed, the
saved formats and parts of correcting a history are only tested. See [What's proved](#whats-proved).

## A first program

In an empty folder, make a project and add the package to it. In place of DIR, write the path of the
folder that holds this README.

```sh
stet new . tool empty
stet add DIR local/pathtime
```

Replace all of src/main.stet with this program. It records a department whose parent is renamed, and
then follows its old path.

```stet
import local/pathtime { History, Period }
import time

fn on(date: Str) -> Moment { (time.Date.parse(date) else panic("not a date")).start_of_day() }

fn main() {
  var history = History.new()
  sales = history.create(on("2019-01-01"), "/Sales")
  emea = history.create(on("2019-01-01"), "/Sales/EMEA")
  history.rename(on("2022-07-01"), "/Sales", "Revenue")

  // A report from 2020 cites /Sales/EMEA. Where is that today?
  match history.follow("/Sales/EMEA", on("2020-06-30"), Clock.now())?.whereabouts {
    some(:lives_at(path)) => Console.print("now at {path}")
    some(:removed(removal)) => Console.print("removed from {removal.last_path}")
    some(:not_yet_created) | none => Console.print("not found")
  }

  for span in history.paths(emea) { Console.print("{span.path} from {span.period.from}") }
  Console.print("{history.under(sales, Period.always()).size} item has been under Sales")
}
```

Run it from the same folder.

```sh
stet run
```

This is all that it prints.

```text
now at /Revenue/EMEA
/Sales/EMEA from 2019-01-01T00:00:00.000Z
/Revenue/EMEA from 2022-07-01T00:00:00.000Z
1 item has been under Sales
```

For a longer example, run `stet run demo/main.stet` in the package's own folder.

## Recording

| Call | What it does |
|-|-|
| `create(at, path)` | Creates an item under an existing parent, and returns its `Id`. |
| `rename(at, path, new_name)` | Changes the last name in the item's path. |
| `move(at, path, new_parent)` | Moves the item, with all that's under it, into another. |
| `remove(at, path)` | Removes the item, and all that's under it. |
| `record(change)` | Does any of those, given as a `Change`. |
| `record_all(changes)` | Records a batch in any order of dates, all or nothing. |

- A change takes effect at its own moment, and its paths are read as they stood just before it.
  Changes with the same moment apply in the order they were recorded, and queries see only the
  outcome. So two items can trade names at one moment, by way of a spare name.
- A change may be backdated, as long as every later change is still possible. Later changes stay
  with the items that they were recorded for.
- A backdated change or batch is refused with `path_reused` if a path that was given for a later
  change would then name a different item, just before that change. That's the parent's path for a
  creation, the item's for a rename or a removal, and both for a move. A path that would name
  nothing is no obstacle, but it still counts if a reuse is backdated afterwards.
- An impossible change fails with a `Refusal`, which says what and why, and changes nothing.
- Paths look like `/Sales/EMEA`. A name is any text that isn't empty and has no slash, and is
  compared exactly. If a name may be like "A/V", pass every name through `percent_encode()`.
- Empty names in a path are ignored. **So removing "/Sales/" removes Sales** and all that's in it,
  as does removing "/Sales/{name}" when `name` is empty.
- A blank path, with no characters at all, names nothing, in any question or change. Creating it is
  refused with `bad_name`, changing it with `no_such_item`, and a move into it with
  `no_such_parent`. The root is "/".

## Correcting

`correct(steps, on_reuse)` mends a history and keeps its ids. It carries out all of its steps or
none, and only the outcome has to be possible.

```stet
import local/pathtime { Change, History }

fn day(n: Int) -> Moment { Moment.epoch() + 24h * n }

fn main() {
  var history = History.new()
  _ = history.create(day(1), "/Current")
  budget = history.create(day(4), "/Current/bugdet")

  // Mend the name. The budget keeps its id.
  typo = history.events().first_where(event => event.item == budget) else panic("it was recorded")
  mended = Change { at: day(4), path: "/Current/budget", action: :create }
  _ = history.correct([:replace(typo, mended)])

  // A late log replaces the folder on day 2, and the budget was meant for the new one.
  corrected = history.correct([
    :add(Change { at: day(2), path: "/Current", action: :rename("2026") }),
    :add(Change { at: day(2), path: "/Current", action: :create }),
  ], :go_by_paths)

  // This prints "1 settled, at /Current/budget".
  path = history.path_at(budget, day(5)) else "no path"
  Console.print("{corrected.settled.size} settled, at {path}")
}
```

| Step | What it does |
|-|-|
| `:add(change)` | Adds a change, as a batch does. |
| `:withdraw(event)` | Takes out a recorded change, as if it had never been recorded. |
| `:replace(event, change)` | Does both. A creation that replaces a creation keeps its id, and a change with the same moment keeps the old one's place in that moment's order. |

- Other new changes follow the recorded ones of their moment, in the order of the steps. Their paths
  are read in the corrected history.
- A step names a change by its event, exactly as `events()` lists it now. Of several that are alike,
  it means the last that no earlier step named. If there's none, it's refused with `no_such_change`.
- Nothing is withdrawn unasked, so withdraw a folder's contents along with its creation. Withdrawing
  a removal leaves the item and its contents in place.
- A withdrawn creation's id is retired. It has no paths, and is never given out again.

The other recorded changes stay with their items, and are checked as after a backdated change. If a
path that was given for one would name another item, only you can know which was meant, and
`on_reuse` says so for the whole call. That's also how to go on after a batch is refused with
`path_reused`.

| `on_reuse` | What becomes of that change |
|-|-|
| `:refuse`, the default | The correction is refused with `path_reused`. |
| `:go_by_paths` | It goes to the item or the parent that the path now names. A creation keeps its id. |
| `:keep_items` | It stays with its item, and counts from then on as given with that item's real path. |

Under every choice, a path that names nothing is left as it is, and an impossible change is refused.
To make an exception for one change, replace it with one that has the path you mean.

The result has each step's item in `items`, and the changes that the choice settled in `settled`, in
their order. Those, and a refusal's event, are as they were listed before the call.

## Asking

| Call | What it returns |
|-|-|
| `resolve(path, at)` | The item that the path named then, if any. |
| `follow(path, cited, now)` | That item, and its path at `now`, or when and where it was removed. |
| `follow_during(path, period, now)` | Each item that had the path in the period, when it had it, and what `follow` says has become of it. |
| `path_at(item, at)` | The item's path then, if it existed. |
| `paths(item)` | Every path that it has had, oldest first, each with its period. |
| `lifetime(item)` | The period from its creation to its removal. |
| `under(ancestor, period)` | Each item that was under it, at any depth, and when. Pass `root` for everything. |

A `Period` includes its `from` and not its `until`, which is none if it has no end. Make one with
`Period.between(from, until)`, which is none unless `from` comes first, or with `Period { from }`,
`Period.instant(at)` or `Period.always()`.

**Writing `Period { from, until }` directly stops the program unless `from` is before `until`,** so
also when the two are equal. So does setting a field to make them so. Use `Period.between` for any
dates that come from outside.

Use `follow_during` for a citation that has no exact date, such as one that gives only a year.

```stet
import local/pathtime { History, Period }
import time

fn on(date: Str) -> Moment { (time.Date.parse(date) else panic("not a date")).start_of_day() }

fn main() {
  var history = History.new()
  _ = history.create(on("2019-01-01"), "/Sales")
  _ = history.create(on("2019-01-01"), "/Sales/EMEA")
  history.rename(on("2022-03-01"), "/Sales", "Revenue")

  // A report on 2022 cites /Sales/EMEA. Its period ends a day after its last date, to include that.
  (first, last) = (on("2022-01-01"), on("2022-12-31"))
  covered = Period.between(first, last + 24h) else {
    Console.print("the report's dates are out of order")
    return
  }

  holders = history.follow_during("/Sales/EMEA", covered, Clock.now())
  if holders.is_empty() { Console.print("not found") }
  if holders.size > 1 { Console.print("the path was reused, so it could be any of these") }

  // This prints "had it from 2022-01-01", and then "now at /Revenue/EMEA".
  for holder in holders {
    for period in holder.periods { Console.print("had it from {time.date(period.from)}") }
    match holder.whereabouts {
      :lives_at(path) => Console.print("now at {path}")
      :removed(removal) => Console.print("removed from {removal.last_path}")
      :not_yet_created => Console.print("not created yet")
    }
  }
}
```

- **A path that was reused in the period gives several items,** in the order that they first had it
  in the period. The history can't tell which of them a citation meant.
- Each item comes once. Its `periods` are cut to the one that you asked about, oldest first, and
  those that touch are given as one.
- `now` may be before, in or after the period.

## Saving

`json.encode(history)` and `bytes.encode(history)` write one event for each change. Reading them
back checks every event and keeps the ids. To keep them elsewhere, use `history.events()` and
`History.from_events(events)`. Keep their order too, since it decides between events with the same
moment.

Each retired id is saved as a mark, which is an event whose effect is `:retired`. The marks come
first in the list, and their dates mean nothing. Keep them, or a list is refused with `bad_id` if
its ids skip, and gives an id out again if its highest was retired. An earlier release can't read a
history that has marks.

An event holds the paths that its change was given, as `item_path` and `parent_path`, so keep those
too. One that has none, because you built it or an earlier release saved it, counts as given with
the paths that its items have just before it. A release from before events had paths can't read the
bytes that this one writes. It reads the JSON, but drops the paths.

## Upgrading

If your program saves a history, and was built on a release from before corrections, its build stops
with `old-bytes` when you upgrade. It asks whether old `History` data is read as it was. **It is, so
it's safe to say so.** What any earlier release saved, as JSON or as bytes, reads with the same ids
and answers. Run the command ending in `:same` that the error offers, and commit saved/. For a
program in src/main.stet, that's:

```sh
stet accept src/main.stet from_deps/local_pathtime/pathtime.History:same
```

Don't run the one that ends in `:lost`, which gives your old data up. If you may have to go back,
keep a copy of that data, since an earlier release can't read all that this one writes (see Saving).
Upgrading from a release that has corrections needs no such step.

## Cost

Recording the latest change takes a few lookups for each level of the path, however many descendants
the item has. So do `resolve`, `follow`, `path_at` and `lifetime`, however many paths it has had. A
backdated change also replays all the later ones, so give many that are out of order to
`record_all`, which replays them once. A correction costs about as much as one batch that's
backdated to the earliest change that it touches, however many steps it has or changes it settles.

A change that's impossible at its own moment is refused about as fast as the latest one is recorded,
however many are dated after it, so it's cheap to skip the lines of a log that repeat. The same goes
for a batch, or a correction that only adds, whose earliest change is like that. Other refusals may
cost a replay.

`under` searches the ancestor and the folders that were under it in the period, and looks into no
other. It looks at every name that was ever used in those, however short the period. It also climbs
the path of each item that comes in or leaves.

`follow_during` looks only at the path's own names, however many others its folders hold. It costs
about as much as one `follow` for each time in the period that the path, or that of a folder above
it, was taken or given up. So if /Current is replaced daily, a year of /Current/x costs 365 of them.

In one run with a million files, recording them all, following them all and searching them all each
took about two seconds. Depth has no limit, but it adds up, since each event holds a whole path. A
chain of 10,000 nested items with one-letter names took six seconds to read back, and 100 MB as
JSON.

**A small file from an untrusted source can take much memory.** Reading fills in the paths that its
events lack, so 1 MB of JSON that describes that chain takes over 100 MB. Limit the size of such a
file, and bear in mind that the memory can grow with the square of it.

## What's proved

Stet proves the package's main promises for every possible history. At any moment, a path names at
most one item, and a reused name never joins two items' histories. An item's paths cover its
lifetime with no gap or overlap, even when its ancestors are renamed or moved. Following an old path
leads to the item that had it, and a search finds all that was under an ancestor and nothing else. A
change or a correction that's refused alters no event and no path.

Other things are only tested. The main ones are when a correction is accepted and that it does just
what its steps say, which reason a refusal gives, saving as JSON or bytes, how calls slow down as a
history grows, and that no call panics or runs forever.

### In detail

An item "has a path" at a moment if its name and its ancestors' names at that moment spell it out.
An "event" is a change as it's stored. All of this holds for every history, including one that has
had backdated changes, corrections or refusals, or was read back.

**Recording**
- At every moment, each item has the name and the parent that the events up to then give it.
- A change or a batch is accepted exactly if its paths name items, it and every later event are
  still possible, and no later event's path would name a different item. Each change then adds
  exactly one event, in date order, with the paths that it was given. The old events stay.
- No path that an event holds ever names a different item, just before that change.
- At the moment of a single accepted change, a created item has its path. A renamed or moved one has
  its new path, and all that's under it follows. A removed one, and all that's under it, has none.
  Every other item keeps its path.
- No change that's given a blank path is accepted, alone, in a batch or in a correction.
- An accepted change alters no item's path at any moment before its date.
- A refusal leaves the same events, the same paths at every moment, and the same next id.
- A reused name never joins two items' histories: each creation gets an id that no item has had, and
  so never a retired one.
- `from_events` accepts exactly the lists that could have happened, whose creations and marks have
  the ids from 1, once each, and in which no event's path names a different item. It keeps the
  changes, and fills in each missing path with one that names its item. Given a history's `events`,
  it returns one with the same changes, paths and next id, so the same ids are retired.

**Correcting**
- An id never passes to another item. A creation that no step names keeps its id. The id of one
  that's withdrawn, or replaced by another kind of change, is retired for good. The id of one that's
  replaced by a creation stays in use, but that it goes to that very replacement is only tested.
- The id that's returned for a step that creates an item is the old one if the step replaces a
  creation, and otherwise one that was never given out.
- A change that no step names is still there, with its date and any name that it gives. Unless the
  correction goes by paths, it has the same item and parent too. This is only tested for a change
  that looks like another of the same moment. Identical events look alike. When going by paths, so
  do any two removals, any two moves, and two renames to the same name.
- An accepted correction alters no item's path at any moment before the earliest that it touches.
- A refusal leaves the same events, the same paths at every moment, and the same next id.

**Asking**
- At any moment, a path names at most one item, and `resolve` returns that item. `path_at` returns
  the item's path if it has one, and that path resolves back to the same item.
- A blank path names no item, and following it finds nothing.
- An item has a path from its creation until it, or something above it, is removed, and at no other
  time. `lifetime` returns exactly that period.
- The periods from `paths` cover that lifetime in order, with no gap and no overlap. Each path is
  right at every moment of its period, including changes to ancestors.
- `follow` stays with the item that had the path on the cited date, whoever has taken it since. It
  gives the item's current path if it has one. Otherwise it rightly says that the item hasn't been
  created yet, or gives the date of its removal and its last path.
- `follow_during` reports an item for a moment exactly if that's in the period and the item had the
  path then. Items come once each, in the order of their first periods, and an item's periods are in
  order and don't touch. What it says has become of an item is what `follow` says from any moment of
  those periods, so for a single instant the two agree.
- `under` reports an item for a moment exactly if that's in the period, the ancestor existed then,
  and the item was below it. Items come once each, by id, with periods that are in order and don't
  touch. It lists the contents of no folder but the ancestor and those that it reports.

### Where the proofs stop

- They cover calls that return or refuse. That no call panics or runs forever is only tested. A few
  internal checks still run, and would panic at a bug.
- meaning.stet and the files in definitions/ define what an event and a change mean, and which are
  possible. That those definitions are the right ones is only tested.
- Of a correction, these are only tested:
  - when it's accepted;
  - that it adds and withdraws just what its steps say, in the right order;
  - which of several identical events a step names;
  - what it settles, and the rest of its result;
  - that if a new history would accept the changes that stand, going by paths is accepted too, and
    gives the same paths.
- These are only tested as well:
  - that changes which each have their own moment give the same paths in any order that's accepted,
    provided that date order is accepted too;
  - which reason, subject and message a refusal gives;
  - writing events as JSON or bytes, and reading them;
  - that a history is `==` to its old self after a refusal, or after being read back;
  - that a program that imports the package can be released, and upgraded from earlier releases;
  - that lookups, searches and corrections don't slow down faster than the history and the answer
    grow, that a search doesn't slow down as other folders fill, and that refusing a change at its
    own moment doesn't slow down with later ones. The other costs are only measured.

The main tests compare random histories with a plain model that keeps each whole path as text. They
use backdated changes, batches and corrections, dates from a microsecond to centuries apart, names
that differ only in spaces, case or accents, and damaged lists of events. Others record one random
log in many orders, with saves in between.

## Working on the package

Start with pathtime.stet, which has every public call and its claims.

| Where | What's there |
|-|-|
| merging.stet, correcting.stet | These carry out a batch and a correction. replaying.stet has the steps that they share. |
| restoring.stet, retiring.stet | These read saved events back, and keep retired ids. |
| given_paths.stet | This checks and fills in the paths that an event holds. |
| journal.stet, events.stet, tree.stet, timeline.stet | These keep the events, and where each item was at every moment. |
| descendants.stet, holders.stet, spans.stet, lifetime.stet | These answer `under`, `follow_during`, `paths` and `lifetime`. |
| meaning.stet, definitions/, proofs/ | These have the terms that the claims use, and the lemmas that prove them. |
| tests/ | These are the ordinary tests and the model. A few small modules have a .tests file beside them too. |
| test/ | These scripts time the package, and release and upgrade programs that import it. |

**Editing the code that saves a history or reads it back can stop the build of every program that
saves one.** The top of restoring.stet says which code that is.

In the package's folder, `stet test` runs the ordinary tests, `stet test --scripts` runs the scripts
too, and `stet prove` proves the claims. Before a change lands, it has to pass
`stet prove --thorough` and `stet test --thorough --scripts`.
