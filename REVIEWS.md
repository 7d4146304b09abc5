# Reviews

Nothing below is open. The bug and items 6 and 8 to 10 have been fixed, except that a batch still
names only its first bad change. The owner has settled that, and items 1 to 5 and 7, as README.md
gives them.

## 2027-01-07, at 9778126

**No bug found.** Everything was tried from programs that import the package.

- 6,000 random histories agreed with a model that was written for this review. They had backdated
  batches, corrections under each `on_reuse`, saves as JSON and bytes, many changes at one moment,
  the first and last Moments, and names with NUL, quotes, line breaks and emoji. Ids, acceptance,
  `paths`, `under` and `follow_during` were compared, and no refusal changed a history.
- A million files, a million identical renames and a million retired ids were each recorded or
  withdrawn, saved and read back, in a few seconds a step. So was a name of 50 MB.
- A saved file was refused when cut short at any byte, and when it held its events twice.

### For the owner to decide
README.md gives the rule or the cost behind each of these, so none is counted as a bug. Worst first.

1. **`follow_during` is slow under a folder that's often replaced.** On each of 3,650 days, create
   /Current with 30 files that have names of their own, and rename it to "day0", "day1" and so on a
   day later. Following the 109,500 paths takes 0.07 s over an instant, 6 s over each one's year,
   and **88 s over all time**, though each answer is one item with one stretch. With 100 files a
   day, the run was stopped after more than seven minutes. The ticket asks that the call not slow
   down with the other items in the path's folders, and allows case 6, which is as large, a few
   seconds. Is that meant to cover items that had the folder's name before or after?
2. **An empty name removes the parent.** Create /Sales and /Sales/EMEA, and remove "/Sales/{name}"
   with an empty `name`, as from a blank cell in a log. It's accepted, and both items are gone. A
   correction can bring them back, if someone notices. Should a removal refuse a trailing slash?
3. **Losing the marks can give an id to another item, with no warning.** Create /a and /b, withdraw
   /b's creation, and store only the events that aren't `:retired`. `from_events` accepts them, and
   the next creation gets id 2, so whatever cited /b by id now leads to it.
4. **Two logs that cover the same dates are very slow to record one change at a time.** Record
   10,000 creations under /a, a minute apart, and then 10,000 under /b with the same dates. That
   takes 23 s, and twice as many took over two minutes. With `record_all` for each log it takes
   0.02 s. The first example in README.md records one change at a time.
5. **A small file can take much time and memory.** 0.9 MB of JSON for a chain of 10,000 items, with
   no paths in its events, takes 5 s and 112 MB to read and search. Only the caller can limit that.

## 2027-01-07, at 698efb9

**One bug, of speed. No wrong answer and no lost data.** This looked where the review above didn't,
from programs that import the package.

- 1,557 random histories, of up to about 90,000 events with thousands at one moment, agreed with a
  new model. This time that included each refusal's subject and reason, what a correction returns
  and settles, `lifetime`, and corrections of many steps.
- 400 histories were saved by each of four earlier releases, as JSON and as bytes, inside a record
  of the caller's. All read back with the same ids and answers. The last release writes the same
  files as this one, and those from before events had paths read them as README.md says.
- A history of 4.5 million files read back from 1.2 GB of JSON, and from bytes.
- 300 random histories gave the same answers natively, in JavaScript and in Wasm.

### Bug: `under` slows down with items that were never under the ancestor
**Input.** Each issue of a daily paper is drafted inside the one before it. Create /issue0 on day 0.
Then for each n from 0 to 3,649, in this order:
- on day n, create 100 files in /issue{n}, and create /issue{n}/issue{n+1};
- on day n + 1, move /issue{n}/issue{n+1} into "/".

Call `under(issue, Period.always())` for each of the 3,651 issues.

**Right answer.** Each issue has had at most 101 items under it: its files, and the next issue while
that was empty. That should take about a second in all. README.md says that a search looks at the
names in each folder that it searches, and gives no hint that those may be folders that were never
under the ancestor. One search of the root lists the whole history in 0.3 s. If the drafts are made
in /Drafts instead, the same 3,651 searches take 0.08 s.

**What it did.** The answers had the right sizes, but took **185 s**. The first issue's 101 items
took 87 ms, against 0.04 ms for its 100 with /Drafts.

It doesn't need that pattern. Make a random tree of 20,000 folders, six deep, and move random ones
into random folders that are at about their own depth. After 20,000 moves, searching every folder
over all time takes 2 s and finds 318,000 stretches. After 40,000 moves it finds 673,000, and takes
**583 s**.

### For the owner to decide
The five above are still open. These are new, worst first, and none is counted as a bug.

6. **There's no quick way to record a log that has some bad lines.** Record 20,000 creations, a
   minute apart, and then the same again one at a time, skipping the refusals. The first pass takes
   0.02 s and the second **134 s**, though it changes nothing. `record_all` doesn't help here, since
   it names only the first bad change. With 1,000 bad lines in 100,000, dropping each one that it
   names and trying again takes 44 s. Should a call list every change that it would refuse?
7. **A search of one day slows down with the folder's whole past,** as README.md warns. If
   100 files with new names pass through /Inbox daily for ten years, listing each day's takes 25 s
   in all. One search over all time finds the same files in 0.3 s.
8. **An empty path is the root,** as in item 2. Moving /Sales/EMEA into "", as from a blank cell, is
   accepted and puts it at /EMEA. A blank citation is found, living at "/", so a link checker would
   pass it.
9. **`Period { from, until }` panics unless `from` comes first,** as for a report whose first and
   last dates are the same day. README.md's example of `follow_during` builds its period that way,
   and doesn't mention the panic. `Period.between` is the safe way.
10. **Upgrading from before corrections stops the build of a program that saves a `History`.**
    `stet check` fails with `old-bytes`, and asks the caller to vouch that old data reads as it did.
    It does, but README.md doesn't say that the `stet accept … History:same` that's offered is safe.
