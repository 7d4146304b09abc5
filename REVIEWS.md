# Reviews

## 2027-01-07, at 9778126

**No bug found.** Everything was tried from programs that import the package.

- 6,000 random histories agreed with a model that was written for this review. They had backdated
  batches, corrections under each `on_reuse`, saves as JSON and bytes, many changes at one moment,
  the first and last Moments, and names with NUL, quotes, line breaks and emoji. Ids, acceptance,
  `paths`, `under` and `follow_during` were compared, and no refusal changed a history.
- A million files, a million identical renames and a million retired ids were each recorded or
  withdrawn, saved and read back, in a few seconds a step. So was a name of 50 MB.
- A saved file was refused when cut short at any byte, and when it held its events twice.

### For the owner to decide
README.md gives the rule or the cost behind each of these, so none is counted as a bug. Worst first.

1. **`follow_during` is slow under a folder that's often replaced.** On each of 3,650 days, create
   /Current with 30 files that have names of their own, and rename it to "day0", "day1" and so on a
   day later. Following the 109,500 paths takes 0.07 s over an instant, 6 s over each one's year,
   and **88 s over all time**, though each answer is one item with one stretch. With 100 files a
   day, the run was stopped after more than seven minutes. The ticket asks that the call not slow
   down with the other items in the path's folders, and allows case 6, which is as large, a few
   seconds. Is that meant to cover items that had the folder's name before or after?
2. **An empty name removes the parent.** Create /Sales and /Sales/EMEA, and remove "/Sales/{name}"
   with an empty `name`, as from a blank cell in a log. It's accepted, and both items are gone. A
   correction can bring them back, if someone notices. Should a removal refuse a trailing slash?
3. **Losing the marks can give an id to another item, with no warning.** Create /a and /b, withdraw
   /b's creation, and store only the events that aren't `:retired`. `from_events` accepts them, and
   the next creation gets id 2, so whatever cited /b by id now leads to it.
4. **Two logs that cover the same dates are very slow to record one change at a time.** Record
   10,000 creations under /a, a minute apart, and then 10,000 under /b with the same dates. That
   takes 23 s, and twice as many took over two minutes. With `record_all` for each log it takes
   0.02 s. The first example in README.md records one change at a time.
5. **A small file can take much time and memory.** 0.9 MB of JSON for a chain of 10,000 items, with
   no paths in its events, takes 5 s and 112 MB to read and search. Only the caller can limit that.
