# Notes

## Open questions
None.

## Rules that must always hold
1. The difference that I'm told is what my standing readings add up to, along the chain of the oldest
   ones, even where a shorter one exists. I'm shown those readings.
2. Two markers are reported as unrelated exactly when no chain of standing readings connects them.
3. Every standing reading is within the tolerance of the difference that I'm told for its two markers,
   whatever I record, withdraw or set, and even after a crash. So a reading that's further out is refused,
   with a chain of readings that shows the conflict. One that could be true is never refused as a conflict.
4. A difference that's known isn't changed by accepting a reading, or by shortening a chain, even if that's
   killed partway.
5. Withdrawing a reading leaves the differences as if I had never taken it, and touches no other group.
6. A change that I was told is saved survives a crash, and one that was cut short is all there or
   not there at all. That goes for an earlier build's store too.
7. Joining two groups takes a few writes, however large they are.
8. A store that an earlier build wrote means the same to this one: every marker is found by its own
   spelling, with the same readings and differences. One in a format that this build doesn't know is refused.
9. A journal is never mixed with pages that it wasn't written for, such as a backup's, beyond the limits
   that README.md gives.
10. However I compose the accents in a name, I get the same answers and the same refusals, apart from
    README.md's limits for an earlier build's markers.
11. Asking for levels changes nothing in my store, and the table names each of my markers exactly once.
12. An `init` that's refused as a mistake changes nothing in my folder.
13. If `check` says ok, no other command finds that store damaged.

## Other rules
- A marker's name is one word of any length, with no control characters.
- A new marker's name can't have an invisible character, other than a joiner, a variation selector,
  U+17B4 or U+17B5 that follows a character beyond ASCII. That's judged in the composed form.
- An error prints a name that has no marker in its composed form.
- A marker exists from the first accepted reading that names it. It stays, in a group of its own,
  once all its readings are withdrawn. A query about any other name is a mistake, and not "unrelated".
- A reading is a signed 64-bit number of whole millimeters, and needs two different markers. Sums may be
  larger.
- The tolerance is whole millimeters too, from 0 to the largest possible reading.
- Printing or raising the tolerance is as quick on a large store as on a small one.
- Earlier builds can still open a store until it has had a tolerance other than 0. They then call it an
  unknown format.
- A reading that repeats an earlier one is kept too, and still ties its markers if the earlier one is
  withdrawn.
- `record` and `load` print a line for each new reading that's out, in order of number. `misses` puts the
  oldest first among those that are equally far out.
- When I withdraw a reading that chains use, the oldest standing reading that reconnects the group takes
  its place. I'm only told so if it was out, since differences then shift by that much.
- A refused withdrawal or lower tolerance shows the reading that `misses` would then list first, with the
  chain as it would then be.
- `check` only calls a miss damage if it's beyond the tolerance. A reading that chains use can't be
  out, so the forest has to match that one exactly.
- Readings are numbered from 1, and no number is used twice. A withdrawn one stays in the list, and
  can't be withdrawn again. A refused one isn't kept.
- A chain's readings are worded in the direction that it runs. `list` and the lines about misses word
  them as recorded.
- `load` reports the first line that's wrong. Blank lines are skipped, and so is a byte-order mark at the
  start of any line. There are no comments.
- The error for a line whose first word is `#` alone gives its number and calls it a heading, whatever else
  is on the line, and even if a marker is named `#`.
- A chain is long at three links. Only `diff` shortens, and it still answers, with a warning, if it
  can't save that.
- A change is saved once its journal is. If it can't then be written in place, the command succeeds
  with a warning, and a later change or `diff` finishes the job.
- A change that exits with 3 or is killed may have been saved, so look at `list` before repeating it.
  What that shows survives a power cut, unless it warns otherwise.
- If a folder has no `pages`, and has something named `journal` that heights didn't write, `init`
  exits with 2 and says that it's in the way. Other commands say that there's no store. A journal is
  known by the title and the checksum of its first page.
- If `pages` is gone and the journal is heights' own, `init` makes an empty `pages`. That brings the
  store back only if the journal began with the store's own `init`. Otherwise it reports damage, even if
  the journal has every page.
- `init` doesn't clear up an empty `pages` that an earlier build left beside my own `journal`. That
  looks the same as a damaged store, so every command there exits with 3 until I remove `pages`.
- Commands on one store wait for each other, but `list`, `levels`, `misses`, `parents`, `check` and
  printing the tolerance can run together.
- A command stays with the folder that it opened, even if that's renamed. The folder may be a symbolic
  link, but the files in it may not.
