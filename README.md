# heights

A storage engine for heights that are known only by difference. You record that one marker lies so
many millimeters above another. It tells you the difference between any two markers and the readings
behind it, and refuses a reading that contradicts the stored ones by more than you allow.

## Running it

Build it with `stet build -o tmp/heights`, and put that on your PATH. A store is a folder, here `dig`.

    $ heights dig init
    $ heights dig record nail hearth 420
    recorded reading 1
    $ printf 'floor hearth -35\npeg ditch 900\n' | heights dig load
    recorded readings 2 to 3
    $ heights dig diff nail floor
    nail is 455 mm above floor
      reading 1: nail is 420 mm above hearth
      reading 2: hearth is 35 mm above floor
    $ heights dig diff nail peg
    nail and peg are unrelated
    $ heights dig record nail floor 450
    refused: nail is 450 mm above floor
    that is 5 mm out, because nail is 455 mm above floor
      reading 1: nail is 420 mm above hearth
      reading 2: hearth is 35 mm above floor
    $ heights dig withdraw 2
    withdrew reading 2; its group of 3 markers split in two
    $ heights dig check
    ok: 5 markers in 3 groups, 2 standing readings, 1 withdrawn

`load` also takes a file, `diff --brief` leaves out the readings, `list` prints every reading, and
`parents MARKER` prints the stored chain from a marker to its root.

A book can't have headings. If a line's first word is `#` alone, `load` records nothing and exits with 2.
`#12` is still a name, and so is `#` as a line's second word or in any other command. Other headings that
are shaped like readings, such as `Trench A 3`, are recorded, so take them out first.

It exits with 1 for a refused reading or change, or for a `diff` of unrelated markers, 2 for a mistake
in the request, and 3 if the disk fails or the store is damaged. There are two exceptions: a STORE that's
a plain file exits with 3, and a disk error in reading a book exits with 2.

## Levels

`levels BASE [MM]` takes the marker BASE to be at MM millimeters, or at 0, and prints a line for every
marker in the store. A level is MM plus the difference that `diff` gives. Here is `dig` from above:

    $ heights dig levels hearth 44030
    nail 44450
    hearth 44030
    ditch unrelated
    floor unrelated
    peg unrelated

The highest comes first, and markers at one level go by their names' Unicode code points, so `Süd`
comes before `floor`. A marker that no chain of standing readings connects to BASE has no level. Those
come last, in the same order of names, with `unrelated` in place of the number, and it still exits with 0.
The word is there because a spreadsheet would count a blank as 0.

MM is a whole number in the range of a reading, and a level beyond that range is printed exactly. The
command only reads the store, and MM isn't saved, so run it again when the benchmark gets a new figure.

## The tolerance

A reading is *out* by the gap between it and the difference that's already known for its two markers.
It's accepted if that's no more than the store's tolerance, which is 0 until you set it.

    $ heights pit init
    $ heights pit tolerance 5
    the tolerance is 5 mm
    $ printf 'nail floor 455\nnail floor 452\nnail floor 460\n' | heights pit load
    recorded readings 1 to 3
    reading 2: nail is 452 mm above floor (3 mm out)
    reading 3: nail is 460 mm above floor (5 mm out)
    $ heights pit withdraw 1
    reading 3 would be refused: nail is 460 mm above floor
    that is 8 mm out, because nail is 452 mm above floor
      reading 2: nail is 452 mm above floor
    nothing was changed
    $ heights pit withdraw 3
    withdrew reading 3; its group of 2 markers still holds together
    $ heights pit withdraw 1
    withdrew reading 1; its group of 2 markers still holds together
    reading 2 takes its place, which shifts differences by 3 mm

`tolerance` alone prints it, and `misses` lists the standing readings that are out, the worst first.
A withdrawal or a lower tolerance is refused if it would leave a reading beyond the tolerance. Withdraw
that reading first, or allow more. There are three limits:

- Nothing is averaged. A difference is the sum of the chain of oldest standing readings, so a later
  check reading never improves it, and the order of your readings matters.
- A reading is only judged against that difference. Other check readings don't count, so two of them
  may be twice the tolerance apart.
- Earlier builds can't open a store that has ever had a tolerance other than 0.

## Names

Two spellings are one name just when they have the same composed form (Unicode NFC), as `Süd` has
with a ü, or with a u and a combining accent. That goes for every command and for a field book, and a
reading between two spellings of one marker is a mistake. A new marker is kept in the composed form,
and a marker is always printed as it's kept. There are two limits:

- Nothing else is merged. `Peg` and `peg` are two markers, as are `P²` and `P2`, or a Latin and a
  Cyrillic letter that look alike.
- A store from an earlier build keeps each marker as it's spelled, and two markers there stay two. So
  a name means the marker that's spelled exactly as typed, or else the one in its composed form, or
  else the one in its fully decomposed form (NFD). Only if there's none of those is it new or unknown.
  An earlier marker that's in neither form is found only by its exact spelling.

## Damage and backups

`check` finds a page that's damaged, or that's stale because the disk lost a write. If it says ok, no
other command finds that store damaged. There's one limit:

- A lost write that leaves exactly an earlier state of the store can't be seen. Nor can one that only
  undoes a withdrawal or a change of tolerance, if later changes still agree with what's left.

To back up a store, copy its whole folder while no command is running. To restore it, replace the whole
folder. A crash or a failing disk can leave a file named `journal`, with changes that aren't yet in
`pages`. If a copy puts it beside pages that it wasn't written for, every command exits with 3 and
changes nothing, until you remove the journal. It knows its pages by a stamp at the end of their first
page, however long it has been stuck. There are these limits:

- If damage reaches the stamp or the bytes beside it, a backup's first page looks like the store's own,
  torn by a crash. Each command but `init` then runs all of `check` first, and exits with 3 if that
  fails. If it passes, the store is recovered, even if it's a mixture whose records happen to agree, and
  whatever the backup had on the journal's pages is lost.
- Earlier builds didn't stamp every change, and the first ones stamped none. So a journal can be mixed
  with a backup if an earlier build began the journal, or made the changes between the two.
- A copy of `pages` that was taken without its journal may hold half a change, and the stamp doesn't
  show that.

## How it works

- **Pages** (src/storage/). One file of checksummed 4 KiB pages holds tables of markers, readings
  and names. A command reads only the pages that it needs. A change is saved in a journal, and then
  written in place. Each change stamps the file, so a journal can tell its own file from a backup.
- **The forest** (src/forest.stet). Each marker has a parent and an offset. A join puts the smaller
  group's root under the larger's. A query points the markers of a long chain straight at their root.
- **Evidence** (src/evidence.stet). Each marker also remembers the reading that joined it, so the
  readings behind an answer are found without searching the group.
- **Withdrawal** (src/withdrawal.stet). A root leads to all of its group's readings, which are
  replayed without the withdrawn one. If that leaves one beyond the tolerance, it isn't saved.
- **Misses** (src/misses.stet). A reading that closes a loop moves no marker, and how far it's out
  isn't stored. So `misses` and a lower tolerance go through all of the readings.
- **Levels** (src/levels.stet). Each marker is looked up in the forest, and no chain is shortened.
- **Proofs** (src/shapes.stet, src/soundness.stet and src/proofs/). These describe the whole forest
  and its readings, and none of that is in the built program.

A million readings took up to 150 MB on disk and 5 s to load. After that a record or a query took a
few milliseconds (0.4 s with half a million readings to print), and a withdrawal from a group of that
size up to 2 s. `misses` or a lower tolerance took about half a second. Loading takes up to twice as
long if every name has an accent. A command keeps its input, its output and its changed pages in
memory, with up to 256 MiB of other pages. A lower tolerance also keeps a list of the misses.
`levels` took about half a second and 150 MB for half a million markers, and 2.3 s and 370 MB for a
million in the deepest tree that they can make.

## What's proved, checked and tested

The proofs cover the engine's core, which knows markers by number and works on one open store. They
don't cover how your request reaches that core, how its answer is passed back and printed, or how its
changes are laid out in pages. Those are only tested. Nor do the proofs rule out a panic.

**Proved of a sound store.** A store is *sound* if its forest matches its standing readings
(src/soundness.stet). A new store is sound, and it stays so after each record, query, withdrawal and
change of tolerance that succeeds. All of this assumes that the files give back what was written to
them (src/store.stet), so it says nothing about a damaged store.
- A query gives the difference that the standing readings imply. They're taken from the oldest on,
  passing over any that contradicts those already taken. With a tolerance of 0, none is passed over.
- A query says "unrelated" just when they imply no difference, so never of markers that a chain connects.
- Each level is MM plus the difference that a query gives from BASE. A marker has no level just when
  it's unrelated to BASE.
- Every standing reading is within the tolerance of the difference that a query gives for its markers.
  With a tolerance of 0, the standing readings never contradict each other.
- With a tolerance of 0, the differences don't depend on the order of the readings.
- Shortening a chain changes no difference, even if it fails partway. That it survives being killed
  depends on the journal, and is only tested.
- An accepted reading is kept as it was given, and changes no difference that was known. The figure
  for how far it's out is right.
- A reading is only refused as a conflict if it's out by more than the tolerance. The refusal gives the
  known difference, and writes no link and no reading.
- A withdrawal takes away just that reading, and leaves the differences as if it had never been taken.
  Other groups stay as they were.
- A withdrawal or a lower tolerance is only refused as a conflict if it would leave a reading beyond the
  tolerance. The core picks the one that would be furthest out, and the oldest among equals.
- The search for misses finds every standing reading that's out and no other, and begins with the worst.
- A chain of parents has at most n links if its root counts 2^n markers.
- The forest can always give a difference or judge a reading, unless the store can't be read or written.
  With a tolerance of 0, it can always rebuild a group too, once it has found the group's readings.

**Proved of any store:**
- Accepting a reading writes one reading at most, and rewrites at most two markers' places in the forest.
- A difference that the forest gives, and each link that a query writes, follow from the stored links.
- Whichever of a chain's links have been shortened, they allow just the heights that the chain did.
- Raising the tolerance reads no marker and no reading.
- A table of levels has each marker that the store counts exactly once. It goes from the highest down,
  with ties in order of name and the unrelated markers last. Asking for it makes, writes and removes
  no file.
- Nothing is saved once a record, a withdrawal, a change of tolerance or a shortening has failed or been
  refused.
- `record`, `load`, `withdraw` and `tolerance MM` only report success after a save, and a save that has
  any changed page syncs a journal first. That the save includes your change is only tested.
- No page is written in place until the journal is saved, and the journal isn't removed until the
  pages are synced.

**Checked on every call:** a chain that's shown with an answer or a refusal is made of standing
readings, connects the two markers and adds up to the difference. Where no chain is shown, the forest is
trusted, as in `levels`, `diff --brief` or accepting a reading. Each page's checksum is verified as it's
read, but a stale page passes that, so run `check` if you doubt a store.

**Only tested:**
- That the files give back what was written, even once the store has been closed and opened. The
  index of names, which names are allowed, `list`, and the printed words.
- Reading a field book, and that `load` records all of its lines or none.
- That the store counts all of your markers, so that `levels` leaves none out. That each line has its
  own marker's name, that names go by code point, and that a sound store always gives a table.
- Which marker a spelling means, in a new store and in an earlier build's.
- That a chain is always found, that listing a sound group's readings never reports damage, and that
  a group's count of its markers is right, which decides whether a withdrawal says "split in two". The
  whole engine is compared with a plain model, on generated histories and on a store of many pages.
- That the chain is that of the oldest readings, which reading takes a withdrawn one's place and by how
  much that shifts differences, and the order of the misses after the first. That `misses`, or a
  withdrawal with a tolerance above 0, never reports a sound store as damaged.
- That a store which an earlier build wrote means the same, with its journal (src/old_stores/).
- That `check` and the other commands report a wrong record or page as damage, and that a store
  which `check` passes answers by its readings. That `check` finds lost writes, and that no other
  command finds damage where it doesn't.
- That a journal isn't mixed with a restored backup, within the limits above, and that a store whose
  own first page is torn recovers.
- That a command never writes to another store that has taken its own store's name.
- That an `init` which is refused as a mistake leaves the folder as it was.
- That a join of large groups changes four pages, and that a query does shorten a long chain.
- Surviving kills, power cuts, disk faults and other commands, on a simulated machine. Scripts also
  kill the real program as it shortens, race it against itself, and give it a million readings.
