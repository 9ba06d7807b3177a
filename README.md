# heights

On an excavation, you measure how far one marker lies above another long before anything is tied to sea
level. `heights` keeps those readings, and works out the difference between any two markers that they
connect. It refuses a reading that contradicts the others by more than you allow. Once you know one
marker's level, it gives you a table of them all.

## From a field book to a table of levels

Build the program with `stet build -o tmp/heights`, and put that on your PATH.

A *field book* is a text file with a reading on each line. `nail hearth 420` says that the nail lies 420 mm
above the hearth, and a negative number means below. Readings are kept in a *store*, which is a folder. This
makes a store named `dig`, loads a book, and prints the levels for a benchmark, `tbm`, at 45,230 mm:

    $ cat > book.txt <<EOF
    hearth tbm -1200
    nail hearth 420
    floor hearth -35
    peg ditch 900
    EOF
    $ heights dig init
    $ heights dig load book.txt
    recorded readings 1 to 4
    $ heights dig levels tbm 45230
    tbm 45230
    nail 44450
    hearth 44030
    floor 43995
    ditch unrelated
    peg unrelated

The ditch and the peg have no level yet, because no reading ties them to the other markers.

## The commands

Each one is run as `heights STORE COMMAND`.

| Command | What it does |
|-|-|
| `init` | It makes an empty store. |
| `load [FILE]` | It records all of a field book's lines, or none. Without FILE, it reads standard input. |
| `record MARKER BASE MM` | It records that MARKER lies MM millimeters above BASE. |
| `levels BASE [MM]` | It prints every marker's level, with BASE at MM millimeters, or at 0. |
| `diff MARKER BASE` | It prints a difference and the readings behind it, which `--brief` leaves out. |
| `withdraw READING` | It withdraws a reading, by its number. |
| `list` | It prints every reading. Those that haven't been withdrawn are called *standing*. |
| `tolerance [MM]` | It prints or sets how far out a reading may be. |
| `misses` | It lists the standing readings that are out, the worst first. |
| `parents MARKER` | It prints the stored chain from MARKER to its root. |
| `check` | It looks for damage in the whole store. |

A command exits with 1 for a refused reading or change, or for a `diff` of unrelated markers, 2 for a
mistake in the request, and 3 if the disk fails or the store is damaged. There are two exceptions: a STORE
that's a plain file exits with 3, and a disk error in reading a book exits with 2.

### Differences and contradictions

An answer comes with the chain of readings behind it, and so does a refusal. If the stored reading is the
wrong one, withdraw it. Here is `dig` from above:

    $ heights dig diff nail floor
    nail is 455 mm above floor
      reading 2: nail is 420 mm above hearth
      reading 3: hearth is 35 mm above floor
    $ heights dig record nail floor 450
    refused: nail is 450 mm above floor
    that is 5 mm out, because nail is 455 mm above floor
      reading 2: nail is 420 mm above hearth
      reading 3: hearth is 35 mm above floor
    $ heights dig withdraw 3
    withdrew reading 3; its group of 4 markers split in two
    $ heights dig diff nail floor
    nail and floor are unrelated
    $ heights dig record nail floor 450
    recorded reading 5
    $ heights dig check
    ok: 6 markers in 2 groups, 4 standing readings, 1 withdrawn

### Levels

A marker's level is MM plus the difference that `diff` gives from BASE. The highest comes first, and
markers at one level go by their names' Unicode code points, so `Süd` comes before `floor`. A marker that no
chain of standing readings connects to BASE has no level. Those come last, in the same order of names, with
`unrelated` in place of the number, and the command still exits with 0. The word is there because a
spreadsheet would count a blank as 0.

MM is a whole number in the range of a reading, and a level beyond that range is printed exactly. The
command only reads the store, and MM isn't saved, so run it again when the benchmark gets a new figure.

### The tolerance

A reading is *out* by the gap between it and the difference that's already known for its two markers.
It's accepted if that's no more than the store's tolerance, which is 0 until you set it.

    $ heights pit init
    $ heights pit tolerance 5
    the tolerance is 5 mm
    $ printf 'nail floor 455\nnail floor 452\nnail floor 460\n' | heights pit load
    recorded readings 1 to 3
    reading 2: nail is 452 mm above floor (3 mm out)
    reading 3: nail is 460 mm above floor (5 mm out)
    $ heights pit withdraw 1
    reading 3 would be refused: nail is 460 mm above floor
    that is 8 mm out, because nail is 452 mm above floor
      reading 2: nail is 452 mm above floor
    nothing was changed
    $ heights pit withdraw 3
    withdrew reading 3; its group of 2 markers still holds together
    $ heights pit withdraw 1
    withdrew reading 1; its group of 2 markers still holds together
    reading 2 takes its place, which shifts differences by 3 mm

A withdrawal or a lower tolerance is refused if it would leave a reading beyond the tolerance. Withdraw
that reading first, or allow more.

### Backups

To back up a store, copy its whole folder while no command is running. To restore it, replace the whole
folder. If you doubt a store, run `check`. It finds a page that's damaged, or that's stale because the disk
lost a write. If it says ok, no other command finds that store damaged.

A crash or a failing disk can leave a file named `journal`, with changes that aren't yet in `pages`. If a
copy puts it beside pages that it wasn't written for, every command exits with 3 and changes nothing, until
you remove the journal. It knows its pages by a stamp at the end of their first page, however long it has
been stuck.

## What's proved and what's only tested

In short, it's proved that in an undamaged store, the engine gives the differences and levels that your
readings imply, and only calls a reading a conflict if it's too far out. Reading your book, looking up names,
printing the answer and surviving a crash are only tested.

The proofs cover the engine's core, which knows markers by number and works on one open store. They
don't cover how your request reaches that core, how its answer is passed back and printed, or how its
changes are laid out in pages. Those are only tested. Nor do the proofs rule out a panic.

**Proved of a sound store.** A store is *sound* if its forest matches its standing readings
(src/soundness.stet). A new store is sound, and it stays so after each record, query, withdrawal and
change of tolerance that succeeds. All of this assumes that the files give back what was written to
them (src/store.stet), so it says nothing about a damaged store.
- A query gives the difference that the standing readings imply. They're taken from the oldest on,
  passing over any that contradicts those already taken. With a tolerance of 0, none is passed over.
- A query says "unrelated" just when they imply no difference, so never of markers that a chain connects.
- Each level is MM plus the difference that a query gives from BASE. A marker has no level just when
  it's unrelated to BASE.
- Every standing reading is within the tolerance of the difference that a query gives for its markers.
  With a tolerance of 0, the standing readings never contradict each other.
- With a tolerance of 0, the differences don't depend on the order of the readings.
- Shortening a chain changes no difference, even if it fails partway. That it survives being killed
  depends on the journal, and is only tested.
- An accepted reading is kept as it was given, and changes no difference that was known. The figure
  for how far it's out is right.
- A reading is only refused as a conflict if it's out by more than the tolerance. The refusal gives the
  known difference and the gap, and writes no link and no reading.
- A withdrawal takes away just that reading, and leaves the differences as if it had never been taken.
  Other groups stay as they were.
- A withdrawal or a lower tolerance is only refused as a conflict if it would leave a reading beyond the
  tolerance. The core picks the one that would be furthest out, and the oldest among equals.
- The search for misses finds every standing reading that's out and no other, and begins with the worst.
- A chain of parents has at most n links if its root counts 2^n markers.
- The forest can always give a difference or judge a reading, unless the store can't be read or written.
  With a tolerance of 0, it can always rebuild a group too, once it has found the group's readings.

**Proved of any store:**
- Accepting a reading writes one reading at most, and rewrites at most two markers' places in the forest.
- A difference that the forest gives, and each link that a query writes, follow from the stored links.
- However many of a chain's links have been shortened, and whichever, they give the same differences.
- Raising the tolerance reads no marker and no reading.
- A table of levels has each marker that the store counts exactly once. It goes from the highest down,
  with ties in order of name and the unrelated markers last. Asking for it makes, writes and removes
  no file.
- Nothing is saved once a record, a withdrawal, a change of tolerance or a shortening has failed or been
  refused.
- `record`, `load`, `withdraw` and `tolerance MM` only report success after a save, and a save that has
  any changed page syncs a journal first. That the save includes your change is only tested.
- No page is written in place until the journal is saved, and the journal isn't removed until the
  pages are synced.

**Checked on every call:** a chain that's shown with an answer or a refusal is made of standing
readings, connects the two markers and adds up to the difference. Where no chain is shown, the forest is
trusted, as in `levels`, `diff --brief` or accepting a reading. Each page's checksum is verified as it's
read, but a stale page passes that, so run `check` if you doubt a store.

**Only tested.** No proof covers the following, but tests try each of them.
- The files give back what was written to them, even once the store has been closed and opened.
- `load` reads a field book correctly, and records all of its lines or none.
- A name leads to its own marker, however it's spelled, in a new store and in an earlier build's. A name
  that isn't allowed is refused.
- `list` shows every reading, and each command prints the right words.
- The store counts all of your markers, so `levels` leaves none out, and a sound store always gives a
  table. Each line has its own marker's name, and names go by code point.
- A chain is always found for an answer, and it's that of the oldest readings.
- A withdrawal reports the right number of markers, whether its group split in two, which reading takes the
  withdrawn one's place, and by how much that shifts differences.
- The misses after the first are in the right order.
- A sound store is never reported as damaged by `misses`, by listing a group's readings, or by a withdrawal
  with a tolerance above 0.
- A join of large groups changes four pages, and a query does shorten a long chain.
- A store that an earlier build wrote means the same to this one, with its journal.
- `check` and the other commands report a wrong record or page as damage, and `check` finds lost writes. A
  store that it passes answers by its readings, and no other command finds damage there.
- A journal isn't mixed with a restored backup, within the limits below, and a store whose own first page
  is torn recovers.
- A command never writes to another store that has taken its own store's name.
- An `init` that's refused as a mistake leaves the folder as it was.
- A store survives kills, power cuts, disk faults and other commands that run at the same time.

The tests compare the whole engine with a plain model, on generated histories and on a store of many pages.
They try faults on a simulated machine. Scripts also kill the real program as it shortens a chain, race it
against itself, and give it a million readings.

## Limits

### Field books

- A book can't have headings. If a line's first word is `#` alone, `load` records nothing and exits with 2.
  `#12` is still a name, and so is `#` as a line's second word or in any other command.
- Other headings that are shaped like readings, such as `Trench A 3`, are recorded, so take them out first.
- A book that's cut off in the middle of a number records the shorter number. If `nail hearth 420` is cut to
  `nail hearth 42`, `load` records 42 mm, with no warning.

### Names

Two spellings are one name just when they have the same composed form (Unicode NFC), as `Süd` has
with a ü, or with a u and a combining accent. That goes for every command and for a field book, and a
reading between two spellings of one marker is a mistake. A new marker is kept in the composed form,
and a marker is always printed as it's kept.

- Nothing else is merged. `Peg` and `peg` are two markers, as are `P²` and `P2`, or a Latin and a
  Cyrillic letter that look alike.
- A joiner can make two names look alike. It's invisible, and is allowed after a character beyond ASCII. So
  `Süü` with U+200D at its end is another marker than `Süü`, and could hide a contradiction.
- On the command line, a name that begins with `-` needs `--` before it, as in
  `heights dig levels -- -x 100`. Otherwise it can be taken for an option. Put any `--brief` before the `--`.
- A store from an earlier build keeps each marker as it's spelled, and two markers there stay two. So
  a name means the marker that's spelled exactly as typed, or else the one in its composed form, or
  else the one in its fully decomposed form (NFD). Only if there's none of those is it new or unknown.
  An earlier marker that's in neither form is found only by its exact spelling.

### Readings that are out

- Nothing is averaged. A difference is the sum of the chain of oldest standing readings, so a later
  check reading never improves it, and the order of your readings matters.
- A reading is only judged against that difference. Other check readings don't count, so two of them
  may be twice the tolerance apart.
- Earlier builds can't open a store that has ever had a tolerance other than 0.

### Damage and backups

- `check` can't see a lost write that leaves exactly an earlier state of the store. Nor can it see one that
  only undoes a withdrawal or a change of tolerance, if later changes still agree with what's left.
- A `pages` that's cut to nothing counts as no store, if there's no journal. `init` then makes an empty one,
  so restore your backup if you're told that a store you had isn't there.
- A backup made of hard links, as by `cp -al`, changes with the store. Make a real copy.
- If damage reaches the stamp or the bytes beside it, a backup's first page looks like the store's own,
  torn by a crash. Each command but `init` then runs all of `check` first, and exits with 3 if that
  fails. If it passes, the store is recovered, even if it's a mixture whose records happen to agree, and
  whatever the backup had on the journal's pages is lost.
- Earlier builds didn't stamp every change, and the first ones stamped none. So a journal can be mixed
  with a backup if an earlier build began the journal, or made the changes between the two.
- A copy of `pages` that was taken without its journal may hold half a change, and the stamp doesn't
  show that.

### Time and memory

Commands that only read can run together, and a change or a `diff` waits for them. So readers that overlap
can hold off a change for as long as they keep coming.

A million readings took up to 150 MB on disk and 5 s to load. After that a record or a query took a
few milliseconds (0.4 s with half a million readings to print), and a withdrawal from a group of that
size up to 2 s. `misses` or a lower tolerance took about half a second. Loading takes up to twice as
long if every name has an accent. A command keeps its input, its output and its changed pages in
memory, with up to 256 MiB of other pages. A lower tolerance also keeps a list of the misses.
`levels` took about half a second and 150 MB for half a million markers, and 2.3 s and 370 MB for a
million in the deepest tree that they can make.

## How it works

- **Pages** (src/storage/). One file of checksummed 4 KiB pages holds tables of markers, readings
  and names. A command reads only the pages that it needs. A change is saved in a journal, and then
  written in place. Each change stamps the file, so a journal can tell its own file from a backup,
  which src/storage/ownership.stet decides.
- **The forest** (src/forest.stet). Each marker has a parent and an offset. A join puts the smaller
  group's root under the larger's. A query points the markers of a long chain straight at their root.
- **Evidence** (src/evidence.stet). Each marker also remembers the reading that joined it, so the
  readings behind an answer are found without searching the group.
- **Withdrawal** (src/withdrawal.stet). A root leads to all of its group's readings, which are
  replayed without the withdrawn one. If that leaves one beyond the tolerance, it isn't saved.
- **Misses** (src/misses.stet). A reading that closes a loop moves no marker, and how far it's out
  isn't stored. So `misses` and a lower tolerance go through all of the readings.
- **Levels** (src/levels.stet). Each marker is looked up in the forest, and no chain is shortened.
- **Proofs** (src/shapes.stet, src/soundness.stet and src/proofs/). These describe the whole forest
  and its readings, and none of that is in the built program. The lemmas in src/results/ are where the
  proofs end, so no code calls them.
- **Tests.** Each subject has a file under its own name, such as src/backups.tests. They share the helpers
  in src/main.fakes, src/survey.fakes and src/helpers.tests, and the earlier builds' stores in
  src/old_stores/. Run `stet prove --thorough`, and then `stet test --thorough --scripts`.
