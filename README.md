# heights

A storage engine for heights that are known only by difference. You record that one marker lies so
many millimeters above another. It tells you the difference between any two markers and the readings
behind it, and refuses a reading that contradicts the stored ones.

## Running it

Build it with `stet build -o tmp/heights`, and put that on your PATH. A store is a folder, here `dig`.

    $ heights dig init
    $ heights dig record nail hearth 420
    recorded reading 1
    $ printf 'floor hearth -35\npeg ditch 900\n' | heights dig load
    recorded readings 2 to 3
    $ heights dig diff nail floor
    nail is 455 mm above floor
      reading 1: nail is 420 mm above hearth
      reading 2: hearth is 35 mm above floor
    $ heights dig diff nail peg
    nail and peg are unrelated
    $ heights dig record nail floor 450
    refused: nail is 450 mm above floor
    that is 5 mm out, because nail is 455 mm above floor
      reading 1: nail is 420 mm above hearth
      reading 2: hearth is 35 mm above floor
    $ heights dig withdraw 2
    withdrew reading 2; its group of 3 markers split in two
    $ heights dig check
    ok: 5 markers in 3 groups, 2 standing readings, 1 withdrawn

`load` also takes a file, `diff --brief` leaves out the readings, `list` prints every reading, and
`parents MARKER` prints the stored chain from a marker to its root.

It exits with 1 for a refused reading or unrelated markers, 2 for a mistake in the request, and 3 if
the disk fails or the store is damaged. To back up a store, copy its whole folder while no command
is running.

## How it works

- **Pages** (src/storage/). One file of checksummed 4 KiB pages holds tables of markers, readings
  and names. A command reads only the pages that it needs. A change is saved in a journal, and then
  written in place.
- **The forest** (src/forest.stet). Each marker has a parent and an offset. A join puts the smaller
  group's root under the larger's. A query points the markers of a long chain straight at their root.
- **Evidence** (src/evidence.stet). Each marker also remembers the reading that joined it, so the
  readings behind an answer are found without searching the group.
- **Withdrawal** (src/withdrawal.stet). A root leads to all of its group's readings, which are
  replayed without the withdrawn one.

A million readings took up to 150 MB on disk and 5 s to load. After that a record or a query took a
few milliseconds (0.4 s with half a million readings to print), and a withdrawal from a group of that
size up to 2 s. A command keeps its input, its output and its changed pages in memory, with up to
256 MiB of other pages.

## What's proved, checked and tested

**Proved,** given the parents and offsets that a call reads from the tables:
- A difference that the forest gives follows from them.
- So does each link that a query writes as it shortens. Replacing any or all of a chain's links with
  their shortcuts allows exactly the same heights as before.
- A reading that could be true is never refused as a conflict, and a refused one writes no link and
  no reading.
- An accepted reading follows from those links and the one that it writes, and that one follows from
  them and the reading. Accepting it rewrites at most two markers.
- No page is written in place until the journal is saved, and the journal isn't removed until the
  pages are synced.

**Checked on every call:** a chain that's shown with an answer or a refusal is made of standing
readings, connects the two markers and adds up to the difference. `--brief` skips that. Each page's
checksum is verified as it's read from the disk.

**Only tested:**
- That the tables give back what was written, the index of names, and the printed words.
- That markers are unrelated just when no readings connect them (so no join or shortening loses a
  link), that a chain is always found, and withdrawal. These are compared with a plain model on
  generated histories.
- That a join of large groups changes four pages, and that a withdrawal leaves other groups alone.
- Surviving kills, power cuts, disk faults and other commands, on a simulated machine. Scripts also
  kill the real program as it shortens, race it against itself, and give it a million readings.
