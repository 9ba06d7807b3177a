# Reviews

## 2027-01-08, of commit 0a53910

No wrong answer turned up in a store that only the commands had touched. There are four bugs. The first
two take a crash and then a restore that doesn't replace the whole folder, and the others are small.

### What I tried
- 44,000 commands on the built program, each compared with a separate model: tolerances, withdrawals,
  levels, ties, the largest numbers, and accented, long or option-like names. All agreed.
- 606 kills, disk errors and full disks, at the file calls of `load`, `withdraw`, `diff`, `tolerance` and
  `record`. Each change was all there or not there. Also Ctrl-C in a `load`, and 400 commands at once.
- Pages cut short, replaced in use or reached through a link, a store inside a store, piping the program
  into itself, and stores from earlier builds.
- Up to two million markers: in a line, in pairs, at random and all level. Also a million repeats of one
  reading, and a name of 10 MB. Nothing took over 13 s, and `levels` took 3.6 s at most.

### Bugs
Below, `killed heights …` kills the command once its journal is saved, and before it writes in place. It
stands for `strace -f -e inject=pwrite64:signal=KILL:when=2 heights …`. `old-heights` is a build of 135c558.

**1. After a killed `init`, an earlier build's backup reads as empty, and is then overwritten.**

    old-heights backup init
    printf 'nail hearth 420\nfloor hearth -35\n' | old-heights backup load
    killed heights dig init
    cp backup/* dig/
    heights dig check
    heights dig record a b 1

Both should exit with 3 until the journal is removed, as they do for a backup from this build (NOTES.md,
rule 9). Neither exception in NOTES.md applies, since this build wrote the journal and no changes lie between.
But `check` says `ok: 0 markers in 0 groups`, and `record` says `recorded reading 1`. The two restored
readings are then gone from `dig/pages`, with no warning. Had the backup been moved in, they'd be lost.

**2. A backup whose first page is damaged is mixed with a later journal, and gives a withdrawn difference.**

    heights dig init
    (echo 'nail hearth 420'; for i in $(seq 200); do echo p$i q$i 1; done) | heights dig load
    cp dig/pages backup
    heights dig withdraw 1
    heights dig record nail hearth 402
    killed heights dig record p200 q200 1
    printf X | dd of=backup bs=1 seek=2000 conv=notrunc
    cp backup dig/pages
    heights dig levels hearth
    heights dig diff nail hearth

Both should exit with 3, as they do without the damaged byte (rule 9). But `levels` gives `nail 420`, and
`diff` says 420 by reading 1, although reading 202 stands and says 402. Neither warns. `diff` also writes the
journal into the backup's pages and removes it. Only `check` said that anything was wrong.

**3. A STORE that's a plain file exits with 3.** Try `heights book.txt list` or `heights book.txt init`.
That's a mistake in the request, so README.md gives 2, and keeps 3 for a failed disk or a damaged store.
The message, `it isn't a folder`, is right.

**4. `init` doesn't bring back a small store that's all in its journal.** Run `heights dig init`,
`heights dig record a b 1`, `killed heights dig record c d 1`, `rm dig/pages` and `heights dig init`. The
journal has all five of the store's pages, so NOTES.md says that this succeeds. It exits with 3, and says
`the page file is cut short`.

### For the owner to decide
I saw each of these. Most are limits that README.md or NOTES.md names, but they could hurt.
- **An earlier build's backup can be mixed with a journal.** Do as in bug 2, with no damaged byte, and with
  `old-heights` for the commands before the killed one. `levels` gives 420 with no warning, while `list` has
  both 420 and 402 standing.
- **`levels`, `diff --brief` and `record` trust a stale page.** I put back an older copy of the page of
  markers, as a lost write would. The first two gave a withdrawn 420 for a standing 402, and `record`
  accepted 420 at a tolerance of 0. `diff` and `check` reported damage. Run `check` before levels go on a plan.
- **Names that look alike can hide a contradiction.** After `Süü peg 100`, `record` takes `Süü peg 250` if
  that name ends in an unseen joiner (U+200D), and `levels` shows what looks like one marker twice. A name may
  also have a blank Braille cell (U+2800), which looks like a space. An earlier build's two spellings of
  `Süd` look the same in `levels` too, as does its `Ås` with an angstrom sign once I record the usual `Ås`.
- **Two standing readings can be twice the tolerance apart.** At 5 mm, 100, 95 and 105 are all accepted.
- **A `pages` that's cut to nothing isn't called damage.** Commands say `there's no store in that folder; make
  one with init`, and `init` then succeeds, so I might not think to restore a backup.
- **My own file named `pages` is taken for a store.** `init` says that the store is damaged, or at 8 KiB that
  there's already one. The file is unharmed. My own `journal` gets the plainer `is in the way`.
- **Replacing `pages` during a `load` still ends in success.** It exits with 0, and warns that the change is
  saved but still in the journal. Later commands tell me to remove that journal, which has the only copy.
- **Readers can hold a change off for as long as they overlap.** Beside three loops of `levels` on a million
  markers, a `record` waited 19 s, until the loops ended.

## 2027-01-08, a second review, of commit 67b5136

The code is the same, so the four bugs above are still open. Again no wrong answer turned up on a healthy
disk. There are four more bugs. The first two lose a reading, but each takes a disk fault, and the others
are small.

### What I tried
- Faults upon faults: 17,880 commands in histories of 40, each with a kill or an error set on a file call,
  and 7,300 of them leaving a journal for the next. Each change was all there or not there, and `levels`
  agreed with a separate model. The only panics were the runtime's, at its start, when I made `fcntl` fail
  on the standard streams, which no disk can do.
- 13,191 stores with one to three stale pages. Nothing panicked, and where `check` passed, `levels` agreed
  with `list`. But see bug 2.
- Every Unicode code point in a name, composed and decomposed. Odd numbers and line endings. Books from
  pipes, links and a terminal that hangs up. Closed and non-blocking streams, and signals during a wait.
- Six million markers, in a store of 936 MB that outgrows the cache: 26 s to load, and 2.3 s for `levels`.
  Also a million misses, and a refused book with a chain of half a million lines, in 11 s at most.
- Refused writes, but only as injected errors, since I ran as root. I didn't try real power cuts.

### Bugs
Below, `stuck heights …` lets the command save its journal, but not write in place, as when `pages` is
write-protected. It stands for `strace -f -e inject=pwrite64:error=EIO:when=2+ heights …`.

**1. After a journal has been stuck for 503 commands, a refreshed backup loses a saved reading.**

    heights dig init
    stuck heights dig record nail hearth 420
    for i in $(seq 502); do stuck heights dig diff nail hearth; done
    cp -r dig backup
    heights dig record peg ditch 900
    cp -r dig/. backup
    rm -r dig; cp -r backup dig
    heights dig check
    heights dig list
    heights dig record wall tbm 5

The second copy leaves the old journal in `backup`, beside newer pages. So the last three commands should
exit with 3 until that journal is removed, as they do with 501 in place of 502 (NOTES.md, rule 9). Only this
build was used, no page is damaged, and the whole folder was copied and replaced, as README.md says.
But `check` says ok, and `list` has only reading 1, although `peg ditch 900` was saved with no warning
before the second copy. `record` then gives the number 2 to another reading.

**2. `check` passes a store whose first page is stale, though a reading is gone and other commands fail.**

    heights dig init
    heights dig record nail hearth 420
    head -c 4096 dig/pages > first
    heights dig record peg ditch 900
    dd if=first of=dig/pages conv=notrunc
    heights dig check

That's what one lost write would leave. `check` should exit with 3, since README.md offers it as the way to
find a stale page. But it says `ok: 2 markers in 1 group, 1 standing reading, 0 withdrawn`, and `list` and
`levels nail` leave out the second reading and its markers with no warning. Yet the damage can be seen:
`diff peg ditch`, `record peg ditch 900` and even `record wall tbm 5` all exit with 3, and say `the store is
damaged: record 2 of name_index is missing`. After those, `check` still says ok.

**3. A disk error in reading a field book exits with 2.** With any book, run
`strace -f -P book -e inject=read,pread64:error=EIO heights dig load book`. README.md gives 3 if the disk
fails, and keeps 2 for a mistake in the request. Nothing is recorded, which is right.

**4. Two invisible characters are let into new names.** After `record Süü peg 100`, run
`heights dig record $'Süü\u17b4' peg 250`, or the same with U+17B5. These are Khmer's invisible vowels, and
neither is a joiner or a variation selector, so NOTES.md says that the name is refused, as it is with
U+200B. But the reading is recorded, under a second marker.

### For the owner to decide
I saw each of these, and none is in the list above.
- **A book that's cut short can give a wrong reading.** If `nail hearth 420` is cut to `nail hearth 42`, with
  no line ending, `load` records 42 mm and says nothing. So it does when the program that feeds it fails there.
- **A heading can pass for a reading.** `# trench 3` is recorded as `# is 3 mm above trench`. The two markers
  then stay in `levels` for good, even if I withdraw it.
- **A book that's loaded twice outlives a withdrawal.** After `withdraw 1`, `diff` gives the same 420 by the
  copy. The only hint from `withdraw` is `still holds together`.
- **Copying a backup in doesn't undo a killed change.** I made a backup, killed `withdraw 1` once its journal
  was saved, and ran `cp backup/* dig/`. Reading 1 was still withdrawn, with no warning.
- **A copy of `pages` alone can hold half a change.** After a `withdraw` was killed between two pages, such a
  copy gave 402 in `levels`, while its `list` had the older 420 standing. `check` did report that.
- **A backup made of hard links, as by `cp -al`, changes with the store.** A later withdrawal showed in both.
- **The permissions of `pages` don't cover the journal.** If `pages` can't be opened for writing, `withdraw`
  still succeeds, with a warning. If `pages` has mode 600, a leftover journal has 644, and holds readings.
- **My own file named `journal`, put into a store later, is called damage.** `list` says `the store is
  damaged: the journal is cut short`, so I might restore an older backup when moving that file would do.
- **`record -h peg 1` prints the help and exits with 0,** so a script would take it as recorded. A marker
  named `-h` works after `--`, which neither the help nor README.md mentions.
