# Reviews

## 2027-01-08, of commit 0a53910

No wrong answer turned up in a store that only the commands had touched. There are four bugs. The first
two take a crash and then a restore that doesn't replace the whole folder, and the others are small.

### What I tried
- 44,000 commands on the built program, each compared with a separate model: tolerances, withdrawals,
  levels, ties, the largest numbers, and accented, long or option-like names. All agreed.
- 606 kills, disk errors and full disks, at the file calls of `load`, `withdraw`, `diff`, `tolerance` and
  `record`. Each change was all there or not there. Also Ctrl-C in a `load`, and 400 commands at once.
- Pages cut short, replaced in use or reached through a link, a store inside a store, piping the program
  into itself, and stores from earlier builds.
- Up to two million markers: in a line, in pairs, at random and all level. Also a million repeats of one
  reading, and a name of 10 MB. Nothing took over 13 s, and `levels` took 3.6 s at most.

### Bugs
Below, `killed heights …` kills the command once its journal is saved, and before it writes in place. It
stands for `strace -f -e inject=pwrite64:signal=KILL:when=2 heights …`. `old-heights` is a build of 135c558.

**1. After a killed `init`, an earlier build's backup reads as empty, and is then overwritten.**

    old-heights backup init
    printf 'nail hearth 420\nfloor hearth -35\n' | old-heights backup load
    killed heights dig init
    cp backup/* dig/
    heights dig check
    heights dig record a b 1

Both should exit with 3 until the journal is removed, as they do for a backup from this build (NOTES.md,
rule 9). Neither exception in NOTES.md applies, since this build wrote the journal and no changes lie between.
But `check` says `ok: 0 markers in 0 groups`, and `record` says `recorded reading 1`. The two restored
readings are then gone from `dig/pages`, with no warning. Had the backup been moved in, they'd be lost.

**2. A backup whose first page is damaged is mixed with a later journal, and gives a withdrawn difference.**

    heights dig init
    (echo 'nail hearth 420'; for i in $(seq 200); do echo p$i q$i 1; done) | heights dig load
    cp dig/pages backup
    heights dig withdraw 1
    heights dig record nail hearth 402
    killed heights dig record p200 q200 1
    printf X | dd of=backup bs=1 seek=2000 conv=notrunc
    cp backup dig/pages
    heights dig levels hearth
    heights dig diff nail hearth

Both should exit with 3, as they do without the damaged byte (rule 9). But `levels` gives `nail 420`, and
`diff` says 420 by reading 1, although reading 202 stands and says 402. Neither warns. `diff` also writes the
journal into the backup's pages and removes it. Only `check` said that anything was wrong.

**3. A STORE that's a plain file exits with 3.** Try `heights book.txt list` or `heights book.txt init`.
That's a mistake in the request, so README.md gives 2, and keeps 3 for a failed disk or a damaged store.
The message, `it isn't a folder`, is right.

**4. `init` doesn't bring back a small store that's all in its journal.** Run `heights dig init`,
`heights dig record a b 1`, `killed heights dig record c d 1`, `rm dig/pages` and `heights dig init`. The
journal has all five of the store's pages, so NOTES.md says that this succeeds. It exits with 3, and says
`the page file is cut short`.

### For the owner to decide
I saw each of these. Most are limits that README.md or NOTES.md names, but they could hurt.
- **An earlier build's backup can be mixed with a journal.** Do as in bug 2, with no damaged byte, and with
  `old-heights` for the commands before the killed one. `levels` gives 420 with no warning, while `list` has
  both 420 and 402 standing.
- **`levels`, `diff --brief` and `record` trust a stale page.** I put back an older copy of the page of
  markers, as a lost write would. The first two gave a withdrawn 420 for a standing 402, and `record`
  accepted 420 at a tolerance of 0. `diff` and `check` reported damage. Run `check` before levels go on a plan.
- **Names that look alike can hide a contradiction.** After `Süü peg 100`, `record` takes `Süü peg 250` if
  that name ends in an unseen joiner (U+200D), and `levels` shows what looks like one marker twice. A name may
  also have a blank Braille cell (U+2800), which looks like a space. An earlier build's two spellings of
  `Süd` look the same in `levels` too, as does its `Ås` with an angstrom sign once I record the usual `Ås`.
- **Two standing readings can be twice the tolerance apart.** At 5 mm, 100, 95 and 105 are all accepted.
- **A `pages` that's cut to nothing isn't called damage.** Commands say `there's no store in that folder; make
  one with init`, and `init` then succeeds, so I might not think to restore a backup.
- **My own file named `pages` is taken for a store.** `init` says that the store is damaged, or at 8 KiB that
  there's already one. The file is unharmed. My own `journal` gets the plainer `is in the way`.
- **Replacing `pages` during a `load` still ends in success.** It exits with 0, and warns that the change is
  saved but still in the journal. Later commands tell me to remove that journal, which has the only copy.
- **Readers can hold a change off for as long as they overlap.** Beside three loops of `levels` on a million
  markers, a `record` waited 19 s, until the loops ended.
