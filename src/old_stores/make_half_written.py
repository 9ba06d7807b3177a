# How the store in half_written/ was made, by `python3 make_half_written.py PROGRAM half_written` with
# a build of commit 135c558. Its last change is in the journal, and only partly written in place.
#
# It stands for the stores that users already have, so never make it again. A new layout gets a
# folder of its own.
import resource
import signal
import subprocess
import sys


def run(*arguments, book="", before=None):
    subprocess.run([*sys.argv[1:], *arguments], input=book, text=True, check=True, preexec_fn=before)


def limit_file_size():
    signal.signal(signal.SIGXFSZ, signal.SIG_IGN)
    resource.setrlimit(resource.RLIMIT_FSIZE, (40_000, 40_000))


# Readings 1 to 127 make the deepest tree of 128 pegs, in which peg n is n * n mm high.
book = ""
for half in (1 << level for level in range(7)):
    for low in range(0, 128, 2 * half):
        book += f"peg{low} peg{low + half} {low ** 2 - (low + half) ** 2}\n"

book += """\
peg100 Süd/a-name-that-fills-three-records 9223372036854775807
pit Süd/a-name-that-fills-three-records -9223372036854775808
nail hearth 420
floor hearth -35
nail floor 455
stray nail 1
"""

run("init")
run("load", book=book)
run("withdraw", "133")
run("diff", "peg0", "peg127", "--brief")

# The limit stops this change partway through being written in place, so its journal stays.
run("record", "wall", "floor", "7", before=limit_file_size)
