#!/usr/bin/env python3
# Kills real queries as they shorten chains, and checks that no difference changes.
import os
import random
import subprocess
import time

COMMAND = [os.environ["PROGRAM"], "dig"]
DEPTH = 14
COUNT = 1 << DEPTH


def run(*arguments, book=""):
    done = subprocess.run([*COMMAND, *arguments], input=book, text=True, stdout=subprocess.PIPE)
    done.check_returncode()
    return done.stdout


# Joining pairs, and then pairs of pairs, makes the deepest tree. Marker n is n * n mm high.
book = ""
for half in (1 << level for level in range(DEPTH)):
    for low in range(0, COUNT, 2 * half):
        book += f"m{low} m{low + half} {low ** 2 - (low + half) ** 2}\n"

run("init")
run("load", book=book)

start = time.monotonic()
run("diff", "m0", "m4096", "--brief")
query_time = time.monotonic() - start

random.seed(1)
for _ in range(300):
    low, high = sorted(random.sample(range(COUNT), 2))
    query = ["diff", f"m{high}", f"m{low}", "--brief"]
    victim = subprocess.Popen(COMMAND + query, stdout=subprocess.DEVNULL)
    time.sleep(random.uniform(0, query_time))
    victim.kill()
    victim.wait()
    assert run(*query) == f"m{high} is {high ** 2 - low ** 2} mm above m{low}\n"

assert run("check") == "ok: 16,384 markers in 1 group, 16,383 standing readings, 0 withdrawn\n"
assert os.listdir("dig") == ["pages"], os.listdir("dig")
