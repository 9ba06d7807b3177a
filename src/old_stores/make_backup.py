# How the store in backup/ was made, by `python3 make_backup.py PROGRAM backup` with a build of
# commit 135c558, which made no stamps. Never make it again.
import subprocess
import sys

subprocess.run([*sys.argv[1:], "init"], check=True)
subprocess.run([*sys.argv[1:], "load"], input=b"nail hearth 420\nfloor hearth -35\n", check=True)
