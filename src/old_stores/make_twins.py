# How the store in twins/ was made, by `python3 make_twins.py PROGRAM twins` with a build of commit
# 64c121f, which took each spelling of a name for a marker of its own. Never make it again.
import subprocess
import sys

book = """\
S\u00fcd peg 100
Su\u0308d peg 250
Ho\u0308he peg 30
\u212bs peg 4
"""

subprocess.run([*sys.argv[1:], "init"], check=True)
subprocess.run([*sys.argv[1:], "load"], input=book.encode(), check=True)
