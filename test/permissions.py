#!/usr/bin/env python3
"""Runs the program with no more than an ordinary user's rights, on a real disk, since the simulated
one has no sticky folders. Only root can set up a colleague's file."""
import os
import subprocess
import sys
from pathlib import Path

if os.geteuid() != 0:
    Path(os.environ["SKIP_FILE"]).write_text("only root can give a file to a colleague")
    sys.exit()

COMMAND = ["setpriv", "--bounding-set=-all", "--inh-caps=-all", os.environ["PROGRAM"]]
COLLEAGUE = 1234

os.mkdir("shared")
Path("notes.txt").write_text("the old notebook")
Path("shared/key.svg").write_text("the old key")
for name, mode in ("shared", 0o3775), ("shared/key.svg", 0o664):
    os.chown(name, COLLEAGUE, os.getegid())
    os.chmod(name, mode)

arguments = "--seed 2 --notebook notes.txt --stereonet shared/key.svg".split()
result = subprocess.run(COMMAND + arguments, capture_output=True, text=True)
assert result.returncode == 3 and "access is denied" in result.stderr
assert Path("shared/key.svg").read_text() == "the old key"
assert Path("notes.txt").read_text() == "the old notebook"
