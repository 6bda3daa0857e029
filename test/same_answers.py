#!/usr/bin/env python3
"""Checks that a small copy of the outdoor level gives the same bytes as an earlier build did.

slow/plain_check.sh checks that this level's masks and routes are right.
"""
import glob
import hashlib
import os
import subprocess
import sys

sys.dont_write_bytecode = True
import outdoors

EXPECTED = {
    "*.pgm": "e7b0d54b3a74ed1a",
    "report.txt": "4f795cf49337f829",
    "maps/*.pbm": "8779b1ce849f31cd",
    "maps/*.png": "22aefc3c120ee2bd",
}

outdoors.write(".", side=2100)
arguments = open("arguments").read().split() + ["--limit", "1000", "--out", "maps"]
with open("report.txt", "wb") as report:
    assert subprocess.run([os.environ["PROGRAM"], *arguments], stdout=report).returncode == 1

for pattern, expected in EXPECTED.items():
    contents = b"".join(open(path, "rb").read() for path in sorted(glob.glob(pattern)))
    found = hashlib.sha256(contents).hexdigest()[:16]
    assert found == expected, f"{pattern} has the digest {found}"
