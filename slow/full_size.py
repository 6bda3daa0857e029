#!/usr/bin/env python3
"""Times a build on the full outdoor level, and checks that it gives the bytes that an earlier
build did: python3 slow/full_size.py PROGRAM

Then it times the level that has moats, with characters that leap. Each is also timed with --within.

It needs 5.5 GB of disk, which is why the gate only runs a small copy, in test/same_answers.py.
"""
import glob
import hashlib
import os
import subprocess
import sys
import tempfile
import time

EXPECTED = {
    "report.txt": "be80f537807bd54f",
    "maps/*.pbm": "ca1c85a2ca0adb62",
    "maps/*.png": "0cde1a62e705d2c8",
}

program = os.path.abspath(sys.argv[1])
generator = os.path.join(os.path.dirname(os.path.abspath(__file__)), "..", "test", "outdoors.py")


def time_level(folder, *kind):
    subprocess.run([sys.executable, generator, folder, "16384", *kind], check=True)
    os.chdir(folder)
    os.sync()
    parts = [["--within", part, "--out", "part"] for part in ["5000,5000,6999,6999", "1,1,16383,16383"]]
    for options in [*parts, [], ["--out", "maps"]]:
        times = []
        for _ in range(5):
            with open("report.txt", "wb") as report:
                began = time.monotonic()
                command = [program, *open("arguments").read().split(), *options]
                _, status, usage = os.wait4(subprocess.Popen(command, stdout=report).pid, 0)
                times.append(time.monotonic() - began)
            assert os.waitstatus_to_exitcode(status) == 1
        print(f"{sorted(times)[2]:.2f} s, {usage.ru_maxrss // 1024} MB", *kind, *options)


with tempfile.TemporaryDirectory() as folder:
    time_level(folder)

    for pattern, expected in EXPECTED.items():
        digest = hashlib.sha256()
        for path in sorted(glob.glob(pattern)):
            digest.update(open(path, "rb").read())
        assert digest.hexdigest()[:16] == expected, pattern

    time_level(folder, "leaps")
    assert "places that need a leap to get out" in open("report.txt").read()
