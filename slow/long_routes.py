#!/usr/bin/env python3
"""Measures a build's memory on a level whose routes each cross millions of cells:
python3 slow/long_routes.py PROGRAM

The level is one corridor that winds from north to south, with a row of pits at its end. The gate
doesn't run this, since memory depends on the machine.
"""
import json
import os
import subprocess
import sys
import tempfile

SIDE, GROUND, WALL = 2048, 50, 255
MOST_MEGABYTES = 400


def floor_row(y):
    if y == SIDE - 1:
        return bytes(0 if x % 50 == 7 else GROUND for x in range(SIDE))
    if y % 2 == 0:
        return bytes([GROUND]) * SIDE
    row = bytearray([WALL]) * SIDE
    row[-1 if y % 4 == 1 else 0] = GROUND
    return row


program = os.path.abspath(sys.argv[1])
with tempfile.TemporaryDirectory() as folder:
    os.chdir(folder)
    for name, row_at in [("floor", floor_row), ("ceiling", lambda _: bytes([WALL]) * SIDE)]:
        with open(name, "wb") as file:
            file.write(b"P5 %d %d 255\n" % (SIDE, SIDE))
            file.writelines(map(row_at, range(SIDE)))
    with open("cast", "w") as file:
        json.dump([dict(name=name, width=1, height=20, step=2, jump=5) for name in "abcdef"], file)

    with open("report", "wb") as report:
        command = [program, *"floor ceiling cast --start 0,0 --json".split()]
        _, status, usage = os.wait4(subprocess.Popen(command, stdout=report).pid, 0)
    assert os.waitstatus_to_exitcode(status) == 1
    for found in json.load(open("report")):
        routes = [trap["route"] for trap in found["hazards"][0]["largest"]]
        assert len(routes) == 10
        assert all(sum(leg["cells"] for leg in each["legs"]) > SIDE**2 // 3 for each in routes)

    print(f"{usage.ru_maxrss // 1024} MB")
    assert usage.ru_maxrss // 1024 <= MOST_MEGABYTES
