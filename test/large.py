#!/usr/bin/env python3
"""Runs the built program on a level of 4096 x 4096 cells whose answers are known."""
import json
import os
import subprocess

SIDE, PIT, SPACING = 4096, 30, 128
PITS = (SIDE // SPACING) ** 2


def save(name, rows):
    with open(name, "wb") as file:
        file.write(b"P5 %d %d 65535\n" % (SIDE, SIDE))
        file.writelines(rows)


def row_of(height_at):
    return b"".join(height_at(x).to_bytes(2, "big") for x in range(SIDE))


def is_in_pit(position):
    return position % SPACING >= SPACING - PIT


flat, pitted = row_of(lambda x: 1000), row_of(lambda x: 0 if is_in_pit(x) else 1000)
save("floor", (pitted if is_in_pit(y) else flat for y in range(SIDE)))
save("ceiling", [row_of(lambda x: 2000)] * SIDE)

widths = [1, 8, PIT, PIT + 1, 200]
cast = [{"name": f"w{n}", "width": n, "height": 72, "step": 18, "jump": 45} for n in widths]
with open("cast", "w") as file:
    json.dump(cast, file)

arguments = "floor ceiling cast --start 130,130 --json"
ran = subprocess.run([os.environ["PROGRAM"], *arguments.split()], stdout=subprocess.PIPE)
assert ran.returncode == 1, ran.returncode

for width, found in zip(widths, json.loads(ran.stdout), strict=True):
    assert found["standing_cells"] == found["reachable_cells"] == (SIDE - width + 1) ** 2, width

    # A body that's wider than a pit walks over it.
    totals = {each["kind"]: each["total"] for each in found["hazards"] if each["total"] > 0}
    assert totals == ({"trap": PITS, "trap_drop": PITS} if width <= PIT else {}), (width, totals)
    for trap in found["hazards"][0]["largest"]:
        assert trap["area"]["cells"] == (PIT - width + 1) ** 2, (width, trap)
        assert trap["route"]["legs"][-1]["action"] == "drop", (width, trap)
