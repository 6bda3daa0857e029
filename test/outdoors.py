"""Writes the outdoor level that the program is timed on: python3 test/outdoors.py FOLDER [SIDE [leaps]]

Cells are 10 cm, and heights are in centimeters. The file `arguments` has the command line. With
`leaps`, the characters leap, and some plots have an island in a moat.
"""
import json
import math
import os
import random
import sys
from array import array

PLOT, SKY = 128, 60000
CAST = [
    dict(name="drone", width=3, height=60, crouch=60, step=15, jump=60),
    dict(name="scout", width=5, height=165, crouch=95, step=35, jump=120),
    dict(name="soldier", width=7, height=185, crouch=115, step=40, jump=100),
    dict(name="heavy", width=10, height=220, crouch=160, step=45, jump=70),
    dict(name="brute", width=16, height=280, crouch=200, step=55, jump=90),
    dict(name="mech", width=24, height=400, crouch=320, step=80, jump=150),
]
LEAPERS = [dict(who, leap=leap) for who, leap in zip(CAST, [20, 45, 40, 25, 30, 35])]


class Level:
    def __init__(self, side, rng):
        self.side, self.rng = side, rng
        self.floor = list(self.rolling_ground())
        self.ceiling = [array("H", [SKY]) * side for _ in range(side)]
        self.forbidden = [array("B", [0]) * side for _ in range(side)]

    def rolling_ground(self):
        """Rows are added as long integers, with a cell in each 16 bits."""
        side, rng = self.side, self.rng
        waves = [
            array("H", (int(size * (1 + math.sin(i / length))) for i in range(2 * side)))
            for size, length in [(300, 410), (120, 170)]
        ]
        grit = array("H", (rng.randrange(5) for _ in range(8 * side)))
        for y in range(side):
            rise = array("H", [int(1000 + 200 * math.sin(y / 290))]) * side
            parts = [(rise, 0), (waves[0], y // 2), (waves[1], side - y), (grit, rng.randrange(7 * side))]
            total = sum(int.from_bytes(part[at : at + side], sys.byteorder) for part, at in parts)
            yield array("H", total.to_bytes(2 * side, sys.byteorder))

    def fill(self, grid, x, y, columns, rows, value):
        run = array(grid[0].typecode, [value]) * columns
        for row in grid[y : y + rows]:
            row[x : x + columns] = run

    def house(self, x, y, columns, rows, base):
        self.fill(self.floor, x, y, columns, rows, base + 450)
        self.fill(self.ceiling, x, y, columns, rows, base + 450)
        rooms = [(x + 2, y + 2, columns - 4, rows - 4, self.rng.randrange(240, 430))]
        for door_y in (y, y + rows - 2):
            width = self.rng.randrange(8, 28)
            door_x = x + self.rng.randrange(3, columns - width - 2)
            rooms.append((door_x, door_y, width, 2, self.rng.choice([120, 160, 180, 210, 270, 390])))
        for *box, headroom in rooms:
            self.fill(self.floor, *box, base + 10)
            self.fill(self.ceiling, *box, base + 10 + headroom)

    def platform(self, x, y, columns, rows, base):
        steps, riser = self.rng.randrange(5, 9), self.rng.randrange(14, 26)
        for i in range(steps):
            self.fill(self.floor, x + 3 * i, y + 4, 3, 26, base + riser * (i + 1))
        self.fill(self.floor, x + 3 * steps, y, columns - 3 * steps, rows, base + riser * steps)

    def roof(self, x, y, columns, rows, base):
        height = self.rng.randrange(150, 400)
        self.fill(self.floor, x + 10, y, columns - 10, rows, base + height)
        self.fill(self.forbidden, x + 10, y, columns - 10, rows, 1)
        if self.rng.random() < 0.1:
            for i in range(2):
                self.fill(self.floor, x + 5 * i, y + 5, 5, 10, base + height * (i + 1) // 3)

    def pit(self, x, y, columns, rows, base):
        self.fill(self.floor, x, y, columns - 15, rows - 15, base - self.rng.randrange(40, 300))

    def moat(self, x, y, columns, rows, base):
        gap, top = self.rng.randrange(12, 22), base + self.rng.randrange(-80, 80)
        self.fill(self.floor, x, y, columns, rows, base - self.rng.randrange(90, 300))
        self.fill(self.floor, x + gap, y + gap, columns - 2 * gap, rows - 2 * gap, top)

    def scatter(self, x, y, columns, rows, base):
        for _ in range(self.rng.randrange(5, 12)):
            west, north = x + self.rng.randrange(columns - 10), y + self.rng.randrange(rows - 10)
            size, top = self.rng.randrange(3, 12), base + self.rng.randrange(15, 140)
            is_rock = self.rng.random() < 0.5
            for i in range(size):
                inset = round(size / 2 - math.sqrt((i + 0.5) * (size - i - 0.5))) if is_rock else 0
                self.fill(self.floor, west + inset, north + i, size - 2 * inset, 1, top)


def write(folder, side, has_leaps=False):
    rng = random.Random(1)
    level = Level(side, rng)
    builders = [level.house, level.platform, level.roof, level.pit, level.scatter]
    if has_leaps:
        builders.append(level.moat)
    for north in range(0, side - PLOT + 1, PLOT):
        for west in range(0, side - PLOT + 1, PLOT):
            columns, rows = rng.randrange(45, 80), rng.randrange(45, 80)
            x, y = west + rng.randrange(28, PLOT - columns), north + rng.randrange(28, PLOT - rows)
            build = rng.choice(builders)
            build(x, y, columns, rows, level.floor[y + rows // 2][x + columns // 2])

    os.makedirs(folder, exist_ok=True)
    for name, maximum in [("floor", 65535), ("ceiling", 65535), ("forbidden", 255)]:
        with open(f"{folder}/{name}.pgm", "wb") as file:
            file.write(b"P5\n%d %d\n%d\n" % (side, side, maximum))
            for row in getattr(level, name):
                if sys.byteorder == "little":
                    row.byteswap()
                file.write(row)
    with open(f"{folder}/characters.json", "w") as file:
        json.dump(LEAPERS if has_leaps else CAST, file)

    corners = [[rng.randrange(side // PLOT) * PLOT + 13 for _ in "xy"] for _ in range(16)]
    starts = " ".join(f"--start {x},{y}" for x, y in corners)
    with open(f"{folder}/arguments", "w") as file:
        file.write(f"floor.pgm ceiling.pgm characters.json --forbidden forbidden.pgm {starts}\n")


if __name__ == "__main__":
    write(sys.argv[1], int(sys.argv[2]) if len(sys.argv) > 2 else 16384, sys.argv[3:] == ["leaps"])
