#!/usr/bin/env python3
"""Compares what the built program says of the outdoor level with a plain cell-by-cell check, which
is written from README.md: PROGRAM=... python3 test/plain_check.py [SIDE]
"""
import json
import multiprocessing
import os
import subprocess
import sys

sys.dont_write_bytecode = True
import outdoors

SIDE = int(sys.argv[1]) if len(sys.argv) > 1 else 530
LIMIT = 1000
WAYS = {"north": (0, -1), "east": (1, 0), "south": (0, 1), "west": (-1, 0)}
AROUND = [(dx, dy) for dx in (-1, 0, 1) for dy in (-1, 0, 1)]


def read_pgm(path):
    """Returns rows of heights."""
    _, _, maximum, body = open(path, "rb").read().split(b"\n", 3)
    size = 2 if int(maximum) > 255 else 1
    samples = [int.from_bytes(body[at : at + size], "big") for at in range(0, len(body), size)]
    return [samples[at : at + SIDE] for at in range(0, len(samples), SIDE)]


def read_pbm(path):
    """Returns a set of cells."""
    body = open(path, "rb").read().split(b"\n", 2)[2]
    stride = (SIDE + 7) // 8
    bits = ((at, i) for at, byte in enumerate(body) if byte for i in range(8) if byte & 0x80 >> i)
    return {(at % stride * 8 + i, at // stride) for at, i in bits}


def read_cell(text):
    return tuple(map(int, text.split(",")))


def moved(cell, way, times=1):
    return (cell[0] + times * way[0], cell[1] + times * way[1])


def over_footprints(pick, grid, width):
    """Picks a sample for each cell whose footprint is in the level, a row at a time."""
    inset, places = (width - 1) // 2, range(SIDE - width + 1)
    rows = [[pick(row[x : x + width]) for x in places] for row in grid]
    return {
        (x + inset, y + inset): pick(column)
        for y in places
        for x, column in enumerate(zip(*rows[y : y + width]))
    }


def search(seeds, ways, is_linked):
    found, waiting = set(seeds), list(seeds)
    while waiting:
        here = waiting.pop()
        for way in ways:
            there = moved(here, way)
            if there not in found and is_linked(here, there):
                found.add(there)
                waiting.append(there)
    return found


class Model:
    def __init__(self, who, starts):
        self.width, self.height, self.crouch = who["width"], who["height"], who["crouch"]
        self.step, self.jump, self.snag = who["step"], who["jump"], who["height"] // 16

        # Of the highest floors under a body, this picks a forbidden one if there is one.
        marked = map(list, map(zip, read_pgm("floor.pgm"), read_pgm("forbidden.pgm")))
        rests = over_footprints(max, marked, self.width)
        self.feet = {cell: height for cell, (height, _) in rests.items()}
        self.roof = over_footprints(min, read_pgm("ceiling.pgm"), self.width)

        fits = {cell for cell in rests if self.headroom(cell, cell) >= self.crouch}
        reached = search(fits & starts, WAYS.values(), self.can_move)
        self.trapped = reached - search(fits & starts, WAYS.values(), lambda a, b: self.can_move(b, a))
        self.masks = {
            "fits": fits,
            "stands": {cell for cell in fits if self.can_stand(cell)},
            "reachable": reached,
            "trap": self.trapped,
            "perch": {cell for cell in reached if rests[cell][1]},
            "leap_out": set(),
            **{kind: set() for kind in ["trap_drop", "safe_drop", "lip", "low_ceiling", "jut"]},
        }
        for cell in reached:
            for way in WAYS.values():
                for kind in self.warnings(cell, way):
                    self.masks[kind].add(cell)

    def headroom(self, a, b):
        return min(self.roof[a], self.roof[b]) - max(self.feet[a], self.feet[b])

    def can_stand(self, cell):
        return self.roof[cell] - self.feet[cell] >= self.height

    def can_move(self, a, b):
        if a not in self.feet or b not in self.feet or self.headroom(a, b) < self.crouch:
            return False
        rise = self.feet[b] - self.feet[a]
        return rise <= self.step or (rise <= self.jump and self.can_stand(a))

    def can_go(self, cell, way):
        return self.can_move(cell, moved(cell, way))

    def action(self, a, b):
        rise = self.feet[b] - self.feet[a]
        if abs(rise) > self.step:
            return "jump" if rise > 0 else "drop"
        return "walk" if self.headroom(a, b) >= self.height else "crawl"

    def warnings(self, a, way):
        b = moved(a, way)
        if not self.can_move(a, b):
            if any(self.is_caught(a, way, wall) for wall in [way[::-1], (-way[1], -way[0])]):
                yield "jut"
        elif not self.can_move(b, a):
            yield "trap_drop" if b in self.trapped else "safe_drop"
        if b in self.feet:
            excess, headroom = self.feet[b] - self.feet[a] - self.step, self.headroom(a, b)
            if 0 < excess <= self.snag and headroom >= self.crouch:
                yield "lip"
            if 0 < self.height - headroom <= self.snag and excess <= 0 and self.can_stand(a):
                yield "low_ceiling"

    def is_caught(self, cell, ahead, wall):
        here = moved(cell, wall, -1)
        if self.can_go(cell, wall) or not self.can_move(cell, here):
            return False
        for distance in range(1, 2 * self.width + 1):
            if not self.can_go(here, ahead):
                return False
            here = moved(here, ahead)
            if self.can_go(here, wall):
                return distance > 1 and not self.can_go(moved(here, wall), wall)
        return False

    def hazards(self, kind):
        """Returns each one's cells, largest first, and ties in reading order."""
        cells, seen, found = self.masks[kind], set(), []

        def is_linked(a, b):
            return b in cells and (kind != "trap" or self.can_move(a, b) or self.can_move(b, a))

        for cell in sorted(cells, key=lambda cell: cell[::-1]):
            if cell not in seen:
                found.append(search([cell], WAYS.values() if kind == "trap" else AROUND, is_linked))
                seen |= found[-1]
        return sorted(found, key=len, reverse=True)

    def follow(self, route):
        here = read_cell(route["start"])
        for leg in route["legs"]:
            assert read_cell(leg["from"]) == here, leg
            for _ in range(leg["cells"]):
                there = moved(here, WAYS[leg["direction"]])
                assert self.can_move(here, there) and self.action(here, there) == leg["action"], leg
                here = there
        assert read_cell(route["end"]) == here, route
        return here


def check(who, starts, findings):
    """Returns the kinds of hazard that the character meets."""
    model = Model(who, starts)
    for name, cells in model.masks.items():
        wrong = read_pbm(f"maps/{who['name']}.{name}.pbm") ^ cells
        assert not wrong, (who["name"], name, min(wrong))

    for listing in findings["hazards"]:
        hazards = model.hazards(listing["kind"])
        assert listing["total"] == len(hazards), (who["name"], listing["kind"])
        for spot, cells in zip(listing["largest"], hazards[:LIMIT], strict=True):
            assert read_cell(spot["area"]["first"]) in cells, spot
            assert spot["area"]["cells"] == len(cells), spot
            if listing["kind"] in ("trap", "perch"):
                route = spot["route"]
                assert read_cell(route["start"]) in starts and model.follow(route) in cells, spot
    return {listing["kind"] for listing in findings["hazards"] if listing["total"]}


if __name__ == "__main__":
    outdoors.write(".", SIDE)
    arguments = f"{open('arguments').read()} --limit {LIMIT} --out maps --json".split()
    ran = subprocess.run([os.environ["PROGRAM"], *arguments], stdout=subprocess.PIPE)
    assert ran.returncode == 1, ran.returncode

    starts = {read_cell(word) for word in arguments if "," in word}
    reports = zip(outdoors.CAST, json.loads(ran.stdout), strict=True)
    jobs = [(who, starts, findings) for who, findings in reports]
    with multiprocessing.Pool(3) as pool:
        kinds = set().union(*pool.starmap(check, jobs))
    assert len(kinds) == 7, f"the level only has {kinds}"
