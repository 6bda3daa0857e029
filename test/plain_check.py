#!/usr/bin/env python3
"""Compares what the built program says of the outdoor level with a plain cell-by-cell check, which
is written from README.md: PROGRAM=... python3 test/plain_check.py [SIDE]
"""
import json
import multiprocessing
import os
import subprocess
import sys

sys.dont_write_bytecode = True
import outdoors

SIDE = int(sys.argv[1]) if len(sys.argv) > 1 else 530
LIMIT = 1000
WHOLE, DISTRICT = (0, 0, SIDE - 1, SIDE - 1), (70, 200, 333, 455)
WAYS = {"north": (0, -1), "east": (1, 0), "south": (0, 1), "west": (-1, 0)}
AROUND = [(dx, dy) for dx in (-1, 0, 1) for dy in (-1, 0, 1)]


def read_pgm(path):
    """Returns rows of heights."""
    _, _, maximum, body = open(path, "rb").read().split(b"\n", 3)
    size = 2 if int(maximum) > 255 else 1
    samples = [int.from_bytes(body[at : at + size], "big") for at in range(0, len(body), size)]
    return [samples[at : at + SIDE] for at in range(0, len(samples), SIDE)]


def read_pbm(path, part):
    """Returns a set of the level's cells."""
    west, north, east, south = part
    _, size, body = open(path, "rb").read().split(b"\n", 2)
    assert size == b"%d %d" % (east - west + 1, south - north + 1), (path, size)
    stride = (east - west + 8) // 8
    bits = ((at, i) for at, byte in enumerate(body) if byte for i in range(8) if byte & 0x80 >> i)
    return {(west + at % stride * 8 + i, north + at // stride) for at, i in bits}


def cut(cells, part):
    west, north, east, south = part
    return {(x, y) for x, y in cells if west <= x <= east and north <= y <= south}


def read_cell(text):
    return tuple(map(int, text.split(",")))


def moved(cell, way, times=1):
    return (cell[0] + times * way[0], cell[1] + times * way[1])


def over_footprints(pick, grid, width):
    """Picks a sample for each cell whose footprint is in the level, a row at a time."""
    inset, places = (width - 1) // 2, range(SIDE - width + 1)
    rows = [[pick(row[x : x + width]) for x in places] for row in grid]
    return {
        (x + inset, y + inset): pick(column)
        for y in places
        for x, column in enumerate(zip(*rows[y : y + width]))
    }


def search(seeds, links):
    found, waiting = set(seeds), list(seeds)
    while waiting:
        for there in links(waiting.pop()):
            if there not in found:
                found.add(there)
                waiting.append(there)
    return found


class Model:
    def __init__(self, who, starts):
        self.width, self.height, self.crouch = who["width"], who["height"], who["crouch"]
        self.step, self.jump, self.snag = who["step"], who["jump"], who["height"] // 16
        self.leap = who.get("leap", 0)
        self.floor, self.ceiling = read_pgm("floor.pgm"), read_pgm("ceiling.pgm")

        # Of the highest floors under a body, this picks a forbidden one if there is one.
        marked = map(list, map(zip, self.floor, read_pgm("forbidden.pgm")))
        rests = over_footprints(max, marked, self.width)
        self.feet = {cell: height for cell, (height, _) in rests.items()}
        self.roof = over_footprints(min, self.ceiling, self.width)

        fits = {cell for cell in rests if self.headroom(cell, cell) >= self.crouch}
        self.landings, self.takeoffs = {}, {}
        for cell in fits if self.leap else []:
            for way in WAYS.values():
                for landing in self.leaps_toward(cell, way):
                    self.landings.setdefault(cell, []).append(landing)
                    self.takeoffs.setdefault(landing, []).append(cell)

        reached = search(fits & starts, self.after)
        walks_back = search(fits & starts, self.before_on_foot)
        self.trapped = reached - (search(fits & starts, self.before) if self.leap else walks_back)
        self.masks = {
            "fits": fits,
            "stands": {cell for cell in fits if self.can_stand(cell)},
            "reachable": reached,
            "trap": self.trapped,
            "perch": {cell for cell in reached if rests[cell][1]},
            "leap_out": reached - self.trapped - walks_back,
            **{kind: set() for kind in ["trap_drop", "safe_drop", "lip", "low_ceiling", "jut"]},
        }
        for cell in reached:
            for way in WAYS.values():
                for kind in self.warnings(cell, way):
                    self.masks[kind].add(cell)

    def headroom(self, a, b):
        return min(self.roof[a], self.roof[b]) - max(self.feet[a], self.feet[b])

    def can_stand(self, cell):
        return self.roof[cell] - self.feet[cell] >= self.height

    def can_move(self, a, b):
        if a not in self.feet or b not in self.feet or self.headroom(a, b) < self.crouch:
            return False
        rise = self.feet[b] - self.feet[a]
        return rise <= self.step or (rise <= self.jump and self.can_stand(a))

    def falls_away(self, edge, beside):
        return edge in self.feet and beside in self.feet and self.feet[beside] < self.feet[edge] - self.step

    def leaps_toward(self, a, way):
        if not self.falls_away(a, moved(a, way)) or not self.can_stand(a):
            return
        for distance in range(2, self.leap + 1):
            b = moved(a, way, distance)
            if self.falls_away(b, moved(b, way, -1)) and self.feet[b] <= self.feet[a] + self.jump:
                height = max(self.feet[a], self.feet[b])
                line = (moved(a, way, i) for i in range(distance + 1))
                if all(self.feet[cell] <= height <= self.roof[cell] - self.crouch for cell in line):
                    yield b

    def after(self, a):
        neighbors = (moved(a, way) for way in WAYS.values())
        return [b for b in neighbors if self.can_move(a, b)] + self.landings.get(a, [])

    def before_on_foot(self, b):
        neighbors = (moved(b, way) for way in WAYS.values())
        return [a for a in neighbors if self.can_move(a, b)]

    def before(self, b):
        return self.before_on_foot(b) + self.takeoffs.get(b, [])

    def can_go(self, cell, way):
        return self.can_move(cell, moved(cell, way))

    def action(self, a, b):
        rise = self.feet[b] - self.feet[a]
        if abs(rise) > self.step:
            return "jump" if rise > 0 else "drop"
        return "walk" if self.headroom(a, b) >= self.height else "crawl"

    def warnings(self, a, way):
        b = moved(a, way)
        if not self.can_move(a, b):
            if any(self.is_caught(a, way, wall) for wall in [way[::-1], (-way[1], -way[0])]):
                yield "jut"
        elif not self.can_move(b, a):
            yield "trap_drop" if b in self.trapped else "safe_drop"
        if b in self.feet:
            excess, headroom = self.feet[b] - self.feet[a] - self.step, self.headroom(a, b)
            if 0 < excess <= self.snag and headroom >= self.crouch:
                yield "lip"
            if 0 < self.height - headroom <= self.snag and excess <= 0 and self.can_stand(a):
                yield "low_ceiling"

    def is_caught(self, cell, ahead, wall):
        return self.meets_bump(cell, ahead, wall) or self.can_sidestep(cell, ahead, wall)

    def is_wall(self, body, x, y):
        if not (0 <= x < SIDE and 0 <= y < SIDE):
            return True
        feet, floor = self.feet[body], self.floor[y][x]
        climb = max(self.step, self.jump) if self.can_stand(body) else self.step
        return floor > feet + climb or self.ceiling[y][x] < max(feet, floor) + self.crouch

    def meets_bump(self, cell, ahead, wall):
        corner = cell
        for way in (ahead, wall):
            corner = moved(corner, way, (self.width - (sum(way) < 0)) // 2)

        def walls(out, *steps):
            """Looks along a line that's some cells out from the wall, from the body's front."""
            return [self.is_wall(cell, *moved(moved(corner, wall, 1 - out), ahead, i)) for i in steps]

        return all(walls(0, 0)) and any(
            walls(1, *range(1, n + 2)) == [True] * n + [False]
            and not any(walls(2, *range(n + 2)))
            and all(walls(0, n + 1))
            and any(walls(0, -1, n + 2))
            for n in range(1, self.width + 1)
        )

    def can_sidestep(self, cell, ahead, wall):
        here = moved(cell, wall, -1)
        if self.can_go(cell, wall) or not self.can_move(cell, here):
            return False
        for distance in range(1, 2 * self.width + 1):
            if not self.can_go(here, ahead):
                return False
            here = moved(here, ahead)
            if self.can_go(here, wall):
                return distance > 1 and not self.can_go(moved(here, wall), wall)
        return False

    def hazards(self, kind, part):
        """Returns each one's cells, largest first, and ties in reading order."""
        cells, seen, found = cut(self.masks[kind], part), set(), []

        def links(a):
            near = self.after(a) + self.before(a) if kind == "trap" else [moved(a, way) for way in AROUND]
            return [b for b in near if b in cells]

        for cell in sorted(cells, key=lambda cell: cell[::-1]):
            if cell not in seen:
                found.append(search([cell], links))
                seen |= found[-1]
        return sorted(found, key=len, reverse=True)

    def follow(self, route):
        here = read_cell(route["start"])
        for leg in route["legs"]:
            assert read_cell(leg["from"]) == here, leg
            if leg["action"] == "leap":
                there = moved(here, WAYS[leg["direction"]], leg["cells"])
                assert there in self.landings[here], leg
                here = there
                continue
            for _ in range(leg["cells"]):
                there = moved(here, WAYS[leg["direction"]])
                assert self.can_move(here, there) and self.action(here, there) == leg["action"], leg
                here = there
        assert read_cell(route["end"]) == here, route
        return here


def check(who, starts, of_whole, of_district):
    """Returns the kinds of hazard that the character meets."""
    model = Model(who, starts)
    assert check_part(who, starts, model, DISTRICT, "district", of_district)
    return check_part(who, starts, model, WHOLE, "maps", of_whole)


def check_part(who, starts, model, part, folder, findings):
    for name, cells in model.masks.items():
        wrong = read_pbm(f"{folder}/{who['name']}.{name}.pbm", part) ^ cut(cells, part)
        assert not wrong, (who["name"], name, min(wrong))

    for listing in findings["hazards"]:
        hazards = model.hazards(listing["kind"], part)
        assert listing["total"] == len(hazards), (who["name"], listing["kind"])
        for spot, cells in zip(listing["largest"], hazards[:LIMIT], strict=True):
            assert read_cell(spot["area"]["first"]) in cells, spot
            assert spot["area"]["cells"] == len(cells), spot
            if listing["kind"] in ("trap", "perch"):
                route = spot["route"]
                assert read_cell(route["start"]) in starts and model.follow(route) in cells, spot
            if listing["kind"] == "leap_out":
                route = spot["route"]
                assert read_cell(route["start"]) == min(cells, key=lambda cell: cell[::-1]), spot
                assert model.follow(route) in starts, spot
    return {listing["kind"] for listing in findings["hazards"] if listing["total"]}


def report(arguments):
    ran = subprocess.run([os.environ["PROGRAM"], *arguments], stdout=subprocess.PIPE)
    assert ran.returncode == 1, ran.returncode
    return json.loads(ran.stdout)


def check_level(has_leaps):
    outdoors.write(".", SIDE, has_leaps)
    arguments = f"{open('arguments').read()} --limit {LIMIT} --json".split()
    of_whole = report([*arguments, "--out", "maps"])
    of_district = report([*arguments, "--out", "district", "--within", "%d,%d,%d,%d" % DISTRICT])

    starts = {read_cell(word) for word in arguments if "," in word}
    reports = zip(json.load(open("characters.json")), of_whole, of_district, strict=True)
    jobs = [(who, starts, *findings) for who, *findings in reports]
    # Only the level without leaps is ever run at a size where memory is short.
    with multiprocessing.Pool(6 if has_leaps else 3) as pool:
        kinds = set().union(*pool.starmap(check, jobs))
    assert len(kinds) == (8 if has_leaps else 7), f"the level only has {kinds}"


if __name__ == "__main__":
    check_level(has_leaps=False)
