#!/usr/bin/env python3
"""Reads the files that the built program saves, with a decoder that isn't ours."""
import os
import random
import struct
import subprocess
import zlib

COLUMNS, ROWS, ZOOM = 301, 300, 3
WALL, VENT, OPEN = 0, 60, 200

# Each row begins with a longer run than the last, so the picture has matches of many lengths.
random.seed(1)
ceiling = [
    [OPEN] * (y + 1) + random.choices([WALL, VENT, OPEN], k=COLUMNS - y - 1) for y in range(ROWS)
]
for name, rows in [("floor", [[0] * COLUMNS] * ROWS), ("ceiling", ceiling)]:
    with open(name, "wb") as file:
        file.write(b"P5 %d %d 255\n" % (COLUMNS, ROWS) + b"".join(map(bytes, rows)))
with open("cast", "w") as file:
    file.write('[{"name": "scout", "width": 1, "height": 72, "step": 18, "jump": 45}]')
arguments = "floor ceiling cast --start 0,0 --out maps"
subprocess.run([os.environ["PROGRAM"], *arguments.split()], check=True, stdout=subprocess.DEVNULL)


def read_png(path):
    """Returns rows of colors."""
    file = open(path, "rb").read()
    assert file[:8] == b"\x89PNG\r\n\x1a\n"
    chunks, at = {}, 8
    while at < len(file):
        end = at + 8 + int.from_bytes(file[at : at + 4], "big")
        assert zlib.crc32(file[at + 4 : end]) == int.from_bytes(file[end : end + 4], "big")
        chunks[file[at + 4 : at + 8]] = file[at + 8 : end]
        at = end + 4

    width, height = struct.unpack(">II", chunks[b"IHDR"][:8])
    body = zlib.decompress(chunks[b"IDAT"])
    assert len(body) == (width + 1) * height
    rows, row = [], [0] * width
    for at in range(0, len(body), width + 1):
        assert body[at] == 2
        row = [(above + change) % 256 for above, change in zip(row, body[at + 1 : at + 1 + width])]
        rows.append([chunks[b"PLTE"][3 * index : 3 * index + 3] for index in row])
    return rows


picture = read_png("maps/scout.png")
assert (len(picture[0]), len(picture)) == (COLUMNS * ZOOM, ROWS * ZOOM)
for y, row in enumerate(picture):
    for x, color in enumerate(row):
        assert (max(color) <= 40) == (ceiling[y // ZOOM][x // ZOOM] == WALL), (x, y)


def read_pbm(path):
    """Returns rows of Booleans."""
    magic, size, body = open(path, "rb").read().split(b"\n", 2)
    stride = (COLUMNS + 7) // 8
    assert (magic, size, len(body)) == (b"P4", b"%d %d" % (COLUMNS, ROWS), stride * ROWS)
    return [
        [body[y * stride + x // 8] & (0x80 >> x % 8) != 0 for x in range(COLUMNS)]
        for y in range(ROWS)
    ]


assert read_pbm("maps/scout.fits.pbm") == [[cell != WALL for cell in row] for row in ceiling]
assert read_pbm("maps/scout.stands.pbm") == [[cell == OPEN for cell in row] for row in ceiling]
assert read_pbm("maps/scout.trap.pbm") == [[False] * COLUMNS] * ROWS
