# Notes

## Open questions
None.

## Rules that must always hold
1. A cell is only called standable if the character's whole footprint has headroom there.
2. Every trap and perch that's listed comes with a route into it, from a starting point, that the character can really follow. Every listed place that needs a leap to get out comes with such a route out, from its first cell to a starting point.
3. The masks are exactly what a plain cell-by-cell check gives.
4. No place where a player can get stuck is missed, and no place with a way back is called a trap.
5. No forbidden ledge that a player can get a foot on is missed.
6. A damaged or mismatched input is refused with a reason. It never crashes the checker or passes as a clean level.
7. No leap passes through a wall, a floor or a ceiling.
8. A leap never hides a problem. Each cell that's a trap without leaps is a trap or in `leap_out` with them, and each perch stays a perch.
9. With `--within`, every area that's counted or listed lies inside the rectangle. Each cell there is what it is in a run on the whole level.
10. A rectangle that covers the whole level gives exactly the report and the files of a run without one.
11. A run never passes if a character fits at no start.
12. Districts that cover a level show, between them, every warning that the whole level gives about starts.

## Other rules that a user would notice
- A cell has one floor and one ceiling, so a level with rooms above rooms has to be checked a story at a time.
- A way back to any start will do, so a pit with a start in it isn't a trap. Starts that can't reach each other, even by leaping, get a warning instead.
- If every start is above a one-way drop, the whole level below is one trap. Add a start down there to check it.
- Starts are only compared with the first one where the character fits. That gives a warning whenever any two can't reach each other, without naming every pair. With `--within`, that first one may be outside the rectangle.
- With `--within`, a start outside the level is still bad input, and so is a damaged sample outside the rectangle.
- A route is fairly direct, but needn't be the shortest. A perch with a start in it has a route from that start, with no moves. With `--within`, that start has to be in what's left of the perch.
- A route is picked to have the fewest leaps between a start and its area's first cell, so it takes a long way on foot before a short one by a leap. If it needs any, it's the shortest way to or from that cell with that many.
- A `leap` of 1 is accepted, and is the same as none.
- A leap rises at most `jump`, even where `step` is larger.
- Trapped cells are one trap if moves or leaps join them in either direction, so a pit inside a pit isn't listed apart. Other hazards are grouped by touching, at a side or a corner. With `--within`, only cells in the rectangle join others, so one that's cut may become several.
- A drop in the rectangle is a drop into a trap even if that trap is outside. It's only a warning, so it doesn't fail the run.
- Areas are listed largest first, and ties in reading order. Only listed areas have routes, but the masks and the picture have every hazard.
- A route is drawn over all that it crosses or flies over, apart from the cell at its own hazard's end, which may be all there is of that hazard. That's the last cell of a route in, and the first of a route out.
- The default `snag` is rounded down, so a character under 16 units tall has no lips or low ceilings unless it gives its own.
- Heights aren't scaled by a PGM file's maximum value, and anything but blanks or comments after a text file's samples, or anything at all after a binary one's, is refused. So is a comment straight after a binary file's maximum value, and anything but a blank or a comment straight after the `P2` or `P5`, or after a number.
- A binary grid is read more than once. If its size or its time of change is different after the last read, the run is refused as bad input, and nothing is saved. A change that keeps both, as one through a memory mapping can, is only noticed if it spoils a listed route or example.
- If a route or an example doesn't fit the heights that are read again, no report is printed, and the level is checked a second time to find out why. If that goes differently, a binary file is refused for having changed. If it goes the same way, the message says that it's a bug in walkmap, and the exit code is 101.
- Names are letters, digits, `-` and `_`, and must differ by more than case, because they name files. An unknown field in a character is refused.
- A picture's shades divide the range of the floors that aren't inside a wall. The floor at a start counts even if it's in one. With `--within` the range is still the whole level's, so districts' pictures match.
- A small rectangle's picture is enlarged, just as that of a level of its size is. It shows the parts of routes that are in the rectangle.
- `--out` makes its folder, and replaces files of the same names there. If one of those is an input, the run is refused, and nothing is saved.
