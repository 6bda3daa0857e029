# Notes

## Open questions
None.

## Rules that must always hold
These are about the moves that README.md describes, and its Limits say what those leave out.

1. The masks are exactly what a plain cell-by-cell check gives. So a cell is only called standable if the character's whole footprint has headroom there.
2. Every trap and perch that's listed comes with a route into it from a start, and every listed place that needs a leap to get out comes with one from its first cell to a start. The character can really follow each route.
3. No place where a player can get stuck is missed, nor any forbidden ledge that they can get a foot on, and no place with a way back is called a trap. So a leap never hides a problem: each cell that's a trap without leaps is a trap or in `leap_out` with them, and each perch stays a perch.
4. No leap passes through a wall, a floor or a ceiling.
5. A run never passes if a character fits at no start.
6. A damaged or mismatched input, or a start outside the level, is refused with a reason, whatever part of the level is checked. It never crashes the checker or passes as a clean level. The exceptions are the three kinds of damage that README.md says can go unnoticed: a text grid that's cut inside its last number, a grid that was rescaled, and one that changes during a run but keeps its size and time.
7. `--within` only narrows what's shown. Every area that's counted or listed lies inside the rectangle, and each cell there is what it is in a run on the whole level. Districts that cover a level show, between them, every warning that it gives about starts, and a single one that covers it gives exactly the same report and files.

## Other rules that a user would notice
### Input
- Anything but blanks or comments after a text file's samples, or anything at all after a binary one's, is refused. So is a comment straight after a binary file's maximum value, and anything but a blank or a comment straight after the `P2` or `P5`, or after a number.
- A binary grid is read more than once. If its size or its time of change is different after the last read, the run is refused as bad input, and nothing is saved.
- Names are letters, digits, `-` and `_`, and must differ by more than case, because they name files. An unknown field in a character is refused.
- The default `snag` is rounded down, so a character under 16 units tall has no lips or low ceilings unless it gives its own.
- A `leap` of 1 is accepted, and is the same as none.

### Starts
- A way back to any start will do, so a pit with a start in it isn't a trap, and if every start is above a one-way drop, the whole level below is one trap.
- For the "no way" warning, starts are only compared with the first one where the character fits. That gives a warning whenever any two can't reach each other, even by leaping, without naming every pair. With `--within`, that first one may be outside the rectangle.

### Areas and routes
- Trapped cells are one trap if moves or leaps join them in either direction, so a pit inside a pit isn't listed apart. Other hazards are grouped by touching, at a side or a corner. With `--within`, only cells in the rectangle join others, so one that's cut may become several.
- A drop in the rectangle is a drop into a trap even if that trap is outside. It's only a warning, so it doesn't fail the run.
- Areas are listed largest first, and ties in reading order.
- A route is picked to have the fewest leaps between a start and its area's first cell, so it takes a long way on foot before a short one by a leap. If it needs any, it's the shortest way to or from that cell with that many. Otherwise it needn't be the shortest.
- A perch with a start in it has a route from that start, with no moves. With `--within`, that start has to be in what's left of the perch.

### Saved files
- `--out` makes its folder, and replaces files of the same names there. If one of those is an input, the run is refused, and nothing is saved.
- The masks have every hazard, whether or not it's listed. The picture paints them all too, but a cell only shows one thing: a start comes first, then a route, and then the hazards in the order of README.md's table.
- A route is drawn over all that it crosses or flies over, apart from the cell at its own hazard's end, which may be all there is of that hazard. That's the last cell of a route in, and the first of a route out.
- A picture's shades divide the range of the floors that aren't inside a wall. The floor at a start counts even if it's in one. The range is the whole level's, so districts' pictures match.
- The picture of a small level or a small rectangle is enlarged. A rectangle's shows the parts of routes that are in it.
