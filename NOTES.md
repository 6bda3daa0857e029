# Notes

## Open questions
- **Does a jump cross gaps?** The spec gives one number for it, which is taken as a height. A body bridges a gap narrower than itself, but there are no running leaps. If the game has them, a perch that needs one is missed, and a trap that one escapes is still reported.
- **What is a snag?** The spec doesn't say. Here it's something small that stops a walking player: a lip just above the step, a ceiling just below the head, or a bit of wall that juts out by one cell.
- **Back to where?** Ground is a trap if no starting point at all can be reached from it. So a pit with a start in it isn't a trap, and starts that can't reach each other get a warning instead.
- **How low is a crouch?** The spec doesn't list it among a character's numbers. It's half the height, rounded up, unless the character gives its own.
- **Does a trap that's only counted need a route?** The spec wants one for every reported trap. Those past `--limit`, which is 10 by default, are counted and drawn, but have no route. The alternative is to list them all, which can make a report of many megabytes.
- **Should a text grid have to end with a blank?** It needn't, since many scripts leave out the last newline. So a file that's cut off inside its very last number is accepted, with a wrong height in its southeast corner.
- **Can a grid change during a run, and keep its size and time?** It can if an editor writes it through a memory mapping. That's only noticed if it spoils a listed route or example. Otherwise the answer is for a mixture of two levels, or saving it may crash. Catching it would take a checksum of everything that's read, and another pass over the files.

## Rules that must always hold
1. A cell is only called standable if the character's whole footprint has headroom there.
2. Every trap and perch that's listed comes with a route into it, from a starting point, that the character can really follow.
3. The masks are exactly what a plain cell-by-cell check gives.
4. No place where a player can get stuck is missed, and no place with a way back is called a trap.
5. No forbidden ledge that a player can get a foot on is missed.
6. A damaged or mismatched input is refused with a reason. It never crashes the checker or passes as a clean level.

## Other rules that a user would notice
- A cell has one floor and one ceiling, so a level with rooms above rooms has to be checked a story at a time.
- If every start is above a one-way drop, the whole level below is one trap. Add a start down there to check it.
- Starts are only compared with the first one where the character fits. That gives a warning whenever any two can't reach each other, without naming every pair.
- A route is fairly direct, but needn't be the shortest. It has no moves if a start is itself on a forbidden perch.
- Trapped cells are one trap if moves join them in either direction, so a pit inside a pit isn't listed apart. Other hazards are grouped by touching, at a side or a corner.
- Areas are listed largest first, and ties in reading order. Only listed routes are drawn, but the masks and the picture have every hazard.
- The default `snag` is rounded down, so a character under 16 units tall has no lips or low ceilings unless it gives its own.
- Heights aren't scaled by a PGM file's maximum value, and anything but blanks or comments after a text file's samples, or anything at all after a binary one's, is refused. So is a comment straight after a binary file's maximum value.
- A binary grid is read more than once. If its size or its time of change is different after the last read, the run is refused as bad input, and nothing is saved.
- If a route or an example doesn't fit the heights that are read again, no report is printed, and the level is checked a second time to find out why. If that goes differently, a binary file is refused for having changed. If it goes the same way, the message says that it's a bug in walkmap, and the exit code is 101.
- Names are letters, digits, `-` and `_`, and must differ by more than case, because they name files. An unknown field in a character is refused.
- A picture's shades divide the range of the floors that aren't inside a wall. The floor at a start counts even if it's in one.
- `--out` makes its folder, and replaces files of the same names there. If one of those is an input, the run is refused, and nothing is saved.
