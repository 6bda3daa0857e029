# walkmap
Works out where each size of character can stand in a game level, and finds traps, forbidden perches, one-way drops, snags and places that need a leap to get out.

    stet build -o tmp/walkmap
    tmp/walkmap demo/floor.pgm demo/ceiling.pgm demo/characters.json \
      --start 6,19 --forbidden demo/forbidden.pgm --out tmp/maps

That prints [demo/report.txt](demo/report.txt), which includes:

    brute: can stand on 1,801 cells, only crouch on 20, and reach 1,769
      error: 1 trap
        48 cells from 47,27 to 54,32
          route from 6,19 to 47,27:
            at 6,19: walk east 23, crawl east 5, walk east 13, walk south 7
            at 47,26: drop south 1

It exits with 0 if there are no errors, 1 if there are, 2 for bad input, 3 if its output can't be written, 101 if it catches a bug of its own, and 102 if it can't get enough memory. A closed pipe, as with `| head`, ends it quietly with 141.

## Input
The floor and the ceiling are PGM gray maps of one size, text or binary, whose samples are heights from 0 to 65535. A cell is solid if its ceiling isn't above its floor. `X,Y` is a column and a row, from `0,0` at the top left, and north is up.

The characters are a JSON list, as in [demo/characters.json](demo/characters.json). Each has a `name`, a `width` in cells, and a `height`, `step` and `jump` in the grids' units. It may also have a `crouch` (half its height by default, rounded up), a `snag` margin (a sixteenth of its height by default) and a `leap` (0 to 255 cells, and 0 by default).

| Option | |
|-|-|
| `--start X,Y` | Where players begin. Give one or more. No other option can be given two values. |
| `--forbidden FILE` | A third PGM file, which is nonzero where nobody should stand. |
| `--within X1,Y1,X2,Y2` | Only checks the rectangle from that northwest cell to that southeast one, with both. |
| `--limit N` | Lists the N largest of each kind of hazard, 10 by default. All are counted. |
| `--json` | Prints the report as JSON. |
| `--out FOLDER` | Saves a picture, NAME.png, and each mask as NAME.MASK.pbm. |

With `--within`, the counts, the hazards and the exit code are for the rectangle's cells alone, and an area that crosses its edge is cut there. Cells keep their coordinates in the report. The saved files show just the rectangle, with its northwest cell at the top left. Players still begin at every start and move through the whole level, so a route may leave the rectangle, and a pit whose way out is beyond it isn't a trap. A start that's outside it gets no error, unless the character fits at no start at all, and then every start gets one. The "no way" warnings are those of the whole level that name a start in the rectangle, at either end.

## Movement
- A body is a box with a square footprint, centered on its cell. An even width reaches one cell further east and south. It rests on the highest floor under it, must clear the lowest ceiling over it, and can't overhang the level's edge.
- It moves one cell north, east, south or west, if it can crouch between the higher floor and the lower ceiling of the two places.
- It walks up as much as `step`. It climbs as much as `jump` if it starts with room to stand. Any fall is safe.
- It leaps straight north, east, south or west, to a cell that's 2 to `leap` cells away, and doesn't reach those that it flies over. With each cell's floor and ceiling taken over the whole footprint, all of these have to hold:
  1. It starts with room to stand.
  2. It goes from edge to edge. The floor just after the takeoff is more than `step` below the takeoff's, and the floor just before the landing is more than `step` below the landing's.
  3. The landing is at most `jump` above the takeoff. Any fall is safe.
  4. Take the higher of those two floors. No cell on the way, with both ends, has a floor above that, or a ceiling less than `crouch` above it.

## What it finds
| Mask | Color | |
|-|-|-|
| `fits`, `stands` | | There's room at least to crouch, or to stand. |
| `reachable` | green, or light blue if crouching | Legal moves lead here from a start. |
| `trap` | red | **Error.** Players can get here, and can't get back to any start. |
| `perch` | purple | **Error.** Players can get here, and some of the footprint rests on a forbidden cell. |
| `trap_drop`, `safe_drop` | dark red, teal | A move from here can't be taken straight back. It lands in a trap, or on ground that leads to a start. |
| `lip` | amber | A rise is above `step`, by no more than `snag`. |
| `low_ceiling` | amber | A ceiling stops a standing player, by no more than `snag`. |
| `jut` | amber | A player who slides along a straight wall is stopped by a bump that's one cell deep, and no longer than the character is wide. |
| `leap_out` | brown, beneath other hazards | Players can get here and back to a start, but can't get back to any without a leap. Each one that's listed has a route out. |

Leaps count as moves, except that drops and snags are only about moves of one cell. A start where a character doesn't fit is an error too. In the picture, starts are pink, routes are dark blue, walls are black, cells with no room are dark gray, and ground that can't be reached is light gray. Lower floors are darker.

### Juts
A bump is reported whether or not the body fits beside it or beyond it. The wall has to be in line just before and after it, and for two cells on at least one of those sides. A bump that touches another wall, even at a corner, counts as part of that wall.

A cell is wall if the player couldn't climb onto it, or crouch under its ceiling, **from the place where they're stopped**. So is everything outside the level.

Whatever the cells' shape, it's also a jut if a player can step one cell aside, and be back against the wall within two widths.

## Limits
**Some things in a game aren't modeled.**
- A cell has one floor and one ceiling, so a level with rooms above rooms has to be checked a story at a time.
- Diagonal leaps, and leaps from or onto gentle slopes, aren't tried. So a perch that needs one is missed, and a trap that one escapes is still reported.

**Three kinds of damage can go unnoticed.**
- A text grid needn't end with a blank, so one that's cut off inside its very last number is accepted, with a wrong height in its southeast corner.
- Heights aren't scaled by a file's maximum value. So a ceiling that an editor rescaled to 16 bits, over an 8-bit floor, can pass as clean.
- Grids aren't checksummed. If one changes during a run and keeps its size and time, as it can through a memory mapping, that's only noticed if it spoils a listed route or example. Otherwise the answer may be for a mixture of two levels, or saving it may crash.

**A jut isn't always what a designer would call one.**
- A round pillar, like the tip of a diagonal wall, can count as a jut.
- On uneven ground, floor beside a bump counts as wall if it's too high to climb from where the player is stopped, and a stretch of wall doesn't if it's low enough. So a bump can be missed, or a long one taken for a short one.

**A route is legal, but may not be the one that you'd pick.**
- A route aims at its area's first cell in reading order, so it needn't enter at the nearest point, or come from the nearest start. One can run 1,000 cells beside a long perch that's two cells away.
- A route can cover another small hazard in the picture. `--limit 0` draws no routes, and so shows it.

**Some runs are slow.**
- `--within` takes as long as its routes do, which in a maze can be a hundred times the whole level's run.
- Steep hills with a long leap can take minutes.
- A character that's thousands of cells wide takes seconds and gigabytes.

## Speed
On four cores, six characters on an outdoor level of 16384 x 16384 cells take 0.25 s and 130 MB, or 0.45 s and 160 MB with `--out`. That's with AVX-512 and the files already cached, and with AVX2 each takes about 0.1 s more. Looking for bumps on walls adds about a tenth to those times. `python3 slow/full_size.py tmp/walkmap` makes that level and times it. It also times one with moats, where six characters that leap 20 to 45 cells take about 2 s and 1 GB.

- Binary files are read in place, in stripes on all cores. Vector loops slide minimums and maximums over blocks that stay in the cache, for all the characters at once. Text files and pipes are read whole.
- Rows that repeat are kept once, so the floods, the hazards and the saved files take time and memory by how much detail a level has.
- Each route is searched for only in the part of the level that can bear on it. With one start or a large `--limit` that may be all of it, which takes 100 MB more for each character under way.
- With `--within`, the whole level is still read and flooded, so a run takes about as long, and only saving a small rectangle is much quicker.
- Checking a listed route takes time for each of its cells, and only a few long ones are held at once. Sixty routes that each wind through half of a 4096 x 4096 level take 12 s and 330 MB. `python3 slow/long_routes.py tmp/walkmap` measures a smaller one.
- A character that leaps takes memory for each cell where the ground falls by more than its step, and time for each such cell within a leap of another. On 2048 x 2048 cells of pure noise, one takes 260 MB, and 6 s with a leap of 30 or 22 s with one of 255. A listed route with leaps takes a search of all the ground that can be walked to, which grows with its detail. Among four million pillars on 4096 x 4096 cells, that's about 1.5 s and 250 MB.

## How far to trust it
The proofs are about runs that finish, on files that don't change while they're read. They begin at a binary file's samples, or at the grid that a text file was decoded to, and end before anything is printed or saved.

**Proved**
- walkmap finds exactly the cells where a character of any width fits, and exactly those where it can only crouch. So where it lets one stand, the whole footprint is in the level and has headroom. This is proved of the fast code that really runs. See `survey_all`, `Survey.of` and `standable_cells_have_headroom` in [src/survey.stet](src/survey.stet).
- The rules for one move, lip or low ceiling give the same answers as exact arithmetic, at any height, and so do their shortcuts for easy ground. No one-cell move enters a place where the body doesn't fit, and of those moves only a drop can be one-way.
- A cell that counts as wall for a jut really would stop the body. See `is_wall` in [src/movement.stet](src/movement.stet). Finding the bumps is only tested.
- The rule that a route's leaps are checked by accepts just those that Movement describes. See `can_leap` in [src/movement.stet](src/movement.stet).
- Cutting a mask to a rectangle keeps exactly those of its cells that are in it. That's just one step of `--within`, and the rest is only tested. See `Mask.cut_to` in [src/mask.stet](src/mask.stet).
- No PGM file makes the decoder or the reading of its header panic. The check of a binary row refuses it just when a sample is above the maximum.
- Neither the report nor any file is written until the grids' last read has been followed by a check that they haven't changed. See `run` in [src/main.stet](src/main.stet). That check is only tested, and it goes by each file's size and time of change.

**Checked on every run**
- Each listed route is checked against the level's heights, which are read again for that. Any route that passes is proved to keep these rules. See `have_routes` in [src/findings.stet](src/findings.stet), and `leaps_pass_through_nothing` in [src/route.stet](src/route.stet).
  - A route in begins at a start, and a route out leads from its area's first cell to a start.
  - The character fits where the route begins, the legs join up, and each move or leap is legal.
  - No leap takes a crouching body through a wall, a floor or a ceiling, at the height of the leap's higher end.
- The example of each listed drop, lip and low ceiling is checked against those heights too. That check is only tested, and a jut's example has none.
- If a check fails, no report is printed, and the work is done again. If that finds the same hazards and fails again, walkmap says that the bug is its own, and exits with 101. Otherwise it says that a binary file's heights changed, and exits with 2. So a bug that didn't happen twice running would still look like a changed file, and a file that keeps changing unseen can look like a bug.

**Only tested**
- Applying the rules for moves, leaps and snags to each cell, and all that follows from them: the reachable ground, traps, perches, drops, snags and places that need a leap, and their areas. These match a separate cell-by-cell model on random levels, at widths up to 129 (10 with leaps), and with files of every format. A second model, in Python, checks the built program's masks and routes on small outdoor levels, with and without leaps. `sh slow/plain_check.sh tmp/walkmap` does that without them at 2100 x 2100, which takes five to twenty minutes and 10 GB. The full-size level is only compared with an earlier build's output.
- That a route in ends in its own trap or perch, and that each move has the right name: `walk`, `crawl`, `jump` or `drop`.
- That the route check passes on a good level, and that the way to or from an area's first cell has the fewest leaps. If it has any, it's as short as a plain search's.
- That a perch with a start in it gets a route with no moves.
- That each short, shallow rib of a straight wall is a snag, however they're spaced.
- That a route in with no leap is the one that a plain search of the whole level picks.
- That a leap never hides a trap or a perch.
- The rest of `--within`: that every area lies inside the rectangle, that its counts, areas and files are the whole level's cut there, and that one which covers the level changes nothing. Both models check rectangles too.
- That no district passes if a character fits at no start, and that districts which cover a level show all that it says about starts.
- Reading headers, text grids and characters correctly, and that every row's samples are checked.
- That `--out` never replaces an input, and that a failed read or write never leads to a wrong report or a wrong map.
- Handing each character its own survey, counting and looking up a mask's cells, the report, and the saved files, including `fits` and `stands`.
