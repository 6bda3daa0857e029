# walkmap
walkmap checks a game level for places where players get stuck, so that a map designer can find them before the players do. You give it the level's floor and ceiling heights, the sizes of the characters, and the cells where they start. It works out where each character can stand and go, and reports the traps that have no way back, the forbidden ledges that can be reached, the one-way drops and the snags.

## Checking a level
Run these from the project's top folder. They build walkmap, and check the small level in demo/ for two characters.

    stet build -o tmp/walkmap
    tmp/walkmap demo/floor.pgm demo/ceiling.pgm demo/characters.json \
      --start 6,19 --forbidden demo/forbidden.pgm --out tmp/maps

The second command prints [demo/report.txt](demo/report.txt), which includes these lines.

    brute: can stand on 1,801 cells, only crouch on 20, and reach 1,769
      error: 1 trap
        48 cells from 47,27 to 54,32
          route from 6,19 to 47,27:
            at 6,19: walk east 23, crawl east 5, walk east 13, walk south 7
            at 47,26: drop south 1

They say that the brute can fall into a pit that it can't leave, and how to get there in the game. The command also saves a picture of the level for each character, such as tmp/maps/brute.png, where the pit is red and the route is dark blue. It exits with 1, because a trap is an error.

| Exit code | Meaning |
|-|-|
| 0 | The level has no errors, though it may have warnings. |
| 1 | The level has an error. |
| 2 | The input is bad, and a message says why. |
| 3 | The report or a file couldn't be written. |
| 101 | walkmap caught a bug of its own. |
| 102 | There wasn't enough memory. |
| 141 | The output's pipe was closed, as by `head`. |

## Input
The floor and the ceiling are PGM gray maps of one size, text or binary, whose samples are heights from 0 to 65535. A cell is solid if its ceiling isn't above its floor. `X,Y` is a column and a row, from `0,0` at the top left, and north is up.

The characters are a JSON list, as in [demo/characters.json](demo/characters.json). Each has a `name`, a `width` in cells, and a `height`, `step` and `jump` in the grids' units. It may also have a `crouch` (half its height by default, rounded up), a `snag` margin (a sixteenth of its height by default) and a `leap` (0 to 255 cells, and 0 by default).

| Option | |
|-|-|
| `--start X,Y` | Where players begin. Give one or more. No other option can be given two values. |
| `--forbidden FILE` | A third PGM file, which is nonzero where nobody should stand. |
| `--within X1,Y1,X2,Y2` | Only checks the rectangle from that northwest cell to that southeast one, with both. |
| `--limit N` | Lists the N largest of each kind of hazard, 10 by default, each with a route or an example. The rest are only counted. |
| `--json` | Prints the report as JSON. |
| `--out FOLDER` | Saves a picture, NAME.png, and each mask as NAME.MASK.pbm. |

With `--within`, the counts, the hazards and the exit code are for the rectangle's cells alone, and an area that crosses its edge is cut there. Cells keep their coordinates in the report. The saved files show just the rectangle, with its northwest cell at the top left. Players still begin at every start and move through the whole level, so a route may leave the rectangle, and a pit whose way out is beyond it isn't a trap. A start that's outside it gets no error, unless the character fits at no start at all, and then every start gets one. The "no way" warnings are those of the whole level that name a start in the rectangle, at either end.

## Movement
- A body is a box with a square footprint, centered on its cell. An even width reaches one cell further east and south. It rests on the highest floor under it, must clear the lowest ceiling over it, and can't overhang the level's edge.
- It moves one cell north, east, south or west, if it can crouch between the higher floor and the lower ceiling of the two places.
- It walks up as much as `step`. It climbs as much as `jump` if it starts with room to stand. Any fall is safe.
- It leaps straight north, east, south or west, to a cell that's 2 to `leap` cells away, and doesn't reach those that it flies over. With each cell's floor and ceiling taken over the whole footprint, all of these have to hold:
  1. It starts with room to stand.
  2. It goes from edge to edge. The floor just after the takeoff is more than `step` below the takeoff's, and the floor just before the landing is more than `step` below the landing's.
  3. The landing is at most `jump` above the takeoff, even if `step` is larger. Any fall is safe.
  4. Take the higher of those two floors. No cell on the way, with both ends, has a floor above that, or a ceiling less than `crouch` above it.

## What it finds
| Mask | Color | |
|-|-|-|
| `fits`, `stands` | | There's room at least to crouch, or to stand. |
| `reachable` | green, or light blue if crouching | Legal moves lead here from a start. |
| `trap` | red | **Error.** Players can get here, and can't get back to any start. |
| `perch` | purple | **Error.** Players can get here, and some of the footprint rests on a forbidden cell. |
| `trap_drop`, `safe_drop` | dark red, teal | A move from here can't be taken straight back. It lands in a trap, or on ground that leads to a start. |
| `lip` | amber | A rise is above `step`, by no more than `snag`. |
| `low_ceiling` | amber | A ceiling stops a standing player, by no more than `snag`. |
| `jut` | amber | A player who slides along a straight wall is stopped by a bump that's one cell deep, and no longer than the character is wide. |
| `leap_out` | brown, beneath other hazards | Players can get here and back to a start, but can't get back to any without a leap. Each one that's listed has a route out. |

Leaps count as moves, except that drops and snags are only about moves of one cell. A start where a character doesn't fit is an error too, and starts that can't reach each other get a "no way" warning.

In the picture, starts are pink, routes are dark blue, walls are black, cells with no room are dark gray, and ground that can't be reached is light gray. Lower floors are darker.

### Juts
walkmap knows a jut by its shape or by the detour around it.

By its shape, a bump is reported whether or not the body fits beside it or beyond it. The wall has to be in line just before and after it, and for two cells on at least one of those sides. A bump that touches another wall, even at a corner, counts as part of that wall. A cell is wall if the player couldn't climb onto it, or crouch under its ceiling, from the place where they're stopped. So is everything outside the level.

By the detour, it's a jut whatever its shape if a player can step one cell aside, and be back against the wall within two widths.

## Limits
**Some things in a game aren't modeled.**
- A cell has one floor and one ceiling, so a level with rooms above rooms has to be checked a story at a time.
- Diagonal leaps, and leaps from or onto gentle slopes, aren't tried. So a perch that needs one is missed, and a trap that one escapes is still reported.

**Three kinds of damage can go unnoticed.**
- A text grid needn't end with a blank, so one that's cut off inside its very last number is accepted, with a wrong height in its southeast corner.
- Heights aren't scaled by a file's maximum value. So a ceiling that an editor rescaled to 16 bits, over an 8-bit floor, can pass as clean.
- Grids aren't checksummed. If one changes during a run and keeps its size and time, as it can through a memory mapping, that's only noticed if it spoils a listed route or example. Otherwise the answer may be for a mixture of two levels, or saving it may crash.

**A jut isn't always what a designer would call one.**
- A round pillar, like the tip of a diagonal wall, can count as a jut.
- On uneven ground, floor beside a bump counts as wall if it's too high to climb from where the player is stopped, and a stretch of wall doesn't if it's low enough. So a bump can be missed, or a long one taken for a short one.

**A route is legal, but may not be the one that you'd pick.**
- A route aims at its area's first cell in reading order, so it needn't enter at the nearest point, or come from the nearest start. One can run 1,000 cells beside a long perch that's two cells away.
- A route can cover another small hazard in the picture. `--limit 0` draws no routes, and so shows it.

**Some runs are slow.**
- `--within` takes as long as its routes do, which in a maze can be a hundred times the whole level's run.
- Steep hills with a long leap are slow too, and can take minutes.
- A character that's a thousand cells wide takes seconds and gigabytes.

## Speed
These figures are from January 2027, on four Xeon cores with AVX-512, with binary files that were already cached.

| Level | Run | Time | Memory |
|-|-|-|-|
| Outdoors, 16384 x 16384 | Six characters | 0.5 s | 130 MB |
| | The same, with `--out` | 1 s | 160 MB |
| | The same, with `--out` and a `--within` of 2000 x 2000 | 0.5 s | 120 MB |
| | One character that's 1,000 cells wide | 2.2 s | 1.3 GB |
| The same, with moats | Six characters that leap 20 to 45 cells | 2.2 s | 700 MB |
| One winding corridor, 4096 x 4096 | Sixty short routes | 0.07 s | 130 MB |
| | Sixty routes to its far end, picked by `--within` | 13 s | 330 MB |
| Four million pillars, 4096 x 4096 | One character, whose route needs a leap | 0.9 s | 350 MB |
| Steep hills, 4096 x 4096 | One character with a leap of 45 | 10 s | 870 MB |
| Pure noise, 2048 x 2048 | One character with a leap of 30 | 6 s | 280 MB |
| | One with a leap of 255 | 23 s | 300 MB |

`python3 slow/full_size.py tmp/walkmap` makes the two outdoor levels and times their six characters. `python3 slow/long_routes.py tmp/walkmap` measures the memory of a smaller corridor.

Binary files are read a piece at a time on all cores, where vector loops slide minimums and maximums over them for all the characters at once. Text files and pipes are read whole. From then on, rows that repeat are kept once, so the cost depends on how much detail a level has. Each listed route adds a search and a check of every cell along it. A character that leaps adds work for each pair of ledges that are within a leap of each other. With `--within`, the whole level is still read and searched, so only the saving is much quicker.

## How far to trust it
### What is proved
The proofs are about runs that finish, on files that don't change while they're read. They begin at a binary file's samples, or at the grid that a text file was decoded to, and end before anything is printed or saved.

- **Where a character fits.** walkmap finds exactly the cells where a character of any width fits, and exactly those where it can only crouch. So where it lets one stand, the whole footprint is in the level and has headroom. This is proved of the fast code that really runs. See `survey_all`, `Survey.of` and `standable_cells_have_headroom` in [src/survey.stet](src/survey.stet).
- **The rules of movement.** The rules for one move, leap, lip or low ceiling give the same answers as exact arithmetic at any height, and so do their shortcuts for easy ground. By those rules, no one-cell move enters a place where the body doesn't fit, and of those moves only a drop can be one-way. A cell that counts as wall for a jut really would stop the body. See [src/movement.stet](src/movement.stet). Applying the rules to a whole level is only tested.
- **One step of `--within`.** Cutting a mask to a rectangle keeps exactly those of its cells that are in it. See `Mask.cut_to` in [src/mask.stet](src/mask.stet).
- **Some of the handling of files.** No PGM file makes the decoder or the reading of its header panic, and the check of a binary row refuses it just when a sample is above the maximum. Neither the report nor any file is written until the grids' last read has been followed by a check that they haven't changed. See `run` in [src/main.stet](src/main.stet). That check itself is only tested.

### What is checked on every run
The search for routes isn't proved, so walkmap reads the heights again and checks each route before it's listed. It's proved that every listed trap, perch and place that needs a leap has a route, and that it keeps these rules. See `have_routes` in [src/confirm.stet](src/confirm.stet), and `leaps_pass_through_nothing` in [src/route.stet](src/route.stet).

- A route in begins at a start, and a route out leads from its area's first cell to a start.
- The character fits where the route begins, the legs join up, and each move or leap is legal.
- No leap takes a crouching body through a wall, a floor or a ceiling, at the height of the leap's higher end.

The example of each listed drop, lip and low ceiling is checked against those heights too. That check is only tested, and a jut's example has none.

If a check fails, no report is printed, and the work is done again to find out why. If it fails in the same way, walkmap says that the bug is its own, and exits with 101. Otherwise it says that a binary file's heights changed, and exits with 2. So a bug that didn't happen twice running would look like a changed file, and a file that keeps changing unseen can look like a bug.

### What is only tested
- **The hazards.** The reachable ground, every kind of hazard and their areas match a separate cell-by-cell model on random levels, at widths up to 129 (10 with leaps), and with files of every format. Other tests show that a leap never hides a trap or a perch, and that each short, shallow rib of a straight wall is a snag.
- **The choice of routes.** The tests show that a route in ends in its own trap or perch, that each move has the right name, and that the route check passes on a good level. They also show that the way to or from an area's first cell has the fewest leaps, and that one with leaps is as short as a plain search's. A way in without leaps is the very one that a plain search picks, and a perch with a start in it gets a route with no moves.
- **Starts and districts.** The tests show that a district's counts, areas and files are the whole level's cut to it, and that one which covers the level changes nothing. They also show that no district passes if a character fits at no start, and that districts which cover a level give all that it says about starts.
- **Input and output.** The tests cover reading headers, text grids and characters, checking every row's samples, and handing each character its own survey. They cover the counts, the report and the saved files, including `fits` and `stands`. They show that `--out` never replaces an input, and that a failed read or write never leads to a wrong report or a wrong map.

A second model, in Python, checks the built program's masks and routes on small outdoor levels, with and without leaps and rectangles. `sh slow/plain_check.sh tmp/walkmap` runs it without leaps at 2100 x 2100, which takes five to twenty minutes and 10 GB. The full-size level is only compared with an earlier build's output.

## Working on it
`stet prove --thorough` checks the proofs, and `stet test --thorough --scripts` runs the tests. [NOTES.md](NOTES.md) has the rules that a change has to keep. A run goes through these modules of src/ in order.

| Module | Its job |
|-|-|
| `terrain` | It opens the grids. |
| `survey` | It finds where each character fits, and which moves it can make. |
| `atlas` | It follows those moves from the starts, and makes a mask of each hazard. |
| `inspection` | It picks the areas to list, and finds a trail for each. |
| `confirm` | It checks the trails against the heights, which turns them into the routes of the `findings`. |
| `outputs`, `report` | They save the files and word the report. |

Most tests are beside their modules, and those of the whole command are in src/end_to_end/. The cell-by-cell model is src/model.tests.
