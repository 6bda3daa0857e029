# Reviews

## 2027-01-08, at 2811560
I found two bugs, one of speed and one in a route. On files that were whole and stayed as they were, I found no wrong mask, count or picture, no illegal route and no panic.

### What I tried
- 9,597 random levels against a new cell-by-cell model, and all matched. It compared every mask, count, area, example, exit code and pixel, and followed every route. They had sides of 1 to 5,000, widths up to 260, leaps up to 255, heights up to 65535, every file format, and mostly a `--within`, often at a tile's edge.
- Odd options and characters, pipes, links, a full or closed output, an input inside `--out`, and six runs saving to one folder at once.
- Grids that were cut short or doubled, and ones that were cut, written to, replaced or removed during a run.
- Levels of 4,000,000 x 1 and 1 x 4,000,000, and the 16384 x 16384 outdoor level with 1 to 4,096 starts, with and without leaps.

Times are on four cores, where that outdoor level takes 0.8 s without leaps.

### Bugs, worst first
**1. A run with `--within` can take a hundred times as long as the whole level.**
- Input: binary grids of 4096 x 4096 that make one winding corridor. The floor is 0. The ceiling is 99 on even rows and 0 on odd ones, but for a door of 99 in the last column of rows 1, 5, 9… and the first column of rows 3, 7, 11…. The forbidden grid's row 0 begins with `0 1 1` ten times, and its row 4094 with `0 1` ten times. There are six characters with `"width": 1, "height": 10, "step": 1, "jump": 3`. Run it with `--start 0,0`, and then add `--within 0,4090,99,4095`.
- Right: about the 0.2 s of the first run. TICKET.md says that a run with the option "should take no longer than about what the whole level takes".
- Seen: 21 s, or 0.2 s with `--limit 0`. README.md admits that longer routes take longer, but its example is only a third more.
- It doesn't need a maze. Take a flat, open level of 16384 x 16384, with the only start and ten perches in one corner, and ten smaller perches in the opposite one. For six characters that are 3 to 24 wide, that far corner took 0.7 s and 460 MB, and the whole level 0.35 s and 70 MB.

**2. A start that's on a perch can still get a route with moves (minor).**
- Input: the floor `P2 3 3 99 0 0 0 0 0 0 0 0 0`, a ceiling that's 99 everywhere, the forbidden grid `P2 3 3 1 1 0 1 1 0 1 1 1 1`, one character as above, and `--start 2,0`.
- Right: a route from 2,0 to 2,0. NOTES.md says that a route "has no moves if a start is itself on a forbidden perch".
- Seen: `route from 2,0 to 0,0`, by `walk west 2`, which leaves the perch and comes back onto it. It's legal, but doesn't show the designer that players begin on forbidden ground.

### Known gaps, for the owner to decide
README.md or NOTES.md names each of these. I tried them, and they could hurt a user.
- **With `--within`, a run that checks nothing passes.** In demo/, `floor.pgm ceiling.pgm characters.json --start 6,19 --within 40,20,62,38` finds the brute's trap and exits with 1. With `--start 1,19`, where the brute doesn't fit, it exits with 0, and the only sign is "reach 0". Swapping the floor and the ceiling passes too (tried with `--within 40,0,62,38`). The ticket says that a start outside gets no error, but NOTES.md's rule 6 says that mismatched input never passes as a clean level. Should a character that fits at no start at all be an error?
- **A start in a pit hides the pit, and `--within` can hide the warning too.** On the floor `20 20 0`, with starts at 0,0 and 2,0, the whole level warns of "no way from the start 2,0 to the start 0,0". With `--within 1,0,2,0` there's only a "one-way drop with a way back". So if each district has one start, checking them all never shows it.
- **A drop into a trap just outside the rectangle exits with 0,** with a warning. Try that floor with `--start 0,0 --within 0,0,1,0`.
- **A perch is missed if it needs a diagonal leap, or one from a gentle slope.** With a leap of 9, the last cell of `20 18 18 0 0 22` is reached from the first, and that of `20 19 18 0 0 22` isn't.
- **A text grid that's cut inside its last number can pass as clean.** Over the floor `20 20 0`, the ceiling `99 99 99` has a trap, and `99 99 9` exits with 0.
- **A grid that's changed through a memory mapping can give an answer for a level that never was.** I moved one wall during a run, and the report had no wall.
- **Steep hills and a long leap take minutes.** On 4096 x 4096 cells with the floor `2 * abs((x + y) % 200 - 100)`, one character of width 3, step 1 and jump 3 takes 0.04 s with no leap, 19 s with a leap of 45, and 152 s and 1.2 GB with one of 255. It reaches every cell on foot.
- **Listing every hazard of the outdoor level takes about a minute** from one start: 49 s with `--limit 1000000`, or 69 s with leaps.

## 2027-01-08, a second look, at b4e9037
The code is as it was for the review above, so its two bugs still stand. That review compared walkmap with a model of its rules. This one asked whether the answers are what README.md and NOTES.md promise a designer, and tried larger levels. I found three more bugs, in warnings and routes, and none changes the exit code. I found no wrong trap or perch, no lost file and no panic.

### What I tried
- 1,621 random levels of up to 900 x 900 or 5,000 x 130, with up to 40 starts and about 450,000 listed routes in all. Transposing a level, turning it or padding it with wall changed no count or area's size. The whole report stayed the same with every height raised, with a character checked alone, and in a `--no-avx512` build on 1 to 16 cores. `--limit 3` listed the first three of a longer list.
- The outdoor level at three sizes, with and without AVX-512, and with `STET_CORES` from 1 to 64. The report and every saved file were the same.
- Walls with known bumps, for widths of 1 to 12 and facing each way. All 408 with a single bump in the middle were right.
- A level of 70,000 x 66,000, which has more than 2^32 cells, with `--out`. It took 17 s and 1.9 GB, its counts and routes were right, and its picture's checksums were good.
- Fractal hills, caves, mazes, forests, long tracks, widths up to 1,000, 60,000 starts and 300 characters. The slowest was 44 s and 5.3 GB, for those 300 on the full outdoor level.
- Numbers at the ends of their ranges, long names, one pipe given twice, and odd `--out` folders, with links, a pipe or a folder in a file's place. Also low limits on open files and file size, and saves that were interrupted or killed. Those leave hidden drafts, which the next run removes.

### Bugs, worst first
Each character below has `"height": 10, "step": 1, "jump": 3`. In a drawing, the floor is 0, and the ceiling is 0 at `#` and 99 at `.`.

**1. A bump on a wall gets no warning if there's another near it.**
- Input: this room, a character of width 2, and `--start 0,2`.

      ############
      .....#.#....
      ............
      ............

- Right: snags at 3,1 going east and at 8,1 going west. README.md says that a jut is where "a straight wall has a bump that's one cell deep, and no longer than the character is wide", with no exception. A player who slides along this wall is caught at both.
- Seen: no warning at all. Take away the bump at 7,1, and the other gets two. So adding a snag makes a level look clean.
- It grows with the character. A wall with 200 cells of one-cell ribs has no snag for a width of 24 if they're 2 to 24 cells apart, and has nine if they're 25 apart.
- A lone bump is missed too if it's near a corner: change the second row to `..........#.`. So is one that blocks a passage: use `.....#......`, drop the last row, and start at 0,1.

**2. A route with a leap can go 2,000 cells out of its way.**
- Input: a canyon of 5 x 1000. The floor's first row is `20 0 20 0 20`, its last is all 20, and the rest are `20 0 0 0 20`. The ceiling is 99, and only 2,0 is forbidden. Use a character of width 1 with `"leap": 2`, and `--start 4,0`.
- Right: `leap west 2`, or something near it. NOTES.md says that a route "is fairly direct". It allows a long walk that saves a leap, but this one saves none.
- Seen: `walk south 999, walk west 4, walk north 999, leap east 2`, and the route out goes back the same way. It's legal, but it tells the designer that the perch is reached from the far bank, when it's one leap from the start. From 0,0, the mirror image, the route is just `leap east 2`.

**3. The corner of a diagonal wall, or a round pillar, is reported as a jut (minor).**
- Input: this room, a character of width 1, and `--start 0,5`.

      #########
      .#######.
      ..#####..
      ...###...
      ....#....
      .........

- Right: no warning. README.md's jut is a bump on a straight wall, and this is just where two diagonal walls meet.
- Seen: "2 snags on jutting walls", at 3,4 and 5,4. A square building that's turned 45 degrees gets eight at widths 1, 3 and 5. So does a round pillar of 17 cells across, at width 5. They count toward `--limit`, like real ones.

### Known gaps, for the owner to decide
NOTES.md names or allows each of these, and the review above doesn't list them.
- **An error can be missing from the picture.** On the floor `20 20 20 0`, with 1,0 forbidden and `--start 0,0`, the report has a perch, but the picture has no purple, because the trap's route is drawn over it. NOTES.md says that routes cover what they cross, but also that the picture has "every hazard".
- **A ceiling that was rescaled to 16 bits can pass as clean.** The floor `P2 3 1 255 3 3 0` under `P2 3 1 255 99 99 9` has a trap. The same ceiling as an image editor would widen it, `P2 3 1 65535 25443 25443 2313`, exits with 0 and no warning.
- **A route may come from a start that's 63 times as far as the nearest.** On a flat, open level of 4096 x 100 with a perch at 0,0, and starts at 0,65 and 4095,0, the route is `walk west 4095`.
