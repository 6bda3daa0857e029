import random
import ./atlas { Atlas }
import ./character { Character }
import ./grid { Extent, Grid }
import ./helpers { all_cells }
import ./rectangle { Rectangle }
import ./terrain { Terrain }
import ./worlds { surveys_of }

// Returns the cells where a body is caught. A wall's floor is 9, so a ceiling of 9 makes it solid.
fn caught_by(is_wall: fn(Cell) -> Bool, extent: Extent, width: Side, ceiling: u16) -> List<Cell> {
  cells = all_cells(extent)
  site = Terrain.of(
    Grid { extent, samples: cells.map(cell => u16(if is_wall(cell) { 9 } else { 0 })) },
    Grid { extent, samples: cells.map(_ => ceiling) },
  )

  who = Character { name: "box", width, height: 1, crouch: 1, step: 0, jump: 0, snag: 0 }
  found = surveys_of(site, [who])[0]
  every_cell = cells.filter(cell => found.fits.has(cell))
  caught = Atlas.of(found, who, every_cell, Rectangle.whole(extent)).juts
  cells.filter(cell => caught.has(cell))
}

// Lists those in a room. Its rows end at slashes, and # is a wall.
fn caught_in(room: Str, width: Side) -> Text {
  rows = room.split('/').list()
  extent = Extent { columns: rows[0].size, rows: rows.size }
  caught = caught_by(cell => rows[cell.y][cell.x] == '#', extent, width, ceiling: 9)
  caught.map(cell => "{cell}").join(" ")
}

test caught_in {
  "..#../...../.....", 1                       => "1,0 3,0"
  "..##../....../......", 1                    => ""         // It's too long for this body,
  "..##../....../......", 2                    => "0,0 4,0"  // but not for this one.
  "..###../......./.......", 2                 => ""
  "..#../..#../.....", 1                       => ""  // It's too deep.
  ".###/..##/...#/....", 1                     => ""  // A diagonal wall has no juts.
  "..####/...###/....##/.....#/......", 2      => ""
  "..#..../...#.../....#../.....#./.......", 2 => ""  // Nor has a thin one,
  "..#####../...###.../....#..../.........", 2 => ""  // or the point of two that blocks a passage.
  "...#.../......./...#...", 3                 => "1,1 5,1"  // A door frame has them.
  "....#/...../.....", 2                       => ""  // The wall doesn't carry on.
}

test "a rib that stands out from its neighbors catches a body that slides along their tips" {
  expect caught_in("..#.#.#../....#..../........./.........", 2) == "0,0 7,0 2,1 5,1"
}

test "the longest bump is seen from either edge of a band" {
  // The wall begins just before the bump, so it's the two cells after it that show it's straight.
  (y, rows) = (each(56..72), 140)
  (first, end, expected) = each((y - 1, rows, y - 2), (0, y + 4, y + 4))
  caught = caught_by(
    cell => (cell.x == 0 and first <= cell.y < end) or (cell.x == 1 and y <= cell.y < y + 3),
    Extent { columns: 4, rows },
    width: 3,
    ceiling: 9,
  )
  expect caught.has(Cell { x: 2, y: expected })
}

// A rib takes up a wall's cells from `first` up to `end`.
data Rib { first: Int, end: Int, depth: Int }

test "each short, shallow rib of a straight wall stops a body that has room before it" (seed: Int) {
  var rng = random.new(seed), ribs = List<Rib>()
  width = [1, 2, 2, 3, 4, 7, 24][rng.below(7)]
  var length = 1 + rng.below(2 * width)
  while length < 140 {
    end = length + 1 + rng.below(width + 1)
    ribs.push(Rib { first: length, end, depth: if rng.chance(0.2) { 2 } else { 1 } })
    length = end + 1 + rng.below(2 * width)
  }

  // The passage may be no wider than the body. It runs either way, with the ribs on either side.
  (across, is_upright, is_far) =
    (1 + max(width, 2) + rng.below(3), rng.chance(0.5), rng.chance(0.5))
  var walls = Set<Cell>(), expected = Set<Cell>()
  for rib in ribs + [Rib { first: 0, end: length, depth: 0 }] {
    for x in rib.first..rib.end {
      for y in 0..=rib.depth {
        walls.add(placed(x, if is_far { across - 1 - y } else { y }, is_upright))
      }
    }
  }

  for rib in ribs.filter(rib => rib.depth == 1 and rib.end - rib.first <= width) {
    for x in [rib.first - width, rib.end] {
      if 0 <= x <= length - width
          and ribs.all(other => other.end <= x or other.first >= x + width) {
        y = if is_far { across - 1 - width } else { 1 }
        expected.add(placed(x + (width - 1) / 2, y + (width - 1) / 2, is_upright))
      }
    }
  }

  // A body that slides along the tips of shallow ribs may be caught by a deep one.
  var undecided = Set<Cell>()
  for rib in ribs.filter(rib => rib.depth == 2) {
    for x in [rib.first - width, rib.end] {
      y = if is_far { across - 2 - width } else { 2 }
      undecided.add(placed(x + (width - 1) / 2, y + (width - 1) / 2, is_upright))
    }
  }

  size = placed(length, across, is_upright)
  extent = Extent { columns: size.x, rows: size.y }
  for ceiling in [u16(9), 99] {
    caught = Set.of(caught_by(cell => walls.has(cell), extent, width, ceiling))
    expect caught.difference(undecided) == expected
  }
}

fn placed(along: Int, across: Int, is_upright: Bool) -> Cell {
  if is_upright { Cell { x: across, y: along } } else { Cell { x: along, y: across } }
}
