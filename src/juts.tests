import random
import ./character { Character }
import ./helpers { all_cells }
import ./model { World }
import ./worlds { atlas_of, box, drawn, flat_like, part_of, yard }

// A wall's floor is this high, so a ceiling of the same height makes it solid.
const wall_top = 9

fn floor_with_walls(columns: Int, rows: Int, is_wall: fn(Cell) -> Bool) -> List<List<Int>> {
  List.filled_by(rows, y => List.filled_by(columns, x => if is_wall(Cell { x, y }) {
    wall_top
  } else {
    0
  }))
}

// Returns the cells where a body is caught.
fn caught_on(floor: List<List<Int>>, width: Side, ceiling: Int = wall_top) -> List<Cell> {
  world = yard(floor, flat_like(floor, ceiling), Character { ..box, width })
  cells = all_cells(part_of(world).extent())
  caught = atlas_of(World { ..world, starts: cells }).juts
  cells.filter(cell => caught.has(cell))
}

// Lists those in a drawn room.
fn caught_in(room: Str, width: Side) -> Text {
  caught_on(drawn(room, wall: wall_top, open: 0), width).map(cell => "{cell}").join(" ")
}

test caught_in {
  "..#../...../.....", 1                       => "1,0 3,0"
  "..##../....../......", 1                    => ""         // It's too long for this body,
  "..##../....../......", 2                    => "0,0 4,0"  // but not for this one.
  "..###../......./.......", 2                 => ""
  "..#../..#../.....", 1                       => ""  // It's too deep.
  ".###/..##/...#/....", 1                     => ""  // A diagonal wall has no juts.
  "..####/...###/....##/.....#/......", 2      => ""
  "..#..../...#.../....#../.....#./.......", 2 => ""  // Nor has a thin one,
  "..#####../...###.../....#..../.........", 2 => ""  // or the point of two that blocks a passage.
  "...#.../......./...#...", 3                 => "1,1 5,1"  // A door frame has them.
  "....#/...../.....", 2                       => ""  // The wall doesn't carry on.
}

test "a rib that stands out from its neighbors catches a body that slides along their tips" {
  expect caught_in("..#.#.#../....#..../........./.........", 2) == "0,0 7,0 2,1 5,1"
}

test "the longest bump is seen from either edge of a band" {
  // The wall begins just before the bump, so it's the two cells after it that show it's straight.
  (y, rows) = (each(56..72), 140)
  (first, end, expected) = each((y - 1, rows, y - 2), (0, y + 4, y + 4))
  floor = floor_with_walls(4, rows, cell => {
    (cell.x == 0 and first <= cell.y < end) or (cell.x == 1 and y <= cell.y < y + 3)
  })

  expect caught_on(floor, width: 3).has(Cell { x: 2, y: expected })
}

// A rib takes up a wall's cells from `first` up to `end`.
data Rib { first: Int, end: Int, depth: Int }

test "each short, shallow rib of a straight wall stops a body that has room before it" (seed: Int) {
  var rng = random.new(seed), ribs = List<Rib>()
  width = [1, 2, 2, 3, 4, 7, 24][rng.below(7)]
  var length = 1 + rng.below(2 * width)
  while length < 140 {
    end = length + 1 + rng.below(width + 1)
    ribs.push(Rib { first: length, end, depth: if rng.chance(0.2) { 2 } else { 1 } })
    length = end + 1 + rng.below(2 * width)
  }

  // The passage may be no wider than the body. It runs either way, with the ribs on either side.
  (across, is_upright, is_far) =
    (1 + max(width, 2) + rng.below(3), rng.chance(0.5), rng.chance(0.5))
  var walls = Set<Cell>(), expected = Set<Cell>()
  for rib in ribs + [Rib { first: 0, end: length, depth: 0 }] {
    for x in rib.first..rib.end {
      for y in 0..=rib.depth {
        walls.add(placed(x, if is_far { across - 1 - y } else { y }, is_upright))
      }
    }
  }

  for rib in ribs.filter(rib => rib.depth == 1 and rib.end - rib.first <= width) {
    for x in [rib.first - width, rib.end] {
      if 0 <= x <= length - width
          and ribs.all(other => other.end <= x or other.first >= x + width) {
        y = if is_far { across - 1 - width } else { 1 }
        expected.add(placed(x + (width - 1) / 2, y + (width - 1) / 2, is_upright))
      }
    }
  }

  // A body that slides along the tips of shallow ribs may be caught by a deep one.
  var undecided = Set<Cell>()
  for rib in ribs.filter(rib => rib.depth == 2) {
    for x in [rib.first - width, rib.end] {
      y = if is_far { across - 2 - width } else { 2 }
      undecided.add(placed(x + (width - 1) / 2, y + (width - 1) / 2, is_upright))
    }
  }

  size = placed(length, across, is_upright)
  floor = floor_with_walls(size.x, size.y, cell => walls.has(cell))
  for ceiling in [wall_top, 99] {
    caught = Set.of(caught_on(floor, width, ceiling))
    expect caught.difference(undecided) == expected
  }
}

fn placed(along: Int, across: Int, is_upright: Bool) -> Cell {
  if is_upright { Cell { x: across, y: along } } else { Cell { x: along, y: across } }
}
