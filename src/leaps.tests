import ./helpers { all_cells }
import ./model { Model, World }
import ./survey { Survey }
import ./worlds {
  gorge_world, leaping_world, outdoor_world, survey_of, surveys_of, terrain_of, transposed,
  wide_outdoor_world, with_leap,
}

fn partners(found: Survey, cell: Cell, course: Course) -> Set<Cell> {
  var cells = Set<Cell>()
  if found.moves.leaps is some(leaps) {
    origin = Cell { ..cell, x: cell.x - cell.x % tile_side }
    leaps.each_from(origin, 1, bit_of(cell), course, (_, to) => { _ = cells.add(to) })
  }

  cells
}

// Returns how many leaps the level has.
fn expect_plain_leaps(found: Survey, world: World) -> Int {
  plain = Model(world)
  cells = all_cells(found.fits.extent)
  for cell in cells {
    (landings, takeoffs) = (Set.of(plain.landings(cell)), Set.of(plain.takeoffs(cell)))
    expect partners(found, cell, :forward) == landings
    expect partners(found, cell, :backward) == takeoffs
    expect partners(found, cell, :either_way) == landings.union(takeoffs)
  }

  cells.sum(cell => plain.landings(cell).size)
}

test "the leaps from and to each cell match the cell-by-cell check" (seed: Int) {
  world = leaping_world(seed)
  _ = expect_plain_leaps(survey_of(world), world)
}

test "the leaps of each of a cast match the cell-by-cell check, in a level of many tiles" {
  set_time_limit(120s)
  world = if each(true, false) { outdoor_world(2) } else { wide_outdoor_world(10, 0) }
  cast = [(10, u8(45)), (3, 0), (1, 9), (2, 70)].map(((width, leap)) => Character {
    ..world.who,
    width,
    leap,
  })

  for i, found in surveys_of(terrain_of(world), cast) {
    count = expect_plain_leaps(found, World { ..world, who: cast[i] })
    expect if cast[i].leap == 0 { count == 0 } else { count > 100 }
  }
}

test "one cell anywhere under or over a long leap stops it, if it's just in the way" {
  set_time_limit(120s)

  // This ceiling is far above the floors of its own block, where nobody on foot could meet it.
  (x, is_floor, excess) = (each(101, 127, 128, 200, 255, 256, 354), each(true, false), each(0, 1))
  var world = gorge_world()
  if is_floor { world.floor[170][x] = 100 + excess } else { world.ceiling[170][x] = 104 - excess }

  is_clear = excess == 0 and not (is_floor and x is 101 | 354)
  expect partners(survey_of(world), Cell { x: 100, y: 170 }, :forward).has(Cell { x: 355, y: 170 })
    == is_clear
  expect partners(survey_of(transposed(world)), Cell { x: 170, y: 355 }, :forward)
      .has(Cell { x: 170, y: 100 })
    == is_clear
}

test "a gorge that's one cell too wide has no leaps" {
  expect survey_of(with_leap(gorge_world(), 254)).moves.leaps is none
}

test "a character that's wider than the level has no leaps" {
  var world = leaping_world(1)
  world.who.width = 1000
  expect survey_of(world).moves.leaps is none
}
