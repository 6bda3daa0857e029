import ./helpers { all_cells, mask_where }
import ./model { Model, World }
import ./worlds {
  atlas_of, leaping_world, outdoor_world, random_world, street_world, wide_outdoor_world, with_leap,
}

const kinds_on_foot: List<Hazard> = Hazard.all.filter(kind => kind != :leap_out)

// Returns the kinds of hazard that the level has.
fn expect_plain_hazards(world: World) -> List<Hazard> {
  found = atlas_of(world)

  plain = Model(world)
  ground = plain.ground(world.starts)
  expect found.moves.count(found.reach.reached, found.within) == ground.reached.size
  for hazard in Hazard.all {
    expect found.cells_with(hazard)
      == mask_where(found.fits.extent, cell => plain.has_hazard(ground, hazard, cell))
  }

  Hazard.all.filter(hazard => found.cells_with(hazard).count() > 0)
}

test "each hazard's mask matches the cell-by-cell check" (seed: Int) {
  _ = expect_plain_hazards(random_world(seed))
}

test "the hazards of a character that leaps match the cell-by-cell check" (seed: Int) {
  _ = expect_plain_hazards(leaping_world(seed))
}

test "the hazards of a character that leaps out of doors match the cell-by-cell check" {
  set_time_limit(120s)
  (width, leap) = each((1, u8(255)), (3, u8(20)), (10, u8(45)))
  expect expect_plain_hazards(with_leap(wide_outdoor_world(width, width), leap)).size >= 5
}

test "the hazards in a level of many tiles match the cell-by-cell check" {
  set_time_limit(120s)
  expect expect_plain_hazards(outdoor_world(each(0, 1))).size >= 5
}

test "a wide character's hazards match the cell-by-cell check, in a street that has every kind" {
  set_time_limit(120s)
  width = each(6, 7, 8, 9, 10, 15, 16, 17, 24, 31, 32, 33, 64, 65)
  expect expect_plain_hazards(street_world(width, 2 * width + each(0, 1))) == kinds_on_foot
}

test "the hazards of a character that's wider than two tiles match the cell-by-cell check" {
  set_time_limit(120s)
  expect expect_plain_hazards(street_world(129, each(0, 1))) == kinds_on_foot
}

test "a wide character's hazards out of doors match the cell-by-cell check" {
  set_time_limit(120s)
  (width, seed) = each((10, 0), (16, 1), (24, 2))
  expect expect_plain_hazards(wide_outdoor_world(width, seed)).size >= 5
}

test "random levels often have each kind of hazard" {
  set_time_limit(120s)
  seen = List.filled_by(60, seed => expect_plain_hazards(random_world(seed)))
  for hazard in kinds_on_foot { expect seen.count(kinds => kinds.has(hazard)) >= 3 }
}

test "random levels for a character that leaps often have each kind of hazard" {
  set_time_limit(120s)
  seen = List.filled_by(200, seed => expect_plain_hazards(leaping_world(seed)))
  for hazard in Hazard.all { expect seen.count(kinds => kinds.has(hazard)) >= 10 }
}

test "a leap never hides a trap or a perch" (seed: Int) {
  world = leaping_world(seed)
  grounded = with_leap(world, 0)
  before = atlas_of(grounded)
  after = atlas_of(world)
  for cell in all_cells(before.fits.extent) {
    if before.traps.has(cell) { expect after.traps.has(cell) or after.leap_outs.has(cell) }
    if before.perches.has(cell) { expect after.perches.has(cell) }
  }
}
