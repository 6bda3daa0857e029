import ./helpers { mask_where }
import ./model { Model, World }
import ./worlds { outdoor_world, random_world, survey_of }

// Returns the kinds of hazard that the level has.
fn expect_plain_hazards(world: World) -> List<Hazard> {
  found = Atlas.of(survey_of(world), world.who, world.starts)

  plain = Model(world)
  ground = plain.ground(world.starts)
  expect found.moves.count(found.reach.reached) == ground.reached.size
  for hazard in Hazard.all {
    expect found.cells_with(hazard)
      == mask_where(found.fits.extent, cell => plain.has_hazard(ground, hazard, cell))
  }

  Hazard.all.filter(hazard => found.cells_with(hazard).count() > 0)
}

test "each hazard's mask matches the cell-by-cell check" (seed: Int) {
  _ = expect_plain_hazards(random_world(seed))
}

test "so does each in a level of many tiles" {
  set_time_limit(120s)
  expect expect_plain_hazards(outdoor_world(each(0, 1))).size >= 5
}

test "random levels often have each kind of hazard" {
  set_time_limit(120s)
  seen = List.filled_by(60, seed => expect_plain_hazards(random_world(seed)))
  for hazard in Hazard.all { expect seen.count(kinds => kinds.has(hazard)) >= 3 }
}
