import ./helpers { mask_where }
import ./model { Model, World, moved, offsets }
import ./worlds { outdoor_world, random_world, survey_of }

// Returns the kinds of hazard that the level has.
fn expect_plain_hazards(world: World) -> List<Hazard> {
  found = Atlas.of(survey_of(world), world.who, world.starts)

  plain = Model(world)
  reached = plain.reached_from(world.starts)
  trapped = reached.difference(plain.leading_to(world.starts))
  expect found.moves.count(found.reach.reached) == reached.size
  for hazard in Hazard.all {
    expected = mask_where(found.fits.extent, cell => {
      if not reached.has(cell) { return false }
      neighbors = offsets.map(offset => moved(cell, offset))
      match hazard {
        :trap => trapped.has(cell)
        :perch => plain.trespasses(cell)
        :trap_drop => neighbors.any(to => plain.is_one_way(cell, to) and trapped.has(to))
        :safe_drop => neighbors.any(to => plain.is_one_way(cell, to) and not trapped.has(to))
        :lip => neighbors.any(to => plain.stubs_toe(cell, to))
        :low_ceiling => neighbors.any(to => plain.bumps_head(cell, to))
        :jut => offsets.any(ahead => offsets.any(wall => plain.catches(cell, ahead, wall)))
      }
    })

    expect found.cells_with(hazard) == expected
  }

  Hazard.all.filter(hazard => found.cells_with(hazard).count() > 0)
}

test "each hazard's mask matches the cell-by-cell check" (seed: Int) {
  _ = expect_plain_hazards(random_world(seed))
}

test "so does each in a level of many tiles" {
  set_time_limit(120s)
  expect expect_plain_hazards(outdoor_world(each(0, 1))).size >= 5
}

test "random levels often have each kind of hazard" {
  set_time_limit(120s)
  seen = List.filled_by(60, seed => expect_plain_hazards(random_world(seed)))
  for hazard in Hazard.all { expect seen.count(kinds => kinds.has(hazard)) >= 3 }
}
