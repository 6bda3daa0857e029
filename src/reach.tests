import ./helpers { mask_where }
import ./model { Model, World }
import ./worlds { leaping_world, outdoor_world, random_world, survey_of }

fn expect_plain_reach(world: World) {
  plain = Model(world)
  legal = survey_of(world).moves
  usable = world.starts.filter(start => plain.fits(start))
  found = Reach.of(legal, usable)

  reached = plain.reached_from(world.starts)
  trapped = reached.difference(plain.leading_to(world.starts))
  expect legal.mask_of(found.reached) == mask_where(legal.extent, cell => reached.has(cell))
  expect legal.mask_of(found.trapped) == mask_where(legal.extent, cell => trapped.has(cell))
}

test "the ground that's reached, forward and backward, matches a plain search" (seed: Int) {
  expect_plain_reach(random_world(seed))
  expect_plain_reach(leaping_world(seed))
}

test "the ground that's reached in a level of many tiles matches a plain search" {
  set_time_limit(120s)
  expect_plain_reach(outdoor_world(0))
}

fn expect_plain_missing_ways(world: World) {
  plain = Model(world)
  usable = world.starts.filter(start => plain.fits(start))
  missing = Reach.of(survey_of(world).moves, usable).missing_ways

  expect missing.is_empty()
    == usable.all(from => plain.reached_from([from]).has_all(Set.of(usable)))
  expect missing.all(way => usable.has(way.from) and usable.has(way.to))
  expect missing.all(way => not plain.reached_from([way.from]).has(way.to))
}

test "there's a warning just when some start can't reach another" (seed: Int) {
  expect_plain_missing_ways(random_world(seed))
  expect_plain_missing_ways(leaping_world(seed))
}
