import ./helpers { bitmap_where }
import ./model { Model }
import ./survey { Survey }
import ./worlds { level_of, random_world }

test "the ground that's reached, forward and backward, matches a plain search" (seed: Int) {
  world = random_world(seed)
  plain = Model(world)
  found = Survey.of(level_of(world), world.who)
  ground = found.mask(strip => strip.fits)

  reached = plain.reached_from(world.starts)
  returning = plain.leading_to(world.starts)
  expect Reach.of(ground, found.links(), world.starts).cells
    == bitmap_where(found.extent, cell => reached.has(cell))
  expect Reach.of(ground, found.links().reversed(), world.starts).cells
    == bitmap_where(found.extent, cell => returning.has(cell))
}

test "every cell that's reached has a legal path from a start" (seed: Int) {
  world = random_world(seed)
  plain = Model(world)
  found = Survey.of(level_of(world), world.who)
  reach = Reach.of(found.mask(strip => strip.fits), found.links(), world.starts)

  for goal in plain.reached_from(world.starts) {
    path = reach.path_to(goal)
    expect world.starts.has(path[0]) and path.last() == goal
    for i in 1..path.size { expect plain.can_move(path[i - 1], path[i]) }
  }
}
