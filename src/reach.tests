import ./helpers { bitmap_where }
import ./model { Model }
import ./worlds { random_world, survey_of }

test "the ground that's reached, forward and backward, matches a plain search" (seed: Int) {
  world = random_world(seed)
  plain = Model(world)
  found = survey_of(world)
  ground = Bitmap.of(found.fits)

  reached = plain.reached_from(world.starts)
  returning = plain.leading_to(world.starts)
  expect Reach.of(ground, Links.of(found.moves, Bitmap.of(found.fits)), world.starts).cells
    == bitmap_where(found.fits.extent, cell => reached.has(cell))
  expect Reach.of(
    ground,
    Links.of(found.moves, Bitmap.of(found.fits)).reversed(),
    world.starts,
  ).cells == bitmap_where(found.fits.extent, cell => returning.has(cell))
}

test "every cell that's reached has a legal path from a start" (seed: Int) {
  world = random_world(seed)
  plain = Model(world)
  found = survey_of(world)
  reach =
    Reach.of(Bitmap.of(found.fits), Links.of(found.moves, Bitmap.of(found.fits)), world.starts)

  for goal in plain.reached_from(world.starts) {
    path = reach.path_to(goal)
    expect world.starts.has(path[0]) and path.last() == goal
    for i in 1..path.size { expect plain.can_move(path[i - 1], path[i]) }
  }
}
