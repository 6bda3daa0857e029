import ./model { Model }
import ./worlds { random_world, survey_of }

test "every cell that's reached has a legal path from a start" (seed: Int) {
  world = random_world(seed)
  plain = Model(world)
  found = survey_of(world)
  reach =
    WordReach.of(Bitmap.of(found.fits), Links.of(found.moves, Bitmap.of(found.fits)), world.starts)

  for goal in plain.reached_from(world.starts) {
    path = reach.path_to(goal)
    expect world.starts.has(path[0]) and path.last() == goal
    for i in 1..path.size { expect plain.can_move(path[i - 1], path[i]) }
  }
}
