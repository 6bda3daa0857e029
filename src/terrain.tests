import random
import ./grid { Direction }
import ./worlds { level_of, random_world, terrain_of }

test "the gaps along a path are those of the plain measure" (seed: Int) {
  world = random_world(seed)
  (site, place) = (terrain_of(world), level_of(world))

  // The path wanders up to the level's edges, and now and then leaps back to where it began.
  var rng = random.new(seed), path: List<Cell> = [world.starts[0]]
  for _ in 0..12 {
    way = Direction.all[rng.below(4)]
    for _ in 0..rng.below(40) {
      next = path[path.size - 1].toward(way)
      if site.extent().has(next) { path.push(next) }
    }

    if rng.chance(0.2) { path.push(path[0]) }
  }

  width = world.who.width
  expect site.gaps_along(path, width) == path.map(cell => place.gap_at(cell, width))
}

test "a long straight path is read in several stretches" {
  length = 2 * longest_stretch + 5
  extent = each(Extent { columns: length, rows: 2 }, Extent { columns: 2, rows: length })
  floor = Grid { extent, samples: List.filled_by(2 * length, i => u16(i * 37 % 101)) }
  place = Level { floor, ceiling: floor }
  path = List.filled_by(length - 1, i => if extent.rows == 2 {
    Cell { x: i, y: 0 }
  } else {
    Cell { x: 0, y: i }
  })

  expect Terrain.of(floor, floor).gaps_along(path, 2) == path.map(cell => place.gap_at(cell, 2))
}
