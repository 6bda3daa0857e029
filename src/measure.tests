import random
import ./grid { Grid }
import ./worlds { level_of, random_world, terrain_of }

test "the gaps along trails are those of the plain measure" (seed: Int) {
  world = random_world(seed)
  (site, place) = (terrain_of(world), level_of(world))

  // Each trail wanders as far as the body can without overhanging the level's edge.
  var rng = random.new(seed), trails = List<Trail>(), widths = List<Side>()
  for start in world.starts + world.starts {
    width = 1 + rng.below(5)
    var trail = Trail { start, strides: [] }, cell = start
    for _ in 0..12 {
      var stride = Stride { direction: Direction.all[rng.below(4)], cells: 0 }
      for _ in 0..rng.below(40) {
        next = cell.toward(stride.direction)
        if not site.extent().has(next) or place.gap_at(next, width) == movement.solid { break }
        (cell, stride.cells) = (next, stride.cells + 1)
      }

      trail.strides.push(stride)
    }

    trails.push(trail)
    widths.push(width)
  }

  walks = List.filled_by(trails.size, i => Walk { trail: trails[i], width: widths[i] })
  expect gaps_along(site, walks)
    == walks.map(walk => walk.trail.cells().map(cell => place.gap_at(cell, walk.width)))
}

test "a long straight trail is read in several stretches" {
  (direction, length) = (each(Direction.all), 2 * sector.columns + 5)
  extent = if direction.dy == 0 {
    Extent { columns: length, rows: 2 }
  } else {
    Extent { columns: 2, rows: length }
  }

  floor = Grid { extent, samples: List.filled_by(2 * length, i => u16(i * 37 % 101)) }
  place = Level { floor, ceiling: floor }
  start = Cell {
    x: if direction is :west { length - 2 } else { 0 },
    y: if direction is :north { length - 2 } else { 0 },
  }

  trail = Trail { start, strides: [Stride { direction, cells: length - 2 }] }
  expect gaps_along(Terrain.of(floor, floor), [Walk { trail, width: 2 }])
    == [trail.cells().map(cell => place.gap_at(cell, 2))]
}
