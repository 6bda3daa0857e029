import ./model { Model, moved, offsets, search }
import ./worlds { random_world, survey_of, terrain_of }

// Follows the directions as a player would, and returns where they lead.
fn replay(plain: Model, route: Route) -> Cell {
  var here = route.start
  expect plain.fits(here)
  for leg in route.legs {
    expect leg.from == here
    for _ in 0..leg.cells {
      next = moved(here, offsets[Int(leg.direction)])
      expect plain.can_move(here, next)
      expect leg.action.name == plain.verb(here, next)
      here = next
    }
  }

  here
}

test "every error has a legal route from a start into its own area" (seed: Int) {
  world = random_world(seed)
  plain = Model(world)
  site = terrain_of(world)
  inspection = Inspection(survey_of(world), world.who, world.starts, limit: 10_000)

  for listing in of_all(site, [inspection])[0].hazards {
    expect listing.largest.size == listing.total
    expect listing.largest.map(spot => -spot.area.cells).is_sorted()
    if not listing.kind.is_error { continue }

    cells = inspection.atlas.cells_with(listing.kind)
    for spot in listing.largest {
      inside = search([spot.area.first], (to, from) => plain.can_move(from, to) and cells.has(from))
      route = spot.route else panic("an error has a route")
      expect world.starts.has(route.start)
      expect replay(plain, route) == route.end and inside.has(route.end)
    }
  }
}
