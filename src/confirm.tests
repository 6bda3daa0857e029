import random
import ./character { Character }
import ./findings { Example, Listing }
import ./grid { Cell }
import ./hazard { Hazard }
import ./helpers { all_cells }
import ./model { Model, World, moved, offsets, plain_area }
import ./rectangle { Rectangle }
import ./route { Route }
import ./trail { Stride }
import ./worlds {
  box, inspection_of, leaping_world, outdoor_world, random_world, street_world, terrain_of,
  transposed, with_leap, with_rectangle, yard,
}

// Follows the directions as a player would, and returns where they lead.
fn replay(plain: Model, route: Route) -> Cell {
  var here = route.start
  expect plain.fits(here)
  for leg in route.legs {
    expect leg.from == here
    if leg.action is :leap {
      here = moved(here, offsets[Int(leg.direction)], leg.cells)
      expect plain.landings(leg.from).has(here)
      continue
    }

    for _ in 0..leg.cells {
      next = moved(here, offsets[Int(leg.direction)])
      expect plain.can_move(here, next)
      expect leg.action.name == plain.verb(here, next)
      here = next
    }
  }

  here
}

// Checks all that's reported against the model, and returns it.
fn expect_plain_findings(world: World) -> Findings {
  inspection = inspection_of(world, limit: 10_000)
  found = once(terrain_of(world), [inspection])[0]

  plain = Model(world)
  ground = plain.ground(world.starts)
  cells = all_cells(inspection.atlas.fits.extent).filter(cell => world.checks(cell))
  expect found.standing_cells == cells.count(cell => plain.stands(cell))
  expect found.crouching_cells == cells.count(cell => plain.fits(cell) and not plain.stands(cell))
  expect found.reachable_cells == cells.count(cell => ground.reached.has(cell))
  if world.starts.any(start => plain.fits(start)) {
    expect found.blocked_starts
      == world.starts.filter(start => world.checks(start) and not plain.fits(start))
  } else {
    expect found.blocked_starts == world.starts
  }

  expect found.hazards.map(listing => listing.kind) == Hazard.all

  for Listing { kind, total, largest } in found.hazards {
    hazards = plain.hazards(world, ground, kind)
    expect total == hazards.size
    expect largest.map(finding => finding.area) == hazards.map(plain_area)
    for i, finding in largest {
      expect world.checks(finding.area.northwest) and world.checks(finding.area.southeast)
      if kind.is_error {
        route = finding.route else panic("an error has a route")
        expect world.starts.has(route.start)
        expect replay(plain, route) == route.end and hazards[i].has(route.end)
        expect route.legs.is_empty() == world.starts.any(start => hazards[i].has(start))
      } else if kind is :leap_out {
        route = finding.route else panic("it has a route out")
        expect finding.example is none and route.start == finding.area.first
        expect replay(plain, route) == route.end and world.starts.has(route.end)
      } else {
        Example { from, direction, rise, headroom } = finding.example else panic("it's a warning")
        ahead = offsets[Int(direction)]
        expect hazards[i].has(from) and plain.shows(ground, kind, from, ahead)
        expect (rise, headroom) == plain.measure(from, moved(from, ahead))
      }
    }
  }

  found
}

test "every error has a legal route into its own area, and every warning a true example" (
  seed: Int,
) {
  _ = expect_plain_findings(random_world(seed))
}

test "a character that leaps gets legal routes and true examples" (seed: Int) {
  _ = expect_plain_findings(leaping_world(seed))
}

test "a wide character gets legal routes and true examples" (seed: Int) {
  set_time_limit(120s)
  found = expect_plain_findings(street_world(6 + (seed / 2).floor_mod(19), seed))
  expect found.hazards.all(listing => (listing.total > 0) == (listing.kind != :leap_out))
}

test "a level of many tiles has legal routes and true examples" {
  set_time_limit(120s)
  expect expect_plain_findings(with_leap(outdoor_world(0), each(0, 12))).has_errors()
}

test "a rectangle has true examples, and legal routes that may leave it" (seed: Int) {
  _ = expect_plain_findings(with_rectangle(random_world(seed), seed))
  _ = expect_plain_findings(with_rectangle(leaping_world(seed), seed))
}

test "a rectangle of a level of many tiles has legal routes and true examples" {
  set_time_limit(120s)
  (leap, corners) = each((u8(0), "70,5,330,128"), (u8(12), "127,63,419,100"))
  world = World { ..with_leap(outdoor_world(0), leap), within: Rectangle.read(corners) }
  expect expect_plain_findings(world).has_errors()
}

test "perches that wind around each other and the starts each get their own route" (seed: Int) {
  var world = leaping_world(seed), rng = random.new(seed)
  density = rng.float()
  world.forbidden = world.floor.map(row => row.map(_ => Int(rng.chance(density))))
  _ = expect_plain_findings(world)
  _ = expect_plain_findings(with_rectangle(world, seed))
}

test "two pits that touch, with no way between them, each get a route of their own" {
  // The western pit's ceiling is level with the eastern one's floor, and it has a start beside it.
  world = World {
    ..yard([[1, 0, 6, 9]], [[6, 6, 20, 20]]),
    starts: [Cell { x: 0, y: 0 }, Cell { x: 3, y: 0 }],
  }

  traps = expect_plain_findings(world).hazards[Int(Hazard.trap)].largest
  expect traps.filter_map(finding => finding.route?.end.x) == [1, 2]
}

test "pits that only a leap joins are one trap, whose route stops in the nearer" {
  // Nobody can get onto the post at 2, since there's no room to stand on either side of it.
  world = World {
    ..yard([[12, 0, 8, 0, 12, 0, 10, 30]], [[16, 99, 99, 99, 16, 99, 99, 99]]),
    who: Character { ..box, height: 6, jump: 2, leap: 6 },
    starts: [Cell { x: 7, y: 0 }],
  }

  traps = expect_plain_findings(world).hazards[Int(Hazard.trap)].largest
  expect traps.map(finding => (finding.area.cells, finding.route?.end.x)) == [(6, 6)]
}

test "a route that leaps from one perch to another ends on its own" {
  world = World {
    ..with_leap(yard([[9, 9, 0, 9]], [[20, 20, 20, 20]]), 2),
    forbidden: [[0, 1, 0, 1]],
  }

  perches = expect_plain_findings(world).hazards[Int(Hazard.perch)].largest
  expect perches.filter_map(finding => finding.route?.end.x) == [1, 3]
}

test "a route leaps onto a long ledge at its near end" {
  canyon = World {
    ..with_leap(yard(List.filled(200, [9, 0, 9, 0, 9]), List.filled(200, List.filled(5, 20))), 2),
    forbidden: List.filled(200, [0, 0, 1, 0, 0]),
    starts: [Cell { x: each(0, 4), y: each(128, 199) }],
  }

  found = expect_plain_findings(if each(true, false) { transposed(canyon) } else { canyon })
  expect found.hazards[Int(Hazard.perch)].largest.filter_map(finding => finding.route?.legs.size)
    == [1]
}

test "hazards that are measured in several batches keep their own routes" {
  set_time_limit(120s)
  floor = List.filled_by(48, y => List.filled_by(48, x => if x % 2 + y % 2 == 2 { 0 } else { 9 }))
  found = expect_plain_findings(yard(floor, List.filled(48, List.filled(48, 20))))
  expect found.hazards[Int(Hazard.trap)].total > largest_batch
}

test "hazards whose routes are too long for a full batch keep their own routes" {
  set_time_limit(120s)

  // A corridor has a row of pits beside its far end.
  (columns, first_pit) = (18_000, 17_000)
  pits = List.filled_by(columns, x => if x >= first_pit and x % 2 == 0 { 0 } else { 20 })
  world = yard([List.filled(columns, 9), pits], List.filled(2, List.filled(columns, 20)))
  inspection = inspection_of(world, limit: largest_batch)
  traps = once(terrain_of(world), [inspection])[0].hazards[Int(Hazard.trap)].largest

  expect traps.size == 500 and traps.size * first_pit > measure.most_cells
  for i, trap in traps {
    expect trap.route?.end == Cell { x: first_pit + 2 * i, y: 1 }
  }
}

test "a legal trail that leads into another trap is never listed" {
  world = yard([[9, 0], [0, 9]], [[20, 20], [20, 20]])
  var inspection = inspection_of(world, limit: 2)
  inspection.subjects[0].trail = inspection.subjects[1].trail
  expect once(terrain_of(world), [inspection]) fails Mismatch { kind: :trap, .. }
}

test "a legal way out that begins elsewhere, or stops short of a start, is never listed" {
  world = with_leap(yard([[9, 9, 0, 9, 9]], [[20, 20, 20, 20, 20]]), 2)
  var inspection = inspection_of(world, limit: 1)
  edit subject = inspection.subjects.last() else panic("the far side needs a leap")
  if each(true, false) {
    _ = subject.trail.strides.pop()
  } else {
    subject.trail.start.x = 4
    subject.trail.strides.insert(0, Stride { direction: :west, cells: 1 })
  }

  expect once(terrain_of(world), [inspection]) fails Mismatch { kind: :leap_out, .. }
}

test "a leap through a wall that the survey didn't see is never listed" {
  world = with_leap(yard([[9, 0, 0, 0, 9]], [[20, 20, 20, 20, 20]]), 4)
  inspection = inspection_of(world, limit: 1)
  walled = World { ..world, floor: [[9, 0, 10, 0, 9]] }
  expect once(terrain_of(walled), [inspection]) fails Mismatch { kind: :leap_out, .. }
}
