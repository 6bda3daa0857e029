// Checks one hazard's route or example against the level's own heights.
import ./areas { Area }
import ./atlas { Hazard }
import ./findings { Example, Finding }
import ./grid { Cell, Direction }
import ./inspection { Inspection, Subject }
import ./juts
import ./level { Level }
import ./measure
import ./movement { Gap }
import ./route { Route }
import ./terrain { Terrain }
import ./trail { Trail }

pub spec fn has_route(
  inspection: Inspection,
  place: Level,
  kind: Hazard,
  finding: Finding,
) -> Bool {
  opaque

  if kind.is_error {
    finding.route is some(route)
      and inspection.starts.all.has(route.start)
      and route.can_be_followed(place, inspection.who)
  } else if kind is :leap_out {
    finding.route is some(route)
      and route.start == finding.area.first
      and inspection.starts.all.has(route.end)
      and route.can_be_followed(place, inspection.who)
  } else {
    true
  }
}

// A hazard whose route or example doesn't fit the heights that were read for it.
pub data Mismatch { character: Text, kind: Hazard, cell: Cell }

pub Mismatch is Shown {
  fn text(self) -> Text {
    "{@character}'s {@kind.singular} at {@cell} doesn't fit the level's heights"
  }
}

// `gaps` has those along the subject's trail.
pub fn check(inspection: Inspection, site: Terrain, subject: Subject, gaps: [Gap]) -> Finding {
  claim if succeeds and subject.kind.is_error {
    result.route is some(route) and inspection.starts.all.has(route.start)
  }

  claim every place: Level {
    if succeeds and measure.are_gaps_of(place, subject.trail, inspection.who.width, gaps) {
      has_route(inspection, place, subject.kind, result)
    }
  }

  Subject { kind, area, cell, trail } = subject
  if kind.is_error {
    route = route_into(inspection, cell, kind, trail, gaps) else fail mismatch(inspection, subject)
    return Finding { area, route }
  }

  if kind is :leap_out {
    route = route_out_of(inspection, area, trail, gaps) else fail mismatch(inspection, subject)
    return Finding { area, route }
  }

  (behind, neighbors) = site.gaps_around(area.first, inspection.who.width)
  examples = Direction.all.filter_map(
    direction => example_of(
      inspection,
      kind,
      area.first,
      direction,
      behind,
      neighbors[Int(direction)],
    )
  )
  example = examples.first() else fail mismatch(inspection, subject)
  Finding { area, example }
}

fn mismatch(inspection: Inspection, subject: Subject) -> Mismatch {
  Mismatch { character: inspection.who.name, kind: subject.kind, cell: subject.area.first }
}

// Describes a move, if it shows this kind of hazard.
fn example_of(
  inspection: Inspection,
  kind: Hazard,
  from: Cell,
  direction: Direction,
  behind: Gap,
  ahead: Gap,
) -> Example? {
  to = from.toward(direction)
  is_one_way = movement.can_move(inspection.who, behind, ahead)
    and not movement.can_move(inspection.who, ahead, behind)
  shows_it = match kind {
    :trap | :perch | :leap_out => false
    :trap_drop => is_one_way and inspection.atlas.is_trapped(to)
    :safe_drop => is_one_way and not inspection.atlas.is_trapped(to)
    :lip => movement.is_lip(inspection.who, behind, ahead)
    :low_ceiling => movement.is_low_ceiling(inspection.who, behind, ahead)
    :jut => inspection.atlas.bumps[Int(direction)].has(from)
      or juts.must_sidestep(inspection.atlas.moves, inspection.who.width, from, direction)
  }

  if not shows_it or not inspection.atlas.fits.extent.has(to) { return none }
  Example {
    from,
    direction,
    rise: Int(ahead.ground) - behind.ground,
    headroom: movement.opening(behind, ahead).headroom(),
  }
}

fn route_into(
  inspection: Inspection,
  goal: Cell,
  kind: Hazard,
  trail: Trail,
  gaps: [Gap],
) -> Route? {
  claim if result is some(route) { inspection.starts.all.has(route.start) }
  claim every place: Level {
    if result is some(route) and measure.are_gaps_of(place, trail, inspection.who.width, gaps) {
      route.can_be_followed(place, inspection.who)
    }
  }

  (path, aloft) = (trail.cells(), trail.aloft())
  if path.last() != goal { return none }

  // The route can stop as soon as it's inside. A leap joins two traps, but not two perches.
  var size = path.size
  while aloft[..size - 1].find_last_where(is_aloft => not is_aloft) is some(stop)
      and inspection.atlas.cells_with(kind).has(path[stop])
      and (stop == size - 2 or kind is :trap) {
    size = stop + 1
  }

  // The gaps come from the level's heights, so this doesn't depend on the survey or the wave.
  Route.along(path[..size], aloft[..size], gaps[..size], inspection.who, inspection.starts.all)
}

fn route_out_of(inspection: Inspection, area: Area, trail: Trail, gaps: [Gap]) -> Route? {
  claim if result is some(route) {
    route.start == area.first and inspection.starts.all.has(route.end)
  }

  claim every place: Level {
    if result is some(route) and measure.are_gaps_of(place, trail, inspection.who.width, gaps) {
      route.can_be_followed(place, inspection.who)
    }
  }

  route = try Route.along(trail.cells(), trail.aloft(), gaps, inspection.who, [area.first])
  if inspection.starts.all.has(route.end) { route } else { none }
}
