// Checks one hazard's route or example against the level's own heights.
import ./findings { Example, Finding }
import ./grid { Cell, Direction }
import ./hazard { Hazard, Obstacle }
import ./inspection { Inspection, Subject }
import ./level { Level }
import ./measure
import ./movement { Gap }
import ./route { Route }
import ./terrain { Terrain }

// This doesn't go by the table's `evidence` column, so that a slip there can't lose a route.
pub spec fn has_route(
  inspection: Inspection,
  place: Level,
  kind: Hazard,
  finding: Finding,
) -> Bool {
  opaque

  if kind.is_error {
    finding.route is some(route)
      and inspection.starts.all.has(route.start)
      and route.can_be_followed(place, inspection.who)
  } else if kind is :leap_out {
    finding.route is some(route)
      and route.start == finding.area.first
      and inspection.starts.all.has(route.end)
      and route.can_be_followed(place, inspection.who)
  } else {
    true
  }
}

// A hazard whose route or example doesn't fit the heights that were read for it.
pub data Mismatch { character: Text, kind: Hazard, cell: Cell }

pub Mismatch is Shown {
  fn text(self) -> Text {
    "{@character}'s {@kind.singular} at {@cell} doesn't fit the level's heights"
  }
}

// `gaps` has those along the subject's trail.
pub fn check(inspection: Inspection, site: Terrain, subject: Subject, gaps: [Gap]) -> Finding {
  claim if succeeds and subject.kind.is_error {
    result.route is some(route) and inspection.starts.all.has(route.start)
  }

  claim every place: Level {
    if succeeds and measure.are_gaps_of(place, subject.trail, inspection.who.width, gaps) {
      has_route(inspection, place, subject.kind, result)
    }
  }

  var finding = Finding { area: subject.area }
  match subject.kind.evidence {
    :route_in => finding.route = route_in(inspection, subject, gaps)
    :route_out => finding.route = route_out(inspection, subject, gaps)
    :example(obstacle) => finding.example = example(inspection, site, subject, obstacle)
  }

  if finding.route is none and finding.example is none {
    fail Mismatch { character: inspection.who.name, kind: subject.kind, cell: subject.area.first }
  }

  finding
}

// Describes the first move from the subject's cell that meets the obstacle.
fn example(
  inspection: Inspection,
  site: Terrain,
  subject: Subject,
  obstacle: Obstacle,
) -> Example? {
  Inspection { who, atlas, .. } = inspection
  from = subject.cell
  (behind, neighbors) = site.gaps_around(from, who.width)
  for direction in Direction.all {
    (to, ahead) = (from.toward(direction), neighbors[Int(direction)])
    meets_it = match obstacle {
      :drop => movement.can_move(who, behind, ahead)
        and not movement.can_move(who, ahead, behind)
        and atlas.is_trapped(to) == (subject.kind is :trap_drop)
      :lip => movement.is_lip(who, behind, ahead)
      :low_ceiling => movement.is_low_ceiling(who, behind, ahead)
      :jut => atlas.has_jut(who.width, from, direction)
    }

    if meets_it and site.extent().has(to) {
      rise = Int(ahead.ground) - behind.ground
      return Example { from, direction, rise, headroom: movement.opening(behind, ahead).headroom() }
    }
  }

  none
}

fn route_in(inspection: Inspection, subject: Subject, gaps: [Gap]) -> Route? {
  claim if result is some(route) { inspection.starts.all.has(route.start) }
  claim every place: Level {
    if result is some(route)
        and measure.are_gaps_of(place, subject.trail, inspection.who.width, gaps) {
      route.can_be_followed(place, inspection.who)
    }
  }

  (path, aloft) = (subject.trail.cells(), subject.trail.aloft())
  if path.last() != subject.cell { return none }

  // The route can stop as soon as it's inside. A leap joins two traps, but not two perches.
  var size = path.size
  while aloft[..size - 1].find_last_where(is_aloft => not is_aloft) is some(stop)
      and inspection.atlas.cells_with(subject.kind).has(path[stop])
      and (stop == size - 2 or subject.kind is :trap) {
    size = stop + 1
  }

  // The gaps come from the level's heights, so this doesn't depend on the survey or the wave.
  Route.along(path[..size], aloft[..size], gaps[..size], inspection.who, inspection.starts.all)
}

fn route_out(inspection: Inspection, subject: Subject, gaps: [Gap]) -> Route? {
  claim if result is some(route) {
    route.start == subject.area.first and inspection.starts.all.has(route.end)
  }

  claim every place: Level {
    if result is some(route)
        and measure.are_gaps_of(place, subject.trail, inspection.who.width, gaps) {
      route.can_be_followed(place, inspection.who)
    }
  }

  (path, aloft) = (subject.trail.cells(), subject.trail.aloft())
  route = try Route.along(path, aloft, gaps, inspection.who, [subject.area.first])
  if inspection.starts.all.has(route.end) { route } else { none }
}
