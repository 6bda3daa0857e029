// Sums up an atlas as the things that a designer should go and look at.
import cores
import json { Json }
import parallel
import ./areas { Area, Ranking }
import ./atlas { Atlas, Hazard }
import ./character { Character }
import ./grid { Cell, Direction }
import ./juts
import ./mask { Mask }
import ./movement
import ./reach { MissingWay }
import ./route { Route }
import ./survey { Survey }
import ./terrain { Terrain }
import ./trails
import ./wave { Trail }

pub data Findings {
  character: Text,
  standing_cells: Int,
  crouching_cells: Int,  // These have room to crouch, but not to stand.
  reachable_cells: Int,
  blocked_starts: List<Cell>,
  missing_ways: List<MissingWay>,
  hazards: List<Listing>,
}

pub Findings is Json

pub data Listing { kind: Hazard, total: Int, largest: List<Spot> }

// An error has a route, and a warning has an example.
pub data Spot { area: Area, route: Route? = none, example: Example? = none }

// One of the moves that a warning is about. A drop's rise is negative.
pub data Example { from: Cell, direction: Direction, rise: Int, headroom: Int }

pub fn Findings.has_errors(self) -> Bool {
  not @blocked_starts.is_empty() or @hazards.any(each => each.kind.is_error and each.total > 0)
}

// An atlas, with what it was made from, and the hazards that are to be listed.
pub data Inspection {
  who: Character,
  starts: List<Cell>,
  atlas: Atlas,
  rankings: List<Ranking>,  // There's one for each kind of hazard.
  subjects: List<Subject>,
}

// An error has a trail to its area's first cell.
pub data Subject { kind: Hazard, area: Area, trail: Trail? = none }

// Counts every hazard, and picks up to `limit` of each kind.
pub fn Inspection.new(
  take found: Survey,
  who: Character,
  starts: [Cell],
  limit: Size,
) -> Inspection {
  atlas = Atlas.of(found, who, starts)
  rankings = parallel.map(Hazard.all, kind => ranking(atlas, kind, limit))

  var subjects =
    Hazard.all.flat_map(kind => rankings[Int(kind)].largest.map(area => Subject { kind, area }))
  goals = subjects.filter(each => each.kind.is_error).map(each => each.area.first)
  var ways_in = trails.find(atlas.moves, starts.filter(start => atlas.fits.has(start)), goals)
  for edit subject in reverse subjects {
    if subject.kind.is_error { subject.trail = ways_in.pop() }
  }

  Inspection { who, starts, atlas, rankings, subjects }
}

fn ranking(maps: Atlas, kind: Hazard, limit: Size) -> Ranking {
  // Two pits may touch and have no way between them, and then each needs its own route.
  if kind is :trap { return areas.linked(maps.reach.trapped, maps.moves, limit) }
  areas.touching(maps.cells_with(kind), limit)
}

pub fn Inspection.findings(self, site: Terrain) -> Findings {
  var hazards =
    Hazard.all.map(kind => Listing { kind, total: @rankings[Int(kind)].total, largest: [] })
  for i, spot in take cores.map(@subjects, subject => @spot(site, subject)) {
    hazards[Int(@subjects[i].kind)].largest.push(spot)
  }

  crouching_cells = @atlas.crouches.count()
  Findings {
    character: @who.name,
    standing_cells: @atlas.fits.count() - crouching_cells,
    crouching_cells,
    reachable_cells: @atlas.moves.count(@atlas.reach.reached),
    blocked_starts: @starts.filter(start => not @atlas.fits.has(start)),
    missing_ways: @atlas.reach.missing_ways,
    hazards,
  }
}

fn Inspection.spot(self, site: Terrain, subject: Subject) -> Spot {
  claim if succeeds and subject.kind.is_error {
    result.route is some(route) and @starts.has(route.start)
  }

  Subject { kind, area, trail } = subject
  if kind.is_error {
    way_in = trail else panic("an error has a trail")
    return Spot { area, route: @route_into(site, @atlas.cells_with(kind), way_in) }
  }

  examples = Direction.all.filter_map(way => @example(site, kind, area.first, way))
  Spot { area, example: examples.first() else panic("a warning's cell has a move that shows it") }
}

// Describes a move, if it shows this kind of hazard.
fn Inspection.example(
  self,
  site: Terrain,
  kind: Hazard,
  from: Cell,
  direction: Direction,
) -> Example? {
  to = from.toward(direction)
  if not site.extent().has(to) { return none }

  (behind, ahead) = (site.gap_at(from, @who.width), site.gap_at(to, @who.width))
  is_one_way =
    @atlas.moves.allows(from, direction) and not @atlas.moves.allows(to, direction.opposite())
  shows_it = match kind {
    :trap | :perch => false
    :trap_drop => is_one_way and @atlas.traps.has(to)
    :safe_drop => is_one_way and not @atlas.traps.has(to)
    :lip => movement.is_lip(@who, behind, ahead)
    :low_ceiling => movement.is_low_ceiling(@who, behind, ahead)
    :jut => juts.is_caught(@atlas.moves, @who.width, from, direction)
  }

  if not shows_it { return none }
  Example {
    from,
    direction,
    rise: Int(ahead.ground) - behind.ground,
    headroom: movement.opening(behind, ahead).headroom(),
  }
}

fn Inspection.route_into(self, site: Terrain, cells: Mask, trail: Trail) -> Route {
  claim if succeeds { @starts.has(result.start) }

  // The route can stop as soon as it's inside.
  var path = trail.cells()
  while path.size > 1 and cells.has(path[path.size - 2]) { _ = path.pop() }

  // This goes back to the level's heights, so it doesn't depend on the survey or the flood.
  Route.along(path, site.gaps_along(path, @who.width), @who, @starts) else {
    site.check_unchanged()
    panic("the flood only makes legal moves")
  }
}
