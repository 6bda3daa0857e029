// Sums up an atlas as the things that a designer should go and look at.
import json { Json }
import ./areas { Area }
import ./atlas { Atlas, Hazard }
import ./character { Character }
import ./grid { Cell, Direction }
import ./juts
import ./level { Level }
import ./bitmap { Bitmap }
import ./links { Links }
import ./mask { Mask }
import ./word_reach { WordReach }
import ./movement
import ./reach { MissingWay }
import ./route { Route }
import ./survey { Survey }
import ./terrain { Terrain }

pub data Findings {
  character: Text,
  standing_cells: Int,
  crouching_cells: Int,  // These have room to crouch, but not to stand.
  reachable_cells: Int,
  blocked_starts: List<Cell>,
  missing_ways: List<MissingWay>,
  hazards: List<Listing>,
}

pub Findings is Json

pub data Listing { kind: Hazard, total: Int, largest: List<Spot> }

// An error has a route, and a warning has an example.
pub data Spot { area: Area, route: Route? = none, example: Example? = none }

// One of the moves that a warning is about. A drop's rise is negative.
pub data Example { from: Cell, direction: Direction, rise: Int, headroom: Int }

pub fn Findings.has_errors(self) -> Bool {
  not @blocked_starts.is_empty() or @hazards.any(each => each.kind.is_error and each.total > 0)
}

// An atlas, with what it was made from.
pub data Inspection {
  site: read Terrain,
  place: read Level,
  who: read Character,
  starts: [Cell],
  atlas: Atlas,
  paths: WordReach,
}

pub fn Inspection.new(
  site: read Terrain,
  place: read Level,
  who: read Character,
  found: Survey,
  starts: [Cell],
) -> Inspection {
  atlas = Atlas.of(found, who, starts)
  fits = Bitmap.of(atlas.fits)
  links = Links.of(atlas.moves, fits)
  Inspection { site, place, who, starts, atlas, paths: WordReach.of(fits, links, starts) }
}

// Counts every hazard, and lists up to `limit` of each kind.
pub fn Inspection.findings(self, limit: Size) -> Findings {
  crouching_cells = @atlas.crouches.count()
  Findings {
    character: @who.name,
    standing_cells: @atlas.fits.count() - crouching_cells,
    crouching_cells,
    reachable_cells: @atlas.moves.count(@atlas.reach.reached),
    blocked_starts: @starts.filter(start => not @atlas.fits.has(start)),
    missing_ways: @atlas.reach.missing_ways,
    hazards: Hazard.all.map(kind => @listing(kind, limit)),
  }
}

fn Inspection.listing(self, kind: Hazard, limit: Size) -> Listing {
  // Two pits may touch and have no way between them, and then each needs its own route.
  found = if kind is :trap {
    areas.linked(@atlas.reach.trapped, @atlas.moves, limit)
  } else {
    areas.touching(@atlas.cells_with(kind), limit)
  }

  Listing { kind, total: found.total, largest: found.largest.map(area => @spot(kind, area)) }
}

fn Inspection.spot(self, kind: Hazard, area: Area) -> Spot {
  claim if succeeds and kind.is_error { result.route is some(route) and @starts.has(route.start) }

  if kind.is_error {
    return Spot { area, route: @route_into(@atlas.cells_with(kind), area) }
  }

  examples = Direction.all.filter_map(way => @example(kind, area.first, way))
  Spot { area, example: examples.first() else panic("a warning's cell has a move that shows it") }
}

// Describes a move, if it shows this kind of hazard.
fn Inspection.example(self, kind: Hazard, from: Cell, direction: Direction) -> Example? {
  to = from.toward(direction)
  if not @site.extent().has(to) { return none }

  (behind, ahead) = (@site.gap_at(from, @who.width), @site.gap_at(to, @who.width))
  is_one_way =
    @atlas.moves.allows(from, direction) and not @atlas.moves.allows(to, direction.opposite())
  shows_it = match kind {
    :trap | :perch => false
    :trap_drop => is_one_way and @atlas.traps.has(to)
    :safe_drop => is_one_way and not @atlas.traps.has(to)
    :lip => movement.is_lip(@who, behind, ahead)
    :low_ceiling => movement.is_low_ceiling(@who, behind, ahead)
    :jut => juts.is_caught(@atlas.moves, @who.width, from, direction)
  }

  if not shows_it { return none }
  Example {
    from,
    direction,
    rise: Int(ahead.ground) - behind.ground,
    headroom: movement.opening(behind, ahead).headroom(),
  }
}

fn Inspection.route_into(self, cells: Mask, area: Area) -> Route {
  claim if succeeds { @starts.has(result.start) }

  // The route can stop as soon as it's inside.
  var path = @paths.path_to(area.first)
  while path.size > 1 and cells.has(path[path.size - 2]) { _ = path.pop() }

  // This goes back to the level's heights, so it doesn't depend on the survey or the flood.
  Route.along(path, @site.gaps_along(path, @who.width), @who, @starts) else {
    @site.check_unchanged()
    panic("the flood only makes legal moves")
  }
}
