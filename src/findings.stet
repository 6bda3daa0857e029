// Sums up an atlas as the things that a designer should go and look at.
import cores
import json { Json }
import parallel
import ./areas { Area, Ranking }
import ./atlas { Atlas, Hazard }
import ./character { Character }
import ./grid { Cell, Direction }
import ./juts
import ./layer
import ./level { Level }
import ./measure { Walk }
import ./movement { Gap }
import ./reach { MissingWay }
import ./rectangle { Rectangle }
import ./route { Route }
import ./survey { Survey }
import ./terrain { Terrain }
import ./trail { Trail }
import ./trail_search

pub data Findings {
  character: Text,
  standing_cells: Int,
  crouching_cells: Int,  // These have room to crouch, but not to stand.
  reachable_cells: Int,
  blocked_starts: List<Cell>,
  missing_ways: List<MissingWay>,
  hazards: List<Listing>,
}

pub Findings is Json

pub data Listing { kind: Hazard, total: Int, largest: List<Finding> }

// It has either a route or an example.
pub data Finding { area: Area, route: Route? = none, example: Example? = none }

// One of the moves that a warning is about. A drop's rise is negative.
pub data Example { from: Cell, direction: Direction, rise: Int, headroom: Int }

pub fn Findings.has_errors(self) -> Bool {
  not @blocked_starts.is_empty() or @hazards.any(each => each.kind.is_error and each.total > 0)
}

// An atlas, with what it was made from, and the hazards that are to be listed.
pub data Inspection {
  who: Character,
  starts: List<Cell>,
  blocked_starts: List<Cell>,
  atlas: Atlas,
  rankings: List<Ranking>,  // There's one for each kind of hazard.
  subjects: List<Subject>,
}

// An error's trail leads from a start to `cell`, and a way out leads from there to a start. Any
// other is at that cell, and has no moves. It's the area's first, unless a perch has a start in it.
pub data Subject { kind: Hazard, area: Area, cell: Cell, trail: Trail }

fn Subject.at(cell: Cell, kind: Hazard, area: Area) -> Subject {
  Subject { kind, area, cell, trail: Trail { start: cell, strides: [] } }
}

// Counts every hazard in the rectangle, and picks up to `limit` of each kind.
pub fn Inspection.new(
  take found: Survey,
  who: Character,
  starts: [Cell],
  within: Rectangle,
  limit: Size,
) -> Inspection {
  usable = starts.filter(start => found.fits.has(start))

  // If the character fits at no start then nothing gets checked, so no rectangle may pass.
  blocked_starts =
    starts.filter(start => usable.is_empty() or (within.has(start) and not found.fits.has(start)))

  atlas = Atlas.of(found, who, starts, within)
  rankings = parallel.map(Hazard.all, kind => ranking(atlas, kind, usable, limit))

  var subjects = Hazard.all.flat_map(kind => {
    rankings[Int(kind)].largest.map(area => Subject.at(area.first, kind, area))
  })

  goals = subjects.filter(each => each.kind.is_error).map(each => each.area.first)
  stranded = subjects.filter(each => each.kind is :leap_out).map(each => each.area.first)
  var ways_in = trail_search.find(atlas.moves, usable, goals)
  var ways_out = trail_search.find_out(atlas.moves, usable, stranded)
  for edit subject in reverse subjects {
    if subject.kind.is_error {
      subject.trail = ways_in.pop() else panic("each goal has a trail")
    } else if subject.kind is :leap_out {
      subject.trail = ways_out.pop() else panic("each goal has a trail")
    }

    // Players who begin on a perch needn't move.
    if rankings[Int(subject.kind)].pins.get(subject.area.first) is some(inside) {
      start = if inside.has(subject.trail.start) { subject.trail.start } else { inside[0] }
      subject = Subject.at(start, subject.kind, subject.area)
    }
  }

  Inspection { who, starts, blocked_starts, atlas, rankings, subjects }
}

fn ranking(atlas: Atlas, kind: Hazard, starts: [Cell], limit: Size) -> Ranking {
  // Two pits may touch and have no way between them, and then each needs its own route.
  if kind is :trap {
    return areas.linked(atlas.reach.trapped, atlas.within, atlas.moves, limit)
  }

  cells = atlas.cells_with(kind)
  areas.touching(cells, limit, pins: starts.filter(start => kind is :perch and cells.has(start)))
}

// Each trap and perch that's listed has a route from a start, and each place that needs a leap has
// one from its first cell to a start. The character can follow them in this level.
pub spec fn have_routes(place: Level, inspections: [Inspection], results: [Findings]) -> Bool {
  results.size == inspections.size and every i, found in results {
    every listing in found.hazards {
      every finding in listing.largest { inspections[i].has_route(place, listing.kind, finding) }
    }
  }
}

spec fn Inspection.has_route(self, place: Level, kind: Hazard, finding: Finding) -> Bool {
  opaque

  if kind.is_error {
    finding.route is some(route) and @starts.has(route.start) and route.can_be_followed(place, @who)
  } else if kind is :leap_out {
    finding.route is some(route)
      and route.start == finding.area.first
      and @starts.has(route.end)
      and route.can_be_followed(place, @who)
  } else {
    true
  }
}

// A hazard whose route or example doesn't fit the heights that were read for it.
pub data Mismatch { character: Text, kind: Hazard, cell: Cell }

pub Mismatch is Shown {
  fn text(self) -> Text {
    "{@character}'s {@kind.singular} at {@cell} doesn't fit the level's heights"
  }
}

// Like `of_all`, but it only fails with a Mismatch if that's a bug of ours.
//
// A file can change and keep its size and time. So after a mismatch, this does all the work again,
// and only blames the files if they then give another answer.
pub fn confirmed(
  site: Terrain,
  inspections: [Inspection],
  inspect_again: fn() -> List<Inspection> fails layer.Error,
) -> List<Findings> {
  claim every place: Level {
    if succeeds and site.holds(place) { have_routes(place, inspections, result) }
  } except [inspect_again]

  of_all(site, inspections) catch Mismatch(first) {
    site.check_unchanged()
    if inspect_again() != inspections or not has_mismatch(site, inspections) {
      site.refuse_if_rereadable()
    }

    fail first
  }
}

fn has_mismatch(site: Terrain, inspections: [Inspection]) -> Bool {
  _ = of_all(site, inspections) catch Mismatch(_) { return true }
  false
}

const largest_batch = 512

// Returns how many hazards have their trails measured at once.
fn batch_size(inspections: [Inspection]) -> Int {
  claim result >= 1

  lengths = inspections.flat_map(each => each.subjects.map(subject => subject.trail.cell_count()))
  (measure.most_cells / (lengths.max() else 1)).clamp(1, largest_batch)
}

pub fn of_all(site: Terrain, inspections: [Inspection]) -> List<Findings> {
  claim never uses files except [files.read]
  claim every place: Level {
    if succeeds and site.holds(place) { have_routes(place, inspections, result) }
  }

  var results = inspections.map(inspection => inspection.summary()), places = List<(Size, Size)>()
  for i, inspection in inspections {
    for k in 0..inspection.subjects.size { places.push((i, k)) }
  }

  for batch in places.chunks(batch_size(inspections)) {
    invariant results.all(found => found.lists_each_kind())

    for n, finding in findings_of(site, inspections, batch) {
      invariant results.all(found => found.lists_each_kind())
      invariant every place: Level {
        if site.holds(place) { have_routes(place, inspections, results) }
      }

      (i, k) = batch[n]
      results[i].hazards[Int(inspections[i].subjects[k].kind)].largest.push(finding)
    }
  }

  results
}

// Each item of `batch` is the number of an inspection, and that of one of its subjects.
fn findings_of(site: Terrain, inspections: [Inspection], batch: [(Size, Size)]) -> List<Finding> {
  require every (i, k) in batch { i < inspections.size and k < inspections[i].subjects.size }
  claim if succeeds { result.size == batch.size }
  claim every place: Level {
    if succeeds and site.holds(place) {
      every n, (i, k) in batch {
        inspections[i].has_route(place, inspections[i].subjects[k].kind, result[n])
      }
    }
  }

  gaps = measure.gaps_along(site, batch.map(((i, k)) => {
    Walk { trail: inspections[i].subjects[k].trail, width: inspections[i].who.width }
  }))

  prove every place: Level {
    if site.holds(place) {
      every n, (i, k) in batch {
        measure.are_gaps_of(
          place,
          inspections[i].subjects[k].trail,
          inspections[i].who.width,
          gaps[n],
        )
      }
    }
  }

  cores.map(List.filled_by(batch.size, n => n), n => {
    (i, k) = batch[n]
    inspections[i].finding(site, inspections[i].subjects[k], gaps[n])
  })
}

spec fn Findings.lists_each_kind(self) -> Bool {
  every i, listing in @hazards { Int(listing.kind) == i }
}

// This has the totals, but lists nothing yet.
fn Inspection.summary(self) -> Findings {
  claim result.lists_each_kind(), result.hazards.all(listing => listing.largest.is_empty())

  crouching_cells = @atlas.crouches.count()
  Findings {
    character: @who.name,
    standing_cells: @atlas.fits.count() - crouching_cells,
    crouching_cells,
    reachable_cells: @atlas.moves.count(@atlas.reach.reached, @atlas.within),
    blocked_starts: @blocked_starts,
    missing_ways: @atlas.reach.missing_ways.filter(
      way => @atlas.within.has(way.from) or @atlas.within.has(way.to)
    ),
    hazards: Hazard.all.map(kind => Listing {
      kind,
      total: @rankings[Int(kind)].total,
      largest: [],
    }),
  }
}

// `gaps` has those along the subject's trail.
fn Inspection.finding(self, site: Terrain, subject: Subject, gaps: [Gap]) -> Finding {
  claim if succeeds and subject.kind.is_error {
    result.route is some(route) and @starts.has(route.start)
  }

  claim every place: Level {
    if succeeds and measure.are_gaps_of(place, subject.trail, @who.width, gaps) {
      @has_route(place, subject.kind, result)
    }
  }

  Subject { kind, area, cell, trail } = subject
  if kind.is_error {
    route = @route_into(cell, kind, trail, gaps) else fail @mismatch(subject)
    return Finding { area, route }
  }

  if kind is :leap_out {
    route = @route_out_of(area, trail, gaps) else fail @mismatch(subject)
    return Finding { area, route }
  }

  (behind, neighbors) = site.gaps_around(area.first, @who.width)
  examples = Direction.all.filter_map(
    direction => @example(kind, area.first, direction, behind, neighbors[Int(direction)])
  )
  example = examples.first() else fail @mismatch(subject)
  Finding { area, example }
}

fn Inspection.mismatch(self, subject: Subject) -> Mismatch {
  Mismatch { character: @who.name, kind: subject.kind, cell: subject.area.first }
}

// Describes a move, if it shows this kind of hazard.
fn Inspection.example(
  self,
  kind: Hazard,
  from: Cell,
  direction: Direction,
  behind: Gap,
  ahead: Gap,
) -> Example? {
  to = from.toward(direction)
  is_one_way = movement.can_move(@who, behind, ahead) and not movement.can_move(@who, ahead, behind)
  shows_it = match kind {
    :trap | :perch | :leap_out => false
    :trap_drop => is_one_way and @atlas.is_trapped(to)
    :safe_drop => is_one_way and not @atlas.is_trapped(to)
    :lip => movement.is_lip(@who, behind, ahead)
    :low_ceiling => movement.is_low_ceiling(@who, behind, ahead)
    :jut => @atlas.bumps[Int(direction)].has(from)
      or juts.must_sidestep(@atlas.moves, @who.width, from, direction)
  }

  if not shows_it or not @atlas.fits.extent.has(to) { return none }
  Example {
    from,
    direction,
    rise: Int(ahead.ground) - behind.ground,
    headroom: movement.opening(behind, ahead).headroom(),
  }
}

fn Inspection.route_into(self, goal: Cell, kind: Hazard, trail: Trail, gaps: [Gap]) -> Route? {
  claim if result is some(route) { @starts.has(route.start) }
  claim every place: Level {
    if result is some(route) and measure.are_gaps_of(place, trail, @who.width, gaps) {
      route.can_be_followed(place, @who)
    }
  }

  (path, aloft) = (trail.cells(), trail.aloft())
  if path.last() != goal { return none }

  // The route can stop as soon as it's inside. A leap joins two traps, but not two perches.
  var size = path.size
  while aloft[..size - 1].find_last_where(is_aloft => not is_aloft) is some(stop)
      and @atlas.cells_with(kind).has(path[stop])
      and (stop == size - 2 or kind is :trap) {
    size = stop + 1
  }

  // The gaps come from the level's heights, so this doesn't depend on the survey or the wave.
  Route.along(path[..size], aloft[..size], gaps[..size], @who, @starts)
}

fn Inspection.route_out_of(self, area: Area, trail: Trail, gaps: [Gap]) -> Route? {
  claim if result is some(route) { route.start == area.first and @starts.has(route.end) }
  claim every place: Level {
    if result is some(route) and measure.are_gaps_of(place, trail, @who.width, gaps) {
      route.can_be_followed(place, @who)
    }
  }

  route = try Route.along(trail.cells(), trail.aloft(), gaps, @who, [area.first])
  if @starts.has(route.end) { route } else { none }
}
