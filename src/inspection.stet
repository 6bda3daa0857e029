// Picks the hazards that are to be listed, and finds a trail for each. Nothing is checked yet.
import parallel
import ./areas { Area, Ranking }
import ./atlas { Atlas, Hazard }
import ./character { Character }
import ./findings { Findings, Listing }
import ./grid { Cell }
import ./rectangle { Rectangle }
import ./starts { Starts }
import ./survey { Survey }
import ./trail { Trail }
import ./trail_search

// An atlas, with what it was made from, and the hazards that are to be listed.
pub data Inspection {
  who: Character,
  starts: Starts,
  atlas: Atlas,
  rankings: List<Ranking>,  // There's one for each kind of hazard.
  subjects: List<Subject>,
}

// An error's trail leads from a start to `cell`, and a way out leads from there to a start. Any
// other is at that cell, and has no moves. It's the area's first, unless a perch has a start in it.
pub data Subject { kind: Hazard, area: Area, cell: Cell, trail: Trail }

fn Subject.at(cell: Cell, kind: Hazard, area: Area) -> Subject {
  Subject { kind, area, cell, trail: Trail { start: cell, strides: [] } }
}

// Counts every hazard in the rectangle, and picks up to `limit` of each kind.
pub fn Inspection.new(
  take found: Survey,
  who: Character,
  start_cells: [Cell],
  within: Rectangle,
  limit: Size,
) -> Inspection {
  starts = Starts(start_cells, found.fits, within)
  atlas = Atlas.of(found, who, starts, within)
  rankings = parallel.map(Hazard.all, kind => ranking(atlas, kind, starts.usable, limit))

  var subjects = Hazard.all.flat_map(kind => {
    rankings[Int(kind)].largest.map(area => Subject.at(area.first, kind, area))
  })

  goals = subjects.filter(each => each.kind.is_error).map(each => each.area.first)
  stranded = subjects.filter(each => each.kind is :leap_out).map(each => each.area.first)
  var ways_in = trail_search.find(atlas.moves, starts.usable, goals)
  var ways_out = trail_search.find_out(atlas.moves, starts.usable, stranded)
  for edit subject in reverse subjects {
    if subject.kind.is_error {
      subject.trail = ways_in.pop() else panic("each goal has a trail")
    } else if subject.kind is :leap_out {
      subject.trail = ways_out.pop() else panic("each goal has a trail")
    }

    // Players who begin on a perch needn't move.
    if rankings[Int(subject.kind)].pins.get(subject.area.first) is some(inside) {
      start = if inside.has(subject.trail.start) { subject.trail.start } else { inside[0] }
      subject = Subject.at(start, subject.kind, subject.area)
    }
  }

  Inspection { who, starts, atlas, rankings, subjects }
}

fn ranking(atlas: Atlas, kind: Hazard, starts: [Cell], limit: Size) -> Ranking {
  // Two pits may touch and have no way between them, and then each needs its own route.
  if kind is :trap {
    return areas.linked(atlas.reach.trapped, atlas.within, atlas.moves, limit)
  }

  cells = atlas.cells_with(kind)
  areas.touching(cells, limit, pins: starts.filter(start => kind is :perch and cells.has(start)))
}

// This has the totals, but lists nothing yet.
pub fn Inspection.summary(self) -> Findings {
  claim result.lists_each_kind(), result.hazards.all(listing => listing.largest.is_empty())

  crouching_cells = @atlas.crouches.count()
  Findings {
    character: @who.name,
    standing_cells: @atlas.fits.count() - crouching_cells,
    crouching_cells,
    reachable_cells: @atlas.moves.count(@atlas.reach.reached, @atlas.within),
    blocked_starts: @starts.blocked,
    missing_ways: @atlas.reach.missing_ways.filter(way => @starts.warns_of(way)),
    hazards: Hazard.all.map(kind => Listing {
      kind,
      total: @rankings[Int(kind)].total,
      largest: [],
    }),
  }
}
