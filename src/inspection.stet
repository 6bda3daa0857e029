// Picks the hazards that are to be listed, and finds a trail for each. Nothing is checked yet.
import parallel
import ./areas { Area, Ranking }
import ./atlas { Atlas }
import ./character { Character }
import ./findings { Findings, Listing }
import ./grid { Cell }
import ./hazard { Hazard }
import ./moves { Moves }
import ./rectangle { Rectangle }
import ./starts { Starts }
import ./survey { Survey }
import ./trail { Trail }
import ./trail_search

// An atlas, with what it was made from, and the hazards that are to be listed.
pub data Inspection {
  who: Character,
  starts: Starts,
  atlas: Atlas,
  rankings: List<Ranking>,  // There's one for each kind of hazard.
  subjects: List<Subject>,
}

// A hazard that's to be listed. The trail of a route in ends at `cell`, and any other begins there.
// An example's has no moves.
pub data Subject { kind: Hazard, area: Area, cell: Cell, trail: Trail }

fn Subject.at(cell: Cell, kind: Hazard, area: Area) -> Subject {
  Subject { kind, area, cell, trail: Trail { start: cell, strides: [] } }
}

// Players who begin in the area needn't move, so then the trail only chooses among those starts.
fn Subject.entered_by(self, take trail: Trail, starts_inside: [Cell]) -> Subject {
  if starts_inside.is_empty() { return Subject { ..self, trail } }

  start = if starts_inside.has(trail.start) { trail.start } else { starts_inside[0] }
  Subject.at(start, @kind, @area)
}

// Counts every hazard in the rectangle, and picks up to `limit` of each kind.
pub fn Inspection.new(
  take found: Survey,
  who: Character,
  start_cells: [Cell],
  within: Rectangle,
  limit: Size,
) -> Inspection {
  starts = Starts(start_cells, found.fits, within)
  atlas = Atlas.of(found, who, starts, within)
  rankings = parallel.map(Hazard.all, kind => ranking(atlas, kind, starts.usable, limit))
  subjects = subjects_of(rankings, atlas.moves, starts.usable)
  Inspection { who, starts, atlas, rankings, subjects }
}

fn ranking(atlas: Atlas, kind: Hazard, starts: [Cell], limit: Size) -> Ranking {
  // Two pits may touch and have no way between them, and then each needs its own route.
  if kind is :trap {
    return areas.linked(atlas.reach.trapped, atlas.within, atlas.moves, limit)
  }

  // Only a route in depends on which starts its area has, and a trap never has one.
  cells = atlas.cells_with(kind)
  inside = starts.filter(start => kind.evidence is :route_in and cells.has(start))
  areas.touching(cells, limit, inside)
}

// All the trails in are searched for together, and so are those out, since they can share the work.
fn subjects_of(rankings: [Ranking], legal: Moves, starts: [Cell]) -> List<Subject> {
  var inward = List<Subject>(), examples = List<Subject>(), outward = List<Subject>()
  for kind in Hazard.all {
    listed = rankings[Int(kind)].largest.map(area => Subject.at(area.first, kind, area))
    match kind.evidence {
      :route_in => inward.append(listed)
      :example(_) => examples.append(listed)
      :route_out => outward.append(listed)
    }
  }

  var subjects = List<Subject>()
  for i, trail in take trail_search.find(legal, starts, inward.map(each => each.cell)) {
    subject = inward[i]
    subjects.push(subject.entered_by(trail, rankings[Int(subject.kind)].starts_in(subject.area)))
  }

  subjects.append(examples)
  for i, trail in take trail_search.find_out(legal, starts, outward.map(each => each.cell)) {
    subjects.push(Subject { ..outward[i], trail })
  }

  subjects
}

// This has the totals, but lists nothing yet.
pub fn Inspection.summary(self) -> Findings {
  claim result.lists_each_kind(), result.hazards.all(listing => listing.largest.is_empty())

  crouching_cells = @atlas.crouches.count()
  Findings {
    character: @who.name,
    standing_cells: @atlas.fits.count() - crouching_cells,
    crouching_cells,
    reachable_cells: @atlas.moves.count(@atlas.reach.reached, @atlas.within),
    blocked_starts: @starts.blocked,
    missing_ways: @atlas.reach.missing_ways.filter(way => @starts.warns_of(way)),
    hazards: Hazard.all.map(kind => Listing {
      kind,
      total: @rankings[Int(kind)].total,
      largest: [],
    }),
  }
}
