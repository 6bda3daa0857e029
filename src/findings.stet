// The report's data, which is what a designer should go and look at. Its fields are the JSON's.
import json { Json }
import ./areas { Area }
import ./grid { Cell, Direction }
import ./hazard { Hazard }
import ./reach { MissingWay }
import ./route { Route }

pub data Findings {
  character: Text,
  standing_cells: Int,
  crouching_cells: Int,  // These have room to crouch, but not to stand.
  reachable_cells: Int,
  blocked_starts: List<Cell>,
  missing_ways: List<MissingWay>,
  hazards: List<Listing>,
}

pub Findings is Json

pub data Listing { kind: Hazard, total: Int, largest: List<Finding> }

// It has either a route or an example.
pub data Finding { area: Area, route: Route? = none, example: Example? = none }

// One of the moves that a warning is about. A drop's rise is negative.
pub data Example { from: Cell, direction: Direction, rise: Int, headroom: Int }

pub fn Findings.has_errors(self) -> Bool {
  not @blocked_starts.is_empty() or @hazards.any(each => each.kind.is_error and each.total > 0)
}

pub spec fn Findings.lists_each_kind(self) -> Bool {
  every i, listing in @hazards { Int(listing.kind) == i }
}
