// Finds a way from a start to each of some cells.
import ./grid { Cell }
import ./mask { stack_count }
import ./moves { Moves }
import ./wave { Trail, Wave, Zone }

// The body has to fit at each start, and each goal has to be reachable.
pub fn find(legal: Moves, starts: [Cell], goals: [Cell]) -> List<Trail> {
  if goals.is_empty() { return [] }

  whole = Zone {
    west: 0,
    north: 0,
    east: stack_count(legal.extent) - 1,
    south: legal.extent.rows - 1,
  }

  var water = Wave(legal, whole, starts)
  for goal in goals {
    while not water.has(goal) {
      if water.is_over() { panic("each goal can be reached") }
      water.advance()
    }
  }

  start_set = Set.of(starts)
  goals.map(goal => water.trail_to(goal, start_set))
}
