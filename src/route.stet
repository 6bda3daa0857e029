// Directions that a designer can follow in the game.
import json { Json }
import ./character { Character }
import ./grid { Cell, Direction }
import ./movement { Action, Gap }

// The same move, made for some number of cells.
pub data Leg { from: Cell, action: Action, direction: Direction, cells: Int }

// Other modules make one by `along`, which checks it.
pub type Route { pub readonly start: Cell, pub readonly legs: List<Leg>, pub readonly end: Cell }

pub Route is Json

// Describes a path, or returns none if it doesn't begin at a start or has an illegal move. `gaps`
// has the space at each of its cells.
pub fn Route.along(path: [Cell], gaps: [Gap], who: Character, starts: [Cell]) -> Route? {
  require path.size > 0, gaps.size == path.size
  claim if result is some(route) {
    route.start == path[0] and route.end == path[path.size - 1] and starts.has(route.start)
  }

  claim if result is not none {
    every i in 1..path.size { is_legal_move(path, gaps, who, i) }
  }

  if not starts.has(path[0]) { return none }

  var legs = List<Leg>()
  for i in 1..path.size {
    direction = try direction_between(path[i - 1], path[i])
    action = try movement.action(who, gaps[i - 1], gaps[i])
    add_leg(edit legs, Leg { from: path[i - 1], action, direction, cells: 1 })
  }

  Route { start: path[0], legs, end: path[path.size - 1] }
}

spec fn is_legal_move(path: [Cell], gaps: [Gap], who: Character, i: Int) -> Bool {
  1 <= i < min(path.size, gaps.size)
    and (path[i].x - path[i - 1].x).abs() + (path[i].y - path[i - 1].y).abs() == 1
    and movement.can_move(who, gaps[i - 1], gaps[i])
}

inline fn direction_between(from: Cell, to: Cell) -> Direction? {
  claim if result is not none { (to.x - from.x).abs() + (to.y - from.y).abs() == 1 }

  for way in Direction.all {
    if from.toward(way) == to { return way }
  }

  none
}

inline fn add_leg(edit legs: List<Leg>, leg: Leg) {
  if legs.last() is some(last) and last.action == leg.action and last.direction == leg.direction {
    legs[legs.size - 1].cells += leg.cells
  } else {
    legs.push(leg)
  }
}
