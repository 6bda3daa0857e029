// Directions that a designer can follow in the game.
import json { Json }
import ./character { Character }
import ./grid { Cell, Direction }
import ./level { Level }
import ./movement { Action }

// The same move, made for some number of cells.
pub data Leg { from: Cell, action: Action, direction: Direction, cells: Int }

// Other modules make one by `along`, which checks it.
pub type Route { pub readonly start: Cell, pub readonly legs: List<Leg>, pub readonly end: Cell }

pub Route is Json

// Describes a path, or returns none if it doesn't begin at a start or has an illegal move. This
// goes back to the level's heights, so it doesn't depend on the vector code or the flood.
pub fn Route.along(path: [Cell], place: Level, who: Character, starts: [Cell]) -> Route? {
  require path.size > 0
  claim if result is some(route) {
    route.start == path[0] and route.end == path[path.size - 1] and starts.has(route.start)
  }

  claim if result is not none {
    every i in 1..path.size { is_legal(place, who, path[i - 1], path[i]) }
  }

  if not starts.has(path[0]) { return none }

  var legs = List<Leg>(), behind = place.gap_at(path[0], who.width)
  for i in 1..path.size {
    invariant behind == place.gap_at(path[i - 1], who.width)
    invariant every j in 1..i { is_legal(place, who, path[j - 1], path[j]) }

    ahead = place.gap_at(path[i], who.width)
    direction = try direction_between(path[i - 1], path[i])
    action = try movement.action(who, behind, ahead)
    add_leg(edit legs, Leg { from: path[i - 1], action, direction, cells: 1 })
    behind = ahead
  }

  Route { start: path[0], legs, end: path[path.size - 1] }
}

spec fn is_legal(place: Level, who: Character, from: Cell, to: Cell) -> Bool {
  (to.x - from.x).abs() + (to.y - from.y).abs() == 1
    and movement.can_move(who, place.gap_at(from, who.width), place.gap_at(to, who.width))
}

fn direction_between(from: Cell, to: Cell) -> Direction? {
  claim if result is not none { (to.x - from.x).abs() + (to.y - from.y).abs() == 1 }

  for way in Direction.all {
    if from.toward(way) == to { return way }
  }

  none
}

fn add_leg(edit legs: List<Leg>, leg: Leg) {
  if legs.last() is some(last) and last.action == leg.action and last.direction == leg.direction {
    legs[legs.size - 1].cells += leg.cells
  } else {
    legs.push(leg)
  }
}
