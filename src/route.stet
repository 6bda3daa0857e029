// Directions that a designer can follow in the game.
import json { Json }
import ./character { Character }
import ./grid { Cell, Direction }
import ./level { Level }
import ./movement { Action, Gap }

// The same move, made for some number of cells.
pub data Leg { from: Cell, action: Action, direction: Direction, cells: Int }

// Other modules make one by `along`, which checks it.
pub type Route { pub readonly start: Cell, pub readonly legs: List<Leg>, pub readonly end: Cell }

pub Route is Json

// The character fits at the start, each leg begins where the last one ended, and each move of a leg
// is legal by the level's own heights, and is the action that the leg names.
pub spec fn Route.can_be_followed(self, place: Level, who: Character) -> Bool {
  opaque

  movement.fits(who, place.gap(@start.x, @start.y, who.width))
    and are_joined(@start, @legs, @end)
    and every leg in @legs { leg.is_legal(place, who) }
}

spec fn are_joined(start: Cell, legs: [Leg], end: Cell) -> Bool {
  (end.x, end.y) == position_after(start, legs, legs.size)
    and every i, leg in legs { leg.position(0) == position_after(start, legs, i) }
}

spec fn position_after(start: Cell, legs: [Leg], count: Int) -> (Int, Int) {
  if legs.get(count - 1) is some(leg) { leg.position(leg.cells) } else { (start.x, start.y) }
}

spec fn Leg.position(self, moves: Int) -> (Int, Int) { @direction.ahead((@from.x, @from.y), moves) }

spec fn Leg.is_legal(self, place: Level, who: Character) -> Bool {
  @cells >= 1 and every i in 0..@cells {
    action_between(place, who, @position(i), @position(i + 1)) == @action
  }
}

spec fn action_between(place: Level, who: Character, from: (Int, Int), to: (Int, Int)) -> Action? {
  opaque

  movement.action(who, place.gap(from.0, from.1, who.width), place.gap(to.0, to.1, who.width))
}

// Each gap is the level's own at that cell of the path, or else solid, which allows no move.
spec fn are_gaps_at(place: Level, path: [Cell], width: Int, gaps: [Gap]) -> Bool {
  gaps.size == path.size and every i, cell in path {
    gaps[i] == movement.solid or gaps[i] == place.gap(cell.x, cell.y, width)
  }
}

// Describes a path, or returns none if it doesn't begin at a start where the character fits, or has
// an illegal move. `gaps` has the space at each of its cells.
pub fn Route.along(path: [Cell], gaps: [Gap], who: Character, starts: [Cell]) -> Route? {
  require path.size > 0, gaps.size == path.size
  claim if result is some(route) {
    route.start == path[0] and route.end == path[path.size - 1] and starts.has(route.start)
  }

  claim (result is not none)
    == (starts.has(path[0])
      and movement.fits(who, gaps[0])
      and every i in 1..path.size { is_legal_move(path, gaps, who, i) })
  claim every place: Level {
    if result is some(route) and are_gaps_at(place, path, who.width, gaps) {
      route.can_be_followed(place, who)
    }
  }

  if not starts.has(path[0]) or not movement.fits(who, gaps[0]) { return none }

  var legs = List<Leg>()
  for i in 1..path.size {
    invariant are_joined(path[0], legs, path[i - 1])
    invariant every place: Level {
      if are_gaps_at(place, path, who.width, gaps) {
        every leg in legs { leg.is_legal(place, who) }
      }
    }

    direction = try direction_between(path[i - 1], path[i])
    action = try movement.action(who, gaps[i - 1], gaps[i])
    add_leg(edit legs, Leg { from: path[i - 1], action, direction, cells: 1 })
  }

  Route { start: path[0], legs, end: path[path.size - 1] }
}

spec fn is_legal_move(path: [Cell], gaps: [Gap], who: Character, i: Int) -> Bool {
  1 <= i < min(path.size, gaps.size)
    and (path[i].x - path[i - 1].x).abs() + (path[i].y - path[i - 1].y).abs() == 1
    and movement.can_move(who, gaps[i - 1], gaps[i])
}

inline fn direction_between(from: Cell, to: Cell) -> Direction? {
  claim (result is not none) == ((to.x - from.x).abs() + (to.y - from.y).abs() == 1)
  claim if result is some(way) { way.ahead((from.x, from.y), 1) == (to.x, to.y) }

  for way in Direction.all {
    if from.toward(way) == to { return way }
  }

  none
}

inline fn add_leg(edit legs: List<Leg>, leg: Leg) {
  if legs.last() is some(last) and last.action == leg.action and last.direction == leg.direction {
    legs[legs.size - 1].cells += leg.cells
  } else {
    legs.push(leg)
  }
}
