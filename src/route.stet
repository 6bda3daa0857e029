// Directions that a designer can follow in the game.
import json { Json }
import ./character { Character }
import ./extreme { Extreme, limits }
import ./grid { Cell, Direction }
import ./level { Level }
import ./movement { Action, Gap }
import ./survey { is_under }

// The same move, made for some number of cells, or else one leap of that many.
pub data Leg { from: Cell, action: Action, direction: Direction, cells: Int }

// Other modules make one by `along`, which checks it.
pub type Route { pub readonly start: Cell, pub readonly legs: List<Leg>, pub readonly end: Cell }

pub Route is Json

// The character fits at the start, each leg begins where the last one ended, and each move of a leg
// is legal by the level's own heights, and is the action that the leg names.
pub spec fn Route.can_be_followed(self, place: Level, who: Character) -> Bool {
  opaque

  movement.fits(who, place.gap(@start.x, @start.y, who.width))
    and are_joined(@start, @legs, @end)
    and every leg in @legs { leg.is_legal(place, who) }
}

spec fn are_joined(start: Cell, legs: [Leg], end: Cell) -> Bool {
  (end.x, end.y) == position_after(start, legs, legs.size)
    and every i, leg in legs { leg.position(0) == position_after(start, legs, i) }
}

spec fn position_after(start: Cell, legs: [Leg], count: Int) -> (Int, Int) {
  if legs.get(count - 1) is some(leg) { leg.position(leg.cells) } else { (start.x, start.y) }
}

spec fn Leg.position(self, moves: Int) -> (Int, Int) { @direction.ahead((@from.x, @from.y), moves) }

spec fn Leg.is_legal(self, place: Level, who: Character) -> Bool {
  if @action is :leap { return movement.is_leap(who, @gaps(place, who.width)) }

  @cells >= 1 and every i in 0..@cells {
    action_between(place, who, @position(i), @position(i + 1)) == @action
  }
}

// The level's gap at each of the leg's cells, with both ends.
spec fn Leg.gaps(self, place: Level, width: Int) -> [Gap] {
  range_list(0, @cells + 1).map(i => place.gap(@position(i).0, @position(i).1, width))
}

spec fn action_between(place: Level, who: Character, from: (Int, Int), to: (Int, Int)) -> Action? {
  opaque

  movement.action(who, place.gap(from.0, from.1, who.width), place.gap(to.0, to.1, who.width))
}

// No leap of such a route passes through a wall, a floor or a ceiling. A body that crouches at the
// height of the higher end is clear of every cell that any part of it passes over.
pub proof fn leaps_pass_through_nothing(
  route: Route,
  place: Level,
  who: Character,
  leg: Leg,
  flown: Int,
  center: Cell,
  cell: Cell,
) {
  require route.can_be_followed(place, who), route.legs.has(leg), leg.action is :leap
  require 0 <= flown <= leg.cells, (center.x, center.y) == leg.position(flown)
  require is_under(cell, center, who.width)

  spec landing = leg.position(leg.cells)
  spec feet = max(
    place.gap(leg.from.x, leg.from.y, who.width).ground,
    place.gap(landing.0, landing.1, who.width).ground,
  )
  claim place.extent().has(cell)
    and place.floor.at(cell.x, cell.y) <= feet
    and feet + who.crouch <= place.ceiling.at(cell.x, cell.y)

  (width, gap) = (who.width, place.gap(center.x, center.y, who.width))
  (west, north) = (center.x - (width - 1) / 2, center.y - (width - 1) / 2)
  prove leg.gaps(place, width)[flown] == gap
  prove gap.ground <= feet and feet + who.crouch <= gap.roof
  limits(:highest, place.floor, west, north, width, width, gap.ground)
  limits(:lowest, place.ceiling, west, north, width, width, gap.roof)
  prove Extreme.highest.at(place.floor, cell.x, cell.y) <= gap.ground
  prove Extreme.lowest.at(place.ceiling, cell.x, cell.y) >= gap.roof
}

// Each gap is the level's own at that cell of the path, or else solid, which allows no move.
spec fn are_gaps_at(place: Level, path: [Cell], width: Int, gaps: [Gap]) -> Bool {
  gaps.size == path.size and every i, cell in path {
    gaps[i] == movement.solid or gaps[i] == place.gap(cell.x, cell.y, width)
  }
}

// Describes a path, or returns none if it doesn't begin at a start where the character fits, or has
// an illegal move. `gaps` has the space at each of its cells, and `aloft` says which are leapt
// over.
pub fn Route.along(
  path: [Cell],
  aloft: [Bool],
  gaps: [Gap],
  who: Character,
  starts: [Cell],
) -> Route? {
  require path.size > 0, gaps.size == path.size, aloft.size == path.size, not aloft[path.size - 1]
  claim if result is some(route) {
    route.start == path[0] and route.end == path[path.size - 1] and starts.has(route.start)
  }

  claim (result is not none)
    == (starts.has(path[0]) and movement.fits(who, gaps[0]) and every i in 1..path.size {
      aloft[i] or is_legal_move(path, gaps, who, stop_before(aloft, i), i)
    })

  claim every place: Level {
    if result is some(route) and are_gaps_at(place, path, who.width, gaps) {
      route.can_be_followed(place, who)
    }
  }

  if not starts.has(path[0]) or not movement.fits(who, gaps[0]) { return none }

  var legs = List<Leg>(), stop = 0
  for i in 1..path.size {
    invariant 0 <= stop < i and stop == stop_before(aloft, i)
    invariant are_joined(path[0], legs, path[stop])
    invariant every place: Level {
      if are_gaps_at(place, path, who.width, gaps) {
        every leg in legs { leg.is_legal(place, who) }
      }
    }

    if aloft[i] { continue }
    add_leg(edit legs, try leg_between(path, gaps, who, stop, i))
    stop = i
  }

  Route { start: path[0], legs, end: path[path.size - 1] }
}

// The last cell before this one that isn't leapt over.
spec fn stop_before(aloft: [Bool], i: Int) -> Int {
  if i > 1 and aloft.get(i - 1) == true { stop_before(aloft, i - 1) } else { i - 1 }
}

// Whether the path goes straight from one of its cells to another, by one legal move or leap.
spec fn is_legal_move(path: [Cell], gaps: [Gap], who: Character, from: Int, to: Int) -> Bool {
  opaque

  0 <= from < to < min(path.size, gaps.size)
    and (any direction: Direction { runs_straight(path, from, to, direction) })
    and if to == from + 1 {
      movement.can_move(who, gaps[from], gaps[to])
    } else {
      movement.is_leap(who, gaps[from..to + 1])
    }
}

spec fn runs_straight(path: [Cell], from: Int, to: Int, direction: Direction) -> Bool {
  0 <= from <= to < path.size and every i in from..to + 1 {
    (path[i].x, path[i].y) == direction.ahead((path[from].x, path[from].y), i - from)
  }
}

inline fn leg_between(path: [Cell], gaps: [Gap], who: Character, from: Int, to: Int) -> Leg? {
  require 0 <= from < to < path.size, gaps.size == path.size
  claim (result is not none) == is_legal_move(path, gaps, who, from, to)
  claim if result is some(leg) {
    leg.from == path[from] and leg.position(leg.cells) == (path[to].x, path[to].y)
  }

  claim every place: Level {
    if result is some(leg) and are_gaps_at(place, path, who.width, gaps) {
      leg.is_legal(place, who)
    }
  }

  direction = try direction_between(path[from], path[from + 1])
  for i in from + 1..to {
    invariant runs_straight(path, from, i, direction)

    if path[i].toward(direction) != path[i + 1] { return none }
  }

  action = if to == from + 1 {
    try movement.action(who, gaps[from], gaps[to])
  } else {
    if not movement.can_leap(who, gaps[from..to + 1]) { return none }
    Action.leap
  }

  Leg { from: path[from], action, direction, cells: to - from }
}

inline fn direction_between(from: Cell, to: Cell) -> Direction? {
  claim (result is not none) == ((to.x - from.x).abs() + (to.y - from.y).abs() == 1)
  claim if result is some(direction) { direction.ahead((from.x, from.y), 1) == (to.x, to.y) }

  for direction in Direction.all {
    if from.toward(direction) == to { return direction }
  }

  none
}

inline fn add_leg(edit legs: List<Leg>, leg: Leg) {
  if legs.last() is some(last)
      and leg.action != :leap
      and last.action == leg.action
      and last.direction == leg.direction {
    legs[legs.size - 1].cells += leg.cells
  } else {
    legs.push(leg)
  }
}
