// Finds a jut by the detour that a player makes around it, from the legal moves alone.
//
// This catches what acts as a bump without having the shape of one, such as on a slope, or beside a
// gap in the wall.
import ./grid { Cell, Direction, Side }
import ./moves { Moves }

pub inline fn must_sidestep(legal: Moves, width: Side, cell: Cell, ahead: Direction) -> Bool {
  not legal.allows(cell, ahead)
    and ahead.sides()
      .any(wall => not legal.allows(cell, wall) and rejoins_wall(legal, width, cell, ahead, wall))
}

// Steps one cell away from the wall, goes past what's in the way, and steps back.
inline fn rejoins_wall(
  legal: Moves,
  width: Side,
  cell: Cell,
  ahead: Direction,
  wall: Direction,
) -> Bool {
  if not legal.allows(cell, wall.opposite()) { return false }

  // A jut that's n cells long is in the body's way for n + width - 1 cells.
  var here = cell.toward(wall.opposite())
  for passed in 0..2 * width {
    if not legal.allows(here, ahead) { return false }
    here = here.toward(ahead)
    if legal.allows(here, wall) {
      return passed > 0 and not legal.allows(here.toward(wall), wall)
    }
  }

  false
}
