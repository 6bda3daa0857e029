// Finds the bits of wall that catch a player who is sliding along it.
//
// A jut is one cell deep, and no longer than the character is wide. The wall has to carry on in
// the same line behind it, or else every step of a diagonal wall would be one.
import ./grid { Cell, Direction, Side }
import ./links { Links }
import ./bitmap { Bitmap }

// Returns the cells of `ground` where a jut stops the character.
pub fn find(ground: Bitmap, moves: Links, width: Side) -> Bitmap {
  // Few cells are in a corner, and only those need a closer look.
  var corners = copy ground
  for i, edit word in corners.words {
    word &= ~(moves.exits(:north).words[i] & moves.exits(:south).words[i])
    word &= ~(moves.exits(:east).words[i] & moves.exits(:west).words[i])
  }

  corners.filter(cell => Direction.all.any(ahead => is_caught(moves, width, cell, ahead)))
}

pub fn is_caught(moves: Links, width: Side, cell: Cell, ahead: Direction) -> Bool {
  not moves.allows(cell, ahead)
    and ahead.sides()
      .any(wall => not moves.allows(cell, wall) and rejoins_wall(moves, width, cell, ahead, wall))
}

// Steps one cell away from the wall, goes past what's in the way, and steps back.
fn rejoins_wall(moves: Links, width: Side, cell: Cell, ahead: Direction, wall: Direction) -> Bool {
  if not moves.allows(cell, wall.opposite()) { return false }

  // A jut that's n cells long is in the body's way for n + width - 1 cells.
  var here = cell.toward(wall.opposite())
  for passed in 0..2 * width {
    if not moves.allows(here, ahead) { return false }
    here = here.toward(ahead)
    if moves.allows(here, wall) {
      return passed > 0 and not moves.allows(here.toward(wall), wall)
    }
  }

  false
}
