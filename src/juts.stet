// Finds the bits of wall that catch a player who is sliding along it.
//
// A jut is one cell deep, and no longer than the character is wide. The wall has to carry on in
// the same line behind it, or else every step of a diagonal wall would be one.
//
// The survey has found the bumps whose cells have that shape. This adds whatever a player can step
// around as if it had, such as on a slope, or beside a gap in the wall.
import ./grid { Cell, Direction, Side }
import ./mask { Mask, Run, add_run, bits_where, tile_side }
import ./moves { Moves }

// Returns the cells where a jut stops the character. `ground` has those to try in each slab.
pub simd fn find(ground: [u64], legal: Moves, bumps: [Mask], width: Side) -> Mask {
  var caught = Mask.empty(legal.extent)
  legal.each_tile((stack, band, first, end) => {
    for slab in first..end {
      // Only a cell in a corner needs a closer look, and that's on a slab's top or bottom row.
      here = legal.slabs[slab]
      by_a_wall = ground[slab] & ~(here.east & here.west)
      if (by_a_wall & ~(here.north & here.south)) == 0 { continue }

      (top, bottom) = legal.rows_in(slab)
      for row in top..bottom by max(bottom - 1 - top, 1) {
        origin = Cell { x: stack * tile_side, y: band * tile_side + row }
        exits = legal.exits(legal.word_of(origin))
        corners = by_a_wall & ~(exits.north & exits.south)
        var bits: u64 = 0
        for each in bumps { bits |= corners & each.word(origin) }
        bits |= caught_among(corners ^ bits, origin, legal, width)
        add_run(edit caught.bands[band], Run(bits, stack, row, row + 1))
      }
    }
  })

  caught
}

inline fn caught_among(corners: u64, origin: Cell, legal: Moves, width: Side) -> u64 {
  bits_where(corners, x => {
    Direction.all.any(
      ahead => must_sidestep(legal, width, Cell { ..origin, x: origin.x + x }, ahead)
    )
  })
}

pub inline fn must_sidestep(legal: Moves, width: Side, cell: Cell, ahead: Direction) -> Bool {
  not legal.allows(cell, ahead)
    and ahead.sides()
      .any(wall => not legal.allows(cell, wall) and rejoins_wall(legal, width, cell, ahead, wall))
}

// Steps one cell away from the wall, goes past what's in the way, and steps back.
inline fn rejoins_wall(
  legal: Moves,
  width: Side,
  cell: Cell,
  ahead: Direction,
  wall: Direction,
) -> Bool {
  if not legal.allows(cell, wall.opposite()) { return false }

  // A jut that's n cells long is in the body's way for n + width - 1 cells.
  var here = cell.toward(wall.opposite())
  for passed in 0..2 * width {
    if not legal.allows(here, ahead) { return false }
    here = here.toward(ahead)
    if legal.allows(here, wall) {
      return passed > 0 and not legal.allows(here.toward(wall), wall)
    }
  }

  false
}
