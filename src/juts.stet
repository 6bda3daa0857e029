// Finds the bits of wall that catch a player who is sliding along it.
//
// A jut is one cell deep, and no longer than the character is wide. The wall has to carry on in
// the same line behind it, or else every step of a diagonal wall would be one.
//
// There are two signs of one, and either will do. jut_shapes looks for a bump in the wall's own
// cells, which it has to do while the survey has their heights. jut_detours looks at the moves.
import ./grid { Cell, Direction, Side }
import ./jut_detours { must_sidestep }
import ./mask { Mask, Run, add_run, bits_where, tile_side }
import ./moves { Moves, bit_of }

// `shapes` has the survey's mask for each direction.
pub data JutFinder { legal: read Moves, shapes: [Mask], width: Side }

// Returns the cells where a jut stops the character. `ground` has those to try in each slab.
pub simd fn JutFinder.find(self, ground: [u64]) -> Mask {
  legal = @legal
  var caught = Mask.empty(legal.extent)
  legal.each_tile((stack, band, first, end) => {
    for slab in first..end {
      // Only a cell in a corner needs a closer look, and that's on a slab's top or bottom row.
      here = legal.slabs[slab]
      by_a_wall = ground[slab] & ~(here.east & here.west)
      if (by_a_wall & ~(here.north & here.south)) == 0 { continue }

      (top, bottom) = legal.rows_in(slab)
      for row in top..bottom by max(bottom - 1 - top, 1) {
        origin = Cell { x: stack * tile_side, y: band * tile_side + row }
        exits = legal.exits(legal.word_of(origin))
        corners = by_a_wall & ~(exits.north & exits.south)
        var bits: u64 = 0
        for ahead in Direction.all {
          untried = corners & ~exits.toward(ahead) & ~bits
          if untried != 0 { bits |= @stopped_among(untried, origin, ahead) }
        }

        add_run(edit caught.bands[band], Run(bits, stack, row, row + 1))
      }
    }
  })

  caught
}

pub fn JutFinder.stops(self, cell: Cell, ahead: Direction) -> Bool {
  @stopped_among(bit_of(cell), @legal.origin_of(@legal.word_of(cell)), ahead) != 0
}

// Returns those of a word's cells that have a jut ahead. `origin` is the word's bit 0.
inline fn JutFinder.stopped_among(self, cells: u64, origin: Cell, ahead: Direction) -> u64 {
  by_shape = cells & @shapes[Int(ahead)].word(origin)
  by_detour = bits_where(cells ^ by_shape, x => {
    must_sidestep(@legal, @width, Cell { ..origin, x: origin.x + x }, ahead)
  })

  by_shape | by_detour
}
