// The moves that join a level's cells.
import ./grid { Cell, Direction }
import ./bitmap { Bitmap, words_per_row }
import ./moves { Moves }

// For each direction, the cells that have a move that way. No move leaves the level.
pub type Links { by_direction: [Bitmap; 4] }

pub fn Links.new(exits: fn(Direction) -> Bitmap) -> Links {
  Links { by_direction: [exits(:north), exits(:east), exits(:south), exits(:west)] }
}

pub fn Links.exits(self, way: Direction) -> read Bitmap { @by_direction[Int(way)] }

pub fn Links.of(legal: Moves, fits: Bitmap) -> Links {
  stride = words_per_row(fits.extent)
  Links(way => {
    var exits = copy fits
    for y in 0..fits.extent.rows {
      for stack in 0..stride {
        exits.words[y * stride + stack] &= legal.exits(legal.word_at(stack, y)).toward(way)
      }
    }

    exits
  })
}
