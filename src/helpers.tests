import random { Rng }
import ./grid { Cell, Extent }
import ./mask { Mask, Run, add_run, stack_count, tile_side }
import ./rectangle { Rectangle }

pub fn all_cells(extent: Extent) -> List<Cell> {
  columns = extent.columns
  List.filled_by(columns * extent.rows, i => Cell { x: i % columns, y: i / columns })
}

// Its edges are often the level's, or at or next to a tile's.
pub fn random_rectangle(edit rng: Rng, level: Extent) -> Rectangle {
  (west, east) = random_span(edit rng, level.columns)
  (north, south) = random_span(edit rng, level.rows)
  Rectangle { northwest: Cell { x: west, y: north }, southeast: Cell { x: east, y: south } }
}

fn random_span(edit rng: Rng, size: Int) -> (Int, Int) {
  edges = [62, 63, 64, 65, 127, 128].filter(edge => edge < size)
  var ends = [0, size - 1]
  for edit end in ends {
    match rng.below(4) {
      0 => {}
      1 if not edges.is_empty() => end = edges[rng.below(edges.size)]
      else => end = rng.below(size)
    }
  }

  (min(ends[0], ends[1]), max(ends[0], ends[1]))
}

pub fn mask_where(extent: Extent, is_in: fn(Cell) -> Bool) -> Mask {
  var found = Mask.empty(extent)
  for stack in 0..stack_count(extent) {
    for y in 0..extent.rows {
      var bits: u64 = 0
      for x in stack * tile_side..min((stack + 1) * tile_side, extent.columns) {
        if is_in(Cell { x, y }) { bits |= u64(1) << (x % tile_side) }
      }

      row = y % tile_side
      add_run(edit found.bands[y / tile_side], Run(bits, stack, row, row + 1))
    }
  }

  found
}
