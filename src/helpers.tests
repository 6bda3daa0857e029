import ./grid { Cell, Extent }
import ./mask { Mask, Run, add_run, stack_count, tile_side }

pub fn all_cells(extent: Extent) -> List<Cell> {
  columns = extent.columns
  List.filled_by(columns * extent.rows, i => Cell { x: i % columns, y: i / columns })
}

pub fn mask_where(extent: Extent, is_in: fn(Cell) -> Bool) -> Mask {
  var found = Mask.empty(extent)
  for stack in 0..stack_count(extent) {
    for y in 0..extent.rows {
      var bits: u64 = 0
      for x in stack * tile_side..min((stack + 1) * tile_side, extent.columns) {
        if is_in(Cell { x, y }) { bits |= u64(1) << (x % tile_side) }
      }

      row = y % tile_side
      add_run(edit found.bands[y / tile_side], Run(bits, stack, row, row + 1))
    }
  }

  found
}
