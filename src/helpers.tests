import ./grid { Cell, Extent }
import ./bitmap { Bitmap }

pub fn all_cells(extent: Extent) -> List<Cell> {
  columns = extent.columns
  List.filled_by(columns * extent.rows, i => Cell { x: i % columns, y: i / columns })
}

pub fn bitmap_where(extent: Extent, is_in: fn(Cell) -> Bool) -> Bitmap {
  var found = Bitmap.empty(extent)
  stride = found.words.size / extent.rows
  for cell in all_cells(extent) {
    if is_in(cell) {
      found.words[cell.y * stride + cell.x / 64] |= u64(1) << (cell.x % 64)
    }
  }

  found
}
