// The last few rows that were read from a layer, as its file stores them.
import cpu/simd512
import ./grid { Cell, Extent, Side }
import ./layer { Layer }
import ./strip { Strip, absorb, reduced, strip_columns, strip_of }

pub type Ring {
  pub readonly layer: read Layer,
  stride: Size,
  slots: Side,
  next_row: Size = 0,
  bytes: List<u8>,
}

pub fn Ring.new(layer: read Layer, rows: Side) -> Ring {
  // With an odd number of cache lines in a row, the rows of a block don't all share a cache set.
  stride = (layer.row_size().ceil_div(64) | 1) * 64
  slots = min(rows, layer.layout.extent.rows)
  Ring { layer, stride, slots, bytes: List.filled(stride * slots, u8(0)) }
}

// Reads and checks those of the rows that are in the level. It only moves south.
pub fn Ring.cover(edit self, north: Int, rows: Side) {
  (source, size) = (@layer, @layer.layout.extent)
  (first, end) = (max(north, @next_row), min(north + rows, size.rows))
  if first >= end { return }

  @next_row = end
  if source.has_short_rows() {
    source.each_row(Cell { x: 0, y: first }, Extent { ..size, rows: end - first }, (y, bytes) => {
      @slot(first + y).copy_from(bytes)
      source.check(bytes)
    })
  } else {
    for y in first..end {
      source.read(Cell { x: 0, y }, edit @slot(y))
      source.check(@slot(y))
    }
  }
}

fn Ring.slot(self, y: Int) -> edit [u8] { @bytes[y % @slots * @stride..][..@layer.row_size()] }

// Visits the part of each of a rectangle's rows that's in the level, and says where that begins.
pub inline fn Ring.each_row(self, corner: Cell, size: Extent, visit: fn(Cell, [u8])) {
  layout = @layer.layout
  (west, east) = (max(corner.x, 0), min(corner.x + size.columns, layout.extent.columns))
  (north, south) = (max(corner.y, 0), min(corner.y + size.rows, layout.extent.rows))
  (offset, length) = (west * layout.sample_size(), (east - west) * layout.sample_size())
  var at = north % @slots * @stride
  for y in north..south {
    bytes = @bytes[at + offset..][..length]
    for ahead in 0..length by 64 { @bytes.prefetch(at + offset + length + ahead) }
    visit(Cell { x: west - corner.x, y: y - corner.y }, bytes)
    at = if at + @stride == @bytes.size { 0 } else { at + @stride }
  }
}

pub fn Ring.has(self, corner: Cell, size: Extent) -> Bool {
  @layer.layout.extent.has_all(corner, size)
}

// Visits each strip of a rectangle that's in the level, with how many samples come before it.
pub inline fn Ring.each_strip(self, corner: Cell, size: Extent, visit: fn(Size, Strip)) {
  if @layer.layout.sample_size() == 2 {
    @each_row(corner, size, (at, bytes) => {
      for west in 0..size.columns by strip_columns {
        piece = bytes[2 * west..][..2 * strip_columns]
        visit(at.y * size.columns + west, strip_of(i => piece.load_be16(2 * i)))
      }
    })
  } else {
    @each_row(corner, size, (at, bytes) => {
      for west in 0..size.columns by strip_columns {
        piece = bytes[west..][..strip_columns]
        visit(at.y * size.columns + west, strip_of(i => u16(piece[i])))
      }
    })
  }
}

// Everything outside the level counts as 0.
pub simd fn Ring.lowest(self, corner: Cell, size: Extent) -> u16 {
  simd512.enable()
  if not @has(corner, size) { return 0 }

  var least = strip_of(_ => u16.max_value())
  @each_strip(corner, size, (_, strip) => absorb(edit least, strip, :lowest))
  reduced(least, :lowest)
}

// Returns the highest of a rectangle's samples that are in the level.
pub simd fn Ring.highest(self, corner: Cell, size: Extent) -> u16 {
  simd512.enable()
  if not @has(corner, size) {
    var row = List.filled(size.columns, u16(0)), most: u16 = 0
    @each_row(corner, size, (_, bytes) => {
      row.truncate(bytes.size / @layer.layout.sample_size())
      @layer.layout.unpack(bytes, edit row)
      for sample in row { most = max(most, sample) }
    })

    return most
  }

  var most = strip_of(_ => 0)
  @each_strip(corner, size, (_, strip) => absorb(edit most, strip, :highest))
  reduced(most, :highest)
}
