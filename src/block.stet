// The highest or lowest sample in every square window of a rectangle that fits in the cache.
//
// Four windows that are at least half as wide cover a wider one, and it does no harm if they
// overlap. So one vector pass, in place, can double the width, and each character's windows are
// made from those of the next narrower one.
import cpu/simd512
import ./grid { Cell, Extent, Side }
import ./layer { Layer }

const lanes = 32

// The last few rows that were read from a layer, as its file stores them.
pub type Ring { layer: read Layer, stride: Size, slots: Side, next_row: Size = 0, bytes: List<u8> }

pub fn Ring.new(layer: read Layer, rows: Side) -> Ring {
  // With an odd number of cache lines in a row, the rows of a block don't all share a cache set.
  stride = (layer.row_size().ceil_div(64) | 1) * 64
  slots = min(rows, layer.layout.extent.rows)
  Ring { layer, stride, slots, bytes: List.filled(stride * slots, u8(0)) }
}

// Reads and checks those of the rows that are in the level. It only moves south.
pub fn Ring.cover(edit self, north: Int, rows: Side) {
  for y in max(north, @next_row)..min(north + rows, @layer.layout.extent.rows) {
    edit row = @bytes[y % @slots * @stride..][..@layer.row_size()]
    @layer.read(Cell { x: 0, y }, edit row)
    @layer.check(row)
    @next_row = y + 1
  }
}

// Visits the part of each of a rectangle's rows that's in the level, and says where that begins.
inline fn Ring.each_row(self, corner: Cell, size: Extent, visit: fn(Cell, [u8])) {
  layout = @layer.layout
  (west, east) = (max(corner.x, 0), min(corner.x + size.columns, layout.extent.columns))
  (north, south) = (max(corner.y, 0), min(corner.y + size.rows, layout.extent.rows))
  (offset, length) = (west * layout.sample_size(), (east - west) * layout.sample_size())
  var at = north % @slots * @stride
  for y in north..south {
    bytes = @bytes[at + offset..][..length]
    for ahead in 0..length by 64 { @bytes.prefetch(at + offset + length + ahead) }
    visit(Cell { x: west - corner.x, y: y - corner.y }, bytes)
    at = if at + @stride == @bytes.size { 0 } else { at + @stride }
  }
}

fn Ring.has(self, corner: Cell, size: Extent) -> Bool {
  extent = @layer.layout.extent
  extent.has(corner)
    and extent.has(Cell { x: corner.x + size.columns - 1, y: corner.y + size.rows - 1 })
}

// Everything outside the level counts as 0.
pub simd fn Ring.lowest(self, corner: Cell, size: Extent) -> u16 {
  require size.columns % lanes == 0

  simd512.enable()

  if not @has(corner, size) { return 0 }

  var least = [u16.max_value(); lanes]
  if @layer.layout.sample_size() == 2 {
    @each_row(corner, size, (_, bytes) => {
      for i in 0..bytes.size / (2 * lanes) {
        piece = bytes[2 * lanes * i..][..2 * lanes]
        for k in 0..lanes { least[k] = min(least[k], piece.load_be16(2 * k)) }
      }
    })
  } else {
    @each_row(corner, size, (_, bytes) => {
      for i in 0..bytes.size / lanes {
        piece = bytes[lanes * i..][..lanes]
        for k in 0..lanes { least[k] = min(least[k], u16(piece[k])) }
      }
    })
  }

  var found = u16.max_value()
  for k in 0..lanes { found = min(found, least[k]) }
  found
}

pub simd fn Ring.is_all_zero(self, corner: Cell, size: Extent) -> Bool {
  simd512.enable()

  var any = [u8(0); lanes], rest: u8 = 0
  @each_row(corner, size, (_, bytes) => {
    for i in 0..bytes.size / lanes {
      piece = bytes[lanes * i..][..lanes]
      for k in 0..lanes { any[k] |= piece[k] }
    }

    for byte in bytes[bytes.size / lanes * lanes..] { rest |= byte }
  })

  for k in 0..lanes { rest |= any[k] }
  rest == 0
}

pub type Extreme = lowest | highest

// Each sample is the extreme of the window whose northwest corner is there. It's only meaningful
// if all of the window is in the block.
pub type Block {
  pub readonly size: Extent,
  pub samples: List<u16>,
  extreme: Extreme,
  width: Side = 1,
}

// A block has whole vectors in each row, so it may have more columns than were asked for.
pub fn Block.new(least: Extent, extreme: Extreme) -> Block {
  size = Extent { ..least, columns: least.columns.round_up(lanes) }
  Block { size, samples: List.filled(size.columns * (size.rows + 1), u16(0)), extreme }
}

// Begins again with windows of one cell, and returns the highest sample in the level.
pub simd fn Block.load(edit self, ring: Ring, corner: Cell, outside: u16) -> u16 {
  simd512.enable()

  @width = 1
  pitch = @size.columns
  edit samples = @samples[..]
  layout = ring.layer.layout
  if not ring.has(corner, @size) { samples.fill(outside) }
  ring.each_row(corner, @size, (at, bytes) => {
    layout.unpack(
      bytes,
      edit samples[at.y * pitch + at.x..][..bytes.size >> (layout.sample_size() - 1)],
    )
  })

  var most: u16 = 0
  for sample in samples[..pitch * @size.rows] { most = max(most, sample) }
  most
}

pub simd fn Block.widen(edit self, width: Side) {
  require @width <= width <= min(@size.columns, @size.rows)

  simd512.enable()

  while @width < width {
    step = min(width - @width, @width)
    @width += step
    count = (@size.rows - @width + 1) * @size.columns
    match @extreme {
      :lowest => merge(edit @samples, count, step, step * @size.columns, min)
      :highest => merge(edit @samples, count, step, step * @size.columns, max)
    }
  }
}

inline fn merge(
  edit samples: [u16],
  count: Size,
  east: Size,
  south: Size,
  pick: fn(u16, u16) -> u16,
) {
  require count % lanes == 0, count + east + south <= samples.size

  for i in 0..count / lanes {
    at = i * lanes
    var picked = [u16(0); lanes]
    for k in 0..lanes {
      picked[k] = pick(
        pick(samples[at + k], samples[at + east + k]),
        pick(samples[at + south + k], samples[at + south + east + k]),
      )
    }

    for k in 0..lanes { samples[at + k] = picked[k] }
  }
}
