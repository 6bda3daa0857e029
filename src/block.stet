// The highest or lowest sample in every square window of a rectangle that fits in the cache.
//
// Four windows that are at least half as wide cover a wider one, and it does no harm if they
// overlap. So one vector pass, in place, can double the width, and each character's windows are
// made from those of the next narrower one.
import cpu/simd512
import ./grid { Cell, Extent, Side }
import ./layer { Layer }

const lanes = 32
const strip_vectors = 5
const strip_columns = strip_vectors * lanes

// Part of a row, which is kept in registers.
type Strip = [[u16; lanes]; strip_vectors]

inline fn strip_of(sample: fn(Int) -> u16) -> Strip {
  var strip: Strip = [[0; lanes]; strip_vectors]
  for v in 0..strip_vectors {
    for k in 0..lanes { strip[v][k] = sample(v * lanes + k) }
  }

  strip
}

inline fn absorb(edit into: Strip, more: Strip, pick: fn(u16, u16) -> u16) {
  for v in 0..strip_vectors {
    for k in 0..lanes { into[v][k] = pick(into[v][k], more[v][k]) }
  }
}

inline fn reduced(strip: Strip, pick: fn(u16, u16) -> u16) -> u16 {
  var picked = strip[0][0]
  for v in 0..strip_vectors {
    for k in 0..lanes { picked = pick(picked, strip[v][k]) }
  }

  picked
}

inline fn store(strip: Strip, edit samples: [u16]) {
  edit out = samples[..strip_columns]
  for v in 0..strip_vectors {
    for k in 0..lanes { out[v * lanes + k] = strip[v][k] }
  }
}

// The last few rows that were read from a layer, as its file stores them.
pub type Ring { layer: read Layer, stride: Size, slots: Side, next_row: Size = 0, bytes: List<u8> }

pub fn Ring.new(layer: read Layer, rows: Side) -> Ring {
  // With an odd number of cache lines in a row, the rows of a block don't all share a cache set.
  stride = (layer.row_size().ceil_div(64) | 1) * 64
  slots = min(rows, layer.layout.extent.rows)
  Ring { layer, stride, slots, bytes: List.filled(stride * slots, u8(0)) }
}

// Reads and checks those of the rows that are in the level. It only moves south.
pub fn Ring.cover(edit self, north: Int, rows: Side) {
  (source, size) = (@layer, @layer.layout.extent)
  (first, end) = (max(north, @next_row), min(north + rows, size.rows))
  if first >= end { return }

  @next_row = end
  if source.has_short_rows() {
    source.each_row(Cell { x: 0, y: first }, Extent { ..size, rows: end - first }, (y, bytes) => {
      @slot(first + y).copy_from(bytes)
      source.check(bytes)
    })
  } else {
    for y in first..end {
      source.read(Cell { x: 0, y }, edit @slot(y))
      source.check(@slot(y))
    }
  }
}

fn Ring.slot(self, y: Int) -> edit [u8] { @bytes[y % @slots * @stride..][..@layer.row_size()] }

// Visits the part of each of a rectangle's rows that's in the level, and says where that begins.
inline fn Ring.each_row(self, corner: Cell, size: Extent, visit: fn(Cell, [u8])) {
  layout = @layer.layout
  (west, east) = (max(corner.x, 0), min(corner.x + size.columns, layout.extent.columns))
  (north, south) = (max(corner.y, 0), min(corner.y + size.rows, layout.extent.rows))
  (offset, length) = (west * layout.sample_size(), (east - west) * layout.sample_size())
  var at = north % @slots * @stride
  for y in north..south {
    bytes = @bytes[at + offset..][..length]
    for ahead in 0..length by 64 { @bytes.prefetch(at + offset + length + ahead) }
    visit(Cell { x: west - corner.x, y: y - corner.y }, bytes)
    at = if at + @stride == @bytes.size { 0 } else { at + @stride }
  }
}

fn Ring.has(self, corner: Cell, size: Extent) -> Bool { @layer.layout.extent.has_all(corner, size) }

// Visits each strip of a rectangle that's in the level, with how many samples come before it.
inline fn Ring.each_strip(self, corner: Cell, size: Extent, visit: fn(Size, Strip)) {
  if @layer.layout.sample_size() == 2 {
    @each_row(corner, size, (at, bytes) => {
      for west in 0..size.columns by strip_columns {
        piece = bytes[2 * west..][..2 * strip_columns]
        visit(at.y * size.columns + west, strip_of(i => piece.load_be16(2 * i)))
      }
    })
  } else {
    @each_row(corner, size, (at, bytes) => {
      for west in 0..size.columns by strip_columns {
        piece = bytes[west..][..strip_columns]
        visit(at.y * size.columns + west, strip_of(i => u16(piece[i])))
      }
    })
  }
}

// Everything outside the level counts as 0.
pub simd fn Ring.lowest(self, corner: Cell, size: Extent) -> u16 {
  simd512.enable()
  if not @has(corner, size) { return 0 }

  var least = strip_of(_ => u16.max_value())
  @each_strip(corner, size, (_, strip) => absorb(edit least, strip, min))
  reduced(least, min)
}

// Returns the highest of a rectangle's samples that are in the level.
pub simd fn Ring.highest(self, corner: Cell, size: Extent) -> u16 {
  simd512.enable()
  if not @has(corner, size) {
    var row = List.filled(size.columns, u16(0)), most: u16 = 0
    @each_row(corner, size, (_, bytes) => {
      row.truncate(bytes.size / @layer.layout.sample_size())
      @layer.layout.unpack(bytes, edit row)
      for sample in row { most = max(most, sample) }
    })

    return most
  }

  var most = strip_of(_ => 0)
  @each_strip(corner, size, (_, strip) => absorb(edit most, strip, max))
  reduced(most, max)
}

pub type Extreme = lowest | highest

// Each sample is the extreme of the window whose northwest corner is there. It's only meaningful
// if all of the window is in the block.
pub type Block {
  pub readonly size: Extent,
  pub samples: List<u16>,
  extreme: Extreme,
  width: Side = 1,
}

// A block has whole strips in each row, so it may have more columns than were asked for.
pub fn Block.new(least: Extent, extreme: Extreme) -> Block {
  size = Extent { ..least, columns: least.columns.round_up(strip_columns) }
  Block { size, samples: List.filled(size.columns * (size.rows + 1), u16(0)), extreme }
}

// Begins again with windows of one cell, and returns the highest sample.
pub simd fn Block.load(edit self, ring: Ring, corner: Cell, outside: u16) -> u16 {
  simd512.enable()

  @width = 1
  edit samples = @samples[..]
  if ring.has(corner, @size) {
    var most = strip_of(_ => 0)
    ring.each_strip(corner, @size, (at, strip) => {
      store(strip, edit samples[at..])
      absorb(edit most, strip, max)
    })

    return reduced(most, max)
  }

  samples.fill(outside)
  layout = ring.layer.layout
  ring.each_row(corner, @size, (at, bytes) => {
    edit row = samples[at.y * @size.columns + at.x..][..bytes.size / layout.sample_size()]
    layout.unpack(bytes, edit row)
  })

  var most: u16 = 0
  for sample in samples { most = max(most, sample) }
  most
}

pub simd fn Block.widen(edit self, width: Side) {
  require @width <= width <= min(@size.columns, @size.rows)

  simd512.enable()

  while @width < width {
    step = min(width - @width, @width)
    @width += step
    rows = @size.rows - @width + 1
    match @extreme {
      :lowest => merge(edit @samples, @size.columns, rows, step, min)
      :highest => merge(edit @samples, @size.columns, rows, step, max)
    }
  }
}

inline fn merge(
  edit samples: [u16],
  pitch: Size,
  rows: Size,
  step: Side,
  pick: fn(u16, u16) -> u16,
) {
  // A wide block doesn't fit in the cache, so it's best read in order.
  if pitch > strip_columns {
    for at in 0..rows * pitch by strip_columns {
      var upper = pairs(samples[at..], step, pick)
      absorb(edit upper, pairs(samples[at + step * pitch..], step, pick), pick)
      store(upper, edit samples[at..])
    }

    return
  }

  // This goes down `step` rows at a time, so each row's pairs serve twice and stay in registers.
  stride = step * strip_columns
  for first_row in 0..min(step, rows) {
    var upper = pairs(samples[first_row * strip_columns..], step, pick)
    for at in first_row * strip_columns..rows * strip_columns by stride {
      lower = pairs(samples[at + stride..], step, pick)
      absorb(edit upper, lower, pick)
      store(upper, edit samples[at..])
      upper = copy lower
    }
  }
}

inline fn pairs(samples: [u16], step: Side, pick: fn(u16, u16) -> u16) -> Strip {
  (near, far) = (samples[..strip_columns], samples[step..][..strip_columns])
  strip_of(i => pick(near[i], far[i]))
}
