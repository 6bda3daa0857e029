// The highest or lowest sample in every square window of a rectangle that fits in the cache.
//
// Four windows that are at least half as wide cover a wider one, and it does no harm if they
// overlap. So one vector pass, in place, can double the width, and each character's windows are
// made from those of the next narrower one.
import cpu/simd512
import ./extreme { Extreme, squares_cover }
import ./grid { Cell, Extent, Grid, Side }
import ./layer { Layer }

const lanes = 32
const strip_vectors = 5
const strip_columns = strip_vectors * lanes

// Part of a row, which is kept in registers.
type Strip = [[u16; lanes]; strip_vectors]

spec fn lane(strip: Strip, i: Int) -> u16 {
  if 0 <= i < strip_columns { strip[i / lanes][i % lanes] } else { 0 }
}

inline fn strip_of(height: fn(Int) -> u16) -> Strip {
  claim every i in 0..strip_columns { lane(result, i) == height(i) }

  var strip: Strip = [[0; lanes]; strip_vectors]
  for v in 0..strip_vectors {
    for k in 0..lanes { strip[v][k] = height(v * lanes + k) }
  }

  strip
}

inline fn absorb(edit into: Strip, more: Strip, extreme: Extreme) {
  claim every i in 0..strip_columns {
    lane(into, i) == extreme.pick(lane(old into, i), lane(more, i))
  }

  for v in 0..strip_vectors {
    invariant every w in 0..strip_vectors {
      every k in 0..lanes {
        into[w][k]
          == if w < v { extreme.pick((old into)[w][k], more[w][k]) } else { (old into)[w][k] }
      }
    }

    edit vector = into[v]
    for k in 0..lanes { vector[k] = extreme.pick(vector[k], more[v][k]) }
  }
}

inline fn reduced(strip: Strip, extreme: Extreme) -> u16 {
  var picked = strip[0][0]
  for v in 0..strip_vectors {
    for k in 0..lanes { picked = extreme.pick(picked, strip[v][k]) }
  }

  picked
}

inline fn store(strip: Strip, edit samples: [u16], at: Size) {
  claim at + strip_columns <= samples.size
  claim every i in 0..samples.size {
    samples[i] == if at <= i < at + strip_columns { lane(strip, i - at) } else { (old samples)[i] }
  }

  edit out = samples[at..][..strip_columns]
  for v in 0..strip_vectors {
    for k in 0..lanes { out[v * lanes + k] = strip[v][k] }
  }
}

// The last few rows that were read from a layer, as its file stores them.
pub type Ring { layer: read Layer, stride: Size, slots: Side, next_row: Size = 0, bytes: List<u8> }

pub fn Ring.new(layer: read Layer, rows: Side) -> Ring {
  // With an odd number of cache lines in a row, the rows of a block don't all share a cache set.
  stride = (layer.row_size().ceil_div(64) | 1) * 64
  slots = min(rows, layer.layout.extent.rows)
  Ring { layer, stride, slots, bytes: List.filled(stride * slots, u8(0)) }
}

// Reads and checks those of the rows that are in the level. It only moves south.
pub fn Ring.cover(edit self, north: Int, rows: Side) {
  (source, size) = (@layer, @layer.layout.extent)
  (first, end) = (max(north, @next_row), min(north + rows, size.rows))
  if first >= end { return }

  @next_row = end
  if source.has_short_rows() {
    source.each_row(Cell { x: 0, y: first }, Extent { ..size, rows: end - first }, (y, bytes) => {
      @slot(first + y).copy_from(bytes)
      source.check(bytes)
    })
  } else {
    for y in first..end {
      source.read(Cell { x: 0, y }, edit @slot(y))
      source.check(@slot(y))
    }
  }
}

fn Ring.slot(self, y: Int) -> edit [u8] { @bytes[y % @slots * @stride..][..@layer.row_size()] }

// Visits the part of each of a rectangle's rows that's in the level, and says where that begins.
inline fn Ring.each_row(self, corner: Cell, size: Extent, visit: fn(Cell, [u8])) {
  layout = @layer.layout
  (west, east) = (max(corner.x, 0), min(corner.x + size.columns, layout.extent.columns))
  (north, south) = (max(corner.y, 0), min(corner.y + size.rows, layout.extent.rows))
  (offset, length) = (west * layout.sample_size(), (east - west) * layout.sample_size())
  var at = north % @slots * @stride
  for y in north..south {
    bytes = @bytes[at + offset..][..length]
    for ahead in 0..length by 64 { @bytes.prefetch(at + offset + length + ahead) }
    visit(Cell { x: west - corner.x, y: y - corner.y }, bytes)
    at = if at + @stride == @bytes.size { 0 } else { at + @stride }
  }
}

fn Ring.has(self, corner: Cell, size: Extent) -> Bool { @layer.layout.extent.has_all(corner, size) }

// Visits each strip of a rectangle that's in the level, with how many samples come before it.
inline fn Ring.each_strip(self, corner: Cell, size: Extent, visit: fn(Size, Strip)) {
  if @layer.layout.sample_size() == 2 {
    @each_row(corner, size, (at, bytes) => {
      for west in 0..size.columns by strip_columns {
        piece = bytes[2 * west..][..2 * strip_columns]
        visit(at.y * size.columns + west, strip_of(i => piece.load_be16(2 * i)))
      }
    })
  } else {
    @each_row(corner, size, (at, bytes) => {
      for west in 0..size.columns by strip_columns {
        piece = bytes[west..][..strip_columns]
        visit(at.y * size.columns + west, strip_of(i => u16(piece[i])))
      }
    })
  }
}

// Everything outside the level counts as 0.
pub simd fn Ring.lowest(self, corner: Cell, size: Extent) -> u16 {
  simd512.enable()
  if not @has(corner, size) { return 0 }

  var least = strip_of(_ => u16.max_value())
  @each_strip(corner, size, (_, strip) => absorb(edit least, strip, :lowest))
  reduced(least, :lowest)
}

// Returns the highest of a rectangle's samples that are in the level.
pub simd fn Ring.highest(self, corner: Cell, size: Extent) -> u16 {
  simd512.enable()
  if not @has(corner, size) {
    var row = List.filled(size.columns, u16(0)), most: u16 = 0
    @each_row(corner, size, (_, bytes) => {
      row.truncate(bytes.size / @layer.layout.sample_size())
      @layer.layout.unpack(bytes, edit row)
      for sample in row { most = max(most, sample) }
    })

    return most
  }

  var most = strip_of(_ => 0)
  @each_strip(corner, size, (_, strip) => absorb(edit most, strip, :highest))
  reduced(most, :highest)
}

// Each sample is the extreme of the window whose northwest corner is there. It's only meaningful
// if all of the window is in the block.
pub type Block {
  pub readonly size: Extent,
  pub samples: List<u16>,
  pub readonly extreme: Extreme,
  pub readonly width: Side = 1,
}
  claim @size.columns % strip_columns == 0

// Whether each window has the extreme of these heights, for a block that begins at this corner.
pub spec fn Block.shows(self, heights: Grid, corner: Cell) -> Bool {
  opaque

  every y in 0..@size.rows - @width + 1 {
    every x in 0..@size.columns - @width + 1 {
      @window(x, y) == @extreme.over(heights, corner.x + x, corner.y + y, @width, @width)
    }
  }
}

pub spec fn Block.window(self, x: Int, y: Int) -> u16 {
  opaque

  sample(@samples, y * @size.columns + x)
}

spec fn sample(samples: [u16], i: Int) -> u16 { samples.get(i) else 0 }

// A block has whole strips in each row, so it may have more columns than were asked for.
pub fn Block.new(least: Extent, extreme: Extreme) -> Block {
  size = Extent { ..least, columns: least.columns.round_up(strip_columns) }
  Block { size, samples: List.filled(size.columns * (size.rows + 1), u16(0)), extreme }
}

// Begins again with windows of one cell, and returns the highest sample.
pub simd fn Block.load(edit self, ring: Ring, corner: Cell, outside: u16) -> u16 {
  simd512.enable()

  @width = 1
  edit samples = @samples[..]
  if ring.has(corner, @size) {
    var most = strip_of(_ => 0)
    ring.each_strip(corner, @size, (at, strip) => {
      store(strip, edit samples, at)
      absorb(edit most, strip, :highest)
    })

    return reduced(most, :highest)
  }

  samples.fill(outside)
  layout = ring.layer.layout
  ring.each_row(corner, @size, (at, bytes) => {
    edit row = samples[at.y * @size.columns + at.x..][..bytes.size / layout.sample_size()]
    layout.unpack(bytes, edit row)
  })

  var most: u16 = 0
  for sample in samples { most = max(most, sample) }
  most
}

pub simd fn Block.widen(edit self, width: Side) {
  require @width <= width <= min(@size.columns, @size.rows)
  claim @width == width
  claim every heights: Grid {
    every corner: Cell {
      if (old self).shows(heights, corner) { @shows(heights, corner) }
    }
  }

  simd512.enable()

  while @width < width {
    invariant every heights: Grid {
      every corner: Cell {
        if (old self).shows(heights, corner) { @shows(heights, corner) }
      }
    }

    spec narrow = self
    step = min(width - @width, @width)
    @width += step
    rows = @size.rows - @width + 1
    match @extreme {
      :lowest => merge(edit @samples, @size.columns, rows, step, :lowest)
      :highest => merge(edit @samples, @size.columns, rows, step, :highest)
    }

    prove every heights: Grid {
      every corner: Cell {
        if narrow.shows(heights, corner) { @shows(heights, corner) }
      }
    } by {
      merging_widens(narrow, self, heights, corner, step)
    }
  }
}

proof fn merging_widens(narrow: Block, wide: Block, heights: Grid, corner: Cell, step: Int) {
  require narrow.shows(heights, corner), 1 <= step <= narrow.width
  require wide.size == narrow.size,
    wide.extreme == narrow.extreme,
    wide.width == narrow.width + step
  require every y in 0..wide.size.rows - wide.width + 1 {
    is_merged(wide.samples, narrow.samples, y, wide.size.columns, step, wide.extreme)
  }

  claim wide.shows(heights, corner)

  extreme = wide.extreme
  prove every y in 0..wide.size.rows - wide.width + 1 {
    every x in 0..wide.size.columns - wide.width + 1 {
      wide.window(x, y) == extreme.over(heights, corner.x + x, corner.y + y, wide.width, wide.width)
    }
  } by {
    squares_cover(extreme, heights, corner.x + x, corner.y + y, narrow.width, step)
    prove wide.window(x, y) == extreme.pick(
      extreme.pick(narrow.window(x, y), narrow.window(x + step, y)),
      extreme.pick(narrow.window(x, y + step), narrow.window(x + step, y + step)),
    )
  }
}

// The extreme of a sample, and of those that are `step` cells to its east, south and southeast.
spec fn merged(samples: [u16], i: Int, pitch: Int, step: Int, extreme: Extreme) -> u16 {
  extreme.pick(paired(samples, i, step, extreme), paired(samples, i + step * pitch, step, extreme))
}

spec fn paired(samples: [u16], i: Int, step: Int, extreme: Extreme) -> u16 {
  extreme.pick(sample(samples, i), sample(samples, i + step))
}

// A row's last `step` samples have nothing to their east, so they're left out.
spec fn is_merged(
  samples: [u16],
  before: [u16],
  y: Int,
  pitch: Int,
  step: Int,
  extreme: Extreme,
) -> Bool {
  every i in y * pitch..y * pitch + pitch - step {
    sample(samples, i) == merged(before, i, pitch, step, extreme)
  }
}

inline fn merge(edit samples: [u16], pitch: Side, rows: Size, step: Side, extreme: Extreme) {
  proved require pitch % strip_columns == 0
  claim every y in 0..rows { is_merged(samples, old samples, y, pitch, step, extreme) }

  if pitch > strip_columns {
    merge_wide(edit samples, pitch, rows, step, extreme)
  } else {
    merge_narrow(edit samples, rows, step, extreme)
  }
}

// A wide block doesn't fit in the cache, so it's best read in order.
inline fn merge_wide(edit samples: [u16], pitch: Size, rows: Size, step: Side, extreme: Extreme) {
  claim every i in 0..rows * pitch {
    sample(samples, i) == merged(old samples, i, pitch, step, extreme)
  }

  var at: Size = 0
  while at < rows * pitch {
    invariant every i in 0..at {
      sample(samples, i) == merged(old samples, i, pitch, step, extreme)
    }

    invariant every i in at..samples.size { samples[i] == (old samples)[i] }

    var upper = pairs(samples, at, step, extreme)
    absorb(edit upper, pairs(samples, at + step * pitch, step, extreme), extreme)
    store(upper, edit samples, at)
    at += strip_columns
  }
}

// Which of `merge_narrow`'s passes writes a row.
spec fn pass_of(row: Int, step: Side) -> Int {
  opaque

  claim if row >= 0 { 0 <= result < step and result <= row }
  claim if 0 <= row < step { result == row }

  row % step
}

proof fn passes_take_turns(y: Int, step: Side) {
  require y >= 0
  claim pass_of(y + step, step) == pass_of(y, step)
  claim every row in y + 1..y + step { pass_of(row, step) != pass_of(y, step) }
}

spec fn is_kept(samples: [u16], before: [u16], y: Int) -> Bool {
  every i in y * strip_columns..(y + 1) * strip_columns { sample(samples, i) == sample(before, i) }
}

// This goes down `step` rows at a time, so each row's pairs serve twice and stay in registers.
inline fn merge_narrow(edit samples: [u16], rows: Size, step: Side, extreme: Extreme) {
  claim every y in 0..rows {
    is_merged(samples, old samples, y, strip_columns, step, extreme)
  }

  for first_row in 0..min(step, rows) {
    invariant every row in 0..rows + step {
      if row < rows and pass_of(row, step) < first_row {
        is_merged(samples, old samples, row, strip_columns, step, extreme)
      } else {
        is_kept(samples, old samples, row)
      }
    }

    var upper = pairs(samples, first_row * strip_columns, step, extreme), y = first_row
    while y < rows {
      invariant y >= 0 and pass_of(y, step) == first_row
      invariant every x in 0..strip_columns - step {
        lane(upper, x) == paired(old samples, y * strip_columns + x, step, extreme)
      }

      invariant every row in 0..rows + step {
        if row < rows and (pass_of(row, step), row) < (first_row, y) {
          is_merged(samples, old samples, row, strip_columns, step, extreme)
        } else {
          is_kept(samples, old samples, row)
        }
      }

      proof passes_take_turns(y, step)
      prove is_kept(samples, old samples, y + step)
      lower = pairs(samples, (y + step) * strip_columns, step, extreme)
      absorb(edit upper, lower, extreme)
      store(upper, edit samples, y * strip_columns)
      upper = copy lower
      y += step
    }
  }
}

inline fn pairs(samples: [u16], at: Size, step: Side, extreme: Extreme) -> Strip {
  claim every i in 0..strip_columns { lane(result, i) == paired(samples, at + i, step, extreme) }

  (near, far) = (samples[at..][..strip_columns], samples[at + step..][..strip_columns])
  strip_of(i => extreme.pick(near[i], far[i]))
}
