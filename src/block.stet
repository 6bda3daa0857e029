// The highest or lowest sample in every square window of a rectangle that fits in the cache.
//
// Four windows that are at least half as wide cover a wider one, and it does no harm if they
// overlap. So one vector pass, in place, can double the width, and each character's windows are
// made from those of the next narrower one.
import cpu/simd512
import ./extreme { Extreme, squares_cover }
import ./grid { Cell, Extent, Grid, Side }
import ./rectangle { Rectangle }
import ./ring { Ring }
import ./segment {
  Segment, absorb, lane, lanes_are_within, reduced, stands_for, store, segment_columns, segment_of,
}

// Each sample is the extreme of the window whose northwest corner is there. It's only meaningful
// if all of the window is in the block.
pub type Block {
  pub readonly size: Extent,
  pub samples: List<u16>,
  pub readonly extreme: Extreme,
  pub readonly width: Side = 1,
}
  claim @size.columns % segment_columns == 0

// Whether each window has the extreme of these heights, for a block that begins at this corner.
pub spec fn Block.shows(self, heights: Grid, corner: Cell) -> Bool {
  opaque

  every y in 0..@size.rows - @width + 1 {
    every x in 0..@size.columns - @width + 1 {
      @window(x, y) == @extreme.over(heights, corner.x + x, corner.y + y, @width, @width)
    }
  }
}

pub spec fn Block.window(self, x: Int, y: Int) -> u16 {
  opaque

  sample(@samples, y * @size.columns + x)
}

spec fn sample(samples: [u16], i: Int) -> u16 { samples.get(i) else 0 }

// A block has whole segments in each row, so it may have more columns than were asked for.
pub fn Block.new(least: Extent, extreme: Extreme) -> Block {
  size = Extent { ..least, columns: least.columns.round_up(segment_columns) }
  Block { size, samples: List.filled(size.columns * (size.rows + 1), u16(0)), extreme }
}

// Begins again with windows of one cell, and returns the highest sample.
pub simd fn Block.load(edit self, ring: Ring, corner: Cell, outside: u16) -> u16 {
  claim @width == 1
  claim every heights: Grid {
    if ring.agrees(heights) and outside == @extreme.outside { @shows(heights, corner) }
  }

  claim every heights: Grid {
    if ring.agrees(heights) and outside == Extreme.highest.outside {
      Extreme.highest.are_within(heights, corner.x, corner.y, @size.columns, @size.rows, result)
    }
  }

  simd512.enable()

  @width = 1
  if Rectangle.at(corner, @size).is_in(ring.layer.layout.extent) {
    return load_inside(edit @samples, @size, ring, corner)
  }

  load_at_edge(edit @samples, @size, ring, corner, outside)
  var most = outside
  for height in @samples { most = max(most, height) }
  most
}

inline fn load_inside(edit samples: [u16], size: Extent, ring: Ring, corner: Cell) -> u16 {
  claim every heights: Grid {
    if ring.agrees(heights) {
      heights.has_rows(corner, size.columns, size.rows, samples)
        and Extreme.highest.are_within(heights, corner.x, corner.y, size.columns, size.rows, result)
    }
  }

  var most = segment_of(_ => 0)
  for y in 0..size.rows {
    invariant every heights: Grid {
      if ring.agrees(heights) {
        heights.has_rows(corner, size.columns, y, samples)
          and stands_for(most, :highest, heights, corner.x, corner.y, size.columns, y)
      }
    }

    load_row(
      edit samples[y * size.columns..][..size.columns],
      ring,
      corner.x,
      corner.y + y,
      edit most,
    )
  }

  reduced(most, :highest)
}

inline fn load_row(edit row: [u16], ring: Ring, west: Size, y: Size, edit most: Segment) {
  claim every limit: u16 {
    if lanes_are_within(most, :highest, limit) { lanes_are_within(old most, :highest, limit) }
  }

  claim every heights: Grid {
    if ring.agrees(heights) {
      is_row_of(heights, west, y, row) and stands_for(most, :highest, heights, west, y, row.size, 1)
    }
  }

  var x: Size = 0
  while x < row.size {
    invariant every heights: Grid {
      if ring.agrees(heights) {
        is_row_of(heights, west, y, row[..x]) and stands_for(most, :highest, heights, west, y, x, 1)
      }
    }

    segment = ring.segment(west + x, y)
    store(segment, edit row, x)
    absorb(edit most, segment, :highest)
    x += segment_columns
  }
}

spec fn is_row_of(heights: Grid, west: Int, y: Int, row: [u16]) -> Bool {
  every x, height in row {
    heights.has(west + x, y) and height == heights.at(west + x, y)
  }
}

inline fn load_at_edge(edit samples: [u16], size: Extent, ring: Ring, corner: Cell, outside: u16) {
  claim every heights: Grid {
    if ring.agrees(heights) {
      is_padded(samples, heights, corner, size.columns, size.rows, outside)
    }
  }

  for y in 0..size.rows {
    ring.unpack(corner.x, corner.y + y, outside, edit samples[y * size.columns..][..size.columns])
  }
}

spec fn is_padded(
  samples: [u16],
  heights: Grid,
  corner: Cell,
  columns: Int,
  rows: Int,
  outside: u16,
) -> Bool {
  every y in 0..rows {
    every x in 0..columns {
      sample(samples, y * columns + x) == heights.at_or(corner.x + x, corner.y + y, outside)
    }
  }
}

pub simd fn Block.widen(edit self, width: Side) {
  require @width <= width <= min(@size.columns, @size.rows)
  claim @width == width
  claim every heights: Grid {
    every corner: Cell {
      if (old self).shows(heights, corner) { @shows(heights, corner) }
    }
  }

  simd512.enable()

  while @width < width {
    spec narrow = self
    step = min(width - @width, @width)
    @width += step
    rows = @size.rows - @width + 1
    match @extreme {
      :lowest => merge(edit @samples, @size.columns, rows, step, :lowest)
      :highest => merge(edit @samples, @size.columns, rows, step, :highest)
    }

    prove every heights: Grid {
      every corner: Cell {
        if narrow.shows(heights, corner) { @shows(heights, corner) }
      }
    } by {
      merging_widens(narrow, self, heights, corner, step)
    }
  }
}

proof fn merging_widens(narrow: Block, wide: Block, heights: Grid, corner: Cell, step: Int) {
  require narrow.shows(heights, corner), 1 <= step <= narrow.width
  require wide.size == narrow.size,
    wide.extreme == narrow.extreme,
    wide.width == narrow.width + step
  require every y in 0..wide.size.rows - wide.width + 1 {
    is_merged(wide.samples, narrow.samples, y, wide.size.columns, step, wide.extreme)
  }

  claim wide.shows(heights, corner)

  extreme = wide.extreme
  prove every y in 0..wide.size.rows - wide.width + 1 {
    every x in 0..wide.size.columns - wide.width + 1 {
      wide.window(x, y) == extreme.over(heights, corner.x + x, corner.y + y, wide.width, wide.width)
    }
  } by {
    squares_cover(extreme, heights, corner.x + x, corner.y + y, narrow.width, step)
    prove wide.window(x, y) == extreme.pick(
      extreme.pick(narrow.window(x, y), narrow.window(x + step, y)),
      extreme.pick(narrow.window(x, y + step), narrow.window(x + step, y + step)),
    )
  }
}

// The extreme of a sample, and of those that are `step` cells to its east, south and southeast.
spec fn merged(samples: [u16], i: Int, pitch: Int, step: Int, extreme: Extreme) -> u16 {
  extreme.pick(paired(samples, i, step, extreme), paired(samples, i + step * pitch, step, extreme))
}

spec fn paired(samples: [u16], i: Int, step: Int, extreme: Extreme) -> u16 {
  extreme.pick(sample(samples, i), sample(samples, i + step))
}

// A row's last `step` samples have nothing to their east, so they're left out.
spec fn is_merged(
  samples: [u16],
  before: [u16],
  y: Int,
  pitch: Int,
  step: Int,
  extreme: Extreme,
) -> Bool {
  every i in y * pitch..y * pitch + pitch - step {
    sample(samples, i) == merged(before, i, pitch, step, extreme)
  }
}

inline fn merge(edit samples: [u16], pitch: Side, rows: Size, step: Side, extreme: Extreme) {
  proved require pitch % segment_columns == 0
  claim every y in 0..rows { is_merged(samples, old samples, y, pitch, step, extreme) }

  if pitch > segment_columns {
    merge_wide(edit samples, pitch, rows, step, extreme)
  } else {
    merge_narrow(edit samples, rows, step, extreme)
  }
}

// A wide block doesn't fit in the cache, so it's best read in order.
inline fn merge_wide(edit samples: [u16], pitch: Size, rows: Size, step: Side, extreme: Extreme) {
  claim every i in 0..rows * pitch {
    sample(samples, i) == merged(old samples, i, pitch, step, extreme)
  }

  var at: Size = 0
  while at < rows * pitch {
    invariant every i in 0..at {
      sample(samples, i) == merged(old samples, i, pitch, step, extreme)
    }

    invariant every i in at..samples.size { samples[i] == (old samples)[i] }

    var upper = pairs(samples, at, step, extreme)
    absorb(edit upper, pairs(samples, at + step * pitch, step, extreme), extreme)
    store(upper, edit samples, at)
    at += segment_columns
  }
}

// Which of `merge_narrow`'s passes writes a row.
spec fn pass_of(row: Int, step: Side) -> Int {
  opaque

  claim if row >= 0 { 0 <= result < step and result <= row }
  claim if 0 <= row < step { result == row }

  row % step
}

proof fn passes_take_turns(y: Int, step: Side) {
  require y >= 0
  claim pass_of(y + step, step) == pass_of(y, step)
  claim every row in y + 1..y + step { pass_of(row, step) != pass_of(y, step) }
}

spec fn is_kept(samples: [u16], before: [u16], y: Int) -> Bool {
  every i in y * segment_columns..(y + 1) * segment_columns {
    sample(samples, i) == sample(before, i)
  }
}

// This goes down `step` rows at a time, so each row's pairs serve twice and stay in registers.
inline fn merge_narrow(edit samples: [u16], rows: Size, step: Side, extreme: Extreme) {
  claim every y in 0..rows {
    is_merged(samples, old samples, y, segment_columns, step, extreme)
  }

  for first_row in 0..min(step, rows) {
    invariant every row in 0..rows + step {
      if row < rows and pass_of(row, step) < first_row {
        is_merged(samples, old samples, row, segment_columns, step, extreme)
      } else {
        is_kept(samples, old samples, row)
      }
    }

    var upper = pairs(samples, first_row * segment_columns, step, extreme), y = first_row
    while y < rows {
      invariant y >= 0 and pass_of(y, step) == first_row
      invariant every x in 0..segment_columns - step {
        lane(upper, x) == paired(old samples, y * segment_columns + x, step, extreme)
      }

      invariant every row in 0..rows + step {
        if row < rows and (pass_of(row, step), row) < (first_row, y) {
          is_merged(samples, old samples, row, segment_columns, step, extreme)
        } else {
          is_kept(samples, old samples, row)
        }
      }

      // The row below hasn't been written yet, by this pass or by an earlier one.
      proof passes_take_turns(y, step)
      prove is_kept(samples, old samples, y + step)  // So it can still be read.
      lower = pairs(samples, (y + step) * segment_columns, step, extreme)
      absorb(edit upper, lower, extreme)
      store(upper, edit samples, y * segment_columns)
      upper = copy lower
      y += step
    }
  }
}

inline fn pairs(samples: [u16], at: Size, step: Side, extreme: Extreme) -> Segment {
  claim every i in 0..segment_columns { lane(result, i) == paired(samples, at + i, step, extreme) }

  (near, far) = (samples[at..][..segment_columns], samples[at + step..][..segment_columns])
  segment_of(i => extreme.pick(near[i], far[i]))
}
