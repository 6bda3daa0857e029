// A set of cells, which takes little room if it's mostly empty or mostly upright edges.
//
// A level is cut into tiles of 64 x 64 cells. A row of tiles is a band, and a column of them is a
// stack. Each row of a tile is one word, whose bit 0 is the westmost cell.
import masks { Lane64, bitmask_x64 }
import ./grid { Cell, Extent }
import ./rectangle { Rectangle }

pub const tile_side = 64

pub type Words = [u64; tile_side]

pub fn stack_count(extent: Extent) -> Size { extent.columns.ceil_div(tile_side) }

pub fn band_count(extent: Extent) -> Size { extent.rows.ceil_div(tile_side) }

// Returns the columns of a tile that are in the level, and how many of its rows are.
pub inline fn cells_in_level(extent: Extent, stack: Int, band: Int) -> (u64, Int) {
  columns = min(extent.columns - stack * tile_side, tile_side)
  (u64.max_value() >> (tile_side - columns), min(extent.rows - band * tile_side, tile_side))
}

// The same word, in a tile's rows from `top` up to but not including `bottom`.
pub data Run { bits: u64, stack: u32, top: u8, bottom: u8 }

pub inline fn Run.new(bits: u64, stack: Int, top: Int, bottom: Int) -> Run {
  Run { bits, stack: u32(stack), top: u8(top), bottom: u8(bottom) }
}

pub inline fn Run.cells(self) -> Int { @bits.count_ones() * (Int(@bottom) - @top) }

// A band's runs are in order of stack and then of row. None is empty, and none overlaps another.
pub data Mask { extent: Extent, bands: List<List<Run>> }

pub fn Mask.empty(extent: Extent) -> Mask {
  Mask { extent, bands: List.filled(band_count(extent), []) }
}

// Whether a band's runs have the cell at a column and a row of one of its tiles.
pub spec fn covers(runs: [Run], stack: Int, x: Int, y: Int) -> Bool {
  opaque

  any run in runs {
    run.stack == stack and run.top <= y < run.bottom and has_bit(run.bits, x)
  }
}

pub spec fn Mask.covers(self, x: Int, y: Int) -> Bool {
  @bands.get(y / tile_side) is some(runs)
    and covers(runs, x / tile_side, x % tile_side, y % tile_side)
}

// Adds a run after all the others in a band.
pub inline fn add_run(edit runs: List<Run>, run: Run) {
  claim if have_rows(old runs) and run.top < run.bottom {
    have_rows(runs) and is_union(runs, old runs, run)
  }

  if run.bits == 0 { return }

  if edit runs.last() is some(last)
      and (last.bits == run.bits) & (last.stack == run.stack) & (last.bottom == run.top) {
    last.bottom = run.bottom
  } else {
    runs.push(run)
  }
}

spec fn have_rows(runs: [Run]) -> Bool {
  every run in runs { run.top < run.bottom }
}

// Whether runs have the cells that they had before, those of one more run, and no others.
spec fn is_union(runs: [Run], before: [Run], added: Run) -> Bool {
  every stack: Int {
    every y in 0..tile_side {
      every x in 0..tile_side {
        covers(runs, stack, x, y)
          == (covers(before, stack, x, y)
            or (added.stack == stack and added.top <= y < added.bottom and has_bit(added.bits, x)))
      }
    }
  }
}

// Adds a tile after all the others in a band.
pub inline fn add_tile(edit runs: List<Run>, stack: Int, words: Words) {
  claim has_gained(runs, old runs, stack, words, tile_side)

  if is_blank(words) { return }

  spec var done = 0
  each_span(changes_in(words), (top, bottom) => {
    invariant has_gained(runs, old runs, stack, words, done)

    prove every y in top..bottom { words[y] == words[top] }
    if words[top] != 0 { runs.push(Run(words[top], stack, top, bottom)) }
    spec done = bottom
  })
}

// Adds a tile that has every cell, after all the others in a band.
pub inline fn add_full_tile(edit runs: List<Run>, stack: Int) {
  claim has_gained(runs, old runs, stack, [u64.max_value(); tile_side], tile_side)

  runs.push(Run(u64.max_value(), stack, 0, tile_side))
}

// Whether runs have the cells that they had before, those in a tile's first rows, and no others.
pub spec fn has_gained(runs: [Run], before: [Run], stack: Int, words: Words, rows: Int) -> Bool {
  every other: Int {
    every y in 0..tile_side {
      every x in 0..tile_side {
        covers(runs, other, x, y)
          == (covers(before, other, x, y) or (other == stack and y < rows and has_bit(words[y], x)))
      }
    }
  }
}

inline fn is_blank(words: Words) -> Bool {
  claim if result {
    every word in words { word == 0 }
  }

  var all: u64 = 0
  for word in words { all |= word }
  all == 0
}

// Returns a bit for each row that differs from the one above.
inline fn changes_in(words: Words) -> u64 {
  claim every y in 1..tile_side { has_bit(result, y) or words[y] == words[y - 1] }

  var changes: u64 = 0
  for y in 1..tile_side { changes |= u64(words[y] != words[y - 1]) << y }

  changes
}

// Adds cells to some of a tile's rows. It goes over all of them, which takes no branches.
pub inline fn mark_rows(edit words: Words, top: Int, bottom: Int, bits: u64) {
  for y in 0..tile_side {
    words[y] |= if (top <= y) & (y < bottom) { bits } else { 0 }
  }
}

// Visits the position of each bit that's set, from the lowest.
pub inline fn each_bit(word: u64, visit: fn(Lane64)) {
  var left = word
  while left != 0 {
    visit(masks.first_set_bit(left))
    left = masks.clear_first_set_bit(left)
  }
}

// Returns those of a word's bits whose positions pass a test. It only tries the ones that are set.
pub inline fn bits_where(word: u64, test: fn(Lane64) -> Bool) -> u64 {
  var passed: u64 = 0
  each_bit(word, x => { passed |= u64(test(x)) << x })
  passed
}

// Cuts a tile's rows above each one that has a bit in `cuts`, and visits the pieces in order.
pub inline fn each_span(cuts: u64, visit: fn(Int, Int)) {
  var top = 0, left = cuts & ~1
  while top < tile_side {
    invariant every y in 0..tile_side { has_bit(left, y) == (y > top and has_bit(cuts, y)) }

    bottom = masks.first_set_bit(left)
    visit(top, bottom)
    (top, left) = (bottom, masks.clear_first_set_bit(left))
  }
}

pub fn Mask.has(self, cell: Cell) -> Bool {
  require @extent.has(cell)

  ((@word(cell) >> (cell.x % tile_side)) & 1) == 1
}

// Returns the row of a tile that has a cell.
pub fn Mask.word(self, cell: Cell) -> u64 {
  (stack, row) = (cell.x / tile_side, cell.y % tile_side)
  runs = @bands[cell.y / tile_side][..]
  at = runs.partition_point(run => (Int(run.stack), Int(run.bottom)) <= (stack, row))
  if runs.get(at) is some(run) and run.stack == stack and run.top <= row { run.bits } else { 0 }
}

pub simd fn Mask.count(self) -> Int {
  var total = 0
  for runs in @bands {
    for run in runs { total += run.cells() }
  }

  total
}

// Leaves out the cells that aren't in a rectangle. The others stay where they are.
pub fn Mask.cut_to(take self, within: Rectangle) -> Mask {
  claim result.extent == (old self).extent
  claim every y in 0..result.extent.rows {
    every x in 0..result.extent.columns {
      result.covers(x, y) == ((old self).covers(x, y) and within.has(Cell { x, y }))
    }
  }

  if within == Rectangle.whole(@extent) { return self }

  Mask {
    extent: @extent,
    bands: List.filled_by(@bands.size, band => runs_within(@bands[band], band, within)),
  }
}

fn runs_within(runs: [Run], band: Size, within: Rectangle) -> List<Run> {
  claim are_cut(result, runs, band, within)

  var kept = List<Run>()
  north = band * tile_side
  for i, run in runs {
    invariant have_rows(kept) and are_cut(kept, runs[..i], band, within)

    (top, bottom) = within.rows_among(north + run.top, north + run.bottom)
    if top >= bottom { continue }

    bits = run.bits & within.columns_from(Int(run.stack) * tile_side)
    add_run(edit kept, Run(bits, run.stack, top - north, bottom - north))
  }

  kept
}

// Whether `kept` has just those cells of a band's runs that are in the rectangle.
spec fn are_cut(kept: [Run], runs: [Run], band: Int, within: Rectangle) -> Bool {
  every stack: Int {
    every y in 0..tile_side {
      every x in 0..tile_side {
        covers(kept, stack, x, y)
          == (covers(runs, stack, x, y)
            and within.northwest.x <= stack * tile_side + x <= within.southeast.x
            and within.northwest.y <= band * tile_side + y <= within.southeast.y)
      }
    }
  }
}

// Returns a mask of the rectangle's size, whose cell 0,0 is the rectangle's northwest one.
pub simd fn Mask.cropped(take self, within: Rectangle) -> Mask {
  if within == Rectangle.whole(@extent) { return self }

  (old_bands, extent) = (@cut_to(within).bands, within.extent())
  var part = Mask.empty(extent), drafts = List<Words?>.filled(stack_count(extent), none)
  for band, edit runs in part.bands {
    // A new band has rows of one or two old ones, and an old word is split between two new tiles.
    north = within.northwest.y + band * tile_side
    for old_band in north / tile_side..min(north.ceil_div(tile_side) + 1, old_bands.size) {
      down = old_band * tile_side - north
      for run in old_bands[old_band] {
        (top, bottom) = (max(down + run.top, 0), min(down + run.bottom, tile_side))
        if top >= bottom { continue }

        west = Int(run.stack) * tile_side - within.northwest.x
        (stack, shift) = (west.floor_div(tile_side), west.floor_mod(tile_side))
        mark_draft(edit drafts, stack, top, bottom, run.bits <<% shift)
        mark_draft(edit drafts, stack + 1, top, bottom, run.bits >> 1 >> (tile_side - 1 - shift))
      }
    }

    for stack, edit draft in drafts {
      if draft is some(words) {
        add_tile(edit runs, stack, words)
        draft = none
      }
    }
  }

  part
}

// There needn't be such a stack if there are no bits.
inline fn mark_draft(edit drafts: [Words?], stack: Int, top: Int, bottom: Int, bits: u64) {
  if bits == 0 { return }

  if drafts[stack] is none { drafts[stack] = [0; tile_side] }
  if edit drafts[stack] is some(words) { mark_rows(edit words, top, bottom, bits) }
}

pub fn Mask.complement(self) -> Mask {
  var others = Mask.empty(@extent)
  for band, runs in @bands {
    edit out = others.bands[band]
    var next = 0
    for stack in 0..stack_count(@extent) {
      (columns, rows) = cells_in_level(@extent, stack, band)
      var y = 0
      while runs.get(next) is some(run) and run.stack == stack {
        if y < run.top { add_run(edit out, Run(columns, stack, y, run.top)) }
        add_run(edit out, Run { ..run, bits: columns & ~run.bits })
        (y, next) = (run.bottom, next + 1)
      }

      if y < rows { add_run(edit out, Run(columns, stack, y, rows)) }
    }
  }

  others
}
