// A set of cells, as one bit for each.
import ./grid { Cell, Direction, Extent }
import ./mask

pub const cells_per_word = 64

pub fn words_per_row(extent: Extent) -> Size { extent.columns.ceil_div(cells_per_word) }

// Each row begins a new word, and bit 0 is a word's westmost cell. Bits past a row's end are clear.
pub data Bitmap { extent: Extent, words: List<u64> }

pub fn Bitmap.empty(extent: Extent) -> Bitmap {
  Bitmap { extent, words: List.filled(words_per_row(extent) * extent.rows, u64(0)) }
}

// Some of the cells of one word.
pub data Bits { index: Size, bits: u64 }

pub fn locate(extent: Extent, cell: Cell) -> Bits {
  require extent.has(cell)

  Bits {
    index: cell.y * words_per_row(extent) + cell.x / cells_per_word,
    bits: u64(1) << (cell.x % cells_per_word),
  }
}

pub fn cell_at(extent: Extent, index: Size, bit: Int) -> Cell {
  stride = words_per_row(extent)
  Cell { x: index % stride * cells_per_word + bit, y: index / stride }
}

pub fn Bitmap.has(self, cell: Cell) -> Bool {
  place = locate(@extent, cell)
  (@words[place.index] & place.bits) != 0
}

pub fn Bitmap.count(self) -> Int { count_bits(@words) }

simd fn count_bits(words: [u64]) -> Int {
  var total = 0
  for word in words { total += word.count_ones() }
  total
}

pub fn Bitmap.each_cell(self, visit: fn(Cell)) {
  for index, word in @words {
    if word == 0 { continue }

    origin = cell_at(@extent, index, 0)
    var left = word
    while left != 0 {
      visit(Cell { x: origin.x + left.trailing_zeros(), y: origin.y })
      left &= left - 1
    }
  }
}

pub fn Bitmap.filter(self, should_keep: fn(Cell) -> Bool) -> Bitmap {
  var kept = Bitmap.empty(@extent)
  @each_cell(cell => {
    if not should_keep(cell) { return }
    place = locate(@extent, cell)
    kept.words[place.index] |= place.bits
  })

  kept
}

pub fn Bitmap.union(take self, other: Bitmap) -> Bitmap { @merged(other, (a, b) => a | b) }

pub fn Bitmap.intersection(take self, other: Bitmap) -> Bitmap { @merged(other, (a, b) => a & b) }

pub fn Bitmap.difference(take self, other: Bitmap) -> Bitmap { @merged(other, (a, b) => a & ~b) }

inline fn Bitmap.merged(take self, other: Bitmap, merge: fn(u64, u64) -> u64) -> Bitmap {
  require other.words.size == @words.size

  for i in 0..@words.size { @words[i] = merge(@words[i], other.words[i]) }
  self
}

// Moves every cell by one. Those that would leave the level are dropped.
pub fn Bitmap.shifted(self, direction: Direction) -> Bitmap {
  stride = words_per_row(@extent)
  size = @words.size
  var moved = Bitmap.empty(@extent)
  match direction {
    :north => moved.words[..size - stride].copy_from(@words[stride..])
    :south => moved.words[stride..].copy_from(@words[..size - stride])
    :east => for at in 0..size by stride {
      shift_east(@words[at..at + stride], edit moved.words[at..at + stride], @extent.columns)
    }
    :west => for at in 0..size by stride {
      shift_west(@words[at..at + stride], edit moved.words[at..at + stride])
    }
  }

  moved
}

fn shift_east(row: [u64], edit out: [u64], columns: Size) {
  require out.size == row.size

  out[0] = row[0] <<% 1
  for i in 1..row.size { out[i] = (row[i] <<% 1) | (row[i - 1] >> 63) }
  out[row.size - 1] &= u64.max_value() >> (row.size * cells_per_word - columns)
}

fn shift_west(row: [u64], edit out: [u64]) {
  require out.size == row.size

  for i in 1..row.size { out[i - 1] = (row[i - 1] >> 1) | (row[i] <<% 63) }
  out[row.size - 1] = row[row.size - 1] >> 1
}

pub fn Bitmap.of(cells: mask.Mask) -> Bitmap {
  var dense = Bitmap.empty(cells.extent)
  stride = words_per_row(cells.extent)
  for band, runs in cells.bands {
    for run in runs {
      for y in band * mask.tile_side + run.top..band * mask.tile_side + run.bottom {
        dense.words[y * stride + run.stack] = run.bits
      }
    }
  }

  dense
}
