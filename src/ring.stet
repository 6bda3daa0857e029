// The last few rows that were read from a layer, as its file stores them.
import cpu/simd512
import ./extreme { Extreme }
import ./grid { Cell, Extent, Grid, Side }
import ./layer { Layer, Reader }
import ./rectangle { Rectangle }
import ./segment { Segment, absorb, lane, reduced, stands_for, segment_columns, segment_of }

// It has the rows from `first_row` up to `next_row`. The row `lap` is in the first slot, and those
// before it are in the last ones.
pub type Ring {
  pub readonly layer: read Layer,
  stride: Size,
  slots: Side,
  first_row: Size = 0,
  next_row: Size = 0,
  lap: Size = 0,
  bytes: List<u8>,
}
  claim @first_row <= @next_row <= @first_row + @slots, @lap <= @next_row <= @lap + @slots
  claim @stride >= @layer.layout.extent.columns * @layer.layout.sample_size()

// Whether the rows that it has are those of these heights.
pub spec fn Ring.agrees(self, heights: Grid) -> Bool {
  opaque

  heights.extent == @layer.layout.extent
    and every y in @first_row..@next_row { @has_row(heights, y) }
}

spec fn Ring.has_row(self, heights: Grid, y: Int) -> Bool {
  at = @slot_of(y) * @stride
  0 <= at <= @bytes.size
    and @layer.layout.has_row(@bytes[at..], heights, 0, y, @layer.layout.extent.columns)
}

spec fn Ring.slot_of(self, y: Int) -> Int {
  if y < @lap { y - @lap + @slots } else { y - @lap }
}

pub fn Ring.new(layer: read Layer, rows: Side) -> Ring {
  claim identical(result.layer, layer)
  claim every heights: Grid {
    if heights.extent == layer.layout.extent { result.agrees(heights) }
  }

  // With an odd number of cache lines in a row, the rows of a block don't all share a cache set.
  stride = (layer.row_size().ceil_div(64) | 1) * 64
  slots = min(rows, layer.layout.extent.rows)
  Ring { layer, stride, slots, bytes: List.filled(stride * slots, u8(0)) }
}

// Reads and checks those of the rows that are in the level. It only moves south.
pub fn Ring.cover(edit self, north: Int, rows: Side) {
  claim every heights: Grid {
    if succeeds and @layer.holds(heights) and (old self).agrees(heights) { @agrees(heights) }
  }

  (source, size) = (@layer, @layer.layout.extent)
  (first, end) = (max(north, @next_row), min(north + rows, size.rows))
  if first >= end { return }

  if first > @next_row { (@first_row, @next_row, @lap) = (first, first, first) }
  if source.has_short_rows() {
    unread = Rectangle.at(Cell { x: 0, y: first }, Extent { ..size, rows: end - first })
    var reader = Reader(source, unread)
    for y in 0..end - first {
      invariant @next_row == first + y
      invariant every heights: Grid {
        if source.holds(heights) and (old self).agrees(heights) {
          @agrees(heights) and reader.agrees(heights)
        }
      }

      reader.seek(y)
      source.check(reader.row(y))
      @copy_next(reader.row(y))
    }
  } else {
    for _ in first..end { @read_next() }
  }
}

fn Ring.copy_next(edit self, row: [u8]) {
  require row.size == @layer.row_size()
  claim @next_row == old @next_row + 1
  claim every heights: Grid {
    if (old self).agrees(heights)
        and @layer.layout.has_row(row, heights, 0, old @next_row, heights.extent.columns) {
      @agrees(heights)
    }
  }

  at = @make_room()
  @bytes[at..][..row.size].copy_from(row)
  @next_row += 1
}

fn Ring.read_next(edit self) {
  claim every heights: Grid {
    if succeeds and @layer.holds(heights) and (old self).agrees(heights) { @agrees(heights) }
  }

  (source, at) = (@layer, @make_room())
  source.read_row(@next_row, edit @bytes[at..][..source.row_size()])
  @next_row += 1
}

// Frees a slot for the next row, and returns where it begins.
fn Ring.make_room(edit self) -> Size {
  claim @next_row == old @next_row, @has_room(), result == @slot_of(@next_row) * @stride
  claim every heights: Grid {
    if (old self).agrees(heights) { @agrees(heights) }
  }

  @first_row = max(@first_row, @next_row + 1 - @slots)
  if @next_row == @lap + @slots { @lap = @next_row }
  @start_of(@next_row)
}

spec fn Ring.has_room(self) -> Bool { @next_row < min(@first_row, @lap) + @slots }

inline fn Ring.start_of(self, y: Int) -> Size {
  claim result == @slot_of(y) * @stride

  (y - @lap + if y < @lap { @slots } else { 0 }) * @stride
}

// Returns part of a row that the ring has, and begins to fetch as much again to its east.
inline fn Ring.row(self, west: Size, y: Size, columns: Size) -> [u8] {
  require @first_row <= y < @next_row, west + columns <= @layer.layout.extent.columns
  claim every heights: Grid {
    if @agrees(heights) { @layer.layout.has_row(result, heights, west, y, columns) }
  }

  sample_size = @layer.layout.sample_size()
  (at, length) = (@start_of(y) + west * sample_size, columns * sample_size)
  for ahead in 0..length by 64 { @bytes.prefetch(at + length + ahead) }
  @bytes[at..][..length]
}

// The ring has to have the cell's row.
pub inline fn Ring.at(self, cell: Cell) -> u16 {
  bytes = @row(cell.x, cell.y, 1)
  if @layer.layout.sample_size() == 2 { bytes.load_be16(0) } else { bytes[0] }
}

pub inline fn Ring.segment(self, west: Size, y: Size) -> Segment {
  claim every heights: Grid {
    if @agrees(heights) {
      every x in west..west + segment_columns {
        heights.has(x, y) and heights.at(x, y) == lane(result, x - west)
      }
    }
  }

  bytes = @row(west, y, segment_columns)
  if @layer.layout.sample_size() == 2 {
    piece = bytes[..2 * segment_columns]
    segment_of(i => piece.load_be16(2 * i))
  } else {
    piece = bytes[..segment_columns]
    segment_of(i => u16(piece[i]))
  }
}

// Converts part of a row, which needn't be in the level.
pub inline fn Ring.unpack(self, west: Int, y: Int, outside: u16, edit row: [u16]) {
  claim every heights: Grid {
    if @agrees(heights) {
      every x, height in row { height == heights.at_or(west + x, y, outside) }
    }
  }

  row.fill(outside)
  layout = @layer.layout
  (first, end) = (max(west, 0), min(west + row.size, layout.extent.columns))
  if 0 <= y < layout.extent.rows and first < end {
    layout.unpack(@row(first, y, end - first), edit row[first - west..end - west])
  }
}

// Everything outside the level counts as 0. The rectangle has whole segments in each row.
pub simd fn Ring.lowest(self, part: Rectangle) -> u16 {
  claim every heights: Grid {
    if @agrees(heights) { Extreme.lowest.is_limit_of(heights, part, result) }
  }

  simd512.enable()
  if not part.is_in(@layer.layout.extent) { return 0 }

  @extreme_of(part, :lowest)
}

// Returns the highest of a rectangle's samples that are in the level.
pub simd fn Ring.highest(self, part: Rectangle) -> u16 {
  simd512.enable()
  if part.is_in(@layer.layout.extent) { return @extreme_of(part, :highest) }

  (top, bottom) = part.rows_among(0, @layer.layout.extent.rows)
  var row = List.filled(part.columns(), u16(0)), most: u16 = 0
  for y in top..bottom {
    @unpack(part.northwest.x, y, outside: 0, edit row)
    for sample in row { most = max(most, sample) }
  }

  most
}

inline fn Ring.extreme_of(self, part: Rectangle, extreme: Extreme) -> u16 {
  claim every heights: Grid {
    if @agrees(heights) { extreme.is_limit_of(heights, part, result) }
  }

  (corner, size) = (part.northwest, part.extent())
  var picked = @segment(corner.x, corner.y)
  for y in 0..size.rows {
    invariant every heights: Grid {
      if @agrees(heights) {
        stands_for(picked, extreme, heights, corner.x, corner.y, size.columns, y)
      }
    }

    var x = 0
    while x < size.columns {
      invariant every heights: Grid {
        if @agrees(heights) {
          stands_for(picked, extreme, heights, corner.x, corner.y, size.columns, y)
            and stands_for(picked, extreme, heights, corner.x, corner.y + y, x, 1)
        }
      }

      absorb(edit picked, @segment(corner.x + x, corner.y + y), extreme)
      x += segment_columns
    }
  }

  reduced(picked, extreme)
}
