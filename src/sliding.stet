// The minimum or maximum over every square window of a grid, a row of windows at a time.
//
// Down the columns, this is van Herk's method, which takes three passes over a row whatever the
// width. Rows come in blocks of `width`, so each window is the tail of one block and the head of
// the next. Along a row that method is serial, so there we double the window until it's wide
// enough. Either way, a pass is one vector loop over rows that are still in the cache.
import ./grid { Grid, Side }

pub type Extreme = lowest | highest

pub type Slider {
  grid: read Grid,
  extreme: Extreme,
  width: Side,
  block_top: Size,
  offset: Size,        // The next windows begin on row block_top + offset.
  tails: List<u16>,    // Row i covers the block from its row i to its end.
  head: List<u16>,     // This covers the block's last row, and those read since.
  windows: List<u16>,  // Doubling goes back and forth between these two.
  wider: List<u16>,
}

// Begins with the windows whose northmost row is `top`.
pub fn Slider.new(grid: read Grid, extreme: Extreme, width: Side, top: Size) -> Slider {
  require width <= grid.extent.columns, width <= grid.extent.rows

  columns = grid.extent.columns
  Slider {
    grid,
    extreme,
    width,
    block_top: top,
    offset: 0,
    tails: List.filled(width * columns, u16(0)),
    head: List.filled(columns, u16(0)),
    windows: List.filled(columns, u16(0)),
    wider: List.filled(columns, u16(0)),
  }
}

// Sets out[x] to the extreme of the window whose westmost column is x, and moves one row south.
pub fn Slider.next_row(edit self, edit out: [u16]) {
  require out.size == @grid.extent.columns - @width + 1

  @slide_south()
  @slide_east(edit out)
}

// Leaves `windows` with those that are one column wide and `width` rows long.
fn Slider.slide_south(edit self) {
  if @offset == 0 {
    @begin_block()
  } else {
    absorb(@extreme, edit @head, @grid.row(@block_top + @offset + @width - 1))
  }

  columns = @grid.extent.columns
  combine(@extreme, @tails[@offset * columns..], @head, edit @windows)

  @offset += 1
  if @offset == @width {
    @block_top += @width
    @offset = 0
  }
}

fn Slider.begin_block(edit self) {
  columns = @grid.extent.columns
  last_row = @grid.row(@block_top + @width - 1)
  @head.copy_from(last_row)
  @tails[(@width - 1) * columns..].copy_from(last_row)
  for i in reverse 0..@width - 1 {
    end = (i + 1) * columns
    combine(@extreme, @grid.row(@block_top + i), @tails[end..], edit @tails[end - columns..end])
  }
}

fn Slider.slide_east(edit self, edit out: [u16]) {
  var span = 1
  while 2 * span < @width {
    count = @windows.size - 2 * span + 1
    combine(@extreme, @windows, @windows[span..], edit @wider[..count])
    swap(edit @windows, edit @wider)
    span *= 2
  }

  // Two windows of at least half the width cover the whole, and it does no harm if they overlap.
  combine(@extreme, @windows, @windows[@width - span..], edit out)
}

simd fn combine(extreme: Extreme, first: [u16], second: [u16], edit out: [u16]) {
  require out.size <= first.size, out.size <= second.size

  match extreme {
    :lowest => for x in 0..out.size { out[x] = min(first[x], second[x]) }
    :highest => for x in 0..out.size { out[x] = max(first[x], second[x]) }
  }
}

simd fn absorb(extreme: Extreme, edit into: [u16], row: [u16]) {
  require into.size == row.size

  match extreme {
    :lowest => for x in 0..into.size { into[x] = min(into[x], row[x]) }
    :highest => for x in 0..into.size { into[x] = max(into[x], row[x]) }
  }
}
