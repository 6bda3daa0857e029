// The highest floor or the lowest ceiling in a rectangle. The fast ways to find those are all
// proved to give what's defined here.
import ./grid { Cell, Grid }

// Everything outside a level is solid, so its floor is as high as can be, and its ceiling as low.
pub table Extreme | outside: u16 {
  lowest          | 0
  highest         | 65_535
}

pub inline fn Extreme.pick(self, one: u16, other: u16) -> u16 {
  match self {
    :lowest => min(one, other)
    :highest => max(one, other)
  }
}

pub spec fn Extreme.at(self, heights: Grid, x: Int, y: Int) -> u16 {
  opaque

  if heights.has(x, y) { heights.at(x, y) } else { @outside }
}

pub spec fn Extreme.in_row(self, heights: Grid, west: Int, y: Int, columns: Int) -> u16 {
  if columns <= 1 { return @at(heights, west, y) }
  @pick(@in_row(heights, west, y, columns - 1), @at(heights, west + columns - 1, y))
}

pub spec fn Extreme.over(
  self,
  heights: Grid,
  west: Int,
  north: Int,
  columns: Int,
  rows: Int,
) -> u16 {
  if rows <= 1 { return @in_row(heights, west, north, columns) }
  @pick(
    @over(heights, west, north, columns, rows - 1),
    @in_row(heights, west, north + rows - 1, columns),
  )
}

proof fn row_splits(extreme: Extreme, heights: Grid, x: Int, y: Int, first: Int, rest: Int) {
  require first >= 1, rest >= 1
  claim extreme.in_row(heights, x, y, first + rest) == extreme.pick(
    extreme.in_row(heights, x, y, first),
    extreme.in_row(heights, x + first, y, rest),
  )

  if rest > 1 { row_splits(extreme, heights, x, y, first, rest - 1) }
}

// A rectangle can be cut after its `first` columns.
pub proof fn columns_split(
  extreme: Extreme,
  heights: Grid,
  x: Int,
  y: Int,
  first: Int,
  rest: Int,
  rows: Int,
) {
  require first >= 1, rest >= 1, rows >= 1
  claim extreme.over(heights, x, y, first + rest, rows) == extreme.pick(
    extreme.over(heights, x, y, first, rows),
    extreme.over(heights, x + first, y, rest, rows),
  )

  row_splits(extreme, heights, x, y + rows - 1, first, rest)
  if rows > 1 { columns_split(extreme, heights, x, y, first, rest, rows - 1) }
}

// Whether a height goes no further than a limit.
pub spec fn Extreme.is_within(self, height: u16, limit: u16) -> Bool {
  @pick(height, limit) == limit
}

proof fn row_limits(extreme: Extreme, heights: Grid, west: Int, y: Int, columns: Int, limit: u16) {
  require columns >= 1
  claim extreme.is_within(extreme.in_row(heights, west, y, columns), limit)
    == every x in west..west + columns { extreme.is_within(extreme.at(heights, x, y), limit) }

  if columns > 1 { row_limits(extreme, heights, west, y, columns - 1, limit) }
}

// A rectangle's extreme is within a limit just when each of its cells is.
pub proof fn limits(
  extreme: Extreme,
  heights: Grid,
  west: Int,
  north: Int,
  columns: Int,
  rows: Int,
  limit: u16,
) {
  require columns >= 1, rows >= 1
  claim extreme.is_within(extreme.over(heights, west, north, columns, rows), limit)
    == every y in north..north + rows {
      every x in west..west + columns { extreme.is_within(extreme.at(heights, x, y), limit) }
    }

  row_limits(extreme, heights, west, north + rows - 1, columns, limit)
  if rows > 1 {
    limits(extreme, heights, west, north, columns, rows - 1, limit)
  }
}

// A rectangle has the same extreme in a grid as in a part of it.
pub proof fn same_in_part(
  extreme: Extreme,
  whole: Grid,
  corner: Cell,
  part: Grid,
  x: Int,
  y: Int,
  columns: Int,
  rows: Int,
) {
  require whole.has_part(corner, part), columns >= 1, rows >= 1
  require part.has(x, y), part.has(x + columns - 1, y + rows - 1)
  claim extreme.over(part, x, y, columns, rows)
    == extreme.over(whole, corner.x + x, corner.y + y, columns, rows)

  prove every n in 1..columns + 1 {
    extreme.in_row(part, x, y + rows - 1, n)
      == extreme.in_row(whole, corner.x + x, corner.y + y + rows - 1, n)
  }

  if rows > 1 {
    same_in_part(extreme, whole, corner, part, x, y, columns, rows - 1)
  }
}
