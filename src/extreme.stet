// The highest floor or the lowest ceiling in a rectangle. The fast ways to find those are all
// proved to give what's defined here.
import ./grid { Cell, Extent, Grid, Side }
import ./rectangle { Rectangle }

// Everything outside a level is solid, so its floor is as high as can be, and its ceiling as low.
pub table Extreme | outside: u16 {
  lowest          | 0
  highest         | 65_535
}

pub inline fn Extreme.pick(self, one: u16, other: u16) -> u16 {
  match self {
    :lowest => min(one, other)
    :highest => max(one, other)
  }
}

pub spec fn Extreme.at(self, heights: Grid, x: Int, y: Int) -> u16 {
  opaque

  heights.at_or(x, y, @outside)
}

pub spec fn Extreme.in_row(self, heights: Grid, west: Int, y: Int, columns: Int) -> u16 {
  if columns <= 1 { return @at(heights, west, y) }
  @pick(@in_row(heights, west, y, columns - 1), @at(heights, west + columns - 1, y))
}

pub spec fn Extreme.over(
  self,
  heights: Grid,
  west: Int,
  north: Int,
  columns: Int,
  rows: Int,
) -> u16 {
  if rows <= 1 { return @in_row(heights, west, north, columns) }
  @pick(
    @over(heights, west, north, columns, rows - 1),
    @in_row(heights, west, north + rows - 1, columns),
  )
}

// Two pieces of a side that's `whole` cells long, which cover it and may overlap. One is its
// `first` cells, and the other is all from `step` on.
pub spec data Split { whole: Int, first: Int, step: Int }

pub spec fn Split.covers(self) -> Bool { 1 <= @step <= @first <= @whole and @step < @whole }

spec fn Split.shortened(self) -> Split {
  Split { whole: @whole - 1, first: min(@first, @whole - 1), step: @step }
}

proof fn row_splits(extreme: Extreme, heights: Grid, x: Int, y: Int, cut: Split) {
  require cut.covers()
  decreases cut.whole
  claim extreme.in_row(heights, x, y, cut.whole) == extreme.pick(
    extreme.in_row(heights, x, y, cut.first),
    extreme.in_row(heights, x + cut.step, y, cut.whole - cut.step),
  )

  if cut.shortened().covers() { row_splits(extreme, heights, x, y, cut.shortened()) }
}

pub proof fn columns_split(extreme: Extreme, heights: Grid, x: Int, y: Int, cut: Split, rows: Int) {
  require cut.covers(), rows >= 1
  claim extreme.over(heights, x, y, cut.whole, rows) == extreme.pick(
    extreme.over(heights, x, y, cut.first, rows),
    extreme.over(heights, x + cut.step, y, cut.whole - cut.step, rows),
  )

  row_splits(extreme, heights, x, y + rows - 1, cut)
  if rows > 1 { columns_split(extreme, heights, x, y, cut, rows - 1) }
}

proof fn rows_split(extreme: Extreme, heights: Grid, x: Int, y: Int, columns: Int, cut: Split) {
  require cut.covers()
  decreases cut.whole
  claim extreme.over(heights, x, y, columns, cut.whole) == extreme.pick(
    extreme.over(heights, x, y, columns, cut.first),
    extreme.over(heights, x, y + cut.step, columns, cut.whole - cut.step),
  )

  if cut.shortened().covers() { rows_split(extreme, heights, x, y, columns, cut.shortened()) }
}

// Four squares that are `step` apart cover one that's `step` wider, if they leave no gap.
pub proof fn squares_cover(extreme: Extreme, heights: Grid, x: Int, y: Int, width: Int, step: Int) {
  require 1 <= step <= width
  claim extreme.over(heights, x, y, width + step, width + step) == extreme.pick(
    extreme.pick(
      extreme.over(heights, x, y, width, width),
      extreme.over(heights, x + step, y, width, width),
    ),
    extreme.pick(
      extreme.over(heights, x, y + step, width, width),
      extreme.over(heights, x + step, y + step, width, width),
    ),
  )

  cut = Split { whole: width + step, first: width, step }
  rows_split(extreme, heights, x, y, width + step, cut)
  columns_split(extreme, heights, x, y, cut, width)
  columns_split(extreme, heights, x, y + step, cut, width)
}

// Whether a height goes no further than a limit.
pub spec fn Extreme.is_within(self, height: u16, limit: u16) -> Bool {
  @pick(height, limit) == limit
}

// The same, for every cell of a rectangle.
pub spec fn Extreme.are_within(
  self,
  heights: Grid,
  west: Int,
  north: Int,
  columns: Int,
  rows: Int,
  limit: u16,
) -> Bool {
  every y in north..north + rows {
    every x in west..west + columns { @is_within(@at(heights, x, y), limit) }
  }
}

pub spec fn Extreme.is_limit_of(self, heights: Grid, part: Rectangle, limit: u16) -> Bool {
  (first, last) = (part.northwest, part.southeast)
  @are_within(heights, first.x, first.y, last.x - first.x + 1, last.y - first.y + 1, limit)
}

proof fn row_limits(extreme: Extreme, heights: Grid, west: Int, y: Int, columns: Int, limit: u16) {
  require columns >= 1
  claim extreme.is_within(extreme.in_row(heights, west, y, columns), limit)
    == every x in west..west + columns { extreme.is_within(extreme.at(heights, x, y), limit) }

  if columns > 1 { row_limits(extreme, heights, west, y, columns - 1, limit) }
}

// A rectangle's extreme is within a limit just when each of its cells is.
pub proof fn limits(
  extreme: Extreme,
  heights: Grid,
  west: Int,
  north: Int,
  columns: Int,
  rows: Int,
  limit: u16,
) {
  require columns >= 1, rows >= 1
  claim extreme.is_within(extreme.over(heights, west, north, columns, rows), limit)
    == extreme.are_within(heights, west, north, columns, rows, limit)

  row_limits(extreme, heights, west, north + rows - 1, columns, limit)
  if rows > 1 {
    limits(extreme, heights, west, north, columns, rows - 1, limit)
  }
}

// A square goes no further than a rectangle that it's in.
pub proof fn square_within(
  extreme: Extreme,
  heights: Grid,
  corner: Cell,
  size: Extent,
  x: Int,
  y: Int,
  width: Side,
) {
  require corner.x <= x <= corner.x + size.columns - width,
    corner.y <= y <= corner.y + size.rows - width

  spec limit = extreme.over(heights, corner.x, corner.y, size.columns, size.rows)
  claim extreme.is_within(extreme.over(heights, x, y, width, width), limit)

  limits(extreme, heights, corner.x, corner.y, size.columns, size.rows, limit)
  limits(extreme, heights, x, y, width, width, limit)
}

// A rectangle has the same extreme in a grid as in a part of it.
pub proof fn same_in_part(
  extreme: Extreme,
  whole: Grid,
  corner: Cell,
  part: Grid,
  x: Int,
  y: Int,
  columns: Int,
  rows: Int,
) {
  require whole.has_part(corner, part), columns >= 1, rows >= 1
  require part.has(x, y), part.has(x + columns - 1, y + rows - 1)
  claim extreme.over(part, x, y, columns, rows)
    == extreme.over(whole, corner.x + x, corner.y + y, columns, rows)

  prove every n in 1..columns + 1 {
    extreme.in_row(part, x, y + rows - 1, n)
      == extreme.in_row(whole, corner.x + x, corner.y + y + rows - 1, n)
  }

  if rows > 1 {
    same_in_part(extreme, whole, corner, part, x, y, columns, rows - 1)
  }
}
