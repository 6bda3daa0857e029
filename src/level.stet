// A level's geometry, and the plain way to measure the space over one footprint.
import ./extreme { Extreme, Split, columns_split, limits, same_in_part }
import ./grid { Cell, Extent, Grid, Side }
import ./movement { Gap }
import ./rectangle { Rectangle }

// A cell is solid if its ceiling isn't above its floor.
pub data Level { floor: Grid, ceiling: Grid } where ceiling.extent == floor.extent

pub fn Level.extent(self) -> Extent { @floor.extent }

// A footprint is a square that's centered on its cell. This is how far it reaches to the west and
// to the north. With an even width, it reaches one cell further to the east and the south.
pub fn overhang(width: Side) -> Size { (width - 1) / 2 }

pub inline fn footprint(center: Cell, width: Side) -> Rectangle {
  northwest = Cell { x: center.x - overhang(width), y: center.y - overhang(width) }
  Rectangle.at(northwest, Extent { columns: width, rows: width })
}

// The space for a body that's centered on a cell, as claims speak of it. The cell can be anywhere.
pub spec fn Level.gap(self, x: Int, y: Int, width: Int) -> Gap {
  @gap_from(x - (width - 1) / 2, y - (width - 1) / 2, width)
}

// The same, from the footprint's northwest corner.
pub spec fn Level.gap_from(self, west: Int, north: Int, width: Int) -> Gap {
  Gap {
    ground: Extreme.highest.over(@floor, west, north, width, width),
    roof: Extreme.lowest.over(@ceiling, west, north, width, width),
  }
}

pub spec fn Level.has_part(self, northwest: Cell, part: Level) -> Bool {
  @floor.has_part(northwest, part.floor) and @ceiling.has_part(northwest, part.ceiling)
}

// Returns the space for a body that's centered on a cell, by looking at each cell under it.
pub fn Level.gap_at(self, center: Cell, width: Side) -> Gap {
  require @extent().has(center)

  spec left = center.x - (width - 1) / 2
  spec top = center.y - (width - 1) / 2
  claim if @has_cell(left, top) and @has_cell(left + width - 1, top + width - 1) {
    @is_snug(left, top, width, result) and every y in top..top + width {
      every x in left..left + width { @leaves_free(x, y, result) }
    }
  } else {
    result == movement.solid
  }

  west = center.x - overhang(width)
  north = center.y - overhang(width)
  if west < 0 or north < 0 or west + width > @extent().columns or north + width > @extent().rows {
    return movement.solid
  }

  var gap = Gap { ground: @floor.at(west, north), roof: @ceiling.at(west, north) }
  for y in north..north + width {
    invariant @is_snug(west, north, width, gap)

    for x in west..west + width {
      invariant @is_snug(west, north, width, gap)
      invariant every row in north..y {
        every column in west..west + width { @leaves_free(column, row, gap) }
      }

      invariant every column in west..x { @leaves_free(column, y, gap) }

      gap.ground = max(gap.ground, @floor.at(x, y))
      gap.roof = min(gap.roof, @ceiling.at(x, y))
    }
  }

  gap
}

// Returns the gap of each footprint that's as wide as a rectangle's shorter side, from the west or
// the north.
pub simd fn Level.gaps_in_line(self, line: Rectangle) -> List<Gap> {
  require line.is_in(@extent())

  spec width = min(line.columns(), line.rows())
  claim result.size == max(line.columns(), line.rows()) - width + 1
  claim every i in 0..result.size {
    result[i]
      == if line.rows() > width {
        @gap_from(line.northwest.x, line.northwest.y + i, width)
      } else {
        @gap_from(line.northwest.x + i, line.northwest.y, width)
      }
  }

  grounds = picks_in_line(@floor, line, :highest)
  roofs = picks_in_line(@ceiling, line, :lowest)
  List.filled_by(grounds.size, i => Gap { ground: grounds[i], roof: roofs[i] })
}

inline fn picks_in_line(heights: Grid, line: Rectangle, extreme: Extreme) -> List<u16> {
  if line.rows() > line.columns() {
    picks_southward(heights, line, extreme)
  } else {
    picks_eastward(heights, line, extreme)
  }
}

// Both of these pick across the line first, and then along it.
inline fn picks_southward(heights: Grid, line: Rectangle, extreme: Extreme) -> List<u16> {
  require line.is_in(heights.extent), line.columns() <= line.rows()
  claim result.size == line.rows() - line.columns() + 1
  claim every i in 0..result.size {
    result[i] == extreme.over(
      heights,
      line.northwest.x,
      line.northwest.y + i,
      line.columns(),
      line.columns(),
    )
  }

  corner = line.northwest
  var across = List<u16>()
  for y in 0..line.rows() {
    invariant across.size == y
    invariant every i in 0..y {
      across[i] == extreme.in_row(heights, corner.x, corner.y + i, line.columns())
    }

    row = heights.row(corner.y + y)[corner.x..corner.x + line.columns()]
    var picked = row[0]
    for x, height in row {
      invariant picked == extreme.in_row(heights, corner.x, corner.y + y, x)

      picked = extreme.pick(picked, height)
    }

    across.push(picked)
  }

  var along = copy across[..line.rows() - line.columns() + 1]
  for rows in 1..line.columns() {
    invariant every i in 0..along.size {
      along[i] == extreme.over(heights, corner.x, corner.y + i, line.columns(), rows)
    }

    absorb(edit along, across[rows..], extreme)
  }

  along
}

inline fn picks_eastward(heights: Grid, line: Rectangle, extreme: Extreme) -> List<u16> {
  require line.is_in(heights.extent), line.rows() <= line.columns()
  claim result.size == line.columns() - line.rows() + 1
  claim every i in 0..result.size {
    result[i]
      == extreme.over(heights, line.northwest.x + i, line.northwest.y, line.rows(), line.rows())
  }

  corner = line.northwest
  var across = copy heights.row(corner.y)[corner.x..corner.x + line.columns()]
  for y in 1..line.rows() {
    invariant every i in 0..across.size {
      across[i] == extreme.over(heights, corner.x + i, corner.y, 1, y)
    }

    absorb(edit across, heights.row(corner.y + y)[corner.x..], extreme)
  }

  var along = copy across[..line.columns() - line.rows() + 1]
  for columns in 1..line.rows() {
    invariant every i in 0..along.size {
      along[i] == extreme.over(heights, corner.x + i, corner.y, columns, line.rows())
    }

    absorb(edit along, across[columns..], extreme)
    prove every i in 0..along.size {
      along[i] == extreme.over(heights, corner.x + i, corner.y, columns + 1, line.rows())
    } by {
      cut = Split { whole: columns + 1, first: columns, step: columns }
      columns_split(extreme, heights, corner.x + i, corner.y, cut, line.rows())
    }
  }

  along
}

inline fn absorb(edit into: [u16], more: [u16], extreme: Extreme) {
  require into.size <= more.size
  claim every i in 0..into.size { into[i] == extreme.pick((old into)[i], more[i]) }

  for i in 0..into.size { into[i] = extreme.pick(into[i], more[i]) }
}

spec fn Level.has_cell(self, x: Int, y: Int) -> Bool {
  0 <= x < @floor.extent.columns and 0 <= y < @floor.extent.rows
}

spec fn Level.leaves_free(self, x: Int, y: Int, gap: Gap) -> Bool {
  @has_cell(x, y) and @floor.at(x, y) <= gap.ground and gap.roof <= @ceiling.at(x, y)
}

// The gap touches a floor and a ceiling of the footprint, so it's no smaller than it has to be.
spec fn Level.is_snug(self, left: Int, top: Int, width: Int, gap: Gap) -> Bool {
  square_has(@floor, left, top, width, gap.ground)
    and square_has(@ceiling, left, top, width, gap.roof)
}

spec fn square_has(heights: Grid, left: Int, top: Int, width: Int, height: Int) -> Bool {
  any y in top..top + width {
    any x in left..left + width { cell_has(heights, x, y, height) }
  }
}

spec fn cell_has(heights: Grid, x: Int, y: Int, height: Int) -> Bool {
  0 <= x < heights.extent.columns and 0 <= y < heights.extent.rows and heights.at(x, y) == height
}

// The gap that the other claims speak of is the one that the plain measure gives.
pub proof fn gap_is_the_plain_one(level: Level, center: Cell, width: Side) {
  require level.extent().has(center)
  claim level.gap(center.x, center.y, width) == level.gap_at(center, width)

  (west, north) = (center.x - (width - 1) / 2, center.y - (width - 1) / 2)
  (plain, gap) = (level.gap_at(center, width), level.gap(center.x, center.y, width))
  limits(:highest, level.floor, west, north, width, width, plain.ground)
  limits(:highest, level.floor, west, north, width, width, gap.ground)
  limits(:lowest, level.ceiling, west, north, width, width, plain.roof)
  limits(:lowest, level.ceiling, west, north, width, width, gap.roof)
  prove every y in north..north + width {
    every x in west..west + width {
      Extreme.highest.at(level.floor, x, y) <= gap.ground
        and gap.roof <= Extreme.lowest.at(level.ceiling, x, y)
        and if level.has_cell(x, y) { level.leaves_free(x, y, gap) } else { gap == movement.solid }
    }
  }
}

pub proof fn gap_in_part(whole: Level, corner: Cell, part: Level, x: Int, y: Int, width: Int) {
  require whole.has_part(corner, part), width >= 1
  require part.floor.has(x, y), part.floor.has(x + width - 1, y + width - 1)
  claim part.gap_from(x, y, width) == whole.gap_from(corner.x + x, corner.y + y, width)

  same_in_part(:highest, whole.floor, corner, part.floor, x, y, width, width)
  same_in_part(:lowest, whole.ceiling, corner, part.ceiling, x, y, width, width)
}

// A body that's wider than the level overhangs its edge wherever it is.
pub proof fn fits_nowhere(level: Level, x: Int, y: Int, width: Int) {
  require width > min(level.extent().columns, level.extent().rows)
  claim level.gap(x, y, width).roof == 0

  (west, north) = (x - (width - 1) / 2, y - (width - 1) / 2)
  limits(:lowest, level.ceiling, west, north, width, width, level.gap(x, y, width).roof)
  prove Extreme.lowest.at(level.ceiling, west, north) == 0
    or Extreme.lowest.at(level.ceiling, west + width - 1, north + width - 1) == 0
}
