// A level's geometry, and the plain way to measure the space over one footprint.
import ./grid { Cell, Extent, Grid, Side }
import ./movement { Gap }
import ./character { Character }

// A cell is solid if its ceiling isn't above its floor.
pub data Level { floor: Grid, ceiling: Grid } where ceiling.extent == floor.extent

pub fn Level.extent(self) -> Extent { @floor.extent }

// A footprint is a square that's centered on its cell. This is how far it reaches to the west and
// to the north. With an even width, it reaches one cell further to the east and the south.
pub fn overhang(width: Side) -> Size { (width - 1) / 2 }

// Returns the space for a body that's centered on a cell, by looking at each cell under it.
pub fn Level.gap_at(self, center: Cell, width: Side) -> Gap {
  require @extent().has(center)

  spec left = center.x - (width - 1) / 2
  spec top = center.y - (width - 1) / 2
  claim if @has_cell(left, top) and @has_cell(left + width - 1, top + width - 1) {
    @is_snug(left, top, width, result) and every y in top..top + width {
      every x in left..left + width { @leaves_free(x, y, result) }
    }
  } else {
    result == movement.solid
  }

  west = center.x - overhang(width)
  north = center.y - overhang(width)
  if west < 0 or north < 0 or west + width > @extent().columns or north + width > @extent().rows {
    return movement.solid
  }

  var gap = Gap { ground: @floor.at(west, north), roof: @ceiling.at(west, north) }
  for y in north..north + width {
    invariant @is_snug(west, north, width, gap)

    for x in west..west + width {
      invariant @is_snug(west, north, width, gap)
      invariant every row in north..y {
        every column in west..west + width { @leaves_free(column, row, gap) }
      }

      invariant every column in west..x { @leaves_free(column, y, gap) }

      gap.ground = max(gap.ground, @floor.at(x, y))
      gap.roof = min(gap.roof, @ceiling.at(x, y))
    }
  }

  gap
}

// Returns the gap of each footprint that's as wide as a rectangle's shorter side, from the west or
// the north.
pub simd fn Level.gaps_in_line(self, corner: Cell, size: Extent) -> List<Gap> {
  require @extent().has_all(corner, size)

  grounds = picks_in_line(@floor, corner, size, max)
  roofs = picks_in_line(@ceiling, corner, size, min)
  List.filled_by(grounds.size, i => Gap { ground: grounds[i], roof: roofs[i] })
}

// Picks across the line first, and then along it.
inline fn picks_in_line(
  heights: Grid,
  corner: Cell,
  size: Extent,
  pick: fn(u16, u16) -> u16,
) -> List<u16> {
  width = min(size.columns, size.rows)
  var across = List<u16>()
  for y in corner.y..corner.y + size.rows {
    row = heights.row(y)[corner.x..corner.x + size.columns]
    if size.rows > width {
      var picked = row[0]
      for height in row { picked = pick(picked, height) }
      across.push(picked)
    } else if across.is_empty() {
      across.extend(row)
    } else {
      absorb(edit across, row, pick)
    }
  }

  var along = copy across[..across.size - width + 1]
  for i in 1..width { absorb(edit along, across[i..], pick) }
  along
}

inline fn absorb(edit into: [u16], more: [u16], pick: fn(u16, u16) -> u16) {
  require into.size <= more.size

  for i in 0..into.size { into[i] = pick(into[i], more[i]) }
}

spec fn Level.has_cell(self, x: Int, y: Int) -> Bool {
  0 <= x < @floor.extent.columns and 0 <= y < @floor.extent.rows
}

spec fn Level.leaves_free(self, x: Int, y: Int, gap: Gap) -> Bool {
  @has_cell(x, y) and @floor.at(x, y) <= gap.ground and gap.roof <= @ceiling.at(x, y)
}

// The gap touches a floor and a ceiling of the footprint, so it's no smaller than it has to be.
spec fn Level.is_snug(self, left: Int, top: Int, width: Int, gap: Gap) -> Bool {
  square_has(@floor, left, top, width, gap.ground)
    and square_has(@ceiling, left, top, width, gap.roof)
}

spec fn square_has(heights: Grid, left: Int, top: Int, width: Int, height: Int) -> Bool {
  any y in top..top + width {
    any x in left..left + width { cell_has(heights, x, y, height) }
  }
}

spec fn cell_has(heights: Grid, x: Int, y: Int, height: Int) -> Bool {
  0 <= x < heights.extent.columns and 0 <= y < heights.extent.rows and heights.at(x, y) == height
}

// Where a character is said to stand, every cell of its footprint is in the level, has no floor
// above its feet, and has no ceiling below its head.
pub proof fn standing_takes_headroom(level: Level, who: Character, center: Cell) {
  require level.extent().has(center)

  spec gap = level.gap_at(center, who.width)
  spec left = center.x - (who.width - 1) / 2
  spec top = center.y - (who.width - 1) / 2
  claim if movement.can_stand(who, gap) {
    every y in top..top + who.width {
      every x in left..left + who.width {
        level.extent().has(Cell { x, y })
          and level.floor.at(x, y) <= gap.ground
          and gap.ground + who.height <= level.ceiling.at(x, y)
      }
    }
  }
}
