// Surveys one block of a level at a time, for all the characters.
import masks { Lane64 }
import cpu/simd512
import ./block { Block }
import ./character { Character }
import ./extreme { Extreme, limits, square_within }
import ./grid { Cell, Extent, Side }
import ./jut_shapes { Cells, JutShapes }
import ./level { Level, overhang }
import ./mask { add_full_tile, add_tile, tile_side }
import ./movement { Gap }
import ./notes { Notes, are_all_right, bands_are_right, gap_in_tile }
import ./rectangle { Rectangle }
import ./relief { Relief }
import ./ring { Ring }
import ./sketch { Field, Sketch }
import ./terrain { Terrain }

// A block is surveyed for the cells in `inner`. It holds their footprints and their neighbors',
// so it begins `margin` cells further west and north.
pub type Plan {
  pub readonly cast: List<Character>,
  pub readonly wants_relief: Bool,
  has_leapers: Bool,
  tallest: Int,
  widest: Side,
  pub readonly inner: Extent,
  outer: Extent,
  margin: Size,
}
  claim @inner.columns % tile_side == 0, @inner.rows % tile_side == 0
  claim @outer.columns == @inner.columns + @widest + 1, @outer.rows == @inner.rows + @widest + 1
  claim @margin == (@widest - 1) / 2 + 1

// The narrowest character comes first.
pub fn Plan.new(extent: Extent, take cast: List<Character>, wants_relief: Bool) -> Plan {
  claim result.cast == old cast

  widest = cast.last()?.width else 1
  side = widest.round_up(tile_side)
  inner = Extent { columns: min(2 * side, extent.columns.round_up(tile_side)), rows: side }
  Plan {
    has_leapers: cast.any(who => who.is_leaper()),
    tallest: cast.map(who => Int(who.height)).max() else 1,
    widest,
    wants_relief,
    inner,
    outer: Extent { columns: inner.columns + widest + 1, rows: inner.rows + widest + 1 },
    margin: overhang(widest) + 1,
    cast,
  }
}

// Looking for juts takes this many more rows of heights, both north and south of a block.
fn Plan.lookahead(self) -> Size { jut_shapes.lookahead(@widest) }

// Most blocks have no ceiling that's low enough to matter, and no forbidden cell.
pub type Sweep {
  pub readonly plan: read Plan,
  floors: Ring,
  ceilings: Ring,
  marks: Ring?,
  pub readonly first_stack: Size = 0,
  pub readonly first_band: Size = 0,
  corner: Cell = Cell { x: 0, y: 0 },
  grounds: Block,
  roofs: Block,
  has_roofs: Bool = false,

  // One more than the floor's height where that floor is forbidden, and otherwise 0. So a body
  // rests on a forbidden cell just when the highest of these in its footprint is above its ground.
  forbidden_tops: Block,
  has_forbidden: Bool = false,

  sketch: Sketch = Sketch {},
}
  claim @grounds.extreme == :highest, @roofs.extreme == :lowest, @roofs.size == @grounds.size
  claim @grounds.size.columns >= @plan.outer.columns, @grounds.size.rows == @plan.outer.rows

// Whether its layers have this level's heights.
pub spec fn Sweep.holds(self, place: Level) -> Bool {
  @floors.layer.holds(place.floor) and @ceilings.layer.holds(place.ceiling)
}

// Whether the rows that it has read are this level's.
pub spec fn Sweep.agrees(self, place: Level) -> Bool {
  @floors.agrees(place.floor) and @ceilings.agrees(place.ceiling)
}

// Whether its block has this level's windows, or may do without the ceilings'.
pub spec fn Sweep.shows(self, place: Level) -> Bool {
  @corner.x == @first_stack * tile_side - @plan.margin
    and @corner.y == @first_band * tile_side - @plan.margin
    and @grounds.shows(place.floor, @corner)
    and if @has_roofs {
      @roofs.width == @grounds.width and @roofs.shows(place.ceiling, @corner)
    } else {
      has_room_to_spare(place, @corner, @grounds.size, @plan.tallest)
    }
}

// Whether every ceiling of a rectangle is at least this far above every floor of it.
spec fn has_room_to_spare(place: Level, corner: Cell, size: Extent, room: Int) -> Bool {
  Extreme.lowest.over(place.ceiling, corner.x, corner.y, size.columns, size.rows)
    >= Extreme.highest.over(place.floor, corner.x, corner.y, size.columns, size.rows) + room
}

pub fn Sweep.new(site: read Terrain, plan: read Plan) -> Sweep {
  Sweep {
    plan,
    floors: Ring(site.floor(), plan.outer.rows + 2 * plan.lookahead()),
    ceilings: Ring(site.ceiling(), plan.outer.rows + 2 * plan.lookahead()),
    marks: if site.forbidden() is some(marks) { Ring(marks, plan.outer.rows) } else { none },
    grounds: Block(plan.outer, :highest),
    roofs: Block(plan.outer, :lowest),
    forbidden_tops: Block(plan.outer, :highest),
  }
}

pub fn Sweep.read_rows(edit self, north: Size) {
  claim every place: Level {
    if succeeds and @holds(place) and (old self).agrees(place) { @agrees(place) }
  }

  (top, rows) = (north - @plan.margin - @plan.lookahead(), @plan.outer.rows + 2 * @plan.lookahead())
  @floors.cover(top, rows)
  @ceilings.cover(top, rows)
  if edit @marks is some(marks) { marks.cover(north - @plan.margin, @plan.outer.rows) }
}

pub simd fn Sweep.load_block(edit self, first_stack: Size, first_band: Size) {
  claim @first_stack == first_stack, @first_band == first_band
  claim every place: Level {
    if @agrees(place) { @shows(place) }
  }

  simd512.enable()

  corner = Cell {
    x: first_stack * tile_side - @plan.margin,
    y: first_band * tile_side - @plan.margin,
  }

  (@first_stack, @first_band, @corner) = (first_stack, first_band, corner)
  highest_floor = @grounds.load(@floors, corner, movement.solid.ground)
  lowest_ceiling = @ceilings.lowest(Rectangle.at(corner, @roofs.size))
  @has_roofs = lowest_ceiling < highest_floor + @plan.tallest
  if @needs_roofs() { _ = @roofs.load(@ceilings, corner, movement.solid.roof) }

  spec size = @grounds.size
  prove every place: Level {
    if @agrees(place) and not @has_roofs { has_room_to_spare(place, corner, size, @plan.tallest) }
  } by {
    limits(:highest, place.floor, corner.x, corner.y, size.columns, size.rows, highest_floor)
    limits(:lowest, place.ceiling, corner.x, corner.y, size.columns, size.rows, lowest_ceiling)
  }

  marks = @marks else return
  @has_forbidden = marks.highest(Rectangle.at(corner, @forbidden_tops.size)) > 0
  if not @has_forbidden { return }

  // A floor that's too high to add one to is solid, so nobody rests on it.
  _ = @forbidden_tops.load(marks, corner, 0)
  edit tops = @forbidden_tops.samples[..]
  floors = @grounds.samples[..tops.size]
  for i in 0..tops.size {
    tops[i] = if tops[i] != 0 { floors[i].saturating_add(1) } else { 0 }
  }
}

// A leap from higher ground can meet a ceiling that's far above all of this block's floors.
inline fn Sweep.needs_roofs(self) -> Bool { @has_roofs or @plan.has_leapers }

fn Sweep.widen(edit self, width: Side) {
  claim every place: Level {
    if (old self).shows(place) { @shows(place) }
  }

  @grounds.widen(width)
  if @needs_roofs() { @roofs.widen(width) }
  if @has_forbidden { @forbidden_tops.widen(width) }
}

// Returns a tile's samples in a block whose windows are `width` wide. `stack` and `band` count
// tiles from the block's corner.
inline fn Plan.field(self, heights: read Block, width: Side, stack: Size, band: Size) -> Field {
  from heights
  spec offset = @margin - (width - 1) / 2
  claim every y in 0..tile_side {
    every x in 0..tile_side {
      result.height(x, y)
        == heights.window(stack * tile_side + offset + x, band * tile_side + offset + y)
    }
  }

  (pitch, inset) = (heights.size.columns, @margin - overhang(width))
  first = (band * tile_side + inset) * pitch + stack * tile_side + inset
  Field { samples: heights.samples, first, pitch }
}

// `top_band` is the number in the level of the relief's first.
pub fn Sweep.add_relief(self, stack: Size, band: Size, top_band: Size, edit shape: Relief) {
  floors = @plan.field(@grounds, 1, stack, band)
  if not @has_roofs { return shape.add_open_tile(floors) }

  ceilings = @plan.field(@roofs, 1, stack, band)
  shape.add_tile(floors, ceilings, @first_stack + stack, @first_band + band, top_band)
}

// Adds the block's first `stacks` tiles to each character's drafts, of which there's one for each
// band.
pub fn Sweep.survey_block(edit self, stacks: Size, edit drafts: [List<Notes>]) {
  claim every i in 0..drafts.size { drafts[i].size == (old drafts)[i].size }
  claim every place: Level {
    if (old self).shows(place)
        and are_all_right(place, @plan.cast, old drafts, @first_band, @first_stack) {
      are_all_right(place, @plan.cast, drafts, @first_band, @first_stack + stacks)
    }
  }

  plan = @plan
  for i, who in plan.cast {
    invariant every place: Level {
      if (old self).shows(place)
          and are_all_right(place, plan.cast, old drafts, @first_band, @first_stack) {
        @shows(place) and every k in 0..i {
          bands_are_right(place, plan.cast[k], drafts[k], @first_band, @first_stack + stacks)
        }
      }
    }

    @widen(who.width)
    @survey_bands(who, stacks, edit drafts[i])
  }
}

fn Sweep.survey_bands(edit self, who: Character, stacks: Size, edit drafts: [Notes]) {
  claim every place: Level {
    if (old self).shows(place)
        and bands_are_right(place, who, old drafts, @first_band, @first_stack) {
      bands_are_right(place, who, drafts, @first_band, @first_stack + stacks)
    }
  }

  for stack in 0..stacks {
    for band in 0..drafts.size {
      invariant every place: Level {
        if (old self).shows(place)
            and bands_are_right(place, who, old drafts, @first_band, @first_stack) {
          every i, notes in drafts {
            notes.are_right(place, who, @first_band + i, @first_stack + stack + Int(i < band))
          }
        }
      }

      @survey_tile(who, stack, band, edit drafts[band])
    }
  }
}

// Whether the block has this tile, and is ready for this character.
fn Sweep.has_tile(self, who: Character, stack: Size, band: Size) -> Bool {
  stack < @plan.inner.columns / tile_side
    and band < @plan.inner.rows / tile_side
    and who.width == @grounds.width
    and who.width <= @plan.widest
    and who.height <= @plan.tallest
}

spec fn Sweep.shows_tile(self, place: Level, who: Character, stack: Int, band: Int) -> Bool {
  every y in 0..tile_side {
    every x in 0..tile_side { @shows_cell(place, who, stack, band, x, y) }
  }
}

// Either the cell's windows are its gap, or there's room to stand there.
spec fn Sweep.shows_cell(
  self,
  place: Level,
  who: Character,
  stack: Int,
  band: Int,
  x: Lane64,
  y: Lane64,
) -> Bool {
  gap = gap_in_tile(place, who.width, @first_stack + stack, @first_band + band, x, y)
  offset = @plan.margin - (who.width - 1) / 2
  (west, north) = (stack * tile_side + offset + x, band * tile_side + offset + y)
  if not @has_roofs { return movement.can_stand(who, gap) }
  gap == Gap { ground: @grounds.window(west, north), roof: @roofs.window(west, north) }
}

proof fn each_tile_is_shown(sweep: Sweep, place: Level, who: Character, stack: Size, band: Size) {
  require sweep.shows(place), sweep.has_tile(who, stack, band)
  claim sweep.shows_tile(place, who, stack, band)

  (corner, offset) = (sweep.corner, sweep.plan.margin - (who.width - 1) / 2)
  prove every y in 0..tile_side {
    every x in 0..tile_side { sweep.shows_cell(place, who, stack, band, x, y) }
  } by {
    (west, north) =
      (corner.x + stack * tile_side + offset + x, corner.y + band * tile_side + offset + y)
    square_within(:highest, place.floor, corner, sweep.grounds.size, west, north, who.width)
    square_within(:lowest, place.ceiling, corner, sweep.grounds.size, west, north, who.width)
  }
}

simd fn Sweep.survey_tile(edit self, who: Character, stack: Size, band: Size, edit notes: Notes) {
  require @has_tile(who, stack, band)
  claim every place: Level {
    if (old self).shows(place)
        and (old notes).are_right(place, who, @first_band + band, @first_stack + stack) {
      notes.are_right(place, who, @first_band + band, @first_stack + stack + 1)
    }
  }

  simd512.enable()
  prove every place: Level {
    if @shows(place) { @shows_tile(place, who, stack, band) }
  } by {
    each_tile_is_shown(self, place, who, stack, band)
  }

  grounds = @plan.field(@grounds, who.width, stack, band)
  level_stack = @first_stack + stack
  if @has_roofs {
    @sketch.draw_under_roofs(who, grounds, @plan.field(@roofs, who.width, stack, band))
    add_tile(edit notes.fits, level_stack, @sketch.moves.fits)
    add_tile(edit notes.crouches, level_stack, @sketch.crouches)
    add_tile(edit notes.low_ceilings, level_stack, @sketch.low_ceilings)
  } else {
    add_full_tile(edit notes.fits, level_stack)
  }

  if @has_roofs or @sketch.draw_in_the_open(who, grounds) {
    add_tile(edit notes.lips, level_stack, @sketch.lips)
    notes.moves.add_tile(@sketch.moves)
    @add_jut_shapes(who, stack, band, edit notes.jut_shapes)
  } else {
    notes.moves.add_open_tile()
  }

  if who.is_leaper() {
    roofs = @plan.field(@roofs, who.width, stack, band)
    notes.ledges.add_tile(who, grounds, roofs, level_stack, @first_band + band)
  }

  if @has_forbidden {
    @sketch.draw_trespasses(grounds, @plan.field(@forbidden_tops, who.width, stack, band))
    add_tile(edit notes.trespasses, level_stack, @sketch.trespasses)
  }
}

// The sketch has to have the tile's moves.
simd fn Sweep.add_jut_shapes(self, who: Character, stack: Size, band: Size, edit found: JutShapes) {
  grounds = @plan.field(@grounds, who.width, stack, band)
  roofs = @plan.field(@roofs, who.width, stack, band)
  cells = Cells { floors: @floors, ceilings: @ceilings }

  // All that matters about the body's roof is whether there's room to stand.
  found.add_tile(
    who,
    @sketch.moves,
    @first_stack + stack,
    @first_band + band,
    cells,
    (x, y) => Gap {
      ground: grounds.whole_row(y)[x],
      roof: if @has_roofs { roofs.whole_row(y)[x] } else { u16.max_value() },
    },
  )
}
