// Surveys one block of a level at a time, for all the characters.
import cpu/simd512
import ./block { Block }
import ./character { Character }
import ./grid { Cell, Extent, Side }
import ./level { overhang }
import ./mask { Run, add_full_tile, add_tile, tile_side }
import ./movement
import ./moves { Band }
import ./relief { Relief }
import ./ring { Ring }
import ./sketch { Field, Sketch }
import ./terrain { Terrain }

// One character's survey of one band.
pub data Notes {
  fits: List<Run> = [],
  crouches: List<Run> = [],
  trespasses: List<Run> = [],
  lips: List<Run> = [],
  low_ceilings: List<Run> = [],
  moves: Band = Band {},
}

// The copy has no spare room, and the draft keeps its own for the next band.
pub fn Notes.fair_copy(edit self) -> Notes {
  Notes {
    fits: drained(edit @fits),
    crouches: drained(edit @crouches),
    trespasses: drained(edit @trespasses),
    lips: drained(edit @lips),
    low_ceilings: drained(edit @low_ceilings),
    moves: Band { tops: drained(edit @moves.tops), slabs: drained(edit @moves.slabs) },
  }
}

fn drained<T: Copy>(edit items: List<T>) -> List<T> {
  exact = copy items[..]
  items.clear()
  exact
}

// A block is surveyed for the cells in `inner`. It holds their footprints and their neighbors',
// so it begins `margin` cells further west and north.
pub type Plan {
  pub readonly cast: List<Character>,
  pub readonly wants_relief: Bool,
  tallest: Int,
  pub readonly inner: Extent,
  outer: Extent,
  margin: Size,
}

// The narrowest character comes first.
pub fn Plan.new(extent: Extent, take cast: List<Character>, wants_relief: Bool) -> Plan {
  widest = cast.last()?.width else 1
  side = widest.round_up(tile_side)
  inner = Extent { columns: min(2 * side, extent.columns.round_up(tile_side)), rows: side }
  Plan {
    tallest: cast.map(who => Int(who.height)).max() else 1,
    wants_relief,
    inner,
    outer: Extent { columns: inner.columns + widest + 1, rows: inner.rows + widest + 1 },
    margin: overhang(widest) + 1,
    cast,
  }
}

// Most blocks have no ceiling that's low enough to matter, and no forbidden cell.
pub type Sweep {
  plan: read Plan,
  floors: Ring,
  ceilings: Ring,
  marks: Ring?,
  first_stack: Size = 0,
  grounds: Block,
  roofs: Block,
  has_roofs: Bool = false,

  // One more than the floor's height where that floor is forbidden, and otherwise 0. So a body
  // rests on a forbidden cell just when the highest of these in its footprint is above its ground.
  forbidden_tops: Block,
  has_forbidden: Bool = false,

  sketch: Sketch = Sketch {},
}

pub fn Sweep.new(site: read Terrain, plan: read Plan) -> Sweep {
  Sweep {
    plan,
    floors: Ring(site.floor(), plan.outer.rows),
    ceilings: Ring(site.ceiling(), plan.outer.rows),
    marks: if site.forbidden() is some(marks) { Ring(marks, plan.outer.rows) } else { none },
    grounds: Block(plan.outer, :highest),
    roofs: Block(plan.outer, :lowest),
    forbidden_tops: Block(plan.outer, :highest),
  }
}

pub fn Sweep.read_rows(edit self, north: Size) {
  @floors.cover(north - @plan.margin, @plan.outer.rows)
  @ceilings.cover(north - @plan.margin, @plan.outer.rows)
  if edit @marks is some(marks) { marks.cover(north - @plan.margin, @plan.outer.rows) }
}

pub simd fn Sweep.load_block(edit self, northwest: Cell) {
  simd512.enable()

  @first_stack = northwest.x / tile_side
  corner = Cell { x: northwest.x - @plan.margin, y: northwest.y - @plan.margin }
  highest_floor = @grounds.load(@floors, corner, movement.solid.ground)
  @has_roofs = @ceilings.lowest(corner, @roofs.size) < highest_floor + @plan.tallest
  if @has_roofs { _ = @roofs.load(@ceilings, corner, movement.solid.roof) }

  marks = @marks else return
  @has_forbidden = marks.highest(corner, @forbidden_tops.size) > 0
  if not @has_forbidden { return }

  // A floor that's too high to add one to is solid, so nobody rests on it.
  _ = @forbidden_tops.load(marks, corner, 0)
  edit tops = @forbidden_tops.samples[..]
  floors = @grounds.samples[..tops.size]
  for i in 0..tops.size {
    tops[i] = if tops[i] != 0 { floors[i].saturating_add(1) } else { 0 }
  }
}

pub fn Sweep.widen(edit self, width: Side) {
  @grounds.widen(width)
  if @has_roofs { @roofs.widen(width) }
  if @has_forbidden { @forbidden_tops.widen(width) }
}

// Returns a tile's samples in a block whose windows are `width` wide. `stack` and `band` count
// tiles from the block's corner.
inline fn Plan.field(self, heights: read Block, width: Side, stack: Size, band: Size) -> Field {
  from heights

  (pitch, inset) = (heights.size.columns, @margin - overhang(width))
  first = (band * tile_side + inset) * pitch + stack * tile_side + inset
  Field { samples: heights.samples, first, pitch }
}

// The block's first row is `y`, and the relief's is `north`.
pub fn Sweep.add_relief(self, stack: Size, band: Size, y: Size, north: Size, edit shape: Relief) {
  floors = @plan.field(@grounds, 1, stack, band)
  if not @has_roofs { return shape.add_open_tile(floors) }

  ceilings = @plan.field(@roofs, 1, stack, band)
  shape.add_tile(floors, ceilings, @first_stack + stack, y / tile_side + band, north / tile_side)
}

pub simd fn Sweep.survey_tile(
  edit self,
  who: Character,
  stack: Size,
  band: Size,
  edit notes: Notes,
) {
  simd512.enable()

  grounds = @plan.field(@grounds, who.width, stack, band)
  level_stack = @first_stack + stack
  if @has_roofs {
    @sketch.draw_under_roofs(who, grounds, @plan.field(@roofs, who.width, stack, band))
    add_tile(edit notes.fits, level_stack, @sketch.moves.fits)
    add_tile(edit notes.crouches, level_stack, @sketch.crouches)
    add_tile(edit notes.low_ceilings, level_stack, @sketch.low_ceilings)
  } else {
    add_full_tile(edit notes.fits, level_stack)
  }

  if @has_roofs or @sketch.draw_in_the_open(who, grounds) {
    add_tile(edit notes.lips, level_stack, @sketch.lips)
    notes.moves.add_tile(@sketch.moves)
  } else {
    notes.moves.add_open_tile()
  }

  if @has_forbidden {
    @sketch.draw_trespasses(grounds, @plan.field(@forbidden_tops, who.width, stack, band))
    add_tile(edit notes.trespasses, level_stack, @sketch.trespasses)
  }
}
