// Works out where each character fits, and which moves it can make, for every cell of a level.
//
// Each core reads down a stripe of the files, and surveys it a block at a time for all the
// characters. The heights are dropped as it goes.
import cores
import parallel
import cpu/simd512
import ./block { Block }
import ./character { Character }
import ./grid { Cell, Extent, Side }
import ./level { overhang }
import ./mask { Mask, Run, add_full_tile, add_tile, band_count, stack_count, tile_side }
import ./movement
import ./moves { Band, Moves }
import ./relief { Relief }
import ./ring { Ring }
import ./sketch { Field, Sketch }
import ./terrain { Terrain }

pub data Survey {
  fits: Mask,
  crouches: Mask,    // The body fits, but can't stand.
  trespasses: Mask,  // The body rests on a forbidden cell. It means nothing where it doesn't fit.
  lips: Mask,
  low_ceilings: Mask,
  moves: Moves,
}

// One character's survey of one band.
data Notes {
  fits: List<Run> = [],
  crouches: List<Run> = [],
  trespasses: List<Run> = [],
  lips: List<Run> = [],
  low_ceilings: List<Run> = [],
  moves: Band = Band {},
}

const stripes_wanted = 32

// Returns what `digest` makes of each character's survey, and the level's relief if that's wanted.
// It checks every sample, too.
pub fn map_all<T: Owned>(
  site: Terrain,
  cast: [Character],
  wants_relief: Bool,
  digest: pure fn(Character, take Survey) -> T,
) -> (List<T>, Relief?) {
  extent = site.extent()
  var order = List.filled_by(cast.size, i => i)
  order.retain(i => cast[i].width <= min(extent.columns, extent.rows))
  order.sort_by_int(i => cast[i].width)

  plan = Plan(extent, order.map(i => cast[i]), wants_relief)
  stripe_rows = extent.rows.ceil_div(stripes_wanted).round_up(plan.inner.rows)
  norths = List.filled_by(extent.rows.ceil_div(stripe_rows), i => i * stripe_rows)
  stripes = cores.map(norths, north => {
    survey_stripe(site, plan, north, min(north + stripe_rows, extent.rows))
  }) catch e {
    site.check_samples()
    fail e
  }

  var notes = List.filled(cast.size, List<Notes>())
  var shape = Relief { solid: Mask { extent, bands: [] } }
  for (stripe, stripe_shape) in take stripes {
    for i, bands in take stripe { notes[order[i]].append(bands) }
    shape.append(stripe_shape)
  }

  digests = parallel.map_parts(edit notes, List.filled_by(cast.size + 1, i => i), (i, edit own) => {
    digest(cast[i], Survey.of(extent, own[0].take()))
  })

  (digests, if wants_relief { shape } else { none })
}

fn Survey.of(extent: Extent, take bands: List<Notes>) -> Survey {
  bands.grow_to(band_count(extent), Notes {})
  Survey {
    fits: gathered(extent, i => bands[i].fits.take()),
    crouches: gathered(extent, i => bands[i].crouches.take()),
    trespasses: gathered(extent, i => bands[i].trespasses.take()),
    lips: gathered(extent, i => bands[i].lips.take()),
    low_ceilings: gathered(extent, i => bands[i].low_ceilings.take()),
    moves: Moves.of(extent, List.filled_by(bands.size, i => replace(edit bands[i].moves, Band {}))),
  }
}

fn gathered(extent: Extent, runs_in: fn(Int) -> List<Run>) -> Mask {
  Mask { extent, bands: List.filled_by(band_count(extent), runs_in) }
}

// A block is surveyed for the cells in `inner`. It holds their footprints and their neighbors',
// so it begins `margin` cells further west and north.
type Plan {
  cast: List<Character>,
  wants_relief: Bool,
  tallest: Int,
  inner: Extent,
  outer: Extent,
  margin: Size,
}

// The narrowest character comes first.
fn Plan.new(extent: Extent, take cast: List<Character>, wants_relief: Bool) -> Plan {
  widest = cast.last()?.width else 1
  side = widest.round_up(tile_side)
  inner = Extent { columns: min(2 * side, extent.columns.round_up(tile_side)), rows: side }
  Plan {
    tallest: cast.map(who => Int(who.height)).max() else 1,
    wants_relief,
    inner,
    outer: Extent { columns: inner.columns + widest + 1, rows: inner.rows + widest + 1 },
    margin: overhang(widest) + 1,
    cast,
  }
}

// Returns each character's notes on each band, and the stripe's relief.
fn survey_stripe(
  site: Terrain,
  plan: Plan,
  north: Size,
  south: Size,
) -> (List<List<Notes>>, Relief) {
  var notes = List.filled(plan.cast.size, List<Notes>())
  var drafts = List.filled(plan.cast.size, List.filled(plan.inner.rows / tile_side, Notes {}))
  var sweep = Sweep(site, plan)
  solid = Mask {
    extent: site.extent(),
    bands: List.filled((south - north).ceil_div(tile_side), []),
  }

  var shape = Relief { solid }
  for y in north..south by plan.inner.rows {
    sweep.read_rows(y)
    bands = min(south - y, plan.inner.rows).ceil_div(tile_side)
    for x in 0..site.extent().columns by plan.inner.columns {
      sweep.load_block(Cell { x, y })
      stacks = min(site.extent().columns - x, plan.inner.columns).ceil_div(tile_side)
      if plan.wants_relief {
        for band in 0..bands {
          for stack in 0..stacks { sweep.add_relief(stack, band, y, north, edit shape) }
        }
      }

      for i, who in plan.cast {
        sweep.widen(who.width)
        for band in 0..bands {
          for stack in 0..stacks { sweep.survey_tile(who, stack, band, edit drafts[i][band]) }
        }
      }
    }

    for i in 0..plan.cast.size {
      for band in 0..bands { notes[i].push(drafts[i][band].fair_copy()) }
    }
  }

  (notes, shape)
}

// The copy has no spare room, and the draft keeps its own for the next band.
fn Notes.fair_copy(edit self) -> Notes {
  Notes {
    fits: drained(edit @fits),
    crouches: drained(edit @crouches),
    trespasses: drained(edit @trespasses),
    lips: drained(edit @lips),
    low_ceilings: drained(edit @low_ceilings),
    moves: Band { tops: drained(edit @moves.tops), slabs: drained(edit @moves.slabs) },
  }
}

fn drained<T: Copy>(edit items: List<T>) -> List<T> {
  exact = copy items[..]
  items.clear()
  exact
}

// Most blocks have no ceiling that's low enough to matter, and no forbidden cell.
type Sweep {
  plan: read Plan,
  floors: Ring,
  ceilings: Ring,
  marks: Ring?,
  first_stack: Size = 0,
  grounds: Block,
  roofs: Block,
  has_roofs: Bool = false,

  // One more than the floor's height where that floor is forbidden, and otherwise 0. So a body
  // rests on a forbidden cell just when the highest of these in its footprint is above its ground.
  forbidden_tops: Block,
  has_forbidden: Bool = false,

  sketch: Sketch = Sketch {},
}

fn Sweep.new(site: read Terrain, plan: read Plan) -> Sweep {
  Sweep {
    plan,
    floors: Ring(site.floor(), plan.outer.rows),
    ceilings: Ring(site.ceiling(), plan.outer.rows),
    marks: if site.forbidden() is some(marks) { Ring(marks, plan.outer.rows) } else { none },
    grounds: Block(plan.outer, :highest),
    roofs: Block(plan.outer, :lowest),
    forbidden_tops: Block(plan.outer, :highest),
  }
}

fn Sweep.read_rows(edit self, north: Size) {
  @floors.cover(north - @plan.margin, @plan.outer.rows)
  @ceilings.cover(north - @plan.margin, @plan.outer.rows)
  if edit @marks is some(marks) { marks.cover(north - @plan.margin, @plan.outer.rows) }
}

simd fn Sweep.load_block(edit self, northwest: Cell) {
  simd512.enable()

  @first_stack = northwest.x / tile_side
  corner = Cell { x: northwest.x - @plan.margin, y: northwest.y - @plan.margin }
  highest_floor = @grounds.load(@floors, corner, movement.solid.ground)
  @has_roofs = @ceilings.lowest(corner, @roofs.size) < highest_floor + @plan.tallest
  if @has_roofs { _ = @roofs.load(@ceilings, corner, movement.solid.roof) }

  marks = @marks else return
  @has_forbidden = marks.highest(corner, @forbidden_tops.size) > 0
  if not @has_forbidden { return }

  // A floor that's too high to add one to is solid, so nobody rests on it.
  _ = @forbidden_tops.load(marks, corner, 0)
  edit tops = @forbidden_tops.samples[..]
  floors = @grounds.samples[..tops.size]
  for i in 0..tops.size {
    tops[i] = if tops[i] != 0 { floors[i].saturating_add(1) } else { 0 }
  }
}

fn Sweep.widen(edit self, width: Side) {
  @grounds.widen(width)
  if @has_roofs { @roofs.widen(width) }
  if @has_forbidden { @forbidden_tops.widen(width) }
}

// Returns a tile's samples in a block whose windows are `width` wide. `stack` and `band` count
// tiles from the block's corner.
inline fn Plan.field(self, heights: read Block, width: Side, stack: Size, band: Size) -> Field {
  from heights

  (pitch, inset) = (heights.size.columns, @margin - overhang(width))
  first = (band * tile_side + inset) * pitch + stack * tile_side + inset
  Field { samples: heights.samples, first, pitch }
}

// The block's first row is `y`, and the relief's is `north`.
fn Sweep.add_relief(self, stack: Size, band: Size, y: Size, north: Size, edit shape: Relief) {
  floors = @plan.field(@grounds, 1, stack, band)
  if not @has_roofs { return shape.add_open_tile(floors) }

  ceilings = @plan.field(@roofs, 1, stack, band)
  shape.add_tile(floors, ceilings, @first_stack + stack, y / tile_side + band, north / tile_side)
}

simd fn Sweep.survey_tile(edit self, who: Character, stack: Size, band: Size, edit notes: Notes) {
  simd512.enable()

  grounds = @plan.field(@grounds, who.width, stack, band)
  level_stack = @first_stack + stack
  if @has_roofs {
    @sketch.draw_under_roofs(who, grounds, @plan.field(@roofs, who.width, stack, band))
    add_tile(edit notes.fits, level_stack, @sketch.moves.fits)
    add_tile(edit notes.crouches, level_stack, @sketch.crouches)
    add_tile(edit notes.low_ceilings, level_stack, @sketch.low_ceilings)
  } else {
    add_full_tile(edit notes.fits, level_stack)
  }

  if @has_roofs or @sketch.draw_in_the_open(who, grounds) {
    add_tile(edit notes.lips, level_stack, @sketch.lips)
    notes.moves.add_tile(@sketch.moves)
  } else {
    notes.moves.add_open_tile()
  }

  if @has_forbidden {
    @sketch.draw_trespasses(grounds, @plan.field(@forbidden_tops, who.width, stack, band))
    add_tile(edit notes.trespasses, level_stack, @sketch.trespasses)
  }
}
