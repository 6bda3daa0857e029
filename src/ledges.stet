// Notes the cells where a leap may begin or end, and what lies between them.
//
// A leap can be far longer than a block's margin. But all that matters about the cells between two
// ledges is the opening that they have in common, and that's carried from one tile to the next.
import masks { bitmask_x32 }
import cpu/simd512
import ./character { Character }
import ./mask { each_bit, tile_side }
import ./movement { Gap, opening }
import ./sketch { Field }

// A cell of a row or a column where the body fits, and the ground falls away along that line.
pub data Ledge {
  at: u32,
  gap: Gap,
  approach: Gap,     // The opening over the cells from the last ledge to this one, with both.
  faces_back: Bool,  // It falls away to the west or the north.
  faces_ahead: Bool,
}

// A step along the line is 1 or -1.
pub inline fn Ledge.faces(self, step: Int) -> Bool {
  if step < 0 { @faces_back } else { @faces_ahead }
}

// One band's ledges. `rows` has those along each row, and `down` has those along the columns, each
// with its column. A line's tail is the opening over its cells in the band, from its last ledge on.
pub data Ledges {
  rows: List<List<Ledge>> = [],
  row_tails: List<Gap> = [],
  down: List<(u32, Ledge)> = [],
  column_tails: List<Gap> = [],
}

// The opening over no cells at all.
pub const boundless = Gap { ground: 0, roof: u16.max_value() }

// Adds a tile after all the others in a band.
pub simd fn Ledges.add_tile(
  edit self,
  who: Character,
  grounds: Field,
  roofs: Field,
  stack: Size,
  band: Size,
) {
  simd512.enable()

  @rows.grow_to(tile_side, [])
  @row_tails.grow_to(tile_side, boundless)
  var highest = [boundless.ground; tile_side], lowest = [boundless.roof; tile_side]
  for y in 0..tile_side {
    (low, high) = (grounds.whole_row(y), roofs.whole_row(y))
    for x in 0..tile_side {
      (highest[x], lowest[x]) = (max(highest[x], low[x]), min(lowest[x], high[x]))
    }

    room = cells_where(x => movement.fits(who, Gap { ground: low[x], roof: high[x] }))
    north = room & edges(who, low, grounds.whole_row(y - 1))
    south = room & edges(who, low, grounds.whole_row(y + 1))
    each_edge(north, south, (x, faces_back, faces_ahead) => {
      (at, gap) = (u32(band * tile_side + y), Gap { ground: low[x], roof: high[x] })
      approach = Gap { ground: highest[x], roof: lowest[x] }
      @down.push((u32(stack * tile_side + x), Ledge { at, gap, approach, faces_back, faces_ahead }))
      (highest[x], lowest[x]) = (gap.ground, gap.roof)
    })

    west = room & edges(who, low, grounds.whole_row(y, west: -1))
    east = room & edges(who, low, grounds.whole_row(y, west: 1))
    var tail = @row_tails[y], done = 0
    each_edge(west, east, (x, faces_back, faces_ahead) => {
      (at, gap) = (u32(stack * tile_side + x), Gap { ground: low[x], roof: high[x] })
      approach = opening(tail, opening_over(low, high, done, x + 1))
      @rows[y].push(Ledge { at, gap, approach, faces_back, faces_ahead })
      (tail, done) = (gap, x)
    })

    @row_tails[y] = opening(tail, opening_over(low, high, done, tile_side))
  }

  for x in 0..tile_side {
    @column_tails.push(Gap { ground: highest[x], roof: lowest[x] })
  }
}

inline fn cells_where(test: fn(Int) -> Bool) -> u64 {
  u64(bitmask_x32(x => test(x))) | (u64(bitmask_x32(x => test(x + 32))) << 32)
}

inline fn edges(who: Character, grounds: [u16], beside: [u16]) -> u64 {
  cells_where(x => movement.is_edge(who, grounds[x], beside[x]))
}

// Visits each cell of either word, with whether it's in each.
inline fn each_edge(back: u64, ahead: u64, visit: fn(Int, Bool, Bool)) {
  each_bit(back | ahead, x => visit(x, ((back >> x) & 1) != 0, ((ahead >> x) & 1) != 0))
}

// Returns the opening over part of a tile's row. It goes over all of it, which takes no branches.
inline fn opening_over(grounds: [u16], roofs: [u16], first: Int, end: Int) -> Gap {
  var ground = boundless.ground, roof = boundless.roof
  (from, count) = (u16(first), u16(end - first))
  for x in 0..tile_side {
    is_in = (u16(x) -% from) < count
    ground = max(ground, if is_in { grounds[x] } else { boundless.ground })
    roof = min(roof, if is_in { roofs[x] } else { boundless.roof })
  }

  Gap { ground, roof }
}

// Joins all of a level's bands, and visits each column's ledges, from the west.
pub fn each_column(bands: [Ledges], stacks: Size, visit: fn([Ledge])) {
  var columns = List.filled(tile_side, List<Ledge>()), used = List.filled(bands.size, 0)
  for stack in 0..stacks {
    var tails = [boundless; tile_side]
    for i, band in bands {
      while band.down.get(used[i]) is some((column, ledge)) and column / tile_side == stack {
        x = column % tile_side
        columns[x].push(Ledge { ..ledge, approach: opening(tails[x], ledge.approach) })
        tails[x] = boundless
        used[i] += 1
      }

      for x, tail in band.column_tails.chunk(stack, tile_side) {
        tails[x] = opening(tails[x], tail)
      }
    }

    for edit column in columns {
      visit(column)
      column.clear()
    }
  }
}
