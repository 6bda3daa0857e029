// Applies the rules of movement to one tile, 32 cells at a time.
//
// On most ground every move is legal, and there's no snag. A quick test finds the half rows where
// that may not be so, and the rules are only applied to those.
import masks { Lane32, Lane64, bitmask_x32 }
import ./character { Character }
import ./mask { Words, each_bit, tile_side }
import ./movement { Climber, Gap }
import ./moves { TileMoves }

const half = tile_side / 2

// A height for each cell of a tile, and for those around it. `first` is its northwest cell's index.
pub data Field { samples: [u16], first: Size, pitch: Size }

pub spec fn Field.height(self, x: Int, y: Int) -> u16 {
  opaque

  @samples.get(@first + y * @pitch + x) else 0
}

spec fn Field.neighbors(self, x: Int, y: Int) -> [u16; 4] {
  [@height(x, y - 1), @height(x + 1, y), @height(x, y + 1), @height(x - 1, y)]
}

pub spec fn gap_in(grounds: Field, roofs: Field, x: Int, y: Int) -> Gap {
  Gap { ground: grounds.height(x, y), roof: roofs.height(x, y) }
}

pub data Sketch {
  moves: TileMoves = TileMoves {},
  crouches: Words = [0; tile_side],
  trespasses: Words = [0; tile_side],
  lips: Words = [0; tile_side],
  low_ceilings: Words = [0; tile_side],
}

// Whether a cell is drawn as the rules say, for fitting and for crouching.
pub spec fn Sketch.shows(self, who: Character, gap: Gap, x: Lane64, y: Lane64) -> Bool {
  has_bit(@moves.fits[y], x) == movement.fits(who, gap)
    and has_bit(@crouches[y], x) == movement.must_crouch(who, gap)
}

// Whether it's still drawn as open ground.
spec fn Sketch.is_open(self, x: Lane64, y: Lane64) -> Bool {
  has_bit(@moves.fits[y], x) and not has_bit(@crouches[y], x)
}

// Half of a tile's row, which begins at its column `west`.
data HalfRow { west: West, y: Lane64 }

type West = Int where it == 0 or it == half

// The heights of a half row, and of the cells next to it. `sides` go clockwise from the north.
type Around { here: [u16], sides: [[u16]; 4] }

inline fn Field.at(self, half_row: HalfRow) -> [u16] {
  @samples[@first + half_row.y * @pitch + half_row.west..][..half]
}

pub inline fn Field.whole_row(self, y: Int, west: Int = 0) -> [u16] {
  @samples[@first + y * @pitch + west..][..tile_side]
}

inline fn Field.around(self, half_row: HalfRow) -> Around {
  claim result.here.size == half
  claim every x in 0..half { result.here[x] == @height(half_row.west + x, half_row.y) }

  at = @first + half_row.y * @pitch + half_row.west
  row = @samples[at - 1..][..half + 2]
  (north, south) = (@samples[at - @pitch..][..half], @samples[at + @pitch..][..half])
  Around { here: row[1..][..half], sides: [north, row[2..][..half], south, row[..half]] }
}

inline fn Around.neighbors(self, x: Lane32) -> [u16; 4] {
  [@sides[0][x], @sides[1][x], @sides[2][x], @sides[3][x]]
}

type Row = [[u16; half]; 2]

spec fn Field.has_row(self, row: Row, west: Int, y: Int) -> Bool {
  every side in 0..2 {
    every x in 0..half { row[side][x] == @height(west + side * half + x, y) }
  }
}

inline fn Field.row(self, y: Int, west: Int = 0) -> Row {
  claim @has_row(result, west, y)

  samples = @samples[@first + y * @pitch + west..][..tile_side]
  var row: Row = [[0; half]; 2]
  for side in 0..2 {
    for x in 0..half { row[side][x] = samples[side * half + x] }
  }

  row
}

// A row and its neighbors, as it moves north. Two of the five stay in registers for the next one.
data Cross { here: Row, north: Row, east: Row, south: Row, west: Row }

spec fn Cross.is_at(self, heights: Field, y: Int) -> Bool {
  heights.has_row(@here, 0, y) and heights.has_row(@north, 0, y - 1)
}

inline fn Cross.south_of(heights: Field) -> Cross {
  (last, beyond) = (heights.row(tile_side - 1), heights.row(tile_side))
  Cross { here: beyond, north: last, east: beyond, south: beyond, west: beyond }
}

inline fn Cross.move_north(edit self, heights: Field, y: Lane64) {
  proved require @is_at(heights, y + 1)
  claim @is_at(heights, y)
  claim every side in 0..2 {
    every x in 0..half { @neighbors(side, x) == heights.neighbors(side * half + x, y) }
  }

  (@south, @here, @north) = (@here, @north, heights.row(y - 1))
  (@east, @west) = (heights.row(y, west: 1), heights.row(y, west: -1))
}

inline fn Cross.neighbors(self, side: Int, x: Lane32) -> [u16; 4] {
  [@north[side][x], @east[side][x], @south[side][x], @west[side][x]]
}

// Returns the rows where some cell in the western half passes a test, and the same for the eastern.
// The test is given a cell's ground and roof, and then its neighbors'.
inline fn rows_where(
  grounds: Field,
  roofs: Field,
  test: fn(Gap, [u16; 4], [u16; 4]) -> Bool,
) -> [u64; 2] {
  claim every side in 0..2 {
    every y in 0..tile_side {
      has_bit(result[side], y) or every x in side * half..(side + 1) * half {
        not test(gap_in(grounds, roofs, x, y), grounds.neighbors(x, y), roofs.neighbors(x, y))
      }
    }
  }

  // The compiler would make a `for` into vectors that run down the columns, which is far slower.
  var rows = [u64(0); 2], y = tile_side
  var low = Cross.south_of(grounds), high = Cross.south_of(roofs)
  while y > 0 {
    invariant every side in 0..2 {
      every row in y..tile_side {
        has_bit(rows[side], row - y) or every x in side * half..(side + 1) * half {
          not test(
            gap_in(grounds, roofs, x, row),
            grounds.neighbors(x, row),
            roofs.neighbors(x, row),
          )
        }
      }
    }

    y -= 1
    low.move_north(grounds, y)
    high.move_north(roofs, y)
    passed = [any_passes(low, high, 0, test), any_passes(low, high, 1, test)]
    prove every side in 0..2 {
      every x in side * half..(side + 1) * half {
        passed[side]
          or not test(gap_in(grounds, roofs, x, y), grounds.neighbors(x, y), roofs.neighbors(x, y))
      }
    } by {
      lane = x - side * half
      prove low.here[side][lane] == grounds.height(x, y)
        and high.here[side][lane] == roofs.height(x, y)
      prove low.neighbors(side, lane) == grounds.neighbors(x, y)
    }

    rows = [shifted_in(rows[0], passed[0]), shifted_in(rows[1], passed[1])]
  }

  rows
}

inline fn any_passes(
  low: Cross,
  high: Cross,
  side: Int,
  test: fn(Gap, [u16; 4], [u16; 4]) -> Bool,
) -> Bool {
  require 0 <= side < 2
  claim result or every x in 0..half {
    not test(
      Gap { ground: low.here[side][x], roof: high.here[side][x] },
      low.neighbors(side, x),
      high.neighbors(side, x),
    )
  }

  passed = bitmask_x32(x => {
    here = Gap { ground: low.here[side][x], roof: high.here[side][x] }
    test(here, low.neighbors(side, x), high.neighbors(side, x))
  })

  passed != 0
}

inline fn shifted_in(word: u64, is_set: Bool) -> u64 {
  claim every k in 0..64 {
    has_bit(result, k) == if k == 0 { is_set } else { has_bit(word, k - 1) }
  }

  (word <<% 1) | u64(is_set)
}

inline fn each_half_row(rows: [u64; 2], visit: fn(HalfRow)) {
  for side in 0..2 {
    each_bit(rows[side], y => visit(HalfRow { west: side * half, y }))
  }
}

spec fn has_cell(rows: [u64; 2], x: Lane64, y: Lane64) -> Bool {
  has_bit(if x < half { rows[0] } else { rows[1] }, y)
}

spec fn HalfRow.has(self, x: Int, y: Int) -> Bool { y == @y and @west <= x < @west + half }

inline fn set_where(edit words: Words, half_row: HalfRow, test: fn(Lane32) -> Bool) {
  words[half_row.y] = with_bits(words[half_row.y], bitmask_x32(test), half_row.west)
}

inline fn keep_where(edit words: Words, half_row: HalfRow, test: fn(Lane32) -> Bool) {
  words[half_row.y] = with_only_bits(words[half_row.y], bitmask_x32(test), half_row.west)
}

inline fn with_bits(word: u64, bits: u32, west: West) -> u64 {
  claim every x in 0..64 {
    has_bit(result, x)
      == (has_bit(word, x) or (west <= x < west + half and has_bit(bits, x - west)))
  }

  word | (u64(bits) << west)
}

inline fn with_only_bits(word: u64, bits: u32, west: West) -> u64 {
  claim every x in 0..64 {
    has_bit(result, x)
      == (has_bit(word, x) and if west <= x < west + half { has_bit(bits, x - west) })
  }

  word & ~(u64(~bits) << west)
}

inline fn Sketch.allow_everything(edit self) {
  claim every word in @moves.fits { word == u64.max_value() }

  all = u64.max_value()
  for y in 0..tile_side {
    (@moves.fits[y], @lips[y]) = (all, 0)
    (@moves.north[y], @moves.east[y], @moves.south[y], @moves.west[y]) = (all, all, all, all)
  }
}

// For a tile with room to stand in every opening, this draws the moves and the lips. It returns
// false, and draws nothing, if every move is a step.
pub inline fn Sketch.draw_in_the_open(edit self, who: Character, grounds: Field) -> Bool {
  climber = Climber.of(who)
  steep = rows_where(grounds, grounds, (here, near, _) => climber.is_steep(here.ground, near))
  if (steep[0] | steep[1]) == 0 { return false }

  @allow_everything()
  each_half_row(steep, half_row => {
    near = grounds.around(half_row)
    keep_where(edit @moves.north, half_row, x => climber.can_move(near.here[x], near.sides[0][x]))
    keep_where(edit @moves.east, half_row, x => climber.can_move(near.here[x], near.sides[1][x]))
    keep_where(edit @moves.south, half_row, x => climber.can_move(near.here[x], near.sides[2][x]))
    keep_where(edit @moves.west, half_row, x => climber.can_move(near.here[x], near.sides[3][x]))
    set_where(edit @lips, half_row, x => climber.has_lip(near.here[x], near.neighbors(x)))
  })

  true
}

type Gaps { grounds: Around, roofs: Around }

inline fn Gaps.here(self, x: Lane32) -> Gap {
  Gap { ground: @grounds.here[x], roof: @roofs.here[x] }
}

inline fn Gaps.side(self, direction: Int, x: Lane32) -> Gap {
  Gap { ground: @grounds.sides[direction][x], roof: @roofs.sides[direction][x] }
}

inline fn Gaps.neighbors(self, x: Lane32) -> [Gap; 4] {
  [@side(0, x), @side(1, x), @side(2, x), @side(3, x)]
}

inline fn gap(grounds: [u16; 4], roofs: [u16; 4], direction: Int) -> Gap {
  Gap { ground: grounds[direction], roof: roofs[direction] }
}

// Draws everything but the trespasses.
pub inline fn Sketch.draw_under_roofs(edit self, who: Character, grounds: Field, roofs: Field) {
  claim every y in 0..tile_side {
    every x in 0..tile_side { @shows(who, gap_in(grounds, roofs, x, y), x, y) }
  }

  var tight = rows_where(grounds, roofs, (here, low, high) => {
    movement.is_tight(who, here, [
      gap(low, high, 0),
      gap(low, high, 1),
      gap(low, high, 2),
      gap(low, high, 3),
    ])
  })

  @allow_everything()
  for y in 0..tile_side { (@crouches[y], @low_ceilings[y]) = (0, 0) }
  for side in 0..2 {
    invariant @is_drawn_except(tight, who, grounds, roofs)

    while tight[side] != 0 {
      half_row = HalfRow { west: side * half, y: masks.first_set_bit(tight[side]) }
      @draw_half_row(who, grounds, roofs, half_row)
      tight[side] = masks.clear_first_set_bit(tight[side])
    }
  }
}

spec fn Sketch.is_drawn_except(
  self,
  rows: [u64; 2],
  who: Character,
  grounds: Field,
  roofs: Field,
) -> Bool {
  every y in 0..tile_side {
    every x in 0..tile_side {
      if has_cell(rows, x, y) {
        @is_open(x, y)
      } else {
        @shows(who, gap_in(grounds, roofs, x, y), x, y)
      }
    }
  }
}

inline fn Sketch.draw_half_row(
  edit self,
  who: Character,
  grounds: Field,
  roofs: Field,
  half_row: HalfRow,
) {
  claim every y in 0..tile_side {
    every x in 0..tile_side {
      if half_row.has(x, y) {
        if (old self).is_open(x, y) { @shows(who, gap_in(grounds, roofs, x, y), x, y) }
      } else {
        has_bit(@moves.fits[y], x) == has_bit((old self).moves.fits[y], x)
          and has_bit(@crouches[y], x) == has_bit((old self).crouches[y], x)
      }
    }
  }

  near = Gaps { grounds: grounds.around(half_row), roofs: roofs.around(half_row) }
  keep_where(edit @moves.fits, half_row, x => movement.fits(who, near.here(x)))
  set_where(edit @crouches, half_row, x => movement.must_crouch(who, near.here(x)))
  keep_where(
    edit @moves.north,
    half_row,
    x => movement.can_move(who, near.here(x), near.side(0, x)),
  )
  keep_where(edit @moves.east, half_row, x => movement.can_move(who, near.here(x), near.side(1, x)))
  keep_where(
    edit @moves.south,
    half_row,
    x => movement.can_move(who, near.here(x), near.side(2, x)),
  )
  keep_where(edit @moves.west, half_row, x => movement.can_move(who, near.here(x), near.side(3, x)))
  if bitmask_x32(x => movement.may_snag(who, near.here(x), near.neighbors(x))) != 0 {
    for direction in 0..4 {
      set_where(
        edit @lips,
        half_row,
        x => movement.is_lip(who, near.here(x), near.side(direction, x)),
      )
      set_where(
        edit @low_ceilings,
        half_row,
        x => movement.is_low_ceiling(who, near.here(x), near.side(direction, x)),
      )
    }
  }
}

// This doesn't ask whether the body fits.
pub inline fn Sketch.draw_trespasses(edit self, grounds: Field, forbidden_tops: Field) {
  @trespasses = [0; tile_side]
  each_half_row([u64.max_value(); 2], half_row => {
    (feet, tops) = (grounds.at(half_row), forbidden_tops.at(half_row))
    set_where(edit @trespasses, half_row, x => tops[x] > feet[x])
  })
}
