// Applies the rules of movement to one tile, 32 cells at a time.
//
// On most ground every move is legal, and there's no snag. A quick test finds the half rows where
// that may not be so, and the rules are only applied to those.
import masks { Lane32, Lane64, bitmask_x32 }
import ./character { Character }
import ./mask { Words, tile_side }
import ./movement { Climber, Gap }
import ./moves { TileMoves }

const half = tile_side / 2

// A height for each cell of a tile, and for those around it. `first` is its northwest cell's index.
pub data Field { samples: [u16], first: Size, pitch: Size }

pub data Sketch {
  moves: TileMoves = TileMoves {},
  crouches: Words = [0; tile_side],
  trespasses: Words = [0; tile_side],
  lips: Words = [0; tile_side],
  low_ceilings: Words = [0; tile_side],
}

// Half of a tile's row, which begins at its column `west`.
data Spot { west: Int, y: Lane64 }

// The heights of a spot, and of the cells next to it. `sides` go clockwise from the north.
type Around { here: [u16], sides: [[u16]; 4] }

inline fn Field.at(self, spot: Spot) -> [u16] {
  @samples[@first + spot.y * @pitch + spot.west..][..half]
}

pub inline fn Field.whole_row(self, y: Int) -> [u16] {
  @samples[@first + y * @pitch..][..tile_side]
}

inline fn Field.around(self, spot: Spot) -> Around {
  at = @first + spot.y * @pitch + spot.west
  row = @samples[at - 1..][..half + 2]
  (north, south) = (@samples[at - @pitch..][..half], @samples[at + @pitch..][..half])
  Around { here: row[1..][..half], sides: [north, row[2..][..half], south, row[..half]] }
}

inline fn Around.neighbors(self, x: Lane32) -> [u16; 4] {
  [@sides[0][x], @sides[1][x], @sides[2][x], @sides[3][x]]
}

type Row = [[u16; half]; 2]

inline fn Field.row(self, y: Int, west: Int = 0) -> Row {
  samples = @samples[@first + y * @pitch + west..][..tile_side]
  var row: Row = [[0; half]; 2]
  for side in 0..2 {
    for x in 0..half { row[side][x] = samples[side * half + x] }
  }

  row
}

// A row and its neighbors, as it moves north. Two of the five stay in registers for the next one.
data Cross { here: Row, north: Row, east: Row, south: Row, west: Row }

inline fn Cross.south_of(heights: Field) -> Cross {
  (last, beyond) = (heights.row(tile_side - 1), heights.row(tile_side))
  Cross { here: beyond, north: last, east: beyond, south: beyond, west: beyond }
}

inline fn Cross.move_north(edit self, heights: Field, y: Lane64) {
  (@south, @here, @north) = (@here, @north, heights.row(y - 1))
  (@east, @west) = (heights.row(y, west: 1), heights.row(y, west: -1))
}

inline fn Cross.neighbors(self, side: Int, x: Lane32) -> [u16; 4] {
  [@north[side][x], @east[side][x], @south[side][x], @west[side][x]]
}

// Returns the rows where some cell in the western half passes a test, and the same for the eastern.
// The test is given a cell's ground and roof, and then its neighbors'.
inline fn rows_where(
  grounds: Field,
  roofs: Field,
  test: fn(Gap, [u16; 4], [u16; 4]) -> Bool,
) -> [u64; 2] {
  // The compiler would make a `for` into vectors that run down the columns, which is far slower.
  var rows = [u64(0); 2], y = tile_side
  var low = Cross.south_of(grounds), high = Cross.south_of(roofs)
  while y > 0 {
    y -= 1
    low.move_north(grounds, y)
    high.move_north(roofs, y)
    for side in 0..2 {
      passed = bitmask_x32(x => {
        here = Gap { ground: low.here[side][x], roof: high.here[side][x] }
        test(here, low.neighbors(side, x), high.neighbors(side, x))
      })

      rows[side] = (rows[side] <<% 1) | u64(passed != 0)
    }
  }

  rows
}

inline fn each_spot(rows: [u64; 2], visit: fn(Spot)) {
  for side in 0..2 {
    var left = rows[side]
    while left != 0 {
      visit(Spot { west: side * half, y: masks.first_set_bit(left) })
      left = masks.clear_first_set_bit(left)
    }
  }
}

inline fn set_where(edit words: Words, spot: Spot, test: fn(Lane32) -> Bool) {
  words[spot.y] |= u64(bitmask_x32(test)) << spot.west
}

inline fn keep_where(edit words: Words, spot: Spot, test: fn(Lane32) -> Bool) {
  words[spot.y] ^= u64(~bitmask_x32(test)) << spot.west
}

inline fn Sketch.allow_everything(edit self) {
  all = u64.max_value()
  for y in 0..tile_side {
    (@moves.fits[y], @lips[y]) = (all, 0)
    (@moves.north[y], @moves.east[y], @moves.south[y], @moves.west[y]) = (all, all, all, all)
  }
}

// For a tile with room to stand in every opening, this draws the moves and the lips. It returns
// false, and draws nothing, if every move is a step.
pub inline fn Sketch.draw_in_the_open(edit self, who: Character, grounds: Field) -> Bool {
  climber = Climber.of(who)
  steep = rows_where(grounds, grounds, (here, near, _) => climber.is_steep(here.ground, near))
  if (steep[0] | steep[1]) == 0 { return false }

  @allow_everything()
  each_spot(steep, spot => {
    near = grounds.around(spot)
    keep_where(edit @moves.north, spot, x => climber.can_move(near.here[x], near.sides[0][x]))
    keep_where(edit @moves.east, spot, x => climber.can_move(near.here[x], near.sides[1][x]))
    keep_where(edit @moves.south, spot, x => climber.can_move(near.here[x], near.sides[2][x]))
    keep_where(edit @moves.west, spot, x => climber.can_move(near.here[x], near.sides[3][x]))
    set_where(edit @lips, spot, x => climber.has_lip(near.here[x], near.neighbors(x)))
  })

  true
}

type Gaps { grounds: Around, roofs: Around }

inline fn Gaps.here(self, x: Lane32) -> Gap {
  Gap { ground: @grounds.here[x], roof: @roofs.here[x] }
}

inline fn Gaps.side(self, way: Int, x: Lane32) -> Gap {
  Gap { ground: @grounds.sides[way][x], roof: @roofs.sides[way][x] }
}

inline fn Gaps.neighbors(self, x: Lane32) -> [Gap; 4] {
  [@side(0, x), @side(1, x), @side(2, x), @side(3, x)]
}

inline fn gap(grounds: [u16; 4], roofs: [u16; 4], way: Int) -> Gap {
  Gap { ground: grounds[way], roof: roofs[way] }
}

// Draws everything but the trespasses.
pub inline fn Sketch.draw_under_roofs(edit self, who: Character, grounds: Field, roofs: Field) {
  tight = rows_where(grounds, roofs, (here, low, high) => {
    movement.is_tight(who, here, [
      gap(low, high, 0),
      gap(low, high, 1),
      gap(low, high, 2),
      gap(low, high, 3),
    ])
  })

  @allow_everything()
  for y in 0..tile_side { (@crouches[y], @low_ceilings[y]) = (0, 0) }
  each_spot(tight, spot => {
    near = Gaps { grounds: grounds.around(spot), roofs: roofs.around(spot) }
    keep_where(edit @moves.fits, spot, x => movement.fits(who, near.here(x)))
    set_where(
      edit @crouches,
      spot,
      x => movement.fits(who, near.here(x)) & (not movement.can_stand(who, near.here(x))),
    )
    keep_where(edit @moves.north, spot, x => movement.can_move(who, near.here(x), near.side(0, x)))
    keep_where(edit @moves.east, spot, x => movement.can_move(who, near.here(x), near.side(1, x)))
    keep_where(edit @moves.south, spot, x => movement.can_move(who, near.here(x), near.side(2, x)))
    keep_where(edit @moves.west, spot, x => movement.can_move(who, near.here(x), near.side(3, x)))
    if bitmask_x32(x => movement.may_snag(who, near.here(x), near.neighbors(x))) != 0 {
      for way in 0..4 {
        set_where(edit @lips, spot, x => movement.is_lip(who, near.here(x), near.side(way, x)))
        set_where(
          edit @low_ceilings,
          spot,
          x => movement.is_low_ceiling(who, near.here(x), near.side(way, x)),
        )
      }
    }
  })
}

// This doesn't ask whether the body fits.
pub inline fn Sketch.draw_trespasses(edit self, grounds: Field, forbidden_tops: Field) {
  @trespasses = [0; tile_side]
  each_spot([u64.max_value(); 2], spot => {
    (feet, tops) = (grounds.at(spot), forbidden_tops.at(spot))
    set_where(edit @trespasses, spot, x => tops[x] > feet[x])
  })
}
