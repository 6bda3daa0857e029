// Finds a jut by its shape, which is a bump on a straight wall, from the level's own cells.
//
// Where a body fits doesn't show them all, since two bumps with less than its width between them
// keep it out just as one long one does. So at each cell where it's cornered, we look for this:
//
//     ##??##    # is wall, . isn't, and ? may be either. The top row may lack one of its ends.
//     ?@##.?    The body comes from the left, and its front corner is at the @.
//     ?....?    The bump is no longer than the body is wide.
import ./character { Character }
import ./grid { Cell, Direction, Side }
import ./level { overhang }
import ./mask { Run, add_run, bits_where, each_bit, tile_side }
import ./movement { Gap }
import ./moves { Slab, TileMoves }
import ./ring { Ring }

// A band's cells where a bump stops the body, for each direction that it may be going in.
pub data JutShapes { ahead: [List<Run>; 4] = [[], [], [], []] }

// Returns how many cells further than a neighbor's footprint we may have to look.
pub fn lookahead(width: Side) -> Size { width + 1 }

// A level's single cells, around the tiles that are being surveyed.
pub data Cells { floors: read Ring, ceilings: read Ring }

inline fn Cells.gap(self, cell: Cell) -> Gap {
  if not @floors.layer.layout.extent.has(cell) { return movement.solid }
  Gap { ground: @floors.at(cell), roof: @ceilings.at(cell) }
}

// Adds a tile after all the others in a band. `gap_at` takes a column and a row of the tile.
pub inline fn JutShapes.add_tile(
  edit self,
  who: Character,
  tile: TileMoves,
  stack: Size,
  band: Size,
  cells: Cells,
  gap_at: fn(Int, Int) -> Gap,
) {
  var corners = [u64(0); tile_side], rows: u64 = 0
  for y in 0..tile_side {
    corners[y] = tile.fits[y] & ~(tile.north[y] & tile.south[y]) & ~(tile.east[y] & tile.west[y])
    rows |= u64(corners[y] != 0) << y
  }

  each_bit(rows, y => {
    for ahead in Direction.all {
      caught = cornered_where(corners[y], tile.exits(y), ahead, (x, wall) => {
        center = Cell { x: stack * tile_side + x, y: band * tile_side + y }
        cells.has_bump(who, center, gap_at(x, y), ahead, wall)
      })

      add_run(edit @ahead[Int(ahead)], Run(caught, stack, y, y + 1))
    }
  })
}

// Returns those of a row's cells that have no move ahead, nor to a side for which the test passes.
inline fn cornered_where(
  row: u64,
  exits: Slab,
  ahead: Direction,
  test: fn(Int, Direction) -> Bool,
) -> u64 {
  var passed: u64 = 0
  for wall in ahead.sides() {
    passed |= bits_where(row & ~exits.toward(ahead) & ~exits.toward(wall), x => test(x, wall))
  }

  passed
}

fn Cells.has_bump(
  self,
  who: Character,
  center: Cell,
  body: Gap,
  ahead: Direction,
  wall: Direction,
) -> Bool {
  corner = Cell {
    x: center.x + if ahead.dx + wall.dx > 0 { who.width / 2 } else { -overhang(who.width) },
    y: center.y + if ahead.dy + wall.dy > 0 { who.width / 2 } else { -overhang(who.width) },
  }

  is_bump(who.width, (along, out) => {
    movement.is_wall(who, body, @gap(Cell {
      x: corner.x + along * ahead.dx - out * wall.dx,
      y: corner.y + along * ahead.dy - out * wall.dy,
    }))
  })
}

// `is_wall` takes how far a cell is ahead of the body's corner, and how far out from the wall.
inline fn is_bump(width: Side, is_wall: fn(Int, Int) -> Bool) -> Bool {
  var length = 0
  while is_wall(length + 1, 0) {
    length += 1
    if length > width or is_wall(length, 1) { return false }
  }

  length > 0
    and not (is_wall(0, 1) or is_wall(length + 1, 1))
    and is_wall(0, -1)
    and is_wall(length + 1, -1)
    and (is_wall(-1, -1) or is_wall(length + 2, -1))
}
