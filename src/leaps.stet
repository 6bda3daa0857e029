// The legal leaps of one character, everywhere in a level.
//
// One ledge can have over a hundred landings each way, so the leaps themselves aren't kept. They're
// worked out from the ledges as they're needed.
import ./character { Character }
import ./flood { Course }
import ./grid { Cell, Extent }
import ./ledges { Ledge, Ledges, each_column }
import ./mask { band_count, each_bit, stack_count, tile_side }
import ./movement { opening }
import ./moves { bit_of }

// The rows and columns have just the ledges that are in `ends`, where some leap begins or ends.
pub type Leaps {
  who: Character,
  rows: List<List<Ledge>>,
  columns: List<List<Ledge>>,
  pub readonly ends: Ends,
}

// Returns none if the character has no leap anywhere. `bands` has all of the level's.
pub fn Leaps.of(extent: Extent, who: Character, bands: [Ledges]) -> Leaps? {
  if bands.all(band => band.rows.is_empty()) { return none }

  rows = bands.flat_map(band => band.rows.map(row => ends_among(row, who)))
  var columns = List<List<Ledge>>()
  each_column(bands, stack_count(extent), column => columns.push(ends_among(column, who)))
  if rows.all(row => row.is_empty()) and columns.all(column => column.is_empty()) { return none }

  var ends = Ends(extent)
  for y, row in rows {
    for ledge in row { ends.add(Cell { x: ledge.at, y }, is_in_row: true) }
  }

  for x, column in columns {
    for ledge in column { ends.add(Cell { x, y: ledge.at }, is_in_row: false) }
  }

  Leaps { who, rows, columns, ends }
}

// Leaves out the ledges that no leap begins or ends on, which are usually most of them.
fn ends_among(line: [Ledge], who: Character) -> List<Ledge> {
  var is_end = List.filled(line.size, false), kept = List<Ledge>(), approach = ledges.boundless
  for i, ledge in line {
    each_partner(line, i, 1, who, :either_way, other => {
      (is_end[i], is_end[other]) = (true, true)
    })

    approach = opening(approach, ledge.approach)
    if is_end[i] {
      kept.push(Ledge { ..ledge, approach: replace(edit approach, ledge.gap) })
    }
  }

  kept
}

// Visits the number of each ledge that a leap joins to one, going along a line by 1 or by -1.
inline fn each_partner(
  line: [Ledge],
  number: Int,
  step: Int,
  who: Character,
  course: Course,
  visit: fn(Int),
) {
  here = line[number]
  if not here.faces(step) { return }

  var flight = here.gap, other = number + step
  while line.get(other) is some(there) and (Int(there.at) - here.at) * step <= who.leap {
    flight = opening(flight, line[max(other, other - step)].approach)
    goes = movement.can_fly(who, here.gap, there.gap, flight)
    comes = movement.can_fly(who, there.gap, here.gap, flight)
    if there.faces(-step) & (course.gate(u64(goes), u64(comes)) != 0) { visit(other) }
    other += step
  }
}

// Visits each of some cells with each cell that a leap joins it to. They're the same bits of a word
// in some rows of one tile, and `origin` is the first row's bit 0.
pub inline fn Leaps.each_from(
  self,
  origin: Cell,
  rows: Int,
  bits: u64,
  course: Course,
  visit: fn(Cell, Cell),
) {
  words = @ends.tiles[@ends.tile_of(origin)][..]
  if words.is_empty() { return }

  for i, (in_row, in_column) in words[origin.y % tile_side..][..rows] {
    each_bit(bits & (in_row | in_column), bit => {
      from = Cell { x: origin.x + bit, y: origin.y + i }
      if (in_row & bit_of(from)) != 0 {
        @each_along(@rows[from.y], from.x, course, x => visit(from, Cell { ..from, x }))
      }

      if (in_column & bit_of(from)) != 0 {
        @each_along(@columns[from.x], from.y, course, y => visit(from, Cell { ..from, y }))
      }
    })
  }
}

// The line has to have a ledge at that place.
inline fn Leaps.each_along(self, line: [Ledge], at: Int, course: Course, visit: fn(Int)) {
  number = line.partition_point(ledge => ledge.at < at)
  for step in [-1, 1] {
    each_partner(line, number, step, @who, course, other => visit(line[other].at))
  }
}

// The cells that end a leap along their row, and those that end one along their column, as a pair
// of words for each row of a tile. A tile has no words until it has such a cell.
pub type Ends { stacks: Size, tiles: List<List<(u64, u64)>> }

fn Ends.new(extent: Extent) -> Ends {
  stacks = stack_count(extent)
  Ends { stacks, tiles: List.filled(stacks * band_count(extent), []) }
}

inline fn Ends.tile_of(self, cell: Cell) -> Int {
  cell.y / tile_side * @stacks + cell.x / tile_side
}

fn Ends.add(edit self, cell: Cell, is_in_row: Bool) {
  edit words = @tiles[@tile_of(cell)]
  words.grow_to(tile_side, (0, 0))
  edit pair = words[cell.y % tile_side]
  if is_in_row { pair.0 |= bit_of(cell) } else { pair.1 |= bit_of(cell) }
}

// Returns those of either sort in the word that has a cell.
pub inline fn Ends.word(self, cell: Cell) -> u64 {
  words = @tiles[@tile_of(cell)][..]
  if words.is_empty() { 0 } else { words[cell.y % tile_side].0 | words[cell.y % tile_side].1 }
}
