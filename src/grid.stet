// Cells, and rectangles of 16-bit samples.

// x counts columns from the west edge, and y counts rows from the north edge. Both start at 0.
pub data Cell { x: Int, y: Int }

pub Cell is Shown {
  fn text(self) -> Text { "{@x},{@y}" }
}

pub Cell is FromText {
  misfit = "must be a column and a row, as in 12,7"

  fn read(text: Str) -> Cell? {
    (x, y) = text.cut(',')
    Cell { x: try x.to_int(), y: try (try y).to_int() }
  }
}

pub table Direction | dx: Int | dy: Int {
  north             | 0       | -1
  east              | 1       | 0
  south             | 0       | 1
  west              | -1      | 0
}

pub fn Direction.opposite(self) -> Direction {
  match self {
    :north => :south
    :east => :west
    :south => :north
    :west => :east
  }
}

pub fn Direction.sides(self) -> [Direction; 2] {
  if self is :north | :south { [:east, :west] } else { [:north, :south] }
}

pub spec fn Direction.ahead(self, from: (Int, Int), cells: Int) -> (Int, Int) {
  match self {
    :north => (from.0, from.1 - cells)
    :east => (from.0 + cells, from.1)
    :south => (from.0, from.1 + cells)
    :west => (from.0 - cells, from.1)
  }
}

pub inline fn Cell.toward(self, direction: Direction, cells: Size = 1) -> Cell {
  require Int.min_value() + cells <= @x <= Int.max_value() - cells
  require Int.min_value() + cells <= @y <= Int.max_value() - cells

  Cell { x: @x + direction.dx * cells, y: @y + direction.dy * cells }
}

pub type Side = Size where it >= 1

pub data Extent { columns: Side, rows: Side }

pub Extent is Shown {
  fn text(self) -> Text { "{@columns} x {@rows}" }
}

pub fn Extent.has(self, cell: Cell) -> Bool { 0 <= cell.x < @columns and 0 <= cell.y < @rows }

// The samples are stored row by row, from the north.
pub data Grid { extent: Extent, samples: List<u16> }
  where samples.size == extent.columns * extent.rows

pub spec fn Grid.has(self, x: Int, y: Int) -> Bool {
  0 <= x < @extent.columns and 0 <= y < @extent.rows
}

pub spec fn Grid.at_or(self, x: Int, y: Int, outside: u16) -> u16 {
  if @has(x, y) { @at(x, y) } else { outside }
}

// Whether another grid is a rectangle of this one's cells.
pub spec fn Grid.has_part(self, northwest: Cell, part: Grid) -> Bool {
  every y in 0..part.extent.rows {
    every x in 0..part.extent.columns {
      @has(northwest.x + x, northwest.y + y)
        and part.at(x, y) == @at(northwest.x + x, northwest.y + y)
    }
  }
}

pub fn Grid.at(self, x: Int, y: Int) -> u16 {
  require @extent.has(Cell { x, y })

  @samples[y * @extent.columns + x]
}

pub fn Grid.row(self, y: Int) -> [u16] {
  require 0 <= y < @extent.rows
  claim result.size == @extent.columns
  claim every x in 0..@extent.columns { result[x] == @at(x, y) }

  @samples[y * @extent.columns..(y + 1) * @extent.columns]
}

// Whether these samples begin with the first `rows` rows of a rectangle.
pub spec fn Grid.has_rows(self, corner: Cell, columns: Int, rows: Int, samples: [u16]) -> Bool {
  every y in 0..rows {
    every x in 0..columns {
      @has(corner.x + x, corner.y + y)
        and samples.get(y * columns + x) == @at(corner.x + x, corner.y + y)
    }
  }
}
