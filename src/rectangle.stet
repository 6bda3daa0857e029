// A rectangle of cells, such as the part of a level that's checked, or a part that's read.
import ./grid { Cell, Extent, Side }

// Both corners are included. It needn't lie in the level.
pub data Rectangle { northwest: Cell, southeast: Cell }
  where northwest.x <= southeast.x and northwest.y <= southeast.y

pub Rectangle is Shown {
  fn text(self) -> Text { "{@northwest},{@southeast}" }
}

pub Rectangle is FromText {
  misfit = "must be a northwest cell and then a southeast one, as in 12,7,40,30"

  fn read(text: Str) -> Rectangle? {
    [x1, y1, x2, y2] = text.split(',').list() else return none
    northwest = Cell { x: try x1.to_int(), y: try y1.to_int() }
    southeast = Cell { x: try x2.to_int(), y: try y2.to_int() }
    if southeast.x < northwest.x or southeast.y < northwest.y { return none }
    Rectangle { northwest, southeast }
  }
}

pub inline fn Rectangle.at(northwest: Cell, size: Extent) -> Rectangle {
  Rectangle {
    northwest,
    southeast: Cell { x: northwest.x + size.columns - 1, y: northwest.y + size.rows - 1 },
  }
}

pub fn Rectangle.whole(level: Extent) -> Rectangle { Rectangle.at(Cell { x: 0, y: 0 }, level) }

// The cells may be any two opposite corners.
pub inline fn Rectangle.between(one: Cell, other: Cell) -> Rectangle {
  Rectangle {
    northwest: Cell { x: min(one.x, other.x), y: min(one.y, other.y) },
    southeast: Cell { x: max(one.x, other.x), y: max(one.y, other.y) },
  }
}

pub inline fn Rectangle.columns(self) -> Side { @southeast.x - @northwest.x + 1 }

pub inline fn Rectangle.rows(self) -> Side { @southeast.y - @northwest.y + 1 }

pub inline fn Rectangle.extent(self) -> Extent { Extent { columns: @columns(), rows: @rows() } }

// Returns the smallest rectangle that has both.
pub inline fn Rectangle.hull(self, other: Rectangle) -> Rectangle {
  (first, last) = (other.northwest, other.southeast)
  Rectangle {
    northwest: Cell { x: min(@northwest.x, first.x), y: min(@northwest.y, first.y) },
    southeast: Cell { x: max(@southeast.x, last.x), y: max(@southeast.y, last.y) },
  }
}

// They have to have a cell in common.
pub fn Rectangle.overlap(self, other: Rectangle) -> Rectangle {
  (first, last) = (other.northwest, other.southeast)
  Rectangle {
    northwest: Cell { x: max(@northwest.x, first.x), y: max(@northwest.y, first.y) },
    southeast: Cell { x: min(@southeast.x, last.x), y: min(@southeast.y, last.y) },
  }
}

// Returns where a cell is in a copy of the rectangle, which it may be outside.
pub inline fn Rectangle.local(self, cell: Cell) -> Cell {
  Cell { x: cell.x - @northwest.x, y: cell.y - @northwest.y }
}

pub inline fn Rectangle.has(self, cell: Cell) -> Bool {
  @northwest.x <= cell.x <= @southeast.x and @northwest.y <= cell.y <= @southeast.y
}

pub inline fn Rectangle.is_in(self, level: Extent) -> Bool {
  level.has(@northwest) and level.has(@southeast)
}

// Returns its columns among the 64 from `west` on, as the bits of a word.
pub inline fn Rectangle.columns_from(self, west: Int) -> u64 {
  claim every x in 0..64 {
    has_bit(result, x) == (@northwest.x <= west + x <= @southeast.x)
  }

  first_bits(@southeast.x + 1 - west) & ~first_bits(@northwest.x - west)
}

inline fn first_bits(count: Int) -> u64 {
  claim every x in 0..64 { has_bit(result, x) == (x < count) }

  if count >= 64 { u64.max_value() } else { (u64(1) << max(count, 0)) - 1 }
}

// Returns its rows among those from `top` up to but not including `bottom`, in the same form. If it
// has none, the first number isn't less than the second.
pub inline fn Rectangle.rows_among(self, top: Int, bottom: Int) -> (Int, Int) {
  (max(top, @northwest.y), min(bottom, @southeast.y + 1))
}
