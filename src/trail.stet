// A path from cell to cell, which nothing has checked yet.
import ./grid { Cell, Direction }

// The same move, made for some number of cells, or else one leap of that many.
pub data Stride { direction: Direction, cells: Size, is_leap: Bool = false }

pub fn Stride.leap(from: Cell, to: Cell) -> Stride {
  (dx, dy) = (to.x - from.x, to.y - from.y)
  direction = Direction.all.first_where(each => (each.dx, each.dy) == (dx.sign(), dy.sign()))
  Stride {
    direction: direction else panic("a leap is straight"),
    cells: (dx + dy).abs(),
    is_leap: true,
  }
}

pub data Trail { start: Cell, strides: List<Stride> }

// Returns the column and the row that some of the trail's moves lead to.
pub spec fn Trail.position(self, moves: Int) -> (Int, Int) {
  opaque

  position_in(@start, @strides, moves)
}

spec fn position_in(start: Cell, strides: [Stride], moves: Int) -> (Int, Int) {
  last = strides.last() else return (start.x, start.y)
  earlier = strides[..strides.size - 1]
  if moves <= length(earlier) { return position_in(start, earlier, moves) }
  last.direction.ahead(position_in(start, earlier, length(earlier)), moves - length(earlier))
}

pub spec fn length(strides: [Stride]) -> Int { strides.sum(stride => stride.cells) }

pub fn Trail.cell_count(self) -> Size { 1 + @strides.sum(stride => stride.cells) }

pub fn Trail.cells(self) -> List<Cell> {
  claim result.size == 1 + length(@strides)
  claim every i, cell in result { (cell.x, cell.y) == @position(i) }

  var cells: List<Cell> = [@start], cell = @start
  proof begins_at_its_start(self)
  for number, stride in @strides {
    invariant cells.size == 1 + length(@strides[..number]) and cell == cells[cells.size - 1]
    invariant every i, each in cells { (each.x, each.y) == @position(i) }

    proof goes_straight(self, number)
    for done in 0..stride.cells {
      invariant cells.size == 1 + length(@strides[..number]) + done
        and cell == cells[cells.size - 1]

      cell = cell.toward(stride.direction)
      cells.push(cell)
    }
  }

  cells
}

// Adds a walk over open ground from the trail's last cell, with as few turns as it can.
pub fn Trail.walk(edit self, from: Cell, to: Cell) {
  across = Stride {
    direction: if to.x < from.x { :west } else { :east },
    cells: (to.x - from.x).abs(),
  }

  down = Stride {
    direction: if to.y < from.y { :north } else { :south },
    cells: (to.y - from.y).abs(),
  }

  for stride in if @is_walking(down.direction) { [down, across] } else { [across, down] } {
    if @is_walking(stride.direction) {
      @strides[@strides.size - 1].cells += stride.cells
    } else if stride.cells > 0 {
      @strides.push(stride)
    }
  }
}

fn Trail.is_walking(self, direction: Direction) -> Bool {
  @strides.last() is some(last) and last.direction == direction and not last.is_leap
}

pub fn Trail.reversed(self) -> Trail {
  var end = @start
  for stride in @strides { end = end.toward(stride.direction, stride.cells) }
  Trail {
    start: end,
    strides: @strides.reversed()
      .map(stride => Stride { ..stride, direction: stride.direction.opposite() }),
  }
}

// Returns whether each of its cells is only flown over.
pub fn Trail.aloft(self) -> List<Bool> {
  var flags: List<Bool> = [false]
  for stride in @strides {
    flags.grow_by(stride.cells, stride.is_leap)
    flags[flags.size - 1] = false
  }

  flags
}

// Later strides don't change where the earlier ones go.
proof fn same_in_prefix(start: Cell, strides: [Stride], count: Int, moves: Int) {
  require 0 <= count <= strides.size, moves <= length(strides[..count])
  claim position_in(start, strides, moves) == position_in(start, strides[..count], moves)

  if count < strides.size {
    same_in_prefix(start, strides[..strides.size - 1], count, moves)
  }
}

pub proof fn begins_at_its_start(trail: Trail) {
  claim trail.position(0) == (trail.start.x, trail.start.y)

  same_in_prefix(trail.start, trail.strides, 0, 0)
}

pub proof fn goes_straight(trail: Trail, number: Int) {
  require 0 <= number < trail.strides.size

  spec stride = trail.strides[number]
  spec before = length(trail.strides[..number])
  claim every moves in before..before + stride.cells + 1 {
    trail.position(moves) == stride.direction.ahead(trail.position(before), moves - before)
  } by {
    same_in_prefix(trail.start, trail.strides, number + 1, moves)
  }
}
