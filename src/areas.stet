// Splits cells into connected areas, so that each is reported once.
import ./flood { Flood, Patch, run_east }
import ./grid { Cell }
import ./mask { Mask, Run, tile_side }
import ./moves { Moves }
import ./rectangle { Rectangle }

// `first` is the area's first cell in reading order. The corners are those of the box around it.
pub data Area { first: Cell, cells: Int, northwest: Cell, southeast: Cell }

// The same cells of a word, in each of some rows. `origin` is the first row's bit 0.
inline fn Area.new(origin: Cell, bits: u64, rows: Int) -> Area {
  first = Cell { ..origin, x: origin.x + bits.trailing_zeros() }
  southeast = Cell { x: origin.x + bits.bit_width() - 1, y: origin.y + rows - 1 }
  Area { first, cells: bits.count_ones() * rows, northwest: first, southeast }
}

inline fn Area.absorb(edit self, other: Area) {
  is_earlier =
    (other.first.y < @first.y) | ((other.first.y == @first.y) & (other.first.x < @first.x))
  @first = Cell {
    x: if is_earlier { other.first.x } else { @first.x },
    y: min(@first.y, other.first.y),
  }

  @cells += other.cells
  @northwest = Cell { x: min(@northwest.x, other.northwest.x), y: @first.y }
  @southeast = Cell {
    x: max(@southeast.x, other.southeast.x),
    y: max(@southeast.y, other.southeast.y),
  }
}

// How many areas there are, and the largest of them. Ties are in reading order.
pub data Ranking {
  total: Int = 0,
  largest: List<Area> = [],
  starts: Map<Cell, List<Cell>> = Map(),  // Those in each area that has any, by its first cell.
}

pub fn Ranking.starts_in(self, area: Area) -> List<Cell> { @starts.get(area.first) else [] }

fn Ranking.add(edit self, area: Area, limit: Size) {
  @total += 1
  if @total > limit and (limit == 0 or area.cells < @largest[limit - 1].cells) { return }

  // The first `limit` are kept sorted, so that most areas are turned away above.
  @largest.push(area)
  if @total == limit or @largest.size == 2 * limit { @settle(limit) }
}

fn Ranking.settle(edit self, limit: Size) {
  @largest.sort_by(area => (-area.cells, area.first.y, area.first.x))
  @largest.truncate(limit)
}

// Joins cells that have a move between them, in either direction. `cells` has a word for each slab,
// and those that aren't in the rectangle are left out.
pub simd fn linked(cells: [u64], within: Rectangle, legal: Moves, limit: Size) -> Ranking {
  var water = Flood.over(cells, within, legal, :either_way), found = Ranking {}
  for slab in 0..legal.slabs.size {
    while water.dry[slab] != 0 {
      seed = Patch { slab, bits: lowest_bit(water.dry[slab]) }
      var area = Area { ..area_of(seed, within, legal), cells: 0 }
      water.spread(seed, :either_way, wet => area.absorb(area_of(wet, within, legal)))
      found.add(area, limit)
    }
  }

  found.settle(limit)
  found
}

inline fn lowest_bit(bits: u64) -> u64 { bits & (u64(0) -% bits) }

inline fn area_of(patch: Patch, within: Rectangle, legal: Moves) -> Area {
  (origin, rows) = legal.part_of(patch.slab, within)
  Area(origin, patch.bits, rows)
}

// Joins cells that touch at a side or a corner. It goes a band at a time, and only remembers the
// areas that reach the bottom of the last one. So nobody can ask later which area a cell is in, and
// it finds that for each of `starts` as it goes.
pub simd fn touching(cells: Mask, limit: Size, starts: [Cell] = []) -> Ranking {
  var found = Ranking {}, forest = Forest {}, spare = Forest {}
  var above = List<Piece>(), below = List<Piece>(), pieces = List<Piece>()
  for band, runs in cells.bands {
    forest.plant(runs, band, edit pieces)
    forest.join_across(above, pieces)
    for start in starts {
      if start.y / tile_side == band
          and pieces.first_where(each => each.has(start)) is some(piece) {
        forest.starts.push((start, piece.tree))
      }
    }

    // Areas that go on into the next band move to its forest, and the others are finished.
    below.clear()
    for each in pieces {
      if each.bottom == tile_side {
        below.push(Piece { ..each, tree: forest.move(each.tree, edit spare) })
      }
    }

    forest.pass_starts(edit spare, edit found)
    forest.fell(area => found.add(area, limit))
    swap(edit forest, edit spare)
    swap(edit above, edit below)
  }

  forest.pass_starts(edit spare, edit found)
  forest.fell(area => found.add(area, limit))
  found.settle(limit)
  found
}

// A solid rectangle of a tile. It includes its west and east columns, and not its bottom row.
data Piece { west: Int, east: Int, top: u8, bottom: u8, tree: Size }

inline fn Piece.is_near(self, other: Piece) -> Bool {
  (@west <= other.east + 1) & (other.west <= @east + 1)
}

// The cell has to be in the piece's band.
inline fn Piece.has(self, cell: Cell) -> Bool {
  @west <= cell.x <= @east and @top <= cell.y % tile_side < @bottom
}

// A union-find forest, with an area at each root. Each start in those comes with its tree.
data Forest { trees: List<Tree> = [], starts: List<(Cell, Size)> = [] }

data Tree { parent: Size, area: Area, moved_to: Int = -1 }

inline fn Forest.root(edit self, tree: Size) -> Size {
  var at = tree
  while @trees[at].parent != at {
    @trees[at].parent = @trees[@trees[at].parent].parent
    at = @trees[at].parent
  }

  at
}

inline fn Forest.join(edit self, one: Size, other: Size) {
  (kept, lost) = (@root(one), @root(other))
  if kept == lost { return }

  @trees[lost].parent = kept
  @trees[kept].area.absorb(@trees[lost].area)
}

// Cuts a band's runs into pieces, and joins those that touch.
inline fn Forest.plant(edit self, runs: [Run], band: Int, edit pieces: List<Piece>) {
  pieces.clear()

  // These go through the pieces that come before this one in its own tile, and in the last.
  var over: Size = 0, beside: Size = 0, tile_start: Size = 0, stack = -2
  for run in runs {
    origin = Cell { x: Int(run.stack) * tile_side, y: band * tile_side + run.top }
    run_start = pieces.size
    if run.stack != stack {
      beside = if run.stack == stack + 1 { tile_start } else { run_start }
      (over, tile_start, stack) = (run_start, run_start, run.stack)
    } else if pieces[over].bottom != run.top {
      over = run_start
    }

    var left = run.bits
    while left != 0 {
      bits = run_east(lowest_bit(left), left)
      left ^= bits
      area = Area(origin, bits, Int(run.bottom) - run.top)
      var next = Piece {
        west: area.first.x,
        east: area.southeast.x,
        top: run.top,
        bottom: run.bottom,
        tree: @trees.size,
      }

      var is_joined = false
      for other in pieces[over..run_start] {
        if not other.is_near(next) { continue }
        if is_joined {
          @join(next.tree, other.tree)
        } else {
          (next.tree, is_joined) = (@root(other.tree), true)
          @trees[next.tree].area.absorb(area)
        }
      }

      if not is_joined { @trees.push(Tree { parent: next.tree, area }) }
      if (bits & 1) != 0 {
        while beside < tile_start and pieces[beside].bottom < run.top { beside += 1 }
        for other in pieces[beside..tile_start] {
          if other.top > run.bottom { break }
          if other.is_near(next) { @join(other.tree, next.tree) }
        }
      }

      pieces.push(next)
    }

    over = run_start
  }
}

// Joins the pieces on the bottom row of one band to those on the top row of the next.
inline fn Forest.join_across(edit self, above: [Piece], pieces: [Piece]) {
  var first = 0
  for each in pieces {
    if each.top != 0 { continue }

    while first < above.size and above[first].east + 1 < each.west { first += 1 }
    for other in above[first..] {
      if not other.is_near(each) { break }
      @join(other.tree, each.tree)
    }
  }
}

// Moves a tree's area to another forest, unless it's already there, and returns its number there.
inline fn Forest.move(edit self, tree: Size, edit to: Forest) -> Size {
  edit root = @trees[@root(tree)]
  if root.moved_to < 0 {
    root.moved_to = to.trees.size
    to.trees.push(Tree { parent: to.trees.size, area: root.area })
  }

  root.moved_to
}

// Sends each start after its area if that was moved, and otherwise to the ranking.
fn Forest.pass_starts(edit self, edit next: Forest, edit found: Ranking) {
  for (start, tree) in @starts.take() {
    root = @trees[@root(tree)]
    if root.moved_to >= 0 {
      next.starts.push((start, root.moved_to))
    } else {
      found.starts.get_or_insert(root.area.first, []).push(start)
    }
  }
}

// Visits each area that wasn't moved, and leaves the forest empty.
inline fn Forest.fell(edit self, visit: fn(Area)) {
  for i, tree in @trees {
    if (tree.parent == i) & (tree.moved_to < 0) { visit(tree.area) }
  }

  @trees.clear()
}
