// A flood fill that moves a slab at a time.
import ./grid { Cell }
import ./leaps { Leaps }
import ./moves { Moves, Slab, bit_of }
import ./rectangle { Rectangle }

// Whether a flood goes the way that moves do, or against them.
pub type Course = forward | backward | either_way

// Some cells of a slab, in each of its rows.
pub data Patch { slab: Size, bits: u64 }

inline fn Patch.at(cell: Cell, legal: Moves) -> Patch {
  Patch { slab: legal.slab_at(legal.word_of(cell)), bits: bit_of(cell) }
}

pub type Flood {
  legal: read Moves,
  leaps: read Leaps?,
  within: Rectangle,
  pub readonly course: Course,
  pub dry: List<u64>,  // For each slab, the cells that the flood may still take.

  // It has taken these, but not yet spread from them. It finishes a stack before it goes on to the
  // next, and keeps going one way for as long as it can, so that it reads memory nearly in order.
  fresh: List<Patch> = [],
  to_east: List<Patch> = [],
  to_west: List<Patch> = [],
}

// Keeps to the cells of `ground` that are in a rectangle. `ground` has a word for each slab.
//
// A patch may still have rows outside it. They add no way on foot, since two slabs that are side by
// side, and both partly in the rectangle, are also side by side in it. They could add a leap.
pub fn Flood.over(ground: [u64], within: Rectangle, legal: read Moves, course: Course) -> Flood {
  var dry = List.filled(ground.size, u64(0))
  legal.each_slab_in(within, (slab, columns, _) => { dry[slab] = ground[slab] & columns })
  Flood { legal, leaps: legal.leaps, within, course, dry }
}

pub fn Flood.everywhere(legal: read Moves, course: Course) -> Flood {
  dry = List.filled(legal.slabs.size, u64.max_value())
  Flood { legal, leaps: legal.leaps, within: Rectangle.whole(legal.extent), course, dry }
}

pub fn Flood.on_foot(legal: read Moves, course: Course) -> Flood {
  Flood { ..Flood.everywhere(legal, course), leaps: none }
}

pub fn Flood.has(self, cell: Cell) -> Bool {
  (@dry[@legal.slab_at(@legal.word_of(cell))] & bit_of(cell)) == 0
}

// The body has to fit at each of the cells.
pub simd fn Flood.spread_from(edit self, cells: [Cell]) {
  for cell in cells {
    seed = Patch.at(cell, @legal)
    match @course {
      :forward => @spread(seed, :forward, _ => {})
      :backward => @spread(seed, :backward, _ => {})
      :either_way => @spread(seed, :either_way, _ => {})
    }
  }
}

// Spreads as far as the moves lead. Each cell that's taken is passed to `visit` once.
pub inline fn Flood.spread(edit self, seed: Patch, course: Course, visit: fn(Patch)) {
  pour(@legal, course, seed, edit @dry, edit @fresh)
  var is_going_east = true
  while not @fresh.is_empty() {
    while @fresh.pop() is some(wet) {
      visit(wet)
      @spill(wet, course)
    }

    is_going_east = if is_going_east { not @to_east.is_empty() } else { @to_west.is_empty() }
    if is_going_east { swap(edit @fresh, edit @to_east) } else { swap(edit @fresh, edit @to_west) }
  }
}

inline fn Flood.spill(edit self, wet: Patch, course: Course) {
  legal = @legal
  slabs = legal.slabs[..]
  here = slabs[wet.slab]
  (above, below) = (wet.slab - 1, wet.slab + 1)
  northward = wet.bits & course.gate(here.north, slabs[above].south)
  southward = wet.bits & course.gate(here.south, slabs[below].north)
  pour(legal, course, Patch { slab: above, bits: northward }, edit @dry, edit @fresh)
  pour(legal, course, Patch { slab: below, bits: southward }, edit @dry, edit @fresh)

  if (wet.bits & 1) != 0 {
    legal.each_beside(wet.slab, :west, (slab, _, _) => {
      bits = course.gate(here.west <<% 63, slabs[slab].east) & (u64(1) << 63)
      pour(legal, course, Patch { slab, bits }, edit @dry, edit @to_west)
    })
  }

  if (wet.bits >> 63) != 0 {
    legal.each_beside(wet.slab, :east, (slab, _, _) => {
      bits = course.gate(here.east >> 63, slabs[slab].west) & 1
      pour(legal, course, Patch { slab, bits }, edit @dry, edit @to_east)
    })
  }

  if @leaps is some(leaps) { @leap_from(wet, leaps, course) }
}

fn Flood.leap_from(edit self, wet: Patch, leaps: Leaps, course: Course) {
  (legal, within) = (@legal, @within)
  (origin, rows) = legal.part_of(wet.slab, within)
  leaps.each_from(origin, rows, wet.bits, course, (_, cell) => {
    if within.has(cell) {
      pour(legal, course, Patch.at(cell, legal), edit @dry, edit @fresh)
    }
  })
}

// The cells that the flood may cross at, given those with a move there and those with one back.
pub inline fn Course.gate(self, there: u64, back: u64) -> u64 {
  match self {
    :forward => there
    :backward => back
    :either_way => there | back
  }
}

// Takes those of the cells that are still dry, and all that they lead to in the same slab.
inline fn pour(
  legal: Moves,
  course: Course,
  onto: Patch,
  edit dry: [u64],
  edit fresh: List<Patch>,
) {
  open = dry[onto.slab]
  seeds = onto.bits & open
  if seeds == 0 { return }

  wet = run_along(legal.slabs[onto.slab], course, seeds, open)
  dry[onto.slab] = open ^ wet
  fresh.push(Patch { ..onto, bits: wet })
}

// Returns the seeds, and all the open cells that they lead to in a row of a slab.
pub inline fn run_along(slab: Slab, course: Course, seeds: u64, open: u64) -> u64 {
  run_east(seeds, course.gate(slab.east <<% 1, slab.west) & open)
    | run_west(seeds, course.gate(slab.west >> 1, slab.east) & open)
}

// Extends each seed eastward for as long as the cells are open. Adding a bit to a run of ones
// carries along all of it.
pub inline fn run_east(seeds: u64, open: u64) -> u64 {
  claim every i in 0..64 {
    has(result, i) == (has(seeds, i) or (has(open, i) and has(result, i - 1)))
  } by bits

  next = (seeds <<% 1) & open
  seeds | next | (((open +% next) ^ open) & open)
}

// Each round doubles the distance that's covered, as in a Kogge-Stone adder.
pub inline fn run_west(seeds: u64, open: u64) -> u64 {
  claim every i in 0..64 {
    has(result, i) == (has(seeds, i) or (has(open, i) and has(result, i + 1)))
  } by bits

  var filled = seeds, clear = open
  for round in 0..6 {
    filled |= clear & (filled >> (1 << round))
    clear &= clear >> (1 << round)
  }

  filled
}

spec fn has(word: u64, bit: Int) -> Bool { 0 <= bit < 64 and ((word >> bit) & 1) == 1 }
