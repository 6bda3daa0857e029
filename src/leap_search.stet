// Finds the ways that need leaps. Each has as few as it can, and then as few cells.
//
// It goes as far as it can on foot, nearest first, then leaps from all of that ground, and so on.
// A slab's rows are all alike, so a way within one is a straight line or two. That leaves only the
// cells where ways enter slabs to be searched.
import masks
import ./flood { Course, Patch, run_along }
import ./grid { Cell, Direction }
import ./leaps { Leaps }
import ./mask { tile_side }
import ./moves { Moves, Slab, bit_of }
import ./trail { Stride, Trail }

// A way that's `length` cells long. It walks from the cell of an earlier entry to `from`, and then
// makes one move or leap. A start has no earlier entry.
data Way { earlier: u32?, from: Cell, to: Cell, length: Int, turns: Int }

// Of ways that are equally long, the one that leapt sooner is best, so that a route meets a long
// ledge at its near end. After that it's the one that has fewer turns.
inline fn Way.rank(self) -> Int {
  @turns + if distance(@from, @to) > 1 { 2 * @length } else { 0 }
}

inline fn distance(from: Cell, to: Cell) -> Int { (to.x - from.x).abs() + (to.y - from.y).abs() }

// A best way into a slab, the cells there that it leads to, and the slab's entry before this one.
data Entry { way: Way, bits: u64, previous: u32? }

inline fn Entry.length_to(self, cell: Cell) -> Int? {
  if (@bits & bit_of(cell)) != 0 { @way.length + distance(@way.to, cell) } else { none }
}

// A slab's last entry, the cells that its entries lead to, and those that can't get a better way.
data Progress { latest: u32? = none, seen: u64 = 0, settled: u64 = 0 }

pub type LeapSearch {
  legal: read Moves,
  leaps: read Leaps,
  course: Course,
  waiting: Map<Int, List<Way>> = Map(),  // The ways to try, by their length.
  lengths: Heap<Int> = Heap(),           // The keys of `waiting`.
  entries: List<Entry> = [],
  slabs: List<Progress>,
  first_fresh: Size = 0,      // The entries from this one on have the most leaps so far.
  untried: List<Patch> = [],  // The ground that it has yet to leap from.
}

// The body has to fit at each start.
pub fn LeapSearch.new(
  legal: read Moves,
  leaps: read Leaps,
  course: Course,
  starts: [Cell],
) -> LeapSearch {
  var search = LeapSearch {
    legal,
    leaps,
    course,
    slabs: List.filled(legal.slabs.size, Progress {}),
  }

  for start in starts {
    search.offer(Way { earlier: none, from: start, to: start, length: 0, turns: 0 })
  }

  search.walk()
  search
}

pub fn LeapSearch.trail_to(edit self, goal: Cell) -> Trail {
  while not @is_settled(goal) {
    if @untried.is_empty() { panic("every goal can be reached") }
    @leap()
    @walk()
  }

  var ways: List<Way> = [@way_to(goal, first: 0)]
  while ways[ways.size - 1].earlier is some(number) { ways.push(@entries[number].way) }
  ways.reverse()

  var trail = Trail { start: ways[0].to, strides: [] }
  for i in 1..ways.size {
    Way { from, to, .. } = ways[i]
    trail.walk(ways[i - 1].to, from)
    if distance(from, to) > 1 {
      trail.strides.push(Stride.leap(from, to))
    } else {
      trail.walk(from, to)
    }
  }

  trail
}

inline fn LeapSearch.slab_of(self, cell: Cell) -> Size { @legal.slab_at(@legal.word_of(cell)) }

inline fn LeapSearch.is_settled(self, cell: Cell) -> Bool {
  (@slabs[@slab_of(cell)].settled & bit_of(cell)) != 0
}

// Returns the shortest way to a settled cell, whose entries are all from `first` on.
inline fn LeapSearch.way_to(self, cell: Cell, first: Size) -> Way {
  var best: Way? = none, next = @slabs[@slab_of(cell)].latest
  while next is some(number) and number >= first {
    entry = @entries[number]
    if entry.length_to(cell) is some(length) and length <= (best?.length else length) {
      best = Way { earlier: number, from: cell, to: cell, length, turns: entry.way.turns }
    }

    next = entry.previous
  }

  best else panic("an entry leads to each settled cell")
}

inline fn LeapSearch.gains_by(self, way: Way) -> Bool {
  Progress { latest, seen, settled } = @slabs[@slab_of(way.to)]
  if (seen & bit_of(way.to)) == 0 { return true }
  if (settled & bit_of(way.to)) != 0 { return false }

  var next = latest
  while next is some(number) and number >= @first_fresh {
    if @entries[number].length_to(way.to) is some(length) and length <= way.length { return false }
    next = @entries[number].previous
  }

  true
}

inline fn LeapSearch.offer(edit self, way: Way) {
  if not @gains_by(way) { return }

  edit ways = @waiting.get_or_insert(way.length, [])
  if ways.is_empty() { @lengths.push(way.length, (a, b) => a < b) }
  ways.push(way)
}

// Follows the waiting ways as far as they lead on foot.
simd fn LeapSearch.walk(edit self) {
  @first_fresh = @entries.size
  while @lengths.pop((a, b) => a < b) is some(length) {
    var ways = @waiting.swap_remove(length) else panic("each length has ways")
    ways.sort_by_int(way => way.rank())
    for way in ways {
      if @gains_by(way) { @enter(way) }
    }
  }

  for entry in @entries[@first_fresh..] {
    slab = @slab_of(entry.way.to)
    bits = @slabs[slab].seen & ~@slabs[slab].settled
    if bits != 0 { @untried.push(Patch { slab, bits }) }
    @slabs[slab].settled |= bits
  }
}

simd fn LeapSearch.leap(edit self) {
  (legal, leaps) = (@legal, @leaps)
  @untried.sort_by_int(patch => patch.slab)  // This keeps the ledges in the cache.
  for Patch { slab, bits } in @untried.take() {
    (top, end) = legal.words_in(slab)
    leaps.each_from(legal.origin_of(top), end - top, bits, @course, (from, to) => {
      if @is_settled(to) { return }

      approach = @way_to(from, @first_fresh)
      @offer(Way { ..approach, to, length: approach.length + distance(from, to) })
    })
  }
}

// Keeps a way as an entry, and offers those that go on from it into the slabs around.
inline fn LeapSearch.enter(edit self, way: Way) {
  (legal, course, cell, number) = (@legal, @course, way.to, u32(@entries.size))
  slab = @slab_of(cell)
  here = legal.slabs[slab]
  bits = run_along(here, course, bit_of(cell), ~@slabs[slab].settled)
  @slabs[slab].seen |= bits
  @entries.push(Entry { way, bits, previous: replace(edit @slabs[slab].latest, number) })

  (top, end) = legal.words_in(slab)
  origin = legal.origin_of(top)
  for (ahead, y) in [(Direction.north, origin.y), (Direction.south, origin.y + end - top - 1)] {
    next = legal.slabs[slab + ahead.dy]
    doors = bits & course.gate(here.toward(ahead), next.toward(ahead.opposite()))
    each_nearest(doors, cell.x - origin.x, next, course, x => {
      @offer(way.continued(number, Cell { x: origin.x + x, y }, ahead))
    })
  }

  for (ahead, x) in [(Direction.east, tile_side - 1), (Direction.west, 0)] {
    if ((bits >> x) & 1) == 0 { continue }

    legal.each_beside(slab, ahead, (other, first, after) => {
      back = legal.slabs[other].toward(ahead.opposite()) >> (tile_side - 1 - x)
      if (course.gate(here.toward(ahead) >> x, back) & 1) == 0 { return }

      y = cell.y.clamp(origin.y + first - top, origin.y + after - top - 1)
      @offer(way.continued(number, Cell { x: origin.x + x, y }, ahead))
    })
  }
}

// `number` is this way's own, as an entry.
inline fn Way.continued(self, number: u32, from: Cell, ahead: Direction) -> Way {
  sidestep = (from.x - @to.x) * ahead.dy + (from.y - @to.y) * ahead.dx
  Way {
    earlier: number,
    from,
    to: from.toward(ahead),
    length: @length + distance(@to, from) + 1,
    turns: @turns + if @from.toward(ahead) != @to { 1 } else if sidestep != 0 { 2 } else { 0 },
  }
}

// Visits the columns of the doors into a slab, nearest to `x` first. It leaves out those that a
// nearer one leads to, going away from `x`, since they can't be any better.
inline fn each_nearest(doors: u64, x: Int, next: Slab, course: Course, visit: fn(Int)) {
  var east = doors >> x <<% x, west = doors ^ east
  while east != 0 {
    door = masks.first_set_bit(east)
    visit(door)
    beyond = run_along(next, course, u64(1) << door, u64.max_value())
    east &= ~beyond
    if door == x { west &= ~beyond }
  }

  while west != 0 {
    door = west.bit_width() - 1
    visit(door)
    west &= ~run_along(next, course, u64(1) << door, u64.max_value())
  }
}
