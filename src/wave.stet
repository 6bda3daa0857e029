// The search that picks routes.
//
// It's a flood over words, with a queue. In each round it takes the words that were queued in the
// last, spreads along each one, and then pours into its neighbors to the north, south, east and
// west. A route follows the moves by which its cells were first taken, so that order shows in the
// report, and has to be kept.
import ./flood { Course, run_east, run_west }
import ./grid { Cell, Direction }
import ./mask { stack_count, tile_side }
import ./moves { Moves, bit_of }
import ./trail { Stride, Trail }

// A rectangle of words, which includes its edges. Its columns are stacks.
pub data Zone { west: Int, north: Int, east: Int, south: Int }

pub fn Zone.around(cell: Cell) -> Zone {
  Zone { west: cell.x / tile_side, north: cell.y, east: cell.x / tile_side, south: cell.y }
}

pub fn Zone.whole_level(legal: Moves) -> Zone {
  Zone { west: 0, north: 0, east: stack_count(legal.extent) - 1, south: legal.extent.rows - 1 }
}

pub fn Zone.words(self) -> Int { (@east - @west + 1) * (@south - @north + 1) }

pub fn Zone.hull(self, other: Zone) -> Zone {
  Zone {
    west: min(@west, other.west),
    north: min(@north, other.north),
    east: max(@east, other.east),
    south: max(@south, other.south),
  }
}

// The zones have to overlap.
pub fn Zone.overlap(self, other: Zone) -> Zone {
  Zone {
    west: max(@west, other.west),
    north: max(@north, other.north),
    east: min(@east, other.east),
    south: min(@south, other.south),
  }
}

pub fn Zone.grown(self, margin: Int) -> Zone {
  Zone {
    west: @west - margin,
    north: @north - margin,
    east: @east + margin,
    south: @south + margin,
  }
}

// Returns how many steps from word to word it takes to get from a cell to the zone.
pub fn Zone.distance_from(self, cell: Cell) -> Int {
  stack = cell.x / tile_side
  max(max(@west - stack, stack - @east), 0) + max(max(@north - cell.y, cell.y - @south), 0)
}

// `low` and `high` are the two bits of the direction in which each cell was first entered.
data Word { taken: u64 = 0, low: u64 = 0, high: u64 = 0 }

// A word's index in the zone, and its number in the level.
data Visit { at: Size, word: Size }

// The zone's words go down each stack in turn, with a border around them. The border is marked as
// queued from the start, so that it's never visited.
pub type Wave {
  legal: read Moves,
  course: Course,
  zone: Zone,
  pitch: Size,
  words: List<Word>,
  is_queued: List<Bool>,
  queue: List<Visit> = [],
  next: List<Visit> = [],
  pub readonly rounds: Int = 0,
}

// The body has to fit at each start. Those outside the zone are left out.
pub fn Wave.new(legal: read Moves, course: Course, zone: Zone, starts: [Cell]) -> Wave {
  require course != :either_way

  pitch = (zone.south - zone.north + 3) | 1
  size = pitch * (zone.east - zone.west + 3)
  var wave = Wave {
    legal,
    course,
    zone,
    pitch,
    words: List.filled(size, Word {}),
    is_queued: List.filled(size, false),
  }

  // A word that seems to be in the queue is never added to it.
  wave.is_queued[..pitch].fill(true)
  wave.is_queued[size - pitch..].fill(true)
  for top in 0..size by pitch {
    wave.is_queued[top] = true
    wave.is_queued[top + zone.south - zone.north + 2] = true
  }

  for start in starts {
    if zone.distance_from(start) == 0 { wave.begin_at(start) }
  }

  wave
}

fn Wave.begin_at(edit self, cell: Cell) {
  at = @index_of(cell)
  @words[at].taken |= bit_of(cell)
  if not replace(edit @is_queued[at], true) {
    @queue.push(Visit { at, word: @legal.word_of(cell) })
  }
}

inline fn Wave.index_of(self, cell: Cell) -> Size {
  (cell.x / tile_side - @zone.west + 1) * @pitch + cell.y - @zone.north + 1
}

pub fn Wave.has(self, cell: Cell) -> Bool { (@words[@index_of(cell)].taken & bit_of(cell)) != 0 }

pub fn Wave.is_over(self) -> Bool { @queue.is_empty() }

pub simd fn Wave.advance(edit self) {
  @next.grow_to(4 * @queue.size + 1, Visit { at: 0, word: 0 })
  count = if @course is :forward {
    run_round(@legal, :forward, @pitch, @queue, edit @words, edit @is_queued, edit @next)
  } else {
    run_round(@legal, :backward, @pitch, @queue, edit @words, edit @is_queued, edit @next)
  }

  @queue.clear()
  @queue.extend(@next[..count])
  @rounds += 1
}

// Returns how many words it put in `next`.
inline fn run_round(
  legal: Moves,
  course: Course,
  pitch: Size,
  queue: [Visit],
  edit words: [Word],
  edit is_queued: [Bool],
  edit next: [Visit],
) -> Size {
  require is_queued.size == words.size

  var count: Size = 0
  for Visit { at, word } in queue {
    // The words of a round are far apart, and the processor can't guess where each is heading.
    legal.prefetch_near(word)
    words.prefetch(at - 4)
    words.prefetch(at + 4)

    exits = if course is :forward { legal.exits(word) } else { legal.entries(word) }
    is_queued[at] = false
    var wet = words[at].taken
    (from_west, from_east) = (exits.east <<% 1, exits.west >> 1)
    if ((((wet <<% 1) & from_west) | ((wet >> 1) & from_east)) & ~wet) != 0 {
      eastward = run_east(wet, from_west & ~wet)
      westward = run_west(wet, from_east & ~eastward) ^ wet
      words[at].low |= (eastward ^ wet) | westward
      words[at].high |= westward
      wet = eastward | westward
      words[at].taken = wet
    }

    pours = [
      (Direction.north, at - 1, word - 1, wet & exits.north),
      (Direction.south, at + 1, word + 1, wet & exits.south),
      (Direction.east, at + pitch, word + legal.pitch, (wet & exits.east) >> 63),
      (Direction.west, at - pitch, word - legal.pitch, (wet & exits.west) <<% 63),
    ]

    for i in 0..4 {
      (direction, to, to_word, bits) = pours[i]
      edit target = words[to]
      entered = bits & ~target.taken
      if entered == 0 { continue }

      target.taken |= bits
      if (Int(direction) & 1) != 0 { target.low |= entered }
      if (Int(direction) & 2) != 0 { target.high |= entered }
      if not replace(edit is_queued[to], true) {
        next[count] = Visit { at: to, word: to_word }
        count += 1
      }
    }
  }

  count
}

// Returns the way that the wave came to a cell.
pub fn Wave.trail_to(self, goal: Cell, is_start: fn(Cell) -> Bool) -> Trail {
  require @has(goal)

  var strides = List<Stride>(), cell = goal
  loop {
    // A start was never entered, so its direction reads as north.
    word = @words[@index_of(cell)]
    direction =
      Direction.all[Int((word.low & bit_of(cell)) != 0) + 2 * Int((word.high & bit_of(cell)) != 0)]
    if direction is :north and is_start(cell) { break }

    if edit strides.last() is some(last) and last.direction == direction {
      last.cells += 1
    } else {
      strides.push(Stride { direction, cells: 1 })
    }

    cell = cell.toward(direction.opposite())
  }

  strides.reverse()
  Trail { start: cell, strides }
}
