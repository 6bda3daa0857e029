// A flood fill that moves 64 cells at a time.
import ./flood { run_east, run_west }
import ./grid { Direction }
import ./links { Links }
import ./bitmap { Bits, Bitmap, words_per_row }

pub type Flood {
  pub readonly dry: Bitmap,  // The cells that the flood may still take.
  stride: Size,
  fresh: List<u64>,    // The cells that it has taken, but not yet spread from.
  queue: Deque<Size>,  // Each word that has fresh cells is here once.
}

pub fn Flood.over(take ground: Bitmap) -> Flood {
  fresh = List.filled(ground.words.size, u64(0))
  Flood { stride: words_per_row(ground.extent), fresh, queue: Deque(), dry: ground }
}

// Takes those of the cells that are still dry, and returns them.
pub inline fn Flood.pour(edit self, index: Size, bits: u64) -> Bits {
  taken = bits & @dry.words[index]
  if taken != 0 {
    if @fresh[index] == 0 { @queue.push_back(index) }
    @fresh[index] |= taken
    @dry.words[index] ^= taken
  }

  Bits { index, bits: taken }
}

// Spreads as far as the links lead. Each cell that's taken is passed to `arrive` once, with the
// move that led to it from a cell that was taken earlier.
pub fn Flood.follow(edit self, moves: Links, arrive: fn(Bits, Direction)) {
  while @queue.pop_front() is some(index) {
    var wet = replace(edit @fresh[index], 0)

    east_exits = moves.exits(:east).words[index]
    to_east = run_east(wet, (east_exits <<% 1) & @dry.words[index]) ^ wet
    @dry.words[index] ^= to_east
    arrive(Bits { index, bits: to_east }, :east)

    west_exits = moves.exits(:west).words[index]
    to_west = run_west(wet, (west_exits >> 1) & @dry.words[index]) ^ wet
    @dry.words[index] ^= to_west
    arrive(Bits { index, bits: to_west }, :west)

    wet |= to_east | to_west
    northward = wet & moves.exits(:north).words[index]
    southward = wet & moves.exits(:south).words[index]
    eastward = (wet & east_exits) >> 63
    westward = (wet & west_exits) <<% 63
    if northward != 0 { arrive(@pour(index - @stride, northward), :north) }
    if southward != 0 { arrive(@pour(index + @stride, southward), :south) }
    if eastward != 0 { arrive(@pour(index + 1, eastward), :east) }
    if westward != 0 { arrive(@pour(index - 1, westward), :west) }
  }
}
