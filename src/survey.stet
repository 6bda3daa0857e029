// Works out where one character fits, and which moves it can make, for every cell of a level.
//
// Each core sweeps down a band of rows. It keeps only three rows of gaps, and turns them into bits
// as it goes, so no grid of heights is ever written back to memory.
import masks { bitmask_x64 }
import parallel
import ./character { Character }
import ./grid { Direction, Extent, Side }
import ./level { Level, overhang }
import ./links { Links }
import ./bitmap { Bitmap, cells_per_word, words_per_row }
import ./movement { Gap, solid }
import ./sliding { Slider }

// What's known of 64 cells side by side, laid out as in a mask's word.
pub data Strip {
  fits: u64 = 0,
  stands: u64 = 0,
  trespasses: u64 = 0,  // The body fits, and rests on a forbidden cell.
  lips: u64 = 0,
  low_ceilings: u64 = 0,
  exits: [u64; 4] = [0; 4],  // For each direction, the cells from which that move is legal.
}

pub data Survey { extent: Extent, strips: List<Strip> }

pub fn Survey.mask(self, pick: pure fn(Strip) -> u64) -> Bitmap {
  Bitmap { extent: @extent, words: parallel.map(@strips, pick) }
}

pub fn Survey.links(self) -> Links { Links(way => @mask(strip => strip.exits[Int(way)])) }

pub fn Survey.of(place: Level, who: Character) -> Survey {
  extent = place.extent()
  stride = words_per_row(extent)
  var strips = List.filled(stride * extent.rows, Strip {})
  if who.width > min(extent.columns, extent.rows) { return Survey { extent, strips } }

  // A band reads a footprint's worth of extra rows, so it should be a good deal taller than that.
  band_rows = max(64, 4 * who.width)
  strips.parallel_chunks(band_rows * stride, (first, edit band) => {
    var sweep = Sweep(place, who.width, first / stride)
    for at in 0..band.size by stride {
      sweep.advance()
      sweep.survey_row(who, edit band[at..at + stride])
    }
  })

  Survey { extent, strips }
}

// The gaps along one row. Column x is at index x + 1, and solid cells pad both ends, so that whole
// strips and their neighbors can be read with no special cases.
type GapRow { ground: List<u16>, roof: List<u16>, forbidden_top: List<u16> }

fn GapRow.new(extent: Extent) -> GapRow {
  size = words_per_row(extent) * cells_per_word + 2
  GapRow {
    ground: List.filled(size, solid.ground),
    roof: List.filled(size, solid.roof),
    forbidden_top: List.filled(size, u16(0)),
  }
}

// The gaps of one strip.
type GapLanes { ground: [u16], roof: [u16] }
  where ground.size == cells_per_word and roof.size == cells_per_word

inline fn GapRow.lanes_from(self, column: Int) -> GapLanes {
  at = column + 1
  GapLanes { ground: @ground[at..at + cells_per_word], roof: @roof[at..at + cells_per_word] }
}

inline fn GapLanes.gap(self, lane: masks.Lane64) -> Gap {
  Gap { ground: @ground[lane], roof: @roof[lane] }
}

type Sweep {
  extent: Extent,
  width: Side,
  floors: Slider,
  ceilings: Slider,
  forbidden_tops: Slider?,
  next_top: Int,  // The northmost row under the footprints that will be measured next.
  north: GapRow,
  middle: GapRow,
  south: GapRow,
}

// The first `advance` puts `first_row` in the middle.
fn Sweep.new(place: read Level, width: Side, first_row: Size) -> Sweep {
  extent = place.extent()
  next_top = first_row - 1 - overhang(width)
  first_top = max(next_top, 0)
  var sweep = Sweep {
    extent,
    width,
    floors: Slider(place.floor, :highest, width, first_top),
    ceilings: Slider(place.ceiling, :lowest, width, first_top),
    forbidden_tops: if place.forbidden_tops is some(tops) {
      Slider(tops, :highest, width, first_top)
    } else {
      none
    },
    next_top,
    north: GapRow(extent),
    middle: GapRow(extent),
    south: GapRow(extent),
  }

  sweep.advance()
  sweep.advance()
  sweep
}

fn Sweep.advance(edit self) {
  swap(edit @north, edit @middle)
  swap(edit @middle, edit @south)

  if 0 <= @next_top <= @extent.rows - @width {
    from = 1 + overhang(@width)
    to = from + @extent.columns - @width + 1
    @floors.next_row(edit @south.ground[from..to])
    @ceilings.next_row(edit @south.roof[from..to])
    if edit @forbidden_tops is some(tops) { tops.next_row(edit @south.forbidden_top[from..to]) }
  } else {
    @south = GapRow(@extent)
  }

  @next_top += 1
}

simd fn Sweep.survey_row(self, who: Character, edit strips: [Strip]) {
  for i, edit strip in strips {
    column = i * cells_per_word
    here = @middle.lanes_from(column)
    strip.fits = bitmask_x64(lane => movement.fits(who, here.gap(lane)))
    if strip.fits == 0 { continue }

    strip.stands = bitmask_x64(lane => movement.can_stand(who, here.gap(lane)))
    tops = @middle.forbidden_top[column + 1..][..cells_per_word]
    strip.trespasses = strip.fits & bitmask_x64(lane => tops[lane] > here.ground[lane])
    strip.survey_moves(who, :north, here, @north.lanes_from(column))
    strip.survey_moves(who, :east, here, @middle.lanes_from(column + 1))
    strip.survey_moves(who, :south, here, @south.lanes_from(column))
    strip.survey_moves(who, :west, here, @middle.lanes_from(column - 1))
  }
}

inline fn Strip.survey_moves(
  edit self,
  who: Character,
  way: Direction,
  from: GapLanes,
  to: GapLanes,
) {
  @exits[Int(way)] = bitmask_x64(lane => movement.can_move(who, from.gap(lane), to.gap(lane)))
  @lips |= bitmask_x64(lane => movement.is_lip(who, from.gap(lane), to.gap(lane)))
  @low_ceilings |= bitmask_x64(lane => movement.is_low_ceiling(who, from.gap(lane), to.gap(lane)))
}
