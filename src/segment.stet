// Part of a row, which is kept in registers.
import ./extreme { Extreme }
import ./grid { Grid }

const lanes = 32
const segment_vectors = 5
pub const segment_columns = segment_vectors * lanes

pub type Segment = [[u16; lanes]; segment_vectors]

pub spec fn lane(segment: Segment, i: Int) -> u16 {
  if 0 <= i < segment_columns { segment[i / lanes][i % lanes] } else { 0 }
}

pub inline fn segment_of(height: fn(Int) -> u16) -> Segment {
  claim every i in 0..segment_columns { lane(result, i) == height(i) }

  var segment: Segment = [[0; lanes]; segment_vectors]
  for v in 0..segment_vectors {
    for k in 0..lanes { segment[v][k] = height(v * lanes + k) }
  }

  segment
}

pub inline fn absorb(edit into: Segment, more: Segment, extreme: Extreme) {
  claim every i in 0..segment_columns {
    lane(into, i) == extreme.pick(lane(old into, i), lane(more, i))
  }

  claim every limit: u16 {
    if lanes_are_within(into, extreme, limit) {
      lanes_are_within(old into, extreme, limit) and lanes_are_within(more, extreme, limit)
    }
  }

  for v in 0..segment_vectors {
    invariant every w in 0..segment_vectors {
      every k in 0..lanes {
        into[w][k]
          == if w < v { extreme.pick((old into)[w][k], more[w][k]) } else { (old into)[w][k] }
      }
    }

    edit vector = into[v]
    for k in 0..lanes { vector[k] = extreme.pick(vector[k], more[v][k]) }
  }
}

pub inline fn reduced(segment: Segment, extreme: Extreme) -> u16 {
  claim lanes_are_within(segment, extreme, result)

  var picked = segment[0][0]
  for v in 0..segment_vectors {
    invariant every w in 0..v {
      every k in 0..lanes { extreme.is_within(segment[w][k], picked) }
    }

    for k in 0..lanes { picked = extreme.pick(picked, segment[v][k]) }
  }

  picked
}

pub inline fn store(segment: Segment, edit samples: [u16], at: Size) {
  claim at + segment_columns <= samples.size
  claim every i in 0..samples.size {
    samples[i]
      == if at <= i < at + segment_columns { lane(segment, i - at) } else { (old samples)[i] }
  }

  edit out = samples[at..][..segment_columns]
  for v in 0..segment_vectors {
    for k in 0..lanes { out[v * lanes + k] = segment[v][k] }
  }
}

// Whether any limit on a segment's lanes is a limit on a rectangle's cells too.
pub spec fn stands_for(
  segment: Segment,
  extreme: Extreme,
  heights: Grid,
  west: Int,
  north: Int,
  columns: Int,
  rows: Int,
) -> Bool {
  every limit: u16 {
    if lanes_are_within(segment, extreme, limit) {
      extreme.are_within(heights, west, north, columns, rows, limit)
    }
  }
}

pub spec fn lanes_are_within(segment: Segment, extreme: Extreme, limit: u16) -> Bool {
  opaque

  every i in 0..segment_columns { extreme.is_within(lane(segment, i), limit) }
}
