// Part of a row, which is kept in registers.
import ./extreme { Extreme }
import ./grid { Grid }

const lanes = 32
const strip_vectors = 5
pub const strip_columns = strip_vectors * lanes

pub type Strip = [[u16; lanes]; strip_vectors]

pub spec fn lane(strip: Strip, i: Int) -> u16 {
  if 0 <= i < strip_columns { strip[i / lanes][i % lanes] } else { 0 }
}

pub inline fn strip_of(height: fn(Int) -> u16) -> Strip {
  claim every i in 0..strip_columns { lane(result, i) == height(i) }

  var strip: Strip = [[0; lanes]; strip_vectors]
  for v in 0..strip_vectors {
    for k in 0..lanes { strip[v][k] = height(v * lanes + k) }
  }

  strip
}

pub inline fn absorb(edit into: Strip, more: Strip, extreme: Extreme) {
  claim every i in 0..strip_columns {
    lane(into, i) == extreme.pick(lane(old into, i), lane(more, i))
  }

  claim every limit: u16 {
    if lanes_are_within(into, extreme, limit) {
      lanes_are_within(old into, extreme, limit) and lanes_are_within(more, extreme, limit)
    }
  }

  for v in 0..strip_vectors {
    invariant every w in 0..strip_vectors {
      every k in 0..lanes {
        into[w][k]
          == if w < v { extreme.pick((old into)[w][k], more[w][k]) } else { (old into)[w][k] }
      }
    }

    edit vector = into[v]
    for k in 0..lanes { vector[k] = extreme.pick(vector[k], more[v][k]) }
  }
}

pub inline fn reduced(strip: Strip, extreme: Extreme) -> u16 {
  claim lanes_are_within(strip, extreme, result)

  var picked = strip[0][0]
  for v in 0..strip_vectors {
    invariant every w in 0..v {
      every k in 0..lanes { extreme.is_within(strip[w][k], picked) }
    }

    for k in 0..lanes { picked = extreme.pick(picked, strip[v][k]) }
  }

  picked
}

pub inline fn store(strip: Strip, edit samples: [u16], at: Size) {
  claim at + strip_columns <= samples.size
  claim every i in 0..samples.size {
    samples[i] == if at <= i < at + strip_columns { lane(strip, i - at) } else { (old samples)[i] }
  }

  edit out = samples[at..][..strip_columns]
  for v in 0..strip_vectors {
    for k in 0..lanes { out[v * lanes + k] = strip[v][k] }
  }
}

// Whether any limit on a strip's lanes is a limit on a rectangle's cells too.
pub spec fn stands_for(
  strip: Strip,
  extreme: Extreme,
  heights: Grid,
  west: Int,
  north: Int,
  columns: Int,
  rows: Int,
) -> Bool {
  every limit: u16 {
    if lanes_are_within(strip, extreme, limit) {
      extreme.are_within(heights, west, north, columns, rows, limit)
    }
  }
}

pub spec fn lanes_are_within(strip: Strip, extreme: Extreme, limit: u16) -> Bool {
  opaque

  every i in 0..strip_columns { extreme.is_within(lane(strip, i), limit) }
}
