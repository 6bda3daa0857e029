// Finds the moves that can't be taken straight back.
import cpu/simd512
import ./mask { Mask, Words, add_tile, mark_rows, tile_side }
import ./moves { Moves }
import ./reach { Reach }

// The cells where such a move begins, by whether it lands in a trap.
pub data Drops { into_traps: Mask, safe: Mask }

// The same, for one tile.
data Draft {
  into_traps: Words = [0; tile_side],
  safe: Words = [0; tile_side],
  is_blank: Bool = true,
}

inline fn Draft.mark(edit self, top: Int, bottom: Int, drops: u64, lands_in_trap: u64) {
  if drops == 0 { return }

  @is_blank = false
  mark_rows(edit @into_traps, top, bottom, drops & lands_in_trap)
  mark_rows(edit @safe, top, bottom, drops & ~lands_in_trap)
}

pub simd fn find(legal: Moves, ground: Reach) -> Drops {
  simd512.enable()

  var into_traps = Mask.empty(legal.extent), safe = Mask.empty(legal.extent), draft = Draft {}
  legal.each_tile((stack, band, first, end) => {
    for slab in first..end { draft.mark_slab(legal, ground, slab) }
    if draft.is_blank { return }

    add_tile(edit into_traps.bands[band], stack, draft.into_traps)
    add_tile(edit safe.bands[band], stack, draft.safe)
    draft = Draft {}
  })

  Drops { into_traps, safe }
}

inline fn Draft.mark_slab(edit self, legal: Moves, ground: Reach, slab: Size) {
  reached = ground.reached[slab]
  if reached == 0 { return }

  (slabs, trapped) = (legal.slabs[..], ground.trapped[..])
  here = slabs[slab]
  (top, bottom) = legal.rows_in(slab)
  @mark(top, top + 1, reached & here.north & ~slabs[slab - 1].south, trapped[slab - 1])
  @mark(bottom - 1, bottom, reached & here.south & ~slabs[slab + 1].north, trapped[slab + 1])

  (eastward, westward) = (reached & here.east, reached & here.west)
  (west_edge, east_edge) = (u64(1), u64(1) << 63)
  @mark(top, bottom, eastward & ~(here.west >> 1) & ~east_edge, trapped[slab] >> 1)
  @mark(top, bottom, westward & ~(here.east <<% 1) & ~west_edge, trapped[slab] <<% 1)

  corner = legal.words_in(slab).0 - top
  if (eastward & east_edge) != 0 {
    legal.each_beside(slab, :east, (other, from, to) => {
      @mark(from - corner, to - corner, ~slabs[other].west <<% 63, trapped[other] <<% 63)
    })
  }

  if (westward & west_edge) != 0 {
    legal.each_beside(slab, :west, (other, from, to) => {
      @mark(from - corner, to - corner, ~slabs[other].east >> 63, trapped[other] >> 63)
    })
  }
}
