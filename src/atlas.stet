// All the masks of a level, for one character.
import ./character { Character }
import ./grid { Cell }
import ./juts
import ./links { Links }
import ./bitmap { Bitmap }
import ./word_reach { WordReach }
import ./reach { MissingWay, Reach }
import ./survey { Survey }

// An error fails the check, and comes with a route. The others are warnings.
pub table Hazard | is_error: Bool | singular: Str                  | plural: Str {
  trap           | true           | "trap"                         | "traps"
  perch          | true           | "forbidden perch"              | "forbidden perches"
  trap_drop      | false          | "drop into a trap"             | "drops into traps"
  safe_drop      | false          | "one-way drop with a way back" | "one-way drops with a way back"
  lip            | false          | "snag on a lip"                | "snags on lips"
  low_ceiling    | false          | "snag on a low ceiling"        | "snags on low ceilings"
  jut            | false          | "snag on a jutting wall"       | "snags on jutting walls"
}

pub data Atlas {
  fits: Bitmap,
  stands: Bitmap,
  moves: Links,
  reach: WordReach,
  missing_ways: List<MissingWay>,
  traps: Bitmap,
  perches: Bitmap,
  trap_drops: Bitmap,
  safe_drops: Bitmap,
  lips: Bitmap,
  low_ceilings: Bitmap,
  juts: Bitmap,
}

pub fn Atlas.of(found: Survey, who: Character, starts: [Cell]) -> Atlas {
  fits = Bitmap.of(found.fits)
  moves = Links.of(found.moves, fits)
  reach = WordReach.of(fits, moves, starts)
  slab_reach = Reach.of(found.moves, starts.filter(start => found.fits.has(start)))
  backward = moves.reversed()
  traps = Bitmap.of(found.moves.mask_of(slab_reach.trapped))
  safe = reach.cells.difference(traps)
  one_way = moves.difference(backward)

  Atlas {
    stands: fits.difference(Bitmap.of(found.crouches)),
    perches: Bitmap.of(found.trespasses).intersection(reach.cells),
    trap_drops: one_way.leading_to(traps).intersection(reach.cells),
    safe_drops: one_way.leading_to(safe).intersection(reach.cells),
    lips: Bitmap.of(found.lips).intersection(reach.cells),
    low_ceilings: Bitmap.of(found.low_ceilings).intersection(reach.cells),
    juts: juts.find(reach.cells, moves, who.width),
    fits,
    moves,
    reach,
    missing_ways: slab_reach.missing_ways,
    traps,
  }
}

// Only cells that the character can reach have hazards. A warning is about a move, and marks the
// cell where that begins.
pub fn Atlas.cells_with(self, hazard: Hazard) -> read Bitmap {
  match hazard {
    :trap => @traps
    :perch => @perches
    :trap_drop => @trap_drops
    :safe_drop => @safe_drops
    :lip => @lips
    :low_ceiling => @low_ceilings
    :jut => @juts
  }
}
