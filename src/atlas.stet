// All the masks of a level, for one character.
import ./character { Character }
import ./grid { Cell }
import ./juts
import ./links { Links }
import ./bitmap { Bitmap }
import ./reach { Reach }
import ./survey { Survey }

// An error fails the check, and comes with a route. The others are warnings.
pub table Hazard | is_error: Bool | singular: Str                  | plural: Str {
  trap           | true           | "trap"                         | "traps"
  perch          | true           | "forbidden perch"              | "forbidden perches"
  trap_drop      | false          | "drop into a trap"             | "drops into traps"
  safe_drop      | false          | "one-way drop with a way back" | "one-way drops with a way back"
  lip            | false          | "snag on a lip"                | "snags on lips"
  low_ceiling    | false          | "snag on a low ceiling"        | "snags on low ceilings"
  jut            | false          | "snag on a jutting wall"       | "snags on jutting walls"
}

pub data Atlas {
  fits: Bitmap,
  stands: Bitmap,
  moves: Links,
  reach: Reach,
  traps: Bitmap,
  perches: Bitmap,
  trap_drops: Bitmap,
  safe_drops: Bitmap,
  lips: Bitmap,
  low_ceilings: Bitmap,
  juts: Bitmap,
}

pub fn Atlas.of(found: Survey, who: Character, starts: [Cell]) -> Atlas {
  fits = Bitmap.of(found.fits)
  moves = Links.of(found.moves, fits)
  reach = Reach.of(fits, moves, starts)
  backward = moves.reversed()
  safe = Reach.of(reach.cells, backward, starts).cells
  traps = reach.cells.difference(safe)
  one_way = moves.difference(backward)

  Atlas {
    stands: fits.difference(Bitmap.of(found.crouches)),
    perches: Bitmap.of(found.trespasses).intersection(reach.cells),
    trap_drops: one_way.leading_to(traps).intersection(reach.cells),
    safe_drops: one_way.leading_to(safe).intersection(reach.cells),
    lips: Bitmap.of(found.lips).intersection(reach.cells),
    low_ceilings: Bitmap.of(found.low_ceilings).intersection(reach.cells),
    juts: juts.find(reach.cells, moves, who.width),
    fits,
    moves,
    reach,
    traps,
  }
}

// Only cells that the character can reach have hazards. A warning is about a move, and marks the
// cell where that begins.
pub fn Atlas.cells_with(self, hazard: Hazard) -> read Bitmap {
  match hazard {
    :trap => @traps
    :perch => @perches
    :trap_drop => @trap_drops
    :safe_drop => @safe_drops
    :lip => @lips
    :low_ceiling => @low_ceilings
    :jut => @juts
  }
}
