// All the masks of a level, for one character.
import ./character { Character }
import ./grid { Cell }
import ./level { Level }
import ./links { Links }
import ./mask { Mask }
import ./reach { Reach }
import ./survey { Survey }

// An error fails the check, and comes with a route. The others are warnings.
pub table Hazard | is_error: Bool | singular: Str     | plural: Str {
  trap           | true           | "trap"            | "traps"
  perch          | true           | "forbidden perch" | "forbidden perches"
}

pub data Atlas { fits: Mask, stands: Mask, moves: Links, reach: Reach, traps: Mask, perches: Mask }

pub fn Atlas.of(place: Level, who: Character, starts: [Cell]) -> Atlas {
  found = Survey.of(place, who)
  fits = found.mask(strip => strip.fits)
  moves = found.links()
  reach = Reach.of(fits, moves, starts)
  traps = reach.cells.difference(Reach.of(reach.cells, moves.reversed(), starts).cells)
  perches = found.mask(strip => strip.trespasses).intersection(reach.cells)

  Atlas { stands: found.mask(strip => strip.stands), fits, moves, reach, traps, perches }
}

// Only cells that the character can reach have hazards.
pub fn Atlas.cells_with(self, hazard: Hazard) -> read Mask {
  match hazard {
    :trap => @traps
    :perch => @perches
  }
}
