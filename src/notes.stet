// What the survey writes down about each band, and what it means for that to be right.
import ./character { Character }
import ./jut_shapes { JutShapes }
import ./ledges { Ledges }
import ./level { Level, fits_nowhere }
import ./mask { Run, band_count, covers, stack_count, tile_side }
import ./movement { Gap }
import ./moves { Band }

// One character's survey of one band.
pub data Notes {
  fits: List<Run> = [],
  crouches: List<Run> = [],
  trespasses: List<Run> = [],
  lips: List<Run> = [],
  low_ceilings: List<Run> = [],
  jut_shapes: JutShapes = JutShapes {},
  moves: Band = Band {},
  ledges: Ledges = Ledges {},
}

// Whether these notes on a band say just where the character fits and where it has to crouch, in
// the first `stacks` tiles, and have no cell of any other.
pub spec fn Notes.are_right(self, place: Level, who: Character, band: Int, stacks: Int) -> Bool {
  opaque

  every stack: Int {
    every y in 0..tile_side {
      every x in 0..tile_side {
        gap = gap_in_tile(place, who.width, stack, band, x, y)
        covers(@fits, stack, x, y) == (0 <= stack < stacks and movement.fits(who, gap))
          and covers(@crouches, stack, x, y)
            == (0 <= stack < stacks and movement.must_crouch(who, gap))
      }
    }
  }
}

// The same, for each character's notes on the bands from `first_band` on.
pub spec fn are_all_right(
  place: Level,
  cast: [Character],
  notes: [List<Notes>],
  first_band: Int,
  stacks: Int,
) -> Bool {
  notes.size == cast.size
    and every i, who in cast { bands_are_right(place, who, notes[i], first_band, stacks) }
}

pub spec fn bands_are_right(
  place: Level,
  who: Character,
  bands: [Notes],
  first_band: Int,
  stacks: Int,
) -> Bool {
  every i, notes in bands { notes.are_right(place, who, first_band + i, stacks) }
}

// Whether these notes have all of a level's bands, and say just where the character fits and where
// it has to crouch.
pub spec fn is_survey_of(place: Level, who: Character, bands: [Notes]) -> Bool {
  opaque

  bands.size == band_count(place.extent())
    and bands_are_right(place, who, bands, 0, stack_count(place.extent()))
}

pub spec fn gap_in_tile(place: Level, width: Int, stack: Int, band: Int, x: Int, y: Int) -> Gap {
  opaque

  place.gap(stack * tile_side + x, band * tile_side + y, width)
}

pub fn Notes.clear(edit self) {
  claim self == Notes {}

  @fits.clear()
  @crouches.clear()
  @trespasses.clear()
  @lips.clear()
  @low_ceilings.clear()
  @jut_shapes = JutShapes {}
  @moves.tops.clear()
  @moves.slabs.clear()
  @ledges = Ledges {}
}

pub proof fn blank_suits_a_giant(place: Level, who: Character, bands: [Notes]) {
  require who.width > min(place.extent().columns, place.extent().rows)
  require bands.size == band_count(place.extent()), every notes in bands { notes == Notes {} }
  claim is_survey_of(place, who, bands)

  prove every band in 0..bands.size {
    every stack in 0..stack_count(place.extent()) {
      every y in 0..tile_side {
        every x in 0..tile_side { gap_in_tile(place, who.width, stack, band, x, y).roof == 0 }
      }
    }
  } by {
    fits_nowhere(place, stack * tile_side + x, band * tile_side + y, who.width)
  }
}
