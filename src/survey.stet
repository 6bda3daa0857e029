// Works out where each character fits, and which moves it can make, for every cell of a level.
import parallel
import ./character { Character }
import ./extreme { Extreme, limits }
import ./grid { Cell, Direction, Extent }
import ./leaps { Leaps }
import ./ledges { Ledges }
import ./level { Level }
import ./mask { Mask, Run, band_count }
import ./movement
import ./moves { Band, Moves }
import ./notes { Notes, blank_suits_a_giant, is_survey_of }
import ./relief { Relief }
import ./stripes { SurveyedBands, survey_stripes }
import ./sweep { Plan }
import ./terrain { Terrain }

pub data Survey {
  fits: Mask,
  crouches: Mask,    // The body fits, but can't stand.
  trespasses: Mask,  // The body rests on a forbidden cell. It means nothing where it doesn't fit.
  lips: Mask,
  low_ceilings: Mask,
  jut_shapes: List<Mask>,  // A bump on a wall stops the body. There's one for each direction.
  moves: Moves,
}

// Whether the masks have just the cells where the character fits, and where it has to crouch.
pub spec fn Survey.has_right_room(self, place: Level, who: Character) -> Bool {
  every y in 0..place.extent().rows {
    every x in 0..place.extent().columns {
      gap = place.gap(x, y, who.width)
      @fits.covers(x, y) == movement.fits(who, gap)
        and @crouches.covers(x, y) == movement.must_crouch(who, gap)
    }
  }
}

// Where such a survey lets a character stand, every cell of its footprint is in the level, and each
// of their ceilings is at least its height above each of their floors.
pub proof fn standable_cells_have_headroom(
  found: Survey,
  place: Level,
  who: Character,
  center: Cell,
  one: Cell,
  other: Cell,
) {
  require found.has_right_room(place, who), place.extent().has(center)
  require found.fits.covers(center.x, center.y), not found.crouches.covers(center.x, center.y)
  require is_under(one, center, who.width), is_under(other, center, who.width)
  claim place.extent().has(one)
    and place.extent().has(other)
    and place.floor.at(one.x, one.y) + who.height <= place.ceiling.at(other.x, other.y)

  (width, gap) = (who.width, place.gap(center.x, center.y, who.width))
  (west, north) = (center.x - (width - 1) / 2, center.y - (width - 1) / 2)
  limits(:highest, place.floor, west, north, width, width, gap.ground)
  limits(:lowest, place.ceiling, west, north, width, width, gap.roof)
  prove Extreme.highest.at(place.floor, one.x, one.y) <= gap.ground
  prove Extreme.lowest.at(place.ceiling, other.x, other.y) >= gap.roof
}

pub spec fn is_under(cell: Cell, center: Cell, width: Int) -> Bool {
  center.x - (width - 1) / 2 <= cell.x <= center.x + width / 2
    and center.y - (width - 1) / 2 <= cell.y <= center.y + width / 2
}

// Returns what `digest` makes of each character's survey, and the level's relief if that's wanted.
// It checks every sample, too.
pub fn map_all<T: Owned>(
  site: Terrain,
  cast: [Character],
  wants_relief: Bool,
  digest: pure fn(Character, take Survey) -> T,
) -> (List<T>, Relief?) {
  var (notes, shape) = survey_all(site, cast, wants_relief)
  extent = site.extent()
  digests = parallel.map_parts(edit notes, List.filled_by(cast.size + 1, i => i), (i, edit own) => {
    digest(cast[i], Survey.of(extent, cast[i], own[0].take()))
  })

  (digests, if wants_relief { shape } else { none })
}

// Returns each character's notes on each band, and the level's relief.
fn survey_all(site: Terrain, cast: [Character], wants_relief: Bool) -> (List<List<Notes>>, Relief) {
  claim never uses files except [files.read]
  claim every place: Level {
    if succeeds and site.holds(place) {
      result.0.size == cast.size and every i, who in cast { is_survey_of(place, who, result.0[i]) }
    }
  }

  extent = site.extent()
  order = narrowest_first(cast, extent)
  plan = Plan(extent, order.map(i => cast[i]), wants_relief)
  SurveyedBands { notes: found, shape } = survey_stripes(site, plan) catch e {
    site.check_samples()
    fail e
  }

  (in_cast_order(found, cast, order, extent), shape)
}

// Returns the numbers of the characters that are no wider than the level.
fn narrowest_first(cast: [Character], extent: Extent) -> List<Int> {
  claim lacks_only_giants(result, cast, extent)

  var order = List.filled_by(cast.size, i => i)
  order.retain(i => cast[i].width <= min(extent.columns, extent.rows))
  order.sort_by_int(i => cast[i].width)
  order
}

spec fn lacks_only_giants(order: [Int], cast: [Character], extent: Extent) -> Bool {
  order.all(i => 0 <= i < cast.size)
    and every i, who in cast { order.has(i) or who.width > min(extent.columns, extent.rows) }
}

// `found` has the notes of the characters in `order`. The others' are left blank.
fn in_cast_order(
  take found: List<List<Notes>>,
  cast: [Character],
  order: [Int],
  extent: Extent,
) -> List<List<Notes>> {
  require found.size == order.size
  claim result.size == cast.size
  claim every place: Level {
    if place.extent() == extent
        and lacks_only_giants(order, cast, extent)
        and every k, i in order { is_survey_of(place, cast[i], (old found)[k]) } {
      every i, who in cast { is_survey_of(place, who, result[i]) }
    }
  }

  blank = List.filled(band_count(extent), Notes {})
  prove every place: Level {
    every who in cast {
      if place.extent() == extent and who.width > min(extent.columns, extent.rows) {
        is_survey_of(place, who, blank)
      }
    }
  } by {
    blank_suits_a_giant(place, who, blank)
  }

  var notes = List.filled(cast.size, blank)
  for k, bands in take found {
    invariant notes.size == cast.size
    invariant every i in 0..cast.size {
      (any j in 0..k { order[j] == i and notes[i] == (old found)[j] })
        or (notes[i] == blank and not order[..k].has(i))
    }

    notes[order[k]] = bands
  }

  notes
}

fn Survey.of(extent: Extent, who: Character, take bands: List<Notes>) -> Survey {
  claim every place: Level {
    if is_survey_of(place, who, old bands) { result.has_right_room(place, who) }
  }

  var fits = List<List<Run>>(), crouches = List<List<Run>>()
  for i in 0..bands.size {
    invariant fits.size == i and crouches.size == i and bands.size == (old bands).size
    invariant every k in 0..i {
      fits[k] == (old bands)[k].fits and crouches[k] == (old bands)[k].crouches
    }

    fits.push(bands[i].fits.take())
    crouches.push(bands[i].crouches.take())
  }

  leaps =
    Leaps.of(extent, who, List.filled_by(bands.size, i => replace(edit bands[i].ledges, Ledges {})))
  slabs = List.filled_by(bands.size, i => replace(edit bands[i].moves, Band {}))
  Survey {
    fits: Mask { extent, bands: fits },
    crouches: Mask { extent, bands: crouches },
    trespasses: gathered(extent, i => bands[i].trespasses.take()),
    lips: gathered(extent, i => bands[i].lips.take()),
    low_ceilings: gathered(extent, i => bands[i].low_ceilings.take()),
    jut_shapes: List.filled_by(
      Direction.all.size,
      direction => gathered(extent, i => bands[i].jut_shapes.ahead[direction].take()),
    ),
    moves: Moves.of(extent, slabs, leaps),
  }
}

fn gathered(extent: Extent, runs_in: fn(Int) -> List<Run>) -> Mask {
  Mask { extent, bands: List.filled_by(band_count(extent), runs_in) }
}
