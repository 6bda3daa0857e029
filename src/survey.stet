// Works out where each character fits, and which moves it can make, for every cell of a level.
//
// Each core reads down a stripe of the files, and surveys it a block at a time for all the
// characters. The heights are dropped as it goes.
import cores
import parallel
import ./character { Character }
import ./extreme { Extreme, limits }
import ./grid { Cell, Extent }
import ./level { Level, fits_nowhere }
import ./mask { Mask, Run, band_count, stack_count, tile_side }
import ./movement
import ./moves { Band, Moves }
import ./relief { Relief }
import ./sweep { Notes, Plan, Sweep, are_all_right, bands_are_right, gap_in_tile }
import ./terrain { Terrain }

pub data Survey {
  fits: Mask,
  crouches: Mask,    // The body fits, but can't stand.
  trespasses: Mask,  // The body rests on a forbidden cell. It means nothing where it doesn't fit.
  lips: Mask,
  low_ceilings: Mask,
  moves: Moves,
}

// Whether the masks have just the cells where the character fits, and where it has to crouch.
pub spec fn Survey.has_right_room(self, place: Level, who: Character) -> Bool {
  every y in 0..place.extent().rows {
    every x in 0..place.extent().columns {
      gap = place.gap(x, y, who.width)
      @fits.covers(x, y) == movement.fits(who, gap)
        and @crouches.covers(x, y) == movement.must_crouch(who, gap)
    }
  }
}

// Where such a survey lets a character stand, every cell of its footprint is in the level, and each
// of their ceilings is at least its height above each of their floors.
pub proof fn standable_cells_have_headroom(
  found: Survey,
  place: Level,
  who: Character,
  center: Cell,
  one: Cell,
  other: Cell,
) {
  require found.has_right_room(place, who), place.extent().has(center)
  require found.fits.covers(center.x, center.y), not found.crouches.covers(center.x, center.y)
  require is_under(one, center, who.width), is_under(other, center, who.width)
  claim place.extent().has(one)
    and place.extent().has(other)
    and place.floor.at(one.x, one.y) + who.height <= place.ceiling.at(other.x, other.y)

  (width, gap) = (who.width, place.gap(center.x, center.y, who.width))
  (west, north) = (center.x - (width - 1) / 2, center.y - (width - 1) / 2)
  limits(:highest, place.floor, west, north, width, width, gap.ground)
  limits(:lowest, place.ceiling, west, north, width, width, gap.roof)
  prove Extreme.highest.at(place.floor, one.x, one.y) <= gap.ground
  prove Extreme.lowest.at(place.ceiling, other.x, other.y) >= gap.roof
}

spec fn is_under(cell: Cell, center: Cell, width: Int) -> Bool {
  center.x - (width - 1) / 2 <= cell.x <= center.x + width / 2
    and center.y - (width - 1) / 2 <= cell.y <= center.y + width / 2
}

const stripes_wanted = 32

// Returns what `digest` makes of each character's survey, and the level's relief if that's wanted.
// It checks every sample, too.
pub fn map_all<T: Owned>(
  site: Terrain,
  cast: [Character],
  wants_relief: Bool,
  digest: pure fn(Character, take Survey) -> T,
) -> (List<T>, Relief?) {
  var (notes, shape) = survey_all(site, cast, wants_relief)
  extent = site.extent()
  digests = parallel.map_parts(edit notes, List.filled_by(cast.size + 1, i => i), (i, edit own) => {
    digest(cast[i], Survey.of(extent, own[0].take()))
  })

  (digests, if wants_relief { shape } else { none })
}

// Returns each character's notes on each band, and the level's relief.
fn survey_all(site: Terrain, cast: [Character], wants_relief: Bool) -> (List<List<Notes>>, Relief) {
  claim never uses files except [files.read]
  claim every place: Level {
    if succeeds and site.holds(place) {
      result.0.size == cast.size and every i, who in cast { is_survey_of(place, who, result.0[i]) }
    }
  }

  extent = site.extent()
  order = narrowest_first(cast, extent)
  plan = Plan(extent, order.map(i => cast[i]), wants_relief)
  Stripe { notes: found, shape } = survey_stripes(site, plan) catch e {
    site.check_samples()
    fail e
  }

  (in_cast_order(found, cast, order, extent), shape)
}

// Whether these notes have all of a level's bands, and say just where the character fits and where
// it has to crouch.
spec fn is_survey_of(place: Level, who: Character, bands: [Notes]) -> Bool {
  opaque

  bands.size == band_count(place.extent())
    and bands_are_right(place, who, bands, 0, stack_count(place.extent()))
}

// Returns the numbers of the characters that are no wider than the level.
fn narrowest_first(cast: [Character], extent: Extent) -> List<Int> {
  claim lacks_only_giants(result, cast, extent)

  var order = List.filled_by(cast.size, i => i)
  order.retain(i => cast[i].width <= min(extent.columns, extent.rows))
  order.sort_by_int(i => cast[i].width)
  order
}

spec fn lacks_only_giants(order: [Int], cast: [Character], extent: Extent) -> Bool {
  order.all(i => 0 <= i < cast.size)
    and every i, who in cast { order.has(i) or who.width > min(extent.columns, extent.rows) }
}

// `found` has the notes of the characters in `order`. The others' are left blank.
fn in_cast_order(
  take found: List<List<Notes>>,
  cast: [Character],
  order: [Int],
  extent: Extent,
) -> List<List<Notes>> {
  require found.size == order.size
  claim result.size == cast.size
  claim every place: Level {
    if place.extent() == extent
        and lacks_only_giants(order, cast, extent)
        and every k, i in order { is_survey_of(place, cast[i], (old found)[k]) } {
      every i, who in cast { is_survey_of(place, who, result[i]) }
    }
  }

  blank = List.filled(band_count(extent), Notes {})
  prove every place: Level {
    every who in cast {
      if place.extent() == extent and who.width > min(extent.columns, extent.rows) {
        is_survey_of(place, who, blank)
      }
    }
  } by {
    blank_suits_a_giant(place, who, blank)
  }

  var notes = List.filled(cast.size, blank)
  for k, bands in take found {
    invariant notes.size == cast.size
    invariant every i in 0..cast.size {
      (any j in 0..k { order[j] == i and notes[i] == (old found)[j] })
        or (notes[i] == blank and not order[..k].has(i))
    }

    notes[order[k]] = bands
  }

  notes
}

proof fn blank_suits_a_giant(place: Level, who: Character, bands: [Notes]) {
  require who.width > min(place.extent().columns, place.extent().rows)
  require bands.size == band_count(place.extent()), every notes in bands { notes == Notes {} }
  claim is_survey_of(place, who, bands)

  prove every band in 0..bands.size {
    every stack in 0..stack_count(place.extent()) {
      every y in 0..tile_side {
        every x in 0..tile_side { gap_in_tile(place, who.width, stack, band, x, y).roof == 0 }
      }
    }
  } by {
    fits_nowhere(place, stack * tile_side + x, band * tile_side + y, who.width)
  }
}

fn Survey.of(extent: Extent, take bands: List<Notes>) -> Survey {
  claim every place: Level {
    every who: Character {
      if is_survey_of(place, who, old bands) { result.has_right_room(place, who) }
    }
  }

  var fits = List<List<Run>>(), crouches = List<List<Run>>()
  for i in 0..bands.size {
    invariant fits.size == i and crouches.size == i and bands.size == (old bands).size
    invariant every k in 0..i {
      fits[k] == (old bands)[k].fits and crouches[k] == (old bands)[k].crouches
    }

    fits.push(bands[i].fits.take())
    crouches.push(bands[i].crouches.take())
  }

  Survey {
    fits: Mask { extent, bands: fits },
    crouches: Mask { extent, bands: crouches },
    trespasses: gathered(extent, i => bands[i].trespasses.take()),
    lips: gathered(extent, i => bands[i].lips.take()),
    low_ceilings: gathered(extent, i => bands[i].low_ceilings.take()),
    moves: Moves.of(extent, List.filled_by(bands.size, i => replace(edit bands[i].moves, Band {}))),
  }
}

fn gathered(extent: Extent, runs_in: fn(Int) -> List<Run>) -> Mask {
  Mask { extent, bands: List.filled_by(band_count(extent), runs_in) }
}

// Surveys the whole level, for the characters in the plan.
fn survey_stripes(site: Terrain, plan: Plan) -> Stripe {
  claim if succeeds { result.notes.size == plan.cast.size }
  claim every place: Level {
    if succeeds and site.holds(place) {
      every i, who in plan.cast { is_survey_of(place, who, result.notes[i]) }
    }
  }

  extent = site.extent()
  bands = band_count(extent)
  stripe_bands = bands.ceil_div(stripes_wanted).round_up(plan.inner.rows / tile_side)
  count = bands.ceil_div(stripe_bands)
  cuts = List.filled_by(count + 1, n => if n < count { n * stripe_bands } else { bands })
  stripes =
    cores.map(List.filled_by(count, n => n), n => survey_stripe(site, plan, cuts[n], cuts[n + 1]))

  prove every place: Level {
    if site.holds(place) {
      every n in 0..count {
        are_all_right(place, plan.cast, stripes[n].notes, cuts[n], stack_count(extent))
      }
    }
  }

  whole = joined(stripes, cuts, plan.cast, extent)

  whole
}

// Each character's notes on some of a level's bands, and the relief of those bands.
data Stripe { notes: List<List<Notes>>, shape: Relief }

fn Stripe.has_size(self, characters: Int, bands: Int) -> Bool {
  @notes.size == characters and @notes.all(own => own.size == bands)
}

// `cuts` has each stripe's first band, and then the number of bands.
fn joined(take stripes: List<Stripe>, cuts: [Int], cast: [Character], extent: Extent) -> Stripe {
  require cuts.size == stripes.size + 1, cuts[0] == 0
  require every n, stripe in stripes { stripe.has_size(cast.size, cuts[n + 1] - cuts[n]) }
  claim result.has_size(cast.size, cuts[cuts.size - 1])
  claim every place: Level {
    if every n, stripe in old stripes {
      are_all_right(place, cast, stripe.notes, cuts[n], stack_count(extent))
    } {
      are_all_right(place, cast, result.notes, 0, stack_count(extent))
    }
  }

  var whole = Stripe {
    notes: List.filled(cast.size, []),
    shape: Relief { solid: Mask { extent, bands: [] } },
  }

  for done, Stripe { notes, shape } in take stripes {
    invariant whole.has_size(cast.size, cuts[done])

    append_each(edit whole.notes, notes)
    whole.shape.append(shape)
  }

  whole
}

fn append_each(edit notes: [List<Notes>], take more: List<List<Notes>>) {
  require more.size == notes.size
  claim every i in 0..notes.size { notes[i] == (old notes)[i] + (old more)[i] }

  for i, bands in take more { notes[i].append(bands) }
}

// Surveys the bands from `top` up to `bottom`.
fn survey_stripe(site: Terrain, plan: Plan, top: Size, bottom: Size) -> Stripe {
  require top < bottom
  claim if succeeds { result.has_size(plan.cast.size, bottom - top) }

  claim every place: Level {
    if succeeds and site.holds(place) {
      are_all_right(place, plan.cast, result.notes, top, stack_count(place.extent()))
    }
  }

  (extent, block_bands) = (site.extent(), plan.inner.rows / tile_side)
  var notes = List.filled(plan.cast.size, List<Notes>())
  var drafts = List.filled(plan.cast.size, List.filled(block_bands, Notes {}))
  var shape = Relief { solid: Mask { extent, bands: List.filled(bottom - top, []) } }
  var sweep = Sweep(site, plan), band = top
  while band < bottom {
    invariant top <= band <= bottom
      and notes.size == plan.cast.size
      and every own in notes { own.size == band - top }
    invariant drafts.size == plan.cast.size and are_blank(drafts)
    invariant every own in drafts { own.size >= min(bottom - band, block_bands) }
    invariant every place: Level {
      if site.holds(place) {
        sweep.agrees(place) and are_all_right(place, plan.cast, notes, top, stack_count(extent))
      }
    }

    bands = min(bottom - band, block_bands)
    for edit own in drafts { own.truncate(bands) }
    sweep.read_rows(band * tile_side)
    survey_across(edit sweep, stack_count(extent), band, bands, top, edit drafts, edit shape)
    append_each(edit notes, copy drafts)
    clear_all(edit drafts)
    band += bands
  }

  Stripe { notes, shape }
}

spec fn are_blank(drafts: [List<Notes>]) -> Bool {
  every own in drafts {
    every notes in own { notes == Notes {} }
  }
}

// Surveys a row of blocks, which begins at `first_band`. The relief begins at the band `top`.
fn survey_across(
  edit sweep: Sweep,
  stacks: Size,
  first_band: Size,
  bands: Size,
  top: Size,
  edit drafts: [List<Notes>],
  edit shape: Relief,
) {
  proved require drafts.size == sweep.plan.cast.size and are_blank(drafts)
  claim every i in 0..drafts.size { drafts[i].size == (old drafts)[i].size }
  claim every place: Level {
    if sweep.agrees(place) {
      are_all_right(place, sweep.plan.cast, drafts, first_band, stacks)
    }
  }

  var first_stack: Size = 0
  while first_stack < stacks {
    invariant every place: Level {
      if sweep.agrees(place) {
        are_all_right(place, sweep.plan.cast, drafts, first_band, first_stack)
      }
    }

    sweep.load_block(first_stack, first_band)
    count = min(stacks - first_stack, sweep.plan.inner.columns / tile_side)
    if sweep.plan.wants_relief {
      for band in 0..bands {
        for stack in 0..count { sweep.add_relief(stack, band, top, edit shape) }
      }
    }

    sweep.survey_block(count, edit drafts)
    first_stack += count
  }
}

// The drafts keep their room for the next row of blocks.
fn clear_all(edit drafts: [List<Notes>]) {
  claim are_blank(drafts)
  claim every i in 0..drafts.size { drafts[i].size == (old drafts)[i].size }

  for edit own in drafts { clear_each(edit own) }
}

fn clear_each(edit bands: [Notes]) {
  claim every notes in bands { notes == Notes {} }

  for edit notes in bands { notes.clear() }
}
