// Each core reads down a stripe of the files, and surveys it a block at a time for all the
// characters. The heights are dropped as it goes.
import cores
import ./character { Character }
import ./grid { Extent }
import ./level { Level }
import ./mask { Mask, band_count, stack_count, tile_side }
import ./notes { Notes, are_all_right, is_survey_of }
import ./relief { Relief }
import ./sweep { Plan, Sweep }
import ./terrain { Terrain }

const stripes_wanted = 32

// Surveys the whole level, for the characters in the plan.
pub fn survey_stripes(site: Terrain, plan: Plan) -> SurveyedBands {
  claim if succeeds { result.notes.size == plan.cast.size }
  claim every place: Level {
    if succeeds and site.holds(place) {
      every i, who in plan.cast { is_survey_of(place, who, result.notes[i]) }
    }
  }

  extent = site.extent()
  bands = band_count(extent)
  stripe_bands = bands.ceil_div(stripes_wanted).round_up(plan.inner.rows / tile_side)
  count = bands.ceil_div(stripe_bands)
  cuts = List.filled_by(count + 1, n => if n < count { n * stripe_bands } else { bands })
  stripes =
    cores.map(List.filled_by(count, n => n), n => survey_stripe(site, plan, cuts[n], cuts[n + 1]))

  prove every place: Level {
    if site.holds(place) {
      every n in 0..count {
        are_all_right(place, plan.cast, stripes[n].notes, cuts[n], stack_count(extent))
      }
    }
  }

  joined(stripes, cuts, plan.cast, extent)
}

// Each character's notes on some of a level's bands, and the relief of those bands.
pub data SurveyedBands { notes: List<List<Notes>>, shape: Relief }

fn SurveyedBands.has_size(self, characters: Int, bands: Int) -> Bool {
  @notes.size == characters and @notes.all(own => own.size == bands)
}

// `cuts` has each stripe's first band, and then the number of bands.
fn joined(
  take stripes: List<SurveyedBands>,
  cuts: [Int],
  cast: [Character],
  extent: Extent,
) -> SurveyedBands {
  require cuts.size == stripes.size + 1, cuts[0] == 0
  require every n, stripe in stripes { stripe.has_size(cast.size, cuts[n + 1] - cuts[n]) }
  claim result.has_size(cast.size, cuts[cuts.size - 1])
  claim every place: Level {
    if every n, stripe in old stripes {
      are_all_right(place, cast, stripe.notes, cuts[n], stack_count(extent))
    } {
      are_all_right(place, cast, result.notes, 0, stack_count(extent))
    }
  }

  var whole = SurveyedBands {
    notes: List.filled(cast.size, []),
    shape: Relief { solid: Mask { extent, bands: [] } },
  }

  for done, SurveyedBands { notes, shape } in take stripes {
    invariant whole.has_size(cast.size, cuts[done])

    append_each(edit whole.notes, notes)
    whole.shape.append(shape)
  }

  whole
}

fn append_each(edit notes: [List<Notes>], take more: List<List<Notes>>) {
  require more.size == notes.size
  claim every i in 0..notes.size { notes[i] == (old notes)[i] + (old more)[i] }

  for i, bands in take more { notes[i].append(bands) }
}

// Surveys the bands from `top` up to `bottom`.
fn survey_stripe(site: Terrain, plan: Plan, top: Size, bottom: Size) -> SurveyedBands {
  require top < bottom
  claim if succeeds { result.has_size(plan.cast.size, bottom - top) }

  claim every place: Level {
    if succeeds and site.holds(place) {
      are_all_right(place, plan.cast, result.notes, top, stack_count(place.extent()))
    }
  }

  (extent, block_bands) = (site.extent(), plan.inner.rows / tile_side)
  var notes = List.filled(plan.cast.size, List<Notes>())
  var drafts = List.filled(plan.cast.size, List.filled(block_bands, Notes {}))
  var shape = Relief { solid: Mask { extent, bands: List.filled(bottom - top, []) } }
  var sweep = Sweep(site, plan), band = top
  while band < bottom {
    invariant top <= band <= bottom
      and notes.size == plan.cast.size
      and every own in notes { own.size == band - top }
    invariant drafts.size == plan.cast.size and are_blank(drafts)
    invariant every own in drafts { own.size >= min(bottom - band, block_bands) }
    invariant every place: Level {
      if site.holds(place) {
        sweep.agrees(place) and are_all_right(place, plan.cast, notes, top, stack_count(extent))
      }
    }

    bands = min(bottom - band, block_bands)
    for edit own in drafts { own.truncate(bands) }
    sweep.read_rows(band * tile_side)
    survey_across(edit sweep, stack_count(extent), band, bands, top, edit drafts, edit shape)

    // The copies have no spare room, and the drafts keep their own for the next row of blocks.
    append_each(edit notes, copy drafts)
    clear_all(edit drafts)
    band += bands
  }

  SurveyedBands { notes, shape }
}

spec fn are_blank(drafts: [List<Notes>]) -> Bool {
  every own in drafts {
    every notes in own { notes == Notes {} }
  }
}

// Surveys a row of blocks, which begins at `first_band`. The relief begins at the band `top`.
fn survey_across(
  edit sweep: Sweep,
  stacks: Size,
  first_band: Size,
  bands: Size,
  top: Size,
  edit drafts: [List<Notes>],
  edit shape: Relief,
) {
  proved require drafts.size == sweep.plan.cast.size and are_blank(drafts)
  claim every i in 0..drafts.size { drafts[i].size == (old drafts)[i].size }
  claim every place: Level {
    if sweep.agrees(place) {
      are_all_right(place, sweep.plan.cast, drafts, first_band, stacks)
    }
  }

  var first_stack: Size = 0
  while first_stack < stacks {
    invariant every place: Level {
      if sweep.agrees(place) {
        are_all_right(place, sweep.plan.cast, drafts, first_band, first_stack)
      }
    }

    sweep.load_block(first_stack, first_band)
    count = min(stacks - first_stack, sweep.plan.inner.columns / tile_side)
    if sweep.plan.wants_relief {
      for band in 0..bands {
        for stack in 0..count { sweep.add_relief(stack, band, top, edit shape) }
      }
    }

    sweep.survey_block(count, edit drafts)
    first_stack += count
  }
}

fn clear_all(edit drafts: [List<Notes>]) {
  claim are_blank(drafts)
  claim every i in 0..drafts.size { drafts[i].size == (old drafts)[i].size }

  for edit own in drafts { clear_each(edit own) }
}

fn clear_each(edit bands: [Notes]) {
  claim every notes in bands { notes == Notes {} }

  for edit notes in bands { notes.clear() }
}
