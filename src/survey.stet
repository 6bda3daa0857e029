// Works out where each character fits, and which moves it can make, for every cell of a level.
//
// Each core reads down a stripe of the files, and surveys it a block at a time for all the
// characters. The heights are dropped as it goes.
import cores
import parallel
import ./character { Character }
import ./grid { Extent }
import ./mask { Mask, Run, band_count, tile_side }
import ./moves { Band, Moves }
import ./relief { Relief }
import ./sweep { Notes, Plan, Sweep }
import ./terrain { Terrain }

pub data Survey {
  fits: Mask,
  crouches: Mask,    // The body fits, but can't stand.
  trespasses: Mask,  // The body rests on a forbidden cell. It means nothing where it doesn't fit.
  lips: Mask,
  low_ceilings: Mask,
  moves: Moves,
}

const stripes_wanted = 32

// Returns what `digest` makes of each character's survey, and the level's relief if that's wanted.
// It checks every sample, too.
pub fn map_all<T: Owned>(
  site: Terrain,
  cast: [Character],
  wants_relief: Bool,
  digest: pure fn(Character, take Survey) -> T,
) -> (List<T>, Relief?) {
  extent = site.extent()
  var order = List.filled_by(cast.size, i => i)
  order.retain(i => cast[i].width <= min(extent.columns, extent.rows))
  order.sort_by_int(i => cast[i].width)

  plan = Plan(extent, order.map(i => cast[i]), wants_relief)
  stripe_rows = extent.rows.ceil_div(stripes_wanted).round_up(plan.inner.rows)
  norths = List.filled_by(extent.rows.ceil_div(stripe_rows), i => i * stripe_rows)
  stripes = cores.map(norths, north => {
    survey_stripe(site, plan, north, min(north + stripe_rows, extent.rows))
  }) catch e {
    site.check_samples()
    fail e
  }

  var notes = List.filled(cast.size, List<Notes>())
  var shape = Relief { solid: Mask { extent, bands: [] } }
  for (stripe, stripe_shape) in take stripes {
    for i, bands in take stripe { notes[order[i]].append(bands) }
    shape.append(stripe_shape)
  }

  digests = parallel.map_parts(edit notes, List.filled_by(cast.size + 1, i => i), (i, edit own) => {
    digest(cast[i], Survey.of(extent, own[0].take()))
  })

  (digests, if wants_relief { shape } else { none })
}

fn Survey.of(extent: Extent, take bands: List<Notes>) -> Survey {
  bands.grow_to(band_count(extent), Notes {})
  Survey {
    fits: gathered(extent, i => bands[i].fits.take()),
    crouches: gathered(extent, i => bands[i].crouches.take()),
    trespasses: gathered(extent, i => bands[i].trespasses.take()),
    lips: gathered(extent, i => bands[i].lips.take()),
    low_ceilings: gathered(extent, i => bands[i].low_ceilings.take()),
    moves: Moves.of(extent, List.filled_by(bands.size, i => replace(edit bands[i].moves, Band {}))),
  }
}

fn gathered(extent: Extent, runs_in: fn(Int) -> List<Run>) -> Mask {
  Mask { extent, bands: List.filled_by(band_count(extent), runs_in) }
}

// Returns each character's notes on each band, and the stripe's relief.
fn survey_stripe(
  site: Terrain,
  plan: Plan,
  north: Size,
  south: Size,
) -> (List<List<Notes>>, Relief) {
  var notes = List.filled(plan.cast.size, List<Notes>())
  var drafts = List.filled(plan.cast.size, List.filled(plan.inner.rows / tile_side, Notes {}))
  var sweep = Sweep(site, plan)
  solid = Mask {
    extent: site.extent(),
    bands: List.filled((south - north).ceil_div(tile_side), []),
  }

  var shape = Relief { solid }
  for y in north..south by plan.inner.rows {
    sweep.read_rows(y)
    bands = min(south - y, plan.inner.rows).ceil_div(tile_side)
    for x in 0..site.extent().columns by plan.inner.columns {
      sweep.load_block(x / tile_side, y / tile_side)
      stacks = min(site.extent().columns - x, plan.inner.columns).ceil_div(tile_side)
      if plan.wants_relief {
        for band in 0..bands {
          for stack in 0..stacks { sweep.add_relief(stack, band, y, north, edit shape) }
        }
      }

      for i, who in plan.cast {
        sweep.widen(who.width)
        for band in 0..bands {
          for stack in 0..stacks { sweep.survey_tile(who, stack, band, edit drafts[i][band]) }
        }
      }
    }

    for i in 0..plan.cast.size {
      for band in 0..bands { notes[i].push(drafts[i][band].fair_copy()) }
    }
  }

  (notes, shape)
}
