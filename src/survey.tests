import ./grid { Direction, Side }
import ./helpers { all_cells, mask_where }
import ./model { Model, World }
import ./worlds {
  level_of, outdoor_world, random_world, street_world, survey_of, surveys_of, terrain_of,
  wide_outdoor_world, yard,
}

fn expect_plain_survey(found: Survey, world: World) {
  plain = Model(world)
  extent = found.fits.extent
  expect found.fits == mask_where(extent, cell => plain.fits(cell))
  expect found.crouches == mask_where(extent, cell => plain.fits(cell) and not plain.stands(cell))
  expect found.lips == mask_where(extent, cell => {
    plain.fits(cell)
      and Direction.all.any(direction => plain.stubs_toe(cell, cell.toward(direction)))
  })

  expect found.low_ceilings == mask_where(extent, cell => {
    plain.fits(cell)
      and Direction.all.any(direction => plain.bumps_head(cell, cell.toward(direction)))
  })

  for cell in all_cells(extent).filter(cell => plain.fits(cell)) {
    expect found.trespasses.has(cell) == plain.trespasses(cell)
    for direction in Direction.all {
      expect found.moves.allows(cell, direction) == plain.can_move(cell, cell.toward(direction))
    }
  }
}

test "where a body fits and moves matches the cell-by-cell check" (seed: Int) {
  world = random_world(seed)
  expect_plain_survey(survey_of(world), world)
}

test "the survey matches the cell-by-cell check in blocks with no ceiling to speak of" {
  set_time_limit(120s)
  world = outdoor_world(each(0..3))
  expect_plain_survey(survey_of(world), world)
}

// Each character's windows are made from those of the next narrower one.
fn expect_plain_surveys(world: World, widths: [Side]) {
  cast = widths.map(width => Character { ..world.who, width })
  for i, found in surveys_of(terrain_of(world), cast) {
    expect_plain_survey(found, World { ..world, who: cast[i] })
  }
}

test "the survey of each of a cast of wide characters matches the cell-by-cell check" {
  set_time_limit(120s)
  match each(0..4) {
    0 => expect_plain_surveys(wide_outdoor_world(16, 0), [24, 7, 16])
    1 => expect_plain_surveys(wide_outdoor_world(33, 1), [33])
    2 => expect_plain_surveys(street_world(70, 0), [40, 70, 3])
    else => expect_plain_surveys(street_world(40, 1), [3, 5, 7, 10, 16, 24, 40])
  }
}

test "a ceiling counts if it's just too low for the tallest character, anywhere in a block" {
  set_time_limit(120s)

  // The block for the cells from 128,64 to 255,127 is clear of the level's edges. Just one
  // footprint has both the raised floor and the low ceiling.
  (x, y) = each((126, 100), (255, 100), (200, 62), (200, 127), (180, 90))
  var world = yard(
    List.filled(132, List.filled(290, 0)),
    List.filled(132, List.filled(290, 99)),
    Character { name: "tall", width: 3, height: 9, crouch: 4, step: 1, jump: 2, snag: 1 },
  )

  world.ceiling[y][x] = 9
  world.floor[y + 2][x + 2] = 1
  short = Character { ..world.who, height: 4 }
  cast = [Character { ..short, width: 1 }, world.who, short]
  expect_plain_survey(surveys_of(terrain_of(world), cast)[1], world)
}

test "a character that's wider than a tile gets the gaps of the plain measure" {
  set_time_limit(120s)
  world = outdoor_world(0)
  who = Character { ..world.who, width: each(40, 70) }
  found = surveys_of(terrain_of(world), [who, world.who])[0]
  place = level_of(world)
  for y in 1..world.floor.size - 1 by 31 {
    path = List.filled_by(world.floor[0].size, x => Cell { x, y })
    gaps = path.map(cell => place.gap_at(cell, who.width))
    for x, gap in gaps {
      expect found.fits.has(path[x]) == movement.fits(who, gap)
      expect not movement.fits(who, gap)
        or found.moves.allows(path[x], :east) == movement.can_move(who, gap, gaps[x + 1])
    }
  }
}

test "characters that are surveyed together get what each would alone" (seed: Int) {
  world = random_world(seed)
  cast = List.filled_by(4, i => random_world(seed ^ i).who)
  for i, found in surveys_of(terrain_of(world), cast) {
    expect found == survey_of(World { ..world, who: cast[i] })
  }
}

test "a character that's far wider than the level fits nowhere" {
  world = random_world(1)
  giant = Character { ..world.who, width: 1 << 56 }
  found = surveys_of(terrain_of(world), each([giant][..], [giant, world.who][..]))[0]
  expect found.fits.count() == 0 and found.moves.slabs.all(slab => slab == moves.Slab {})
}
