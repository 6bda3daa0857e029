import ./helpers { bitmap_where }
import ./model { Model, moved, offsets }
import ./worlds { level_of, random_world }

test "where a body fits and moves matches the cell-by-cell check" (seed: Int) {
  world = random_world(seed)
  plain = Model(world)
  found = Survey.of(level_of(world), world.who)

  expect found.mask(strip => strip.fits) == bitmap_where(found.extent, cell => plain.fits(cell))
  expect found.mask(strip => strip.stands) == bitmap_where(found.extent, cell => plain.stands(cell))
  for way, offset in offsets {
    expect found.mask(strip => strip.exits[way])
      == bitmap_where(found.extent, cell => plain.can_move(cell, moved(cell, offset)))
  }
}

test "a character that's far wider than the level fits nowhere" {
  world = random_world(1)
  found = Survey.of(level_of(world), Character { ..world.who, width: 1 << 56 })
  expect found.strips.all(strip => strip == Strip {})
}
