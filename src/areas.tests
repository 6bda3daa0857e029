import random
import ./grid { Extent }
import ./helpers { all_cells, mask_where, random_rectangle }
import ./model { Model, World, groups, plain_area }
import ./reach { Reach }
import ./worlds { leaping_world, long_leaper, random_world, survey_of, yard }

// The groups are in reading order, and the sort is stable.
fn expect_ranking(found: Ranking, plain: [Set<Cell>], limit: Size) {
  expect found.total == plain.size
  expect found.largest == plain.map(plain_area).sorted_by(area => -area.cells).first_items(limit)
}

test "touching areas match a plain search" (seed: Int) {
  var rng = random.new(seed)
  (columns, rows) = [(1, 200), (64, 8), (128, 1), (131, 8), (9, 131), (68, 68)][rng.below(6)]
  extent = Extent { columns, rows }

  // The largest only has cells near where its four tiles meet, and some rows repeat the last.
  density = rng.float()
  var is_in = List<Bool>()
  for y in 0..rows {
    repeats = y > 0 and rng.chance(0.3)
    for x in 0..columns {
      is_allowed = columns != rows or min(x, y) > 55
      is_in.push(
        if repeats { is_in[(y - 1) * columns + x] } else { is_allowed and rng.chance(density) }
      )
    }
  }

  cells = mask_where(extent, cell => is_in[cell.y * columns + cell.x])
  plain = groups(all_cells(extent).filter(cell => cells.has(cell)), model.touching)
  for limit in [0, 1, 3, 1 << 56] { expect_ranking(touching(cells, limit), plain, limit) }

  starts = Set.of(all_cells(extent).filter(_ => rng.chance(0.1)))
  found = touching(cells, limit: 0, starts: starts.keys())
  for group in plain {
    expect Set.of(found.starts_in(plain_area(group))) == group.intersection(starts)
  }
}

// Returns how many areas there are.
fn expect_plain_links(world: World, part_of: fn(Extent) -> Rectangle) -> Int {
  plain = Model(world)
  legal = survey_of(world).moves
  members = all_cells(legal.extent).filter(cell => plain.fits(cell))
  (ground, within) = (Reach.of(legal, members).reached, part_of(legal.extent))
  inside = members.filter(cell => within.has(cell))
  found = linked(ground, within, legal, limit: 10_000)
  expect_ranking(found, groups(inside, cell => plain.after(cell) + plain.before(cell)), 10_000)
  expect legal.count(ground, within) == inside.size
  found.total
}

test "linked areas match a plain search" (seed: Int) {
  _ = expect_plain_links(random_world(seed), Rectangle.whole)
}

test "linked areas in a rectangle match a plain search" (seed: Int) {
  var rng = random.new(seed)
  for world in [random_world(seed), leaping_world(seed)] {
    _ = expect_plain_links(world, level => random_rectangle(edit rng, level))
  }
}

// Counts the areas that some cells' slabs make in a rectangle, for a character with a jump of 2.
fn areas_in(within: Str, floor: [List<Int>], ceiling: [List<Int>], cells: [(Int, Int)]) -> Int {
  legal = survey_of(yard(floor, ceiling, long_leaper)).moves
  var ground = List.filled(legal.slabs.size, u64(0))
  for (x, y) in cells {
    ground[legal.slab_at(legal.word_of(Cell { x, y }))] |= u64(1) << x
  }

  linked(ground, Rectangle.read(within) else panic("it's a rectangle"), legal, limit: 0).total
}

test "a leap from a slab's rows outside the rectangle joins nothing" {
  // Both rows have the same moves, but the second has a beam across the gap.
  (within, total) = each(("0,0,4,1", 1), ("0,1,4,1", 2))
  ceiling: List<List<Int>> = [[30, 30, 30, 30, 30], [30, 30, 8, 30, 30]]
  expect areas_in(within, List.filled(2, [9, 0, 0, 0, 9]), ceiling, [(0, 0), (4, 0)]) == total
}

test "a leap onto a slab's rows outside the rectangle joins nothing" {
  // The last two rows are one slab, and a leap from the first lands on the last.
  (within, total) = each(("0,0,0,3", 1), ("0,0,0,2", 2))
  expect areas_in(within, [[20], [6], [0], [2]], List.filled(4, [99]), [(0, 0), (0, 2)]) == total
}
