import random
import ./grid { Extent }
import ./helpers { all_cells, mask_where }
import ./model { Model, groups, plain_area }
import ./reach { Reach }
import ./worlds { random_world, survey_of }

// The groups are in reading order, and the sort is stable.
fn expect_ranking(found: Ranking, plain: [Set<Cell>], limit: Size) {
  expect found.total == plain.size
  expect found.largest == plain.map(plain_area).sorted_by(area => -area.cells).first_items(limit)
}

test "touching areas match a plain search" (seed: Int) {
  var rng = random.new(seed)
  (columns, rows) = [(1, 200), (64, 8), (128, 1), (131, 8), (9, 131), (68, 68)][rng.below(6)]
  extent = Extent { columns, rows }

  // The largest only has cells near where its four tiles meet, and some rows repeat the last.
  density = rng.float()
  var is_in = List<Bool>()
  for y in 0..rows {
    repeats = y > 0 and rng.chance(0.3)
    for x in 0..columns {
      is_allowed = columns != rows or min(x, y) > 55
      is_in.push(
        if repeats { is_in[(y - 1) * columns + x] } else { is_allowed and rng.chance(density) }
      )
    }
  }

  cells = mask_where(extent, cell => is_in[cell.y * columns + cell.x])
  plain = groups(all_cells(extent).filter(cell => cells.has(cell)), model.touching)
  for limit in [0, 1, 3, 1 << 56] { expect_ranking(touching(cells, limit), plain, limit) }
}

test "linked areas match a plain search" (seed: Int) {
  world = random_world(seed)
  plain = Model(world)
  legal = survey_of(world).moves
  members = all_cells(legal.extent).filter(cell => plain.fits(cell))
  expect_ranking(
    linked(Reach.of(legal, members).reached, legal, limit: 10_000),
    groups(members, cell => plain.after(cell) + plain.before(cell)),
    limit: 10_000,
  )
}
