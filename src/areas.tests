import random
import ./helpers { all_cells, bitmap_where }
import ./model { Model, groups }
import ./worlds { random_world, survey_of }

fn area_of(group: Set<Cell>) -> Area {
  by_row = group.keys().sorted_by(cell => (cell.y, cell.x))
  by_column = group.keys().sorted_by(cell => cell.x)
  last = group.size - 1
  Area {
    first: by_row[0],
    cells: group.size,
    northwest: Cell { x: by_column[0].x, y: by_row[0].y },
    southeast: Cell { x: by_column[last].x, y: by_row[last].y },
  }
}

test "touching areas match a plain search" (seed: Int) {
  var rng = random.new(seed)
  extent = Extent { columns: [1, 64, 128, 131][rng.below(4)], rows: 1 + rng.below(8) }
  density = rng.float()
  cells = bitmap_where(extent, _ => rng.chance(density))
  members = all_cells(extent).filter(cell => cells.has(cell))
  expect touching(cells) == groups(members, (_, _) => true).map(area_of)
}

test "linked areas match a plain search" (seed: Int) {
  world = random_world(seed)
  plain = Model(world)
  found = survey_of(world)
  members = all_cells(found.fits.extent).filter(cell => plain.fits(cell))
  expect linked(Bitmap.of(found.fits), Links.of(found.moves, Bitmap.of(found.fits)))
    == groups(members, (a, b) => plain.can_move(a, b) or plain.can_move(b, a)).map(area_of)
}
