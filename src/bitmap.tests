import random
import ./helpers { all_cells, bitmap_where }

test "masks act like sets of cells, on either side of a word's end" {
  extent = Extent { columns: each(1, 63, 64, 65, 128, 130), rows: each(1, 6) }
  var rng = random.new(extent.columns)
  a = bitmap_where(extent, _ => rng.chance(0.7))
  b = bitmap_where(extent, _ => rng.chance(0.5))

  expect a.count() == all_cells(extent).count(cell => a.has(cell))
  expect a.union(b) == bitmap_where(extent, cell => a.has(cell) or b.has(cell))
  expect a.intersection(b) == bitmap_where(extent, cell => a.has(cell) and b.has(cell))
  expect a.difference(b) == bitmap_where(extent, cell => a.has(cell) and not b.has(cell))
  for direction in Direction.all {
    expect a.shifted(direction) == bitmap_where(extent, cell => {
      source = cell.toward(direction.opposite())
      extent.has(source) and a.has(source)
    })
  }
}
