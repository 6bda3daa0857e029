import random { Rng }
import ./helpers { all_cells, mask_where, random_rectangle }

test "a mask has just the cells that it was given, on either side of a tile's edge" {
  extent = Extent { columns: each(1, 64, 65, 130), rows: each(1, 64, 67) }
  var rng = random.new(extent.columns)
  members = Set.of(all_cells(extent).filter(cell => cell.y % 7 < 3 or rng.chance(0.01)))
  cells = mask_where(extent, cell => members.has(cell))

  expect cells.count() == members.size
  expect all_cells(extent).all(cell => cells.has(cell) == members.has(cell))
  expect cells.complement() == mask_where(extent, cell => not members.has(cell))
}

test "a tile has the same runs whether it's added whole or a row at a time" (seed: Int) {
  var rng = random.new(seed), words: Words = [0; tile_side]
  for edit word in words { word = u64(rng.below(3)) }

  var whole = List<Run>(), by_rows = List<Run>()
  for stack in 0..2 {
    add_tile(edit whole, stack, words)
    for y, word in words { add_run(edit by_rows, Run(word, stack, y, y + 1)) }
  }

  expect whole == by_rows
}

// It has rows that repeat, rows that don't, and an empty tile.
fn random_mask(edit rng: Rng) -> Mask {
  extent = Extent { columns: 1 + rng.below(200), rows: 1 + rng.below(200) }
  hole = (rng.below(3), rng.below(3))
  mask_where(extent, cell => {
    (cell.x / tile_side, cell.y / tile_side) != hole
      and if cell.y % 23 < 15 { cell.x % 5 < 3 } else { rng.chance(0.5) }
  })
}

test "a mask that's cut has just its cells in the rectangle" (seed: Int) {
  var rng = random.new(seed)
  cells = random_mask(edit rng)
  within = random_rectangle(edit rng, cells.extent)
  expect cells.cut_to(within)
    == mask_where(cells.extent, cell => cells.has(cell) and within.has(cell))
}

test "a mask that's cropped has its cells in the rectangle, from the top left" (seed: Int) {
  var rng = random.new(seed)
  cells = random_mask(edit rng)
  within = random_rectangle(edit rng, cells.extent)
  (first, last) = (within.northwest, within.southeast)
  expect cells.cropped(within)
    == mask_where(
      Extent { columns: last.x - first.x + 1, rows: last.y - first.y + 1 },
      cell => cells.has(Cell { x: first.x + cell.x, y: first.y + cell.y }),
    )
}
