import random
import ./grid { Extent }
import ./helpers { all_cells, mask_where }

test "a file has a bit for each cell, with each row padded to a whole byte" {
  extent = Extent { columns: each(1, 8, 57, 64, 130), rows: each(1, 64, 130) }
  var rng = random.new(extent.columns)
  cells = mask_where(extent, cell => cell.y / 64 != 1 and (cell.y % 9 < 4 or rng.chance(0.5)))
  holes = mask_where(extent, cell => cells.has(cell) and rng.chance(0.01))

  var expected = concat(["P4\n{extent.columns} {extent.rows}\n"]), file = List<u8>()
  for cell in all_cells(extent) {
    if cell.x % 8 == 0 { expected.push(0) }
    if cells.has(cell) and not holes.has(cell) {
      expected[expected.size - 1] |= u8(0x80) >> (cell.x % 8)
    }
  }

  encode(cells, holes, piece => file.extend(piece))
  expect file == expected
}
