import random
import ./helpers { mask_where }
import ./plain_files { pbm_file }

test "a file has a bit for each cell, with each row padded to a whole byte" {
  extent = Extent { columns: each(1, 8, 57, 64, 130), rows: each(1, 64, 130) }
  var rng = random.new(extent.columns)
  cells = mask_where(extent, cell => cell.y / 64 != 1 and (cell.y % 9 < 4 or rng.chance(0.5)))
  holes = mask_where(extent, cell => cells.has(cell) and rng.chance(0.01))

  expected = pbm_file(extent, cell => cells.has(cell) and not holes.has(cell))
  var file = List<u8>()
  encode(cells, holes, piece => file.extend(piece))
  expect file == expected and file.size == file_size(extent)
}

test "a file that's encoded in several pieces has every row in its place" {
  extent = Extent { columns: 30_000, rows: 400 }
  var cells = Mask.empty(extent), expected = concat(["P4\n30000 400\n"]), file = List<u8>()
  for edit runs in cells.bands { runs.push(Run(1, 0, 0, 16)) }
  for y in 0..400 {
    expected.push(if y % 64 < 16 { 0x80 } else { 0 })
    expected.grow_by(3749, 0)
  }

  encode(cells, none, piece => file.extend(piece))
  expect file == expected
}
