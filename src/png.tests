import random
import ./plain_png { plain_encode }

test "stripes join into the file that the plain encoder gives" (seed: Int) {
  var rng = random.new(seed)
  extent = Extent { columns: [1, 63, 64, 65, 258, 259, 700][rng.below(7)], rows: 1 + rng.below(6) }
  change = [0.0, 0.004, 0.3, 1.0][rng.below(4)]
  var pixel = u8(rng.below(256))
  rows = List.filled_by(extent.rows, _ => {
    List.filled_by(extent.columns.round_up(64), _ => {
      if rng.chance(change) { pixel = u8(rng.below(256)) }
      pixel
    })
  })

  var stripes = List<CompressedRows>(), encoder = Encoder(extent.columns)
  for y, row in rows {
    if y > 0 and rng.chance(0.5) {
      stripes.push(encoder.finish())
      encoder = Encoder(extent.columns)
      encoder.begin_below(rows[y - 1])
    }

    encoder.add_row(row)
  }

  stripes.push(encoder.finish())
  palette: List<Color> = [[1, 2, 3]]
  var file = List<u8>()
  write(extent, palette, stripes, piece => file.extend(piece))
  expect file.size == file_size(palette, stripes)
  expect file == plain_encode(
    extent,
    palette,
    (y, edit pixels) => pixels.copy_from(rows[y][..extent.columns]),
  )
}
