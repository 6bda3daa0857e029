import random
import ./grid { Extent }

fn plain_extreme(heights: Grid, extreme: Extreme, west: Int, north: Int, width: Int) -> u16? {
  var window = List<u16>()
  for y in north..north + width { window.extend(heights.row(y)[west..west + width]) }
  if extreme is :lowest { window.min() } else { window.max() }
}

fn expect_plain_answers(seed: Int, extent: Extent, extreme: Extreme, width: Side, top: Size) {
  var rng = random.new(seed)
  samples = List.filled_by(extent.columns * extent.rows, _ => u16(rng.below(65_536)))
  heights = Grid { extent, samples }

  var slider = Slider(heights, extreme, width, top)
  var out = List.filled(extent.columns - width + 1, u16(0))
  for y in top..extent.rows - width + 1 {
    slider.next_row(edit out)
    for x, found in out { expect found == plain_extreme(heights, extreme, x, y, width) }
  }
}

test "every width up to the grid's own matches a plain search" {
  extent = Extent { columns: 34, rows: 40 }
  expect_plain_answers(1, extent, each(Extreme.all), each(1..35), top: 0)
}

test "a slider may begin on any row" (seed: Int, extreme: Extreme, spare: u8, size: u8, top: u8) {
  width = 1 + Int(size % 7)
  expect_plain_answers(seed, Extent { columns: width + spare, rows: 20 }, extreme, width, top % 9)
}
