import random
import ./layer { Layer }

const outside = 30_000

fn random_grid(seed: Int, extent: Extent) -> Grid {
  var rng = random.new(seed)
  Grid {
    extent,
    samples: List.filled_by(extent.columns * extent.rows, _ => u16(rng.below(65_536))),
  }
}

fn plain_window(heights: Grid, corner: Cell, size: Extent, beyond: u16) -> List<u16> {
  List.filled_by(size.columns * size.rows, i => {
    cell = Cell { x: corner.x + i % size.columns, y: corner.y + i / size.columns }
    if heights.extent.has(cell) { heights.at(cell.x, cell.y) } else { beyond }
  })
}

fn expect_plain_answers(
  heights: Grid,
  extreme: Extreme,
  corner: Cell,
  size: Extent,
  widths: [Side],
) {
  source = Layer.of("heights", heights)
  var ring = Ring(source, size.rows), block = Block(size, extreme)
  for north in 0..=corner.y { ring.cover(north, size.rows) }
  ring.cover(corner.y, size.rows)
  part = Rectangle.at(corner, block.size)
  expect ring.lowest(part) == plain_window(heights, corner, block.size, 0).min()
  expect ring.highest(part) == plain_window(heights, corner, block.size, 0).max()
  expect block.load(ring, corner, outside)
    == plain_window(heights, corner, block.size, outside).max()

  for width in widths {
    block.widen(width)
    for y in 0..=size.rows - width {
      for x in 0..=size.columns - width {
        square = Extent { columns: width, rows: width }
        window = plain_window(heights, Cell { x: corner.x + x, y: corner.y + y }, square, outside)
        expect block.samples[y * block.size.columns + x]
          == if extreme is :lowest { window.min() } else { window.max() }
      }
    }
  }
}

test "every width up to the block's own matches a plain search" {
  extent = Extent { columns: 34, rows: 40 }
  expect_plain_answers(random_grid(1, extent), each(Extreme.all), Cell { x: 0, y: 0 }, extent, [
    each(1..35),
  ])
}

test "a block may begin anywhere, and widen in steps" (seed: Int, extreme: Extreme) {
  var rng = random.new(seed)
  extent = Extent { columns: 1 + rng.below(400), rows: 1 + rng.below(40) }
  corner = Cell { x: rng.below(extent.columns + 5) - 5, y: rng.below(extent.rows + 5) - 5 }
  size = Extent { columns: 9 + rng.below(170), rows: 9 + rng.below(2) }
  widths = List.filled_by(3, _ => Side(1 + rng.below(9))).sorted()
  expect_plain_answers(random_grid(seed, extent), extreme, corner, size, widths)
}
