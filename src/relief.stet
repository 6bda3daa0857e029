// What a picture shows of a level, whoever it's drawn for.
import masks { bitmask_x32 }
import cpu/simd512
import ./mask { Mask, Words, add_tile, cells_in_level, tile_side }
import ./sketch { Field }

// `lowest` and `highest` are the floors that aren't inside a wall. They cross if there are none.
// The mask may have only some of the level's bands, until they're all joined.
pub data Relief { solid: Mask, lowest: u16 = u16.max_value(), highest: u16 = 0 }

pub fn Relief.append(edit self, take south: Relief) {
  @solid.bands.append(south.solid.bands.take())
  @lowest = min(@lowest, south.lowest)
  @highest = max(@highest, south.highest)
}

// Adds a tile that has no solid cell, and is all in the level.
pub simd fn Relief.add_open_tile(edit self, floors: Field) {
  simd512.enable()

  var lowest = [@lowest; tile_side], highest = [@highest; tile_side], y = 0
  while y < tile_side {
    row = floors.whole_row(y)
    for x in 0..tile_side {
      (lowest[x], highest[x]) = (min(lowest[x], row[x]), max(highest[x], row[x]))
    }

    y += 1
  }

  @include(lowest, highest)
}

// `first_band` is the number in the level of the mask's first.
pub simd fn Relief.add_tile(
  edit self,
  floors: Field,
  ceilings: Field,
  stack: Size,
  band: Size,
  first_band: Size,
) {
  simd512.enable()

  (columns, rows) = cells_in_level(@solid.extent, stack, band)
  var lowest = [@lowest; tile_side], highest = [@highest; tile_side], solid: Words = [0; tile_side]
  for y in 0..rows {
    (low, high) = (floors.whole_row(y), ceilings.whole_row(y))
    for x in 0..tile_side {
      lowest[x] = min(lowest[x], if low[x] < high[x] { low[x] } else { u16.max_value() })
      highest[x] = max(highest[x], if low[x] < high[x] { low[x] } else { 0 })
    }

    (west, east) =
      (bitmask_x32(x => low[x] >= high[x]), bitmask_x32(x => low[x + 32] >= high[x + 32]))
    solid[y] = (u64(west) | (u64(east) << 32)) & columns
  }

  add_tile(edit @solid.bands[band - first_band], stack, solid)
  @include(lowest, highest)
}

inline fn Relief.include(edit self, lowest: [u16; tile_side], highest: [u16; tile_side]) {
  var least = u16.max_value(), most: u16 = 0
  for x in 0..tile_side {
    (least, most) = (min(least, lowest[x]), max(most, highest[x]))
  }

  (@lowest, @highest) = (least, most)
}
