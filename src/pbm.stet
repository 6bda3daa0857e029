// Writes a mask as a Netpbm bitmap (P4), in which the mask's cells are 1, or black.
import ./mask { Mask, Run, band_count, tile_side }

// Passes the file to `add` a band at a time. The cells of `holes`, which all have to be in the
// mask, are left out.
pub fn encode<E>(cells: Mask, holes: Mask, add: fn([u8]) fails E) {
  extent = cells.extent
  add("P4\n{extent.columns} {extent.rows}\n")

  // A row's last word may reach into the next row, but only with bits that are clear.
  stride = extent.columns.ceil_div(8)
  var bytes = List.filled(stride * (min(extent.rows, tile_side) + 1) + 8, u8(0))
  for band in 0..band_count(extent) {
    size = stride * min(extent.rows - band * tile_side, tile_side)
    if cells.bands[band].is_empty() {
      add(bytes[..size])
      continue
    }

    flip_at_ends(cells.bands[band], stride, edit bytes)
    flip_at_ends(holes.bands[band], stride, edit bytes)
    carry_down(stride, edit bytes[..size])
    add(bytes[..size])
    bytes.fill(0)
  }
}

// Flips each run's cells in its top row, and in the row after its last.
simd fn flip_at_ends(runs: [Run], stride: Size, edit bytes: [u8]) {
  for run in runs {
    bits = run.bits.reverse_bits()
    for row in [run.top, run.bottom] {
      at = Int(row) * stride + 8 * Int(run.stack)
      bytes.store_be64(at, bytes.load_be64(at) ^ bits)
    }
  }
}

// Turns each row from its changes into its cells.
simd fn carry_down(stride: Size, edit bytes: [u8]) {
  for at in stride..bytes.size by stride {
    flip(edit bytes[at..at + stride], bytes[at - stride..at])
  }
}

inline fn flip(edit row: [u8], above: [u8]) {
  require row.size == above.size

  for x in 0..row.size { row[x] ^= above[x] }
}
