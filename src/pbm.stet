// Writes a mask as a Netpbm bitmap (P4), in which the mask's cells are 1, or black.
import ./grid { Extent }
import ./mask { Mask, Run, band_count, tile_side }

// The system takes a file fastest in pieces that are large, and that begin at a round offset.
const piece_size = 1 << 19

fn header(extent: Extent) -> Text { "P4\n{extent.columns} {extent.rows}\n" }

pub fn file_size(extent: Extent) -> Size {
  header(extent).size + extent.columns.ceil_div(8) * extent.rows
}

// Passes the file to `add` in pieces. The cells of `holes`, which all have to be in the mask, are
// left out.
pub fn encode<E>(cells: Mask, holes: read Mask?, add: fn([u8]) fails E) {
  extent = cells.extent
  stride = extent.columns.ceil_div(8)

  // There's room for a row after a band's last, and for a word that reaches past a row's end. Such
  // a word only does that with bits that are clear. All the bytes after `filled` are 0.
  var bytes = header(extent).into_bytes(), filled = bytes.size
  bytes.grow_to(min(piece_size + stride * tile_side, file_size(extent)) + stride + 8, 0)
  for band in 0..band_count(extent) {
    size = stride * min(extent.rows - band * tile_side, tile_side)
    if not cells.bands[band].is_empty() {
      flip_at_ends(cells.bands[band], stride, edit bytes[filled..])
      if holes is some(gone) { flip_at_ends(gone.bands[band], stride, edit bytes[filled..]) }
      carry_down(stride, edit bytes[filled..filled + size])
      bytes[filled + size..filled + size + stride].fill(0)
    }

    filled += size
    if filled >= piece_size {
      rest = filled % piece_size
      add(bytes[..filled - rest])
      bytes.copy_items(filled - rest, 0, rest)
      bytes[rest..filled].fill(0)
      filled = rest
    }
  }

  add(bytes[..filled])
}

// Flips each run's cells in its top row, and in the row after its last.
simd fn flip_at_ends(runs: [Run], stride: Size, edit bytes: [u8]) {
  for run in runs {
    bits = run.bits.reverse_bits()
    for row in [run.top, run.bottom] {
      at = Int(row) * stride + 8 * Int(run.stack)
      bytes.store_be64(at, bytes.load_be64(at) ^ bits)
    }
  }
}

// Turns each row from its changes into its cells.
simd fn carry_down(stride: Size, edit bytes: [u8]) {
  for at in stride..bytes.size by stride {
    flip(edit bytes[at..at + stride], bytes[at - stride..at])
  }
}

inline fn flip(edit row: [u8], above: [u8]) {
  require row.size == above.size

  for x in 0..row.size { row[x] ^= above[x] }
}
