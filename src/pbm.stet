// Writes a mask as a Netpbm bitmap (P4), in which the mask's cells are 1, or black.
import ./bitmap { Bitmap, words_per_row }

pub fn encode(cells: Bitmap) -> List<u8> {
  var file = concat(["P4\n{cells.extent.columns} {cells.extent.rows}\n"])
  for row in cells.words.chunks(words_per_row(cells.extent)) {
    end = file.size + cells.extent.columns.ceil_div(8)
    for word in row { file.put_be64(word.reverse_bits()) }
    file.truncate(end)
  }

  file
}
