// Netpbm files for the tests. This shares nothing with the code that reads and writes them.
import ./grid { Cell, Extent }
import ./helpers { all_cells }

// A binary file's maximum is all that its samples' one or two bytes can hold, and a capped one's is
// its highest sample.
pub type Format = text | binary | capped

pub fn pgm_file(rows: [List<Int>], format: Format) -> List<u8> {
  highest = max(rows.filter_map(row => row.max()).max() else 0, 1)
  maximum = if format is :capped { highest } else if highest <= 255 { 255 } else { 65_535 }
  magic = if format is :text { "P2" } else { "P5" }
  var file = concat(["{magic} {rows[0].size} {rows.size} {maximum}\n"])
  for row in rows {
    for sample in row {
      if format is :text {
        file.extend("{sample} ")
      } else if maximum <= 255 {
        file.push(u8(sample))
      } else {
        file.put_be16(u16(sample))
      }
    }
  }

  file
}

pub fn pbm_file(extent: Extent, is_in: fn(Cell) -> Bool) -> List<u8> {
  var file = concat(["P4\n{extent.columns} {extent.rows}\n"])
  for cell in all_cells(extent) {
    if cell.x % 8 == 0 { file.push(0) }
    if is_in(cell) { file[file.size - 1] |= u8(0x80) >> (cell.x % 8) }
  }

  file
}
