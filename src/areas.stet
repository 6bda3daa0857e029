// Splits a mask into connected areas, so that each is reported once.
import ./word_flood { Flood }
import ./grid { Cell, Extent }
import ./links { Links }
import ./bitmap { Bits, Bitmap, cell_at }

// `first` is the area's first cell in reading order. The corners are those of the box around it.
pub data Area { first: Cell, cells: Int, northwest: Cell, southeast: Cell }

// Joins cells that touch at a side or a corner.
pub fn touching(cells: Bitmap) -> List<Area> {
  split(cells, (edit water, _, edit area) => water.soak(wet => area.add(cells.extent, wet)))
}

// Joins cells that have a move between them, in either direction.
pub fn linked(cells: Bitmap, moves: Links) -> List<Area> {
  either_way = moves.union(moves.reversed())
  split(cells, (edit water, seed, edit area) => {
    area.add(cells.extent, seed)
    water.follow(either_way, (wet, _) => area.add(cells.extent, wet))
  })
}

// Pours on the first dry cell, and has `spread` measure its area, until no cell is dry.
fn split(cells: Bitmap, spread: fn(edit Flood, Bits, edit Area)) -> List<Area> {
  var water = Flood.over(cells), found = List<Area>()
  for index in 0..cells.words.size {
    while water.dry.words[index] != 0 {
      bit = water.dry.words[index].trailing_zeros()
      seed = water.pour(index, u64(1) << bit)
      first = cell_at(cells.extent, index, bit)
      var area = Area { first, cells: 0, northwest: first, southeast: first }
      spread(edit water, seed, edit area)
      found.push(area)
    }
  }

  found
}

fn Area.add(edit self, extent: Extent, more: Bits) {
  if more.bits == 0 { return }

  origin = cell_at(extent, more.index, 0)
  @cells += more.bits.count_ones()
  @northwest.x = min(@northwest.x, origin.x + more.bits.trailing_zeros())
  @southeast.x = max(@southeast.x, origin.x + more.bits.bit_width() - 1)
  @southeast.y = max(@southeast.y, origin.y)
}
