import ./character { Character }
import ./grid { Extent, Grid }
import ./helpers { all_cells }
import ./level { Level }
import ./reach { Reach }
import ./terrain { Terrain }
import ./worlds { surveys_of }

// Lists the cells where a body is caught in a room. Its rows end at slashes, and # is a wall.
fn caught_in(room: Str, width: Side) -> Text {
  rows = room.split('/').list()
  extent = Extent { columns: rows[0].size, rows: rows.size }
  symbols = rows.join("")
  place = Level {
    floor: Grid {
      extent,
      samples: symbols.bytes.map(symbol => u16(if symbol == '#' { 9 } else { 0 })),
    },
    ceiling: Grid { extent, samples: symbols.bytes.map(_ => u16(9)) },
  }

  who = Character { name: "box", width, height: 1, crouch: 1, step: 0, jump: 0, snag: 0 }
  found = surveys_of(Terrain.of(place.floor, place.ceiling), [who])[0]
  every_cell = all_cells(extent).filter(cell => found.fits.has(cell))
  caught = find(Reach.of(found.moves, every_cell).reached, found.moves, width)
  all_cells(extent).filter(cell => caught.has(cell)).map(cell => "{cell}").join(" ")
}

test caught_in {
  "..#../...../.....", 1       => "1,0 3,0"
  "..##../....../......", 1    => ""         // It's too long for this body,
  "..##../....../......", 2    => "0,0 4,0"  // but not for this one.
  "..###../......./.......", 2 => ""
  "..#../..#../.....", 1       => ""  // It's too deep.
  ".###/..##/...#/....", 1     => ""  // A diagonal wall has no juts.
}
