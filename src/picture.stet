// Draws one character's map, with the routes that were listed.
import ./atlas { Hazard }
import ./findings { Findings, Inspection }
import ./grid { Cell, Extent }
import ./bitmap { Bitmap }
import ./level { Level }
import ./png { Color }
import ./route { Route }

table Ink   | color: Color {
  solid     | [30, 32, 40]
  no_room   | [104, 108, 122]
  unreached | [170, 174, 182]
  standing  | [206, 248, 186]
  crouching | [130, 184, 236]
  trap      | [255, 84, 72]
  perch     | [196, 84, 240]
  trap_drop | [150, 16, 36]
  safe_drop | [20, 150, 150]
  snag      | [255, 186, 0]
  trail     | [30, 70, 230]
  start     | [255, 60, 170]
}

table ink_for(hazard: Hazard) -> Ink {
  :trap                        => :trap
  :perch                       => :perch
  :trap_drop                   => :trap_drop
  :safe_drop                   => :safe_drop
  :lip or :low_ceiling or :jut => :snag
}

// Each ink comes in this many shades. Lower floors are darker.
const shades = 16

// A small level is enlarged until its longer side is nearly this many pixels.
const comfortable_size = 1024

const palette: List<Color> =
  List.filled_by(Ink.all.size * shades, i => shaded(Ink.all[i / shades].color, i % shades))

fn shaded(color: Color, shade: Int) -> Color {
  var dimmed = copy color
  for edit channel in dimmed {
    channel = u8(Int(channel) * (2 * shades + shade + 1) / (3 * shades))
  }

  dimmed
}

pub fn draw(place: Level, inspection: Inspection, found: Findings) -> List<u8> {
  sheet = inked(place, inspection, found)
  floor = place.floor
  (lowest, highest) = sheet.open_range(floor.samples)
  shade_by_height = List.filled_by(1 << 16, height => {
    u8(((height - lowest) * shades / (highest - lowest + 1)).clamp(0, shades - 1))
  })

  Extent { columns, rows } = sheet.extent
  zoom = max(comfortable_size / max(columns, rows), 1)
  var encoder = png.Encoder(columns * zoom)
  var pixels = List.filled((columns * zoom).round_up(64), u8(0))
  for y in 0..rows {
    inks = sheet.inks[y * columns..]
    for x, height in floor.row(y) {
      index = u8(Int(inks[x]) * shades) + shade_by_height[height]
      for i in 0..zoom { pixels[x * zoom + i] = index }
    }

    for _ in 0..zoom { encoder.add_row(pixels) }
  }

  var file = List<u8>()
  png.write(
    Extent { columns: columns * zoom, rows: rows * zoom },
    palette,
    [encoder.finish()],
    piece => file.extend(piece),
  )
  file
}

// Later inks cover earlier ones, so the most important go on last.
fn inked(place: Level, inspection: Inspection, found: Findings) -> Sheet {
  maps = inspection.atlas
  var sheet = Sheet {
    extent: place.extent(),
    inks: List.filled_by(place.floor.samples.size, i => {
      if place.floor.samples[i] < place.ceiling.samples[i] { Ink.no_room } else { Ink.solid }
    }),
  }

  reached = Bitmap.of(maps.reachable())
  sheet.fill(Bitmap.of(maps.fits).difference(reached), :unreached)
  sheet.fill(reached, :standing)
  sheet.fill(reached.intersection(Bitmap.of(maps.crouches)), :crouching)
  for hazard in reverse Hazard.all {
    sheet.fill(Bitmap.of(maps.cells_with(hazard)), ink_for(hazard))
  }

  for listing in found.hazards {
    for spot in listing.largest {
      if spot.route is some(route) { sheet.trace_route(route) }
    }
  }

  for start in inspection.starts { sheet.dot(start, :start) }
  sheet
}

type Sheet { extent: Extent, inks: List<Ink> }

fn Sheet.dot(edit self, cell: Cell, ink: Ink) { @inks[cell.y * @extent.columns + cell.x] = ink }

fn Sheet.fill(edit self, cells: Bitmap, ink: Ink) { cells.each_cell(cell => @dot(cell, ink)) }

// The last cell is left as it is, since it may be all there is of the hazard.
fn Sheet.trace_route(edit self, route: Route) {
  for leg in route.legs {
    var cell = leg.from
    for _ in 0..leg.cells {
      @dot(cell, :trail)
      cell = cell.toward(leg.direction)
    }
  }
}

// Returns the lowest and highest floors that aren't inside a wall.
fn Sheet.open_range(self, floors: [u16]) -> (Int, Int) {
  var lowest = u16.max_value(), highest = u16(0)
  for i, floor in floors {
    if @inks[i] != :solid {
      (lowest, highest) = (min(lowest, floor), max(highest, floor))
    }
  }

  (min(lowest, highest), highest)  // They've crossed if the whole level is solid.
}
