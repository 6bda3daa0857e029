// Draws each character's map of the part that's checked, with the routes that were listed.
import cores
import parallel
import cpu/simd512
import ./atlas { Maps }
import ./findings { Findings }
import ./grid { Cell, Extent, Side }
import ./hazard { Hazard }
import ./layer { Layer }
import ./mask { Mask, stack_count, tile_side }
import ./png { Color, CompressedRows }
import ./rectangle { Rectangle }
import ./relief { Relief }
import ./terrain { Terrain }

table Ink   | color: Color {
  solid     | [30, 32, 40]
  no_room   | [104, 108, 122]
  unreached | [170, 174, 182]
  standing  | [206, 248, 186]
  crouching | [130, 184, 236]
  trap      | [255, 84, 72]
  perch     | [196, 84, 240]
  trap_drop | [150, 16, 36]
  safe_drop | [20, 150, 150]
  snag      | [255, 186, 0]
  trail     | [30, 70, 230]
  start     | [255, 60, 170]
  leap_out  | [150, 96, 48]
}

table ink_for(hazard: Hazard) -> Ink {
  :trap                        => :trap
  :perch                       => :perch
  :trap_drop                   => :trap_drop
  :safe_drop                   => :safe_drop
  :lip or :low_ceiling or :jut => :snag
  :leap_out                    => :leap_out
}

// Each ink comes in this many shades. Lower floors are darker.
const shades = 16

// A small picture is enlarged until its longer side is nearly this many pixels.
const comfortable_size = 1024

const palette: List<Color> =
  List.filled_by(Ink.all.size * shades, i => shaded(Ink.all[i / shades].color, i % shades))

// The last ink is left out if it isn't used, so a file doesn't change unless its picture does.
fn palette_for(maps: Maps) -> List<Color> {
  if maps.hazards[Int(Hazard.leap_out)].count() > 0 { return palette }
  palette[..Int(Ink.leap_out) * shades]
}

fn shaded(color: Color, shade: Int) -> Color {
  var dimmed = copy color
  for edit channel in dimmed {
    channel = u8(Int(channel) * (2 * shades + shade + 1) / (3 * shades))
  }

  dimmed
}

// The pictures of some characters, with the colors and the compressed rows of each.
pub data Pictures {
  extent: Extent,
  palettes: List<List<Color>>,
  stripes: List<List<CompressedRows>>,
}

// Rows are painted this many at a time, so that they stay in the cache.
const sheet_rows = 16

const stripes_wanted = 64

// Each core reads a stripe of the floor, shades it once, and paints it for every character.
pub fn draw(
  site: Terrain,
  shape: Relief,
  starts: [Cell],
  within: Rectangle,
  maps: [Maps],
  results: [Findings],
) -> Pictures {
  Extent { columns, rows } = within.extent()
  zoom = max(comfortable_size / max(columns, rows), 1)
  limits = shade_limits(shaded_range(site, shape, starts))
  solid = shape.solid.cropped(within)
  overlays =
    parallel.filled_by(results.size, i => Overlay(solid, maps[i], results[i], starts, within))
  stripe_rows = rows.ceil_div(stripes_wanted).round_up(sheet_rows)
  painted = cores.map(List.filled_by(rows.ceil_div(stripe_rows), i => i * stripe_rows), north => {
    draw_stripe(site, within, limits, overlays, zoom, north, min(north + stripe_rows, rows))
  })

  var stripes = List.filled(results.size, List<CompressedRows>())
  for each in take painted {
    for i, stripe in take each { stripes[i].push(stripe) }
  }

  Pictures {
    extent: Extent { columns: columns * zoom, rows: rows * zoom },
    palettes: maps.map(palette_for),
    stripes,
  }
}

pub fn Pictures.file_size(self, number: Int) -> Size {
  png.file_size(@palettes[number], @stripes[number])
}

pub fn Pictures.write<E>(self, number: Int, add: fn([u8]) fails E) {
  png.write(@extent, @palettes[number], @stripes[number], add)
}

// Returns the lowest and highest floors that aren't drawn as a wall. A start never is, even in one.
fn shaded_range(site: Terrain, shape: Relief, starts: [Cell]) -> (u16, u16) {
  var lowest = shape.lowest, highest = shape.highest
  for start in starts {
    floor = site.floor().window(Rectangle.between(start, start)).samples[0]
    (lowest, highest) = (min(lowest, floor), max(highest, floor))
  }

  (lowest, highest)
}

fn draw_stripe(
  site: Terrain,
  within: Rectangle,
  limits: Limits,
  overlays: [Overlay],
  zoom: Int,
  north: Size,
  south: Size,
) -> List<CompressedRows> {
  columns = within.extent().columns
  var encoders = overlays.map(_ => png.Encoder(columns * zoom))
  var ground = Sheet(within.extent()), sheet = Sheet(within.extent())
  var zoomed = List.filled(if zoom > 1 { (columns * zoom).round_up(tile_side) } else { 0 }, u8(0))

  // The row above the stripe is painted too, since each row is stored as its change from the last.
  var top = max(north - 1, 0)
  while top < south {
    bottom = if top < north { north } else { min(top + sheet_rows, south) }
    ground.shade(site.floor(), within.northwest, limits, top, bottom)
    for i, overlay in overlays {
      sheet.paint(ground, overlay)
      for y in top..bottom {
        if zoom > 1 { enlarge(sheet.row(y)[..columns], zoom, edit zoomed) }
        row = if zoom > 1 { zoomed[..] } else { sheet.row(y) }
        if y < north {
          encoders[i].begin_below(row)
        } else {
          for _ in 0..zoom { encoders[i].add_row(row) }
        }
      }
    }

    top = bottom
  }

  List.filled_by(encoders.size, i => encoders[i].finish())
}

fn enlarge(row: [u8], zoom: Int, edit out: [u8]) {
  for x, pixel in row { out.chunk(x, zoom).fill(pixel) }
}

// All that isn't ground where the character can get to and stand. Its cells are the picture's,
// so legs and starts may be beyond any edge.
type Overlay {
  solid: read Mask,
  no_room: Mask,
  maps: read Maps,
  legs: List<Rectangle>,
  starts: List<Cell>,
}

fn Overlay.new(
  solid: read Mask,
  maps: read Maps,
  found: Findings,
  starts: [Cell],
  within: Rectangle,
) -> Overlay {
  var legs = List<Rectangle>()
  for listing in found.hazards {
    for finding in listing.largest {
      route = finding.route else continue

      // The cell at the hazard's end is left as it is, since it may be all there is of the hazard.
      skipped = if listing.kind.evidence is :route_out { 1 } else { 0 }
      for leg in route.legs {
        first = within.local(leg.from).toward(leg.direction, skipped)
        legs.push(Rectangle.between(first, first.toward(leg.direction, leg.cells - 1)))
      }
    }
  }

  Overlay {
    solid,
    no_room: maps.fits.complement(),
    maps,
    legs,
    starts: starts.map(start => within.local(start)),
  }
}

// Some rows of one band. Each pixel is its ink's number times `shades`, plus its shade.
type Sheet { columns: Side, pitch: Size, top: Size = 0, bottom: Size = 0, pixels: List<u8> }

fn Sheet.new(extent: Extent) -> Sheet {
  // With an odd number of cache lines in a row, those of a column don't all share a cache set.
  pitch = (stack_count(extent) | 1) * tile_side
  Sheet {
    columns: extent.columns,
    pitch,
    pixels: List.filled(pitch * min(extent.rows, sheet_rows), u8(0)),
  }
}

fn Sheet.row(self, y: Int) -> [u8] { @pixels.chunk(y - @top, @pitch) }

// Paints some rows as if the character could stand on all of them. `corner` is the level's cell at
// the picture's top left.
fn Sheet.shade(edit self, floor: Layer, corner: Cell, limits: Limits, top: Size, bottom: Size) {
  (@top, @bottom) = (top, bottom)
  var heights = List.filled(@pitch, u16(0))
  part = Rectangle.at(corner.toward(:south, top), Extent { columns: @columns, rows: bottom - top })
  floor.each_row(part, (y, bytes) => {
    floor.unpack(bytes, edit heights[..@columns])
    shade_row(heights, limits, edit @pixels.chunk(y, @pitch))
  })
}

// The highest floor in each shade.
type Limits = [u16; shades]

// Divides a range of floors into equal parts.
fn shade_limits(range: (u16, u16)) -> Limits {
  (lowest, highest) = range
  var limits = [u16(0); shades]
  for i, edit limit in limits {
    limit = u16(lowest + ((i + 1) * (Int(highest) - lowest + 1)).ceil_div(shades) - 1)
  }

  limits
}

simd fn shade_row(heights: [u16], limits: Limits, edit pixels: [u8]) {
  require pixels.size == heights.size

  simd512.enable()

  local = copy limits
  for x in 0..pixels.size {
    height = heights[x]
    var shade: u16 = if height > local[7] { 8 } else { 0 }
    shade |= if height > local[shade | 3] { 4 } else { 0 }
    shade |= if height > local[shade | 1] { 2 } else { 0 }
    shade |= if height > local[shade] { 1 } else { 0 }
    pixels[x] = inked(u8(shade), :standing)
  }
}

inline fn inked(pixel: u8, ink: Ink) -> u8 { u8(Int(ink) * shades) | (pixel % shades) }

fn Sheet.paint(edit self, ground: Sheet, overlay: Overlay) {
  (@top, @bottom) = (ground.top, ground.bottom)
  size = (@bottom - @top) * @pitch
  @pixels[..size].copy_from(ground.pixels[..size])

  // Later inks cover earlier ones, so the most important go on last.
  @fill(overlay.no_room, :no_room)
  @fill(overlay.solid, :solid)
  @fill(overlay.maps.unreached, :unreached)
  @fill(overlay.maps.reached_crouching, :crouching)
  for kind in reverse Hazard.all { @fill(overlay.maps.hazards[Int(kind)], ink_for(kind)) }
  for leg in overlay.legs { @fill_rectangle(leg, :trail) }
  for start in overlay.starts { @fill_rectangle(Rectangle.between(start, start), :start) }
}

simd fn Sheet.fill(edit self, cells: Mask, ink: Ink) {
  simd512.enable()

  (band, first, end) = (@top / tile_side, @top % tile_side, @top % tile_side + @bottom - @top)
  pitch = @pitch
  edit pixels = @pixels[..]
  for run in cells.bands[band] {
    var y = max(first, run.top)
    last = min(end, run.bottom)
    if y >= last { continue }

    // These have the ink's bits where the run has a cell.
    var covered = [u8(0); tile_side]
    bytes = run.bits.le_bytes()
    for x in 0..tile_side {
      covered[x] = if (bytes[x / 8] & (u8(1) << (x % 8))) != 0 { 0xf0 } else { 0 }
    }

    while y < last {
      edit row = pixels[(y - first) * pitch + Int(run.stack) * tile_side..][..tile_side]
      for x in 0..tile_side { row[x] ^= (row[x] ^ inked(0, ink)) & covered[x] }
      y += 1
    }
  }
}

// Paints as much of it as is on the sheet.
inline fn Sheet.fill_rectangle(edit self, part: Rectangle, ink: Ink) {
  (top, bottom) = part.rows_among(@top, @bottom)
  for y in top..bottom {
    edit row = @pixels.chunk(y - @top, @pitch)
    for x in max(part.northwest.x, 0)..min(part.southeast.x + 1, @columns) {
      row[x] = inked(row[x], ink)
    }
  }
}
