import ./helpers { all_cells }
import ./model { World }
import ./plain_png { plain_encode }
import ./survey
import ./worlds { leaping_world, outdoor_world, part_of, random_world, terrain_of }

// The plain picture, a cell at a time.
fn plain_picture(world: World, inspection: findings.Inspection, found: Findings) -> List<u8> {
  maps = inspection.atlas
  (extent, reached) = (maps.fits.extent, maps.maps().reachable)
  var inks = Map<Cell, Ink>(), open_floors = List<Int>()
  for cell in all_cells(extent) {
    is_open = world.floor[cell.y][cell.x] < world.ceiling[cell.y][cell.x]
    if is_open or world.starts.has(cell) { open_floors.push(world.floor[cell.y][cell.x]) }

    inks[cell] = if is_open { :no_room } else { :solid }
    if maps.fits.has(cell) { inks[cell] = :unreached }
    if reached.has(cell) {
      inks[cell] = if maps.crouches.has(cell) { :crouching } else { :standing }
    }

    if Hazard.all.first_where(kind => maps.cells_with(kind).has(cell)) is some(kind) {
      inks[cell] = ink_for(kind)
    }
  }

  for listing in found.hazards {
    first = if listing.kind is :leap_out { 1 } else { 0 }
    for leg in listing.largest.flat_map(spot => spot.route?.legs else []) {
      for i in first..first + leg.cells {
        inks[Cell { x: leg.from.x + i * leg.direction.dx, y: leg.from.y + i * leg.direction.dy }] =
          :trail
      }
    }
  }

  for start in world.starts { inks[start] = :start }

  (lowest, highest) = (open_floors.min() else 0, open_floors.max() else 0)
  zoom = max(1024 / max(extent.columns, extent.rows), 1)
  plain_encode(
    Extent { columns: extent.columns * zoom, rows: extent.rows * zoom },
    palette[..16 * if maps.leap_outs.count() > 0 { 13 } else { 12 }],
    (row, edit pixels) => {
      if row % zoom != 0 { return }
      for x, floor in world.floor[row / zoom] {
        ink = inks.get(Cell { x, y: row / zoom }) else panic("every cell has an ink")
        shade = ((floor - lowest) * 16 / (highest - lowest + 1)).clamp(0, 15)
        pixels.chunk(x, zoom).fill(u8(Int(ink) * 16 + shade))
      }
    },
  )
}

fn expect_plain_picture(world: World) {
  site = terrain_of(world)
  (inspections, shape) = survey.map_all(
    site,
    [world.who],
    wants_relief: true,
    (who, take found) => {
      findings.Inspection(found, who, world.starts, part_of(world), limit: 3)
    },
  )

  found = findings.of_all(site, inspections)[0]
  var file = List<u8>()
  draw(
    site,
    shape else panic("it was asked for"),
    world.starts,
    [inspections[0].atlas.maps()],
    [found],
  ).write(0, piece => file.extend(piece))
  expect file == plain_picture(world, inspections[0], found)
}

test "a picture is the one that's painted a cell at a time" {
  set_time_limit(120s)
  expect_plain_picture(random_world(each(0..16)))
}

test "so is one with leaps" {
  set_time_limit(120s)
  expect_plain_picture(leaping_world(each(0..40)))
}

test "a start inside a wall counts toward the range of shades" {
  expect_plain_picture(World {
    ..random_world(0),
    floor: [[5, 6, 10]],
    ceiling: [[50, 50, 0]],
    forbidden: [[0, 0, 0]],
    starts: [Cell { x: 2, y: 0 }],
  })
}

test "a picture of many tiles is the plain one too" {
  set_time_limit(120s)
  expect_plain_picture(outdoor_world(0))
}

test "shades divide the range of floors evenly" (one: u16, other: u16, height: u16) {
  (lowest, highest) = (min(one, other), max(one, other))
  var pixels = [u8(0)]
  shade_row([height], shade_limits((lowest, highest)), edit pixels)
  expect pixels[0] % 16 == ((Int(height) - lowest) * 16 / (Int(highest) - lowest + 1)).clamp(0, 15)
}
