import ./confirm
import ./helpers { all_cells }
import ./inspection { Inspection }
import ./model { World }
import ./plain_png { plain_encode }
import ./survey
import ./worlds {
  atlas_of, leaping_world, outdoor_world, part_of, random_world, terrain_of, with_rectangle, yard,
}

// The plain picture, a cell at a time. The whole level is inked, and then the rectangle is shown.
fn plain_picture(world: World, found: Findings) -> List<u8> {
  atlas = atlas_of(World { ..world, within: none })
  (extent, reached) = (atlas.fits.extent, atlas.maps().reachable)
  var inks = Map<Cell, Ink>(), open_floors = List<Int>()
  for cell in all_cells(extent) {
    is_open = world.floor[cell.y][cell.x] < world.ceiling[cell.y][cell.x]
    if is_open or world.starts.has(cell) { open_floors.push(world.floor[cell.y][cell.x]) }

    inks[cell] = if is_open { :no_room } else { :solid }
    if atlas.fits.has(cell) { inks[cell] = :unreached }
    if reached.has(cell) {
      inks[cell] = if atlas.crouches.has(cell) { :crouching } else { :standing }
    }

    if Hazard.all.first_where(kind => atlas.cells_with(kind).has(cell)) is some(kind) {
      inks[cell] = ink_for(kind)
    }
  }

  for listing in found.hazards {
    first = if listing.kind is :leap_out { 1 } else { 0 }
    for leg in listing.largest.flat_map(finding => finding.route?.legs else []) {
      for i in first..first + leg.cells {
        inks[Cell { x: leg.from.x + i * leg.direction.dx, y: leg.from.y + i * leg.direction.dy }] =
          :trail
      }
    }
  }

  for start in world.starts { inks[start] = :start }

  (lowest, highest) = (open_floors.min() else 0, open_floors.max() else 0)
  (first, last) = (part_of(world).northwest, part_of(world).southeast)
  (columns, rows) = (last.x - first.x + 1, last.y - first.y + 1)
  zoom = max(1024 / max(columns, rows), 1)
  has_brown = all_cells(extent).any(cell => world.checks(cell) and atlas.leap_outs.has(cell))
  plain_encode(
    Extent { columns: columns * zoom, rows: rows * zoom },
    palette[..16 * if has_brown { 13 } else { 12 }],
    (row, edit pixels) => {
      if row % zoom != 0 { return }
      y = first.y + row / zoom
      for x, floor in world.floor[y][first.x..last.x + 1] {
        ink = inks.get(Cell { x: first.x + x, y }) else panic("every cell has an ink")
        shade = ((floor - lowest) * 16 / (highest - lowest + 1)).clamp(0, 15)
        pixels.chunk(x, zoom).fill(u8(Int(ink) * 16 + shade))
      }
    },
  )
}

fn expect_plain_picture(world: World) {
  site = terrain_of(world)
  (inspections, shape) = survey.map_all(
    site,
    [world.who],
    wants_relief: true,
    (who, take found) => {
      Inspection(found, who, world.starts, part_of(world), limit: 3)
    },
  )

  found = confirm.once(site, inspections)[0]
  var file = List<u8>()
  draw(
    site,
    shape else panic("it was asked for"),
    world.starts,
    part_of(world),
    [inspections[0].atlas.maps()],
    [found],
  ).write(0, piece => file.extend(piece))
  expect file == plain_picture(world, found)
}

test "a picture is the one that's painted a cell at a time" {
  set_time_limit(120s)
  expect_plain_picture(random_world(each(0..16)))
}

test "a picture with leaps is the one that's painted a cell at a time" {
  set_time_limit(120s)
  expect_plain_picture(leaping_world(each(0..40)))
}

test "a start inside a wall counts toward the range of shades" {
  expect_plain_picture(World { ..yard([[5, 6, 10]], [[50, 50, 0]]), starts: [Cell { x: 2, y: 0 }] })
}

test "a picture of many tiles is the one that's painted a cell at a time" {
  set_time_limit(120s)
  expect_plain_picture(outdoor_world(0))
}

test "a rectangle's picture has just its cells, and the parts of routes that cross them" {
  set_time_limit(120s)
  seed = each(0..40)
  expect_plain_picture(with_rectangle(leaping_world(seed), seed))
}

test "a large rectangle's picture has just its cells, and the parts of routes that cross them" {
  set_time_limit(120s)
  expect_plain_picture(World { ..outdoor_world(0), within: Rectangle.read("70,5,330,133") })
}

test "shades divide the range of floors evenly" (one: u16, other: u16, height: u16) {
  (lowest, highest) = (min(one, other), max(one, other))
  var pixels = [u8(0)]
  shade_row([height], shade_limits((lowest, highest)), edit pixels)
  expect pixels[0] % 16 == ((Int(height) - lowest) * 16 / (Int(highest) - lowest + 1)).clamp(0, 15)
}
