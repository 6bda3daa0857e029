// The command's masks, report and exit code, against the plain model's.
import json
import server/scenarios { read_file_bytes, run_command }
import /src/confirm
import /src/grid { Cell, Extent }
import /src/hazard { Hazard }
import /src/model { Model, World }
import /src/plain_files { Format, pbm_file }
import /src/worlds {
  inspection_of, leaping_world, outdoor_world, part_of, random_world, shifted_to, street_world,
  strip_world, terrain_of, with_rectangle,
}
import ./tool { with_tool, write_world }

// Saves a level as files, and checks what the command makes of them. The masks are compared with
// the model. The report is compared with that of grids in memory, which confirm.tests checks.
fn expect_plain_output(world: World, floor: Format, ceiling: Format, forbidden: Format) {
  ran = run_command("{write_world(world, floor, ceiling, forbidden)} --json --out maps")
  inspection = inspection_of(world, limit: 10)
  expect ran.stdout == json.encode(confirm.once(terrain_of(world), [inspection])) + "\n"

  plain = Model(world)
  (ground, name) = (plain.ground(world.starts), world.who.name)
  expect read_file_bytes("maps/{name}.fits.pbm") == plain_mask(world, cell => plain.fits(cell))
  expect read_file_bytes("maps/{name}.stands.pbm") == plain_mask(world, cell => plain.stands(cell))
  expect read_file_bytes("maps/{name}.reachable.pbm")
    == plain_mask(world, cell => ground.reached.has(cell))
  for kind in Hazard.all {
    expect read_file_bytes("maps/{name}.{kind.name}.pbm")
      == plain_mask(world, cell => plain.has_hazard(ground, kind, cell))
  }

  is_clean = world.starts.any(start => plain.fits(start))
    and world.starts.all(start => plain.fits(start) or not world.checks(start))
    and not ground.reached.any(
      cell => world.checks(cell) and (ground.trapped.has(cell) or plain.trespasses(cell))
    )
  expect ran.exit_code == if is_clean { 0 } else { 1 }
}

// The file for the part of a level that's checked.
fn plain_mask(world: World, is_in: fn(Cell) -> Bool) -> List<u8> {
  (first, last) = (part_of(world).northwest, part_of(world).southeast)
  extent = Extent { columns: last.x - first.x + 1, rows: last.y - first.y + 1 }
  pbm_file(extent, cell => is_in(Cell { x: first.x + cell.x, y: first.y + cell.y }))
}

test "a level gives the plain check's masks, whatever the format of each file" (
  seed: Int,
  floor: Format,
  ceiling: Format,
  forbidden: Format,
) with scenarios {
  // These put the heights across the middle or at the top of one byte, or of two.
  top = [24, 145, 255, 273, 32_785, 65_535][seed.floor_mod(6)]
  with_tool(
    () => expect_plain_output(shifted_to(random_world(seed), top), floor, ceiling, forbidden)
  )
}

test "a level with leaps gives the plain check's masks" (seed: Int, format: Format) with scenarios {
  with_tool(() => expect_plain_output(leaping_world(seed), format, format, format))
}

test "a rectangle gives the plain check's masks" (seed: Int, format: Format) with scenarios {
  world = with_rectangle(leaping_world(seed), seed)
  with_tool(() => expect_plain_output(world, format, format, format))
}

test "a level that's read in many blocks and pieces gives the plain check's masks" with scenarios {
  set_time_limit(120s)
  (format, top) = (each(Format.binary, Format.capped), each(165, 293))

  // A file with rows of up to 2048 bytes is read many rows at a time, and any other by rows. Only
  // one of more than 2048 rows has several rows of blocks in a stripe.
  world = match each(0..5) {
    0 => outdoor_world(0)
    1 => street_world(24, 1)
    2 => strip_world(columns: 1024, rows: 67)
    3 => strip_world(columns: 9, rows: 2200)
    else => strip_world(columns: 2049, rows: 6)
  }

  with_tool(() => expect_plain_output(shifted_to(world, top), format, format, format))
}
