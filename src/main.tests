// These tests run the real main on a simulated machine.
import file_details
import json { Json }
import random
import sim
import system { Fs }
import server/scenarios { CommandResult, read_file, read_file_bytes, run_command, write_file }
import ./atlas { Hazard }
import ./grid { Extent }
import ./model { Model, World }
import ./pgm
import ./plain_files { Format, pbm_file, pgm_file }
import ./worlds {
  inspection_of, leaping_world, outdoor_world, part_of, random_world, shifted_to, street_world,
  strip_world, terrain_of, with_rectangle,
}

// A character as a designer writes it. A field that's none is left out of the file.
data CastMember {
  name: Text,
  width: Int,
  height: Int,
  step: Int,
  jump: Int,
  crouch: Int? = none,
  snag: Int? = none,
  leap: Int? = none,
}

CastMember is Json

const scout = CastMember { name: "scout", width: 1, height: 10, step: 1, jump: 3 }

// This one is to the corridor's scale, and is tall enough to have snags.
const tall_scout = CastMember { ..scout, height: 72, step: 18, jump: 45 }

// The machine's disk begins empty.
fn with_tool(scene: fn()) { scenarios.run(main, autostart: false, scene) }

fn write_cast(name: Str, cast: List<CastMember>) { write_file(name, json.encode(cast)) }

// Writes the files floor, ceiling and cast, for a level whose heights go up to 99.
fn write_level(size: Str, floor: Str, ceiling: Str, cast: List<CastMember>) {
  write_file("floor", "P2 {size} 99 {floor}")
  write_file("ceiling", "P2 {size} 99 {ceiling}")
  write_cast("cast", cast)
}

// Writes those files for a corridor. From the west, it has a pit, two cells of floor, a lip and a
// shelf.
fn write_corridor() {
  write_file("floor", "P2 5 1 999  0 100 100 120 160")
  write_file("ceiling", "P2 5 1 999  300 300 300 300 200")
  write_cast("cast", [tall_scout])
}

fn refusal(message: Str) -> CommandResult {
  CommandResult { exit_code: 2, stderr: "walkmap: {message}\n" }
}

test "a trap is reported with its route, and fails the check" with scenarios {
  expected = """
    scout: can stand on 4 cells, only crouch on 1, and reach 5
      error: 1 trap
        1 cell at 0,0
          route from 2,0 to 0,0:
            at 2,0: walk west 1, drop west 1
      warning: 1 drop into a trap
        1 cell at 1,0: going west from 1,0, the floor falls 100
      warning: 1 snag on a lip
        1 cell at 2,0: going east from 2,0, the floor rises 20

    """
  with_tool(() => {
    write_corridor()
    expect run_command("floor ceiling cast --start 2,0")
      == CommandResult { exit_code: 1, stdout: expected }
  })
}

test "a trap that isn't listed still fails the check" with scenarios {
  with_tool(() => {
    write_corridor()
    ran = run_command("floor ceiling cast --start 2,0 --limit 0")
    expect ran.exit_code == 1 and ran.stdout.contains("1 trap\n    1 not listed")
  })
}

test "a forbidden shelf fails the check only for those who can get onto it" with scenarios {
  with_tool(() => {
    write_corridor()
    write_file("shelf", "P2 5 1 1  0 0 0 0 1")
    command = "floor ceiling cast --start 2,0 --start 0,0 --forbidden shelf"
    ran = run_command(command)
    expect ran.exit_code == 1 and ran.stdout.contains("error: 1 forbidden perch\n    1 cell at 4,0")
    expect ran.stdout.contains("at 2,0: jump east 2")

    write_cast("cast", [CastMember { ..tall_scout, jump: 39 }])
    expect run_command(command).exit_code == 0
  })
}

test "a second file of forbidden cells is refused, and doesn't hide the first" with scenarios {
  with_tool(() => {
    write_corridor()
    write_file("shelf", "P2 5 1 1  0 0 0 0 1")
    write_file("blank", "P2 5 1 1  0 0 0 0 0")
    expect run_command(
      "floor ceiling cast --start 2,0 --start 0,0 --forbidden shelf --forbidden blank"
    ) == refusal("--forbidden was given twice (see --help)")
  })
}

test "a ceiling that's just too low is a snag" with scenarios {
  with_tool(() => {
    write_level("2 1", "0 0", "99 68", [tall_scout])
    ran = run_command("floor ceiling cast --start 0,0")
    expect ran.exit_code == 0 and ran.stdout.contains("going east from 0,0, the headroom is 68")
  })
}

test "the report as JSON" with scenarios {
  with_tool(() => {
    write_corridor()
    ran = run_command("floor ceiling cast --start 1,0 --json")
    traps = json.parse(ran.stdout).root().item(0).at("hazards").item(0).json()
    expect ran.exit_code == 1
    expect traps
      == `{"kind":"trap","total":1,"largest":[{`
        + `"area":{"first":"0,0","cells":1,"northwest":"0,0","southeast":"0,0"},`
        + `"route":{"start":"1,0",`
        + `"legs":[{"from":"1,0","action":"drop","direction":"west","cells":1}],"end":"0,0"}}]}`
  })
}

test "a picture is saved, or else the exit code says that it wasn't" with scenarios {
  with_tool(() => {
    write_corridor()
    expect run_command("floor ceiling cast --start 2,0 --out maps").exit_code == 1
    expect read_file_bytes("maps/scout.png") is some(file) and file[1..].starts_with("PNG")
    expect run_command("floor ceiling cast --start 2,0 --out floor").exit_code == 3
  })
}

test "a disk that fills up is reported, and leaves the old files whole" with scenarios {
  with_tool(() => {
    write_corridor()
    _ = run_command("floor ceiling cast --start 2,0 --out maps")
    before = read_file_bytes("maps/scout.png")
    scenarios.main_host().edit_disk(disk => { disk.free_bytes = 0 })
    expect run_command("floor ceiling cast --start 1,0 --out maps").exit_code == 3
    expect before is not none and read_file_bytes("maps/scout.png") == before
  })
}

test "characters that are checked at once save what each would alone" with scenarios {
  with_tool(() => {
    write_corridor()
    climber = CastMember { ..tall_scout, name: "climber", jump: 100 }
    write_cast("climber", [climber])
    write_cast("both", [tall_scout, climber])
    _ = run_command("floor ceiling cast --start 2,0 --out alone")
    _ = run_command("floor ceiling climber --start 2,0 --out alone")
    _ = run_command("floor ceiling both --start 2,0 --out together")
    for name in ["scout.png", "scout.trap.pbm", "climber.png", "climber.trap.pbm"] {
      expect read_file_bytes("alone/{name}") is some(file)
        and read_file_bytes("together/{name}") == file
    }
  })
}

test "a start in a pit gets a warning, and the check passes" with scenarios {
  with_tool(() => {
    write_corridor()
    ran = run_command("floor ceiling cast --start 2,0 --start 0,0")
    expect ran.exit_code == 0
    expect ran.stdout.contains("warning: no way from the start 0,0 to the start 2,0")
  })
}

test "a character that doesn't fit at a start fails the check" with scenarios {
  with_tool(() => {
    write_corridor()
    write_cast("wide", [CastMember { ..tall_scout, width: 2 }])
    ran = run_command("floor ceiling wide --start 2,0")
    expect ran.exit_code == 1 and ran.stdout.contains("error: doesn't fit at the start 2,0")
  })
}

test "starts have to be given, and be in the level" with scenarios {
  with_tool(() => {
    write_corridor()
    expect run_command("floor ceiling cast").stderr.contains("give at least one --start")
    expect run_command("floor ceiling cast --start 2").stderr.contains("a column and a row")
    expect run_command("floor ceiling cast --start 5,0")
      == refusal("the start 5,0 is outside the level, which is 5 x 1")
  })
}

test "bad input is refused with a reason" with scenarios {
  with_tool(() => {
    write_corridor()
    write_file("short", "P2 5 1 9 0")
    write_file("turned", "P2 1 5 9 0 0 0 0 0")
    write_file("nobody", "[]")
    expect run_command("x ceiling cast --start 2,0") == refusal("x: no such file or folder")
    expect run_command("floor short cast --start 2,0")
      == refusal("short: the file has fewer samples than its header says")
    expect run_command("floor turned cast --start 2,0")
      == refusal("turned: it's 1 x 5, but the floor is 5 x 1")
    expect run_command("floor ceiling nobody --start 2,0")
      == refusal("nobody: there are no characters to check")
  })
}

test "a grid with something stuck to a field is refused for that" with scenarios {
  (file, reason) = each(
    ("P23 1 99\n1 2 3\n", "a blank or a comment must follow P2 or P5"),
    ("P53 1 99 abc", "a blank or a comment must follow P2 or P5"),
    ("P2 3 1 99 1 2 3.5", "a sample isn't a whole number from 0 to the file's maximum value"),
    ("P5 3 1 99#hi", "a blank must follow the maximum value"),
    ("P5 3 1 99#hi\nabc", "a blank must follow the maximum value"),
  )

  with_tool(() => {
    write_file("floor", file)
    write_file("ceiling", "P2 3 1 99  99 99 99")
    write_cast("cast", [tall_scout])
    expect run_command("floor ceiling cast --start 0,0") == refusal("floor: {reason}")
  })
}

test "binary files give the report that text ones do" with scenarios {
  with_tool(() => {
    write_corridor()
    write_file("narrow", concat(["P5 5 1 200\n", [0, 100, 100, 120, 160]]))
    write_file("wide", concat(["P5 5 1 300\n", [1, 44, 1, 44, 1, 44, 1, 44, 0, 200]]))
    write_file("wordy", concat(["P5 #{"!".repeat(5000)}\n5 1 200\n", [0, 100, 100, 120, 160]]))
    expect run_command("{each("narrow", "wordy")} wide cast --start 2,0")
      == run_command("floor ceiling cast --start 2,0")
  })
}

test "a binary sample that's too large is refused, ahead of any later mistake" with scenarios {
  with_tool(() => {
    write_corridor()
    write_file("early", "P5 5 1 100 abcde")
    write_file("late", "P5 5 1 100 edcba")
    write_file("turned", "P2 1 5 9 0 0 0 0 0")
    write_cast("giant", [CastMember { ..tall_scout, width: 9 }])
    files = each(
      "early ceiling cast",
      "floor early giant",
      "floor ceiling cast --forbidden early",
      "early late cast",
      "early missing cast",
      "floor turned cast --forbidden early",
      "floor early cast --start 9,9",
      "floor early cast --within 0,0,9,9",
      "floor early cast --within 0,0,0,0",
    )
    expect run_command("{files} --start 2,0") == refusal("early: {pgm.Error.bad_sample.message}")
  })
}

// Saves a level as files, and returns the arguments that check it.
fn write_world(world: World, floor: Format, ceiling: Format, forbidden: Format) -> Text {
  write_file("floor", pgm_file(world.floor, floor))
  write_file("ceiling", pgm_file(world.ceiling, ceiling))
  write_file("forbidden", pgm_file(world.forbidden, forbidden))
  Character { name, width, height, crouch, step, jump, snag, leap } = world.who
  write_cast("cast", [CastMember { name, width, height, step, jump, crouch, snag, leap }])

  starts = world.starts.map(start => "--start {start}").join(" ")
  within = if world.within is some(part) { " --within {part}" } else { "" }
  "floor ceiling cast --forbidden forbidden {starts}{within}"
}

// Saves a level as files, and checks what the command makes of them. The masks are compared with
// the model. The report is compared with that of grids in memory, which findings.tests checks.
fn expect_plain_output(world: World, floor: Format, ceiling: Format, forbidden: Format) {
  ran = run_command("{write_world(world, floor, ceiling, forbidden)} --json --out maps")
  inspection = inspection_of(world, limit: 10)
  expect ran.stdout == json.encode(findings.of_all(terrain_of(world), [inspection])) + "\n"

  plain = Model(world)
  (ground, name) = (plain.ground(world.starts), world.who.name)
  expect read_file_bytes("maps/{name}.fits.pbm") == plain_mask(world, cell => plain.fits(cell))
  expect read_file_bytes("maps/{name}.stands.pbm") == plain_mask(world, cell => plain.stands(cell))
  expect read_file_bytes("maps/{name}.reachable.pbm")
    == plain_mask(world, cell => ground.reached.has(cell))
  for kind in Hazard.all {
    expect read_file_bytes("maps/{name}.{kind.name}.pbm")
      == plain_mask(world, cell => plain.has_hazard(ground, kind, cell))
  }

  is_clean = world.starts.any(start => plain.fits(start))
    and world.starts.all(start => plain.fits(start) or not world.checks(start))
    and not ground.reached.any(
      cell => world.checks(cell) and (ground.trapped.has(cell) or plain.trespasses(cell))
    )
  expect ran.exit_code == if is_clean { 0 } else { 1 }
}

// The file for the part of a level that's checked.
fn plain_mask(world: World, is_in: fn(Cell) -> Bool) -> List<u8> {
  (first, last) = (part_of(world).northwest, part_of(world).southeast)
  extent = Extent { columns: last.x - first.x + 1, rows: last.y - first.y + 1 }
  pbm_file(extent, cell => is_in(Cell { x: first.x + cell.x, y: first.y + cell.y }))
}

test "a level gives the plain check's masks, whatever the format of each file" (
  seed: Int,
  floor: Format,
  ceiling: Format,
  forbidden: Format,
) with scenarios {
  // These put the heights across the middle or at the top of one byte, or of two.
  top = [24, 145, 255, 273, 32_785, 65_535][seed.floor_mod(6)]
  with_tool(
    () => expect_plain_output(shifted_to(random_world(seed), top), floor, ceiling, forbidden)
  )
}

test "so does a level with leaps" (seed: Int, format: Format) with scenarios {
  with_tool(() => expect_plain_output(leaping_world(seed), format, format, format))
}

test "so does a rectangle of a level" (seed: Int, format: Format) with scenarios {
  world = with_rectangle(leaping_world(seed), seed)
  with_tool(() => expect_plain_output(world, format, format, format))
}

test "so does a level whose files are read in many blocks and pieces" with scenarios {
  set_time_limit(120s)
  (format, top) = (each(Format.binary, Format.capped), each(165, 293))

  // A file with rows of up to 2048 bytes is read many rows at a time, and any other by rows. Only
  // one of more than 2048 rows has several rows of blocks in a stripe.
  world = match each(0..5) {
    0 => outdoor_world(0)
    1 => street_world(24, 1)
    2 => strip_world(columns: 1024, rows: 67)
    3 => strip_world(columns: 9, rows: 2200)
    else => strip_world(columns: 2049, rows: 6)
  }

  with_tool(() => expect_plain_output(shifted_to(world, top), format, format, format))
}

test "a binary sample that's too large is refused wherever it is" with scenarios {
  set_time_limit(120s)

  // The tallest has several blocks in each stripe, and the widest is read a row at a time.
  (columns, rows) = each((5, 2100), (300, 131), (2049, 3))
  (name, maximum) = (each("floor", "ceiling", "forbidden"), each(200, 1000))
  var rng = random.new(columns + maximum)
  last = columns * rows - 1
  places = [0, columns - 1, columns, last - columns + 1, last, rng.below(last), rng.below(last)]
  with_tool(() => {
    command = "floor ceiling cast --forbidden forbidden --start 0,0"
    whole = pgm_file(List.filled(rows, List.filled(columns, maximum)), :capped)
    for other in ["floor", "ceiling", "forbidden"] { write_file(other, whole) }
    write_cast("cast", [tall_scout])
    expect run_command(command).exit_code == 1

    for place in places {
      var damaged = copy whole
      damaged[whole.size - 1 - (last - place) * if maximum > 255 { 2 } else { 1 }] += 1
      write_file(name, damaged)
      expect run_command(command) == refusal("{name}: {pgm.Error.bad_sample.message}")
      expect run_command("{command} --start 0,9999")
        == refusal("{name}: {pgm.Error.bad_sample.message}")
    }
  })
}

type Damage = cut(bytes: u8) | padded(bytes: u8) | header(at: u8, byte: u8)

fn damaged(take file: List<u8>, damage: Damage) -> List<u8> {
  match damage {
    :cut(bytes) => file.truncate(file.size - 1 - bytes)
    :padded(bytes) => file.grow_by(1 + Int(bytes), 0)
    :header(at, byte) => file[at % 16] = byte
  }

  file
}

test "a damaged binary grid is refused for the decoder's reason, without being read whole" (
  damage: Damage,
  has_two_bytes: Bool,
) with scenarios {
  whole = pgm_file(List.filled(70, List.filled(70, if has_two_bytes { 300 } else { 200 })), :binary)
  (name, file) = (each("floor", "ceiling", "forbidden"), damaged(whole, damage))
  reason: pgm.Error? = {
    _ = pgm.decode(file)
    none
  } catch e {
    e
  }

  with_tool(() => {
    for other in ["floor", "ceiling", "forbidden"] { write_file(other, whole) }
    write_cast("cast", [tall_scout])
    write_file(name, file)
    ran = run_command("floor ceiling cast --forbidden forbidden --start 0,0")
    if reason is some(error) { expect ran == refusal("{name}: {error.message}") }

    // Only the characters are read whole, unless the damage made it a text file.
    expect Fs.read.calls.size == if file.starts_with("P2") { 2 } else { 1 }
  })
}

// The files that `--out` saves for a character.
fn output_names(who: Str = "scout") -> List<Text> {
  masks = Hazard.all.map(kind => "{kind.name}") + ["fits", "stands", "reachable"]
  masks.map(name => "{who}.{name}.pbm") + ["{who}.png"]
}

fn saved_in(folder: Str, who: Str = "scout") -> List<List<u8>?> {
  output_names(who).map(name => read_file_bytes("{folder}/{name}"))
}

// This has one more stripe than there are cores, so its south end is read after the rest.
fn column(north: Int, south: Int) -> List<u8> {
  pgm_file(List.filled_by(262, y => [if y < 256 { north } else { south }]), :binary)
}

test "a floor that changes during a run is refused before anything is saved" with scenarios {
  set_time_limit(120s)
  (before, after) = each((50, 255), (255, 50))
  command = "floor ceiling cast --start 0,0 --limit {each(0, 1)} --out"
  with_tool(() => {
    write_cast("cast", [tall_scout])
    write_file("ceiling", column(200, 200))
    write_file("floor", column(50, after))
    as_after = (run_command("{command} after"), saved_in("after"))
    write_file("floor", column(50, before))
    as_before = (run_command("{command} before"), saved_in("before"))
    scenarios.wait(1s)

    last = 200
    operation = each(1..=last)
    (ran, had_saved) = sim.pause_at_file_operation(
      operation,
      1m,
      () => run_command("{command} maps"),
      _ => {
        write_file("floor", column(50, after))
        saved_in("maps").any(file => file is not none)
      },
    )

    if operation == last { expect had_saved != false }  // So no read was left out.

    // A change that comes before all the reads, or after them all, does no harm.
    if ran.exit_code == 0 {
      expect [as_before, as_after].has((ran, saved_in("maps")))
    } else {
      expect ran == refusal("floor: the file changed while it was being read")
      expect saved_in("maps").all(file => file is none)
    }
  })
}

test "a file call that fails never leads to a wrong report or a wrong map" with scenarios {
  set_time_limit(120s)
  with_tool(() => {
    write_corridor()
    write_file("floor", pgm_file([[0, 100, 100, 120, 160]], :binary))
    write_file("shelf", pgm_file([[0, 0, 0, 0, 1]], :capped))
    command = "floor ceiling cast --forbidden shelf --start 2,0 --out"
    (right, right_files) = (run_command("{command} right"), saved_in("right"))

    last = 400
    call = each(0..=last)
    scenarios.main_host().edit_disk(disk => { disk.failing_calls = [call] })
    ran = run_command("{command} maps")
    unused = scenarios.main_host().edit_disk(disk => disk.failing_calls.take())
    if call == last { expect not unused.is_empty() }  // So no call was left out.

    if ran == right {
      expect saved_in("maps") == right_files
    } else {
      expect ran.exit_code is 2 | 3 and ran.stdout == "" and ran.stderr.starts_with("walkmap: ")
      for i, file in saved_in("maps") { expect file is none or file == right_files[i] }
    }
  })
}

test "a forbidden file that has a mask's name isn't saved over" with scenarios {
  with_tool(() => {
    write_corridor()
    shelf = "P2 5 1 1  0 0 0 0 1"
    write_file("scout.perch.pbm", shelf)
    ran = run_command("floor ceiling cast --forbidden scout.perch.pbm --start 2,0 --out .")
    expect read_file("scout.perch.pbm") == shelf
    expect ran == refusal("scout.perch.pbm: --out would replace it")
  })
}

test "no input is saved over, whichever it is and however it's named" with scenarios {
  set_time_limit(120s)
  (input, name) = (each("floor", "ceiling", "cast", "shelf"), output_names()[each(0..12)])
  spelling = each("maps/{name}", "./maps/../maps/{name}", "link")
  with_tool(() => {
    write_corridor()
    write_cast("cast", [CastMember { ..tall_scout, name: "first" }, tall_scout])
    write_file("shelf", pgm_file([[0, 0, 0, 0, 1]], :binary))
    contents = read_file_bytes(input) else panic("it was just written")
    write_file("maps/{name}", contents)
    scenarios.main_host().run_function(
      () => file_details.make_symlink_below(io.Folder.open_to_edit("."), "link", "maps/{name}")
    )

    command = "floor ceiling cast --forbidden shelf --start 2,0".replace(input, spelling)
    expect run_command("{command} --out maps") == refusal("{spelling}: --out would replace it")
    expect saved_in("maps").filter_map(file => file) == [contents]
    expect read_file_bytes("maps/first.png") is none

    // An input may be in that folder under any other name.
    write_file("maps/{input}", contents)
    expect run_command("{command.replace(spelling, "maps/{input}")} --out maps").exit_code == 1
  })
}

// Checks a room for a character of width 2. Its rows end at slashes, and # is solid.
fn check_room(room: Str, start: Str) -> CommandResult {
  rows = room.split('/').list()
  cells = rows.join("")
  write_level(
    "{rows[0].size} {rows.size}",
    "0 ".repeat(cells.size),
    cells.replace("#", "0 ").replace(".", "99 "),
    [CastMember { ..scout, name: "brute", width: 2 }],
  )
  run_command("floor ceiling cast --start {start}")
}

test "a second bump on a wall doesn't hide the first" with scenarios {
  expected = """
    brute: can stand on 18 cells, only crouch on 0, and reach 18
      warning: 2 snags on jutting walls
        1 cell at 3,1: going east from 3,1, the wall juts out by a cell
        1 cell at 8,1: going west from 8,1, the wall juts out by a cell

    """
  with_tool(() => {
    expect check_room("############/.....#.#..../............/............", start: "0,2")
      == CommandResult { exit_code: 0, stdout: expected }
  })
}

test "nor does a corner" with scenarios {
  expected = """
    brute: can stand on 20 cells, only crouch on 0, and reach 20
      warning: 1 snag on a jutting wall
        1 cell at 8,1: going east from 8,1, the wall juts out by a cell

    """
  with_tool(() => {
    expect check_room("############/..........#./............/............", start: "0,2")
      == CommandResult { exit_code: 0, stdout: expected }
  })
}

test "a bump that blocks a passage is a snag" with scenarios {
  expected = """
    brute: can stand on 9 cells, only crouch on 0, and reach 4
      warning: 1 snag on a jutting wall
        1 cell at 3,1: going east from 3,1, the wall juts out by a cell

    """
  with_tool(() => {
    expect check_room("############/.....#....../............", start: "0,1")
      == CommandResult { exit_code: 0, stdout: expected }
  })
}

test "a perch with a start in it has a route with no moves" with scenarios {
  expected = """
    scout: can stand on 9 cells, only crouch on 0, and reach 9
      error: 1 forbidden perch
        7 cells from 0,0 to 2,2
          route from 2,0 to 2,0:

    """
  with_tool(() => {
    write_level("3 3", "0 ".repeat(9), "99 ".repeat(9), [scout])
    write_file("forbidden", "P2 3 3 99  1 0 1  1 0 1  1 1 1")
    expect run_command("floor ceiling cast --start 2,0 --forbidden forbidden")
      == CommandResult { exit_code: 1, stdout: expected }
  })
}

test "a leap reaches a forbidden roof if it's long enough and high enough" with scenarios {
  expected = """
    long: can stand on 5 cells, only crouch on 0, and reach 5
      error: 1 trap
        2 cells from 2,0 to 3,0
          route from 0,0 to 2,0:
            at 0,0: walk east 1, drop east 1
      error: 1 forbidden perch
        1 cell at 4,0
          route from 0,0 to 4,0:
            at 0,0: walk east 1, leap east 3
      warning: 2 drops into traps
        1 cell at 1,0: going east from 1,0, the floor falls 20
        1 cell at 4,0: going west from 4,0, the floor falls 23
      warning: 1 place that needs a leap to get out
        1 cell at 4,0
          route from 4,0 to 0,0:
            at 4,0: leap west 3, walk west 1

    short: can stand on 5 cells, only crouch on 0, and reach 4
      error: 1 trap
        2 cells from 2,0 to 3,0
          route from 0,0 to 2,0:
            at 0,0: walk east 1, drop east 1
      warning: 1 drop into a trap
        1 cell at 1,0: going east from 1,0, the floor falls 20

    weak: can stand on 5 cells, only crouch on 0, and reach 4
      error: 1 trap
        2 cells from 2,0 to 3,0
          route from 0,0 to 2,0:
            at 0,0: walk east 1, drop east 1
      warning: 1 drop into a trap
        1 cell at 1,0: going east from 1,0, the floor falls 20

    """
  with_tool(() => {
    write_level("5 1", "20 20 0 0 23", "99 99 99 99 99", [
      CastMember { ..scout, name: "long", leap: 3 },
      CastMember { ..scout, name: "short", leap: 2 },
      CastMember { ..scout, name: "weak", jump: 2, leap: 3 },
    ])
    write_file("forbidden", "P2 5 1 99  0 0 0 0 1")
    expect run_command("floor ceiling cast --start 0,0 --forbidden forbidden")
      == CommandResult { exit_code: 1, stdout: expected }
  })
}

test "a leap needs room to stand at its start, and to crouch all the way" with scenarios {
  expected = """
    low: can stand on 4 cells, only crouch on 0, and reach 4
      error: 1 trap
        2 cells from 1,0 to 2,0
          route from 0,0 to 1,0:
            at 0,0: drop east 1
      error: 1 forbidden perch
        1 cell at 3,0
          route from 0,0 to 3,0:
            at 0,0: leap east 3
      warning: 2 drops into traps
        1 cell at 0,0: going east from 0,0, the floor falls 20
        1 cell at 3,0: going west from 3,0, the floor falls 23
      warning: 1 place that needs a leap to get out
        1 cell at 3,0
          route from 3,0 to 0,0:
            at 3,0: leap west 3

    stiff: can stand on 4 cells, only crouch on 0, and reach 3
      error: 1 trap
        2 cells from 1,0 to 2,0
          route from 0,0 to 1,0:
            at 0,0: drop east 1
      warning: 1 drop into a trap
        1 cell at 0,0: going east from 0,0, the floor falls 20

    tall: can stand on 3 cells, only crouch on 1, and reach 3
      error: 1 trap
        2 cells from 1,0 to 2,0
          route from 0,0 to 1,0:
            at 0,0: drop east 1
      warning: 1 drop into a trap
        1 cell at 0,0: going east from 0,0, the floor falls 20

    """
  with_tool(() => {
    write_level("4 1", "20 0 0 23", "30 28 99 99", [
      CastMember { ..scout, name: "low", crouch: 5, leap: 3 },
      CastMember { ..scout, name: "stiff", crouch: 6, leap: 3 },
      CastMember { ..scout, name: "tall", height: 11, crouch: 5, leap: 3 },
    ])
    write_file("forbidden", "P2 4 1 99  0 0 0 1")
    expect run_command("floor ceiling cast --start 0,0 --forbidden forbidden")
      == CommandResult { exit_code: 1, stdout: expected }
  })
}

test "a pit that only a leap leads out of gets a warning, and the check passes" with scenarios {
  expected = """
    scout: can stand on 4 cells, only crouch on 0, and reach 4
      warning: 1 one-way drop with a way back
        1 cell at 0,0: going east from 0,0, the floor falls 7
      warning: 1 place that needs a leap to get out
        3 cells from 1,0 to 3,0
          route from 1,0 to 0,0:
            at 1,0: jump east 2, leap west 3

    """
  with_tool(() => {
    write_level("4 1", "10 3 6 9", "99 99 99 99", [CastMember { ..scout, leap: 3 }])
    expect run_command("floor ceiling cast --start 0,0")
      == CommandResult { exit_code: 0, stdout: expected }
  })
}

test "a wide character leaps from where its footprint leaves the edge" with scenarios {
  expected = """
    wide: can stand on 7 cells, only crouch on 0, and reach 7
      error: 1 trap
        3 cells from 0,2 to 0,4
          route from 0,0 to 0,2:
            at 0,0: walk south 1, drop south 1
      error: 1 forbidden perch
        2 cells from 0,5 to 0,6
          route from 0,0 to 0,5:
            at 0,0: walk south 1, leap south 4
      warning: 2 drops into traps
        1 cell at 0,1: going south from 0,1, the floor falls 20
        1 cell at 0,5: going north from 0,5, the floor falls 22
      warning: 1 place that needs a leap to get out
        2 cells from 0,5 to 0,6
          route from 0,5 to 0,0:
            at 0,5: leap north 4, walk north 1

    short: can stand on 7 cells, only crouch on 0, and reach 5
      error: 1 trap
        3 cells from 0,2 to 0,4
          route from 0,0 to 0,2:
            at 0,0: walk south 1, drop south 1
      warning: 1 drop into a trap
        1 cell at 0,1: going south from 0,1, the floor falls 20

    """
  with_tool(() => {
    write_level(
      "2 8",
      "20 20  20 20  0 0  0 0  0 0  0 0  22 22  22 22",
      "99 99  99 99  99 99  99 99  99 99  99 99  99 99  99 99",
      [
        CastMember { ..scout, name: "wide", width: 2, leap: 4 },
        CastMember { ..scout, name: "short", width: 2, leap: 3 },
      ],
    )
    write_file("forbidden", "P2 2 8 99  0 0  0 0  0 0  0 0  0 0  0 0  1 1  1 1")
    expect run_command("floor ceiling cast --start 0,0 --forbidden forbidden")
      == CommandResult { exit_code: 1, stdout: expected }
  })
}

test "two leaps in a row are two legs" with scenarios {
  expected = """
    scout: can stand on 5 cells, only crouch on 0, and reach 5
      error: 2 traps
        1 cell at 1,0
          route from 0,0 to 1,0:
            at 0,0: drop east 1
        1 cell at 3,0
          route from 0,0 to 3,0:
            at 0,0: leap east 2, drop east 1
      error: 1 forbidden perch
        1 cell at 4,0
          route from 0,0 to 4,0:
            at 0,0: leap east 2, leap east 2
      warning: 3 drops into traps
        1 cell at 0,0: going east from 0,0, the floor falls 20
        1 cell at 2,0: going east from 2,0, the floor falls 20
        1 cell at 4,0: going west from 4,0, the floor falls 20
      warning: 2 places that need a leap to get out
        1 cell at 2,0
          route from 2,0 to 0,0:
            at 2,0: leap west 2
        1 cell at 4,0
          route from 4,0 to 0,0:
            at 4,0: leap west 2, leap west 2

    """
  with_tool(() => {
    write_level("5 1", "20 0 20 0 20", "99 99 99 99 99", [CastMember { ..scout, leap: 3 }])
    write_file("forbidden", "P2 5 1 99  0 0 0 0 1")
    expect run_command("floor ceiling cast --start 0,0 --forbidden forbidden")
      == CommandResult { exit_code: 1, stdout: expected }
  })
}

test "a leap can pass over a lower landing, but not over a higher wall" with scenarios {
  expected = """
    scout: can stand on 9 cells, only crouch on 0, and reach 6
      error: 1 trap
        1 cell at 3,0
          route from 4,0 to 3,0:
            at 4,0: drop west 1
      error: 1 forbidden perch
        1 cell at 8,0
          route from 4,0 to 8,0:
            at 4,0: leap east 4
      warning: 1 drop into a trap
        1 cell at 4,0: going west from 4,0, the floor falls 20
      warning: 2 one-way drops with a way back
        1 cell at 4,0: going east from 4,0, the floor falls 5
        1 cell at 8,0: going west from 8,0, the floor falls 8
      warning: 1 place that needs a leap to get out
        4 cells from 5,0 to 8,0
          route from 5,0 to 4,0:
            at 5,0: jump east 1, leap west 2

    """
  with_tool(() => {
    write_level("9 1", "20 0 27 0 20 15 18 15 23", "99 99 99 99 99 99 99 99 99", [
      CastMember { ..scout, leap: 255 },
    ])
    write_file("forbidden", "P2 9 1 99  1 0 0 0 0 0 0 0 1")
    expect run_command("floor ceiling cast --start 4,0 --forbidden forbidden")
      == CommandResult { exit_code: 1, stdout: expected }
  })
}

test "a perch in a canyon is reached from the start's own bank" with scenarios {
  expected = """
    scout: can stand on 200 cells, only crouch on 0, and reach 200
      error: 1 trap
        116 cells from 1,0 to 3,38
          route from 4,0 to 3,0:
            at 4,0: drop west 1
      error: 1 forbidden perch
        1 cell at 2,0
          route from 4,0 to 2,0:
            at 4,0: leap west 2
      warning: 2 drops into traps
        81 cells from 0,0 to 4,39: going east from 0,0, the floor falls 20
        1 cell at 2,0: going east from 2,0, the floor falls 20
      warning: 2 snags on jutting walls
        1 cell at 1,0: going east from 1,0, the wall juts out by a cell
        1 cell at 3,0: going west from 3,0, the wall juts out by a cell
      warning: 1 place that needs a leap to get out
        1 cell at 2,0
          route from 2,0 to 4,0:
            at 2,0: leap east 2

    """
  with_tool(() => {
    floor = "20 0 20 0 20 " + "20 0 0 0 20 ".repeat(38) + "20 20 20 20 20"
    write_level("5 40", floor, "99 ".repeat(200), [CastMember { ..scout, leap: 2 }])
    write_file("forbidden", "P2 5 40 99  0 0 1 {"0 ".repeat(197)}")
    expect run_command("floor ceiling cast --start 4,0 --forbidden forbidden")
      == CommandResult { exit_code: 1, stdout: expected }
  })
}

test "a leap is a way between starts" with scenarios {
  expected = """
    scout: can stand on 4 cells, only crouch on 0, and reach 4
      warning: 1 one-way drop with a way back
        1 cell at 0,0: going east from 0,0, the floor falls 7

    plain: can stand on 4 cells, only crouch on 0, and reach 4
      warning: no way from the start 3,0 to the start 0,0
      warning: 1 one-way drop with a way back
        1 cell at 0,0: going east from 0,0, the floor falls 7

    """
  with_tool(() => {
    write_level("4 1", "10 3 6 9", "99 99 99 99", [
      CastMember { ..scout, leap: 3 },
      CastMember { ..scout, name: "plain" },
    ])
    expect run_command("floor ceiling cast --start 0,0 --start 3,0")
      == CommandResult { exit_code: 0, stdout: expected }
  })
}

test "a leap of more than 255 cells is refused" with scenarios {
  with_tool(() => {
    write_level("2 1", "5 5", "99 99", [CastMember { ..scout, leap: 256 }])
    ran = run_command("floor ceiling cast --start 0,0")
    expect ran.exit_code == 2 and ran.stdout == "" and ran.stderr.contains("leap")
  })
}

test "every character's JSON ends with the places that need a leap" with scenarios {
  with_tool(() => {
    write_level("3 1", "9 0 9", "99 99 99", [
      CastMember { ..scout, leap: 2 },
      CastMember { ..scout, name: "plain" },
    ])

    ran = run_command("floor ceiling cast --start 0,0 --json")
    parsed = json.parse(ran.stdout)
    expect parsed.root().item(0).at("hazards").item(7).json()
      == `{"kind":"leap_out","total":1,"largest":[{`
        + `"area":{"first":"2,0","cells":1,"northwest":"2,0","southeast":"2,0"},`
        + `"route":{"start":"2,0",`
        + `"legs":[{"from":"2,0","action":"leap","direction":"west","cells":2}],"end":"0,0"}}]}`
    expect ran.stdout.ends_with(`{"kind":"leap_out","total":0,"largest":[]}]}]` + "\n")
  })
}

test "a trap only fails the district that it's in" with scenarios {
  expected = """
    scout: can stand on 4 cells, only crouch on 0, and reach 4
      warning: no way from the start 0,0 to the start 5,0
      warning: no way from the start 5,0 to the start 0,0
      error: 1 trap
        2 cells from 7,0 to 8,0
          route from 5,0 to 7,0:
            at 5,0: walk east 1, drop east 1
      warning: 1 drop into a trap
        1 cell at 6,0: going east from 6,0, the floor falls 20

    """
  with_tool(() => {
    write_level("9 1", "20 20 20 20 20 20 20 0 0", "99 99 99 99 0 99 99 99 99", [scout])
    command = "floor ceiling cast --start 0,0 --start 5,0 --within"
    expect run_command("{command} 5,0,8,0") == CommandResult { exit_code: 1, stdout: expected }
    expect run_command("{command} 0,0,3,0") == CommandResult {
      exit_code: 0,
      stdout: """
        scout: can stand on 4 cells, only crouch on 0, and reach 4
          warning: no way from the start 0,0 to the start 5,0
          warning: no way from the start 5,0 to the start 0,0

        """,
    }

    for wrong in ["8,0,5,0", "5,0,9,0"] {
      ran = run_command("{command} {wrong}")
      expect ran.exit_code == 2 and ran.stdout == "" and ran.stderr.contains("--within")
    }
  })
}

test "an area is cut at the rectangle's edge" with scenarios {
  expected = """
    scout: can stand on 6 cells, only crouch on 0, and reach 6
      error: 1 trap
        2 cells from 0,5 to 0,6
          route from 0,3 to 0,5:
            at 0,3: walk south 1, drop south 1
      error: 1 forbidden perch
        1 cell at 0,2
          route from 0,3 to 0,2:
            at 0,3: jump north 1
      warning: 1 drop into a trap
        1 cell at 0,4: going south from 0,4, the floor falls 20

    """
  with_tool(() => {
    write_level("1 9", "20 20 22 20 20 0 0 0 0", "99 99 99 99 99 99 99 99 99", [scout])
    write_file("forbidden", "P2 1 9 99  1 0 1 0 0 0 0 0 0")
    expect run_command("floor ceiling cast --start 0,3 --forbidden forbidden --within 0,1,0,6")
      == CommandResult { exit_code: 1, stdout: expected }
  })
}

test "areas are ordered and limited by what's left of them" with scenarios {
  expected = """
    scout: can stand on 6 cells, only crouch on 0, and reach 6
      error: 2 traps
        2 cells from 8,0 to 9,0
          route from 6,0 to 8,0:
            at 6,0: walk east 1, drop east 1
        1 not listed (see --limit)
      warning: 2 drops into traps
        1 cell at 5,0: going west from 5,0, the floor falls 20
        1 not listed (see --limit)

    """
  with_tool(() => {
    write_level("10 1", "0 0 0 0 0 20 20 20 0 0", "99 99 99 99 99 99 99 99 99 99", [scout])
    expect run_command("floor ceiling cast --start 6,0 --within 4,0,9,0 --limit 1")
      == CommandResult { exit_code: 1, stdout: expected }
  })
}

test "each error and warning about starts names one that's in the rectangle" with scenarios {
  expected = """
    scout: can stand on 2 cells, only crouch on 1, and reach 3
      error: doesn't fit at the start 4,0
      warning: no way from the start 1,0 to the start 3,0
      warning: no way from the start 3,0 to the start 1,0
      warning: no way from the start 1,0 to the start 5,0
      warning: no way from the start 5,0 to the start 1,0

    """
  with_tool(() => {
    write_level("7 1", "20 20 20 20 20 20 20", "0 99 0 99 0 99 27", [scout])
    expect run_command(
      "floor ceiling cast --start 0,0 --start 1,0 --start 3,0 --start 4,0 --start 5,0 --within 3,0,6,0"
    ) == CommandResult { exit_code: 1, stdout: expected }
  })
}

test "a district shows that its start is stuck in a pit" with scenarios {
  expected = """
    scout: can stand on 2 cells, only crouch on 0, and reach 2
      warning: no way from the start 2,0 to the start 0,0
      warning: 1 one-way drop with a way back
        1 cell at 1,0: going east from 1,0, the floor falls 20

    """
  with_tool(() => {
    write_level("3 1", "20 20 0", "99 99 99", [scout])
    expect run_command("floor ceiling cast --start 0,0 --start 2,0 --within 1,0,2,0")
      == CommandResult { exit_code: 0, stdout: expected }
  })
}

test "a character that fits at no start fails a district that has none of them" with scenarios {
  expected = """
    scout: can stand on 1 cell, only crouch on 0, and reach 1

    brute: can stand on 1 cell, only crouch on 0, and reach 0
      error: doesn't fit at the start 0,0
      error: doesn't fit at the start 1,0

    """
  with_tool(() => {
    write_level("5 1", "20 20 20 20 0", "0 28 99 99 99", [
      scout,
      CastMember { ..scout, name: "brute", height: 20 },
    ])
    options = "cast --start 0,0 --start 1,0 --within 2,0,2,0"
    expect run_command("floor ceiling {options}")
      == CommandResult { exit_code: 1, stdout: expected }
    expect run_command("ceiling floor cast --start 3,0 --within 2,0,2,0").exit_code == 1
  })
}

test "a wide character that leaps is checked in a rectangle" with scenarios {
  expected = """
    brute: can stand on 7 cells, only crouch on 0, and reach 7
      error: 1 trap
        2 cells from 4,2 to 5,2
          route from 2,2 to 4,2:
            at 2,2: walk east 1, drop east 1
      warning: 2 drops into traps
        1 cell at 3,2: going east from 3,2, the floor falls 20
        1 cell at 6,2: going west from 6,2, the floor falls 20
      warning: 1 place that needs a leap to get out
        3 cells from 6,2 to 8,2
          route from 6,2 to 2,2:
            at 6,2: leap west 3, walk west 1

    """
  with_tool(() => {
    write_level(
      "10 4",
      "0 0 0 0 0 0 0 0 0 0  0 0 0 0 0 0 0 0 0 0  0 0 20 20 0 0 0 20 20 20  0 0 20 20 0 0 0 20 20 20",
      "99 99 99 99 99 99 99 99 99 99  0 0 0 0 0 0 0 0 0 0  99 0 99 99 99 99 99 99 99 99  99 0 99 99 99 99 99 99 99 99",
      [CastMember { ..scout, name: "brute", width: 2, leap: 3 }],
    )
    expect run_command("floor ceiling cast --start 2,2 --within 1,1,9,3")
      == CommandResult { exit_code: 1, stdout: expected }
  })
}

test "a pit whose way out is beyond the rectangle isn't a trap" with scenarios {
  with_tool(() => {
    write_level("3 2", "9 0 0  8 6 3", "99 99 99  99 99 99", [scout])
    ran = run_command("floor ceiling cast --start 0,0 --within 0,0,2,0")
    expect ran.exit_code == 0 and ran.stdout.contains("1 one-way drop with a way back")
  })
}

test "a trap that's entered from beyond it is found, and may be cut in two" with scenarios {
  expected = """
    scout: can stand on 2 cells, only crouch on 0, and reach 2
      error: 2 traps
        1 cell at 1,1
          route from 0,0 to 1,1:
            at 0,0: drop east 1, walk south 1
        1 cell at 4,1
          route from 0,0 to 4,1:
            at 0,0: drop east 1, walk east 3, walk south 1

    """
  with_tool(() => {
    write_level("5 2", "9 0 0 0 0  9 0 0 0 0", "99 99 99 99 99  0 99 0 0 99", [scout])
    expect run_command("floor ceiling cast --start 0,0 --within 1,1,4,1")
      == CommandResult { exit_code: 1, stdout: expected }
  })
}

test "a drop into a trap that's beyond it is still that, and is only a warning" with scenarios {
  with_tool(() => {
    write_corridor()
    ran = run_command("floor ceiling cast --start 2,0 --within 1,0,1,0")
    expect ran.exit_code == 0 and ran.stdout.contains("warning: 1 drop into a trap")
  })
}

test "a rectangle that covers the level changes nothing" (seed: Int, is_json: Bool) with scenarios {
  world = leaping_world(seed)
  (east, south) = (world.floor[0].size - 1, world.floor.size - 1)
  with_tool(() => {
    command = write_world(world, :binary, :text, :capped) + if is_json { " --json" } else { "" }
    expect run_command("{command} --out part --within 0,0,{east},{south}")
      == run_command("{command} --out whole")
    expect saved_in("part", world.who.name) == saved_in("whole", world.who.name)
    expect saved_in("part", world.who.name).all(file => file is not none)
  })
}

test "no district passes if players can get nowhere in the whole level" (
  seed: Int,
  is_swapped: Bool,
) with scenarios {
  var world = random_world(seed)
  if is_swapped { swap(edit world.floor, edit world.ceiling) }
  with_tool(() => {
    command = write_world(world, :binary, :binary, :binary)
    if run_command(command).stdout.contains("and reach 0\n") {
      expect run_command("{command} --within {part_of(with_rectangle(world, seed))}").exit_code == 1
    }
  })
}

fn lines_with(words: Str, ran: CommandResult) -> List<Text> {
  ran.stdout.lines().filter(line => line.contains(words)).map(line => "{line}")
}

test "districts that cover a level show all that it says about starts" (seed: Int) with scenarios {
  var world = leaping_world(seed), rng = random.new(seed)
  (columns, rows) = (world.floor[0].size, world.floor.size)
  for _ in 0..4 {
    world.starts.push(Cell { x: rng.below(columns), y: rng.below(rows) })
  }

  (x, y) = (rng.below(columns), rng.below(rows))
  districts = [(0, x - 1), (x, columns - 1)].flat_map(((west, east)) => {
    [(0, y - 1), (y, rows - 1)].filter_map(((north, south)) => {
      Rectangle.read("{west},{north},{east},{south}")
    })
  })

  with_tool(() => {
    command = write_world(world, :binary, :binary, :binary)
    whole = run_command(command)
    var shown = Set<Text>()
    for district in districts {
      ran = run_command("{command} --within {district}")
      inside = world.starts.filter(start => district.has(start))
      expect lines_with("no way", ran) == lines_with("no way", whole)
        .filter(line => inside.any(start => line.words().has("{start}")))
      shown.extend(lines_with("the start", ran))
    }

    expect shown == Set.of(lines_with("the start", whole))
  })
}

test "a rectangle that isn't one, or isn't in the level, is refused" with scenarios {
  with_tool(() => {
    write_corridor()
    within = each(
      "4,0,3,0",
      "0,1,4,0",
      "0,0,5,0",
      "0,0,4,1",
      "-1,0,4,0",
      "0,-1,4,0",
      "-9223372036854775808,0,9223372036854775807,0",
      "0,0,99999999999999999999,0",
      "0,0,4",
      "0,0,4,0,0",
      "0,0,1.5,0",
      "0,0,4,0 --within 1,0,4,0",
    )
    ran = run_command("floor ceiling cast --start 2,0 --out maps --within {within}")
    expect ran.exit_code == 2 and ran.stdout == "" and ran.stderr.contains("--within")
    expect saved_in("maps").all(file => file is none)
  })
}

test "a start outside the level is refused, even with a rectangle" with scenarios {
  with_tool(() => {
    write_corridor()
    expect run_command("floor ceiling cast --start 2,0 --start 5,0 --within 1,0,3,0")
      == refusal("the start 5,0 is outside the level, which is 5 x 1")
  })
}

const demo = embed "../demo/"

test "the demo level gives the report that's kept beside it" with scenarios {
  with_tool(() => {
    for (name, contents) in demo { write_file(name, contents) }
    ran = run_command(
      "floor.pgm ceiling.pgm characters.json --forbidden forbidden.pgm --start 6,19"
    )
    expect ran.exit_code == 1 and ran.stdout == read_file("report.txt")
  })
}
