// What's said about starts, in a whole level and in its districts.
import random
import server/scenarios { CommandResult, run_command, write_file }
import /src/grid { Cell }
import /src/rectangle { Rectangle }
import /src/worlds { leaping_world, part_of, random_world, with_rectangle }
import ./tool {
  CastMember, refusal, scout, tall_scout, with_tool, write_cast, write_corridor, write_level,
  write_world,
}

test "a start in a pit gets a warning, and the check passes" with scenarios {
  with_tool(() => {
    write_corridor()
    ran = run_command("floor ceiling cast --start 2,0 --start 0,0")
    expect ran.exit_code == 0
    expect ran.stdout.contains("warning: no way from the start 0,0 to the start 2,0")
  })
}

test "a character that doesn't fit at a start fails the check" with scenarios {
  with_tool(() => {
    write_corridor()
    write_cast("wide", [CastMember { ..tall_scout, width: 2 }])
    ran = run_command("floor ceiling wide --start 2,0")
    expect ran.exit_code == 1 and ran.stdout.contains("error: doesn't fit at the start 2,0")
  })
}

test "starts have to be given, and be in the level" with scenarios {
  with_tool(() => {
    write_corridor()
    expect run_command("floor ceiling cast").stderr.contains("give at least one --start")
    expect run_command("floor ceiling cast --start 2").stderr.contains("a column and a row")
    expect run_command("floor ceiling cast --start 5,0")
      == refusal("the start 5,0 is outside the level, which is 5 x 1")
  })
}

test "a start outside the level is refused, even with a rectangle" with scenarios {
  with_tool(() => {
    write_corridor()
    expect run_command("floor ceiling cast --start 2,0 --start 5,0 --within 1,0,3,0")
      == refusal("the start 5,0 is outside the level, which is 5 x 1")
  })
}

test "a perch with a start in it has a route with no moves" with scenarios {
  expected = """
    scout: can stand on 9 cells, only crouch on 0, and reach 9
      error: 1 forbidden perch
        7 cells from 0,0 to 2,2
          route from 2,0 to 2,0:

    """
  with_tool(() => {
    write_level("3 3", "0 ".repeat(9), "99 ".repeat(9), [scout])
    write_file("forbidden", "P2 3 3 99  1 0 1  1 0 1  1 1 1")
    expect run_command("floor ceiling cast --start 2,0 --forbidden forbidden")
      == CommandResult { exit_code: 1, stdout: expected }
  })
}

test "each error and warning about starts names one that's in the rectangle" with scenarios {
  expected = """
    scout: can stand on 2 cells, only crouch on 1, and reach 3
      error: doesn't fit at the start 4,0
      warning: no way from the start 1,0 to the start 3,0
      warning: no way from the start 3,0 to the start 1,0
      warning: no way from the start 1,0 to the start 5,0
      warning: no way from the start 5,0 to the start 1,0

    """
  with_tool(() => {
    write_level("7 1", "20 20 20 20 20 20 20", "0 99 0 99 0 99 27", [scout])
    expect run_command(
      "floor ceiling cast --start 0,0 --start 1,0 --start 3,0 --start 4,0 --start 5,0 --within 3,0,6,0"
    ) == CommandResult { exit_code: 1, stdout: expected }
  })
}

test "a district shows that its start is stuck in a pit" with scenarios {
  expected = """
    scout: can stand on 2 cells, only crouch on 0, and reach 2
      warning: no way from the start 2,0 to the start 0,0
      warning: 1 one-way drop with a way back
        1 cell at 1,0: going east from 1,0, the floor falls 20

    """
  with_tool(() => {
    write_level("3 1", "20 20 0", "99 99 99", [scout])
    expect run_command("floor ceiling cast --start 0,0 --start 2,0 --within 1,0,2,0")
      == CommandResult { exit_code: 0, stdout: expected }
  })
}

test "a character that fits at no start fails a district that has none of them" with scenarios {
  expected = """
    scout: can stand on 1 cell, only crouch on 0, and reach 1

    brute: can stand on 1 cell, only crouch on 0, and reach 0
      error: doesn't fit at the start 0,0
      error: doesn't fit at the start 1,0

    """
  with_tool(() => {
    write_level("5 1", "20 20 20 20 0", "0 28 99 99 99", [
      scout,
      CastMember { ..scout, name: "brute", height: 20 },
    ])
    options = "cast --start 0,0 --start 1,0 --within 2,0,2,0"
    expect run_command("floor ceiling {options}")
      == CommandResult { exit_code: 1, stdout: expected }
    expect run_command("ceiling floor cast --start 3,0 --within 2,0,2,0").exit_code == 1
  })
}

test "no district passes if players can get nowhere in the whole level" (
  seed: Int,
  is_swapped: Bool,
) with scenarios {
  var world = random_world(seed)
  if is_swapped { swap(edit world.floor, edit world.ceiling) }
  with_tool(() => {
    command = write_world(world, :binary, :binary, :binary)
    if run_command(command).stdout.contains("and reach 0\n") {
      expect run_command("{command} --within {part_of(with_rectangle(world, seed))}").exit_code == 1
    }
  })
}

fn lines_with(words: Str, ran: CommandResult) -> List<Text> {
  ran.stdout.lines().filter(line => line.contains(words)).map(line => "{line}")
}

test "districts that cover a level show all that it says about starts" (seed: Int) with scenarios {
  var world = leaping_world(seed), rng = random.new(seed)
  (columns, rows) = (world.floor[0].size, world.floor.size)
  for _ in 0..4 {
    world.starts.push(Cell { x: rng.below(columns), y: rng.below(rows) })
  }

  (x, y) = (rng.below(columns), rng.below(rows))
  districts = [(0, x - 1), (x, columns - 1)].flat_map(((west, east)) => {
    [(0, y - 1), (y, rows - 1)].filter_map(((north, south)) => {
      Rectangle.read("{west},{north},{east},{south}")
    })
  })

  with_tool(() => {
    command = write_world(world, :binary, :binary, :binary)
    whole = run_command(command)
    var shown = Set<Text>()
    for district in districts {
      ran = run_command("{command} --within {district}")
      inside = world.starts.filter(start => district.has(start))
      expect lines_with("no way", ran) == lines_with("no way", whole)
        .filter(line => inside.any(start => line.words().has("{start}")))
      shown.extend(lines_with("the start", ran))
    }

    expect shown == Set.of(lines_with("the start", whole))
  })
}
