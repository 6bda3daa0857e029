// Checking one district of a level, with `--within`.
import server/scenarios { CommandResult, run_command, write_file }
import /src/worlds { leaping_world }
import ./tool { CastMember, saved_in, scout, with_tool, write_corridor, write_level, write_world }

test "a trap only fails the district that it's in" with scenarios {
  expected = """
    scout: can stand on 4 cells, only crouch on 0, and reach 4
      warning: no way from the start 0,0 to the start 5,0
      warning: no way from the start 5,0 to the start 0,0
      error: 1 trap
        2 cells from 7,0 to 8,0
          route from 5,0 to 7,0:
            at 5,0: walk east 1, drop east 1
      warning: 1 drop into a trap
        1 cell at 6,0: going east from 6,0, the floor falls 20

    """
  with_tool(() => {
    write_level("9 1", "20 20 20 20 20 20 20 0 0", "99 99 99 99 0 99 99 99 99", [scout])
    command = "floor ceiling cast --start 0,0 --start 5,0 --within"
    expect run_command("{command} 5,0,8,0") == CommandResult { exit_code: 1, stdout: expected }
    expect run_command("{command} 0,0,3,0") == CommandResult {
      exit_code: 0,
      stdout: """
        scout: can stand on 4 cells, only crouch on 0, and reach 4
          warning: no way from the start 0,0 to the start 5,0
          warning: no way from the start 5,0 to the start 0,0

        """,
    }

    for wrong in ["8,0,5,0", "5,0,9,0"] {
      ran = run_command("{command} {wrong}")
      expect ran.exit_code == 2 and ran.stdout == "" and ran.stderr.contains("--within")
    }
  })
}

test "an area is cut at the rectangle's edge" with scenarios {
  expected = """
    scout: can stand on 6 cells, only crouch on 0, and reach 6
      error: 1 trap
        2 cells from 0,5 to 0,6
          route from 0,3 to 0,5:
            at 0,3: walk south 1, drop south 1
      error: 1 forbidden perch
        1 cell at 0,2
          route from 0,3 to 0,2:
            at 0,3: jump north 1
      warning: 1 drop into a trap
        1 cell at 0,4: going south from 0,4, the floor falls 20

    """
  with_tool(() => {
    write_level("1 9", "20 20 22 20 20 0 0 0 0", "99 99 99 99 99 99 99 99 99", [scout])
    write_file("forbidden", "P2 1 9 99  1 0 1 0 0 0 0 0 0")
    expect run_command("floor ceiling cast --start 0,3 --forbidden forbidden --within 0,1,0,6")
      == CommandResult { exit_code: 1, stdout: expected }
  })
}

test "areas are ordered and limited by what's left of them" with scenarios {
  expected = """
    scout: can stand on 6 cells, only crouch on 0, and reach 6
      error: 2 traps
        2 cells from 8,0 to 9,0
          route from 6,0 to 8,0:
            at 6,0: walk east 1, drop east 1
        1 not listed (see --limit)
      warning: 2 drops into traps
        1 cell at 5,0: going west from 5,0, the floor falls 20
        1 not listed (see --limit)

    """
  with_tool(() => {
    write_level("10 1", "0 0 0 0 0 20 20 20 0 0", "99 99 99 99 99 99 99 99 99 99", [scout])
    expect run_command("floor ceiling cast --start 6,0 --within 4,0,9,0 --limit 1")
      == CommandResult { exit_code: 1, stdout: expected }
  })
}

test "a wide character that leaps is checked in a rectangle" with scenarios {
  expected = """
    brute: can stand on 7 cells, only crouch on 0, and reach 7
      error: 1 trap
        2 cells from 4,2 to 5,2
          route from 2,2 to 4,2:
            at 2,2: walk east 1, drop east 1
      warning: 2 drops into traps
        1 cell at 3,2: going east from 3,2, the floor falls 20
        1 cell at 6,2: going west from 6,2, the floor falls 20
      warning: 1 place that needs a leap to get out
        3 cells from 6,2 to 8,2
          route from 6,2 to 2,2:
            at 6,2: leap west 3, walk west 1

    """
  with_tool(() => {
    write_level(
      "10 4",
      "0 0 0 0 0 0 0 0 0 0  0 0 0 0 0 0 0 0 0 0  0 0 20 20 0 0 0 20 20 20  0 0 20 20 0 0 0 20 20 20",
      "99 99 99 99 99 99 99 99 99 99  0 0 0 0 0 0 0 0 0 0  99 0 99 99 99 99 99 99 99 99  99 0 99 99 99 99 99 99 99 99",
      [CastMember { ..scout, name: "brute", width: 2, leap: 3 }],
    )
    expect run_command("floor ceiling cast --start 2,2 --within 1,1,9,3")
      == CommandResult { exit_code: 1, stdout: expected }
  })
}

test "a pit whose way out is beyond the rectangle isn't a trap" with scenarios {
  with_tool(() => {
    write_level("3 2", "9 0 0  8 6 3", "99 99 99  99 99 99", [scout])
    ran = run_command("floor ceiling cast --start 0,0 --within 0,0,2,0")
    expect ran.exit_code == 0 and ran.stdout.contains("1 one-way drop with a way back")
  })
}

test "a trap that's entered from beyond the rectangle is found, and may be cut in two"
    with scenarios {
  expected = """
    scout: can stand on 2 cells, only crouch on 0, and reach 2
      error: 2 traps
        1 cell at 1,1
          route from 0,0 to 1,1:
            at 0,0: drop east 1, walk south 1
        1 cell at 4,1
          route from 0,0 to 4,1:
            at 0,0: drop east 1, walk east 3, walk south 1

    """
  with_tool(() => {
    write_level("5 2", "9 0 0 0 0  9 0 0 0 0", "99 99 99 99 99  0 99 0 0 99", [scout])
    expect run_command("floor ceiling cast --start 0,0 --within 1,1,4,1")
      == CommandResult { exit_code: 1, stdout: expected }
  })
}

test "a drop into a trap beyond the rectangle is still that, and is only a warning" with scenarios {
  with_tool(() => {
    write_corridor()
    ran = run_command("floor ceiling cast --start 2,0 --within 1,0,1,0")
    expect ran.exit_code == 0 and ran.stdout.contains("warning: 1 drop into a trap")
  })
}

test "a rectangle that covers the level changes nothing" (seed: Int, is_json: Bool) with scenarios {
  world = leaping_world(seed)
  (east, south) = (world.floor[0].size - 1, world.floor.size - 1)
  with_tool(() => {
    command = write_world(world, :binary, :text, :capped) + if is_json { " --json" } else { "" }
    expect run_command("{command} --out part --within 0,0,{east},{south}")
      == run_command("{command} --out whole")
    expect saved_in("part", world.who.name) == saved_in("whole", world.who.name)
    expect saved_in("part", world.who.name).all(file => file is not none)
  })
}

test "a rectangle that isn't one, or isn't in the level, is refused" with scenarios {
  with_tool(() => {
    write_corridor()
    within = each(
      "4,0,3,0",
      "0,1,4,0",
      "0,0,5,0",
      "0,0,4,1",
      "-1,0,4,0",
      "0,-1,4,0",
      "-9223372036854775808,0,9223372036854775807,0",
      "0,0,99999999999999999999,0",
      "0,0,4",
      "0,0,4,0,0",
      "0,0,1.5,0",
      "0,0,4,0 --within 1,0,4,0",
    )
    ran = run_command("floor ceiling cast --start 2,0 --out maps --within {within}")
    expect ran.exit_code == 2 and ran.stdout == "" and ran.stderr.contains("--within")
    expect saved_in("maps").all(file => file is none)
  })
}
