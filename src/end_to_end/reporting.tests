// The report and the exit code, for a whole level.
import json
import server/scenarios { CommandResult, read_file, run_command, write_file }
import ./tool { CastMember, scout, tall_scout, with_tool, write_cast, write_corridor, write_level }

test "a trap is reported with its route, and fails the check" with scenarios {
  expected = """
    scout: can stand on 4 cells, only crouch on 1, and reach 5
      error: 1 trap
        1 cell at 0,0
          route from 2,0 to 0,0:
            at 2,0: walk west 1, drop west 1
      warning: 1 drop into a trap
        1 cell at 1,0: going west from 1,0, the floor falls 100
      warning: 1 snag on a lip
        1 cell at 2,0: going east from 2,0, the floor rises 20

    """
  with_tool(() => {
    write_corridor()
    expect run_command("floor ceiling cast --start 2,0")
      == CommandResult { exit_code: 1, stdout: expected }
  })
}

test "a trap that isn't listed still fails the check" with scenarios {
  with_tool(() => {
    write_corridor()
    ran = run_command("floor ceiling cast --start 2,0 --limit 0")
    expect ran.exit_code == 1 and ran.stdout.contains("1 trap\n    1 not listed")
  })
}

test "a forbidden shelf fails the check only for those who can get onto it" with scenarios {
  with_tool(() => {
    write_corridor()
    write_file("shelf", "P2 5 1 1  0 0 0 0 1")
    command = "floor ceiling cast --start 2,0 --start 0,0 --forbidden shelf"
    ran = run_command(command)
    expect ran.exit_code == 1 and ran.stdout.contains("error: 1 forbidden perch\n    1 cell at 4,0")
    expect ran.stdout.contains("at 2,0: jump east 2")

    write_cast("cast", [CastMember { ..tall_scout, jump: 39 }])
    expect run_command(command).exit_code == 0
  })
}

test "the JSON report has a trap's area and its route" with scenarios {
  with_tool(() => {
    write_corridor()
    ran = run_command("floor ceiling cast --start 1,0 --json")
    traps = json.parse(ran.stdout).root().item(0).at("hazards").item(0).json()
    expect ran.exit_code == 1
    expect traps
      == `{"kind":"trap","total":1,"largest":[{`
        + `"area":{"first":"0,0","cells":1,"northwest":"0,0","southeast":"0,0"},`
        + `"route":{"start":"1,0",`
        + `"legs":[{"from":"1,0","action":"drop","direction":"west","cells":1}],"end":"0,0"}}]}`
  })
}

test "the JSON report has every kind of hazard, and a drop's example" with scenarios {
  expected = `[{"character":"scout","standing_cells":2,"crouching_cells":0,"reachable_cells":2,`
    + `"blocked_starts":[],"missing_ways":[],"hazards":[{"kind":"trap","total":1,"largest":[{`
    + `"area":{"first":"1,0","cells":1,"northwest":"1,0","southeast":"1,0"},`
    + `"route":{"start":"0,0",`
    + `"legs":[{"from":"0,0","action":"drop","direction":"east","cells":1}],"end":"1,0"}}]},`
    + `{"kind":"perch","total":0,"largest":[]},{"kind":"trap_drop","total":1,"largest":[{`
    + `"area":{"first":"0,0","cells":1,"northwest":"0,0","southeast":"0,0"},`
    + `"example":{"from":"0,0","direction":"east","rise":-20,"headroom":79}}]},`
    + `{"kind":"safe_drop","total":0,"largest":[]},{"kind":"lip","total":0,"largest":[]},`
    + `{"kind":"low_ceiling","total":0,"largest":[]},{"kind":"jut","total":0,"largest":[]},`
    + `{"kind":"leap_out","total":0,"largest":[]}]}]`
  with_tool(() => {
    write_level("2 1", "20 0", "99 99", [scout])
    expect run_command("floor ceiling cast --start 0,0 --json")
      == CommandResult { exit_code: 1, stdout: "{expected}\n" }
  })
}

test "large counts have commas, and hazards are counted even if none is listed" with scenarios {
  expected = """
    scout: can stand on 1,200 cells, only crouch on 0, and reach 1,200
      error: 1 trap
        1 not listed (see --limit)
      warning: 1 drop into a trap
        1 not listed (see --limit)

    """
  with_tool(() => {
    row = "20 ".repeat(20) + "0 ".repeat(20)
    write_level("40 30", row.repeat(30), "99 ".repeat(1200), [scout])
    expect run_command("floor ceiling cast --start 0,0 --limit 0")
      == CommandResult { exit_code: 1, stdout: expected }
  })
}

const demo = embed "../../demo/"

test "the demo level gives the report that's kept beside it" with scenarios {
  with_tool(() => {
    for (name, contents) in demo { write_file(name, contents) }
    ran = run_command(
      "floor.pgm ceiling.pgm characters.json --forbidden forbidden.pgm --start 6,19"
    )
    expect ran.exit_code == 1 and ran.stdout == read_file("report.txt")
  })
}
