// Characters that leap.
import json
import server/scenarios { CommandResult, run_command, write_file }
import ./tool { CastMember, scout, with_tool, write_level }

test "a leap reaches a forbidden roof if it's long enough and high enough" with scenarios {
  expected = """
    long: can stand on 5 cells, only crouch on 0, and reach 5
      error: 1 trap
        2 cells from 2,0 to 3,0
          route from 0,0 to 2,0:
            at 0,0: walk east 1, drop east 1
      error: 1 forbidden perch
        1 cell at 4,0
          route from 0,0 to 4,0:
            at 0,0: walk east 1, leap east 3
      warning: 2 drops into traps
        1 cell at 1,0: going east from 1,0, the floor falls 20
        1 cell at 4,0: going west from 4,0, the floor falls 23
      warning: 1 place that needs a leap to get out
        1 cell at 4,0
          route from 4,0 to 0,0:
            at 4,0: leap west 3, walk west 1

    short: can stand on 5 cells, only crouch on 0, and reach 4
      error: 1 trap
        2 cells from 2,0 to 3,0
          route from 0,0 to 2,0:
            at 0,0: walk east 1, drop east 1
      warning: 1 drop into a trap
        1 cell at 1,0: going east from 1,0, the floor falls 20

    weak: can stand on 5 cells, only crouch on 0, and reach 4
      error: 1 trap
        2 cells from 2,0 to 3,0
          route from 0,0 to 2,0:
            at 0,0: walk east 1, drop east 1
      warning: 1 drop into a trap
        1 cell at 1,0: going east from 1,0, the floor falls 20

    """
  with_tool(() => {
    write_level("5 1", "20 20 0 0 23", "99 99 99 99 99", [
      CastMember { ..scout, name: "long", leap: 3 },
      CastMember { ..scout, name: "short", leap: 2 },
      CastMember { ..scout, name: "weak", jump: 2, leap: 3 },
    ])
    write_file("forbidden", "P2 5 1 99  0 0 0 0 1")
    expect run_command("floor ceiling cast --start 0,0 --forbidden forbidden")
      == CommandResult { exit_code: 1, stdout: expected }
  })
}

test "a leap needs room to stand at its start, and to crouch all the way" with scenarios {
  expected = """
    low: can stand on 4 cells, only crouch on 0, and reach 4
      error: 1 trap
        2 cells from 1,0 to 2,0
          route from 0,0 to 1,0:
            at 0,0: drop east 1
      error: 1 forbidden perch
        1 cell at 3,0
          route from 0,0 to 3,0:
            at 0,0: leap east 3
      warning: 2 drops into traps
        1 cell at 0,0: going east from 0,0, the floor falls 20
        1 cell at 3,0: going west from 3,0, the floor falls 23
      warning: 1 place that needs a leap to get out
        1 cell at 3,0
          route from 3,0 to 0,0:
            at 3,0: leap west 3

    stiff: can stand on 4 cells, only crouch on 0, and reach 3
      error: 1 trap
        2 cells from 1,0 to 2,0
          route from 0,0 to 1,0:
            at 0,0: drop east 1
      warning: 1 drop into a trap
        1 cell at 0,0: going east from 0,0, the floor falls 20

    tall: can stand on 3 cells, only crouch on 1, and reach 3
      error: 1 trap
        2 cells from 1,0 to 2,0
          route from 0,0 to 1,0:
            at 0,0: drop east 1
      warning: 1 drop into a trap
        1 cell at 0,0: going east from 0,0, the floor falls 20

    """
  with_tool(() => {
    write_level("4 1", "20 0 0 23", "30 28 99 99", [
      CastMember { ..scout, name: "low", crouch: 5, leap: 3 },
      CastMember { ..scout, name: "stiff", crouch: 6, leap: 3 },
      CastMember { ..scout, name: "tall", height: 11, crouch: 5, leap: 3 },
    ])
    write_file("forbidden", "P2 4 1 99  0 0 0 1")
    expect run_command("floor ceiling cast --start 0,0 --forbidden forbidden")
      == CommandResult { exit_code: 1, stdout: expected }
  })
}

test "a pit that only a leap leads out of gets a warning, and the check passes" with scenarios {
  expected = """
    scout: can stand on 4 cells, only crouch on 0, and reach 4
      warning: 1 one-way drop with a way back
        1 cell at 0,0: going east from 0,0, the floor falls 7
      warning: 1 place that needs a leap to get out
        3 cells from 1,0 to 3,0
          route from 1,0 to 0,0:
            at 1,0: jump east 2, leap west 3

    """
  with_tool(() => {
    write_level("4 1", "10 3 6 9", "99 99 99 99", [CastMember { ..scout, leap: 3 }])
    expect run_command("floor ceiling cast --start 0,0")
      == CommandResult { exit_code: 0, stdout: expected }
  })
}

test "a wide character leaps from where its footprint leaves the edge" with scenarios {
  expected = """
    wide: can stand on 7 cells, only crouch on 0, and reach 7
      error: 1 trap
        3 cells from 0,2 to 0,4
          route from 0,0 to 0,2:
            at 0,0: walk south 1, drop south 1
      error: 1 forbidden perch
        2 cells from 0,5 to 0,6
          route from 0,0 to 0,5:
            at 0,0: walk south 1, leap south 4
      warning: 2 drops into traps
        1 cell at 0,1: going south from 0,1, the floor falls 20
        1 cell at 0,5: going north from 0,5, the floor falls 22
      warning: 1 place that needs a leap to get out
        2 cells from 0,5 to 0,6
          route from 0,5 to 0,0:
            at 0,5: leap north 4, walk north 1

    short: can stand on 7 cells, only crouch on 0, and reach 5
      error: 1 trap
        3 cells from 0,2 to 0,4
          route from 0,0 to 0,2:
            at 0,0: walk south 1, drop south 1
      warning: 1 drop into a trap
        1 cell at 0,1: going south from 0,1, the floor falls 20

    """
  with_tool(() => {
    write_level(
      "2 8",
      "20 20  20 20  0 0  0 0  0 0  0 0  22 22  22 22",
      "99 99  99 99  99 99  99 99  99 99  99 99  99 99  99 99",
      [
        CastMember { ..scout, name: "wide", width: 2, leap: 4 },
        CastMember { ..scout, name: "short", width: 2, leap: 3 },
      ],
    )
    write_file("forbidden", "P2 2 8 99  0 0  0 0  0 0  0 0  0 0  0 0  1 1  1 1")
    expect run_command("floor ceiling cast --start 0,0 --forbidden forbidden")
      == CommandResult { exit_code: 1, stdout: expected }
  })
}

test "two leaps in a row are two legs" with scenarios {
  expected = """
    scout: can stand on 5 cells, only crouch on 0, and reach 5
      error: 2 traps
        1 cell at 1,0
          route from 0,0 to 1,0:
            at 0,0: drop east 1
        1 cell at 3,0
          route from 0,0 to 3,0:
            at 0,0: leap east 2, drop east 1
      error: 1 forbidden perch
        1 cell at 4,0
          route from 0,0 to 4,0:
            at 0,0: leap east 2, leap east 2
      warning: 3 drops into traps
        1 cell at 0,0: going east from 0,0, the floor falls 20
        1 cell at 2,0: going east from 2,0, the floor falls 20
        1 cell at 4,0: going west from 4,0, the floor falls 20
      warning: 2 places that need a leap to get out
        1 cell at 2,0
          route from 2,0 to 0,0:
            at 2,0: leap west 2
        1 cell at 4,0
          route from 4,0 to 0,0:
            at 4,0: leap west 2, leap west 2

    """
  with_tool(() => {
    write_level("5 1", "20 0 20 0 20", "99 99 99 99 99", [CastMember { ..scout, leap: 3 }])
    write_file("forbidden", "P2 5 1 99  0 0 0 0 1")
    expect run_command("floor ceiling cast --start 0,0 --forbidden forbidden")
      == CommandResult { exit_code: 1, stdout: expected }
  })
}

test "a leap can pass over a lower landing, but not over a higher wall" with scenarios {
  expected = """
    scout: can stand on 9 cells, only crouch on 0, and reach 6
      error: 1 trap
        1 cell at 3,0
          route from 4,0 to 3,0:
            at 4,0: drop west 1
      error: 1 forbidden perch
        1 cell at 8,0
          route from 4,0 to 8,0:
            at 4,0: leap east 4
      warning: 1 drop into a trap
        1 cell at 4,0: going west from 4,0, the floor falls 20
      warning: 2 one-way drops with a way back
        1 cell at 4,0: going east from 4,0, the floor falls 5
        1 cell at 8,0: going west from 8,0, the floor falls 8
      warning: 1 place that needs a leap to get out
        4 cells from 5,0 to 8,0
          route from 5,0 to 4,0:
            at 5,0: jump east 1, leap west 2

    """
  with_tool(() => {
    write_level("9 1", "20 0 27 0 20 15 18 15 23", "99 99 99 99 99 99 99 99 99", [
      CastMember { ..scout, leap: 255 },
    ])
    write_file("forbidden", "P2 9 1 99  1 0 0 0 0 0 0 0 1")
    expect run_command("floor ceiling cast --start 4,0 --forbidden forbidden")
      == CommandResult { exit_code: 1, stdout: expected }
  })
}

test "a perch in a canyon is reached from the start's own bank" with scenarios {
  expected = """
    scout: can stand on 200 cells, only crouch on 0, and reach 200
      error: 1 trap
        116 cells from 1,0 to 3,38
          route from 4,0 to 3,0:
            at 4,0: drop west 1
      error: 1 forbidden perch
        1 cell at 2,0
          route from 4,0 to 2,0:
            at 4,0: leap west 2
      warning: 2 drops into traps
        81 cells from 0,0 to 4,39: going east from 0,0, the floor falls 20
        1 cell at 2,0: going east from 2,0, the floor falls 20
      warning: 2 snags on jutting walls
        1 cell at 1,0: going east from 1,0, the wall juts out by a cell
        1 cell at 3,0: going west from 3,0, the wall juts out by a cell
      warning: 1 place that needs a leap to get out
        1 cell at 2,0
          route from 2,0 to 4,0:
            at 2,0: leap east 2

    """
  with_tool(() => {
    floor = "20 0 20 0 20 " + "20 0 0 0 20 ".repeat(38) + "20 20 20 20 20"
    write_level("5 40", floor, "99 ".repeat(200), [CastMember { ..scout, leap: 2 }])
    write_file("forbidden", "P2 5 40 99  0 0 1 {"0 ".repeat(197)}")
    expect run_command("floor ceiling cast --start 4,0 --forbidden forbidden")
      == CommandResult { exit_code: 1, stdout: expected }
  })
}

test "a leap is a way between starts" with scenarios {
  expected = """
    scout: can stand on 4 cells, only crouch on 0, and reach 4
      warning: 1 one-way drop with a way back
        1 cell at 0,0: going east from 0,0, the floor falls 7

    plain: can stand on 4 cells, only crouch on 0, and reach 4
      warning: no way from the start 3,0 to the start 0,0
      warning: 1 one-way drop with a way back
        1 cell at 0,0: going east from 0,0, the floor falls 7

    """
  with_tool(() => {
    write_level("4 1", "10 3 6 9", "99 99 99 99", [
      CastMember { ..scout, leap: 3 },
      CastMember { ..scout, name: "plain" },
    ])
    expect run_command("floor ceiling cast --start 0,0 --start 3,0")
      == CommandResult { exit_code: 0, stdout: expected }
  })
}

test "every character's JSON ends with the places that need a leap" with scenarios {
  with_tool(() => {
    write_level("3 1", "9 0 9", "99 99 99", [
      CastMember { ..scout, leap: 2 },
      CastMember { ..scout, name: "plain" },
    ])

    ran = run_command("floor ceiling cast --start 0,0 --json")
    parsed = json.parse(ran.stdout)
    expect parsed.root().item(0).at("hazards").item(7).json()
      == `{"kind":"leap_out","total":1,"largest":[{`
        + `"area":{"first":"2,0","cells":1,"northwest":"2,0","southeast":"2,0"},`
        + `"route":{"start":"2,0",`
        + `"legs":[{"from":"2,0","action":"leap","direction":"west","cells":2}],"end":"0,0"}}]}`
    expect ran.stdout.ends_with(`{"kind":"leap_out","total":0,"largest":[]}]}]` + "\n")
  })
}
