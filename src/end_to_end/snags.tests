// Snags, as the report gives them.
import server/scenarios { CommandResult, run_command, write_file }
import /src/plain_files { pgm_file }
import /src/worlds { drawn, flat_like }
import ./tool { CastMember, scout, tall_scout, with_tool, write_cast, write_level }

test "a ceiling that's just too low is a snag" with scenarios {
  with_tool(() => {
    write_level("2 1", "0 0", "99 68", [tall_scout])
    ran = run_command("floor ceiling cast --start 0,0")
    expect ran.exit_code == 0 and ran.stdout.contains("going east from 0,0, the headroom is 68")
  })
}

// Checks a drawn room for a character of width 2.
fn check_room(room: Str, start: Str) -> CommandResult {
  ceiling = drawn(room, wall: 0, open: 99)
  write_file("floor", pgm_file(flat_like(ceiling, 0), :text))
  write_file("ceiling", pgm_file(ceiling, :text))
  write_cast("cast", [CastMember { ..scout, name: "brute", width: 2 }])
  run_command("floor ceiling cast --start {start}")
}

test "a second bump on a wall doesn't hide the first" with scenarios {
  expected = """
    brute: can stand on 18 cells, only crouch on 0, and reach 18
      warning: 2 snags on jutting walls
        1 cell at 3,1: going east from 3,1, the wall juts out by a cell
        1 cell at 8,1: going west from 8,1, the wall juts out by a cell

    """
  with_tool(() => {
    expect check_room("############/.....#.#..../............/............", start: "0,2")
      == CommandResult { exit_code: 0, stdout: expected }
  })
}

test "a corner of the room doesn't hide a bump that's near it" with scenarios {
  expected = """
    brute: can stand on 20 cells, only crouch on 0, and reach 20
      warning: 1 snag on a jutting wall
        1 cell at 8,1: going east from 8,1, the wall juts out by a cell

    """
  with_tool(() => {
    expect check_room("############/..........#./............/............", start: "0,2")
      == CommandResult { exit_code: 0, stdout: expected }
  })
}

test "a bump that blocks a passage is a snag" with scenarios {
  expected = """
    brute: can stand on 9 cells, only crouch on 0, and reach 4
      warning: 1 snag on a jutting wall
        1 cell at 3,1: going east from 3,1, the wall juts out by a cell

    """
  with_tool(() => {
    expect check_room("############/.....#....../............", start: "0,1")
      == CommandResult { exit_code: 0, stdout: expected }
  })
}
