// Snags, as the report gives them.
import server/scenarios { CommandResult, run_command, write_file }
import /src/plain_files { pgm_file }
import /src/worlds { drawn, flat_like }
import ./tool { CastMember, scout, tall_scout, with_tool, write_cast, write_level }

test "a ceiling that's just too low is a snag" with scenarios {
  with_tool(() => {
    write_level("2 1", "0 0", "99 68", [tall_scout])
    ran = run_command("floor ceiling cast --start 0,0")
    expect ran.exit_code == 0 and ran.stdout.contains("going east from 0,0, the headroom is 68")
  })
}

test "a character that gives no snag margin has a sixteenth of its height" with scenarios {
  expected = """
    scout: can stand on 8 cells, only crouch on 2, and reach 10
      error: 1 trap
        1 cell at 9,0
          route from 0,0 to 9,0:
            at 0,0: walk east 1, jump east 2, crawl east 4, walk east 1
            at 8,0: drop east 1
      warning: 1 drop into a trap
        1 cell at 8,0: going east from 8,0, the floor falls 27
      warning: 1 snag on a lip
        1 cell at 1,0: going east from 1,0, the floor rises 3
      warning: 2 snags on low ceilings
        1 cell at 3,0: going east from 3,0, the headroom is 30
        1 cell at 5,0: going west from 5,0, the headroom is 30

    """
  with_tool(() => {
    write_level("10 1", "20 20 23 27 27 27 27 27 27 0", "99 99 99 99 57 99 56 99 99 99", [
      CastMember { ..scout, height: 32, jump: 4 },
    ])
    expect run_command("floor ceiling cast --start 0,0")
      == CommandResult { exit_code: 1, stdout: expected }
  })
}

const brute = CastMember { ..scout, name: "brute", width: 2 }

fn check_room(room: Str, who: CastMember, start: Str) -> CommandResult {
  ceiling = drawn(room, wall: 0, open: 99)
  write_file("floor", pgm_file(flat_like(ceiling, 0), :text))
  write_file("ceiling", pgm_file(ceiling, :text))
  write_cast("cast", [who])
  run_command("floor ceiling cast --start {start}")
}

test "a second bump on a wall doesn't hide the first" with scenarios {
  expected = """
    brute: can stand on 18 cells, only crouch on 0, and reach 18
      warning: 2 snags on jutting walls
        1 cell at 3,1: going east from 3,1, the wall juts out by a cell
        1 cell at 8,1: going west from 8,1, the wall juts out by a cell

    """
  with_tool(() => {
    expect check_room("############/.....#.#..../............/............", brute, start: "0,2")
      == CommandResult { exit_code: 0, stdout: expected }
  })
}

test "a corner of the room doesn't hide a bump that's near it" with scenarios {
  expected = """
    brute: can stand on 20 cells, only crouch on 0, and reach 20
      warning: 1 snag on a jutting wall
        1 cell at 8,1: going east from 8,1, the wall juts out by a cell

    """
  with_tool(() => {
    expect check_room("############/..........#./............/............", brute, start: "0,2")
      == CommandResult { exit_code: 0, stdout: expected }
  })
}

test "a bump that blocks a passage is a snag" with scenarios {
  expected = """
    brute: can stand on 9 cells, only crouch on 0, and reach 4
      warning: 1 snag on a jutting wall
        1 cell at 3,1: going east from 3,1, the wall juts out by a cell

    """
  with_tool(() => {
    expect check_room("############/.....#....../............", brute, start: "0,1")
      == CommandResult { exit_code: 0, stdout: expected }
  })
}

test "the tip of a diagonal wall is a jut to a character that can step around it" with scenarios {
  expected = """
    scout: can stand on 29 cells, only crouch on 0, and reach 29
      warning: 2 snags on jutting walls
        1 cell at 3,4: going east from 3,4, the wall juts out by a cell
        1 cell at 5,4: going west from 5,4, the wall juts out by a cell

    """
  room = "#########/.#######./..#####../...###.../....#..../........."
  with_tool(() => {
    expect check_room(room, scout, start: "0,5") == CommandResult { exit_code: 0, stdout: expected }
  })
}
