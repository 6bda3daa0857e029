// Which files are read, and which are refused.
import random
import system { Fs }
import server/scenarios { CommandResult, run_command, write_file }
import /src/pgm
import /src/plain_files { pgm_file }
import ./tool {
  CastMember, refusal, scout, tall_scout, with_tool, write_cast, write_corridor, write_level,
}

test "bad input is refused with a reason" with scenarios {
  with_tool(() => {
    write_corridor()
    write_file("short", "P2 5 1 9 0")
    write_file("turned", "P2 1 5 9 0 0 0 0 0")
    write_file("nobody", "[]")
    expect run_command("x ceiling cast --start 2,0") == refusal("x: no such file or folder")
    expect run_command("floor short cast --start 2,0")
      == refusal("short: the file has fewer samples than its header says")
    expect run_command("floor turned cast --start 2,0")
      == refusal("turned: it's 1 x 5, but the floor is 5 x 1")
    expect run_command("floor ceiling nobody --start 2,0")
      == refusal("nobody: there are no characters to check")
  })
}

test "a second file of forbidden cells is refused, and doesn't hide the first" with scenarios {
  with_tool(() => {
    write_corridor()
    write_file("shelf", "P2 5 1 1  0 0 0 0 1")
    write_file("blank", "P2 5 1 1  0 0 0 0 0")
    expect run_command(
      "floor ceiling cast --start 2,0 --start 0,0 --forbidden shelf --forbidden blank"
    ) == refusal("--forbidden was given twice (see --help)")
  })
}

test "a second limit is refused" with scenarios {
  with_tool(() => {
    write_level("2 1", "5 5", "99 99", [scout])
    expect run_command("floor ceiling cast --start 0,0 --limit 1 --limit 2")
      == refusal("--limit was given twice (see --help)")
  })
}

test "a ceiling with as many cells as the floor, but another shape, is refused" with scenarios {
  with_tool(() => {
    write_level("2 1", "5 5", "99 99", [scout])
    write_file("turned", "P2 1 2 99  99 99")
    expect run_command("floor turned cast --start 0,0")
      == refusal("turned: it's 1 x 2, but the floor is 2 x 1")
  })
}

test "characters whose names differ only by case are refused" with scenarios {
  with_tool(() => {
    write_level("2 1", "5 5", "99 99", [scout, CastMember { ..scout, name: "Scout" }])
    expect run_command("floor ceiling cast --start 0,0")
      == refusal("cast: two characters are named Scout")
  })
}

test "a leap of more than 255 cells is refused" with scenarios {
  with_tool(() => {
    write_level("2 1", "5 5", "99 99", [CastMember { ..scout, leap: 256 }])
    ran = run_command("floor ceiling cast --start 0,0")
    expect ran.exit_code == 2 and ran.stdout == "" and ran.stderr.contains("leap")
  })
}

test "a grid with something stuck to a field is refused for that" with scenarios {
  (file, reason) = each(
    ("P23 1 99\n1 2 3\n", "a blank or a comment must follow P2 or P5"),
    ("P53 1 99 abc", "a blank or a comment must follow P2 or P5"),
    ("P2 3 1 99 1 2 3.5", "a sample isn't a whole number from 0 to the file's maximum value"),
    ("P5 3 1 99#hi", "a blank must follow the maximum value"),
    ("P5 3 1 99#hi\nabc", "a blank must follow the maximum value"),
  )

  with_tool(() => {
    write_file("floor", file)
    write_file("ceiling", "P2 3 1 99  99 99 99")
    write_cast("cast", [tall_scout])
    expect run_command("floor ceiling cast --start 0,0") == refusal("floor: {reason}")
  })
}

test "binary files give the report that text ones do" with scenarios {
  with_tool(() => {
    write_corridor()
    write_file("narrow", concat(["P5 5 1 200\n", [0, 100, 100, 120, 160]]))
    write_file("wide", concat(["P5 5 1 300\n", [1, 44, 1, 44, 1, 44, 1, 44, 0, 200]]))
    write_file("wordy", concat(["P5 #{"!".repeat(5000)}\n5 1 200\n", [0, 100, 100, 120, 160]]))
    expect run_command("{each("narrow", "wordy")} wide cast --start 2,0")
      == run_command("floor ceiling cast --start 2,0")
  })
}

test "a binary grid may have a comment, and samples that look like one" with scenarios {
  expected = """
    scout: can stand on 3 cells, only crouch on 0, and reach 3
      error: 1 trap
        2 cells from 0,0 to 1,0
          route from 2,0 to 1,0:
            at 2,0: drop west 1
      warning: 1 drop into a trap
        2 cells from 1,0 to 2,0: going west from 1,0, the floor falls 3

    """
  with_tool(() => {
    write_file("floor", "P5 # by hand\n3 1 255\n #A")
    write_file("ceiling", "P2 3 1 65535  300 300 300")
    write_cast("cast", [CastMember { ..scout, jump: 2 }])
    expect run_command("floor ceiling cast --start 2,0")
      == CommandResult { exit_code: 1, stdout: expected }
  })
}

test "a binary sample that's too large is refused, ahead of any later mistake" with scenarios {
  with_tool(() => {
    write_corridor()
    write_file("early", "P5 5 1 100 abcde")
    write_file("late", "P5 5 1 100 edcba")
    write_file("turned", "P2 1 5 9 0 0 0 0 0")
    write_cast("giant", [CastMember { ..tall_scout, width: 9 }])
    files = each(
      "early ceiling cast",
      "floor early giant",
      "floor ceiling cast --forbidden early",
      "early late cast",
      "early missing cast",
      "floor turned cast --forbidden early",
      "floor early cast --start 9,9",
      "floor early cast --within 0,0,9,9",
      "floor early cast --within 0,0,0,0",
    )
    expect run_command("{files} --start 2,0") == refusal("early: {pgm.Error.bad_sample.message}")
  })
}

test "a binary sample that's too large is refused wherever it is" with scenarios {
  set_time_limit(120s)

  // The tallest has several blocks in each stripe, and the widest is read a row at a time.
  (columns, rows) = each((5, 2100), (300, 131), (2049, 3))
  (name, maximum) = (each("floor", "ceiling", "forbidden"), each(200, 1000))
  var rng = random.new(columns + maximum)
  last = columns * rows - 1
  places = [0, columns - 1, columns, last - columns + 1, last, rng.below(last), rng.below(last)]
  with_tool(() => {
    command = "floor ceiling cast --forbidden forbidden --start 0,0"
    whole = pgm_file(List.filled(rows, List.filled(columns, maximum)), :capped)
    for other in ["floor", "ceiling", "forbidden"] { write_file(other, whole) }
    write_cast("cast", [tall_scout])
    expect run_command(command).exit_code == 1

    for place in places {
      var damaged = copy whole
      damaged[whole.size - 1 - (last - place) * if maximum > 255 { 2 } else { 1 }] += 1
      write_file(name, damaged)
      expect run_command(command) == refusal("{name}: {pgm.Error.bad_sample.message}")
      expect run_command("{command} --start 0,9999")
        == refusal("{name}: {pgm.Error.bad_sample.message}")
    }
  })
}

type Damage = cut(bytes: u8) | padded(bytes: u8) | header(at: u8, byte: u8)

fn damaged(take file: List<u8>, damage: Damage) -> List<u8> {
  match damage {
    :cut(bytes) => file.truncate(file.size - 1 - bytes)
    :padded(bytes) => file.grow_by(1 + Int(bytes), 0)
    :header(at, byte) => file[at % 16] = byte
  }

  file
}

test "a damaged binary grid is refused for the decoder's reason, without being read whole" (
  damage: Damage,
  has_two_bytes: Bool,
) with scenarios {
  whole = pgm_file(List.filled(70, List.filled(70, if has_two_bytes { 300 } else { 200 })), :binary)
  (name, file) = (each("floor", "ceiling", "forbidden"), damaged(whole, damage))
  reason: pgm.Error? = {
    _ = pgm.decode(file)
    none
  } catch e {
    e
  }

  with_tool(() => {
    for other in ["floor", "ceiling", "forbidden"] { write_file(other, whole) }
    write_cast("cast", [tall_scout])
    write_file(name, file)
    ran = run_command("floor ceiling cast --forbidden forbidden --start 0,0")
    if reason is some(error) { expect ran == refusal("{name}: {error.message}") }

    // Only the characters are read whole, unless the damage made it a text file.
    expect Fs.read.calls.size == if file.starts_with("P2") { 2 } else { 1 }
  })
}
