// What `--out` saves, even when files change or fail during a run.
import file_details
import io
import sim
import server/scenarios { read_file, read_file_bytes, run_command, write_file }
import /src/plain_files { pgm_file }
import ./tool {
  CastMember, output_names, refusal, saved_in, tall_scout, with_tool, write_cast, write_corridor,
}

test "a picture is saved, or else the exit code says that it wasn't" with scenarios {
  with_tool(() => {
    write_corridor()
    expect run_command("floor ceiling cast --start 2,0 --out maps").exit_code == 1
    expect read_file_bytes("maps/scout.png") is some(file) and file[1..].starts_with("PNG")
    expect run_command("floor ceiling cast --start 2,0 --out floor").exit_code == 3
  })
}

test "a disk that fills up is reported, and leaves the old files whole" with scenarios {
  with_tool(() => {
    write_corridor()
    _ = run_command("floor ceiling cast --start 2,0 --out maps")
    before = read_file_bytes("maps/scout.png")
    scenarios.main_host().edit_disk(disk => { disk.free_bytes = 0 })
    expect run_command("floor ceiling cast --start 1,0 --out maps").exit_code == 3
    expect before is not none and read_file_bytes("maps/scout.png") == before
  })
}

test "characters that are checked at once save what each would alone" with scenarios {
  with_tool(() => {
    write_corridor()
    climber = CastMember { ..tall_scout, name: "climber", jump: 100 }
    write_cast("climber", [climber])
    write_cast("both", [tall_scout, climber])
    _ = run_command("floor ceiling cast --start 2,0 --out alone")
    _ = run_command("floor ceiling climber --start 2,0 --out alone")
    _ = run_command("floor ceiling both --start 2,0 --out together")
    for name in ["scout.png", "scout.trap.pbm", "climber.png", "climber.trap.pbm"] {
      expect read_file_bytes("alone/{name}") is some(file)
        and read_file_bytes("together/{name}") == file
    }
  })
}

// This has one more stripe than there are cores, so its south end is read after the rest.
fn column(north: Int, south: Int) -> List<u8> {
  pgm_file(List.filled_by(262, y => [if y < 256 { north } else { south }]), :binary)
}

test "a floor that changes during a run is refused before anything is saved" with scenarios {
  set_time_limit(120s)
  (before, after) = each((50, 255), (255, 50))
  command = "floor ceiling cast --start 0,0 --limit {each(0, 1)} --out"
  with_tool(() => {
    write_cast("cast", [tall_scout])
    write_file("ceiling", column(200, 200))
    write_file("floor", column(50, after))
    as_after = (run_command("{command} after"), saved_in("after"))
    write_file("floor", column(50, before))
    as_before = (run_command("{command} before"), saved_in("before"))
    scenarios.wait(1s)

    last = 200
    operation = each(1..=last)
    (ran, had_saved) = sim.pause_at_file_operation(
      operation,
      1m,
      () => run_command("{command} maps"),
      _ => {
        write_file("floor", column(50, after))
        saved_in("maps").any(file => file is not none)
      },
    )

    if operation == last { expect had_saved != false }  // So no read was left out.

    // A change that comes before all the reads, or after them all, does no harm.
    if ran.exit_code == 0 {
      expect [as_before, as_after].has((ran, saved_in("maps")))
    } else {
      expect ran == refusal("floor: the file changed while it was being read")
      expect saved_in("maps").all(file => file is none)
    }
  })
}

test "a file call that fails never leads to a wrong report or a wrong map" with scenarios {
  set_time_limit(120s)
  with_tool(() => {
    write_corridor()
    write_file("floor", pgm_file([[0, 100, 100, 120, 160]], :binary))
    write_file("shelf", pgm_file([[0, 0, 0, 0, 1]], :capped))
    command = "floor ceiling cast --forbidden shelf --start 2,0 --out"
    (right, right_files) = (run_command("{command} right"), saved_in("right"))

    last = 400
    call = each(0..=last)
    scenarios.main_host().edit_disk(disk => { disk.failing_calls = [call] })
    ran = run_command("{command} maps")
    unused = scenarios.main_host().edit_disk(disk => disk.failing_calls.take())
    if call == last { expect not unused.is_empty() }  // So no call was left out.

    if ran == right {
      expect saved_in("maps") == right_files
    } else {
      expect ran.exit_code is 2 | 3 and ran.stdout == "" and ran.stderr.starts_with("walkmap: ")
      for i, file in saved_in("maps") { expect file is none or file == right_files[i] }
    }
  })
}

test "a forbidden file that has a mask's name isn't saved over" with scenarios {
  with_tool(() => {
    write_corridor()
    shelf = "P2 5 1 1  0 0 0 0 1"
    write_file("scout.perch.pbm", shelf)
    ran = run_command("floor ceiling cast --forbidden scout.perch.pbm --start 2,0 --out .")
    expect read_file("scout.perch.pbm") == shelf
    expect ran == refusal("scout.perch.pbm: --out would replace it")
  })
}

test "no input is saved over, whichever it is and however it's named" with scenarios {
  set_time_limit(120s)
  (input, name) = (each("floor", "ceiling", "cast", "shelf"), output_names()[each(0..12)])
  spelling = each("maps/{name}", "./maps/../maps/{name}", "link")
  with_tool(() => {
    write_corridor()
    write_cast("cast", [CastMember { ..tall_scout, name: "first" }, tall_scout])
    write_file("shelf", pgm_file([[0, 0, 0, 0, 1]], :binary))
    contents = read_file_bytes(input) else panic("it was just written")
    write_file("maps/{name}", contents)
    scenarios.main_host().run_function(
      () => file_details.make_symlink_below(io.Folder.open_to_edit("."), "link", "maps/{name}")
    )

    command = "floor ceiling cast --forbidden shelf --start 2,0".replace(input, spelling)
    expect run_command("{command} --out maps") == refusal("{spelling}: --out would replace it")
    expect saved_in("maps").filter_map(file => file) == [contents]
    expect read_file_bytes("maps/first.png") is none

    // An input may be in that folder under any other name.
    write_file("maps/{input}", contents)
    expect run_command("{command.replace(spelling, "maps/{input}")} --out maps").exit_code == 1
  })
}
