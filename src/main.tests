// These tests run the real main on a simulated machine.
import server/scenarios { CommandResult, run_command, write_file }

const scout = `[{"name": "scout", "width": 1, "height": 72, "step": 18, "jump": 45}]`

// The level is a corridor. From the west, it has a pit, two cells of floor, a lip and a shelf.
fn with_tool(scene: fn()) {
  scenarios.run(main, autostart: false, () => {
    write_file("floor", "P2 5 1 999  0 100 100 120 160")
    write_file("ceiling", "P2 5 1 999  300 300 300 300 200")
    write_file("cast", scout)
    scene()
  })
}

fn refusal(message: Str) -> CommandResult {
  CommandResult { exit_code: 2, stderr: "walkmap: {message}\n" }
}

test "the report on a corridor" with scenarios {
  with_tool(() => {
    expect run_command("floor ceiling cast")
      == CommandResult { stdout: "scout can stand on 4 cells\n" }
  })
}

test "bad input is refused with a reason" with scenarios {
  with_tool(() => {
    write_file("short", "P2 5 1 9 0")
    write_file("turned", "P2 1 5 9 0 0 0 0 0")
    write_file("nobody", "[]")
    expect run_command("x ceiling cast") == refusal("x: no such file or folder")
    expect run_command("floor short cast")
      == refusal("short: the file has fewer samples than its header says")
    expect run_command("floor turned cast") == refusal("turned: it's 1 x 5, but the floor is 5 x 1")
    expect run_command("floor ceiling nobody")
      == refusal("nobody: there are no characters to check")
  })
}
