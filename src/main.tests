// These tests run the real main on a simulated machine.
import server/scenarios { CommandResult, run_command, write_file }

fn with_tool(scene: fn()) {
  scenarios.run(main, autostart: false, files: [("floor", "P2 2 1 9 0 0")], scene)
}

fn refusal(message: Str) -> CommandResult {
  CommandResult { exit_code: 2, stderr: "walkmap: {message}\n" }
}

test "a grid is read" with scenarios {
  with_tool(() => {
    expect run_command("floor") == CommandResult { stdout: "2 x 1\n" }
  })
}

test "bad input is refused with a reason" with scenarios {
  with_tool(() => {
    write_file("short", "P2 2 1 9 0")
    expect run_command("x") == refusal("x: no such file or folder")
    expect run_command("short") == refusal("short: the file has fewer samples than its header says")
  })
}
