// These tests run the real main on a simulated machine.
import server/scenarios { CommandResult, run_command, write_file }

fn with_tool(scene: fn()) { scenarios.run(main, autostart: false, scene) }

fn refusal(exit_code: u8, message: Str) -> CommandResult {
  CommandResult { exit_code, stderr: "pulsecode: {message}\n" }
}

test "inspect counts the pulses" with scenarios {
  with_tool(() => {
    write_file("capture", "500 1000\n500 61000000\n")
    expect run_command("inspect capture") == CommandResult { stdout: "2 pulses in 0:01:01\n" }
  })
}

test "a capture that's missing or malformed is refused" with scenarios {
  with_tool(() => {
    write_file("capture", "500 1000\n500\n")
    expect run_command("inspect capture")
      == refusal(1, "capture line 2: expected two whole numbers, the microseconds on and off")
    expect run_command("inspect x") == refusal(2, "\"x\": no such file or folder")
  })
}
