// These tests run the real main on a simulated machine.
import server/scenarios { CommandResult, run_command, write_file }

fn with_tool(scene: fn()) { scenarios.run(main, autostart: false, scene) }

fn refusal(exit_code: u8, message: Str) -> CommandResult {
  CommandResult { exit_code, stderr: "pulsecode: {message}\n" }
}

test "inspect counts the pulses, and shows their widths and their code" with scenarios {
  with_tool(() => {
    write_file("capture", "500 1000\n510 2000\n490 1000\n500 61000000\n")
    expect run_command("inspect capture").stdout.lines() == [
      "4 pulses in 0:01:01",
      "pulse widths: 500 us (3)",
      "gap widths: 1000 us (2), 2000 us (1)",
      "code: gap-width",
    ]
  })
}

test "a capture that's missing or malformed is refused" with scenarios {
  with_tool(() => {
    write_file("capture", "500 1000\n500\n")
    expect run_command("inspect capture")
      == refusal(1, "capture line 2: expected two whole numbers, the microseconds on and off")
    expect run_command("inspect x") == refusal(2, "\"x\": no such file or folder")
  })
}

test "simulate says what the display showed" with scenarios {
  with_tool(() => {
    lines = run_command("simulate --code transitions --minutes 1 --probes 2").stdout.lines()
    expect lines.filter(line => line.starts_with("#"))
      == ["# display: beans@0:00:00=71", "# display: leeks@0:00:20=48"]
  })
}
