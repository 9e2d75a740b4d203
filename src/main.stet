// The command line, its messages and its exit codes.
import cli
import io
import system
import ./capture
import ./clock
import ./source

// Works out a wireless soil probe's pulse code, and logs its moisture readings.
type Command =
  | inspect(capture: cli.File)  // show what a capture holds

Command is cli.Cli

const bad_input: u8 = 1
const bad_usage: u8 = 2

fn inspect(path: Path) {
  var input = io.reader(path), count = 0
  length = source.each_pulse(edit input, _ => count += 1)
  Console.print("{count} pulses in {clock.format(clock.whole_seconds(length))}")
}

fn run(command: Command) {
  match command {
    :inspect(file) => inspect(file.path())
  }
}

fn report(exit_code: u8, message: Str) -> u8 {
  io.report(exit_code, "pulsecode: {system.unquoted_line(message)}")
}

fn main() -> u8 {
  command = cli.read<Command>("pulsecode") catch e { return cli.report(e) }
  run(command) catch failure {
    return match failure {
      capture.BadLine(bad) => report(bad_input, "capture line {bad.number}: {bad.problem.message}")
      io.Error(error) => report(bad_usage, "{error}")
    }
  }

  0
}
