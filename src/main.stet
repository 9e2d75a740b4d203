// The command line, its messages and its exit codes.
import cli
import io
import system
import ./capture
import ./clock
import ./histogram { Histogram }
import ./simulator
import ./source
import ./survey { Survey }

// Works out a wireless soil probe's pulse code, and logs its moisture readings.
type Command =
  | inspect(capture: cli.File)  // show what a capture holds
  | simulate(simulator.Garden)  // make up a capture to try

Command is cli.Cli

const bad_input: u8 = 1
const bad_usage: u8 = 2

fn describe(widths: Histogram) -> Text {
  clusters = widths.clusters().sorted_by(cluster => cluster.mean())
  if clusters.is_empty() { return "none" }
  clusters.map(cluster => "{cluster.mean()} us ({cluster.count})").join(", ")
}

fn inspect(path: Path) {
  var input = io.reader(path), survey = Survey.new()
  length = source.each_pulse(edit input, pulse => survey.add(pulse))
  Console.print("{survey.pulse_count} pulses in {clock.format(clock.whole_seconds(length))}")
  Console.print("pulse widths: {describe(survey.on)}")
  Console.print("gap widths: {describe(survey.off)}")
  Console.print("code: {survey.line_code()?.scheme.label else "unknown"}")
}

fn run(command: Command) {
  match command {
    :inspect(file) => inspect(file.path())
    :simulate(garden) => io.with_stdout(write => garden.write_capture(write))
  }
}

fn report(exit_code: u8, message: Str) -> u8 {
  io.report(exit_code, "pulsecode: {system.unquoted_line(message)}")
}

fn main() -> u8 {
  command = cli.read<Command>("pulsecode") catch e { return cli.report(e) }
  run(command) catch failure {
    return match failure {
      capture.BadLine(bad) => report(bad_input, "capture line {bad.number}: {bad.problem.message}")
      io.Error(error) => report(bad_usage, "{error}")
    }
  }

  0
}
