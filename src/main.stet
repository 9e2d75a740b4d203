// The command line, its messages and its exit codes.
import cli
import io
import system
import ./capture
import ./clock
import ./decoding { Table }
import ./field { Field }
import ./frame { Frame }
import ./glance { Doubt }
import ./glimpse { Glimpses }
import ./histogram { Histogram }
import ./learner
import ./logbook { Logbook }
import ./options { Inspect, Learn }
import ./output
import ./probes
import ./reading { Match, Reading }
import ./receiver { Receiver, Signal }
import ./senders { Roster }
import ./simulator
import ./source
import ./tuner

// This covers every module. `stet check -v` lists the few panics that are written out.
must only panic explicitly

// Nothing reads a file or a line whole. A capture comes a chunk at a time, and a table has a limit.
claim never uses files except [
  io.reader,
  io.reader_or_stdin,
  io.Reader.fill,
  io.Reader.seek,
  io.Reader.read_until,
]

claim never uses io.Reader.read_until except [read_table]

// Works out a wireless soil probe's pulse code, and logs its moisture readings.
type Command =
  // print a decoding table and a log, given readings such as 0:05:00=42 or beans@0:05:00=42
  | learn(capture: cli.File, readings: Readings, Learn)
  | decode(table: cli.File, capture: cli.File?)  // log a capture, or standard input, with a table
  | inspect(capture: cli.File, Inspect)          // show what a capture holds
  | simulate(simulator.Garden)                   // make up a capture to try

type Readings = List<Reading> where it.size > 0

table Misuse | message: Str {
  no_names   | "--id-bits needs a named reading, such as beans@0:05:00=42"
  bad_glance | "--glance needs --id-bits N, and a name on every reading, as in beans@0:05:00=42"
}

Command is cli.Cli

const bad_input: u8 = 1
const bad_usage: u8 = 2
const needs_another_reading: u8 = 3
const lost_output: u8 = 101

fn learn(path: Path, readings: [Reading], options: Learn) {
  // The table that's printed was learned in the way that the gardener asked for.
  claim before print_table(table) {
    if options.glance { glance.learn returned table } else { learner.learn returned table }
  }

  // Either way it's learned with their own options, so no choice is made for them.
  claim before learner.learn(_, _, seconds, used) {
    used == options
      and any source.take_survey(_) returned whole { seconds == whole.length / 1_000_000 }
  }

  claim before glance.learn(_, _, seconds, used) {
    used == options
      and any source.take_survey(_) returned whole { seconds == whole.length / 1_000_000 }
  }

  // Without a glance, it gives every reading, from a burst that was found with its own signal.
  claim before print_table(table) {
    options.glance or any match_readings(_, signal, asked) returned matches {
      asked == readings
        and signal == table.signal
        and learner.gives_all(table, matches)
        and if options.id_bits is some(size) {
          learner.names_only(table, matches, size)
        } else {
          true
        }
    }
  }

  // A glance has the gardener's readings, all named, and bursts that were found with its signal.
  claim before glance.learn(signal, seen, _, _) {
    gather_glimpses(_, signal, _, _) returned seen
      and options.id_bits is some(size)
      and seen.are_for(readings, size)
      and every reading in readings { reading.probe is not none }
  }

  // Nothing else is printed but the log, which is made with that same table.
  claim before print_log(_, table) { print_table(table) returned _ }
  claim print_table.calls.size <= 1
  claim if succeeds { print_log returned _ }
  claim never uses Console except [print_table, print_log]

  matching = matching_for(readings, options)
  var input = io.reader(path)
  whole = source.take_survey(edit input)
  signal = tuner.find_signal(edit input, whole.survey, options.silence.micros())
  seconds = clock.whole_seconds(whole.length)
  table = match matching {
    :by_time =>
      learner.learn(signal, match_readings(edit input, signal, readings), seconds, options)
    :by_sender(id_bits) =>
      glance.learn(signal, gather_glimpses(edit input, signal, readings, id_bits), seconds, options)
  }

  print_table(table)
  source.rewind(edit input)
  print_log(edit input, table)
}

// How a reading finds its burst. In a glance, it's compared with each sender's.
type Matching = by_time | by_sender(probes.IdBits)

fn matching_for(readings: [Reading], options: Learn) -> Matching {
  if options.glance {
    id_bits = options.id_bits else fail Misuse.bad_glance
    if readings.any(each => each.probe is none) { fail Misuse.bad_glance }
    return :by_sender(id_bits)
  }

  if options.id_bits is not none and readings.all(each => each.probe is none) {
    fail Misuse.no_names
  }

  :by_time
}

fn match_readings(edit input: io.Reader, signal: Signal, readings: [Reading]) -> List<Match> {
  claim if succeeds { are_for(result, readings) }
  claim before Receiver.new(used) { used == signal }

  var matches = readings.map(Match.new)
  source.rewind(edit input)
  _ = source.each_burst(edit input, signal, burst => {
    for edit candidate in matches { candidate.consider(burst) }
  })

  matches
}

spec fn are_for(matches: [Match], readings: [Reading]) -> Bool {
  matches.size == readings.size
    and every at in 0..matches.size { matches[at].reading == readings[at] }
}

fn gather_glimpses(
  edit input: io.Reader,
  signal: Signal,
  readings: [Reading],
  id_bits: probes.IdBits,
) -> Glimpses {
  claim if succeeds { result.are_for(readings, id_bits) }
  claim before Receiver.new(used) { used == signal }

  var seen = Glimpses.new(readings, id_bits, signal.frame_size)
  source.rewind(edit input)
  _ = source.each_burst(edit input, signal, burst => seen.consider(burst))
  seen
}

// A table that `decode` would refuse isn't printed.
fn print_table(table: Table) {
  proved require table.is_consistent()

  // What's printed is lines that read back as this very table, and then a blank one.
  claim before Console.print(text) {
    any Table.lines(_) returned lines {
      text == lines.join("\n") + "\n" and decoding.are_rows_of(lines, table)
    }
  }

  claim Console.print.calls.size == Int(succeeds)

  text = table.lines().join("\n") + "\n"
  if text.size >= decoding.max_bytes { fail decoding.TooLarge {} }
  Console.print(text)
}

fn ask_for_another_reading(fields: [Field]) -> u8 {
  io.print_error("pulsecode: {fields.size} fields fit every reading:")
  for at, field in fields { io.print_error("  {at + 1}. bits {field.text()}") }
  io.print_error("""
    Please add another reading, unlike the ones you gave, such as one from just after watering.
    If no reading tells them apart, lower --max or pick one with --choose.
    """)
  needs_another_reading
}

fn ask_for_another_glance(doubts: [Doubt], ids: [Frame]) -> u8 {
  io.print_error("pulsecode: the readings don't show which probe is which:")
  for doubt in doubts {
    var texts = List<Text>()
    for slot, id in ids {
      if doubt.possible.get(slot) == true { texts.push(id.binary()) }
    }

    io.print_error("  {doubt.name} could be {texts.sorted().join(" or ")}")
  }

  io.print_error("Please add another glance, from a time when those beds differ.")
  needs_another_reading
}

fn decode(table_path: Path, capture_path: Path?) {
  claim before print_log(_, table) { last Table.parse(_) returned table }
  claim never uses Console except [print_log]

  table = read_table(table_path)
  var input = io.reader_or_stdin(capture_path)
  print_log(edit input, table)
}

// Reads no further than it has to, since a long log may follow the table, or the file may be a
// capture that was named by mistake.
fn read_table(path: Path) -> Table {
  // No line is read past the table's limit.
  claim before io.Reader.read_until(reader, _, room) {
    room == 0 or reader.position() + room <= 256 * 1024
  }

  var input = io.reader(path), lines = List<Text>()
  loop {
    start = input.position()
    room = max(decoding.max_bytes - start, 0)
    line = input.read_until('\n', room) catch io.Error { reason: :too_large, .. } {
      _ = Table.parse(lines)  // A mistake in what was read says more than the size does.
      fail decoding.TooLarge {}
    }

    bytes = line else break
    has_line_end = input.position() - start > bytes.size
    text = if start == 0 { bytes.strip_prefix(capture.byte_order_mark) else bytes } else { bytes }
    if text.trim().is_empty() { break }

    // What's left of a `max` or an id would still parse, and give a wrong log.
    if not has_line_end { fail decoding.CutOff { line_number: lines.size + 1 } }
    lines.push(text.utf8_lossy())
    if lines.size == 1 and not decoding.is_heading(lines[0]) { break }
  }

  Table.parse(lines)
}

fn print_log(edit input: io.Reader, table: Table) {
  claim before Receiver.new(signal) { signal == table.signal }

  // After its heading, each line of the log is the one that this table gave for the latest burst.
  claim before Console.print(line) {
    if Logbook.record called {
      last Logbook.record(_, used, _) returned some(entry) and used == table and entry == line
    } else {
      line == logbook.heading(table)
    }
  }

  var book = Logbook.new()
  Console.print(logbook.heading(table))
  _ = source.each_burst(edit input, table.signal, burst => {
    // A burst is recorded once, and its line is printed once.
    claim Logbook.record.calls.size == 1 and Console.print.calls.size <= 1
    claim before Logbook.record(_, _, recorded) { recorded == burst }
    claim after Logbook.record(_, _, _) returned some(line) { Console.print(line) called }

    if book.record(table, burst) is some(line) { Console.print(line) }
  })

  output.flush()  // The summary mustn't count lines that were lost.
  io.print_error("pulsecode: {book.summary()}")
}

fn describe(widths: Histogram) -> Text {
  clusters = widths.clusters(:fine).map(cluster => (cluster.mean(), cluster.count)).sorted()
  if clusters.is_empty() { return "none" }
  clusters.map(((mean, count)) => "{mean} us ({count})").join(", ")
}

fn inspect(path: Path, options: Inspect) {
  var input = io.reader(path)
  source.Overview { survey, length } = source.take_survey(edit input)
  Console.print("{survey.pulse_count} pulses in {clock.format(clock.whole_seconds(length))}")
  Console.print("pulse widths: {describe(survey.on)}")
  Console.print("gap widths: {describe(survey.off)}")

  signal = tuner.find_signal(edit input, survey, options.silence.micros())
  Console.print("code: {signal.code.scheme.label}, in frames of {signal.frame_size} bits")
  var roster = options.id_bits.map(size => Roster.new(size, signal.frame_size))
  source.rewind(edit input)
  _ = source.each_burst(edit input, signal, burst => {
    time = clock.format(clock.whole_seconds(burst.start))
    Console.print(match burst.winner {
      some(tally) => "{time}  {tally.frame.binary()}  {tally.votes} of {burst.copies} copies"
      none => "{time}  no majority among {burst.copies} copies"
    })

    if edit roster is some(heard) { _ = heard.add(burst) }
  })

  if roster is some(heard) { print_senders(heard) }
}

fn print_senders(roster: Roster) {
  for sender in roster.senders() {
    time = clock.format(clock.whole_seconds(sender.last_start))
    Console.print("sender {sender.id.binary()}  bursts {sender.bursts}  last {time}")
  }

  if roster.has_more { Console.print("and more senders") }
}

fn run(command: Command) {
  match command {
    :learn(file, readings, options) => learn(file.path(), readings, options)
    :decode(table, file) => decode(table.path(), file?.path())
    :inspect(file, options) => inspect(file.path(), options)
    :simulate(garden) => io.with_stdout(write => garden.write_capture(write)) catch e {
      fail output.Lost { reason: e.reason }
    }
  }
}

fn message_for(problem: probes.Indistinct) -> Text {
  match problem {
    :no_id => "no bits before the moisture match the probes' names, so check or drop the names"
    :shared_id(a, b) => "{a} and {b} would share an id, so check the names or raise --id-bits"
    :two_ids(name) => "{name} would have two ids, so check the names or lower --id-bits"
    :reaches_moisture(start) =>
      "the id would reach into the moisture at bit {start}, so lower --id-bits"
  }
}

fn report(exit_code: u8, message: Str) -> u8 {
  io.report(exit_code, "pulsecode: {system.unquoted_line(message)}")
}

fn main() -> u8 {
  command = cli.read<Command>("pulsecode") catch e { return cli.report(e) }
  run(command) catch failure {
    return match failure {
      capture.BadLine(bad) => report(bad_input, "capture line {bad.number}: {bad.problem.message}")
      decoding.BadLine(bad) => report(bad_input, "table line {bad.number}: expected {bad.expected}")
      decoding.CutOff(cut) => report(
        bad_input,
        "table line {cut.line_number}: it has no line end, so it may have been cut off",
      )
      decoding.TooLarge(_) => report(bad_input, "a table can't be over {decoding.max_kilobytes} KB")
      reading.BadReading(bad) => report(bad_input, "reading {bad.reading}: {bad.problem.message}")
      learner.Unsettled(:several_fit(fields)) => ask_for_another_reading(fields)
      learner.Unsettled(:none_fits) =>
        report(bad_input, "no field gives every reading, so check their times and values")
      learner.Unsettled(:no_such_choice(count)) =>
        report(bad_usage, "--choose must be from 1 to {count}")
      glance.Unpaired(:several_pairings(doubts, ids)) => ask_for_another_glance(doubts, ids)
      glance.Unpaired(:no_pairing) =>
        report(bad_input, "no field gives every reading, so check the readings and --id-bits")
      glimpse.TooManySenders(_) => report(
        bad_input,
        "over {senders.max_senders} senders were heard by the latest reading, so lower --id-bits",
      )
      Misuse(misuse) => report(bad_usage, misuse.message)
      probes.Indistinct(problem) => report(bad_input, message_for(problem))
      senders.IdTooLong(id) =>
        report(bad_input, "a frame has only {id.frame_size} bits, so lower --id-bits")
      source.NotAFile(_) =>
        report(bad_input, "the capture is read several times, so save it in a file first")
      tuner.NoSignal(reason) => report(bad_input, reason.message)
      output.Lost(lost) => report(lost_output, lost.message())
      io.Error(error) => report(bad_usage, "{error}")
    }
  }

  0
}
