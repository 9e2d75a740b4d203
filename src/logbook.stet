// Turns bursts into the lines of a moisture log, which is CSV.
import ./amount { Amount, Scale, is_same_number }
import ./burst { Burst }
import ./clock
import ./decoding { Table }
import ./frame { Frame }
import ./probes { sends }
import ./reading { Reading }

// There's only a column for the probe if the table names some.
pub fn heading(table: Table) -> Text {
  "time,{if table.probes.is_empty() { "" } else { "probe," }}moisture,agreeing,copies"
}

// There's only a name if the table has a column for it.
fn sender_name(table: Table, frame: Frame) -> Text? {
  claim (result is none) == table.probes.is_empty()
  claim if result is some(name) { names_sender(name, table, frame) and not name.has(',') }

  if table.probes.is_empty() { return none }
  "{probes.sender_of(frame, table.probes)?.name else "?"}"
}

fn line_of(time: Str, sender: Str?, moisture: Str, votes: Size, copies: Size) -> Text {
  proved require not time.has(','), not (sender else "").has(','), not moisture.has(',')
  claim match sender {
    some(name) => result.parts(',') == [time, name, moisture, decimal(votes), decimal(copies)]
    none => result.parts(',') == [time, moisture, decimal(votes), decimal(copies)]
  }

  start = if sender is some(name) { "{time},{name}" } else { "{time}" }
  "{start},{moisture},{votes},{copies}"
}

// Whether the line's columns are the burst's time, its probe if the table has any, its moisture and
// its votes.
spec fn is_line_for(line: [u8], table: Table, burst: Burst) -> Bool {
  columns = line.parts(',')
  columns.size == (if table.probes.is_empty() { 4 } else { 5 })
    and burst.winner is some(tally)
    and table.moisture_in(tally.frame) is some(moisture)
    and clock.spells(columns[0], burst.start / 1_000_000)
    and (table.probes.is_empty() or names_sender(columns[1], table, tally.frame))
    and amount.spells(columns[columns.size - 3], moisture)
    and columns[columns.size - 2] == decimal(tally.votes)
    and columns[columns.size - 1] == decimal(burst.copies)
}

spec fn names_sender(column: [u8], table: Table, frame: Frame) -> Bool {
  if any probe in table.probes { sends(probe, frame) } {
    any probe in table.probes { sends(probe, frame) and column == probe.name }
  } else {
    column == "?"
  }
}

// Whether the line has the reading's number, and its probe's name if it was given one.
spec fn shows(line: [u8], reading: Reading) -> Bool {
  columns = line.parts(',')
  columns.size >= 4
    and (any shown: Amount {
      amount.spells(columns[columns.size - 3], shown) and is_same_number(shown, reading.shown)
    })
    and if reading.probe is some(name) { columns.size == 5 and columns[1] == name } else { true }
}

// Counts what became of the bursts, so that none is left out of the log in silence.
pub type Logbook { logged: Size = 0, without_majority: Size = 0, out_of_range: Size = 0 }

pub fn Logbook.new() -> Logbook { Logbook {} }

// Returns the burst's line, if it gets one.
pub fn Logbook.record(edit self, table: Table, burst: Burst) -> Text? {
  claim (result is not none)
    == (burst.winner is some(tally) and table.moisture_in(tally.frame) is not none)
  claim if result is some(line) { is_line_for(line, table, burst) }

  // A reading's own burst is always logged, and its line says what the gardener typed.
  claim every reading: Reading {
    if burst.winner is some(tally) and table.gives(tally.frame, reading) {
      result is some(line) and shows(line, reading)
    }
  }

  // Each burst is counted once, under the right heading.
  claim @logged == old @logged + Int(result is not none)
  claim @without_majority == old @without_majority + Int(burst.winner is none)
  claim @out_of_range == old @out_of_range + Int(result is none and burst.winner is not none)

  tally = burst.winner else {
    @without_majority += 1
    return none
  }

  scale = Scale { places: table.max_shown.places, zero: table.zero }
  if table.moisture.read(tally.frame) is some(number)
      and scale.amount_for(number, table.max_shown.units) is some(moisture) {
    @logged += 1
    time = clock.format(clock.whole_seconds(burst.start))
    return line_of(
      time,
      sender_name(table, tally.frame),
      moisture.text(),
      tally.votes,
      burst.copies,
    )
  }

  @out_of_range += 1
  none
}

pub fn Logbook.summary(self) -> Text {
  bursts = @logged + @without_majority + @out_of_range
  var text = "logged {@logged} of {bursts} {if bursts == 1 { "burst" } else { "bursts" }}"
  if @without_majority > 0 { text.add("; {@without_majority} had no majority") }
  if @out_of_range > 0 {
    text.add("; {@out_of_range} had a value that the display can't show")
  }

  text
}
