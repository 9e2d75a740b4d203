// Turns bursts into the lines of a moisture log, which is CSV.
import ./amount { Amount }
import ./clock
import ./decoding { Table }
import ./frame { Frame }
import ./probes
import ./receiver { Burst }

// There's only a column for the probe if the table names some.
pub fn heading(table: Table) -> Text {
  "time,{if table.probes.is_empty() { "" } else { "probe," }}moisture,agreeing,copies"
}

fn probe_column(table: Table, frame: Frame) -> Text {
  if table.probes.is_empty() { return "" }
  "{probes.sender_of(frame, table.probes)?.name else "?"},"
}

// Counts what became of the bursts, so that none is left out of the log in silence.
pub type Logbook { logged: Size = 0, without_majority: Size = 0, out_of_range: Size = 0 }

pub fn Logbook.new() -> Logbook { Logbook {} }

// Returns the burst's line, if it gets one.
pub fn Logbook.record(edit self, table: Table, burst: Burst) -> Text? {
  claim if result is not none {
    burst.winner is some(tally) and 2 * tally.votes > burst.copies
  }

  tally = burst.winner else {
    @without_majority += 1
    return none
  }

  if table.moisture.read(tally.frame) is some(units) and units <= table.top.units {
    @logged += 1
    moisture = Amount { units, places: table.top.places }
    time = clock.format(clock.whole_seconds(burst.start))
    return "{time},{probe_column(table, tally.frame)}{moisture.text()},{tally.votes},{burst.copies}"
  }

  @out_of_range += 1
  none
}

pub fn Logbook.summary(self) -> Text {
  bursts = @logged + @without_majority + @out_of_range
  var text = "logged {@logged} of {bursts} {if bursts == 1 { "burst" } else { "bursts" }}"
  if @without_majority > 0 { text.add("; {@without_majority} had no majority") }
  if @out_of_range > 0 {
    text.add("; {@out_of_range} had a value that the display can't show")
  }

  text
}
