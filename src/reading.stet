// A reading that the gardener copied from the display, and the burst that it belongs to.
import ./amount { Amount, Max }
import ./burst { Burst }
import ./clock
import ./frame { Frame }
import ./probes { Name }

// `seconds` is counted from the beginning of the capture.
pub data Reading { probe: Name? = none, seconds: Int, shown: Amount }

// Whether the text is this reading, as [NAME@]H:MM:SS=VALUE.
pub spec fn is_typed_as(text: [u8], reading: Reading) -> Bool {
  prefix = if reading.probe is some(name) { name + "@" } else { "" }
  text.starts_with(prefix)
    and text[prefix.size..].cut('=') is (time, some(value))
    and clock.spells(time, reading.seconds)
    and amount.spells(value, reading.shown)
}

pub Reading is Shown {
  fn text(self) -> Text {
    prefix = if @probe is some(name) { "{name}@" } else { "" }
    "{prefix}{clock.format(@seconds)}={@shown.text()}"
  }
}

pub Reading is FromText {
  misfit = "must look like 0:05:00=42, or beans@0:05:00=42"

  fn read(text: Str) -> Reading? {
    claim if result is some(reading) { is_typed_as(text, reading) }

    (before, after) = text.cut('@')
    probe: Name? = if after is none { none } else { try Name.of(before) }
    (time, value) = (after else before).cut('=')
    Reading { probe, seconds: try clock.parse(time), shown: try Amount.parse(try value) }
  }
}

pub table Problem | message: Str {
  too_early       | "no burst had begun by then"
  no_sender       | "no burst with a majority had begun by then"
  too_late        | "the capture had ended by then"
  no_majority     | "its burst has no majority, so use another reading"
  above_max       | "it's more than the display can show, so raise --max"
}

pub data BadReading { reading: Reading, problem: Problem }

// Whether the display could show the reading, and the capture hadn't ended by its time.
pub spec fn Reading.is_in_range(self, whole_max: Int, capture_seconds: Int) -> Bool {
  @shown.units <= whole_max * 10.power(@shown.places) and @seconds <= capture_seconds
}

pub fn Reading.check_in_range(self, whole_max: Max, capture_seconds: Int) {
  claim succeeds == @is_in_range(whole_max, capture_seconds)

  if @shown.units > whole_max * 10.pow(@shown.places) { fail @bad(:above_max) }
  if @seconds > capture_seconds { fail @bad(:too_late) }
}

pub fn Reading.bad(self, problem: Problem) -> BadReading { BadReading { reading: self, problem } }

// A reading, and the last burst so far that had begun by its time.
pub type Match { pub readonly reading: Reading, pub readonly burst: Burst? = none }
  claim if @burst is some(burst) { had_begun(burst, @reading.seconds) }

pub spec fn had_begun(burst: Burst, second: Int) -> Bool { burst.start < (second + 1) * 1_000_000 }

// The frame that most copies of the reading's burst agree on.
pub spec fn Match.agreed(self) -> Frame? { (try (try @burst).winner).frame }

pub fn Match.new(reading: Reading) -> Match {
  claim result.reading == reading and result.burst is none

  Match { reading }
}

// The bursts have to come in order.
pub fn Match.consider(edit self, burst: Burst) {
  claim never allocates
  claim @reading == old @reading
  claim if had_begun(burst, @reading.seconds) { @burst == burst } else { @burst == old @burst }

  if clock.whole_seconds(burst.start) <= @reading.seconds { @burst = burst }
}

// An earlier burst is never used in place of a spoiled one, since the display may have caught what
// this receiver missed.
pub fn Match.frame(self) -> Frame {
  claim succeeds == (@agreed() is not none)
  claim if succeeds { @agreed() == result }

  burst = @burst else fail @reading.bad(:too_early)
  tally = burst.winner else fail @reading.bad(:no_majority)
  tally.frame
}

test "a reading may name its probe" {
  expect Reading.read("bed-2@0:00:01=7")?.probe == "bed-2"
  expect Reading.read("{each("", "a b", "a,b", "?")}@0:00:01=7") is none
}

test "a reading is a time and a value" {
  expect Reading.read("1:02:03=42.5")
    == Reading { seconds: 3723, shown: Amount { units: 425, places: 1 } }
  expect Reading.read(each("42", "0:05:00", "0:05:00=", "=42", "5:00=42", "0:05:00=4=2")) is none
}
