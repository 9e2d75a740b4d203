// The captures, tables and answers that the tests in this folder share.
import server/scenarios { CommandResult, run_command }
import ../helpers { Sensor, length_of }
import ../transmitter { Durations, Transmitter, bits_of }

pub fn text_of(pulses: [Durations]) -> Text {
  pulses.map(pulse => "{pulse.on} {pulse.off}\n").join("")
}

// Writes a capture that lasts until `end`, with each burst at its time. The first is at 0.
pub fn timeline(bursts: [(Duration, List<Durations>)], end: Duration) -> Text {
  require bursts.is_empty() or bursts[0].0 == 0s

  var text = ""
  for at, (start, burst) in bursts {
    next = if at + 1 < bursts.size { bursts[at + 1].0 } else { end }
    var pulses = copy burst
    pulses[pulses.size - 1].off += (next - start).micros() - length_of(burst)
    text.add(text_of(pulses))
  }

  text
}

pub fn spaced(apart: Duration, bursts: [List<Durations>]) -> Text {
  timeline(List.filled_by(bursts.size, at => (apart * at, bursts[at])), end: apart * bursts.size)
}

fn bits_in(digits: Str) -> List<Bool> { digits.bytes.map(digit => digit == '1') }

// This is too short for any sensor's pulse.
pub const blip = Durations { on: 50, off: 0 }

// Takes the bits of each copy, with spaces between. Sends them in a gap-width code, and then a
// blip.
pub fn spelled(copies: Str) -> List<Durations> {
  copies.words().list().flat_map(digits => Sensor.gaps.radio().send(bits_in(digits))) + [blip]
}

// Writes bursts that are spelled out, ten seconds apart.
pub fn capture_of(bursts: [Str]) -> Text { spaced(10s, bursts.map(spelled)) }

// Three copies of any frame, in a gap-width code.
pub fn burst_of(frame: [Bool]) -> List<Durations> { Sensor.gaps.radio().send(frame).repeat(3) }

// A make of probe. Its frame is its prefix, a byte of id, a byte of moisture and its suffix.
pub data Make {
  radio: Transmitter = Sensor.gaps.radio(),
  prefix: Str = "",
  suffix: Str = "",
  copies: Size = 3,
}

pub const two_bytes = Make {}
pub const three_bytes = Make { prefix: "01010001" }
pub const twenty_bits = Make { suffix: "1010" }
pub const thirty_six_bits = Make { suffix: "10100110010111000101" }

pub fn Make.frame(self, id: Int, moisture: Int) -> List<Bool> {
  bits_in(@prefix) + bits_of(id, 8) + bits_of(moisture, 8) + bits_in(@suffix)
}

pub fn Make.one_copy(self, id: Int, moisture: Int) -> List<Durations> {
  @radio.send(@frame(id, moisture))
}

pub fn Make.burst(self, id: Int, moisture: Int) -> List<Durations> {
  @one_copy(id, moisture).repeat(@copies)
}

// How a table begins, for the gap-width code that's sent above.
pub const gap_width_rows = """
  pulsecode table 1
  code       gap-width
  pulses-us  300-700
  gaps-us    600-1400 1415-2800
  silence-us 500000

  """

pub const ten_bit_table = gap_width_rows + """
  frame-bits 10
  moisture   3-9 high-first plain binary
  max        100

  """

pub const two_byte_table = gap_width_rows + """
  frame-bits 16
  moisture   9-15 high-first plain binary
  max        100

  """

pub const three_byte_table = gap_width_rows + """
  frame-bits 24
  moisture   17-23 high-first plain binary
  max        100

  """

// These are for three bursts of three copies, a minute apart.
pub const drying = [78, 41, 23]
pub const drying_readings = "0:00:05=78 0:01:05=41 0:02:05=23"

pub const drying_log =
  "time,moisture,agreeing,copies\n0:00:00,78,3,3\n0:01:00,41,3,3\n0:02:00,23,3,3\n"

pub fn beans_then_leeks() -> Text {
  spaced(
    1m,
    drying.map(moisture => three_bytes.burst(0xa7, moisture)) + [three_bytes.burst(0x3c, 60)],
  )
}

pub fn refusal(exit_code: u8, message: Str) -> CommandResult {
  CommandResult { exit_code, stderr: "pulsecode: {message}\n" }
}

pub fn cut_off_at(line: Int) -> CommandResult {
  refusal(1, "table line {line}: it has no line end, so it may have been cut off")
}

pub const no_pairing = "no field gives every reading, so check the readings and --id-bits"

pub fn in_doubt(lines: Str) -> CommandResult {
  CommandResult {
    exit_code: 3,
    stderr: "pulsecode: the readings don't show which probe is which:\n{lines}"
      + "Please add another glance, from a time when those beds differ.\n",
  }
}

pub fn glance_at(readings: Str) -> CommandResult {
  run_command("learn capture --glance --id-bits 8 {readings}")
}
