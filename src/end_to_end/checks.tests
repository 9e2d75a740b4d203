// Checks that a signal is found and read, which several files in this folder share.
import random
import server/scenarios { run_command, write_file }
import ../clock
import ../frame { Frame }
import ../helpers { Sensor }
import ../line_code { Scheme }
import ../main { with_tool }
import ../transmitter { Durations, bits_of }
import ./fixtures { blip, spaced }

pub type JitterPercent = Int where 0 <= it <= 10

pub fn random_frames(count: Size, edit rng: random.Rng) -> List<List<Bool>> {
  List.filled_by(count, _ => bits_of(0xa7, 8) + bits_of(rng.below(1 << 28), 28))
}

// Sends the bursts a minute apart, and returns what `inspect` says after their widths.
pub fn inspected(bursts: [List<Durations>]) -> List<Text> {
  write_file("capture", spaced(1m, bursts))
  run_command("inspect capture").stdout.lines()[3..].map(line => copy line)
}

// What that is if the code and the size are found, and every copy is read as it was sent.
pub fn as_sent(scheme: Scheme, frames: [List<Bool>], copies: Size) -> List<Text> {
  var lines: List<Text> = ["code: {scheme.label}, in frames of {frames[0].size} bits"]
  for at, bits in frames {
    lines.push("{clock.format(60 * at)}  {Frame.of(bits).binary()}  {copies} of {copies} copies")
  }

  lines
}

pub fn check_are_read(
  bursts: [List<Durations>],
  scheme: Scheme,
  frames: [List<Bool>],
  copies: Size,
) {
  with_tool(() => { expect inspected(bursts) == as_sent(scheme, frames, copies) })
}

// None of these has two 1s together, and each has a different number of them.
const moistures = [65, 42, 85]

pub const sync = Durations { on: 3000, off: 13_000 }

pub type SyncCount = Int where 0 <= it <= 12

// These are too short for any sensor's bits.
pub type StopWidth = Int where 1 <= it < 150

// Sends five copies of each moisture, and checks that they're all read as they were sent. `header`
// comes before each copy, `stop` ends it, and `hum` blips come after each burst.
pub fn check_sensor(
  sensor: Sensor,
  id: u16,
  header: [Durations],
  hum: u8 = 0,
  stop: StopWidth? = none,
) {
  frames = moistures.map(moisture => bits_of(id, 16) + bits_of(moisture, 8))
  bursts = frames.map(bits => {
    sent = if stop is some(width) {
      sensor.send_with_stop(bits, width)
    } else {
      sensor.radio().send(bits)
    }

    (header + sent).repeat(5) + List.filled(hum, Durations { on: 50, off: 19_950 }) + [blip]
  })

  check_are_read(bursts, sensor.scheme, frames, copies: 5)
}

pub const four_turns = [58, 41, 23, 78]

// Takes bursts that are to be 20 seconds apart, whose moistures begin with `four_turns`. Three
// readings leave two fields, and the fourth has to give a log of every copy.
pub fn check_is_learned(bursts: [List<Durations>], shown: [Int], frame_size: Int, copies: Int) {
  command = "learn capture 0:00:05=58 0:00:25=41 0:00:45=23"
  var log = "\n\ntime,moisture,agreeing,copies\n"
  for at, moisture in shown {
    log.add("{clock.format(20 * at)},{moisture},{copies},{copies}\n")
  }

  with_tool(() => {
    write_file("capture", spaced(20s, bursts))
    asked = run_command(command)
    expect asked.stderr.contains("2. bits 10-15 ") and asked.exit_code == 3 and asked.stdout == ""
    learned = run_command("{command} 0:01:05=78").stdout
    expect learned.contains("frame-bits {frame_size}\n") and learned.ends_with(log)
  })
}
