// Finding ranges that take in near and far beds, and that tell close widths apart.
import random
import server/scenarios { run_command, write_file }
import ../helpers { Sensor, jittered }
import ../line_code { Scheme }
import ../main { with_tool }
import ../transmitter { Durations, Transmitter }
import ./fixtures {
  Make, drying, drying_log, drying_readings, spaced, thirty_six_bits, twenty_bits, two_bytes,
}
import ./checks { JitterPercent, check_are_read, check_is_learned, four_turns, random_frames }

fn stretched(pulses: [Durations], micros: Int) -> List<Durations> {
  pulses.map(pulse => Durations { on: pulse.on + micros, off: pulse.off - micros })
}

test "a far bed is logged, though its pulses are 70 us short and the others' 70 us long"
    with scenarios {
  shown = [58, 41, 23, 78, 34, 54]
  bursts = List.filled_by(6, at => {
    (id, stretch) = [(0xa7, 70), (0x3c, -70), (0xa9, 70)][at % 3]
    stretched(twenty_bits.burst(id, shown[at]), stretch)
  })

  check_is_learned(bursts, shown, 20, 3)
}

type Stretch = Int where -100 <= it <= 100
type Stretches = List<Stretch> where it.size <= 5

test "every bed is read, however its pulses are stretched, by up to 100 us either way" (
  scheme: Scheme,
  stretch: Stretch,
  others: Stretches,
  jitter: JitterPercent,
  seed: u32,
) with scenarios {
  var rng = random.new(seed)
  beds = [stretch, -stretch] + others
  frames = random_frames(2 * beds.size, edit rng)
  bursts = List.filled_by(frames.size, at => {
    sent = jittered(transmitter.typical(scheme).send(frames[at]).repeat(3), jitter, edit rng)
    stretched(sent, beds[at % beds.size])
  })

  check_are_read(bursts, scheme, frames, copies: 3)
}

test "a width that's too far from the rest for a far bed's is still damage" with scenarios {
  var bursts = drying.map(moisture => two_bytes.burst(0xa7, moisture))
  width = each(200, 250)
  for at in [5, 7, 9] { bursts[1][at].on = width }
  with_tool(() => {
    write_file("capture", spaced(1m, bursts))
    expect run_command("learn capture {drying_readings}").stdout
      .ends_with(drying_log.replace("41,3,3", "41,2,3"))
  })
}

test "gaps of 950 and 1,380 us are two widths" with scenarios {
  radio = Transmitter { ..Sensor.gaps.radio(), off: [950, 1380] }
  make = Make { ..thirty_six_bits, radio, copies: 5 }
  var rng = random.new(1)
  shown = List.filled_by(each(4, 60), at => four_turns[at % 4])
  bursts = shown.map(moisture => jittered(make.burst(0xa7, moisture), 10, edit rng))
  check_is_learned(bursts, shown, 36, 5)
}

type ShortWidth = Int where 200 <= it <= 2500
type PercentApart = Int where 40 <= it <= 60

// A coarse timer leaves just a few values of each width.
fn coarsely_jittered(pulses: [Durations], edit rng: random.Rng) -> List<Durations> {
  pulses.map(pulse => Durations {
    on: pulse.on + pulse.on / 10 * rng.between(-1, 1),
    off: pulse.off + pulse.off / 10 * rng.between(-1, 1),
  })
}

test "two widths that are 40% apart are told apart, with up to 10% of jitter" (
  scheme: Scheme,
  short: ShortWidth,
  apart: PercentApart,
  jitter: JitterPercent?,
  seed: u32,
) with scenarios {
  long = short + (short * apart).ceil_div(100)
  radio = Transmitter {
    scheme,
    on: if scheme.varies_pulses { [short, long] } else { [500, 500] },
    off: if scheme.varies_gaps { [short, long] } else { [long, short] },
    pause: 4 * long,
  }

  var rng = random.new(seed)
  frames = random_frames(6, edit rng)
  bursts = frames.map(bits => match jitter {
    some(percent) => jittered(radio.send(bits).repeat(3), percent, edit rng)
    none => coarsely_jittered(radio.send(bits).repeat(3), edit rng)
  })

  check_are_read(bursts, scheme, frames, copies: 3)
}
