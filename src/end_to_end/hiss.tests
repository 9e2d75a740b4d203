// Decoding and learning when a receiver's hiss fills the silences.
import random
import server/scenarios { CommandResult, run_command, write_file }
import ../helpers { Sensor, jittered }
import ../line_code { Scheme }
import ../main { with_tool }
import ../transmitter { Durations, bits_of }
import ./fixtures { spaced, ten_bit_table, text_of, twenty_bits }
import ./checks { JitterPercent, as_sent, check_is_learned, four_turns, inspected, random_frames }

test "a receiver's hiss between the bursts doesn't change the log" with scenarios {
  var rng = random.new(1), capture = ""
  for frame in [0b1010101011, 0b1011000111] {
    // The hiss takes the place of the silence, and lasts for about five seconds.
    capture.add(text_of(Sensor.gaps.radio().send(bits_of(frame, 10)).repeat(5)))
    for _ in 0..5000 {
      on = rng.between(16, 32) << rng.below(6)
      off = rng.between(16, 32) << rng.below(8)
      capture.add("{on} {off}\n")
    }

    capture.add("50 100000\n")
  }

  with_tool(() => {
    write_file("table", ten_bit_table)
    expect run_command("decode table", input: capture) == CommandResult {
      stdout: "time,moisture,agreeing,copies\n0:00:00,43,5,5\n0:00:05,71,5,5\n",
      stderr: "pulsecode: logged 2 of 2 bursts\n",
    }
  })
}

// Follows a burst with a gap, and then pulses and gaps of random widths from 20 us to `widest`.
fn with_hiss(
  take pulses: List<Durations>,
  gap: Int,
  count: Size,
  widest: Int,
  edit rng: random.Rng,
) -> List<Durations> {
  pulses[pulses.size - 1].off = gap
  for _ in 0..count {
    pulses.push(Durations { on: rng.between(20, widest), off: rng.between(20, widest) })
  }

  pulses
}

test "a probe is learned through hiss of 20 to 1,000 us" with scenarios {
  var rng = random.new(each(1, 2, 3, 4))
  bursts = four_turns.map(
    moisture => with_hiss(twenty_bits.burst(0xa7, moisture), 1_870_000, 5000, 1000, edit rng)
  )
  check_is_learned(bursts, four_turns, 20, 3)
}

type WidestHiss = Int where 200 <= it <= 3000
type HissCount = Int where 0 <= it <= 4000

// Hiss that the rules count as a copy still counts, so this only looks at the bursts with a
// majority.
test "any code and its frame size are found through hiss, whatever its widths and its length" (
  scheme: Scheme,
  widest: WidestHiss,
  count: HissCount,
  jitter: JitterPercent,
  seed: u32,
) with scenarios {
  var rng = random.new(seed)
  frames = random_frames(4, edit rng)
  bursts = frames.map(bits => {
    sent = jittered(transmitter.typical(scheme).send(bits).repeat(3), jitter, edit rng)
    with_hiss(sent, 1_000_000, count, widest, edit rng)
  })

  with_tool(() => {
    expect inspected(bursts).filter(line => not line.contains("no majority"))
      == as_sent(scheme, frames, copies: 3)
  })
}

test "a burst that's too short to be picked out is still found in mild hiss" with scenarios {
  var rng = random.new(1)
  bursts = List.filled_by(12, at => {
    var pulses = Sensor.gaps.radio().send(bits_of(0x280 + 5 * at, 10))
    for _ in 0..100 {
      pulses.push(Durations {
        on: rng.between(16, 32) << rng.below(9),
        off: rng.between(16, 32) << rng.below(9),
      })
    }

    pulses
  })

  with_tool(() => {
    write_file("capture", spaced(1m, bursts))
    shown = run_command("inspect capture").stdout
    expect shown.contains("code: gap-width, in frames of 10 bits") and shown.count("1 of 1") == 12
  })
}
