// These tests run the real main on a simulated machine.
import random
import server/scenarios { CommandResult, run_command, write_file }
import ./gate
import ./helpers { Sensor, jittered, with_last_gap }
import ./line_code { Scheme }
import ./listener
import ./rehearsal
import ./slicer
import ./transmitter { Durations, bits_of }
import ./trial
import ./end_to_end/fixtures {
  capture_of, drying, drying_log, drying_readings, gap_width_rows, refusal, spaced, ten_bit_table,
  text_of, thirty_six_bits, timeline, twenty_bits, two_byte_table, two_bytes,
}
import ./end_to_end/checks {
  JitterPercent, StopWidth, SyncCount, as_sent, check_are_read, check_is_learned, check_sensor,
  four_turns, inspected, random_frames, sync,
}

pub fn with_tool(scene: fn()) { scenarios.run(main, autostart: false, scene) }

test "any sensor's bits are read as they were sent, whatever its stop pulse" (
  sensor: Sensor,
  id: u16,
  syncs: SyncCount,
  stop: StopWidth,
) with scenarios {
  check_sensor(sensor, id, List.filled(syncs, sync), stop: stop)
}

test "decode logs a burst once, and only if most copies agree on a possible value" with scenarios {
  capture = capture_of([
    "1010101010 1010101010 1010101010",
    "1010101011 1010101001 1010101001",
    "1010101011 1010101001",
    "1011100100",
    "1011100101",
  ])

  expected = CommandResult {
    stdout: "time,moisture,agreeing,copies\n0:00:00,42,3,3\n0:00:10,41,2,3\n0:00:30,100,1,1\n",
    stderr: "pulsecode: logged 3 of 5 bursts; 1 had no majority; "
      + "1 had a value that the display can't show\n",
  }

  with_tool(() => {
    write_file("table", ten_bit_table)
    write_file("capture", capture)
    expect run_command("decode table capture") == expected
    expect run_command("decode table", input: capture) == expected
    expect run_command("decode capture table")
      == refusal(1, "table line 1: expected `pulsecode table 1`")
  })
}

test "a receiver's hiss between the bursts doesn't change the log" with scenarios {
  var rng = random.new(1), capture = ""
  for frame in [0b1010101011, 0b1011000111] {
    // The hiss takes the place of the silence, and lasts for about five seconds.
    capture.add(text_of(Sensor.gaps.radio().send(bits_of(frame, 10)).repeat(5)))
    for _ in 0..5000 {
      on = rng.between(16, 32) << rng.below(6)
      off = rng.between(16, 32) << rng.below(8)
      capture.add("{on} {off}\n")
    }

    capture.add("50 100000\n")
  }

  with_tool(() => {
    write_file("table", ten_bit_table)
    expect run_command("decode table", input: capture) == CommandResult {
      stdout: "time,moisture,agreeing,copies\n0:00:00,43,5,5\n0:00:05,71,5,5\n",
      stderr: "pulsecode: logged 2 of 2 bursts\n",
    }
  })
}

test "a probe that ends each copy with a short stop pulse is learned" with scenarios {
  sent = [78, 41, 23, 55].map(
    moisture => Sensor.fixed_gap.send_with_stop(two_bytes.frame(0xa7, moisture), 150)
  )
  var bursts = sent.map(pulses => pulses.repeat(3))
  bursts[3][12].on = 150  // With no pause after it, this one is damage.
  with_tool(() => {
    write_file("capture", spaced(1m, bursts))
    expect run_command("learn capture {drying_readings}").stdout == """
      pulsecode table 1
      code       pulse-width
      pulses-us  300-700 900-2100
      gaps-us    600-1400
      silence-us 500000
      frame-bits 16
      moisture   9-15 high-first plain binary
      max        100

      {drying_log}0:03:00,55,2,3

      """
  })
}

test "a gap-width copy may be closed by a short stop pulse" with scenarios {
  bursts = drying.map(
    moisture => Sensor.gaps.send_with_stop(two_bytes.frame(0xa7, moisture), 150).repeat(3)
  )
  with_tool(() => {
    write_file("table", two_byte_table)
    expect run_command("decode table", input: spaced(1m, bursts)).stdout == drying_log
  })
}

test "two wrecked copies count against one with a flipped bit" with scenarios {
  clean = two_bytes.one_copy(0xa7, 78)
  var wrecked = copy clean
  for at in [1, 3, 5, 8, 10, 12] { wrecked[at].on = 200 }
  capture = spaced(1m, [wrecked + two_bytes.one_copy(0xa7, 14) + wrecked, clean + wrecked + clean])
  with_tool(() => {
    write_file("table", two_byte_table)
    expect run_command("decode table", input: capture) == CommandResult {
      stdout: "time,moisture,agreeing,copies\n0:01:00,78,2,3\n",
      stderr: "pulsecode: logged 1 of 2 bursts; 1 had no majority\n",
    }
  })
}

const long_table = gap_width_rows + """
  frame-bits 36
  moisture   9-15 high-first plain binary
  max        100

  """

fn nine_strays() -> List<Durations> { Sensor.gaps.radio().send(bits_of(0, 8)) }

fn check_decodes(capture: Str, log: Str) {
  with_tool(() => {
    write_file("table", long_table)
    decoded = run_command("decode table", input: capture)
    expect decoded.stdout == "time,moisture,agreeing,copies\n{log}" and decoded.exit_code == 0
  })
}

test "stray pulses between two probes' bursts don't join them" with scenarios {
  capture = timeline(
    [
      (0s, thirty_six_bits.burst(0xa7, 71)),
      (0.62s, nine_strays()),
      (1.04s, thirty_six_bits.burst(0x3c, 48)),
    ],
    end: 10s,
  )

  check_decodes(capture, "0:00:00,71,3,3\n0:00:01,48,3,3\n")
}

fn in_three_pieces(take pulses: List<Durations>) -> List<Durations> {
  for at in [11, 23] { pulses[at].off = 4000 }
  pulses
}

test "a faded copy sets a burst's time and holds it open, and stray pulses don't" with scenarios {
  make = thirty_six_bits
  capture = timeline(
    [
      (0s, make.burst(0xa7, 71)),
      (19.7s, nine_strays()),
      (20s, make.burst(0xa7, 70)),
      (39.7s, in_three_pieces(make.one_copy(0xa7, 69))),
      (40s, make.one_copy(0xa7, 69).repeat(2)),
      (60s, make.one_copy(0xa7, 68)),
      (60.4s, in_three_pieces(make.one_copy(0xa7, 68))),
      (60.8s, make.one_copy(0xa7, 68)),
    ],
    end: 70s,
  )

  check_decodes(capture, "0:00:00,71,3,3\n0:00:20,70,3,3\n0:00:39,69,2,3\n0:01:00,68,2,3\n")
}

// Follows a burst with a gap, and then pulses and gaps of random widths from 20 us to `widest`.
fn with_hiss(
  take pulses: List<Durations>,
  gap: Int,
  count: Size,
  widest: Int,
  edit rng: random.Rng,
) -> List<Durations> {
  pulses[pulses.size - 1].off = gap
  for _ in 0..count {
    pulses.push(Durations { on: rng.between(20, widest), off: rng.between(20, widest) })
  }

  pulses
}

test "a probe is learned through hiss of 20 to 1,000 us" with scenarios {
  var rng = random.new(each(1, 2, 3, 4))
  bursts = four_turns.map(
    moisture => with_hiss(twenty_bits.burst(0xa7, moisture), 1_870_000, 5000, 1000, edit rng)
  )
  check_is_learned(bursts, four_turns, 20, 3)
}

type WidestHiss = Int where 200 <= it <= 3000
type HissCount = Int where 0 <= it <= 4000

// Hiss that the rules count as a copy still counts, so this only looks at the bursts with a
// majority.
test "any code and its frame size are found through hiss, whatever its widths and its length" (
  scheme: Scheme,
  widest: WidestHiss,
  count: HissCount,
  jitter: JitterPercent,
  seed: u32,
) with scenarios {
  var rng = random.new(seed)
  frames = random_frames(4, edit rng)
  bursts = frames.map(bits => {
    sent = jittered(transmitter.typical(scheme).send(bits).repeat(3), jitter, edit rng)
    with_hiss(sent, 1_000_000, count, widest, edit rng)
  })

  with_tool(() => {
    expect inspected(bursts).filter(line => not line.contains("no majority"))
      == as_sent(scheme, frames, copies: 3)
  })
}

test "a burst that's too short to be picked out is still found in mild hiss" with scenarios {
  var rng = random.new(1)
  bursts = List.filled_by(12, at => {
    var pulses = Sensor.gaps.radio().send(bits_of(0x280 + 5 * at, 10))
    for _ in 0..100 {
      pulses.push(Durations {
        on: rng.between(16, 32) << rng.below(9),
        off: rng.between(16, 32) << rng.below(9),
      })
    }

    pulses
  })

  with_tool(() => {
    write_file("capture", spaced(1m, bursts))
    shown = run_command("inspect capture").stdout
    expect shown.contains("code: gap-width, in frames of 10 bits") and shown.count("1 of 1") == 12
  })
}

// Puts a stop pulse this long after a copy's last pulse.
fn stopped(take pulses: List<Durations>, gap: Int, width: Int = 150) -> List<Durations> {
  with_last_gap(pulses, gap) + [Durations { on: width, off: 9000 }]
}

fn stopped_burst(moisture: Int, gap: Int) -> List<Durations> {
  stopped(transmitter.typical(:transitions).send(two_bytes.frame(0xa7, moisture)), gap).repeat(3)
}

const manchester_rows = """
  pulsecode table 1
  code       transitions
  pulses-us  300-700 708-1400
  gaps-us    300-700 708-1400
  silence-us 500000

  """

test "a Manchester probe with a stop pulse is logged, whichever bit its frame ends in"
    with scenarios {
  bursts = [78, 42, 24, 41, 23, 60, 77].map(moisture => stopped_burst(moisture, 500))
  with_tool(() => {
    write_file("capture", spaced(20s, bursts))
    expect run_command("learn capture 0:00:05=78 0:00:45=24 0:01:05=41").stdout
      == manchester_rows + """
        frame-bits 16
        moisture   9-15 high-first plain binary
        max        100

        time,moisture,agreeing,copies
        0:00:00,78,3,3
        0:00:20,42,3,3
        0:00:40,24,3,3
        0:01:00,41,3,3
        0:01:20,23,3,3
        0:01:40,60,3,3
        0:02:00,77,3,3

        """
  })
}

test "a saved table may count the gap before a stop pulse as one more bit" with scenarios {
  table = manchester_rows + """
    frame-bits 17
    moisture   9-15 high-first plain binary
    max        100

    """
  capture = spaced(20s, [stopped_burst(24, 500), stopped_burst(41, 1000), stopped_burst(23, 1000)])
  with_tool(() => {
    write_file("table", table)
    expect run_command("decode table", input: capture).stdout
      == "time,moisture,agreeing,copies\n0:00:00,24,3,3\n0:00:20,41,3,3\n0:00:40,23,3,3\n"
  })
}

// Each frame comes once with each last bit, and `is_late` has an entry for each.
test "a stop pulse changes no Manchester frame, whether it's half a bit or a whole one after it" (
  is_late: [Bool; 2],
  width: StopWidth?,
  jitter: JitterPercent,
  seed: u32,
) with scenarios {
  var rng = random.new(seed)
  frames = random_frames(3, edit rng).flat_map(bits => [bits + [false], bits + [true]])
  bursts = List.filled_by(frames.size, at => {
    sent = transmitter.typical(:transitions).send(frames[at])
    gap = if is_late[at % 2] { 1000 } else { 500 }
    jittered(stopped(sent, gap, width else 3000).repeat(3), jitter, edit rng)
  })

  check_are_read(bursts, :transitions, frames, copies: 3)
}

// A Plain value owns no memory, so this only compiles for a type that can't grow.
fn has_fixed_size<T: Plain>() -> Bool { true }

test "what's kept from one line or burst to the next can't grow" {
  expect has_fixed_size<capture.Parser>()
  expect has_fixed_size<slicer.Slicer>()
  expect has_fixed_size<gate.Gate>()
  expect has_fixed_size<trial.Trial>()
  expect has_fixed_size<listener.Listener>()
  expect has_fixed_size<rehearsal.Rehearsal>()
  expect has_fixed_size<Receiver>()
  expect has_fixed_size<Logbook>()
  expect has_fixed_size<Roster>()
}
