// Probes that end each copy with a pulse that carries no bit.
import random
import server/scenarios { CommandResult, run_command, write_file }
import ../helpers { Sensor, jittered, with_last_gap }
import ../main { with_tool }
import ../transmitter { Durations, Transmitter, bits_of }
import ./fixtures { drying, drying_log, drying_readings, spaced, two_byte_table, two_bytes }
import ./checks {
  JitterPercent, StopWidth, SyncCount, check_are_read, check_sensor, random_frames, sync,
}

test "a probe that ends each copy with a short stop pulse is learned" with scenarios {
  sent = [78, 41, 23, 55].map(
    moisture => Sensor.fixed_gap.send_with_stop(two_bytes.frame(0xa7, moisture), 150)
  )
  var bursts = sent.map(pulses => pulses.repeat(3))
  bursts[3][12].on = 150  // With no pause after it, this one is damage.
  with_tool(() => {
    write_file("capture", spaced(1m, bursts))
    expect run_command("learn capture {drying_readings}").stdout == """
      pulsecode table 1
      code       pulse-width
      pulses-us  300-700 900-2100
      gaps-us    600-1400
      silence-us 500000
      frame-bits 16
      moisture   9-15 high-first plain binary
      max        100

      {drying_log}0:03:00,55,2,3

      """
  })
}

test "a gap-width copy may be closed by a short stop pulse" with scenarios {
  bursts = drying.map(
    moisture => Sensor.gaps.send_with_stop(two_bytes.frame(0xa7, moisture), 150).repeat(3)
  )
  with_tool(() => {
    write_file("table", two_byte_table)
    expect run_command("decode table", input: spaced(1m, bursts)).stdout == drying_log
  })
}

test "an 8-bit copy whose last bit looks like a stop pulse counts against the rest" with scenarios {
  table = """
    pulsecode table 1
    code       pulse-width
    pulses-us  300-700 900-2100
    gaps-us    600-1400
    silence-us 500000
    frame-bits 8
    moisture   1-7 high-first plain binary
    max        100

    """
  radio = Transmitter { ..Sensor.fixed_gap.radio(), pause: 9000 }
  var copies = [78, 78, 78, 41, 41, 45].map(moisture => radio.send(bits_of(moisture, 8)))
  for at in [1, 3, 4] { copies[at][7].on = 150 }
  capture = spaced(20s, [copies[..3].flatten(), copies[3..].flatten()])
  with_tool(() => {
    write_file("table", table)
    expect run_command("decode table", input: capture) == CommandResult {
      stdout: "time,moisture,agreeing,copies\n0:00:00,78,2,3\n",
      stderr: "pulsecode: logged 1 of 2 bursts; 1 had no majority\n",
    }
  })
}

test "any sensor's bits are read as they were sent, whatever its stop pulse" (
  sensor: Sensor,
  id: u16,
  syncs: SyncCount,
  stop: StopWidth,
) with scenarios {
  check_sensor(sensor, id, List.filled(syncs, sync), stop: stop)
}

// Puts a stop pulse this long after a copy's last pulse.
fn stopped(take pulses: List<Durations>, gap: Int, width: Int = 150) -> List<Durations> {
  with_last_gap(pulses, gap) + [Durations { on: width, off: 9000 }]
}

fn stopped_burst(moisture: Int, gap: Int) -> List<Durations> {
  stopped(transmitter.typical(:transitions).send(two_bytes.frame(0xa7, moisture)), gap).repeat(3)
}

const manchester_rows = """
  pulsecode table 1
  code       transitions
  pulses-us  300-700 708-1400
  gaps-us    300-700 708-1400
  silence-us 500000

  """

test "a Manchester probe with a stop pulse is logged, whichever bit its frame ends in"
    with scenarios {
  bursts = [78, 42, 24, 41, 23, 60, 77].map(moisture => stopped_burst(moisture, 500))
  with_tool(() => {
    write_file("capture", spaced(20s, bursts))
    expect run_command("learn capture 0:00:05=78 0:00:45=24 0:01:05=41").stdout
      == manchester_rows + """
        frame-bits 16
        moisture   9-15 high-first plain binary
        max        100

        time,moisture,agreeing,copies
        0:00:00,78,3,3
        0:00:20,42,3,3
        0:00:40,24,3,3
        0:01:00,41,3,3
        0:01:20,23,3,3
        0:01:40,60,3,3
        0:02:00,77,3,3

        """
  })
}

test "a saved table may count the gap before a stop pulse as one more bit" with scenarios {
  table = manchester_rows + """
    frame-bits 17
    moisture   9-15 high-first plain binary
    max        100

    """
  capture = spaced(20s, [stopped_burst(24, 500), stopped_burst(41, 1000), stopped_burst(23, 1000)])
  with_tool(() => {
    write_file("table", table)
    expect run_command("decode table", input: capture).stdout
      == "time,moisture,agreeing,copies\n0:00:00,24,3,3\n0:00:20,41,3,3\n0:00:40,23,3,3\n"
  })
}

// Each frame comes once with each last bit, and `is_late` has an entry for each.
test "a stop pulse changes no Manchester frame, whether it's half a bit or a whole one after it" (
  is_late: [Bool; 2],
  width: StopWidth?,
  jitter: JitterPercent,
  seed: u32,
) with scenarios {
  var rng = random.new(seed)
  frames = random_frames(3, edit rng).flat_map(bits => [bits + [false], bits + [true]])
  bursts = List.filled_by(frames.size, at => {
    sent = transmitter.typical(:transitions).send(frames[at])
    gap = if is_late[at % 2] { 1000 } else { 500 }
    jittered(stopped(sent, gap, width else 3000).repeat(3), jitter, edit rng)
  })

  check_are_read(bursts, :transitions, frames, copies: 3)
}
