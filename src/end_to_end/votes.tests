// Which copies make up a burst, and when they give a line in the log.
import server/scenarios { CommandResult, run_command, write_file }
import ../helpers { Sensor }
import ../main { with_tool }
import ../transmitter { Durations, bits_of }
import ./fixtures {
  capture_of, gap_width_rows, refusal, spaced, ten_bit_table, thirty_six_bits, timeline,
  two_byte_table, two_bytes,
}

test "decode logs a burst once, and only if most copies agree on a possible value" with scenarios {
  capture = capture_of([
    "1010101010 1010101010 1010101010",
    "1010101011 1010101001 1010101001",
    "1010101011 1010101001",
    "1011100100",
    "1011100101",
  ])

  expected = CommandResult {
    stdout: "time,moisture,agreeing,copies\n0:00:00,42,3,3\n0:00:10,41,2,3\n0:00:30,100,1,1\n",
    stderr: "pulsecode: logged 3 of 5 bursts; 1 had no majority; "
      + "1 had a value that the display can't show\n",
  }

  with_tool(() => {
    write_file("table", ten_bit_table)
    write_file("capture", capture)
    expect run_command("decode table capture") == expected
    expect run_command("decode table", input: capture) == expected
    expect run_command("decode capture table")
      == refusal(1, "table line 1: expected `pulsecode table 1`")
  })
}

test "with a longer --silence, copies that are a second apart share a vote" with scenarios {
  bursts: List<List<Int>> = [[78, 78, 78], [41, 40, 41], [23, 23, 23], [55, 54]]
  var copies = List<(Duration, List<Durations>)>()
  for turn, burst in bursts {
    for at, moisture in burst {
      copies.push((20s * turn + 1s * at, two_bytes.one_copy(0xa7, moisture)))
    }
  }

  with_tool(() => {
    write_file("capture", timeline(copies, end: 80s))
    expect run_command("learn capture --silence 2s 0:00:05=78 0:00:25=41 0:00:45=23")
      == CommandResult {
        stdout: """
          pulsecode table 1
          code       gap-width
          pulses-us  300-700
          gaps-us    600-1400 1415-2800
          silence-us 2000000
          frame-bits 16
          moisture   9-15 high-first plain binary
          max        100

          time,moisture,agreeing,copies
          0:00:00,78,3,3
          0:00:20,41,2,3
          0:00:40,23,3,3

          """,
        stderr: "pulsecode: logged 3 of 4 bursts; 1 had no majority\n",
      }
  })
}

test "two wrecked copies count against one with a flipped bit" with scenarios {
  clean = two_bytes.one_copy(0xa7, 78)
  var wrecked = copy clean
  for at in [1, 3, 5, 8, 10, 12] { wrecked[at].on = 200 }
  capture = spaced(1m, [wrecked + two_bytes.one_copy(0xa7, 14) + wrecked, clean + wrecked + clean])
  with_tool(() => {
    write_file("table", two_byte_table)
    expect run_command("decode table", input: capture) == CommandResult {
      stdout: "time,moisture,agreeing,copies\n0:01:00,78,2,3\n",
      stderr: "pulsecode: logged 1 of 2 bursts; 1 had no majority\n",
    }
  })
}

const long_table = gap_width_rows + """
  frame-bits 36
  moisture   9-15 high-first plain binary
  max        100

  """

fn check_decodes(capture: Str, log: Str) {
  with_tool(() => {
    write_file("table", long_table)
    decoded = run_command("decode table", input: capture)
    expect decoded.stdout == "time,moisture,agreeing,copies\n{log}" and decoded.exit_code == 0
  })
}

fn nine_strays() -> List<Durations> { Sensor.gaps.radio().send(bits_of(0, 8)) }

test "stray pulses between two probes' bursts don't join them" with scenarios {
  capture = timeline(
    [
      (0s, thirty_six_bits.burst(0xa7, 71)),
      (0.62s, nine_strays()),
      (1.04s, thirty_six_bits.burst(0x3c, 48)),
    ],
    end: 10s,
  )

  check_decodes(capture, "0:00:00,71,3,3\n0:00:01,48,3,3\n")
}

fn in_three_pieces(take pulses: List<Durations>) -> List<Durations> {
  for at in [11, 23] { pulses[at].off = 4000 }
  pulses
}

test "a faded copy sets a burst's time and holds it open, and stray pulses don't" with scenarios {
  make = thirty_six_bits
  capture = timeline(
    [
      (0s, make.burst(0xa7, 71)),
      (19.7s, nine_strays()),
      (20s, make.burst(0xa7, 70)),
      (39.7s, in_three_pieces(make.one_copy(0xa7, 69))),
      (40s, make.one_copy(0xa7, 69).repeat(2)),
      (60s, make.one_copy(0xa7, 68)),
      (60.4s, in_three_pieces(make.one_copy(0xa7, 68))),
      (60.8s, make.one_copy(0xa7, 68)),
    ],
    end: 70s,
  )

  check_decodes(capture, "0:00:00,71,3,3\n0:00:20,70,3,3\n0:00:39,69,2,3\n0:01:00,68,2,3\n")
}

fn faded_after(bits: Size, moisture: Int) -> List<Durations> {
  thirty_six_bits.radio.send(thirty_six_bits.frame(0xa7, moisture)[..bits])
}

test "a first or last copy counts from half a frame, and takes in the strays beside it"
    with scenarios {
  make = thirty_six_bits
  capture = timeline(
    [
      (0s, make.burst(0xa7, 71)),
      (19.9s, faded_after(17, moisture: 70)),
      (20s, make.one_copy(0xa7, 70).repeat(2) + faded_after(17, moisture: 70)),
      (39.9s, faded_after(18, moisture: 69)),
      (40s, make.one_copy(0xa7, 69).repeat(2)),
      (59.98s, nine_strays()),
      (60s, faded_after(20, moisture: 68) + make.one_copy(0xa7, 68).repeat(2)),
    ],
    end: 80s,
  )

  check_decodes(capture, "0:00:00,71,3,3\n0:00:20,70,2,2\n0:00:39,69,2,3\n0:00:59,68,2,3\n")
}
