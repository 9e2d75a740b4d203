// A probe that sends more than its display shows: a table's `zero` line, and then --zero.
import server/scenarios { CommandResult, run_command, write_file }
import ../main { with_tool }
import ../transmitter { bits_of }
import ./fixtures {
  Make, burst_of, cut_off_at, drying, gap_width_rows, glance_at, in_doubt, refusal, spaced, spelled,
  two_bytes,
}

// Writes a burst for each id and number, ten seconds apart. A frame has a byte of each, and 1101.
fn numbers_of(bursts: [(Int, Int)]) -> Text {
  spaced(10s, bursts.map(((id, number)) => Make { suffix: "1101" }.burst(id, number)))
}

const byte_table = gap_width_rows + """
  frame-bits 20
  moisture   8-15 high-first plain binary
  max        100

  """

const two_probes = "probe      beans 10100111\nprobe      leeks 00111100\n"

test "a `zero` at a table's end is taken off each number, which must then be from 0 to the max"
    with scenarios {
  capture = numbers_of([(0xa7, 98), (0x3c, 20), (0xa7, 19), (0x3c, 120), (0xa7, 121), (0x59, 61)])
  with_tool(() => {
    write_file("table", "{byte_table}{two_probes}zero       20\n")
    expect run_command("decode table", input: capture) == CommandResult {
      stdout: """
        time,probe,moisture,agreeing,copies
        0:00:00,beans,78,3,3
        0:00:10,leeks,0,3,3
        0:00:30,leeks,100,3,3
        0:00:50,?,41,3,3

        """,
      stderr: "pulsecode: logged 4 of 6 bursts; 2 had a value that the display can't show\n",
    }
  })
}

test "a `zero` counts whole units, on a display with decimals" with scenarios {
  bursts = [0x625, 0x200, 0x199, 0x205, 0x1200, 0x1201].map(digits => {
    field = bits_of(digits, 13).reversed().map(bit => not bit)
    burst_of(bits_of(0xa7, 8) + field + bits_of(0b101, 3))
  })

  table = gap_width_rows + """
    frame-bits 24
    moisture   8-20 low-first inverted bcd
    max        100.0
    zero       20

    """
  with_tool(() => {
    write_file("table", table)
    expect run_command("decode table", input: spaced(1m, bursts)).stdout.lines()[1..]
      == ["0:00:00,42.5,3,3", "0:01:00,0.0,3,3", "0:03:00,0.5,3,3", "0:04:00,100.0,3,3"]
  })
}

test "a table may have both the largest `zero` and the largest `max`" with scenarios {
  bursts = [99_998_999, 99_999_000, 199_998_999, 199_999_000, 0xffff_ffff].map(
    number => burst_of(bits_of(number, 32))
  )
  table = gap_width_rows + """
    frame-bits 32
    moisture   0-31 high-first plain binary
    max        99999.999
    zero 99999

    """
  with_tool(() => {
    write_file("table", table)
    expect run_command("decode table", input: spaced(1m, bursts)).stdout.lines()[1..]
      == ["0:01:00,0.000,3,3", "0:02:00,99999.999,3,3"]
  })
}

test "a `zero` that's repeated, isn't whole or is cut off is refused" with scenarios {
  (rest, expected) = each(
    (
      "zero       20\n{two_probes}zero       20\n",
      refusal(1, "table line 12: expected only one `zero` line"),
    ),
    ("{two_probes}zero       2.5\n", refusal(1, "table line 11: expected `zero 0..99999`")),
    ("{two_probes}zero       2", cut_off_at(11)),
  )

  with_tool(() => {
    write_file("table", "{byte_table}{rest}")
    expect run_command("decode table", input: numbers_of([(0xa7, 98)])) == expected
  })
}

const zero_table = gap_width_rows + """
  frame-bits 20
  moisture   9-15 high-first plain binary
  zero       20
  max        100

  """

// The display shows 78, 41, 0, nothing, 100 and nothing.
fn write_raised_numbers() {
  write_file("capture", numbers_of([
    (0xa7, 98),
    (0x3c, 61),
    (0xa7, 20),
    (0x3c, 19),
    (0xa7, 120),
    (0x3c, 121),
  ]))
}

const learn_raised = "learn capture beans@0:00:05=78 leeks@0:00:15=41 beans@0:00:25=0"

const glance_or_not = ["", " --glance --id-bits 8"]

test "with --zero, the log shows the display's numbers, and decode gets the same log"
    with scenarios {
  command = "{learn_raised}{each(glance_or_not)}"
  log = """
    time,probe,moisture,agreeing,copies
    0:00:00,beans,78,3,3
    0:00:10,leeks,41,3,3
    0:00:20,beans,0,3,3
    0:00:40,beans,100,3,3

    """
  with_tool(() => {
    write_raised_numbers()
    expect run_command(command).stderr.contains("no field gives every reading")
    learned = run_command("{command} --zero 20")
    expect learned == CommandResult {
      stdout: "{zero_table}{two_probes}\n{log}",
      stderr: "pulsecode: logged 4 of 6 bursts; 2 had a value that the display can't show\n",
    }

    write_file("table", learned.stdout)
    expect run_command("decode table capture") == CommandResult { ..learned, stdout: log }
  })
}

test "wherever a table with a `zero` is cut off, it's refused or logs the same values"
    with scenarios {
  with_tool(() => {
    write_raised_numbers()
    table = run_command("{learn_raised} --zero 20").stdout.cut_text("time,").0
    var accepted = 0
    for size in 0..=table.size {
      write_file("table", table[..size])
      decoded = run_command("decode table capture")
      if decoded.exit_code == 1 and decoded.stdout == "" { continue }
      expect decoded.stdout.lines()[1..].map(line => "{line.split(',').list().last_items(3)[0]}")
        == ["78", "41", "0", "100"]
      accepted += 1
    }

    expect accepted == 4  // It may end after `max`, either probe or the blank line.
  })
}

test "--zero 0 changes nothing" with scenarios {
  table = gap_width_rows + """
    frame-bits 20
    moisture   9-15 high-first plain binary
    max        100

    """
  with_tool(() => {
    write_file("capture", numbers_of(drying.map(number => (0xa7, number))))
    expect run_command("learn capture --zero 0 0:00:05=78 0:00:15=41 0:00:25=23").stdout
      == "{table}\ntime,moisture,agreeing,copies\n0:00:00,78,3,3\n0:00:10,41,3,3\n0:00:20,23,3,3\n"
  })
}

test "a field may have as many bits as --max plus --zero needs, and no more" with scenarios {
  command = "{learn_raised} --zero 20{each(glance_or_not)}"
  with_tool(() => {
    write_raised_numbers()
    expect run_command("{command} --max 107").stdout.contains("moisture   9-15 ")
    expect run_command("{command} --max 108").stderr.lines()[..3] == [
      "pulsecode: 2 fields fit every reading:",
      "  1. bits 8-15 high-first plain binary",
      "  2. bits 9-15 high-first plain binary",
    ]
  })
}

test "a number that's sent twice, and is over 127 with its --zero, is listed twice" with scenarios {
  bursts = [135, 81, 118, 63].map(
    number => spelled("10100111{number.to_radix(2, 8).repeat(2)}1101 ".repeat(3))
  )
  with_tool(() => {
    write_file("capture", spaced(10s, bursts))
    asked = run_command("learn capture --zero 40 0:00:05=95 0:00:15=41 0:00:25=78 0:00:35=23")
    expect asked.exit_code == 3 and asked.stdout == ""
    expect asked.stderr.lines()[..3] == [
      "pulsecode: 2 fields fit every reading:",
      "  1. bits 8-15 high-first plain binary",
      "  2. bits 16-23 high-first plain binary",
    ]
  })
}

test "with --zero, a reading may have decimals, and be as high as --max and no higher"
    with scenarios {
  command = "learn capture --zero 2 --max 10{each(glance_or_not)} a@0:00:05=7.8 a@0:00:25=0"
  with_tool(() => {
    write_raised_numbers()
    lines = run_command("{command} a@0:00:45=10").stdout.lines()
    expect lines[7..9] == ["zero       2", "max        10.0"]
    expect lines.last_items(4)
      == ["0:00:00,a,7.8,3,3", "0:00:10,?,4.1,3,3", "0:00:20,a,0.0,3,3", "0:00:40,a,10.0,3,3"]
    expect run_command("{command} b@0:00:55=10.1")
      == refusal(1, "reading b@0:00:55=10.1: it's more than the display can show, so raise --max")
  })
}

test "with --zero, two glances may span the display's whole range" with scenarios {
  sent = [(0xa7, 98), (0x3c, 61), (0xa7, 20), (0x3c, 120), (0xa7, 19), (0x3c, 121), (0x59, 43)]
  readings = "leeks@0:00:30=41 beans@0:00:30=78 beans@0:01:10=0 leeks@0:01:10=100"
  with_tool(() => {
    write_file("capture", spaced(20s, sent.map(((id, number)) => two_bytes.burst(id, number))))
    expect glance_at("--zero 20 {readings}") == CommandResult {
      stdout: gap_width_rows + """
        frame-bits 16
        moisture   9-15 high-first plain binary
        zero       20
        max        100
        probe      leeks 00111100
        probe      beans 10100111

        time,probe,moisture,agreeing,copies
        0:00:00,beans,78,3,3
        0:00:20,leeks,41,3,3
        0:00:40,beans,0,3,3
        0:01:00,leeks,100,3,3
        0:02:00,?,23,3,3

        """,
      stderr: "pulsecode: logged 5 of 7 bursts; 2 had a value that the display can't show\n",
    }
  })
}

test "with --zero, beds that show the same number need another glance" with scenarios {
  with_tool(() => {
    write_file("capture", numbers_of([(0xa7, 61), (0x3c, 61), (0x59, 98)]))
    expect glance_at("--zero 20 beans@0:00:25=41 leeks@0:00:25=41 kale@0:00:25=78")
      == in_doubt("  beans could be 00111100 or 10100111\n  leeks could be 00111100 or 10100111\n")
  })
}

test "--max plus --zero may be 99,999" with scenarios {
  command = "learn capture a@0:00:05=1.000 a@0:01:05=0.123{each(glance_or_not)}"
  bursts = [99_999_000, 99_998_123].map(number => burst_of(bits_of(0xa7, 8) + bits_of(number, 27)))
  with_tool(() => {
    write_file("capture", spaced(1m, bursts))
    expect run_command("{command} --max 1 --zero 99998").stdout
      .ends_with("copies\n0:00:00,a,1.000,3,3\n0:01:00,a,0.123,3,3\n")
  })
}

test "any other --zero is refused, before the capture is read" with scenarios {
  options = each("-1", "2.5", "x", "100000", "99900", "10 --max 99990", "99999 --max 1")
  command = "learn missing a@0:00:05=1 --zero {options}{each(glance_or_not)}"
  with_tool(() => {
    refused = run_command(command)
    expect refused.exit_code == 2 and refused.stdout == "" and refused.stderr.contains("--zero")
  })
}
