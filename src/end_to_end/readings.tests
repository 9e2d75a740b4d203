// Learning a table from readings that are matched to bursts by their times.
import server/scenarios { CommandResult, run_command, write_file }
import ../main { with_tool }
import ../transmitter { bits_of }
import ./fixtures { burst_of, capture_of, gap_width_rows, refusal, spaced, ten_bit_table }

// The moisture is 43, 37, 71, 52 and then unreadable.
fn write_garden() {
  write_file("capture", capture_of([
    "1010101011 1010101011",
    "1010100101 1010100101",
    "1011000111 1011000111",
    "1010110100 1010110100",
    "1010110100 1010110101",
  ]))
}

test "learn prints a table and then a log, and decode gets the same log from them" with scenarios {
  log = "time,moisture,agreeing,copies\n0:00:00,43,2,2\n0:00:10,37,2,2\n0:00:20,71,2,2\n0:00:30,52,2,2\n"
  with_tool(() => {
    write_garden()
    learned = run_command("learn capture 0:00:20=71 0:00:09=43")
    expect learned == CommandResult {
      stdout: "{ten_bit_table}\n{log}",
      stderr: "pulsecode: logged 4 of 5 bursts; 1 had no majority\n",
    }

    write_file("table", learned.stdout)
    expect run_command("decode table capture") == CommandResult { ..learned, stdout: log }
  })
}

test "when several fields fit, learn lists them and prints no table" with scenarios {
  with_tool(() => {
    write_garden()
    command = "learn capture 0:00:00=43 0:00:10=37 0:00:30=52"
    asked = run_command(command)
    expect asked.exit_code == 3 and asked.stdout == ""
    expect asked.stderr.lines()[..3] == [
      "pulsecode: 2 fields fit every reading:",
      "  1. bits 3-9 high-first plain binary",
      "  2. bits 4-9 high-first plain binary",
    ]
    expect asked.stderr.lines()[3].starts_with("Please add another reading")

    expect run_command("{command} --choose 1").stdout.starts_with(ten_bit_table)
    expect run_command("{command} --choose 2").stdout.contains("moisture   4-9 ")
    expect run_command("{command} --choose 3") == refusal(2, "--choose must be from 1 to 2")
    expect run_command("{command} --max 63").stdout.contains("moisture   4-9 ")
  })
}

test "--choose picks between two fields that always agree" with scenarios {
  bursts =
    [78, 41, 23, 54].map(moisture => burst_of(bits_of(0xa7, 8) + bits_of(moisture, 8).repeat(2)))
  with_tool(() => {
    write_file("capture", spaced(20s, bursts))
    learned = run_command("learn capture --choose 2 0:00:05=78 0:00:25=41 0:00:45=23")
    expect learned.exit_code == 0
    expect learned.stdout == gap_width_rows + """
      frame-bits 24
      moisture   17-23 high-first plain binary
      max        100

      time,moisture,agreeing,copies
      0:00:00,78,3,3
      0:00:20,41,3,3
      0:00:40,23,3,3
      0:01:00,54,3,3

      """
  })
}

test "a display may have decimal places" with scenarios {
  with_tool(() => {
    write_garden()
    lines = run_command("learn capture 0:00:00=4.3 0:00:20=7.1 --max 10").stdout.lines()
    expect lines.has("max        10.0") and lines.has("0:00:10,3.7,2,2")
  })
}

test "tenths are learned from inverted decimal digits that are sent low bit first" with scenarios {
  bursts = [0x425, 0x1000, 0x787, 0x63, 0x210].map(digits => {
    field = bits_of(digits, 13).reversed().map(bit => not bit)
    burst_of(bits_of(0xa7, 8) + field + bits_of(0b010, 3))
  })

  with_tool(() => {
    write_file("capture", spaced(20s, bursts))
    learned = run_command("learn capture 0:00:05=42.5 0:00:25=100 0:00:45=78.7")
    expect learned.exit_code == 0
    expect learned.stdout == gap_width_rows + """
      frame-bits 24
      moisture   8-20 low-first inverted bcd
      max        100.0

      time,moisture,agreeing,copies
      0:00:00,42.5,3,3
      0:00:20,100.0,3,3
      0:00:40,78.7,3,3
      0:01:00,6.3,3,3
      0:01:20,21.0,3,3

      """
  })
}

test "a reading that can't be used is refused" with scenarios {
  with_tool(() => {
    write_garden()
    expect run_command("learn capture 0:00:00=43 0:00:20=72")
      == refusal(1, "no field gives every reading, so check their times and values")
    expect run_command("learn capture 0:00:45=52")
      == refusal(1, "reading 0:00:45=52: its burst has no majority, so use another reading")
    expect run_command("learn capture 0:00:51=52")
      == refusal(1, "reading 0:00:51=52: the capture had ended by then")
    expect run_command("learn capture 0:00:00=101")
      == refusal(1, "reading 0:00:00=101: it's more than the display can show, so raise --max")
    expect run_command("learn capture 43").exit_code == 2
    expect run_command("learn capture").exit_code == 2

    write_file("late", "50 2000000\n" + capture_of(["1010101011"]))
    expect run_command("learn late 0:00:01=43")
      == refusal(1, "reading 0:00:01=43: no burst had begun by then")
  })
}

test "a reading may be as high as --max, and no higher" with scenarios {
  (highest, too_high, max) = each(("100", "101", 100), ("10.0", "10.1", 10), ("1.00", "1.01", 1))
  with_tool(() => {
    write_file("capture", capture_of(["1011100100", "1010101011"]))
    expect run_command("learn capture 0:00:00={highest} --max {max}").stdout
      .lines()
      .has("0:00:00,{highest},1,1")
    expect run_command("learn capture 0:00:00={too_high} --max {max}") == refusal(
      1,
      "reading 0:00:00={too_high}: it's more than the display can show, so raise --max",
    )
  })
}

test "a reading may be in the capture's last second, and no later" with scenarios {
  // The capture lasts for 20 seconds, or for just under 21.
  tail = each("", "50 999949\n")
  with_tool(() => {
    write_file("capture", capture_of(["1010101011", "1011000111"]) + tail)
    expect run_command("learn capture 0:00:00=43 0:00:20=71").stdout.starts_with(ten_bit_table)
    expect run_command("learn capture 0:00:00=43 0:00:21=71")
      == refusal(1, "reading 0:00:21=71: the capture had ended by then")
  })
}

test "a reading belongs to a burst that began in its second, and to no later one" with scenarios {
  with_tool(() => {
    bursts = capture_of(["1011000111", "1010101011"])
    write_file("just-in", "50 999949\n" + bursts)
    expect run_command("learn just-in 0:00:00=71 0:00:10=43").stdout.starts_with(ten_bit_table)
    write_file("just-out", "50 999950\n" + bursts)
    expect run_command("learn just-out 0:00:10=71 0:00:11=43").stdout.starts_with(ten_bit_table)
  })
}
