// Reading a table back: as it was printed, edited by hand, cut off or too large.
import server/scenarios { CommandResult, run_command, write_file }
import ../main { with_tool }
import ./fixtures {
  beans_then_leeks, capture_of, cut_off_at, gap_width_rows, refusal, spaced, ten_bit_table,
  three_byte_table, two_byte_table, two_bytes,
}

fn check_reads_as_ten_bit_table(text: Str) {
  with_tool(() => {
    write_file("table", text)
    expect run_command("decode table", input: capture_of(["1010101010"])) == CommandResult {
      stdout: "time,moisture,agreeing,copies\n0:00:00,42,1,1\n",
      stderr: "pulsecode: logged 1 of 1 burst\n",
    }
  })
}

test "a table's heading may be lined up with its other rows" with scenarios {
  check_reads_as_ten_bit_table(ten_bit_table.replace("pulsecode ", "pulsecode  "))
}

test "the space around a table's words doesn't matter, on any line" with scenarios {
  text = ten_bit_table.replace(" ", each(" ", "  ", "\t")).replace("\n", each("\n", "\r\n", " \n "))
  check_reads_as_ten_bit_table(each("", " ") + text)
}

test "widening the moisture by hand leaves out the values above the max" with scenarios {
  widened = gap_width_rows + """
    frame-bits 16
    moisture   8-15 high-first plain binary
    max        100

    """
  capture = spaced(1m, [78, 130, 200, 100].map(value => two_bytes.burst(0xa7, value))) + "500 "
  with_tool(() => {
    write_file("table", two_byte_table)
    expect run_command("decode table", input: capture).stdout.lines().has("0:01:00,2,3,3")
    write_file("table", widened)
    expect run_command("decode table", input: capture).stdout
      == "time,moisture,agreeing,copies\n0:00:00,78,3,3\n0:03:00,100,3,3\n"
  })
}

test "a table that's cut off inside an id is refused" with scenarios {
  with_tool(() => {
    write_file("table", "{three_byte_table}probe      beans 010100")
    write_file("capture", beans_then_leeks())
    expect run_command("decode table capture") == cut_off_at(9)
  })
}

test "wherever a printed table is cut off, it's refused, or logs the same values and no wrong name"
    with scenarios {
  (mark, line_end) = each(("", "\n"), ("\u{feff}", "\r\n"))
  with_tool(() => {
    write_file("capture", beans_then_leeks())
    printed = run_command("learn capture beans@0:00:05=78 beans@0:01:05=41 leeks@0:03:05=60").stdout
    (table, some(log)) = printed.cut_text("\n\n") else panic("no table was learned")
    with_names = [
      log.replace("probe,", "").replace("beans,", "").replace("leeks,", ""),
      log.replace("leeks", "?"),
      "{log}",
    ]

    saved = "{table}\n\ntime,".replace("\n", line_end)
    for size in 1..=saved.size {
      left = saved[..size]
      write_file("table", "{mark}{left}")
      decoded = run_command("decode table capture")
      whole_lines = left.count("\n")
      if whole_lines < 10 and not left.ends_with("\n") {
        expect decoded == cut_off_at(whole_lines + 1)
      } else if whole_lines < 8 {
        expect decoded.exit_code == 1 and decoded.stdout == ""
      } else {
        expect decoded.exit_code == 0 and decoded.stdout == with_names[min(whole_lines, 10) - 8]
      }
    }
  })
}

test "the largest table that learn prints is the largest that decode reads" with scenarios {
  too_large = refusal(1, "a table can't be over 256 KB")
  name = "n".repeat(256 * 1024 - "{ten_bit_table}probe       101\n\n".size)
  with_tool(() => {
    write_file("capture", capture_of(["1011100100"]))
    learned = run_command("learn capture {name}@0:00:00=100")
    write_file("table", learned.stdout)
    expect run_command("decode table capture").stdout
      == "time,probe,moisture,agreeing,copies\n0:00:00,{name},100,1,1\n"

    expect run_command("learn capture {name}n@0:00:00=100") == too_large
    write_file("table", learned.stdout.replace(name, "{name}n"))
    expect run_command("decode table capture") == too_large
  })
}

test "a file that's too large for a table is refused at its first mistake" with scenarios {
  (start, filler, message) = each(
    ("", "x", "table line 1: expected `pulsecode table 1`"),
    ("pulsecode table 1\n", "x", "table line 2: expected `code SCHEME`"),
    (ten_bit_table, "500 1000\n", "table line 9: expected `probe NAME BITS`"),
  )

  with_tool(() => {
    write_file("table", "{start}{filler.repeat(300_000 / filler.size)}")
    expect run_command("decode table") == refusal(1, message)
  })
}
