// Reading a capture, from a file or a live stream, and making one up.
import server/scenarios { CommandResult, becomes_true, run_command, start_command, write_file }
import ../main { with_tool }
import ./fixtures {
  capture_of, drying, drying_log, drying_readings, refusal, spaced, ten_bit_table, text_of,
  two_byte_table, two_bytes,
}

test "inspect shows the widths, the code and each burst" with scenarios {
  with_tool(() => {
    write_file("capture", capture_of(["1010011101 1010011101 1010011100", "1010011101 1010011100"]))
    expect run_command("inspect capture").stdout.lines() == [
      "57 pulses in 0:00:20",
      "pulse widths: 500 us (50)",
      "gap widths: 1000 us (19), 2000 us (26), 4000 us (5)",
      "code: gap-width, in frames of 10 bits",
      "0:00:00  10100111 01  2 of 3 copies",
      "0:00:10  no majority among 2 copies",
    ]
    expect run_command("inspect capture --silence 15s").stdout.lines().last()
      == "0:00:00  10100111 01  3 of 5 copies"
  })
}

test "a capture may begin with a byte-order mark, and stop in the middle of a line" with scenarios {
  whole = spaced(1m, drying.map(moisture => two_bytes.burst(0xa7, moisture)))
  (mark, cut) = each(("\u{feff}", "50"), ("\u{feff}", ""), ("", "500 "))
  with_tool(() => {
    write_file("whole", whole)
    write_file("capture", "{mark}{whole}{cut}")
    write_file("table", two_byte_table)
    expect run_command("learn capture {drying_readings}") == CommandResult {
      stdout: "{two_byte_table}\n{drying_log}",
      stderr: "pulsecode: logged 3 of 3 bursts\n",
    }

    expect run_command("decode table", input: "{mark}{whole}{cut}")
      == run_command("decode table whole")
    expect run_command("inspect capture") == run_command("inspect whole")
  })
}

test "a capture may end in its only copy's last gap" with scenarios {
  with_tool(() => {
    write_file("capture", capture_of(["1011100100"]).cut_text("500 4000").0)
    learned = run_command("learn capture 0:00:00=100")
    expect learned.stdout.ends_with("copies\n0:00:00,100,1,1\n")
    expect learned.stderr == "pulsecode: logged 1 of 1 burst\n"
  })
}

test "a capture that's missing or malformed is refused" with scenarios {
  with_tool(() => {
    write_file("capture", "500 1000\n500\n")
    expect run_command("inspect capture")
      == refusal(1, "capture line 2: expected two whole numbers, the microseconds on and off")
    expect run_command("inspect x") == refusal(2, "\"x\": no such file or folder")
  })
}

test "a malformed line stops the log, and what came before it stays printed" with scenarios {
  sound = spaced(20s, [two_bytes.burst(0xa7, 78), two_bytes.burst(0xa7, 41)])
  with_tool(() => {
    write_file("table", two_byte_table)
    expect run_command("decode table", input: "{sound}500 x\n{sound}") == CommandResult {
      ..refusal(1, "capture line 103: expected two whole numbers, the microseconds on and off"),
      stdout: "time,moisture,agreeing,copies\n0:00:00,78,3,3\n0:00:20,41,3,3\n",
    }
  })
}

test "a capture with no bits in it is refused" with scenarios {
  with_tool(() => {
    write_file("empty", "")
    empty = run_command("inspect empty")
    expect empty.exit_code == 1 and empty.stderr.contains("they carry no bits")
    expect empty.stdout == "0 pulses in 0:00:00\npulse widths: none\ngap widths: none\n"
    write_file("scraps", capture_of(["1010 1010 1010"]))
    scraps = run_command("inspect scraps")
    expect scraps.exit_code == 1 and scraps.stderr.contains("no undamaged frame")
  })
}

test "decode logs a burst while its input is still open" with scenarios {
  with_tool(() => {
    write_file("table", ten_bit_table)
    process = start_command("decode table")
    process.type_text(capture_of(["1010101010"]))
    expect becomes_true(1s, () => process.stdout().contains("0:00:00,42,1,1"))
  })
}

test "a live burst is logged during hiss that never pauses" with scenarios {
  with_tool(() => {
    write_file("table", two_byte_table)
    process = start_command("decode table")
    process.type_text(text_of(two_bytes.one_copy(0xa7, 78)) + "100 1000\n".repeat(500))
    expect becomes_true(1s, () => process.stdout().contains("0:00:00,78,1,1"))
  })
}

// Something that can turn up in a capture.
type Event = burst(u16) | steady(on: u16, off: u16, count: u8) | pulse(on: u32, off: u32)

test "any mix of bursts and noise is learned or refused, and is always decoded" (
  events: List<Event>,
) with scenarios {
  var capture = ""
  for event in events {
    capture.add(match event {
      :burst(bits) => capture_of([Int(bits % 1024).to_radix(2, 10)])
      :steady(on, off, count) => "{on} {off}\n".repeat(count)
      :pulse(on, off) => "{on} {off}\n"
    })
  }

  with_tool(() => {
    write_file("capture", capture)
    write_file("table", ten_bit_table)
    learned = run_command("learn capture 0:00:00=1")
    expect learned.exit_code is 0 | 1 | 3
    expect (learned.exit_code == 0) == (learned.stdout != "")
    expect run_command("decode table capture").exit_code == 0
  })
}

test "simulate says what the display showed" with scenarios {
  with_tool(() => {
    lines = run_command("simulate --code transitions --minutes 1 --probes 2").stdout.lines()
    expect lines.filter(line => line.starts_with("#"))
      == ["# display: beans@0:00:00=71", "# display: leeks@0:00:20=48"]
  })
}

// The simulator's comments say what the display showed. No copy is damaged, so each gives an entry.
test "a simulated garden's log is what its display showed" with scenarios {
  code = each("pulse-width", "gap-width", "transitions")
  with_tool(() => {
    write_file(
      "first",
      run_command("simulate --code {code} --probes 3 --minutes 2 --damage 0").stdout,
    )
    write_file(
      "table",
      run_command("learn first beans@0:00:00=71 leeks@0:00:25=48 squash@0:01:40=33").stdout,
    )

    later = run_command("simulate --code {code} --probes 3 --minutes 5 --damage 0 --seed 2").stdout
    shown = later.lines().filter_map(line => line.strip_prefix("# display: "))
    logged = run_command("decode table", input: later).stdout.lines()[1..].map(line => {
      columns = line.split(',').list()
      "{columns[1]}@{columns[0]}={columns[2]}"
    })

    expect shown.size == 15 and logged.join(" ") == shown.join(" ")
  })
}
