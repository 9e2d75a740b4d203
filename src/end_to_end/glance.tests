// Listing the senders in a capture, and pairing them with names by --glance.
import server/scenarios { CommandResult, run_command, write_file }
import ../main { with_tool }
import ../transmitter { Durations }
import ./fixtures {
  Make, glance_at, in_doubt, no_pairing, refusal, spaced, three_byte_table, three_bytes, timeline,
  two_byte_table, two_bytes,
}

const twice = Make { copies: 2 }

// A burst whose two copies disagree.
fn spoiled(id: Int) -> List<Durations> { twice.one_copy(id, 23) + twice.one_copy(id, 22) }

// With ids of nine bits, a new sender begins each second. Then the first one sends again.
fn crowd_of(count: Size) -> Text {
  bursts = List.filled_by(count, at => twice.burst(at / 2, if at == 0 { 78 } else { at % 2 * 128 }))
  spaced(1s, bursts + [bursts[0]])
}

// The fourth sender is next door's.
fn write_three_beds() {
  write_file(
    "capture",
    timeline(
      [
        (0s, twice.burst(0xa7, 78)),
        (15s, twice.burst(0x3c, 41)),
        (30s, twice.burst(0x59, 23)),
        (45s, twice.burst(0xc5, 60)),
        (60s, twice.burst(0xa7, 77)),
        (75s, twice.burst(0x3c, 40)),
      ],
      end: 90s,
    ),
  )
}

const three_beds = "leeks@0:00:50=41 beans@0:00:50=78 kale@0:00:50=23"

test "inspect --id-bits lists the senders after the bursts" with scenarios {
  capture = timeline(
    [
      (0s, twice.burst(0xa7, 78)),
      (20s, twice.burst(0x3c, 41)),
      (40s, spoiled(0x59)),
      (60s, twice.burst(0xa7, 77)),
      (120s, twice.burst(0xa7, 130)),
    ],
    end: 130s,
  )

  with_tool(() => {
    write_file("capture", capture)
    plain = run_command("inspect capture").stdout
    expect run_command("inspect capture --id-bits 8") == CommandResult {
      stdout: plain + """
        sender 10100111  bursts 3  last 0:02:00
        sender 00111100  bursts 1  last 0:00:20

        """,
    }

    expect run_command("inspect capture --id-bits 16").stdout.lines().last()
      == "sender 10100111 10000010  bursts 1  last 0:02:00"
    expect run_command("inspect capture --id-bits 17") == CommandResult {
      ..refusal(1, "a frame has only 16 bits, so lower --id-bits"),
      stdout: plain.lines()[..4].join("\n") + "\n",
    }

    for size in [0, 256] {
      expect run_command("inspect capture --id-bits {size}").exit_code == 2
    }
  })
}

test "inspect lists 256 senders, and goes on counting them if there are more" with scenarios {
  (count, last, more) = each((256, "0:04:16", ""), (257, "0:04:17", "and more senders\n"))
  with_tool(() => {
    write_file("capture", crowd_of(count))
    shown = run_command("inspect capture --id-bits 9").stdout
    expect shown.count("\nsender ") == 256
    expect shown.contains("copies\nsender 00000000 0  bursts 2  last {last}\n")
    expect shown.ends_with("\nsender 01111111 1  bursts 1  last 0:04:15\n{more}")
  })
}

test "a glance finds which probe is which, and decode gets the same log" with scenarios {
  log = """
    time,probe,moisture,agreeing,copies
    0:00:00,beans,78,2,2
    0:00:15,leeks,41,2,2
    0:00:30,kale,23,2,2
    0:00:45,?,60,2,2
    0:01:00,beans,77,2,2
    0:01:15,leeks,40,2,2

    """
  with_tool(() => {
    write_three_beds()
    learned = glance_at(three_beds)
    expect learned.stdout == two_byte_table + """
      probe      leeks 00111100
      probe      beans 10100111
      probe      kale 01011001

      {log}
      """
    write_file("table", learned.stdout)
    expect run_command("decode table capture") == CommandResult { ..learned, stdout: log }
  })
}

test "a name is settled once another has taken its other sender" with scenarios {
  make = Make { ..three_bytes, copies: 2 }
  sent = [(0xa7, 41), (0x3c, 41), (0x59, 23), (0xa7, 78), (0x3c, 40)]
  capture = spaced(20s, sent.map(((id, moisture)) => make.burst(id, moisture)))
  readings = "leeks@0:00:50=41 beans@0:00:50=41 kale@0:00:50=23 beans@0:01:30=78"
  with_tool(() => {
    write_file("capture", capture)
    expect run_command("learn capture --glance --id-bits 16 {readings}").stdout
      == three_byte_table + """
        probe      leeks 01010001 00111100
        probe      beans 01010001 10100111
        probe      kale 01010001 01011001

        time,probe,moisture,agreeing,copies
        0:00:00,beans,41,2,2
        0:00:20,leeks,41,2,2
        0:00:40,kale,23,2,2
        0:01:00,beans,78,2,2
        0:01:20,leeks,40,2,2

        """
  })
}

test "a glance passes over a spoiled burst, and sees one that began in its second" with scenarios {
  capture = timeline(
    [
      (0s, twice.burst(0xa7, 78)),
      (10s, twice.burst(0x3c, 55)),
      (20s, twice.burst(0x59, 23)),
      (30s, spoiled(0xa7)),
      (40.7s, twice.burst(0x3c, 41)),
      (42s, twice.burst(0xc5, 23)),
    ],
    end: 60s,
  )

  with_tool(() => {
    write_file("capture", capture)
    expect glance_at("beans@0:00:40=78 leeks@0:00:40=41 kale@0:00:40=23").stdout
      == two_byte_table + """
        probe      beans 10100111
        probe      leeks 00111100
        probe      kale 01011001

        time,probe,moisture,agreeing,copies
        0:00:00,beans,78,2,2
        0:00:10,leeks,55,2,2
        0:00:20,kale,23,2,2
        0:00:40,leeks,41,2,2
        0:00:42,?,23,2,2

        """
  })
}

test "a glance may have decimals, and leave out a final .0" with scenarios {
  with_tool(() => {
    write_three_beds()
    lines = glance_at("mint@0:00:50=6 beans@0:00:50=7.8 kale@0:00:50=2.3 --max 10").stdout.lines()
    expect lines.has("max        10.0") and lines.has("0:00:45,mint,6.0,2,2")
  })
}

test "beds that show the same number need another glance, even with --choose" with scenarios {
  capture = timeline(
    [
      (0s, twice.burst(0xa7, 41)),
      (15s, twice.burst(0x3c, 41)),
      (30s, twice.burst(0x59, 23)),
      (45s, twice.burst(0xc5, 78)),
    ],
    end: 60s,
  )
  readings = "beans@0:00:50=41 leeks@0:00:50=41 kale@0:00:50=23 mint@0:00:50=78"
  with_tool(() => {
    write_file("capture", capture)
    expect glance_at("{readings}{each("", " --choose 1")}")
      == in_doubt("  beans could be 00111100 or 10100111\n  leeks could be 00111100 or 10100111\n")
    expect run_command("learn capture --glance --id-bits 10 {readings}")
      == refusal(1, "the id would reach into the moisture at bit 9, so lower --id-bits")
  })
}

test "when several fields fit a glance, they're listed" with scenarios {
  capture = timeline(
    [
      (0s, twice.burst(0xa7, 41)),
      (20s, twice.burst(0x3c, 23)),
      (40s, twice.burst(0x59, 58)),
      (60s, twice.burst(0xa7, 78)),
    ],
    end: 80s,
  )
  readings = "beans@0:00:50=41 leeks@0:00:50=23 kale@0:00:50=58"
  with_tool(() => {
    write_file("capture", capture)
    asked = glance_at(readings)
    expect asked.exit_code == 3 and asked.stderr.contains("  2. bits 10-15 ")
    expect asked == run_command("learn capture 0:00:00=41 0:00:20=23 0:00:40=58")
    expect glance_at("{readings} --choose 2").stdout.contains("moisture   10-15 ")
    expect glance_at("{readings} --choose 3") == refusal(2, "--choose must be from 1 to 2")
  })
}

test "three names can't share two senders" with scenarios {
  capture = timeline(
    [
      (0s, twice.burst(0xa7, 41)),
      (15s, twice.burst(0x3c, 41)),
      (30s, twice.burst(0x59, 41)),
      (45s, twice.burst(0xc5, 78)),
      (55s, twice.burst(0x59, 23)),
    ],
    end: 70s,
  )

  with_tool(() => {
    write_file("capture", capture)
    expect glance_at("beans@0:01:00=41 leeks@0:01:00=41 kale@0:01:00=41 mint@0:01:00=78")
      == refusal(1, no_pairing)
  })
}

test "--glance needs --id-bits, and a name on every reading" with scenarios {
  rest = each(three_beds, "--id-bits 8 {three_beds} 0:00:50=60", "--id-bits 8 0:00:50=60")
  with_tool(() => {
    write_three_beds()
    expect run_command("learn capture --glance {rest}") == refusal(
      2,
      "--glance needs --id-bits N, and a name on every reading, as in beans@0:05:00=42",
    )
  })
}

test "a glance is refused for the first reason that applies" with scenarios {
  capture = timeline(
    [(0s, spoiled(0xa7)), (10s, twice.burst(0xa7, 78)), (20s, twice.burst(0x3c, 41))],
    end: 30s,
  )
  with_tool(() => {
    write_file("capture", capture)
    expect run_command("learn capture --glance --id-bits 17 beans@0:00:10=101")
      == refusal(1, "a frame has only 16 bits, so lower --id-bits")

    // The leeks hadn't sent by then, so no field would fit any of these.
    unfit = "beans@0:00:10=78 beans@0:00:20=78 leeks@0:00:19=41"
    expect glance_at(unfit) == refusal(1, no_pairing)
    for (reading, problem) in [
      ("kale@0:00:30=101", "it's more than the display can show, so raise --max"),
      ("kale@0:00:30=100.1", "it's more than the display can show, so raise --max"),
      ("kale@0:00:31=100", "the capture had ended by then"),
      ("kale@999999999999:00:00=1", "the capture had ended by then"),
      ("kale@0:00:09=100", "no burst with a majority had begun by then"),
    ] {
      expect glance_at("{unfit} {reading}") == refusal(1, "reading {reading}: {problem}")
    }

    expect glance_at("{unfit} kale@0:00:30=100") == refusal(1, no_pairing)
    several = run_command("learn capture --glance --id-bits 16 leeks@0:00:20=41")
    expect several.exit_code == 3 and several.stderr.contains("fields fit every reading")
  })
}

test "of two readings that can't be used, the first that was typed is refused" with scenarios {
  with_tool(() => {
    write_file("capture", spaced(20s, [two_bytes.burst(0xa7, 78), two_bytes.burst(0x3c, 41)]))
    expect glance_at("beans@0:00:30=78 leeks@0:00:41=41 kale@0:00:30=101")
      == refusal(1, "reading leeks@0:00:41=41: the capture had ended by then")
  })
}

test "a glance only counts the senders that had begun by its latest reading" with scenarios {
  command = "learn capture --glance --id-bits 9 beans@0:00:00=78"
  with_tool(() => {
    write_file("capture", crowd_of(257))
    expect run_command("{command} beans@0:04:15=78").stdout
      .starts_with("{two_byte_table}probe      beans 00000000 0\n\n")
    for value in [78, 101] {
      expect run_command("{command} beans@0:04:16={value} beans@0:00:01=78")
        == refusal(1, "over 256 senders were heard by the latest reading, so lower --id-bits")
    }
  })
}
