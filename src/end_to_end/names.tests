// Giving probes their names without --glance, by an id that's guessed or has --id-bits.
import server/scenarios { CommandResult, run_command, write_file }
import ../main { with_tool }
import ../transmitter { bits_of }
import ./fixtures {
  beans_then_leeks, burst_of, capture_of, drying, refusal, spaced, ten_bit_table, three_byte_table,
}

const learn_beans = "learn capture beans@0:00:05=78 beans@0:01:05=41 beans@0:02:05=23"

test "named probes get a column, and a stranger gets a question mark" with scenarios {
  with_tool(() => {
    write_file("capture", capture_of(["1010101011", "0111000111", "1010100101", "0010110100"]))
    learned = run_command("learn capture beans@0:00:00=43 leeks@0:00:10=71")
    expect learned.stdout == ten_bit_table + """
      probe      beans 101
      probe      leeks 011

      time,probe,moisture,agreeing,copies
      0:00:00,beans,43,1,1
      0:00:10,leeks,71,1,1
      0:00:20,beans,37,1,1
      0:00:30,?,52,1,1

      """
    expect run_command("learn capture beans@0:00:00=43 0:00:10=71 leeks@0:00:20=37") == refusal(
      1,
      "no bits before the moisture match the probes' names, so check or drop the names",
    )
  })
}

test "without --id-bits, an id is guessed, and is written in bytes" with scenarios {
  with_tool(() => {
    write_file("capture", beans_then_leeks())
    expect run_command(learn_beans).stdout.contains("beans 01010001\n")
    expect run_command("{learn_beans} leeks@0:03:05=60").stdout
      .contains("beans 01010001 10100111\n")
  })
}

test "with --id-bits, a stranger that begins with the same byte gets no name" with scenarios {
  log = """
    time,probe,moisture,agreeing,copies
    0:00:00,beans,78,3,3
    0:01:00,beans,41,3,3
    0:02:00,beans,23,3,3
    0:03:00,?,60,3,3

    """
  with_tool(() => {
    write_file("capture", beans_then_leeks())
    learned = run_command("{learn_beans} --id-bits 16")
    expect learned.stdout == "{three_byte_table}probe      beans 01010001 10100111\n\n{log}"
    write_file("table", learned.stdout)
    expect run_command("decode table capture") == CommandResult { ..learned, stdout: log }
    write_file("old-table", "{three_byte_table}probe      beans 0101000110100111\n\n{log}")
    expect run_command("decode old-table capture") == CommandResult { ..learned, stdout: log }
  })
}

// A burst whose id differs from the usual one in at most one bit, and the name on its reading.
data Sender { flipped: IdPlace?, is_leeks: Bool? }
type IdPlace = Int where 0 <= it <= 16
type Senders = List<Sender> where it.size <= 4
type TriedSize = Int where 1 <= it <= 26

test "with --id-bits, a line has a name just if it begins as that name's readings do" (
  others: Senders,
  size: TriedSize,
) with scenarios {
  var frames = List<List<Bool>>(), named = List<(Text, List<Bool>)>(), command = "learn capture"
  for at, sender in [Sender { flipped: none, is_leeks: false }] + others {
    var bits = bits_of(0x51_a7_00 + 100, 24)
    if sender.flipped is some(place) { bits[place] = not bits[place] }
    frames.push(bits)
    name = if (sender.is_leeks else continue) { "leeks" } else { "beans" }
    named.push((name, copy bits.first_items(size)))
    command.add(" {name}@0:0{at}:05=100")
  }

  // These have no name, and settle the field.
  for moisture in drying {
    command.add(" 0:0{frames.size}:05={moisture}")
    frames.push(bits_of(0x51_3c_00 + moisture, 24))
  }

  with_tool(() => {
    write_file("capture", spaced(1m, frames.map(bits => burst_of(bits))))
    learned = run_command("{command} --id-bits {size}")
    if size > 17 or named.any(a => named.any(b => (a.0 == b.0) != (a.1 == b.1))) {
      expect learned.exit_code == 1
        and learned.stdout == ""
        and learned.stderr.contains("--id-bits")
      return
    }

    for at, bits in frames {
      name =
        named.first_where(each => each.1 == bits.first_items(size)).map(each => each.0) else "?"
      expect learned.stdout.contains("\n0:0{at}:00,{name},")
    }
  })
}

test "--id-bits is refused if it doesn't fit the readings" with scenarios {
  with_tool(() => {
    write_file("capture", beans_then_leeks())
    expect run_command("{learn_beans} leeks@0:03:05=60 --id-bits 8")
      == refusal(1, "beans and leeks would share an id, so check the names or raise --id-bits")
    expect run_command("{learn_beans} beans@0:03:05=60 --id-bits 9")
      == refusal(1, "beans would have two ids, so check the names or lower --id-bits")
    expect run_command("{learn_beans} --id-bits {each(18, 255)}")
      == refusal(1, "the id would reach into the moisture at bit 17, so lower --id-bits")
  })
}

test "--id-bits needs a number from 1 to 255, and a name" with scenarios {
  command = each(
    "{learn_beans} --id-bits 0",
    "{learn_beans} --id-bits 256",
    "{learn_beans} --id-bits -1",
    "{learn_beans} --id-bits 1.5",
    "learn capture 0:00:05=78 --id-bits 8",
  )

  with_tool(() => {
    write_file("capture", beans_then_leeks())
    refused = run_command(command)
    expect refused.exit_code == 2 and refused.stdout == "" and refused.stderr.contains("--id-bits")
  })
}
