import ./transmitter { bits_of }

const sample = """
  pulsecode table 1
  code       gap-width
  pulses-us  300-700
  gaps-us    600-1400 1415-2800
  silence-us 500000
  frame-bits 36
  moisture   21-27 high-first plain binary
  max        100.0
  probe      beans 10100111 0

  """

fn parse(text: Str) -> Table { Table.parse(text.lines().map(line => "{line}")) }

expect parse(sample).lines().join("\n") + "\n" == sample

test "every table reads back as it was" (
  code: LineCode,
  frame_size: FrameSize,
  silence: Micros,
  moisture: Field,
  zero: Zero,
  max_shown: u16,
  places: amount.Places,
  named: List<(Name, u16)>,
) {
  size = min(moisture.size, frame_size)
  table = Table {
    signal: Signal { code, frame_size, silence },
    moisture: Field { ..moisture, start: moisture.start % (frame_size - size + 1), size },
    zero,
    max_shown: Amount { units: max_shown, places },
    probes: named.map(((name, id)) => Probe {
      name,
      id: Frame.of(bits_of(id, 1 + Int(id) % min(frame_size, 16))),
    }),
  }

  expect parse(table.lines().join("\n")) == table

  // `--id-bits` used to print its ids with no spaces.
  old_rows = table.probes.map(probe => "probe {probe.name} {probe.id.binary().replace(" ", "")}")
  expect Table.parse(table.lines()[..8 + Int(zero > 0)] + old_rows) == table
}

// Returns the sample with two probes, and `line` after the first `at` of its ten lines.
fn sample_with(line: Str, at: Int) -> List<Text> {
  var lines = "{sample}probe      zero 0".lines().map(each => "{each}")
  lines.insert(at, line)
  lines
}

fn refusal_of(lines: [Text]) -> BadLine? {
  _ = Table.parse(lines) catch bad { return bad }
  none
}

test "`zero` is read anywhere after `moisture`, and is printed before `max` unless it's 0" {
  zero = each(0, 1, 20, 99_999)
  table = Table.parse(sample_with(" zero\t{zero}", each(7..=10)))
  var expected = sample_with("zero       {zero}", 7)
  if zero == 0 { _ = expected.remove(7) }
  expect table.zero == zero and table.lines() == expected
}

test "`zero` is refused before `moisture`, and doesn't take the place of `max`" {
  at = each(0..7)
  expect refusal_of(sample_with("zero 20", at))?.number == at + 1
  expect refusal_of(sample_with("zero 20", 7)[..8]) == BadLine { number: 9, expected: "`max N`" }
}

test "`zero` needs one whole number from 0 to 99,999" {
  value = each("", "2.5", "20.0", "-1", "+1", "100000", "99999999999999999999", "20 20", "x")
  at = each(7..=10)
  expect refusal_of(sample_with("zero {value}", at))
    == BadLine { number: at + 1, expected: "`zero 0..99999`" }
}

test "a second `zero` is refused, even if they agree" {
  line = each("zero 0", "zero 20")
  first = each(7..=10)
  second = each(first + 1..=11)
  var lines = sample_with(line, first)
  lines.insert(second, line)
  expect refusal_of(lines) == BadLine { number: second + 1, expected: "only one `zero` line" }
}

test "a mistake is refused, with its line" {
  (right, wrong, line) = each(
    ("table 1", "table 2", 1),
    ("gap-width", "morse", 2),
    ("gap-width", "transitions", 3),
    ("300-700", "700-300", 3),
    (" 1415-2800", "", 4),
    ("1415-", "1400-", 4),
    ("silence-us", "silence", 5),
    ("36", "257", 6),
    ("21-27", "30-36", 7),
    ("21-27", "0-32", 7),
    ("binary", "", 7),
    ("max        100.0\n", "", 8),
    ("100.0\n", "100.0\nmore\n", 9),
    ("10100111 0", "", 9),
    ("10100111 0", "102", 9),
    ("beans", "a,b", 9),
  )

  failed_at = {
    _ = parse(sample.replace(right, wrong))
    0
  } catch bad {
    bad.number
  }

  expect failed_at == line
}

test "a damaged table is read or refused" (position: u8, byte: u8) {
  var bytes = copy sample.bytes
  bytes[Int(position) % bytes.size] = byte
  _ = parse(bytes.utf8_lossy()) catch _ { return }
}
