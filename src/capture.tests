fn parse(text: [u8], chunk_size: Int = 4096) -> List<Pulse> {
  var parser = Parser.new(), pulses = List<Pulse>()
  for chunk in text.chunks(chunk_size) { parser.feed(chunk, pulse => pulses.push(pulse)) }
  parser.finish(pulse => pulses.push(pulse))
  pulses
}

test "each pulse starts when the one before it ends" {
  expect parse("500 1000\n250 7\n")
    == [Pulse { start: 0, on: 500, off: 1000 }, Pulse { start: 1500, on: 250, off: 7 }]
}

test "comments, blank lines, extra spaces and CR LF change nothing, wherever a chunk ends" {
  text = ";header 1 2\n\n  500\t 1000 \r\n# 3 4\n250 7# last"
  expect parse(text, each(1..12)) == parse("500 1000\n250 7\n")
}

test "a line that isn't two whole numbers is refused, with its number" {
  line = each("500", "500 ", "500 # 3", "1 2 3", "-1 2", "1.5 2", "1,2", "on off")
  expect parse("1 2\n\n{line}\n3 4\n") fails BadLine { number: 3, problem: :not_a_pulse }
}

test "time can't overflow" {
  expect parse("0 {max_micros}").size == 1
  expect parse("0 {max_micros}\n1 0") fails BadLine { number: 2, problem: :too_long }
  expect parse("1 99999999999999999999999") fails BadLine { number: 1, problem: :too_long }
}

test "any durations are read back" (durations: List<(u32, u32)>, chunk_size: u8) {
  text = durations.map(((on, off)) => "{on} {off}").join("\n")
  expect parse(text, Int(chunk_size) + 1).map(pulse => (u32(pulse.on), u32(pulse.off))) == durations
}
