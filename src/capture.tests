fn parse(text: [u8], chunk_size: Int = 4096) -> List<Pulse> {
  var parser = Parser.new(), pulses = List<Pulse>()
  for chunk in text.chunks(chunk_size) { parser.feed(chunk, pulse => pulses.push(pulse)) }
  parser.finish(pulse => pulses.push(pulse))
  pulses
}

test "each pulse starts when the one before it ends" {
  expect parse("500 1000\n250 7\n")
    == [Pulse { start: 0, on: 500, off: 1000 }, Pulse { start: 1500, on: 250, off: 7 }]
}

test "comments, blank lines, extra spaces and CR LF change nothing, wherever a chunk ends" {
  text = ";header 1 2\n\n  500\t 1000 \r\n# 3 4\n250 7# last"
  expect parse(text, each(1..12)) == parse("500 1000\n250 7\n")
}

test "a line that isn't two whole numbers is refused, with its number" {
  line = each("500", "500 ", "500 # 3", "1 2 3", "-1 2", "1.5 2", "1,2", "on off")
  expect parse("1 2\n\n{line}\n3 4\n") fails BadLine { number: 3, problem: :not_a_pulse }
}

test "time can't overflow" {
  expect parse("0 {max_micros}").size == 1
  expect parse("0 {max_micros}\n1 0") fails BadLine { number: 2, problem: :too_long }
  expect parse("1 99999999999999999999999") fails BadLine { number: 1, problem: :too_long }
}

test "any durations are read back" (durations: List<(u32, u32)>, chunk_size: u8) {
  text = durations.map(((on, off)) => "{on} {off}").join("\n")
  expect parse(text, Int(chunk_size) + 1).map(pulse => (u32(pulse.on), u32(pulse.off))) == durations
}

// Reads a capture in the slow and obvious way. Returns the durations, or the first bad line's
// number.
fn plain_parse(text: [u8]) -> (List<Int>, Int?) {
  var durations = List<Int>()
  lines = (text.strip_prefix("\u{feff}") else text).split('\n').list()
  for at, line in lines {
    if at == lines.size - 1 and line.trim().all(byte => byte.is_digit()) { break }
    numbers = line.cut('#').0.cut(';').0.replace("\t", " ").replace("\r", " ")
    words = numbers.split(' ').filter(word => not word.is_empty())
    parsed = words.filter_map(word => word.parse_digits(10))
    if parsed.size != words.size or parsed.size is not 0 | 2 { return ([], at + 1) }
    durations.extend(parsed)
  }

  (durations, none)
}

fn check_against_plain(text: [u8], chunk_size: Int) {
  actual: (List<Int>, Int?) = {
    (parse(text, chunk_size).flat_map(pulse => [Int(pulse.on), Int(pulse.off)]), none)
  } catch bad {
    ([], bad.number)
  }

  expect actual == plain_parse(text)
}

test "the fast path reads numbers of every length" {
  digits = "9081726354"
  line = "{digits[..each(1..=10)]} {digits[10 - each(1..=10)..]}\n"
  check_against_plain(line.repeat(6), 4096)
}

test "the fast path agrees with a plain parser, whichever byte is changed" {
  for at in 0..26 {
    for byte in 0..256 {
      var text = copy "500 1000\n1234567 7654321\n1 2\n400 2000\n500 1000\n".bytes
      text[at] = u8(byte)
      check_against_plain(text, 4096)
    }
  }
}

test "wherever a recorder stops, every whole line is read, and half a line adds nothing" (
  first: (u32, u32),
  second: (u32, u32),
  has_mark: Bool,
) {
  mark = if has_mark { "\u{feff}" } else { "" }
  text = "{mark}{first.0} {first.1}\n {second.0}\t {second.1} \r\n# 7\n500 1000\n"
  for size in mark.size..=text.size {
    expect plain_parse(text.bytes[..size]).1 is none
    for chunk_size in [1, 2, 4096] { check_against_plain(text.bytes[..size], chunk_size) }
  }
}

test "only a whole mark at the very start is skipped, and only a lone number at the very end" {
  tokens: List<List<u8>> = [[0xef, 0xbb, 0xbf], [0xef], [0xbb], ['7'], [' '], ['#'], ['\n']]
  var texts: List<List<u8>> = [[]]
  for _ in 0..5 {
    texts = texts.flat_map(text => tokens.map(token => text + token))
    for text in texts { check_against_plain(text, 2) }
  }
}

test "a number that's cut off adds no time, however large it is" {
  huge = "9".repeat(30)
  expect parse("1 2\n{huge}{each("", " ")}") == parse("1 2\n")
  expect parse("1 2\n{huge}{each("\n", " 1", " 1\n")}") fails BadLine {
    number: 2,
    problem: :too_long,
  }
}
