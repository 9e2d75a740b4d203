// The decoding table, which is all that's needed to log a sensor, and its form as text.
import ./amount { Amount, Scale, Zero, is_same_number }
import ./capture { Micros }
import ./field { Digits, Field, FieldSize, Order, Polarity, Style, number_in }
import ./frame { Frame, FrameSize, digits_of }
import ./line_code { LineCode, Range, Scheme, Widths }
import ./probes { Name, Probe, gives_name }
import ./reading { Reading }
import ./receiver { Signal }
import ./words {
  is_one_line, is_word, leading_spaces, one_word, range_word, word_then_more, words_rejoin,
}

part proofs/decoding

const heading = "pulsecode table 1"

pub fn is_heading(line: Str) -> Bool { line.words().list() == heading.words().list() }

// The most that a table and its blank line may take, so that a wrong file can't fill the memory.
// It's room for thousands of probes.
pub const max_kilobytes = 256
pub const max_bytes = max_kilobytes * 1024

// `max_shown` is the largest number that the display can show, with as many places as it shows.
pub data Table {
  signal: Signal,
  moisture: Field,
  zero: Zero = 0,
  max_shown: Amount,
  probes: List<Probe>,
}

pub spec fn Table.scale(self) -> Scale { Scale { places: @max_shown.places, zero: @zero } }

// What the display would show for this frame, if it could show it.
pub spec fn Table.moisture_in(self, frame: Frame) -> Amount? {
  units = (try number_in(@moisture, frame)) - @zero * 10.power(@max_shown.places)
  if 0 <= units <= @max_shown.units { Amount { units, places: @max_shown.places } } else { none }
}

// Whether the table reads this frame as the reading: the same number, from the same probe.
pub spec fn Table.gives(self, frame: Frame, reading: Reading) -> Bool {
  @moisture_in(frame) is some(moisture)
    and is_same_number(moisture, reading.shown)
    and if reading.probe is some(name) { gives_name(@probes, frame, name) } else { true }
}

// What `parse` insists on, beyond the types.
pub spec fn Table.is_consistent(self) -> Bool {
  @moisture.start + @moisture.size <= @signal.frame_size
    and @max_shown.is_in_range()
    and every probe in @probes { 1 <= probe.id.size <= @signal.frame_size }
}

// The table that's printed is the table that's read back.
pub proof fn reads_back(table: Table) {
  require table.is_consistent()
  claim Table.parse(table.lines()) == table
}

// A blank line ends a table, so that a log can follow in the same file. That isn't among these.
pub fn Table.lines(self) -> List<Text> {
  claim are_rows_of(result, self)
  claim every line in result { is_one_line(line) and not line.trim().is_empty() }

  code = @signal.code
  var settings: List<Text> = [
    heading,
    row("code", code.scheme.label),
    row("pulses-us", widths_text(code.on)),
    row("gaps-us", widths_text(code.off)),
    row("silence-us", number_text(@signal.silence)),
    row("frame-bits", number_text(@signal.frame_size)),
    row("moisture", @moisture.text()),
  ]

  // This comes before `max`, so that a table that's cut off can't lose it and still be read.
  if @zero > 0 { settings.push(row("zero", number_text(@zero))) }
  settings.push(row("max", @max_shown.text()))

  proof word_then_more("pulsecode", "table 1")
  proof word_then_more("table", "1")
  proof one_word("1")
  proof one_word(code.scheme.label)
  proof one_word(@max_shown.text())
  settings + @probes.map(probe_row)
}

fn row(key: Str, value: Str) -> Text {
  proved require is_word(key), is_one_line(value)
  claim is_row(result, key) and values_in(result) == value.word_list()
  claim is_one_line(result) and not result.trim().is_empty()

  spec padding = repeated_byte(' ', max(10 - key.char_count(), 0))
  proof leading_spaces(padding.size, value)
  "{key.pad_end(10)} {value}"
}

fn number_text(number: Micros) -> Text {
  claim result.word_list() == [decimal(number)] and is_one_line(result)

  "{number}"
}

fn probe_row(probe: Probe) -> Text {
  claim is_row(result, "probe") and spells_probe(values_in(result), probe)
  claim is_one_line(result) and not result.trim().is_empty()

  id = probe.id.binary()
  proof word_then_more(probe.name, id)
  proof words_rejoin(id)
  row("probe", "{probe.name} {id}")
}

fn widths_text(widths: Widths) -> Text {
  claim result.word_list() == widths_words(widths) and is_one_line(result)

  proof if widths.long is some(long) {
    word_then_more(range_word(widths.short.low, widths.short.high), range_word(long.low, long.high))
  }

  short = "{widths.short.low}-{widths.short.high}"
  if widths.long is some(long) { "{short} {long.low}-{long.high}" } else { short }
}

pub data TooLarge {}

pub data CutOff { line_number: Int }

pub data BadLine { number: Int, expected: Text }

// Reads the lines that come before the blank one.
pub fn Table.parse(lines: [Text]) -> Table {
  claim every table: Table {
    if table.is_consistent() and are_rows_of(lines, table) { succeeds and result == table }
  }

  var rows = Rows { lines }
  _ = rows.read("pulsecode", "table 1", words => if words == ["table", "1"] { true } else { none })
  scheme = rows.read("code", "SCHEME", parse_scheme)
  on = rows.read(
    "pulses-us",
    ranges_form(scheme.varies_pulses),
    words => parse_widths(words, scheme.varies_pulses),
  )
  off = rows.read(
    "gaps-us",
    ranges_form(scheme.varies_gaps),
    words => parse_widths(words, scheme.varies_gaps),
  )
  silence = rows.read("silence-us", "N", words => Micros.of(try only_number(words)))
  frame_size = rows.read("frame-bits", "8..256", words => FrameSize.of(try only_number(words)))
  moisture = rows.read(
    "moisture",
    "FIRST-LAST ORDER POLARITY DIGITS",
    words => parse_field(words, frame_size),
  )
  var zero: Zero? = none
  rows.read_zero(edit zero)
  max_shown = rows.read("max", "N", words => Amount.parse(try only(words)))
  rows.read_zero(edit zero)
  var named = List<Probe>()
  while rows.done < lines.size {
    invariant rows.lines == lines and rows.done == 8 + Int(zero is not none) + named.size
    invariant every table: Table {
      if table.is_consistent() and are_rows_of(lines, table) {
        named.is_prefix_of(table.probes) and zero == if table.zero > 0 { table.zero } else { none }
      }
    }

    named.push(rows.read("probe", "NAME BITS", words => parse_probe(words, frame_size)))
    rows.read_zero(edit zero)
  }

  Table {
    signal: Signal { code: LineCode { scheme, on, off }, frame_size, silence },
    moisture,
    zero: zero else 0,
    max_shown,
    probes: named,
  }
}

type Rows { lines: [Text], done: Size = 0 }

// Passes `parse` the words after `key` on the next line. `form` describes them, for the failure.
fn Rows.read<T: Owned>(edit self, key: Str, form: Str, parse: fn([Str]) -> T?) -> T {
  @done += 1
  if @lines.get(@done - 1) is some(line) {
    words = line.words().list()
    if words.first() == key and parse(words[1..]) is some(value) { return value }
  }

  fail BadLine { number: @done, expected: "`{key} {form}`" }
}

// Reads the `zero` line if it's next, and refuses a second one.
fn Rows.read_zero(edit self, edit zero: Zero?) {
  if zero is none and @is_at("zero") {
    zero = @read("zero", "0..99999", words => Zero.of(try only_number(words)))
  }

  if @is_at("zero") {
    fail BadLine { number: @done + 1, expected: "only one `zero` line" }
  }
}

fn Rows.is_at(self, key: Str) -> Bool {
  @lines.get(@done) is some(line) and line.words().first() == key
}

fn only(words: [Str]) -> Str? {
  if words is [word] { word } else { none }
}

fn only_number(words: [Str]) -> Int? { (try only(words)).parse_digits(10) }

fn parse_scheme(words: [Str]) -> Scheme? {
  claim every scheme: Scheme {
    if words == [scheme.label] { result == scheme }
  }

  word = try only(words)
  Scheme.all.first_where(scheme => scheme.label == word)
}

fn parse_range(word: Str) -> Range? {
  claim every range: Range {
    if word == range_word(range.low, range.high) { result == range }
  }

  (before, after) = word.cut('-')
  low = try Micros.of(try before.parse_digits(10))
  high = try Micros.of(try (try after).parse_digits(10))
  if low <= high { Range { low, high } } else { none }
}

fn ranges_form(needs_two: Bool) -> Str {
  if needs_two { "LOW-HIGH LOW-HIGH" } else { "LOW-HIGH" }
}

fn parse_widths(words: [Str], needs_two: Bool) -> Widths? {
  claim every widths: Widths {
    if words == widths_words(widths) and (widths.long is not none or not needs_two) {
      result == widths
    }
  }

  match words {
    [one] if not needs_two => Widths { short: try parse_range(one) }
    [first, second] => {
      short = try parse_range(first)
      long = try parse_range(second)
      if short.high < long.low { Widths { short, long } } else { none }
    }
    else => none
  }
}

fn parse_field(words: [Str], frame_size: FrameSize) -> Field? {
  claim every field: Field {
    if words == field.words() and field.start + field.size <= frame_size { result == field }
  }

  [range, order, polarity, digits] = words else return none
  bits = try parse_range(range)
  if bits.high >= frame_size { return none }
  style = Style {
    order: try Order.all.first_where(each => each.label == order),
    polarity: try Polarity.all.first_where(each => each.label == polarity),
    digits: try Digits.all.first_where(each => each.label == digits),
  }

  Field { start: bits.low, size: try FieldSize.of(bits.high - bits.low + 1), style }
}

fn parse_probe(words: [Str], frame_size: FrameSize) -> Probe? {
  claim every probe: Probe {
    if spells_probe(words, probe) and 1 <= probe.id.size <= frame_size { result == probe }
  }

  name = try Name.of(try words.first())
  id = try Frame.parse(words[1..].join(""))
  if 1 <= id.size <= frame_size { Probe { name, id } } else { none }
}
