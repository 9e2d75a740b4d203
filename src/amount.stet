// A number as the display shows it, such as 42 or 42.5. It's kept exactly, as a count of units.
import ./search { Units }

pub const max_whole = 99_999

pub type Places = Int where 0 <= it <= 3

// The largest number that a display can show, in whole units.
pub type Max = Int where 1 <= it <= max_whole

// What a probe sends when its display shows 0, in whole units.
pub type Zero = Int where 0 <= it <= max_whole

pub data Amount { units: Units, places: Places }

// Whether the text is this amount: its digits are the units, and `places` of them follow a point.
pub spec fn spells(text: [u8], amount: Amount) -> Bool {
  (whole, after) = text.cut('.')
  decimals = after else []
  is_digits(whole)
    and (after is none or is_digits(decimals))
    and decimals.size == amount.places
    and value_of_digits(whole + decimals, 10) == amount.units
}

spec fn is_digits(text: [u8]) -> Bool {
  text.size > 0 and every c in text { '0' <= c <= '9' }
}

pub spec fn Amount.is_in_range(self) -> Bool { @units < (max_whole + 1) * 10.power(@places) }

// 42 and 42.0 are the same number.
pub spec fn is_same_number(a: Amount, b: Amount) -> Bool {
  a.units * 10.power(b.places) == b.units * 10.power(a.places)
}

proof fn digits_join(a: [u8], b: [u8]) {
  claim value_of_digits(a + b, 10)
    == value_of_digits(a, 10) * 10.power(b.size) + value_of_digits(b, 10)

  if b.size > 0 { digits_join(a, b[..b.size - 1]) }
}

pub fn Amount.parse(text: Str) -> Amount? {
  claim if result is some(amount) { spells(text, amount) and amount.is_in_range() }
  claim every amount: Amount {
    if spells(text, amount) and amount.is_in_range() { result == amount }
  }

  (before, after) = text.cut('.')
  proof digits_join(before, after else "")
  whole = try before.parse_digits(10)
  if whole > max_whole { return none }
  decimals = after else return Amount { units: whole, places: 0 }
  places = try Places.of(decimals.size)
  Amount { units: whole * 10.pow(places) + (try decimals.parse_digits(10)), places }
}

// How the display shows a field's number: with this many places, and `zero` less.
pub data Scale { places: Places, zero: Zero }

pub spec fn Scale.shows(self, number: Int, shown: Amount) -> Bool {
  (number - @zero * 10.power(@places)) * 10.power(shown.places) == shown.units * 10.power(@places)
}

// Returns the number that a probe sends for this amount.
pub fn Scale.number_for(self, shown: Amount) -> Int {
  require @places >= shown.places
  claim every number: Int { @shows(number, shown) == (number == result) }

  shown.units * 10.pow(@places - shown.places) + @zero_units()
}

// Returns what the display shows for a probe's number, unless that's below 0 or above `max_units`.
pub fn Scale.amount_for(self, number: Int, max_units: Units) -> Amount? {
  offset = @zero_units()
  if not offset <= number <= offset + max_units { return none }
  Amount { units: number - offset, places: @places }
}

fn Scale.zero_units(self) -> Int { @zero * 10.pow(@places) }

pub fn Amount.text(self) -> Text {
  claim spells(result, self)
  claim every c in result { c is '0'..='9' | '.' }

  scale = 10.pow(@places)
  spec whole = decimal(@units / scale)
  spec decimals = zero_padded(@units % scale, @places)
  proof number_reads_back(@units % scale, @places)
  proof digits_join(whole, decimals)
  if @places == 0 { "{@units}" } else { "{@units / scale}.{(@units % scale).zero_pad(@places)}" }
}

test "an amount keeps its places" {
  expect Amount.parse("42.50") == Amount { units: 4250, places: 2 }
  text = each("0", "42", "0.05", "100.0", "99999.999")
  expect Amount.parse(text).map(amount => amount.text()) == text
}

test "anything else is refused" {
  expect Amount.parse(each("", ".5", "4.", "-1", "1.2345", "100000", "4 2", "1.2.3")) is none
}
