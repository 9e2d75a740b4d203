// A number as the display shows it, such as 42 or 42.5. It's kept exactly, as a count of units.
import ./search { Units }

must only panic explicitly

pub const max_whole = 99_999

pub type Places = Int where 0 <= it <= 3

pub data Amount { units: Units, places: Places }

pub fn Amount.parse(text: Str) -> Amount? {
  (before, after) = text.cut('.')
  whole = try before.parse_digits(10)
  if whole > max_whole { return none }
  decimals = after else return Amount { units: whole, places: 0 }
  places = try Places.of(decimals.size)
  Amount { units: whole * 10.pow(places) + (try decimals.parse_digits(10)), places }
}

// Returns the units that this amount has on a display with at least as many places.
pub fn Amount.units_at(self, places: Places) -> Int {
  require places >= @places

  @units * 10.pow(places - @places)
}

pub fn Amount.text(self) -> Text {
  scale = 10.pow(@places)
  if @places == 0 { "{@units}" } else { "{@units / scale}.{(@units % scale).zero_pad(@places)}" }
}

test "an amount keeps its places" {
  expect Amount.parse("42.50") == Amount { units: 4250, places: 2 }
  text = each("0", "42", "0.05", "100.0", "99999.999")
  expect Amount.parse(text).map(amount => amount.text()) == text
}

test "anything else is refused" {
  expect Amount.parse(each("", ".5", "4.", "-1", "1.2345", "100000", "4 2", "1.2.3")) is none
}
