// A run of bits in a frame, and the way that it spells a number.
import ./frame { Frame, max_bits }
import ./words { is_one_line, range_word }

part proofs/field

// This is enough for a display of eight digits.
pub const max_size = 32

pub type Start = Int where 0 <= it < max_bits
pub type FieldSize = Int where 1 <= it <= max_size

pub table Order | label: Str {
  high_first    | "high-first"
  low_first     | "low-first"
}

pub table Polarity | label: Str {
  plain            | "plain"
  inverted         | "inverted"
}

// In BCD, each four bits are one decimal digit.
pub table Digits | label: Str {
  binary         | "binary"
  bcd            | "bcd"
}

pub data Style { order: Order, polarity: Polarity, digits: Digits }

// The first bit of a frame is bit 0.
pub data Field { start: Start, size: FieldSize, style: Style }

// What a field means, for the claims. It's the sum of what its set bits are worth.
pub spec fn number_in(field: Field, frame: Frame) -> Int? {
  claim if result is some(number) { number >= 0 }

  if field.start + field.size > frame.size { return none }
  if field.style.digits is :bcd and any digit in 0..8 { is_above_nine(field, frame, digit) } {
    return none
  }

  worth_below(field, frame, field.size)
}

// Place 0 is the least significant. Any place outside the field is clear.
spec fn is_set(field: Field, frame: Frame, place: Int) -> Bool {
  at = match field.style.order {
    :low_first => field.start + place
    :high_first => field.start + field.size - 1 - place
  }

  0 <= place < field.size and at < frame.size and match field.style.polarity {
    :plain => frame.bits()[at]
    :inverted => not frame.bits()[at]
  }
}

// A digit is 10 or more if it has an 8, and a 4 or a 2.
spec fn is_above_nine(field: Field, frame: Frame, digit: Int) -> Bool {
  is_set(field, frame, 4 * digit + 3)
    and (is_set(field, frame, 4 * digit + 2) or is_set(field, frame, 4 * digit + 1))
}

spec fn worth_below(field: Field, frame: Frame, places: Int) -> Int {
  claim result >= 0

  if places <= 0 { return 0 }
  worth_below(field, frame, places - 1)
    + if is_set(field, frame, places - 1) { worth(places - 1, field.style.digits) } else { 0 }
}

// In binary that's 1, 2, 4, 8, 16, 32 and so on, and in BCD it's 1, 2, 4, 8, 10, 20.
pub spec fn worth(place: Int, digits: Digits) -> Int {
  claim result >= 1

  if place <= 0 { return 1 }
  if digits is :bcd and place >= 4 {
    10 * worth(place - 4, digits)
  } else {
    2 * worth(place - 1, digits)
  }
}

// Returns none if the field isn't inside the frame, or if it has a BCD digit above 9.
pub fn Field.read(self, frame: Frame) -> Int? {
  claim result == number_in(self, frame)

  if @start + @size > frame.size { return none }
  var bits = u32(0)
  for place in 0..@size {
    // `bits` has the field's places that are done, and nothing else.
    invariant every k in 0..32 { has_bit32(bits, k) == (k < place and is_set(self, frame, k)) }

    at = if @style.order is :low_first { @start + place } else { @start + @size - 1 - place }
    if frame.bit(at) != (@style.polarity is :inverted) { bits |= u32(1) << place }
  }

  proof bits_add_up(self, frame, bits)
  match @style.digits {
    :binary => Int(bits)
    :bcd => from_bcd(bits)
  }
}

fn from_bcd(bits: u32) -> Int? {
  claim (result is none) == any digit in 0..8 { nibble(bits, digit) > 9 }
  claim if result is some(number) { number == nibbles_below(bits, 8, :bcd) }

  var number = 0
  for place in reverse 0..max_size / 4 {
    digit = (bits >> (4 * place)) & 15
    if digit > 9 { return none }
    number = number * 10 + Int(digit)
  }

  number
}

// Returns the field's first and last bits, and its style, as in "20-26 high-first plain binary".
pub fn Field.text(self) -> Text {
  claim result.word_list() == @words() and is_one_line(result)

  "{@start}-{@start + @size - 1} {@style.order.label} {@style.polarity.label} {@style.digits.label}"
}

pub spec fn Field.words(self) -> [[u8]] {
  [
    range_word(@start, @start + @size - 1),
    @style.order.label,
    @style.polarity.label,
    @style.digits.label,
  ]
}
