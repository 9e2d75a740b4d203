// A run of bits in a frame, and the way that it spells a number.
import ./frame { Frame, max_bits }

// This is enough for a display of eight digits.
pub const max_width = 32

pub type Start = Int where 0 <= it < max_bits
pub type Width = Int where 1 <= it <= max_width

pub table Order | label: Str {
  high_first    | "high-first"
  low_first     | "low-first"
}

pub table Polarity | label: Str {
  plain            | "plain"
  inverted         | "inverted"
}

// In BCD, each four bits are one decimal digit.
pub table Digits | label: Str {
  binary         | "binary"
  bcd            | "bcd"
}

pub data Style { order: Order, polarity: Polarity, digits: Digits }

// The first bit of a frame is bit 0.
pub data Field { start: Start, width: Width, style: Style }

// Returns none if the field isn't inside the frame, or if it has a BCD digit above 9.
pub fn Field.read(self, frame: Frame) -> Int? {
  if @start + @width > frame.size { return none }
  var bits = u32(0)
  for place in 0..@width {
    at = if @style.order is :low_first { @start + place } else { @start + @width - 1 - place }
    if frame.bit(at) != (@style.polarity is :inverted) { bits |= u32(1) << place }
  }

  match @style.digits {
    :binary => Int(bits)
    :bcd => from_bcd(bits)
  }
}

fn from_bcd(bits: u32) -> Int? {
  var number = 0
  for place in reverse 0..max_width / 4 {
    digit = (bits >> (4 * place)) & 15
    if digit > 9 { return none }
    number = number * 10 + Int(digit)
  }

  number
}

// Returns the field's first and last bits, and its style, as in "20-26 high-first plain binary".
pub fn Field.text(self) -> Text {
  "{@start}-{@start + @width - 1} {@style.order.label} {@style.polarity.label} {@style.digits.label}"
}
