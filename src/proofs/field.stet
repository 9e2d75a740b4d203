// Why the shifts and masks in `Field.read` give the number that the field means.
part of field

spec fn has_bit(bits: u32, place: Int) -> Bool { 0 <= place < 32 and (bits >> place) & 1 == 1 }

spec fn nibble(bits: u32, digit: Int) -> Int {
  if 0 <= digit < 8 { Int((bits >> (4 * digit)) & 15) } else { 0 }
}

// The number that the lowest `count` groups of four bits spell.
spec fn nibbles_below(bits: u32, count: Int, digits: Digits) -> Int {
  if count <= 0 { return 0 }
  nibbles_below(bits, count - 1, digits) + nibble(bits, count - 1) * worth(4 * (count - 1), digits)
}

proof fn bits_add_up(field: Field, frame: Frame, bits: u32) {
  require every k in 0..32 { has_bit(bits, k) == is_set(field, frame, k) }
  claim worth_below(field, frame, field.width) == nibbles_below(bits, 8, field.style.digits)
  claim nibbles_below(bits, 8, :binary) == bits
  claim every digit in 0..8 {
    (nibble(bits, digit) > 9) == is_above_nine(field, frame, digit)
  } by {
    nibble_has_bits(bits, digit)
  }

  prove every places in field.width..33 {
    worth_below(field, frame, places) == worth_below(field, frame, field.width)
  }

  nibbles_add_up(field, frame, bits, 8)
  nibbles_in_binary(bits, 8)
}

proof fn nibble_has_bits(bits: u32, digit: Int) {
  require 0 <= digit < 8
  claim nibble(bits, digit)
      == Int(has_bit(bits, 4 * digit))
        + 2 * Int(has_bit(bits, 4 * digit + 1))
        + 4 * Int(has_bit(bits, 4 * digit + 2))
        + 8 * Int(has_bit(bits, 4 * digit + 3)) by {
    cases digit
  }
}

proof fn worth_doubles_in_nibble(digit: Int, digits: Digits) {
  require 0 <= digit
  claim worth(4 * digit + 1, digits) == 2 * worth(4 * digit, digits)
  claim worth(4 * digit + 2, digits) == 4 * worth(4 * digit, digits)
  claim worth(4 * digit + 3, digits) == 8 * worth(4 * digit, digits)

  if digit > 0 { worth_doubles_in_nibble(digit - 1, digits) }
}

proof fn nibbles_add_up(field: Field, frame: Frame, bits: u32, count: Int) {
  require 0 <= count <= 8, every k in 0..32 { has_bit(bits, k) == is_set(field, frame, k) }
  claim worth_below(field, frame, 4 * count) == nibbles_below(bits, count, field.style.digits)

  if count > 0 {
    nibbles_add_up(field, frame, bits, count - 1)
    nibble_has_bits(bits, count - 1)
    worth_doubles_in_nibble(count - 1, field.style.digits)
    unfold worth_below(field, frame, 4 * count) 4
  }
}

proof fn nibbles_in_binary(bits: u32, count: Int) {
  require 0 <= count <= 8
  claim worth(4 * count, :binary) == 1 << (4 * count) by { cases count }
  claim nibbles_below(bits, count, :binary) == Int(bits) % (1 << (4 * count)) by { cases count }

  if count > 0 {
    nibbles_in_binary(bits, count - 1)
    unfold worth(4 * count, :binary) 4
  }
}
