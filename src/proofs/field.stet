// Why the shifts and masks in `Field.read` give the number that the field means.
part of field

spec fn nibble(bits: u32, digit: Int) -> Int {
  if 0 <= digit < 8 { Int((bits >> (4 * digit)) & 15) } else { 0 }
}

// The number that the lowest `count` groups of four bits spell.
spec fn nibbles_below(bits: u32, count: Int, digits: Digits) -> Int {
  if count <= 0 { return 0 }
  nibbles_below(bits, count - 1, digits) + nibble(bits, count - 1) * worth(4 * (count - 1), digits)
}

proof fn bits_add_up(field: Field, frame: Frame, bits: u32) {
  require every k in 0..32 { has_bit32(bits, k) == is_set(field, frame, k) }
  claim worth_below(field, frame, field.size) == nibbles_below(bits, 8, field.style.digits)
  claim nibbles_below(bits, 8, :binary) == bits
  claim every digit in 0..8 {
    (nibble(bits, digit) > 9) == is_above_nine(field, frame, digit)
  } by {
    nibble_has_bits(bits, digit)
  }

  prove every places in field.size..33 {
    worth_below(field, frame, places) == worth_below(field, frame, field.size)
  }

  nibbles_add_up(field, frame, bits, 8)
}

proof fn nibble_has_bits(bits: u32, digit: Int) {
  require 0 <= digit < 8
  claim nibble(bits, digit)
    == Int(has_bit32(bits, 4 * digit))
      + 2 * Int(has_bit32(bits, 4 * digit + 1))
      + 4 * Int(has_bit32(bits, 4 * digit + 2))
      + 8 * Int(has_bit32(bits, 4 * digit + 3))
}

proof fn worth_doubles_in_nibble(digit: Int, digits: Digits) {
  require 0 <= digit
  claim worth(4 * digit + 1, digits) == 2 * worth(4 * digit, digits)
  claim worth(4 * digit + 2, digits) == 4 * worth(4 * digit, digits)
  claim worth(4 * digit + 3, digits) == 8 * worth(4 * digit, digits)

  if digit > 0 { worth_doubles_in_nibble(digit - 1, digits) }
}

proof fn nibbles_add_up(field: Field, frame: Frame, bits: u32, count: Int) {
  require 0 <= count <= 8, every k in 0..32 { has_bit32(bits, k) == is_set(field, frame, k) }
  claim worth_below(field, frame, 4 * count) == nibbles_below(bits, count, field.style.digits)

  if count > 0 {
    nibbles_add_up(field, frame, bits, count - 1)
    nibble_has_bits(bits, count - 1)
    worth_doubles_in_nibble(count - 1, field.style.digits)
  }
}

pub proof fn worth_is_a_power(place: Int) {
  require 0 <= place < max_size
  claim worth(place, :binary) == 1 << place
  claim worth(place, :bcd) == (1 << (place % 4)) * 10.power(place / 4)

  if place > 0 { worth_is_a_power(place - 1) }
  if place >= 4 { worth_is_a_power(place - 4) }
}

// The field without the bits that are worth more than `max_sent`, under its plainest name.
pub spec fn stand_in(real: Field, max_sent: Int) -> Field {
  decreases real.size
  claim real.start <= result.start and result.start + result.size <= real.start + real.size
  claim if max_sent >= 1 and real.start + real.size <= max_bits {
    worth(result.size - 1, result.style.digits) <= max_sent
  }

  claim result.size > 1 or result.style.order is :high_first
  claim result.size > 4 or result.style.digits is :binary

  if worth(real.size - 1, real.style.digits) > max_sent
      and without_top_bit(real) is some(narrower) {
    stand_in(narrower, max_sent)
  } else {
    plainest(real)
  }
}

spec fn without_top_bit(field: Field) -> Field? {
  if field.size == 1 or field.start + field.size > max_bits { return none }
  Field {
    start: if field.style.order is :high_first { field.start + 1 } else { field.start },
    size: field.size - 1,
    style: field.style,
  }
}

spec fn plainest(field: Field) -> Field {
  Field {
    ..field,
    style: Style {
      order: if field.size == 1 { :high_first } else { field.style.order },
      polarity: field.style.polarity,
      digits: if field.size <= 4 { :binary } else { field.style.digits },
    },
  }
}

pub proof fn stand_in_agrees(real: Field, max_sent: Int, frame: Frame) {
  decreases real.size
  claim if number_in(real, frame) is some(units) and units <= max_sent {
    number_in(stand_in(real, max_sent), frame) == units
  }

  if number_in(real, frame) is some(units) and units <= max_sent {
    if worth(real.size - 1, real.style.digits) > max_sent
        and without_top_bit(real) is some(narrower) {
      // The top bit is worth more than the whole number, so it's clear, and can go.
      prove not is_set(real, frame, real.size - 1)
      stand_in_agrees(narrower, max_sent, frame)
    } else {
      same_places_add_up_alike(plainest(real), real, frame, real.size)
    }
  }
}

proof fn same_places_add_up_alike(a: Field, b: Field, frame: Frame, places: Int) {
  require a.style.digits == b.style.digits or places <= 4
  require every place in 0..places { is_set(a, frame, place) == is_set(b, frame, place) }
  claim worth_below(a, frame, places) == worth_below(b, frame, places)

  if places > 0 {
    same_places_add_up_alike(a, b, frame, places - 1)
    prove worth(places - 1, a.style.digits) == worth(places - 1, b.style.digits)
  }
}
