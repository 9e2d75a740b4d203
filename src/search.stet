// Finds the fields that explain the readings from the display.
import ./field {
  Digits, Field, FieldSize, Order, Polarity, Start, Style, max_size, number_in, stand_in,
  stand_in_agrees, worth, worth_is_a_power,
}
import ./frame { Frame, FrameSize }

// A number on the display without its decimal point, or the number that a probe sends for it.
pub type Units = Int where 0 <= it <= 99_999_999

// The number that one frame should hold, going by the display.
pub data Sample { frame: Frame, units: Units }

// `max_sent` is what a probe sends for the largest number that the display can show.
pub fn search(samples: [Sample], frame_size: FrameSize, max_sent: Units) -> List<Field> {
  // Whatever is proposed or listed gives every reading.
  claim every field in result { explains(field, samples) }

  // No other field does, so a field that's proposed alone can't be a wrong guess.
  claim every field: Field {
    if is_searched(field, frame_size, max_sent) and explains(field, samples) { result.has(field) }
  }

  // The sensor's own field needn't be among those that are searched, as when it has spare bits.
  claim every real: Field {
    if could_be_used(real, samples, frame_size, max_sent) {
      any field in result { stands_in_for(field, real, max_sent) }
    }
  } by {
    every_field_has_a_stand_in(real, samples, frame_size, max_sent)
  }

  claim every field in result { is_searched(field, frame_size, max_sent) }

  candidates(frame_size, max_sent)
    .filter(field => samples.all(sample => field.read(sample.frame) == sample.units))
}

pub spec fn explains(field: Field, samples: [Sample]) -> Bool {
  every sample in samples { number_in(field, sample.frame) == sample.units }
}

// The fields that rule 2 is about, in words that share nothing with the search. Such a field is
// inside the frame, has no bit that's worth more than `max_sent`, and isn't just another name for a
// plainer one.
pub spec fn is_searched(field: Field, frame_size: Int, max_sent: Int) -> Bool {
  is_alias = (field.size == 1 and field.style.order is :low_first)
    or (field.size <= 4 and field.style.digits is :bcd)
  field.start + field.size <= frame_size
    and worth(field.size - 1, field.style.digits) <= max_sent
    and not is_alias
}

// Whether `field` gives the same number as `real` for any frame that the display could show.
pub spec fn stands_in_for(field: Field, real: Field, max_sent: Int) -> Bool {
  every frame: Frame {
    if number_in(real, frame) is some(units) and units <= max_sent {
      number_in(field, frame) == units
    }
  }
}

// Whether a sensor that uses this field, of any size and style, would have given these readings.
pub spec fn could_be_used(real: Field, samples: [Sample], frame_size: Int, max_sent: Int) -> Bool {
  real.start + real.size <= frame_size
    and explains(real, samples)
    and max_sent >= 1
    and every sample in samples { sample.units <= max_sent }
}

proof fn every_field_has_a_stand_in(
  real: Field,
  samples: [Sample],
  frame_size: FrameSize,
  max_sent: Int,
) {
  claim if could_be_used(real, samples, frame_size, max_sent) {
    is_searched(stand_in(real, max_sent), frame_size, max_sent)
      and stands_in_for(stand_in(real, max_sent), real, max_sent)
      and explains(stand_in(real, max_sent), samples)
  }

  prove every frame: Frame {
    if number_in(real, frame) is some(units) and units <= max_sent {
      number_in(stand_in(real, max_sent), frame) == units
    }
  } by {
    stand_in_agrees(real, max_sent, frame)
  }
}

// This leaves out the fields that no reading could tell from another. One bit has no order, and
// four bits are the same in BCD and in binary. Bits above those that `max_sent` needs are always 0,
// so a percentage in a whole byte is found as its low seven bits.
fn is_candidate(field: Field, frame_size: FrameSize, max_sent: Units) -> Bool {
  claim result == is_searched(field, frame_size, max_sent)

  field.start + field.size <= frame_size
    and (field.size > 1 or field.style.order is :high_first)
    and (field.size > 4 or field.style.digits is :binary)
    and value_of_top_bit(field.size, field.style.digits) <= max_sent
}

fn value_of_top_bit(size: FieldSize, digits: Digits) -> Int {
  claim result == worth(size - 1, digits)

  proof worth_is_a_power(size - 1)
  match digits {
    :binary => 1 << (size - 1)
    :bcd => (1 << ((size - 1) % 4)) * 10.pow((size - 1) / 4)
  }
}

pub fn candidates(frame_size: FrameSize, max_sent: Units) -> List<Field> {
  claim every field: Field {
    result.has(field) == is_searched(field, frame_size, max_sent)
  }

  all_fields(frame_size).filter(field => is_candidate(field, frame_size, max_sent))
}

fn all_fields(frame_size: FrameSize) -> List<Field> {
  claim every field: Field {
    if field.start < frame_size { result.has(field) }
  }

  var fields = List<Field>()
  for start in 0..frame_size { fields.append(fields_at(start)) }

  fields
}

fn fields_at(start: Start) -> List<Field> {
  claim every field: Field {
    if field.start == start { result.has(field) }
  }

  var fields = List<Field>()
  for size in 1..max_size + 1 {
    invariant every field: Field {
      if field.start == start and field.size < size { fields.has(field) }
    }

    fields.append(styles().map(style => Field { start, size, style }))
  }

  fields
}

fn styles() -> List<Style> {
  claim every style: Style { result.has(style) }

  Digits.all.flat_map(digits => Order.all.flat_map(order => Polarity.all.map(polarity => Style {
    order,
    polarity,
    digits,
  })))
}
