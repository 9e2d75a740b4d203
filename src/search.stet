// Finds the fields that explain the readings from the display.
import ./field { Digits, Field, Order, Polarity, Start, Style, Width, max_width }
import ./frame { Frame, FrameSize }

// A number on the display, without its decimal point.
pub type Units = Int where 0 <= it <= 99_999_999

// What the display showed for one frame.
pub data Sample { frame: Frame, units: Units }

pub type Verdict = nothing | one(Field) | several(List<Field>)

// `top` is the largest number that the display can show.
pub fn search(samples: [Sample], frame_size: FrameSize, top: Units) -> Verdict {
  // Whatever is proposed or listed gives every reading.
  claim every field in fields_in(result) { explains(field, samples) }

  // No other field does, so a field that's proposed alone can't be a wrong guess.
  claim every field: Field {
    if is_candidate(field, frame_size, top) and explains(field, samples) {
      fields_in(result).has(field)
    }
  }

  claim if result is :several(fields) { fields.size > 1 }

  fields = candidates(frame_size, top)
    .filter(field => samples.all(sample => field.read(sample.frame) == sample.units))
  match fields {
    [] => :nothing
    [field] => :one(field)
    else => :several(fields)
  }
}

pub spec fn explains(field: Field, samples: [Sample]) -> Bool {
  every sample in samples { field.read(sample.frame) == sample.units }
}

spec fn fields_in(verdict: Verdict) -> [Field] {
  match verdict {
    :nothing => []
    :one(field) => [field]
    :several(fields) => fields
  }
}

// This leaves out the fields that no reading could tell from another. One bit has no order, and
// four bits are the same in BCD and in binary. Bits above those that `top` needs are always 0, so a
// percentage in a whole byte is found as its low seven bits.
pub fn is_candidate(field: Field, frame_size: FrameSize, top: Units) -> Bool {
  field.start + field.width <= frame_size
    and (field.width > 1 or field.style.order is :high_first)
    and (field.width > 4 or field.style.digits is :binary)
    and value_of_top_bit(field.width, field.style.digits) <= top
}

fn value_of_top_bit(width: Width, digits: Digits) -> Int {
  match digits {
    :binary => 1 << (width - 1)
    :bcd => (1 << ((width - 1) % 4)) * 10.pow((width - 1) / 4)
  }
}

fn candidates(frame_size: FrameSize, top: Units) -> List<Field> {
  claim every field: Field {
    if is_candidate(field, frame_size, top) { result.has(field) }
  }

  all_fields(frame_size).filter(field => is_candidate(field, frame_size, top))
}

fn all_fields(frame_size: FrameSize) -> List<Field> {
  claim every field: Field {
    if field.start < frame_size { result.has(field) }
  }

  var fields = List<Field>()
  for start in 0..frame_size { fields.append(fields_at(start)) }

  fields
}

fn fields_at(start: Start) -> List<Field> {
  claim every field: Field {
    if field.start == start { result.has(field) }
  }

  var fields = List<Field>()
  for width in 1..max_width + 1 {
    invariant every field: Field {
      if field.start == start and field.width < width { fields.has(field) }
    }

    fields.append(styles().map(style => Field { start, width, style }))
  }

  fields
}

fn styles() -> List<Style> {
  claim every style: Style { result.has(style) }

  Digits.all.flat_map(digits => Order.all.flat_map(order => Polarity.all.map(polarity => Style {
    order,
    polarity,
    digits,
  })))
}
