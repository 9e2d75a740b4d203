import random
import ./transmitter { bits_of }

const plain = Style { order: :high_first, polarity: :plain, digits: :binary }

// Puts each reading in the middle byte of a frame whose other bits never change.
fn samples_of(readings: [Units]) -> List<Sample> {
  readings.map(units => Sample { frame: Frame.of(bits_of(0xff_00_ff | (units << 8), 24)), units })
}

fn texts(fields: [Field]) -> List<Text> { fields.map(field => field.text()) }

test "low readings leave the width open, and a high one settles it" {
  expect texts(search(samples_of([43, 37, 52]), 24, 100))
    == ["9-15 high-first plain binary", "10-15 high-first plain binary"]
  expect search(samples_of([43, 37, 71]), 24, 100) == [Field { start: 9, size: 7, style: plain }]
}

test "a display that stops at 63 needs no seventh bit" {
  expect search(samples_of([43, 37, 52]), 24, 63) == [Field { start: 10, size: 6, style: plain }]
}

test "nothing fits if one reading is off by one" {
  var samples = samples_of([43, 37, 71, 90])
  samples[each(0..4)].units += 1
  expect search(samples, 24, 100) == []
}

// Writes a number the way that a sensor would, and shares nothing with `Field.read`.
fn spelled(number: Int, style: Style) -> List<Bool> {
  var bits = match style.digits {
    :binary => bits_of(number, 7)
    :bcd => bits_of(number / 100, 1) + bits_of(number / 10 % 10, 4) + bits_of(number % 10, 4)
  }

  if style.order is :low_first { bits.reverse() }
  bits.map(bit => if style.polarity is :inverted { not bit } else { bit })
}

type Offset = Int where 0 <= it <= 240

test "a field among random bits is never dropped, and is alone in the end" (
  style: Style,
  start: Offset,
  seed: u32,
) {
  var rng = random.new(seed), samples = List<Sample>()
  planted = Field { start, size: spelled(0, style).size, style }
  size = start + planted.size + rng.below(7) + 1
  for units in [42, 100, 0, 99] + List.filled_by(20, at => 5 * at + 1) {
    var bits = List<Bool>()
    for _ in 0..size { bits.push(rng.chance(0.5)) }
    bits[start..start + planted.size].copy_from(spelled(units, style))
    samples.push(Sample { frame: Frame.of(bits), units })
  }

  expect texts(search(samples[..1], size, 100)).has(planted.text())
  expect search(samples, size, 100) == [planted]
}

// The claims are about every value of Field, so they wouldn't notice if that type shrank.
test "the widest display is found at either end of the longest frame" {
  start = each(0, 224)
  digits = bits_of(0x9876_5432, 32)
  frame = Frame.of(List.filled(start, false) + digits + List.filled(224 - start, false))
  expect search([Sample { frame, units: 98_765_432 }], 256, 99_999_000)
    == [Field { start, size: 32, style: Style { ..plain, digits: :bcd } }]
}

test "a display of 0 or 1 lists each bit once" {
  expect texts(search([Sample { frame: Frame.of(bits_of(0b1000_0001, 8)), units: 1 }], 8, 1))
    == List.filled_by(
      8,
      at => "{at}-{at} high-first {if at is 0 | 7 { "plain" } else { "inverted" }} binary",
    )
}
