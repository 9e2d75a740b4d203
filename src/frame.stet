// The bits of one copy of a sensor's message, packed into a few words.

// Anything shorter is taken for noise. Sensors of this kind send from 24 to about 150 bits.
pub const min_bits = 8
pub const max_bits = 256

pub type BitCount = Int where 0 <= it <= max_bits
pub type FrameSize = Int where min_bits <= it <= max_bits

// The first bit that was sent is the lowest of the first word. Bits past `size` are 0, so that `==`
// compares just what was sent.
pub type Frame { words: [u64; max_bits / 64] = [0; max_bits / 64], pub readonly size: BitCount = 0 }
  claim every at in @size..max_bits { not has_bit(@words[at / 64], at % 64) }

// The bits that were sent, in order.
pub spec fn Frame.bits(self) -> [Bool] {
  claim result.size == @size
  claim every at in 0..@size { result[at] == has_bit(@words[at / 64], at % 64) }

  range_list(0, @size).map(at => has_bit(@words[at / 64], at % 64))
}

// Copies agree if every bit is the same, and only then.
pub proof fn equal_frames_have_equal_bits(a: Frame, b: Frame) {
  claim (a == b) == (a.bits() == b.bits())

  if a.bits() == b.bits() {
    prove every word in 0..4 { a.words[word] == b.words[word] } by {
      same_bits_are_equal(a.words[word], b.words[word])
    }
  }
}

proof fn same_bits_are_equal(a: u64, b: u64) {
  claim if every k in 0..64 { has_bit(a, k) == has_bit(b, k) } { a == b } by bits
}

pub fn Frame.new() -> Frame {
  claim result.size == 0

  Frame {}
}

pub fn Frame.of(bits: [Bool]) -> Frame {
  require bits.size <= max_bits
  claim result.bits() == bits

  var frame = Frame {}
  for bit in bits { frame.push(bit) }

  frame
}

pub fn Frame.push(edit self, bit: Bool) {
  require @size < max_bits
  claim @bits() == (old self).bits() + [bit]

  @words[@size >> 6] |= u64(Int(bit)) << (@size & 63)
  @size += 1
}

pub fn Frame.bit(self, at: Int) -> Bool {
  require 0 <= at < @size
  claim result == @bits()[at]

  (@words[at >> 6] >> (at & 63)) & 1 == 1
}

pub fn Frame.first_bits(self, count: Size) -> Frame {
  require count <= @size
  claim result.bits() == @bits()[..count]

  var first = Frame {}
  for at in 0..count { first.push(@bit(at)) }

  first
}

// Returns how many bits the two frames begin with in common.
pub fn Frame.shared_bits(self, other: Frame) -> BitCount {
  claim result <= @size and result <= other.size and @bits()[..result] == other.bits()[..result]
  claim result == @size or result == other.size or @bits()[result] != other.bits()[result]

  size = min(@size, other.size)
  for at in 0..size {
    if @bit(at) != other.bit(at) { return at }
  }

  size
}

pub spec fn spells(text: [u8], frame: Frame) -> Bool {
  text.filter(byte => byte != ' ') == digits_of(frame.bits())
}

pub spec fn digits_of(bits: [Bool]) -> [u8] {
  bits.map(bit => if bit { u8('1') } else { u8('0') })
}

// Reads what `binary` writes.
pub fn Frame.parse(text: Str) -> Frame? {
  claim every frame: Frame {
    if spells(text, frame) { result == frame }
  } by {
    if result is some(parsed) { equal_frames_have_equal_bits(parsed, frame) }
  }

  digits = text.bytes.filter(byte => byte != ' ')
  if digits.size > max_bits or digits.any(digit => digit is not '0' | '1') { return none }
  Frame.of(digits.map(digit => digit == '1'))
}

// There's a space between each two bytes.
pub fn Frame.binary(self) -> Text {
  claim spells(result, self) and every byte in result { byte is '0' | '1' | ' ' }

  var text = ""
  for at in 0..@size {
    invariant text.bytes.filter(byte => byte != ' ') == digits_of(@bits()[..at])

    if at > 0 and at % 8 == 0 { text.push(' ') }
    text.push(if @bit(at) { '1' } else { '0' })
  }

  text
}

test "a frame holds the bits that were pushed" (seed: u64, size: BitCount) {
  bits = List.filled_by(size, at => (seed >> (at % 61)) & 1 == 1)
  frame = Frame.of(bits)
  expect List.filled_by(frame.size, at => frame.bit(at)) == bits
  expect Frame.parse(frame.binary()) == frame
}

expect Frame.of(List.filled_by(10, at => at % 3 == 0)).binary() == "10010010 01"
