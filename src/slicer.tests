import ./helpers { timed, typical_code }
import ./line_code { Scheme }
import ./transmitter { Durations, bits_of, typical }

fn slice(scheme: Scheme, durations: [Durations], size: FrameSize? = none) -> List<Piece> {
  var slicer = Slicer.new(typical_code(scheme), size), pieces = List<Piece>()
  for pulse in timed(durations) {
    if slicer.push(pulse) is some(piece) { pieces.push(piece) }
  }

  if slicer.end_piece() is some(piece) { pieces.push(piece) }
  pieces
}

fn frames(scheme: Scheme, durations: [Durations], size: FrameSize? = none) -> List<Frame?> {
  slice(scheme, durations, size).map(piece => piece.frame)
}

const message: List<Bool> = bits_of(0xa73c, 16)

test "every ten-bit message is read back, unless Manchester code leaves it open" {
  scheme = each(Scheme.all)
  for number in 0..1024 {
    bits = bits_of(number, 10)
    is_ambiguous = scheme is :transitions and number is 0 | 1023
    expected: Frame? = if is_ambiguous { none } else { Frame.of(bits) }
    sent = typical(scheme).send(bits)
    expect frames(scheme, sent + sent) == [expected, expected]
  }
}

test "a piece lasts from its first pulse to the end of its last" {
  noise: List<Durations> = [Durations { on: 50, off: 950 }]
  expect slice(:pulse_width, noise + typical(:pulse_width).send(message))
    == [Piece { start: 1000, end: 24_000, size: 16, frame: Frame.of(message) }]
}

test "a long header pulse separates copies that have no pause" {
  var sent = typical(:pulse_width).send(message)
  sent[15].off = 500
  sent.push(Durations { on: 3000, off: 500 })
  expect frames(:pulse_width, sent + sent) == [Frame.of(message), Frame.of(message)]
}

test "an odd width damages its own copy, and no other" {
  scheme = each(Scheme.all)
  clean = typical(scheme).send(message)
  var sent = copy clean
  if each(true, false) { sent[5].on = 100 } else { sent[5].off = 100 }
  expect frames(scheme, sent + clean) == [none, Frame.of(message)]
}

test "a whole bit with no edge in its middle is damage" {
  var sent = typical(:transitions).send(message)
  expect sent[2].on == 500
  sent[2].on = 1000
  expect frames(:transitions, sent) == [none]
}

test "a piece is noise below 8 bits, and damaged above 256" {
  scheme = each(Scheme.all)
  bits = List.filled_by(257, at => at % 3 == 0)
  expect frames(scheme, typical(scheme).send(bits[..7])) == []
  expect frames(scheme, typical(scheme).send(bits[..8])) == [Frame.of(bits[..8])]
  expect frames(scheme, typical(scheme).send(bits[..256])) == [Frame.of(bits[..256])]
  expect frames(scheme, typical(scheme).send(bits)) == [none]
}

test "a Manchester copy whose bits are all the same is damaged, and has its full size" {
  size = each(8, 9, 36)
  pieces = slice(:transitions, typical(:transitions).send(List.filled(size, each(true, false))))
  expect pieces.size == 1 and pieces[0].size == size and pieces[0].frame is none
}

test "an odd pulse before a pause is like an overlong one, wherever it falls in a copy" {
  scheme = each(Scheme.all)
  odd = each(100, if scheme.varies_pulses { 700 } else { 374 })
  var sent = typical(scheme).send(message + message)
  for at in 0..each(0..4) { sent[2 * at + 1].on = 100 }
  for at in 0..sent.size {
    var stopped = copy sent, overlong = copy sent
    stopped[at] = Durations { on: odd, off: 8000 }
    overlong[at] = Durations { on: 3000, off: 5000 + odd }
    expect slice(scheme, stopped) == slice(scheme, overlong)
  }
}

test "the gap before a stop pulse is only a Manchester bit if the frame's size calls for it" {
  last_bit = each(true, false)
  var sent = typical(:transitions).send(message + [last_bit])
  sent[sent.size - 1].off = 500
  sent.push(Durations { on: each(1, 3000), off: 8000 })
  expect frames(:transitions, sent) == [Frame.of(message + [last_bit])]
  expect frames(:transitions, sent, 17) == [Frame.of(message + [last_bit])]

  // Half a bit's gap ends a 1, and adds a bit after a 0.
  ending: List<Bool> = if last_bit { [true] } else { [false, false] }
  expect frames(:transitions, sent, 18) == [Frame.of(message + ending)]
}

test "an odd last pulse only damages an 8-bit Manchester copy if its gap isn't the eighth bit" {
  last_bit = each(true, false)
  bits = bits_of(0b101001, 6) + [last_bit, last_bit]
  var sent = typical(:transitions).send(bits)
  sent[sent.size - 1].on = 100
  expected: Frame? = if last_bit { none } else { Frame.of(bits) }
  expect frames(:transitions, sent, 8) == [expected]
}
