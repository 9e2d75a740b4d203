// Cuts a stream of pulses into pieces at each overlong gap or pulse, and reads their bits. A
// stop pulse, which has an odd width and a pause after it, cuts the stream as an overlong one does.
//
// With good reception, a piece is one copy of a message. A fade can cut a copy into several pieces,
// and noise in a pause can join two copies into one.
//
// A receiver's hiss has no pauses to speak of, and most of its widths are odd. So a piece also ends
// after a few odd pulses, and is dropped as noise if they were too much of it.
import ./capture { Micros, Pulse, max_micros }
import ./draft { Draft }
import ./frame { Frame, FrameSize, min_bits }
import ./line_code { LineCode }
import ./manchester { Decoder }

// A pulse is odd if its own width is, or its gap's.
const max_odd_pulses = 4
const min_pulses_per_odd = 4

// When a pulse ends, which is its start plus its width.
pub type End = Int where 0 <= it <= 2 * max_micros

// `frame` is none if the piece was damaged, and then `size` is about how many bits it had.
pub data Piece { start: Micros, end: End, size: Size, frame: Frame? }
  where size >= min_bits, if frame is some(bits) { bits.size == size }

pub type Slicer {
  code: LineCode,
  frame_size: FrameSize?,  // This is none until it has been learned.
  start: Micros? = none,   // This is none between pieces.
  end: End = 0,
  pulses: Size = 0,
  odd_pulses: Size = 0,
  draft: Draft = Draft.new(),
  manchester: Decoder = Decoder.new(),
}
  claim if @start is none {
    @draft.size == 0 and @pulses == 0 and @odd_pulses == 0 and not @draft.is_damaged
  }
  claim if @code.scheme is not :transitions { @manchester == Decoder.new() }

// Whether this pulse is part of a piece. An odd one doesn't begin a piece, and an overlong one or a
// stop pulse ends it.
spec fn Slicer.takes(self, pulse: Pulse) -> Bool {
  match @code.on.classify(pulse.on) {
    :short | :long => true
    :odd => @start is not none
      and (@code.off.classify(pulse.off) is not :overlong
        or (@frame_size == 8 and @draft.size + @manchester.bits_in_gap() == 7))
    :overlong => false
  }
}

spec fn Slicer.takes_as_odd(self, pulse: Pulse) -> Bool {
  @takes(pulse) and (@code.on.classify(pulse.on) is :odd or @code.off.classify(pulse.off) is :odd)
}

// In a gap-width code, the gap that ends a piece is no bit.
spec fn Slicer.bits_in(self, pulse: Pulse) -> Int {
  Int(
    @takes(pulse)
      and (@code.scheme is :pulse_width or @code.off.classify(pulse.off) is not :overlong)
  )
}

pub fn Slicer.new(code: LineCode, frame_size: FrameSize? = none) -> Slicer {
  Slicer { code, frame_size }
}

pub fn Slicer.is_between_pieces(self) -> Bool { @start is none }

// Returns the piece that this pulse ends, if it ends one.
pub inline fn Slicer.push(edit self, pulse: Pulse) -> Piece? {
  // Once a piece has had an odd width, it never gives a frame, so it can't vote.
  claim if old @draft.is_damaged or (old self).takes_as_odd(pulse) {
    result?.frame is none and (@is_between_pieces() or @draft.is_damaged)
  }

  // A piece ends at an overlong width, a stop pulse or its fourth odd pulse, and nowhere else.
  claim @is_between_pieces()
    == (not (old self).takes(pulse)
      or (old @code).off.classify(pulse.off) is :overlong
      or old @odd_pulses + Int((old self).takes_as_odd(pulse)) >= 4)
  claim if not @is_between_pieces() {
    @pulses == old @pulses + 1
      and @odd_pulses == old @odd_pulses + Int((old self).takes_as_odd(pulse))
  }

  // Damaged or not, a piece grows by a bit for each width that carries one, so that its copies can
  // be counted. A piece of 8 bits or more is only dropped if over a quarter of its pulses are odd.
  claim if (old @code).scheme is not :transitions {
    size = old @draft.size + (old self).bits_in(pulse)
    pulses = old @pulses + Int((old self).takes(pulse))
    odd_pulses = old @odd_pulses + Int((old self).takes_as_odd(pulse))
    if @is_between_pieces() {
      (result?.size else 0) == (if size >= 8 and 4 * odd_pulses <= pulses { size } else { 0 })
    } else {
      @draft.size == size and result is none
    }
  }

  on = @code.on.classify(pulse.on)
  off = @code.off.classify(pulse.off)
  is_stop = on is :odd and off is :overlong and not @needs_last_bit()
  if on is :overlong or is_stop { return @end_piece() }
  if @start is none {
    if on is :odd { return none }  // This is noise or a sync pulse, ahead of the first bit.
    @start = pulse.start
  }

  @end = pulse.start + pulse.on
  @pulses += 1
  if on is :odd or off is :odd {
    @odd_pulses += 1
    @draft.mark_damaged()
  }

  match @code.scheme {
    :pulse_width => @draft.add_bit(on is :long)
    :gap_width => if off is not :overlong { @draft.add_bit(off is :long) }
    :transitions => @manchester.push(on, off, edit @draft)
  }

  if off is :overlong or @odd_pulses >= max_odd_pulses { @end_piece() } else { none }
}

// A copy of the smallest frame would be noise without its last bit, and wouldn't count against the
// rest. So an odd pulse in that place stays in the piece, as damage.
inline fn Slicer.needs_last_bit(self) -> Bool {
  @frame_size == min_bits and @manchester.size_with_gap(@draft) == min_bits - 1
}

// Ends the current piece, and returns it unless it's short enough or odd enough to be noise.
pub fn Slicer.end_piece(edit self) -> Piece? {
  claim @is_between_pieces()
  claim if old @draft.is_damaged { result?.frame is none }
  claim if (old @code).scheme is not :transitions {
    (result?.size else 0)
      == (if old @draft.size >= 8 and 4 * old @odd_pulses <= old @pulses {
        old @draft.size
      } else {
        0
      })
  }

  start = try @start
  if @code.scheme is :transitions { @manchester.finish(@frame_size, edit @draft) }
  piece: Piece? = if @draft.size >= min_bits and @pulses >= min_pulses_per_odd * @odd_pulses {
    Piece { start, end: @end, size: @draft.size, frame: @draft.frame() }
  } else {
    none
  }

  self = Slicer { code: @code, frame_size: @frame_size }
  piece
}
