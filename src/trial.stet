// Tries a code on some pulses, to see how well it reads them.
//
// The histograms can't settle that. A sync pulse, a pause or a hum can be commoner than one of the
// bits, and Manchester code looks like a pulse-width code until two 1s come together. But only the
// right code cuts the pulses into undamaged frames of one size.
import ./capture { Pulse }
import ./counts { add_counts }
import ./frame { max_bits }
import ./line_code { LineCode, Symbol }
import ./slicer { Piece, Slicer }

// `explains_gaps` is false if the code allows two gaps that have nothing to do with its bits.
pub data Guess { code: LineCode, explains_gaps: Bool }

// A frame scores a point, and another for each run of equal widths in it. Counting its bits instead
// would favor a code that takes a sync or a hum for data.
pub type Trial {
  pub readonly guess: Guess,
  slicer: Slicer,
  width: Symbol? = none,  // This is none between pieces.
  runs: Size = 0,
  points_by_size: [Size; max_bits + 1] = [0; max_bits + 1],
}

pub fn Trial.new(guess: Guess) -> Trial { Trial { guess, slicer: Slicer.new(guess.code) } }

pub fn Trial.add(edit self, pulse: Pulse) {
  claim never allocates

  code = @guess.code
  on = code.on.classify(pulse.on)
  width = if code.scheme.varies_pulses { on } else { code.off.classify(pulse.off) }

  // An overlong pulse is no part of the piece that it ends, and nor is its gap.
  if on is not :overlong and width is :short | :long and @width != width {
    @runs += 1
    @width = width
  }

  @count(@slicer.push(pulse))
}

// Scores the frame that the end of the capture cut off, if there was one.
pub fn Trial.finish(edit self) { @count(@slicer.end_piece()) }

inline fn Trial.count(edit self, piece: Piece?) {
  if piece?.frame is some(frame) {
    @points_by_size[frame.size] = add_counts(@points_by_size[frame.size], add_counts(@runs, 1))
  }

  if @slicer.is_between_pieces() {
    @runs = 0
    @width = none
  }
}

// A code that ignores the gaps can read nearly anything, so its points count for half.
pub fn Trial.score(self) -> Int {
  points = @points_by_size.max() else never
  if @guess.explains_gaps { 2 * points } else { points }
}
