// Groups pieces into bursts, and puts each burst to a vote.
import ./ballot { Ballot, Tally, copies_of }
import ./capture { Micros, Pulse }
import ./counts { add_counts }
import ./frame { FrameSize }
import ./heard { Heard, clean_pieces_add_up }
import ./line_code { LineCode }
import ./slicer { End, Piece, Slicer }

// How a sensor sends: its code, the size of its frames, and how much silence ends a burst.
pub data Signal { code: LineCode, frame_size: FrameSize, silence: Micros }

// `copies` includes the damaged ones. `winner` is none unless more than half of them agree.
pub type Burst {
  pub readonly start: Micros,
  pub readonly copies: Size,
  pub readonly winner: Tally?,
  pub readonly heard: ProofOnly<Heard>,
}
  claim if @winner is some(tally) { 2 * tally.votes > @copies }
  claim if @heard.pieces.first() is some(piece) { @start == piece.start }

  // The copies are counted as the notes say, and each vote is a whole copy of the winner.
  claim @copies == @heard.copies()
  claim if @winner is some(tally) {
    tally.frame.size == @heard.frame_size
      and tally.votes == @heard.pieces.count(piece => piece.frame == tally.frame)
  }

  // The harm would be a value that most of what arrived doesn't bear out. However the damage is
  // counted, a winner has over half of the bits, and of the pieces that are over half a frame.
  claim if @winner is some(tally) {
    2 * tally.votes * tally.frame.size > @heard.pieces.sum(piece => piece.size)
      and 2 * tally.votes > @heard.pieces.count(piece => 2 * piece.size > tally.frame.size)
  }

  // A majority is never missed among up to 64 clean copies.
  claim if @winner is none and @heard.clean().size <= 64 {
    every frame in @heard.clean() { 2 * copies_of(@heard.clean(), frame) <= @copies }
  }

// Whether all that was heard is in the burst that's returned, or is still waiting, or was too
// little to be one copy. It's never in both.
spec fn is_handed_on(heard: Heard, burst: Burst?, waiting: Heard) -> Bool {
  match burst {
    some(ended) => ended.heard == heard and waiting.pieces.is_empty()
    none => waiting == heard or (waiting.pieces.is_empty() and heard.copies() == 0)
  }
}

pub type Receiver {
  frame_size: FrameSize,
  silence: Micros,
  slicer: Slicer,
  start: Micros? = none,  // This is none between bursts.
  end: End = 0,
  ballot: Ballot = Ballot.new(),
  wreckage: Wreckage = Wreckage {},
  heard: ProofOnly<Heard>,
}
  claim @heard.frame_size == @frame_size and @ballot.heard == @heard.clean()
  claim @wreckage.bits == @heard.damaged_bits() and @wreckage.large_pieces == @heard.large_damaged()
  claim match @start {
    some(start) => @heard.pieces.first()?.start == start and @heard.pieces.last()?.end == @end
    none => @heard.pieces.is_empty()
  }

  claim every method { @frame_size == old @frame_size and @silence == old @silence }

pub fn Receiver.new(signal: Signal) -> Receiver {
  claim result.frame_size == signal.frame_size and result.silence == signal.silence

  Receiver {
    frame_size: signal.frame_size,
    silence: signal.silence,
    slicer: Slicer.new(signal.code, signal.frame_size),
    heard: proof_only(Heard { pieces: [], frame_size: signal.frame_size }),
  }
}

// Returns the burst that this pulse's gap ends, if it ends one. Silence is counted from the burst's
// last piece, so blips of noise don't hold it open.
pub inline fn Receiver.push(edit self, pulse: Pulse) -> Burst? {
  claim never allocates

  // No piece is lost, or counted in two bursts.
  claim last Slicer.push(_, _) returned piece
    and is_handed_on((old @heard).plus(piece), result, @heard)

  // A burst is never cut in two before its silence has passed.
  claim if result is some(burst) {
    burst.heard.pieces.last() is some(piece)
      and pulse.start + pulse.on + pulse.off >= piece.end + @silence
  }

  if @slicer.push(pulse) is some(piece) { @add(piece) }
  @close_if_silent(pulse)
}

// Takes the place of `push` for all the pulses of a wrecked copy, from `first` to `last`.
pub fn Receiver.push_wreck(edit self, first: Pulse, last: Pulse) -> Burst? {
  claim never allocates

  // It's one whole copy that doesn't vote, in just one burst.
  spec wreck = Piece {
    start: first.start,
    end: last.start + last.on,
    size: old @frame_size,
    frame: none,
  }

  claim is_handed_on((old @heard).plus(wreck), result, @heard)
  claim if result is not none { last.off >= @silence }

  @add(Piece { start: first.start, end: last.start + last.on, size: @frame_size, frame: none })
  @close_if_silent(last)
}

inline fn Receiver.close_if_silent(edit self, pulse: Pulse) -> Burst? {
  now = pulse.start + pulse.on + pulse.off
  if @slicer.is_between_pieces() and now - @end >= @silence { @close() } else { none }
}

// Returns the burst that the end of the capture cut off, if there was one.
pub fn Receiver.finish(edit self) -> Burst? {
  claim last Slicer.finish(_) returned piece
    and is_handed_on((old @heard).plus(piece), result, @heard)
  claim @heard.pieces.is_empty()

  if @slicer.finish() is some(piece) { @add(piece) }
  @close()
}

fn Receiver.add(edit self, piece: Piece) {
  claim @heard == (old @heard).plus(piece)

  @heard = proof_only(@heard.plus(piece))
  @start = @start else piece.start
  @end = piece.end
  if piece.frame is some(frame) and frame.size == @frame_size {
    @ballot.add(frame)
  } else {
    @wreckage.add(piece.size, @frame_size)
  }
}

fn Receiver.close(edit self) -> Burst? {
  claim if result is some(burst) and burst.winner is some(tally) {
    tally.votes == copies_of(old @ballot.heard, tally.frame)
      and burst.copies >= (old @ballot.heard).size
  }

  // No copy is counted in two bursts.
  claim if result is not none { @ballot.heard.is_empty() }

  claim is_handed_on(old @heard, result, @heard) and @heard.pieces.is_empty()

  start = try @start.take()
  damaged = @wreckage.copies(@frame_size)
  winner = @ballot.winner(damaged)
  proof if winner is some(tally) { clean_pieces_add_up(@heard, tally.frame) }
  burst = Burst { start, copies: add_counts(@ballot.clean_copies, damaged), winner, heard: @heard }
  @heard = proof_only(Heard { pieces: [], frame_size: @frame_size })
  @ballot = Ballot.new()
  @wreckage = Wreckage {}
  if burst.copies > 0 { burst } else { none }
}

// The pieces of a burst that aren't clean frames. They can't simply be counted, since a fade cuts
// one copy into two pieces, and noise in a pause joins two copies into one.
type Wreckage { bits: Size = 0, large_pieces: Size = 0 }

fn Wreckage.add(edit self, size: Size, frame_size: FrameSize) {
  @bits = add_counts(@bits, size)
  if 2 * size > frame_size { @large_pieces += 1 }
}

// There was a copy for each frame's worth of bits, and at least one for each piece that's more than
// half a frame.
fn Wreckage.copies(self, frame_size: FrameSize) -> Size {
  max((@bits + frame_size / 2) / frame_size, @large_pieces)
}
