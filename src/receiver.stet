// Groups pieces into bursts, and puts each burst to a vote.
import ./ballot { Ballot, Tally, copies_of }
import ./capture { Micros, Pulse }
import ./frame { FrameSize }
import ./line_code { LineCode }
import ./slicer { Piece, Slicer }

// How a sensor sends: its code, the size of its frames, and how much silence ends a burst.
pub data Signal { code: LineCode, frame_size: FrameSize, silence: Micros }

// `copies` includes the damaged ones. `winner` is none unless more than half of them agree.
pub type Burst {
  pub readonly start: Micros,
  pub readonly copies: Size,
  pub readonly winner: Tally?,
}
  claim if @winner is some(tally) { 2 * tally.votes > @copies }

pub type Receiver {
  frame_size: FrameSize,
  silence: Micros,
  slicer: Slicer,
  start: Micros? = none,  // This is none between bursts.
  end: Int = 0,
  ballot: Ballot = Ballot.new(),
  wreckage: Wreckage = Wreckage {},
}

pub fn Receiver.new(signal: Signal) -> Receiver {
  Receiver {
    frame_size: signal.frame_size,
    silence: signal.silence,
    slicer: Slicer.new(signal.code),
  }
}

// Returns the burst that this pulse's gap ends, if it ends one. Silence is counted from the burst's
// last piece, so blips of noise don't hold it open.
pub fn Receiver.push(edit self, pulse: Pulse) -> Burst? {
  claim never allocates

  if @slicer.push(pulse) is some(piece) { @add(piece) }
  now = pulse.start + pulse.on + pulse.off
  if @slicer.is_between_pieces() and now - @end >= @silence { @close() } else { none }
}

// Returns the burst that the end of the capture cut off, if there was one.
pub fn Receiver.finish(edit self) -> Burst? {
  if @slicer.finish() is some(piece) { @add(piece) }
  @close()
}

fn Receiver.add(edit self, piece: Piece) {
  @start = @start else piece.start
  @end = piece.end
  if piece.frame is some(frame) and frame.size == @frame_size {
    @ballot.add(frame)
  } else {
    @wreckage.add(piece.size, @frame_size)
  }
}

fn Receiver.close(edit self) -> Burst? {
  claim if result is some(burst) and burst.winner is some(tally) {
    tally.votes == copies_of(old @ballot.heard, tally.frame)
      and burst.copies >= (old @ballot.heard).size
  }

  // No copy is counted in two bursts.
  claim if result is not none { @ballot.heard.is_empty() }

  start = try @start.take()
  damaged = @wreckage.copies(@frame_size)
  burst = Burst { start, copies: @ballot.clean_copies + damaged, winner: @ballot.winner(damaged) }
  @ballot = Ballot.new()
  @wreckage = Wreckage {}
  if burst.copies > 0 { burst } else { none }
}

// The pieces of a burst that aren't clean frames. They can't simply be counted, since a fade cuts
// one copy into two pieces, and noise in a pause joins two copies into one.
type Wreckage { bits: Size = 0, large_pieces: Size = 0 }

fn Wreckage.add(edit self, size: Size, frame_size: FrameSize) {
  @bits += size
  if 2 * size > frame_size { @large_pieces += 1 }
}

// There was a copy for each frame's worth of bits, and at least one for each piece that's more than
// half a frame.
fn Wreckage.copies(self, frame_size: FrameSize) -> Size {
  max((@bits + frame_size / 2) / frame_size, @large_pieces)
}
