// Counts the copies in a burst, and puts them to a vote.
import ./ballot { Ballot, Tally, copies_of }
import ./capture { Micros }
import ./counts { add_counts }
import ./frame { FrameSize }
import ./heard { Heard, Totals, clean_pieces_add_up }
import ./slicer { End, Piece }

// `copies` includes the damaged ones. `winner` is none unless more than half of them agree.
pub type Burst {
  pub readonly start: Micros,
  pub readonly copies: Size,
  pub readonly winner: Tally?,
  pub readonly heard: ProofOnly<Heard>,
}
  claim if @winner is some(tally) { 2 * tally.votes > @copies }
  claim if @heard.pieces.first() is some(piece) { @start == piece.start }

  // The copies are counted as the notes say, and each vote is a whole copy of the winner.
  claim @copies == @heard.copies()
  claim if @winner is some(tally) {
    tally.frame.size == @heard.frame_size
      and tally.votes == @heard.pieces.count(piece => piece.frame == tally.frame)
  }

  // The harm would be a value that most of what arrived doesn't bear out. However the damage is
  // counted, a winner has over half of the bits, and of the pieces that are over half a frame.
  claim if @winner is some(tally) {
    2 * tally.votes * tally.frame.size > @heard.pieces.sum(piece => piece.size)
      and 2 * tally.votes > @heard.pieces.count(piece => 2 * piece.size > tally.frame.size)
  }

  // A majority is never missed among up to 64 clean copies.
  claim if @winner is none and @heard.clean().size <= 64 {
    every frame in @heard.clean() { 2 * copies_of(@heard.clean(), frame) <= @copies }
  }

// Whether each copy that was heard is in the burst that's returned or is still waiting, and never
// in both. The bits that were dropped are too few to be one copy.
pub spec fn is_handed_on(heard: Totals, burst: Burst?, waiting: Totals) -> Bool {
  ended = if burst is some(closed) {
    closed.heard.totals()
  } else {
    Totals { frame_size: heard.frame_size, clean: [], damaged_bits: 0, large_damaged: 0 }
  }

  dropped = heard.damaged_bits - ended.damaged_bits - waiting.damaged_bits
  ended.clean + waiting.clean == heard.clean
    and ended.large_damaged + waiting.large_damaged == heard.large_damaged
    and 0 <= 2 * dropped < heard.frame_size
}

// The pieces that have been counted since the last burst ended.
pub type BurstSoFar {
  frame_size: FrameSize,
  pub readonly start: Micros? = none,  // This is none between bursts.
  pub readonly end: End = 0,
  ballot: Ballot = Ballot.new(),
  damage: Damage = Damage {},
  pub readonly heard: ProofOnly<Heard>,
}
  claim @heard.frame_size == @frame_size and @ballot.heard == @heard.clean()
  claim @damage.bits == @heard.damaged_bits() and @damage.large_pieces == @heard.large_damaged()
  claim match @start {
    some(start) => @heard.pieces.first()?.start == start and @heard.pieces.last()?.end == @end
    none => @heard.pieces.is_empty()
  }

pub spec fn BurstSoFar.has_a_copy(self) -> Bool {
  @ballot.clean_copies > 0 or 2 * @damage.bits >= @frame_size
}

pub fn BurstSoFar.new(frame_size: FrameSize) -> BurstSoFar {
  BurstSoFar { frame_size, heard: proof_only(Heard { pieces: [], frame_size }) }
}

// Counts a piece, after the scrap that was held back for it, if there was one.
pub fn BurstSoFar.add(edit self, held: Piece?, piece: Piece) {
  proved require 2 * (held?.size else 0) < @heard.frame_size
  claim @heard == (old @heard).plus(held).plus(piece)
  claim @heard.totals() == (old @heard).totals().plus(held).plus(piece)

  @heard = proof_only(@heard.plus(held).plus(piece))
  @start = @start else (held else piece).start
  if held is some(scrap) { @damage.add(scrap.size, @frame_size) }
  @end = piece.end
  if piece.frame is some(frame) and frame.size == @frame_size {
    @ballot.add(frame)
  } else {
    @damage.add(piece.size, @frame_size)
  }
}

// Ends the burst, and returns it if it had begun.
pub fn BurstSoFar.close(edit self) -> Burst? {
  claim if result is some(burst) and burst.winner is some(tally) {
    tally.votes == copies_of(old @ballot.heard, tally.frame)
      and burst.copies >= (old @ballot.heard).size
  }

  // No copy is counted in two bursts.
  claim if result is not none { @ballot.heard.is_empty() }

  claim @heard.pieces.is_empty()
  claim is_handed_on((old @heard).totals(), result, @heard.totals())
  claim if result is some(burst) {
    burst.heard == old @heard
  } else {
    (old @heard).pieces.is_empty()
  }

  start = try @start.take()
  damaged = @damage.copies(@frame_size)
  winner = @ballot.winner(damaged)
  proof if winner is some(tally) { clean_pieces_add_up(@heard, tally.frame) }
  burst = Burst { start, copies: add_counts(@ballot.clean_copies, damaged), winner, heard: @heard }
  @heard = proof_only(Heard { pieces: [], frame_size: @frame_size })
  @ballot = Ballot.new()
  @damage = Damage {}
  burst
}

// The pieces of a burst that aren't clean frames. They can't simply be counted, since a fade cuts
// one copy into two pieces, and noise in a pause joins two copies into one.
type Damage { bits: Size = 0, large_pieces: Size = 0 }

fn Damage.add(edit self, size: Size, frame_size: FrameSize) {
  @bits = add_counts(@bits, size)
  if 2 * size > frame_size { @large_pieces += 1 }
}

// There was a copy for each frame's worth of bits, and at least one for each piece that's more than
// half a frame.
fn Damage.copies(self, frame_size: FrameSize) -> Size {
  max((@bits + frame_size / 2) / frame_size, @large_pieces)
}
