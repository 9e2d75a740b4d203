// Groups pieces into bursts, and puts each burst to a vote.
//
// A scrap is a piece of under half a frame. It may be stray pulses or part of a faded copy, and
// only what follows can tell. So scraps are held back until they add up to a copy, or turn out to
// be between two copies of one burst. Otherwise they're dropped.
import ./ballot { Ballot, Tally, copies_of }
import ./capture { Micros, Pulse }
import ./counts { add_counts }
import ./frame { FrameSize }
import ./heard { Heard, Totals, clean_pieces_add_up }
import ./line_code { LineCode }
import ./slicer { End, Piece, Slicer }

// A glitch can cut a pulse in two, so a damaged copy may have a few bits too many.
const glitch_bits = 4

// How a sensor sends: its code, the size of its frames, and how much silence ends a burst.
pub data Signal { code: LineCode, frame_size: FrameSize, silence: Micros }

// `copies` includes the damaged ones. `winner` is none unless more than half of them agree.
pub type Burst {
  pub readonly start: Micros,
  pub readonly copies: Size,
  pub readonly winner: Tally?,
  pub readonly heard: ProofOnly<Heard>,
}
  claim if @winner is some(tally) { 2 * tally.votes > @copies }
  claim if @heard.pieces.first() is some(piece) { @start == piece.start }

  // The copies are counted as the notes say, and each vote is a whole copy of the winner.
  claim @copies == @heard.copies()
  claim if @winner is some(tally) {
    tally.frame.size == @heard.frame_size
      and tally.votes == @heard.pieces.count(piece => piece.frame == tally.frame)
  }

  // The harm would be a value that most of what arrived doesn't bear out. However the damage is
  // counted, a winner has over half of the bits, and of the pieces that are over half a frame.
  claim if @winner is some(tally) {
    2 * tally.votes * tally.frame.size > @heard.pieces.sum(piece => piece.size)
      and 2 * tally.votes > @heard.pieces.count(piece => 2 * piece.size > tally.frame.size)
  }

  // A majority is never missed among up to 64 clean copies.
  claim if @winner is none and @heard.clean().size <= 64 {
    every frame in @heard.clean() { 2 * copies_of(@heard.clean(), frame) <= @copies }
  }

// Whether each copy that was heard is in the burst that's returned or is still waiting, and never
// in both. The bits that were dropped are too few to be one copy.
spec fn is_handed_on(heard: Totals, burst: Burst?, waiting: Totals) -> Bool {
  ended = if burst is some(closed) {
    closed.heard.totals()
  } else {
    Totals { frame_size: heard.frame_size, clean: [], damaged_bits: 0, large_damaged: 0 }
  }

  dropped = heard.damaged_bits - ended.damaged_bits - waiting.damaged_bits
  ended.clean + waiting.clean == heard.clean
    and ended.large_damaged + waiting.large_damaged == heard.large_damaged
    and 0 <= 2 * dropped < heard.frame_size
}

pub type Receiver {
  frame_size: FrameSize,
  silence: Micros,
  longest_bit: End,
  slicer: Slicer,
  latest: Piece? = none,  // The last pieces that could be parts of one copy, joined.
  strays: Piece? = none,  // The scraps between those and the copy before, joined.
  start: Micros? = none,  // This is none between bursts.
  end: End = 0,
  ballot: Ballot = Ballot.new(),
  damage: Damage = Damage {},
  heard: ProofOnly<Heard>,
}
  claim @heard.frame_size == @frame_size and @ballot.heard == @heard.clean()
  claim @damage.bits == @heard.damaged_bits() and @damage.large_pieces == @heard.large_damaged()
  claim match @start {
    some(start) => @heard.pieces.first()?.start == start and @heard.pieces.last()?.end == @end
    none => @heard.pieces.is_empty()
  }

  // Noise alone never begins a burst.
  claim if @start is not none { @ballot.clean_copies > 0 or 2 * @damage.bits >= @frame_size }

  claim if @start is none {
    @strays == if_scrap(@strays, @frame_size) and @latest == if_scrap(@latest, @frame_size)
  }

  claim every method { @frame_size == old @frame_size and @silence == old @silence }

pub fn Receiver.new(signal: Signal) -> Receiver {
  claim result.frame_size == signal.frame_size and result.silence == signal.silence

  Receiver {
    frame_size: signal.frame_size,
    silence: signal.silence,
    longest_bit: signal.code.on.longest().high + signal.code.off.longest().high,
    slicer: Slicer.new(signal.code, signal.frame_size),
    heard: proof_only(Heard { pieces: [], frame_size: signal.frame_size }),
  }
}

// The burst so far, and the scraps that are held back.
spec fn Receiver.waiting(self) -> Totals {
  held =
    (if_scrap(@strays, @frame_size)?.size else 0) + (if_scrap(@latest, @frame_size)?.size else 0)
  Totals { ..@heard.totals(), damaged_bits: @heard.damaged_bits() + held }
}

// The bits of the scraps that have come since the last copy.
spec fn Receiver.scrap_bits(self) -> Int {
  (@strays?.size else 0) + (if_scrap(@latest, @frame_size)?.size else 0)
}

spec fn Receiver.holds_only_noise(self) -> Bool { 2 * @scrap_bits() < @frame_size }

// Returns the burst before, if this pulse completes a copy that began too late to be part of it.
pub inline fn Receiver.push(edit self, pulse: Pulse) -> Burst? {
  claim never allocates

  // No copy is lost, or counted in two bursts.
  claim last Slicer.push(_, _) returned piece
    and is_handed_on((old self).waiting().plus(piece), result, @waiting())
  claim @follows_silence(result)

  @hear(try @slicer.push(pulse))
}

// Takes the place of `push` for all the pulses of a wrecked copy, from `first` to `last`.
pub fn Receiver.push_wreck(edit self, first: Pulse, last: Pulse) -> Burst? {
  claim never allocates

  // It's one whole copy that doesn't vote, in just one burst.
  spec wreck = Piece {
    start: first.start,
    end: last.start + last.on,
    size: old @frame_size,
    frame: none,
  }

  claim is_handed_on((old self).waiting().plus(wreck), result, @waiting())
  claim @follows_silence(result)

  @hear(Piece { start: first.start, end: last.start + last.on, size: @frame_size, frame: none })
}

// Takes the place of `push` for the end of the capture, which ends the last piece.
pub fn Receiver.push_end(edit self) -> Burst? {
  claim last Slicer.end_piece(_) returned piece
    and is_handed_on((old self).waiting().plus(piece), result, @waiting())
  claim @follows_silence(result)

  @hear(try @slicer.end_piece())
}

// A burst is never cut in two before its silence has passed.
spec fn Receiver.follows_silence(self, ended: Burst?) -> Bool {
  if ended is some(burst) {
    burst.heard.pieces.last() is some(piece)
      and @start is some(start)
      and start >= piece.end + @silence
  } else {
    true
  }
}

// Returns the burst that this pulse's gap ends, if it ends one. Silence is counted from the last
// piece, so blips of noise don't hold it open.
pub inline fn Receiver.wait(edit self, pulse: Pulse) -> Burst? {
  claim never allocates
  claim is_handed_on((old self).waiting(), result, @waiting())
  claim if result is some(burst) {
    burst.heard.pieces.last() is some(piece)
      and pulse.start + pulse.on + pulse.off >= piece.end + @silence
  }

  now = pulse.start + pulse.on + pulse.off
  if not @slicer.is_between_pieces() { return none }
  if now - max((try @latest).end, @end) >= @silence { @finish() } else { none }
}

// Ends the burst, and returns it if there was one.
pub fn Receiver.finish(edit self) -> Burst? {
  claim is_handed_on((old self).waiting(), result, @waiting())
  claim @heard.pieces.is_empty() and @scrap_bits() == 0
  claim if (old self).holds_only_noise() and result is some(burst) { burst.heard == old @heard }

  @set_aside()
  @strays = none
  @close()
}

fn Receiver.hear(edit self, piece: Piece) -> Burst? {
  claim is_handed_on((old self).waiting().plus(piece), result, @waiting())
  claim @follows_silence(result)

  // The harm would be noise that changes a burst, joins it to the next, or gives the next its time.
  claim if 2 * ((old self).scrap_bits() + piece.size) < @frame_size
      and (if_scrap(old @latest, @frame_size) is not none
        or not (old self).could_complete_latest(piece)) {
    result is none and @heard == old @heard
  }

  claim if (old self).holds_only_noise()
      and piece.size == @frame_size
      and (old @start is none or piece.start >= old @end + @silence) {
    @heard.pieces == [piece]
      and if result is some(burst) { burst.heard == old @heard } else { true }
  }

  if not @could_complete_latest(piece) { @set_aside() }
  earlier = @latest.take()
  whole = joined(earlier, piece)
  var ended: Burst? = none
  if earlier is some(part) and not is_scrap(part, @frame_size) {
    @add(none, piece)  // This is more of a copy that already counts.
  } else if not is_scrap(whole, @frame_size) {
    ended = @add_copy(earlier, piece)
  }

  @latest = whole
  ended
}

// Adds a new copy, and returns the burst before if the silence had passed when it began.
fn Receiver.add_copy(edit self, held: Piece?, piece: Piece) -> Burst? {
  proved require @latest is none, held == if_scrap(held, @frame_size)
  proved require 2 * ((held?.size else 0) + piece.size) >= @frame_size
  claim is_handed_on((old self).waiting().plus(held).plus(piece), result, @waiting())
  claim @follows_silence(result)

  between = if_scrap(@strays.take(), @frame_size)
  ended = if (held else piece).start - @end >= @silence { @close() } else { none }
  if @start is not none and between is some(scrap) { @add(none, scrap) }
  @add(held, piece)
  ended
}

// The parts of one copy have hardly more bits than a frame, and last no longer than one can.
fn Receiver.could_complete_latest(self, piece: Piece) -> Bool {
  @latest is some(latest)
    and latest.size + piece.size <= @frame_size + glitch_bits
    and (piece.end - latest.start) / @frame_size <= @longest_bit
}

// Gives up waiting for more of the latest copy. If it's only a scrap, it joins the strays, which
// all count once they add up to a copy.
fn Receiver.set_aside(edit self) {
  claim @latest is none and @waiting() == (old self).waiting()
  claim @end == old @end or @end == (old @latest)?.end
  claim if (old self).holds_only_noise() { @heard == old @heard and @holds_only_noise() }

  scrap = if_scrap(@latest.take(), @frame_size) else return
  earlier = if_scrap(@strays, @frame_size)
  strays = joined(@strays, scrap)
  if not is_scrap(strays, @frame_size) { @add(earlier, scrap) }
  @strays = strays
}

fn is_scrap(piece: Piece, frame_size: FrameSize) -> Bool { 2 * piece.size < frame_size }

fn if_scrap(piece: Piece?, frame_size: FrameSize) -> Piece? {
  if is_scrap(try piece, frame_size) { piece } else { none }
}

fn joined(earlier: Piece?, piece: Piece) -> Piece {
  first = earlier else return piece
  Piece {
    start: first.start,
    end: piece.end,
    size: add_counts(first.size, piece.size),
    frame: none,
  }
}

// Adds a piece to the burst, after the scrap that was held for it, if there was one.
fn Receiver.add(edit self, held: Piece?, piece: Piece) {
  proved require held == if_scrap(held, @frame_size)
  proved require @start is not none or 2 * ((held?.size else 0) + piece.size) >= @frame_size
  claim @heard == (old @heard).plus(held).plus(piece)
  claim @heard.totals() == (old @heard).totals().plus(held).plus(piece)

  @heard = proof_only(@heard.plus(held).plus(piece))
  @start = @start else (held else piece).start
  if held is some(scrap) { @damage.add(scrap.size, @frame_size) }
  @end = piece.end
  if piece.frame is some(frame) and frame.size == @frame_size {
    @ballot.add(frame)
  } else {
    @damage.add(piece.size, @frame_size)
  }
}

fn Receiver.close(edit self) -> Burst? {
  proved require @strays is none, @latest is none
  claim if result is some(burst) and burst.winner is some(tally) {
    tally.votes == copies_of(old @ballot.heard, tally.frame)
      and burst.copies >= (old @ballot.heard).size
  }

  // No copy is counted in two bursts.
  claim if result is not none { @ballot.heard.is_empty() }

  claim @heard.pieces.is_empty()
  claim is_handed_on((old @heard).totals(), result, @heard.totals())
  claim if result is some(burst) {
    burst.heard == old @heard
  } else {
    (old @heard).pieces.is_empty()
  }

  start = try @start.take()
  damaged = @damage.copies(@frame_size)
  winner = @ballot.winner(damaged)
  proof if winner is some(tally) { clean_pieces_add_up(@heard, tally.frame) }
  burst = Burst { start, copies: add_counts(@ballot.clean_copies, damaged), winner, heard: @heard }
  @heard = proof_only(Heard { pieces: [], frame_size: @frame_size })
  @ballot = Ballot.new()
  @damage = Damage {}
  burst
}

// The pieces of a burst that aren't clean frames. They can't simply be counted, since a fade cuts
// one copy into two pieces, and noise in a pause joins two copies into one.
type Damage { bits: Size = 0, large_pieces: Size = 0 }

fn Damage.add(edit self, size: Size, frame_size: FrameSize) {
  @bits = add_counts(@bits, size)
  if 2 * size > frame_size { @large_pieces += 1 }
}

// There was a copy for each frame's worth of bits, and at least one for each piece that's more than
// half a frame.
fn Damage.copies(self, frame_size: FrameSize) -> Size {
  max((@bits + frame_size / 2) / frame_size, @large_pieces)
}
