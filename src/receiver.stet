// Decides which pieces count toward a burst, and when each burst ends.
//
// A scrap is a piece of under half a frame. It may be stray pulses or part of a faded copy, and
// only what follows can tell. So scraps are held back until they add up to a copy, or turn out to
// be between two copies of one burst. Otherwise they're dropped.
import ./burst { Burst, BurstSoFar, is_handed_on }
import ./capture { Micros, Pulse }
import ./counts { add_counts }
import ./frame { FrameSize }
import ./heard { Totals }
import ./line_code { LineCode }
import ./slicer { End, Piece, Slicer }

// A glitch can cut a pulse in two, so a damaged copy may have a few bits too many.
const glitch_bits = 4

// How a sensor sends: its code, the size of its frames, and how much silence ends a burst.
pub data Signal { code: LineCode, frame_size: FrameSize, silence: Micros }

pub type Receiver {
  frame_size: FrameSize,
  silence: Micros,
  longest_bit: End,
  slicer: Slicer,
  latest: Piece? = none,  // The last pieces that could be parts of one copy, joined.
  strays: Piece? = none,  // The scraps between those and the copy before, joined.
  counted: BurstSoFar,
}
  claim @counted.heard.frame_size == @frame_size

  // Noise alone never begins a burst.
  claim @counted.start is none or @counted.has_a_copy()

  claim if @counted.start is none {
    @strays == if_scrap(@strays, @frame_size) and @latest == if_scrap(@latest, @frame_size)
  }

  claim every method { @frame_size == old @frame_size and @silence == old @silence }

pub fn Receiver.new(signal: Signal) -> Receiver {
  claim result.frame_size == signal.frame_size and result.silence == signal.silence

  Receiver {
    frame_size: signal.frame_size,
    silence: signal.silence,
    longest_bit: signal.code.on.longest().high + signal.code.off.longest().high,
    slicer: Slicer.new(signal.code, signal.frame_size),
    counted: BurstSoFar.new(signal.frame_size),
  }
}

// The burst so far, and the scraps that are held back.
spec fn Receiver.waiting(self) -> Totals {
  held =
    (if_scrap(@strays, @frame_size)?.size else 0) + (if_scrap(@latest, @frame_size)?.size else 0)
  Totals { ..@counted.heard.totals(), damaged_bits: @counted.heard.damaged_bits() + held }
}

// The bits of the scraps that have come since the last copy.
spec fn Receiver.scrap_bits(self) -> Int {
  (@strays?.size else 0) + (if_scrap(@latest, @frame_size)?.size else 0)
}

spec fn Receiver.holds_only_noise(self) -> Bool { 2 * @scrap_bits() < @frame_size }

// Returns the burst before, if this pulse completes a copy that began too late to be part of it.
pub inline fn Receiver.push(edit self, pulse: Pulse) -> Burst? {
  claim never allocates

  // No copy is lost, or counted in two bursts.
  claim last Slicer.push(_, _) returned piece
    and is_handed_on((old self).waiting().plus(piece), result, @waiting())
  claim @follows_silence(result)

  @hear(try @slicer.push(pulse))
}

// Takes the place of `push` for all the pulses of a wrecked copy, from `first` to `last`.
pub fn Receiver.push_wreck(edit self, first: Pulse, last: Pulse) -> Burst? {
  claim never allocates

  // It's one whole copy that doesn't vote, in just one burst.
  spec wreck = Piece {
    start: first.start,
    end: last.start + last.on,
    size: old @frame_size,
    frame: none,
  }

  claim is_handed_on((old self).waiting().plus(wreck), result, @waiting())
  claim @follows_silence(result)

  @hear(Piece { start: first.start, end: last.start + last.on, size: @frame_size, frame: none })
}

// Takes the place of `push` for the end of the capture, which ends the last piece.
pub fn Receiver.push_end(edit self) -> Burst? {
  claim last Slicer.end_piece(_) returned piece
    and is_handed_on((old self).waiting().plus(piece), result, @waiting())
  claim @follows_silence(result)

  @hear(try @slicer.end_piece())
}

// A burst is never cut in two before its silence has passed.
spec fn Receiver.follows_silence(self, ended: Burst?) -> Bool {
  if ended is some(burst) {
    burst.heard.pieces.last() is some(piece)
      and @counted.start is some(start)
      and start >= piece.end + @silence
  } else {
    true
  }
}

// Returns the burst that this pulse's gap ends, if it ends one. Silence is counted from the last
// piece, so blips of noise don't hold it open.
pub inline fn Receiver.wait(edit self, pulse: Pulse) -> Burst? {
  claim never allocates
  claim is_handed_on((old self).waiting(), result, @waiting())
  claim if result is some(burst) {
    burst.heard.pieces.last() is some(piece)
      and pulse.start + pulse.on + pulse.off >= piece.end + @silence
  }

  now = pulse.start + pulse.on + pulse.off
  if not @slicer.is_between_pieces() { return none }
  if now - max((try @latest).end, @counted.end) >= @silence { @finish() } else { none }
}

// Ends the burst, and returns it if there was one.
pub fn Receiver.finish(edit self) -> Burst? {
  claim is_handed_on((old self).waiting(), result, @waiting())
  claim @counted.heard.pieces.is_empty() and @scrap_bits() == 0
  claim if (old self).holds_only_noise() and result is some(burst) {
    burst.heard == old @counted.heard
  }

  @set_aside()
  @strays = none
  @counted.close()
}

fn Receiver.hear(edit self, piece: Piece) -> Burst? {
  claim is_handed_on((old self).waiting().plus(piece), result, @waiting())
  claim @follows_silence(result)

  // The harm would be noise that changes a burst, joins it to the next, or gives the next its time.
  claim if 2 * ((old self).scrap_bits() + piece.size) < @frame_size
      and (if_scrap(old @latest, @frame_size) is not none
        or not (old self).could_complete_latest(piece)) {
    result is none and @counted.heard == old @counted.heard
  }

  claim if (old self).holds_only_noise()
      and piece.size == @frame_size
      and (old @counted.start is none or piece.start >= old @counted.end + @silence) {
    @counted.heard.pieces == [piece]
      and if result is some(burst) { burst.heard == old @counted.heard } else { true }
  }

  if not @could_complete_latest(piece) { @set_aside() }
  earlier = @latest.take()
  whole = joined(earlier, piece)
  var ended: Burst? = none
  if earlier is some(part) and not is_scrap(part, @frame_size) {
    @counted.add(none, piece)  // This is more of a copy that already counts.
  } else if not is_scrap(whole, @frame_size) {
    ended = @add_copy(earlier, piece)
  }

  @latest = whole
  ended
}

// Adds a new copy, and returns the burst before if the silence had passed when it began.
fn Receiver.add_copy(edit self, held: Piece?, piece: Piece) -> Burst? {
  proved require @latest is none, held == if_scrap(held, @frame_size)
  proved require 2 * ((held?.size else 0) + piece.size) >= @frame_size
  claim is_handed_on((old self).waiting().plus(held).plus(piece), result, @waiting())
  claim @follows_silence(result)

  between = if_scrap(@strays.take(), @frame_size)
  ended = if (held else piece).start - @counted.end >= @silence { @counted.close() } else { none }
  if @counted.start is not none and between is some(scrap) { @counted.add(none, scrap) }
  @counted.add(held, piece)
  ended
}

// The parts of one copy have hardly more bits than a frame, and last no longer than one can.
fn Receiver.could_complete_latest(self, piece: Piece) -> Bool {
  @latest is some(latest)
    and latest.size + piece.size <= @frame_size + glitch_bits
    and (piece.end - latest.start) / @frame_size <= @longest_bit
}

// Gives up waiting for more of the latest copy. If it's only a scrap, it joins the strays, which
// all count once they add up to a copy.
fn Receiver.set_aside(edit self) {
  claim @latest is none and @waiting() == (old self).waiting()
  claim @counted.end == old @counted.end or @counted.end == (old @latest)?.end
  claim if (old self).holds_only_noise() {
    @counted.heard == old @counted.heard and @holds_only_noise()
  }

  scrap = if_scrap(@latest.take(), @frame_size) else return
  earlier = if_scrap(@strays, @frame_size)
  strays = joined(@strays, scrap)
  if not is_scrap(strays, @frame_size) { @counted.add(earlier, scrap) }
  @strays = strays
}

fn is_scrap(piece: Piece, frame_size: FrameSize) -> Bool { 2 * piece.size < frame_size }

fn if_scrap(piece: Piece?, frame_size: FrameSize) -> Piece? {
  if is_scrap(try piece, frame_size) { piece } else { none }
}

fn joined(earlier: Piece?, piece: Piece) -> Piece {
  first = earlier else return piece
  Piece {
    start: first.start,
    end: piece.end,
    size: add_counts(first.size, piece.size),
    frame: none,
  }
}
