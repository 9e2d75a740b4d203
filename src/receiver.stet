// Decides which pieces count toward a burst, and when each burst ends.
//
// A scrap is a piece of under half a frame. It may be stray pulses or part of a faded copy, and
// only what follows can tell. So scraps are held back until they add up to a copy, or turn out to
// be between two copies of one burst. Otherwise they're dropped.
import ./burst { Burst, BurstSoFar, is_handed_on }
import ./capture { Micros, Pulse }
import ./counts { add_counts }
import ./frame { FrameSize }
import ./heard { Totals }
import ./line_code { LineCode }
import ./slicer { End, Piece, Slicer }

// A glitch can cut a pulse in two, so a damaged copy may have a few bits too many.
const glitch_bits = 4

// How a sensor sends: its code, the size of its frames, and how much silence ends a burst.
pub data Signal { code: LineCode, frame_size: FrameSize, silence: Micros }

// Neighboring pieces, joined into one. They're held back while that's a scrap. Once it reaches half
// a frame they're counted, and so is each piece that joins them afterward.
type Group = empty | held(Piece) | counted(Piece)

fn Group.whole(self) -> Piece? {
  match self {
    :empty => none
    :held(whole) | :counted(whole) => whole
  }
}

fn Group.uncounted(self) -> Piece? {
  if self is :held(scrap) { scrap } else { none }
}

fn Group.joined_by(self, piece: Piece, frame_size: FrameSize) -> Group {
  whole = if @whole() is some(earlier) {
    Piece {
      start: earlier.start,
      end: piece.end,
      size: add_counts(earlier.size, piece.size),
      frame: none,
    }
  } else {
    piece
  }

  if 2 * whole.size < frame_size { :held(whole) } else { :counted(whole) }
}

// Only a scrap is held back, and whatever was counted is in a burst that hasn't ended.
spec fn Group.is_in_order(self, frame_size: Int, burst: BurstSoFar) -> Bool {
  match self {
    :empty => true
    :held(whole) => 2 * whole.size < frame_size
    :counted(whole) => 2 * whole.size >= frame_size and burst.start is not none
  }
}

pub type Receiver {
  frame_size: FrameSize,
  silence: Micros,
  longest_bit: End,
  slicer: Slicer,
  latest: Group = :empty,  // The last pieces that could be parts of one copy.
  strays: Group = :empty,  // The scraps between those and the copy before.
  counted: BurstSoFar,
}
  claim @counted.heard.frame_size == @frame_size

  // Noise alone never begins a burst.
  claim @counted.start is none or @counted.has_a_copy()

  claim @latest.is_in_order(@frame_size, @counted) and @strays.is_in_order(@frame_size, @counted)

  claim every method { @frame_size == old @frame_size and @silence == old @silence }

pub fn Receiver.new(signal: Signal) -> Receiver {
  claim result.frame_size == signal.frame_size and result.silence == signal.silence

  Receiver {
    frame_size: signal.frame_size,
    silence: signal.silence,
    longest_bit: signal.code.on.longest().high + signal.code.off.longest().high,
    slicer: Slicer.new(signal.code, signal.frame_size),
    counted: BurstSoFar.new(signal.frame_size),
  }
}

// A pulse can end two bursts. It may complete a copy that began after one's silence, and then its
// own gap may be the silence after the next. This calls `handle` with each.
pub inline fn Receiver.push<E>(edit self, pulse: Pulse, handle: fn(Burst) fails E) {
  if @hear_pulse(pulse) is some(burst) { handle(burst) }
  if @end_burst_if_silent(pulse) is some(burst) { handle(burst) }
}

// Takes the place of `push` for all the pulses of a wrecked copy, from `first` to `last`.
pub fn Receiver.push_wreck<E>(edit self, first: Pulse, last: Pulse, handle: fn(Burst) fails E) {
  if @hear_wreck(first, last) is some(burst) { handle(burst) }
  if @end_burst_if_silent(last) is some(burst) { handle(burst) }
}

// The end of the capture ends the last piece, and then the last burst.
pub fn Receiver.finish<E>(edit self, handle: fn(Burst) fails E) {
  if @hear_last_piece() is some(burst) { handle(burst) }
  if @end_burst() is some(burst) { handle(burst) }
}

// The burst so far, and the scraps that are held back.
spec fn Receiver.waiting(self) -> Totals {
  held = (@strays.uncounted()?.size else 0) + (@latest.uncounted()?.size else 0)
  Totals { ..@counted.heard.totals(), damaged_bits: @counted.heard.damaged_bits() + held }
}

// The bits of the scraps that have come since the last copy.
spec fn Receiver.scrap_bits(self) -> Int {
  (@strays.whole()?.size else 0) + (@latest.uncounted()?.size else 0)
}

spec fn Receiver.holds_only_noise(self) -> Bool { 2 * @scrap_bits() < @frame_size }

// A burst is never cut in two before its silence has passed.
spec fn Receiver.follows_silence(self, ended: Burst?) -> Bool {
  if ended is some(burst) {
    burst.heard.pieces.last() is some(piece)
      and @counted.start is some(start)
      and start >= piece.end + @silence
  } else {
    true
  }
}

inline fn Receiver.hear_pulse(edit self, pulse: Pulse) -> Burst? {
  claim never allocates

  // No copy is lost, or counted in two bursts.
  claim last Slicer.push(_, _) returned piece
    and is_handed_on((old self).waiting().plus(piece), result, @waiting())
  claim @follows_silence(result)

  @hear(try @slicer.push(pulse))
}

fn Receiver.hear_wreck(edit self, first: Pulse, last: Pulse) -> Burst? {
  claim never allocates

  // It's one whole copy that doesn't vote, in just one burst.
  spec wreck = Piece {
    start: first.start,
    end: last.start + last.on,
    size: old @frame_size,
    frame: none,
  }

  claim is_handed_on((old self).waiting().plus(wreck), result, @waiting())
  claim @follows_silence(result)

  @hear(Piece { start: first.start, end: last.start + last.on, size: @frame_size, frame: none })
}

fn Receiver.hear_last_piece(edit self) -> Burst? {
  claim last Slicer.end_piece(_) returned piece
    and is_handed_on((old self).waiting().plus(piece), result, @waiting())
  claim @follows_silence(result)

  @hear(try @slicer.end_piece())
}

// Returns the burst before, if this piece completes a copy that began too late to be part of it.
fn Receiver.hear(edit self, piece: Piece) -> Burst? {
  claim is_handed_on((old self).waiting().plus(piece), result, @waiting())
  claim @follows_silence(result)

  // The harm would be noise that changes a burst, joins it to the next, or gives the next its time.
  claim if 2 * ((old self).scrap_bits() + piece.size) < @frame_size
      and (old @latest is :held(_) or not (old self).could_complete_latest(piece)) {
    result is none and @counted.heard == old @counted.heard
  }

  claim if (old self).holds_only_noise()
      and piece.size == @frame_size
      and (old @counted.start is none or piece.start >= old @counted.end + @silence) {
    @counted.heard.pieces == [piece]
      and if result is some(burst) { burst.heard == old @counted.heard } else { true }
  }

  if not @could_complete_latest(piece) { @close_latest() }
  latest = @latest.joined_by(piece, @frame_size)
  var ended: Burst? = none
  if @latest is :counted(_) {
    @counted.add(none, piece)  // This is more of a copy that already counts.
  } else if latest is :counted(_) {
    ended = @count_new_copy(replace(edit @latest, :empty).uncounted(), piece)
  }

  @latest = latest
  ended
}

// Counts a new copy, and returns the burst before if the silence had passed when it began.
fn Receiver.count_new_copy(edit self, held: Piece?, piece: Piece) -> Burst? {
  proved require @latest is :empty, 2 * (held?.size else 0) < @frame_size
  proved require 2 * ((held?.size else 0) + piece.size) >= @frame_size
  claim is_handed_on((old self).waiting().plus(held).plus(piece), result, @waiting())
  claim @follows_silence(result)

  // Strays that are still held count as damage between two copies of a burst, and are dropped
  // between two bursts.
  between = replace(edit @strays, :empty).uncounted()
  ended = if (held else piece).start - @counted.end >= @silence { @counted.close() } else { none }
  if @counted.start is not none and between is some(scrap) { @counted.add(none, scrap) }
  @counted.add(held, piece)
  ended
}

// The parts of one copy have hardly more bits than a frame, and last no longer than one can.
fn Receiver.could_complete_latest(self, piece: Piece) -> Bool {
  @latest.whole() is some(latest)
    and latest.size + piece.size <= @frame_size + glitch_bits
    and (piece.end - latest.start) / @frame_size <= @longest_bit
}

// Gives up waiting for more of the latest copy. If it's only a scrap, it joins the strays, which
// all count once they add up to a copy.
fn Receiver.close_latest(edit self) {
  claim @latest is :empty and @waiting() == (old self).waiting()
  claim @counted.end == old @counted.end or @counted.end == (old @latest).whole()?.end
  claim if (old self).holds_only_noise() {
    @counted.heard == old @counted.heard and @holds_only_noise()
  }

  scrap = replace(edit @latest, :empty).uncounted() else return
  strays = @strays.joined_by(scrap, @frame_size)
  if strays is :counted(_) { @counted.add(@strays.uncounted(), scrap) }
  @strays = strays
}

// Returns the burst that this pulse's gap ends, if it ends one. Silence is counted from the last
// piece, so blips of noise don't hold it open.
inline fn Receiver.end_burst_if_silent(edit self, pulse: Pulse) -> Burst? {
  claim never allocates
  claim is_handed_on((old self).waiting(), result, @waiting())
  claim if result is some(burst) {
    burst.heard.pieces.last() is some(piece)
      and pulse.start + pulse.on + pulse.off >= piece.end + @silence
  }

  now = pulse.start + pulse.on + pulse.off
  if not @slicer.is_between_pieces() { return none }
  if now - max((try @latest.whole()).end, @counted.end) >= @silence { @end_burst() } else { none }
}

// Returns the burst, if one had begun. Scraps that never added up to a copy are dropped.
fn Receiver.end_burst(edit self) -> Burst? {
  claim is_handed_on((old self).waiting(), result, @waiting())
  claim @counted.heard.pieces.is_empty() and @scrap_bits() == 0
  claim if (old self).holds_only_noise() and result is some(burst) {
    burst.heard == old @counted.heard
  }

  @close_latest()
  @strays = :empty
  @counted.close()
}
