// Reads the bits of one piece of Manchester code, in which a bit is the level before its middle
// edge.
import ./counts { add_counts }
import ./draft { Draft }
import ./frame { FrameSize, min_bits }
import ./line_code { Symbol }

// Where the last edge was. Each bit has an edge in its middle, and may have one at its end. They
// look alike until the first long duration, which always joins two middles.
type Phase = unknown(halves: Size) | middle | boundary

// How much of a bit a gap lasts. A pause has nothing to read.
type Gap = half | whole | pause

// The gap before a stop pulse only looks like a bit, so each gap waits for what follows it.
pub type Decoder { phase: Phase = :unknown(0), unread_gap: Gap = :pause }

pub fn Decoder.new() -> Decoder { Decoder {} }

pub inline fn Decoder.push(edit self, on: Symbol, off: Symbol, edit draft: Draft) {
  @read_gap(edit draft)
  @read_level(true, on is :long, edit draft)
  @unread_gap = if off is :overlong { :pause } else if off is :long { :whole } else { :half }
}

// Returns how many bits the piece has if its last gap is read.
pub fn Decoder.size_with_gap(self, draft: Draft) -> Size {
  claim result == draft.size + @bits_in_gap()

  var decoder = self, longer = draft
  decoder.read_gap(edit longer)
  longer.size
}

pub spec fn Decoder.bits_in_gap(self) -> Int {
  match (@phase, @unread_gap) {
    (:unknown(halves), :whole) => halves / 2 + 2
    (:middle, :whole) | (:boundary, :half | :whole) => 1
    else => 0
  }
}

// Ends the piece. `frame_size` is none until it has been learned.
pub fn Decoder.finish(edit self, frame_size: FrameSize?, edit draft: Draft) {
  // The last gap is read if the piece is no frame without it, since a saved table may count it as a
  // bit.
  if not is_whole_frame(draft, frame_size) { @read_gap(edit draft) }

  // With no long duration, the bits could be all ones or all zeros. Only their number is known.
  if @phase is :unknown(halves) and halves > 0 { draft.add_unreadable_bits(halves / 2 + 1) }
}

fn is_whole_frame(draft: Draft, frame_size: FrameSize?) -> Bool {
  not draft.is_damaged
    and draft.size >= min_bits
    and (frame_size is none or frame_size == draft.size)
}

inline fn Decoder.read_gap(edit self, edit draft: Draft) {
  if @unread_gap is not :pause { @read_level(false, @unread_gap is :whole, edit draft) }
}

inline fn Decoder.read_level(edit self, is_on: Bool, is_long: Bool, edit draft: Draft) {
  match @phase {
    :unknown(halves) => {
      if not is_long {
        @phase = :unknown(add_counts(halves, 1))
        return
      }

      // This duration began at a middle edge. So did every second one before it, and as those edges
      // all went the same way, their bits are all the same.
      for _ in 0..=halves / 2 { draft.add_bit(not is_on) }
    }
    :middle => if not is_long {
      @phase = :boundary
      return
    }
    :boundary => if is_long { draft.mark_damaged() }
  }

  draft.add_bit(is_on)
  @phase = :middle
}
