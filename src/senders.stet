// The senders in a capture. A sender is the first bits of a burst's winning frame.
import ./burst { Burst }
import ./capture { Micros }
import ./frame { Frame, FrameSize, equal_frames_have_equal_bits }
import ./probes { IdBits }

pub const max_senders = 256

// A sender's position, in the order that they were first heard.
pub type Slot = Int where 0 <= it < max_senders
type SenderCount = Int where 0 <= it <= max_senders

pub data Sender { id: Frame = Frame.new(), bursts: Size = 0, last_start: Micros = 0 }

pub data IdTooLong { frame_size: FrameSize }

// The first senders that were heard. It has room for them all from the start.
pub type Roster {
  pub readonly id_bits: IdBits,
  pub readonly slots: [Sender; max_senders] = [Sender {}; max_senders],
  pub readonly count: SenderCount = 0,
  pub readonly has_more: Bool = false,
}
  claim every slot in 0..@count { @slots[slot].id.size == @id_bits }
  claim every a in 0..@count, b in 0..@count { a == b or @slots[a].id != @slots[b].id }

// Whether the frame begins with the id of the sender in this slot.
pub spec fn Roster.sends(self, slot: Int, frame: Frame) -> Bool {
  0 <= slot < @count and @slots[slot].id.bits().is_prefix_of(frame.bits())
}

pub proof fn has_one_sender(roster: Roster, frame: Frame, a: Int, b: Int) {
  claim if roster.sends(a, frame) and roster.sends(b, frame) { a == b }

  if roster.sends(a, frame) and roster.sends(b, frame) {
    equal_frames_have_equal_bits(roster.slots[a].id, roster.slots[b].id)
  }
}

pub fn Roster.new(id_bits: IdBits, frame_size: FrameSize) -> Roster {
  claim if id_bits <= frame_size { succeeds and result.id_bits == id_bits } else { fails }

  if id_bits > frame_size { fail IdTooLong { frame_size } }
  Roster { id_bits }
}

pub fn Roster.senders(self) -> [Sender] { @slots[..@count] }

// Counts the burst, and returns its sender's slot, unless it has no sender or there's no room.
pub fn Roster.add(edit self, burst: Burst) -> Slot? {
  claim never allocates
  claim @id_bits == old @id_bits and @count >= old @count
  claim every slot in 0..old @count { @slots[slot].id == (old @slots)[slot].id }
  claim if result is some(slot) { burst.winner is some(tally) and @sends(slot, tally.frame) }

  frame = (try burst.winner).frame
  if frame.size < @id_bits {
    panic("a winning frame has the size that the roster was made for")
  }

  id = frame.first_bits(@id_bits)
  slot = @senders().find_where(sender => sender.id == id) else try @enroll(id)
  @slots[slot].bursts += 1
  @slots[slot].last_start = burst.start
  slot
}

fn Roster.enroll(edit self, id: Frame) -> Slot? {
  proved require id.size == @id_bits, every slot in 0..@count { @slots[slot].id != id }

  slot = Slot.of(@count) else {
    @has_more = true
    return none
  }

  @slots[slot] = Sender { id }
  @count += 1
  slot
}
