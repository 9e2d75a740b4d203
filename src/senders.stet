// The senders in a capture. A sender is the first bits of a burst's winning frame.
import ./capture { Micros }
import ./frame { Frame, FrameSize }
import ./probes { IdBits }
import ./receiver { Burst }

pub const max_senders = 256

// A sender's position, in the order that they were first heard.
pub type Slot = Int where 0 <= it < max_senders
type SenderCount = Int where 0 <= it <= max_senders

pub data Sender { id: Frame = Frame.new(), bursts: Size = 0, last_start: Micros = 0 }

pub data IdTooLong { frame_size: FrameSize }

// The first senders that were heard. It has room for them all from the start.
pub type Roster {
  pub readonly id_bits: IdBits,
  pub readonly slots: [Sender; max_senders] = [Sender {}; max_senders],
  pub readonly count: SenderCount = 0,
  pub readonly has_more: Bool = false,
}

pub fn Roster.new(id_bits: IdBits, frame_size: FrameSize) -> Roster {
  if id_bits > frame_size { fail IdTooLong { frame_size } }
  Roster { id_bits }
}

pub fn Roster.senders(self) -> [Sender] { @slots[..@count] }

// Counts the burst, and returns its sender's slot, unless it has no sender or there's no room.
pub fn Roster.add(edit self, burst: Burst) -> Slot? {
  frame = (try burst.winner).frame
  if frame.size < @id_bits {
    panic("a winning frame has the size that the roster was made for")
  }

  id = frame.first_bits(@id_bits)
  slot = @senders().find_where(sender => sender.id == id) else try @enroll(id)
  @slots[slot].bursts += 1
  @slots[slot].last_start = burst.start
  slot
}

fn Roster.enroll(edit self, id: Frame) -> Slot? {
  slot = Slot.of(@count) else {
    @has_more = true
    return none
  }

  @slots[slot] = Sender { id }
  @count += 1
  slot
}
