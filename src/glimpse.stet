// What each sender had last sent when the gardener glanced at the display.
import ./clock
import ./frame { Frame, FrameSize }
import ./probes { IdBits }
import ./reading { Reading }
import ./receiver { Burst }
import ./senders { Roster, max_senders }

// A reading, and for each slot, the frame of that sender's last burst that had begun by its time.
pub data Glimpse { reading: Reading, frames: [Frame?; max_senders] = [none; max_senders] }

pub data TooManySenders {}

pub type Glimpses { pub readonly roster: Roster, pub readonly all: List<Glimpse> }

pub fn Glimpses.new(readings: [Reading], id_bits: IdBits, frame_size: FrameSize) -> Glimpses {
  Glimpses {
    roster: Roster.new(id_bits, frame_size),
    all: readings.map(reading => Glimpse { reading }),
  }
}

// The bursts have to come in order. One that begins after every reading doesn't add a sender.
pub fn Glimpses.consider(edit self, burst: Burst) {
  tally = burst.winner else return
  second = clock.whole_seconds(burst.start)
  if @all.all(glimpse => glimpse.reading.seconds < second) { return }
  slot = @roster.add(burst) else fail TooManySenders {}
  for edit glimpse in @all {
    if second <= glimpse.reading.seconds { glimpse.frames[slot] = tally.frame }
  }
}
