// What each sender had last sent when the gardener glanced at the display.
import ./burst { Burst }
import ./clock
import ./frame { Frame, FrameSize }
import ./probes { IdBits }
import ./reading { Reading, had_begun }
import ./senders { Roster, has_one_sender, max_senders }

// A reading, and for each slot, the frame of that sender's last burst that had begun by its time.
pub data Glimpse { reading: Reading, frames: [Frame?; max_senders] = [none; max_senders] }

pub data TooManySenders {}

pub type Glimpses { pub readonly roster: Roster, pub readonly all: List<Glimpse> }
  claim every glimpse in @all, slot in 0..max_senders {
    if glimpse.frames[slot] is some(frame) { @roster.sends(slot, frame) }
  }

pub spec fn Glimpses.are_for(self, readings: [Reading], id_bits: Int) -> Bool {
  @roster.id_bits == id_bits
    and @all.size == readings.size
    and every at in 0..@all.size { @all[at].reading == readings[at] }
}

pub fn Glimpses.new(readings: [Reading], id_bits: IdBits, frame_size: FrameSize) -> Glimpses {
  claim if succeeds { result.are_for(readings, id_bits) }
  claim if succeeds {
    every glimpse in result.all, frame in glimpse.frames { frame is none }
  }

  Glimpses {
    roster: Roster.new(id_bits, frame_size),
    all: readings.map(reading => Glimpse { reading }),
  }
}

// The bursts have to come in order. One that begins after every reading doesn't add a sender.
pub fn Glimpses.consider(edit self, burst: Burst) {
  claim never allocates
  claim @roster.id_bits == old @roster.id_bits and @all.size == (old @all).size
  claim every at in 0..@all.size { @all[at].reading == (old @all)[at].reading }

  claim every at in 0..@all.size {
    if succeeds and burst.winner is some(won) and had_begun(burst, @all[at].reading.seconds) {
      any each in 0..max_senders { @roster.sends(each, won.frame) }
    }
  }

  // The burst takes the place of its own sender's last one, for the readings that it had begun by.
  claim if succeeds {
    every at in 0..@all.size, each in 0..max_senders {
      if burst.winner is some(won)
          and had_begun(burst, @all[at].reading.seconds)
          and @roster.sends(each, won.frame) {
        @all[at].frames[each] == won.frame
      } else {
        @all[at].frames[each] == (old @all)[at].frames[each]
      }
    }
  }

  tally = burst.winner else return
  second = clock.whole_seconds(burst.start)
  if @all.all(glimpse => glimpse.reading.seconds < second) { return }
  slot = @roster.add(burst) else fail TooManySenders {}
  prove every each in 0..max_senders { @roster.sends(each, tally.frame) == (each == slot) } by {
    has_one_sender(@roster, tally.frame, each, slot)
  }

  for edit glimpse in @all {
    if second <= glimpse.reading.seconds { glimpse.frames[slot] = tally.frame }
  }
}
