// Makes up the capture of a garden, so that the command can be tried without a radio.
//
// Each probe sends five copies of a frame once a minute. The frame has 8 bits of id, 12 of
// temperature, 8 of moisture and 8 of checksum.
import cli
import random
import ./clock
import ./line_code { Scheme }
import ./transmitter { Durations, Length, Transmitter, bits_of }

const copies_per_burst = 5
const jitter_percent = 10
const seconds_between_probes = 20

table Bed | id: Int | first_moisture: Int {
  beans   | 0xa7    | 71
  leeks   | 0x3c    | 48
  squash  | 0xa9    | 33
}

type Minutes = Int where 1 <= it <= 1_000_000_000  // Any more could overflow a capture's clock.
type ProbeCount = Int where 1 <= it <= 3
type Percent = Int where 0 <= it <= 100

pub data Garden {
  code: Scheme = :gap_width,  // what carries the bits
  minutes: Minutes = 60,      // how long the capture lasts
  probes: ProbeCount = 1,     // how many beds have a probe
  damage: Percent = 10,       // the percentage of copies that arrive damaged
  seed: u32 = 1,              // another seed gives other noise
}

pub Garden is cli.Cli { code as "--code" }

// Writes the capture. A comment above each burst says what the display showed.
pub fn Garden.write_capture<E>(self, write: fn([u8]) fails E) {
  var rng = random.new(@seed), text = ""
  for minute in 0..@minutes {
    for slot, bed in Bed.all[..@probes] {
      moisture = bed.moisture(minute)
      time = clock.format(60 * minute + seconds_between_probes * slot)
      text.add("# display: {bed.name}@{time}={moisture}\n")

      // The last probe's silence lasts until the next minute.
      seconds = if slot + 1 < @probes {
        seconds_between_probes
      } else {
        60 - seconds_between_probes * slot
      }

      frame = frame_of(bed.id, rng.between(170, 215), moisture)
      for pulse in @burst(frame, seconds * 1_000_000, edit rng) {
        text.add("{pulse.on} {pulse.off}\n")
      }

      write(text)
      text.clear()
    }
  }
}

// The soil loses a point every two minutes, and is watered back to 85 when it falls below 20.
fn Bed.moisture(self, minute: Int) -> Int { 85 - (85 - @first_moisture + minute / 2) % 66 }

fn frame_of(id: Int, temperature: Int, moisture: Int) -> List<Bool> {
  claim result.size == 36

  checksum = (id +% temperature +% moisture) & 255
  bits_of(id, 8) + bits_of(temperature, 12) + bits_of(moisture, 8) + bits_of(checksum, 8)
}

// Returns the copies of a frame, and then enough silence to fill `micros`.
fn Garden.burst(self, frame: [Bool], micros: Length, edit rng: random.Rng) -> List<Durations> {
  require not frame.is_empty()

  radio = transmitter.typical(@code)
  var pulses = List<Durations>()
  for _ in 0..copies_per_burst {
    pulses.append(
      if rng.below(100) < @damage { damaged(radio, frame, edit rng) } else { radio.send(frame) }
    )
  }

  var left = micros
  for edit pulse in pulses {
    pulse.on = length(pulse.on * rng.between(100 - jitter_percent, 100 + jitter_percent) / 100)
    pulse.off = length(pulse.off * rng.between(100 - jitter_percent, 100 + jitter_percent) / 100)
    left = length(left - pulse.on - pulse.off)
  }

  if edit pulses.last() is some(last) { last.off = length(last.off + left) }
  pulses
}

fn length(micros: Int) -> Length { Length.of(micros) else panic("a burst fits in its turn") }

// Returns a copy in which a bit is flipped, a pulse has faded out or a pulse is cut short.
fn damaged(radio: Transmitter, frame: [Bool], edit rng: random.Rng) -> List<Durations> {
  require not frame.is_empty()

  var pulses = radio.send(frame)
  if pulses.size < 2 { panic("a frame of 36 bits takes several pulses") }
  at = rng.between(1, pulses.size - 1)
  match rng.below(3) {
    0 => {
      flipped = rng.below(frame.size)
      return radio.send(List.filled_by(frame.size, bit => frame[bit] != (bit == flipped)))
    }
    1 => {
      lost = pulses.remove(at)
      pulses[at - 1].off = length(pulses[at - 1].off + lost.on + lost.off)
    }
    else => pulses[at].on = rng.between(20, 200)
  }

  pulses
}
