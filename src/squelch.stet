// Tells a sensor's pulses from a receiver's hiss, before anything is known about the sensor.
//
// A sensor has only a few shapes of pulse and gap, so it keeps repeating itself, and hiss doesn't.
import ./histogram { Bin }

const memory = 8
const max_score = 8

// A loose squelch opens for the shortest and most jittery sensors, but for a twentieth of some hiss
// too. A tight one takes some twenty pulses to open, and hiss hardly ever opens it.
pub table Setting | bins_of_jitter: u8 | opens_at: u8 {
  loose           | 2                  | 3
  tight           | 1                  | 8
}

pub type Squelch {
  setting: Setting,
  // These are the bins of the latest pulses and their gaps, in a ring. No bin is near 255.
  pulses: [u8; memory] = [255; memory],
  gaps: [u8; memory] = [255; memory],
  oldest: Int = 0,
  score: Int = 0,
} where 0 <= oldest < memory, 0 <= score <= max_score

pub fn Squelch.new(setting: Setting = :loose) -> Squelch { Squelch { setting } }

// Returns whether the pulses before this one were repeating themselves. Its own shape doesn't
// matter, so that a sensor's rare sync pulses get through too.
pub fn Squelch.admit(edit self, pulse: Bin, gap: Bin) -> Bool {
  was_open = @score >= @setting.opens_at
  jitter = @setting.bins_of_jitter
  var is_familiar = false
  for at in 0..memory {
    is_familiar |= are_alike(@pulses[at], pulse, jitter) & are_alike(@gaps[at], gap, jitter)
  }

  @score = (@score + 2 * Int(is_familiar) - 1).clamp(0, max_score)
  @pulses[@oldest] = u8(pulse)
  @gaps[@oldest] = u8(gap)
  @oldest = (@oldest + 1) % memory
  was_open
}

inline fn are_alike(a: u8, b: Bin, jitter: u8) -> Bool { (Int(a) - b).abs() <= jitter }

test "it opens after three repeats, and stays open for one stray" {
  var squelch = Squelch.new(), admitted = List<Bool>()
  for bin in [50, 51, 49, 50, 50, 50, 90, 50] { admitted.push(squelch.admit(bin, 60)) }
  expect admitted == [false, false, false, false, true, true, true, true]
}

test "pulses are alike within two bins, and no further" {
  var squelch = Squelch.new(), admitted = List<Bool>()
  step = each(2, 3)
  for at in 0..6 { admitted.push(squelch.admit(50 + step * at, 60)) }
  expect admitted.has(true) == (step == 2)
}
