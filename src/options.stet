// The options of `learn` and `inspect`. Their comments are what --help prints.
import cli
import ./amount { Max, Zero, max_whole }
import ./probes { IdBits }

pub data Learn {
  max: Max = 100,                      // the largest number that the display can show
  zero: Zero = 0,                      // what a probe sends when its display shows 0
  choose: Choice?,                     // if several fields fit, use this one from the list
  id_bits: IdBits?,                    // how many bits at the start of a frame are the probe's id
  glance: Bool,                        // work out which probe each named reading is from
  silence: Silence = default_silence,  // how much quiet ends a burst
} where max + zero <= max_whole, "--max plus --zero can't be over 99,999"

pub type Choice = Int where it >= 1

pub data Inspect {
  id_bits: IdBits?,                    // list the senders, taking this many bits for the id
  silence: Silence = default_silence,  // how much quiet ends a burst
}

// Copies follow each other within a tenth of a second, and bursts are many seconds apart.
const default_silence = 500ms

pub type Silence = Duration where 1ms <= it <= 1h, "must be from 1ms to 1h"

pub Learn is cli.Cli
pub Inspect is cli.Cli
