// Turns readings and their bursts into a decoding table.
import ./amount { Amount, max_whole }
import ./decoding { Table }
import ./field { Field }
import ./frame { FrameSize }
import ./probes { Probe }
import ./reading { BadReading, Match }
import ./receiver { Signal }
import ./search { Sample, Units, could_be_used, explains, is_searched, stands_in_for }

pub type Max = Int where 1 <= it <= max_whole

pub type Unsettled = none_fits | several_fit(List<Field>) | no_such_choice(count: Int)

pub fn learn(
  signal: Signal,
  matches: [Match],
  capture_seconds: Int,
  max_shown: Max,
  choice: Int?,
) -> Table {
  // The gardener may have left out a final ".0".
  places = matches.map(each => each.reading.shown.places).max() else 0
  top = Amount { units: max_shown * 10.pow(places), places }
  samples = matches.map(each => sample_of(each, capture_seconds, top))
  moisture = propose(samples, signal.frame_size, top.units, choice)

  var sightings = List<Probe>()
  for at, matched in matches {
    if matched.reading.probe is some(name) { sightings.push(Probe { name, id: samples[at].frame }) }
  }

  Table { signal, moisture, top, probes: probes.identify(sightings, moisture.start) }
}

fn sample_of(matched: Match, capture_seconds: Int, top: Amount) -> Sample {
  units = matched.reading.shown.units_at(top.places)
  if units > top.units {
    fail BadReading { reading: matched.reading, problem: :above_max }
  }

  Sample { frame: matched.frame(capture_seconds), units }
}

// `choice` is a position in the list of fields that fit, counted from 1.
fn propose(samples: [Sample], frame_size: FrameSize, top: Units, choice: Int?) -> Field {
  claim if succeeds { explains(result, samples) }

  // The harm would be a log of some other number. Whichever field the sensor really uses, no other
  // is proposed unless the gardener chose it.
  claim every real: Field {
    if succeeds
        and choice is none
        and is_searched(real, frame_size, top)
        and explains(real, samples) {
      result == real
    }
  }

  // Nor is it turned away: it's either proposed, or on the list that the gardener is shown.
  claim every real: Field {
    if choice is none and is_searched(real, frame_size, top) and explains(real, samples) {
      succeeds or (fails Unsettled(:several_fit(listed)) and listed.size > 1 and listed.has(real))
    }
  }

  // Both also hold of a field that's left out of the search: another gives the same numbers.
  claim every real: Field {
    if choice is none and could_be_used(real, samples, frame_size, top) {
      (succeeds and stands_in_for(result, real, top))
        or (fails Unsettled(:several_fit(listed))
          and any field in listed { stands_in_for(field, real, top) })
    }
  }

  fields = match search.search(samples, frame_size, top) {
    :nothing => fail Unsettled.none_fits
    :one(field) => [field]
    :several(fields) => if choice is none { fail Unsettled.several_fit(fields) } else { fields }
  }

  position = choice else 1
  if not 1 <= position <= fields.size { fail Unsettled.no_such_choice(fields.size) }
  fields[position - 1]
}
