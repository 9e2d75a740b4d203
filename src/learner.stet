// Turns readings and their bursts into a decoding table.
import ./amount { Amount, Max, Scale, max_whole }
import ./decoding { Table }
import ./field { Field, number_in }
import ./frame { Frame, FrameSize }
import ./options { Learn }
import ./probes { IdBits, Indistinct, Sighting, sends }
import ./reading { BadReading, Match, Reading }
import ./receiver { Signal }
import ./search { Sample, Units, could_be_used, explains, is_searched, stands_in_for }

pub type Unsettled = none_fits | several_fit(List<Field>) | no_such_choice(count: Int)

pub spec fn gives_all(table: Table, matches: [Match]) -> Bool {
  every matched in matches {
    matched.agreed() is some(frame) and table.gives(frame, matched.reading)
  }
}

// Whether each of the table's names is one that the gardener gave, and goes only to frames whose
// first `size` bits are those of all its readings.
pub spec fn names_only(table: Table, matches: [Match], size: Int) -> Bool {
  every probe in table.probes {
    probe.id.size == size
      and (any matched in matches { matched.reading.probe == probe.name })
      and every matched in matches {
        if matched.reading.probe == probe.name {
          matched.agreed() is some(frame) and sends(probe, frame)
        }
      }
  }
}

// Whether the field gives the reading, on a display with this scale.
spec fn fits(field: Field, matched: Match, scale: Scale) -> Bool {
  matched.agreed() is some(frame)
    and number_in(field, frame) is some(number)
    and scale.shows(number, matched.reading.shown)
}

spec fn is_usable(matched: Match, capture_seconds: Int, whole_max: Int) -> Bool {
  matched.reading.is_in_range(whole_max, capture_seconds) and matched.agreed() is not none
}

// `--max`, with as many places as the longest reading has.
spec fn max_shown_for(matches: [Match], whole_max: Max) -> Amount {
  places = if uses_places(matches, 3) {
    3
  } else if uses_places(matches, 2) {
    2
  } else if uses_places(matches, 1) {
    1
  } else {
    0
  }

  Amount { units: whole_max * 10.power(places), places }
}

spec fn uses_places(matches: [Match], places: Int) -> Bool {
  any matched in matches { matched.reading.shown.places == places }
}

pub fn learn(signal: Signal, matches: [Match], capture_seconds: Int, options: Learn) -> Table {
  spec places = max_shown_for(matches, options.max).places
  spec display = Scale { places, zero: options.zero }
  spec largest = (options.max + options.zero) * 10.power(places)

  // The table gives every reading as it was typed, from that reading's burst.
  claim if succeeds { gives_all(result, matches) }
  claim if succeeds {
    result.signal == signal
      and result.zero == options.zero
      and result.max_shown == max_shown_for(matches, options.max)
  }

  claim if succeeds { result.is_consistent() }
  claim if succeeds and options.id_bits is some(size) { names_only(result, matches, size) }

  // A reading is refused for the reasons in the README, and for no other.
  claim (fails BadReading)
    == any matched in matches { not is_usable(matched, capture_seconds, options.max) }

  // Whichever field the sensor really uses, the table's gives the same numbers, or the gardener is
  // shown one that does and asked for another reading. Only the names can still be refused.
  claim every real: Field {
    if options.choose is none
        and real.start + real.size <= signal.frame_size
        and (every matched in matches {
          is_usable(matched, capture_seconds, options.max) and fits(real, matched, display)
        }) {
      (succeeds and stands_in_for(result.moisture, real, largest))
        or (fails Unsettled(:several_fit(listed))
          and any field in listed { stands_in_for(field, real, largest) })
        or fails Indistinct
    }
  }

  // The harm would be a log that disagrees with the display, on a frame that had no reading.
  claim every real: Field, frame: Frame, shown: Amount {
    if succeeds
        and options.choose is none
        and real.start + real.size <= signal.frame_size
        and (every matched in matches { fits(real, matched, display) })
        and number_in(real, frame) is some(number)
        and display.shows(number, shown)
        and shown.places == places
        and shown.units <= options.max * 10.power(places) {
      result.moisture_in(frame) == shown
    }
  }

  // No searched field that fits is passed over for another, or left off that list.
  claim every field: Field {
    if options.choose is none
        and is_searched(field, signal.frame_size, largest)
        and (every matched in matches {
          is_usable(matched, capture_seconds, options.max) and fits(field, matched, display)
        }) {
      (succeeds and result.moisture == field)
        or (fails Unsettled(:several_fit(listed)) and listed.size > 1 and listed.has(field))
        or fails Indistinct
    }
  }

  // Each field on that list gives every reading too.
  claim if fails Unsettled(:several_fit(listed)) {
    every field in listed, matched in matches { fits(field, matched, display) }
  }

  max_shown = max_shown_of(matches.map(each => each.reading), options.max)
  scale = Scale { places: max_shown.places, zero: options.zero }
  max_sent = scale.number_for(max_shown)
  samples = matches.map(each => sample_of(each, capture_seconds, options.max, scale))
  moisture = propose(samples, signal.frame_size, max_sent, options.choose)

  var sightings = List<Sighting>()
  for at, matched in matches {
    invariant every i in 0..at {
      if matches[i].reading.probe is some(name) {
        sightings.has(Sighting { name, frame: samples[i].frame })
      }
    }

    invariant every sighting in sightings {
      any named in matches { named.reading.probe == sighting.name }
    }

    if matched.reading.probe is some(name) {
      sightings.push(Sighting { name, frame: samples[at].frame })
    }
  }

  Table {
    signal,
    moisture,
    zero: options.zero,
    max_shown,
    probes: probes.identify(sightings, moisture.start, options.id_bits),
  }
}

// The longest reading has the display's places, since the gardener may have left out a final ".0".
pub fn max_shown_of(readings: [Reading], whole_max: Max) -> Amount {
  claim result.units == whole_max * 10.power(result.places) and result.is_in_range()
  claim every reading in readings { reading.shown.places <= result.places }
  claim result.places == 0 or any reading in readings { reading.shown.places == result.places }

  places = readings.map(each => each.shown.places).max() else 0
  Amount { units: whole_max * 10.pow(places), places }
}

fn sample_of(matched: Match, capture_seconds: Int, whole_max: Max, scale: Scale) -> Sample {
  require matched.reading.shown.places <= scale.places
  proved require whole_max + scale.zero <= max_whole

  matched.reading.check_in_range(whole_max, capture_seconds)
  Sample { frame: matched.frame(), units: scale.number_for(matched.reading.shown) }
}

fn propose(samples: [Sample], frame_size: FrameSize, max_sent: Units, choice: Int?) -> Field {
  claim if succeeds {
    explains(result, samples) and is_searched(result, frame_size, max_sent)
  }

  claim if fails Unsettled(:several_fit(listed)) {
    every field in listed { explains(field, samples) }
  }

  // The harm would be a log of some other number. Whichever field the sensor really uses, no other
  // is proposed unless the gardener chose it.
  claim every real: Field {
    if succeeds
        and choice is none
        and is_searched(real, frame_size, max_sent)
        and explains(real, samples) {
      result == real
    }
  }

  // Nor is it turned away: it's either proposed, or on the list that the gardener is shown.
  claim every real: Field {
    if choice is none and is_searched(real, frame_size, max_sent) and explains(real, samples) {
      succeeds or (fails Unsettled(:several_fit(listed)) and listed.size > 1 and listed.has(real))
    }
  }

  // Both also hold of a field that's left out of the search: another gives the same numbers.
  claim every real: Field {
    if choice is none and could_be_used(real, samples, frame_size, max_sent) {
      (succeeds and stands_in_for(result, real, max_sent))
        or (fails Unsettled(:several_fit(listed))
          and any field in listed { stands_in_for(field, real, max_sent) })
    }
  }

  fields = search.search(samples, frame_size, max_sent)
  if fields.is_empty() { fail Unsettled.none_fits }
  choose(fields, choice)
}

// `choice` is a position in the list of fields that fit, counted from 1.
pub fn choose(fields: [Field], choice: Int?) -> Field {
  claim if succeeds {
    fields.has(result) and (choice is not none or fields == [result])
  }

  if choice is none and fields.size > 1 { fail Unsettled.several_fit(fields) }
  position = choice else 1
  if not 1 <= position <= fields.size { fail Unsettled.no_such_choice(fields.size) }
  fields[position - 1]
}
