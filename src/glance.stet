// Learns a table from named readings, by working out which sender each name is.
import ./amount { Amount, Max, Scale }
import ./decoding { Table }
import ./field { Field, number_in }
import ./frame { Frame, FrameSize }
import ./glimpse { Glimpse, Glimpses }
import ./learner { Unsettled }
import ./options { Learn }
import ./pairing { Pairing, SlotSet, are_different, is_pairing, only }
import ./probes { Indistinct, Name, Probe }
import ./reading { BadReading }
import ./receiver { Signal }
import ./search { Units, is_searched }
import ./senders { Roster, Slot, has_one_sender, max_senders }

// The senders that a name has in some pairing that fits.
pub data Doubt { name: Name, possible: SlotSet }

// `ids` has the sender in each slot.
pub type Unpaired = no_pairing | several_pairings(List<Doubt>, ids: List<Frame>)

// Whether the field gives the reading from this sender, on a display with this scale.
spec fn gives(field: Field, glimpse: Glimpse, slot: Slot, scale: Scale) -> Bool {
  glimpse.frames[slot] is some(frame)
    and number_in(field, frame) is some(number)
    and scale.shows(number, glimpse.reading.shown)
}

spec fn could_be(name: Name, slot: Slot, glimpses: [Glimpse], field: Field, scale: Scale) -> Bool {
  every glimpse in glimpses {
    if glimpse.reading.probe == name { gives(field, glimpse, slot, scale) }
  }
}

// Whether giving each name the sender at its position is a pairing that fits the field.
spec fn fits(
  slots: [Slot],
  names: [Name],
  glimpses: [Glimpse],
  field: Field,
  scale: Scale,
) -> Bool {
  slots.size == names.size
    and are_different(slots)
    and every at in 0..names.size { could_be(names[at], slots[at], glimpses, field, scale) }
}

spec fn has_pairing(names: [Name], glimpses: [Glimpse], field: Field, scale: Scale) -> Bool {
  any slots: List<Slot> { fits(slots, names, glimpses, field, scale) }
}

spec fn are_paired_as(probes: [Probe], names: [Name], slots: [Slot], roster: Roster) -> Bool {
  probes.size == names.size and slots.size == names.size and every at in 0..names.size {
    probes[at].name == names[at] and probes[at].id == roster.slots[slots[at]].id
  }
}

spec fn are_names_in(names: [Name], glimpses: [Glimpse]) -> Bool {
  (every name in names {
    any glimpse in glimpses { glimpse.reading.probe == name }
  })
    and every glimpse in glimpses {
      if glimpse.reading.probe is some(name) { names.has(name) }
    }
}

// Whether, at each named reading's time, the table reads some sender's last frame as that reading.
pub spec fn gives_all(table: Table, glimpses: [Glimpse]) -> Bool {
  every glimpse in glimpses {
    glimpse.reading.probe is none or any slot in 0..max_senders {
      glimpse.frames[slot] is some(frame) and table.gives(frame, glimpse.reading)
    }
  }
}

spec fn is_usable(glimpse: Glimpse, capture_seconds: Int, whole_max: Int) -> Bool {
  glimpse.reading.is_in_range(whole_max, capture_seconds)
    and any frame in glimpse.frames { frame is not none }
}

pub fn learn(signal: Signal, seen: Glimpses, capture_seconds: Int, options: Learn) -> Table {
  // A pairing fits the table's field, and any that does has just the table's names and ids.
  claim if succeeds {
    has_pairing(names_in(seen.all), seen.all, result.moisture, result.scale())
  }

  claim every slots: List<Slot> {
    if succeeds and fits(slots, names_in(seen.all), seen.all, result.moisture, result.scale()) {
      are_paired_as(result.probes, names_in(seen.all), slots, seen.roster)
    }
  }

  // The harm would be a log that disagrees with what the gardener saw beside a bed's name.
  claim if succeeds { gives_all(result, seen.all) }
  claim if succeeds {
    every probe in result.probes { probe.id.size == seen.roster.id_bits }
  }

  claim if succeeds {
    result.signal == signal
      and result.zero == options.zero
      and result.max_shown == max_shown_for(seen, options.max)
  }

  claim if succeeds { result.is_consistent() }
  claim (fails BadReading)
    == any glimpse in seen.all { not is_usable(glimpse, capture_seconds, options.max) }

  // No searched field that fits is turned away, passed over for another, or left off the list.
  claim every field: Field {
    places = max_shown_for(seen, options.max).places
    if options.choose is none
        and is_searched(field, signal.frame_size, (options.max + options.zero) * 10.power(places))
        and has_pairing(names_in(seen.all), seen.all, field, Scale { places, zero: options.zero }) {
      (succeeds and result.moisture == field)
        or (fails Unsettled(:several_fit(listed)) and listed.has(field))
        or fails Unpaired(:several_pairings(_, _))
        or fails Indistinct
        or fails BadReading
    }
  }

  claim if fails Unsettled(:several_fit(listed)) {
    places = max_shown_for(seen, options.max).places
    every field in listed {
      has_pairing(names_in(seen.all), seen.all, field, Scale { places, zero: options.zero })
    }
  }

  max_shown = max_shown_for(seen, options.max)
  for glimpse in seen.all { check_usable(glimpse, capture_seconds, options.max) }

  names = names_in(seen.all)
  scale = Scale { places: max_shown.places, zero: options.zero }
  fields = fields_that_fit(names, seen.all, signal.frame_size, scale.number_for(max_shown), scale)
  if fields.is_empty() { fail Unpaired.no_pairing }
  moisture = learner.choose(fields, options.choose)
  if seen.roster.id_bits > moisture.start { fail Indistinct.reaches_moisture(moisture.start) }

  pairing = pair(names, seen.all, moisture, scale) else never
  table = Table {
    signal,
    moisture,
    zero: options.zero,
    max_shown,
    probes: settle(names, pairing, seen.roster),
  }

  proof logs_the_readings(table, seen, names, pairing.slots, options.max)
  table
}

fn max_shown_for(seen: Glimpses, whole_max: Max) -> Amount {
  claim every glimpse in seen.all { glimpse.reading.shown.places <= result.places }
  claim result.units == whole_max * 10.power(result.places) and result.is_in_range()

  learner.max_shown_of(seen.all.map(glimpse => glimpse.reading), whole_max)
}

fn check_usable(glimpse: Glimpse, capture_seconds: Int, whole_max: Max) {
  claim succeeds == is_usable(glimpse, capture_seconds, whole_max)

  glimpse.reading.check_in_range(whole_max, capture_seconds)
  if glimpse.frames.all(frame => frame is none) { fail glimpse.reading.bad(:no_sender) }
}

// Returns each name once, in the order that they were first typed.
fn names_in(glimpses: [Glimpse]) -> List<Name> {
  claim are_names_in(result, glimpses) and result.all_distinct(name => name)

  var names = List<Name>()
  for glimpse in glimpses {
    if glimpse.reading.probe is some(name) { names.push_unique(name) }
  }

  names
}

fn fields_that_fit(
  names: [Name],
  glimpses: [Glimpse],
  frame_size: FrameSize,
  max_sent: Units,
  scale: Scale,
) -> List<Field> {
  proved require every glimpse in glimpses { glimpse.reading.shown.places <= scale.places }
  claim every field: Field {
    result.has(field)
      == (is_searched(field, frame_size, max_sent) and has_pairing(names, glimpses, field, scale))
  }

  search.candidates(frame_size, max_sent)
    .filter(field => pair(names, glimpses, field, scale) is not none)
}

// Returns a pairing that fits the field, if there's any.
fn pair(names: [Name], glimpses: [Glimpse], field: Field, scale: Scale) -> Pairing? {
  proved require every glimpse in glimpses { glimpse.reading.shown.places <= scale.places }
  claim (result is not none) == has_pairing(names, glimpses, field, scale)
  claim every slots: List<Slot> {
    if result is some(found) {
      is_pairing(slots, found.options) == fits(slots, names, glimpses, field, scale)
    }
  }

  var pairing = Pairing.new()
  for done, name in names {
    invariant pairing.options.size == done
    invariant every at in 0..done, slot in 0..max_senders {
      pairing.options[at][slot] == could_be(names[at], slot, glimpses, field, scale)
    }

    options = options_for(name, glimpses, field, scale)
    prove every slots: List<Slot> {
      if fits(slots, names, glimpses, field, scale) {
        is_pairing(slots[..done + 1], pairing.options + [options])
      }
    }

    if not pairing.add(options) { return none }
  }

  pairing
}

// Returns the senders from which the field gives every reading with this name.
fn options_for(name: Name, glimpses: [Glimpse], field: Field, scale: Scale) -> SlotSet {
  proved require every glimpse in glimpses { glimpse.reading.shown.places <= scale.places }
  claim every slot in 0..max_senders {
    result[slot] == could_be(name, slot, glimpses, field, scale)
  }

  var options: SlotSet = [true; max_senders]
  for glimpse in glimpses {
    if glimpse.reading.probe != name { continue }
    units = scale.number_for(glimpse.reading.shown)
    for slot in 0..max_senders {
      options[slot] =
        options[slot] and glimpse.frames[slot] is some(frame) and field.read(frame) == units
    }
  }

  options
}

// Gives each name its sender, unless some name could have several.
fn settle(names: [Name], pairing: Pairing, roster: Roster) -> List<Probe> {
  require names.size == pairing.slots.size
  claim every slots: List<Slot> {
    if succeeds and is_pairing(slots, pairing.options) {
      are_paired_as(result, names, slots, roster)
    }
  }

  var doubts = List<Doubt>()
  for at, name in names {
    invariant every done in 0..at, slots: List<Slot> {
      if doubts.is_empty() and is_pairing(slots, pairing.options) {
        slots[done] == pairing.slots[done]
      }
    }

    possible = pairing.slots_for(at)
    if possible != only(pairing.slots[at]) { doubts.push(Doubt { name, possible }) }
  }

  if not doubts.is_empty() {
    fail Unpaired.several_pairings(doubts, roster.senders().map(sender => sender.id))
  }

  List.filled_by(names.size, at => Probe {
    name: names[at],
    id: roster.slots[pairing.slots[at]].id,
  })
}

proof fn logs_the_readings(
  table: Table,
  seen: Glimpses,
  names: [Name],
  slots: [Slot],
  whole_max: Max,
) {
  require are_names_in(names, seen.all), are_paired_as(table.probes, names, slots, seen.roster)
  require fits(slots, names, seen.all, table.moisture, table.scale())
  require table.max_shown.units == whole_max * 10.power(table.max_shown.places)
  require every glimpse in seen.all {
    glimpse.reading.shown.units <= whole_max * 10.power(glimpse.reading.shown.places)
  }

  claim gives_all(table, seen.all)
  claim every probe in table.probes { probe.id.size == seen.roster.id_bits }

  prove every at in 0..names.size { slots[at] < seen.roster.count }
  prove every glimpse in seen.all, at in 0..names.size {
    if glimpse.reading.probe == names[at] {
      glimpse.frames[slots[at]] is some(frame) and table.gives(frame, glimpse.reading)
    }
  } by {
    if glimpse.frames[slots[at]] is some(frame) {
      prove every other in 0..names.size {
        probes.sends(table.probes[other], frame) == (other == at)
      } by {
        has_one_sender(seen.roster, frame, slots[at], slots[other])
      }

      prove probes.gives_name(table.probes, frame, names[at])
    }
  }
}
