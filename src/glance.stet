// Learns a table from named readings, by working out which sender each name is.
import ./amount { Amount, Places }
import ./decoding { Table }
import ./field { Field }
import ./frame { Frame }
import ./glimpse { Glimpse, Glimpses }
import ./learner { Max }
import ./pairing { Pairing, SlotSet }
import ./probes { Indistinct, Name, Probe }
import ./reading { BadReading }
import ./receiver { Signal }
import ./search
import ./senders { Roster, max_senders }

// The senders that a name has in some pairing that fits.
pub data Doubt { name: Name, ids: List<Frame> }

pub type Unpaired = no_pairing | several_pairings(List<Doubt>)

pub fn learn(
  signal: Signal,
  seen: Glimpses,
  capture_seconds: Int,
  max_shown: Max,
  choice: Int?,
) -> Table {
  top = learner.top_of(seen.all.map(glimpse => glimpse.reading), max_shown)
  for glimpse in seen.all { check_usable(glimpse, capture_seconds, top) }

  names = names_in(seen.all)
  fields = search.candidates(signal.frame_size, top.units)
    .filter(field => pair(names, seen.all, field, top.places) is not none)
  if fields.is_empty() { fail Unpaired.no_pairing }
  moisture = learner.choose(fields, choice)
  if seen.roster.id_bits > moisture.start { fail Indistinct.reaches_moisture(moisture.start) }

  pairing = pair(names, seen.all, moisture, top.places) else never
  Table { signal, moisture, top, probes: settle(names, pairing, seen.roster) }
}

fn check_usable(glimpse: Glimpse, capture_seconds: Int, top: Amount) {
  require glimpse.reading.shown.places <= top.places

  reading = glimpse.reading
  if reading.shown.units_at(top.places) > top.units {
    fail BadReading { reading, problem: :above_max }
  }

  if reading.seconds > capture_seconds { fail BadReading { reading, problem: :too_late } }
  if glimpse.frames.all(frame => frame is none) { fail BadReading { reading, problem: :no_sender } }
}

// Returns each name once, in the order that they were first typed.
fn names_in(glimpses: [Glimpse]) -> List<Name> {
  var names = List<Name>()
  for glimpse in glimpses {
    if glimpse.reading.probe is some(name) { names.push_unique(name) }
  }

  names
}

// Returns a pairing that fits the field, if there's any.
fn pair(names: [Name], glimpses: [Glimpse], field: Field, places: Places) -> Pairing? {
  var pairing = Pairing.new()
  for name in names {
    if not pairing.add(options_for(name, glimpses, field, places)) { return none }
  }

  pairing
}

// Returns the senders from which the field gives every reading with this name.
fn options_for(name: Name, glimpses: [Glimpse], field: Field, places: Places) -> SlotSet {
  var options: SlotSet = [true; max_senders]
  for glimpse in glimpses {
    if glimpse.reading.probe != name { continue }
    units = glimpse.reading.shown.units_at(places)
    for slot in 0..max_senders {
      options[slot] =
        options[slot] and glimpse.frames[slot] is some(frame) and field.read(frame) == units
    }
  }

  options
}

// Gives each name its sender, unless some name could have several.
fn settle(names: [Name], pairing: Pairing, roster: Roster) -> List<Probe> {
  require names.size == pairing.slots.size

  var doubts = List<Doubt>()
  for at, name in names {
    ids = pairing.slots_for(at).map(slot => roster.slots[slot].id)
    if ids.size > 1 { doubts.push(Doubt { name, ids }) }
  }

  if not doubts.is_empty() { fail Unpaired.several_pairings(doubts) }
  List.filled_by(names.size, at => Probe {
    name: names[at],
    id: roster.slots[pairing.slots[at]].id,
  })
}
