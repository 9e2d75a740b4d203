// Tells probes of the same make apart, by the id that their frames begin with.
import ./frame { Frame }

// A name has to be one word in the table, and to need no quotes in the log.
pub type Name = Text where is_name(it)

fn is_name(text: Str) -> Bool {
  not text.is_empty()
    and text.bytes.all(byte => byte.is_letter() or byte.is_digit() or byte is '-' | '_' | 128..=255)
    and text.char_list().all(char => not char.is_unsafe_to_print())
}

// The frames that begin with `id` come from this probe.
pub data Probe { name: Name, id: Frame }

pub data Indistinct {}

// Takes a whole frame for each named reading, and returns one Probe for each name.
//
// Nothing marks where an id ends, and the bits after it, such as a temperature, may change later.
// So this takes just enough bits to tell the names apart, and then the rest of that byte if the
// readings agree on it, which keeps most strangers out.
pub fn identify(sightings: [Probe], moisture_start: Int) -> List<Probe> {
  if sightings.is_empty() { return [] }
  var needed = 1, steady = moisture_start
  for a in sightings {
    for b in sightings {
      shared = a.id.shared_bits(b.id)
      if a.name == b.name { steady = min(steady, shared) } else { needed = max(needed, shared + 1) }
    }
  }

  if needed > steady { fail Indistinct {} }
  size = min(needed.round_up(8), steady)
  var probes = List<Probe>()
  for sighting in sightings {
    probes.push_unique(Probe { ..sighting, id: sighting.id.first_bits(size) })
  }

  probes
}

pub fn sender_of(frame: Frame, probes: [Probe]) -> read Probe? {
  probes.first_where(probe => frame.shared_bits(probe.id) == probe.id.size)
}
