// Tells probes of the same make apart, by the id that their frames begin with.
import ./frame { Frame }

// A name has to be one word in the table, and to need no quotes in the log.
pub type Name = Text where is_name(it)

fn is_name(text: Str) -> Bool {
  not text.is_empty()
    and text.bytes.all(byte => byte.is_letter() or byte.is_digit() or byte is '-' | '_' | 128..=255)
    and text.char_list().all(char => not char.is_unsafe_to_print())
}

// The frames that begin with `id` come from this probe.
pub data Probe { name: Name, id: Frame }

// A named reading, and the whole frame that its burst sent.
pub data Sighting { name: Name, frame: Frame }

pub type IdBits = Int where 1 <= it <= 255

// The first is for an id whose size was guessed, and the rest for one whose size was given.
pub type Indistinct = no_id | shared_id(Name, Name) | two_ids(Name) | reaches_moisture(start: Int)

// Returns one Probe for each name.
pub fn identify(
  sightings: [Sighting],
  moisture_start: Int,
  id_bits: IdBits? = none,
) -> List<Probe> {
  // Each reading's own frame gets that reading's name.
  claim if succeeds {
    every sighting in sightings { gives_name(result, sighting.frame, sighting.name) }
  }

  // An id ends before the moisture begins.
  claim if succeeds {
    every probe in result { 1 <= probe.id.size <= moisture_start }
  }

  // With a size, an id is just that many bits of every reading with its name, and there's one.
  claim if succeeds and id_bits is some(size) {
    every probe in result {
      (any sighting in sightings { is_cut_from(probe, sighting, size) })
        and every sighting in sightings {
          if sighting.name == probe.name { sends(probe, sighting.frame) }
        }
    }
  }

  if sightings.is_empty() { return [] }
  size = match id_bits {
    some(given) => checked_size(sightings, moisture_start, given)
    none => guessed_size(sightings, moisture_start)
  }

  var probes = List<Probe>()
  for done, sighting in sightings {
    invariant every probe in probes {
      any x in sightings { is_cut_from(probe, x, size) }
    }

    invariant every x in sightings[..done] {
      any probe in probes { is_cut_from(probe, x, size) }
    }

    probes.push_unique(Probe { name: sighting.name, id: sighting.frame.first_bits(size) })
  }

  probes
}

fn checked_size(sightings: [Sighting], moisture_start: Int, size: IdBits) -> Int {
  claim succeeds == (size <= moisture_start and tells_apart(sightings, size))
  claim if succeeds { result == size }

  if size > moisture_start { fail Indistinct.reaches_moisture(moisture_start) }
  for a in sightings {
    for b in sightings {
      have_one_id = a.frame.shared_bits(b.frame) >= size
      if a.name == b.name and not have_one_id { fail Indistinct.two_ids(a.name) }
      if a.name != b.name and have_one_id { fail Indistinct.shared_id(a.name, b.name) }
    }
  }

  size
}

// Nothing marks where an id ends, and the bits after it, such as a temperature, may change later.
// So this takes just enough bits to tell the names apart, and then the rest of that byte if the
// readings agree on it, which keeps most strangers out.
fn guessed_size(sightings: [Sighting], moisture_start: Int) -> Int {
  claim if succeeds {
    1 <= result <= moisture_start and tells_apart(sightings, result)
  }

  var needed = 1, steady = moisture_start
  for done, a in sightings {
    invariant 1 <= needed, steady <= moisture_start
    invariant every x in sightings[..done], y in sightings { are_sorted_out(x, y, needed, steady) }

    for b in sightings {
      invariant every x in sightings[..done], y in sightings {
        are_sorted_out(x, y, needed, steady)
      }

      shared = a.frame.shared_bits(b.frame)
      if a.name == b.name { steady = min(steady, shared) } else { needed = max(needed, shared + 1) }
    }
  }

  if needed > steady { fail Indistinct.no_id }
  min(needed.round_up(8), steady)
}

spec fn tells_apart(sightings: [Sighting], size: Int) -> Bool {
  every a in sightings, b in sightings { are_sorted_out(a, b, size, size) }
}

// Two frames begin alike for `steady` bits if they have one name, and else differ within `needed`.
spec fn are_sorted_out(a: Sighting, b: Sighting, needed: Int, steady: Int) -> Bool {
  if a.name == b.name {
    a.frame.shared_bits(b.frame) >= steady
  } else {
    a.frame.shared_bits(b.frame) < needed
  }
}

spec fn is_cut_from(probe: Probe, sighting: Sighting, size: Int) -> Bool {
  probe.name == sighting.name and probe.id.size == size and sends(probe, sighting.frame)
}

pub spec fn sends(probe: Probe, frame: Frame) -> Bool { probe.id.bits().is_prefix_of(frame.bits()) }

// Whether a probe of this name sends the frame, and none of another name does.
pub spec fn gives_name(probes: [Probe], frame: Frame, name: Name) -> Bool {
  (any probe in probes { sends(probe, frame) }) and every probe in probes {
    if sends(probe, frame) { probe.name == name }
  }
}

pub fn sender_of(frame: Frame, probes: [Probe]) -> read Probe? {
  claim match result {
    some(probe) => probes.has(probe) and sends(probe, frame)
    none => every probe in probes { not sends(probe, frame) }
  }

  probes.first_where(probe => frame.shared_bits(probe.id) == probe.id.size)
}
