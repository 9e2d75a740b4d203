fn set_of(slots: [Int]) -> SlotSet {
  var set: SlotSet = [false; max_senders]
  for slot in slots { set[slot] = true }
  set
}

fn list_of(set: SlotSet) -> List<Int> {
  List.filled_by(max_senders, slot => Int(slot)).filter(slot => set[slot])
}

// Returns the senders that each name has in some pairing, or none if there's no pairing.
fn possible(options: [List<Int>]) -> List<List<Int>>? {
  var pairing = Pairing.new()
  for slots in options {
    if not pairing.add(set_of(slots)) { return none }
  }

  List.filled_by(options.size, name => list_of(pairing.slots_for(name)))
}

test "a name gives way to a later one that has no other sender" {
  expect possible([[0, 1], [1, 2], [0]]) == some([[1], [2], [0]])
}

test "a name is settled if two names in doubt need its other senders" {
  expect possible([[0, 1, 2], [0, 1], [0, 1]]) == some([[2], [0, 1], [0, 1]])
}

test "twenty names may each have any of twenty senders, and one more has none" {
  twenty = List.filled_by(20, at => max_senders - 20 + at)
  expect possible(List.filled(20, twenty)) == List.filled(20, twenty)
  expect possible(List.filled(21, twenty)) is none
}

fn every_pairing(options: [List<Int>]) -> List<List<Int>> {
  last = options.last() else return [[]]
  every_pairing(options[..options.size - 1])
    .flat_map(before => last.filter(slot => not before.has(slot)).map(slot => before + [slot]))
}

// Each byte's low six bits say which senders a name may have.
type Masks = List<u8> where it.size <= 6

test "a name's senders are those that trying every pairing finds" (masks: Masks) {
  options = masks.map(mask => List.filled_by(6, at => Int(at)).filter(at => (mask >> at) & 1 == 1))
  pairings = every_pairing(options)
  expected = List.filled_by(
    options.size,
    name => options[name].filter(slot => pairings.any(slots => slots[name] == slot)),
  )

  expect possible(options) == if pairings.is_empty() { none } else { some(expected) }
}
