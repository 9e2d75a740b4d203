// Gives each name a different sender, without trying every way to. Names are just numbers here.
import ./senders { Slot, max_senders }

pub type SlotSet = [Bool; max_senders]

pub fn only(slot: Slot) -> SlotSet {
  var set: SlotSet = [false; max_senders]
  set[slot] = true
  set
}

// Whether each name has one of its options, and no two have the same.
pub spec fn is_pairing(slots: [Slot], options: [SlotSet]) -> Bool {
  slots.size == options.size
    and (every name in 0..slots.size { options[name][slots[name]] })
    and are_different(slots)
}

pub spec fn are_different(slots: [Slot]) -> Bool {
  every a in 0..slots.size, b in 0..slots.size { a == b or slots[a] != slots[b] }
}

spec fn could_have(name: Size, slot: Slot, options: [SlotSet]) -> Bool {
  any slots: List<Slot> { is_pairing(slots, options) and slots.get(name) == slot }
}

// For each name, the senders that it may have, and the one that it has for now.
pub type Pairing { pub readonly options: List<SlotSet> = [], pub readonly slots: List<Slot> = [] }
  claim is_pairing(@slots, @options)

pub fn Pairing.new() -> Pairing { Pairing {} }

// Adds a name that may have any of these senders. Returns false if the other names need them all.
pub fn Pairing.add(edit self, options: SlotSet) -> Bool {
  claim if result { @options == old @options + [options] }
  claim every other: List<Slot> {
    if is_pairing(other, old @options + [options]) { result }
  } by {
    prove is_pairing(other[..other.size - 1], old @options)
  }

  slot = @free_one_of(options) else return false
  @options.push(options)
  @slots.push(slot)
  true
}

// Returns the senders that this name has in some pairing.
pub fn Pairing.slots_for(self, name: Size) -> SlotSet {
  require name < @slots.size
  claim every other: List<Slot> {
    if is_pairing(other, @options) { result[other[name]] }
  }

  claim every slot in 0..max_senders {
    if result[slot] { could_have(name, slot, @options) }
  }

  var others = @without(name), possible: SlotSet = [false; max_senders]
  prove every other: List<Slot> {
    if is_pairing(other, @options) {
      is_pairing(other.without(name), others.options) and not other.without(name).has(other[name])
    }
  }

  for slot in 0..max_senders {
    if @options[name][slot] and others.free_one_of(only(slot)) is not none {
      proof rejoins(@options, name, slot, others.slots)
      possible[slot] = true
    }
  }

  possible
}

fn Pairing.without(self, name: Size) -> Pairing {
  require name < @slots.size
  claim result.options == @options.without(name)

  Pairing {
    options: @options[..name] + @options[name + 1..],
    slots: @slots[..name] + @slots[name + 1..],
  }
}

// Moves names to other senders until one of `wanted` has no name, and returns that one.
fn Pairing.free_one_of(edit self, wanted: SlotSet) -> Slot? {
  claim @options == old @options
  claim if result is some(slot) { wanted[slot] and not @slots.has(slot) }

  // It only gives up if every pairing uses them all.
  claim every other: List<Slot>, slot: Slot {
    if result is none and is_pairing(other, @options) and wanted[slot] { other.has(slot) }
  }

  var tried: SlotSet = [false; max_senders]
  freed = @free_untried(wanted, edit tried)
  prove every other: List<Slot>, slot: Slot {
    if freed is none and is_pairing(other, @options) and wanted[slot] { other.has(slot) }
  } by {
    dead_ends_are_used_up(self, tried, other, slot)
  }

  freed
}

// This is the search for an augmenting path. It tries no sender twice, which keeps it quick, and
// limits its depth to the number of senders.
fn Pairing.free_untried(edit self, wanted: SlotSet, edit tried: SlotSet) -> Slot? {
  claim @options == old @options
  claim if result is some(slot) {
    wanted[slot] and not (old tried)[slot] and not @slots.has(slot)
  }

  // No name moves to or from a sender that had been tried.
  claim every name in 0..@slots.size {
    @slots[name] == (old @slots)[name]
      or not ((old tried)[@slots[name]] or (old tried)[(old @slots)[name]])
  }

  claim if result is none {
    @slots == old @slots
      and is_within(old tried, tried)
      and is_within(wanted, tried)
      and @are_dead_ends(tried, old tried)
  }

  for slot in 0..max_senders {
    invariant is_within(old tried, tried) and @are_dead_ends(tried, old tried)

    if not wanted[slot] or tried[slot] { continue }
    tried[slot] = true
    holder = @slots.find(slot) else return slot
    if @free_untried(@options[holder], edit tried) is some(other) {
      @slots[holder] = other
      return slot
    }
  }

  none
}

proof fn rejoins(options: [SlotSet], name: Size, slot: Slot, others: [Slot]) {
  require name < options.size <= 1 << 48, options[name][slot]
  require is_pairing(others, options.without(name)), not others.has(slot)
  claim could_have(name, slot, options)

  slots = others[..name] + [slot] + others[name..]
  prove is_pairing(slots, options) and slots.get(name) == slot
}

spec fn is_within(inner: SlotSet, outer: SlotSet) -> Bool {
  every slot in 0..max_senders { outer[slot] or not inner[slot] }
}

// Whether each sender that was tried since `before` has a name, whose options were all tried.
spec fn Pairing.are_dead_ends(self, tried: SlotSet, before: SlotSet) -> Bool {
  (every slot in 0..max_senders {
    if tried[slot] and not before[slot] { @slots.has(slot) }
  })
    and every name in 0..@slots.size {
      if tried[@slots[name]] and not before[@slots[name]] { is_within(@options[name], tried) }
    }
}

// Those names have only as many senders between them as they need, so any pairing uses each one.
proof fn dead_ends_are_used_up(pairing: Pairing, tried: SlotSet, other: [Slot], slot: Slot) {
  require pairing.are_dead_ends(tried, [false; max_senders])
  require is_pairing(other, pairing.options), tried[slot]
  claim other.has(slot)

  names = range_list(0, other.size).filter(name => tried[pairing.slots[name]])
  held = names.map(name => pairing.slots[name])
  prove every each: Slot {
    if tried[each] { held.has(each) }
  } by {
    if pairing.slots.find(each) is some(name) { prove names.has(name) }
  }

  pigeonhole(names, name => other[name], held)
}
