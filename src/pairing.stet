// Gives each name a different sender, without trying every way to. Names are just numbers here.
import ./senders { Slot, max_senders }

pub type SlotSet = [Bool; max_senders]

// For each name, the senders that it may have, and the one that it has for now.
pub type Pairing { pub readonly options: List<SlotSet> = [], pub readonly slots: List<Slot> = [] }
  claim @slots.size == @options.size

pub fn Pairing.new() -> Pairing { Pairing {} }

// Adds a name that may have any of these senders. Returns false if the other names need them all.
pub fn Pairing.add(edit self, options: SlotSet) -> Bool {
  slot = @free_one_of(options) else return false
  @options.push(options)
  @slots.push(slot)
  true
}

// Returns the senders that this name has in some pairing.
pub fn Pairing.slots_for(self, name: Size) -> List<Slot> {
  require name < @slots.size

  var others = copy self, possible = List<Slot>()
  _ = others.options.remove(name)
  _ = others.slots.remove(name)
  for slot in 0..max_senders {
    var only: SlotSet = [false; max_senders]
    only[slot] = true
    if @options[name][slot] and others.free_one_of(only) is not none { possible.push(slot) }
  }

  possible
}

// Moves names to other senders until one of `wanted` has no name, and returns that one.
fn Pairing.free_one_of(edit self, wanted: SlotSet) -> Slot? {
  var tried: SlotSet = [false; max_senders]
  @free_untried(wanted, edit tried)
}

// This is the search for an augmenting path. It tries no sender twice, which keeps it quick, and
// limits its depth to the number of senders.
fn Pairing.free_untried(edit self, wanted: SlotSet, edit tried: SlotSet) -> Slot? {
  for slot in 0..max_senders {
    if not wanted[slot] or tried[slot] { continue }
    tried[slot] = true
    holder = @slots.find(slot) else return slot
    if @free_untried(@options[holder], edit tried) is some(other) {
      @slots[holder] = other
      return slot
    }
  }

  none
}
