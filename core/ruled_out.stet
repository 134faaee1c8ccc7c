// The facts that no edit may make true, since a door that was sealed for want of one might then
// have opened if there had been no collection.
//
// Such a fact is false now. So it's enough to list the thing that it's about, which the player has
// to go on holding, or lacking. A freed thing isn't listed, since no edit can give it anyway.

import bitset { BitSet }
import ./play
import ./term { Term }
import ./things { Slot }

pub type RuledOut {
  // For each slot, how many doors still exist that were sealed on that thing's account. It's cut
  // short where the rest would be 0.
  door_counts: List<u32> = [],

  // A save of version 1 or 2 said that doors were sealed on these things' account, but not which
  // doors. So nothing ever lifts these.
  pub readonly for_good: BitSet,
}

pub fn RuledOut.new(take for_good: BitSet) -> RuledOut { RuledOut { for_good } }

pub fn RuledOut.add_for_good(edit self, slot: Size) { @for_good.add(slot) }

pub inline fn RuledOut.has(self, held: BitSet, term: Term) -> Bool {
  @has_by_door(held, term) or @has_for_good(held, term)
}

pub inline fn RuledOut.has_by_door(self, held: BitSet, term: Term) -> Bool {
  (@door_counts.get(term.slot()) else 0) > 0 and not play.is_true(held, term)
}

pub inline fn RuledOut.has_for_good(self, held: BitSet, term: Term) -> Bool {
  @for_good.has(term.slot()) and not play.is_true(held, term)
}

pub fn RuledOut.counts_no_door(self) -> Bool { @door_counts.is_empty() }

// Takes the slot that each sealed door's need is about. Those may be all over memory, and a loop
// that does nothing else can wait for several at once.
pub fn RuledOut.count_doors(edit self, slots: [Slot]) {
  highest = slots.max() else return
  @door_counts.grow_to(highest + 1, 0)
  for slot in slots { @door_counts[slot] += 1 }
}

// Call this once for a door that was counted, as it's removed.
pub fn RuledOut.lift_door(edit self, slot: Slot) { @door_counts[slot] -= 1 }
