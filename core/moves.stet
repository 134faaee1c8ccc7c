// Says where a collection moves each thing that it keeps.

import bitset { BitSet }
import ./things { Slot }

// A kept thing's new slot is the number of kept things before it. Counting them in the mark bits
// takes a twentieth of the memory of a forwarding table, and so stays in the cache.
pub type Moves { words: List<u64>, kept_before_word: List<u32> }

pub simd fn Moves.new(kept: BitSet, thing_count: Size) -> Moves {
  var words = copy kept.key(), total: u32 = 0
  words.grow_to(thing_count / 64 + 1, 0)
  kept_before_word = words.map(word => replace(edit total, total + u32(word.count_ones())))
  Moves { words, kept_before_word }
}

pub inline fn Moves.is_kept(self, slot: Slot) -> Bool {
  (@words[slot / 64] >> (slot % 64)) & 1 == 1
}

inline fn Moves.kept_before(self, slot: Slot) -> Slot {
  earlier = @words[slot / 64] & ((u64(1) << (slot % 64)) - 1)
  @kept_before_word[slot / 64] + u32(earlier.count_ones())
}

pub inline fn Moves.new_slot(self, slot: Slot) -> Slot {
  require @is_kept(slot)

  @kept_before(slot)
}

// Returns how many of the things in start..end are kept.
pub fn Moves.kept_in(self, start: Slot, end: Slot) -> Size {
  @kept_before(end) - @kept_before(start)
}

// Returns the new slots of those of a set that are kept.
pub fn Moves.new_set(self, slots: BitSet) -> BitSet {
  var moved = BitSet.new()
  for slot in slots.iter() {
    if @is_kept(Slot(slot)) { moved.add(@new_slot(Slot(slot))) }
  }

  moved
}
