// Says where a collection moves each thing that it keeps.

import bitset { BitSet }
import ./column { Column }
import ./things { Slot }

// A kept thing's new slot is the number of kept things before it. Counting them in the mark bits
// takes a twentieth of the memory of a forwarding table, and so stays in the cache.
pub type Moves {
  words: List<u64>,
  kept_before_word: List<u32>,
  pub readonly kept: ProofOnly<BitSet>,
}
  claim are_words_of(@kept, @words)
  claim every number, count in @kept_before_word { count == rank(@kept, 64 * number) }

// How many of the slots before this one are kept.
pub spec fn rank(kept: BitSet, slot: Int) -> Int {
  opaque

  claim 0 <= result <= max(slot, 0)

  if slot <= 0 { 0 } else { rank(kept, slot - 1) + Int(is_in(kept, slot - 1)) }
}

pub spec fn is_in(set: BitSet, slot: Int) -> Bool { 0 <= slot <= u32.max_value() and set.has(slot) }

// A stretch of slots loses nothing, or everything, just if its count says so.
pub proof fn count_between(kept: BitSet, start: Int, end: Int) {
  require 0 <= start <= end
  decreases end
  claim 0 <= rank(kept, end) - rank(kept, start) <= end - start
  claim if rank(kept, end) == rank(kept, start) {
    every slot in start..end { not is_in(kept, slot) }
  }

  claim if rank(kept, end) - rank(kept, start) == end - start {
    every slot in start..end {
      is_in(kept, slot) and rank(kept, slot) == rank(kept, start) + slot - start
    }
  }

  if start < end { count_between(kept, start, end - 1) }
}

spec fn are_words_of(kept: BitSet, words: [u64]) -> Bool {
  every slot in 0..64 * words.size {
    slot > u32.max_value() or kept.has(slot) == has_bit(words[slot / 64], slot % 64)
  }
}

proof fn count_in_word(kept: BitSet, words: [u64], number: Int, bits: Int) {
  require are_words_of(kept, words), 0 <= number < words.size, 0 <= bits <= 64, number < 1 << 26
  decreases bits
  claim rank(kept, 64 * number + bits) == rank(kept, 64 * number) + count_ones(words[number], bits)

  if bits > 0 { count_in_word(kept, words, number, bits - 1) }
}

pub simd fn Moves.new(kept: BitSet, thing_count: Size) -> Moves {
  claim identical(result.kept, kept)

  var words = copy kept.key(), total: u32 = 0
  words.grow_to(thing_count / 64 + 1, 0)
  var kept_before_word = List.filled(words.size, total)
  for number in 0..Slot(64 * words.size) / 64 {
    invariant kept_before_word.size == words.size and total == rank(kept, 64 * number)

    proof count_in_word(kept, words, number, 64)
    kept_before_word[number] = total
    total += u32(words[number].count_ones())
  }

  Moves { words, kept_before_word, kept: proof_only(kept) }
}

pub inline fn Moves.is_kept(self, slot: Slot) -> Bool {
  claim result == @kept.has(slot)

  (@words[slot / 64] >> (slot % 64)) & 1 == 1
}

inline fn Moves.kept_before(self, slot: Slot) -> Slot {
  claim result == rank(@kept, slot)

  word = @words[slot / 64]
  proof count_in_word(@kept, @words, slot / 64, slot % 64)
  @kept_before_word[slot / 64] + u32(ones_below(word, slot % 64))
}

inline fn ones_below(word: u64, bits: Int) -> Int {
  require 0 <= bits < 64
  claim result == count_ones(word, bits)

  earlier = word & ((u64(1) << bits) - 1)
  prove every k in 0..=64 { count_ones(earlier, k) == count_ones(word, min(k, bits)) }
  earlier.count_ones()
}

pub inline fn Moves.new_slot(self, slot: Slot) -> Slot {
  require @is_kept(slot)
  claim @kept.has(slot) and result == rank(@kept, slot)

  @kept_before(slot)
}

// Returns how many of the things in start..end are kept.
pub fn Moves.kept_in(self, start: Slot, end: Slot) -> Size {
  claim result == rank(@kept, end) - rank(@kept, start)

  @kept_before(end) - @kept_before(start)
}

// Returns the new slots of those of a set that are kept.
pub fn Moves.new_set(self, slots: BitSet) -> BitSet {
  claim is_moved_set(@kept, slots, result)

  var after = BitSet.new()
  for slot in slots.iter() {
    invariant every other: Slot {
      if @kept.has(other) {
        after.has(rank(@kept, other)) == (slots.has(other) and not _rest.has(other))
      }
    }

    prove every other: Slot {
      if @kept.has(other) and is_in(@kept, slot) and other != slot {
        rank(@kept, other) != rank(@kept, slot)
      }
    } by {
      stays_apart(@kept, other, slot)
    }

    if @is_kept(Slot(slot)) { after.add(@new_slot(Slot(slot))) }
  }

  after
}

// Each kept thing is in the new set just if it was in the old.
pub spec fn is_moved_set(kept: BitSet, before: BitSet, after: BitSet) -> Bool {
  every slot: Slot {
    if kept.has(slot) { after.has(rank(kept, slot)) == before.has(slot) }
  }
}

// No two kept things get the same slot.
pub proof fn stays_apart(kept: BitSet, one: Int, other: Int) {
  require is_in(kept, one), is_in(kept, other)
  claim (rank(kept, one) == rank(kept, other)) == (one == other)
}

// In the rest of this file, each number is a slot times `scale`, plus a remainder. So it suits
// terms too.
type Scale = u32 where 1 <= it <= 2

pub spec fn moved(kept: BitSet, number: u32, scale: Scale) -> u32 {
  if scale == 1 { u32(rank(kept, number)) } else { u32(2 * rank(kept, number / 2) + number % 2) }
}

pub spec fn are_kept(kept: BitSet, numbers: [u32], scale: Scale) -> Bool {
  every number in numbers {
    kept.has(if scale == 1 { number } else { number / 2 })
  }
}

pub spec fn are_moved(kept: BitSet, before: [u32], after: [u32], scale: Scale) -> Bool {
  after.size == before.size and every n, number in before { after[n] == moved(kept, number, scale) }
}

// Whether everything is kept from the lowest of some numbers to the highest.
inline fn Moves.spans_no_gap(self, low: Slot, high: Slot) -> Bool {
  claim if result {
    every slot in low..=high {
      @kept.has(slot) and rank(@kept, slot) == rank(@kept, low) + slot - low
    }
  }

  prove if low <= high and rank(@kept, high + 1) - rank(@kept, low) == high + 1 - low {
    every slot in low..=high {
      @kept.has(slot) and rank(@kept, slot) == rank(@kept, low) + slot - low
    }
  }

  @kept_in(low, high + 1) == high + 1 - low
}

pub inline fn Moves.keeps_all(self, column: Column, scale: Scale) -> Bool {
  claim if result { are_kept(@kept, column.numbers(), scale) }

  (low, high) = column.bounds() else return true
  @spans_no_gap(low / scale, high / scale) or column.list().all(number => @is_kept(number / scale))
}

pub inline fn Moves.renumber(self, edit column: Column, scale: Scale) {
  claim are_moved(@kept, (old column).numbers(), column.numbers(), scale)

  (low, high) = column.bounds() else return
  if @spans_no_gap(low / scale, high / scale) {
    return column.lower_by((low / scale - @new_slot(low / scale)) * scale)
  }

  var numbers = column.list()
  for edit number in numbers { number = @new_slot(number / scale) * scale + number % scale }
  column = Column.of(numbers, least_width: 1)
}
