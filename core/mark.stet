// Finds all that the player might still reach.
//
// The exact answer depends on the order of their moves, and can take exponential time to find. So
// marking supposes that a fact, once it can be made true, is true whenever it's needed. That errs
// only toward keeping things. Nothing is supposed before a marked link provides it, which is why a
// key behind its own door opens nothing.
//
// marker.stet does the marking. This file spreads it over several cores, by cutting the slots into
// stretches and sending a scout into each. A scout guesses that the things just before its stretch
// will be kept, and marks on from them. Its marks count only if the true ones turn out to have all
// that it guessed, so a wrong guess costs time and changes no answer.

import bitset { BitSet }
import masks
import parallel
import ./audit { are_closed }
import ./earned {
  are_earned, is_earned, joins_earned, must_allow, must_keep, what_is_at_hand_is_earned,
}
import ./heap { Heap }
import ./links { LinkPage }
import ./marker { can_hold_bit, can_lack_bit, kept_bit }
import ./play
import ./term { Term }
import ./things { player_slot }

pub data Marks {
  // The things that the player might be at or hold.
  kept: BitSet,

  // The things that they hold and might lose, or lack and might gain.
  changeable: BitSet,
}

pub inline fn Marks.is_obtainable(self, held: BitSet, term: Term) -> Bool {
  @changeable.has(term.slot()) or play.is_true(held, term)
}

// No closed marks have less.
pub spec fn are_least(heap: Heap, marks: Marks) -> Bool {
  every other: Marks {
    if are_closed(heap, other) {
      every slot: Int {
        (not marks.kept.has(slot) or other.kept.has(slot))
          and (not marks.changeable.has(slot) or other.changeable.has(slot))
      }
    }
  }
}

// Takes time in proportion to the things, links and terms.
pub fn mark(heap: Heap) -> Marks {
  claim are_least(heap, result)

  var states = starting_states(heap)
  unfinished = scout(heap, plan_stretches(heap.links.pages, heap.things.size()), edit states)
  _ = marker.run(heap, unfinished, edit states)
  marks = marks_from(states)
  prove every slot: Int {
    if marks.kept.has(slot) { must_keep(heap, slot) }
  }

  prove every slot: Int {
    if marks.changeable.has(slot) {
      must_allow(heap, slot, true) and must_allow(heap, slot, false)
    }
  }

  marks
}

// The result is padded to a multiple of 64.
fn starting_states(heap: Heap) -> List<u8> {
  claim are_earned(heap, result)

  proof what_is_at_hand_is_earned(heap)
  var states = List.filled(heap.things.size().round_up(64), can_lack_bit)
  for slot in heap.held.iter() {
    invariant every other, state in states { _rest.has(other) or is_earned(heap, other, state) }

    states[slot] = kept_bit | can_hold_bit
  }

  states[player_slot] |= kept_bit
  states[heap.here] |= kept_bit
  states
}

simd fn marks_from(states: [u8]) -> Marks {
  Marks {
    kept: slots_with(kept_bit, states),
    changeable: slots_with(can_lack_bit | can_hold_bit, states),
  }
}

inline fn slots_with(bits: u8, states: [u8]) -> BitSet {
  claim every slot: Int {
    if result.has(slot) { 0 <= slot < states.size and states[slot] & bits == bits }
  }

  var words = List<u64>()
  for number in 0..states.size / 64 {
    block = states[64 * number..64 * number + 64]
    words.push(masks.bitmask_x64(lane => block[lane] & bits == bits))
  }

  BitSet.of_words(words)
}

const scout_count = 4

// A smaller world is marked in less time than it takes to wake a core.
const least_pages_for_scouts = 16

// A scout guesses that the things in guess_start..start are kept, and marks these pages.
data Stretch { guess_start: Int, start: Int, pages: List<Int> }

// Returns no stretches if scouts wouldn't pay, as when links were added in no order.
fn plan_stretches(pages: [LinkPage], thing_count: Size) -> List<Stretch> {
  if pages.size < least_pages_for_scouts { return [] }
  length = thing_count.ceil_div(scout_count)
  spans = pages.map(page => page.from.bounds() else panic("no page is empty"))
  stretches = List.filled_by(scout_count, n => {
    (start, end) = (n * length, (n + 1) * length)

    // The guess covers the places that this stretch's first pages leave from. At the other end the
    // scout runs on for as long, so that it confirms the next one's guess.
    var guess_start = start, last = end
    for (low, high) in spans {
      if high - low > length { continue }
      if low < start <= high { guess_start = min(guess_start, low) }
      if low < end <= high { last = max(last, high) }
    }

    var numbers = List<Int>()
    for number, (low, high) in spans {
      if low <= last and high >= start { numbers.push(number) }
    }

    Stretch { guess_start, start, pages: numbers }
  })

  if stretches.any(stretch => 3 * stretch.pages.size > 2 * pages.size) { [] } else { stretches }
}

// The states that a scout gave the things from `start` on, and the pages that it finished.
data Findings { start: Size, states: List<u8>, finished: List<Int> }

// Adds the marks of each scout that guessed right. Returns the pages that may still have a link to
// open.
fn scout(heap: Heap, stretches: [Stretch], edit states: [u8]) -> List<Int> {
  spec was_earned = are_earned(heap, old states)
  claim if was_earned { are_earned(heap, states) }

  pages = heap.links.pages[..]
  findings = parallel.map(stretches, stretch => explore(heap, stretch, states))
  var is_finished = List.filled(pages.size, false)
  for n, found in findings {
    invariant if was_earned { are_earned(heap, states) }

    if not are_all_kept(states[stretches[n].guess_start..stretches[n].start]) { continue }

    // The guess is among the true marks, so it was earned, and so was all that followed from it.
    prove if was_earned {
      stretches[n].is_guessed_right(heap) and found.are_earned(heap)
    }

    found.add_to(edit states, proof_only(heap))
    for number in found.finished { is_finished[number] = true }
  }

  List.filled_by(pages.size, number => number).filter(number => not is_finished[number])
}

fn explore(heap: Heap, stretch: Stretch, states: [u8]) -> Findings {
  claim if are_earned(heap, states) and stretch.is_guessed_right(heap) { result.are_earned(heap) }

  var own = copy states
  for edit state in own[stretch.guess_start..stretch.start] { state |= kept_bit }
  finished = marker.run(heap, stretch.pages, edit own)

  // Only what changed is handed back, since other cores' memory is slow to read.
  start = own.common_prefix(states).size
  end = own.size - own[start..].common_suffix(states[start..]).size
  Findings { start, states: copy own[start..end], finished }
}

spec fn Stretch.is_guessed_right(self, heap: Heap) -> Bool {
  every slot in @guess_start..@start { must_keep(heap, slot) }
}

spec fn Findings.are_earned(self, heap: Heap) -> Bool {
  every at, state in @states { is_earned(heap, @start + at, state) }
}

simd fn are_all_kept(states: [u8]) -> Bool { states.all(state => state & kept_bit != 0) }

simd fn Findings.add_to(self, edit states: [u8], heap: ProofOnly<Heap>) {
  require @start + @states.size <= states.size
  spec were_earned = are_earned(heap, old states) and @are_earned(heap)
  claim if were_earned { are_earned(heap, states) }

  for at, state in @states {
    proof joins_earned(heap, @start + at, states[@start + at], state)  // This saves a long search.
    states[@start + at] |= state
  }
}
