// Says what marking is allowed to keep, for the proof that it keeps no more than it must.
//
// A mark is *earned* if all closed marks have it, so that no safe way of marking by these rules
// could leave it out. What's at hand is earned, and so is all that a link gives once its place and
// its needs are. The marker's proof only has to show that it never marks anything else.

import ./audit { are_closed }
import ./heap { Heap }
import ./links { LinkPage }
import ./mark { Marks }
import ./marker { can_hold_bit, can_lack_bit, kept_bit }
import ./term { Term }
import ./things { player_slot }

pub spec fn must_keep(heap: Heap, slot: Int) -> Bool {
  opaque

  every marks: Marks {
    if are_closed(heap, marks) { marks.kept.has(slot) }
  }
}

pub spec fn must_allow(heap: Heap, slot: Int, is_held: Bool) -> Bool {
  opaque

  every marks: Marks {
    if are_closed(heap, marks) { marks.changeable.has(slot) or heap.held.has(slot) == is_held }
  }
}

pub spec fn must_obtain(heap: Heap, term: Term) -> Bool {
  must_allow(heap, term.slot(), term.is_held())
}

pub spec fn is_earned(heap: Heap, slot: Int, state: u8) -> Bool {
  (state & kept_bit == 0 or must_keep(heap, slot))
    and (state & can_lack_bit == 0 or must_allow(heap, slot, false))
    and (state & can_hold_bit == 0 or must_allow(heap, slot, true))
}

pub proof fn joins_earned(heap: Heap, slot: Size, state: u8, bits: u8) {
  claim if is_earned(heap, slot, state) and is_earned(heap, slot, bits) {
    is_earned(heap, slot, state | bits)
  }

  // Taking one bit at a time keeps the search short.
  prove ((state | bits) & kept_bit == 0) == (state & kept_bit == 0 and bits & kept_bit == 0) by bits

  // The same goes for being able to lack the thing.
  prove ((state | bits) & can_lack_bit == 0)
    == (state & can_lack_bit == 0 and bits & can_lack_bit == 0) by bits

  // And for being able to hold it.
  prove ((state | bits) & can_hold_bit == 0)
    == (state & can_hold_bit == 0 and bits & can_hold_bit == 0) by bits
}

pub spec fn are_earned(heap: Heap, states: [u8]) -> Bool {
  every slot, state in states { is_earned(heap, slot, state) }
}

// A link's place and all its needs are earned.
pub spec fn must_open(heap: Heap, page: LinkPage, index: Int) -> Bool {
  0 <= index < page.flags.size
    and page.is_usable(index)
    and must_keep(heap, page.from.value(index))
    and every at: Int {
      if page.needs.lists(index, at) { must_obtain(heap, page.needs.value(at)) }
    }
}

pub spec fn gives_what_is_earned(heap: Heap, page: LinkPage, index: Int) -> Bool {
  must_keep(heap, page.to.value(index)) and every at: Int {
    if page.effects.lists(index, at) {
      effect = page.effects.value(at)
      must_obtain(heap, effect) and (not effect.is_held() or must_keep(heap, effect.slot()))
    }
  }
}

pub spec fn passes_it_on(heap: Heap, page: LinkPage) -> Bool {
  every index: Int {
    if must_open(heap, page, index) { gives_what_is_earned(heap, page, index) }
  }
}

pub proof fn what_is_at_hand_is_earned(heap: Heap) {
  claim must_keep(heap, player_slot) and must_keep(heap, heap.here)
  claim every slot: Int { must_allow(heap, slot, heap.held.has(slot)) }
  claim every slot: Int {
    if heap.held.has(slot) { must_keep(heap, slot) }
  }
}

pub proof fn links_pass_it_on(heap: Heap, number: Int) {
  require 0 <= number < heap.links.pages.size
  claim passes_it_on(heap, heap.links.pages[number])
}
