// This file is only here for its proofs, and the package's users can't import it.

import bitset { BitSet }
import ./core/audit { are_closed, checked_marks }
import ./core/heap { Heap }
import ./core/links {
  Link, LinkPage, Place, gone_flags, late_flag, moves_flag, sealed_flag, unusable_flags,
}
import ./core/mark { Marks }
import ./core/moves { is_moved_set, rank, stays_apart }
import ./core/play { Refusal, are_true, is_held_after, opens_by_its_needs }
import ./core/swept { moved_terms, survives, swept }
import ./core/term { Term, TermLists }
import ./core/things { Slot, player_slot }

// Marks a world as a collection would, frees nothing, and plays on. Whatever moves are tried, the
// player is never at a thing that would have been freed, and never holds one.
pub fn mark_then_play(edit heap: Heap, moves: [Place]) -> Marks {
  claim result.kept.has(heap.here)
  claim every slot: Int {
    if heap.held.has(slot) { result.kept.has(slot) }
  }

  // Nor does a lock that was given up on ever open.
  claim every slot: Int {
    result.changeable.has(slot) or heap.held.has(slot) == (old heap).held.has(slot)
  }

  marks = checked_marks(heap)
  for place in moves {
    // The marks were made once, and are still closed after each move.
    invariant are_closed(heap, marks)

    try_move(edit heap, marks, place)
  }

  marks
}

fn try_move(edit heap: Heap, marks: Marks, place: Place) {
  proved require are_closed(heap, marks)
  claim are_closed(heap, marks)
  claim every slot: Int {
    marks.changeable.has(slot) or heap.held.has(slot) == (old heap).held.has(slot)
  }

  play.follow(edit heap, place) catch _ {}
}

// A key behind its own door opens nothing. Take any things, such as a vault and its key, that
// aren't at hand, and that no link leads to or gives unless it leaves one of them or needs one of
// them. None of them is kept, however large the world is and whatever the scouts guess.
pub fn mark_locked_in(heap: Heap, locked_in: BitSet) -> Marks {
  claim if is_locked_in(heap, locked_in) {
    every slot: Int { not (locked_in.has(slot) and result.kept.has(slot)) }
  }

  marks = checked_marks(heap)

  // The marks would still be closed without those things.
  var fewer = copy marks
  fewer.kept.remove_all(locked_in)
  fewer.changeable.remove_all(locked_in)
  prove if is_locked_in(heap, locked_in) { are_closed(heap, fewer) }
  marks
}

spec fn is_locked_in(heap: Heap, things: BitSet) -> Bool {
  not things.has(player_slot)
    and not things.has(heap.here)
    and (every slot: Int { not (things.has(slot) and heap.held.has(slot)) })
    and every page in heap.links.pages {
      every index in 0..page.flags.size {
        if page.is_usable(index)
            and (things.has(page.to.value(index)) or has_one_of(things, page.effects, index)) {
          things.has(page.from.value(index)) or has_one_of(things, page.needs, index)
        }
      }
    }
}

// Whether one of a link's terms says that the player has one of these things.
spec fn has_one_of(things: BitSet, lists: TermLists, link: Int) -> Bool {
  any at: Int {
    lists.lists(link, at) and lists.value(at).is_held() and things.has(lists.value(at).slot())
  }
}

// Tries a link in a world that wasn't collected, and what the sweep made of it in one that was. The
// two are refused alike, or leave the player in the same place with the same things. `held` is what
// they held at the collection, so this is about any later move too.
pub fn move_in_both(
  edit whole: Heap,
  edit collected: Heap,
  held: BitSet,
  marks: Marks,
  place: Place,
  new_place: Place,
) -> (Refusal?, Refusal?) {
  proved require are_closed(whole, marks) and are_in_step(whole, collected, marks)
  proved require every slot: Int {
    marks.changeable.has(slot) or whole.held.has(slot) == held.has(slot)
  }

  proved require link_at(whole, place) is some(link)
    and link_at(collected, new_place) is some(new_link)
    and survives(link, marks)
    and identical(new_link, swept(link, held, marks))
  claim result.0 == result.1 and are_in_step(whole, collected, marks)
  claim whole.links.pages[place.page].exists(place.index)
    == collected.links.pages[new_place.page].exists(new_place.index)

  spec page = whole.links.pages[place.page]
  spec new_page = collected.links.pages[new_place.page]
  spec link = page.link(place.index)
  spec new_link = new_page.link(new_place.index)
  spec kept = marks.kept

  // The link is at hand in both or in neither, since no two things share a slot.
  proof stays_apart(kept, link.from, player_slot)
  proof stays_apart(kept, link.from, whole.here)
  proof flags_stay_or_seal(link.flags)
  prove new_link.flags & gone_flags == 0

  // It opens in both or in neither. If it became a stub, it's late or has a need that's still
  // false.
  proof opens_by_its_needs(whole.held, page, place.index)
  proof opens_by_its_needs(collected.held, new_page, new_place.index)
  spec may_open = link.flags & late_flag == 0
    and every need in link.needs { marks.is_obtainable(held, Term(need)) }
  prove if may_open {
    gives_only(kept, link.needs)
  } else {
    not play.can_open(whole.held, page, place.index) and not new_page.is_usable(new_place.index)
  }

  proof needs_are_met_alike(link.needs, kept, whole.held, collected.held)

  // If it opens, all that it gives was kept, so its effects do the same in both.
  proof page.effects.positions_agree(place.index)
  prove if play.can_open(whole.held, page, place.index) {
    kept.has(link.to) and gives_only(kept, link.effects)
  }

  prove every slot: Slot {
    if kept.has(slot) and gives_only(kept, link.effects) {
      is_held_after(link.effects, slot, whole.held.has(slot))
        == is_held_after(moved_terms(link.effects, kept), rank(kept, slot), whole.held.has(slot))
    }
  } by {
    effects_act_alike(link.effects, kept, slot, whole.held.has(slot))
  }

  (refusal(edit whole, place), refusal(edit collected, new_place))
}

// The player is in the same place and holds the same things.
spec fn are_in_step(whole: Heap, collected: Heap, marks: Marks) -> Bool {
  collected.here == rank(marks.kept, whole.here)
    and is_moved_set(marks.kept, whole.held, collected.held)
}

spec fn link_at(heap: Heap, place: Place) -> Link? {
  page = try heap.links.pages.get(place.page)
  if page.is_whole() { page.links().get(place.index) } else { none }
}

inline fn refusal(edit heap: Heap, place: Place) -> Refusal? {
  play.follow(edit heap, place) catch e { return e }
  none
}

// A sweep may take a link's moves_flag, seal it, or both.
proof fn flags_stay_or_seal(flags: u8) {
  spec still = flags & ~moves_flag
  claim still & gone_flags == flags & gone_flags
    and still & unusable_flags == flags & unusable_flags
  spec stub = (flags & ~late_flag) | sealed_flag
  spec still_stub = (still & ~late_flag) | sealed_flag
  claim stub & gone_flags == flags & gone_flags and still_stub & gone_flags == flags & gone_flags
  claim stub & unusable_flags != 0 and still_stub & unusable_flags != 0
  claim if flags & late_flag != 0 { flags & unusable_flags != 0 }
}

proof fn needs_are_met_alike(needs: [u32], kept: BitSet, held: BitSet, new_held: BitSet) {
  require is_moved_set(kept, held, new_held),
    every slot: Int {
      if held.has(slot) { kept.has(slot) }
    }

  decreases needs.size
  claim if gives_only(kept, needs) {
    are_true(held, needs) == are_true(new_held, moved_terms(needs, kept))
  }

  if needs.size > 0 {
    needs_are_met_alike(needs[..needs.size - 1], kept, held, new_held)
  }
}

// No term says that the player has a thing that wasn't kept.
spec fn gives_only(kept: BitSet, terms: [u32]) -> Bool {
  every term in terms { not Term(term).is_held() or kept.has(Term(term).slot()) }
}

proof fn effects_act_alike(effects: [u32], kept: BitSet, slot: Slot, was_held: Bool) {
  require kept.has(slot)
  decreases effects.size
  claim if gives_only(kept, effects) {
    is_held_after(effects, slot, was_held)
      == is_held_after(moved_terms(effects, kept), rank(kept, slot), was_held)
  }

  if effects.last() is some(last) {
    earlier = effects[..effects.size - 1]
    effects_act_alike(earlier, kept, slot, was_held)
    if kept.has(last / 2) { stays_apart(kept, slot, last / 2) }
  }
}
