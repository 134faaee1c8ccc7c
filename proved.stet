// This file is only here for its proofs, and the package's users can't import it.

import bitset { BitSet }
import ./core/audit { are_closed, checked_marks }
import ./core/heap { Heap }
import ./core/links { LinkPage, Place }
import ./core/mark { Marks }
import ./core/play
import ./core/term { TermLists }
import ./core/things { player_slot }

// Marks a world as a collection would, frees nothing, and plays on. Whatever moves are tried, the
// player is never at a thing that would have been freed, and never holds one.
pub fn mark_then_play(edit heap: Heap, moves: [Place]) -> Marks {
  claim result.kept.has(heap.here)
  claim every slot: Int {
    if heap.held.has(slot) { result.kept.has(slot) }
  }

  // Nor does a lock that was given up on ever open.
  claim every slot: Int {
    result.changeable.has(slot) or heap.held.has(slot) == (old heap).held.has(slot)
  }

  marks = checked_marks(heap)
  for place in moves {
    // The marks were made once, and are still closed after each move.
    invariant are_closed(heap, marks)

    try_move(edit heap, marks, place)
  }

  marks
}

fn try_move(edit heap: Heap, marks: Marks, place: Place) {
  proved require are_closed(heap, marks)
  claim are_closed(heap, marks)
  claim every slot: Int {
    marks.changeable.has(slot) or heap.held.has(slot) == (old heap).held.has(slot)
  }

  play.follow(edit heap, place) catch _ {}
}

// A key behind its own door opens nothing. Take any things, such as a vault and its key, that
// aren't at hand, and that no link leads to or gives unless it leaves one of them or needs one of
// them. None of them is kept, however large the world is and whatever the scouts guess.
pub fn mark_locked_in(heap: Heap, locked_in: BitSet) -> Marks {
  claim if is_locked_in(heap, locked_in) {
    every slot: Int { not (locked_in.has(slot) and result.kept.has(slot)) }
  }

  marks = checked_marks(heap)

  // The marks would still be closed without those things.
  var fewer = copy marks
  fewer.kept.remove_all(locked_in)
  fewer.changeable.remove_all(locked_in)
  prove if is_locked_in(heap, locked_in) { are_closed(heap, fewer) }
  marks
}

spec fn is_locked_in(heap: Heap, things: BitSet) -> Bool {
  not things.has(player_slot)
    and not things.has(heap.here)
    and (every slot: Int { not (things.has(slot) and heap.held.has(slot)) })
    and every page in heap.links.pages {
      every index in 0..page.flags.size {
        if page.is_usable(index)
            and (things.has(page.to.value(index)) or has_one_of(things, page.effects, index)) {
          things.has(page.from.value(index)) or has_one_of(things, page.needs, index)
        }
      }
    }
}

// Whether one of a link's terms says that the player has one of these things.
spec fn has_one_of(things: BitSet, lists: TermLists, link: Int) -> Bool {
  any at: Int {
    lists.lists(link, at) and lists.value(at).is_held() and things.has(lists.value(at).slot())
  }
}
