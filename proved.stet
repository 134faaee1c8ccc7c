// This file is only here for its proofs, and the package's users can't import it.

import ./core/audit { are_closed, checked_marks }
import ./core/heap { Heap }
import ./core/links { Place }
import ./core/mark { Marks }
import ./core/play

// Marks a world as a collection would, frees nothing, and plays on. Whatever moves are tried, the
// player is never at a thing that would have been freed, and never holds one.
pub fn mark_then_play(edit heap: Heap, moves: [Place]) -> Marks {
  claim result.kept.has(heap.here)
  claim every slot: Int {
    if heap.held.has(slot) { result.kept.has(slot) }
  }

  // Nor does a lock that was given up on ever open.
  claim every slot: Int {
    result.changeable.has(slot) or heap.held.has(slot) == (old heap).held.has(slot)
  }

  marks = checked_marks(heap)
  for place in moves {
    // The marks were made once, and are still closed after each move.
    invariant are_closed(heap, marks)

    try_move(edit heap, marks, place)
  }

  marks
}

fn try_move(edit heap: Heap, marks: Marks, place: Place) {
  proved require are_closed(heap, marks)
  claim are_closed(heap, marks)
  claim every slot: Int {
    marks.changeable.has(slot) or heap.held.has(slot) == (old heap).held.has(slot)
  }

  play.follow(edit heap, place) catch _ {}
}
