// Checks marks before anything is freed. Marking is tuned for speed and isn't proved, but
// proved.stet shows that no play can leave marks that pass this check.

import ./heap { Heap, Link, Term }
import ./mark { Marks }
import ./things { player_slot }

// Returns the marks that a collection may rely on.
pub fn checked_marks(heap: Heap) -> Marks {
  claim are_closed(heap, result)

  marks = mark.mark(heap)
  if not passes(heap, marks) { panic("marking missed something that the player can reach") }
  marks
}

fn passes(heap: Heap, marks: Marks) -> Bool {
  claim if result { are_closed(heap, marks) }

  marks.kept.has(player_slot)
    and marks.kept.has(heap.here)
    and marks.kept.has_all(heap.held)
    and marks.kept.has_all(marks.changeable)
    and heap.links.all(link => link_passes(heap, marks, link))
}

fn link_passes(heap: Heap, marks: Marks, link: Link) -> Bool {
  claim if result { stays_inside(heap, marks, link) }

  if link.status is not :usable or not marks.kept.has(link.from) { return true }
  if not heap.needs(link).all(need => marks.is_obtainable(heap, need)) { return true }
  marks.kept.has(link.to) and heap.effects(link).all(effect => marks.is_obtainable(heap, effect))
}

// The marks have all that's at hand, and no link that might open leads out of them.
pub spec fn are_closed(heap: Heap, marks: Marks) -> Bool {
  marks.kept.has(player_slot)
    and marks.kept.has(heap.here)
    and (every slot: Int {
      if heap.held.has(slot) or marks.changeable.has(slot) { marks.kept.has(slot) }
    })
    and every link in heap.links { stays_inside(heap, marks, link) }
}

pub spec fn stays_inside(heap: Heap, marks: Marks, link: Link) -> Bool {
  if link.status is :usable
      and marks.kept.has(link.from)
      and all_obtainable(heap, marks, link.start, link.middle) {
    marks.kept.has(link.to) and all_obtainable(heap, marks, link.middle, link.end)
  }
}

pub spec fn all_obtainable(heap: Heap, marks: Marks, start: Int, end: Int) -> Bool {
  every at, term in heap.terms {
    if start <= at < end { marks.is_obtainable(heap, term) }
  }
}
