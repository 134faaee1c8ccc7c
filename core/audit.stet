// Checks marks before anything is freed. Marking is proved never to keep too much, but not to keep
// enough. So that's checked here, and proved.stet shows that no play can leave marks that pass.

import bitset { BitSet }
import parallel
import ./heap { Heap }
import ./links { LinkPage }
import ./mark { Marks, are_least }
import ./term { Term, TermLists }
import ./things { player_slot }

// Returns the marks that a collection may rely on.
pub fn checked_marks(heap: Heap) -> Marks {
  claim are_closed(heap, result) and are_least(heap, result)

  marks = mark.mark(heap)
  if not passes(heap, marks) { panic("marking missed something that the player can reach") }
  marks
}

fn passes(heap: Heap, marks: Marks) -> Bool {
  claim if result { are_closed(heap, marks) }

  marks.kept.has(player_slot)
    and marks.kept.has(heap.here)
    and marks.kept.has_all(heap.held)
    and marks.kept.has_all(marks.changeable)
    and parallel.map(heap.links.pages, page => page_passes(heap.held, marks, page)).all(ok => ok)
}

fn page_passes(held: BitSet, marks: Marks, page: LinkPage) -> Bool {
  claim if result and marks.kept.has(player_slot) { page_stays_inside(held, marks, page) }

  // Most pages couldn't lead out of the marks even if all their links opened.
  if page.to.list().all(slot => marks.kept.has(slot))
      and page.effects.terms.list().all(effect => marks.is_obtainable(held, Term(effect))) {
    return true
  }

  for index in 0..page.size() {
    if not link_passes(held, marks, page, index) { return false }
  }

  true
}

fn are_obtainable(held: BitSet, marks: Marks, lists: TermLists, link: Int) -> Bool {
  claim result == all_obtainable(held, marks, lists, link)

  lists.all(link, term => marks.is_obtainable(held, term))
}

fn link_passes(held: BitSet, marks: Marks, page: LinkPage, index: Int) -> Bool {
  claim if result { stays_inside(held, marks, page, index) }

  if not page.is_usable(index) or not marks.kept.has(page.from.at(index)) { return true }
  if not are_obtainable(held, marks, page.needs, index) { return true }
  marks.kept.has(page.to.at(index)) and are_obtainable(held, marks, page.effects, index)
}

// The marks have all that's at hand, and no link that might open leads out of them.
pub spec fn are_closed(heap: Heap, marks: Marks) -> Bool {
  marks.kept.has(player_slot)
    and marks.kept.has(heap.here)
    and (every slot: Int {
      if heap.held.has(slot) or marks.changeable.has(slot) { marks.kept.has(slot) }
    })
    and every page in heap.links.pages { page_stays_inside(heap.held, marks, page) }
}

pub spec fn page_stays_inside(held: BitSet, marks: Marks, page: LinkPage) -> Bool {
  every index in 0..page.flags.size { stays_inside(held, marks, page, index) }
}

pub spec fn stays_inside(held: BitSet, marks: Marks, page: LinkPage, index: Int) -> Bool {
  if 0 <= index < page.flags.size
      and page.is_usable(index)
      and marks.kept.has(page.from.value(index))
      and all_obtainable(held, marks, page.needs, index) {
    marks.kept.has(page.to.value(index)) and all_obtainable(held, marks, page.effects, index)
  }
}

pub spec fn all_obtainable(held: BitSet, marks: Marks, lists: TermLists, link: Int) -> Bool {
  every at: Int {
    if lists.lists(link, at) { marks.is_obtainable(held, lists.value(at)) }
  }
}
