// Carries out a game's edits on the heap. leftbehind.stet has already refused those that it should.

import ./heap { Heap }
import ./ids { Fact, LinkId }
import ./links { Place }
import ./waived {
  has_lost_only, locks_nothing, making_ordinary_locks_nothing, waiving_locks_nothing,
}

// Takes a need from the link with this id, which is at that place and isn't gone or sealed.
pub fn waive(edit heap: Heap, id: LinkId, place: Place, need: Fact) {
  spec before = old heap
  proved require heap.is_sound() and heap.links.place_of(id) == place
  claim heap.is_sound()
  claim has_lost_only(before, heap, id, need)
  claim locks_nothing(before.held, before.links, heap.links)

  if heap.term_for(need) is some(term) {
    heap.links.remove_need(place, term)
    proof waiving_locks_nothing(before.held, before.links, heap.links, place, term)
  } else if heap.links.pages[place.page].is_late(place.index) and need is :has(key) {
    has_keys_left = heap.late_doors.waive(id, key)
    if has_keys_left { return }
    heap.links.make_ordinary(place)
    proof making_ordinary_locks_nothing(before.held, before.links, heap.links, place)
  }
}
