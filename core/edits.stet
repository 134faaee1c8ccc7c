// Carries out a game's edits on the heap. leftbehind.stet has already refused those that it should.

import ./heap { Heap, max_links }
import ./ids { Fact, Id, LinkId }
import ./links { Place, hidden_flag, late_flag, once_flag, removed_flag }
import ./play
import ./term { Term }
import ./things { Slot }
import ./waived {
  has_lost_only, locks_nothing, making_ordinary_locks_nothing, waiving_locks_nothing,
}

// Whether there's an id left for a link, and room for its terms.
pub inline fn has_room_for_link(heap: Heap, needs: [Fact], effects: [Fact]) -> Bool {
  if u32(heap.next_link_id) == max_links { return false }

  // A fact about a freed thing has no term, but that's only worth looking up near the limit.
  room = u32.max_value() - heap.links.term_count
  needs.size + effects.size <= room or count_terms(heap, needs) + count_terms(heap, effects) <= room
}

fn count_terms(heap: Heap, facts: [Fact]) -> Size {
  facts.count(fact => heap.term_for(fact) is not none)
}

// The link is late if it needs the player to have a thing that was freed.
pub inline fn add_link(
  edit heap: Heap,
  from: Slot,
  label: Str,
  to: Slot,
  needs: [Fact],
  effects: [Fact],
  is_once: Bool,
  is_hidden: Bool,
) -> LinkId {
  claim if (old heap).is_sound() { heap.is_sound() }

  var freed_keys = List<Id>()
  for need in needs {
    if need is :has(key) and heap.slot_of(key) is none { freed_keys.push(key) }
  }

  id = heap.next_link_id
  is_late = not freed_keys.is_empty()
  flags = u8(is_late) * late_flag + u8(is_once) * once_flag + u8(is_hidden) * hidden_flag
  roster = heap.things.roster
  place = heap.links.push(id, flags, from, to, label, (edit all_needs, edit all_effects) => {
    all_needs.push_facts(needs, roster)
    all_effects.push_facts(effects, roster)
  })

  prove if (old heap).is_sound() {
    heap.links.has_added((old heap).links, place, from, is_hidden)
  }

  heap.outlets.add(
    from,
    place,
    is_hidden,
    heap.held,
    proof_only((old heap).links),
    proof_only(heap.links),
  )
  if is_late { heap.late_doors.add(id, freed_keys) }
  heap.next_link_id += 1
  id
}

// If it's a sealed door, it stops ruling out its need.
pub inline fn remove_link(edit heap: Heap, id: LinkId) {
  place = heap.links.place_of_existing(id) else return
  play.retire(edit heap, place, removed_flag)
  seal = heap.seals.of_door(id) else return
  if heap.slot_of(seal.need.thing()) is some(slot) { heap.ruled_out.lift_door(slot) }
}

pub inline fn make(edit heap: Heap, effect: Term) {
  play.make_true(edit heap.held, edit heap.outlets, heap.links, effect)
}

// Takes a need from the link with this id, which is at that place and isn't gone or sealed.
pub fn waive(edit heap: Heap, id: LinkId, place: Place, need: Fact) {
  spec before = old heap
  proved require heap.is_sound() and heap.links.place_of(id) == place
  claim heap.is_sound()
  claim has_lost_only(before, heap, id, need)
  claim locks_nothing(before.held, before.links, heap.links)

  if heap.term_for(need) is some(term) {
    heap.links.remove_need(place, term)
    proof waiving_locks_nothing(before.held, before.links, heap.links, place, term)
  } else if heap.links.pages[place.page].is_late(place.index) and need is :has(key) {
    has_keys_left = heap.late_doors.waive(id, key)
    if has_keys_left { return }
    heap.links.make_ordinary(place)
    proof making_ordinary_locks_nothing(before.held, before.links, heap.links, place)
  }
}
