// Says what a waiver has to leave, and has the lemmas that show that it locks nothing.

import bitset { BitSet }
import ./column { without }
import ./heap { Heap }
import ./ids { Fact, LinkId }
import ./links { Link, LinkPage, Links, Place, are_whole, gone_flags, late_flag, sealed_flag }
import ./play { can_open, opens_by_its_needs }
import ./term { Term }

// Both ids are known, and the link is there and isn't gone or sealed.
pub spec fn is_waivable(heap: Heap, id: LinkId, need: Fact) -> Bool {
  id < heap.next_link_id
    and need.thing() < heap.next_id
    and heap.links.place_of(id) is some(place)
    and heap.links.pages[place.page].flags[place.index] & (gone_flags | sealed_flag) == 0
}

// The link has lost each copy of the need, and nothing else has changed.
pub spec fn has_lost_only(before: Heap, after: Heap, id: LinkId, need: Fact) -> Bool {
  opaque

  place = before.links.place_of(id) else return false
  if before.slot_of(need.thing()) is some(slot) {
    identical(after, Heap { ..before, links: after.links })
      and has_lost_need(before.links, after.links, place, Term.about(slot, need is :has(_)))
  } else if before.links.pages[place.page].is_late(place.index) and need is :has(key) {
    // It's an ordinary link just if that was its last freed key.
    identical(after, Heap { ..before, links: after.links, late_doors: after.late_doors })
      and after.late_doors.has_waived(before.late_doors, id, key)
      and if after.late_doors.keys.has(id) {
        identical(after.links, before.links)
      } else {
        has_become_ordinary(before.links, after.links, place)
      }
  } else {
    identical(after, before)
  }
}

// The link at a place has lost each copy of a need. No other link has changed, and nothing else
// about that one.
pub spec fn has_lost_need(before: Links, after: Links, place: Place, need: Term) -> Bool {
  after.pages.size == before.pages.size
    and after.first_ids == before.first_ids
    and every number, page in before.pages {
      after.pages[number].links().size == page.links().size and every index, link in page.links() {
        is_waived = number == place.page and index == place.index
        needs = if is_waived { without(link.needs, u32(need)) } else { link.needs }
        identical(after.pages[number].link(index), Link { ..link, needs })
      }
    }
}

// The link at a place is no longer late. No other link has changed, and nothing else about that
// one.
pub spec fn has_become_ordinary(before: Links, after: Links, place: Place) -> Bool {
  after.pages.size == before.pages.size
    and after.first_ids == before.first_ids
    and every number, page in before.pages {
      identical(after.pages[number], LinkPage { ..page, flags: after.pages[number].flags })
        and after.pages[number].flags.size == page.flags.size
        and every index, flags in page.flags {
          is_it = number == place.page and index == place.index
          after.pages[number].flags[index] == if is_it { flags & ~late_flag } else { flags }
        }
    }
}

// Each link that was open still is.
pub spec fn locks_nothing(held: BitSet, before: Links, after: Links) -> Bool {
  opaque

  after.pages.size == before.pages.size and every number, page in before.pages {
    every index in 0..page.flags.size {
      if can_open(held, page, index) { can_open(held, after.pages[number], index) }
    }
  }
}

pub proof fn waiving_locks_nothing(
  held: BitSet,
  before: Links,
  after: Links,
  place: Place,
  need: Term,
) {
  require are_whole(before.pages), are_whole(after.pages), has_lost_need(before, after, place, need)
  claim locks_nothing(held, before, after)

  prove every number, page in before.pages {
    every index in 0..page.flags.size {
      if can_open(held, page, index) { can_open(held, after.pages[number], index) }
    }
  } by {
    fewer_needs_stay_open(held, page, after.pages[number], index)
  }
}

pub proof fn making_ordinary_locks_nothing(
  held: BitSet,
  before: Links,
  after: Links,
  place: Place,
) {
  require has_become_ordinary(before, after, place)
  claim locks_nothing(held, before, after)
}

proof fn fewer_needs_stay_open(held: BitSet, before: LinkPage, after: LinkPage, index: Int) {
  require before.is_whole(), after.is_whole(), 0 <= index < min(before.flags.size, after.flags.size)
  require after.link(index).flags == before.link(index).flags
  require every need in after.link(index).needs { before.link(index).needs.has(need) }
  claim if can_open(held, before, index) { can_open(held, after, index) }

  opens_by_its_needs(held, before, index)
  opens_by_its_needs(held, after, index)
}
