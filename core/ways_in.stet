// Finds the links that keep a group of things, by marking a copy of the world in which every link
// to the group is removed. Those whose place and needs are still marked are the ways in.

part proofs/ways_in

import bitset { BitSet }
import ./audit { all_obtainable, are_closed, checked_marks, stays_inside }
import ./heap { Heap, differ_only_in_flags, is_usable_at }
import ./ids { Id }
import ./links { LinkPage, Links, Place, removed_flag, unusable_flags }
import ./mark { Marks, are_least }
import ./things { Things, player_slot }

// Returns them oldest first.
pub fn find(heap: Heap, group: BitSet) -> List<Place> {
  claim if is_out_of_hand(heap, group) { decide(result, heap, group) }

  cut = cut_off(heap, group)
  outside = checked_marks(cut)
  ways = open_entrances(heap, group, outside)
  proof ways_in_decide(heap, group, cut, outside, ways)
  ways
}

// Returns as much of the world as marking reads, with every link to a group removed.
fn cut_off(heap: Heap, group: BitSet) -> Heap {
  claim is_cut_off(heap, group, result)

  // Marking only counts the things, and their data may be large.
  var blanks = Things.new()
  for n in 0..heap.things.size() { blanks.push(Id(n), "", []) }
  pages = heap.links.pages.map(page => LinkPage { ..page, flags: flags_cut_off(page, group) })
  Heap { things: blanks, links: Links { ..heap.links, pages }, here: heap.here, held: heap.held }
}

fn flags_cut_off(page: LinkPage, group: BitSet) -> List<u8> {
  claim result.size == page.flags.size and every index, flags in result {
    (flags & unusable_flags == 0) == (page.is_usable(index) and not touches(group, page, index))
  }

  List.filled_by(page.size(), index => {
    if enters(group, page, index) { removed_flag } else { page.flags[index] }
  })
}

fn open_entrances(heap: Heap, group: BitSet, marks: Marks) -> List<Place> {
  claim are_listed_before(result, heap, group, marks, heap.links.pages.size, 0)

  var found = List<Place>()
  for number, page in heap.links.pages {
    for index in 0..page.size() {
      invariant are_listed_before(found, heap, group, marks, number, index)

      if enters(group, page, index) and may_open(heap.held, marks, page, index) {
        found.push(Place { page: u32(number), index: u16(index) })
      }
    }
  }

  found
}

// Whether a link leads to or gives one of the group. One that leaves the group and doesn't move the
// player counts too, which is harmless, since its place is never marked.
fn enters(group: BitSet, page: LinkPage, index: Int) -> Bool {
  claim result == touches(group, page, index)

  group.has(page.to.at(index))
    or not page.effects.all(index, effect => not (effect.is_held() and group.has(effect.slot())))
}

fn may_open(held: BitSet, marks: Marks, page: LinkPage, index: Int) -> Bool {
  claim result == is_supplied(held, marks, page, index)

  page.is_usable(index)
    and marks.kept.has(page.from.at(index))
    and page.needs.all(index, need => marks.is_obtainable(held, need))
}

// Once any of these links have been removed, a collection frees the group just if none is left.
spec fn decide(ways: [Place], heap: Heap, group: BitSet) -> Bool {
  every later: Heap {
    every marks: Marks {
      if lacks_only(later, heap, ways) and are_closed(later, marks) and are_least(later, marks) {
        keeps_any(marks, group) == any place in ways { is_usable_at(later, place) }
      }
    }
  }
}

spec fn is_out_of_hand(heap: Heap, group: BitSet) -> Bool {
  every slot: Int {
    if group.has(slot) {
      slot != player_slot and slot != heap.here and not heap.held.has(slot)
    }
  }
}

spec fn keeps_any(marks: Marks, group: BitSet) -> Bool {
  any slot: Int { group.has(slot) and marks.kept.has(slot) }
}

// Some of these links may have been removed, and nothing else has changed.
spec fn lacks_only(later: Heap, heap: Heap, places: [Place]) -> Bool {
  differ_only_in_flags(later, heap) and every n, page in heap.links.pages {
    every index in 0..page.flags.size {
      later.links.pages[n].is_usable(index) == page.is_usable(index)
        or any place in places { place.page == n and place.index == index }
    }
  }
}
