// Finds the links that keep a group of things, by marking a copy of the world in which every link
// to the group is removed. Those whose place and needs are still marked are the ways in.

import bitset { BitSet }
import ./audit { checked_marks }
import ./heap { Heap }
import ./ids { Id }
import ./links { LinkPage, Place, removed_flag }
import ./things { Things }

// Returns them oldest first. Nothing in the group may be at hand.
pub fn find(heap: Heap, group: BitSet) -> List<Place> {
  var cut = without_contents(heap), entrances = List<Place>()
  for number, page in heap.links.pages {
    for index in 0..page.size() {
      if not page.is_usable(index) or not enters(group, page, index) { continue }
      cut.links.pages[number].flags[index] |= removed_flag
      entrances.push(Place { page: u32(number), index: u16(index) })
    }
  }

  outside = checked_marks(cut)
  entrances.filter(place => {
    page = heap.links.pages[place.page]
    outside.kept.has(page.from.at(place.index))
      and page.needs.all(place.index, need => outside.is_obtainable(heap.held, need))
  })
}

// Whether a link leads to or gives one of the group. One that leaves the group and doesn't move the
// player counts too, which is harmless, since its place is never marked.
fn enters(group: BitSet, page: LinkPage, index: Int) -> Bool {
  group.has(page.to.at(index))
    or not page.effects.all(index, effect => not (effect.is_held() and group.has(effect.slot())))
}

// Returns as much of a heap as marking reads. It only counts the things, whose data may be large.
fn without_contents(heap: Heap) -> Heap {
  var things = Things.new()
  for n in 0..heap.things.size() { things.push(Id(n), "", []) }
  Heap { things, links: heap.links, here: heap.here, held: heap.held }
}
