// The rules of a move. The collector has to allow for all that these functions can do.

import bitset { BitSet }
import ./heap { Heap }
import ./links { LinkPage, Links, Place, moves_flag, once_flag, used_up_flag }
import ./outlets { Outlets }
import ./term { Term, TermLists }
import ./things { Slot, player_slot }

// Why a move was refused. The world is then as it was.
pub type Refusal =
  | not_here  // The link is somewhere else, or is gone.
  | locked    // One of its needs isn't true.

Refusal is Shown {
  fn text(self) -> Text {
    match self {
      :not_here => "that way isn't here"
      :locked => "that way is locked"
    }
  }
}

pub inline fn is_true(held: BitSet, term: Term) -> Bool { held.has(term.slot()) == term.is_held() }

pub fn make_true(edit held: BitSet, edit outlets: Outlets, links: Links, term: Term) {
  if term.is_held() {
    if held.add(term.slot()) { outlets.hold(links, term.slot()) }
  } else if held.remove(term.slot()) {
    outlets.let_go(term.slot())
  }
}

fn make_all_true(
  edit held: BitSet,
  edit outlets: Outlets,
  links: Links,
  effects: TermLists,
  link: Int,
) {
  claim only_effects_changed(old held, held, effects, link)

  for at in effects.start(link)..effects.end(link) {
    invariant only_effects_changed(old held, held, effects, link)

    make_true(edit held, edit outlets, links, effects.term(at))
  }
}

pub fn move_to(edit heap: Heap, slot: Slot) {
  if slot == player_slot { return }
  heap.outlets.cover(heap.links, slot)
  heap.here = slot
}

// Whether the player can use a thing's links from where they are.
fn is_at_hand(heap: Heap, slot: Slot) -> Bool {
  slot == player_slot or slot == heap.here or heap.held.has(slot)
}

pub fn is_open(held: BitSet, page: LinkPage, index: Int) -> Bool {
  claim result == can_open(held, page, index)

  page.is_usable(index) and page.needs.all(index, need => is_true(held, need))
}

pub spec fn can_open(held: BitSet, page: LinkPage, index: Int) -> Bool {
  0 <= index < page.flags.size and page.is_usable(index) and every at: Int {
    if page.needs.lists(index, at) { is_true(held, page.needs.value(at)) }
  }
}

// Calls visit with the page and the index of each link that the player is shown, in no set order.
pub inline fn each_offered(heap: Heap, visit: fn(LinkPage, Int)) {
  each_offered_at(heap, player_slot, visit)
  if heap.here != player_slot { each_offered_at(heap, heap.here, visit) }
  for slot in heap.outlets.carriers {
    if slot != player_slot and slot != heap.here { each_offered_at(heap, slot, visit) }
  }
}

inline fn each_offered_at(heap: Heap, slot: Slot, visit: fn(LinkPage, Int)) {
  heap.outlets.each_from(slot, place => {
    page = heap.links.pages[place.page]
    if page.exists(place.index) { visit(page, place.index) }
  })
}

pub fn follow(edit heap: Heap, place: Place) fails Refusal {
  require place.page < heap.links.pages.size
  require place.index < heap.links.pages[place.page].size()

  spec before = old heap
  spec taken = before.links.pages[place.page]
  claim succeeds
    == (is_at_hand(before, taken.from.value(place.index))
      and can_open(before.held, taken, place.index))
  claim if fails { identical(heap, before) }
  claim heap.here == before.here or heap.here == taken.to.value(place.index)
  claim only_effects_changed(before.held, heap.held, taken.effects, place.index)
  claim heap.links.pages.size == before.links.pages.size
  claim every at, page in before.links.pages { at_most_used_up(page, heap.links.pages[at]) }

  index = place.index
  page = heap.links.pages[place.page]
  if not page.exists(index) or not is_at_hand(heap, page.from.at(index)) { fail :not_here }
  if not is_open(heap.held, page, index) { fail :locked }

  make_all_true(edit heap.held, edit heap.outlets, heap.links, page.effects, index)

  // Nothing is read from `page` after this, since it would have to be a copy.
  (flags, to) = (page.flags[index], page.to.at(index))
  if flags & moves_flag != 0 { move_to(edit heap, to) }
  if flags & once_flag != 0 {
    heap.links.pages[place.page].flags[index] = flags | used_up_flag
  }
}

// Whatever the player gained or lost, one of a link's effects says so.
pub spec fn only_effects_changed(
  before: BitSet,
  after: BitSet,
  effects: TermLists,
  link: Int,
) -> Bool {
  every slot: Int {
    after.has(slot) == before.has(slot) or any at: Int {
      effects.lists(link, at)
        and effects.value(at).slot() == slot
        and is_true(after, effects.value(at))
    }
  }
}

// A page is the same, except that some of its links may have been used up.
pub spec fn at_most_used_up(before: LinkPage, after: LinkPage) -> Bool {
  identical(after, LinkPage { ..before, flags: after.flags })
    and after.flags.size == before.flags.size
    and every at, flags in before.flags {
      after.flags[at] == flags or after.flags[at] == flags | used_up_flag
    }
}
