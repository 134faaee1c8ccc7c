// The rules of a move. The collector has to allow for all that these functions can do.

import bitset { BitSet }
import ./heap { Heap }
import ./links {
  LinkPage, Links, Place, end_of_links, removed_flag, gone_flags, hidden_flag, moves_flag,
  once_flag, used_up_flag,
}
import ./outlets { Outlets }
import ./term { Term, TermLists }
import ./things { Slot, player_slot }

// Why a move was refused. The world is then as it was.
pub type Refusal =
  | not_here  // The link is somewhere else, or is gone.
  | locked    // One of its needs isn't true.

Refusal is Shown {
  fn text(self) -> Text {
    match self {
      :not_here => "that way isn't here"
      :locked => "that way is locked"
    }
  }
}

pub inline fn is_true(held: BitSet, term: Term) -> Bool { held.has(term.slot()) == term.is_held() }

pub fn make_true(edit held: BitSet, edit outlets: Outlets, links: Links, term: Term) {
  claim outlets.covers_all_of(old outlets)
  claim if (old outlets).is_right(links, old held) { outlets.is_right(links, held) }

  if term.is_held() {
    if held.add(term.slot()) { outlets.hold(links, term.slot()) }
  } else if held.remove(term.slot()) {
    outlets.let_go(term.slot())
  }
}

fn make_all_true(
  edit held: BitSet,
  edit outlets: Outlets,
  links: Links,
  effects: TermLists,
  link: Size,
) {
  claim only_effects_changed(old held, held, effects, link)
  claim outlets.covers_all_of(old outlets)
  claim if (old outlets).is_right(links, old held) { outlets.is_right(links, held) }
  spec terms = effects.items().get(link) else []
  claim every slot: Int {
    held.has(slot) == is_held_after(terms, slot, (old held).has(slot))
  }

  start = effects.start(link)
  for at in start..effects.end(link) {
    invariant at - start <= terms.size
    invariant every slot: Int {
      held.has(slot) == is_held_after(terms[..at - start], slot, (old held).has(slot))
    }

    invariant only_effects_changed(old held, held, effects, link)
    invariant outlets.covers_all_of(old outlets)
    invariant if (old outlets).is_right(links, old held) { outlets.is_right(links, held) }

    prove terms[..at - start + 1][..at - start] == terms[..at - start]
    make_true(edit held, edit outlets, links, effects.term(at))
  }
}

pub fn move_to(edit heap: Heap, slot: Slot) {
  claim if (old heap).is_sound() { heap.is_sound() }

  if slot == player_slot { return }
  heap.outlets.cover(heap.links, slot)
  heap.here = slot
}

// Whether the player can use a thing's links from where they are.
pub fn is_at_hand(heap: Heap, slot: Slot) -> Bool {
  slot == player_slot or slot == heap.here or heap.held.has(slot)
}

pub fn is_open(held: BitSet, page: LinkPage, index: Int) -> Bool {
  claim result == can_open(held, page, index)

  page.is_usable(index) and page.needs.all(index, need => is_true(held, need))
}

pub spec fn can_open(held: BitSet, page: LinkPage, index: Int) -> Bool {
  0 <= index < page.flags.size and page.is_usable(index) and every at: Int {
    if page.needs.lists(index, at) { is_true(held, page.needs.value(at)) }
  }
}

pub spec fn are_true(held: BitSet, terms: [u32]) -> Bool {
  every term in terms { is_true(held, Term(term)) }
}

pub proof fn opens_by_its_needs(held: BitSet, page: LinkPage, index: Int) {
  require page.is_whole(), 0 <= index < page.flags.size
  claim can_open(held, page, index)
    == (page.is_usable(index) and are_true(held, page.link(index).needs))

  page.needs.positions_agree(index)
}

// Whether the player is shown the link at a place: it's at hand, and is neither hidden nor gone.
pub spec fn is_offered(heap: Heap, place: Place) -> Bool {
  heap.links.pages.get(place.page) is some(page)
    and page.flags.get(place.index) is some(flags)
    and flags & (hidden_flag | gone_flags) == 0
    and is_at_hand(heap, page.from.value(place.index))
}

// Returns where the links are that the player is shown, each once, and in no set order.
pub fn offered(heap: Heap) -> List<Place> {
  proved require heap.is_sound()
  claim every place: Place { result.count_of(place) == Int(is_offered(heap, place)) }
  claim never panics
  claim terminates

  var places = List<Place>()
  heap.outlets.list_from(heap.links, player_slot, edit places)
  if heap.here != player_slot { heap.outlets.list_from(heap.links, heap.here, edit places) }
  for slot in heap.outlets.carriers {
    invariant every other: Slot {
      if _rest.has(other) { heap.outlets.carriers.has(other) }
    }

    invariant every place: Place {
      from = place_left(heap, place)
      is_done = from == player_slot
        or from == heap.here
        or (heap.outlets.carriers.has(from) and not _rest.has(from))
      places.count_of(place) == Int(is_done and heap.links.offers(place, from))
    }

    if slot != player_slot and slot != heap.here {
      heap.outlets.list_from(heap.links, slot, edit places)
    }
  }

  prove every place: Place {
    is_offered(heap, place)
      == (is_at_hand(heap, place_left(heap, place))
        and heap.links.offers(place, place_left(heap, place)))
  }

  places
}

spec fn place_left(heap: Heap, place: Place) -> Slot {
  if heap.links.pages.get(place.page) is some(page) {
    page.from.value(place.index)
  } else {
    player_slot
  }
}

pub fn follow(edit heap: Heap, place: Place) fails Refusal {
  require place.page < heap.links.pages.size
  require place.index < heap.links.pages[place.page].size()

  spec before = old heap
  spec taken = before.links.pages[place.page]
  claim succeeds
    == (is_at_hand(before, taken.from.value(place.index))
      and can_open(before.held, taken, place.index))
  claim if fails { identical(heap, before) }
  claim heap.here == before.here or heap.here == taken.to.value(place.index)
  claim only_effects_changed(before.held, heap.held, taken.effects, place.index)
  claim heap.links.pages.size == before.links.pages.size
  claim every at, page in before.links.pages { at_most_used_up(page, heap.links.pages[at]) }
  claim if before.is_sound() { heap.is_sound() }
  spec link = taken.link(place.index)
  claim heap.links.pages[place.page].flags[place.index]
    == if succeeds and link.flags & once_flag != 0 { link.flags | used_up_flag } else { link.flags }
  claim (fails :not_here) == (link.flags & gone_flags != 0 or not is_at_hand(before, link.from))
  claim if succeeds {
    heap.here
        == (if link.flags & moves_flag != 0 and link.to != player_slot {
          link.to
        } else {
          before.here
        })
      and every slot: Int {
        heap.held.has(slot) == is_held_after(link.effects, slot, before.held.has(slot))
      }
  }

  index = place.index
  page = heap.links.pages[place.page]
  if not page.exists(index) or not is_at_hand(heap, page.from.at(index)) { fail :not_here }
  if not is_open(heap.held, page, index) { fail :locked }

  make_all_true(edit heap.held, edit heap.outlets, heap.links, page.effects, index)

  // Nothing is read from `page` after this, since it would have to be a copy.
  (moves, to, is_once) = (page.moves(index), page.to.at(index), page.is_once(index))
  if moves { move_to(edit heap, to) }
  if is_once { retire(edit heap, place, used_up_flag) }
}

// Marks a link as used up or removed.
pub inline fn retire(edit heap: Heap, place: Place, flag: u8) {
  proved require flag == used_up_flag or flag == removed_flag
  claim if (old heap).is_sound() { heap.is_sound() }

  heap.links.pages[place.page].flags[place.index] |= flag
  prove heap.links.follows((old heap).links, end_of_links)
}

// The last effect that's about a thing decides whether it's held.
pub spec fn is_held_after(effects: [u32], slot: Int, was_held: Bool) -> Bool {
  number = effects.last() else return was_held
  last = Term(number)
  if last.slot() == slot {
    last.is_held()
  } else {
    is_held_after(effects[..effects.size - 1], slot, was_held)
  }
}

// Whatever the player gained or lost, one of a link's effects says so.
pub spec fn only_effects_changed(
  before: BitSet,
  after: BitSet,
  effects: TermLists,
  link: Int,
) -> Bool {
  every slot: Int {
    after.has(slot) == before.has(slot) or any at: Int {
      effects.lists(link, at)
        and effects.value(at).slot() == slot
        and is_true(after, effects.value(at))
    }
  }
}

// A page is the same, except that some of its links may have been used up.
pub spec fn at_most_used_up(before: LinkPage, after: LinkPage) -> Bool {
  identical(after, LinkPage { ..before, flags: after.flags })
    and after.flags.size == before.flags.size
    and every at, flags in before.flags {
      after.flags[at] == flags or after.flags[at] == flags | used_up_flag
    }
}
