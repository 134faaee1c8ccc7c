// The rules of a move. The collector has to allow for all that these functions can do.

import bitset { BitSet }
import ./heap { Heap, Link, LinkIndex, Term }
import ./things { Slot, player_slot }

// Why a move was refused. The world is then as it was.
pub type Refusal =
  | not_here  // The link is somewhere else, or is gone.
  | locked    // One of its needs isn't true.

Refusal is Shown {
  fn text(self) -> Text {
    match self {
      :not_here => "that way isn't here"
      :locked => "that way is locked"
    }
  }
}

pub fn is_true(held: BitSet, term: Term) -> Bool { held.has(term.slot()) == term.is_held() }

pub fn make_true(edit held: BitSet, term: Term) {
  if term.is_held() { held.add(term.slot()) } else { held.remove(term.slot()) }
}

pub fn move_to(edit heap: Heap, slot: Slot) {
  if slot != player_slot { heap.here = slot }
}

// Whether the player can use a thing's links from where they are.
fn is_at_hand(heap: Heap, slot: Slot) -> Bool {
  slot == player_slot or slot == heap.here or heap.held.has(slot)
}

pub fn is_open(heap: Heap, link: Link) -> Bool {
  link.status is :usable and heap.needs(link).all(term => is_true(heap.held, term))
}

// Calls visit once with each thing that's at hand.
pub inline fn each_at_hand(heap: Heap, visit: fn(Slot)) {
  visit(player_slot)
  if heap.here != player_slot { visit(heap.here) }
  for slot in heap.held.iter() {
    if slot != player_slot and slot != heap.here { visit(Slot(slot)) }
  }
}

// Returns the links that the player is shown, oldest first.
pub fn offered(heap: Heap) -> List<LinkIndex> {
  var found = List<LinkIndex>()
  each_at_hand(heap, slot => heap.each_link_from(slot, index => {
    link = heap.links[index]
    if link.exists() and not link.is_hidden { found.push(index) }
  }))

  found.sort()
  found
}

pub fn follow(edit heap: Heap, index: LinkIndex) fails Refusal {
  require index < heap.links.size

  spec before = old heap
  spec taken = before.links[index]
  claim succeeds == (is_at_hand(before, taken.from) and is_open(before, taken))
  claim if fails { identical(heap, before) }
  claim heap.here == before.here or heap.here == taken.to
  claim only_effects_changed(before.held, heap.held, before.terms, taken.middle, taken.end)
  claim heap.terms == before.terms and heap.links.size == before.links.size
  claim every at, link in before.links {
    heap.links[at] == link or heap.links[at] == Link { ..link, status: :used_up }
  }

  link = heap.links[index]
  if not link.exists() or not is_at_hand(heap, link.from) { fail :not_here }
  if not is_open(heap, link) { fail :locked }

  for at in link.middle..link.end { make_true(edit heap.held, heap.terms[at]) }

  move_to(edit heap, link.to)
  if link.is_once { heap.links[index].status = :used_up }
}

// Whatever the player gained or lost, one of terms[start..end] says so.
pub spec fn only_effects_changed(
  before: BitSet,
  after: BitSet,
  terms: [Term],
  start: Int,
  end: Int,
) -> Bool {
  every slot: Int {
    after.has(slot) == before.has(slot) or any at, term in terms {
      start <= at < end and term.slot() == slot and is_true(after, term)
    }
  }
}
