// Finds all that the player might still reach.
//
// The exact answer depends on the order of their moves, and can take exponential time to find. So
// marking supposes that a fact, once it can be made true, is true whenever it's needed. That errs
// only toward keeping things. Nothing is supposed before a marked link provides it, which is why a
// key behind its own door opens nothing.

import bitset { BitSet }
import ./heap { Heap, Link, LinkIndex, Term }
import ./play
import ./things { Slot }

pub data Marks {
  // The things that the player might be at or hold.
  kept: BitSet,

  // The things that they hold and might lose, or lack and might gain.
  changeable: BitSet,
}

pub fn Marks.is_obtainable(self, heap: Heap, term: Term) -> Bool {
  play.is_true(heap.held, term) or @changeable.has(term.slot())
}

// Returns the first of a link's needs that can never be true.
pub fn Marks.blocker(self, heap: Heap, link: Link) -> Term? {
  try heap.needs(link).first_where(term => not @is_obtainable(heap, term))
}

// Takes time in proportion to the things, links and terms that it meets. A blocked link is parked
// on the one need that stopped it, and carries on from there, so no need is tested twice.
pub fn mark(heap: Heap) -> Marks {
  var marker = Marker { newest_parked: List.filled(heap.things.size(), none_parked) }
  play.each_at_hand(heap, slot => marker.keep(slot))

  var scanned = 0
  loop {
    if marker.changed.pop() is some(slot) {
      marker.resume_links_parked_on(heap, slot)
    } else if marker.queue.get(scanned) is some(slot) {
      prefetch(heap, marker.queue[scanned..])
      scanned += 1
      heap.each_link_from(slot, index => {
        link = heap.links[index]
        if link.status is :usable { marker.advance(heap, index, link.start) }
      })
    } else {
      return marker.marks
    }
  }
}

// To scan a thing takes three reads, each of which needs the one before and may miss the cache. So
// each is started a few things ahead.
fn prefetch(heap: Heap, upcoming: [Slot]) {
  if upcoming.size <= 12 { return }
  heap.newest_link.prefetch(upcoming[12])
  index = heap.newest_link[upcoming[8]]
  heap.links.prefetch(index)
  heap.links.prefetch(Int(index) - 2)  // A thing's links were usually added together.
  if heap.links.get(heap.newest_link[upcoming[4]]) is some(link) { heap.terms.prefetch(link.start) }
}

// Ends a chain of parked links.
const none_parked: u32 = 0xffff_ffff

// A link that's waiting for a need. Those before Heap.terms[resume_at] will then be obtainable.
data Parked { link: LinkIndex, resume_at: u32, older: u32 }

type Marker {
  marks: Marks = Marks { kept: BitSet.new(), changeable: BitSet.new() },

  // The kept things, in the order that they were found.
  queue: List<Slot> = [],

  // The things that have become changeable, and whose parked links haven't been resumed yet.
  changed: List<Slot> = [],

  // Each thing has a chain of the links that wait for it. One chain is enough, since only one of
  // "has it" and "lacks it" is false now.
  newest_parked: List<u32>,
  parked: List<Parked> = [],
}

fn Marker.keep(edit self, slot: Slot) {
  if @marks.kept.add(slot) { @queue.push(slot) }
}

// Tests a link's needs from Heap.terms[from] on, and either parks the link or opens it.
fn Marker.advance(edit self, heap: Heap, index: LinkIndex, from: u32) {
  link = heap.links[index]
  for at in from..link.middle {
    need = heap.terms[at]
    if not @marks.is_obtainable(heap, need) {
      older = replace(edit @newest_parked[need.slot()], u32(@parked.size))
      @parked.push(Parked { link: index, resume_at: at + 1, older })
      return
    }
  }

  @keep(link.to)
  for effect in heap.effects(link) {
    if not @marks.is_obtainable(heap, effect) {
      @marks.changeable.add(effect.slot())
      @changed.push(effect.slot())
      @keep(effect.slot())
    }
  }
}

fn Marker.resume_links_parked_on(edit self, heap: Heap, slot: Slot) {
  var next = @newest_parked[slot]
  while next != none_parked {
    parked = @parked[next]
    @advance(heap, parked.link, parked.resume_at)
    next = parked.older
  }
}
