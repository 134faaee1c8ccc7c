// All the parts of a world.

import bitset { BitSet }
import ./ids { Fact, Id, LinkId, player }
import ./late_doors { LateDoors }
import ./links { LinkPage, Links, Place, are_whole, are_within, links_in }
import ./outlets { Outlets }
import ./ruled_out { RuledOut }
import ./seals { Seals }
import ./term { Term }
import ./things { Slot, Things, player_slot }

// No link has this id.
pub const max_links: u32 = 0xffff_ffff

pub data Heap {
  things: Things,
  links: Links = Links {},

  // This covers all that's at hand.
  outlets: Outlets = Outlets.new(Links {}, [player_slot], BitSet.new()),

  here: Slot = player_slot,
  held: BitSet = BitSet.new(),

  seals: Seals = Seals {},
  late_doors: LateDoors = LateDoors.new(),
  ruled_out: RuledOut = RuledOut.new(BitSet.new()),

  next_id: Id = player + 1,
  next_link_id: LinkId = LinkId(0),
}

// What a World always keeps true of its heap.
pub spec fn Heap.is_sound(self) -> Bool {
  @outlets.is_right(@links, @held) and @outlets.covers(player_slot) and @outlets.covers(@here)
}

// Nothing names a thing that the heap doesn't have.
pub spec fn Heap.is_in_range(self) -> Bool {
  count = @things.roster.size
  @here < count and are_within(links_in(@links.pages), count) and every slot: Int {
    if @held.has(slot) or @ruled_out.for_good.has(slot) { slot < count }
  }
}

pub spec fn is_usable_at(heap: Heap, place: Place) -> Bool {
  heap.links.pages.get(place.page) is some(page)
    and place.index < page.flags.size
    and page.is_usable(place.index)
}

// The two differ only in their links' flags, as far as marking can tell.
pub spec fn differ_only_in_flags(later: Heap, heap: Heap) -> Bool {
  later.here == heap.here
    and identical(later.held, heap.held)
    and later.links.pages.size == heap.links.pages.size
    and every n, page in heap.links.pages {
      identical(later.links.pages[n], LinkPage { ..page, flags: later.links.pages[n].flags })
        and later.links.pages[n].flags.size == page.flags.size
    }
}

// Returns none if the thing isn't in the heap.
pub inline fn Heap.slot_of(self, id: Id) -> Slot? { @things.roster.slot_of(id) }

pub inline fn Heap.id_at(self, slot: Slot) -> Id { @things.roster.id_at(slot) }

// Returns them oldest first.
pub fn Heap.ids_of(self, slots: BitSet) -> List<Id> { @things.roster.ids_at(slots.list()) }

// Returns none if the fact is about a thing that isn't in the heap.
pub inline fn Heap.term_for(self, fact: Fact) -> Term? {
  Term.about(try @slot_of(fact.thing()), fact is :has(_))
}

// Whether the sealed door with this id was sealed for a need. One from an older save may have no
// seal, and then any freed key could be why, or any fact that's ruled out for good.
pub fn Heap.may_be_sealed_by(self, door: LinkId, need: Fact) -> Bool {
  if @seals.of_door(door) is some(seal) { return seal.need == need }
  term = @term_for(need) else return need is :has(_)
  @ruled_out.has_for_good(@held, term)
}

// Call this once things or links have moved.
pub fn Heap.reindex(edit self) {
  claim if are_whole(@links.pages) { @is_sound() }

  @outlets = Outlets.new(@links, [player_slot, @here], @held)
}
