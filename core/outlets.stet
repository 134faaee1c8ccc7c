// Finds the links that leave the things at hand.
//
// A player visits a small part of a large world between saves, so indexing every link after each
// load would be wasted. Instead the slots are cut into zones, and a zone is indexed when something
// in it first comes to hand.

part proofs/outlets

import bitset { BitSet }
import masks
import ./links { LinkPage, Links, Place, are_whole, end_of_links, gone_flags, hidden_flag }
import ./things { Slot }

const zone_size = 4096

// Each thing has a chain of entries, newest first. A chain's numbers are an entry's index plus 1,
// and it ends at 0.
type Zone { newest: List<u32> = [], entries: List<Entry> = [] }

// Only the proof needs to know which slot an entry's link leaves.
data Entry { place: Place, older: u32, from: ProofOnly<Slot> }

inline fn Zone.add(edit self, from: Slot, place: Place, links: ProofOnly<Links>) {
  claim if (old self).is_right(links, from / zone_size, place.order())
      and links.shows(place, from) {
    @is_right(links, from / zone_size, place.order() + 1)
  }

  offset = from % zone_size
  if offset >= @newest.size { @newest.grow_to(min(zone_size, 2 * offset + 8), 0) }
  @entries.push(Entry { place, older: @newest[offset], from: proof_only(from) })
  @newest[offset] = u32(@entries.size)
}

inline fn Zone.newest_of(self, slot: Slot) -> u32 { @newest.get(slot % zone_size) else 0 }

pub type Outlets {
  zones: List<Zone?> = [],

  // How many links have been looked at to index zones one at a time.
  work: Size = 0,

  // The held things that have links. Most keys and flags have none.
  pub readonly carriers: Set<Slot> = Set(),
}

pub spec fn Outlets.covers(self, slot: Int) -> Bool {
  slot >= 0 and @zones.get(slot / zone_size) is some(some(_))
}

pub spec fn Outlets.covers_all_of(self, other: Outlets) -> Bool {
  every number, zone in other.zones { zone is none or @zones.get(number) is some(some(_)) }
}

// Each zone that's been indexed has just the right links.
pub spec fn Outlets.indexes(self, links: Links) -> Bool {
  are_whole(links.pages) and every number, indexed in @zones {
    if indexed is some(zone) { zone.is_right(links, number, end_of_links) }
  }
}

// Nor is anything that's held left out, or anything else taken for a carrier.
pub spec fn Outlets.is_right(self, links: Links, held: BitSet) -> Bool {
  @indexes(links) and every slot: Slot { @knows(links, slot, held.has(slot)) }
}

pub spec fn Outlets.knows(self, links: Links, slot: Slot, is_held: Bool) -> Bool {
  if is_held {
    @covers(slot) and (@carriers.has(slot) or offers_none(links, slot, 0, end_of_links))
  } else {
    not @carriers.has(slot)
  }
}

pub fn Outlets.new(links: Links, places: [Slot], held: BitSet) -> Outlets {
  claim if are_whole(links.pages) { result.is_right(links, held) }
  claim every slot in places { result.covers(slot) }

  var outlets = Outlets {}
  for slot in places {
    invariant if are_whole(links.pages) { outlets.indexes(links) }

    outlets.cover(links, slot)
  }

  for slot in held.iter() {
    invariant if are_whole(links.pages) {
      outlets.indexes(links) and every other: Slot {
        outlets.knows(links, other, held.has(other) and not _rest.has(other))
      }
    }

    outlets.hold(links, Slot(slot))
  }

  outlets
}

// Call this before a thing comes to hand.
pub inline fn Outlets.cover(edit self, links: Links, slot: Slot) {
  claim @covers(slot) and @covers_all_of(old self) and identical(@carriers, (old self).carriers)
  claim if (old self).indexes(links) { @indexes(links) }

  if @zones.get(slot / zone_size) is not some(some(_)) { @index_zone(links, slot / zone_size) }
}

pub fn Outlets.hold(edit self, links: Links, slot: Slot) {
  claim @covers_all_of(old self)
  claim every other: Slot {
    other == slot or @carriers.has(other) == (old self).carriers.has(other)
  }

  claim if (old self).indexes(links) { @indexes(links) and @knows(links, slot, true) }

  @cover(links, slot)
  if @zone_of(slot).newest_of(slot) != 0 { @carriers.add(slot) }
}

pub fn Outlets.let_go(edit self, slot: Slot) { @carriers.swap_remove(slot) }

// Call this for each new link. The proof needs the links as they were, and as they are now.
pub inline fn Outlets.add(
  edit self,
  from: Slot,
  place: Place,
  is_hidden: Bool,
  held: BitSet,
  before: ProofOnly<Links>,
  links: ProofOnly<Links>,
) {
  spec was_right = (old self).is_right(before, held)
    and are_whole(links.pages)
    and links.has_added(before, place, from, is_hidden)
  claim @covers_all_of(old self)
  claim if was_right { @is_right(links, held) }

  prove every number, indexed in @zones {
    if was_right and indexed is some(zone) {
      zone.is_right(links, number, place.order())
        and (zone.is_right(links, number, end_of_links)
          or (number == from / zone_size and not is_hidden))
    }
  } by {
    stays_right(indexed else Zone {}, before, links, number, place.order())
  }

  if not is_hidden and edit @zones.get(from / zone_size) is some(some(zone)) {
    zone.add(from, place, links)
    proof skips(zone, links, from / zone_size, place.order() + 1, end_of_links)
    if held.has(from) { @carriers.add(from) }
  }
}

// Adds the places of the links that a thing at hand offers, newest first.
pub inline fn Outlets.list_from(self, links: Links, slot: Slot, edit places: List<Place>) {
  proved require @covers(slot) and @indexes(links)
  claim every place: Place {
    places.count_of(place) == (old places).count_of(place) + Int(links.offers(place, slot))
  }

  zone = @zone_of(slot)
  var next = zone.newest_of(slot)
  spec var end = end_of_links
  while next != 0 {
    invariant are_chained(zone.entries, links)
      and starts_chain(zone.entries, next, links, slot, end)
    invariant every place: Place {
      places.count_of(place)
        == (old places).count_of(place) + Int(place.order() >= end and links.offers(place, slot))
    }

    decreases end

    entry = zone.entries[next - 1]
    place = entry.place
    if links.pages[place.page].exists(place.index) { places.push(place) }
    next = entry.older
    spec end = place.order()
  }
}

inline fn Outlets.zone_of(self, slot: Slot) -> read Zone {
  proved require @covers(slot)
  claim never panics

  @zones[slot / zone_size] else panic("a thing is covered before it comes to hand")
}

fn Outlets.index_zone(edit self, links: Links, number: Int) {
  require 0 <= number < 1 << 20
  claim @zones.get(number) is some(some(_))
    and @covers_all_of(old self)
    and identical(@carriers, (old self).carriers)
  claim if (old self).indexes(links) { @indexes(links) }

  // If links were added in no order, each zone takes a look at them all. So once that has cost as
  // much as indexing everything would, we do that.
  if @work > links.size { return @index_all(links, number) }

  start = number * zone_size
  var zone = Zone {}
  @work += links.pages.size
  for page_number, page in links.pages {
    invariant if are_whole(links.pages) { zone.is_right(links, number, 65_536 * page_number) }

    proof skips(zone, links, number, 65_536 * page_number, 65_536 * (page_number + 1))
    (low, high) = page.from.bounds() else continue
    if high < start or low >= start + zone_size { continue }
    @work += page.size()
    zone.add_page(links, u32(page_number), number)
  }

  proof skips(zone, links, number, 65_536 * links.pages.size, end_of_links)
  @zones.grow_to(number + 1, none)
  @zones[number] = zone
}

// Adds a page's links that leave the zone with this number. They're picked out 64 at a time, since
// a test for each would often be mispredicted.
simd fn Zone.add_page(edit self, links: Links, page_number: u32, number: Int) {
  require 0 <= number < 1 << 20
  spec first = 65_536 * Int(page_number)
  spec was_right = are_whole(links.pages) and (old self).is_right(links, number, first)
  claim if was_right { @is_right(links, number, first + 65_536) }

  page = links.pages[page_number]
  var from = page.from.list(), flags = copy page.flags
  from.grow_to(page.size().round_up(64), 0)
  flags.grow_to(from.size, hidden_flag)
  start = Slot(number * zone_size)
  last = start + (zone_size - 1)
  prove if was_right { are_copies(links, page_number, from, flags) }

  // The links before this index have been dealt with.
  spec var done = 0
  for block_number in 0..from.size / 64 {
    invariant if was_right { @is_right(links, number, first + done) }

    at = 64 * block_number
    (block, block_flags) = (from[at..at + 64], flags[at..at + 64])
    var chosen = masks.bitmask_x64(lane => is_listed(block_flags[lane]))
    chosen &= masks.bitmask_x64(lane => (block[lane] >= start) & (block[lane] <= last))
    while chosen != 0 {
      invariant at <= done <= at + 64
      invariant every index in at..at + 64 {
        has_bit(chosen, index - at)
          == (index >= done and is_listed(flags[index]) and start <= from[index] <= last)
      }

      invariant if was_right { @is_right(links, number, first + done) }

      index = at + masks.first_set_bit(chosen)
      prove if was_right { has_no_link(links, number, first + done, first + index) }
      proof skips(self, links, number, first + done, first + index)
      @add(from[index], Place { page: page_number, index: u16(index) }, proof_only(links))
      chosen = masks.clear_first_set_bit(chosen)
      spec done = index + 1
    }

    spec done = at + 64
  }
}

// Indexes every zone that has a link, and all up to the one with this number.
fn Outlets.index_all(edit self, links: Links, number: Int) {
  require number >= 0
  claim @zones.get(number) is some(some(_))
    and @covers_all_of(old self)
    and identical(@carriers, (old self).carriers)
  claim if are_whole(links.pages) { @indexes(links) }

  var zones = List.filled(max(number + 1, @zones.size), Zone {})
  for page_number in 0..links.pages.size {
    invariant if are_whole(links.pages) { are_all_right(zones, links, 65_536 * page_number) }

    add_to_all(edit zones, links, u32(page_number))
  }

  proof all_skip(zones, links, 65_536 * links.pages.size, end_of_links)
  spec made = zones
  @zones.clear()
  for n, zone in take zones {
    invariant @zones.size == n and every k in 0..n { identical(@zones[k], some(made[k])) }

    @zones.push(zone)
  }

  @work = 0
}

fn add_to_all(edit zones: List<Zone>, links: Links, page_number: u32) {
  spec first = 65_536 * Int(page_number)
  spec were_right = are_whole(links.pages) and are_all_right(old zones, links, first)
  claim zones.size >= (old zones).size
  claim if were_right { are_all_right(zones, links, first + 65_536) }

  page = links.pages[page_number]
  if page.from.bounds() is some((_, high)) { zones.grow_to(high / zone_size + 1, Zone {}) }
  all_from = page.from.list()
  prove if were_right { are_copies(links, page_number, all_from, page.flags) }
  for index, from in all_from {
    invariant if were_right { are_all_right(zones, links, first + index) }

    proof all_skip(zones, links, first + index, first + index + 1)
    if not is_listed(page.flags[index]) { continue }
    spec before = zones
    zones[from / zone_size].add(
      from,
      Place { page: page_number, index: u16(index) },
      proof_only(links),
    )
    prove every other, zone in before {
      if were_right and other != from / zone_size { zone.is_right(links, other, first + index + 1) }
    } by {
      skips(zone, links, other, first + index, first + index + 1)
    }
  }
}

inline fn is_listed(flags: u8) -> Bool { flags & (hidden_flag | gone_flags) == 0 }
