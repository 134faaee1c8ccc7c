// Finds the links that leave the things at hand.
//
// A player visits a small part of a large world between saves, so indexing every link after each
// load would be wasted. Instead the slots are cut into zones, and a zone is indexed when something
// in it first comes to hand.

import bitset { BitSet }
import masks
import ./links { LinkPage, Links, Place, gone_flags, hidden_flag }
import ./things { Slot }

const zone_size = 4096

// Each thing has a chain of entries, newest first. A chain's numbers are an entry's index plus 1,
// and it ends at 0.
type Zone { newest: List<u32> = [], entries: List<Entry> = [] }

data Entry { place: Place, older: u32 }

inline fn Zone.add(edit self, offset: Int, place: Place) {
  if offset >= @newest.size { @newest.grow_to(min(zone_size, 2 * offset + 8), 0) }
  @entries.push(Entry { place, older: @newest[offset] })
  @newest[offset] = u32(@entries.size)
}

inline fn Zone.newest_of(self, slot: Slot) -> u32 { @newest.get(slot % zone_size) else 0 }

pub type Outlets {
  zones: List<Zone?> = [],

  // How many links have been looked at to index zones one at a time.
  work: Size = 0,

  // The held things that have links. Most keys and flags have none.
  pub readonly carriers: Set<Slot> = Set(),
}

pub fn Outlets.new(links: Links, places: [Slot], held: BitSet) -> Outlets {
  var outlets = Outlets {}
  for slot in places { outlets.cover(links, slot) }
  for slot in held.iter() { outlets.hold(links, Slot(slot)) }
  outlets
}

// Call this before a thing comes to hand.
pub inline fn Outlets.cover(edit self, links: Links, slot: Slot) {
  if @zones.get(slot / zone_size) is not some(some(_)) { @index_zone(links, slot / zone_size) }
}

pub fn Outlets.hold(edit self, links: Links, slot: Slot) {
  @cover(links, slot)
  if @zone_of(slot).newest_of(slot) != 0 { @carriers.add(slot) }
}

pub fn Outlets.let_go(edit self, slot: Slot) { @carriers.swap_remove(slot) }

// Call this for each new link that isn't hidden.
pub inline fn Outlets.add(edit self, from: Slot, place: Place, held: BitSet) {
  if edit @zones.get(from / zone_size) is some(some(zone)) {
    zone.add(from % zone_size, place)
    if held.has(from) { @carriers.add(from) }
  }
}

// Calls visit with the links that leave a thing at hand, newest first. That leaves out the hidden
// ones, and some of those that are gone.
pub inline fn Outlets.each_from(self, slot: Slot, visit: fn(Place)) {
  zone = @zone_of(slot)
  var next = zone.newest_of(slot)
  while next != 0 {
    entry = zone.entries[next - 1]
    visit(entry.place)
    next = entry.older
  }
}

inline fn Outlets.zone_of(self, slot: Slot) -> read Zone {
  @zones[slot / zone_size] else panic("a thing is covered before it comes to hand")
}

fn Outlets.index_zone(edit self, links: Links, number: Int) {
  // If links were added in no order, each zone takes a look at them all. So once that has cost as
  // much as indexing everything would, we do that.
  if @work > links.size { return @index_all(links, number) }

  start = number * zone_size
  var zone = Zone {}
  @work += links.pages.size
  for page_number, page in links.pages {
    (low, high) = page.from.bounds() else continue
    if high < start or low >= start + zone_size { continue }
    @work += page.size()
    zone.add_page(page, u32(page_number), u32(start))
  }

  @zones.grow_to(number + 1, none)
  @zones[number] = zone
}

// Adds the links that leave the slots from `start` on. They're picked out 64 at a time, since a
// test for each would often be mispredicted.
simd fn Zone.add_page(edit self, page: LinkPage, number: u32, start: Slot) {
  var from = page.from.list(), flags = copy page.flags
  from.grow_to(page.size().round_up(64), 0)
  flags.grow_to(from.size, hidden_flag)
  last = start + (zone_size - 1)
  for at in 0..from.size by 64 {
    (block, block_flags) = (from[at..at + 64], flags[at..at + 64])
    var chosen = masks.bitmask_x64(lane => is_listed(block_flags[lane]))
    chosen &= masks.bitmask_x64(lane => (block[lane] >= start) & (block[lane] <= last))
    while chosen != 0 {
      index = at + masks.first_set_bit(chosen)
      @add(from[index] - start, Place { page: number, index: u16(index) })
      chosen = masks.clear_first_set_bit(chosen)
    }
  }
}

// Indexes every zone that has a link, and all up to the one with this number.
fn Outlets.index_all(edit self, links: Links, number: Int) {
  var zones = List.filled(max(number + 1, @zones.size), Zone {})
  for page_number, page in links.pages {
    (_, high) = page.from.bounds() else continue
    zones.grow_to(high / zone_size + 1, Zone {})
    for index, from in page.from.list() {
      if not is_listed(page.flags[index]) { continue }
      zones[from / zone_size].add(from % zone_size, Place {
        page: u32(page_number),
        index: u16(index),
      })
    }
  }

  @zones.clear()
  for zone in take zones { @zones.push(zone) }
  @work = 0
}

inline fn is_listed(flags: u8) -> Bool { flags & (hidden_flag | gone_flags) == 0 }
