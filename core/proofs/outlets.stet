// What it means for a zone's chains to be right, and the lemmas that keep them so.

part of outlets

// The chain with this number starts at the last of a slot's links before `end`. It may start at a
// later one that's gone.
spec fn starts_chain(entries: [Entry], number: Int, links: Links, slot: Int, end: Int) -> Bool {
  if number == 0 { return offers_none(links, slot, 0, end) }
  entries.get(number - 1) is some(entry)
    and entry.from == slot
    and entry.place.order() < end
    and offers_none(links, slot, entry.place.order() + 1, end)
}

spec fn offers_none(links: Links, slot: Int, start: Int, end: Int) -> Bool {
  every place: Place {
    not (start <= place.order() < end and links.offers(place, slot))
  }
}

spec fn are_chained(entries: [Entry], links: Links) -> Bool {
  every entry in entries {
    links.shows(entry.place, entry.from)
      and starts_chain(entries, entry.older, links, entry.from, entry.place.order())
  }
}

// The zone with this number has a chain for each of its slots, of their links before `end`.
spec fn Zone.is_right(self, links: Links, number: Int, end: Int) -> Bool {
  opaque

  are_chained(@entries, links) and every offset in 0..zone_size {
    starts_chain(@entries, @newest.get(offset) else 0, links, number * zone_size + offset, end)
  }
}

// No link in start..end is offered from the zone with this number.
spec fn has_no_link(links: Links, number: Int, start: Int, end: Int) -> Bool {
  every place: Place {
    every slot in number * zone_size..(number + 1) * zone_size {
      not (start <= place.order() < end and links.offers(place, slot))
    }
  }
}

proof fn skips(zone: Zone, links: Links, number: Int, start: Int, end: Int) {
  claim if zone.is_right(links, number, start)
      and start <= end
      and has_no_link(links, number, start, end) {
    zone.is_right(links, number, end)
  }
}

proof fn stays_right(zone: Zone, before: Links, links: Links, number: Int, end: Int) {
  claim if zone.is_right(before, number, end_of_links)
      and links.follows(before, end)
      and end <= end_of_links {
    zone.is_right(links, number, end)
  }
}

// These lists say which links of a page are offered, and from where.
spec fn are_copies(links: Links, page_number: u32, from: [Slot], flags: [u8]) -> Bool {
  from.size == flags.size and from.size <= 65_536 and every place: Place {
    every slot: Int {
      if place.page == page_number {
        links.offers(place, slot)
          == (place.index < from.size
            and is_listed(flags[place.index])
            and from[place.index] == slot)
      }
    }
  }
}

// Every link before `end` is in one of these zones.
spec fn are_all_right(zones: [Zone], links: Links, end: Int) -> Bool {
  (every number, zone in zones { zone.is_right(links, number, end) }) and every place: Place {
    every slot: Int {
      if place.order() < end and links.offers(place, slot) { slot < zones.size * zone_size }
    }
  }
}

proof fn all_skip(zones: [Zone], links: Links, start: Int, end: Int) {
  spec is_empty = every place: Place {
    every slot: Int {
      not (start <= place.order() < end and links.offers(place, slot))
    }
  }

  claim if are_all_right(zones, links, start) and start <= end and is_empty {
    are_all_right(zones, links, end)
  }
}
