// The format of a saved game. It's "LEFT" and the version in one byte, and then these sections,
// which sections.stet frames:
//
//     the next id, the next link id, the number of pages of things, the player's place,
//       what they hold, what's ruled out for good, the seals, the late doors
//     each page of things: its ids, its names, its data
//     each page of links: its ids, its flags, `from`, `to`, its labels, its needs, its effects
//
// A page is stored much as it is in memory, so saving and loading are mostly copying. Each part's
// `write` gives its layout. Places are slots, and a set of slots is its size and then the slots
// skipped before each. Version 3 is the same but has no late doors, and version 2 has no seals
// either.

import bitset { BitSet }
import cursor { Cursor }
import parallel
import ./heap { Heap, max_links }
import ./ids { Id, LinkId, player }
import ./links { LinkPage, Links, are_whole, are_within, links_in }
import ./ruled_out { RuledOut }
import ./save_doors
import ./save_links
import ./save_v1
import ./sections { Damaged, Section, put_number, read_below }
import ./things { Slot, ThingPage, Things, max_things, player_slot }

pub type LoadError =
  | not_a_save
  | unknown_version(u8)  // A later release of this package may have written it.
  | damaged

LoadError is Shown {
  fn text(self) -> Text {
    match self {
      :not_a_save => "that isn't a saved game"
      :unknown_version(number) =>
        "the saved game has version {number}, and only 1 to {version} are known"
      :damaged => "the saved game is damaged"
    }
  }
}

const magic = "LEFT"
const version: u8 = 4
const prefix: List<u8> = concat([magic, [version]])

pub fn encode(heap: Heap) -> List<u8> {
  sizes = List.filled_by(1 + heap.things.page_count() + heap.links.pages.size, number => {
    var size: Size = 0
    write_section(heap, number, bytes => { size += bytes.size })
    size
  })

  sections.join(prefix, sizes, (number, edit out) => {
    var at = 0
    write_section(heap, number, bytes => {
      out[at..at + bytes.size].copy_from(bytes)
      at += bytes.size
    })
  })
}

fn write_section(heap: Heap, number: Int, put: fn([u8])) {
  thing_pages = heap.things.page_count()
  if number > thing_pages {
    return save_links.write(heap.links.pages[number - 1 - thing_pages], put)
  }

  if number > 0 { return heap.things.write_page(number - 1, put) }

  for n in [Int(heap.next_id), Int(heap.next_link_id), thing_pages, heap.here] {
    put_number(n, put)
  }

  write_slots(heap.held, put)
  write_slots(heap.ruled_out.for_good, put)
  save_doors.write(heap, put)
}

fn write_slots(slots: BitSet, put: fn([u8])) {
  put_number(slots.count(), put)
  var expected = 0
  for slot in slots.iter() {
    put_number(slot - expected, put)
    expected = slot + 1
  }
}

// The checksums only catch accidents, so every number is checked as well. Nothing is allocated for
// a count before its items have been read.
pub fn decode(saved: [u8]) -> Heap fails LoadError {
  claim if succeeds { result.is_sound() and result.is_in_range() }

  rest = saved.strip_prefix(magic.bytes) else fail :not_a_save
  found = rest.first() else fail :damaged
  if not 1 <= found <= version { fail :unknown_version(found) }
  var heap = (if found == 1 {
    save_v1.read(saved, prefix.size)
  } else {
    read(saved, found)
  }) catch _ {
    fail :damaged
  }

  if heap.things.roster.id_at(player_slot) != player { fail :damaged }
  heap.reindex()
  heap
}

type Page = things(ThingPage) | links(WholePage)

type WholePage { page: LinkPage }
  claim @page.is_whole()

fn read(saved: [u8], found: u8) -> Heap {
  all = sections.split(saved, prefix.size)
  (all.first() else fail Damaged {}).read((edit input) => read_world(edit input, all, found))
}

// Reads the first section, and with it the others.
fn read_world(edit input: Cursor, all: [Section], found: u8) -> Heap {
  claim if succeeds { are_whole(result.links.pages) and result.is_in_range() }

  next_id = Id(read_below(edit input, Int(max_things) + 1))
  next_link_id = LinkId(read_below(edit input, Int(max_links) + 1))
  thing_pages = read_below(edit input, all.size)
  pages = parallel.filled_by(all.size - 1, n => read_page(all[n + 1], n < thing_pages))

  var things = Things.new(), link_pages = List<LinkPage>(), thing_end: u32 = 0, link_end: u32 = 0
  for next in take pages {
    invariant are_whole(link_pages) and are_within(links_in(link_pages), things.roster.size)

    match take next {
      :things(page) => {
        thing_end = page.names.ids.end_between(thing_end, u32(next_id))
        things.add_page(page)
      }
      :links(WholePage { page }) => {
        link_end = page.ids.end_between(link_end, u32(next_link_id))
        if save_links.highest_slot(page) >= things.size() { fail Damaged {} }
        link_pages.push(page)
      }
    }
  }

  things.pack()
  if link_pages.sum(page => page.term_count()) > u32.max_value() { fail Damaged {} }
  here = Slot(read_below(edit input, things.size()))
  held = read_slots(edit input, things.size())
  ruled_out = RuledOut.new(read_slots(edit input, things.size()))
  var heap = Heap {
    things,
    links: Links.of(link_pages),
    here,
    held,
    ruled_out,
    next_id,
    next_link_id,
  }

  save_doors.read(edit input, found, edit heap)
  heap
}

fn read_page(section: Section, is_things: Bool) -> Page {
  section.read((edit input) => {
    if is_things {
      Page.things(ThingPage.read(edit input))
    } else {
      Page.links(WholePage { page: save_links.read(edit input) })
    }
  })
}

fn read_slots(edit input: Cursor, thing_count: Size) -> BitSet {
  claim never panics
  claim if succeeds {
    every slot: Int {
      if result.has(slot) { slot < thing_count }
    }
  }

  var slots = BitSet.new(), expected: Size = 0
  for _ in 0..input.varint_size() {
    slot = expected + read_below(edit input, thing_count - expected)
    slots.add(slot)
    expected = slot + 1
  }

  slots
}
