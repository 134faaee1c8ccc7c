// Reads a save of version 1, which is no longer written. Numbers are LEB128, and text and data come
// after their size.
//
//     "LEFT", and the version in one byte
//     the next id, the next link id, the number of things, the number of links, the player's place
//     each thing: the ids skipped before it, its flags, its name, its data
//     each link:  the ids skipped before it, its flags, `from`, `to`, its label, its needs, its effects
//     the CRC-32 of all that, in four bytes with the lowest first
//
// Places are slots. Needs and effects are a count and then that many Terms.

import crc
import cursor { Cursor }
import ./heap { Heap, max_links }
import ./links { are_about, are_whole, are_within, links_in }
import ./sections { Damaged, read_below }
import ./term { Term }
import ./ids { Id, LinkId }
import ./things { Slot, Things, max_things, player_slot }

// A thing's flags.
const held_flag: u8 = 1
const ruled_out_flag: u8 = 2

// A link's flags. Its status is its position in `statuses`, times status_unit.
const once_flag: u8 = 1
const hidden_flag: u8 = 2
const status_unit: u8 = 4
const statuses: [u8; 4] = [0, links.sealed_flag, links.used_up_flag, links.removed_flag]

pub fn read(saved: [u8], prefix_size: Size) -> Heap {
  claim if succeeds { are_whole(result.links.pages) and result.is_in_range() }

  body = saved.slice(prefix_size, saved.size - 4) else fail Damaged {}
  if saved.le32(saved.size - 4) != crc.crc32(0, saved[..saved.size - 4]) { fail Damaged {} }

  var input = cursor.new(body), heap = Heap { things: Things.new() }
  heap.next_id = Id(read_below(edit input, Int(max_things) + 1))
  heap.next_link_id = LinkId(read_below(edit input, Int(max_links) + 1))
  thing_count = read_below(edit input, Int(heap.next_id) + 1)
  link_count = input.varint_size()
  heap.here = Slot(read_below(edit input, thing_count))
  var next_id = 0, next_link_id = 0
  for done in 0..thing_count {
    invariant heap.things.roster.size == done
      and heap.links.pages.size == 0
      and heap.here < thing_count
    invariant every slot: Int {
      if heap.held.has(slot) or heap.ruled_out.for_good.has(slot) { slot < done }
    }

    next_id = Int(read_thing(edit input, next_id, edit heap)) + 1
  }

  for _ in 0..link_count {
    next_link_id = Int(read_link(edit input, next_link_id, edit heap)) + 1
  }

  if not input.is_at_end() { fail Damaged {} }
  heap
}

fn read_thing(edit input: Cursor, expected: Int, edit heap: Heap) -> Id {
  id = Id(expected + read_below(edit input, Int(heap.next_id) - expected))
  flags = input.u8()
  if flags > held_flag + ruled_out_flag { fail Damaged {} }
  if flags & held_flag != 0 { heap.held.add(heap.things.size()) }
  if flags & ruled_out_flag != 0 { heap.ruled_out.add_for_good(heap.things.size()) }
  name = input.length_prefixed().utf8() else fail Damaged {}
  heap.things.push(id, name, input.length_prefixed())
  id
}

fn read_link(edit input: Cursor, expected: Int, edit heap: Heap) -> LinkId {
  claim if are_whole((old heap).links.pages) { are_whole(heap.links.pages) }
  claim if are_whole((old heap).links.pages) and (old heap).is_in_range() { heap.is_in_range() }

  id = LinkId(expected + read_below(edit input, Int(heap.next_link_id) - expected))
  saved_flags = input.u8()
  var flags = statuses.get(saved_flags / status_unit) else fail Damaged {}
  from = Slot(read_below(edit input, heap.things.size()))
  to = Slot(read_below(edit input, heap.things.size()))
  label = input.length_prefixed().utf8() else fail Damaged {}
  needs = read_terms(edit input, heap.things.size())
  effects = read_terms(edit input, heap.things.size())
  is_stub = to == player_slot and needs.is_empty() and effects.is_empty()
  if flags == links.sealed_flag and not is_stub { fail Damaged {} }
  if heap.links.term_count + needs.size + effects.size > u32.max_value() { fail Damaged {} }

  if saved_flags & once_flag != 0 { flags |= links.once_flag }
  if saved_flags & hidden_flag != 0 { flags |= links.hidden_flag }
  _ = heap.links.push(id, flags, from, to, label, (edit all_needs, edit all_effects) => {
    all_needs.push_all(needs)
    all_effects.push_all(effects)
  })

  id
}

fn read_terms(edit input: Cursor, thing_count: Size) -> List<Term> {
  claim if succeeds {
    every term in result { term.slot() < thing_count }
  }

  var terms = List<Term>()
  for _ in 0..input.varint_size() { terms.push(Term(read_below(edit input, 2 * thing_count))) }
  terms
}
