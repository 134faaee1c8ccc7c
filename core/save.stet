// The format of a saved game. Numbers are LEB128, and text and data come after their size.
//
//     "LEFT", and the version in one byte
//     the next id, the next link id, the number of things, the number of links, the player's place
//     each thing: the ids skipped before it, its flags, its name, its data
//     each link:  the ids skipped before it, its flags, `from`, `to`, its label, its needs, its effects
//     the CRC-32 of all that, in four bytes with the lowest first
//
// Places are slots. Needs and effects are a count and then that many Terms.

import crc
import cursor { Cursor }
import leb128
import ./heap { Heap, max_links }
import ./links
import ./term { Term }
import ./ids { Id, LinkId, player }
import ./things { Slot, Things, max_things, player_slot }

pub type LoadError =
  | not_a_save
  | unknown_version(u8)  // A later release of this package may have written it.
  | damaged

LoadError is Shown {
  fn text(self) -> Text {
    match self {
      :not_a_save => "that isn't a saved game"
      :unknown_version(number) => "the saved game has version {number}, and only {version} is known"
      :damaged => "the saved game is damaged"
    }
  }
}

const magic = "LEFT"
const version: u8 = 1

// A thing's flags.
const held_flag: u8 = 1
const settled_flag: u8 = 2

// A link's flags. Its status is its position in `statuses`, times status_unit.
const once_flag: u8 = 1
const hidden_flag: u8 = 2
const status_unit: u8 = 4
const statuses: [u8; 4] = [0, links.sealed_flag, links.used_up_flag, links.removed_flag]

pub fn encode(heap: Heap) -> List<u8> {
  var out = copy magic.bytes
  out.push(version)
  leb128.put(edit out, u64(heap.next_id))
  leb128.put(edit out, u64(heap.next_link_id))
  leb128.put(edit out, u64(heap.things.size()))
  leb128.put(edit out, u64(heap.links.size))
  leb128.put(edit out, heap.here)
  put_things(heap, edit out)
  put_links(heap, edit out)
  out.put_le32(crc.crc32(0, out))
  out
}

fn put_things(heap: Heap, edit out: List<u8>) {
  var expected = player
  for slot in 0..heap.things.size() {
    id = heap.things.roster.id_at(Slot(slot))
    leb128.put(edit out, u64(id - expected))
    out.push(u8(heap.held.has(slot)) * held_flag + u8(heap.settled.has(slot)) * settled_flag)
    cursor.put_length_prefixed(edit out, heap.things.roster.name(id) else "")
    cursor.put_length_prefixed(edit out, heap.things.data_of(id) else [])
    expected = id + 1
  }
}

fn put_links(heap: Heap, edit out: List<u8>) {
  var expected = LinkId(0)
  for page in heap.links.pages {
    for index, flags in page.flags {
      id = LinkId(page.ids.at(index))
      status = u8(statuses.find_last_where(flag => flags & flag != 0) else 0)
      leb128.put(edit out, u64(id - expected))
      out.push(
        u8(flags & links.once_flag != 0) * once_flag
          + u8(flags & links.hidden_flag != 0) * hidden_flag
          + status * status_unit
      )
      leb128.put(edit out, page.from.at(index))
      leb128.put(
        edit out,
        if flags & links.moves_flag != 0 { page.to.at(index) } else { player_slot },
      )
      cursor.put_length_prefixed(edit out, page.label(index))
      put_terms(page.needs.of(index), edit out)
      put_terms(page.effects.of(index), edit out)
      expected = id + 1
    }
  }
}

fn put_terms(terms: [Term], edit out: List<u8>) {
  leb128.put(edit out, u64(terms.size))
  for term in terms { leb128.put(edit out, u64(term)) }
}

// The checksum only catches accidents, so every number is checked as well. Nothing is allocated for
// a count before its items have been read.
pub fn decode(saved: [u8]) -> Heap fails LoadError {
  rest = saved.strip_prefix(magic.bytes) else fail :not_a_save
  found = rest.first() else fail :damaged
  if found != version { fail :unknown_version(found) }
  body = rest.slice(1, rest.size - 4) else fail :damaged
  if saved.le32(saved.size - 4) != crc.crc32(0, saved[..saved.size - 4]) { fail :damaged }
  read_heap(body) catch cursor.Error(_) { fail :damaged }
}

fn read_heap(body: [u8]) -> Heap {
  var input = cursor.new(body), heap = Heap { things: Things.new() }
  heap.next_id = Id(read_below(edit input, Int(max_things) + 1))
  heap.next_link_id = LinkId(read_below(edit input, Int(max_links) + 1))
  thing_count = input.varint_size()
  link_count = input.varint_size()
  heap.here = read_below(edit input, thing_count)
  for _ in 0..thing_count { read_thing(edit input, edit heap) }
  var expected = 0
  for _ in 0..link_count {
    expected = Int(read_link(edit input, expected, edit heap)) + 1
  }

  if heap.things.roster.id_at(player_slot) != player or not input.is_at_end() {
    fail LoadError.damaged
  }

  heap.reindex()
  heap
}

fn read_thing(edit input: Cursor, edit heap: Heap) {
  expected = if heap.things.size() == 0 {
    0
  } else {
    Int(heap.things.roster.id_at(Slot(heap.things.size() - 1))) + 1
  }

  id = Id(expected + read_below(edit input, Int(heap.next_id) - expected))
  flags = input.u8()
  if flags > held_flag + settled_flag { fail LoadError.damaged }
  if flags & held_flag != 0 { heap.held.add(heap.things.size()) }
  if flags & settled_flag != 0 { heap.settled.add(heap.things.size()) }
  name = input.length_prefixed().utf8() else fail LoadError.damaged
  heap.things.push(id, name, input.length_prefixed())
}

fn read_link(edit input: Cursor, expected: Int, edit heap: Heap) -> LinkId {
  id = LinkId(expected + read_below(edit input, Int(heap.next_link_id) - expected))
  saved_flags = input.u8()
  var flags = statuses.get(saved_flags / status_unit) else fail LoadError.damaged
  from = read_below(edit input, heap.things.size())
  to = read_below(edit input, heap.things.size())
  label = input.length_prefixed().utf8() else fail LoadError.damaged
  needs = read_terms(edit input, heap.things.size())
  effects = read_terms(edit input, heap.things.size())
  is_stub = to == player_slot and needs.is_empty() and effects.is_empty()
  if flags == links.sealed_flag and not is_stub { fail LoadError.damaged }
  if heap.links.term_count + needs.size + effects.size > u32.max_value() { fail LoadError.damaged }

  if saved_flags & once_flag != 0 { flags |= links.once_flag }
  if saved_flags & hidden_flag != 0 { flags |= links.hidden_flag }
  _ = heap.links.push(id, flags, from, to, label, (edit all_needs, edit all_effects) => {
    for need in needs { all_needs.push(need) }
    for effect in effects { all_effects.push(effect) }
  })

  id
}

fn read_terms(edit input: Cursor, thing_count: Size) -> List<Term> {
  var terms = List<Term>()
  for _ in 0..input.varint_size() { terms.push(Term(read_below(edit input, 2 * thing_count))) }
  terms
}

inline fn read_below(edit input: Cursor, limit: Int) -> u32 {
  number = u32.of(input.varint()) else fail LoadError.damaged
  if number >= limit { fail LoadError.damaged }
  number
}
