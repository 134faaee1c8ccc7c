// Writes a save of version 1.

import crc
import cursor
import leb128
import leftbehind { LinkId, player }
import ./heap { Heap, Status, Term }

const magic = "LEFT"
const version: u8 = 1

// A thing's flags.
const held_flag: u8 = 1
const settled_flag: u8 = 2

// A link's flags. Its status is its position in `statuses`, times status_unit.
const once_flag: u8 = 1
const hidden_flag: u8 = 2
const status_unit: u8 = 4
const statuses: [Status; 4] = [:usable, :sealed, :used_up, :removed]

pub fn encode(heap: Heap) -> List<u8> {
  var out = copy magic.bytes
  out.push(version)
  leb128.put(edit out, u64(heap.next_id))
  leb128.put(edit out, u64(heap.next_link_id))
  leb128.put(edit out, u64(heap.ids.size))
  leb128.put(edit out, u64(heap.links.size))
  leb128.put(edit out, heap.here)
  put_things(heap, edit out)
  put_links(heap, edit out)
  out.put_le32(crc.crc32(0, out))
  out
}

fn put_things(heap: Heap, edit out: List<u8>) {
  var expected = player
  for slot, id in heap.ids {
    leb128.put(edit out, u64(id - expected))
    out.push(u8(heap.held.has(slot)) * held_flag + u8(heap.settled.has(slot)) * settled_flag)
    cursor.put_length_prefixed(edit out, heap.names[slot])
    cursor.put_length_prefixed(edit out, heap.data[slot])
    expected = id + 1
  }
}

fn put_links(heap: Heap, edit out: List<u8>) {
  var expected = LinkId(0)
  for index, link in heap.links {
    id = heap.link_ids[index]
    status = u8(statuses.find(link.status) else panic("`statuses` has every Status"))
    leb128.put(edit out, u64(id - expected))
    out.push(u8(link.is_once) * once_flag + u8(link.is_hidden) * hidden_flag + status * status_unit)
    leb128.put(edit out, link.from)
    leb128.put(edit out, link.to)
    cursor.put_length_prefixed(edit out, heap.labels[index])
    put_terms(heap.needs(link), edit out)
    put_terms(heap.effects(link), edit out)
    expected = id + 1
  }
}

fn put_terms(terms: [Term], edit out: List<u8>) {
  leb128.put(edit out, u64(terms.size))
  for term in terms { leb128.put(edit out, u64(term)) }
}
