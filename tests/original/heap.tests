// How a world is laid out in memory.
//
// Things are stored in columns, in the order of their ids and with no gaps. Inside the package a
// thing goes by its slot, which is its position in those columns, and which a collection changes.
// Links are stored in the same way, and go by their index.

import bitset { BitSet }
import leftbehind { Fact, Id, LinkId, player }

pub type Slot = u32

// A slot has to fit in a Term.
pub const max_things: u32 = 1 << 31

// The player has the lowest id and is never freed.
pub const player_slot: Slot = 0

pub type LinkIndex = u32

// Ends a chain of links.
pub const no_link: LinkIndex = 0xffff_ffff

// A Fact in four bytes: twice the thing's slot, plus 1 if it says that the player has the thing.
pub type Term = distinct u32

pub fn Term.about(slot: Slot, is_held: Bool) -> Term { Term(slot * 2 + u32(is_held)) }

pub fn Term.slot(self) -> Slot { u32(self) / 2 }

pub fn Term.is_held(self) -> Bool { u32(self) % 2 == 1 }

pub type Status =
  | usable
  | sealed  // It can never open, so it has only its label, and what it led to or gave.
  | used_up
  | removed

pub data Link {
  from: Slot,
  to: Slot,          // This is player_slot if the link doesn't move the player.
  older: LinkIndex,  // The next link in the chain of those that leave `from`.

  // The link's needs are Heap.terms[start..middle], and its effects are Heap.terms[middle..end].
  start: u32,
  middle: u32,
  end: u32,

  status: Status,
  is_once: Bool,
  is_hidden: Bool,

  // The need that sealed it, and whether that key had been freed before it was added.
  sealed_by: Fact? = none,
  is_too_late: Bool = false,
}

pub fn Link.exists(self) -> Bool { @status is not (:used_up | :removed) }

pub data Heap {
  // These have an item for each thing.
  ids: List<Id> = [],
  names: List<Text> = [],
  data: List<List<u8>> = [],
  newest_link: List<LinkIndex> = [],

  // These have an item for each link.
  link_ids: List<LinkId> = [],
  labels: List<Text> = [],
  links: List<Link> = [],

  terms: List<Term> = [],

  // The freed keys that a report may have to name.
  key_names: Map<Id, Text> = Map(),

  // All the needs and effects of each door that was added sealed since the last collection.
  unseen: Map<LinkId, (List<Fact>, List<Term>)> = Map(),

  here: Slot = player_slot,
  held: BitSet = BitSet.new(),

  // An older save said that the player will always hold these things, or always lack them.
  settled: BitSet = BitSet.new(),

  next_id: Id = player,
  next_link_id: LinkId = LinkId(0),
}

// The id has to be greater than those that the heap has.
pub fn Heap.push_thing(edit self, id: Id, name: Str, take data: List<u8>) {
  @ids.push(id)
  @names.push(name)
  @data.push(data)
  @newest_link.push(no_link)
}

// Puts a link at the head of its thing's chain, which sets its `older`. The id has to be greater
// than those that the heap has.
pub fn Heap.push_link(edit self, id: LinkId, label: Str, link: Link) {
  older = replace(edit @newest_link[link.from], LinkIndex(@links.size))
  @link_ids.push(id)
  @labels.push(label)
  @links.push(Link { ..link, older })
}

// Returns none if the thing isn't in the heap.
pub fn Heap.slot_of(self, id: Id) -> Slot? {
  slot = @ids.partition_point(other => other < id)
  if @ids.get(slot) == id { Slot(slot) } else { none }
}

// Returns none if the link isn't in the heap.
pub fn Heap.index_of(self, id: LinkId) -> LinkIndex? {
  index = @link_ids.partition_point(other => other < id)
  if @link_ids.get(index) == id { LinkIndex(index) } else { none }
}

pub fn Heap.name(self, id: Id) -> Str? {
  if @slot_of(id) is some(slot) { @names[slot][..] } else { (try @key_names.get(id))[..] }
}

pub fn Heap.fact(self, term: Term) -> Fact {
  if term.is_held() { :has(@ids[term.slot()]) } else { :lacks(@ids[term.slot()]) }
}

pub fn Heap.needs(self, link: Link) -> [Term] { @terms[link.start..link.middle] }

pub fn Heap.effects(self, link: Link) -> [Term] { @terms[link.middle..link.end] }

// Calls visit with the index of each link that leaves a thing, newest first.
pub inline fn Heap.each_link_from(self, slot: Slot, visit: fn(LinkIndex)) {
  var index = @newest_link[slot]
  while index != no_link {
    visit(index)
    index = @links[index].older
  }
}
