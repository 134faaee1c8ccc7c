// How a world is laid out in memory.
//
// Links are stored in columns, in the order of their ids and with no gaps. Inside the package a
// link goes by its index, which a collection changes.

import bitset { BitSet }
import ./ids { Id, LinkId, player }
import ./things { Slot, Things, player_slot }

pub type LinkIndex = u32

// Ends a chain of links.
pub const no_link: LinkIndex = 0xffff_ffff

// A Fact in four bytes: twice the thing's slot, plus 1 if it says that the player has the thing.
pub type Term = distinct u32

pub fn Term.about(slot: Slot, is_held: Bool) -> Term { Term(slot * 2 + u32(is_held)) }

pub fn Term.slot(self) -> Slot { u32(self) / 2 }

pub fn Term.is_held(self) -> Bool { u32(self) % 2 == 1 }

pub type Status =
  | usable
  | sealed  // It can never open, so only its label is left.
  | used_up
  | removed

pub data Link {
  from: Slot,
  to: Slot,          // This is player_slot if the link doesn't move the player.
  older: LinkIndex,  // The next link in the chain of those that leave `from`.

  // The link's needs are Heap.terms[start..middle], and its effects are Heap.terms[middle..end].
  start: u32,
  middle: u32,
  end: u32,

  status: Status,
  is_once: Bool,
  is_hidden: Bool,
}

pub fn Link.exists(self) -> Bool { @status is not (:used_up | :removed) }

pub data Heap {
  things: Things = Things.new(),

  // This has an item for each thing.
  newest_link: List<LinkIndex> = [],

  // These have an item for each link.
  link_ids: List<LinkId> = [],
  labels: List<Text> = [],
  links: List<Link> = [],

  terms: List<Term> = [],

  here: Slot = player_slot,
  held: BitSet = BitSet.new(),

  // A link was sealed because the player will always hold these things, or always lack them. So no
  // edit may change that.
  settled: BitSet = BitSet.new(),

  next_id: Id = player,
  next_link_id: LinkId = LinkId(0),
}

// The id has to be greater than those that the heap has.
pub fn Heap.push_thing(edit self, id: Id, name: Str, data: [u8]) {
  @things.push(id, name, data)
  @newest_link.push(no_link)
}

// Puts a link at the head of its thing's chain, which sets its `older`. The id has to be greater
// than those that the heap has.
pub fn Heap.push_link(edit self, id: LinkId, label: Str, link: Link) {
  older = replace(edit @newest_link[link.from], LinkIndex(@links.size))
  @link_ids.push(id)
  @labels.push(label)
  @links.push(Link { ..link, older })
}

// Returns none if the thing isn't in the heap.
pub inline fn Heap.slot_of(self, id: Id) -> Slot? { @things.roster.slot_of(id) }

pub fn Heap.id_at(self, slot: Slot) -> Id { @things.roster.id_at(slot) }

// Returns none if the link isn't in the heap.
pub fn Heap.index_of(self, id: LinkId) -> LinkIndex? {
  guess = @link_ids.size - (Int(@next_link_id) - Int(id))
  if @link_ids.get(guess) == id { return LinkIndex(guess) }

  index = @link_ids.partition_point(other => other < id)
  if @link_ids.get(index) == id { LinkIndex(index) } else { none }
}

pub fn Heap.needs(self, link: Link) -> [Term] { @terms[link.start..link.middle] }

pub fn Heap.effects(self, link: Link) -> [Term] { @terms[link.middle..link.end] }

// Calls visit with the index of each link that leaves a thing, newest first.
pub inline fn Heap.each_link_from(self, slot: Slot, visit: fn(LinkIndex)) {
  var index = @newest_link[slot]
  while index != no_link {
    visit(index)
    index = @links[index].older
  }
}
