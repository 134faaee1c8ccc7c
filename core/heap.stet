// How a world is laid out in memory.
//
// Things are stored in columns, in the order of their ids and with no gaps. Inside the package a
// thing goes by its slot, which is its position in those columns, and which a collection changes.

import ./ids { Id, player }
import ./strings { Strings }

pub type Slot = u32

// The player has the lowest id and is never freed.
pub const player_slot: Slot = 0

pub data Heap {
  ids: List<Id> = [],
  names: Strings = Strings.new(),

  // Each has its own allocation, so that a collection moves it without copying it.
  data: List<List<u8>> = [],

  next_id: Id = player,
}

// The id has to be greater than those that the heap has.
pub fn Heap.push_thing(edit self, id: Id, name: Str, take data: List<u8>) {
  @ids.push(id)
  @names.push(name)
  @data.push(data)
}

// Returns none if the thing isn't in the heap.
pub fn Heap.slot_of(self, id: Id) -> Slot? {
  slot = @ids.partition_point(other => other < id)
  if @ids.get(slot) == id { Slot(slot) } else { none }
}
