// A heap for a story game's world, with a collector that frees what the player can never reach
// again.

pub module

import ./core/heap { Heap, Slot }
import ./core/ids

pub type Id = ids.Id

// The player is a thing too, and is never freed.
pub const player: ids.Id = ids.player

// A thing's slot has to fit in 31 bits.
const max_things: u32 = 1 << 31

// Why an edit was refused. The world is then as it was.
pub type EditError =
  | unknown(Id)  // This world never had such a thing.
  | full         // The world has used up its ids.

EditError is Shown {
  fn text(self) -> Text {
    match self {
      :unknown(id) => "this world has no thing {id}"
      :full => "the world has no ids left"
    }
  }
}

pub type World { heap: Heap }

// Returns a world that has only the player.
pub fn World.new() -> World {
  var heap = Heap { next_id: player + 1 }
  heap.push_thing(player, "player", [])
  World { heap }
}

// Adds a room, a character, a key or a story flag. The name is for explanations, and needn't be
// unique. The data is the game's own, and the collector never looks inside it.
pub fn World.add(edit self, name: Str, data: [u8] = []) -> Id fails EditError {
  claim if fails { identical(self, old self) }

  id = @heap.next_id
  if u32(id) >= max_things { fail :full }
  @heap.push_thing(id, name, copy data)
  @heap.next_id += 1
  id
}

// Returns how many things the world has now, including the player.
pub fn World.size(self) -> Size { @heap.ids.size }

pub fn World.has(self, id: Id) -> Bool { @heap.slot_of(id) is not none }

pub fn World.name(self, id: Id) -> Str? { @heap.names.at(try @heap.slot_of(id)) }

pub fn World.data(self, id: Id) -> [u8]? { @heap.data[try @heap.slot_of(id)][..] }

pub fn World.set_data(edit self, id: Id, data: [u8]) fails EditError {
  claim if fails { identical(self, old self) }

  slot = @slot_for_edit(id)
  @heap.data[slot] = copy data
}

fn World.slot_for_edit(self, id: Id) -> Slot fails EditError {
  @heap.slot_of(id) else fail :unknown(id)
}
