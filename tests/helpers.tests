// Helpers for the tests that save and load.

import codec
import leftbehind { World }

// Goes on from a save of the world, as a game does that's been quit and started again.
pub fn reload(edit world: World) { world = World.load(world.save()) }

pub fn from_hex(parts: [Str]) -> List<u8> {
  codec.from_hex(parts.join("")) else panic("it's written in hex")
}
