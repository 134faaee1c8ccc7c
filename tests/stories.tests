// Two small worlds, each with a door that the next collection will seal.

import leftbehind { Id, LinkId, World }

// It's night, and the player is in the garden.
pub data Evening { world: World, garden: Id, night: Id, sunbathe: LinkId, go_inside: LinkId }

pub fn evening() -> Evening {
  var world = World.new()
  garden = world.add("garden")
  hall = world.add("hall")
  night = world.add("night")
  sunbathe = world.link(garden, "sunbathe", needs: [:lacks(night)])
  go_inside = world.link(garden, "go inside", to: hall)
  world.move_to(garden)
  world.make(:has(night))
  Evening { world, garden, night, sunbathe, go_inside }
}

// The player spent a key to enter a vault, and is still inside.
pub data Heist { world: World, vault: Id, key: Id, door: LinkId, climb_out: LinkId }

pub fn heist(key_name: Str = "key") -> Heist {
  var world = World.new()
  hall = world.add("hall")
  vault = world.add("vault")
  key = world.add(key_name)
  door = world.link(hall, "iron door", to: vault, needs: [:has(key)], effects: [:lacks(key)])
  climb_out = world.link(vault, "climb out", to: hall)
  world.move_to(hall)
  world.make(:has(key))
  world.follow(door)
  Heist { world, vault, key, door, climb_out }
}
