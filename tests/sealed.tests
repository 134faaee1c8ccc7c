// What a world remembers of a door that can never open, and for how long.

import codec
import leftbehind { Id, LinkId, World }

fn reload(edit world: World) { world = World.load(world.save()) }

// It's night, and the player is in the garden.
data Evening { world: World, garden: Id, night: Id, sunbathe: LinkId, go_inside: LinkId }

fn evening() -> Evening {
  var world = World.new()
  garden = world.add("garden")
  hall = world.add("hall")
  night = world.add("night")
  sunbathe = world.link(garden, "sunbathe", needs: [:lacks(night)])
  go_inside = world.link(garden, "go inside", to: hall)
  world.move_to(garden)
  world.make(:has(night))
  Evening { world, garden, night, sunbathe, go_inside }
}

test "a fact is ruled out only until the door that was sealed on its account is freed" {
  var Evening { world, garden, night, go_inside, .. } = evening()
  _ = world.collect()
  expect world.make(:lacks(night)) fails :ruled_out(:lacks(night))
  world.follow(go_inside)
  expect world.make(:lacks(night)) fails :ruled_out(:lacks(night))

  if each(false, true) { reload(edit world) }
  expect world.collect().freed() == [garden]
  world.make(:lacks(night))
  expect world.inventory().is_empty()
}

test "or until the last such door is removed" {
  var Evening { world, garden, night, sunbathe, .. } = evening()
  swim = world.link(garden, "swim", needs: [:lacks(night)])
  _ = world.collect()
  for _ in 0..each(1, 2) { world.unlink(sunbathe) }
  expect world.make(:lacks(night)) fails :ruled_out(:lacks(night))

  reload(edit world)
  expect world.make(:lacks(night)) fails :ruled_out(:lacks(night))
  world.unlink(swim)
  _ = world.promise(:lacks(night))
  _ = world.link(garden, "wait for dawn", effects: [:lacks(night)])
  world.make(:lacks(night))
  expect world.inventory().is_empty()
}

test "a door rules out only the first of its needs that can never be true" {
  var Evening { world, garden, night, sunbathe, .. } = evening()
  rain = world.add("rain")
  world.make(:has(rain))
  picnic = world.link(garden, "picnic", needs: [:has(night), :lacks(rain), :lacks(night)])
  _ = world.collect()
  world.unlink(sunbathe)
  _ = world.collect()
  world.make(:lacks(night))
  expect world.make(:lacks(rain)) fails :ruled_out(:lacks(rain))
  expect world.follow(picnic) fails :locked
}

fn load_hex(parts: [Str]) -> World {
  World.load(codec.from_hex(parts.join("")) else panic("it's written in hex"))
}

test "what a save of version 2 ruled out stays ruled out" {
  // The last release that wrote that version saved this evening after one collection.
  var world = load_hex([
    "4c454654020308688323ba25ca0d2a0125dde92b9c7d1ff0da0402010101030103040100003100060a0f706c61",
    "79657267617264656e68616c6c6e6967687400010000000000020100000120080900010100010241000973756e",
    "6261746865676f20696e73696465000000",
  ])

  Evening { garden, night, go_inside, .. } = evening()
  expect world.exits().map(exit => (exit.label, exit.is_open))
    == [("sunbathe", false), ("go inside", true)]

  // A door that's sealed on the same account, and then freed, doesn't lift that.
  if each(false, true) {
    _ = world.link(garden, "swim", needs: [:lacks(night)])
    _ = world.collect()
  }

  world.follow(go_inside)
  expect world.collect().freed() == [garden]
  expect world.make(:lacks(night)) fails :ruled_out(:lacks(night))
  reload(edit world)
  expect world.make(:lacks(night)) fails :ruled_out(:lacks(night))
}
