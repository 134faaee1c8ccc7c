import leftbehind { Id, World, player }

// The player stands in a hall, and there's a vault and a key that nothing leads to yet.
fn start() -> (World, Id, Id, Id) {
  var world = World.new()
  hall = world.add("hall")
  vault = world.add("vault")
  key = world.add("key")
  world.move_to(hall)
  (world, hall, vault, key)
}

test "a key locked behind its own door opens nothing" {
  var (world, hall, vault, key) = start()
  _ = world.link(hall, "door", to: vault, needs: [:has(key)])
  _ = world.link(vault, "take key", effects: [:has(key)])
  expect world.unreachable() == [vault, key]

  _ = world.link(hall, "window", to: vault)
  expect world.unreachable().is_empty()
}

test "two keys behind each other's doors open nothing" {
  var (world, hall, vault, key) = start()
  attic = world.add("attic")
  ladder = world.add("ladder")
  _ = world.link(hall, "door", to: vault, needs: [:has(key)])
  _ = world.link(hall, "hatch", to: attic, needs: [:has(ladder)])
  _ = world.link(vault, "take ladder", effects: [:has(ladder)])
  _ = world.link(attic, "take key", effects: [:has(key)])
  expect world.unreachable() == [vault, key, attic, ladder]

  world.make(:has(ladder))
  expect world.unreachable().is_empty()
}

test "a door with two locks waits for both keys, in either order" {
  var (world, hall, vault, key) = start()
  word = world.add("password")
  (first, second) = each((key, word), (word, key))
  _ = world.link(hall, "take", effects: [:has(first)])
  _ = world.link(hall, "door", to: vault, needs: [:has(key), :has(word)])
  expect world.unreachable() == [vault, second]

  _ = world.link(hall, "trade", needs: [:has(first)], effects: [:has(second)])
  expect world.unreachable().is_empty()
}

test "a flag that nothing clears seals what needs it clear" {
  var (world, hall, vault, alarm) = start()
  _ = world.link(hall, "door", to: vault, needs: [:lacks(alarm)])
  trip = world.link(hall, "trip the alarm", effects: [:has(alarm)])
  expect world.unreachable().is_empty()
  world.follow(trip)
  expect world.unreachable() == [vault]

  _ = world.link(hall, "cut the wire", effects: [:lacks(alarm)])
  expect world.unreachable().is_empty()
}

test "when one key could be spent on either of two doors, both are kept until it is" {
  var (world, hall, vault, key) = start()
  cellar = world.add("cellar")
  world.make(:has(key))
  door = world.link(hall, "door", to: vault, needs: [:has(key)], effects: [:lacks(key)])
  _ = world.link(hall, "hatch", to: cellar, needs: [:has(key)], effects: [:lacks(key)])
  _ = world.link(vault, "back", to: hall)
  expect world.unreachable().is_empty()

  world.follow(door)
  expect world.unreachable() == [key, cellar]
}

test "to reach a thing isn't to hold it" {
  var (world, hall, vault, key) = start()
  _ = world.link(hall, "admire the key in its case", to: key)
  _ = world.link(hall, "door", to: vault, needs: [:has(key)])
  expect world.unreachable() == [vault]
}

test "something that the player could pick up keeps where it leads" {
  var (world, hall, vault, amulet) = start()
  _ = world.link(hall, "take amulet", effects: [:has(amulet)])
  _ = world.link(amulet, "rub", to: vault)
  expect world.unreachable().is_empty()
}

test "a pin and a promise keep things until they're removed" {
  var (world, hall, vault, key) = start()
  _ = world.link(hall, "door", to: vault, needs: [:has(key)])
  pin = world.pin(vault)
  expect world.unreachable() == [key]
  world.unlink(pin)

  promise = world.promise(:has(key))
  expect world.unreachable().is_empty() and not world.holds(key)
  world.unlink(promise)
  expect world.unreachable() == [vault, key]
}

test "the player is kept even when they're nowhere" {
  expect World.new().unreachable().is_empty() and World.new().here() == player
}
