import leftbehind { Exit, Id, LinkId, World, player }

fn labels(world: World) -> List<Text> { world.exits().map(exit => exit.label) }

test "a door opens once the player has its key" {
  var world = World.new()
  hall = world.add("hall")
  vault = world.add("vault")
  key = world.add("key")
  door = world.link(hall, "door", to: vault, needs: [:has(key)])
  pick_up = world.link(hall, "take key", effects: [:has(key)], is_once: true)
  expect world.follow(pick_up) fails :not_here

  world.move_to(hall)
  expect world.exits() == [
    Exit { id: door, label: "door", is_open: false },
    Exit { id: pick_up, label: "take key", is_open: true },
  ]

  expect world.follow(door) fails :locked

  world.follow(pick_up)
  expect world.here() == hall and world.holds(key) and world.inventory() == [key]
  expect world.exits() == [Exit { id: door, label: "door", is_open: true }]
  expect world.follow(pick_up) fails :not_here

  world.follow(door)
  expect world.here() == vault and world.exits().is_empty()
}

test "a link can need a flag to be clear" {
  var world = World.new()
  alarm = world.add("alarm")
  sneak = world.link(player, "sneak", needs: [:lacks(alarm)], effects: [:has(alarm)])
  world.follow(sneak)
  expect world.follow(sneak) fails :locked
  world.make(:lacks(alarm))
  world.follow(sneak)
}

test "the links of something that's held work anywhere, and are listed once" {
  var world = World.new()
  cave = world.add("cave")
  tent = world.add("tent")
  _ = world.link(tent, "sleep")
  world.move_to(cave)
  expect labels(world).is_empty()
  world.make(:has(tent))
  expect labels(world) == ["sleep"]
  world.move_to(tent)
  expect labels(world) == ["sleep"]
}

test "a hidden link isn't listed, but the game can follow it until it's removed" {
  var world = World.new()
  dream = world.add("dream")
  cutscene = world.link(player, "fall asleep", to: dream, is_hidden: true)
  expect labels(world).is_empty()
  world.follow(cutscene)
  expect world.here() == dream

  world.unlink(cutscene)
  world.unlink(cutscene)
  expect world.follow(cutscene) fails :not_here
}

test "effects happen in order" {
  var world = World.new()
  coin = world.add("coin")
  world.follow(world.link(player, "win and lose", effects: [:has(coin), :lacks(coin)]))
  expect not world.holds(coin)
}

test "a link can't name what the world never had" {
  var world = World.new()
  stranger = Id(7)
  expect world.link(stranger, "") fails :unknown(stranger)
  expect world.link(player, "", to: stranger) fails :unknown(stranger)
  expect world.link(player, "", needs: [:lacks(stranger)]) fails :unknown(stranger)
  expect world.link(player, "", effects: [:lacks(stranger)]) fails :unknown(stranger)
  expect world.unlink(LinkId(0)) fails :unknown_link(LinkId(0))
  expect world.follow(LinkId(0)) fails :not_here
}

test "a pin and a promise aren't exits, but can be followed" {
  var world = World.new()
  (hall, vault, key) = (world.add("hall"), world.add("vault"), world.add("key"))
  world.move_to(hall)
  expect world.pin(vault) == LinkId(0) and world.promise(:has(key)) == LinkId(1)
  expect world.exits().is_empty()
  for link in [LinkId(0), LinkId(1)] { world.follow(link) }
  expect world.here() == vault and world.inventory() == [key]
}
