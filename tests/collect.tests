import leftbehind { Exit, World, player }

test "a sealed door still shows, and is still locked, after what's behind it is freed" {
  var world = World.new()
  vault = world.add("vault", "gold")
  key = world.add("key")
  hall = world.add("hall", "dusty")
  door = world.link(hall, "iron door", to: vault, needs: [:has(key)])
  pick_up = world.link(vault, "take key", effects: [:has(key)])
  world.move_to(hall)

  report = world.collect()
  expect report.freed() == [vault, key] and report.freed_count() == 2 and report.kept_count() == 2
  expect not world.has(vault) and world.data(vault) is none and not world.holds(key)
  expect world.here() == hall and world.name(hall) == "hall" and world.data(hall) == "dusty".bytes
  expect world.exits() == [Exit { id: door, label: "iron door", is_open: false }]
  expect world.follow(door) fails :locked
  expect world.follow(pick_up) fails :not_here

  expect world.collect().freed_count() == 0
  expect world.follow(door) fails :locked
}

test "a freed thing's id isn't given out again, and edits that need the thing are refused" {
  var world = World.new()
  ruin = world.add("ruin")
  _ = world.collect()
  expect world.add("new house") != ruin
  expect world.move_to(ruin) fails :freed(ruin)
  expect world.set_data(ruin, "") fails :freed(ruin)
  expect world.make(:has(ruin)) fails :freed(ruin)
  expect world.pin(ruin) fails :freed(ruin)
  expect world.link(ruin, "out") fails :freed(ruin)
  expect world.link(player, "take", effects: [:has(ruin)]) fails :freed(ruin)
}

test "a later chapter can ask about a flag that was freed" {
  var world = World.new()
  medal = world.add("won the medal")
  _ = world.collect()
  expect world.follow(world.link(player, "boast", needs: [:has(medal)])) fails :locked
  world.follow(world.link(player, "sulk", needs: [:lacks(medal)], effects: [:lacks(medal)]))
  world.make(:lacks(medal))
}

test "things keep their links as they move across many words of mark bits" {
  var world = World.new()
  rooms = List.filled_by(1000, n => world.add("room {n}"))
  for n in 0..997 by 3 { _ = world.link(rooms[n], "on", to: rooms[n + 3]) }
  world.move_to(rooms[300])
  expect world.collect().kept_count() == 235

  for n in 303..1000 by 3 {
    world.follow(world.exits()[0].id)
    expect world.name(world.here()) == "room {n}"
  }
}
