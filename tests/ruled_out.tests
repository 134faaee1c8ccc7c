// Which facts a sealed door stops an edit from making true, and for how long.

import leftbehind { World, player }
import ./helpers { reload }
import ./stories { Evening, evening }

test "a flag that sealed a door can't be cleared afterward, unless that was promised" {
  var world = World.new()
  village = world.add("village")
  burned = world.add("the bridge burned")
  bridge = world.link(player, "bridge", to: village, needs: [:lacks(burned)])
  world.make(:has(burned))

  var promised = copy world
  _ = promised.promise(:lacks(burned))
  expect promised.collect().freed_count() == 0
  promised.make(:lacks(burned))
  promised.follow(bridge)

  expect world.collect().freed() == [village]
  _ = world.collect()
  expect world.make(:lacks(burned)) fails :ruled_out(:lacks(burned))
  expect world.link(player, "rebuild", effects: [:lacks(burned)]) fails :ruled_out(:lacks(burned))
  world.make(:has(burned))
}

test "a fact is ruled out only until the door that was sealed on its account is freed" {
  var Evening { world, garden, night, go_inside, .. } = evening()
  _ = world.collect()
  expect world.make(:lacks(night)) fails :ruled_out(:lacks(night))
  world.follow(go_inside)
  expect world.make(:lacks(night)) fails :ruled_out(:lacks(night))

  if each(false, true) { reload(edit world) }
  expect world.collect().freed() == [garden]
  world.make(:lacks(night))
  expect world.inventory().is_empty()
}

test "a fact is ruled out only until the last door that was sealed on its account is removed" {
  var Evening { world, garden, night, sunbathe, .. } = evening()
  swim = world.link(garden, "swim", needs: [:lacks(night)])
  _ = world.collect()
  for _ in 0..each(1, 2) { world.unlink(sunbathe) }
  expect world.make(:lacks(night)) fails :ruled_out(:lacks(night))

  reload(edit world)
  expect world.make(:lacks(night)) fails :ruled_out(:lacks(night))
  world.unlink(swim)
  _ = world.promise(:lacks(night))
  _ = world.link(garden, "wait for dawn", effects: [:lacks(night)])
  world.make(:lacks(night))
  expect world.inventory().is_empty()
}

test "a door rules out only the first of its needs that can never be true" {
  var Evening { world, garden, night, sunbathe, .. } = evening()
  rain = world.add("rain")
  world.make(:has(rain))
  picnic = world.link(garden, "picnic", needs: [:has(night), :lacks(rain), :lacks(night)])
  _ = world.collect()
  world.unlink(sunbathe)
  _ = world.collect()
  world.make(:lacks(night))
  expect world.make(:lacks(rain)) fails :ruled_out(:lacks(rain))
  expect world.follow(picnic) fails :locked
}
