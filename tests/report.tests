// What a report says sealed off each region. explain.tests judges the reports of random stories.

import leftbehind { Exit, World, player }
import ./helpers { reload }
import ./stories { Heist, heist }

test "a key behind its own door is named as the cause" {
  var world = World.new()
  hall = world.add("hall")
  vault = world.add("vault")
  alcove = world.add("alcove")
  key = world.add("key")
  _ = world.link(hall, "iron door", to: vault, needs: [:has(key)])
  _ = world.link(vault, "curtain", to: alcove)
  _ = world.link(alcove, "take key", effects: [:has(key)])
  world.move_to(hall)
  expect world.collect().text() == """
    Freed 3 of 5 things.
    - "vault", "alcove", "key"
      [iron door] at "hall" is locked for good.
        It needs "key", but [take key] at "alcove" is behind that same lock.

    """
}

test "a key is said to be behind its own door only, and is out of reach for any other" {
  var world = World.new()
  hall = world.add("hall")
  vault = world.add("vault")
  shed = world.add("shed")
  key = world.add("key")
  _ = world.link(hall, "iron door", to: vault, needs: [:has(key)])
  _ = world.link(hall, "shed door", to: shed, needs: [:has(key)])
  _ = world.link(vault, "take key", effects: [:has(key)])
  world.move_to(hall)
  expect world.collect().text() == """
    Freed 3 of 5 things.
    - "vault", "key"
      [iron door] at "hall" is locked for good.
        It needs "key", but [take key] at "vault" is behind that same lock.
    - "shed"
      [shed door] at "hall" is locked for good.
        It needs "key", but [take key] at "vault" is out of reach.

    """
}

test "every way into a region is explained, and so is every need that's missing" {
  var world = World.new()
  tower = world.add("tower")
  coin = world.add("coin")
  curse = world.add("curse")
  shop = world.add("shop")
  rope = world.add("rope")
  world.follow(world.link(player, "find coin", effects: [:has(coin), :has(curse)], is_once: true))
  world.make(:lacks(coin))
  _ = world.link(shop, "buy rope", effects: [:has(rope)])
  _ = world.link(player, "gate", to: tower, needs: [:has(coin), :has(curse), :lacks(curse)])
  _ = world.link(player, "wall", to: tower, needs: [:has(rope)])
  world.unlink(world.link(player, "tunnel", to: tower))
  expect world.collect().text() == """
    Freed 4 of 6 things.
    - "coin"
      [find coin] was used up.
    - "tower"
      [gate] is locked for good.
        It needs "coin", but [find coin] is gone.
        It needs the player to be rid of "curse", and nothing can bring that about.
      [wall] is locked for good.
        It needs "rope", but [buy rope] at "shop" is out of reach.
      [tunnel] was removed.
    - "shop", "rope"
      Nothing that's left leads to this.

    """
}

test "rooms left by a one-way passage are one region, and a long one is summed up" {
  var world = World.new()
  rooms = List.filled_by(8, n => world.add("room {n}"))
  for n in 0..7 { _ = world.link(rooms[n], "slide", to: rooms[n + 1]) }
  world.move_to(rooms[7])
  expect world.collect().text() == """
    Freed 7 of 9 things.
    - "room 0", "room 1", "room 2", "room 3", "room 4" and 2 more
      [slide] at "room 6" led out, and nothing leads back.

    """
}

test "a mention in a room's data isn't taken for the room's way out" {
  var world = World.new()
  hall = world.add("hall")
  garden = world.add("garden")
  _ = world.link(garden, "", to: hall, is_hidden: true)
  gate = world.link(garden, "go inside", to: hall)
  world.move_to(garden)
  world.follow(gate)
  expect world.collect().regions()[0].cause is :one_way(way) and way.id == gate
}

// A collection can't tell the front door from the window, whose rope was spent in climbing through
// it.
test "of two ways out that are locked now, a report names the older, even if it never opened" {
  var world = World.new()
  hall = world.add("hall")
  garden = world.add("garden")
  key = world.add("key")
  _ = world.link(garden, "front door", to: hall, needs: [:has(key)])
  rope = world.add("rope")
  window = world.link(garden, "window", to: hall, needs: [:has(rope)], effects: [:lacks(rope)])
  world.move_to(garden)
  world.make(:has(rope))
  world.follow(window)
  expect world.collect().text() == """
    Freed 3 of 5 things.
    - "garden"
      [front door] at "garden" led out, and nothing leads back.
    - "key"
      Nothing that's left leads to this.
    - "rope"
      Nothing that's left leads to this.

    """
}

test "a ferry that's open is named before a gate that's locked or sealed, unless it's hidden" {
  var world = World.new()
  village = world.add("village")
  harbor = world.add("harbor")
  pass = world.add("pass")
  _ = world.link(village, "toll gate", to: harbor, needs: [:has(pass)])
  is_hidden = each(false, true)
  ferry = world.link(village, "ferry", to: harbor, is_hidden: is_hidden)
  world.move_to(village)
  was_sealed = each(false, true)
  if was_sealed { expect world.collect().freed() == [pass] }
  world.follow(ferry)

  label = if is_hidden { "toll gate" } else { "ferry" }
  cause = "  [{label}] at \"village\" led out, and nothing leads back.\n"
  expect world.why_kept(village).text() == "\"village\" would be freed.\n{cause}"
  expect world.collect().text()
    == if was_sealed {
      "Freed 1 of 3 things.\n- \"village\"\n{cause}"
    } else {
      "Freed 2 of 4 things.\n- \"village\"\n{cause}- \"pass\"\n  Nothing that's left leads to this.\n"
    }
}

test "a ferry that's used up is named before a tunnel that's removed, and ties with an open one" {
  var world = World.new()
  village = world.add("village")
  harbor = world.add("harbor")
  mill = world.add("mill")
  ferry = world.link(village, "ferry", to: harbor, is_once: true)
  _ = world.link(village, "walk", to: mill)
  _ = world.link(mill, "walk back", to: village)
  tunnel = world.link(mill, "tunnel", to: harbor)
  is_removed = each(false, true)
  if is_removed { world.unlink(tunnel) }
  world.move_to(village)
  world.follow(ferry)

  way = if is_removed { `[ferry] at "village"` } else { `[tunnel] at "mill"` }
  expect world.collect().text() == """
    Freed 2 of 4 things.
    - "village", "mill"
      {way} led out, and nothing leads back.

    """
}

test "a collection that frees nothing says so" {
  var world = World.new()
  expect world.collect().text() == "Freed 0 of 1 thing.\n"
}

test "a later report names a door that an earlier collection sealed among the other ways in" {
  var world = World.new()
  hall = world.add("hall")
  vault = world.add("vault")
  key = world.add("key")
  _ = world.link(hall, "iron door", to: vault, needs: [:has(key)])
  window = world.link(hall, "window", to: vault)
  world.move_to(hall)
  expect world.collect().freed() == [key]

  world.unlink(window)
  expect world.collect().text() == """
    Freed 1 of 3 things.
    - "vault"
      [iron door] at "hall" is locked for good.
        It needs "key", which an earlier collection ruled out.
      [window] at "hall" was removed.

    """
}

test "a report names a door that was sealed before its room was freed" {
  var Heist { world, key, door, climb_out, .. } = heist()
  for _ in 0..each(1, 2) { _ = world.collect() }
  expect world.size() == 3 and world.name(key) is none
  reload(edit world)
  world.follow(climb_out)
  expect world.collect().text() == """
    Freed 1 of 3 things.
    - "vault"
      [iron door] at "hall" is locked for good.
        It needs "key", which an earlier collection ruled out.

    """
  expect world.exits() == [Exit { id: door, label: "iron door", is_open: false }]
}

test "a report says that a sealed door was removed, until a collection has dropped it" {
  var Heist { world, door, climb_out, .. } = heist()
  expect world.collect().freed_count() == 1
  var later = copy world
  world.follow(climb_out)
  world.unlink(door)
  if each(false, true) { reload(edit world) }
  expect world.collect().text() == """
    Freed 1 of 3 things.
    - "vault"
      [iron door] at "hall" was removed.

    """

  later.unlink(door)
  _ = later.collect()
  later.follow(climb_out)
  expect later.collect().regions()[0].cause is :one_way(way) and way.id == climb_out
}

test "a sealed link is named for what it gave" {
  var world = World.new()
  hall = world.add("hall")
  lamp = world.add("lamp")
  coin = world.add("coin")
  buy = world.link(hall, "buy lamp", needs: [:has(coin)], effects: [:lacks(coin), :has(lamp)])
  world.move_to(hall)
  world.make(:has(coin))
  world.follow(buy)
  expect world.collect().freed() == [coin]
  world.make(:lacks(lamp))
  expect world.collect().text() == """
    Freed 1 of 3 things.
    - "lamp"
      [buy lamp] at "hall" is locked for good.
        It needs "coin", which an earlier collection ruled out.

    """
}

test "a door that a flag sealed is named, and goes on ruling that out" {
  var world = World.new()
  hall = world.add("hall")
  shop = world.add("shop")
  night = world.add("night")
  _ = world.link(hall, "shop door", to: shop, needs: [:lacks(night)])
  leave = world.link(shop, "leave", to: hall)
  world.move_to(shop)
  world.make(:has(night))
  expect world.collect().freed_count() == 0
  world.follow(leave)
  expect world.collect().text() == """
    Freed 1 of 4 things.
    - "shop"
      [shop door] at "hall" is locked for good.
        It needs the player to be rid of "night", which an earlier collection ruled out.

    """
  expect world.make(:lacks(night)) fails :ruled_out(:lacks(night))
}

test "a key's name is given even if the key outlasted the collection that sealed its door" {
  var world = World.new()
  vault = world.add("vault")
  key = world.add("key")
  _ = world.link(player, "iron door", to: vault, needs: [:has(key)])
  for pin in [world.pin(key), world.pin(vault)] {
    _ = world.collect()
    world.unlink(pin)
  }

  reload(edit world)
  expect world.collect().text().contains(`It needs "key", which an earlier collection ruled out.`)
}

// Nothing on the sealed link's page changes in the second collection.
test "a sealed link is named as what would have given another door's key" {
  var world = World.new()
  lamp = world.add("lamp")
  coin = world.add("coin")
  _ = world.link(player, "buy lamp", needs: [:has(coin)], effects: [:has(lamp)])
  for _ in 0..4096 { _ = world.link(player, "admire", to: lamp) }
  expect world.collect().freed() == [coin]

  _ = world.link(player, "go down", to: world.add("cellar"), needs: [:has(lamp)])
  expect world.collect().text().contains(`It needs "lamp", but [buy lamp] is out of reach.`)
}
