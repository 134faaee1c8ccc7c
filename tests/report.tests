import leftbehind { World, player }

test "a key behind its own door is named as the cause" {
  var world = World.new()
  hall = world.add("hall")
  vault = world.add("vault")
  alcove = world.add("alcove")
  key = world.add("key")
  _ = world.link(hall, "iron door", to: vault, needs: [:has(key)])
  _ = world.link(vault, "curtain", to: alcove)
  _ = world.link(alcove, "take key", effects: [:has(key)])
  world.move_to(hall)
  expect world.collect().text() == """
    Freed 3 of 5 things.
    - "vault", "alcove", "key"
      [iron door] at "hall" is locked for good.
        It needs "key", but [take key] at "alcove" is behind that same lock.

    """
}

test "another door that needs that key isn't said to have the key behind it" {
  var world = World.new()
  hall = world.add("hall")
  vault = world.add("vault")
  shed = world.add("shed")
  key = world.add("key")
  _ = world.link(hall, "iron door", to: vault, needs: [:has(key)])
  _ = world.link(hall, "shed door", to: shed, needs: [:has(key)])
  _ = world.link(vault, "take key", effects: [:has(key)])
  world.move_to(hall)
  expect world.collect().text() == """
    Freed 3 of 5 things.
    - "vault", "key"
      [iron door] at "hall" is locked for good.
        It needs "key", but [take key] at "vault" is behind that same lock.
    - "shed"
      [shed door] at "hall" is locked for good.
        It needs "key", but [take key] at "vault" is out of reach.

    """
}

test "every way into a region is explained, and so is every need that's missing" {
  var world = World.new()
  tower = world.add("tower")
  coin = world.add("coin")
  curse = world.add("curse")
  shop = world.add("shop")
  rope = world.add("rope")
  world.follow(world.link(player, "find coin", effects: [:has(coin), :has(curse)], is_once: true))
  world.make(:lacks(coin))
  _ = world.link(shop, "buy rope", effects: [:has(rope)])
  _ = world.link(player, "gate", to: tower, needs: [:has(coin), :has(curse), :lacks(curse)])
  _ = world.link(player, "wall", to: tower, needs: [:has(rope)])
  world.unlink(world.link(player, "tunnel", to: tower))
  expect world.collect().text() == """
    Freed 4 of 6 things.
    - "coin"
      [find coin] was used up.
    - "tower"
      [gate] is locked for good.
        It needs "coin", but [find coin] is gone.
        It needs the player to be rid of "curse", and nothing can bring that about.
      [wall] is locked for good.
        It needs "rope", but [buy rope] at "shop" is out of reach.
      [tunnel] was removed.
    - "shop", "rope"
      Nothing that's left leads to this.

    """
}

test "rooms left by a one-way passage are one region, and a long one is summed up" {
  var world = World.new()
  rooms = List.filled_by(8, n => world.add("room {n}"))
  for n in 0..7 { _ = world.link(rooms[n], "slide", to: rooms[n + 1]) }
  world.move_to(rooms[7])
  expect world.collect().text() == """
    Freed 7 of 9 things.
    - "room 0", "room 1", "room 2", "room 3", "room 4" and 2 more
      [slide] at "room 6" led out, and nothing leads back.

    """
}

test "a mention in a room's data isn't taken for the room's way out" {
  var world = World.new()
  hall = world.add("hall")
  garden = world.add("garden")
  _ = world.link(garden, "", to: hall, is_hidden: true)
  gate = world.link(garden, "go inside", to: hall)
  world.move_to(garden)
  world.follow(gate)
  expect world.collect().regions()[0].cause is :one_way(way) and way.id == gate
}

// A collection can't tell this door from the window, whose rope was spent in climbing through it.
test "a report doesn't say that the player left by a door that never opened" {
  var world = World.new()
  hall = world.add("hall")
  garden = world.add("garden")
  key = world.add("key")
  _ = world.link(garden, "front door", to: hall, needs: [:has(key)])
  rope = world.add("rope")
  window = world.link(garden, "window", to: hall, needs: [:has(rope)], effects: [:lacks(rope)])
  world.move_to(garden)
  world.make(:has(rope))
  world.follow(window)
  expect world.collect().text() == """
    Freed 3 of 5 things.
    - "garden"
      [front door] at "garden" led out, and nothing leads back.
    - "key"
      Nothing that's left leads to this.
    - "rope"
      Nothing that's left leads to this.

    """
}

test "a ferry that's open is named before a gate that's locked or sealed, unless it's hidden" {
  var world = World.new()
  village = world.add("village")
  harbor = world.add("harbor")
  pass = world.add("pass")
  _ = world.link(village, "toll gate", to: harbor, needs: [:has(pass)])
  is_hidden = each(false, true)
  ferry = world.link(village, "ferry", to: harbor, is_hidden: is_hidden)
  world.move_to(village)
  was_sealed = each(false, true)
  if was_sealed { expect world.collect().freed() == [pass] }
  world.follow(ferry)

  label = if is_hidden { "toll gate" } else { "ferry" }
  cause = "  [{label}] at \"village\" led out, and nothing leads back.\n"
  expect world.why_kept(village).text() == "\"village\" would be freed.\n{cause}"
  expect world.collect().text()
    == if was_sealed {
      "Freed 1 of 3 things.\n- \"village\"\n{cause}"
    } else {
      "Freed 2 of 4 things.\n- \"village\"\n{cause}- \"pass\"\n  Nothing that's left leads to this.\n"
    }
}

test "a ferry that's used up is named before a tunnel that's removed, and ties with an open one" {
  var world = World.new()
  village = world.add("village")
  harbor = world.add("harbor")
  mill = world.add("mill")
  ferry = world.link(village, "ferry", to: harbor, is_once: true)
  _ = world.link(village, "walk", to: mill)
  _ = world.link(mill, "walk back", to: village)
  tunnel = world.link(mill, "tunnel", to: harbor)
  is_removed = each(false, true)
  if is_removed { world.unlink(tunnel) }
  world.move_to(village)
  world.follow(ferry)

  way = if is_removed { `[ferry] at "village"` } else { `[tunnel] at "mill"` }
  expect world.collect().text() == """
    Freed 2 of 4 things.
    - "village", "mill"
      {way} led out, and nothing leads back.

    """
}

test "a collection that frees nothing says so" {
  var world = World.new()
  expect world.collect().text() == "Freed 0 of 1 thing.\n"
}

test "a later report names a door that an earlier collection sealed among the other ways in" {
  var world = World.new()
  hall = world.add("hall")
  vault = world.add("vault")
  key = world.add("key")
  _ = world.link(hall, "iron door", to: vault, needs: [:has(key)])
  window = world.link(hall, "window", to: vault)
  world.move_to(hall)
  expect world.collect().freed() == [key]

  world.unlink(window)
  expect world.collect().text() == """
    Freed 1 of 3 things.
    - "vault"
      [iron door] at "hall" is locked for good.
        It needs "key", which an earlier collection ruled out.
      [window] at "hall" was removed.

    """
}
