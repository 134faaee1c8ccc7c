// A door that's added after its key was freed is late, until the next collection seals it.

import leftbehind { Exit, Fact, Id, LinkId, World, player }
import ./helpers { reload }

test "a new guard can be bribed, though the pass was freed" {
  var world = World.new()
  hall = world.add("hall")
  pass = world.add("pass")
  world.move_to(hall)
  expect world.collect().freed() == [pass]
  palace = world.add("palace")
  guard_post = world.link(hall, "guard post", to: palace, needs: [:has(pass)])
  expect world.exits() == [Exit { id: guard_post, label: "guard post", is_open: false }]

  if each(false, true) { reload(edit world) }
  world.waive(guard_post, :has(pass))
  expect world.exits() == [Exit { id: guard_post, label: "guard post", is_open: true }]
  expect world.collect().freed_count() == 0
  world.follow(guard_post)
  expect world.here() == palace
}

// The guard post needs a pass and a ring that were freed, and is shut at night.
data Checkpoint {
  world: World,
  pass: Id,
  ring: Id,
  night: Id,
  palace: Id,
  stamp: Id,
  guard_post: LinkId,
  wait: LinkId,
}

fn checkpoint() -> Checkpoint {
  var world = World.new()
  hall = world.add("hall")
  pass = world.add("pass")
  ring = world.add("ring")
  coin = world.add("coin")
  night = world.add("night")
  world.move_to(hall)
  for id in [coin, night] { world.make(:has(id)) }
  expect world.collect().freed() == [pass, ring]

  palace = world.add("palace")
  stamp = world.add("stamp")
  needs = [Fact.has(pass), :has(ring), :lacks(night)]
  guard_post = world.link(hall, "guard post", palace, needs, effects: [:lacks(coin), :has(stamp)])
  wait = world.link(hall, "wait", effects: [:lacks(night)])
  Checkpoint { world, pass, ring, night, palace, stamp, guard_post, wait }
}

test "a late door whose freed keys are all waived has its other needs and all its effects" {
  var Checkpoint { world, pass, ring, palace, stamp, guard_post, wait, .. } = checkpoint()
  world.waive(guard_post, :has(pass))
  expect world.why_kept(palace).text() == """
    "palace" would be freed.
      [guard post] at "hall" is locked for good.
        It needs thing 3, which an earlier collection freed.

    """

  if each(false, true) { reload(edit world) }
  world.waive(guard_post, :has(ring))
  expect world.follow(guard_post) fails :locked
  world.follow(wait)
  expect world.exits()[0].is_open
  world.follow(guard_post)
  expect world.here() == palace and world.inventory() == [stamp]
}

test "a late door's other needs can be waived before its freed keys" {
  var Checkpoint { world, pass, ring, night, palace, guard_post, .. } = checkpoint()
  for need in [Fact.lacks(night), :has(ring), :lacks(pass)] { world.waive(guard_post, need) }
  expect world.follow(guard_post) fails :locked
  if each(false, true) { reload(edit world) }
  world.waive(guard_post, :has(pass))
  world.follow(guard_post)
  expect world.here() == palace and world.holds(night)
}

test "the next collection seals a late door for the first freed key that it still needs" {
  var Checkpoint { world, pass, ring, palace, stamp, guard_post, wait, .. } = checkpoint()
  world.waive(guard_post, :has(pass))
  expect world.collect().freed() == [palace, stamp]
  if each(false, true) { reload(edit world) }
  expect world.waive(guard_post, :has(ring)) fails :ruled_out(:has(ring))
  world.waive(guard_post, :has(pass))
  world.follow(wait)
  expect world.follow(guard_post) fails :locked
}

test "a report counts a late door for what it gives, and not for what it takes away" {
  var world = World.new()
  (key, curse) = (world.add("key"), world.add("curse"))
  world.make(:has(curse))
  _ = world.collect()
  (chapel, candle) = (world.add("chapel"), world.add("candle"))
  pray = world.link(player, "pray", needs: [:has(key)], effects: [:lacks(curse), :has(candle)])
  _ = world.link(player, "enter", to: chapel, needs: [:lacks(curse), :has(candle)])
  is_removed = each(false, true)
  if is_removed { world.unlink(pray) }
  expect world.why_kept(chapel).text() == """
    "chapel" would be freed.
      [enter] is locked for good.
        It needs the player to be rid of "curse", and nothing can bring that about.
        It needs "candle", but [pray] is {if is_removed { "gone" } else { "out of reach" }}.

    """
}

test "a late door doesn't supply its key's name, and one that's removed is reported as removed" {
  var world = World.new()
  (hall, key) = (world.add("hall"), world.add("key"))
  world.move_to(hall)
  expect world.collect().freed() == [key]
  crypt = world.add("crypt")
  door = world.link(hall, "crypt door", to: crypt, needs: [:has(key)])
  verdict = world.why_kept(crypt)
  expect verdict.name(crypt) == "crypt" and verdict.name(key) is none

  world.unlink(door)
  reload(edit world)
  world.waive(door, :has(key))
  expect world.exits().is_empty()
  expect world.collect().text() == """
    Freed 1 of 3 things.
    - "crypt"
      [crypt door] at "hall" was removed.

    """
}

test "a late door's freed key can't be waived once a collection has sealed the door" {
  var world = World.new()
  (key, spare) = (world.add("key"), world.add("spare"))
  _ = world.collect()
  crypt = world.add("crypt")
  door = world.link(player, "door", to: crypt, needs: [:has(key), :has(spare)])
  pin = world.pin(crypt)
  _ = world.collect()
  world.waive(door, :has(spare))
  expect world.waive(door, :has(key)) fails :ruled_out(:has(key))
  world.unlink(pin)
  expect world.collect().text().contains("It needs thing 1, which an earlier collection freed.")
}

test "a report gives the id of a late door's first freed key" {
  var world = World.new()
  hall = world.add("hall")
  key = world.add("key")
  needs: List<Fact> = if each(false, true) {
    [:has(hall), :lacks(key), :has(key), :has(world.add("spare"))]
  } else {
    [:has(key)]
  }

  world.move_to(hall)
  _ = world.collect()
  crypt = world.add("crypt")
  bones = world.add("bones")
  _ = world.link(hall, "crypt door", to: crypt, needs: needs)
  _ = world.link(crypt, "dig", effects: [:has(bones)])
  if each(false, true) { reload(edit world) }
  expect world.collect().text() == """
    Freed 2 of 4 things.
    - "crypt", "bones"
      [crypt door] at "hall" is locked for good.
        It needs thing 2, which an earlier collection freed.

    """
  world.make(:has(hall))
}
