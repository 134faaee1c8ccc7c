// What a world remembers of a door that can never open, and for how long.

import leftbehind { Exit, Fact, Id, LinkId, World, player }
import ./helpers { from_hex, reload }

// It's night, and the player is in the garden.
data Evening { world: World, garden: Id, night: Id, sunbathe: LinkId, go_inside: LinkId }

fn evening() -> Evening {
  var world = World.new()
  garden = world.add("garden")
  hall = world.add("hall")
  night = world.add("night")
  sunbathe = world.link(garden, "sunbathe", needs: [:lacks(night)])
  go_inside = world.link(garden, "go inside", to: hall)
  world.move_to(garden)
  world.make(:has(night))
  Evening { world, garden, night, sunbathe, go_inside }
}

test "a fact is ruled out only until the door that was sealed on its account is freed" {
  var Evening { world, garden, night, go_inside, .. } = evening()
  _ = world.collect()
  expect world.make(:lacks(night)) fails :ruled_out(:lacks(night))
  world.follow(go_inside)
  expect world.make(:lacks(night)) fails :ruled_out(:lacks(night))

  if each(false, true) { reload(edit world) }
  expect world.collect().freed() == [garden]
  world.make(:lacks(night))
  expect world.inventory().is_empty()
}

test "or until the last such door is removed" {
  var Evening { world, garden, night, sunbathe, .. } = evening()
  swim = world.link(garden, "swim", needs: [:lacks(night)])
  _ = world.collect()
  for _ in 0..each(1, 2) { world.unlink(sunbathe) }
  expect world.make(:lacks(night)) fails :ruled_out(:lacks(night))

  reload(edit world)
  expect world.make(:lacks(night)) fails :ruled_out(:lacks(night))
  world.unlink(swim)
  _ = world.promise(:lacks(night))
  _ = world.link(garden, "wait for dawn", effects: [:lacks(night)])
  world.make(:lacks(night))
  expect world.inventory().is_empty()
}

test "a door rules out only the first of its needs that can never be true" {
  var Evening { world, garden, night, sunbathe, .. } = evening()
  rain = world.add("rain")
  world.make(:has(rain))
  picnic = world.link(garden, "picnic", needs: [:has(night), :lacks(rain), :lacks(night)])
  _ = world.collect()
  world.unlink(sunbathe)
  _ = world.collect()
  world.make(:lacks(night))
  expect world.make(:lacks(rain)) fails :ruled_out(:lacks(rain))
  expect world.follow(picnic) fails :locked
}

test "the need that sealed a door can't be waived, though any other can" {
  var Evening { world, garden, night, .. } = evening()
  rain = world.add("rain")
  world.make(:has(rain))
  picnic = world.link(garden, "picnic", needs: [:has(night), :lacks(rain), :lacks(night)])
  _ = world.collect()
  if each(false, true) { reload(edit world) }
  saved = world.save()
  expect world.waive(picnic, :lacks(rain)) fails :ruled_out(:lacks(rain))
  for need in [Fact.has(night), :lacks(night), :has(rain)] { world.waive(picnic, need) }
  expect world.save() == saved
  expect world.follow(picnic) fails :locked

  world.unlink(picnic)
  world.waive(picnic, :lacks(rain))
}

test "nor once its key and its room are freed, unless the key was promised" {
  var world = World.new()
  vault = world.add("vault")
  key = world.add("key")
  spare = world.add("spare")
  door = world.link(player, "iron door", to: vault, needs: [:has(key)])
  var promised = copy world
  expect world.collect().freed() == [vault, key, spare]
  if each(false, true) { reload(edit world) }
  expect world.waive(door, :has(key)) fails :ruled_out(:has(key))
  for need in [Fact.has(spare), :lacks(key), :has(player), :has(world.add("pass"))] {
    world.waive(door, need)
  }

  expect world.follow(door) fails :locked

  promise = promised.promise(:has(key))
  _ = promised.collect()
  promised.waive(door, :has(key))
  promised.unlink(promise)
  expect promised.collect().freed() == [key]
  promised.follow(door)
  expect promised.here() == vault
}

test "nor if the door was added after its key was freed, once a collection has seen it" {
  var world = World.new()
  (key, spare) = (world.add("key"), world.add("spare"))
  _ = world.collect()
  crypt = world.add("crypt")
  door = world.link(player, "door", to: crypt, needs: [:has(key), :has(spare)])
  pin = world.pin(crypt)
  _ = world.collect()
  world.waive(door, :has(spare))
  expect world.waive(door, :has(key)) fails :ruled_out(:has(key))
  world.unlink(pin)
  expect world.collect().text().contains("It needs thing 1, which an earlier collection freed.")
}

test "a sealed door doesn't refuse a need that it never had, though all it knew of was freed" {
  var world = World.new()
  hall = world.add("hall")
  vault = world.add("vault")
  key = world.add("brass key")
  feather = world.add("feather")
  door = world.link(hall, "iron door", to: vault, needs: [:has(key)])
  world.move_to(hall)
  expect world.collect().freed() == [vault, key, feather]
  if each(false, true) { _ = world.collect() }
  if each(false, true) { reload(edit world) }
  world.waive(door, :has(feather))
  expect world.exits() == [Exit { id: door, label: "iron door", is_open: false }]
  expect world.waive(door, :has(key)) fails :ruled_out(:has(key))
  expect not world.save().contains("brass key")
}

test "what a save of version 2 ruled out stays ruled out" {
  // The last release that wrote that version saved this evening after one collection.
  var world = World.load(from_hex([
    "4c454654020308688323ba25ca0d2a0125dde92b9c7d1ff0da0402010101030103040100003100060a0f706c61",
    "79657267617264656e68616c6c6e6967687400010000000000020100000120080900010100010241000973756e",
    "6261746865676f20696e73696465000000",
  ]))

  Evening { garden, night, sunbathe, go_inside, .. } = evening()
  expect world.waive(sunbathe, :lacks(night)) fails :ruled_out(:lacks(night))
  for need in [Fact.has(night), :has(garden)] { world.waive(sunbathe, need) }
  expect world.exits().map(exit => (exit.label, exit.is_open))
    == [("sunbathe", false), ("go inside", true)]

  // A door that's sealed on the same account, and then freed, doesn't lift that.
  if each(false, true) {
    _ = world.link(garden, "swim", needs: [:lacks(night)])
    _ = world.collect()
  }

  world.follow(go_inside)
  expect world.collect().freed() == [garden]
  expect world.make(:lacks(night)) fails :ruled_out(:lacks(night))
  reload(edit world)
  expect world.make(:lacks(night)) fails :ruled_out(:lacks(night))
}

test "a door that a save of version 3 had sealed as it was added stays sealed" {
  // The last release that wrote that version saved a guard post that was added after a collection
  // had freed its pass.
  var world = World.load(from_hex([
    "4c454654030309287f7d1522caf1d5b218798597635c2088690401010100000100080302010002010003310004",
    "0a706c6179657268616c6c70616c6163650001000000000101000021081000015100677561726420706f737400",
    "0000",
  ]))

  if each(false, true) { reload(edit world) }
  (guard_post, pass) = (LinkId(0), Id(2))
  expect world.waive(guard_post, :has(pass)) fails :ruled_out(:has(pass))
  expect world.exits() == [Exit { id: guard_post, label: "guard post", is_open: false }]
}

test "one that had forgotten its key goes on refusing any thing that was freed" {
  // That release saved an iron door, just after its vault, its key and a feather were freed.
  var world = World.load(from_hex([
    "4c454654030307a96dd4811635fb8e3817079fcd8caebdc38d0501010100000002010000310004706c61796572",
    "68616c6c0001000000010100000108080001490069726f6e20646f6f72000000",
  ]))

  if each(false, true) { _ = world.collect() }
  if each(false, true) { reload(edit world) }
  (door, hall, key, feather) = (LinkId(0), Id(1), Id(3), Id(4))
  for id in [key, feather] {
    expect world.waive(door, :has(id)) fails :ruled_out(:has(id))
  }

  for need in [Fact.has(hall), :lacks(key)] { world.waive(door, need) }
  expect world.exits() == [Exit { id: door, label: "iron door", is_open: false }]
}

// The player spent a key to enter a vault, and is still inside.
data Heist { world: World, vault: Id, key: Id, door: LinkId, climb_out: LinkId }

fn heist(key_name: Str = "key") -> Heist {
  var world = World.new()
  hall = world.add("hall")
  vault = world.add("vault")
  key = world.add(key_name)
  door = world.link(hall, "iron door", to: vault, needs: [:has(key)], effects: [:lacks(key)])
  climb_out = world.link(vault, "climb out", to: hall)
  world.move_to(hall)
  world.make(:has(key))
  world.follow(door)
  Heist { world, vault, key, door, climb_out }
}

test "a report names a door that was sealed before its room was freed" {
  var Heist { world, key, door, climb_out, .. } = heist()
  for _ in 0..each(1, 2) { _ = world.collect() }
  expect world.size() == 3 and world.name(key) is none
  reload(edit world)
  world.follow(climb_out)
  expect world.collect().text() == """
    Freed 1 of 3 things.
    - "vault"
      [iron door] at "hall" is locked for good.
        It needs "key", which an earlier collection ruled out.

    """
  expect world.exits() == [Exit { id: door, label: "iron door", is_open: false }]
}

test "or says that it was removed, until a collection has dropped it" {
  var Heist { world, door, climb_out, .. } = heist()
  expect world.collect().freed_count() == 1
  var later = copy world
  world.follow(climb_out)
  world.unlink(door)
  if each(false, true) { reload(edit world) }
  expect world.collect().text() == """
    Freed 1 of 3 things.
    - "vault"
      [iron door] at "hall" was removed.

    """

  later.unlink(door)
  _ = later.collect()
  later.follow(climb_out)
  expect later.collect().regions()[0].cause is :one_way(way) and way.id == climb_out
}

test "a save has a freed key's name only while its door leads somewhere" {
  var Heist { world, climb_out, .. } = heist("k".repeat(10_000))
  if each(false, true) {
    _ = world.collect()
    expect world.save().size > 10_000
    reload(edit world)
  }

  world.follow(climb_out)
  _ = world.collect()
  expect world.save().size < 1000
}

test "it has that name once, however many doors needed the key" {
  var Heist { world, vault, key, .. } = heist("k".repeat(10_000))
  doors = List.filled_by(100, _ => world.link(player, "door", to: vault, needs: [:has(key)]))
  _ = world.collect()
  expect 10_000 < world.save().size < 12_000

  for door in doors { world.unlink(door) }
  _ = world.collect()
  expect world.save().size > 10_000
  world.unlink(LinkId(0))
  _ = world.collect()
  expect world.save().size < 1000
}

test "a door that was added after its keys were freed gives the id of the first" {
  var world = World.new()
  hall = world.add("hall")
  key = world.add("key")
  needs: List<Fact> = if each(false, true) {
    [:has(hall), :lacks(key), :has(key), :has(world.add("spare"))]
  } else {
    [:has(key)]
  }

  world.move_to(hall)
  _ = world.collect()
  crypt = world.add("crypt")
  bones = world.add("bones")
  _ = world.link(hall, "crypt door", to: crypt, needs: needs)
  _ = world.link(crypt, "dig", effects: [:has(bones)])
  if each(false, true) { reload(edit world) }
  expect world.collect().text() == """
    Freed 2 of 4 things.
    - "crypt", "bones"
      [crypt door] at "hall" is locked for good.
        It needs thing 2, which an earlier collection freed.

    """
  world.make(:has(hall))
}

test "a sealed link is named for what it gave" {
  var world = World.new()
  hall = world.add("hall")
  lamp = world.add("lamp")
  coin = world.add("coin")
  buy = world.link(hall, "buy lamp", needs: [:has(coin)], effects: [:lacks(coin), :has(lamp)])
  world.move_to(hall)
  world.make(:has(coin))
  world.follow(buy)
  expect world.collect().freed() == [coin]
  world.make(:lacks(lamp))
  expect world.collect().text() == """
    Freed 1 of 3 things.
    - "lamp"
      [buy lamp] at "hall" is locked for good.
        It needs "coin", which an earlier collection ruled out.

    """
}

test "a door that a flag sealed is named, and goes on ruling that out" {
  var world = World.new()
  hall = world.add("hall")
  shop = world.add("shop")
  night = world.add("night")
  _ = world.link(hall, "shop door", to: shop, needs: [:lacks(night)])
  leave = world.link(shop, "leave", to: hall)
  world.move_to(shop)
  world.make(:has(night))
  expect world.collect().freed_count() == 0
  world.follow(leave)
  expect world.collect().text() == """
    Freed 1 of 4 things.
    - "shop"
      [shop door] at "hall" is locked for good.
        It needs the player to be rid of "night", which an earlier collection ruled out.

    """
  expect world.make(:lacks(night)) fails :ruled_out(:lacks(night))
}

test "a key's name is given even if the key outlasted the collection that sealed its door" {
  var world = World.new()
  vault = world.add("vault")
  key = world.add("key")
  _ = world.link(player, "iron door", to: vault, needs: [:has(key)])
  for pin in [world.pin(key), world.pin(vault)] {
    _ = world.collect()
    world.unlink(pin)
  }

  reload(edit world)
  expect world.collect().text().contains(`It needs "key", which an earlier collection ruled out.`)
}

// Nothing on the sealed link's page changes in the second collection.
test "a sealed link is named as what would have given another door's key" {
  var world = World.new()
  lamp = world.add("lamp")
  coin = world.add("coin")
  _ = world.link(player, "buy lamp", needs: [:has(coin)], effects: [:has(lamp)])
  for _ in 0..4096 { _ = world.link(player, "admire", to: lamp) }
  expect world.collect().freed() == [coin]

  _ = world.link(player, "go down", to: world.add("cellar"), needs: [:has(lamp)])
  expect world.collect().text().contains(`It needs "lamp", but [buy lamp] is out of reach.`)
}

test "a door that a save of version 2 had sealed stays unnamed" {
  // The last release that wrote that version saved this heist after one collection.
  var world = World.load(from_hex([
    "4c454654020306de03abeb1dbdf9eadf2670bc31923ecdd82d0402010200000301000031000409706c61796572",
    "68616c6c7661756c74000100000000020100000120090001080100010249000969726f6e20646f6f72636c696d",
    "62206f7574000000",
  ]))

  if each(false, true) { reload(edit world) }
  Heist { key, door, climb_out, .. } = heist()
  expect world.waive(door, :has(key)) fails :ruled_out(:has(key))
  world.follow(climb_out)
  expect world.collect().regions()[0].cause is :one_way(way) and way.id == climb_out
}
