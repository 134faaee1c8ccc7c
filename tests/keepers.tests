// What keeps these things?

import leftbehind { Id, LinkId, Step, Way, World, player }

fn ways_in(world: World, things: [Id]) -> List<Int> {
  world.what_keeps(things).ways_in.map(step => Int(step.way.id))
}

test "a stray link and a pin keep a finished chapter" {
  var world = World.new()
  village = world.add("village")
  mill = world.add("mill")
  harbor = world.add("harbor")
  map = world.add("map")
  _ = world.link(village, "walk", to: mill)
  _ = world.link(village, "sail", to: harbor)
  travel_back = world.link(map, "travel back", to: village)
  pin = world.pin(mill)
  world.move_to(harbor)
  world.make(:has(map))
  chapter = [map, mill, village, mill]
  keepers = world.what_keeps(chapter)
  expect keepers.text() == """
    Kept 3 of 3 things.
    - The player holds "map".
    - [travel back] at "map" (link 2) leads to "village".
    - [pin] (link 3) leads to "mill".

    """
  expect keepers.kept_count == 3 and keepers.asked_count == 3 and keepers.at_hand == [:held(map)]
  expect keepers.ways_in == [
    Step {
      way: Way { id: travel_back, label: "travel back", from: map },
      to: village,
      effects: [],
    },
    Step { way: Way { id: pin, label: "pin", from: player }, to: mill, effects: [] },
  ]

  world.unlink(travel_back)
  world.unlink(pin)
  only_the_map = "Kept 1 of 3 things.\n- The player holds \"map\".\n"
  expect world.what_keeps(chapter).text() == only_the_map
  expect world.collect().freed() == [village, mill]
  expect world.what_keeps(chapter).text() == only_the_map
  expect world.what_keeps([]).text() == "Kept 0 of 0 things.\n"
  expect world.what_keeps([Id(5)]) fails :unknown(Id(5))
  expect world.why_kept(Id(5)) fails :unknown(Id(5))
  expect world.what_keeps([Id(7), map, Id(5), Id(6)]) fails :unknown(Id(5))

  // An answer outlives the things that it names.
  expect keepers.text().contains("leads to \"village\"")
}

test "a door whose key lies only inside isn't a way in, and nor is one that's reached from inside" {
  var world = World.new()
  hall = world.add("hall")
  crypt = world.add("crypt")
  yard = world.add("yard")
  key = world.add("key")
  bones = world.add("bones")
  stairs = world.link(hall, "stairs", to: crypt)
  _ = world.link(crypt, "take key", effects: [:has(key)])
  _ = world.link(hall, "gate", to: crypt, needs: [:has(key)])
  _ = world.link(crypt, "tunnel", to: yard)
  _ = world.link(yard, "hatch", to: crypt)
  dream = world.link(hall, "dream", to: crypt, effects: [:has(bones)], is_hidden: true)
  world.move_to(hall)
  expect world.what_keeps([crypt, bones]).text() == """
    Kept 2 of 2 things.
    - [stairs] at "hall" (link 0) leads to "crypt".
    - [dream] at "hall" (link 5) leads to "crypt" and gives "bones".

    """

  world.unlink(stairs)
  world.unlink(dream)
  expect world.collect().freed() == [crypt, yard, key, bones]
}

test "every way in is listed, and not just the nearest" {
  var world = World.new()
  hall = world.add("hall")
  attic = world.add("attic")
  tower = world.add("tower")
  _ = world.link(hall, "stairs", to: attic)
  _ = world.link(attic, "ladder", to: tower)
  for label in ["lift", "rope"] { _ = world.link(hall, label, to: tower) }
  world.move_to(hall)
  expect world.what_keeps([tower]).text().starts_with("Kept 1 of 1 thing.\n")
  expect ways_in(world, [tower]) == [1, 2, 3]
}

test "nothing keeps a key behind its own door" {
  var world = World.new()
  hall = world.add("hall")
  vault = world.add("vault")
  key = world.add("key")
  _ = world.link(hall, "iron door", to: vault, needs: [:has(key)])
  _ = world.link(vault, "take key", effects: [:has(key)])
  world.move_to(hall)
  expect world.what_keeps([vault, key]).text() == "Kept 0 of 2 things.\n"
}

test "a link that's sealed or used up keeps nothing" {
  var world = World.new()
  hall = world.add("hall")
  vault = world.add("vault")
  key = world.add("key")
  door = world.link(hall, "iron door", to: vault, needs: [:has(key)], effects: [:lacks(key)])
  climb_out = world.link(vault, "climb out", to: hall)
  slide = world.link(hall, "slide", to: vault, is_once: true)
  _ = world.pin(vault)
  world.move_to(hall)
  world.make(:has(key))
  for link in [door, climb_out] { world.follow(link) }
  expect world.collect().freed() == [key]
  for link in [slide, climb_out] { world.follow(link) }
  expect world.what_keeps([vault, key]).text() == """
    Kept 1 of 2 things.
    - [pin] (link 3) leads to "vault".

    """
}

test "things at hand are named oldest first, and a link to one isn't a way in" {
  var world = World.new()
  lamp = world.add("lamp")
  boat = world.add("boat")
  _ = world.link(player, "summon", to: boat, effects: [:has(lamp)])
  expect world.what_keeps([player]).text() == "Kept 1 of 1 thing.\n- The player is always kept.\n"

  world.move_to(boat)
  for id in [player, lamp, boat] { world.make(:has(id)) }
  expect world.what_keeps([boat, lamp, player]).text() == """
    Kept 3 of 3 things.
    - The player is always kept.
    - The player holds "lamp".
    - The player is at "boat".

    """
}

test "a way in gives its move, and then its gifts from the group in order, each once" {
  var world = World.new()
  boat = world.add("boat")
  oar = world.add("oar")
  hat = world.add("hat")
  sail = world.add("sail")
  _ = world.link(player, "buy", to: boat, effects: [
    :has(sail),
    :lacks(oar),
    :has(hat),
    :has(boat),
    :has(sail),
    :has(oar),
  ])
  expect world.what_keeps([boat, oar, sail]).text() == """
    Kept 3 of 3 things.
    - [buy] (link 0) leads to "boat" and gives "sail" and gives "boat" and gives "oar".

    """
  expect world.what_keeps([hat]).text() == "Kept 1 of 1 thing.\n- [buy] (link 0) gives \"hat\".\n"
}
