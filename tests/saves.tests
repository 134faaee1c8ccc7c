// What a save holds. core/save.tests has the format, part by part.

import leftbehind { Exit, Id, LinkId, World, player }
import ./helpers { from_hex, reload }
import ./stories { Heist, heist }

// Three doors need a key that was freed. The iron door was sealed as that happened. The crypt door
// was added later, and has been sealed since. The hatch is still late.
fn save_of_three_doors() -> List<u8> {
  from_hex([
    "4c4546540403199337717e2f1b64bc8f436a626070e8c23db206050101000002000a010b096272617373206b65",
    "79010401030502010003010004310004090e13706c6179657268616c6c7661756c7463727970746174746963",
    "0001000000000000050100002130213060010100010001110000010102010001020304054900030d10156972",
    "6f6e20646f6f7270696e637279707420646f6f7270696e6861746368000000",
  ])
}

test "a save keeps sealed doors and late doors apart, in these very bytes" {
  var world = World.new()
  (hall, vault, key) = (world.add("hall"), world.add("vault"), world.add("brass key"))
  iron_door = world.link(hall, "iron door", to: vault, needs: [:has(key)])
  _ = world.pin(vault)
  world.move_to(hall)
  expect world.collect().freed() == [key]
  crypt = world.add("crypt")
  crypt_door = world.link(hall, "crypt door", to: crypt, needs: [:has(key)])
  _ = world.pin(crypt)
  expect world.collect().freed_count() == 0
  hatch = world.link(hall, "hatch", to: world.add("attic"), needs: [:has(key)])

  saved = save_of_three_doors()
  if each(false, true) { world = World.load(saved) }
  expect world.save() == saved and saved.size == 164
  for door in [iron_door, crypt_door] {
    expect world.waive(door, :has(key)) fails :ruled_out(:has(key))
  }

  world.waive(hatch, :has(key))
  expect world.exits().filter(exit => exit.is_open)
    == [Exit { id: hatch, label: "hatch", is_open: true }]
}

test "a save says which doors were late, and drops their key's name once none leads anywhere" {
  var world = World.load(save_of_three_doors())
  (key, doors, pins) = (Id(3), [LinkId(0), LinkId(2), LinkId(4)], [LinkId(1), LinkId(3)])
  for pin in pins { world.unlink(pin) }
  expect world.collect().text() == """
    Freed 3 of 5 things.
    - "vault"
      [iron door] at "hall" is locked for good.
        It needs "brass key", which an earlier collection ruled out.
      [pin] was removed.
    - "crypt"
      [crypt door] at "hall" is locked for good.
        It needs thing 3, which an earlier collection freed.
      [pin] was removed.
    - "attic"
      [hatch] at "hall" is locked for good.
        It needs thing 3, which an earlier collection freed.

    """
  for door in doors {
    expect world.waive(door, :has(key)) fails :ruled_out(:has(key))
  }

  expect world.save().size == 112 and not world.save().contains("brass key")
}

test "a save has a freed key's name only while its door leads somewhere" {
  var Heist { world, climb_out, .. } = heist("k".repeat(10_000))
  if each(false, true) {
    _ = world.collect()
    expect world.save().size > 10_000
    reload(edit world)
  }

  world.follow(climb_out)
  _ = world.collect()
  expect world.save().size < 1000
}

test "a save has a freed key's name once, however many doors needed the key" {
  var Heist { world, vault, key, .. } = heist("k".repeat(10_000))
  doors = List.filled_by(100, _ => world.link(player, "door", to: vault, needs: [:has(key)]))
  _ = world.collect()
  expect 10_000 < world.save().size < 12_000

  for door in doors { world.unlink(door) }
  _ = world.collect()
  expect world.save().size > 10_000
  world.unlink(LinkId(0))
  _ = world.collect()
  expect world.save().size < 1000
}

test "a save doesn't grow with the chapters that are behind the player" {
  var world = World.new(), sizes = List<Int>()
  for _ in 0..50 {
    rooms = List.filled_by(20, _ => world.add("room", "a long description"))
    for n in 1..20 { _ = world.link(rooms[n - 1], "on", to: rooms[n]) }
    world.move_to(rooms[0])
    _ = world.collect()
    sizes.push(world.save().size)
  }

  // The next ids and the first link's id each take a second byte, and it takes six to say that the
  // rooms' ids don't follow on from the player's.
  expect sizes[49] == sizes[0] + 9
}
