// Saves that earlier releases wrote, and what they don't say about their sealed doors.

import leftbehind { Exit, Fact, Id, LinkId, World }
import ./helpers { from_hex, reload }
import ./stories { Evening, Heist, evening, heist }

test "what a save of version 2 ruled out stays ruled out" {
  // The last release that wrote that version saved this evening after one collection.
  var world = World.load(from_hex([
    "4c454654020308688323ba25ca0d2a0125dde92b9c7d1ff0da0402010101030103040100003100060a0f706c61",
    "79657267617264656e68616c6c6e6967687400010000000000020100000120080900010100010241000973756e",
    "6261746865676f20696e73696465000000",
  ]))

  Evening { garden, night, sunbathe, go_inside, .. } = evening()
  expect world.waive(sunbathe, :lacks(night)) fails :ruled_out(:lacks(night))
  for need in [Fact.has(night), :has(garden)] { world.waive(sunbathe, need) }
  expect world.exits().map(exit => (exit.label, exit.is_open))
    == [("sunbathe", false), ("go inside", true)]

  // A door that's sealed on the same account, and then freed, doesn't lift that.
  if each(false, true) {
    _ = world.link(garden, "swim", needs: [:lacks(night)])
    _ = world.collect()
  }

  world.follow(go_inside)
  expect world.collect().freed() == [garden]
  expect world.make(:lacks(night)) fails :ruled_out(:lacks(night))
  reload(edit world)
  expect world.make(:lacks(night)) fails :ruled_out(:lacks(night))
}

test "a door that a save of version 2 had sealed stays unnamed" {
  // The last release that wrote that version saved this heist after one collection.
  var world = World.load(from_hex([
    "4c454654020306de03abeb1dbdf9eadf2670bc31923ecdd82d0402010200000301000031000409706c61796572",
    "68616c6c7661756c74000100000000020100000120090001080100010249000969726f6e20646f6f72636c696d",
    "62206f7574000000",
  ]))

  if each(false, true) { reload(edit world) }
  Heist { key, door, climb_out, .. } = heist()
  expect world.waive(door, :has(key)) fails :ruled_out(:has(key))
  world.follow(climb_out)
  expect world.collect().regions()[0].cause is :one_way(way) and way.id == climb_out
}

test "a door that a save of version 3 had sealed as it was added stays sealed" {
  // The last release that wrote that version saved a guard post that was added after a collection
  // had freed its pass.
  var world = World.load(from_hex([
    "4c454654030309287f7d1522caf1d5b218798597635c2088690401010100000100080302010002010003310004",
    "0a706c6179657268616c6c70616c6163650001000000000101000021081000015100677561726420706f737400",
    "0000",
  ]))

  if each(false, true) { reload(edit world) }
  (guard_post, pass) = (LinkId(0), Id(2))
  expect world.waive(guard_post, :has(pass)) fails :ruled_out(:has(pass))
  expect world.exits() == [Exit { id: guard_post, label: "guard post", is_open: false }]
}

test "a door whose key a save of version 3 had forgotten refuses a waiver of any freed thing" {
  // That release saved an iron door, just after its vault, its key and a feather were freed.
  var world = World.load(from_hex([
    "4c454654030307a96dd4811635fb8e3817079fcd8caebdc38d0501010100000002010000310004706c61796572",
    "68616c6c0001000000010100000108080001490069726f6e20646f6f72000000",
  ]))

  if each(false, true) { _ = world.collect() }
  if each(false, true) { reload(edit world) }
  (door, hall, key, feather) = (LinkId(0), Id(1), Id(3), Id(4))
  for id in [key, feather] {
    expect world.waive(door, :has(id)) fails :ruled_out(:has(id))
  }

  for need in [Fact.has(hall), :lacks(key)] { world.waive(door, need) }
  expect world.exits() == [Exit { id: door, label: "iron door", is_open: false }]
}
