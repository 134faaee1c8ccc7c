// Taking a lock off a door. late.tests has the doors that were added after their keys were freed.

import leftbehind { Exit, Fact, Id, LinkId, World, player }
import ./helpers { reload }
import ./stories { Evening, evening }

data Palace { world: World, palace: Id, pass: Id, guard_post: LinkId, walk: LinkId }

fn guarded_palace() -> Palace {
  var world = World.new()
  hall = world.add("hall")
  palace = world.add("palace")
  yard = world.add("yard")
  pass = world.add("pass")
  guard_post = world.link(hall, "guard post", to: palace, needs: [:has(pass)])
  walk = world.link(hall, "walk", to: yard)
  world.move_to(hall)
  Palace { world, palace, pass, guard_post, walk }
}

fn locks(world: World) -> List<(Text, Bool)> {
  world.exits().map(exit => (exit.label, exit.is_open))
}

test "a link whose need is waived opens, and keeps its id and its position" {
  var Palace { world, palace, pass, guard_post, walk } = guarded_palace()
  expect locks(world) == [("guard post", false), ("walk", true)]
  world.waive(guard_post, :has(pass))
  expect world.exits() == [
    Exit { id: guard_post, label: "guard post", is_open: true },
    Exit { id: walk, label: "walk", is_open: true },
  ]

  world.follow(guard_post)
  expect world.here() == palace and world.inventory().is_empty()
}

test "a waiver takes every copy of its fact, and having isn't lacking" {
  var world = World.new()
  hall = world.add("hall")
  tower = world.add("tower")
  key = world.add("key")
  night = world.add("night")
  gate = world.link(hall, "gate", to: tower, needs: [:has(key), :lacks(night), :has(key)])
  world.move_to(hall)
  world.make(:has(night))
  world.waive(gate, :has(night))
  world.waive(gate, :has(key))
  expect locks(world) == [("gate", false)]
  world.make(:lacks(night))
  expect locks(world) == [("gate", true)]
  world.make(:has(night))
  expect locks(world) == [("gate", false)]
  world.waive(gate, :lacks(night))
  expect locks(world) == [("gate", true)]
}

test "a waived link needn't be at hand, keeps its effects and is still once only" {
  var world = World.new()
  bank = world.add("bank")
  town = world.add("town")
  coin = world.add("coin")
  stamp = world.add("stamp")
  toll = [Fact.lacks(coin), :has(stamp)]
  bridge = world.link(bank, "toll bridge", town, needs: [:has(coin)], effects: toll, is_once: true)
  _ = world.link(bank, "toll road", to: town, needs: [:has(coin)])
  ford = world.link(town, "ford", to: bank)
  world.move_to(town)
  world.waive(bridge, :has(coin))
  world.follow(ford)
  expect locks(world) == [("toll bridge", true), ("toll road", false)]
  world.follow(bridge)
  expect world.here() == town and world.inventory() == [stamp]

  world.follow(ford)
  world.waive(bridge, :has(coin))
  expect locks(world) == [("toll road", false)]
}

test "a waived link stays hidden, a route goes by its other needs, and a save keeps both" {
  var world = World.new()
  hall = world.add("hall")
  cellar = world.add("cellar")
  vault = world.add("vault")
  key = world.add("key")
  door = world.link(hall, "secret door", to: vault, needs: [:has(key)], is_hidden: true)
  go_down = world.link(hall, "go down", to: cellar)
  take_key = world.link(cellar, "take key", effects: [:has(key)])
  world.move_to(hall)
  expect world.why_kept(vault).reason is :route(steps)
    and steps.map(step => step.way.id) == [go_down, take_key, door]

  world.waive(door, :has(key))
  if each(false, true) { reload(edit world) }
  expect world.why_kept(vault).text() == """
    "vault" is kept by 1 link.
    - [secret door] at "hall" (link 0) leads to "vault".

    """
  expect locks(world) == [("go down", true)]
  world.follow(door)
  expect world.here() == vault and not world.holds(key)
}

test "a key behind its own door is kept once the door's need for it is waived" {
  var world = World.new()
  hall = world.add("hall")
  vault = world.add("vault")
  key = world.add("key")
  door = world.link(hall, "iron door", to: vault, needs: [:has(key)])
  _ = world.link(vault, "take key", effects: [:has(key)])
  world.move_to(hall)
  world.waive(door, :has(key))
  expect world.what_keeps([vault, key]).text() == """
    Kept 2 of 2 things.
    - [iron door] at "hall" (link 0) leads to "vault".

    """
  expect world.collect().freed_count() == 0 and locks(world) == [("iron door", true)]
}

test "a waiver leaves a link's other needs in their order" {
  var world = World.new()
  hall = world.add("hall")
  vault = world.add("vault")
  keys = ["red", "blue", "green"].map(color => Fact.has(world.add("{color} key")))
  door = world.link(hall, "iron door", to: vault, needs: keys)
  world.move_to(hall)
  world.waive(door, keys[0])
  expect world.why_kept(vault).text() == """
    "vault" would be freed.
      [iron door] at "hall" is locked for good.
        It needs "blue key", and nothing can bring that about.
        It needs "green key", and nothing can bring that about.

    """
}

test "a waiver is refused for an unknown link before an unknown thing, and that changes nothing" {
  var Palace { world, pass, guard_post, .. } = guarded_palace()
  saved = world.save()
  expect world.waive(LinkId(2), :has(pass)) fails :unknown_link(LinkId(2))
  expect world.waive(LinkId(2), :has(Id(5))) fails :unknown_link(LinkId(2))
  expect world.waive(guard_post, :has(Id(5))) fails :unknown(Id(5))
  expect world.save() == saved
}

test "a waiver does nothing to a link that's removed or freed, but still refuses an unknown thing" {
  var Palace { world, pass, guard_post, walk, .. } = guarded_palace()
  if each(false, true) {
    world.unlink(guard_post)
  } else {
    world.follow(walk)
    _ = world.collect()
  }

  if each(false, true) { _ = world.collect() }
  saved = world.save()
  world.waive(guard_post, :has(pass))
  expect world.waive(guard_post, :lacks(Id(5))) fails :unknown(Id(5))
  expect world.save() == saved
}

test "a waiver about a freed thing isn't taken for one about the thing that has its slot now" {
  var world = World.new()
  medal = world.add("medal")
  alarm = world.add("alarm")
  sneak = world.link(player, "sneak", needs: [:lacks(medal), :lacks(alarm)], effects: [:has(alarm)])
  expect world.collect().freed() == [medal]
  world.follow(sneak)
  for need in [Fact.lacks(medal), :has(medal)] { world.waive(sneak, need) }
  expect world.follow(sneak) fails :locked
  world.waive(sneak, :lacks(alarm))
  world.follow(sneak)
}

test "the need that sealed a door can't be waived, though any other can" {
  var Evening { world, garden, night, .. } = evening()
  rain = world.add("rain")
  world.make(:has(rain))
  picnic = world.link(garden, "picnic", needs: [:has(night), :lacks(rain), :lacks(night)])
  _ = world.collect()
  if each(false, true) { reload(edit world) }
  saved = world.save()
  expect world.waive(picnic, :lacks(rain)) fails :ruled_out(:lacks(rain))
  for need in [Fact.has(night), :lacks(night), :has(rain)] { world.waive(picnic, need) }
  expect world.save() == saved
  expect world.follow(picnic) fails :locked

  world.unlink(picnic)
  world.waive(picnic, :lacks(rain))
}

test "a door's key can't be waived once it's freed with the room, unless it was promised" {
  var world = World.new()
  vault = world.add("vault")
  key = world.add("key")
  spare = world.add("spare")
  door = world.link(player, "iron door", to: vault, needs: [:has(key)])
  var promised = copy world
  expect world.collect().freed() == [vault, key, spare]
  if each(false, true) { reload(edit world) }
  expect world.waive(door, :has(key)) fails :ruled_out(:has(key))
  for need in [Fact.has(spare), :lacks(key), :has(player), :has(world.add("pass"))] {
    world.waive(door, need)
  }

  expect world.follow(door) fails :locked

  promise = promised.promise(:has(key))
  _ = promised.collect()
  promised.waive(door, :has(key))
  promised.unlink(promise)
  expect promised.collect().freed() == [key]
  promised.follow(door)
  expect promised.here() == vault
}

test "a sealed door accepts a waiver of a need that it never had, though all it knew of was freed" {
  var world = World.new()
  hall = world.add("hall")
  vault = world.add("vault")
  key = world.add("brass key")
  feather = world.add("feather")
  door = world.link(hall, "iron door", to: vault, needs: [:has(key)])
  world.move_to(hall)
  expect world.collect().freed() == [vault, key, feather]
  if each(false, true) { _ = world.collect() }
  if each(false, true) { reload(edit world) }
  world.waive(door, :has(feather))
  expect world.exits() == [Exit { id: door, label: "iron door", is_open: false }]
  expect world.waive(door, :has(key)) fails :ruled_out(:has(key))
  expect not world.save().contains("brass key")
}

test "a need that an older door ruled out can be waived on a new one, until the next collection" {
  var world = World.new()
  (hall, vault, alarm) = (world.add("hall"), world.add("vault"), world.add("alarm"))
  vault_door = world.link(hall, "vault door", to: vault, needs: [:lacks(alarm)])
  world.move_to(hall)
  world.make(:has(alarm))
  expect world.collect().freed() == [vault]
  yard = world.add("yard")
  gate = world.link(hall, "gate", to: yard, needs: [:lacks(alarm)])
  expect world.promise(:lacks(alarm)) fails :ruled_out(:lacks(alarm))

  var collected_first = copy world
  expect collected_first.collect().freed() == [yard]
  expect collected_first.waive(gate, :lacks(alarm)) fails :ruled_out(:lacks(alarm))

  world.waive(gate, :lacks(alarm))
  expect world.collect().freed_count() == 0
  expect world.waive(vault_door, :lacks(alarm)) fails :ruled_out(:lacks(alarm))
  world.follow(gate)
  expect world.here() == yard
}
