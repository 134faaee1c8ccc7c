// Times worlds of a million things, and fails if a collection keeps the wrong number of them. The
// boxes, the corridor and the great door would take hours if marking started over whenever it found
// a key. It times both questions too, and fails if their answers are wrong for two more worlds.
// Last, it times a thousand waivers, and fails if they open the wrong doors.

import leftbehind { Fact, Id, LinkId, World, player }
import random

const thing_count = 1_000_000

// A hundred chapters of rooms and keys, each ending in a gate that shuts behind the player. A tenth
// of the rooms have a closet whose key is inside it.
fn saga(current_chapter: Int) -> World {
  var world = World.new(), rng = random.new(1), last_room = player
  for chapter in 0..100 {
    rooms = List.filled_by(8000, n => world.add("room {n}", rng.bytes(64)))
    for n in 1..rooms.size {
      _ = world.link(rooms[n - 1], "onward", to: rooms[n])
      _ = world.link(rooms[n], "back", to: rooms[n - 1])
      _ = world.link(rooms[n], "side door", to: rooms[rng.below(rooms.size)])
    }

    for n in 0..1000 {
      closet = world.add("closet {n}", rng.bytes(64))
      key = world.add("key {n}")
      _ = world.link(rooms[rng.below(rooms.size)], "closet door", to: closet, needs: [:has(key)])
      hiding_place = if n < 800 { closet } else { rooms[rng.below(rooms.size)] }
      _ = world.link(hiding_place, "take key", effects: [:has(key)], is_once: true)
    }

    if chapter > 0 { _ = world.link(last_room, "gate", to: rooms[0]) }
    if chapter == current_chapter { world.move_to(rooms[0]) }
    last_room = rooms[rooms.size - 1]
  }

  world
}

// Everything is in reach, by links that go all over memory.
fn maze() -> World {
  var world = World.new(), rng = random.new(2)
  var rooms = List.filled_by(thing_count, n => world.add("room {n}"))
  rng.shuffle(edit rooms)
  for n, room in rooms {
    _ = world.link(room, "onward", to: rooms[(n + 1) % rooms.size])
    _ = world.link(room, "side door", to: rooms[rng.below(rooms.size)])
    key = rooms[rng.below(rooms.size)]
    _ = world.link(room, "trade", needs: [:has(key)], effects: [:has(room)])
  }

  world.move_to(rooms[0])
  world
}

// Each key opens the box that has the next, and the boxes are met in a random order.
fn nested_boxes() -> World {
  var world = World.new(), rng = random.new(3)
  keys = List.filled_by(thing_count, n => world.add("key {n}"))
  var order = List.filled_by(thing_count - 1, n => n + 1)
  rng.shuffle(edit order)
  for n in order {
    _ = world.link(player, "box", needs: [:has(keys[n - 1])], effects: [:has(keys[n])])
  }

  world.make(:has(keys[0]))
  world
}

// One long corridor, whose doors were added in a random order.
fn shuffled_corridor() -> World {
  var world = World.new(), rng = random.new(4)
  rooms = List.filled_by(thing_count, n => world.add("room {n}"))
  var order = List.filled_by(thing_count - 1, n => n + 1)
  rng.shuffle(edit order)
  for n in order { _ = world.link(rooms[n - 1], "onward", to: rooms[n]) }
  world.move_to(rooms[0])
  world
}

// One door needs every key, and they're found one at a time along a corridor.
fn great_door() -> World {
  var world = World.new(), needs = List<Fact>(), last_room = player
  for n in 0..thing_count / 2 {
    room = world.add("room {n}")
    key = world.add("key {n}")
    _ = world.link(last_room, "onward", to: room, effects: [:has(key)])
    needs.push(:has(key))
    last_room = room
  }

  _ = world.link(player, "great door", to: world.add("treasury"), needs: needs)
  world
}

// Each room's door was sealed while a corridor still led there, and the corridor has now caved in.
// Half of the doors want a key that was freed, and the rest a flag that will never be cleared.
fn sealed_wing() -> World {
  var world = World.new(), last_room = world.add("corridor")
  corridor = world.pin(last_room)
  for n in 0..thing_count / 2 {
    room = world.add("room {n}")
    key = world.add("key {n}")
    if n % 2 == 1 { world.make(:has(key)) }
    _ = world.link(player, "door", to: room, needs: [
      if n % 2 == 1 { :lacks(key) } else { :has(key) },
    ])
    _ = world.link(last_room, "onward", to: room)
    last_room = room
  }

  _ = world.collect()
  world.unlink(corridor)
  World.load(world.save())
}

fn measure(title: Str, take world: World, expected_kept: Int) {
  size_before = world.save().size
  later_half = List.filled_by(world.size() / 2, n => Id(world.size() - 1 - n))
  var start = Clock.monotonic()
  _ = world.what_keeps(later_half).text()
  what_ms = lap(edit start)
  _ = world.why_kept(later_half[1]).text()
  why_ms = lap(edit start)
  report = world.collect()
  collect_ms = lap(edit start)
  regions = report.regions()
  explain_ms = lap(edit start)
  saved = world.save()
  save_ms = lap(edit start)
  loaded = World.load(saved)
  load_ms = lap(edit start)

  Console.print(
    "{title}: kept {loaded.size()}, and the save went from {size_before} to {saved.size} bytes"
  )
  Console.print("  collect {collect_ms} ms, explain {explain_ms}, save {save_ms}, load {load_ms}")
  Console.print("  what keeps half of it {what_ms} ms, why its second newest is kept {why_ms}")
  if loaded.size() != expected_kept { panic("{expected_kept} things should have been kept") }
  if regions.sum(region => region.things.size) != report.freed_count() {
    panic("every freed thing should be explained")
  }
}

// Keys come in pairs, and each needs both of the pair before. The route to the last has a million
// links, and a walk that didn't remember where it had been would never end.
fn ask_about_pairs_of_keys() {
  var world = World.new(), rng = random.new(5)
  keys = List.filled_by(thing_count, n => world.add("{["a", "b"][n % 2]}{n / 2 + 1}"))
  var order = List.filled_by(thing_count, n => n)
  var lines = List<(LinkId, Text)>.filled(thing_count, (LinkId(0), ""))
  rng.shuffle(edit order)
  for n in order {
    pair = n - n % 2
    needs: List<Fact> = if pair == 0 { [] } else { [:has(keys[pair - 2]), :has(keys[pair - 1])] }
    link = world.link(player, "take", needs: needs, effects: [:has(keys[n])])
    lines[n] = (link, "- [take] (link {link}) gives \"{["a", "b"][n % 2]}{n / 2 + 1}\".\n")
  }

  var start = Clock.monotonic()
  what = world.what_keeps(keys).text()
  what_ms = lap(edit start)
  why = world.why_kept(keys[thing_count - 2]).text()
  why_ms = lap(edit start)
  Console.print("pairs of keys: what keeps them all {what_ms} ms, why the last is kept {why_ms}")

  var rounds = List<Text>()
  for pair in lines[..thing_count - 1].chunks(2) {
    oldest_first = pair.sorted()
    rounds.push(oldest_first.map(line => line.1).join(""))
  }

  if what != "Kept 1,000,000 of 1,000,000 things.\n" + rounds[0] {
    panic("only the first pair's links should be ways in")
  }

  if why != "\"a500000\" is kept by 999,999 links.\n" + rounds.join("") {
    panic("the route should have every link but one, by round and then oldest first")
  }
}

// Each prize is a region of its own, and one door that needs half a million keys would give them
// all. A whole report would repeat those needs for each prize.
fn ask_about_one_prize() {
  var world = World.new()
  prizes = List.filled_by(thing_count / 2, n => world.add("prize {n}"))
  for prize in prizes { world.unlink(world.pin(prize)) }
  needs = List<Fact>.filled_by(thing_count / 2, n => :has(world.add("key {n}")))
  _ = world.link(player, "jackpot", needs: needs, effects: prizes.map(prize => Fact.has(prize)))

  var start = Clock.monotonic()
  why = world.why_kept(prizes[0]).text()
  Console.print("one prize of many: why it would be freed {lap(edit start)} ms")
  if why.lines().size != 3 + needs.size { panic("the cause should have two links, and each need") }
}

// Each door of a corridor needs a key that nothing gives, or that was freed before it was added.
fn waive_along_a_corridor(is_key_freed: Bool) {
  var world = World.new()
  key = world.add("key")
  if is_key_freed { _ = world.collect() }
  rooms = List.filled_by(thing_count, n => world.add("room {n + 1}"))
  doors = List.filled_by(thing_count - 1, n => {
    world.link(rooms[n], "door", to: rooms[n + 1], needs: [:has(key)])
  })

  world.move_to(rooms[0])
  var scattered = copy world
  var start = Clock.monotonic()
  for n in 0..1000 { scattered.waive(doors[n * 997], :has(key)) }
  scattered_ms = lap(edit start)
  for door in doors[..1000] { world.waive(door, :has(key)) }
  first_ms = lap(edit start)
  title = if is_key_freed { "late corridor" } else { "corridor" }
  Console.print("{title}: waiving the first 1,000 doors {first_ms} ms, any 1,000 {scattered_ms}")

  if max(first_ms, scattered_ms) >= 1000 { panic("a thousand waivers should take under a second") }
  if world.collect().kept_count() != 1002 { panic("1,002 things should have been kept") }
  for door in doors[..1000] { world.follow(door) }
  if world.here() != rooms[1000] or world.exits().map(exit => exit.is_open) != [false] {
    panic("the player should be in room 1,001, before a locked door")
  }
}

// One door needs a million keys, and the player lacks a thousand of them.
fn waive_at_one_door() {
  var world = World.new()
  needs = List<Fact>.filled_by(thing_count, n => :has(world.add("key {n}")))
  door = world.link(player, "great door", needs: needs)
  for n, need in needs {
    if n % 1000 != 0 { world.make(need) }
  }

  world = World.load(world.save())
  var start = Clock.monotonic()
  for n in 0..1000 { world.waive(door, needs[n * 1000]) }
  Console.print("one door with a million needs: waiving 1,000 of them {lap(edit start)} ms")

  world.follow(door)
  world.make(:lacks(needs[1].thing()))
  if world.exits()[0].is_open { panic("the door should still need its other keys") }
}

// Returns the milliseconds since start, and starts again.
fn lap(edit start: MonotonicTime) -> Int {
  now = Clock.monotonic()
  (now - replace(edit start, now)).ms()
}

fn main() {
  measure("saga, in chapter 1", saga(0), 1 + 100 * 8400)
  measure("saga, in chapter 91", saga(90), 1 + 10 * 8400)
  measure("maze", maze(), 1 + thing_count)
  measure("nested boxes", nested_boxes(), 1 + thing_count)
  measure("shuffled corridor", shuffled_corridor(), 1 + thing_count)
  measure("great door", great_door(), 2 + thing_count)
  measure("sealed wing", sealed_wing(), 1 + thing_count / 4)
  ask_about_pairs_of_keys()
  ask_about_one_prize()
  for is_key_freed in [false, true] { waive_along_a_corridor(is_key_freed) }
  waive_at_one_door()
}
