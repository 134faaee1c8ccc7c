// Times worlds of a million things, and fails if a collection keeps the wrong number of them. The
// boxes, the corridor and the great door would take hours if marking started over whenever it found
// a key.

import leftbehind { Fact, World, player }
import random

const thing_count = 1_000_000

// A hundred chapters of rooms and keys, each ending in a gate that shuts behind the player. A tenth
// of the rooms have a closet whose key is inside it.
fn saga(current_chapter: Int) -> World {
  var world = World.new(), rng = random.new(1), last_room = player
  for chapter in 0..100 {
    rooms = List.filled_by(8000, n => world.add("room {n}", rng.bytes(64)))
    for n in 1..rooms.size {
      _ = world.link(rooms[n - 1], "onward", to: rooms[n])
      _ = world.link(rooms[n], "back", to: rooms[n - 1])
      _ = world.link(rooms[n], "side door", to: rooms[rng.below(rooms.size)])
    }

    for n in 0..1000 {
      closet = world.add("closet {n}", rng.bytes(64))
      key = world.add("key {n}")
      _ = world.link(rooms[rng.below(rooms.size)], "closet door", to: closet, needs: [:has(key)])
      hiding_place = if n < 800 { closet } else { rooms[rng.below(rooms.size)] }
      _ = world.link(hiding_place, "take key", effects: [:has(key)], is_once: true)
    }

    if chapter > 0 { _ = world.link(last_room, "gate", to: rooms[0]) }
    if chapter == current_chapter { world.move_to(rooms[0]) }
    last_room = rooms[rooms.size - 1]
  }

  world
}

// Everything is in reach, by links that go all over memory.
fn maze() -> World {
  var world = World.new(), rng = random.new(2)
  var rooms = List.filled_by(thing_count, n => world.add("room {n}"))
  rng.shuffle(edit rooms)
  for n, room in rooms {
    _ = world.link(room, "onward", to: rooms[(n + 1) % rooms.size])
    _ = world.link(room, "side door", to: rooms[rng.below(rooms.size)])
    key = rooms[rng.below(rooms.size)]
    _ = world.link(room, "trade", needs: [:has(key)], effects: [:has(room)])
  }

  world.move_to(rooms[0])
  world
}

// Each key opens the box that has the next, and the boxes are met in a random order.
fn nested_boxes() -> World {
  var world = World.new(), rng = random.new(3)
  keys = List.filled_by(thing_count, n => world.add("key {n}"))
  var order = List.filled_by(thing_count - 1, n => n + 1)
  rng.shuffle(edit order)
  for n in order {
    _ = world.link(player, "box", needs: [:has(keys[n - 1])], effects: [:has(keys[n])])
  }

  world.make(:has(keys[0]))
  world
}

// One long corridor, whose doors were added in a random order.
fn shuffled_corridor() -> World {
  var world = World.new(), rng = random.new(4)
  rooms = List.filled_by(thing_count, n => world.add("room {n}"))
  var order = List.filled_by(thing_count - 1, n => n + 1)
  rng.shuffle(edit order)
  for n in order { _ = world.link(rooms[n - 1], "onward", to: rooms[n]) }
  world.move_to(rooms[0])
  world
}

// One door needs every key, and they're found one at a time along a corridor.
fn great_door() -> World {
  var world = World.new(), needs = List<Fact>(), last_room = player
  for n in 0..thing_count / 2 {
    room = world.add("room {n}")
    key = world.add("key {n}")
    _ = world.link(last_room, "onward", to: room, effects: [:has(key)])
    needs.push(:has(key))
    last_room = room
  }

  _ = world.link(player, "great door", to: world.add("treasury"), needs: needs)
  world
}

// Each room's door was sealed while a corridor still led there, and the corridor has now caved in.
// Half of the doors want a key that was freed, and the rest a flag that will never be cleared.
fn sealed_wing() -> World {
  var world = World.new(), last_room = world.add("corridor")
  corridor = world.pin(last_room)
  for n in 0..thing_count / 2 {
    room = world.add("room {n}")
    key = world.add("key {n}")
    if n % 2 == 1 { world.make(:has(key)) }
    _ = world.link(player, "door", to: room, needs: [
      if n % 2 == 1 { :lacks(key) } else { :has(key) },
    ])
    _ = world.link(last_room, "onward", to: room)
    last_room = room
  }

  _ = world.collect()
  world.unlink(corridor)
  World.load(world.save())
}

fn measure(title: Str, take world: World, expected_kept: Int) {
  size_before = world.save().size
  var start = Clock.monotonic()
  report = world.collect()
  collect_ms = lap(edit start)
  regions = report.regions()
  explain_ms = lap(edit start)
  saved = world.save()
  save_ms = lap(edit start)
  loaded = World.load(saved)
  load_ms = lap(edit start)

  Console.print(
    "{title}: kept {loaded.size()}, and the save went from {size_before} to {saved.size} bytes"
  )
  Console.print("  collect {collect_ms} ms, explain {explain_ms}, save {save_ms}, load {load_ms}")
  if loaded.size() != expected_kept { panic("{expected_kept} things should have been kept") }
  if regions.sum(region => region.things.size) != report.freed_count() {
    panic("every freed thing should be explained")
  }
}

// Returns the milliseconds since start, and starts again.
fn lap(edit start: MonotonicTime) -> Int {
  now = Clock.monotonic()
  (now - replace(edit start, now)).ms()
}

fn main() {
  measure("saga, in chapter 1", saga(0), 1 + 100 * 8400)
  measure("saga, in chapter 91", saga(90), 1 + 10 * 8400)
  measure("maze", maze(), 1 + thing_count)
  measure("nested boxes", nested_boxes(), 1 + thing_count)
  measure("shuffled corridor", shuffled_corridor(), 1 + thing_count)
  measure("great door", great_door(), 2 + thing_count)
  measure("sealed wing", sealed_wing(), 1 + thing_count / 4)
}
