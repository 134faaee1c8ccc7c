// Plays a long adventure from start to end, as a game would, and times each part. It fails if what
// the player saw or the reports said ever changes.

import crc
import leftbehind { Id, World }
import random { Rng }

const chapter_count = 50
const room_count = 6000
const character_count = 1000
const flag_count = 1000
const lock_count = 1000
const moves_per_chapter = 2000

// The descriptions are cut from this, so that making them up isn't what's timed.
const prose = "Dust lies thick on the sill, and a cold draught stirs the curtain. ".repeat(4)

data Chapter { first_room: Id, last_room: Id }

fn description(edit rng: Rng) -> [u8] {
  start = rng.below(64)
  prose.bytes[start..start + rng.between(80, 120)]
}

fn any_of(ids: [Id], edit rng: Rng) -> Id { ids[rng.below(ids.size)] }

fn add_chapter(edit world: World, edit rng: Rng) -> Chapter {
  rooms = List.filled_by(room_count, n => world.add("room {n}", description(edit rng)))
  for n in 1..room_count {
    nearby = rooms[n - 1 - rng.below(min(n, 8))]
    _ = world.link(nearby, "onward", to: rooms[n])
    _ = world.link(rooms[n], "back", to: nearby)
  }

  flags = List.filled_by(flag_count, n => world.add("flag {n}"))
  for n in 0..character_count {
    character = world.add("character {n}", description(edit rng))
    home = any_of(rooms, edit rng)
    _ = world.link(home, "talk", to: character)
    _ = world.link(character, "say goodbye", to: home)
    _ = world.link(character, "ask for news", effects: [:has(any_of(flags, edit rng))])
    for label in ["ask about a rumour", "share a secret"] {
      (known, learned) = (any_of(flags, edit rng), any_of(flags, edit rng))
      _ = world.link(character, label, needs: [:has(known)], effects: [:has(learned)])
    }
  }

  for n in 0..lock_count {
    vault = world.add("vault {n}", description(edit rng))
    key = world.add("key {n}")
    outside = any_of(rooms, edit rng)
    _ = world.link(outside, "locked door", to: vault, needs: [:has(key)])
    _ = world.link(vault, "leave", to: outside)
    hiding_place = if n % 10 == 0 { vault } else { any_of(rooms, edit rng) }
    _ = world.link(hiding_place, "take the key", effects: [:has(key)], is_once: true)
  }

  Chapter { first_room: rooms[0], last_room: rooms[room_count - 1] }
}

// Takes open exits at random, and returns a sum of all that the player saw.
fn wander(edit world: World, edit rng: Rng) -> Int {
  var seen = 0
  for _ in 0..moves_per_chapter {
    scene = world.data(world.here()) else panic("the player's place is never freed")
    exits = world.exits()
    seen += scene.size + scene[0] + exits.sum(exit => exit.label.size + Int(exit.id))
    var choice = rng.below(exits.size)
    while not exits[choice].is_open { choice = rng.below(exits.size) }
    world.follow(exits[choice].id)
  }

  seen
}

// Adds the time since start to total, and starts again.
fn lap(edit start: MonotonicTime, edit total: Duration) {
  now = Clock.monotonic()
  total += now - replace(edit start, now)
}

fn main() {
  var world = World.new(), rng = random.new(1), start = Clock.monotonic()
  var building = 0s, playing = 0s, collecting = 0s, explaining = 0s, saving = 0s, loading = 0s

  chapters = List.filled_by(chapter_count, _ => add_chapter(edit world, edit rng))
  gates = List.filled_by(chapter_count, n => {
    beyond = if chapters.get(n + 1) is some(next) { next.first_room } else { world.add("the end") }
    world.link(chapters[n].last_room, "gate", to: beyond)
  })

  world.move_to(chapters[0].first_room)
  lap(edit start, edit building)

  var seen = 0, told: u32 = 0, saved_bytes = 0
  for n, chapter in chapters {
    seen += wander(edit world, edit rng)
    world.move_to(chapter.last_room)
    world.follow(gates[n])
    lap(edit start, edit playing)
    report = world.collect()
    lap(edit start, edit collecting)
    told = crc.crc32(told, report.text())
    lap(edit start, edit explaining)
    saved = world.save()
    saved_bytes += saved.size
    lap(edit start, edit saving)
    world = World.load(saved)
    lap(edit start, edit loading)
  }

  Console.print("build {building.ms()} ms, play {playing.ms()}, collect {collecting.ms()}")
  Console.print("explain {explaining.ms()} ms, save {saving.ms()}, load {loading.ms()}")
  Console.print("the saves came to {saved_bytes} bytes")
  if (seen, told, world.size()) != (148_812_776_741, 1_416_558_936, 1195) {
    panic("the adventure changed: seen {seen}, told {told}, left {world.size()}")
  }
}
