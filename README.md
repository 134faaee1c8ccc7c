# What the Player Left Behind

`leftbehind` is a heap for a story game's world, with a garbage collector that understands locks. It
frees the rooms, characters and keys that the player can never reach again, says what sealed them
off, and keeps saved games small.

Add it to a Stet project with `stet add PATH/TO/THIS/FOLDER story/leftbehind`.

```stet
import story/leftbehind { World }

fn main() {
  var world = World.new()
  hall = world.add("hall", "Any bytes that the game wants to keep here.")
  garden = world.add("garden")
  vault = world.add("vault")
  key = world.add("brass key")

  gate = world.link(garden, "go inside", to: hall)
  _ = world.link(hall, "iron door", to: vault, needs: [:has(key)])
  _ = world.link(vault, "take the key", effects: [:has(key)], is_once: true)

  world.move_to(garden)
  world.follow(gate)

  // The chapter ends.
  Console.print(world.collect().text())
  saved = world.save()

  for exit in World.load(saved).exits() {
    Console.print("{exit.label}: {if exit.is_open { "open" } else { "locked" }}")
  }
}
```

```text
Freed 3 of 5 things.
- "vault", "brass key"
  [iron door] at "hall" is locked for good.
    It needs "brass key", but [take the key] at "vault" is behind that same lock.
- "garden"
  The way out was [go inside] at "garden", and nothing leads back.

iron door: locked
```

demo/main.stet plays a longer story, with and without collection. Build it with
`stet build demo/main.stet -o tmp/demo`, and run tmp/demo.

## The world

Rooms, characters, keys and story flags are all *things*. The player is at one thing and holds
others, and to hold a flag means that it's set. A *fact* is `:has(thing)` or `:lacks(thing)`.

A *link* is a door, an action or a line of dialogue. The player can follow it while they're at its
thing or hold it, if all its `needs` are true. That makes its `effects` true, and moves them if it
has a `to`. A link from `player` works anywhere. For "this key or that one", add two links.

| To | Call |
|-|-|
| Build | `add`, `link`, `unlink`, `set_data` |
| Play | `exits`, `follow`, `here`, `holds`, `inventory`, `name`, `data` |
| Run a cutscene | `move_to`, `make` |
| Keep what the game's own code needs | `pin`, `promise` |
| Collect | `collect`, or `unreachable` to look without freeing |
| Read a collection's report | `text`, `regions` for the same as data, `freed`, `name` |
| Save | `save`, `World.load` |

Ids never change and are never reused, so a game can store them. A report holds on to the old names
and links until it's dropped.

**The collector sees only links.** It doesn't look inside a thing's data, or at the game's code. So
tell it about these before you collect:

| If | Call |
|-|-|
| A cutscene or a later chapter will use a thing | `world.pin(thing)` |
| It may give, take, set or clear something | `world.promise(:has(key))`, or `:lacks(flag)` |
| A room's data mentions another thing | `world.link(room, "", to: other, is_hidden: true)` |

Each returns a link, which you `unlink` when it no longer applies. If you forget one, the later edit
fails with `:freed` or `:ruled_out`, and reading a freed thing's name or data gives none.

## How it collects

It marks from the player. A link with a need that isn't obtainable yet is parked on that need, and
is resumed when a marked link provides it. When nothing more opens, what was marked is copied into a
compact heap. A door that can never open keeps its label, so the player still finds it locked.

Marking doesn't ask whether two facts can be true together, or in what order. If one coin could pay
either of two tolls, both roads are kept until it's spent.

The time is linear in the size of the world. These are from test/large.stet, on one core:

| A million things | Freed | Collection | Save before and after |
|-|-|-|-|
| A saga with 2.6 million links, in chapter 91 of 100 | 92% | 20 ms | 116 MB, 11 MB |
| The same, in chapter 1 | 16% | 110 ms | 116 MB, 107 MB |
| A maze of 3 million random links | none | 250 ms | 72 MB, 66 MB |
| Keys that each unlock the next, in random order | none | 500 ms | 30 MB, 30 MB |

Over its life a world can be given 2^31 things and 2^32 - 1 links, and its links can have 2^32 - 1
needs and effects at once. Past that, an edit fails with `:full`.

## What's proved, checked and tested

**Checked on every collection:** no link that might open leads out of what was marked. If that
failed, `collect` would panic before it freed anything.

**Proved:**
- If the marks pass that check, no series of moves in the uncollected world puts the player at an
  unmarked thing, or lets them hold one (proved.stet).
- A move that's refused changes nothing, and nor does a refused `add`, `link`, `unlink`, `set_data`,
  `move_to` or `make`.

**Only tested,** mostly on random stories, against a plain world that never frees anything:
- Marking ends, passes the check, and keeps no more than a plain search does. So a key behind its
  own door opens nothing.
- The compact heap plays as the old one would: the same moves show the same places, data,
  inventory, exits and refusals. In small worlds, every move is tried in every state.
- An edit after a collection does what it would have done without one, or is refused.
- Each freed thing has one explanation, and it's true.
- A save loads as it was, a damaged one is refused, and a forged one causes no panic.

Some indexes and sums are guarded at run time, and not proved.
