# What the Player Left Behind

`leftbehind` is a heap for a story game's world, with a garbage collector that understands locks. It
frees the rooms, characters and keys that the player can never reach again, says what sealed them
off, and keeps saved games small.

Add it to a Stet project with `stet add PATH/TO/THIS/FOLDER story/leftbehind`.

```stet
import story/leftbehind { World }

fn main() {
  var world = World.new()
  hall = world.add("hall", "Any bytes that the game wants to keep here.")
  garden = world.add("garden")
  vault = world.add("vault")
  key = world.add("brass key")

  gate = world.link(garden, "go inside", to: hall)
  _ = world.link(hall, "iron door", to: vault, needs: [:has(key)])
  _ = world.link(vault, "take the key", effects: [:has(key)], is_once: true)

  world.move_to(garden)
  world.follow(gate)

  // The chapter ends.
  Console.print(world.collect().text())
  saved = world.save()

  for exit in World.load(saved).exits() {
    Console.print("{exit.label}: {if exit.is_open { "open" } else { "locked" }}")
  }
}
```

```text
Freed 3 of 5 things.
- "vault", "brass key"
  [iron door] at "hall" is locked for good.
    It needs "brass key", but [take the key] at "vault" is behind that same lock.
- "garden"
  [go inside] at "garden" led out, and nothing leads back.

iron door: locked
```

demo/main.stet plays a longer story, with and without collection. Build it with
`stet build demo/main.stet -o tmp/demo`, and run tmp/demo.

## The world

Rooms, characters, keys and story flags are all *things*. The player is at one thing and holds
others, and to hold a flag means that it's set. A *fact* is `:has(thing)` or `:lacks(thing)`.

A *link* is a door, an action or a line of dialogue. The player can follow it while they're at its
thing or hold it, if all its `needs` are true. That makes its `effects` true, and moves them if it
has a `to`. A link from `player` works anywhere. For "this key or that one", add two links.

| To | Call |
|-|-|
| Build | `add`, `link`, `unlink`, `waive`, `set_data` |
| Play | `exits`, `follow`, `here`, `holds`, `inventory`, `name`, `data` |
| Run a cutscene | `move_to`, `make` |
| Keep what the game's own code needs | `pin`, `promise` |
| Collect | `collect`, or `unreachable` to look without freeing |
| Read a collection's report | `text`, `regions` for the same as data, `freed`, `name` |
| Ask why things are kept | `what_keeps`, `why_kept` |
| Save | `save`, `World.load` |

Ids never change and are never reused, so a game can store them. A report holds on to the old names,
and some of the old links, until it's dropped.

**The collector sees only links.** It doesn't look inside a thing's data, or at the game's code. So
tell it about these before you collect:

| If | Call |
|-|-|
| A cutscene or a later chapter will use a thing | `world.pin(thing)` |
| It may give, take, set or clear something | `world.promise(:has(key))`, or `:lacks(flag)` |
| It may waive a link's need | `world.promise(need)` |
| A room's data mentions another thing | `world.link(room, "", to: other, is_hidden: true)` |

Each returns a link, which you `unlink` when it no longer applies. If you forget to tell the
collector, the later edit fails with `:freed` or `:ruled_out`, and reading a freed thing's name or
data gives none.

These links are hidden from `exits`, but `follow` takes them like any other. So don't pass it an id
that the player chose unless `exits` lists it.

## Taking a lock off a door

`world.waive(link, fact)` makes a link stop needing a fact, as when a guard is bribed or a storm
breaks a bolt. The link needn't be at hand, and the player doesn't move, gain or lose anything.

```stet
pub fn bribe_the_guard() {
  var world = World.new()
  hall = world.add("hall")
  palace = world.add("palace")
  pass = world.add("pass")
  guard_post = world.link(hall, "guard post", to: palace, needs: [:has(pass)])
  world.move_to(hall)

  // Nothing gives the pass, so without the promise this would seal the door and free the palace.
  promise = world.promise(:has(pass))
  _ = world.collect()

  world.waive(guard_post, :has(pass))
  world.unlink(promise)
  world.follow(guard_post)
}
```

- Every copy of the fact goes. `:has(thing)` and `:lacks(thing)` are different facts.
- The rest of the link stays: its id, its position among the exits, its label, where it leads, its
  other needs in their order, its effects, and whether it's hidden or once only.
- Exits, moves, collections, reports and both questions go by the needs that are left, and a save
  keeps the change.
- Nothing happens if the link doesn't need the fact, or is used up, removed or freed.
- It fails with `:unknown_link` for a link that the world never had, and then with `:unknown` for
  such a thing.
- **It can't open a [sealed door](#sealed-doors).** Waiving the need that sealed one fails with
  `:ruled_out`, so promise each fact that you may waive before you collect.
- **Where it's too late to promise the fact, the waiver has to come before the next collection.**
  It's too late if the key was freed before the door was added, or an older door has ruled the fact
  out. Any need of a link that no collection has seen can be waived, also after saving and loading.

## How it collects

It marks from the player. A link whose place isn't marked yet, or with a need that isn't obtainable
yet, is parked there, and is resumed when a marked link provides it. When nothing more opens, the
rest is freed and the gaps are closed.

Marking doesn't ask whether two facts can be true together, or in what order. If one coin could pay
either of two tolls, both roads are kept until it's spent.

If nothing leads back into a region, its report names one link that "led out". A visible link comes
before a hidden one. After that, one that's used up, or whose needs are all true now, comes before
one that's locked, sealed or removed. **The link named needn't be the one that the player took, or
one that ever opened.**

## Sealed doors

A collection *seals* a door that can never open. The door keeps its label, so the player still finds
it locked. It also remembers what it led to or gave, though that keeps nothing from being freed, and
the first of its needs that can never be true. If its room is freed later, that report names it:

```text
- "vault"
  [iron door] at "hall" is locked for good.
    It needs "key", which an earlier collection ruled out.
```

In `regions` that need's source is `:ruled_out`, and the report's `name` knows the key even if it
was freed earlier. Saves carry that name until nothing that the door led to or gave is left.

An edit that would make that need true fails with `:ruled_out`, until the last door that was sealed
on its account is removed or freed. A freed thing stays freed.

Waiving that need fails with `:ruled_out` too, even if the door's room is still there, since the
door has forgotten its other needs and what it took away. Waiving any other fact is accepted, and
leaves it locked. Both hold for as long as the door is there, which costs a save a few bytes.

A door that's added after its key was freed is locked, but only the next collection seals it, for
the first freed key that it still needs. Before that and after, the source is `:freed`, and the text
gives the key's id. If all its freed keys are waived in time, it's an ordinary link.

**An older save (version 1 or 2) doesn't say why its doors were sealed.** So no report names those
doors, and what it ruled out stays ruled out for the rest of that game. Each of those doors refuses
a waiver of any such fact, or of having any freed thing.

In a save of version 3, a door that was added after its key was freed is sealed already. And a door
that had lost its key, and all that it led to or gave, doesn't say which key that was. It refuses a
waiver of having any freed thing.

## Asking why things are kept

A game can ask two questions at any time, and asking changes nothing. Both see the world as a
collection would now: hidden links, pins and promises count, and links that are used up, removed or
sealed keep nothing. Both fail with `:unknown` for an id that the world never had.

| Question | Its answer has `text()`, and as data |
|-|-|
| `what_keeps(things)` | `kept_count` of `asked_count`, those `at_hand`, and the `ways_in` to the others |
| `why_kept(thing)` | a `reason`, which is `:at_hand`, `:route`, `:would_be_freed` with the cause that a report would give, or `:freed_earlier` |

*At hand* means the player, where they are, and what they hold. Like a report, an answer holds on to
the world's names until it's dropped, and the `name` of a `why_kept` knows a freed key in its cause,
unless the door was added after that key was freed.

**To track down a stray link,** ask what keeps a finished chapter's things. A *way in* is a link
that leads to or gives one of them that isn't at hand, and could open if every other such link were
removed. Remove all the ways in, and the next collection frees every one that isn't at hand.

```stet
pub fn track_down_a_stray_link() {
  var world = World.new()
  village = world.add("village")
  mill = world.add("mill")
  harbor = world.add("harbor")
  map = world.add("map")
  _ = world.link(village, "walk", to: mill)
  _ = world.link(harbor, "buy a map", effects: [:has(map)])
  _ = world.link(map, "travel back", to: village)
  world.move_to(harbor)

  keepers = world.what_keeps([village, mill])
  Console.print(keepers.text())
  Console.print(world.why_kept(mill).text())

  for step in keepers.ways_in { world.unlink(step.way.id) }
  Console.print(world.collect().text())
}
```

```text
Kept 2 of 2 things.
- [travel back] at "map" (link 2) leads to "village".

"mill" is kept by 3 links.
- [buy a map] at "harbor" (link 1) gives "map".
- [travel back] at "map" (link 2) leads to "village".
- [walk] at "village" (link 0) leads to "mill".

Freed 2 of 5 things.
- "village", "mill"
  [travel back] at "map" was removed.
```

**To see what a thing depends on,** such as the ending, ask why it's kept. Its *route* is chosen in
rounds. Round 0 supplies each place at hand, and each fact that's true now. A link opens in the
round after its place and its needs have been supplied, and then supplies its effects, and as
places, whatever it leads to or gives. Each place or fact is credited to the link that supplies it
in the earliest round, or the oldest of those. The route has the link credited with the thing, the
links credited with that link's place and needs, and so on, by round and then oldest first. Each
line says only what the route credits its link with.

**A route is the collector's reason, and may not be playable,** since one coin may seem to pay two
tolls. It's also just one reason, so removing one of its links may leave the thing kept by another.

## Names and labels in text

In the `text` of a report and of both answers, a name's or a label's backslash is written `\\`, its
newline `\n` and its carriage return `\r`. A name's `"` is written `\"`, and a label's `]` is
written `\]`. Other characters stay. Names and labels that are given as data, as in `exits`,
`regions` and `name`, are never escaped.

## Speed and size

Things and links are packed into pages of 4,096, and a collection rebuilds only the pages that lose
something, or that have a sealed link which would have given what can't be had. A save is those same
pages, so saving and loading are mostly copying. Saves are version 4. Older ones still load, but the
releases that wrote them can't read the new ones.

Collecting, explaining, saving and loading use several cores if there are any, and the answers don't
depend on how many. `STET_CORES=1` keeps them to one.

test/adventure.stet plays 50 chapters of 10,000 things and 20,000 links each. In each it makes 2,000
moves, and then collects, reads the report, saves and loads. On four cores that takes 0.6 s in all,
and on one two or three times as long:

| Build | Play | Collect | Explain | Save | Load |
|-|-|-|-|-|-|
| 55 ms | 25 ms | 180 ms | 28 ms | 145 ms | 155 ms |

It peaks at 186 MB, while it holds the world, its save of 54 MB, and the world loaded from that.

A collection's time is linear in the size of the world. It's quickest if things that are linked were
added at about the same time, and places were linked before what lies beyond them. These are from
test/large.stet:

| A million things | Freed | Collection | Save before and after |
|-|-|-|-|
| A saga with 2.6 million links, in chapter 91 of 100 | 92% | 18 ms | 91 MB, 8 MB |
| The same, in chapter 1 | 16% | 75 ms | 91 MB, 82 MB |
| A maze of 3 million random links, a third of which get sealed | none | 235 ms | 64 MB, 58 MB |
| A corridor whose doors were added in random order | none | 300 ms | 23 MB, 23 MB |
| Keys that each unlock the next, in random order | none | 750 ms | 26 MB, 26 MB |
| Half a million rooms whose doors were sealed earlier | 67% | 75 ms | 24 MB, 9 MB |

Each question takes a pass or two over the whole world. In those worlds `what_keeps` takes up to
0.8 s with its text, and `why_kept` up to 1.7 s, even for a route of a million links.

A waiver's time depends on how many needs its link's page has, and not on the size of the world. On
a million things a thousand of them take 1 to 10 ms, or 0.25 s if one door has a million needs, and
0.4 s if those are all freed keys. Beside several such doors they can take over a second.

Exits are indexed as the player comes near them. If a large world's links were added in no order, a
few of the first moves after a collection or a load each take a pass over them all. Until the next
collection, `exits` also steps over the links at hand that were used up or removed, which takes
0.3 ms for 100,000.

A report or a list of exits can be far larger than the save. A report repeats a door's missing needs
for each region that it leads to, and each exit has its own copy of its label.

Over its life a world can be given 2^31 things and 2^32 - 1 links, and its links can have 2^32 - 1
needs and effects at once. Past that, an edit fails with `:full`.

## What's proved, checked and tested

The proofs hold for worlds of any size, on any number of cores. Unless they say otherwise they're
about calls that return, so they rule out a wrong answer and not a panic. They speak of things and
links by where they're stored. Finding that place from an id is only tested, and so are the ids,
names and words that a report or a question gives back.

Below, a *move* is a call of `follow`, and a link is *gone* if it's used up or removed.

**Checked on every collection:** no link that might open leads out of what was marked to be kept. If
that failed, `collect` would panic before it freed anything.

**Proved:**
- *Nothing in reach is freed.* If the marks pass that check, no series of moves in the uncollected
  world puts the player at an unmarked thing, or lets them hold one (proved.stet). That doesn't
  cover what a later edit opens, such as a cutscene or a waiver, so pin or promise what those will
  need.
- *A key behind its own door is freed.* So is any group of things that isn't at hand and can only be
  entered from inside, by a sealed door, or with a key that's inside (proved.stet). A collection
  keeps the least that could pass that check. That can still be more than the player could reach,
  since the check doesn't ask whether facts can be true together.
- *A collection loses nothing else.* It leaves just the marked things, in order, with their ids,
  names and data, and the player where they were, holding what they held. Of those things' links it
  drops only the ones that are gone. Each of the others does what it did, with the same id and
  label, except that one which can never open, or still needs a freed key, is sealed
  (core/swept.stet). That a sealed door remembers the need that sealed it is only tested.
- *A move ends alike with and without collection.* A link that the collection kept is refused for
  the same reason in both worlds, or leaves the player in the same place with the same things
  (proved.stet). That's proved of one move at a time. Whole games, and trying a link that was freed,
  are only tested.
- *The exits are right.* `exits` lists every link that's at hand and isn't hidden or gone, and no
  other, oldest first, each with its label and whether it's open. The part of `exits` that finds
  those links can't panic or loop. The rest of it is only tested for that.
- *The ways in are just what keeps a group.* The group is the things asked about that are kept and
  aren't at hand. Suppose that some of the ways in are removed, and nothing else changes. If none is
  left, the next collection frees the whole group, and otherwise it keeps some of it
  (core/ways_in.stet). Picking the group out of the things asked about is only tested.
- *A route is true.* None of its links is gone or sealed, and each needs only what's at hand, true
  now or supplied by an earlier one. If all other links were removed, a collection would still keep
  the thing (core/route.stet). That a kept thing has a route, which route is chosen and what each of
  its lines says are only tested.
- *A waiver changes only that need.* If the link isn't gone or sealed, and both ids are known, the
  waiver is accepted. The link loses every copy of the fact, and keeps its other needs in order. One
  that needed freed keys becomes ordinary just when the last is waived. Nothing else changes, in
  that link or in the rest of the world. Waiving a need of a link that's gone or sealed changes
  nothing. No link that was open becomes locked (leftbehind.stet). That only a collection seals a
  door, and which waivers a sealed one refuses, are only tested.
- *A forged save can't name what isn't there.* If a save of any version loads, it has every thing
  that its links mention, other than freed keys, and that the player is at or holds. No bytes can
  cause a panic as a save of version 2 or later is split into pages and those are read. The rest of
  loading is only tested for panics: joining the pages, reading why doors were sealed and which
  freed keys they need, and all of version 1. Nothing is proved about the memory or time that a save
  costs.
- *A refusal changes nothing.* That covers `follow`, `add`, `link`, `unlink`, `waive`, `set_data`,
  `move_to`, `make`, `pin` and `promise`.

**Only tested,** mostly on random stories, against a plain world that never frees anything:
- A collection ends, passes its check and doesn't panic, and `unreachable` lists what it would free.
- An id finds its own thing or link, and an edit stores what it was given.
- Whole games show the same places, data, inventory, exits and refusals however often they're
  collected. In small worlds, every move is tried in every state.
- An edit after a collection does what it would have done without one, or is refused. A fact is
  ruled out just while a door that it sealed is in the world. A sealed door refuses to waive just
  the need that sealed it, or those that could have if an older save doesn't say.
- Waiving a need of a link that no collection has seen does just what it would in a world that's
  never collected.
- Each freed thing has one explanation, and it's true. That's judged in first and later
  collections, and in a world of several pages. That includes doors that were sealed earlier, and
  which link is said to have led out. The wording is tested by examples.
- Both questions give the counts, the things at hand, the ways in and the route that the plain world
  does, in the same order and saying the same of each link, before and after collecting, saving and
  loading. A thing that would be freed has the cause that a real report gives. Asking leaves the
  save's bytes as they were. The wording is tested by examples.
- No name or label adds a line to a report or an answer, and each can be read back from the text.
- A save has a freed key's name just while a report could still give it.
- A save of any version loads as it was, and a damaged one is refused.
- A forged save is refused, or plays, collects and saves by the same rules as any world. The tests
  forge whole saves of about 20 things, cut into many pages, with odd layouts, sealed doors and
  false numbers.
- Every answer is the one that an untuned version gives (tests/original), down to the words of a
  report. Only a save's bytes differ. That version doesn't have the two questions.

About 290 indexes and sums are guarded at run time. The proofs above rule out some of those, and
the rest would panic if the package had a bug.

A project that adds this package proves some of these claims again, so its first `stet prove` takes
about half a minute. After changing a proof here, run slow/importer.sh to see that they still can.
