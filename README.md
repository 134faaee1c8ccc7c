# What the Player Left Behind

A long adventure game carries every abandoned room and character in its saved games. `leftbehind` is
a Stet package that keeps those saves small. It holds a story game's world, and has a garbage
collector that understands locks. A *collection* frees the rooms, characters and keys that the
player can never reach again, and its *report* says what cut them off. The player sees no
difference.

## From a new project to a report

Create a project and add the package to it. In place of `PATH/TO/THIS/FOLDER`, give the full path of
the folder that has this file.

```sh
stet new game tool empty
cd game
stet add PATH/TO/THIS/FOLDER story/leftbehind
```

Replace all of src/main.stet with this program. It builds a small world, makes one move, collects,
and then saves and loads.

```stet
import story/leftbehind { World }

fn main() {
  var world = World.new()
  hall = world.add("hall", "Any bytes that the game wants to keep here.")
  garden = world.add("garden")
  vault = world.add("vault")
  key = world.add("brass key")

  gate = world.link(garden, "go inside", to: hall)
  _ = world.link(hall, "iron door", to: vault, needs: [:has(key)])
  _ = world.link(vault, "take the key", effects: [:has(key)], is_once: true)

  world.move_to(garden)
  world.follow(gate)

  // The chapter ends.
  Console.print(world.collect().text())
  saved = world.save()

  for exit in World.load(saved).exits() {
    Console.print("{exit.label}: {if exit.is_open { "open" } else { "locked" }}")
  }
}
```

Run it with `stet run`. It prints the report, and then the one exit that the player has left:

```text
Freed 3 of 5 things.
- "vault", "brass key"
  [iron door] at "hall" is locked for good.
    It needs "brass key", but [take the key] at "vault" is behind that same lock.
- "garden"
  [go inside] at "garden" led out, and nothing leads back.

iron door: locked
```

The vault and its key were freed because the key is locked behind its own door. The garden was freed
because nothing leads back to it. The player still finds the iron door, locked as before.

That's the main job. You build the world, play it, and call `collect` and `save` as each chapter
ends. If your game has cutscenes or adds chapters, read
[what the collector can't see](#what-the-collector-cant-see). The rest of this page is detail, and
includes [what's proved](#whats-proved-and-whats-only-tested).

For a longer story, played with and without collection, go to this package's folder, run
`stet build demo/main.stet -o tmp/demo`, and then run `tmp/demo`.

## The world

Rooms, characters, keys and story flags are all *things*, and so is the `player`. The player is at
one thing and holds others, and to hold a flag means that it's set. The player, where they are and
what they hold are *at hand*. A *fact* is `:has(thing)` or `:lacks(thing)`.

A *link* is a door, an action or a line of dialogue, and this page often calls any of them a door.
It belongs to one thing, which is its *place*. The player can follow it while that place is at hand,
if all the facts that it `needs` are true. That makes its `effects` true in turn, and moves the
player if it has a `to`. So a link from `player` works anywhere. For "this key or that one", add two
links.

A link's *keys* are the things that it needs the player to have, and it *gives* those that its
effects make them have. It's *gone* once `unlink` has removed it, or after its first use if it has
`is_once`. The player's *exits* are the links at hand, open or locked, that aren't gone and don't
have `is_hidden`.

| To | Call |
|-|-|
| Build | `add`, `link`, `unlink`, `waive`, `set_data` |
| Play | `exits`, `follow`, `here`, `holds`, `inventory`, `name`, `data` |
| Run a cutscene | `move_to`, `make` |
| Keep what the game's own code needs | `pin`, `promise` |
| Collect | `collect`, or `unreachable` to look without freeing |
| Read a collection's report | `text`, `regions` for the same as data, `freed`, `name` |
| Ask why things are kept | `what_keeps`, `why_kept` |
| Save | `save`, `World.load` |

leftbehind.stet describes each of a world's calls. The ids of things and links never change and are
never reused, so a game can store them.

## What the collector can't see

The collector sees only links. It doesn't look inside a thing's data, or at the game's code. So
before you collect, *pin* each thing that your code will use, and *promise* each fact that it may
make true:

| If | Call |
|-|-|
| A cutscene or a later chapter will use a thing | `world.pin(thing)` |
| It may give, take, set or clear something | `world.promise(:has(key))`, or `:lacks(flag)` |
| It may take a lock off a door with `waive` | `world.promise(need)` |
| A room's data mentions another thing | `world.link(room, "", to: other, is_hidden: true)` |

Each of those returns a hidden link, which you `unlink` when it no longer applies. If you forget to
tell the collector, the later edit fails with `:freed` or `:ruled_out`. A freed thing stays freed,
and reading its name or its data gives none.

**`follow` takes a hidden link like any other,** even a pin or a promise. So don't pass it an id
that the player chose unless `exits` lists it.

## What a collection keeps

A collection starts from what's at hand, and *marks* each thing that the player might reach. A fact
is *obtainable* if it's true now, or if a link that might open makes it true. A link might open once
its place is marked and all its needs are obtainable, and until then it waits. When nothing more
opens, the things that aren't marked are freed.

Marking doesn't ask whether two facts can be true together, or in what order. If one coin could pay
either of two tolls, both roads are kept until it's spent. A link that gives a key and then takes it
away still counts as giving it, so the room behind that key's door is kept, though the door never
opens.

A report sorts the freed things into *regions*, each of which has one cause. If nothing leads back
into a region, the report names one link that "led out". A visible link comes before a hidden one.
After that, one that's used up, or whose needs are all true now, comes before one that's locked or
removed. **The link named needn't be the one that the player took, or one that ever opened.** A
report holds on to the old names, and some of the old links, until it's dropped.

## Sealed doors and late doors

A collection *seals* a door that can never open, and cuts it down to a *stub*. A stub has the door's
label, so the player still finds it locked. It remembers what it led to or gave, though that keeps
nothing from being freed, and the first of its needs that can never be true. That's the need that
*sealed* it. It forgets its other needs, and what it took away.

The need that sealed a door is *ruled out*. An edit that would make it true fails with `:ruled_out`,
until the last door that was sealed on its account is removed or freed. If the key itself was freed,
the edit fails with `:freed` instead. If a sealed door's room is freed later, that report names the
door, and gives just that need:

```text
- "vault"
  [iron door] at "hall" is locked for good.
    It needs "key", which an earlier collection ruled out.
```

In `regions` each missing need has a `source`, which says why it can't be met. Here that's
`:ruled_out`, and the report's `name` knows the key even if it was freed earlier.

A door that's added after its key was freed is *late*. It's locked, but it isn't sealed until the
next collection, which seals it for the first freed key that it still needs. Such a door never had
its key's name, and supplies none to `name`. So before and after it's sealed, the need's source is
`:freed`, and the text gives the key's id.

## Taking a lock off a door

To *waive* a need is to make a link stop needing that fact, as when a guard is bribed or a storm
breaks a bolt. The link needn't be at hand, and the player doesn't move, gain or lose anything.

To try it, add this function to the end of src/main.stet, replace the body of `main` with
`bribe_the_guard()`, and run `stet run` again.

```stet
pub fn bribe_the_guard() {
  var world = World.new()
  hall = world.add("hall")
  palace = world.add("palace")
  pass = world.add("pass")
  guard_post = world.link(hall, "guard post", to: palace, needs: [:has(pass)])
  world.move_to(hall)

  // Nothing gives the pass, so without the promise this would seal the door and free the palace.
  promise = world.promise(:has(pass))
  _ = world.collect()

  world.waive(guard_post, :has(pass))
  world.unlink(promise)
  world.follow(guard_post)
  if world.here() == palace { Console.print("The player is in the palace.") }
}
```

```text
The player is in the palace.
```

A waiver takes every copy of the fact, and `:has(thing)` and `:lacks(thing)` are different facts.
The link keeps its id, its position among the exits, its label, where it leads, its other needs in
their order, its effects, and whether it's hidden or once only. From then on everything goes by the
needs that are left, and a save keeps the change. A late door whose freed keys are all waived is an
ordinary link.

Nothing happens if the link doesn't need the fact, or is gone or freed. A waiver fails with
`:unknown_link` for a link that the world never had, and then with `:unknown` for such a thing.

**A waiver can't open a sealed door.** Waiving the need that sealed it fails with `:ruled_out` for
as long as the door is there, even if its room is still there too. Waiving any other fact is
accepted, and leaves the door locked. So promise each fact that you may waive before you collect.

You can't promise a key that's been freed, or a fact that an older door has ruled out. **Then the
waiver has to come before the next collection.** Any need of a link that no collection has seen can
be waived, even after saving and loading.

## Asking why things are kept

A game can ask two questions at any time, and asking changes nothing. Both see the world as a
collection would now: hidden links count, and links that are gone or sealed keep nothing. Both fail
with `:unknown` for an id that the world never had.

**To track down a stray link,** ask `what_keeps` about a finished chapter's things. A *way in* is a
link that leads to or gives one of them that isn't at hand, and could open if every other such link
were removed. Remove all the ways in, and the next collection frees every one that isn't at hand.

**To see what a thing depends on,** such as the ending, ask `why_kept`. It answers with a *route*,
which is a list of links that together keep the thing.

This function asks both. Add it to the end of src/main.stet, replace the body of `main` with
`track_down_a_stray_link()`, and run `stet run`.

```stet
pub fn track_down_a_stray_link() {
  var world = World.new()
  village = world.add("village")
  mill = world.add("mill")
  harbor = world.add("harbor")
  map = world.add("map")
  _ = world.link(village, "walk", to: mill)
  _ = world.link(harbor, "buy a map", effects: [:has(map)])
  _ = world.link(map, "travel back", to: village)
  world.move_to(harbor)

  keepers = world.what_keeps([village, mill])
  Console.print(keepers.text())
  Console.print(world.why_kept(mill).text())

  for step in keepers.ways_in { world.unlink(step.way.id) }
  Console.print(world.collect().text())
}
```

```text
Kept 2 of 2 things.
- [travel back] at "map" (link 2) leads to "village".

"mill" is kept by 3 links.
- [buy a map] at "harbor" (link 1) gives "map".
- [travel back] at "map" (link 2) leads to "village".
- [walk] at "village" (link 0) leads to "mill".

Freed 2 of 5 things.
- "village", "mill"
  [travel back] at "map" was removed.
```

| Question | Its answer has `text()`, and as data |
|-|-|
| `what_keeps(things)` | `kept_count` of `asked_count`, those `at_hand`, and the `ways_in` to the others |
| `why_kept(thing)` | a `reason`, which is `:at_hand`, `:route`, `:would_be_freed` with the cause that a report would give, or `:freed_earlier` |

An answer holds on to the world's names until it's dropped. The answer to `why_kept` has a `name`,
which knows the same freed keys as a report's would.

A route is chosen in rounds. Round 0 supplies each place at hand, and each fact that's true now. A
link opens in the round after its place and its needs have been supplied, and then supplies its
effects, and as places, whatever it leads to or gives. Each place or fact is credited to the link
that supplies it in the earliest round, or the oldest of those. The route has the link credited with
the thing, the links credited with that link's place and needs, and so on, by round and then oldest
first. Each line says only what the route credits its link with.

**A route is the collector's reason, and may not be playable,** since one coin may seem to pay two
tolls. It's also just one reason, so removing one of its links may leave the thing kept by another.

## Names and labels in text

In the `text` of a report and of both answers, a name's or a label's backslash is written `\\`, its
newline `\n` and its carriage return `\r`. A name's `"` is written `\"`, and a label's `]` is
written `\]`. Other characters stay. Names and labels that are given as data, as in `exits`,
`regions` and `name`, are never escaped.

## Saves

A save has the whole world. It takes a few bytes for the need that sealed each door, for as long as
that door is there. It has a freed key's name until nothing is left that the key's doors led to or
gave.

Saves are version 4. Older ones still load, but the releases that wrote them can't read the new
ones. An older save says less about its sealed doors:
- **A save of version 1 or 2 doesn't say why its doors were sealed.** So no report names those
  doors, and what it ruled out stays ruled out for the rest of that game. Each of those doors
  refuses a waiver of any such fact, or of having any freed thing.
- **A save of version 3 has no late doors,** since such a door was sealed as it was added. And a
  door that had lost its key, and all that it led to or gave, doesn't say which key that was. It
  refuses a waiver of having any freed thing.

## Speed and size

Things and links are packed into *pages* of 4,096, and a collection rebuilds only the pages that
lose something, or that have a stub which would have given what can't be had. A save is those same
pages, so saving and loading are mostly copying. Collecting, explaining, saving and loading use
several cores if there are any, and the answers don't depend on how many. `STET_CORES=1` keeps them
to one.

The package is tuned for a long game like test/adventure.stet, which plays 50 chapters of 10,000
things and 20,000 links each. In each it makes 2,000 moves, and then collects, reads the report,
saves and loads. On four cores that takes 0.6 s in all, and on one two or three times as long:

| Build | Play | Collect | Explain | Save | Load |
|-|-|-|-|-|-|
| 55 ms | 25 ms | 180 ms | 28 ms | 145 ms | 155 ms |

It peaks at 186 MB, while it holds the world, its save of 54 MB, and the world loaded from that.

A collection's time is linear in the size of the world. It's quickest if things that are linked were
added at about the same time, and places were linked before what lies beyond them. These are from
test/large.stet:

| A million things | Freed | Collection | Save before and after |
|-|-|-|-|
| A saga with 2.6 million links, in chapter 91 of 100 | 92% | 18 ms | 91 MB, 8 MB |
| The same, in chapter 1 | 16% | 75 ms | 91 MB, 82 MB |
| A maze of 3 million random links, a third of which get sealed | none | 235 ms | 64 MB, 58 MB |
| A corridor whose doors were added in random order | none | 300 ms | 23 MB, 23 MB |
| Keys that each unlock the next, in random order | none | 750 ms | 26 MB, 26 MB |
| Half a million rooms whose doors were sealed earlier | 67% | 75 ms | 24 MB, 9 MB |

Each question takes a pass or two over the whole world. In those worlds `what_keeps` takes up to
0.8 s with its text, and `why_kept` up to 1.7 s, even for a route of a million links.

A waiver's time depends on how many needs its link's page has, and not on the size of the world. On
a million things a thousand of them take 1 to 10 ms, or 0.25 s if one door has a million needs, and
0.4 s if those are all freed keys. Beside several such doors they can take over a second.

Exits are indexed as the player comes near them. If a large world's links were added in no order, a
few of the first moves after a collection or a load each take a pass over them all. Until the next
collection, `exits` also steps over the links at hand that are gone, which takes 0.3 ms for 100,000.

A report or a list of exits can be far larger than the save. A report repeats a door's missing needs
for each region that it leads to, and each exit has its own copy of its label.

Over its life a world can be given 2^31 things and 2^32 - 1 links, and its links can have 2^32 - 1
needs and effects at once. Past that, an edit fails with `:full`.

## What's proved and what's only tested

The proofs hold for worlds of any size, on any number of cores. Unless they say otherwise they're
about calls that return, so they rule out a wrong answer and not a panic. They speak of things and
links by where they're stored. Finding them there by their ids is only tested, and so are the ids,
names and words that a report or a question gives back. Below, a *move* is a call of `follow`.

**Checked on every collection:** no link that might open leads out of what was marked. If that check
failed, `collect` would panic before it freed anything.

**Proved:**
- *Nothing in reach is freed.* If the marks pass that check, no series of moves in the uncollected
  world puts the player at an unmarked thing, or lets them hold one (proved.stet). That doesn't
  cover what a later edit opens, such as a cutscene or a waiver, so pin or promise what those will
  need.
- *A key behind its own door is freed.* So is any group of things that isn't at hand and can only be
  entered from inside, by a sealed door, or with a key that's inside (proved.stet). A collection
  keeps the least that could pass that check. That can still be more than the player could reach,
  since the check doesn't ask whether facts can be true together.
- *A collection loses nothing else.* It leaves just the marked things, in order, with their ids,
  names and data, and the player where they were, holding what they held. Of those things' links it
  drops only the ones that are gone. Each of the others does what it did, with the same id and
  label, except that one which can never open, or is late, is sealed (core/swept.stet). That a
  sealed door remembers the need that sealed it is only tested.
- *A move ends alike with and without collection.* A link that the collection kept is refused for
  the same reason in both worlds, or leaves the player in the same place with the same things
  (proved.stet). That's proved of one move at a time. Whole games, and trying a link that was freed,
  are only tested.
- *The exits are right.* `exits` lists every link that's at hand and isn't hidden or gone, and no
  other, oldest first, each with its label and whether it's open. The part of `exits` that finds
  those links can't panic or loop. The rest of it is only tested for that.
- *The ways in are just what keeps a group.* The group is the things asked about that are kept and
  aren't at hand. Suppose that some of the ways in are removed, and nothing else changes. If none is
  left, the next collection frees the whole group, and otherwise it keeps some of it
  (core/ways_in.stet). Picking the group out of the things asked about is only tested.
- *A route is true.* None of its links is gone or sealed, and each needs only what's at hand, true
  now or supplied by an earlier one. If all other links were removed, a collection would still keep
  the thing (core/route.stet). That a kept thing has a route, which route is chosen and what each of
  its lines says are only tested.
- *A waiver changes only that need.* If the link isn't gone or sealed, and both ids are known, the
  waiver is accepted. The link loses every copy of the fact, and keeps its other needs in order. A
  late door becomes ordinary just when its last freed key is waived. Nothing else changes, in that
  link or in the rest of the world. Waiving a need of a link that's gone or sealed changes nothing.
  No link that was open becomes locked (core/waived.stet). That only a collection seals a door, and
  which waivers a sealed one refuses, are only tested.
- *A forged save can't name what isn't there.* To forge a save is to edit it and mend its checksums.
  If a save of any version loads, it has every thing that its links mention, other than freed keys,
  and that the player is at or holds. No bytes can cause a panic as a save of version 2 or later is
  split into pages and those are read. The rest of loading is only tested for panics: joining the
  pages, reading the sealed and the late doors, and all of version 1. Nothing is proved about the
  memory or time that a save costs.
- *A refusal changes nothing.* That covers `follow`, `add`, `link`, `unlink`, `waive`, `set_data`,
  `move_to`, `make`, `pin` and `promise`.

**Only tested,** mostly on random stories, against a slow *plain world* that never frees anything:
- A collection ends, passes its check and doesn't panic, and `unreachable` lists what it would free.
- An id finds its own thing or link, and an edit stores what it was given.
- Whole games show the same places, data, inventory, exits and refusals however often they're
  collected. In small worlds, every move is tried in every state.
- An edit after a collection does what it would have done without one, or is refused. A fact is
  ruled out just while a door that it sealed is in the world. A sealed door refuses to waive just
  the need that sealed it, or those that could have if an older save doesn't say.
- Waiving a need of a link that no collection has seen does just what it would in a world that's
  never collected.
- Each freed thing has one explanation, and it's true. That's judged in first and later collections,
  and in a world of several pages. That includes doors that were sealed earlier, and which link is
  said to have led out. The wording is tested by examples.
- Both questions give the counts, the things at hand, the ways in and the route that the plain world
  does, in the same order and saying the same of each link, before and after collecting, saving and
  loading. A thing that would be freed has the cause that a real report gives. Asking leaves the
  save's bytes as they were. The wording is tested by examples.
- No name or label adds a line to a report or an answer, and each can be read back from the text.
- A save has a freed key's name just while a report could still give it.
- A save of any version loads as it was, and a damaged one is refused.
- A forged save is refused, or plays, collects and saves by the same rules as any world. The tests
  forge whole saves of about 20 things, cut into many pages, with odd layouts, sealed doors and
  false numbers.
- Every answer is the one that the package's untuned original gives (tests/original), down to the
  words of a report. Only a save's bytes differ. The original doesn't have the two questions.

About 300 indexes and sums are checked at run time. The proofs above rule out some of those
failures, and the rest would panic if the package had a bug. A project that adds this package proves
some of these claims again, so its first `stet prove` takes about half a minute.

## Changing this package

leftbehind.stet has the public calls, and core/ has how they work. In this folder, `stet prove`
proves the claims, and `stet test --scripts` runs the tests and the timings. After changing a proof
or an example on this page, run `sh slow/importer.sh`. It checks that a project which adds the
package can still prove its claims, and that each example prints what's shown.
