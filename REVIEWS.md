# Reviews

## 2027-01-09, at 776f20a (after `waive` was added)

**No bug found.**

### What I tried
All of it was through a separate project that imports the package.
- **Random stories against a model of my own,** comparing every answer, refusal and report word for
  word: 25,000 stories and 28 million calls, with chapters of 1 to 40,000 things. They mixed edits,
  waivers, moves, both questions, collections and saves. They had links in forward, reverse and
  random order, repeated and contradictory facts, facts about the player, unknown and freed ids, and
  names, labels and data that were empty, not ASCII, or around 4,096 bytes. A few ran on one core.
- **Real older saves.** The releases that wrote versions 1 and 2 each played and saved 600 stories.
  This one loaded them, waived needs and played on, and agreed with a world that's never collected.
- **60,000 forged saves** with good checksums. The 25,000 that loaded were played, asked about,
  collected and saved again, with no panic, and no collection changed what the player saw.
- **A million things in odd shapes:** one room with a million doors, one link with a million gifts
  or needs, and a million sealed doors. No call took over about a second.
- README.md's examples, slow/importer.sh, and a `const` world of 70,000 things that's waived,
  collected, saved and loaded at compile time.

### For the owner to decide
Each of these follows from a rule or a limit that README.md gives, and could still hurt a user.

1. **The ticket's bribed guard fails after any collection.** Add a hall, a palace and a pass, and a
   guard post that needs the pass, which nothing gives. Pin the palace and the pass, and collect.
   Nothing is freed, but waiving the pass now fails with `:ruled_out`, and so does promising it.
   This is NOTES.md's open question. Its way out, to promise the fact before collecting, isn't
   always there:
   - *The door is newer than the collection.* Collect, which frees an unused pass. Then add the
     palace and a guard post that needs the pass. `link` accepts it without a word. Waiving the pass
     fails with `:ruled_out`, though no collection has seen the door, and promising it fails with
     `:freed`.
   - *An older door has ruled the fact out.* The player holds "alarm", and a door that needs them to
     lack it is sealed. A later chapter adds a gate with the same need. `promise(:lacks(alarm))`
     fails while the old door is there, so the next collection seals the gate too, and it can't be
     waived.

   The game then has to remove the link and add a copy, which is what the ticket set out to end.
2. **A sealed door can refuse a need that it never had.** A door needs a key, and leads to a vault.
   A collection frees those two, and an unrelated feather. Waiving `:has(feather)` on that door
   fails with "gaining thing 4 was ruled out", where the ticket says that nothing happens. So a
   storm that waives one fact on every door can stop partway.
3. **A player who can send a link's id can use a pin or a promise.** After `pin(vault)` and
   `promise(:has(key))`, following those two ids puts them in the vault with the key. Only the
   game's own check against `exits` prevents it, and the promise that a waiver calls for adds such a
   link.
4. **A small save can cost a great deal of memory.** That matters if players share saves. One of 104
   KB, whose 4,096 links share a label of 100 KB, gives 409 MB of exits. One of 66 KB gives a report
   of 468 MB: it has 3,000 doors that each need a lost key and give a thing, and a last door that
   needs all those keys and gives all those things. That report grows as the square of the save's
   size.
5. **A thousand waivers can take over a second,** which the ticket and NOTES.md rule out, but only
   in a world that I wouldn't expect of a game. If five neighboring doors each need all of a million
   things, a thousand waivers on the first take 1.4 s. With ten such doors they take 2.9 s.

## 2027-01-09, at 46a3ea2 (a second look, where the first didn't go)

**No bug found.** The code hasn't changed since the review above, so its five limits stand.

### What I tried
All but the last were through a separate project that imports the package.
- **Other builds.** 3,130 random stories gave the same answers, reports and save bytes in an
  optimized build, a development build, JavaScript and Wasm. The 30 largest did in a `stet release`
  too. Each story also agreed with a twin that was never collected. They had undo by copying the
  world, saves stored in a thing's data, a second collection right after the first, and names with
  NUL, a byte order mark or emoji.
- **Accidents to a save:** 224,000 with a bit flipped, a byte dropped, the end cut off or zeroed, a
  shorter save written over the start, or the whole save twice. Every one was refused.
- **The far limits.** A thing with over 4 GiB of data was collected, saved and loaded. A world that
  used the last thing id and the last link id refused more with `:full`, and still played, waived,
  answered, collected and saved.
- **A long life:** 100,000 chapters in one world. Memory and the save were no larger than after
  1,000.
- **Sixteen tasks at once,** each with its own world, gave the answers that they give alone.
- **Times at 250,000 things and at a million,** for patterns of calls that the tests don't time:
  building while playing, jumping all over after a load, holding everything, resizing every thing's
  data, waiving or removing every door, doors added after their keys were freed, and a report of a
  million regions. Each grew about in step with the size, and none took over 1.3 s.
- **"A game that makes none is no slower."** test/adventure.stet takes 0.78 s both before `waive`
  and now, as the median of 20 runs.

### For the owner to decide
None of these breaks a rule, but each could mislead an author or cost a game something.

1. **A report can blame a door that never opened.** A village has a toll gate to the harbor, which
   needs a pass that nothing gives, and then a ferry there. The player takes the ferry. The cause is
   `[toll gate] at "village" led out, and nothing leads back.` NOTES.md allows that, but README.md
   doesn't warn of it, and an author would read it as the way that the player left.
2. **A link can keep a region by a fact that it never leaves true.** A link with the effects
   `[:has(key), :lacks(key)]` never leaves the player with the key. Yet the key and its door's room
   are kept, and the route says that the link `gives "key"`. A door that needs both `:has(night)`
   and `:lacks(night)` keeps its room too, if anything gives the night. That's safe, but those rooms
   stay in every save, and nothing tells the author that the door can't open.
3. **A name can pass for a line of a report.** Quotes and newlines in a name aren't escaped. If a
   player may name a thing, `Bob"\n  [gate] was removed.\n- "Eve` reads as two regions, one with a
   cause that's false. A tool should use `regions`, and not parse `text`.
4. **`name` doesn't know every freed key in a cause.** Free a key, add a door that needs it, and ask
   why the room behind it is kept. The cause has that key, and the verdict's `name` gives none for
   it. README.md says that it "knows a freed key in its cause", and only another section hints at
   this exception. A tool that words causes itself has to allow for it.
5. **Play slows down until the next collection.** 100,000 once-only links at hand, each added,
   followed and then checked by `exits`, take 21 s in all. That's the cost for each call that
   README.md gives, and only a game that rarely collects would meet it.
