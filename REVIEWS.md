# Reviews

## 2027-01-09, at 776f20a (after `waive` was added)

**No bug found.**

### What I tried
All of it was through a separate project that imports the package.
- **Random stories against a model of my own,** comparing every answer, refusal and report word for
  word: 25,000 stories and 28 million calls, with chapters of 1 to 40,000 things. They mixed edits,
  waivers, moves, both questions, collections and saves. They had links in forward, reverse and
  random order, repeated and contradictory facts, facts about the player, unknown and freed ids, and
  names, labels and data that were empty, not ASCII, or around 4,096 bytes. A few ran on one core.
- **Real older saves.** The releases that wrote versions 1 and 2 each played and saved 600 stories.
  This one loaded them, waived needs and played on, and agreed with a world that's never collected.
- **60,000 forged saves** with good checksums. The 25,000 that loaded were played, asked about,
  collected and saved again, with no panic, and no collection changed what the player saw.
- **A million things in odd shapes:** one room with a million doors, one link with a million gifts
  or needs, and a million sealed doors. No call took over about a second.
- README.md's examples, slow/importer.sh, and a `const` world of 70,000 things that's waived,
  collected, saved and loaded at compile time.

### For the owner to decide
Each of these follows from a rule or a limit that README.md gives, and could still hurt a user.

1. **The ticket's bribed guard fails after any collection.** Add a hall, a palace and a pass, and a
   guard post that needs the pass, which nothing gives. Pin the palace and the pass, and collect.
   Nothing is freed, but waiving the pass now fails with `:ruled_out`, and so does promising it.
   This is NOTES.md's open question. Its way out, to promise the fact before collecting, isn't
   always there:
   - *The door is newer than the collection.* Collect, which frees an unused pass. Then add the
     palace and a guard post that needs the pass. `link` accepts it without a word. Waiving the pass
     fails with `:ruled_out`, though no collection has seen the door, and promising it fails with
     `:freed`.
   - *An older door has ruled the fact out.* The player holds "alarm", and a door that needs them to
     lack it is sealed. A later chapter adds a gate with the same need. `promise(:lacks(alarm))`
     fails while the old door is there, so the next collection seals the gate too, and it can't be
     waived.

   The game then has to remove the link and add a copy, which is what the ticket set out to end.
2. **A sealed door can refuse a need that it never had.** A door needs a key, and leads to a vault.
   A collection frees those two, and an unrelated feather. Waiving `:has(feather)` on that door
   fails with "gaining thing 4 was ruled out", where the ticket says that nothing happens. So a
   storm that waives one fact on every door can stop partway.
3. **A player who can send a link's id can use a pin or a promise.** After `pin(vault)` and
   `promise(:has(key))`, following those two ids puts them in the vault with the key. Only the
   game's own check against `exits` prevents it, and the promise that a waiver calls for adds such a
   link.
4. **A small save can cost a great deal of memory.** That matters if players share saves. One of 104
   KB, whose 4,096 links share a label of 100 KB, gives 409 MB of exits. One of 66 KB gives a report
   of 468 MB: it has 3,000 doors that each need a lost key and give a thing, and a last door that
   needs all those keys and gives all those things. That report grows as the square of the save's
   size.
5. **A thousand waivers can take over a second,** which the ticket and NOTES.md rule out, but only
   in a world that I wouldn't expect of a game. If five neighboring doors each need all of a million
   things, a thousand waivers on the first take 1.4 s. With ten such doors they take 2.9 s.
