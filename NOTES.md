# Notes

## Open questions about the spec
None.

## Rules that must always hold
1. Nothing that the player could still reach is freed. When in doubt, it's kept.
2. The same moves show the player the same things, with or without collection. What a sealed door
   remembers makes no difference to them, and never keeps a thing from being freed.
3. A key locked behind its own door opens nothing, so both the key and the room are freed.
4. Everything that's freed has one explanation, and that explanation is true. A room behind a sealed
   door is put down to a true cause, whenever that door was sealed.
5. A saved game loads as the game that was saved, and a damaged one is refused. A forged one is
   refused, or loads as a world that keeps these rules.
6. A move or an edit that's refused changes nothing.
7. An edit that's accepted does just what it would in a world that's never collected. If no
   collection has seen a link, a waiver on it is refused only where that world would refuse it too.
8. Waiving a need changes no other link and nothing else about its own, and never locks a way that
   was open.
9. Once a collection has sealed a door, the need that sealed it can't be waived. The door refuses no
   other waiver, unless it's from an older save that doesn't say which need that was.
10. Removing all the ways into a group lets the next collection free the whole group. If any one of
    them is left, something in it is kept.
11. A route is true: its links alone would keep the thing, and none relies on itself or a later one.
12. Asking changes nothing. Collecting, saving and loading change no count, no way in and no route.
13. No name or label adds a line to a report or an answer.

## Other rules that a user would notice

### Playing and editing
- What's "visible" is where the player is, what they hold, those things' names and data, the exits
  on offer, whether each is open, and how each move ends. Which key a locked door wants isn't.
- The inventory is listed oldest first.
- Following a link that's elsewhere, gone or freed is refused in one way, `:not_here`.
- A flag that's set is kept, even if nothing reads it any more.
- A later chapter may ask about a freed thing, or take it away: the player lacks it. It can't link
  to it or from it.
- A waiver is refused for an unknown thing even if its link is gone. A thing that was freed isn't
  unknown.
- A late door is sealed for a freed key even if an earlier need can never be true, and so rules no
  other fact out.
- A world can be built at compile time, as a `const`.

### Reports and answers
- A thing behind several barriers is put down to the nearest, and to the oldest if there's a tie.
- A key is "behind that same lock" only for the barrier that its hiding place is put down to. For
  any other door that needs it, it's "out of reach".
- Of a region's ways out that README.md's rule leaves tied, a report names the oldest from the
  newest thing.
- A report doesn't name a used-up or removed link that an earlier collection dropped.
- Reports and both questions treat a late door as if it were sealed already.
- A door that was sealed earlier counts in a report like any other link to what it led to or gave.
  So it can also be the link that "led out" of a region, or the one that would have given another
  door's key. But if it alone would have cleared a flag, a later report says that "nothing can bring
  that about".
- A report's text names five things of each region, and counts the rest. `regions` has them all.
- Both questions call the player "always kept", even before they've been put anywhere. Of any other
  thing at hand, being at it comes before holding it.
- A question about several unknown ids is refused for the lowest.
- A line of a way in or a route gives the link's move first, and then its effects in order, each
  once and each with its own verb, joined by "and". An answer's text leaves no link out.
- If a link both leads to a thing and gives it, its line in a route says "leads to", and adds
  "gives" only if the route also needs the player to have it. A way in says both.
- In a report or an answer, every count has commas, and no id does. Each line ends with a newline.

### Saves and speed
- A save's bytes may change between releases, as long as every older save still loads.
- A save's checksums catch accidents. They don't stop a player from editing their save.
- Each question takes a few seconds at most on a million things, however long the route.
- A thousand waivers take under a second on a million things, except beside links that have a
  million needs each.
