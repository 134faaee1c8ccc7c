// Remembers the need that sealed each door. A later report gives it as the cause. And no edit may
// waive it or make it true while that door is in the world, since the door might then have opened
// if there had been no collection.

import ./heap { Heap }
import ./ids { Fact, Id, LinkId }
import ./late_doors { LateDoors }
import ./things { Roster, Slot }

pub data Seal { door: LinkId, need: Fact, kind: SealKind = :ordinary }

pub type SealKind =
  // A collection ruled the need out. If its key has been freed, that key's name is kept.
  | ordinary
  // The door was added after its key had been freed, so it never had the key's name.
  | was_late
  // The key is freed, and so is all that the door led to or gave. No report will name this door, so
  // it needs no name for its key, and doesn't remember whether it was late.
  | dead_end

pub type Seals {
  // These are in the order of their doors. A door that's removed has one until it's dropped.
  pub readonly all: List<Seal> = [],

  // For each slot, how many doors still exist that were sealed on that thing's account. It's cut
  // short where the rest would be 0.
  door_counts: List<u32> = [],

  // The freed keys of the ordinary seals. A save relies on their being in the order that
  // those seals first have them.
  pub readonly names: Map<Id, Text> = Map(),
}

pub fn Seals.new() -> Seals { Seals {} }

// `settled` has a slot for each seal whose door exists, unless its key was freed.
pub fn Seals.of(take all: List<Seal>, take names: Map<Id, Text>, settled: [Slot]) -> Seals {
  Seals { all, names, door_counts: count_each(settled) }
}

// Returns none if the door isn't sealed, or is from an older save that doesn't say why it was.
pub fn Seals.of_door(self, door: LinkId) -> Seal? {
  seal = try @all.get(@all.partition_point(other => other.door < door))
  if seal.door == door { seal } else { none }
}

// Whether the player has to go on holding a thing, or lacking it.
pub inline fn Seals.settles(self, slot: Slot) -> Bool { (@door_counts.get(slot) else 0) > 0 }

pub fn Seals.settles_any(self) -> Bool { not @door_counts.is_empty() }

// The slots may be all over memory, and a loop that does nothing else can wait for several at once.
fn count_each(slots: [Slot]) -> List<u32> {
  highest = slots.max() else return []
  var counts = List.filled(highest + 1, u32(0))
  for slot in slots { counts[slot] += 1 }
  counts
}

pub fn Seals.name(self, key: Id) -> Str? { (try @names.get(key))[..] }

// Call this once for a link that's being removed.
pub fn Seals.lift(edit self, door: LinkId, roster: Roster) {
  seal = @of_door(door) else return
  if roster.slot_of(seal.need.thing()) is some(slot) { @door_counts[slot] -= 1 }
}

// Returns those of these seals and some new ones whose doors are in a heap that's just been swept,
// which sealed its late doors too. A freed key's name is kept only if a report could give it.
pub fn Seals.swept(
  self,
  added: [Seal],
  late_doors: LateDoors,
  old_roster: Roster,
  heap: Heap,
) -> Seals {
  var all = @all + added, after = Seals {}, settled = List<Slot>()
  for door, keys in late_doors.keys {
    all.push(Seal { door, need: :has(keys[0]), kind: :was_late })
  }

  if all.size > @all.size { all.sort_by_int(seal => Int(seal.door)) }
  for edit seal in all {
    place = heap.links.place_of(seal.door) else continue
    key = seal.need.thing()
    if heap.slot_of(key) is some(slot) {
      settled.push(slot)
    } else if not heap.links.pages[place.page].leads_anywhere(place.index) {
      seal.kind = :dead_end
    } else if seal.kind is :ordinary and not after.names.has(key) {
      after.names[key] = @name(key) else old_roster.name(key) else panic("it was freed just now")
    }

    after.all.push(seal)
  }

  after.door_counts = count_each(settled)
  after
}
