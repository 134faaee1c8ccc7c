// Remembers the need that sealed each door. A later report gives it as the cause, and it can't be
// waived.

import ./heap { Heap }
import ./ids { Fact, Id, LinkId }
import ./late_doors { LateDoors }
import ./things { Roster, Slot }

pub data Seal { door: LinkId, need: Fact, kind: SealKind = :ordinary }

pub type SealKind =
  // A collection ruled the need out. If its key has been freed, that key's name is kept.
  | ordinary
  // The door was added after its key had been freed, so it never had the key's name.
  | was_late
  // The key is freed, and so is all that the door led to or gave. No report will name this door, so
  // it needs no name for its key, and doesn't remember whether it was late.
  | dead_end

pub data Seals {
  // These are in the order of their doors. A door that's removed has one until it's dropped.
  all: List<Seal> = [],

  // The freed keys of the ordinary seals. A save relies on their being in the order that those
  // seals first have them.
  names: Map<Id, Text> = Map(),
}

// Returns none if the door isn't sealed, or is from an older save that doesn't say why it was.
pub fn Seals.of_door(self, door: LinkId) -> Seal? {
  seal = try @all.get(@all.partition_point(other => other.door < door))
  if seal.door == door { seal } else { none }
}

pub fn Seals.name(self, key: Id) -> Str? { (try @names.get(key))[..] }

// Returns those of these seals and some new ones whose doors are in a heap that's just been swept,
// which sealed its late doors too. A freed key's name is kept only if a report could give it.
//
// It also returns the slot that each need is about, unless that key was freed.
pub fn Seals.swept(
  self,
  added: [Seal],
  late_doors: LateDoors,
  old_roster: Roster,
  heap: Heap,
) -> (Seals, List<Slot>) {
  var all = @all + added, after = Seals {}, slots = List<Slot>()
  for door, keys in late_doors.keys {
    all.push(Seal { door, need: :has(keys[0]), kind: :was_late })
  }

  if all.size > @all.size { all.sort_by_int(seal => Int(seal.door)) }
  for edit seal in all {
    place = heap.links.place_of(seal.door) else continue
    key = seal.need.thing()
    if heap.slot_of(key) is some(slot) {
      slots.push(slot)
    } else if not heap.links.pages[place.page].leads_anywhere(place.index) {
      seal.kind = :dead_end
    } else if seal.kind is :ordinary and not after.names.has(key) {
      after.names[key] = @name(key) else old_roster.name(key) else panic("it was freed just now")
    }

    after.all.push(seal)
  }

  (after, slots)
}
