// A late door is a link that needs a key which was freed before the link was added. It's locked,
// but isn't sealed until the next collection, so that need can still be waived. A freed key has no
// slot and can't be stored with the link's other needs, so it's listed here.

import ./ids { Id, LinkId }

pub type LateDoors {
  // Each door's freed keys, in the order that it needs them. It has at least one. A door that's
  // removed is listed until it's dropped.
  pub readonly keys: Map<LinkId, List<Id>> = Map(),
}

pub fn LateDoors.new() -> LateDoors { LateDoors {} }

pub fn LateDoors.add(edit self, door: LinkId, take keys: List<Id>) { @keys[door] = keys }

// Returns the key that a report blames.
pub fn LateDoors.first_key(self, door: LinkId) -> Id { @keys[door][0] }

// A door has lost each copy of a key, and is no longer listed if it has none left. Nothing else has
// changed.
pub spec fn LateDoors.has_waived(self, before: LateDoors, door: LinkId, key: Id) -> Bool {
  keys = before.keys.get(door) else return false
  left = keys.filter(other => other != key)
  (if @keys.get(door) is some(now) { now == left and left.size > 0 } else { left.size == 0 })
    and every other: LinkId { other == door or @keys.get(other) == before.keys.get(other) }
}

// Takes each copy of a key from a door's, and returns whether it has any left.
pub fn LateDoors.waive(edit self, door: LinkId, key: Id) -> Bool {
  claim @has_waived(old self, door, key) and result == @keys.has(door)

  @keys[door].retain(other => other != key)
  if not @keys[door].is_empty() { return true }
  @keys.swap_remove(door)
  false
}
