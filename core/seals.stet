// Remembers the need that sealed each door. No edit may make it true while that door is in the
// world, since the door would then have opened if there had been no collection.

import bitset { BitSet }
import cursor { Cursor }
import ./heap { Heap }
import ./ids { Fact, Id, LinkId }
import ./links { sealed_flag }
import ./play
import ./sections { Damaged, put_number, read_below }
import ./term { Term }

pub data Seal { door: LinkId, need: Fact }

pub type Seals {
  // These are in the order of their doors. A door that's removed has one until it's dropped.
  all: List<Seal> = [],

  // For a fact about a thing that's in the world, how many of the doors that it sealed still exist.
  door_counts: Map<Fact, Size> = Map(),
}

pub fn Seals.new() -> Seals { Seals {} }

pub fn Seals.of_door(self, door: LinkId) -> Seal? {
  seal = try @all.get(@all.partition_point(other => other.door < door))
  if seal.door == door { seal } else { none }
}

pub fn Seals.rules_out(self, fact: Fact) -> Bool { (@door_counts.get(fact) else 0) > 0 }

// Call this once for a link that's being removed.
pub fn Seals.lift(edit self, door: LinkId) {
  seal = @of_door(door) else return
  if edit @door_counts.get(seal.need) is some(count) { count -= 1 }
}

// Returns those of these seals and some new ones that still matter to a heap that's just been
// swept.
pub fn Seals.swept(self, added: [Seal], heap: Heap) -> Seals {
  var all = @all + added, after = Seals {}
  if not added.is_empty() { all.sort_by_int(seal => Int(seal.door)) }
  for seal in all {
    if heap.links.place_of(seal.door) is none or heap.slot_of(seal.need.thing()) is none {
      continue
    }

    after.all.push(seal)
    after.door_counts.get_or_insert(seal.need, 0) += 1
  }

  after
}

// Writes how many there are. Each is the link ids skipped before its door, and then twice the id of
// the thing that its need is about, plus 1 if the need is to have it.
pub fn Seals.write(self, put: fn([u8])) {
  put_number(@all.size, put)
  var expected = 0
  for Seal { door, need } in @all {
    put_number(Int(door) - expected, put)
    put_number(2 * Int(need.thing()) + Int(need is :has(_)), put)
    expected = Int(door) + 1
  }
}

// Refuses a seal that wouldn't be true of the heap.
pub fn Seals.read(edit input: Cursor, heap: Heap) -> Seals {
  var seals = Seals {}, expected = 0
  for _ in 0..input.varint_size() {
    door = LinkId(expected + read_below(edit input, Int(heap.next_link_id) - expected))
    number = read_below(edit input, 2 * Int(heap.next_id))
    need: Fact = if number % 2 == 1 { :has(Id(number / 2)) } else { :lacks(Id(number / 2)) }
    place = heap.links.place_of(door) else fail Damaged {}
    page = heap.links.pages[place.page]
    if page.flags[place.index] & sealed_flag == 0 or heap.slot_of(need.thing()) is none {
      fail Damaged {}
    }

    seals.all.push(Seal { door, need })
    if page.exists(place.index) { seals.door_counts.get_or_insert(need, 0) += 1 }
    expected = Int(door) + 1
  }

  if could_be_true(seals.door_counts.keys(), heap) { fail Damaged {} }
  seals
}

// Whether one of some facts is true, or is the effect of any link.
fn could_be_true(facts: [Fact], heap: Heap) -> Bool {
  if facts.is_empty() { return false }
  var terms = BitSet.new()
  for fact in facts {
    slot = heap.slot_of(fact.thing()) else panic("no fact about a freed thing is counted")
    term = Term.about(slot, fact is :has(_))
    if play.is_true(heap.held, term) { return true }
    terms.add(u32(term))
  }

  heap.links.pages.any(page => page.effects.terms.list().any(effect => terms.has(effect)))
}
