// Remembers the need that sealed each door. A later report gives it as the cause. And no edit may
// waive it or make it true while that door is in the world, since the door might then have opened
// if there had been no collection.
//
// It also has the freed keys that each late door needs, since those have no slots.

import cursor { Cursor }
import parallel
import ./heap { Heap }
import ./ids { Fact, Id, LinkId }
import ./links { gone_flags, late_flag, sealed_flag }
import ./play
import ./sections { Damaged, put_number, read_below }
import ./term { Term }
import ./things { Roster, Slot }

pub data Seal {
  door: LinkId,
  need: Fact,

  // The key was freed, and has only its id. Either the door was added after that, or it leads
  // nowhere any more, so that no report will name it.
  is_nameless: Bool = false,
}

pub type Seals {
  // These are in the order of their doors. A door that's removed has one until it's dropped.
  all: List<Seal> = [],

  // For each slot, how many doors still exist that were sealed on that thing's account. It's cut
  // short where the rest would be 0.
  door_counts: List<u32> = [],

  // The freed keys of the seals that aren't nameless. A save relies on their being in the order
  // that those seals first have them.
  names: Map<Id, Text> = Map(),

  // Each late door's freed keys, in the order that it needs them. It has at least one.
  pub readonly late: Map<LinkId, List<Id>> = Map(),
}

pub fn Seals.new() -> Seals { Seals {} }

// For a late door, it's the seal that a collection would give it now.
pub fn Seals.of_door(self, door: LinkId) -> Seal? {
  if @late.get(door) is some(keys) { return late_seal(door, keys) }
  seal = try @all.get(@all.partition_point(other => other.door < door))
  if seal.door == door { seal } else { none }
}

fn late_seal(door: LinkId, keys: [Id]) -> Seal {
  Seal { door, need: :has(keys[0]), is_nameless: true }
}

// Whether the player has to go on holding a thing, or lacking it.
pub inline fn Seals.settles(self, slot: Slot) -> Bool { (@door_counts.get(slot) else 0) > 0 }

// The slots may be all over memory, and a loop that does nothing else can wait for several at once.
fn count_each(slots: [Slot]) -> List<u32> {
  highest = slots.max() else return []
  var counts = List.filled(highest + 1, u32(0))
  for slot in slots { counts[slot] += 1 }
  counts
}

pub fn Seals.name(self, key: Id) -> Str? { (try @names.get(key))[..] }

pub fn Seals.add_late(edit self, door: LinkId, take keys: List<Id>) { @late[door] = keys }

// A late door has lost each copy of a key, and is no longer listed if it has none left. Nothing
// else has changed.
pub spec fn Seals.has_waived(self, before: Seals, door: LinkId, key: Id) -> Bool {
  keys = before.late.get(door) else return false
  left = keys.filter(other => other != key)
  identical(self, Seals { ..before, late: @late })
    and (if @late.get(door) is some(now) { now == left and left.size > 0 } else { left.size == 0 })
    and every other: LinkId { other == door or @late.get(other) == before.late.get(other) }
}

// Takes each copy of a key from a late door's, and returns whether it has any left.
pub fn Seals.waive_key(edit self, door: LinkId, key: Id) -> Bool {
  claim @has_waived(old self, door, key) and result == @late.has(door)

  @late[door].retain(other => other != key)
  if not @late[door].is_empty() { return true }
  @late.swap_remove(door)
  false
}

// Call this once for a link that's being removed.
pub fn Seals.lift(edit self, door: LinkId, roster: Roster) {
  seal = @of_door(door) else return
  if roster.slot_of(seal.need.thing()) is some(slot) { @door_counts[slot] -= 1 }
}

// Returns those of these seals and some new ones whose doors are in a heap that's just been swept,
// which sealed its late doors too. A freed key's name is kept only if a report could give it.
pub fn Seals.swept(self, added: [Seal], old_roster: Roster, heap: Heap) -> Seals {
  var all = @all + added, after = Seals {}, settled = List<Slot>()
  for door, keys in @late { all.push(late_seal(door, keys)) }
  if all.size > @all.size { all.sort_by_int(seal => Int(seal.door)) }
  for edit seal in all {
    place = heap.links.place_of(seal.door) else continue
    key = seal.need.thing()
    if heap.slot_of(key) is some(slot) {
      settled.push(slot)
    } else if not heap.links.pages[place.page].leads_anywhere(place.index) {
      seal.is_nameless = true
    } else if not seal.is_nameless and not after.names.has(key) {
      after.names[key] = @name(key) else old_roster.name(key) else panic("it was freed just now")
    }

    after.all.push(seal)
  }

  after.door_counts = count_each(settled)
  after
}

// Writes how many there are, each seal, and then the size and bytes of each name. A seal is the
// link ids skipped before its door, and then 3 times the id of the thing that its need is about,
// plus 1 if the need is to have it, plus 1 more if the seal is nameless.
pub fn Seals.write(self, put: fn([u8])) {
  put_number(@all.size, put)
  var expected = 0
  for Seal { door, need, is_nameless } in @all {
    put_number(Int(door) - expected, put)
    put_number(3 * Int(need.thing()) + Int(need is :has(_)) + Int(is_nameless), put)
    expected = Int(door) + 1
  }

  for _, name in @names {
    put_number(name.size, put)
    put(name)
  }
}

// Writes how many late doors there are, and for each, its id, how many keys it has, and their ids.
pub fn Seals.write_late(self, put: fn([u8])) {
  put_number(@late.size, put)
  for door, keys in @late {
    put_number(Int(door), put)
    put_number(keys.size, put)
    for key in keys { put_number(Int(key), put) }
  }
}

// Reads what follows the count. It refuses a seal that wouldn't be true of the heap, and a heap
// with a sealed door that a report could name but not explain.
pub fn Seals.read(edit input: Cursor, count: Size, heap: Heap) -> Seals {
  var seals = Seals {}, settled = List<Slot>(), expected = 0
  var unexplained =
    parallel.map(heap.links.pages, page => page.count_stubs_that_lead_anywhere()).sum()
  for _ in 0..count {
    door = LinkId(expected + read_below(edit input, Int(heap.next_link_id) - expected))
    number = read_below(edit input, 3 * Int(heap.next_id))
    key = Id(number / 3)
    need: Fact = if number % 3 == 0 { :lacks(key) } else { :has(key) }
    is_nameless = number % 3 == 2

    place = heap.links.place_of(door) else fail Damaged {}
    page = heap.links.pages[place.page]
    if page.flags[place.index] & sealed_flag == 0 { fail Damaged {} }
    if heap.slot_of(key) is some(slot) {
      if is_nameless { fail Damaged {} }
      if page.exists(place.index) {
        if heap.held.has(slot) == (need is :has(_)) { fail Damaged {} }
        settled.push(slot)
      }
    } else {
      if need is :lacks(_) { fail Damaged {} }
      if not is_nameless { seals.names[key] = "" }
    }

    seals.all.push(Seal { door, need, is_nameless })
    unexplained -= Int(page.leads_anywhere(place.index))
    expected = Int(door) + 1
  }

  seals.door_counts = count_each(settled)
  for _, edit name in seals.names { name = input.length_prefixed().utf8() else fail Damaged {} }
  if unexplained != 0 or seals.could_be_broken(heap) { fail Damaged {} }
  seals
}

// Reads what follows the count. It refuses anything but some freed keys for each late door.
pub fn Seals.read_late(edit self, edit input: Cursor, count: Size, heap: Heap) {
  for _ in 0..count {
    door = LinkId(read_below(edit input, Int(heap.next_link_id)))
    var keys = List<Id>()
    for _ in 0..input.varint_size() { keys.push(Id(read_below(edit input, Int(heap.next_id)))) }

    place = heap.links.place_of(door) else fail Damaged {}
    flags = heap.links.pages[place.page].flags[place.index]
    if flags & (late_flag | sealed_flag) != late_flag or @late.has(door) { fail Damaged {} }
    if keys.is_empty() or keys.any(key => heap.slot_of(key) is not none) { fail Damaged {} }
    @late[door] = keys
  }

  if count != heap.links.pages.sum(page => page.count_late()) { fail Damaged {} }
}

// Whether a link that's usable, or that a waiver could make so, would make true what has been ruled
// out.
fn Seals.could_be_broken(self, heap: Heap) -> Bool {
  if @door_counts.is_empty() { return false }
  parallel
    .map(heap.links.pages, page => {
      effects = page.effects.unpacked()
      for index in 0..page.size() {
        if page.flags[index] & (sealed_flag | gone_flags) != 0 { continue }
        for effect in effects.of(index) {
          if @settles(Term(effect).slot()) and not play.is_true(heap.held, Term(effect)) {
            return true
          }
        }
      }

      false
    })
    .has(true)
}
