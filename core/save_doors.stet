// The part of a save that says why doors can't open. It has the seals from version 3 on, and then
// the late doors from version 4 on.

import cursor { Cursor }
import parallel
import ./heap { Heap }
import ./ids { Fact, Id, LinkId }
import ./late_doors { LateDoors }
import ./save_links { count_late, count_stubs_that_lead_anywhere }
import ./seals { Seal, SealKind, Seals }
import ./sections { Damaged, put_number, read_below }
import ./term { Term }
import ./things { Slot }

pub fn write(heap: Heap, put: fn([u8])) {
  write_seals(heap.seals, put)
  write_late_doors(heap.late_doors, put)
}

// Adds this part to a heap that has all the others. An older save is checked like one that lists
// no doors, since its links' flags could still call for some.
pub fn read(edit input: Cursor, version: u8, edit heap: Heap) {
  seal_count = if version >= 3 { input.varint_size() } else { 0 }
  (seals, need_slots) = read_seals(edit input, seal_count, heap)
  heap.seals = seals
  heap.ruled_out.count_doors(need_slots)
  if could_be_broken(heap) { fail Damaged {} }

  late_count = if version >= 4 { input.varint_size() } else { 0 }
  heap.late_doors = read_late_doors(edit input, late_count, heap)
}

// Writes how many there are, each seal, and then the size and bytes of each name. A seal is the
// link ids skipped before its door, and then 3 times the id of the thing that its need is about,
// plus 1 if the need is to have it, plus 1 more if the seal isn't ordinary. The door itself shows
// which of the other two kinds that is.
fn write_seals(seals: Seals, put: fn([u8])) {
  put_number(seals.all.size, put)
  var expected = 0
  for Seal { door, need, kind } in seals.all {
    put_number(Int(door) - expected, put)
    put_number(3 * Int(need.thing()) + Int(need is :has(_)) + Int(kind is not :ordinary), put)
    expected = Int(door) + 1
  }

  for _, name in seals.names {
    put_number(name.size, put)
    put(name)
  }
}

// It refuses a seal that wouldn't be true of the heap, and a heap with a sealed door that a report
// could name but not explain. It also returns the slots to count as ruled out.
fn read_seals(edit input: Cursor, count: Size, heap: Heap) -> (Seals, List<Slot>) {
  var seals = Seals {}, slots = List<Slot>(), expected = 0
  var unexplained = parallel.map(heap.links.pages, count_stubs_that_lead_anywhere).sum()
  for _ in 0..count {
    door = LinkId(expected + read_below(edit input, Int(heap.next_link_id) - expected))
    number = read_below(edit input, 3 * Int(heap.next_id))
    key = Id(number / 3)
    need: Fact = if number % 3 == 0 { :lacks(key) } else { :has(key) }

    place = heap.links.place_of(door) else fail Damaged {}
    page = heap.links.pages[place.page]
    if not page.is_sealed(place.index) { fail Damaged {} }
    leads_anywhere = page.leads_anywhere(place.index)
    kind: SealKind = if number % 3 != 2 {
      :ordinary
    } else if leads_anywhere {
      :was_late
    } else {
      :dead_end
    }

    if heap.slot_of(key) is some(slot) {
      if kind is not :ordinary { fail Damaged {} }
      if page.exists(place.index) {
        if heap.held.has(slot) == (need is :has(_)) { fail Damaged {} }
        slots.push(slot)
      }
    } else {
      if need is :lacks(_) { fail Damaged {} }
      if kind is :ordinary { seals.names[key] = "" }
    }

    seals.all.push(Seal { door, need, kind })
    unexplained -= Int(leads_anywhere)
    expected = Int(door) + 1
  }

  for _, edit name in seals.names { name = input.length_prefixed().utf8() else fail Damaged {} }
  if unexplained != 0 { fail Damaged {} }
  (seals, slots)
}

// Whether a link that's usable, or that a waiver could make so, would make true what a seal rules
// out.
fn could_be_broken(heap: Heap) -> Bool {
  if heap.ruled_out.counts_no_door() { return false }
  parallel
    .map(heap.links.pages, page => {
      effects = page.effects.unpacked()
      for index in 0..page.size() {
        if page.is_sealed(index) or not page.exists(index) { continue }
        for effect in effects.of(index) {
          if heap.ruled_out.has_by_door(heap.held, Term(effect)) { return true }
        }
      }

      false
    })
    .has(true)
}

// Writes how many there are, and for each, its id, how many keys it has, and their ids.
fn write_late_doors(doors: LateDoors, put: fn([u8])) {
  put_number(doors.keys.size, put)
  for door, keys in doors.keys {
    put_number(Int(door), put)
    put_number(keys.size, put)
    for key in keys { put_number(Int(key), put) }
  }
}

// It refuses anything but some freed keys for each late door.
fn read_late_doors(edit input: Cursor, count: Size, heap: Heap) -> LateDoors {
  var doors = LateDoors.new()
  for _ in 0..count {
    door = LinkId(read_below(edit input, Int(heap.next_link_id)))
    var keys = List<Id>()
    for _ in 0..input.varint_size() { keys.push(Id(read_below(edit input, Int(heap.next_id)))) }

    place = heap.links.place_of(door) else fail Damaged {}
    page = heap.links.pages[place.page]
    if not page.is_late(place.index) or page.is_sealed(place.index) { fail Damaged {} }
    if doors.keys.has(door) { fail Damaged {} }
    if keys.is_empty() or keys.any(key => heap.slot_of(key) is not none) { fail Damaged {} }
    doors.add(door, keys)
  }

  if count != heap.links.pages.sum(count_late) { fail Damaged {} }
  doors
}
