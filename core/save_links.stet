// Writes a page of links to a save, reads one back, and checks what was read.
//
// The checks look at every link of every load. So their loops run on vectors, and for that they
// test the flags' bits themselves, and gather their faults with no early return.

import cursor { Cursor }
import ./column { Column }
import ./links { LinkPage, are_within, known_flags, late_flag, moves_flag, sealed_flag }
import ./page { PageIds }
import ./sections { Damaged, put_number, read_below }
import ./strings { Strings }
import ./term { Term, TermLists }
import ./things { Slot, player_slot }

pub fn write(page: LinkPage, put: fn([u8])) {
  page.ids.write(put)
  put(page.flags)
  page.from.write(put)
  page.to.write(put)
  page.label_numbers.write(put)
  put_number(page.labels.size(), put)
  page.labels.write(put)
  page.needs.write(put)
  page.effects.write(put)
}

// The caller has to check its ids and its highest slot against the rest of the world.
pub fn read(edit input: Cursor) -> LinkPage {
  claim never panics
  claim if succeeds { result.is_whole() }

  ids = PageIds.read(edit input)
  size = u32(ids.size)
  flags = copy input.bytes(size)
  from = Column.read(edit input, size)
  to = Column.read(edit input, size)
  label_numbers = Column.read(edit input, size)
  label_count = u32(read_below(edit input, size + 1))
  labels = Strings.read(edit input, label_count, is_text: true)
  (needs, need_ends) = TermLists.read(edit input, size)
  (effects, _) = TermLists.read(edit input, size)
  if highest(label_numbers) >= label_count
      or not flags_fit_places(flags, from.list(), to.list())
      or not stubs_have_no_needs(flags, need_ends) {
    fail Damaged {}
  }

  LinkPage { ids, flags, from, to, label_numbers, labels, needs, effects }
}

// Every flag is known. A link that moves the player doesn't lead to the player, and any other leads
// to the place that it leaves.
simd fn flags_fit_places(all_flags: [u8], from: [Slot], to: [Slot]) -> Bool {
  require from.size == all_flags.size, to.size == all_flags.size

  var faults: u32 = 0
  for i, flags in all_flags {
    faults |= u32(flags) & ~u32(known_flags)
    faults |= if flags & moves_flag == 0 {
      difference(from[i], to[i])
    } else {
      u32(to[i] == player_slot)
    }
  }

  faults == 0
}

// `ends` says where each link's needs end.
simd fn stubs_have_no_needs(flags: [u8], ends: [u32]) -> Bool {
  require ends.size == flags.size, flags.size > 0

  var faults = if flags[0] & sealed_flag != 0 { ends[0] } else { 0 }
  for i in 1..flags.size {
    faults |= if flags[i] & sealed_flag != 0 { difference(ends[i], ends[i - 1]) } else { 0 }
  }

  faults == 0
}

// It's 0 just if the two are equal, and takes one vector instruction. With `u32(a != b)` in its
// place, stubs_have_no_needs was a fifth slower.
inline fn difference(a: u32, b: u32) -> u32 { a ^ b }

// Counts the sealed links for which `LinkPage.leads_anywhere` is true.
pub simd fn count_stubs_that_lead_anywhere(page: LinkPage) -> Size {
  if not page.flags.any(flags => flags & sealed_flag != 0) { return 0 }
  ends = page.effects.ends.list()
  var count = u32(page.is_sealed(0) and page.leads_anywhere(0))
  for i in 1..page.flags.size {
    leads_anywhere = (page.flags[i] & moves_flag != 0) | (ends[i] != ends[i - 1])
    count += u32(leads_anywhere & (page.flags[i] & sealed_flag != 0))
  }

  count
}

pub simd fn count_late(page: LinkPage) -> Size { page.flags.count(flags => flags & late_flag != 0) }

pub fn highest_slot(page: LinkPage) -> Slot {
  claim never panics
  claim if page.is_whole() { are_within(page.links(), result + 1) }

  highest_term = max(highest(page.needs.terms), highest(page.effects.terms))
  max(max(highest(page.from), highest(page.to)), Term(highest_term).slot())
}

fn highest(column: Column) -> u32 {
  claim every number in column.numbers() { number <= result }

  if column.bounds() is some((_, high)) { high } else { 0 }
}
