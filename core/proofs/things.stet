// Pages of things as plain lists, and the lemmas that the sweep's proof needs.

part of things

spec fn are_one_size(page: NamePage, data: Strings) -> Bool {
  page.ids.size == data.items().size and page.names.items().size == data.items().size
}

spec fn things_on(page: NamePage, data: Strings) -> [Thing] {
  opaque

  claim result.size == data.items().size
  claim every index, thing in result { identical(thing, thing_on(page, data, index)) }

  range_list(0, data.items().size).map(index => thing_on(page, data, index))
}

spec fn thing_on(page: NamePage, data: Strings, index: Int) -> Thing {
  Thing {
    id: page.ids.numbers().get(index) else 0,
    name: page.names.items().get(index) else [],
    data: data.items().get(index) else [],
  }
}

// The things on the first few pages.
spec fn things_in(pages: [NamePage], data: [Strings], count: Int) -> [Thing] {
  if count <= 0 or count > min(pages.size, data.size) { return [] }
  things_in(pages, data, count - 1) + things_on(pages[count - 1], data[count - 1])
}

proof fn same_pages(
  pages: [NamePage],
  data: [Strings],
  others: [NamePage],
  other_data: [Strings],
  count: Int,
) {
  require 0 <= count <= min(min(pages.size, data.size), min(others.size, other_data.size))
  require every n in 0..count {
    identical(things_on(pages[n], data[n]), things_on(others[n], other_data[n]))
  }

  decreases count
  claim every n in 0..=count {
    identical(things_in(pages, data, n), things_in(others, other_data, n))
  }

  if count > 0 { same_pages(pages, data, others, other_data, count - 1) }
}

proof fn kept_of_joined(some_things: [Thing], more: [Thing], kept: BitSet) {
  decreases more.size
  claim identical(
    kept_of(some_things + more, kept, 0),
    kept_of(some_things, kept, 0) + kept_of(more, kept, some_things.size),
  )

  if more.size > 0 { kept_of_joined(some_things, more[..more.size - 1], kept) }
}

proof fn kept_of_all_or_none(things: [Thing], kept: BitSet, first: Int) {
  decreases things.size
  claim if every slot in first..first + things.size { is_in(kept, slot) } {
    identical(kept_of(things, kept, first), things)
  }

  claim if every slot in first..first + things.size { not is_in(kept, slot) } {
    kept_of(things, kept, first).size == 0
  }

  if things.size > 0 { kept_of_all_or_none(things[..things.size - 1], kept, first) }
}

// A kept thing ends up in the slot that links are renumbered to.
pub proof fn kept_things_move_by_rank(things: [Thing], kept: BitSet) {
  decreases things.size
  claim kept_of(things, kept, 0).size == rank(kept, things.size)
  claim every slot, thing in things {
    if is_in(kept, slot) {
      rank(kept, slot) < rank(kept, things.size)
        and identical(kept_of(things, kept, 0)[rank(kept, slot)], thing)
    }
  }

  if things.size > 0 { kept_things_move_by_rank(things[..things.size - 1], kept) }
}

spec fn has_just_the_kept(
  page: NamePage,
  data: Strings,
  first: Slot,
  kept: BitSet,
  new_page: NamePage,
  new_data: Strings,
) -> Bool {
  are_one_size(new_page, new_data)
    and identical(things_on(new_page, new_data), kept_of(things_on(page, data), kept, first))
}
