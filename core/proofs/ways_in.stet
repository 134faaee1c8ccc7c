// Proves that the ways in decide whether a group is kept.

part of ways_in

spec fn touches(group: BitSet, page: LinkPage, index: Int) -> Bool {
  group.has(page.to.value(index)) or any at: Int {
    page.effects.lists(index, at)
      and page.effects.value(at).is_held()
      and group.has(page.effects.value(at).slot())
  }
}

spec fn is_supplied(held: BitSet, marks: Marks, page: LinkPage, index: Int) -> Bool {
  0 <= index < page.flags.size
    and page.is_usable(index)
    and marks.kept.has(page.from.value(index))
    and all_obtainable(held, marks, page.needs, index)
}

spec fn is_open_entrance(heap: Heap, group: BitSet, marks: Marks, n: Int, index: Int) -> Bool {
  heap.links.pages.get(n) is some(page)
    and touches(group, page, index)
    and is_supplied(heap.held, marks, page, index)
}

// The list has only open entrances, and all of those that come before this page and index.
spec fn are_listed_before(
  places: [Place],
  heap: Heap,
  group: BitSet,
  marks: Marks,
  end_page: Int,
  end_index: Int,
) -> Bool {
  (every place in places {
    is_open_entrance(heap, group, marks, place.page, place.index)
  })
    and every n, page in heap.links.pages {
      every index in 0..page.flags.size {
        if (n < end_page or (n == end_page and index < end_index))
            and is_open_entrance(heap, group, marks, n, index) {
          any place in places { place.page == n and place.index == index }
        }
      }
    }
}

spec fn is_cut_off(heap: Heap, group: BitSet, cut: Heap) -> Bool {
  differ_only_in_flags(cut, heap) and every n, page in heap.links.pages {
    every index in 0..page.flags.size {
      cut.links.pages[n].is_usable(index)
        == (page.is_usable(index) and not touches(group, page, index))
    }
  }
}

spec fn are_found(ways: [Place], heap: Heap, group: BitSet, cut: Heap, outside: Marks) -> Bool {
  is_out_of_hand(heap, group)
    and is_cut_off(heap, group, cut)
    and are_closed(cut, outside)
    and are_least(cut, outside)
    and are_listed_before(ways, heap, group, outside, heap.links.pages.size, 0)
}

proof fn ways_in_decide(heap: Heap, group: BitSet, cut: Heap, outside: Marks, ways: [Place]) {
  claim if are_found(ways, heap, group, cut, outside) { decide(ways, heap, group) }

  if not are_found(ways, heap, group, cut, outside) { return }
  group_is_outside(heap, group, cut, outside)

  // With no way in left, the marks that have none of the group are closed.
  prove every later: Heap {
    if lacks_only(later, heap, ways) and every place in ways { not is_usable_at(later, place) } {
      are_closed(later, outside)
    }
  } by {
    // Each link that could still open was there when those marks were made.
    none_left(heap, group, cut, outside, ways, later)
  }

  // With one left, any closed marks have its place and its needs, and so what it leads to.
  prove every later: Heap {
    every marks: Marks {
      every place in ways {
        if lacks_only(later, heap, ways)
            and are_closed(later, marks)
            and is_usable_at(later, place) {
          keeps_any(marks, group)
        }
      }
    }
  } by {
    one_left(heap, group, cut, outside, ways, later, marks, place)
  }
}

// The marks of the world that's cut off would still be closed without the group.
proof fn group_is_outside(heap: Heap, group: BitSet, cut: Heap, outside: Marks) {
  require is_out_of_hand(heap, group), is_cut_off(heap, group, cut)
  require are_closed(cut, outside), are_least(cut, outside)
  claim not keeps_any(outside, group)

  fewer = without(outside, group)
  prove are_closed(cut, fewer)
}

fn without(marks: Marks, group: BitSet) -> Marks {
  var fewer = copy marks
  fewer.kept.remove_all(group)
  fewer.changeable.remove_all(group)
  fewer
}

proof fn none_left(
  heap: Heap,
  group: BitSet,
  cut: Heap,
  outside: Marks,
  ways: [Place],
  later: Heap,
) {
  require are_found(ways, heap, group, cut, outside), lacks_only(later, heap, ways)
  require every place in ways { not is_usable_at(later, place) }
  claim are_closed(later, outside)

  // A link that could still open is no entrance, so it wasn't cut off either.
  prove every n, page in later.links.pages {
    every index in 0..page.flags.size { stays_inside(later.held, outside, page, index) }
  } by {
    prove stays_inside(cut.held, outside, cut.links.pages[n], index)
    prove not (page.is_usable(index) and is_open_entrance(heap, group, outside, n, index))
    prove if is_supplied(later.held, outside, page, index) { cut.links.pages[n].is_usable(index) }
  }
}

proof fn one_left(
  heap: Heap,
  group: BitSet,
  cut: Heap,
  outside: Marks,
  ways: [Place],
  later: Heap,
  marks: Marks,
  left: Place,
) {
  require are_found(ways, heap, group, cut, outside), lacks_only(later, heap, ways)
  require are_closed(later, marks), ways.has(left), is_usable_at(later, left)
  claim keeps_any(marks, group)

  prove every n, page in cut.links.pages {
    every index in 0..page.flags.size { stays_inside(cut.held, marks, page, index) }
  } by {
    prove stays_inside(later.held, marks, later.links.pages[n], index)
  }

  prove are_closed(cut, marks)
  prove is_supplied(heap.held, marks, heap.links.pages[left.page], left.index)
  prove stays_inside(later.held, marks, later.links.pages[left.page], left.index)
}
