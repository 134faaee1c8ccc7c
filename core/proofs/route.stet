// What the search for a route keeps true, and the lemmas that make a true route of that.

part of route

spec fn Search.is_sound(self, heap: Heap) -> Bool {
  are_credited(heap, @credits, @opened)
    and (every n, place in @opened { is_met(heap, @credits, place, n) })
    and (every place in @ready { is_met(heap, @credits, place, @opened.size) })
    and every parked in @parked { parked.is_sound(heap, @credits, @opened.size) }
}

spec fn Parked.is_sound(self, heap: Heap, credits: [u32?], count: Int) -> Bool {
  is_usable_at(heap, @place)
    and heap.links.pages.get(@place.page) is some(page)
    and are_met_before(
      credits,
      page,
      @place.index,
      page.needs.first(@place.index) + @needs_met,
      count,
    )
}

// Each credit is deserved.
spec fn are_credited(heap: Heap, credits: [u32?], opened: [Place]) -> Bool {
  every supply, credit in credits {
    if credit is some(count) {
      count <= opened.size
        and if count == 0 {
          is_given(heap, supply)
        } else {
          supplies(heap, opened[count - 1], supply)
        }
    }
  }
}

spec fn supplies(heap: Heap, place: Place, supply: Int) -> Bool {
  moves_to(heap, place, supply)
    or (heap.links.pages.get(place.page) is some(page) and any at: Int {
      page.effects.lists(place.index, at) and gives(page.effects.value(at), supply)
    })
}

// It had been supplied once this many links had opened.
spec fn is_credited(credits: [u32?], supply: Int, count: Int) -> Bool {
  0 <= supply < credits.size and credits[supply] is some(credit) and credit <= count
}

spec fn is_met(heap: Heap, credits: [u32?], place: Place, count: Int) -> Bool {
  is_usable_at(heap, place)
    and heap.links.pages.get(place.page) is some(page)
    and is_credited(credits, as_place(page.from.value(place.index)), count)
    and are_met_before(credits, page, place.index, page.needs.ends.value(place.index), count)
}

spec fn are_met_before(credits: [u32?], page: LinkPage, index: Int, end: Int, count: Int) -> Bool {
  every at: Int {
    if page.needs.lists(index, at) and at < end {
      is_credited(credits, as_fact(page.needs.value(at)), count)
    }
  }
}

spec fn keeps_credits(before: [u32?], after: [u32?]) -> Bool {
  after.size == before.size
    and every supply, credit in before { credit is none or after[supply] == credit }
}

// The legs are last first, and whatever they still lack is wanted.
spec fn are_traced(heap: Heap, legs: [Leg], wanted: BitSet, slot: Slot) -> Bool {
  is_covered(heap, legs, wanted, 0, as_place(slot)) and every n, leg in legs {
    leg.is_true(heap) and every supply: Int {
      if demands(heap, leg.place, supply) { is_covered(heap, legs, wanted, n + 1, supply) }
    }
  }
}

spec fn is_covered(heap: Heap, legs: [Leg], wanted: BitSet, start: Int, supply: Int) -> Bool {
  wanted.has(supply) or any n, leg in legs { n >= start and leg.says(heap, supply) }
}

proof fn traced_is_in_order(heap: Heap, backward: [Leg], legs: [Leg], wanted: BitSet, slot: Slot) {
  require are_traced(heap, backward, wanted, slot)
  require every supply: Int {
    if wanted.has(supply) { is_given(heap, supply) }
  }

  require legs.size == backward.size,
    every n, leg in legs { identical(leg, backward[legs.size - 1 - n]) }
  claim is_in_order(heap, legs, slot)
}

// Marks have a place if they keep it, and a fact if it's obtainable.
spec fn is_marked(heap: Heap, marks: Marks, supply: Int) -> Bool {
  slot = supply / 3
  if supply % 3 == 2 {
    marks.kept.has(slot)
  } else {
    marks.changeable.has(slot) or is_given(heap, supply)
  }
}

proof fn order_keeps(heap: Heap, legs: [Leg], slot: Slot) {
  require is_in_order(heap, legs, slot)
  claim keeps_alone(heap, legs, slot)

  prove every later: Heap {
    every marks: Marks {
      if has_all(later, heap, legs) and are_closed(later, marks) { marks.kept.has(slot) }
    }
  } by {
    legs_are_marked(heap, legs, slot, later, marks, legs.size)
  }
}

proof fn legs_are_marked(heap: Heap, legs: [Leg], slot: Slot, later: Heap, marks: Marks, end: Int) {
  require is_in_order(heap, legs, slot), has_all(later, heap, legs), are_closed(later, marks)
  require 0 <= end <= legs.size
  decreases end
  claim every supply: Int {
    if is_supplied_before(heap, legs, end, supply) { is_marked(heap, marks, supply) }
  }

  if end > 0 {
    legs_are_marked(heap, legs, slot, later, marks, end - 1)
    leg_is_marked(heap, legs[end - 1], later, marks)
  }
}

proof fn leg_is_marked(heap: Heap, leg: Leg, later: Heap, marks: Marks) {
  require leg.is_true(heap), differ_only_in_flags(later, heap), is_usable_at(later, leg.place)
  require are_closed(later, marks)
  require every supply: Int {
    if demands(heap, leg.place, supply) { is_marked(heap, marks, supply) }
  }

  claim every supply: Int {
    if leg.says(heap, supply) { is_marked(heap, marks, supply) }
  }

  spec page = heap.links.pages[leg.place.page]
  spec index = leg.place.index
  prove demands(heap, leg.place, as_place(page.from.value(index)))
  prove every at: Int {
    if page.needs.lists(index, at) { demands(heap, leg.place, as_fact(page.needs.value(at))) }
  }

  prove all_obtainable(heap.held, marks, page.needs, index)
}
