import bitset { BitSet }
import ./ids { Id, LinkId }

// The player is in room 1 and holds key 2. With it they can go to room 3, which gives them key 4.
fn sample_heap() -> Heap {
  var heap = Heap {
    here: 1,
    held: BitSet.of([2]),
    terms: [Term.about(2, true), Term.about(4, true)],
  }

  for n in 0..6 { heap.push_thing(Id(n), "", []) }
  door = Link {
    from: 1,
    to: 3,
    older: 0,
    start: 0,
    middle: 1,
    end: 2,
    status: :usable,
    is_once: false,
    is_hidden: false,
  }

  heap.push_link(LinkId(0), "", door)
  heap
}

test "marks that miss anything don't pass" {
  heap = sample_heap()
  var marks = checked_marks(heap)
  expect marks.kept.list() == [0, 1, 2, 3, 4] and marks.changeable.list() == [4]

  missed = each(0..6)
  if missed < 5 { marks.kept.remove(missed) } else { marks.changeable.clear() }
  expect not passes(heap, marks)
}
