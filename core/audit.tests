import bitset { BitSet }
import ./ids { Id, LinkId }
import ./things { Things }

// The player is in room 1 and holds key 2. With it they can go to room 3, which gives them key 4.
fn sample_heap() -> Heap {
  var heap = Heap { things: Things.new(), here: 1, held: BitSet.of([2]) }
  for n in 0..6 { heap.things.push(Id(n), "", []) }
  _ = heap.links.push(LinkId(0), 0, 1, 3, "", (edit needs, edit effects) => {
    needs.push(Term.about(2, true))
    effects.push(Term.about(4, true))
  })

  heap
}

test "marks that miss anything don't pass" {
  heap = sample_heap()
  var marks = checked_marks(heap)
  expect marks.kept.list() == [0, 1, 2, 3, 4] and marks.changeable.list() == [4]

  missed = each(0..6)
  if missed < 5 { marks.kept.remove(missed) } else { marks.changeable.clear() }
  expect not passes(heap, marks)
}
