// Frees the things that weren't marked and the links that can't matter any more, and closes the
// gaps. What's left stays in the same order.

import bitset { BitSet }
import parallel
import ./explain { Remains }
import ./heap { Heap }
import ./links { LinkPage, Links, gone_flags, moves_flag, sealed_flag }
import ./mark { Marks }
import ./moves { Moves, is_moved_set, rank }
import ./term { Term, TermLists }
import ./things { Slot, kept_of }

// What it took to rebuild a page of links.
data Rebuilt {
  before: LinkPage,

  // The new slots of the things that a link was sealed on account of.
  settled: List<Slot>,
}

// Returns what it takes to explain the collection.
pub fn sweep(edit heap: Heap, take marks: Marks) -> Remains {
  spec kept = (old marks).kept
  claim identical(heap.things.all(), kept_of((old heap).things.all(), kept, 0))
  claim heap.here == rank(kept, (old heap).here) and is_moved_set(kept, (old heap).held, heap.held)
  claim heap.next_id == (old heap).next_id and heap.next_link_id == (old heap).next_link_id

  moves = Moves.new(marks.kept, heap.things.size())
  roster = heap.things.sweep(moves)

  var pages = heap.links.pages.take(), rebuilt = List<Rebuilt?>.filled(pages.size, none)
  held = replace(edit heap.held, moves.new_set(heap.held))
  parallel.each_index(pages.size, n => {
    rebuilt[n] = sweep_page(edit pages[n], held, marks, moves)
  })

  heap.links = Links.of(pages)
  heap.here = moves.new_slot(heap.here)
  heap.settled = moves.new_set(heap.settled)
  var old_pages = List<LinkPage>()
  for outcome in take rebuilt {
    Rebuilt { before, settled } = outcome else continue
    for slot in settled { heap.settled.add(slot) }
    old_pages.push(before)
  }

  heap.reindex()
  Remains { roster, held, marks, pages: old_pages }
}

fn sweep_page(edit page: LinkPage, held: BitSet, marks: Marks, moves: Moves) -> Rebuilt? {
  if is_intact(page, held, marks, moves) {
    moves.renumber(edit page.from, 1)
    moves.renumber(edit page.to, 1)
    page.needs.renumber(moves)
    page.effects.renumber(moves)
    return none
  }

  before = replace(edit page, LinkPage {})
  settled = copy_survivors(before, held, marks, moves, edit page)
  Rebuilt { before, settled }
}

// Whether every link of a page stays as it is, apart from its slots.
simd fn is_intact(page: LinkPage, held: BitSet, marks: Marks, moves: Moves) -> Bool {
  not page.flags.any(flags => flags & gone_flags != 0)
    and moves.keeps_all(page.from, 1)
    and moves.keeps_all(page.needs.terms, 2)
    and moves.keeps_all(page.effects.terms, 2)
    and page.needs.terms.list().all(need => marks.is_obtainable(held, Term(need)))
}

// Returns the things that are now settled. A link that can never open is cut down to a stub, since
// the player can still see it and try it.
simd fn copy_survivors(
  before: LinkPage,
  held: BitSet,
  marks: Marks,
  moves: Moves,
  edit after: LinkPage,
) -> List<Slot> {
  var settled = List<Slot>()
  (low, high) = before.from.bounds() else return settled
  if moves.kept_in(low, high + 1) == 0 { return settled }

  (ids, to, label_numbers) = (before.ids.list(), before.to.list(), before.label_numbers.list())
  (needs, effects) = (before.needs.unpacked(), before.effects.unpacked())
  var new_labels = List<u32?>.filled(before.labels.size(), none)
  for index, old_from in before.from.list() {
    if not moves.is_kept(old_from) or not before.exists(index) { continue }
    from = moves.new_slot(old_from)
    id = ids[index]
    flags = before.flags[index]
    label = new_labels[label_numbers[index]] else {
      new_labels[label_numbers[index]] = u32(after.labels.size())
      after.labels.push(before.labels.at(label_numbers[index]))
      u32(after.labels.size() - 1)
    }

    if needs.of(index).first_where(need => not marks.is_obtainable(held, Term(need)))
        is some(need) {
      blocker = Term(need).slot()
      if moves.is_kept(blocker) { settled.push(moves.new_slot(blocker)) }
      after.push(id, (flags & ~moves_flag) | sealed_flag, from, from, label)
    } else {
      copy_terms(needs.of(index), moves, edit after.needs)
      copy_terms(effects.of(index), moves, edit after.effects)
      after.push(id, flags, from, moves.new_slot(to[index]), label)
    }
  }

  after.pack()
  settled
}

// The player will always lack a freed thing, so a term that says so is left out.
inline fn copy_terms(terms: [u32], moves: Moves, edit out: TermLists) {
  for number in terms {
    term = Term(number)
    if term.is_held() or moves.is_kept(term.slot()) {
      out.push(Term.about(moves.new_slot(term.slot()), term.is_held()))
    }
  }
}
