// Frees the things that weren't marked and the links that can't matter any more, and closes the
// gaps. What's left stays in the same order.

import bitset { BitSet }
import parallel
import ./column { Column }
import ./explain { Remains }
import ./heap { Heap }
import ./ids { LinkId }
import ./late_doors { LateDoors }
import ./links {
  LinkPage, Links, are_whole, late_flag, links_in, moves_flag, preparing_changes_no_link,
  sealed_flag,
}
import ./mark { Marks }
import ./moves { Moves, count_between }
import ./ruled_out { RuledOut }
import ./seals { Seal }
import ./strings { Strings }
import ./swept {
  all_or_none_survive, is_swept, moved_terms, survives, survivors, survivors_of_joined, swept,
}
import ./term { Term, TermLists }

// What it took to rebuild a page of links.
data Rebuilt {
  before: LinkPage,

  // The links that it sealed, each with the first of its needs that can never be true. This leaves
  // out the late ones, whose freed keys seal them.
  sealed: List<(LinkId, Term)>,
}

// Returns what it takes to explain the collection.
pub fn sweep(edit heap: Heap, take marks: Marks) -> Remains {
  spec old_links = (old heap).links.pages
  claim if are_whole(old_links) { heap.is_sound() and is_swept(old heap, old marks, heap) }

  moves = Moves.new(marks.kept, heap.things.size())
  roster = heap.things.sweep(moves)

  var pages = heap.links.pages.take()
  held = replace(edit heap.held, moves.new_set(heap.held))
  rebuilt = sweep_pages(edit pages, held, marks, moves)
  heap.links = Links.of(pages)
  heap.here = moves.new_slot(heap.here)
  var old_pages = List<LinkPage>(), added = List<Seal>()
  for outcome in take rebuilt {
    Rebuilt { before, sealed } = outcome else continue
    for (door, need) in sealed { added.push(Seal { door, need: need.fact(roster) }) }
    old_pages.push(before)
  }

  late_doors = replace(edit heap.late_doors, LateDoors.new())
  (new_seals, need_slots) = heap.seals.swept(added, late_doors, roster, heap)
  seals = replace(edit heap.seals, new_seals)
  heap.ruled_out = RuledOut.new(moves.new_set(heap.ruled_out.for_good))
  heap.ruled_out.count_doors(need_slots)
  heap.reindex()
  Remains { roster, held, marks, seals, late_doors, pages: old_pages }
}

fn sweep_pages(edit pages: [LinkPage], held: BitSet, marks: Marks, moves: Moves) -> List<Rebuilt?> {
  proved require identical(moves.kept, marks.kept)
  spec before = old pages
  claim if are_whole(before) {
    are_whole(pages) and identical(links_in(pages), survivors(links_in(before), held, marks))
  }

  var rebuilt = List<Rebuilt?>.filled(pages.size, none)
  parallel.each_index(pages.size, n => {
    rebuilt[n] = sweep_page(edit pages[n], held, marks, moves)
  })

  proof page_by_page(before, held, marks, pages)
  rebuilt
}

spec fn is_page_swept(before: LinkPage, held: BitSet, marks: Marks, after: LinkPage) -> Bool {
  if before.is_whole() {
    after.is_whole() and identical(after.links(), survivors(before.links(), held, marks))
  }
}

proof fn page_by_page(before: [LinkPage], held: BitSet, marks: Marks, after: [LinkPage]) {
  require after.size == before.size,
    every n, page in before { is_page_swept(page, held, marks, after[n]) }
  decreases before.size
  claim if are_whole(before) {
    are_whole(after) and identical(links_in(after), survivors(links_in(before), held, marks))
  }

  last = before.size - 1
  if last >= 0 {
    page_by_page(before[..last], held, marks, after[..last])
    survivors_of_joined(links_in(before[..last]), before[last].links(), held, marks)
  }
}

fn sweep_page(edit page: LinkPage, held: BitSet, marks: Marks, moves: Moves) -> Rebuilt? {
  proved require identical(moves.kept, marks.kept)
  claim is_page_swept(old page, held, marks, page)

  if is_intact(page, held, marks, moves) {
    moves.renumber(edit page.from, 1)
    moves.renumber(edit page.to, 1)
    page.needs.renumber(moves)
    page.effects.renumber(moves)
    prove if (old page).is_whole() {
      every index, link in (old page).links() {
        survives(link, marks) and identical(page.link(index), swept(link, held, marks))
      }
    }

    proof all_or_none_survive((old page).links(), held, marks)
    return none
  }

  before = replace(edit page, LinkPage {})
  sealed = copy_survivors(before, held, marks, moves, edit page)
  Rebuilt { before, sealed }
}

// Whether every link of a page stays as it is, apart from its slots, and the report won't need it.
// It may need a stub that would have given what can't be had.
simd fn is_intact(page: LinkPage, held: BitSet, marks: Marks, moves: Moves) -> Bool {
  not page.has_gone_or_late_link()
    and moves.keeps_all(page.from, 1)
    and moves.keeps_all(page.to, 1)
    and moves.keeps_all(page.needs.terms, 2)
    and moves.keeps_all(page.effects.terms, 2)
    and page.needs.terms.list().all(need => marks.is_obtainable(held, Term(need)))
    and page.effects.terms.list().all(effect => marks.is_obtainable(held, Term(effect)))
}

// Returns the links that it sealed. A link that can never open is cut down to a stub, since the
// player can still see it and try it.
simd fn copy_survivors(
  before: LinkPage,
  held: BitSet,
  marks: Marks,
  moves: Moves,
  edit after: LinkPage,
) -> List<(LinkId, Term)> {
  proved require identical(moves.kept, marks.kept) and after.is_whole() and after.flags.size == 0
  claim is_page_swept(before, held, marks, after)

  var sealed = List<(LinkId, Term)>()
  if loses_all(before.from, moves) {
    proof all_or_none_survive(before.links(), held, marks)
    return sealed
  }

  (ids, to, label_numbers) = (before.ids.list(), before.to.list(), before.label_numbers.list())
  (needs, effects) = (before.needs.unpacked(), before.effects.unpacked())
  var new_labels = List<u32?>.filled(before.labels.size(), none)
  for index, old_from in before.from.list() {
    invariant are_copied(before.labels, new_labels, after.labels)
    invariant if before.is_whole() {
      after.is_whole()
        and after.flags.size <= index
        and identical(after.links(), survivors(before.links()[..index], held, marks))
    }

    spec link = before.link(index)
    spec earlier = after
    prove if before.is_whole() {
      identical(before.links()[..index + 1][..index], before.links()[..index])
    }

    if not moves.is_kept(old_from) or not before.exists(index) { continue }
    from = moves.new_slot(old_from)
    id = ids[index]
    (flags, new_to) = if moves.is_kept(to[index]) {
      (before.flags[index], moves.new_slot(to[index]))
    } else {
      (before.flags[index] & ~moves_flag, from)
    }

    label = copy_label(before.labels, label_numbers[index], edit new_labels, edit after.labels)
    prove if before.is_whole() {
      needs.of(index) == link.needs and effects.of(index) == link.effects
    }

    is_late = before.is_late(index)
    blocker = needs.of(index).first_where(need => not marks.is_obtainable(held, Term(need)))
    if not is_late and blocker is some(need) { sealed.push((LinkId(id), Term(need))) }
    if is_late or blocker is not none {
      copy_terms(
        effects.of(index).filter(effect => Term(effect).is_held()),
        moves,
        edit after.effects,
      )
      proof preparing_changes_no_link(earlier, after)
      after.push(id, (flags & ~late_flag) | sealed_flag, from, new_to, label)
    } else {
      copy_terms(needs.of(index), moves, edit after.needs)
      copy_terms(effects.of(index), moves, edit after.effects)
      proof preparing_changes_no_link(earlier, after)
      after.push(id, flags, from, new_to, label)
    }

    prove if before.is_whole() {
      identical(after.links(), earlier.links() + [swept(link, held, marks)])
    }
  }

  after.pack()
  sealed
}

inline fn loses_all(slots: Column, moves: Moves) -> Bool {
  claim if result {
    every slot in slots.numbers() { not moves.kept.has(slot) }
  }

  (low, high) = slots.bounds() else return true
  proof count_between(moves.kept, low, high + 1)
  moves.kept_in(low, high + 1) == 0
}

// Returns a label's new number, and copies it unless that's been done.
inline fn copy_label(
  labels: Strings,
  number: u32,
  edit new_numbers: [u32?],
  edit copies: Strings,
) -> u32 {
  proved require are_copied(labels, new_numbers, copies)
  claim are_copied(labels, new_numbers, copies)
    and (old copies).items().is_prefix_of(copies.items())
  claim number < labels.items().size and copies.items().get(result) == labels.items()[number]

  new_numbers[number] else {
    new_numbers[number] = u32(copies.size())
    copies.push(labels.at(number))
    u32(copies.size() - 1)
  }
}

spec fn are_copied(labels: Strings, new_numbers: [u32?], copies: Strings) -> Bool {
  new_numbers.size == labels.items().size and every n, label in labels.items() {
    if new_numbers[n] is some(number) { copies.items().get(number) == label }
  }
}

// Leaves out the terms about freed things. The player will always lack those, and only a stub could
// have given one.
inline fn copy_terms(terms: [u32], moves: Moves, edit out: TermLists) {
  claim out.items() == (old out).items()
  claim out.pending() == (old out).pending() + moved_terms(terms, moves.kept)

  for number in terms {
    term = Term(number)
    if moves.is_kept(term.slot()) {
      out.push(Term.about(moves.new_slot(term.slot()), term.is_held()))
    }
  }
}
