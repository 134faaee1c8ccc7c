// Says what a sweep has to leave, in terms of plain lists. It knows nothing of pages or shortcuts.

import bitset { BitSet }
import ./heap { Heap }
import ./links { Link, gone_flags, late_flag, links_in, moves_flag, sealed_flag }
import ./mark { Marks }
import ./moves { is_moved_set, moved, rank }
import ./term { Term }
import ./things { kept_of }

pub spec fn is_swept(before: Heap, marks: Marks, after: Heap) -> Bool {
  identical(after.things.all(), kept_of(before.things.all(), marks.kept, 0))
    and identical(
      links_in(after.links.pages),
      survivors(links_in(before.links.pages), before.held, marks),
    )
    and after.here == rank(marks.kept, before.here)
    and is_moved_set(marks.kept, before.held, after.held)
    and after.next_id == before.next_id
    and after.next_link_id == before.next_link_id
}

pub spec fn survivors(links: [Link], held: BitSet, marks: Marks) -> [Link] {
  link = links.last() else return []
  earlier = survivors(links[..links.size - 1], held, marks)
  if survives(link, marks) { earlier + [swept(link, held, marks)] } else { earlier }
}

pub spec fn survives(link: Link, marks: Marks) -> Bool {
  marks.kept.has(link.from) and link.flags & gone_flags == 0
}

// A link that's late or can never open is cut down to a stub, which has only what it led to or
// gave. Any link forgets the things that were freed, and is renumbered.
pub spec fn swept(link: Link, held: BitSet, marks: Marks) -> Link {
  from = moved(marks.kept, link.from, 1)
  (flags, to) = if marks.kept.has(link.to) {
    (link.flags, moved(marks.kept, link.to, 1))
  } else {
    (link.flags & ~moves_flag, from)
  }

  if link.flags & late_flag == 0
      and every need in link.needs { marks.is_obtainable(held, Term(need)) } {
    Link {
      ..link,
      flags,
      from,
      to,
      needs: moved_terms(link.needs, marks.kept),
      effects: moved_terms(link.effects, marks.kept),
    }
  } else {
    gifts = link.effects.filter(effect => Term(effect).is_held())
    Link {
      ..link,
      flags: (flags & ~late_flag) | sealed_flag,
      from,
      to,
      needs: [],
      effects: moved_terms(gifts, marks.kept),
    }
  }
}

// A term about a freed thing is left out.
pub spec fn moved_terms(terms: [u32], kept: BitSet) -> [u32] {
  term = terms.last() else return []
  earlier = moved_terms(terms[..terms.size - 1], kept)
  if kept.has(Term(term).slot()) { earlier + [moved(kept, term, 2)] } else { earlier }
}

pub proof fn survivors_of_joined(links: [Link], more: [Link], held: BitSet, marks: Marks) {
  decreases more.size
  claim identical(
    survivors(links + more, held, marks),
    survivors(links, held, marks) + survivors(more, held, marks),
  )

  if more.size > 0 {
    survivors_of_joined(links, more[..more.size - 1], held, marks)
  }
}

pub proof fn all_or_none_survive(links: [Link], held: BitSet, marks: Marks) {
  decreases links.size
  claim if every link in links { not survives(link, marks) } {
    survivors(links, held, marks).size == 0
  }

  claim if every link in links { survives(link, marks) } {
    survivors(links, held, marks).size == links.size and every n, link in links {
      identical(survivors(links, held, marks)[n], swept(link, held, marks))
    }
  }

  if links.size > 0 { all_or_none_survive(links[..links.size - 1], held, marks) }
}

pub proof fn all_terms_move(terms: [u32], after: [u32], kept: BitSet) {
  require after.size == terms.size
  require every n, term in terms { kept.has(term / 2) and after[n] == moved(kept, term, 2) }
  decreases terms.size
  claim after == moved_terms(terms, kept)

  if terms.size > 0 {
    all_terms_move(terms[..terms.size - 1], after[..terms.size - 1], kept)
  }
}
