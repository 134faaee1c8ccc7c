// Builds a heap of just the things that were marked, in the same order and with no gaps.

import ./heap { Heap, Link, Term, no_link }
import ./mark { Marks }
import ./moves { Moves }
import ./things { Things, player_slot }

// The things are moved out of `before`, which is otherwise left as it was.
pub fn sweep(edit before: Heap, marks: Marks) -> Heap {
  moves = Moves.new(marks.kept, before.things.size())
  var after = Heap {
    things: replace(edit before.things, Things.new()),
    held: moves.new_set(before.held),
    settled: moves.new_set(before.settled),
    here: moves.new_slot(before.here),
    next_id: before.next_id,
    next_link_id: before.next_link_id,
  }

  after.things.sweep(moves)
  after.newest_link = List.filled(after.things.size(), no_link)
  for index, link in before.links {
    if marks.kept.has(link.from) and link.exists() {
      moved = move_link(before, link, marks, moves, edit after)
      after.push_link(before.link_ids[index], before.labels[index], moved)
    }
  }

  after
}

// Returns a link as it will be in the new heap, and adds its terms there. One that can never open
// is cut down to a stub, since the player can still see it and try it.
fn move_link(before: Heap, link: Link, marks: Marks, moves: Moves, edit after: Heap) -> Link {
  from = moves.new_slot(link.from)
  start = u32(after.terms.size)
  blocker = marks.blocker(before, link)
  if blocker is some(need) and marks.kept.has(need.slot()) {
    after.settled.add(moves.new_slot(need.slot()))
  }

  if blocker is not none {
    return Link { ..link, from, to: player_slot, start, middle: start, end: start, status: :sealed }
  }

  copy_terms(moves, before.needs(link), edit after.terms)
  middle = u32(after.terms.size)
  copy_terms(moves, before.effects(link), edit after.terms)
  Link { ..link, from, to: moves.new_slot(link.to), start, middle, end: u32(after.terms.size) }
}

// The player will always lack a freed thing, so a term that says so is left out.
fn copy_terms(moves: Moves, terms: [Term], edit out: List<Term>) {
  for term in terms {
    if term.is_held() or moves.is_kept(term.slot()) {
      out.push(Term.about(moves.new_slot(term.slot()), term.is_held()))
    }
  }
}
