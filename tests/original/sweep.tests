// Builds a heap of just the things that were marked, in the same order and with no gaps.

import bitset { BitSet }
import ./heap { Heap, Link, Slot, Term, player_slot }
import ./mark { Marks }

// The kept things' data is moved out of `before`, which is otherwise left as it was.
pub fn sweep(edit before: Heap, marks: Marks) -> Heap {
  moves = Moves.new(marks.kept)
  var after = Heap {
    here: moves.new_slot(before.here),
    next_id: before.next_id,
    next_link_id: before.next_link_id,
  }

  for slot in marks.kept.iter() {
    if before.held.has(slot) { after.held.add(after.ids.size) }
    if before.settled.has(slot) { after.settled.add(after.ids.size) }
    data = before.data[slot].take()
    after.push_thing(before.ids[slot], before.names[slot], data)
  }

  for index, link in before.links {
    if marks.kept.has(link.from) and link.exists() {
      moved = move_link(before, link, marks, moves, edit after)
      if moved.sealed_by is some(:has(key)) and after.slot_of(key) is none {
        leads_anywhere = moved.to != player_slot or moved.end > moved.middle
        if leads_anywhere and not moved.is_too_late {
          after.key_names[key] = before.name(key) else panic("it was known until now")
        }
      }

      after.push_link(before.link_ids[index], before.labels[index], moved)
    }
  }

  after
}

// Returns a link as it will be in the new heap, and adds its terms there. One that can never open
// is cut down to a stub, since the player can still see it and try it.
fn move_link(before: Heap, link: Link, marks: Marks, moves: Moves, edit after: Heap) -> Link {
  from = moves.new_slot(link.from)
  start = u32(after.terms.size)
  blocker = marks.blocker(before, link)
  if blocker is not none or link.status is :sealed {
    gifts = before.effects(link).filter(effect => effect.is_held() and moves.is_kept(effect.slot()))
    moves.copy_terms(gifts, edit after.terms)
    return Link {
      ..link,
      from,
      to: if moves.is_kept(link.to) { moves.new_slot(link.to) } else { player_slot },
      start,
      middle: start,
      end: u32(after.terms.size),
      status: :sealed,
      sealed_by: link.sealed_by else blocker.map(need => before.fact(need)),
    }
  }

  moves.copy_terms(before.needs(link), edit after.terms)
  middle = u32(after.terms.size)
  moves.copy_terms(before.effects(link), edit after.terms)
  Link { ..link, from, to: moves.new_slot(link.to), start, middle, end: u32(after.terms.size) }
}

// The old slots of the things that are kept.
type Moves { kept: List<Size> }

fn Moves.new(kept: BitSet) -> Moves { Moves { kept: kept.list() } }

fn Moves.is_kept(self, slot: Slot) -> Bool { @kept.get(@new_slot(slot)) == Size(slot) }

fn Moves.new_slot(self, slot: Slot) -> Slot { Slot(@kept.partition_point(other => other < slot)) }

// The player will always lack a freed thing, so a term that says so is left out.
fn Moves.copy_terms(self, terms: [Term], edit out: List<Term>) {
  for term in terms {
    if term.is_held() or @is_kept(term.slot()) {
      out.push(Term.about(@new_slot(term.slot()), term.is_held()))
    }
  }
}
