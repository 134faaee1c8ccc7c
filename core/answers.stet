// What a world says when it's asked why things are kept.

import bitset { BitSet }
import ./audit { checked_marks }
import ./explain { Cause, Remains, Way, way_of }
import ./heap { Heap }
import ./ids { Fact, Id }
import ./links { Place }
import ./route
import ./seals { Seals }
import ./term { Term }
import ./things { Roster, Slot, player_slot }
import ./ways_in
import ./wording { Wording }

// A thing that's kept without any link.
pub type AtHand = player | here(Id) | held(Id)

// A link, with only those parts of what it does that matter to an answer.
pub data Step { way: Way, to: Id?, effects: List<Fact> }

// What keeps some things. It has a copy of the world's names until it's dropped.
pub type Keepers {
  // How many different things were asked about, and how many of them a collection would keep.
  pub readonly asked_count: Size,
  pub readonly kept_count: Size,

  // These are both oldest first. The ways in are to the things that aren't at hand.
  pub readonly at_hand: List<AtHand>,
  pub readonly ways_in: List<Step>,

  roster: Roster,
}

// The ids have to be in order, each once.
pub fn what_keeps(heap: Heap, ids: [Id]) -> Keepers {
  marks = checked_marks(heap)
  kept = ids.filter_map(id => heap.slot_of(id)).filter(slot => marks.kept.has(slot))
  var at_hand = List<AtHand>(), group = BitSet.new()
  for slot in kept {
    if how_at_hand(heap, slot) is some(how) { at_hand.push(how) } else { group.add(slot) }
  }

  Keepers {
    asked_count: ids.size,
    kept_count: kept.size,
    at_hand,
    ways_in: ways_in.find(heap, group).map(place => step_into(heap, group, place)),
    roster: heap.things.roster,
  }
}

pub type Reason =
  | at_hand(AtHand)
  | route(List<Step>)  // Each link relies only on what's true now, and on those before it.
  | would_be_freed(Cause)
  | freed_earlier

// Why a thing is kept, or isn't. It has a copy of the world's names until it's dropped.
pub type Verdict {
  pub readonly thing: Id,
  pub readonly reason: Reason,
  roster: Roster,
  seals: Seals,
}

pub fn why_kept(heap: Heap, id: Id) -> Verdict {
  Verdict { thing: id, reason: reason_for(heap, id), roster: heap.things.roster, seals: heap.seals }
}

fn reason_for(heap: Heap, id: Id) -> Reason {
  slot = heap.slot_of(id) else return :freed_earlier
  if how_at_hand(heap, slot) is some(how) { return :at_hand(how) }
  marks = checked_marks(heap)
  if marks.kept.has(slot) {
    legs = route.find(heap, slot) else panic("whatever is kept has a route")
    return :route(legs.map(leg => step_at(heap, leg.place, leg.has_move, leg.effects)))
  }

  remains = Remains {
    roster: heap.things.roster,
    held: heap.held,
    marks,
    seals: heap.seals,
    late_doors: heap.late_doors,
    pages: heap.links.pages,
  }

  :would_be_freed(remains.cause_of(slot))
}

fn how_at_hand(heap: Heap, slot: Slot) -> AtHand? {
  if slot == player_slot { return :player }
  if slot == heap.here { return :here(heap.id_at(slot)) }
  if heap.held.has(slot) { :held(heap.id_at(slot)) } else { none }
}

fn step_into(heap: Heap, group: BitSet, place: Place) -> Step {
  page = heap.links.pages[place.page]
  gifts = page.effects.of(place.index).filter(gift => gift.is_held() and group.has(gift.slot()))
  step_at(heap, place, group.has(page.to.at(place.index)), Set.of(gifts).keys())
}

fn step_at(heap: Heap, place: Place, has_move: Bool, effects: [Term]) -> Step {
  page = heap.links.pages[place.page]
  roster = heap.things.roster
  Step {
    way: way_of(page, place.index, roster),
    to: if has_move { roster.id_at(page.to.at(place.index)) } else { none },
    effects: effects.map(effect => effect.fact(roster)),
  }
}

// Gives the answer in words, for the game's authors.
pub fn Keepers.text(self) -> Text {
  no_seals = Seals {}
  wording = Wording { roster: @roster, seals: no_seals }
  var out = "Kept {@kept_count.with_commas()} of {@asked_count.with_noun("thing")}.\n"
  for how in @at_hand { out.add("- {at_hand_text(wording, how)}\n") }
  for step in @ways_in { out.add("- {step_text(wording, step)}\n") }
  out
}

// Returns the name of a thing that was in the world when it was asked. It also knows a freed key
// whose source in the cause is :ruled_out. A late door, whose source is :freed, supplies no name.
pub fn Verdict.name(self, id: Id) -> Str? { @wording().name(id) }

fn Verdict.wording(self) -> Wording { Wording { roster: @roster, seals: @seals } }

// Gives the answer in words, for the game's authors.
pub fn Verdict.text(self) -> Text {
  wording = @wording()
  var out = ""
  match @reason {
    :at_hand(how) => out.add("{at_hand_text(wording, how)}\n")
    :route(steps) => {
      out.add("{wording.quoted(@thing)} is kept by {steps.size.with_noun("link")}.\n")
      for step in steps { out.add("- {step_text(wording, step)}\n") }
    }
    :would_be_freed(cause) => {
      out.add("{wording.quoted(@thing)} would be freed.\n")
      wording.add_cause(cause, edit out)
    }
    :freed_earlier => out.add("Thing {@thing} was freed by an earlier collection.\n")
  }

  out
}

fn at_hand_text(wording: Wording, how: AtHand) -> Text {
  match how {
    :player => "The player is always kept."
    :here(id) => "The player is at {wording.quoted(id)}."
    :held(id) => "The player holds {wording.quoted(id)}."
  }
}

fn step_text(wording: Wording, step: Step) -> Text {
  var parts = List<Text>()
  if step.to is some(id) { parts.push("leads to {wording.quoted(id)}") }
  for effect in step.effects {
    parts.push(match effect {
      :has(id) => "gives {wording.quoted(id)}"
      :lacks(id) => "takes away {wording.quoted(id)}"
    })
  }

  "{wording.way_text(step.way)} (link {step.way.id}) {parts.join(" and ")}."
}
