// How a link's needs and effects are stored.

import cursor { Cursor }
import ./column { Column, is_rising, part, without }
import ./ids { Fact }
import ./moves { Moves, are_kept }
import ./swept { all_terms_move, moved_terms }
import ./things { Roster, Slot }

// A Fact in four bytes: twice the thing's slot, plus 1 if it says that the player has the thing.
pub type Term = distinct u32

pub inline fn Term.about(slot: Slot, is_held: Bool) -> Term { Term(slot * 2 + u32(is_held)) }

pub inline fn Term.slot(self) -> Slot { u32(self) / 2 }

pub inline fn Term.is_held(self) -> Bool { u32(self) % 2 == 1 }

pub fn Term.fact(self, roster: Roster) -> Fact {
  id = roster.id_at(@slot())
  if @is_held() { :has(id) } else { :lacks(id) }
}

// A list of terms for each of a page's links.
pub type TermLists {
  pub readonly ends: Column = Column.new(),
  pub readonly terms: Column = Column.new(),
}
  claim is_rising(@ends.numbers()) and (@ends.numbers().last() else 0) <= @terms.numbers().size

// The list of lists that this stands for.
pub spec fn TermLists.items(self) -> [[u32]] {
  opaque

  claim result.size == @ends.numbers().size
  claim every link, item in result { item == part(@terms.numbers(), @ends.numbers(), link) }

  range_list(0, @ends.numbers().size).map(link => part(@terms.numbers(), @ends.numbers(), link))
}

// The terms of the link that's being added.
pub spec fn TermLists.pending(self) -> [u32] { @terms.numbers()[(@ends.numbers().last() else 0)..] }

pub fn TermLists.new() -> TermLists {
  claim result.items().size == 0 and result.pending().size == 0

  TermLists {}
}

pub inline fn TermLists.start(self, link: Int) -> u32 {
  if link == 0 { 0 } else { @ends.at(link - 1) }
}

pub inline fn TermLists.end(self, link: Int) -> u32 { @ends.at(link) }

pub inline fn TermLists.term(self, at: Int) -> Term { Term(@terms.at(at)) }

pub fn TermLists.of(self, link: Int) -> List<Term> {
  require link >= 0
  claim link < @items().size and result.size == @items()[link].size
  claim every n, term in result { u32(term) == @items()[link][n] }

  start = @start(link)
  List.filled_by(@end(link) - start, n => @term(start + n))
}

// The position of a link's first term.
pub spec fn TermLists.first(self, link: Int) -> Int {
  if link == 0 { 0 } else { @ends.value(link - 1) }
}

// Whether the term at this position is in a link's list.
pub spec fn TermLists.lists(self, link: Int, at: Int) -> Bool {
  @first(link) <= at < @ends.value(link) and @terms.has_index(at)
}

pub spec fn TermLists.value(self, at: Int) -> Term { Term(@terms.value(at)) }

// A link's list has the terms at its positions.
pub proof fn TermLists.positions_agree(self, link: Int) {
  require 0 <= link < @items().size
  claim every n, term in @items()[link] {
    @lists(link, @first(link) + n) and @value(@first(link) + n) == Term(term)
  }

  claim every at: Int {
    if @lists(link, at) {
      0 <= at - @first(link) < @items()[link].size
        and @value(at) == Term(@items()[link][at - @first(link)])
    }
  }
}

pub inline fn TermLists.all(self, link: Int, test: fn(Term) -> Bool) -> Bool {
  for at in @start(link)..@end(link) {
    if not test(@term(at)) { return false }
  }

  true
}

// Adds a term to the list of the link that's being added.
pub inline fn TermLists.push(edit self, term: Term) {
  claim @items() == (old self).items() and @pending() == (old self).pending() + [u32(term)]

  @terms.push(u32(term))
}

pub inline fn TermLists.push_all(edit self, terms: [Term]) {
  claim @items() == (old self).items()
    and @pending() == (old self).pending() + terms.map(term => u32(term))

  for term in terms { @push(term) }
}

// Leaves out the facts about things that were freed.
pub inline fn TermLists.push_facts(edit self, facts: [Fact], roster: Roster) {
  claim @items() == (old self).items()

  for fact in facts {
    if roster.slot_of(fact.thing()) is some(slot) { @push(Term.about(slot, fact is :has(_))) }
  }
}

pub inline fn TermLists.end_list(edit self) {
  claim @items() == (old self).items() + [(old self).pending()] and @pending().size == 0

  @ends.push(u32(@terms.size()))
}

// Removes each copy of a term from a link's list, and returns how many there were.
pub fn TermLists.remove(edit self, link: Size, term: Term) -> Size {
  spec before = (old self).items()
  claim link < before.size and @items().size == before.size and @pending() == (old self).pending()
  claim every n, terms in before {
    @items()[n] == if n == link { without(terms, u32(term)) } else { terms }
  }

  count = @terms.remove_copies(@start(link), @end(link), u32(term))
  @ends.lower_from(link, u32(count))
  count
}

pub fn TermLists.pack(edit self) {
  claim @items() == (old self).items() and @pending() == (old self).pending()

  @ends.pack()
  @terms.pack(least_width: 1)
}

// Every term has to be about a thing that's kept.
pub inline fn TermLists.renumber(edit self, moves: Moves) {
  spec before = old self
  proved require are_kept(moves.kept, @terms.numbers(), 2)
  claim @items().size == before.items().size and @pending().size == before.pending().size
  claim every link, terms in before.items() { @items()[link] == moved_terms(terms, moves.kept) }

  moves.renumber(edit @terms, 2)
  prove every link, terms in before.items() {
    @items()[link] == moved_terms(terms, moves.kept)
  } by {
    all_terms_move(terms, @items()[link], moves.kept)
  }
}

pub fn TermLists.write(self, put: fn([u8])) {
  @ends.write(put)
  @terms.write(put, least_width: 1)
}

// Returns where the lists end as well.
pub fn TermLists.read(edit input: Cursor, size: u32) -> (TermLists, List<u32>) {
  claim if succeeds {
    result.0.items().size == size
      and result.0.pending().size == 0
      and result.1 == result.0.ends.numbers()
  }

  (ends, end_list) = Column.read_ends(edit input, size)
  terms = Column.read(edit input, end_list.last() else 0, least_width: 1)
  (TermLists { ends, terms }, end_list)
}

// The same lists, in the form that's fastest to read.
pub data UnpackedTerms { ends: List<u32>, terms: List<u32> }

pub spec fn UnpackedTerms.stands_for(self, lists: TermLists) -> Bool {
  @ends == lists.ends.numbers() and @terms == lists.terms.numbers()
}

pub fn TermLists.unpacked(self) -> UnpackedTerms {
  UnpackedTerms { ends: @ends.list(), terms: @terms.list() }
}

pub inline fn UnpackedTerms.start(self, link: Int) -> u32 {
  if link == 0 { 0 } else { @ends[link - 1] }
}

pub inline fn UnpackedTerms.of(self, link: Int) -> [u32] {
  claim result == part(@terms, @ends, link)

  @terms[@start(link)..@ends[link]]
}
