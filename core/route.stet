// Finds the links that keep one thing.
//
// Marking opens links in whatever order is fastest, and doesn't remember which. This opens them in
// rounds, so that the route is the same however the world is stored, and notes the first link to
// supply each place and fact. As in marking, a link is parked on the first thing that it lacks.

import bitset { BitSet }
import ./heap { Heap }
import ./links { Place }
import ./term { Term }
import ./things { Slot, player_slot }

// A link of a route, and what the route credits it with.
pub data Leg { place: Place, has_move: Bool, effects: List<Term> }

// Returns the route by round, and then oldest first. It's empty for a thing that's at hand, and
// none for one that isn't kept.
pub fn find(heap: Heap, slot: Slot) -> List<Leg>? {
  var search = Search.new(heap)
  while search.credits[as_place(slot)] is none {
    if search.ready.is_empty() { return none }
    search.open_round(heap)
  }

  search.trace_back(heap, slot)
}

// A place or a fact that a link may need. Each thing has three: that the player lacks it, that they
// have it, and itself as a place.
type Supply = Size

inline fn as_fact(term: Term) -> Supply { 3 * Int(term.slot()) + Int(term.is_held()) }

inline fn as_place(slot: Slot) -> Supply { 3 * Int(slot) + 2 }

// A link that's usable. Its first `needs_met` needs have been supplied.
data Parked { place: Place, needs_met: u32 = 0, older: u32 = 0 }

type Search {
  // The links that have opened, by round and then oldest first.
  opened: List<Place> = [],

  // For each supply, how many links had opened when it was first supplied. So it's credited to the
  // last of those, or to none in round 0.
  credits: List<u32?>,

  // Each supply has a chain of the links that wait for it. A chain's numbers are an index in
  // `parked` plus 1, and it ends at 0.
  newest_parked: List<u32>,
  parked: List<Parked> = [],

  // The links that open in the next round.
  ready: List<Place> = [],
}

// Returns a search that has finished round 0.
fn Search.new(heap: Heap) -> Search {
  var credits = List<u32?>.filled(3 * heap.things.size(), none)
  for slot in 0..Slot(heap.things.size()) {
    is_held = heap.held.has(slot)
    credits[as_fact(Term.about(slot, is_held))] = 0
    if is_held or slot == heap.here or slot == player_slot { credits[as_place(slot)] = 0 }
  }

  var search = Search { credits, newest_parked: List.filled(credits.size, 0) }
  for number, page in heap.links.pages {
    for index in 0..page.size() {
      if not page.is_usable(index) { continue }
      search.parked.push(Parked { place: Place { page: u32(number), index: u16(index) } })
      search.advance(heap, u32(search.parked.size))
    }
  }

  search
}

fn Search.open_round(edit self, heap: Heap) {
  var round = @ready.take()
  round.sort_by(place => (place.page, place.index))
  for place in round {
    @opened.push(place)
    page = heap.links.pages[place.page]
    @supply(heap, as_place(page.to.at(place.index)))
    for effect in page.effects.of(place.index) {
      @supply(heap, as_fact(effect))
      if effect.is_held() { @supply(heap, as_place(effect.slot())) }
    }
  }
}

// Credits the link that opened last, unless an earlier one has the credit.
fn Search.supply(edit self, heap: Heap, supply: Supply) {
  if @credits[supply] is not none { return }
  @credits[supply] = u32(@opened.size)
  var number = @newest_parked[supply]
  while number != 0 {
    older = @parked[number - 1].older
    @advance(heap, number)
    number = older
  }
}

// Tests a link from where it left off, and either parks it or makes it ready.
fn Search.advance(edit self, heap: Heap, number: u32) {
  Parked { place, needs_met, .. } = @parked[number - 1]
  page = heap.links.pages[place.page]
  from = as_place(page.from.at(place.index))
  if @credits[from] is none { return @park(number, from) }

  start = page.needs.start(place.index)
  for at in start + needs_met..page.needs.end(place.index) {
    need = as_fact(page.needs.term(at))
    if @credits[need] is none {
      @parked[number - 1].needs_met = at - start
      return @park(number, need)
    }
  }

  @ready.push(place)
}

inline fn Search.park(edit self, number: u32, on: Supply) {
  @parked[number - 1].older = replace(edit @newest_parked[on], number)
}

// A link only needs what earlier ones supplied, so one pass from the last finds the whole route.
fn Search.trace_back(self, heap: Heap, slot: Slot) -> List<Leg> {
  var wanted = BitSet.of([as_place(slot)]), legs = List<Leg>()
  for n, place in reverse @opened {
    page = heap.links.pages[place.page]
    has_move = @cross_off(edit wanted, as_place(page.to.at(place.index)), n)
    effects = page.effects.of(place.index).filter(effect => {
      is_for_place = effect.is_held() and @cross_off(edit wanted, as_place(effect.slot()), n)
      @cross_off(edit wanted, as_fact(effect), n) or is_for_place
    })

    if not has_move and effects.is_empty() { continue }
    legs.push(Leg { place, has_move, effects })
    wanted.add(as_place(page.from.at(place.index)))
    for need in page.needs.of(place.index) { wanted.add(as_fact(need)) }
  }

  legs.reverse()
  legs
}

// Returns true, once, if a supply is wanted and is credited to the link at this index in `opened`.
inline fn Search.cross_off(self, edit wanted: BitSet, supply: Supply, index: Int) -> Bool {
  @credits[supply] == u32(index + 1) and wanted.remove(supply)
}
