// Finds the links that keep one thing.
//
// Marking opens links in whatever order is fastest, and doesn't remember which. This opens them in
// rounds, so that the route is the same however the world is stored, and notes the first link to
// supply each place and fact. As in marking, a link is parked on the first thing that it lacks.

part proofs/route

import bitset { BitSet }
import ./audit { all_obtainable, are_closed, stays_inside }
import ./heap { Heap, differ_only_in_flags, is_usable_at }
import ./links { LinkPage, Place }
import ./mark { Marks }
import ./term { Term }
import ./things { Slot, player_slot }

// A link of a route, and what the route credits it with.
pub data Leg { place: Place, has_move: Bool, effects: List<Term> }

// Returns the route by round, and then oldest first. It's empty for a thing that's at hand, and
// none for one that isn't kept.
pub fn find(heap: Heap, slot: Slot) -> List<Leg>? {
  claim if result is some(legs) {
    is_in_order(heap, legs, slot) and keeps_alone(heap, legs, slot)
  }

  var search = Search.new(heap)
  while search.credits[as_place(slot)] is none {
    if search.ready.is_empty() { return none }
    search.open_round(heap)
  }

  legs = search.trace_back(heap, slot)
  proof order_keeps(heap, legs, slot)
  legs
}

// Each leg is true of its link, and needs only what round 0 or an earlier leg supplies. Between
// them they supply the thing.
spec fn is_in_order(heap: Heap, legs: [Leg], slot: Slot) -> Bool {
  is_supplied_before(heap, legs, legs.size, as_place(slot)) and every n, leg in legs {
    leg.is_true(heap) and every supply: Int {
      if demands(heap, leg.place, supply) { is_supplied_before(heap, legs, n, supply) }
    }
  }
}

// No collection frees the thing while the legs' links are left, whichever others are removed.
spec fn keeps_alone(heap: Heap, legs: [Leg], slot: Slot) -> Bool {
  every later: Heap {
    every marks: Marks {
      if has_all(later, heap, legs) and are_closed(later, marks) { marks.kept.has(slot) }
    }
  }
}

spec fn has_all(later: Heap, heap: Heap, legs: [Leg]) -> Bool {
  differ_only_in_flags(later, heap) and every leg in legs { is_usable_at(later, leg.place) }
}

spec fn is_supplied_before(heap: Heap, legs: [Leg], end: Int, supply: Int) -> Bool {
  is_given(heap, supply) or any n, leg in legs { n < end and leg.says(heap, supply) }
}

// Round 0 supplies it.
spec fn is_given(heap: Heap, supply: Int) -> Bool {
  slot = supply / 3
  if supply % 3 == 2 {
    slot == player_slot or slot == heap.here or heap.held.has(slot)
  } else {
    heap.held.has(slot) == (supply % 3 == 1)
  }
}

spec fn demands(heap: Heap, place: Place, supply: Int) -> Bool {
  heap.links.pages.get(place.page) is some(page)
    and (supply == as_place(page.from.value(place.index)) or any at: Int {
      page.needs.lists(place.index, at) and supply == as_fact(page.needs.value(at))
    })
}

spec fn Leg.is_true(self, heap: Heap) -> Bool {
  is_usable_at(heap, @place) and every effect in @effects {
    effects = heap.links.pages[@place.page].effects
    any at: Int {
      effects.lists(@place.index, at) and effects.value(at) == effect
    }
  }
}

spec fn Leg.says(self, heap: Heap, supply: Int) -> Bool {
  (@has_move and moves_to(heap, @place, supply)) or any effect in @effects { gives(effect, supply) }
}

spec fn moves_to(heap: Heap, place: Place, supply: Int) -> Bool {
  heap.links.pages.get(place.page) is some(page) and supply == as_place(page.to.value(place.index))
}

spec fn gives(effect: Term, supply: Int) -> Bool {
  supply == as_fact(effect) or (effect.is_held() and supply == as_place(effect.slot()))
}

// A place or a fact that a link may need. Each thing has three: that the player lacks it, that they
// have it, and itself as a place.
type Supply = Size

inline fn as_fact(term: Term) -> Supply { 3 * Int(term.slot()) + Int(term.is_held()) }

inline fn as_place(slot: Slot) -> Supply { 3 * Int(slot) + 2 }

// A link that's usable. Its first `needs_met` needs have been supplied.
data Parked { place: Place, needs_met: u32 = 0, older: u32 = 0 }

type Search {
  // The links that have opened, by round and then oldest first.
  opened: List<Place> = [],

  // For each supply, how many links had opened when it was first supplied. So it's credited to the
  // last of those, or to none in round 0.
  credits: List<u32?>,

  // Each supply has a chain of the links that wait for it. A chain's numbers are an index in
  // `parked` plus 1, and it ends at 0.
  newest_parked: List<u32>,
  parked: List<Parked> = [],

  // The links that open in the next round.
  ready: List<Place> = [],
}

// Returns a search that has finished round 0.
fn Search.new(heap: Heap) -> Search {
  claim result.is_sound(heap)

  var credits = List<u32?>.filled(3 * heap.things.size(), none)
  for slot in 0..Slot(heap.things.size()) {
    invariant are_credited(heap, credits, [])

    is_held = heap.held.has(slot)
    credits[as_fact(Term.about(slot, is_held))] = 0
    if is_held or slot == heap.here or slot == player_slot { credits[as_place(slot)] = 0 }
  }

  var search = Search { credits, newest_parked: List.filled(credits.size, 0) }
  for number, page in heap.links.pages {
    invariant search.is_sound(heap)

    for index in 0..page.size() {
      if not page.is_usable(index) { continue }
      search.parked.push(Parked { place: Place { page: u32(number), index: u16(index) } })
      search.advance(heap, u32(search.parked.size))
    }
  }

  search
}

fn Search.open_round(edit self, heap: Heap) {
  proved require @is_sound(heap)
  claim @is_sound(heap)

  var round = @ready.take()
  round.sort_by(place => (place.page, place.index))
  for place in round {
    invariant @is_sound(heap)
      and every other in round { is_met(heap, @credits, other, @opened.size) }

    @open(heap, place)
  }
}

fn Search.open(edit self, heap: Heap, place: Place) {
  proved require @is_sound(heap) and is_met(heap, @credits, place, @opened.size)
  claim @is_sound(heap)
    and @opened == old @opened + [place]
    and keeps_credits(old @credits, @credits)

  @opened.push(place)
  page = heap.links.pages[place.page]
  @supply(heap, as_place(page.to.at(place.index)))
  for at in page.effects.start(place.index)..page.effects.end(place.index) {
    effect = page.effects.term(at)
    prove page.effects.lists(place.index, at)
    @supply(heap, as_fact(effect))
    if effect.is_held() { @supply(heap, as_place(effect.slot())) }
  }
}

// Credits the link that opened last, unless an earlier one has the credit.
fn Search.supply(edit self, heap: Heap, supply: Supply) {
  proved require @is_sound(heap) and @opened.last() is some(last) and supplies(heap, last, supply)
  claim @is_sound(heap) and @opened == old @opened and keeps_credits(old @credits, @credits)

  if @credits[supply] is not none { return }
  @credits[supply] = u32(@opened.size)
  var number = @newest_parked[supply]
  while number != 0 {
    older = @parked[number - 1].older
    @advance(heap, number)
    number = older
  }
}

// Tests a link from where it left off, and either parks it or makes it ready.
fn Search.advance(edit self, heap: Heap, number: u32) {
  proved require @is_sound(heap)
  claim @is_sound(heap)

  Parked { place, needs_met, .. } = @parked[number - 1]
  page = heap.links.pages[place.page]
  from = as_place(page.from.at(place.index))
  if @credits[from] is none { return @park(number, from) }

  start = page.needs.start(place.index)
  for at in start + needs_met..page.needs.end(place.index) {
    invariant are_met_before(@credits, page, place.index, at, @opened.size)

    need = as_fact(page.needs.term(at))
    if @credits[need] is none {
      @parked[number - 1].needs_met = at - start
      return @park(number, need)
    }
  }

  @ready.push(place)
}

inline fn Search.park(edit self, number: u32, on: Supply) {
  @parked[number - 1].older = replace(edit @newest_parked[on], number)
}

// A link only needs what earlier ones supplied, so one pass from the last finds the whole route.
fn Search.trace_back(self, heap: Heap, slot: Slot) -> List<Leg> {
  proved require @is_sound(heap) and is_credited(@credits, as_place(slot), @opened.size)
  claim is_in_order(heap, result, slot)

  var wanted = BitSet.of([as_place(slot)]), legs = List<Leg>()
  for n in reverse 0..@opened.size {
    invariant every supply: Int {
      if wanted.has(supply) { is_credited(@credits, supply, n) }
    }

    // Whatever the legs so far need is still wanted, or is said by a leg that comes before them.
    invariant are_traced(heap, legs, wanted, slot)

    leg = @leg_at(heap, n, edit wanted)
    if not leg.has_move and leg.effects.is_empty() { continue }
    want_demands(heap, leg.place, edit wanted)
    legs.push(leg)
  }

  spec backward = legs
  legs.reverse()
  proof traced_is_in_order(heap, backward, legs, wanted, slot)
  legs
}

// Crosses off all that's wanted of the link at an index in `opened`.
fn Search.leg_at(self, heap: Heap, n: Size, edit wanted: BitSet) -> Leg {
  proved require @is_sound(heap) and n < @opened.size
  claim result.place == @opened[n] and result.is_true(heap)
  claim every supply: Int {
    if wanted.has(supply) {
      (old wanted).has(supply) and @credits.get(supply) != some(u32.of(n + 1))
    } else {
      not (old wanted).has(supply) or result.says(heap, supply)
    }
  }

  place = @opened[n]
  page = heap.links.pages[place.page]
  has_move = @cross_off(edit wanted, as_place(page.to.at(place.index)), n)
  var leg = Leg { place, has_move, effects: [] }
  for at in page.effects.start(place.index)..page.effects.end(place.index) {
    invariant every supply: Int {
      if wanted.has(supply) {
        (old wanted).has(supply)
      } else {
        not (old wanted).has(supply) or leg.says(heap, supply)
      }
    }

    invariant every supply: Int {
      if wanted.has(supply) and @credits.get(supply) == some(u32.of(n + 1)) {
        not moves_to(heap, place, supply) and every done: Int {
          if page.effects.lists(place.index, done) and done < at {
            not gives(page.effects.value(done), supply)
          }
        }
      }
    }

    effect = page.effects.term(at)
    is_for_fact = @cross_off(edit wanted, as_fact(effect), n)
    is_for_place = effect.is_held() and @cross_off(edit wanted, as_place(effect.slot()), n)
    if is_for_fact or is_for_place { leg.effects.push(effect) }
  }

  leg
}

fn want_demands(heap: Heap, place: Place, edit wanted: BitSet) {
  claim every supply: Int {
    wanted.has(supply) == ((old wanted).has(supply) or demands(heap, place, supply))
  }

  page = heap.links.pages[place.page]
  wanted.add(as_place(page.from.at(place.index)))
  for at in page.needs.start(place.index)..page.needs.end(place.index) {
    invariant every supply: Int {
      wanted.has(supply)
        == ((old wanted).has(supply)
          or supply == as_place(page.from.value(place.index))
          or any done: Int {
            page.needs.lists(place.index, done)
              and done < at
              and supply == as_fact(page.needs.value(done))
          })
    }

    wanted.add(as_fact(page.needs.term(at)))
  }
}

// Returns true, once, if a supply is wanted and is credited to the link at this index in `opened`.
inline fn Search.cross_off(self, edit wanted: BitSet, supply: Supply, index: Int) -> Bool {
  @credits[supply] == u32(index + 1) and wanted.remove(supply)
}
