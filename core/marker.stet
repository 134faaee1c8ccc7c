// Opens each link that can be, and parks the others until they can.
//
// A link waits for two kinds of thing: for the place that it leaves to be marked, and for its needs
// to be obtainable. It's parked on the first that it lacks, and resumed when that changes. So the
// links can be taken in any order. Authors mostly link a place before what lies beyond it, so the
// order that they're stored in is the one that parks fewest, and it reads memory straight through.
//
// The claims here all say that nothing is marked unless it's earned, as earned.stet defines that.

import ./earned {
  are_earned, gives_what_is_earned, is_earned, joins_earned, links_pass_it_on, must_keep,
  must_obtain, must_open, passes_it_on,
}
import ./heap { Heap }
import ./links { LinkPage, Place, unusable_flags }
import ./page { page_size }
import ./term { Term, UnpackedTerms }
import ./things { Slot, player_slot }

// While marking, each thing has a byte of these.
pub const kept_bit: u8 = 1
pub const can_lack_bit: u8 = 2
pub const can_hold_bit: u8 = 4
const awaited_bit: u8 = 8  // Links are parked on it.

inline fn bit_needed(need: Term) -> u8 { can_lack_bit << u8(need.is_held()) }

inline fn bits_given(effect: Term) -> u8 {
  if effect.is_held() { can_hold_bit | kept_bit } else { can_lack_bit }
}

// Parking a link and resuming it costs about ten times as much as trying it again. So a page is
// tried several times first, and these limits keep the time linear. They change no answer.
const retries_in_a_scan = 2
const early_scans = 3
const final_rounds = 8

// A page that's been set aside, since much of it is blocked.
data Aside { page: Int, scans: Int }

// Marks all that the pages with these numbers lead to from what's marked. Returns those of them
// that have no link left to open.
pub fn run(heap: Heap, numbers: [Int], edit states: List<u8>) -> List<Int> {
  spec was_earned = are_earned(heap, old states)
  claim if was_earned { are_earned(heap, states) }

  pages = heap.links.pages[..]
  var marker = Marker.new(states.take(), pages.size), aside = List<Aside>(), deferred = List<Int>()

  // The way into a chapter is often linked after its rooms, so whenever a page opens something we
  // go back over those that were set aside.
  for page in numbers {
    invariant if was_earned { marker.is_sound(heap) }

    outcome = marker.scan(heap, page, may_set_aside: true)
    for earlier in if outcome is :nothing_opened { [] } else { aside.take() } {
      if earlier.scans == early_scans {
        deferred.push(earlier.page)
      } else if marker.scan(heap, earlier.page, may_set_aside: true) is not :done {
        aside.push(Aside { page: earlier.page, scans: earlier.scans + 1 })
      }
    }

    if outcome is not :done { aside.push(Aside { page, scans: 1 }) }
  }

  // If no page that's left leaves a marked thing, they're all garbage, and needn't be read.
  for earlier in aside { deferred.push(earlier.page) }
  for round in 0..=final_rounds {
    invariant if was_earned { marker.is_sound(heap) }

    count_before = deferred.size
    deferred.retain(page => {
      if round < final_rounds and not marker.may_leave_marks(pages[page]) { return true }
      _ = marker.scan(heap, page, may_set_aside: false)
      false
    })

    if deferred.size == count_before { break }
  }

  marker.forget_parked(proof_only(heap))
  states = marker.states.take()
  numbers.filter(page => marker.unopened[page] == 0)
}

// A link that's waiting. Its first `needs_met` needs are obtainable.
data Parked {
  place: Place,
  needs_met: u32 = 0,
  older: u32 = 0,

  // Where it leaves and leads, if it has no needs or effects. It can then be opened without reading
  // its page, which would miss the cache. Otherwise these are player_slot.
  plain_from: Slot = player_slot,
  plain_to: Slot = player_slot,
}

// What's remembered about a parked link is true.
spec fn Parked.is_sound(self, heap: Heap) -> Bool {
  (@plain_to == player_slot or not must_keep(heap, @plain_from) or must_keep(heap, @plain_to))
    and if heap.links.pages.get(@place.page) is some(page) {
      are_met_before(heap, page, @place.index, page.needs.first(@place.index) + @needs_met)
    }
}

spec fn are_met_before(heap: Heap, page: LinkPage, index: Int, end: Int) -> Bool {
  every at: Int {
    if page.needs.lists(index, at) and at < end { must_obtain(heap, page.needs.value(at)) }
  }
}

type Marker {
  states: List<u8>,

  // The awaited things that have changed, and whose parked links haven't been resumed yet.
  woken: List<Slot> = [],

  // Each thing has a chain of the links that wait for it. A chain's numbers are an index in
  // `parked` plus 1, and it ends at 0. The chains' heads come in blocks, which are made as needed.
  newest_parked: List<List<u32>>,
  parked: List<Parked> = [],

  // How many of each page's links are parked, or 1 if it has yet to be scanned.
  unopened: List<Int>,

  // The indexes of the links that the current scan couldn't open.
  blocked: List<u16> = [],
}

spec fn Marker.is_sound(self, heap: Heap) -> Bool {
  are_earned(heap, @states) and every parked in @parked { parked.is_sound(heap) }
}

const heads_in_block = 1024

fn Marker.new(take states: List<u8>, page_count: Size) -> Marker {
  newest_parked = List.filled(states.size.ceil_div(heads_in_block), List<u32>())
  Marker { states, newest_parked, unopened: List.filled(page_count, 1) }
}

// Returns false only if none of a page's links leaves a marked thing.
simd fn Marker.may_leave_marks(self, page: LinkPage) -> Bool {
  (low, high) = page.from.bounds() else return false
  states = @states[..]
  if high - low < 1 << 16 and not states[low..high + 1].any(state => state & kept_bit != 0) {
    return false
  }

  states[page.from.at(0)] & kept_bit != 0
    or page.from.list().any(from => states[from] & kept_bit != 0)
}

type Outcome = done | mostly_blocked | nothing_opened

// Opens what it can of a page's links, and parks the rest unless it sets the page aside.
fn Marker.scan(edit self, heap: Heap, number: Int, may_set_aside: Bool) -> Outcome {
  claim if (old self).is_sound(heap) { @is_sound(heap) }

  page = heap.links.pages[number]
  proof links_pass_it_on(heap, number)
  if may_set_aside and not @may_leave_marks(page) { return :nothing_opened }
  @blocked.clear()
  open_links(page, edit @states, edit @woken, edit @blocked, proof_only(heap))

  if may_set_aside and @blocked.size == page.size() { return :nothing_opened }
  is_set_aside = may_set_aside and @blocked.size > page_size / 8
  if not is_set_aside {
    @unopened[number] = 0
    for index in @blocked.take() {
      invariant if (old self).is_sound(heap) { @is_sound(heap) }

      @parked.push(Parked { place: Place { page: u32(number), index } })
      @advance(heap, u32(@parked.size))
    }
  }

  @resume_woken(heap)
  if is_set_aside { :mostly_blocked } else { :done }
}

inline fn unawaited(state: u8) -> u8 {
  claim result & kept_bit == state & kept_bit
    and result & can_lack_bit == state & can_lack_bit
    and result & can_hold_bit == state & can_hold_bit

  state & ~awaited_bit
}

inline fn raise(
  edit states: [u8],
  edit woken: List<Slot>,
  slot: Slot,
  bits: u8,
  heap: ProofOnly<Heap>,
) {
  claim if are_earned(heap, old states) and is_earned(heap, slot, bits) { are_earned(heap, states) }

  state = states[slot]
  proof joins_earned(heap, slot, state, bits)  // Without this, an importer's search gives up.
  states[slot] = state | bits
  if state & awaited_bit != 0 and state & bits != bits {
    states[slot] = unawaited(states[slot])
    woken.push(slot)
  }
}

// A page's links, in the form that's fastest to read.
data Unpacked {
  // These are the unusable flags and terms_flag. A plain link has none.
  flags: List<u8>,
  from: List<Slot>,
  to: List<Slot>,
  needs: UnpackedTerms = UnpackedTerms { ends: [], terms: [] },
  effects: UnpackedTerms = UnpackedTerms { ends: [], terms: [] },
}

const terms_flag: u8 = 0x80

spec fn Unpacked.stands_for(self, page: LinkPage) -> Bool {
  @from == page.from.numbers()
    and @to == page.to.numbers()
    and @flags.size == page.flags.size
    and (every index, flags in @flags {
      (flags & unusable_flags == 0) == page.is_usable(index)
        and (flags != 0 or every at: Int { not page.needs.lists(index, at) })
    })
    and if page.needs.terms.numbers().size + page.effects.terms.numbers().size > 0 {
      @needs.stands_for(page.needs) and @effects.stands_for(page.effects)
    } else {
      @needs.ends.size == 0
    }
}

simd fn unpack(page: LinkPage) -> Unpacked {
  claim result.stands_for(page)

  var links = Unpacked {
    flags: page.flags.map(flags => flags & unusable_flags),
    from: page.from.list(),
    to: page.to.list(),
  }

  prove every index, flags in links.flags {
    flags & unusable_flags == page.flags[index] & unusable_flags
  }

  if page.term_count() > 0 {
    links.needs = page.needs.unpacked()
    links.effects = page.effects.unpacked()
    flag_terms(edit links.flags, links.needs.ends, links.effects.ends)
  }

  links
}

inline fn flag_terms(edit flags: [u8], need_ends: [u32], effect_ends: [u32]) {
  require need_ends.size == flags.size, effect_ends.size == flags.size, flags.size > 0
  claim every i, flag in flags { is_flagged((old flags)[i], flag, need_ends, i) }

  flags[0] |= terms_flag
  for i in 1..flags.size {
    invariant every k in 0..i { is_flagged((old flags)[k], flags[k], need_ends, k) }
    invariant every k in i..flags.size { flags[k] == (old flags)[k] }

    counts = (need_ends[i] ^ need_ends[i - 1]) | (effect_ends[i] ^ effect_ends[i - 1])
    flags[i] |= if counts == 0 { 0 } else { terms_flag }
  }
}

spec fn is_flagged(before: u8, after: u8, need_ends: [u32], index: Int) -> Bool {
  after & unusable_flags == before & unusable_flags
    and (after != 0 or (index > 0 and need_ends.get(index) == need_ends.get(index - 1)))
}

// Opens links from `start` on, and returns the index of the first that isn't plain, is blocked or
// would wake others. With no call in it, this loop keeps all that it needs in registers.
fn open_plain_run(
  flags: [u8],
  from: [Slot],
  to: [Slot],
  start: Size,
  edit states: [u8],
  heap: ProofOnly<Heap>,
) -> Size {
  require from.size == flags.size, to.size == flags.size
  spec was_earned = are_earned(heap, old states) and every index, flag in flags {
    if flag == 0 and index < min(from.size, to.size) and must_keep(heap, from[index]) {
      must_keep(heap, to[index])
    }
  }

  claim if was_earned { are_earned(heap, states) }

  for index in start..flags.size {
    invariant if was_earned { are_earned(heap, states) }

    if flags[index] != 0 or states[from[index]] & kept_bit == 0 { return index }
    state = states[to[index]]
    if state & awaited_bit != 0 { return index }
    states[to[index]] = state | kept_bit
  }

  flags.size
}

inline fn try_open(
  links: Unpacked,
  index: Int,
  edit states: [u8],
  edit woken: List<Slot>,
  page: ProofOnly<LinkPage>,
  heap: ProofOnly<Heap>,
) -> Bool {
  spec was_earned =
    are_earned(heap, old states) and links.stands_for(page) and passes_it_on(heap, page)
  claim if was_earned { are_earned(heap, states) }

  if states[links.from[index]] & kept_bit == 0 { return false }
  flags = links.flags[index]
  if flags & unusable_flags != 0 { return true }
  if flags != 0 {
    for at in links.needs.start(index)..links.needs.ends[index] {
      invariant if was_earned { are_met_before(heap, page, index, at) }

      need = Term(links.needs.terms[at])
      if states[need.slot()] & bit_needed(need) == 0 { return false }
    }

    prove if was_earned { must_open(heap, page, index) }
    for at in links.effects.start(index)..links.effects.ends[index] {
      invariant if was_earned { are_earned(heap, states) }

      prove if was_earned and links.effects.terms.size > at { page.effects.lists(index, at) }
      effect = Term(links.effects.terms[at])
      prove if was_earned { is_earned(heap, effect.slot(), bits_given(effect)) }
      raise(edit states, edit woken, effect.slot(), bits_given(effect), heap)
    }
  }

  raise(edit states, edit woken, links.to[index], kept_bit, heap)
  true
}

fn open_links(
  page: LinkPage,
  edit states: [u8],
  edit woken: List<Slot>,
  edit blocked: List<u16>,
  heap: ProofOnly<Heap>,
) {
  spec was_earned = are_earned(heap, old states) and passes_it_on(heap, page)
  claim if was_earned { are_earned(heap, states) }

  links = unpack(page)
  origin: ProofOnly<LinkPage> = proof_only(page)

  var index: Size = 0
  loop {
    invariant if was_earned { are_earned(heap, states) }

    index = open_plain_run(links.flags, links.from, links.to, index, edit states, heap)
    if index == links.flags.size { break }
    if not try_open(links, index, edit states, edit woken, origin, heap) {
      blocked.push(u16(index))
    }

    index += 1
  }

  var tried = page.size()
  for _ in 0..retries_in_a_scan {
    if blocked.size == tried { break }
    tried = blocked.size
    blocked.retain(at => not try_open(links, at, edit states, edit woken, origin, heap))
  }
}

// Tests a parked link from where it left off, and either parks it again or opens it.
fn Marker.advance(edit self, heap: Heap, number: u32) {
  spec was_sound = (old self).is_sound(heap)
  claim if was_sound { @is_sound(heap) }

  Parked { place, needs_met, .. } = @parked[number - 1]
  page = heap.links.pages[place.page]
  index = place.index
  proof links_pass_it_on(heap, place.page)
  if not page.is_usable(index) { return }
  from = page.from.at(index)
  start = page.needs.start(index)
  if @states[from] & kept_bit == 0 {
    if start == page.needs.end(index) and page.effects.start(index) == page.effects.end(index) {
      @parked[number - 1].plain_from = from
      @parked[number - 1].plain_to = page.to.at(index)
    }

    return @park(number, from, proof_only(heap))
  }

  for at in start + needs_met..page.needs.end(index) {
    invariant if was_sound { are_met_before(heap, page, index, at) }

    need = page.needs.term(at)
    if @states[need.slot()] & bit_needed(need) == 0 {
      @parked[number - 1].needs_met = at - start
      return @park(number, need.slot(), proof_only(heap))
    }
  }

  prove if was_sound { must_open(heap, page, index) }
  raise(edit @states, edit @woken, page.to.at(index), kept_bit, proof_only(heap))
  for at in page.effects.start(index)..page.effects.end(index) {
    invariant if was_sound { are_earned(heap, @states) }

    effect = page.effects.term(at)
    raise(edit @states, edit @woken, effect.slot(), bits_given(effect), proof_only(heap))
  }
}

inline fn Marker.park(edit self, number: u32, on: Slot, heap: ProofOnly<Heap>) {
  claim if (old self).is_sound(heap) { @is_sound(heap) }

  edit heads = @newest_parked[on / heads_in_block]
  if heads.is_empty() { heads.grow_to(heads_in_block, 0) }
  edit parked = @parked[number - 1]
  parked.older = replace(edit heads[on % heads_in_block], number)
  @unopened[parked.place.page] += 1
  @states[on] |= awaited_bit
}

fn Marker.forget_parked(edit self, heap: ProofOnly<Heap>) {
  claim if are_earned(heap, old @states) { are_earned(heap, @states) }

  for block, heads in @newest_parked {
    invariant if are_earned(heap, old @states) { are_earned(heap, @states) }

    if heads.is_empty() { continue }
    start = block * heads_in_block
    for slot in start..min(start + heads_in_block, @states.size) {
      @states[slot] = unawaited(@states[slot])
    }
  }
}

// A thing wakes its links at most twice: when it's marked, and when it becomes changeable. Either
// way it's marked by then.
fn Marker.resume_woken(edit self, heap: Heap) {
  claim if (old self).is_sound(heap) { @is_sound(heap) }

  var next = 0
  while @woken.get(next) is some(slot) {
    invariant if (old self).is_sound(heap) { @is_sound(heap) }

    next += 1
    var number = replace(edit @newest_parked[slot / heads_in_block][slot % heads_in_block], 0)
    while number != 0 {
      Parked { place, older, plain_from, plain_to, .. } = @parked[number - 1]
      @unopened[place.page] -= 1

      // A plain link's place is the thing that woke it. Testing that here spares the proof from
      // following the chains.
      if plain_to == player_slot or @states[plain_from] & kept_bit == 0 {
        @advance(heap, number)
      } else {
        raise(edit @states, edit @woken, plain_to, kept_bit, proof_only(heap))
      }

      number = older
    }
  }

  @woken.clear()
}
