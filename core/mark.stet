// Finds all that the player might still reach.
//
// The exact answer depends on the order of their moves, and can take exponential time to find. So
// marking supposes that a fact, once it can be made true, is true whenever it's needed. That errs
// only toward keeping things. Nothing is supposed before a marked link provides it, which is why a
// key behind its own door opens nothing.
//
// A link waits for two kinds of thing: for the place that it leaves to be marked, and for its needs
// to be obtainable. It's parked on the first that it lacks, and resumed when that changes. So the
// links can be taken in any order. Authors mostly link a place before what lies beyond it, so the
// order that they're stored in is the one that parks fewest, and it reads memory straight through.

import bitset { BitSet }
import hint
import masks
import ./heap { Heap }
import ./links { LinkPage, Place, unusable_flags }
import ./play
import ./term { Term }
import ./things { Slot, player_slot }

pub data Marks {
  // The things that the player might be at or hold.
  kept: BitSet,

  // The things that they hold and might lose, or lack and might gain.
  changeable: BitSet,
}

pub inline fn Marks.is_obtainable(self, held: BitSet, term: Term) -> Bool {
  @changeable.has(term.slot()) or play.is_true(held, term)
}

// While marking, each thing has a byte of these.
const kept_bit: u8 = 1
const can_lack_bit: u8 = 2
const can_hold_bit: u8 = 4
const awaited_bit: u8 = 8  // Links are parked on it.

inline fn bit_needed(need: Term) -> u8 { can_lack_bit << u8(need.is_held()) }

inline fn bits_given(effect: Term) -> u8 {
  if effect.is_held() { can_hold_bit | kept_bit } else { can_lack_bit }
}

// Parking a link and resuming it costs about ten times as much as trying it again. So a page is
// tried several times first, and these limits keep the time linear. They change no answer.
const retries_in_a_scan = 2
const early_scans = 3
const late_rounds = 8

// A page that's been set aside, since much of it is blocked.
data Aside { page: Int, scans: Int }

// Takes time in proportion to the things, links and terms.
pub fn mark(heap: Heap) -> Marks {
  pages = heap.links.pages[..]
  var marker = Marker.new(heap), aside = List<Aside>(), late = List<Int>()

  // The way into a chapter is often linked after its rooms, so whenever a page opens something we
  // go back over those that were set aside.
  for page in 0..pages.size {
    outcome = marker.scan(pages, page, may_set_aside: true)
    if outcome is not :done { aside.push(Aside { page, scans: 1 }) }
    if outcome is :nothing_opened { continue }
    for earlier in aside.take() {
      if earlier.scans == early_scans {
        late.push(earlier.page)
      } else if marker.scan(pages, earlier.page, may_set_aside: true) is not :done {
        aside.push(Aside { page: earlier.page, scans: earlier.scans + 1 })
      }
    }
  }

  // If no page that's left leaves a marked thing, they're all garbage, and needn't be read.
  for earlier in aside { late.push(earlier.page) }
  for round in 0..=late_rounds {
    count_before = late.size
    late.retain(page => {
      if round < late_rounds and not marker.may_leave_marks(pages[page]) { return true }
      _ = marker.scan(pages, page, may_set_aside: false)
      false
    })

    if late.size == count_before { break }
  }

  marks_from(marker.states)
}

simd fn marks_from(states: [u8]) -> Marks {
  var kept = List<u64>(), changeable = List<u64>()
  both = can_lack_bit | can_hold_bit
  for at in 0..states.size by 64 {
    block = states[at..at + 64]
    kept.push(masks.bitmask_x64(lane => block[lane] & kept_bit != 0))
    changeable.push(masks.bitmask_x64(lane => block[lane] & both == both))
  }

  Marks { kept: BitSet.of_words(kept), changeable: BitSet.of_words(changeable) }
}

// A link that's waiting. Its first `needs_met` needs are obtainable.
data Parked { place: Place, needs_met: u32, older: u32 }

type Marker {
  // This is padded to a multiple of 64.
  states: List<u8>,

  // The awaited things that have changed, and whose parked links haven't been resumed yet.
  woken: List<Slot> = [],

  // Each thing has a chain of the links that wait for it. A chain's numbers are an index in
  // `parked` plus 1, and it ends at 0.
  newest_parked: List<u32>,
  parked: List<Parked> = [],

  // The indexes of the links that the current scan couldn't open.
  blocked: List<u16> = [],
}

fn Marker.new(heap: Heap) -> Marker {
  size = heap.things.size()
  var states = List.filled(size.round_up(64), can_lack_bit)
  for slot in heap.held.iter() { states[slot] = kept_bit | can_hold_bit }
  states[player_slot] |= kept_bit
  states[heap.here] |= kept_bit
  Marker { states, newest_parked: List.filled(size, 0) }
}

// Returns false only if none of a page's links leaves a marked thing.
simd fn Marker.may_leave_marks(self, page: LinkPage) -> Bool {
  (low, high) = page.from.bounds() else return false
  if high - low >= 1 << 16 { return true }  // To look would take longer than a scan.
  @states[low..high + 1].any(state => state & kept_bit != 0)
}

type Outcome = done | mostly_blocked | nothing_opened

// Opens what it can of a page's links, and parks the rest unless it sets the page aside.
fn Marker.scan(edit self, pages: [LinkPage], number: Int, may_set_aside: Bool) -> Outcome {
  page = pages[number]
  if may_set_aside and not @may_leave_marks(page) { return :nothing_opened }
  @blocked.clear()
  if page.term_count() == 0 {
    open_plain_links(page, edit @states, edit @woken, edit @blocked)
  } else {
    open_links(page, edit @states, edit @woken, edit @blocked)
  }

  if may_set_aside and @blocked.size == page.size() { return :nothing_opened }
  is_set_aside = may_set_aside and @blocked.size > page.size() / 8
  if not is_set_aside {
    for index in @blocked.take() {
      @parked.push(Parked { place: Place { page: u32(number), index }, needs_met: 0, older: 0 })
      @advance(page, u32(@parked.size))
    }
  }

  @resume_woken(pages)
  if is_set_aside { :mostly_blocked } else { :done }
}

inline fn raise(edit states: [u8], edit woken: List<Slot>, slot: Slot, bits: u8) {
  state = states[slot]
  states[slot] = state | bits
  if state & awaited_bit != 0 and state & bits != bits {
    hint.cold_path()
    states[slot] &= ~awaited_bit
    woken.push(slot)
  }
}

// Calls try_open with each index, and again with those that stay blocked while that's paying off.
inline fn try_each(size: Int, edit blocked: List<u16>, try_open: fn(Int) -> Bool) {
  for index in 0..size {
    if not try_open(index) { blocked.push(u16(index)) }
  }

  var tried = size
  for _ in 0..retries_in_a_scan {
    if blocked.size == tried { break }
    tried = blocked.size
    blocked.retain(index => not try_open(index))
  }
}

// This is open_links for a page that has no needs or effects.
fn open_plain_links(
  page: LinkPage,
  edit states: [u8],
  edit woken: List<Slot>,
  edit blocked: List<u16>,
) {
  (from, to, flags) = (page.from.list(), page.to.list(), page.flags[..])
  try_each(flags.size, edit blocked, index => {
    if states[from[index]] & kept_bit == 0 { return false }
    if flags[index] & unusable_flags == 0 { raise(edit states, edit woken, to[index], kept_bit) }
    true
  })
}

fn open_links(page: LinkPage, edit states: [u8], edit woken: List<Slot>, edit blocked: List<u16>) {
  (from, to, flags) = (page.from.list(), page.to.list(), page.flags[..])
  (needs, effects) = (page.needs.unpacked(), page.effects.unpacked())
  try_each(flags.size, edit blocked, index => {
    if states[from[index]] & kept_bit == 0 { return false }
    if flags[index] & unusable_flags != 0 { return true }
    for need in needs.of(index) {
      if states[Term(need).slot()] & bit_needed(Term(need)) == 0 { return false }
    }

    raise(edit states, edit woken, to[index], kept_bit)
    for effect in effects.of(index) {
      raise(edit states, edit woken, Term(effect).slot(), bits_given(Term(effect)))
    }

    true
  })
}

// Tests a parked link from where it left off, and either parks it again or opens it.
fn Marker.advance(edit self, page: LinkPage, number: u32) {
  Parked { place: Place { index, .. }, needs_met, .. } = @parked[number - 1]
  if not page.is_usable(index) { return }
  from = page.from.at(index)
  if @states[from] & kept_bit == 0 { return @park(number, from) }

  start = page.needs.start(index)
  for at in start + needs_met..page.needs.end(index) {
    need = page.needs.term(at)
    if @states[need.slot()] & bit_needed(need) == 0 {
      @parked[number - 1].needs_met = at - start
      return @park(number, need.slot())
    }
  }

  raise(edit @states, edit @woken, page.to.at(index), kept_bit)
  for at in page.effects.start(index)..page.effects.end(index) {
    effect = page.effects.term(at)
    raise(edit @states, edit @woken, effect.slot(), bits_given(effect))
  }
}

inline fn Marker.park(edit self, number: u32, on: Slot) {
  @parked[number - 1].older = replace(edit @newest_parked[on], number)
  @states[on] |= awaited_bit
}

// A thing changes at most twice: when it's marked, and when it becomes changeable.
fn Marker.resume_woken(edit self, pages: [LinkPage]) {
  var next = 0
  while @woken.get(next) is some(slot) {
    next += 1
    var number = replace(edit @newest_parked[slot], 0)
    while number != 0 {
      Parked { place, older, .. } = @parked[number - 1]
      @advance(pages[place.page], number)
      number = older
    }
  }

  @woken.clear()
}
