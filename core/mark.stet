// Finds all that the player might still reach.
//
// The exact answer depends on the order of their moves, and can take exponential time to find. So
// marking supposes that a fact, once it can be made true, is true whenever it's needed. That errs
// only toward keeping things. Nothing is supposed before a marked link provides it, which is why a
// key behind its own door opens nothing.
//
// A link waits for two kinds of thing: for the place that it leaves to be marked, and for its needs
// to be obtainable. It's parked on the first that it lacks, and resumed when that changes. So the
// links can be taken in any order. Authors mostly link a place before what lies beyond it, so the
// order that they're stored in is the one that parks fewest, and it reads memory straight through.

import bitset { BitSet }
import hint
import masks
import ./heap { Heap }
import ./links { LinkPage, Place, unusable_flags }
import ./play
import ./page { page_size }
import ./term { Term, UnpackedTerms }
import ./things { Slot, player_slot }

pub data Marks {
  // The things that the player might be at or hold.
  kept: BitSet,

  // The things that they hold and might lose, or lack and might gain.
  changeable: BitSet,
}

pub inline fn Marks.is_obtainable(self, held: BitSet, term: Term) -> Bool {
  @changeable.has(term.slot()) or play.is_true(held, term)
}

// While marking, each thing has a byte of these.
const kept_bit: u8 = 1
const can_lack_bit: u8 = 2
const can_hold_bit: u8 = 4
const awaited_bit: u8 = 8  // Links are parked on it.

inline fn bit_needed(need: Term) -> u8 { can_lack_bit << u8(need.is_held()) }

inline fn bits_given(effect: Term) -> u8 {
  if effect.is_held() { can_hold_bit | kept_bit } else { can_lack_bit }
}

// Parking a link and resuming it costs about ten times as much as trying it again. So a page is
// tried several times first, and these limits keep the time linear. They change no answer.
const retries_in_a_scan = 2
const early_scans = 3
const late_rounds = 8

// A page that's been set aside, since much of it is blocked.
data Aside { page: Int, scans: Int }

// Takes time in proportion to the things, links and terms.
pub fn mark(heap: Heap) -> Marks {
  pages = heap.links.pages[..]
  var marker = Marker.new(heap), aside = List<Aside>(), late = List<Int>()

  // The way into a chapter is often linked after its rooms, so whenever a page opens something we
  // go back over those that were set aside.
  for page in 0..pages.size {
    outcome = marker.scan(pages, page, may_set_aside: true)
    for earlier in if outcome is :nothing_opened { [] } else { aside.take() } {
      if earlier.scans == early_scans {
        late.push(earlier.page)
      } else if marker.scan(pages, earlier.page, may_set_aside: true) is not :done {
        aside.push(Aside { page: earlier.page, scans: earlier.scans + 1 })
      }
    }

    if outcome is not :done { aside.push(Aside { page, scans: 1 }) }
  }

  // If no page that's left leaves a marked thing, they're all garbage, and needn't be read.
  for earlier in aside { late.push(earlier.page) }
  for round in 0..=late_rounds {
    count_before = late.size
    late.retain(page => {
      if round < late_rounds and not marker.may_leave_marks(pages[page]) { return true }
      _ = marker.scan(pages, page, may_set_aside: false)
      false
    })

    if late.size == count_before { break }
  }

  marks_from(marker.states)
}

simd fn marks_from(states: [u8]) -> Marks {
  var kept = List<u64>(), changeable = List<u64>()
  both = can_lack_bit | can_hold_bit
  for at in 0..states.size by 64 {
    block = states[at..at + 64]
    kept.push(masks.bitmask_x64(lane => block[lane] & kept_bit != 0))
    changeable.push(masks.bitmask_x64(lane => block[lane] & both == both))
  }

  Marks { kept: BitSet.of_words(kept), changeable: BitSet.of_words(changeable) }
}

// A link that's waiting. Its first `needs_met` needs are obtainable.
data Parked { place: Place, needs_met: u32, older: u32 }

type Marker {
  // This is padded to a multiple of 64.
  states: List<u8>,

  // The awaited things that have changed, and whose parked links haven't been resumed yet.
  woken: List<Slot> = [],

  // Each thing has a chain of the links that wait for it. A chain's numbers are an index in
  // `parked` plus 1, and it ends at 0.
  newest_parked: List<u32>,
  parked: List<Parked> = [],

  // The indexes of the links that the current scan couldn't open.
  blocked: List<u16> = [],
}

fn Marker.new(heap: Heap) -> Marker {
  size = heap.things.size()
  var states = List.filled(size.round_up(64), can_lack_bit)
  for slot in heap.held.iter() { states[slot] = kept_bit | can_hold_bit }
  states[player_slot] |= kept_bit
  states[heap.here] |= kept_bit
  Marker { states, newest_parked: List.filled(size, 0) }
}

// Returns false only if none of a page's links leaves a marked thing.
simd fn Marker.may_leave_marks(self, page: LinkPage) -> Bool {
  (low, high) = page.from.bounds() else return false
  states = @states[..]
  if high - low < 1 << 16 and not states[low..high + 1].any(state => state & kept_bit != 0) {
    return false
  }

  states[page.from.at(0)] & kept_bit != 0
    or page.from.list().any(from => states[from] & kept_bit != 0)
}

type Outcome = done | mostly_blocked | nothing_opened

// Opens what it can of a page's links, and parks the rest unless it sets the page aside.
fn Marker.scan(edit self, pages: [LinkPage], number: Int, may_set_aside: Bool) -> Outcome {
  page = pages[number]
  if may_set_aside and not @may_leave_marks(page) { return :nothing_opened }
  @blocked.clear()
  open_links(page, edit @states, edit @woken, edit @blocked)

  if may_set_aside and @blocked.size == page.size() { return :nothing_opened }
  is_set_aside = may_set_aside and @blocked.size > page_size / 8
  if not is_set_aside {
    for index in @blocked.take() {
      @parked.push(Parked { place: Place { page: u32(number), index }, needs_met: 0, older: 0 })
      @advance(page, u32(@parked.size))
    }
  }

  @resume_woken(pages)
  if is_set_aside { :mostly_blocked } else { :done }
}

inline fn raise(edit states: [u8], edit woken: List<Slot>, slot: Slot, bits: u8) {
  state = states[slot]
  states[slot] = state | bits
  if state & awaited_bit != 0 and state & bits != bits {
    hint.cold_path()
    states[slot] &= ~awaited_bit
    woken.push(slot)
  }
}

// A page's links, in the form that's fastest to read.
data Unpacked {
  // A link that's plain has none of these flags, so it just needs its place to be marked.
  flags: List<u8>,
  from: List<Slot>,
  to: List<Slot>,
  needs: UnpackedTerms = UnpackedTerms { ends: [], terms: [] },
  effects: UnpackedTerms = UnpackedTerms { ends: [], terms: [] },
}

const terms_flag: u8 = 0x80

simd fn unpack(page: LinkPage) -> Unpacked {
  var links = Unpacked {
    flags: page.flags.map(flags => flags & unusable_flags),
    from: page.from.list(),
    to: page.to.list(),
  }

  if page.term_count() > 0 {
    links.needs = page.needs.unpacked()
    links.effects = page.effects.unpacked()
    flag_terms(edit links.flags, links.needs.ends, links.effects.ends)
  }

  links
}

inline fn flag_terms(edit flags: [u8], need_ends: [u32], effect_ends: [u32]) {
  require need_ends.size == flags.size, effect_ends.size == flags.size, flags.size > 0

  flags[0] |= terms_flag
  for i in 1..flags.size {
    counts = (need_ends[i] ^ need_ends[i - 1]) | (effect_ends[i] ^ effect_ends[i - 1])
    flags[i] |= if counts == 0 { 0 } else { terms_flag }
  }
}

// Returns the index of the first link from `start` on that isn't plain, is blocked or would wake
// something.
fn open_plain_run(flags: [u8], from: [Slot], to: [Slot], start: Size, edit states: [u8]) -> Size {
  require from.size == flags.size, to.size == flags.size

  for index in start..flags.size {
    if flags[index] != 0 or states[from[index]] & kept_bit == 0 { return index }
    state = states[to[index]]
    if state & awaited_bit != 0 { return index }
    states[to[index]] = state | kept_bit
  }

  flags.size
}

inline fn try_open(links: Unpacked, index: Int, edit states: [u8], edit woken: List<Slot>) -> Bool {
  if states[links.from[index]] & kept_bit == 0 { return false }
  flags = links.flags[index]
  if flags & unusable_flags != 0 { return true }
  if flags != 0 {
    for at in links.needs.start(index)..links.needs.ends[index] {
      need = Term(links.needs.terms[at])
      if states[need.slot()] & bit_needed(need) == 0 { return false }
    }

    for at in links.effects.start(index)..links.effects.ends[index] {
      effect = Term(links.effects.terms[at])
      raise(edit states, edit woken, effect.slot(), bits_given(effect))
    }
  }

  raise(edit states, edit woken, links.to[index], kept_bit)
  true
}

fn open_links(page: LinkPage, edit states: [u8], edit woken: List<Slot>, edit blocked: List<u16>) {
  hint.no_inline()
  links = unpack(page)
  var index: Size = 0
  loop {
    index = open_plain_run(links.flags, links.from, links.to, index, edit states)
    if index == links.flags.size { break }
    if not try_open(links, index, edit states, edit woken) { blocked.push(u16(index)) }
    index += 1
  }

  var tried = page.size()
  for _ in 0..retries_in_a_scan {
    if blocked.size == tried { break }
    tried = blocked.size
    blocked.retain(at => not try_open(links, at, edit states, edit woken))
  }
}

// Tests a parked link from where it left off, and either parks it again or opens it.
fn Marker.advance(edit self, page: LinkPage, number: u32) {
  Parked { place: Place { index, .. }, needs_met, .. } = @parked[number - 1]
  if not page.is_usable(index) { return }
  from = page.from.at(index)
  if @states[from] & kept_bit == 0 { return @park(number, from) }

  start = page.needs.start(index)
  for at in start + needs_met..page.needs.end(index) {
    need = page.needs.term(at)
    if @states[need.slot()] & bit_needed(need) == 0 {
      @parked[number - 1].needs_met = at - start
      return @park(number, need.slot())
    }
  }

  raise(edit @states, edit @woken, page.to.at(index), kept_bit)
  for at in page.effects.start(index)..page.effects.end(index) {
    effect = page.effects.term(at)
    raise(edit @states, edit @woken, effect.slot(), bits_given(effect))
  }
}

inline fn Marker.park(edit self, number: u32, on: Slot) {
  @parked[number - 1].older = replace(edit @newest_parked[on], number)
  @states[on] |= awaited_bit
}

// A thing changes at most twice: when it's marked, and when it becomes changeable.
fn Marker.resume_woken(edit self, pages: [LinkPage]) {
  var next = 0
  while @woken.get(next) is some(slot) {
    next += 1
    var number = replace(edit @newest_parked[slot], 0)
    while number != 0 {
      Parked { place, older, .. } = @parked[number - 1]
      @advance(pages[place.page], number)
      number = older
    }
  }

  @woken.clear()
}
