// Opens each link that can be, and parks the others until they can.
//
// A link waits for two kinds of thing: for the place that it leaves to be marked, and for its needs
// to be obtainable. It's parked on the first that it lacks, and resumed when that changes. So the
// links can be taken in any order. Authors mostly link a place before what lies beyond it, so the
// order that they're stored in is the one that parks fewest, and it reads memory straight through.

import ./links { LinkPage, Place, unusable_flags }
import ./page { page_size }
import ./term { Term, UnpackedTerms }
import ./things { Slot, player_slot }

// While marking, each thing has a byte of these.
pub const kept_bit: u8 = 1
pub const can_lack_bit: u8 = 2
pub const can_hold_bit: u8 = 4
const awaited_bit: u8 = 8  // Links are parked on it.

inline fn bit_needed(need: Term) -> u8 { can_lack_bit << u8(need.is_held()) }

inline fn bits_given(effect: Term) -> u8 {
  if effect.is_held() { can_hold_bit | kept_bit } else { can_lack_bit }
}

// Parking a link and resuming it costs about ten times as much as trying it again. So a page is
// tried several times first, and these limits keep the time linear. They change no answer.
const retries_in_a_scan = 2
const early_scans = 3
const late_rounds = 8

// A page that's been set aside, since much of it is blocked.
data Aside { page: Int, scans: Int }

// Marks all that the pages with these numbers lead to from what's marked. Returns those of them
// that have no link left to open.
pub fn run(pages: [LinkPage], numbers: [Int], edit states: List<u8>) -> List<Int> {
  var marker = Marker.new(states.take(), pages.size), aside = List<Aside>(), late = List<Int>()

  // The way into a chapter is often linked after its rooms, so whenever a page opens something we
  // go back over those that were set aside.
  for page in numbers {
    outcome = marker.scan(pages, page, may_set_aside: true)
    for earlier in if outcome is :nothing_opened { [] } else { aside.take() } {
      if earlier.scans == early_scans {
        late.push(earlier.page)
      } else if marker.scan(pages, earlier.page, may_set_aside: true) is not :done {
        aside.push(Aside { page: earlier.page, scans: earlier.scans + 1 })
      }
    }

    if outcome is not :done { aside.push(Aside { page, scans: 1 }) }
  }

  // If no page that's left leaves a marked thing, they're all garbage, and needn't be read.
  for earlier in aside { late.push(earlier.page) }
  for round in 0..=late_rounds {
    count_before = late.size
    late.retain(page => {
      if round < late_rounds and not marker.may_leave_marks(pages[page]) { return true }
      _ = marker.scan(pages, page, may_set_aside: false)
      false
    })

    if late.size == count_before { break }
  }

  marker.forget_parked()
  states = marker.states.take()
  numbers.filter(page => marker.unopened[page] == 0)
}

// A link that's waiting. Its first `needs_met` needs are obtainable.
data Parked {
  place: Place,
  needs_met: u32 = 0,
  older: u32 = 0,

  // Where it leads, if it has no needs or effects. It can then be opened without reading its page,
  // which would miss the cache. Otherwise this is player_slot.
  plain_to: Slot = player_slot,
}

type Marker {
  states: List<u8>,

  // The awaited things that have changed, and whose parked links haven't been resumed yet.
  woken: List<Slot> = [],

  // Each thing has a chain of the links that wait for it. A chain's numbers are an index in
  // `parked` plus 1, and it ends at 0. The chains' heads come in blocks, which are made as needed.
  newest_parked: List<List<u32>>,
  parked: List<Parked> = [],

  // How many of each page's links are parked, or 1 if it has yet to be scanned.
  unopened: List<Int>,

  // The indexes of the links that the current scan couldn't open.
  blocked: List<u16> = [],
}

const heads_in_block = 1024

fn Marker.new(take states: List<u8>, page_count: Size) -> Marker {
  newest_parked = List.filled(states.size.ceil_div(heads_in_block), List<u32>())
  Marker { states, newest_parked, unopened: List.filled(page_count, 1) }
}

// Returns false only if none of a page's links leaves a marked thing.
simd fn Marker.may_leave_marks(self, page: LinkPage) -> Bool {
  (low, high) = page.from.bounds() else return false
  states = @states[..]
  if high - low < 1 << 16 and not states[low..high + 1].any(state => state & kept_bit != 0) {
    return false
  }

  states[page.from.at(0)] & kept_bit != 0
    or page.from.list().any(from => states[from] & kept_bit != 0)
}

type Outcome = done | mostly_blocked | nothing_opened

// Opens what it can of a page's links, and parks the rest unless it sets the page aside.
fn Marker.scan(edit self, pages: [LinkPage], number: Int, may_set_aside: Bool) -> Outcome {
  page = pages[number]
  if may_set_aside and not @may_leave_marks(page) { return :nothing_opened }
  @blocked.clear()
  open_links(page, edit @states, edit @woken, edit @blocked)

  if may_set_aside and @blocked.size == page.size() { return :nothing_opened }
  is_set_aside = may_set_aside and @blocked.size > page_size / 8
  if not is_set_aside {
    @unopened[number] = 0
    for index in @blocked.take() {
      @parked.push(Parked { place: Place { page: u32(number), index } })
      @advance(page, u32(@parked.size))
    }
  }

  @resume_woken(pages)
  if is_set_aside { :mostly_blocked } else { :done }
}

inline fn raise(edit states: [u8], edit woken: List<Slot>, slot: Slot, bits: u8) {
  state = states[slot]
  states[slot] = state | bits
  if state & awaited_bit != 0 and state & bits != bits {
    states[slot] &= ~awaited_bit
    woken.push(slot)
  }
}

// A page's links, in the form that's fastest to read.
data Unpacked {
  // These are the unusable flags and terms_flag. A plain link has none.
  flags: List<u8>,
  from: List<Slot>,
  to: List<Slot>,
  needs: UnpackedTerms = UnpackedTerms { ends: [], terms: [] },
  effects: UnpackedTerms = UnpackedTerms { ends: [], terms: [] },
}

const terms_flag: u8 = 0x80

simd fn unpack(page: LinkPage) -> Unpacked {
  var links = Unpacked {
    flags: page.flags.map(flags => flags & unusable_flags),
    from: page.from.list(),
    to: page.to.list(),
  }

  if page.term_count() > 0 {
    links.needs = page.needs.unpacked()
    links.effects = page.effects.unpacked()
    flag_terms(edit links.flags, links.needs.ends, links.effects.ends)
  }

  links
}

inline fn flag_terms(edit flags: [u8], need_ends: [u32], effect_ends: [u32]) {
  require need_ends.size == flags.size, effect_ends.size == flags.size, flags.size > 0

  flags[0] |= terms_flag
  for i in 1..flags.size {
    counts = (need_ends[i] ^ need_ends[i - 1]) | (effect_ends[i] ^ effect_ends[i - 1])
    flags[i] |= if counts == 0 { 0 } else { terms_flag }
  }
}

// Opens links from `start` on, and returns the index of the first that isn't plain, is blocked or
// would wake others. With no call in it, this loop keeps all that it needs in registers.
fn open_plain_run(flags: [u8], from: [Slot], to: [Slot], start: Size, edit states: [u8]) -> Size {
  require from.size == flags.size, to.size == flags.size

  for index in start..flags.size {
    if flags[index] != 0 or states[from[index]] & kept_bit == 0 { return index }
    state = states[to[index]]
    if state & awaited_bit != 0 { return index }
    states[to[index]] = state | kept_bit
  }

  flags.size
}

inline fn try_open(links: Unpacked, index: Int, edit states: [u8], edit woken: List<Slot>) -> Bool {
  if states[links.from[index]] & kept_bit == 0 { return false }
  flags = links.flags[index]
  if flags & unusable_flags != 0 { return true }
  if flags != 0 {
    for at in links.needs.start(index)..links.needs.ends[index] {
      need = Term(links.needs.terms[at])
      if states[need.slot()] & bit_needed(need) == 0 { return false }
    }

    for at in links.effects.start(index)..links.effects.ends[index] {
      effect = Term(links.effects.terms[at])
      raise(edit states, edit woken, effect.slot(), bits_given(effect))
    }
  }

  raise(edit states, edit woken, links.to[index], kept_bit)
  true
}

fn open_links(page: LinkPage, edit states: [u8], edit woken: List<Slot>, edit blocked: List<u16>) {
  links = unpack(page)
  var index: Size = 0
  loop {
    index = open_plain_run(links.flags, links.from, links.to, index, edit states)
    if index == links.flags.size { break }
    if not try_open(links, index, edit states, edit woken) { blocked.push(u16(index)) }
    index += 1
  }

  var tried = page.size()
  for _ in 0..retries_in_a_scan {
    if blocked.size == tried { break }
    tried = blocked.size
    blocked.retain(at => not try_open(links, at, edit states, edit woken))
  }
}

// Tests a parked link from where it left off, and either parks it again or opens it.
fn Marker.advance(edit self, page: LinkPage, number: u32) {
  Parked { place: Place { index, .. }, needs_met, .. } = @parked[number - 1]
  if not page.is_usable(index) { return }
  from = page.from.at(index)
  start = page.needs.start(index)
  if @states[from] & kept_bit == 0 {
    if start == page.needs.end(index) and page.effects.start(index) == page.effects.end(index) {
      @parked[number - 1].plain_to = page.to.at(index)
    }

    return @park(number, from)
  }

  for at in start + needs_met..page.needs.end(index) {
    need = page.needs.term(at)
    if @states[need.slot()] & bit_needed(need) == 0 {
      @parked[number - 1].needs_met = at - start
      return @park(number, need.slot())
    }
  }

  raise(edit @states, edit @woken, page.to.at(index), kept_bit)
  for at in page.effects.start(index)..page.effects.end(index) {
    effect = page.effects.term(at)
    raise(edit @states, edit @woken, effect.slot(), bits_given(effect))
  }
}

inline fn Marker.park(edit self, number: u32, on: Slot) {
  edit heads = @newest_parked[on / heads_in_block]
  if heads.is_empty() { heads.grow_to(heads_in_block, 0) }
  edit parked = @parked[number - 1]
  parked.older = replace(edit heads[on % heads_in_block], number)
  @unopened[parked.place.page] += 1
  @states[on] |= awaited_bit
}

fn Marker.forget_parked(edit self) {
  for block, heads in @newest_parked {
    if heads.is_empty() { continue }
    for edit state in @states.chunk_up_to(block, heads_in_block) { state &= ~awaited_bit }
  }
}

// A thing wakes its links at most twice: when it's marked, and when it becomes changeable. Either
// way it's marked by then.
fn Marker.resume_woken(edit self, pages: [LinkPage]) {
  var next = 0
  while @woken.get(next) is some(slot) {
    next += 1
    var number = replace(edit @newest_parked[slot / heads_in_block][slot % heads_in_block], 0)
    while number != 0 {
      Parked { place, older, plain_to, .. } = @parked[number - 1]
      @unopened[place.page] -= 1
      if plain_to == player_slot {
        @advance(pages[place.page], number)
      } else {
        raise(edit @states, edit @woken, plain_to, kept_bit)
      }

      number = older
    }
  }

  @woken.clear()
}
