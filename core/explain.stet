// Works out what sealed off each thing that a collection freed.

import bitset { BitSet }
import parallel
import ./ids { Fact, Id, LinkId }
import ./late_doors { LateDoors }
import ./links { LinkPage, Place }
import ./mark { Marks }
import ./play
import ./seals { Seals }
import ./term { Term }
import ./things { Roster, Slot, player_slot }

// Freed things that have one explanation, oldest first.
pub data Region { things: List<Id>, cause: Cause }

pub type Cause =
  // These links led here from what was kept. The whole region lies behind the first of them.
  | barred(List<Barrier>)
  // No link leads in, and this one led out to what was kept. The player may have left by another.
  | one_way(Way)
  // No link leads in, and none leads out to what was kept.
  | unlinked

// A link, as an explanation names it.
pub data Way { id: LinkId, label: Text, from: Id }

pub data Barrier { way: Way, obstacle: Obstacle }

pub type Obstacle = locked(List<Missing>) | used_up | removed

// A need that can never be true.
pub data Missing { fact: Fact, source: Source }

// What would have made a fact true. If several links would, it's one of the earliest kind here. A
// door that was sealed before this collection has one of the last two, and no other missing need.
pub type Source =
  | behind_own_lock(Way)  // This link is the barrier that's being explained, or lies behind it.
  | out_of_reach(Way)     // This link can never be followed.
  | gone(Way)             // This link was used up or removed.
  | nothing
  | ruled_out  // An earlier collection sealed the door for this need.
  | freed      // The door was added after this key had been freed.

// As much of a world as it takes to explain its collection, from just before it.
pub data Remains {
  roster: Roster,
  held: BitSet,
  marks: Marks,
  seals: Seals,
  late_doors: LateDoors,

  // These have every link that a report could name, and a Place here means one of them.
  pages: List<LinkPage>,
}

pub fn Remains.freed(self) -> List<Size> { @marks.kept.complement(@roster.size).list() }

// Returns regions that have each freed thing once. Those behind barriers come first.
pub fn Remains.regions(self) -> List<Region> {
  slots = @freed()
  if slots.is_empty() { return [] }
  ids = @roster.ids_at(slots)
  survey = @survey()
  behind = nearest_barriers(survey, slots[slots.size - 1] + 1)
  var found = @barred_regions(survey, behind, slots, ids)
  found.append(@stranded_regions(survey, behind, slots, ids))
  found
}

// Returns the cause of a freed thing's region. It leaves out the other barred regions, since their
// causes together can be far larger than the world.
pub fn Remains.cause_of(self, slot: Slot) -> Cause {
  slots = @freed()
  survey = @survey()
  behind = nearest_barriers(survey, slots[slots.size - 1] + 1)
  if behind[slot] != no_barrier {
    sources = @find_sources(survey.barriers, behind)
    barriers = barriers_by_region(survey, behind)[behind[slot]]
    return :barred(barriers.map(place => @barrier_at(sources, place)))
  }

  id = @roster.id_at(slot)
  regions = @stranded_regions(survey, behind, slots, @roster.ids_at(slots))
  (regions.first_where(region => region.things.has(id)) else panic("it's freed")).cause
}

// A link from a kept thing, and a freed thing that it moves the player to or gives them. Barriers
// are numbered from 1, oldest first.
data Entrance { barrier: u32, to: Slot }

// The same for a link from a freed thing.
data Passage { from: Slot, to: Slot, exists: Bool }

// The links that have to do with freed things, oldest first.
data Survey {
  barriers: List<Place> = [],
  entrances: List<Entrance> = [],
  passages: List<List<Passage>> = [],  // These are too many to be worth joining.

  // The links that move the player from a freed thing to a kept one.
  ways_out: List<Place> = [],
}

fn Remains.survey(self) -> Survey {
  var all = Survey {}
  parts = parallel.filled_by(@pages.size, n => survey_page(@pages[n], u32(n), @marks.kept))
  for part in take parts {
    for entrance in part.entrances {
      all.entrances.push(Entrance {
        ..entrance,
        barrier: u32(all.barriers.size) + entrance.barrier,
      })
    }

    all.barriers.extend(part.barriers)
    all.ways_out.extend(part.ways_out)
    all.passages.append(take part.passages)
  }

  all
}

fn survey_page(page: LinkPage, number: u32, kept: BitSet) -> Survey {
  var survey = Survey {}, passages = List<Passage>()
  (tos, effects) = (page.to.list(), page.effects.unpacked())
  for index, from in page.from.list() {
    place = Place { page: number, index: u16(index) }
    to = tos[index]
    if kept.has(from) {
      each_freed_target(kept, to, effects.of(index), slot => {
        if survey.barriers.last() != place { survey.barriers.push(place) }
        survey.entrances.push(Entrance { barrier: u32(survey.barriers.size), to: slot })
      })
    } else {
      if kept.has(to) { survey.ways_out.push(place) }
      each_freed_target(kept, to, effects.of(index), slot => if slot != from {
        passages.push(Passage { from, to: slot, exists: page.exists(index) })
      })
    }
  }

  survey.passages.push(passages)
  survey
}

inline fn each_freed_target(kept: BitSet, to: Slot, effects: [u32], visit: fn(Slot)) {
  if not kept.has(to) { visit(to) }
  for number in effects {
    effect = Term(number)
    if effect.is_held() and not kept.has(effect.slot()) { visit(effect.slot()) }
  }
}

const no_barrier: u32 = 0

// For each freed thing, returns the barrier that it's the fewest links behind.
fn nearest_barriers(survey: Survey, freed_end: Size) -> List<u32> {
  var behind = List.filled(freed_end, no_barrier)
  if survey.barriers.is_empty() { return behind }

  // Each thing has a chain of its passages, by their index plus 1.
  passages = survey.passages.flatten()
  var newest = List.filled(freed_end, 0), older = List.filled(passages.size, 0)
  for n, passage in passages {
    if passage.exists { older[n] = replace(edit newest[passage.from], n + 1) }
  }

  var waiting = Deque<Slot>()
  for entrance in survey.entrances {
    if behind[entrance.to] != no_barrier { continue }
    behind[entrance.to] = entrance.barrier
    waiting.push_back(entrance.to)
  }

  while waiting.pop_front() is some(slot) {
    var next = newest[slot]
    while next != 0 {
      to = passages[next - 1].to
      next = older[next - 1]
      if behind[to] != no_barrier { continue }
      behind[to] = behind[slot]
      waiting.push_back(to)
    }
  }

  behind
}

fn Remains.barred_regions(
  self,
  survey: Survey,
  behind: [u32],
  slots: [Size],
  ids: [Id],
) -> List<Region> {
  if survey.barriers.is_empty() { return [] }
  var things = List.filled(survey.barriers.size + 1, List<Id>())
  for n, slot in slots {
    if behind[slot] != no_barrier { things[behind[slot]].push(ids[n]) }
  }

  sources = @find_sources(survey.barriers, behind)
  barriers_by_region(survey, behind).map((nearest, all) => Region {
    things: things[nearest].take(),
    cause: :barred(all.map(place => @barrier_at(sources, place))),
  })
}

// A region's own barrier is the oldest that leads straight into it, so it comes first.
fn barriers_by_region(survey: Survey, behind: [u32]) -> Map<u32, List<Place>> {
  var entrances = Map<u32, List<Place>>()
  for entrance in survey.entrances {
    edit found = entrances.get_or_insert(behind[entrance.to], [])
    place = survey.barriers[entrance.barrier - 1]
    if found.last() != place { found.push(place) }
  }

  entrances
}

// What would have met the barriers' needs that can never be true.
data Sources {
  // For a barrier and a need, the oldest link that's the barrier itself or lies behind it.
  own: Map<(Place, Term), Place> = Map(),

  // What to say of each need for any other barrier.
  elsewhere: Map<Term, Source> = Map(),
}

fn Remains.find_sources(self, barriers: [Place], behind: [u32]) -> Sources {
  var sources = Sources {}, wanted = BitSet.new()
  for barrier in barriers {
    page = @pages[barrier.page]
    if not page.is_usable(barrier.index) { continue }
    for need in page.needs.of(barrier.index) {
      if @marks.is_obtainable(@held, need) { continue }
      sources.elsewhere[need] = :nothing
      wanted.add(u32(need))
    }
  }

  for number, page in @pages {
    if not page.effects.terms.list().any(effect => wanted.has(effect)) { continue }
    effects = page.effects.unpacked()
    for index in 0..page.size() {
      for effect in effects.of(index) {
        if not wanted.has(effect) { continue }

        // A late door counts as the stub that it would become, which takes nothing away.
        if page.is_late(index) and not Term(effect).is_held() { continue }
        place = Place { page: u32(number), index: u16(index) }
        from = page.from.at(index)
        nearest: Place? = if @marks.kept.has(from) {
          place
        } else {
          barriers.get(Int(behind[from]) - 1)
        }

        if page.exists(index) and nearest is some(barrier) {
          _ = sources.own.get_or_insert((barrier, Term(effect)), place)
        }

        way = @way_at(place)
        source: Source = if page.exists(index) { :out_of_reach(way) } else { :gone(way) }
        edit best = sources.elsewhere[Term(effect)]
        if rank(source) < rank(best) { best = source }
      }
    }
  }

  sources
}

table rank(source: Source) -> Int {
  :behind_own_lock(_)              => 0
  :out_of_reach(_)                 => 1
  :gone(_)                         => 2
  :nothing or :ruled_out or :freed => 3
}

fn Remains.barrier_at(self, sources: Sources, place: Place) -> Barrier {
  page = @pages[place.page]
  way = @way_at(place)
  obstacle: Obstacle = if page.is_usable(place.index) {
    :locked(page.needs.of(place.index).filter_map(need => {
      source: Source = if sources.own.get((place, need)) is some(own) {
        :behind_own_lock(@way_at(own))
      } else {
        try sources.elsewhere.get(need)
      }

      Missing { fact: need.fact(@roster), source }
    }))
  } else if not page.exists(place.index) {
    if page.is_removed(place.index) { :removed } else { :used_up }
  } else if page.is_late(place.index) {
    :locked([Missing { fact: :has(@late_doors.first_key(way.id)), source: :freed }])
  } else {
    seal = @seals.of_door(way.id) else panic("a stub that leads somewhere has a seal")
    source: Source = if seal.kind is :was_late { :freed } else { :ruled_out }
    :locked([Missing { fact: seal.need, source }])
  }

  Barrier { way, obstacle }
}

fn Remains.way_at(self, place: Place) -> Way { way_of(@pages[place.page], place.index, @roster) }

pub fn way_of(page: LinkPage, index: Int, roster: Roster) -> Way {
  Way {
    id: LinkId(page.ids.at(index)),
    label: page.label(index),
    from: roster.id_at(page.from.at(index)),
  }
}

// Groups the freed things that are behind no barrier, by the links that join them in either
// direction.
fn Remains.stranded_regions(
  self,
  survey: Survey,
  behind: [u32],
  slots: [Size],
  ids: [Id],
) -> List<Region> {
  // Each thing points to an older one in its group, and the oldest to the player.
  var older = List.filled(behind.size, player_slot)
  for passages in survey.passages { join_groups(passages, behind, edit older) }

  // Going from the oldest on, each of those pointers can be replaced by its region's index.
  var found = List<Region>()
  edit region_of = older
  for n, slot in slots {
    if behind[slot] != no_barrier { continue }
    if region_of[slot] == player_slot {
      region_of[slot] = u32(found.size)
      found.push(Region { things: [], cause: :unlinked })
    } else {
      region_of[slot] = region_of[region_of[slot]]
    }

    found[region_of[slot]].things.push(ids[n])
  }

  // A hidden link may be only a mention, so a visible way out comes first. Then comes one that the
  // player is likely to have taken, and then the oldest from the newest thing.
  var best = Map<u32, ((Bool, Bool, Slot), Place)>()
  for place in survey.ways_out {
    page = @pages[place.page]
    from = page.from.at(place.index)
    if behind[from] != no_barrier { continue }
    is_likely = page.is_used_up(place.index) or play.is_open(@held, page, place.index)
    merit = (not page.is_hidden(place.index), is_likely, from)
    edit way = best.get_or_insert(region_of[from], (merit, place))
    if merit > way.0 { way = (merit, place) }
  }

  for region, (_, place) in best { found[region].cause = :one_way(@way_at(place)) }
  found
}

fn join_groups(passages: [Passage], behind: [u32], edit older: [Slot]) {
  for passage in passages {
    if behind[passage.from] != no_barrier or behind[passage.to] != no_barrier { continue }
    one = oldest_in_group(edit older, passage.from)
    other = oldest_in_group(edit older, passage.to)
    if one != other { older[max(one, other)] = min(one, other) }
  }
}

inline fn oldest_in_group(edit older: [Slot], start: Slot) -> Slot {
  var slot = start
  while older[slot] != player_slot {
    next = older[slot]
    if older[next] != player_slot { older[slot] = older[next] }  // This halves the path.
    slot = older[slot]
  }

  slot
}
