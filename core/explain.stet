// Works out what sealed off each thing that a collection freed.

import graph { UnionFind }
import ./heap { Heap, Link, LinkIndex, Term }
import ./ids { Fact, Id, LinkId }
import ./mark { Marks }
import ./things { Roster, Slot, player_slot }

// Freed things that have one explanation, oldest first.
pub data Region { things: List<Id>, cause: Cause }

pub type Cause =
  // These links led here from what was kept. The whole region lies behind the first of them.
  | barred(List<Barrier>)
  // No link leads in, and this one led out to what was kept.
  | one_way(Way)
  // No link leads in, and none leads out to what was kept.
  | unlinked

// A link, as an explanation names it.
pub data Way { id: LinkId, label: Text, from: Id }

pub data Barrier { way: Way, obstacle: Obstacle }

pub type Obstacle = locked(List<Missing>) | used_up | removed

// A need that can never be true.
pub data Missing { fact: Fact, source: Source }

// What would have made a fact true. If several links would, it's one of the earliest kind here.
pub type Source =
  | behind_own_lock(Way)  // This link is a barrier that needs the fact, or lies behind one.
  | out_of_reach(Way)     // This link can never be followed.
  | gone(Way)             // This link was used up or removed.
  | nothing

// Returns regions that have each freed thing once. Those behind barriers come first.
pub fn regions(heap: Heap, roster: Roster, marks: Marks) -> List<Region> {
  barriers = find_barriers(heap, marks)
  behind = nearest_barriers(heap, marks, barriers)
  barred_regions(heap, roster, marks, barriers, behind)
    + stranded_regions(heap, roster, marks, behind)
}

// Calls visit with each freed thing that a link moves the player to, or gives them.
inline fn each_freed_target(heap: Heap, marks: Marks, link: Link, visit: fn(Slot)) {
  if not marks.kept.has(link.to) { visit(link.to) }
  for effect in heap.effects(link) {
    if effect.is_held() and not marks.kept.has(effect.slot()) { visit(effect.slot()) }
  }
}

// Returns the links from a kept thing to a freed one.
fn find_barriers(heap: Heap, marks: Marks) -> List<LinkIndex> {
  var barriers = List<LinkIndex>()
  for index, link in heap.links {
    if not marks.kept.has(link.from) { continue }
    var is_barrier = false
    each_freed_target(heap, marks, link, _ => { is_barrier = true })
    if is_barrier { barriers.push(LinkIndex(index)) }
  }

  barriers
}

// For each freed thing, returns the barrier that it's the fewest links behind, if there is one.
fn nearest_barriers(heap: Heap, marks: Marks, barriers: [LinkIndex]) -> List<LinkIndex?> {
  var behind = List<LinkIndex?>.filled(heap.newest_link.size, none)
  var waiting = Deque<(LinkIndex, LinkIndex)>()
  for barrier in barriers { waiting.push_back((barrier, barrier)) }
  while waiting.pop_front() is some((index, barrier)) {
    each_freed_target(heap, marks, heap.links[index], slot => if behind[slot] is none {
      behind[slot] = barrier
      heap.each_link_from(slot, next => if heap.links[next].exists() {
        waiting.push_back((next, barrier))
      })
    })
  }

  behind
}

fn barred_regions(
  heap: Heap,
  roster: Roster,
  marks: Marks,
  barriers: [LinkIndex],
  behind: [LinkIndex?],
) -> List<Region> {
  var things = Map<LinkIndex, List<Id>>()
  for slot, nearest in behind {
    if nearest is some(barrier) {
      things.get_or_insert(barrier, []).push(roster.id_at(Slot(slot)))
    }
  }

  // A region's own barrier is the oldest that leads straight into it, so it comes first.
  var entrances = Map<LinkIndex, List<LinkIndex>>()
  for barrier in barriers {
    each_freed_target(heap, marks, heap.links[barrier], slot => {
      edit found = entrances.get_or_insert(behind[slot] else panic("it's behind this barrier"), [])
      if found.last() != barrier { found.push(barrier) }
    })
  }

  sources = find_sources(heap, roster, marks, barriers, behind)
  entrances.map((nearest, all) => Region {
    things: things.swap_remove(nearest) else panic("a barrier has its targets behind it"),
    cause: :barred(all.map(index => barrier_at(heap, roster, sources, index))),
  })
}

// Returns a source for each need of a barrier that can never be true.
fn find_sources(
  heap: Heap,
  roster: Roster,
  marks: Marks,
  barriers: [LinkIndex],
  behind: [LinkIndex?],
) -> Map<Term, Source> {
  var sources = Map<Term, Source>(), locks = Set<(LinkIndex, Term)>()
  for barrier in barriers {
    if not heap.links[barrier].exists() { continue }
    for need in heap.needs(heap.links[barrier]) {
      if marks.is_obtainable(heap, need) { continue }
      sources[need] = :nothing
      locks.add((barrier, need))
    }
  }

  for index, link in heap.links {
    for effect in heap.effects(link) {
      edit best = sources.get(effect) else continue
      nearest: LinkIndex? = if marks.kept.has(link.from) {
        LinkIndex(index)
      } else {
        behind[link.from]
      }

      way = way_at(heap, roster, index)
      source: Source = if not link.exists() {
        :gone(way)
      } else if nearest is some(barrier) and locks.has((barrier, effect)) {
        :behind_own_lock(way)
      } else {
        :out_of_reach(way)
      }

      if rank(source) < rank(best) { best = source }
    }
  }

  sources
}

table rank(source: Source) -> Int {
  :behind_own_lock(_) => 0
  :out_of_reach(_)    => 1
  :gone(_)            => 2
  :nothing            => 3
}

fn barrier_at(heap: Heap, roster: Roster, sources: Map<Term, Source>, index: LinkIndex) -> Barrier {
  link = heap.links[index]
  obstacle: Obstacle = match link.status {
    :usable | :sealed => :locked(heap.needs(link).filter_map(need => {
      id = roster.id_at(need.slot())
      fact: Fact = if need.is_held() { :has(id) } else { :lacks(id) }
      Missing { fact, source: try sources.get(need) }
    }))
    :used_up => :used_up
    :removed => :removed
  }

  Barrier { way: way_at(heap, roster, index), obstacle }
}

fn way_at(heap: Heap, roster: Roster, index: Int) -> Way {
  Way {
    id: heap.link_ids[index],
    label: heap.labels[index],
    from: roster.id_at(heap.links[index].from),
  }
}

// Groups the freed things that are behind no barrier, by the links that join them in either
// direction.
fn stranded_regions(
  heap: Heap,
  roster: Roster,
  marks: Marks,
  behind: [LinkIndex?],
) -> List<Region> {
  is_stranded =
    List.filled_by(behind.size, slot => behind[slot] is none and not marks.kept.has(slot))
  var groups = UnionFind.new()
  for link in heap.links {
    if not is_stranded[link.from] { continue }
    each_freed_target(heap, marks, link, slot => if is_stranded[slot] {
      _ = groups.union(link.from, slot)
    })
  }

  var found = Map<Int, Region>()
  for slot in 0..roster.size {
    if not is_stranded[slot] { continue }
    edit region = found.get_or_insert(groups.find(slot), Region { things: [], cause: :unlinked })
    region.things.push(roster.id_at(Slot(slot)))
    heap.each_link_from(Slot(slot), index => {
      to = heap.links[index].to
      if to != player_slot and marks.kept.has(to) {
        region.cause = :one_way(way_at(heap, roster, index))
      }
    })
  }

  found.values()
}
