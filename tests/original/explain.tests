// Works out what sealed off each thing that a collection freed.

import graph { UnionFind }
import leftbehind { Barrier, Fact, Id, Missing, Obstacle, Region, Source, Way }
import ./heap { Heap, Link, LinkIndex, Slot, Term, player_slot }
import ./mark { Marks }
import ./play

// Returns regions that have each freed thing once. Those behind barriers come first.
pub fn regions(heap: Heap, marks: Marks) -> List<Region> {
  barriers = find_barriers(heap, marks)
  behind = nearest_barriers(heap, marks, barriers)
  barred_regions(heap, marks, barriers, behind) + stranded_regions(heap, marks, behind)
}

// Calls visit with each freed thing that a link moves the player to, or gives them.
inline fn each_freed_target(heap: Heap, marks: Marks, link: Link, visit: fn(Slot)) {
  if not marks.kept.has(link.to) { visit(link.to) }
  for effect in heap.effects(link) {
    if effect.is_held() and not marks.kept.has(effect.slot()) { visit(effect.slot()) }
  }
}

// Returns the links from a kept thing to a freed one.
fn find_barriers(heap: Heap, marks: Marks) -> List<LinkIndex> {
  var barriers = List<LinkIndex>()
  for index, link in heap.links {
    if not marks.kept.has(link.from) { continue }
    var is_barrier = false
    each_freed_target(heap, marks, link, _ => { is_barrier = true })
    if is_barrier { barriers.push(LinkIndex(index)) }
  }

  barriers
}

// For each freed thing, returns the barrier that it's the fewest links behind, if there is one.
fn nearest_barriers(heap: Heap, marks: Marks, barriers: [LinkIndex]) -> List<LinkIndex?> {
  var behind = List<LinkIndex?>.filled(heap.ids.size, none)
  var waiting = Deque<(LinkIndex, LinkIndex)>()
  for barrier in barriers { waiting.push_back((barrier, barrier)) }
  while waiting.pop_front() is some((index, barrier)) {
    each_freed_target(heap, marks, heap.links[index], slot => if behind[slot] is none {
      behind[slot] = barrier
      heap.each_link_from(slot, next => if heap.links[next].exists() {
        waiting.push_back((next, barrier))
      })
    })
  }

  behind
}

fn barred_regions(
  heap: Heap,
  marks: Marks,
  barriers: [LinkIndex],
  behind: [LinkIndex?],
) -> List<Region> {
  var things = Map<LinkIndex, List<Id>>()
  for slot, nearest in behind {
    if nearest is some(barrier) { things.get_or_insert(barrier, []).push(heap.ids[slot]) }
  }

  // A region's own barrier is the oldest that leads straight into it, so it comes first.
  var entrances = Map<LinkIndex, List<LinkIndex>>()
  for barrier in barriers {
    each_freed_target(heap, marks, heap.links[barrier], slot => {
      edit found = entrances.get_or_insert(behind[slot] else panic("it's behind this barrier"), [])
      if found.last() != barrier { found.push(barrier) }
    })
  }

  var givers = Map<Term, List<LinkIndex>>()
  for index, link in heap.links {
    for effect in heap.effects(link) { givers.get_or_insert(effect, []).push(LinkIndex(index)) }
  }

  entrances.map((nearest, all) => Region {
    things: things.swap_remove(nearest) else panic("a barrier has its targets behind it"),
    cause: :barred(all.map(index => barrier_at(heap, marks, behind, givers, index))),
  })
}

// `givers` are the links that would meet one of a barrier's needs.
fn source_of(heap: Heap, behind: [LinkIndex?], barrier: LinkIndex, givers: [LinkIndex]) -> Source {
  left = givers.filter(index => heap.links[index].exists())
  own = left.filter(index => index == barrier or behind[heap.links[index].from] == barrier)
  if own.first() is some(index) { return :behind_own_lock(way_at(heap, index)) }
  if left.first() is some(index) { return :out_of_reach(way_at(heap, index)) }
  if givers.first() is some(index) { :gone(way_at(heap, index)) } else { :nothing }
}

fn barrier_at(
  heap: Heap,
  marks: Marks,
  behind: [LinkIndex?],
  givers: Map<Term, List<LinkIndex>>,
  index: LinkIndex,
) -> Barrier {
  link = heap.links[index]
  obstacle: Obstacle = match link.status {
    :sealed => {
      fact = link.sealed_by else panic("a door from an older save leads nowhere")
      :locked([Missing { fact, source: if link.is_too_late { :freed } else { :ruled_out } }])
    }
    :usable => {
      missing = heap.needs(link).filter(need => not marks.is_obtainable(heap, need))
      :locked(missing.map(need => {
        id = heap.ids[need.slot()]
        fact: Fact = if need.is_held() { :has(id) } else { :lacks(id) }
        Missing { fact, source: source_of(heap, behind, index, givers.get(need) else []) }
      }))
    }
    :used_up => :used_up
    :removed => :removed
  }

  Barrier { way: way_at(heap, index), obstacle }
}

fn way_at(heap: Heap, index: Int) -> Way {
  Way {
    id: heap.link_ids[index],
    label: heap.labels[index],
    from: heap.ids[heap.links[index].from],
  }
}

// Groups the freed things that are behind no barrier, by the links that join them in either
// direction.
fn stranded_regions(heap: Heap, marks: Marks, behind: [LinkIndex?]) -> List<Region> {
  is_stranded =
    List.filled_by(behind.size, slot => behind[slot] is none and not marks.kept.has(slot))
  var groups = UnionFind.new()
  for link in heap.links {
    if not is_stranded[link.from] { continue }
    each_freed_target(heap, marks, link, slot => if is_stranded[slot] {
      _ = groups.union(link.from, slot)
    })
  }

  var found = Map<Int, Region>(), best_ranks = Map<Int, Int>()
  for slot, id in heap.ids {
    if not is_stranded[slot] { continue }
    group = groups.find(slot)
    edit region = found.get_or_insert(group, Region { things: [], cause: :unlinked })
    region.things.push(id)
    heap.each_link_from(Slot(slot), index => {
      link = heap.links[index]
      if link.to == player_slot or not marks.kept.has(link.to) { return }
      rank = 2 * Int(not link.is_hidden) + Int(link.status is :used_up or play.is_open(heap, link))
      if rank < (best_ranks.get(group) else 0) { return }
      best_ranks[group] = rank
      region.cause = :one_way(way_at(heap, index))
    })
  }

  found.values()
}
