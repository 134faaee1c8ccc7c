import random
import ./ids { Id, LinkId }
import ./things { Things }

const thing_count = 40_000

// A corridor runs past every thing but the skipped ones. Each thing also has two links to things
// nearby, which may need or change others, and which never lead to a skipped thing.
fn corridor(here: u32, skipped: [u32], seed: Int) -> Heap {
  var heap = Heap { things: Things.new(), here }, rng = random.new(u64(seed)), last: u32 = 1
  for id in 0..u32(thing_count) { heap.things.push(Id(id), "", []) }
  for slot in 2..u32(thing_count) {
    if not skipped.has(slot) { heap.add_link(replace(edit last, slot), slot, [], []) }
    for _ in 0..2 {
      nearby = List.filled_by(3, _ => u32(max(1, slot - rng.below(50))))
      if nearby.any(other => skipped.has(other)) { continue }
      needs = List.filled(rng.below(2), Term.about(nearby[1], rng.chance(0.7)))
      effects = List.filled(rng.below(2), Term.about(nearby[2], rng.chance(0.7)))
      heap.add_link(slot, if slot > here + 50 { nearby[0] } else { player_slot }, needs, effects)
    }

    if rng.chance(0.01) and not skipped.has(slot) { heap.held.add(slot) }
  }

  heap
}

fn Heap.add_link(edit self, from: u32, to: u32, needs: [Term], effects: [Term]) {
  _ = @links.push(LinkId(@links.size), 0, from, to, "", (edit all_needs, edit all_effects) => {
    for need in needs { all_needs.push(need) }
    for effect in effects { all_effects.push(effect) }
  })
}

// Returns how many things the scouts marked.
fn expect_same_as_one_marker(heap: Heap) -> Int {
  pages = heap.links.pages[..]
  var alone = starting_states(heap), scouted = starting_states(heap)
  _ = marker.run(heap, List.filled_by(pages.size, number => number), edit alone)
  marks = mark(heap)
  expect marks.kept == marks_from(alone).kept and marks.changeable == marks_from(alone).changeable

  stretches = plan_stretches(pages, thing_count)
  expect stretches.size == scout_count
  _ = scout(heap, stretches, edit scouted)
  marks_from(scouted).kept.count()
}

test "scouts that guess right find nearly everything" {
  expect expect_same_as_one_marker(corridor(1, [], each(1, 2))) > thing_count - 100
}

test "a scout that guesses wrong changes no answer" {
  skipped = each(9_999, 19_999, 29_999)
  heap = corridor(1, [u32(skipped)], 3)
  expect expect_same_as_one_marker(heap) < skipped + 5000
  expect not mark(heap).kept.has(skipped)
}

test "scouts change no answer, whichever stretch the player is in" {
  _ = expect_same_as_one_marker(corridor(each(5_000, 10_000, 25_000, 39_999), [], 4))
}
