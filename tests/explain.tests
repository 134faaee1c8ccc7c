// Judges each report by the plain world, which has never been collected. Nothing here is shared
// with the package or its untuned original.

import leftbehind { Barrier, Fact, Id, LinkId, Missing, Region, Way, World, player }
import random
import ./helpers { reload }
import ./plain { Outlook, PlainLink }
import ./twins { Twins, random_story }

test "each freed thing has one explanation, and it's true" (seed: u32) {
  var rng = random.new(seed)
  for _ in 0..10 {
    var twins = random_story(edit rng, 10, 20), spent = Set<LinkId>()
    for _ in 0..20 { twins.step(edit rng) }
    _ = collect_and_judge(edit twins, edit spent)
  }
}

test "each freed thing has one true explanation in later collections, as the story goes on" (
  seed: u32,
) {
  var rng = random.new(seed)
  var twins = random_story(edit rng, 12, 36), spent = Set<LinkId>()
  for _ in 0..6 {
    for _ in 0..8 { twins.step(edit rng) }
    _ = collect_and_judge(edit twins, edit spent)
    twins.add_chapter(edit rng, 4, 25)
  }
}

test "each freed thing has one true explanation when its doors were sealed earlier" (seed: u32) {
  var rng = random.new(seed), spent = Set<LinkId>()
  var twins = random_story(edit rng, 10, 30)
  pins = twins.plain.ids().map(id => {
    twins.link(PlainLink { from: player, label: "pin", to: id, is_hidden: true })
    LinkId(twins.plain.links.size - 1)
  })

  for pin in pins {
    _ = collect_and_judge(edit twins, edit spent)
    twins.expect_only_useful_names()
    twins.unlink(pin)
    for _ in 0..3 { twins.step(edit rng) }
    if rng.chance(0.5) { reload(edit twins.world) }
  }
}

// A save has a freed thing's name just if a later report could give it.
fn Twins.expect_only_useful_names(self) {
  saved = @world.save()
  for id in @plain.ids().filter(id => not @world.has(id)) {
    expect saved.contains(@plain.things[Int(id)].name) == @sealed_by.any((door, need) => {
      need == :has(id) and @has_link(door) and not @were_late.has(door) and @leads_anywhere(door)
    })
  }
}

test "each freed thing has one true explanation in a world of pages, some of which lose nothing" {
  set_time_limit(120s)
  var rng = random.new(each(1, 2)), twins = Twins {}, spent = Set<LinkId>(), gates = List<LinkId>()

  // Tangled chapters take turns with corridors, each of which fills more than a page with links.
  for _ in 0..3 {
    twins.first_choice = twins.plain.things.size
    twins.add_chapter(edit rng, 1500, 3000)
    var last = twins.add_thing()
    gates.push(LinkId(twins.plain.links.size))
    twins.link(PlainLink { from: player, label: "gate", to: last })
    for _ in 0..200 {
      twins.link(PlainLink {
        from: last,
        label: "in",
        to: Id(twins.first_choice + rng.below(1500)),
      })
    }

    for _ in 0..3000 {
      room = twins.add_thing()
      for label in ["left", "right", "on"] { twins.link(PlainLink { from: last, label, to: room }) }
      last = room
    }
  }

  twins.first_choice = 0
  for gate in [gates[1], gates[0], gates[2]] {
    expect collect_and_judge(edit twins, edit spent) > 100
    twins.unlink(gate)
  }

  expect collect_and_judge(edit twins, edit spent) > 3000
}

// What a report may speak of: the links that no earlier collection dropped.
data Truth {
  outlook: Outlook,
  freed: Set<Id>,

  // The doors that were already sealed or late, and why.
  sealed_or_late: Map<LinkId, Fact>,

  inward: Map<Id, List<LinkId>> = Map(),
  outward: Map<Id, List<LinkId>> = Map(),
  sources: Map<Fact, List<LinkId>> = Map(),

  // For a freed thing, how many links it is behind its nearest barrier, and the oldest such
  // barrier.
  nearest: Map<Id, (Int, LinkId)> = Map(),
}

// `spent` has the links that have been dropped so far. Returns how many things were freed.
fn collect_and_judge(edit twins: Twins, edit spent: Set<LinkId>) -> Int {
  sealed_or_late = twins.sealed_or_late()
  report = twins.collect()
  truth = twins.truth(spent, sealed_or_late, report.freed())
  regions = report.regions()
  expect regions.flat_map(region => region.things).sorted() == report.freed()
  for region in regions { twins.expect_true_of(truth, region) }
  for id in report.freed() + regions.flat_map(region => keys_named(region)) {
    expect report.name(id) == twins.plain.things[Int(id)].name[..]
  }

  for id in twins.plain.link_ids() {
    if not twins.has_link(id) { spent.add(id) }
  }

  report.freed_count()
}

fn keys_named(region: Region) -> List<Id> {
  :barred(barriers) = region.cause else return []
  barriers
    .flat_map(barrier => if barrier.obstacle is :locked(missing) { missing } else { [] })
    .filter(need => need.source is not :freed)
    .map(need => need.fact.thing())
}

fn Twins.truth(self, spent: Set<LinkId>, sealed_or_late: Map<LinkId, Fact>, freed: [Id]) -> Truth {
  var truth = Truth { outlook: @plain.outlook(), freed: Set.of(freed), sealed_or_late }
  links = @plain.link_ids().filter(id => not spent.has(id))
  for id in links {
    link = @plain.link(id)
    truth.outward.get_or_insert(link.from, []).push(id)

    // A sealed or late door counts for what it gave, and not for what it took away.
    for effect in link.effects.filter(effect => effect is :has(_) or not sealed_or_late.has(id)) {
      truth.sources.get_or_insert(effect, []).push(id)
    }

    for to in link.targets().filter(target => truth.freed.has(target)) {
      truth.inward.get_or_insert(to, []).push(id)
    }
  }

  // Tries every link again and again, until nothing comes nearer.
  loop {
    var has_changed = false
    for to, ids in truth.inward {
      for id in ids {
        from = @plain.link(id).from
        var offer = (0, id)
        if truth.freed.has(from) {
          (distance, barrier) = truth.nearest.get(from) else continue
          if @is_gone(id) { continue }
          offer = (distance + 1, barrier)
        }

        if truth.nearest.get(to) is some(best) and best <= offer { continue }
        truth.nearest[to] = offer
        has_changed = true
      }
    }

    if not has_changed { return truth }
  }
}

fn Twins.expect_true_of(self, truth: Truth, region: Region) {
  expect not region.things.is_empty() and region.things.is_sorted()
  things = Set.of(region.things)
  inward = Set.of(region.things.flat_map(id => truth.inward.get(id) else [])).keys().sorted()
  from_kept = inward.filter(id => @world.has(@plain.link(id).from))
  outward = region.things.flat_map(id => truth.outward.get(id) else []).filter(id => {
    to = @plain.link(id).to
    to != player and @world.has(to)
  })

  match region.cause {
    :barred(barriers) => {
      expect barriers.map(barrier => barrier.way.id) == from_kept
      expect region.things.all(id => truth.barrier_of(id) == from_kept[0])
      for barrier in barriers { @expect_barred_by(truth, barrier) }
      return
    }
    :one_way(way) => {
      expect @is_named_right(way) and outward.has(way.id)

      // A hidden link may be only a mention, so it's the last resort.
      visible = outward.filter(id => not @plain.link(id).is_hidden)
      rivals = if visible.is_empty() { outward } else { visible }

      // One that the player can't take isn't blamed while there's one that they can, or did.
      likely = rivals.filter(id => @is_open_or_used_up(id))
      tied = if likely.is_empty() { rivals } else { likely }
      expect tied.min_by(id => (-Int(@plain.link(id).from), id)) == way.id
    }
    :unlinked => expect outward.is_empty()
  }

  expect from_kept.is_empty()
  expect inward.all(id => @is_gone(id) or things.has(@plain.link(id).from))
}

fn Twins.expect_barred_by(self, truth: Truth, barrier: Barrier) {
  link = @plain.link(barrier.way.id)
  expect @is_named_right(barrier.way)
  expect @is_gone(barrier.way.id) == (barrier.obstacle is not :locked(_))
  expect @removed.has(barrier.way.id) == (barrier.obstacle is :removed)
  match barrier.obstacle {
    :locked(missing) if truth.sealed_or_late.get(barrier.way.id) is some(fact) => {
      expect not truth.outlook.facts.has(fact)
      expect missing == [
        Missing { fact, source: if @were_late.has(barrier.way.id) { :freed } else { :ruled_out } },
      ]
    }
    :locked(missing) => {
      expect not missing.is_empty()
      expect missing.map(need => need.fact)
        == link.needs.filter(need => not truth.outlook.facts.has(need))
      for need in missing { @expect_missing(truth, barrier.way.id, need) }
    }
    :used_up => expect link.is_once
    :removed => {}
  }
}

fn Twins.expect_missing(self, truth: Truth, door: LinkId, missing: Missing) {
  sources = truth.sources.get(missing.fact) else []
  behind_own_lock = sources.filter(id => @is_behind(truth, id, door))
  match missing.source {
    :behind_own_lock(way) => expect @is_named_right(way) and behind_own_lock.has(way.id)
    :out_of_reach(way) => {
      expect @is_named_right(way) and sources.has(way.id) and behind_own_lock.is_empty()
      expect not @is_gone(way.id) and not @may_open(truth, way.id)
    }
    :gone(way) =>
      expect @is_named_right(way) and sources.has(way.id) and sources.all(id => @is_gone(id))
    :nothing => expect sources.is_empty()
    :ruled_out | :freed => panic("this door wasn't sealed before")
  }
}

// Whether a link is the door itself, or leaves a thing that's put down to that door.
fn Twins.is_behind(self, truth: Truth, id: LinkId, door: LinkId) -> Bool {
  not @is_gone(id) and (id == door or truth.barrier_of(@plain.link(id).from) == door)
}

fn Truth.barrier_of(self, id: Id) -> LinkId? { (try @nearest.get(id)).1 }

fn Twins.may_open(self, truth: Truth, id: LinkId) -> Bool {
  link = @plain.link(id)
  not @is_gone(id)
    and truth.outlook.things.has(link.from)
    and link.needs.all(need => truth.outlook.facts.has(need))
}

fn Twins.is_open_or_used_up(self, id: LinkId) -> Bool {
  if @is_gone(id) { return not @removed.has(id) }
  @plain.link(id).needs.all(need => @plain.is_true(need))
}

fn Twins.is_gone(self, id: LinkId) -> Bool { @plain.state.gone.has(id) }

fn Twins.is_named_right(self, way: Way) -> Bool {
  way.label == @plain.link(way.id).label and way.from == @plain.link(way.id).from
}
