import leftbehind { Barrier, Id, LinkId, Missing, Region, Way, player }
import random
import ./twins { Twins, random_story }

test "each freed thing has one explanation, and it's true" (seed: u32) {
  var rng = random.new(seed)
  for _ in 0..10 {
    var twins = random_story(edit rng, 10, 20)
    for _ in 0..20 { twins.step(edit rng) }
    report = twins.collect()
    regions = report.regions()
    expect regions.flat_map(region => region.things).sorted() == report.freed()
    for region in regions { twins.expect_true_of(region) }
  }
}

fn Twins.expect_true_of(self, region: Region) {
  expect not region.things.is_empty() and region.things.is_sorted()
  links = @plain.link_ids()
  inward = links.filter(id => @plain.way(id).targets().any(to => region.things.has(to)))
  from_kept = inward.filter(id => @world.has(@plain.way(id).from))
  outward = links.filter(id => {
    way = @plain.way(id)
    region.things.has(way.from) and way.to != player and @world.has(way.to)
  })

  match region.cause {
    :barred(barriers) => {
      expect barriers.map(barrier => barrier.way.id) == from_kept
      expect @behind(from_kept[0]).has_all(Set.of(region.things))
      for barrier in barriers { @expect_barred_by(barrier) }
      return
    }
    :one_way(way) => expect @is_named_right(way) and outward.has(way.id)
    :unlinked => expect outward.is_empty()
  }

  expect from_kept.is_empty()
  expect inward.all(id => @is_gone(id) or region.things.has(@plain.way(id).from))
}

fn Twins.expect_barred_by(self, barrier: Barrier) {
  way = @plain.way(barrier.way.id)
  expect @is_named_right(barrier.way)
  expect @is_gone(barrier.way.id) == (barrier.obstacle is not :locked(_))
  match barrier.obstacle {
    :locked(missing) => {
      expect not missing.is_empty()
      expect missing.map(need => need.fact) == way.needs.filter(need => @lost_facts.has(need))
      for need in missing { @expect_missing(need) }
    }
    :used_up => expect way.is_once
    :removed => {}
  }
}

fn Twins.expect_missing(self, missing: Missing) {
  sources = @plain.link_ids().filter(id => @plain.way(id).effects.has(missing.fact))
  match missing.source {
    :behind_own_lock(way) => {
      expect @is_named_right(way) and sources.has(way.id) and not @is_gone(way.id)
      expect @plain.link_ids().any(door => {
        @world.has(@plain.way(door).from)
          and not @is_gone(door)
          and @plain.way(door).needs.has(missing.fact)
          and (door == way.id or @behind(door).has(way.from))
      })
    }
    :out_of_reach(way) =>
      expect @is_named_right(way) and sources.has(way.id) and not @is_gone(way.id)
    :gone(way) =>
      expect @is_named_right(way) and sources.has(way.id) and sources.all(id => @is_gone(id))
    :nothing => expect sources.is_empty()
  }
}

// Returns the freed things that a link leads to, by way of other freed things, ignoring locks.
fn Twins.behind(self, door: LinkId) -> Set<Id> {
  var found = Set<Id>()
  for _ in @plain.things {
    for id in @plain.link_ids() {
      way = @plain.way(id)
      if id == door or (found.has(way.from) and not @is_gone(id)) {
        found.extend(way.targets().filter(to => not @world.has(to)))
      }
    }
  }

  found
}

fn Twins.is_gone(self, id: LinkId) -> Bool { @plain.state.gone.has(id) }

fn Twins.is_named_right(self, way: Way) -> Bool {
  way.label == @plain.way(way.id).label and way.from == @plain.way(way.id).from
}
