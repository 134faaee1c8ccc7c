// Asks about random stories, and judges the answers by the plain world, which has never been
// collected, and by what a real collection then does.

import leftbehind { AtHand, Fact, Id, LinkId, Reason, Step, Way, World, player }
import random { Rng }
import ./helpers { reload }
import ./twins { Twins, random_story }

// Calls `ask` several times in a story that's played, extended, collected, saved and loaded.
fn through_a_story(seed: u32, ask: fn(Twins, edit Rng)) {
  var rng = random.new(seed)
  var twins = random_story(edit rng, 10, rng.between(15, 50))
  for _ in 0..4 {
    ask(twins, edit rng)
    if rng.chance(0.5) { _ = twins.collect() }
    if rng.chance(0.3) { reload(edit twins.world) }
    twins.add_chapter(edit rng, 3, 10)
    for _ in 0..6 { twins.step(edit rng) }
  }
}

// They're in no order, and may be repeated or freed.
fn Twins.some_things(self, edit rng: Rng) -> List<Id> {
  List.filled_by(rng.below(8), _ => Id(rng.below(@plain.things.size)))
}

fn Twins.group_of(self, things: [Id]) -> List<Id> {
  things.filter(id => not @plain.at_hand().has(id))
}

fn Twins.how_at_hand(self, id: Id) -> AtHand? {
  if id == player { return :player }
  if id == @plain.state.here { return :here(id) }
  if @plain.state.held.has(id) { :held(id) } else { none }
}

fn Twins.step_of(self, id: LinkId, has_move: Bool, is_said: fn(Fact) -> Bool) -> Step {
  link = @plain.link(id)
  var effects = List<Fact>()
  for effect in link.effects {
    if is_said(effect) { effects.push_unique(effect) }
  }

  Step {
    way: Way { id, label: link.label, from: link.from },
    to: if has_move { link.to } else { none },
    effects,
  }
}

// The world as it is after a collection, and after that's been saved and loaded, and the same for
// one that wasn't collected.
fn later_forms(world: World) -> List<World> {
  var collected = copy world
  _ = collected.collect()
  var loaded: List<World> = [world, collected]
  for edit form in loaded { reload(edit form) }
  loaded + [collected]
}

test "what keeps some things is what the plain world says" (seed: u32) {
  through_a_story(seed, (twins, edit rng) => {
    things = twins.some_things(edit rng)
    twins.expect_keepers(things)
    for world in later_forms(twins.world) { Twins { ..twins, world }.expect_keepers(things) }
  })
}

fn Twins.expect_keepers(self, things: [Id]) {
  saved = @world.save()
  keepers = @world.what_keeps(things)
  expect @world.save() == saved

  asked = Set.of(things).keys().sorted()
  outlook = @plain.outlook()
  expect keepers.asked_count == asked.size
  expect keepers.kept_count == asked.count(id => outlook.things.has(id))
  expect keepers.at_hand == asked.filter_map(id => @how_at_hand(id))

  group = @group_of(asked)
  expect keepers.ways_in == @plain.ways_in(group).map(id => {
    @step_of(id, group.has(@plain.link(id).to), fact => fact is :has(gift) and group.has(gift))
  })

  expect keepers.text().lines().size == 1 + keepers.at_hand.size + keepers.ways_in.size
}

// This knows nothing of what a way in is.
test "removing all the ways in frees the group, and leaving any one doesn't" (seed: u32) {
  through_a_story(seed, (twins, edit rng) => {
    things = twins.some_things(edit rng)
    ways_in = twins.world.what_keeps(things).ways_in.map(step => step.way.id)
    group = twins.group_of(things)
    expect not keeps_any(twins.world, ways_in, group)
    for left in ways_in {
      expect keeps_any(twins.world, ways_in.filter(id => id != left), group)
    }
  })
}

// Whether a collection keeps any of some things, once these links are removed.
fn keeps_any(take world: World, removed: [LinkId], things: [Id]) -> Bool {
  for id in removed { world.unlink(id) }
  _ = world.collect()
  things.any(id => world.has(id))
}

test "why each thing is kept is what the plain world says, or what a report would" (seed: u32) {
  through_a_story(seed, (twins, edit _) => {
    twins.expect_reasons(twins.plain.ids())
    for world in later_forms(twins.world) {
      Twins { ..twins, world }.expect_reasons(twins.plain.ids())
    }
  })
}

fn Twins.expect_reasons(self, ids: [Id]) {
  saved = @world.save()
  var collected = copy @world
  report = collected.collect()
  regions = report.regions()
  for id in ids {
    verdict = @world.why_kept(id)
    expected: Reason = if @how_at_hand(id) is some(how) {
      :at_hand(how)
    } else if regions.first_where(region => region.things.has(id)) is some(region) {
      (_, cause) = verdict.text().cut('\n')
      expect report.text().contains(try cause)
      :would_be_freed(region.cause)
    } else if @world.has(id) {
      :route(@route_to(id))
    } else {
      :freed_earlier
    }

    expect verdict.thing == id and verdict.reason == expected
    if expected is :route(steps) { expect verdict.text().lines().size == 1 + steps.size }
  }

  expect @world.save() == saved
}

fn Twins.route_to(self, thing: Id) -> List<Step> {
  @plain.route(thing).map(((id, credited)) => {
    to = @plain.link(id).to
    @step_of(id, credited.has(:place(to)), fact => {
      credited.has(:fact(fact))
        or (fact is :has(gift) and gift != to and credited.has(:place(gift)))
    })
  })
}

// This knows nothing of rounds or credits.
test "a route's links alone keep its thing, and each relies only on earlier ones" (seed: u32) {
  through_a_story(seed, (twins, edit _) => {
    for thing in twins.plain.ids() {
      :route(steps) = twins.world.why_kept(thing).reason else continue
      route = steps.map(step => step.way.id)
      expect keeps_any(twins.world, twins.plain.link_ids().filter(id => not route.has(id)), [thing])
      twins.expect_in_order(steps, thing)
    }
  })
}

// Takes each step at its word, and for no more than it says.
fn Twins.expect_in_order(self, steps: [Step], thing: Id) {
  var places = @plain.at_hand(), facts = List<Fact>()
  for step in steps {
    link = @plain.link(step.way.id)
    expect places.has(link.from) and link.needs.all(need => @plain.is_true(need) or facts.has(need))
    expect not places.has(thing) and step.effects.all(effect => link.effects.has(effect))
    if step.to is some(to) {
      expect to == link.to
      places.push(to)
    }

    for effect in step.effects {
      facts.push(effect)
      if effect is :has(gift) { places.push(gift) }
    }
  }

  expect places.has(thing)
}

test "what_keeps and why_kept are right in a world of several pages" {
  set_time_limit(120s)
  var rng = random.new(each(1, 2)), twins = Twins {}
  twins.add_chapter(edit rng, 4500, 13_000)
  for _ in 0..300 { twins.make(:has(Id(rng.between(1, 4500)))) }
  for _ in 0..2 {
    things = List.filled_by(8, _ => Id(rng.between(1, 4500)))
    twins.expect_keepers(things)
    twins.expect_reasons(things)
    expect things.any(id => twins.world.why_kept(id).reason is :route(steps) and steps.size > 3)
    _ = twins.collect()
    for _ in 0..100 { twins.unlink(LinkId(rng.below(13_000))) }
  }
}
