import leftbehind { Fact, Id, LinkId, Refusal, Region, World, player }
import random { Rng }
import ./forger { forge }
import ./helpers { reload }
import ./twins { Twins, random_story }

fn story(edit rng: Rng) -> Twins {
  things = rng.between(1, 20)
  links = rng.below(3 * things)
  var twins = random_story(edit rng, things, links)
  for _ in 0..10 { twins.step(edit rng) }
  twins
}

// Some of its doors have been sealed, and their rooms or their keys freed.
fn collected_story(edit rng: Rng) -> Twins {
  var twins = random_story(edit rng, 6, 18)
  for _ in 0..2 {
    _ = twins.collect()
    for _ in 0..10 { twins.step(edit rng) }
  }

  twins
}

test "a save in any layout that the format allows loads as the world that it tells of" (seed: u32) {
  var rng = random.new(seed)
  var twins = if each(false, true) { collected_story(edit rng) } else { story(edit rng) }
  twins.world = World.load(forge(twins, rng.next(), lie_chance: 0.0))
  for _ in 0..30 {
    twins.expect_same_view()
    match rng.below(10) {
      0 => _ = twins.collect()
      1 => reload(edit twins.world)
      else => twins.step(edit rng)
    }
  }
}

test "a save that lies is refused, or is a world that keeps every rule" (seed: u32) {
  _ = try_lies(seed, 20, is_collected: each(false, true))
}

test "of thousands of saves that lie, hundreds load, and each of those keeps every rule" {
  set_time_limit(120s)
  expect try_lies(each(1, 2), 3000, is_collected: each(false, true)) > 200
}

test "a save that lies keeps every rule when a waiver meets a sealed door that's been freed since" {
  _ = try_lies(3072, 20, is_collected: true)
}

// Returns how many of the saves loaded as a world other than the true one.
fn try_lies(seed: u32, count: Int, is_collected: Bool) -> Int {
  var rng = random.new(seed), believed = 0
  for _ in 0..count {
    twins = if is_collected { collected_story(edit rng) } else { story(edit rng) }
    layout = rng.next()
    forged = forge(twins, layout, lie_chance: 0.008)
    world = World.load(forged) catch :damaged { continue }
    believed += Int(forged != forge(twins, layout, lie_chance: 0.0))
    expect_sound(world, edit rng)
  }

  believed
}

// Plays and edits a world beside a copy that's collected, saved and loaded.
fn expect_sound(take loaded: World, edit rng: Rng) {
  var whole = loaded
  var collected = copy whole
  expect_answers_agree(whole)
  for _ in 0..3 {
    report = collected.collect()
    expect report.regions().flat_map(region => region.things).sorted() == report.freed()
    expect report.text().starts_with("Freed") and collected.unreachable().is_empty()
    for region in report.regions() { expect_locked_for_good(collected, region) }
    saved = collected.save()
    reload(edit collected)
    expect collected.save() == saved

    for _ in 0..5 {
      expect_same_view(whole, collected)
      link = rng.choice(whole.exits().map(exit => exit.id)) else LinkId(rng.below(60))
      id = Id(rng.below(20))
      waive_in_both(
        edit whole,
        edit collected,
        link,
        if rng.chance(0.6) { :has(id) } else { :lacks(id) },
      )
      expect refusal(edit whole, link) == refusal(edit collected, link)
    }

    data = rng.bytes(2)
    extend(edit whole, data)
    extend(edit collected, data)
  }
}

// Both questions say of each thing what a collection would do with it.
fn expect_answers_agree(world: World) {
  doomed = world.unreachable()
  for id in List.filled_by(25, n => Id(n)).filter(id => world.has(id)) {
    verdict = world.why_kept(id)
    keepers = world.what_keeps([id])
    expect (verdict.reason is :would_be_freed(_)) == doomed.has(id)
    expect (keepers.kept_count == 0) == doomed.has(id)
    expect (verdict.reason is :route(_)) == not keepers.ways_in.is_empty()
    expect verdict.text().ends_with(".\n") and keepers.text().ends_with(".\n")
  }
}

// A need that a report says can never be true isn't, and the first can't be made true.
fn expect_locked_for_good(world: World, region: Region) {
  :barred(barriers) = region.cause else return
  for barrier in barriers {
    :locked(missing) = barrier.obstacle else continue
    for need in missing {
      expect world.holds(need.fact.thing()) == (need.fact is :lacks(_))
    }

    var tried = copy world
    expect tried.make(missing[0].fact) fails (:freed(_) | :ruled_out(_))
  }
}

fn expect_same_view(one: World, other: World) {
  expect one.here() == other.here() and one.inventory() == other.inventory()
  expect one.exits() == other.exits()
  for id in one.inventory() + [player, one.here()] {
    expect one.name(id) is not none and one.name(id) == other.name(id)
    expect one.data(id) is not none and one.data(id) == other.data(id)
  }
}

fn refusal(edit world: World, link: LinkId) -> Refusal? {
  world.follow(link) catch e { return e }
  none
}

// Whatever the collected world accepts, the whole one does too, unless it's about a door that the
// save had already sealed, and that only the collected one has freed.
fn waive_in_both(edit whole: World, edit collected: World, link: LinkId, need: Fact) {
  collected.waive(link, need) catch _ { return }
  whole.waive(link, need) catch :ruled_out(_) {
    expect has_link(whole, link) and not has_link(collected, link)
  }
}

fn has_link(world: World, link: LinkId) -> Bool {
  var without = copy world
  without.unlink(link)
  without.save() != world.save()
}

// A forged world may have used up its ids.
fn extend(edit world: World, data: [u8]) {
  here = world.here()
  world.set_data(here, data)
  annex: Id = world.add("annex", data) catch :full { return }
  _ = world.link(here, "to the annex", to: annex, is_once: true) catch :full { return }
}
