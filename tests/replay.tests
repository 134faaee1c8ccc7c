import leftbehind { Fact, LinkId, World }
import random
import ./helpers { reload }
import ./plain { PlainLink }
import ./twins { Twins, random_story }

test "the same moves and edits look the same, however often the world is collected" (seed: u32) {
  var rng = random.new(seed)
  things = rng.between(1, 12)
  links = rng.between(things, 4 * things)
  var twins = random_story(edit rng, things, links)
  for _ in 0..60 {
    if rng.chance(0.15) { _ = twins.collect() } else { twins.step(edit rng) }
    twins.expect_same_view()
  }
}

test "the same moves and edits look the same in collected worlds of a few hundred things" {
  var rng = random.new(each(0..6))
  var twins = random_story(edit rng, 200, 600)
  for _ in 0..4 {
    for _ in 0..15 { twins.step(edit rng) }
    _ = twins.collect()
    twins.expect_same_view()
  }
}

// A page has 4,096 things or links, so the player leaves part of one behind, or one, or more.
test "ids still find their things and links once whole pages have been freed" {
  set_time_limit(120s)
  var twins = Twins {}, last = twins.add_thing()
  for n in 0..13_000 {
    room = twins.add_thing()
    if n % 1000 == 0 { twins.set_data(last, "longer than it was") }
    twins.link(PlainLink { from: last, label: "to {room}", to: room })
    last = room
  }

  start = each(100, 4096, 8192, 9000)
  twins.move_to(twins.plain.link(LinkId(start)).from)
  expect twins.collect().freed_count() == start
  if each(false, true) { reload(edit twins.world) }
  for n in start..13_000 {
    twins.follow(LinkId(n - 1))
    twins.follow(LinkId(n))
    expect twins.world.here() == twins.plain.state.here
  }

  expect twins.collect().kept_count() == 2
  twins.expect_same_view()
}

test "saving and loading at any moment changes nothing" (seed: u32) {
  var rng = random.new(seed)
  var twins = random_story(edit rng, 8, 20)
  for _ in 0..40 {
    if rng.chance(0.15) { _ = twins.collect() } else { twins.step(edit rng) }
    saved = twins.world.save()
    reload(edit twins.world)
    twins.expect_same_view()
    expect twins.world.save() == saved
  }
}

test "an edit is refused just while it would undo a collection, as sealed doors come and go" (
  seed: u32,
) {
  var rng = random.new(seed)
  var twins = random_story(edit rng, 6, 24)
  for _ in 0..20 {
    match rng.below(5) {
      0 => _ = twins.collect()
      1 => reload(edit twins.world)
      2 => if rng.choice(twins.sealed_or_late().keys()) is some(door) { twins.unlink(door) }
      else => twins.step(edit rng)
    }

    for need in twins.sealed_or_late().values() {
      var tried = copy twins
      tried.make(need)
      tried.expect_same_view()

      // If it was accepted, it brought nothing that was freed back into reach.
      _ = tried.collect()
    }
  }
}

test "a waiver does what it would have done with no collection, or is refused" (seed: u32) {
  var rng = random.new(seed)
  var twins = random_story(edit rng, 6, 24)
  for _ in 0..8 {
    if rng.chance(0.7) { _ = twins.collect() }
    if rng.chance(0.3) { reload(edit twins.world) }
    for id in twins.plain.link_ids().filter(_ => rng.chance(0.3)) {
      open_before = twins.world.exits().filter(exit => exit.is_open)
      twins.waive_any(id, edit rng)
      twins.expect_same_view()
      expect open_before.all(exit => twins.world.exits().has(exit))
    }

    for _ in 0..4 { twins.step(edit rng) }
    twins.add_chapter(edit rng, 1, 4)
  }
}

test "a link that no collection has seen is waived as if there had never been one" (seed: u32) {
  var rng = random.new(seed)
  var twins = random_story(edit rng, 8, 8)
  for _ in 0..3 {
    _ = twins.collect()
    twins.add_chapter(edit rng, 6, 40)
    for id in twins.plain.link_ids().filter(id => twins.is_unseen(id)) {
      var PlainLink { from, needs, .. } = twins.plain.link(id)
      rng.shuffle(edit needs)
      for need in needs.filter(_ => rng.chance(0.8)) {
        if rng.chance(0.3) { reload(edit twins.world) }
        twins.waive(id, need)

        // It opens just when the plain link does, has the same effects, and keeps the same things.
        var tried = copy twins
        tried.move_to(from)
        tried.follow(id)
        tried.expect_same_view()
        tried = copy twins
        _ = tried.collect()
      }
    }
  }
}

test "a sealed door refuses just one waiver, for as long as it's there" (seed: u32) {
  var rng = random.new(seed)
  var twins = random_story(edit rng, 8, 16)
  for _ in 0..4 {
    _ = twins.collect()
    if rng.chance(0.5) { reload(edit twins.world) }
    for door in twins.sealed_by.keys() {
      var tried = copy twins
      for id in twins.plain.ids() {
        for need in [Fact.has(id), :lacks(id)] { tried.waive(door, need) }
      }

      tried.expect_same_view()
    }

    for _ in 0..4 { twins.step(edit rng) }
    twins.add_chapter(edit rng, 3, 12)
  }
}

// This knows nothing of marking. It tries every move in every state that the player can get into.
test "no way of playing on ever meets something that was freed" (seed: u32) {
  var rng = random.new(seed)
  var start = random_story(edit rng, 6, 12)
  _ = start.world.collect()

  var seen = Set.of([start.plain.state]), waiting: List<Twins> = [start]
  while waiting.pop() is some(twins) {
    twins.expect_same_view()
    for id in twins.plain.link_ids() {
      var next = copy twins
      next.follow(id)
      if seen.add(next.plain.state) { waiting.push(next) } else { next.expect_same_view() }
    }
  }
}
