// Asks the package and its untuned original the same things, and expects the same answers.

import leftbehind { EditError, Fact, Id, LinkId, Refusal, World, player }
import random { Rng }
import ./original/world as original
import ./plain { PlainLink }

data Pair {
  tuned: World = World.new(),
  untuned: original.World = original.World.new(),

  // How many ids have been given out.
  things: Int = 1,
  links: Int = 0,

  // The needs that each link was given.
  needs: List<List<Fact>> = [],
}

test "small worlds give the original's answers, whatever is done to them" (seed: u32) {
  var rng = random.new(seed), pair = Pair {}
  for _ in 0..rng.between(1, 30) { _ = pair.add(edit rng) }
  for _ in 0..rng.below(90) { pair.link_any(edit rng) }
  for _ in 0..80 {
    match rng.below(12) {
      0 => pair.collect()
      1 => pair.load_either_save(edit rng)
      else => pair.step(edit rng)
    }

    pair.expect_same_view()
  }

  pair.expect_same_things()
}

// The collector's speed depends on the order of the links, and its answers mustn't.
type Order = gates_first | gates_after_each | gates_last | backward | shuffled

test "adventures of thousands of things give the original's answers, however they were linked" {
  set_time_limit(120s)
  order = each(Order.all)
  var rng = random.new(7), pair = Pair {}
  chapters =
    List.filled_by(4, _ => List.filled_by(rng.between(1500, 4500), _ => pair.add(edit rng)))
  for link in adventure_links(chapters, order, edit rng) { pair.link(link) }
  for rooms in chapters {
    pair.move_to(rooms[0])
    for _ in 0..40 {
      pair.step(edit rng)
      pair.expect_same_view()
    }

    pair.collect()
    pair.expect_same_view()
    for _ in 0..10 { pair.step(edit rng) }
    pair.load_either_save(edit rng)
    pair.expect_same_things()
  }
}

test "an adventure that's large enough to be marked on several cores gives the original's answers" {
  set_time_limit(120s)
  var rng = random.new(8), pair = Pair {}
  chapters = List.filled_by(24, _ => List.filled_by(2000, _ => pair.add(edit rng)))
  for link in adventure_links(chapters, each(Order.gates_after_each, Order.gates_last), edit rng) {
    pair.link(link)
  }

  for rooms in chapters[..3] {
    pair.move_to(rooms[0])
    pair.collect()
    pair.load_either_save(edit rng)
    pair.expect_same_view()
  }
}

fn adventure_links(chapters: [List<Id>], order: Order, edit rng: Rng) -> List<PlainLink> {
  var all = List<PlainLink>(), last_gates = List<PlainLink>()
  for n, things in chapters {
    var gate = List<PlainLink>()
    if n > 0 {
      gate.push(PlainLink { from: chapters[n - 1][999], label: "gate", to: things[0] })
    }

    if order is :gates_first { all.append(gate.take()) }
    all.append(chapter_links(things, edit rng))
    if order is :gates_after_each { all.append(gate) } else { last_gates.append(gate) }
  }

  all.append(last_gates)
  if order is :backward { all.reverse() }
  if order is :shuffled { rng.shuffle(edit all) }
  all
}

// Two thirds of the things are rooms that are joined both ways, and the rest are linked by chance.
fn chapter_links(things: [Id], edit rng: Rng) -> List<PlainLink> {
  var all = List<PlainLink>()
  room_count = things.size * 2 / 3
  for n in 1..room_count {
    nearby = things[n - 1 - rng.below(min(n, 5))]
    all.push(PlainLink { from: nearby, label: "onward", to: things[n] })
    all.push(PlainLink { from: things[n], label: "back", to: nearby })
  }

  for _ in 0..things.size / 2 {
    from = things[rng.below(things.size)]
    all.push(random_link(from, things[room_count], things.size - room_count, edit rng))
  }

  all
}

// Returns a link that's about the `count` things from `first` on.
fn random_link(from: Id, first: Id, count: Int, edit rng: Rng) -> PlainLink {
  PlainLink {
    from,
    label: if rng.chance(0.5) { "door {rng.below(3)}" } else { random_text(edit rng) },
    to: if rng.chance(0.3) { player } else { Id(Int(first) + rng.below(count)) },
    needs: List.filled_by(rng.below(5) / 2, _ => random_fact(first, count, edit rng)),
    effects: List.filled_by(rng.below(3), _ => random_fact(first, count, edit rng)),
    is_once: rng.chance(0.2),
    is_hidden: rng.chance(0.1),
  }
}

fn random_fact(first: Id, count: Int, edit rng: Rng) -> Fact {
  id = Id(Int(first) + rng.below(count))
  if rng.chance(0.7) { :has(id) } else { :lacks(id) }
}

// It's usually short, and now and then empty or thousands of bytes long.
fn random_text(edit rng: Rng) -> Text {
  match rng.below(100) {
    0 => "long é".repeat(rng.between(500, 700))
    1..=10 => ""
    11..=20 => "café {rng.below(1000)}"
    21..=25 => "\"say\"\r\n[\\{rng.below(1000)}]"
    else => "word {rng.below(1000)}"
  }
}

// Some of the ids that it tries have been freed, and one was never given out.
fn Pair.step(edit self, edit rng: Rng) {
  id = if rng.chance(0.3) { @untuned.here() } else { Id(rng.below(@things + 1)) }
  link = LinkId(rng.below(@links + 1))
  match rng.below(19) {
    0 => _ = @add(edit rng)
    1 => @link_any(edit rng)
    2 => @link(random_link(id, player, @things, edit rng))
    3..=4 => {
      fact = random_fact(player, @things + 1, edit rng)
      expect error_of(() => @tuned.make(fact)) == error_of(() => @untuned.make(fact))
    }
    5 => if @things < 1000 { @move_to(id) }  // In an adventure, that would skip its chapters.
    6..=7 => {
      data = random_text(edit rng)
      expect error_of(() => @tuned.set_data(id, data))
        == error_of(() => @untuned.set_data(id, data))
    }
    8 => expect error_of(() => @tuned.unlink(link)) == error_of(() => @untuned.unlink(link))
    9 => @follow(link)
    10..=12 => {
      own = if @needs.get(Int(link)) is some(needs) { rng.choice(needs) } else { none }
      need = own else random_fact(player, @things + 1, edit rng)
      expect error_of(() => @tuned.waive(link, need)) == error_of(() => @untuned.waive(link, need))
    }
    else => if rng.choice(@untuned.exits()) is some(exit) { @follow(exit.id) }
  }
}

fn error_of(change: fn() fails EditError) -> EditError? {
  change() catch e { return e }
  none
}

fn Pair.add(edit self, edit rng: Rng) -> Id {
  (name, data) = (random_text(edit rng), random_text(edit rng))
  id = @tuned.add(name, data)
  expect id == @untuned.add(name, data)
  @things += 1
  id
}

fn Pair.link_any(edit self, edit rng: Rng) {
  from = Id(rng.below(@things))
  @link(random_link(from, player, @things + Int(rng.chance(0.1)), edit rng))
}

fn Pair.link(edit self, link: PlainLink) {
  PlainLink { from, label, to, needs, effects, is_once, is_hidden } = link
  next = LinkId(@links)
  error = error_of(() => {
    id = @untuned.link(from, label, to, needs, effects, is_once, is_hidden)
    expect id == next
  })

  expect error == error_of(() => {
    id = @tuned.link(from, label, to, needs, effects, is_once, is_hidden)
    expect id == next
  })

  if error is none {
    @links += 1
    @needs.push(needs)
  }
}

fn Pair.move_to(edit self, id: Id) {
  expect error_of(() => @tuned.move_to(id)) == error_of(() => @untuned.move_to(id))
}

fn Pair.follow(edit self, id: LinkId) {
  var tuned: Refusal? = none, untuned: Refusal? = none
  @tuned.follow(id) catch e { tuned = e }
  @untuned.follow(id) catch e { untuned = e }
  expect tuned == untuned
}

fn Pair.collect(edit self) {
  expect @tuned.unreachable() == @untuned.unreachable()
  (tuned, untuned) = (@tuned.collect(), @untuned.collect())
  expect tuned.freed() == untuned.freed() and tuned.kept_count() == untuned.kept_count()
  expect tuned.regions() == untuned.regions() and tuned.text() == untuned.text()
  for n in 0..=@things { expect tuned.name(Id(n)) == untuned.name(Id(n)) }
}

// Goes on from a save that either of the two wrote.
fn Pair.load_either_save(edit self, edit rng: Rng) {
  saved = if rng.chance(0.7) { @tuned.save() } else { @untuned.save() }
  @tuned = World.load(saved)
}

fn Pair.expect_same_view(self) {
  expect @tuned.here() == @untuned.here() and @tuned.inventory() == @untuned.inventory()
  expect @tuned.exits() == @untuned.exits() and @tuned.size() == @untuned.size()
  expect @tuned.data(@tuned.here()) == @untuned.data(@untuned.here())
}

fn Pair.expect_same_things(self) {
  for n in 0..=@things {
    id = Id(n)
    expect @tuned.name(id) == @untuned.name(id) and @tuned.data(id) == @untuned.data(id)
    expect @tuned.has(id) == @untuned.has(id) and @tuned.holds(id) == @untuned.holds(id)
  }
}
