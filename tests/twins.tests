// Builds and plays a random story in a real world and a plain one, side by side.

import leftbehind { EditError, Fact, Id, LinkId, Refusal, Report, World, player }
import random { Rng }
import ./plain { Plain, PlainLink, Thing }

pub data Twins {
  world: World = World.new(),
  plain: Plain = Plain {},

  // How many links had been added at the last collection.
  seen_count: Int = 0,

  // The need that sealed each door, by the plain world's reckoning.
  sealed_by: Map<LinkId, Fact> = Map(),

  // Those of the sealed doors that were late first.
  were_late: Set<LinkId> = Set(),

  // For each door that's late now, the first of its needs that's for a freed key.
  late_for: Map<LinkId, Fact> = Map(),

  // The links that `unlink` took away, as against those that were used up.
  removed: Set<LinkId> = Set(),

  // Random choices are among the things from this one on.
  first_choice: Int = 0,
}

pub fn random_story(edit rng: Rng, things: Int, links: Int) -> Twins {
  var twins = Twins {}
  twins.add_chapter(edit rng, things, links)
  twins.move_to(twins.any_id(edit rng))
  for _ in 0..rng.below(4) { twins.make(:has(twins.any_id(edit rng))) }
  twins
}

pub fn Twins.add_chapter(edit self, edit rng: Rng, things: Int, links: Int) {
  for _ in 0..things { _ = @add_thing() }
  for _ in 0..links { @add_link(edit rng) }
}

// Makes a move, or now and then an edit such as a game's own code would make.
pub fn Twins.step(edit self, edit rng: Rng) {
  match rng.below(18) {
    0 => _ = @add_thing()
    1..=3 => @add_link(edit rng)
    4 => @make(@any_fact(edit rng))
    5 => @move_to(@any_id(edit rng))
    6 => @set_data(@any_id(edit rng), rng.bytes(3))
    7 => if rng.choice(@plain.link_ids()) is some(id) { @unlink(id) }
    8..=10 => if rng.choice(@plain.link_ids()) is some(id) { @follow(id) }
    11..=12 => if rng.choice(@plain.link_ids()) is some(id) { @waive_any(id, edit rng) }
    else => if rng.choice(@plain.exits()) is some(exit) { @follow(exit.id) }
  }
}

pub fn Twins.expect_same_view(self) {
  expect @world.here() == @plain.state.here and @world.inventory() == @plain.state.held
  expect @world.exits() == @plain.exits()
  for id in @plain.ids() { expect @world.holds(id) == @plain.state.held.has(id) }
  for id in @plain.at_hand() { @expect_same_thing(id) }
}

fn Twins.expect_same_thing(self, id: Id) {
  thing = @plain.things[Int(id)]
  expect @world.name(id) == thing.name[..] and @world.data(id) == thing.data[..]
}

// Collects the real world, which must keep just what the plain one says is in reach.
pub fn Twins.collect(edit self) -> Report {
  outlook = @plain.outlook()
  doomed = @plain.ids().filter(id => @world.has(id) and not outlook.things.has(id))
  expect @world.unreachable() == doomed

  report = @world.collect()
  @seen_count = @plain.links.size
  expect report.freed() == doomed
  for id in @plain.ids() {
    expect @world.has(id) == outlook.things.has(id)
    if @world.has(id) {
      @expect_same_thing(id)
    } else {
      expect @world.name(id) is none and @world.data(id) is none
    }
  }

  for id in @plain.link_ids().filter(id => @has_link(id) and not @sealed_by.has(id)) {
    if @late_for.get(id) is some(need) {
      @sealed_by[id] = need
      @were_late.add(id)
    } else if @plain.link(id).needs.first_where(need => not outlook.facts.has(need)) is some(need) {
      @sealed_by[id] = need
    }
  }

  @late_for.clear()
  report
}

// The doors that can't open as they stand, each with the need that a report would blame.
pub fn Twins.sealed_or_late(self) -> Map<LinkId, Fact> {
  var all = copy @sealed_by
  for door, need in @late_for { all[door] = need }
  all
}

pub fn Twins.has_link(self, id: LinkId) -> Bool {
  not @plain.state.gone.has(id) and @world.has(@plain.link(id).from)
}

pub fn Twins.is_unseen(self, id: LinkId) -> Bool { Int(id) >= @seen_count }

// Whether anything is left of what a link leads to or gives.
pub fn Twins.leads_anywhere(self, id: LinkId) -> Bool {
  link = @plain.link(id)
  (link.to != player and @world.has(link.to))
    or link.effects.any(effect => effect is :has(gift) and @world.has(gift))
}

fn Twins.is_ruled_out(self, fact: Fact) -> Bool {
  @sealed_by.any((door, need) => need == fact and @has_link(door))
}

// Whether an effect would undo a collection.
fn Twins.must_refuse(self, effect: Fact) -> Bool {
  @is_ruled_out(effect) or (effect is :has(gift) and not @world.has(gift))
}

pub fn Twins.follow(edit self, id: LinkId) {
  var refusal: Refusal? = none
  @world.follow(id) catch e { refusal = e }
  expect refusal == @plain.follow(id)
}

pub fn Twins.add_thing(edit self) -> Id {
  id = Id(@plain.things.size)
  thing = Thing { name: "(thing {id})", data: [u8.wrap(@plain.things.size)] }
  expect @world.add(thing.name, thing.data) == id
  @plain.things.push(thing)
  id
}

fn Twins.add_link(edit self, edit rng: Rng) {
  @link(PlainLink {
    from: @any_id(edit rng),
    label: "link {@plain.links.size}",
    to: if rng.chance(0.2) { player } else { @any_id(edit rng) },
    needs: List.filled_by(rng.weighted([5.0, 3.0, 2.0, 1.0]) else 0, _ => @any_fact(edit rng)),
    effects: List.filled_by(rng.below(3), _ => @any_fact(edit rng)),
    is_once: rng.chance(0.2),
    is_hidden: rng.chance(0.1),
  })
}

pub fn Twins.link(edit self, link: PlainLink) {
  id = @world.link(
    link.from, link.label, link.to, link.needs, link.effects, link.is_once, link.is_hidden,
  ) catch e {
    return @expect_fair(e, [link.from, link.to], link.effects)
  }

  expect id == LinkId(@plain.links.size) and not link.effects.any(effect => @must_refuse(effect))
  @plain.links.push(link)
  @note_freed_key(id)
}

fn Twins.note_freed_key(edit self, id: LinkId) {
  if @plain.link(id).needs.first_where(need => need is :has(key) and not @world.has(key))
      is some(need) {
    @late_for[id] = need
  } else {
    @late_for.swap_remove(id)
  }
}

pub fn Twins.unlink(edit self, id: LinkId) {
  if not @plain.state.gone.has(id) { @removed.add(id) }
  @world.unlink(id)
  @plain.unlink(id)
}

// It's usually one of the link's needs.
pub fn Twins.waive_any(edit self, id: LinkId, edit rng: Rng) {
  own = rng.choice(@plain.link(id).needs)
  @waive(id, if own is some(need) and rng.chance(0.7) { need } else { @any_fact(edit rng) })
}

// It's refused just if a collection sealed the door for that need.
pub fn Twins.waive(edit self, id: LinkId, need: Fact) {
  if @is_unseen(id) {
    @world.waive(id, need)
    @plain.waive(id, need)
    @note_freed_key(id)
  } else if @has_link(id) and @sealed_by.get(id) == need {
    expect @world.waive(id, need) fails :ruled_out(need)
  } else {
    @world.waive(id, need)
    @plain.waive(id, need)
  }
}

pub fn Twins.make(edit self, fact: Fact) {
  @world.make(fact) catch e { return @expect_fair(e, [], [fact]) }
  expect not @must_refuse(fact)
  @plain.make(fact)
}

pub fn Twins.move_to(edit self, id: Id) {
  @world.move_to(id) catch e { return @expect_fair(e, [id], []) }
  @plain.move_to(id)
}

pub fn Twins.set_data(edit self, id: Id, data: [u8]) {
  @world.set_data(id, data) catch e { return @expect_fair(e, [id], []) }
  @plain.things[Int(id)].data = copy data
}

// An edit may be refused only for a thing of its own that was freed, or for an effect that might
// open a sealed door.
fn Twins.expect_fair(self, error: EditError, things: [Id], effects: [Fact]) {
  expect match error {
    :freed(id) => not @world.has(id) and (things.has(id) or effects.has(:has(id)))
    :ruled_out(fact) => @is_ruled_out(fact) and effects.has(fact)
    :unknown(_) | :unknown_link(_) | :full => false
  }
}

fn Twins.any_id(self, edit rng: Rng) -> Id {
  Id(rng.between(@first_choice, @plain.things.size - 1))
}

fn Twins.any_fact(self, edit rng: Rng) -> Fact {
  id = @any_id(edit rng)
  if rng.chance(0.6) { :has(id) } else { :lacks(id) }
}
