// A heap for a story game's world, with a collector that frees what the player can never reach
// again.

pub module

import ./core/answers
import ./core/audit { are_closed }
import ./core/edits
import ./core/exits { are_all_offered, leaves_none_out }
import ./core/explain
import ./core/heap { Heap }
import ./core/ids
import ./core/mark { Marks, are_least }
import ./core/play
import ./core/report
import ./core/save
import ./core/sweep
import ./core/swept { is_swept }
import ./core/term { Term }
import ./core/things { Slot, Things, max_things }
import ./core/waived { has_lost_only, is_waivable, locks_nothing }

pub type Id = ids.Id
pub type LinkId = ids.LinkId
pub type Fact = ids.Fact
pub type Exit = exits.Exit
pub type Refusal = play.Refusal
pub type LoadError = save.LoadError
pub type Report = report.Report
pub type Region = explain.Region
pub type Cause = explain.Cause
pub type Barrier = explain.Barrier
pub type Obstacle = explain.Obstacle
pub type Missing = explain.Missing
pub type Source = explain.Source
pub type Way = explain.Way
pub type Keepers = answers.Keepers
pub type Verdict = answers.Verdict
pub type Reason = answers.Reason
pub type AtHand = answers.AtHand
pub type Step = answers.Step

// The player is a thing too, and is never freed. A link from it can be followed anywhere, and a
// link to it leaves the player where they are.
pub const player: ids.Id = ids.player

// Why an edit was refused. The world is then as it was. A question is only refused as `unknown`.
pub type EditError =
  | unknown(Id)  // This world never had such a thing.
  | unknown_link(LinkId)
  | freed(Id)        // A collection freed this thing, since nothing had pinned it.
  | ruled_out(Fact)  // A door that was sealed for want of this is still there. Nothing promised it.
  | full             // The world has used up its ids.

EditError is Shown {
  fn text(self) -> Text {
    match self {
      :unknown(id) => "this world has no thing {id}"
      :unknown_link(id) => "this world has no link {id}"
      :freed(id) => "thing {id} was freed: pin it or promise it before collecting"
      :ruled_out(:has(id)) => "gaining thing {id} was ruled out: promise it before collecting"
      :ruled_out(:lacks(id)) => "losing thing {id} was ruled out: promise it before collecting"
      :full => "the world has no ids left"
    }
  }
}

pub type World { heap: Heap }
  claim @heap.is_sound()

// Returns a world that has only the player.
pub fn World.new() -> World {
  var things = Things.new()
  things.push(player, "player", [])
  World { heap: Heap { things } }
}

// Adds a room, a character, a key or a story flag. The name is for explanations, and needn't be
// unique. The data is the game's own, and the collector never looks inside it.
pub fn World.add(edit self, name: Str, data: [u8] = []) -> Id fails EditError {
  claim if fails { identical(self, old self) }

  id = @heap.next_id
  if u32(id) >= max_things { fail :full }
  @heap.things.push(id, name, data)
  @heap.next_id += 1
  id
}

// Returns how many things the world has now, including the player.
pub fn World.size(self) -> Size { @heap.things.size() }

// Returns false if the thing was freed, or never existed. Its name and data are then none.
pub fn World.has(self, id: Id) -> Bool { @heap.slot_of(id) is not none }

pub fn World.name(self, id: Id) -> Str? { @heap.things.roster.name(id) }

pub fn World.data(self, id: Id) -> [u8]? { @heap.things.data_of(id) }

pub fn World.set_data(edit self, id: Id, data: [u8]) fails EditError {
  claim if fails { identical(self, old self) }

  thing = @find_thing(id)
  @heap.things.set_data(thing, data)
}

// Adds a door, an action or a line of dialogue. The player can follow it while they're at `from` or
// hold it, if all its needs are true. That moves them to `to`, and makes each effect true in turn.
//
// A link that's once only is gone after its first use. A hidden one is never listed as an exit. It
// stands for something that the game's own code may decide to do, such as a cutscene.
pub fn World.link(
  edit self,
  from: Id,
  label: Str,
  to: Id = player,
  needs: [Fact] = [],
  effects: [Fact] = [],
  is_once: Bool = false,
  is_hidden: Bool = false,
) -> LinkId fails EditError {
  claim if fails { identical(self, old self) }

  origin = @find_thing(from)
  destination = @find_thing(to)
  for need in needs { @check_is_known(need.thing()) }
  for effect in effects { _ = @check_effect(effect) }
  if not edits.has_room_for_link(@heap, needs, effects) { fail :full }
  edits.add_link(edit @heap, origin, label, destination, needs, effects, is_once, is_hidden)
}

// Keeps a thing, and all that it leads to, until the returned link is removed. Pin any place that
// the game's own code may send the player to, or that a later chapter will link to.
pub fn World.pin(edit self, id: Id) -> LinkId fails EditError {
  claim if fails { identical(self, old self) }

  @link(player, "pin", to: id, is_hidden: true)
}

// Says that the game's own code or a later chapter may make a fact true, so that whatever needs it
// is kept until the returned link is removed.
pub fn World.promise(edit self, fact: Fact) -> LinkId fails EditError {
  claim if fails { identical(self, old self) }

  @link(player, "promise", effects: [fact], is_hidden: true)
}

// Removes a link for good, as when a tunnel caves in. It does nothing if the link is gone already.
pub fn World.unlink(edit self, id: LinkId) fails EditError {
  claim if fails { identical(self, old self) }

  @check_link_is_known(id)
  edits.remove_link(edit @heap, id)
}

// Takes a lock off a door, as when a guard is bribed: from now on the link doesn't need this fact.
// It does nothing if the link doesn't need it, or is gone.
//
// A door that a collection has sealed can't be opened, so waiving the need that sealed it is
// refused. Promise that fact before collecting, or if it's too late for that, waive it first.
pub fn World.waive(edit self, id: LinkId, need: Fact) fails EditError {
  claim if fails { identical(self, old self) }

  // A link that isn't gone or sealed loses each copy of that need, and nothing else changes.
  spec before = (old self).heap
  claim if is_waivable(before, id, need) {
    succeeds and has_lost_only(before, @heap, id, need)
  } else {
    identical(self, old self)
  }

  // No way that was open is locked.
  claim locks_nothing(before.held, before.links, @heap.links)

  @check_link_is_known(id)
  @check_is_known(need.thing())
  door = @heap.links.place_of_existing(id) else return
  if @heap.links.is_sealed(door) {
    // The need that sealed it keeps it locked for good, so waiving another makes no difference.
    if @heap.may_be_sealed_by(id, need) { fail :ruled_out(need) }
  } else {
    edits.waive(edit @heap, id, door, need)
  }
}

// Puts the player somewhere without following a link, as at the start of the story.
pub fn World.move_to(edit self, id: Id) fails EditError {
  claim if fails { identical(self, old self) }

  thing = @find_thing(id)
  play.move_to(edit @heap, thing)
}

// Makes a fact true without following a link.
pub fn World.make(edit self, fact: Fact) fails EditError {
  claim if fails { identical(self, old self) }

  if @check_effect(fact) is some(effect) { edits.make(edit @heap, effect) }
}

// Returns where the player is, which is `player` until they've been put somewhere.
pub fn World.here(self) -> Id { @heap.id_at(@heap.here) }

pub fn World.holds(self, id: Id) -> Bool {
  @heap.slot_of(id) is some(slot) and @heap.held.has(slot)
}

// Returns the player's keys and the flags that are set, oldest id first.
pub fn World.inventory(self) -> List<Id> { @heap.ids_of(@heap.held) }

// Returns the links that leave this place, the player or something that they hold, oldest first.
// Each has the link's `id` and `label`, and `is_open` if the player has all that it needs.
pub fn World.exits(self) -> List<Exit> {
  // There's an exit for each link that's visible and at hand, and there are no others.
  claim leaves_none_out(@heap, result) and are_all_offered(@heap, result)
  claim result.size == play.offered(@heap).size
  claim every n in 1..result.size { result[n - 1].id <= result[n].id }

  exits.list(@heap)
}

// Makes a move.
pub fn World.follow(edit self, id: LinkId) fails Refusal {
  claim if fails { identical(self, old self) }

  way = @heap.links.place_of(id) else fail :not_here
  play.follow(edit @heap, way)
}

// Returns the things that the player can never reach again, oldest first, without freeing them.
pub fn World.unreachable(self) -> List<Id> {
  lost = audit.checked_marks(@heap).kept.complement(@size())
  @heap.ids_of(lost)
}

// Says how many of some things a collection would keep, which of them are at hand, and the ways in
// to the others. Removing all of those links lets the next collection free those others.
pub fn World.what_keeps(self, things: [Id]) -> Keepers fails EditError {
  var ids = things.sorted()
  ids.dedup()
  for id in ids { @check_is_known(id) }
  answers.what_keeps(@heap, ids)
}

// Says by which links a thing is kept, or why a collection would free it. A route is the
// collector's reason, and may not be playable, since one coin may seem to pay two tolls.
pub fn World.why_kept(self, id: Id) -> Verdict fails EditError {
  @check_is_known(id)
  answers.why_kept(@heap, id)
}

// Frees all that the player can never reach again. Call it at the end of a chapter, or at any other
// time.
pub fn World.collect(edit self) -> Report {
  // It keeps just what the least safe marks have, and changes nothing in that but the numbering.
  spec before = (old self).heap
  claim any kept: Marks {
    are_closed(before, kept) and are_least(before, kept) and is_swept(before, kept, @heap)
  }

  marks = audit.checked_marks(@heap)
  report.new(sweep.sweep(edit @heap, marks))
}

// Returns the whole world as bytes. Collect first to keep them few.
pub fn World.save(self) -> List<u8> { save.encode(@heap) }

pub fn World.load(saved: [u8]) -> World fails LoadError { World { heap: save.decode(saved) } }

inline fn World.check_is_known(self, id: Id) fails EditError {
  if id >= @heap.next_id { fail :unknown(id) }
}

inline fn World.check_link_is_known(self, id: LinkId) fails EditError {
  if id >= @heap.next_link_id { fail :unknown_link(id) }
}

// Refuses a thing that's unknown or freed.
inline fn World.find_thing(self, id: Id) -> Slot fails EditError {
  @check_is_known(id)
  @heap.slot_of(id) else fail :freed(id)
}

// Refuses an effect that would undo a collection. Returns none if it's to lose a thing that was
// freed, which changes nothing.
fn World.check_effect(self, fact: Fact) -> Term? fails EditError {
  @check_is_known(fact.thing())
  effect = @heap.term_for(fact) else {
    if fact is :has(id) { fail :freed(id) }
    return none
  }

  if @heap.ruled_out.has(@heap.held, effect) { fail :ruled_out(fact) }
  effect
}
