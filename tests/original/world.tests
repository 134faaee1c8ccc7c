// An untuned version of the package, with flat lists and one thread. It's kept so that tests can
// ask for the very same answers, down to the order of a report. Don't share code with it.

import leftbehind { EditError, Exit, Fact, Id, LinkId, Refusal, player }
import ./heap { Heap, Link, Slot, Term, max_things, no_link, player_slot }
import ./mark
import ./play
import ./report { Report }
import ./save
import ./sweep

pub type World { heap: Heap }

pub fn World.new() -> World {
  var heap = Heap { next_id: player + 1 }
  heap.push_thing(player, "player", [])
  World { heap }
}

pub fn World.add(edit self, name: Str, data: [u8] = []) -> Id fails EditError {
  id = @heap.next_id
  if u32(id) >= max_things { fail :full }
  @heap.push_thing(id, name, copy data)
  @heap.next_id += 1
  id
}

pub fn World.size(self) -> Size { @heap.ids.size }

pub fn World.has(self, id: Id) -> Bool { @heap.slot_of(id) is not none }

pub fn World.name(self, id: Id) -> Str? { @heap.names[try @heap.slot_of(id)] }

pub fn World.data(self, id: Id) -> [u8]? { @heap.data[try @heap.slot_of(id)][..] }

pub fn World.set_data(edit self, id: Id, data: [u8]) fails EditError {
  slot = @slot_for_edit(id)
  @heap.data[slot] = copy data
}

pub fn World.link(
  edit self,
  from: Id,
  label: Str,
  to: Id = player,
  needs: [Fact] = [],
  effects: [Fact] = [],
  is_once: Bool = false,
  is_hidden: Bool = false,
) -> LinkId fails EditError {
  from_slot = @slot_for_edit(from)
  to_slot = @slot_for_edit(to)
  var need_terms = needs.filter_map(fact => @term_for(fact))
  var effect_terms = effects.filter_map(fact => @effect_for(fact))

  // A need for a freed thing is never true, and has no term.
  sealed_by = @first_freed_key(needs)
  is_sealed = sealed_by is not none
  if is_sealed {
    @heap.unseen[@heap.next_link_id] = (copy needs, effect_terms)
    need_terms.clear()
    effect_terms.retain(effect => effect.is_held())
  }

  id = @heap.next_link_id
  if u32(id) == no_link { fail :full }
  end = u32.of(@heap.terms.size + need_terms.size + effect_terms.size) else fail :full
  link = Link {
    from: from_slot,
    to: to_slot,
    older: no_link,
    start: u32(@heap.terms.size),
    middle: u32(@heap.terms.size + need_terms.size),
    end,
    status: if is_sealed { :sealed } else { :usable },
    is_once,
    is_hidden,
    sealed_by,
    is_too_late: is_sealed,
  }

  @heap.terms.extend(need_terms)
  @heap.terms.extend(effect_terms)
  @heap.push_link(id, label, link)
  @heap.next_link_id += 1
  id
}

fn World.first_freed_key(self, needs: [Fact]) -> Fact? {
  try needs.first_where(fact => fact is :has(id) and not @has(id))
}

pub fn World.unlink(edit self, id: LinkId) fails EditError {
  if id >= @heap.next_link_id { fail :unknown_link(id) }
  index = @heap.index_of(id) else return
  if @heap.links[index].exists() { @heap.links[index].status = :removed }
}

pub fn World.waive(edit self, id: LinkId, need: Fact) fails EditError {
  if id >= @heap.next_link_id { fail :unknown_link(id) }
  term = @term_for(need)
  index = @heap.index_of(id) else return
  link = @heap.links[index]
  if link.status is :sealed and @heap.unseen.has(id) {
    @heap.unseen[id].0.retain(other => other != need)
    (needs, effects) = @heap.unseen[id]
    sealed_by = @first_freed_key(needs)
    @heap.links[index].sealed_by = sealed_by
    if sealed_by is none {
      @unseal(index, needs.filter_map(fact => @term_for(fact)), effects)
    }
  } else if link.status is :sealed {
    could_be_why = if term is some(known) {
      @heap.settled.has(known.slot()) and not play.is_true(@heap.held, known)
    } else {
      need is :has(_)
    }

    if link.sealed_by == need or (link.sealed_by is none and could_be_why) { fail :ruled_out(need) }
  } else if link.status is :usable {
    left = @heap.needs(link).filter(other => other != term)
    start = link.middle - u32(left.size)
    @heap.terms[start..link.middle].copy_from(left)
    @heap.links[index].start = start
  }
}

fn World.unseal(edit self, index: Int, needs: [Term], effects: [Term]) {
  start = u32(@heap.terms.size)
  @heap.terms.extend(needs + effects)
  @heap.links[index] = Link {
    ..@heap.links[index],
    start,
    middle: start + u32(needs.size),
    end: u32(@heap.terms.size),
    status: :usable,
    is_too_late: false,
  }
}

pub fn World.move_to(edit self, id: Id) fails EditError {
  slot = @slot_for_edit(id)
  play.move_to(edit @heap, slot)
}

pub fn World.make(edit self, fact: Fact) fails EditError {
  if @effect_for(fact) is some(term) { play.make_true(edit @heap.held, term) }
}

pub fn World.here(self) -> Id { @heap.ids[@heap.here] }

pub fn World.holds(self, id: Id) -> Bool {
  @heap.slot_of(id) is some(slot) and @heap.held.has(slot)
}

pub fn World.inventory(self) -> List<Id> { @heap.held.list().map(slot => @heap.ids[slot]) }

pub fn World.exits(self) -> List<Exit> {
  play.offered(@heap).map(index => Exit {
    id: @heap.link_ids[index],
    label: @heap.labels[index],
    is_open: play.is_open(@heap, @heap.links[index]),
  })
}

pub fn World.follow(edit self, id: LinkId) fails Refusal {
  index = @heap.index_of(id) else fail :not_here
  play.follow(edit @heap, index)
}

pub fn World.unreachable(self) -> List<Id> {
  lost = mark.mark(@heap).kept.complement(@size())
  lost.list().map(slot => @heap.ids[slot])
}

pub fn World.collect(edit self) -> Report {
  marks = mark.mark(@heap)
  after = sweep.sweep(edit @heap, marks)
  report.new(replace(edit @heap, after), marks)
}

// Writes a save of version 1, and forgets what that can't say, as if it had then been loaded.
pub fn World.save(edit self) -> List<u8> {
  @heap.key_names.clear()
  @heap.unseen.clear()
  for index in 0..@heap.links.size {
    need = @heap.links[index].sealed_by.take() else continue
    @heap.links[index].to = player_slot
    @heap.links[index].end = @heap.links[index].middle
    if @heap.links[index].exists() and @heap.slot_of(need.thing()) is some(slot) {
      @heap.settled.add(slot)
    }
  }

  save.encode(@heap)
}

fn World.term_for(self, fact: Fact) -> Term? fails EditError {
  id = fact.thing()
  if id >= @heap.next_id { fail :unknown(id) }
  Term.about(try @heap.slot_of(id), fact is :has(_))
}

fn World.effect_for(self, fact: Fact) -> Term? fails EditError {
  term = @term_for(fact) else {
    if fact is :has(id) { fail :freed(id) }
    return none
  }

  if @heap.links.any(link => link.sealed_by == fact and link.exists()) { fail :ruled_out(fact) }
  if @heap.settled.has(term.slot()) and not play.is_true(@heap.held, term) { fail :ruled_out(fact) }
  term
}

fn World.slot_for_edit(self, id: Id) -> Slot fails EditError {
  if id >= @heap.next_id { fail :unknown(id) }
  @heap.slot_of(id) else fail :freed(id)
}
