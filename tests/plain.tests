// A slow and obvious world that never frees anything. It shares only the public types with the
// package.

import leftbehind { Exit, Fact, Id, LinkId, Refusal, player }

pub data Thing { name: Text, data: List<u8> }

// A link, with just what `World.link` is given.
pub data PlainLink {
  from: Id,
  label: Text,
  to: Id = player,
  needs: List<Fact> = [],
  effects: List<Fact> = [],
  is_once: Bool = false,
  is_hidden: Bool = false,
}

// The things that a link moves the player to, or gives them.
pub fn PlainLink.targets(self) -> List<Id> {
  @effects.filter_map(effect => if effect is :has(id) { id } else { none }) + [@to]
}

// All that a move can change.
pub data State { here: Id = player, held: List<Id> = [], gone: List<LinkId> = [] }

// A thing's or a link's id is its position.
pub data Plain {
  things: List<Thing> = [Thing { name: "player", data: [] }],
  links: List<PlainLink> = [],
  state: State = State {},
}

pub fn Plain.ids(self) -> List<Id> { List.filled_by(@things.size, n => Id(n)) }

pub fn Plain.link_ids(self) -> List<LinkId> { List.filled_by(@links.size, n => LinkId(n)) }

pub fn Plain.link(self, id: LinkId) -> PlainLink { @links[Int(id)] }

pub fn Plain.at_hand(self) -> List<Id> { @state.held + [player, @state.here] }

pub fn Plain.is_true(self, fact: Fact) -> Bool {
  match fact {
    :has(id) => @state.held.has(id)
    :lacks(id) => not @state.held.has(id)
  }
}

pub fn Plain.make(edit self, fact: Fact) {
  match fact {
    :has(id) => @state.held.push_unique(id)
    :lacks(id) => @state.held.retain(other => other != id)
  }

  @state.held.sort()
}

pub fn Plain.move_to(edit self, id: Id) {
  if id != player { @state.here = id }
}

pub fn Plain.unlink(edit self, id: LinkId) {
  @state.gone.push_unique(id)
  @state.gone.sort()
}

pub fn Plain.waive(edit self, id: LinkId, need: Fact) {
  if not @state.gone.has(id) { @links[Int(id)].needs.retain(other => other != need) }
}

fn Plain.refusal(self, id: LinkId) -> Refusal? {
  link = @link(id)
  if @state.gone.has(id) or not @at_hand().has(link.from) { return :not_here }
  if link.needs.all(need => @is_true(need)) { none } else { :locked }
}

pub fn Plain.follow(edit self, id: LinkId) -> Refusal? {
  if @refusal(id) is some(refusal) { return refusal }
  link = @link(id)
  for effect in link.effects { @make(effect) }
  @move_to(link.to)
  if link.is_once { @unlink(id) }
  none
}

pub fn Plain.exits(self) -> List<Exit> {
  @link_ids()
    .filter(id => not @link(id).is_hidden and @refusal(id) != :not_here)
    .map(id => Exit { id, label: @link(id).label, is_open: @refusal(id) is none })
}

// What might happen, if no fact ever had to be given up for another.
pub data Outlook { things: Set<Id>, facts: Set<Fact> }

// Tries every link again and again, until nothing more opens.
pub fn Plain.outlook(self) -> Outlook {
  var things = Set.of(@at_hand()), facts = Set<Fact>()
  for id in @ids() {
    facts.add(if @state.held.has(id) { :has(id) } else { :lacks(id) })
  }

  loop {
    known = things.size + facts.size
    for n, link in @links {
      if @state.gone.has(LinkId(n)) or not things.has(link.from) { continue }
      if not link.needs.all(need => facts.has(need)) { continue }
      things.add(link.to)
      for effect in link.effects {
        facts.add(effect)
        if effect is :has(id) { things.add(id) }
      }
    }

    if things.size + facts.size == known { return Outlook { things, facts } }
  }
}

// The links that lead to or give one of a group, and could open if every other such link were
// removed.
pub fn Plain.ways_in(self, group: [Id]) -> List<LinkId> {
  such = @link_ids().filter(id => @link(id).targets().any(target => group.has(target)))
  such.filter(id => {
    var alone = copy self
    for other in such.filter(other => other != id) { alone.unlink(other) }
    outlook = alone.outlook()
    not @state.gone.has(id)
      and outlook.things.has(@link(id).from)
      and @link(id).needs.all(need => outlook.facts.has(need))
  })
}

pub type Supply = place(Id) | fact(Fact)

fn PlainLink.demands(self) -> List<Supply> {
  var all: List<Supply> = [:place(@from)]
  for need in @needs { all.push(:fact(need)) }
  all
}

fn PlainLink.supplies(self) -> List<Supply> {
  var all = List<Supply>()
  for effect in @effects { all.push(:fact(effect)) }
  for id in @targets() { all.push(:place(id)) }
  all
}

// The round and the link that first supply each place or fact. Round 0 has no link.
pub fn Plain.credits(self) -> Map<Supply, (Int, LinkId?)> {
  var credits = Map<Supply, (Int, LinkId?)>(), round = 0
  for id in @at_hand() { credits[:place(id)] = (0, none) }
  for id in @ids() {
    credits[:fact(if @state.held.has(id) { :has(id) } else { :lacks(id) })] = (0, none)
  }

  loop {
    round += 1
    known = credits.size
    open = @link_ids().filter(id => {
      not @state.gone.has(id) and @link(id).demands().all(demand => credits.has(demand))
    })

    for id in open {
      for supply in @link(id).supplies() { _ = credits.get_or_insert(supply, (round, id)) }
    }

    if credits.size == known { return credits }
  }
}

// The links of a kept thing's route, in order, each with what the route credits it with.
pub fn Plain.route(self, thing: Id) -> List<(LinkId, Set<Supply>)> {
  credits = @credits()
  var route = Map<(Int, LinkId), Set<Supply>>(), waiting: List<Supply> = [:place(thing)]
  while waiting.pop() is some(supply) {
    (round, link) = credits[supply]
    id = link else continue
    if route.get_or_insert((round, id), Set()).add(supply) { waiting.append(@link(id).demands()) }
  }

  route.keys().sorted().map(key => (key.1, copy route[key]))
}
