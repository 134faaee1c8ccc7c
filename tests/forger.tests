// Writes a plain twin as a save of version 2, 3 or 4, with good checksums. It uses layouts that
// the package never would, such as tiny pages and needlessly wide columns, and now and then it lies
// about a number. It shares no code with the package.

import crc
import leb128
import leftbehind { Fact, Id, LinkId, player }
import random { Rng }
import ./plain { Plain, PlainLink }
import ./twins { Twins }

pub type Forger { rng: Rng, lie_chance: F64, out: List<u8> = [] }

pub fn forge(twins: Twins, seed: u64, lie_chance: F64) -> List<u8> {
  var forger = Forger { rng: random.new(seed), lie_chance }
  plain = Plain { ..twins.plain, links: twins.plain.link_ids().map(id => as_stored(twins, id)) }

  // Leaving out what can't matter makes gaps in the ids.
  links = plain.link_ids().filter(id => {
    twins.has_link(id) or (could_be_left(twins, id) and forger.rng.chance(0.5))
  })

  doors = links.filter(id => twins.sealed_by.has(id))
  late = links.filter(id => twins.late_for.has(id))
  keys = doors.map(door => twins.sealed_by[door].thing()).filter(key => twins.world.has(key))
  named = plain.at_hand() + keys + links.map(id => plain.link(id)).flat_map(link => {
    [link.from, link.to] + (link.needs + link.effects).map(fact => fact.thing())
  })

  things = plain.ids().filter(id => named.has(id))
  thing_pages = forger.cut(things)
  oldest = if not late.is_empty() { 4 } else if not doors.is_empty() { 3 } else { 2 }
  version = u8(forger.rng.between(oldest, 4))
  var sections: List<List<u8>> = [forger.state(plain, things, thing_pages.size)]
  if version >= 3 { sections[0].extend(forger.seals(twins, doors)) }
  if version >= 4 { sections[0].extend(forger.late_doors(twins, late)) }
  for ids in thing_pages { sections.push(forger.thing_page(plain, ids)) }
  for ids in forger.cut(links) {
    sections.push(forger.link_page(plain, things, ids, doors, late))
  }

  framed(version, sections.map(section => forger.scratched(section)))
}

// Whether a link that's gone could still be waiting for a collection to drop it.
fn could_be_left(twins: Twins, id: LinkId) -> Bool {
  twins.world.has(twins.plain.link(id).from)
    and not (twins.sealed_by.get(id) is some(:lacks(flag)) and not twins.world.has(flag))
}

// A link says nothing of freed things, and a sealed one has no needs and takes nothing away.
fn as_stored(twins: Twins, id: LinkId) -> PlainLink {
  (link, is_sealed) = (twins.plain.link(id), twins.sealed_by.has(id))
  PlainLink {
    ..link,
    to: if twins.world.has(link.to) { link.to } else { player },
    needs: link.needs.filter(need => twins.world.has(need.thing()) and not is_sealed),
    effects: link.effects.filter(effect => {
      twins.world.has(effect.thing()) and (effect is :has(_) or not is_sealed)
    }),
  }
}

fn framed(version: u8, sections: [List<u8>]) -> List<u8> {
  var header = concat(["LEFT", [version]])
  leb128.put(edit header, u64(sections.size))
  for section in sections {
    leb128.put(edit header, u64(section.size))
    header.put_le32(crc.crc32(0, section))
  }

  header.put_le32(crc.crc32(0, header))
  header + sections.flatten()
}

fn slot(things: [Id], id: Id) -> Int { things.find(id) else panic("all that's named is saved") }

fn Forger.cut<T: Copy + Owned>(edit self, items: [T]) -> List<List<T>> {
  var pages = List<List<T>>()
  for item in items {
    if pages.is_empty() or @rng.chance(0.2) { pages.push([]) }
    pages[pages.size - 1].push(item)
  }

  pages
}

fn Forger.state(edit self, plain: Plain, things: [Id], thing_pages: Int) -> List<u8> {
  for number in [plain.things.size, plain.links.size, thing_pages, slot(things, plain.state.here)] {
    @number(number)
  }

  @number(plain.state.held.size)
  var expected = 0
  for id in plain.state.held {
    @number(slot(things, id) - expected)
    expected = slot(things, id) + 1
  }

  @number(0)  // Nothing is ruled out for good.
  @out.take()
}

fn Forger.seals(edit self, twins: Twins, doors: [LinkId]) -> List<u8> {
  @number(doors.size)
  var expected = 0, freed_keys = List<Id>()
  for door in doors {
    (need, was_late) = (twins.sealed_by[door], twins.were_late.has(door))
    @number(Int(door) - expected)
    @number(3 * Int(need.thing()) + if was_late { 2 } else { Int(need is :has(_)) })
    if not was_late and not twins.world.has(need.thing()) { freed_keys.push_unique(need.thing()) }

    expected = Int(door) + 1
  }

  for key in freed_keys {
    name = twins.plain.things[Int(key)].name
    @number(name.size)
    @out.extend(name)
  }

  @out.take()
}

// They may be in any order.
fn Forger.late_doors(edit self, twins: Twins, take doors: List<LinkId>) -> List<u8> {
  @rng.shuffle(edit doors)
  @number(doors.size)
  for door in doors {
    needs =
      twins.plain.link(door).needs.filter(need => need is :has(key) and not twins.world.has(key))
    @number(Int(door))
    @number(needs.size)
    for need in needs { @number(Int(need.thing())) }
  }

  @out.take()
}

fn Forger.thing_page(edit self, plain: Plain, ids: [Id]) -> List<u8> {
  @ids(ids.map(id => Int(id)))
  @strings(ids.map(id => copy plain.things[Int(id)].name.bytes))
  @strings(ids.map(id => plain.things[Int(id)].data))
  @out.take()
}

fn Forger.link_page(
  edit self,
  plain: Plain,
  things: [Id],
  ids: [LinkId],
  sealed: [LinkId],
  late: [LinkId],
) -> List<u8> {
  links = ids.map(id => plain.link(id))
  @ids(ids.map(id => Int(id)))
  for n, link in links {
    flags = Int(sealed.has(ids[n]))
      + 4 * Int(plain.state.gone.has(ids[n]))
      + 8 * Int(link.is_once)
      + 16 * Int(link.is_hidden)
      + 64 * Int(late.has(ids[n]))
    is_lie = @rng.chance(3.0 * @lie_chance)
    @out.push(u8(if is_lie { @rng.below(136) } else { flags + 32 * Int(link.to != player) }))
  }

  @column(links.map(link => slot(things, link.from)))
  @column(links.map(link => slot(things, if link.to == player { link.from } else { link.to })))

  // The labels are stored backward.
  @column(List.filled_by(links.size, n => links.size - 1 - n))
  @number(links.size)
  @strings(links.reversed().map(link => copy link.label.bytes))
  @terms(things, links.map(link => link.needs))
  @terms(things, links.map(link => link.effects))
  @out.take()
}

// A run may end where there's no gap.
fn Forger.ids(edit self, ids: [Int]) {
  starts = List
    .filled_by(ids.size, n => n)
    .filter(n => n == 0 or ids[n] != ids[n - 1] + 1 or @rng.chance(0.2))
  @number(ids.size)
  @number(starts.size)
  @column(starts)
  @column(starts.map(start => ids[start]))
}

// A short string may be stored apart, and hide another in the buffer.
fn Forger.strings(edit self, items: [List<u8>]) {
  var apart = List.filled_by(items.size, n => n).filter(_ => @rng.chance(0.2))
  @rng.shuffle(edit apart)
  shared = List.filled_by(items.size, n => if apart.has(n) {
    copy "é".repeat(n % 2).bytes
  } else {
    items[n]
  })

  @column(ends(shared.map(item => Int(item.size))), least_width: 1)
  @out.extend(shared.flatten())
  @number(apart.size)
  for n in apart {
    @number(n)
    @number(items[n].size)
    @out.extend(items[n])
  }
}

fn Forger.terms(edit self, things: [Id], lists: [List<Fact>]) {
  @column(ends(lists.map(facts => Int(facts.size))))
  terms = lists.flatten().map(fact => 2 * slot(things, fact.thing()) + Int(fact is :has(_)))
  @column(terms, least_width: 1)
}

fn ends(sizes: [Int]) -> List<Int> { List.filled_by(sizes.size, n => sizes[..n + 1].sum()) }

// Its base may be below all its numbers.
fn Forger.column(edit self, numbers: [Int], least_width: Int = 0) {
  told = numbers.map(number => @told(number))
  lowest = told.min() else return
  low = if @rng.chance(0.3) { @rng.below(lowest + 1) } else { lowest }
  spread = (told.max() else 0) - low
  widths = [0, 1, 2, 4].filter(width => width >= least_width and spread < 1 << (8 * width))
  width = @rng.choice(widths) else 4
  @number(8 * low + width)
  for number in told { @out.extend(u32.wrap(number - low).le_bytes()[..width]) }
}

fn Forger.number(edit self, number: Int) { leb128.put(edit @out, u64(@told(number))) }

// Returns the number, or else one that's near it or near a limit.
fn Forger.told(edit self, number: Int) -> Int {
  if not @rng.chance(@lie_chance) { return number }
  limits = [0, 32, 255, 4096, 65_535, 1 << 31, 1 << 32, 8 << 32, 1 << 56]
  near = if @rng.chance(0.7) { number } else { limits[@rng.below(limits.size)] }
  max(0, near + @rng.between(-2, 2))
}

// Now and then, swaps some bytes for any number of others.
fn Forger.scratched(edit self, section: [u8]) -> List<u8> {
  if not @rng.chance(3.0 * @lie_chance) { return copy section }
  start = @rng.below(section.size)
  end = min(start + @rng.below(4), section.size)
  count = Size(@rng.below(4))
  concat([section[..start], @rng.bytes(count), section[end..]])
}
