// How things are laid out in memory.
//
// They're stored in the order of their ids, in pages, so that a collection only touches the pages
// that lose something. Inside the package a thing goes by its slot, which is the number of things
// before it, and which a collection changes.

part proofs/things

import bitset { BitSet }
import cursor { Cursor }
import parallel
import ./ids { Id }
import ./moves { Moves, count_between, is_in, rank }
import ./page { PageIds, are_picked, page_of, page_of_id, page_size }
import ./strings { Strings, are_in_order }

pub type Slot = u32

// A slot has to fit in a Term.
pub const max_things: u32 = 1 << 31

// The player has the lowest id and is never freed.
pub const player_slot: Slot = 0

pub data NamePage { ids: PageIds = PageIds.new(), names: Strings = Strings.new() }

// A page that's on its way into a world.
pub type ThingPage { pub readonly names: NamePage, data: Strings }
  claim are_one_size(@names, @data)

// A thing, as the claims see it.
pub spec data Thing { id: u32, name: [u8], data: [u8] }

// Those of some things that are kept, if the first of them has this slot.
pub spec fn kept_of(things: [Thing], kept: BitSet, first: Int) -> [Thing] {
  if things.size == 0 { return [] }
  last = things.size - 1
  kept_of(things[..last], kept, first) + if is_in(kept, first + last) { [things[last]] } else { [] }
}

pub fn ThingPage.read(edit input: Cursor) -> ThingPage {
  claim never panics

  ids = PageIds.read(edit input)
  names = Strings.read(edit input, u32(ids.size), is_text: true)
  data = Strings.read(edit input, u32(ids.size), is_text: false)
  ThingPage { names: NamePage { ids, names }, data }
}

// The things' ids and names. A report keeps a copy. Sharing the pages by a Frozen would save a
// little time, but a game could then no longer make its world a `const`.
pub type Roster {
  pages: List<NamePage> = [],
  first_ids: List<u32> = [],
  first_slots: List<Slot> = [],
  pub readonly size: Size = 0,

  // These ids belong to the last slots, with no gaps, so they need no search.
  recent_start: u32 = 0,
  recent_end: u32 = 0,
}

// Returns none if the thing isn't here.
pub inline fn Roster.slot_of(self, id: Id) -> Slot? {
  if @recent_start <= u32(id) < @recent_end { return Slot(@size - (@recent_end - u32(id))) }
  (page, index) = try @find(id)
  @first_slots[page] + Slot(index)
}

pub fn Roster.id_at(self, slot: Slot) -> Id {
  (page, index) = @place_of(slot)
  Id(@pages[page].ids.at(index))
}

pub fn Roster.name(self, id: Id) -> Str? {
  (page, index) = try @find(id)
  @pages[page].names.text_at(index)
}

// Returns the ids of the things whose slots are in order in a list.
pub fn Roster.ids_at(self, slots: [Size]) -> List<Id> {
  var ids = List<Id>(), done = 0
  ids.reserve_exact(slots.size)
  while done < slots.size {
    (page, _) = @place_of(Slot(slots[done]))
    (first, page_ids) = (@first_slots[page], @pages[page].ids)
    count = slots[done..].partition_point(slot => slot < first + page_ids.size)
    if count < page_ids.size / 16 {
      for slot in slots[done..done + count] { ids.push(Id(page_ids.at(slot - first))) }
    } else {
      all = page_ids.list()
      for slot in slots[done..done + count] { ids.push(Id(all[slot - first])) }
    }

    done += count
  }

  ids
}

// Returns a thing's page, and its index there.
fn Roster.find(self, id: Id) -> (Int, Int)? {
  page = page_of_id(@first_ids, u32(id))
  (page, try @pages[page].ids.find(u32(id)))
}

fn Roster.place_of(self, slot: Slot) -> (Int, Int) {
  page = page_of(@first_slots, slot)
  (page, slot - @first_slots[page])
}

pub type Things {
  pub readonly roster: Roster = Roster {},

  // This has an item for each of the roster's pages.
  data: List<Strings> = [],
}
  claim @roster.pages.size == @data.size and @roster.first_slots.size == @data.size
  claim every n, page in @roster.pages { are_one_size(page, @data[n]) }
  claim every n, first in @roster.first_slots { first == things_in(@roster.pages, @data, n).size }
  claim @roster.size == things_in(@roster.pages, @data, @data.size).size

// All the things, in the order of their slots.
pub spec fn Things.all(self) -> [Thing] { things_in(@roster.pages, @data, @data.size) }

pub fn Things.new() -> Things { Things {} }

pub inline fn Things.size(self) -> Size { @roster.size }

// The id has to be greater than those that are here.
pub fn Things.push(edit self, id: Id, name: Str, data: [u8]) {
  claim identical(@all(), (old self).all() + [Thing { id: u32(id), name: name.bytes, data }])

  if @data.is_empty() or @data[@data.size - 1].size() == page_size { @start_next_page(id) }
  spec before = self
  last = @data.size - 1
  @data[last].push(data)
  @roster.pages[last].ids.push(u32(id))
  @roster.pages[last].names.push(name)
  proof same_pages(before.roster.pages, before.data, @roster.pages, @data, last)
  prove identical(
    things_on(@roster.pages[last], @data[last]),
    things_on(before.roster.pages[last], before.data[last])
      + [Thing { id: u32(id), name: name.bytes, data }],
  )
  @roster.size += 1
  if u32(id) != @roster.recent_end { @roster.recent_start = u32(id) }
  @roster.recent_end = u32(id) + 1
}

fn Things.start_next_page(edit self, first: Id) {
  claim identical(@all(), (old self).all())

  if @data.is_empty() { return @start_page(first, NamePage {}, Strings.new()) }
  last = @data.size - 1
  names = @roster.pages[last].names.next_page()
  data = @data[last].next_page()
  prove identical(
    things_on(@roster.pages[last], @data[last]),
    things_on((old self).roster.pages[last], (old self).data[last]),
  )
  @start_page(first, NamePage { names }, data)
}

pub fn Things.data_of(self, id: Id) -> [u8]? {
  (page, index) = try @roster.find(id)
  @data[page].at(index)
}

pub fn Things.set_data(edit self, slot: Slot, data: [u8]) {
  (page, index) = @roster.place_of(slot)
  @data[page].set(index, data)
  prove every n in 0..=@data.size {
    things_in(@roster.pages, @data, n).size == things_in(@roster.pages, (old self).data, n).size
  }
}

pub fn Things.page_count(self) -> Size { @data.size }

pub fn Things.write_page(self, number: Int, put: fn([u8])) {
  @roster.pages[number].ids.write(put)
  @roster.pages[number].names.write(put)
  @data[number].write(put)
}

// Frees the things that aren't kept, and closes the gaps. Returns the roster as it was.
pub fn Things.sweep(edit self, moves: Moves) -> Roster {
  claim identical(@all(), kept_of((old self).all(), moves.kept, 0))

  Things { roster, data } = replace(edit self, Things {})
  spec old_data = (old self).data
  var bytes = data, pages = List.filled(roster.pages.size, NamePage {})
  parallel.each_index(pages.size, n => {
    invariant pages.size == roster.pages.size and bytes.size == roster.pages.size
    invariant every k in n..bytes.size { identical(bytes[k], old_data[k]) }
    invariant every k in 0..n {
      has_just_the_kept(
        roster.pages[k],
        old_data[k],
        roster.first_slots[k],
        moves.kept,
        pages[k],
        bytes[k],
      )
    }

    pages[n] = sweep_page(roster.pages[n], edit bytes[n], roster.first_slots[n], moves)
  })

  spec swept = bytes
  for n, names in take pages {
    invariant bytes.size == swept.size
      and every k in n..bytes.size { identical(bytes[k], swept[k]) }
    invariant identical(@all(), kept_of(things_in(roster.pages, old_data, n), moves.kept, 0))

    proof kept_of_joined(
      things_in(roster.pages, old_data, n),
      things_on(roster.pages[n], old_data[n]),
      moves.kept,
    )
    @add_page(ThingPage { names, data: replace(edit bytes[n], Strings.new()) })
  }

  @pack()
  roster
}

fn sweep_page(page: NamePage, edit data: Strings, first: Slot, moves: Moves) -> NamePage {
  claim if are_one_size(page, old data) {
    has_just_the_kept(page, old data, first, moves.kept, result, data)
  }

  spec things = things_on(page, old data)
  size = Slot(data.size())
  kept_count = moves.kept_in(first, first + size)
  proof count_between(moves.kept, first, first + size)
  proof kept_of_all_or_none(things, moves.kept, first)
  if kept_count == 0 {
    data = Strings.new()
    return NamePage {}
  }

  var after = copy page
  if kept_count == size {
    data.pack()
    return after
  }

  var kept = List<u16>()
  for index in 0..size {
    invariant are_in_order(kept) and every earlier in kept { earlier < index }
    invariant are_picked(things, kept, kept_of(things[..index], moves.kept, first))

    prove identical(things[..index + 1][..index], things[..index])
    if moves.is_kept(first + index) { kept.push(u16(index)) }
  }

  data.keep_only(kept)
  after.ids.keep_only(kept)
  after.names.keep_only(kept)
  after
}

// Adds a page after the others, and joins it to the last if there's room. So pages stay at least
// half full on average.
pub fn Things.add_page(edit self, take added: ThingPage) {
  claim identical(@all(), (old self).all() + things_on((old added).names, (old added).data))

  ThingPage { names: page, data } = take added
  size = data.size()
  if size == 0 { return }
  last = @data.size - 1
  if last >= 0 and @data[last].size() + size <= page_size {
    spec more = things_on(page, data)
    @data[last].append(data)
    @roster.pages[last].ids.append(page.ids)
    @roster.pages[last].names.append(page.names)
    @roster.size += size
    proof same_pages((old self).roster.pages, (old self).data, @roster.pages, @data, last)
    prove identical(
      things_on(@roster.pages[last], @data[last]),
      things_on((old self).roster.pages[last], (old self).data[last]) + more,
    )
  } else {
    @start_page(Id(page.ids.at(0)), page, data)
  }
}

fn Things.start_page(edit self, first: Id, take page: NamePage, take data: Strings) {
  proved require are_one_size(page, data)
  claim identical(@all(), (old self).all() + things_on(old page, old data))

  @roster.first_ids.push(u32(first))
  @roster.first_slots.push(Slot(@roster.size))
  @roster.size += data.size()
  @roster.pages.push(page)
  @data.push(data)
}

pub fn Things.pack(edit self) {
  claim identical(@all(), (old self).all())

  spec before = old self
  for n in 0..@data.size {
    invariant @data.size == before.data.size and @roster.pages.size == @data.size
    invariant every k, page in @roster.pages {
      are_one_size(page, @data[k])
        and identical(things_on(page, @data[k]), things_on(before.roster.pages[k], before.data[k]))
    }

    spec was = things_on(@roster.pages[n], @data[n])
    @data[n].pack()
    @roster.pages[n].names.pack()
    prove identical(things_on(@roster.pages[n], @data[n]), was)
  }

  proof same_pages(before.roster.pages, before.data, @roster.pages, @data, @data.size)
}
