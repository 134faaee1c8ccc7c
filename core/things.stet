// How things are laid out in memory.
//
// They're stored in the order of their ids, in pages, so that a collection only touches the pages
// that lose something. Inside the package a thing goes by its slot, which is the number of things
// before it, and which a collection changes.

import cursor { Cursor }
import parallel
import ./ids { Id }
import ./moves { Moves }
import ./page { PageIds, page_of, page_of_id, page_size }
import ./strings { Strings }

pub type Slot = u32

// A slot has to fit in a Term.
pub const max_things: u32 = 1 << 31

// The player has the lowest id and is never freed.
pub const player_slot: Slot = 0

pub data NamePage { ids: PageIds = PageIds.new(), names: Strings = Strings.new() }

// A page that's on its way into a world.
pub data ThingPage { names: NamePage, data: Strings }

pub fn ThingPage.read(edit input: Cursor) -> ThingPage {
  ids = PageIds.read(edit input)
  names = Strings.read(edit input, u32(ids.size), is_text: true)
  data = Strings.read(edit input, u32(ids.size), is_text: false)
  ThingPage { names: NamePage { ids, names }, data }
}

// The things' ids and names. A report keeps a copy. Sharing the pages by a Frozen would save a
// little time, but a game could then no longer make its world a `const`.
pub type Roster {
  pages: List<NamePage> = [],
  first_ids: List<u32> = [],
  first_slots: List<Slot> = [],
  pub readonly size: Size = 0,

  // These ids belong to the last slots, with no gaps, so they need no search.
  recent_start: u32 = 0,
  recent_end: u32 = 0,
}

// Returns none if the thing isn't here.
pub inline fn Roster.slot_of(self, id: Id) -> Slot? {
  if @recent_start <= u32(id) < @recent_end { return Slot(@size - (@recent_end - u32(id))) }
  (page, index) = try @find(id)
  @first_slots[page] + Slot(index)
}

pub fn Roster.id_at(self, slot: Slot) -> Id {
  (page, index) = @place_of(slot)
  Id(@pages[page].ids.at(index))
}

pub fn Roster.name(self, id: Id) -> Str? {
  (page, index) = try @find(id)
  @pages[page].names.text_at(index)
}

// Returns the ids of the things whose slots are in order in a list.
pub fn Roster.ids_at(self, slots: [Size]) -> List<Id> {
  var ids = List<Id>(), done = 0
  ids.reserve_exact(slots.size)
  while done < slots.size {
    (page, _) = @place_of(Slot(slots[done]))
    (first, page_ids) = (@first_slots[page], @pages[page].ids)
    count = slots[done..].partition_point(slot => slot < first + page_ids.size)
    if count < page_ids.size / 16 {
      for slot in slots[done..done + count] { ids.push(Id(page_ids.at(slot - first))) }
    } else {
      all = page_ids.list()
      for slot in slots[done..done + count] { ids.push(Id(all[slot - first])) }
    }

    done += count
  }

  ids
}

// Returns a thing's page, and its index there.
fn Roster.find(self, id: Id) -> (Int, Int)? {
  page = page_of_id(@first_ids, u32(id))
  (page, try @pages[page].ids.find(u32(id)))
}

fn Roster.place_of(self, slot: Slot) -> (Int, Int) {
  page = page_of(@first_slots, slot)
  (page, slot - @first_slots[page])
}

pub type Things {
  pub readonly roster: Roster = Roster {},

  // This has an item for each of the roster's pages.
  data: List<Strings> = [],
}

pub fn Things.new() -> Things { Things {} }

pub inline fn Things.size(self) -> Size { @roster.size }

// The id has to be greater than those that are here.
pub fn Things.push(edit self, id: Id, name: Str, data: [u8]) {
  if @data.is_empty() {
    @start_page(id, NamePage {}, Strings.new())
  } else if @data[@data.size - 1].size() == page_size {
    names = @roster.pages[@data.size - 1].names.next_page()
    @start_page(id, NamePage { names }, @data[@data.size - 1].next_page())
  }

  last = @data.size - 1
  @data[last].push(data)
  @roster.pages[last].ids.push(u32(id))
  @roster.pages[last].names.push(name)
  @roster.size += 1
  if u32(id) != @roster.recent_end { @roster.recent_start = u32(id) }
  @roster.recent_end = u32(id) + 1
}

pub fn Things.data_of(self, id: Id) -> [u8]? {
  (page, index) = try @roster.find(id)
  @data[page].at(index)
}

pub fn Things.set_data(edit self, slot: Slot, data: [u8]) {
  (page, index) = @roster.place_of(slot)
  @data[page].set(index, data)
}

pub fn Things.page_count(self) -> Size { @data.size }

pub fn Things.write_page(self, number: Int, put: fn([u8])) {
  @roster.pages[number].ids.write(put)
  @roster.pages[number].names.write(put)
  @data[number].write(put)
}

// Frees the things that aren't kept, and closes the gaps. Returns the roster as it was.
pub fn Things.sweep(edit self, moves: Moves) -> Roster {
  Things { roster, data } = replace(edit self, Things {})
  var bytes = data, pages = List.filled(roster.pages.size, NamePage {})
  parallel.each_index(pages.size, n => {
    pages[n] = sweep_page(roster.pages[n], edit bytes[n], roster.first_slots[n], moves)
  })

  for n, names in take pages {
    @add_page(ThingPage { names, data: replace(edit bytes[n], Strings.new()) })
  }

  @pack()
  roster
}

fn sweep_page(page: NamePage, edit data: Strings, first: Slot, moves: Moves) -> NamePage {
  size = Slot(data.size())
  kept_count = moves.kept_in(first, first + size)
  if kept_count == 0 {
    data = Strings.new()
    return NamePage {}
  }

  var after = copy page
  if kept_count == size {
    data.pack()
    return after
  }

  var kept = List<u16>()
  for index in 0..size {
    if moves.is_kept(first + index) { kept.push(u16(index)) }
  }

  data.keep_only(kept)
  after.ids.keep_only(kept)
  after.names.keep_only(kept)
  after
}

// Adds a page after the others, and joins it to the last if there's room. So pages stay at least
// half full on average.
pub fn Things.add_page(edit self, take added: ThingPage) {
  ThingPage { names: page, data } = take added
  size = data.size()
  if size == 0 { return }
  last = @data.size - 1
  if last >= 0 and @data[last].size() + size <= page_size {
    @data[last].append(data)
    @roster.pages[last].ids.append(page.ids)
    @roster.pages[last].names.append(page.names)
  } else {
    @start_page(Id(page.ids.at(0)), page, data)
  }

  @roster.size += size
}

fn Things.start_page(edit self, first: Id, take page: NamePage, take data: Strings) {
  @roster.first_ids.push(u32(first))
  @roster.first_slots.push(Slot(@roster.size))
  @roster.pages.push(page)
  @data.push(data)
}

pub fn Things.pack(edit self) {
  for edit data in @data { data.pack() }
  for edit page in @roster.pages { page.names.pack() }
}
