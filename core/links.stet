// How links are laid out in memory.
//
// They're stored in the order of their ids, in pages of columns. Links that were added together
// are mostly about things that were too, so their slots pack into two bytes.

part proofs/links, proofs/offers

import ./column { Column }
import ./ids { LinkId }
import ./label_cache { LabelCache, add_labels }
import ./page { PageIds, page_of_id, page_size }
import ./strings { Strings }
import ./term { Term, TermLists }
import ./things { Slot, player_slot }
import ./waived { has_become_ordinary, has_lost_need }

// Where a link is stored, which a collection changes.
pub data Place { page: u32, index: u16 }

// A link has one byte of flags. It's usable unless it's sealed, used up, removed or late.
//
// A sealed link can never open, so it's only a stub. It has its label, and for the sake of reports,
// whatever is left of what it led to or gave. seals.stet has the need that sealed it.
//
// A late link needs keys that were freed before it was added, which late_doors.stet has. It's
// otherwise whole, since those needs may yet be waived. If not, the next collection seals it.
pub const sealed_flag: u8 = 1
pub const used_up_flag: u8 = 2
pub const removed_flag: u8 = 4
pub const once_flag: u8 = 8
pub const hidden_flag: u8 = 16
pub const moves_flag: u8 = 32
pub const late_flag: u8 = 64

pub const gone_flags = used_up_flag | removed_flag
pub const unusable_flags = sealed_flag | gone_flags | late_flag
pub const known_flags = unusable_flags | once_flag | hidden_flag | moves_flag

pub data LinkPage {
  ids: PageIds = PageIds.new(),
  flags: List<u8> = [],
  from: Column = Column.new(),

  // This is the same as `from` if the link doesn't move the player. Marking then needs no test for
  // that, and the column stays narrow.
  to: Column = Column.new(),

  // Links with the same label usually share it.
  label_numbers: Column = Column.new(),
  labels: Strings = Strings.new(),

  needs: TermLists = TermLists.new(),
  effects: TermLists = TermLists.new(),
}

pub inline fn LinkPage.size(self) -> Size { @flags.size }

// A link that's used up or removed is gone, though it's stored until the next collection.
pub inline fn LinkPage.exists(self, index: Int) -> Bool { @flags[index] & gone_flags == 0 }

pub inline fn LinkPage.is_removed(self, index: Int) -> Bool { @flags[index] & removed_flag != 0 }

pub inline fn LinkPage.is_used_up(self, index: Int) -> Bool {
  @flags[index] & gone_flags == used_up_flag
}

pub inline fn LinkPage.is_usable(self, index: Int) -> Bool { @flags[index] & unusable_flags == 0 }

pub inline fn LinkPage.is_late(self, index: Int) -> Bool { @flags[index] & late_flag != 0 }

pub inline fn LinkPage.is_sealed(self, index: Int) -> Bool { @flags[index] & sealed_flag != 0 }

pub inline fn LinkPage.is_once(self, index: Int) -> Bool { @flags[index] & once_flag != 0 }

pub inline fn LinkPage.is_hidden(self, index: Int) -> Bool { @flags[index] & hidden_flag != 0 }

pub inline fn LinkPage.moves(self, index: Int) -> Bool { @flags[index] & moves_flag != 0 }

pub inline fn LinkPage.has_gone_or_late_link(self) -> Bool {
  @flags.any(flags => flags & gone_flags != 0 or flags & late_flag != 0)
}

// Whether a stub still has something that it led to or gave.
pub fn LinkPage.leads_anywhere(self, index: Int) -> Bool {
  @moves(index) or @effects.start(index) < @effects.end(index)
}

pub fn LinkPage.label(self, index: Int) -> Str { @labels.text_at(@label_numbers.at(index)) }

// Adds a link, whose needs and effects have just been pushed. The id has to be greater than those
// that the page has.
pub inline fn LinkPage.push(
  edit self,
  id: u32,
  flags: u8,
  from: Slot,
  to: Slot,
  label_number: u32,
) {
  spec before = old self
  claim if before.is_even()
      and before.flags.size < page_size
      and label_number < before.labels.items().size {
    @is_whole()
      and identical(
        @links(),
        before.links() + [
          Link {
            id,
            flags,
            from,
            to,
            label: before.labels.items()[label_number],
            needs: before.needs.pending(),
            effects: before.effects.pending(),
          },
        ],
      )
  }

  claim identical(@labels, before.labels)
  claim @flags == before.flags + [flags] and @from.numbers() == before.from.numbers() + [from]

  @ids.push(id)
  @flags.push(flags)
  @from.push(from)
  @to.push(to)
  @label_numbers.push(label_number)
  @needs.end_list()
  @effects.end_list()
}

pub fn LinkPage.pack(edit self) {
  claim if (old self).is_whole() { @is_whole() and identical(@links(), (old self).links()) }
  claim @flags == (old self).flags and @from.numbers() == (old self).from.numbers()

  @from.pack()
  @to.pack()
  @label_numbers.pack()
  @labels.pack()
  @needs.pack()
  @effects.pack()
}

fn LinkPage.append(edit self, more: LinkPage) {
  spec fits = (old self).is_whole()
    and more.is_whole()
    and (old self).flags.size + more.flags.size <= page_size
  claim if fits {
    @is_whole() and identical(@links(), (old self).links() + more.links())
  }

  new_numbers = add_labels(edit @labels, more.labels)
  proof preparing_changes_no_link(old self, self)
  for index in 0..more.size() {
    invariant if fits {
      @is_whole() and identical(@links(), (old self).links() + more.links()[..index])
    }

    spec before = self
    @needs.push_all(more.needs.of(index))
    @effects.push_all(more.effects.of(index))
    proof preparing_changes_no_link(before, self)
    prove if fits {
      @needs.pending() == more.link(index).needs and @effects.pending() == more.link(index).effects
    }

    number = new_numbers[more.label_numbers.at(index)]
    @push(more.ids.at(index), more.flags[index], more.from.at(index), more.to.at(index), number)
  }
}

pub data Links {
  pages: List<LinkPage> = [],
  first_ids: List<u32> = [],
  size: Size = 0,
  term_count: Size = 0,

  // This is about the last page.
  label_cache: LabelCache = LabelCache.new(),
}

// Returns none if the link isn't here.
pub fn Links.place_of(self, id: LinkId) -> Place? {
  if @pages.is_empty() { return none }
  page = page_of_id(@first_ids, u32(id))
  Place { page: u32(page), index: u16(try @pages[page].ids.find(u32(id))) }
}

// Returns none if the link isn't here, or is gone.
pub inline fn Links.place_of_existing(self, id: LinkId) -> Place? {
  place = try @place_of(id)
  if @pages[place.page].exists(place.index) { place } else { none }
}

pub inline fn Links.is_sealed(self, place: Place) -> Bool {
  @pages[place.page].is_sealed(place.index)
}

// Adds a link, and calls push_terms to push its needs and its effects. The id has to be greater
// than those that are here. A link to the player leaves them where they are.
pub inline fn Links.push(
  edit self,
  id: LinkId,
  flags: u8,
  from: Slot,
  to: Slot,
  label: Str,
  push_terms: fn(edit TermLists, edit TermLists),
) -> Place {
  @make_room(id)
  last = @pages.size - 1
  spec roomy = @pages
  edit page = @pages[last]
  terms_before = page.term_count()
  push_terms(edit page.needs, edit page.effects)
  @term_count += page.term_count() - terms_before
  proof preparing_changes_no_link(roomy[last], @pages[last])
  @end_link(id, flags, from, to, label)
}

inline fn Links.end_link(
  edit self,
  id: LinkId,
  flags: u8,
  from: Slot,
  to: Slot,
  label: Str,
) -> Place {
  claim if are_ready((old self).pages) {
    are_whole(@pages) and @has_added(old self, result, from, flags & hidden_flag != 0)
  }

  claim if are_ready((old self).pages) {
    page = (old self).pages[(old self).pages.size - 1]
    identical(
      links_in(@pages),
      links_in((old self).pages) + [
        Link {
          id: u32(id),
          flags: if to == player_slot { flags } else { flags | moves_flag },
          from,
          to: if to == player_slot { from } else { to },
          label: label.bytes,
          needs: page.needs.pending(),
          effects: page.effects.pending(),
        },
      ],
    )
  }

  last = @pages.size - 1
  edit page = @pages[last]
  spec before = page
  label_number = @label_cache.find_or_add(label, edit page.labels)
  proof preparing_changes_no_link(before, page)
  moves = to != player_slot
  all_flags = if moves { flags | moves_flag } else { flags }
  prove all_flags & hidden_flag == flags & hidden_flag
  page.push(u32(id), all_flags, from, if moves { to } else { from }, label_number)
  prove if before.is_even() {
    page.flags[before.flags.size] == all_flags and page.from.value(before.flags.size) == from
  }

  @size += 1
  Place { page: u32(last), index: u16(page.size() - 1) }
}

pub inline fn LinkPage.term_count(self) -> Size { @needs.terms.size() + @effects.terms.size() }

inline fn Links.make_room(edit self, next: LinkId) {
  claim if are_whole((old self).pages) {
    are_whole(@pages)
      and are_ready(@pages)
      and @offers_same_as(old self)
      and identical(links_in(@pages), links_in((old self).pages))
  }

  if @pages.is_empty() or @pages[@pages.size - 1].size() == page_size { @start_page(next) }
}

fn Links.start_page(edit self, first: LinkId) {
  claim if are_whole((old self).pages) { identical(links_in(@pages), links_in((old self).pages)) }

  if not @pages.is_empty() { @pages[@pages.size - 1].pack() }

  @pages.push(LinkPage {})
  @first_ids.push(u32(first))
}

// Removes each copy of a need from a link.
pub fn Links.remove_need(edit self, place: Place, need: Term) {
  claim has_lost_need(old self, self, place, need)
  claim if are_whole((old self).pages) { are_whole(@pages) }
  claim @offers_same_as(old self)

  @term_count -= @pages[place.page].needs.remove(place.index, need)
}

// Call this once a late link needs no freed key.
pub fn Links.make_ordinary(edit self, place: Place) {
  claim has_become_ordinary(old self, self, place)
  claim if are_whole((old self).pages) { are_whole(@pages) }
  claim @offers_same_as(old self)

  @pages[place.page].flags[place.index] &= ~late_flag
}

// Makes one list of some pages, and joins each to the last if there's room. So pages stay at least
// half full on average.
pub fn Links.of(take pages: List<LinkPage>) -> Links {
  spec were_whole = are_whole(old pages)
  claim if were_whole {
    are_whole(result.pages) and identical(links_in(result.pages), links_in(old pages))
  }

  var links = Links {}
  links.pages.reserve(pages.size)
  for n, page in take pages {
    invariant if were_whole {
      are_whole(links.pages) and identical(links_in(links.pages), links_in((old pages)[..n]))
    }

    spec before = links.pages
    prove identical((old pages)[..n + 1][..n], (old pages)[..n])
    if page.size() == 0 { continue }
    links.size += page.size()
    links.term_count += page.term_count()
    last = links.pages.size - 1
    if last >= 0 and links.pages[last].size() + page.size() <= page_size {
      links.pages[last].append(page)
      prove identical(links.pages[..last], before[..last])
    } else {
      links.first_ids.push(page.ids.at(0))
      links.pages.push(page)
      prove identical(links.pages[..last + 1], before)
    }
  }

  spec loose = links.pages
  for edit page in links.pages { page.pack() }
  prove if were_whole { identical(links_in(loose), links_in(links.pages)) } by {
    same_links(loose, links.pages)
  }

  links
}
