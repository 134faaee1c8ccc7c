// What pages of links stand for, as plain lists, and the lemmas that keep that so.

part of links

// A link, as the claims see it.
pub spec data Link {
  id: u32,
  flags: u8,
  from: Slot,
  to: Slot,
  label: [u8],
  needs: [u32],
  effects: [u32],
}

// These links name only the slots below `count`.
pub spec fn are_within(links: [Link], count: Int) -> Bool {
  every link in links {
    link.from < count
      and link.to < count
      and are_about(link.needs, count)
      and are_about(link.effects, count)
  }
}

pub spec fn are_about(terms: [u32], count: Int) -> Bool {
  every term in terms { term / 2 < count }
}

pub spec fn LinkPage.links(self) -> [Link] {
  opaque

  claim result.size == @flags.size
  claim every index, link in result { identical(link, @link(index)) }

  range_list(0, @flags.size).map(index => @link(index))
}

pub spec fn LinkPage.link(self, index: Int) -> Link {
  Link {
    id: @ids.numbers().get(index) else 0,
    flags: @flags.get(index) else 0,
    from: @from.value(index),
    to: @to.value(index),
    label: @labels.items().get(@label_numbers.value(index)) else [],
    needs: @needs.items().get(index) else [],
    effects: @effects.items().get(index) else [],
  }
}

// Each column has an item for each link, and each link has a label.
pub spec fn LinkPage.is_even(self) -> Bool {
  size = @flags.size
  size <= page_size
    and @ids.size == size
    and @from.numbers().size == size
    and @to.numbers().size == size
    and @label_numbers.numbers().size == size
    and @needs.items().size == size
    and @effects.items().size == size
    and every number in @label_numbers.numbers() { number < @labels.items().size }
}

// Nor is a link half added.
pub spec fn LinkPage.is_whole(self) -> Bool {
  @is_even() and @needs.pending().size == 0 and @effects.pending().size == 0
}

// Only labels and the next link's terms have been added.
pub spec fn LinkPage.prepares(self, before: LinkPage) -> Bool {
  identical(self, LinkPage { ..before, labels: @labels, needs: @needs, effects: @effects })
    and before.labels.items().is_prefix_of(@labels.items())
    and @needs.items() == before.needs.items()
    and @effects.items() == before.effects.items()
}

pub proof fn preparing_changes_no_link(before: LinkPage, after: LinkPage) {
  claim if before.is_even() and after.prepares(before) {
    after.is_even() and identical(after.links(), before.links())
  }
}

pub spec fn are_whole(pages: [LinkPage]) -> Bool {
  every page in pages { page.is_whole() }
}

// All the links of some pages, in order.
pub spec fn links_in(pages: [LinkPage]) -> [Link] {
  if pages.size == 0 {
    []
  } else {
    links_in(pages[..pages.size - 1]) + pages[pages.size - 1].links()
  }
}

pub proof fn same_links(pages: [LinkPage], others: [LinkPage]) {
  require pages.size == others.size,
    every n, page in pages { identical(page.links(), others[n].links()) }
  decreases pages.size
  claim identical(links_in(pages), links_in(others))

  if pages.size > 0 {
    same_links(pages[..pages.size - 1], others[..pages.size - 1])
  }
}

// The last page has room, and may already have the next link's terms.
spec fn are_ready(pages: [LinkPage]) -> Bool {
  pages.last() is some(last)
    and last.is_even()
    and last.flags.size < page_size
    and every n in 0..pages.size - 1 { pages[n].is_whole() }
}
