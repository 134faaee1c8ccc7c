// Says which links leave each thing. The proof that outlets.stet finds them is in these terms.

part of links

// Places are in the order of this number, which is below end_of_links.
pub spec fn Place.order(self) -> Int { 65_536 * Int(@page) + @index }

pub const end_of_links = 1 << 48

// Whether there's a link at this place that leaves the slot and isn't hidden.
pub spec fn Links.shows(self, place: Place, slot: Int) -> Bool {
  opaque

  @pages.get(place.page) is some(page)
    and page.flags.get(place.index) is some(flags)
    and flags & hidden_flag == 0
    and page.from.value(place.index) == slot
}

// Nor is it gone.
pub spec fn Links.offers(self, place: Place, slot: Int) -> Bool {
  opaque

  @shows(place, slot) and @pages[place.page].flags[place.index] & gone_flags == 0
}

// Links may have gone, and none has been added before `end`.
pub spec fn Links.follows(self, before: Links, end: Int) -> Bool {
  every place: Place {
    every slot: Int {
      (not before.shows(place, slot) or (@shows(place, slot) and place.order() < end))
        and (not @offers(place, slot) or before.offers(place, slot) or place.order() >= end)
    }
  }
}

pub spec fn Links.offers_same_as(self, other: Links) -> Bool {
  every place: Place {
    every slot: Int {
      @shows(place, slot) == other.shows(place, slot)
        and @offers(place, slot) == other.offers(place, slot)
    }
  }
}

// One link has been added, after all the others.
pub spec fn Links.has_added(
  self,
  before: Links,
  added: Place,
  from: Slot,
  is_hidden: Bool,
) -> Bool {
  @follows(before, added.order()) and @shows(added, from) == not is_hidden and every place: Place {
    every slot: Int {
      if @offers(place, slot) and place.order() >= added.order() { place == added and slot == from }
    }
  }
}
