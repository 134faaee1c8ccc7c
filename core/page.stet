// What pages of things and pages of links have in common.

import ./column { Column }

// The most things or links that a page has.
pub const page_size = 4096

// A page's ids, in order.
pub type PageIds {
  // Each id less its index, which only changes where something was freed.
  bases: Column = Column.new(),
}

pub fn PageIds.new() -> PageIds { PageIds {} }

pub inline fn PageIds.size(self) -> Size { @bases.size() }

pub inline fn PageIds.at(self, index: Int) -> u32 { @bases.at(index) + u32(index) }

// The id has to be greater than those that the page has.
pub inline fn PageIds.push(edit self, id: u32) { @bases.push(id - u32(@size())) }

// Returns the index of an id, or none if the page doesn't have it.
pub fn PageIds.find(self, id: u32) -> Int? {
  // Bases never fall, so each one that's read limits the index from both sides.
  var low = 0, high = @size() - 1, guess = 0
  while low <= high {
    index = Int(id) - @bases.at(guess)
    if index == guess { return index }
    if index > guess {
      (low, high) = (guess + 1, min(high, index))
    } else {
      (low, high) = (max(low, index), guess - 1)
    }

    guess = (low + high) / 2
  }

  none
}

// Keeps just the ids at these indexes, which are in order.
pub fn PageIds.keep_only(edit self, indexes: [u16]) {
  bases = @bases.list()
  @bases = Column.of(List.filled_by(indexes.size, n => bases[indexes[n]] + (indexes[n] - u16(n))))
}

pub fn PageIds.append(edit self, more: PageIds) {
  for index in 0..more.size() { @push(more.at(index)) }
}

pub fn PageIds.is_packed(self) -> Bool { @bases.is_packed() }

pub fn PageIds.pack(edit self) { @bases.pack() }

// Returns the last of some rising numbers that isn't over the one that's wanted, or the first if
// they all are. It has no branch to mispredict.
pub fn page_of(firsts: [u32], wanted: u32) -> Int {
  var page = 0, count = firsts.size
  while count > 1 {
    half = count / 2
    page += half * Int(firsts[page + half] <= wanted)
    count -= half
  }

  page
}
