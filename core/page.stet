// What pages of things and pages of links have in common.

import cursor { Cursor }
import ./column { Column, is_rising }
import ./sections { Damaged, put_number, read_below }

// The most things or links that a page has.
pub const page_size = 4096

// A page's ids, which are in order. They're stored as runs, since there are only gaps where
// something was freed.
pub type PageIds {
  // Each run's first index, and its first id.
  starts: List<u32> = [],
  firsts: List<u32> = [],

  pub readonly size: Size = 0,

  // This is one more than the last id.
  pub readonly end: u32 = 0,
}
  claim @firsts.size == @starts.size
    and is_rising(@starts)
    and every start in @starts { start < @size }
  claim @size == 0
    or (@starts.size > 0 and @starts[0] == 0 and @end == id_at(@starts, @firsts, @size))

// The list that the runs stand for.
pub spec fn PageIds.numbers(self) -> [u32] {
  opaque

  claim result.size == @size
  claim every index, id in result { id == (u32.of(id_at(@starts, @firsts, index)) else 0) }

  range_list(0, @size).map(index => u32.of(id_at(@starts, @firsts, index)) else 0)
}

// An index belongs to the last run that starts at or before it.
spec fn id_at(starts: [u32], firsts: [u32], index: Int) -> Int {
  if starts.size == 0 or firsts.size != starts.size { return 0 }
  last = starts.size - 1
  if starts[last] <= index {
    firsts[last] + index - starts[last]
  } else {
    id_at(starts[..last], firsts[..last], index)
  }
}

pub fn PageIds.new() -> PageIds { PageIds {} }

pub inline fn PageIds.at(self, index: Int) -> u32 {
  claim if index < @size { result == @numbers()[index] }

  run = page_of(@starts, u32(index))
  @firsts[run] + (u32(index) - @starts[run])
}

// The id has to be greater than those that the page has.
pub inline fn PageIds.push(edit self, id: u32) {
  claim @numbers() == (old self).numbers() + [id]

  if id != @end or @size == 0 {
    @starts.push(u32(@size))
    @firsts.push(id)
  }

  @size += 1
  @end = id + 1
}

// Returns the index of an id, or none if the page doesn't have it.
pub fn PageIds.find(self, id: u32) -> Int? {
  if id >= @end or id < @firsts[0] { return none }
  run = page_of(@firsts, id)
  index = Int(@starts[run]) + (id - @firsts[run])
  if index < @end_of(run) { index } else { none }
}

inline fn PageIds.end_of(self, run: Int) -> Int {
  if run + 1 < @starts.size { @starts[run + 1] } else { @size }
}

pub fn PageIds.list(self) -> List<u32> {
  claim result == @numbers()

  var ids = List.filled(@size, u32(0))
  for run, start in @starts {
    invariant every done in 0..(if run < @starts.size { @starts[run] } else { @size }) {
      ids[done] == @numbers()[done]
    }

    base = @firsts[run] - start
    for index in start..u32(@end_of(run)) { ids[index] = base + index }
  }

  ids
}

// Keeps just the ids at these indexes, which are in order.
pub fn PageIds.keep_only(edit self, indexes: [u16]) {
  claim are_picked((old self).numbers(), indexes, @numbers())

  ids = replace(edit self, PageIds {}).list()
  for index in indexes { @push(ids[index]) }
}

pub fn PageIds.append(edit self, more: PageIds) {
  claim @numbers() == (old self).numbers() + more.numbers()

  for id in more.list() { @push(id) }
}

// Writes the number of ids and the number of runs, and then a column of where the runs start and
// one of their first ids.
pub fn PageIds.write(self, put: fn([u8])) {
  put_number(@size, put)
  put_number(@starts.size, put)
  Column.of(@starts).write(put)
  Column.of(@firsts).write(put)
}

// Refuses an empty page.
pub fn PageIds.read(edit input: Cursor) -> PageIds {
  claim if succeeds { 1 <= result.size <= page_size }

  size = read_below(edit input, page_size + 1)
  runs = u32(read_below(edit input, size + 1))
  starts = Column.read(edit input, runs).list()
  firsts = Column.read(edit input, runs).list()
  if starts.first() != 0 { fail Damaged {} }

  var end: u32 = 0
  for run, first in firsts {
    invariant every k in 0..run { starts[k] < (starts.get(k + 1) else size) }
    invariant run < firsts.size or end == firsts[run - 1] + size - starts[run - 1]

    length = (if run + 1 < starts.size { starts[run + 1] } else { size }) - starts[run]
    if length <= 0 or first < end { fail Damaged {} }
    end = u32.of(first + length) else fail Damaged {}
  }

  PageIds { starts, firsts, size, end }
}

// Returns the end of the ids that were read, and fails unless they're all in start..end.
pub fn PageIds.end_between(self, start: u32, end: u32) -> u32 {
  if @at(0) < start or @end > end { fail Damaged {} }
  @end
}

// This is page_of for ids. A page starts out with page_size of them, so one guess is usually right.
pub inline fn page_of_id(first_ids: [u32], id: u32) -> Int {
  last = first_ids.size - 1
  if id >= first_ids[last] { return last }
  guess = last - 1 - (first_ids[last] - id - 1) / page_size
  if guess >= 0 and first_ids[guess] <= id < first_ids[guess + 1] {
    guess
  } else {
    page_of(first_ids, id)
  }
}

// Returns the last of some rising numbers that isn't over the one that's wanted, or the first if
// they all are.
pub fn page_of(firsts: [u32], wanted: u32) -> Int {
  claim result == 0 or (0 < result < firsts.size and firsts[result] <= wanted)
  claim if is_rising(firsts) {
    every later in result + 1..firsts.size { wanted < firsts[later] }
  }

  var page = 0, count = firsts.size
  while count > 1 {
    half = count / 2
    if firsts[page + half] <= wanted { page += half }
    count -= half
  }

  page
}

// `picked` has the items at these indexes.
pub spec fn are_picked<T: Exact>(items: [T], indexes: [u16], picked: [T]) -> Bool {
  picked.size == indexes.size
    and every n, index in indexes { index < items.size and identical(picked[n], items[index]) }
}
