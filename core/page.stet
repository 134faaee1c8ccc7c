// What pages of things and pages of links have in common.

// The most things or links that a page has.
pub const page_size = 4096

// A page's ids, which are in order. They're stored as runs, since there are only gaps where
// something was freed.
pub type PageIds {
  // Each run's first index, and its first id.
  starts: List<u32> = [],
  firsts: List<u32> = [],

  pub readonly size: Size = 0,

  // This is one more than the last id.
  pub readonly end: u32 = 0,
}

pub fn PageIds.new() -> PageIds { PageIds {} }

pub inline fn PageIds.at(self, index: Int) -> u32 {
  run = page_of(@starts, u32(index))
  @firsts[run] + (u32(index) - @starts[run])
}

// The id has to be greater than those that the page has.
pub inline fn PageIds.push(edit self, id: u32) {
  if id != @end or @size == 0 {
    @starts.push(u32(@size))
    @firsts.push(id)
  }

  @size += 1
  @end = id + 1
}

// Returns the index of an id, or none if the page doesn't have it.
pub fn PageIds.find(self, id: u32) -> Int? {
  if id >= @end or id < @firsts[0] { return none }
  run = page_of(@firsts, id)
  index = Int(@starts[run]) + (id - @firsts[run])
  if index < @end_of(run) { index } else { none }
}

inline fn PageIds.end_of(self, run: Int) -> Int {
  if run + 1 < @starts.size { @starts[run + 1] } else { @size }
}

pub fn PageIds.list(self) -> List<u32> {
  var ids = List.filled(@size, u32(0))
  for run, start in @starts {
    base = @firsts[run] - start
    for index in start..u32(@end_of(run)) { ids[index] = base + index }
  }

  ids
}

// Keeps just the ids at these indexes, which are in order.
pub fn PageIds.keep_only(edit self, indexes: [u16]) {
  ids = replace(edit self, PageIds {}).list()
  for index in indexes { @push(ids[index]) }
}

pub fn PageIds.append(edit self, more: PageIds) {
  for id in more.list() { @push(id) }
}

// Returns the last of some rising numbers that isn't over the one that's wanted, or the first if
// they all are. It has no branch to mispredict.
pub fn page_of(firsts: [u32], wanted: u32) -> Int {
  var page = 0, count = firsts.size
  while count > 1 {
    half = count / 2
    page += half * Int(firsts[page + half] <= wanted)
    count -= half
  }

  page
}
