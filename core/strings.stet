// A page's names, labels or data, which share one buffer.

import cursor { Cursor }
import ./column { Column, is_rising, part }
import ./page { are_picked }
import ./sections { Damaged, put_number, read_below }

// A longer string gets an allocation of its own. So a collection never moves it, and a page's
// buffer stays far below what a Column can count.
const longest_shared = 4096

pub type Strings {
  bytes: List<u8> = [],
  ends: Column = Column.new(),

  // The strings that are too long to share the buffer, and those that were replaced by one of
  // another size. These override what the buffer has.
  apart: Map<Int, List<u8>> = Map(),
  has_replacements: Bool = false,
}
  claim is_rising(@ends.numbers()) and @bytes.size == (@ends.numbers().last() else 0)
  claim every index: Int {
    if @apart.has(index) { 0 <= index < @ends.numbers().size }
  }

// The list that this stands for.
pub spec fn Strings.items(self) -> [[u8]] {
  opaque

  claim result.size == @ends.numbers().size
  claim every index, item in result { item == @item(index) }

  range_list(0, @ends.numbers().size).map(index => @item(index))
}

spec fn Strings.item(self, index: Int) -> [u8] {
  if @apart.get(index) is some(item) { item } else { part(@bytes, @ends.numbers(), index) }
}

pub fn Strings.new() -> Strings {
  claim result.items().size == 0

  Strings {}
}

pub inline fn Strings.size(self) -> Size {
  claim result == @items().size

  @ends.size()
}

pub inline fn Strings.push(edit self, item: [u8]) {
  claim @items() == (old self).items() + [item]

  if item.size > longest_shared { @apart[@size()] = copy item } else { @bytes.extend(item) }
  @ends.push(u32(@bytes.size))
}

pub inline fn Strings.at(self, index: Int) -> [u8] {
  claim if index >= 0 { index < @items().size and result == @items()[index] }

  if not @apart.is_empty() and @apart.get(index) is some(item) { return item }
  @bytes[@start(index)..@ends.at(index)]
}

pub fn Strings.text_at(self, index: Int) -> Str {
  @at(index).utf8() else panic("names and labels were checked as they came in")
}

inline fn Strings.start(self, index: Int) -> u32 {
  if index == 0 { 0 } else { @ends.at(index - 1) }
}

pub fn Strings.set(edit self, index: Int, item: [u8]) {
  require index >= 0
  claim @items() == (old self).items().with_item_at(index, item)

  (start, end) = (@start(index), @ends.at(index))
  if item.size == end - start and not @apart.has(index) {
    @bytes[start..end].copy_from(item)
  } else {
    @apart[index] = copy item
    @has_replacements = true
  }
}

pub fn Strings.append(edit self, take more: Strings) {
  spec added = (old more).items()
  claim @items() == (old self).items() + added

  for index in 0..more.size() {
    invariant @items() == (old self).items() + added[..index]
    invariant more.has_from(added, index)

    @move_in(edit more, index)
  }
}

// Those before `start` may have been moved out.
spec fn Strings.has_from(self, items: [[u8]], start: Int) -> Bool {
  @items().size == items.size
    and every index, item in items { index < start or @items()[index] == item }
}

fn Strings.move_in(edit self, edit from: Strings, index: Size) {
  claim index < (old from).items().size
    and @items() == (old self).items() + [(old from).items()[index]]
  claim from.has_from((old from).items(), index + 1)

  item = from.apart.swap_remove(index) else return @push(from.at(index))
  if item.size <= longest_shared { return @push(item) }
  @apart[@size()] = item
  @ends.push(u32(@bytes.size))
}

// Keeps just the strings at these indexes, which are in order.
pub fn Strings.keep_only(edit self, indexes: [u16]) {
  proved require are_in_order(indexes)
  claim are_picked((old self).items(), indexes, @items())

  if not @apart.is_empty() {
    var before = replace(edit self, Strings {})
    for n, index in indexes {
      invariant are_picked((old self).items(), indexes[..n], @items())
      invariant before.has_from((old self).items(), if n == 0 { 0 } else { indexes[n - 1] + 1 })

      @move_in(edit before, index)
    }

    return @pack()
  }

  size_before = @bytes.size
  ends = close_gaps(edit @bytes, @ends.list(), indexes)
  if @bytes.size < size_before - size_before / 4 { @bytes.shrink_to_fit() }
  @ends = Column.of(ends, least_width: 1)
}

pub spec fn are_in_order(indexes: [u16]) -> Bool {
  every n in 1..indexes.size { indexes[n - 1] < indexes[n] }
}

// Returns the new ends. Each run of neighbours is moved down in one go.
fn close_gaps(edit bytes: List<u8>, old_ends: [u32], indexes: [u16]) -> List<u32> {
  proved require are_in_order(indexes)
    and is_rising(old_ends)
    and bytes.size == (old_ends.last() else 0)
  claim result.size == indexes.size and is_rising(result) and bytes.size == (result.last() else 0)
  claim every n, index in indexes {
    index < old_ends.size and part(bytes, result, n) == part(old bytes, old_ends, index)
  }

  // This is what the buffer will hold once the current run has been moved.
  spec var joined: [u8] = []
  var ends = List.filled(indexes.size, u32(0))
  var run_start: u32 = 0, run_end: u32 = 0, moved: u32 = 0
  for n, index in indexes {
    invariant moved <= run_start <= run_end <= bytes.size
      and joined.size == moved + run_end - run_start

    // The runs before this one are in place, and nothing from this one on has been written over.
    invariant every at in 0..moved { joined[at] == bytes[at] }
    invariant every at in run_start..bytes.size { bytes[at] == (old bytes)[at] }
    invariant if n == 0 {
      run_end == 0 and joined.size == 0
    } else {
      run_end == old_ends[indexes[n - 1]] and joined.size == ends[n - 1]
    }

    start = if index == 0 { 0 } else { old_ends[index - 1] }
    if start != run_end {
      bytes.copy_items(run_start, moved, run_end - run_start)
      moved += run_end - run_start
      run_start = start
    }

    run_end = old_ends[index]
    ends[n] = moved + (run_end - run_start)
    spec joined = joined + (old bytes)[start..run_end]
  }

  bytes.copy_items(run_start, moved, run_end - run_start)
  bytes.truncate(moved + (run_end - run_start))
  ends
}

pub fn Strings.is_packed(self) -> Bool { @ends.is_packed() and not @has_replacements }

pub fn Strings.pack(edit self) {
  claim @items() == (old self).items()

  if @is_packed() { return }
  if @has_replacements { @append(replace(edit self, Strings {})) }
  @ends.pack(least_width: 1)
  @bytes.shrink_to_fit()
}

// Packs a page that's full, and returns an empty one with its old buffer, which has grown to about
// the right size and is in the cache.
pub fn Strings.next_page(edit self) -> Strings {
  claim @items() == (old self).items() and result.items().size == 0

  var buffer = replace(edit @bytes, copy @bytes)
  buffer.clear()
  if @has_replacements { @pack() } else { @ends.pack(least_width: 1) }
  Strings { bytes: buffer }
}

// Writes the ends, the buffer, the number of long strings, and each one's index, size and bytes.
// The reader has to know how many strings there are.
pub fn Strings.write(self, put: fn([u8])) {
  if not @has_replacements { return @write_in_place(put) }
  var packed = copy self
  packed.pack()
  packed.write_in_place(put)
}

fn Strings.write_in_place(self, put: fn([u8])) {
  @ends.write(put, least_width: 1)
  put(@bytes)
  put_number(@apart.size, put)
  for index, item in @apart {
    put_number(index, put)
    put_number(item.size, put)
    put(item)
  }
}

pub fn Strings.read(edit input: Cursor, size: u32, is_text: Bool) -> Strings {
  claim if succeeds { result.items().size == size }

  (ends, end_list) = Column.read_ends(edit input, size, least_width: 1, longest: longest_shared)
  bytes = input.bytes(end_list.last() else 0)
  if is_text and not bytes.is_ascii() {
    text = bytes.utf8() else fail Damaged {}
    if not end_list.all(end => text.is_boundary(end)) { fail Damaged {} }
  }

  var apart = Map<Int, List<u8>>()
  for _ in 0..input.varint_size() {
    index = read_below(edit input, size)
    item = input.length_prefixed()
    if apart.has(index) or (is_text and item.utf8() is none) { fail Damaged {} }
    apart[index] = copy item
  }

  Strings { bytes: copy bytes, ends, apart }
}
