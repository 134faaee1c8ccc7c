// A page's names, labels or data, which share one buffer.

import cursor { Cursor }
import ./column { Column }
import ./sections { Damaged, put_number, read_below }

// A longer string gets an allocation of its own. So a collection never moves it, and a page's
// buffer stays far below what a Column can count.
const longest_shared = 4096

pub type Strings {
  bytes: List<u8> = [],
  ends: Column = Column.new(),

  // The strings that are too long to share the buffer, and those that were replaced by one of
  // another size. These override what the buffer has.
  apart: Map<Int, List<u8>> = Map(),
  has_replacements: Bool = false,
}

pub fn Strings.new() -> Strings { Strings {} }

pub inline fn Strings.size(self) -> Size { @ends.size() }

pub inline fn Strings.push(edit self, item: [u8]) {
  if item.size > longest_shared { @apart[@size()] = copy item } else { @bytes.extend(item) }
  @ends.push(u32(@bytes.size))
}

pub inline fn Strings.at(self, index: Int) -> [u8] {
  if not @apart.is_empty() and @apart.get(index) is some(item) { return item }
  @bytes[@start(index)..@ends.at(index)]
}

pub fn Strings.text_at(self, index: Int) -> Str {
  @at(index).utf8() else panic("names and labels were checked as they came in")
}

inline fn Strings.start(self, index: Int) -> u32 {
  if index == 0 { 0 } else { @ends.at(index - 1) }
}

pub fn Strings.set(edit self, index: Int, item: [u8]) {
  (start, end) = (@start(index), @ends.at(index))
  if item.size == end - start and not @apart.has(index) {
    @bytes[start..end].copy_from(item)
  } else {
    @apart[index] = copy item
    @has_replacements = true
  }
}

pub fn Strings.append(edit self, take more: Strings) {
  for index in 0..more.size() { @move_in(edit more, index) }
}

fn Strings.move_in(edit self, edit from: Strings, index: Int) {
  item = from.apart.swap_remove(index) else return @push(from.at(index))
  if item.size <= longest_shared { return @push(item) }
  @apart[@size()] = item
  @ends.push(u32(@bytes.size))
}

// Keeps just the strings at these indexes, which are in order.
pub fn Strings.keep_only(edit self, indexes: [u16]) {
  if not @apart.is_empty() {
    var before = replace(edit self, Strings {})
    for index in indexes { @move_in(edit before, index) }
    return @pack()
  }

  // Each run of neighbours is moved down in one go.
  old_ends = @ends.list()
  var ends = List.filled(indexes.size, u32(0))
  var run_start: u32 = 0, run_end: u32 = 0, moved: u32 = 0
  for n, index in indexes {
    start = if index == 0 { 0 } else { old_ends[index - 1] }
    if start != run_end {
      @bytes.copy_items(run_start, moved, run_end - run_start)
      moved += run_end - run_start
      run_start = start
    }

    run_end = old_ends[index]
    ends[n] = moved + (run_end - run_start)
  }

  @bytes.copy_items(run_start, moved, run_end - run_start)
  size_before = @bytes.size
  @bytes.truncate(moved + (run_end - run_start))
  if @bytes.size < size_before - size_before / 4 { @bytes.shrink_to_fit() }
  @ends = Column.of(ends, least_width: 1)
}

pub fn Strings.is_packed(self) -> Bool { @ends.is_packed() and not @has_replacements }

pub fn Strings.pack(edit self) {
  if @is_packed() { return }
  if @has_replacements { @append(replace(edit self, Strings {})) }
  @ends.pack(least_width: 1)
  @bytes.shrink_to_fit()
}

// Packs a page that's full, and returns an empty one with its old buffer, which has grown to about
// the right size and is in the cache.
pub fn Strings.next_page(edit self) -> Strings {
  var buffer = replace(edit @bytes, copy @bytes)
  buffer.clear()
  if @has_replacements { @pack() } else { @ends.pack(least_width: 1) }
  Strings { bytes: buffer }
}

// Writes the ends, the buffer, the number of long strings, and each one's index, size and bytes.
// The reader has to know how many strings there are.
pub fn Strings.write(self, put: fn([u8])) {
  if not @has_replacements { return @write_in_place(put) }
  var packed = copy self
  packed.pack()
  packed.write_in_place(put)
}

fn Strings.write_in_place(self, put: fn([u8])) {
  @ends.write(put, least_width: 1)
  put(@bytes)
  put_number(@apart.size, put)
  for index, item in @apart {
    put_number(index, put)
    put_number(item.size, put)
    put(item)
  }
}

pub fn Strings.read(edit input: Cursor, size: u32, is_text: Bool) -> Strings {
  (ends, end_list) = Column.read_ends(edit input, size, least_width: 1, longest: longest_shared)
  bytes = input.bytes(end_list.last() else 0)
  if is_text and not bytes.is_ascii() {
    text = bytes.utf8() else fail Damaged {}
    if not end_list.all(end => text.is_boundary(end)) { fail Damaged {} }
  }

  var apart = Map<Int, List<u8>>()
  for _ in 0..input.varint_size() {
    index = read_below(edit input, size)
    item = input.length_prefixed()
    if apart.has(index) or (is_text and item.utf8() is none) { fail Damaged {} }
    apart[index] = copy item
  }

  Strings { bytes: copy bytes, ends, apart }
}
