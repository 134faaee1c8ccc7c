// A list of numbers that takes little room if they're close together.
//
// Packing stores the lowest number once, and each number's offset from it in 0, 1, 2 or 4 bytes.
// A save holds those same bytes, and moving every number by one amount doesn't touch them.

import cursor { Cursor }
import ./sections { Damaged, put_number, read_below }

pub type Width = Int where 0 <= it <= 4 and it != 3

pub type Column {
  // These are about the numbers that were there when it was last packed.
  packed_size: Size = 0,
  low: u32 = 0,
  high: u32 = 0,
  width: Width = 0,
  offsets: List<u8> = [],

  // The numbers that have been pushed since, or all of them if it's been edited.
  loose: List<u32> = [],
}
  claim @offsets.size == @packed_size * @width and @low <= @high
  claim every index in 0..@packed_size { @low + offset(@offsets, @width, index) <= @high }

pub fn Column.new() -> Column {
  claim result.numbers() == []

  Column {}
}

// With a width of 0, a few bytes of a save stand for any count of numbers. So a column that nothing
// else limits asks for a width of at least 1.
pub simd fn Column.of(numbers: [u32], least_width: Width = 0) -> Column {
  claim result.numbers() == numbers

  if numbers.is_empty() { return Column {} }
  (low, high) = bounds_of(numbers)
  width = max(width_for(high - low), least_width)
  Column { packed_size: numbers.size, low, high, width, offsets: offsets_of(numbers, low, width) }
}

inline fn offsets_of(numbers: [u32], low: u32, width: Width) -> List<u8> {
  claim result.size == numbers.size * width
  claim width == 0 or every i, number in numbers { low + offset(result, width, i) == number }

  var offsets = List.filled(numbers.size * width, u8(0))
  match width {
    0 => {}
    1 => for i, number in numbers {
      invariant every k in 0..i { low + offsets[k] == numbers[k] }

      offsets[i] = u8(number - low)
    }
    2 => for i, number in numbers {
      invariant every k in 0..i { low + offset(offsets, 2, k) == numbers[k] }

      offsets.store_le16(2 * i, u16(number - low))
    }
    else => for i, number in numbers {
      invariant every k in 0..i { low + offset(offsets, 4, k) == numbers[k] }

      offsets.store_le32(4 * i, number - low)
    }
  }

  offsets
}

table width_for(spread: u32) -> Width {
  0              => 0
  1..=0xff       => 1
  0x100..=0xffff => 2
  else           => 4
}

inline fn bounds_of(numbers: [u32]) -> (u32, u32) {
  claim every number in numbers { result.0 <= number <= result.1 }
  claim numbers.size == 0 or (numbers.has(result.0) and numbers.has(result.1))

  var low = u32.max_value(), high: u32 = 0
  for at, number in numbers {
    invariant every k in 0..at { low <= numbers[k] <= high }
    invariant if at == 0 {
      low == u32.max_value() and high == 0
    } else {
      numbers.has(low) and numbers.has(high)
    }

    low = min(low, number)
    high = max(high, number)
  }

  (low, high)
}

// Whether the column has a number at this index, and `at` returns it.
pub spec fn Column.has_index(self, index: Int) -> Bool { 0 <= index < @packed_size + @loose.size }

pub inline fn Column.size(self) -> Size {
  claim result == @numbers().size

  @packed_size + @loose.size
}

// The list that the column stands for.
pub spec fn Column.numbers(self) -> [u32] {
  opaque

  claim result.size == @packed_size + @loose.size
  claim every index, number in result { number == @value(index) }

  range_list(0, @packed_size + @loose.size).map(index => @value(index))
}

// What `at` returns, or 0 where it would panic.
pub spec fn Column.value(self, index: Int) -> u32 {
  opaque

  if index >= @packed_size { return @loose.get(index - @packed_size) else 0 }
  packed_value(@offsets, @width, @low, index)
}

spec fn packed_value(offsets: [u8], width: Width, low: u32, index: Int) -> u32 {
  u32.of(low + offset(offsets, width, index)) else 0
}

spec fn offset(offsets: [u8], width: Width, index: Int) -> Int {
  match width {
    2 => offsets.le16(2 * index) else 0
    1 => offsets.get(index) else 0
    0 => 0
    else => offsets.le32(4 * index) else 0
  }
}

pub inline fn Column.at(self, index: Int) -> u32 {
  claim result == @value(index) and (index < 0 or @has_index(index))

  if index >= @packed_size { return @loose[index - @packed_size] }
  @low + offset_at(@offsets, @width, index)
}

// Returns all the numbers, which is much faster than asking for each.
pub simd fn Column.list(self) -> List<u32> {
  claim result == @numbers()
  claim every index: Size {
    if index < result.size {
      result[index] == @value(index)
    } else {
      @value(index) == 0 and not @has_index(index)
    }
  }

  var numbers = unpack(@offsets, @width, @low, @packed_size)
  numbers.extend(@loose)
  numbers
}

inline fn unpack(offsets: [u8], width: Width, low: u32, size: Size) -> List<u32> {
  claim result.size == size
  claim every index, number in result { number == packed_value(offsets, width, low, index) }

  // The narrow loops need no guard as long as no offset could overflow.
  if width == 0 {
    List.filled(size, low)
  } else if width == 1 and low <= 0xffff_0000 {
    offsets[..size].map(next => low + next)
  } else if width == 2 and low <= 0xffff_0000 {
    bytes = offsets[..2 * size]
    List.filled_by(size, i => low + bytes.load_le16(2 * i))
  } else if width == 4 {
    bytes = offsets[..4 * size]
    List.filled_by(size, i => bytes.load_le32(4 * i)).map(next => low + next)
  } else {
    List.filled_by(size, i => low + offset_at(offsets, width, i))
  }
}

inline fn offset_at(offsets: [u8], width: Width, index: Int) -> u32 {
  match width {
    2 => offsets.load_le16(2 * index)
    1 => offsets[index]
    0 => 0
    else => offsets.load_le32(4 * index)
  }
}

// Returns the lowest number and the highest, or none if it's empty.
pub fn Column.bounds(self) -> (u32, u32)? {
  claim (result is none) == (@numbers().size == 0)
  claim if result is some((lowest, highest)) {
    every number in @numbers() { lowest <= number <= highest }
  }

  if @loose.is_empty() {
    return if @packed_size == 0 { none } else { (@low, @high) }
  }

  (low, high) = bounds_of(@loose)
  if @packed_size == 0 { (low, high) } else { (min(low, @low), max(high, @high)) }
}

pub inline fn Column.push(edit self, number: u32) {
  claim @numbers() == (old self).numbers() + [number]

  @loose.push(number)
}

pub fn Column.is_packed(self) -> Bool { @loose.is_empty() }

pub fn Column.pack(edit self, least_width: Width = 0) {
  claim @numbers() == (old self).numbers()

  if @is_packed() { return }
  self = if @packed_size == 0 {
    Column.of(@loose, least_width)
  } else {
    Column.of(@list(), least_width)
  }
}

// Subtracts an amount from every number.
pub fn Column.lower_by(edit self, amount: u32) {
  claim @numbers().size == (old self).numbers().size
  claim every index, number in (old self).numbers() { @numbers()[index] == number - amount }

  if @packed_size > 0 {
    @low -= amount
    @high -= amount
  }

  for edit number in @loose { number -= amount }
}

// Subtracts an amount from the numbers from an index on.
pub fn Column.lower_from(edit self, start: Size, amount: u32) {
  claim @numbers().size == (old self).numbers().size
  claim every index, number in (old self).numbers() {
    @numbers()[index] == if index < start { number } else { number - amount }
  }

  @loosen()
  for edit number in @loose[start..] { number -= amount }
}

// Removes each copy of a number from start..end, and returns how many there were.
pub simd fn Column.remove_copies(edit self, start: Size, end: Size, unwanted: u32) -> Size {
  require start <= end <= @size()
  spec before = (old self).numbers()
  claim @numbers() == before[..start] + without(before[start..end], unwanted) + before[end..]
  claim result == before.size - @numbers().size

  @loosen()

  // A door may have a million needs, so those between the copies are moved a run at a time.
  var kept_end = start, at = start
  while at < end {
    invariant start <= kept_end <= min(at, end) and at <= end + 1 and @loose.size == before.size
    invariant @loose[..kept_end] == before[..start] + without(before[start..min(at, end)], unwanted)
    invariant every later in min(at, end)..before.size { @loose[later] == before[later] }

    run = @loose[at..end].find(unwanted) else (end - at)
    if kept_end < at { @loose.copy_items(at, kept_end, run) }
    kept_end += run
    at += run + 1
  }

  @loose.remove_range(kept_end, end)
  end - kept_end
}

// It stays loose until it's next packed, so that a series of edits unpacks it only once.
fn Column.loosen(edit self) {
  claim @packed_size == 0 and @loose == (old self).numbers()

  if @packed_size > 0 { self = Column { loose: @list() } }
}

// Writes 8 times the lowest number plus the width, and then the offsets, or nothing at all if the
// column is empty. The reader has to know its size.
pub fn Column.write(self, put: fn([u8]), least_width: Width = 0) {
  if @is_packed() { @write_packed(put) } else { Column.of(@list(), least_width).write_packed(put) }
}

fn Column.write_packed(self, put: fn([u8])) {
  if @packed_size == 0 { return }
  put_number(8 * Int(@low) + @width, put)
  put(@offsets)
}

pub fn Column.read(edit input: Cursor, size: u32, least_width: Width = 0) -> Column {
  claim if succeeds { result.numbers().size == size }

  if size == 0 { return Column {} }
  head = read_below(edit input, 8 << 32)
  (low, width) = (u32(head / 8), head % 8)
  if width < least_width or width is not (0..=2 | 4) { fail Damaged {} }
  offsets = input.bytes(Int(size) * width)
  high = low.checked_add(highest_offset(offsets, width)) else fail Damaged {}
  Column { packed_size: size, low, high, width, offsets: copy offsets }
}

simd fn highest_offset(offsets: [u8], width: Width) -> u32 {
  claim every index: Size { offset(offsets, width, index) <= result }

  var byte: u8 = 0, short: u16 = 0, long: u32 = 0
  match width {
    0 => {}
    1 => for next in offsets { byte = max(byte, next) }
    2 => for i in 0..offsets.size / 2 { short = max(short, offsets.load_le16(2 * i)) }
    else => for i in 0..offsets.size / 4 { long = max(long, offsets.load_le32(4 * i)) }
  }

  max(long, max(u32(short), u32(byte)))
}

// Reads where each of some lists ends, and returns those too as a list. It refuses a list that ends
// before it starts, or is longer than `longest`.
pub simd fn Column.read_ends(
  edit input: Cursor,
  size: u32,
  least_width: Width = 0,
  longest: u32 = u32.max_value(),
) -> (Column, List<u32>) {
  claim if succeeds {
    result.1.size == size and result.1 == result.0.numbers() and is_rising(result.1)
  }

  column = Column.read(edit input, size, least_width)
  ends = column.list()
  var faults = u32((ends.first() else 0) > longest)
  for i in 1..ends.size {
    invariant faults != 0 or every k in 1..i { ends[k - 1] <= ends[k] }

    (start, end) = (ends[i - 1], ends[i])
    faults |= u32(start > end) | u32(max(start, end) - start > longest)
  }

  if faults != 0 { fail Damaged {} }
  (column, ends)
}

// No number is less than an earlier one.
pub spec fn is_rising(numbers: [u32]) -> Bool {
  every later in 0..numbers.size {
    every earlier in 0..later { numbers[earlier] <= numbers[later] }
  }
}

pub spec fn without(numbers: [u32], unwanted: u32) -> [u32] {
  numbers.filter(number => number != unwanted)
}

// One of some lists that are stored end to end.
pub spec fn part<T: Exact>(items: [T], ends: [u32], index: Int) -> [T] {
  if index < 0 or index >= ends.size { return [] }
  start = if index == 0 { 0 } else { ends[index - 1] }
  if start <= ends[index] <= items.size { items[start..ends[index]] } else { [] }
}
