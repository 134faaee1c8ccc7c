test "a column holds what a list would, however much of it is packed" (
  start: u32,
  offsets: List<u32>,
  packed: u8,
) {
  spread = each(0, 1, 255, 256, 65_535, 65_536, u32.max_value())
  low = min(each(start, u32.max_value()), u32.max_value() - spread)
  numbers = [low + spread, low] + offsets.map(offset => low + min(offset, spread))

  var column = Column.new()
  for i, number in numbers {
    if i == packed % 8 { column.pack() }
    column.push(number)
  }

  expect_holds(column, numbers)
  if each(false, true) { column.pack() }
  expect_holds(column, numbers)
  column.lower_by(low)
  expect_holds(column, numbers.map(number => number - low))
}

test "a column is edited as a list would be, however much of it is packed" (
  digits: List<u8>,
  packed: u8,
  cuts: (u8, u8),
) {
  numbers = [u32(1000)] + digits.map(digit => 1000 + u32(digit % 3))
  var column = Column.new()
  for i, number in numbers {
    if i == packed % 8 { column.pack() }
    column.push(number)
  }

  if each(false, true) { column.pack() }
  start = cuts.0 % (numbers.size + 1)
  end = start + cuts.1 % (numbers.size - start + 1)
  var lowered = copy column
  lowered.lower_from(start, 7)
  expect_holds(lowered, numbers[..start] + numbers[start..].map(number => number - 7))

  left = numbers[..start] + numbers[start..end].filter(number => number != 1001) + numbers[end..]
  expect column.remove_copies(start, end, 1001) == numbers.size - left.size
  expect_holds(column, left)
  column.pack()
  expect_holds(column, left)
}

fn expect_holds(column: Column, numbers: [u32]) {
  expect column.size() == numbers.size and column.list() == numbers
  for i, number in numbers { expect column.at(i) == number }
  expect column.bounds() == (numbers.min() else 0, numbers.max() else 0)
}

test "packing takes the fewest bytes that hold the spread" {
  (spread, width) = each((0, 0), (1, 1), (255, 1), (256, 2), (65_535, 2), (65_536, 4))
  expect Column.of([1_000_000, u32(1_000_000 + spread)]).offsets.size == 2 * width
  expect Column.of([7, 7], least_width: 1).offsets.size == 2
  expect Column.of([]).bounds() is none
}
