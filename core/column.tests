test "a column holds what a list would, however much of it is packed" (
  start: u32,
  offsets: List<u32>,
  packed: u8,
) {
  spread = each(0, 1, 255, 256, 65_535, 65_536, u32.max_value())
  low = min(each(start, u32.max_value()), u32.max_value() - spread)
  numbers = [low + spread, low] + offsets.map(offset => low + min(offset, spread))

  var column = Column.new()
  for i, number in numbers {
    if i == packed % 8 { column.pack() }
    column.push(number)
  }

  expect_holds(column, numbers)
  if each(false, true) { column.pack() }
  expect_holds(column, numbers)
  column.lower_by(low)
  expect_holds(column, numbers.map(number => number - low))
}

fn expect_holds(column: Column, numbers: [u32]) {
  expect column.size() == numbers.size and column.list() == numbers
  for i, number in numbers { expect column.at(i) == number }
  expect column.bounds() == (numbers.min() else 0, numbers.max() else 0)
}

test "packing takes the fewest bytes that hold the spread" {
  (spread, width) = each((0, 0), (1, 1), (255, 1), (256, 2), (65_535, 2), (65_536, 4))
  expect Column.of([1_000_000, u32(1_000_000 + spread)]).offsets.size == 2 * width
  expect Column.of([7, 7], least_width: 1).offsets.size == 2
  expect Column.of([]).bounds() is none
}
