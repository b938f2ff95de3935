// It has twelve data rows.
const small = Layout { columns: 64, rows: 16, compute_rows: 3 }

test "numbers that span several sections are read back as they were stored" {
  count = each(0, 1, 64, 65, 200)
  values = List.filled_by(count, i => u64(i * 37 % 101))
  var memory = Memory.new(count, small)
  numbers = memory.store(values, 7)
  expect memory.load(numbers) == values
  expect memory.count(numbers) == values.count(value => value != 0)
}

test "a constant is the same for every item, and takes no rows" {
  var memory = Memory.new(3, small)
  memory.free(constant(9))
  expect memory.load(constant(9)) == [9, 9, 9] and constant(9).width == 4
  expect memory.count(constant(9)) == 3 and memory.count(constant(0)) == 0
  expect memory.free_row_count() == 12
}

test "a store that's refused takes no rows, and harms no other numbers" {
  var memory = Memory.new(100, small)
  var values = List.filled(100, u64(15))
  kept = memory.store(values, 4)
  expect memory.store(values[1..], 4) fails :wrong_count(100)
  expect memory.store(values, 9) fails :out_of_rows
  values[70] = 16
  values[99] = 17
  expect memory.store(values, 4) fails :too_wide(70)
  expect memory.free_row_count() == 8 and memory.load(kept) == List.filled(100, u64(15))
}

test "freed numbers aren't mistaken for those that take their rows" {
  var memory = Memory.new(2, small)
  first = memory.store([1, 2], 12)
  memory.free(first)
  second = memory.store([3, 4], 12)
  expect memory.load(first) fails :freed
  expect memory.count(first) fails :freed
  expect memory.free(first) fails :freed
  expect memory.load(second) == [3, 4]
}

test "there can't be more sections than a command can name" {
  expect Memory.new(64 * 1024, small).machine.section_count() == 1024
  expect Memory.new(64 * 1024 + 1, small) fails :too_many_items(65_536)
}
