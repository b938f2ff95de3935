// Checks the numbers that operations give.
import random
import rowmem { Layout, Memory, constant }
import ./model { Operation, apply, awkward_values, every_operation, expect_intact, store }

test "every operation is exact at every width, with few compute rows or many" {
  set_time_limit(120s)
  layout = Layout { columns: 64, rows: 208, compute_rows: each(3, 4, 5, 8) }
  var rng = random.new(1)
  for width in 1..=64 {
    var memory = Memory.new(100, layout)
    a = store(edit memory, awkward_values(100, width, edit rng), width)
    b = store(edit memory, awkward_values(100, width, edit rng), width)
    for operation in every_operation(width) + [Operation.add(min(64, width + 1))] {
      (_, answer) = apply(edit memory, operation, [a, b, a])
      expect_intact(memory, answer)
      memory.free(answer.numbers)
    }

    expect_intact(memory, a)
    expect_intact(memory, b)
  }
}

test "two constants are added in the rows, like any other numbers" {
  var memory = Memory.new(3)
  sum = memory.add(constant(3), constant(5), 4)
  expect memory.load(sum.numbers) == [8, 8, 8] and memory.free_row_count() == 502
  expect "{sum.activations}" == "8 row activations (3 copies, 1 inversion, 0 majorities)"
}

test "a difference wraps at its own width, whether that's narrower or wider than its operands" {
  var memory = Memory.new(3)
  numbers = memory.store([5, 0, 1023], 10)
  narrower = memory.subtract(numbers, constant(6), 4).numbers
  same = memory.subtract(numbers, constant(6), 10).numbers
  wider = memory.subtract(numbers, constant(6), 64).numbers
  expect memory.load(narrower) == [15, 10, 9]
  expect memory.load(same) == [1023, 1018, 1017]
  expect memory.load(wider) == [18_446_744_073_709_551_615, 18_446_744_073_709_551_610, 1017]
  expect memory.total(wider, constant(1)) == 36_893_488_147_419_104_242
}

test "in a memory of no items, an answer takes rows but no commands" {
  var memory = Memory.new(0)
  numbers = memory.store([], 8)
  sum = memory.add(numbers, constant(1), 9)
  expect memory.load(sum.numbers) == [] and memory.free_row_count() == 489
  expect sum.commands == [] and sum.activations.rows() == 0
}
