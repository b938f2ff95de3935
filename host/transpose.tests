import random
import ./reports { count_nonzero }

// Like a block that has been used before, it doesn't start out as zeros.
fn block_of_ones(width: Width, count: Size) -> Block {
  var used = Block.new(width, count)
  used.lines.fill([u64.max_value(); lanes])
  used
}

fn read_plainly(from: Block, column: Int) -> u64 {
  var value = u64(0)
  for bit in 0..from.width {
    strip = column / 4096 * from.width + bit
    word = from.lines[8 * strip + column % 4096 / 512][column % 8]
    value |= ((word >> (column % 512 / 8)) & 1) << bit
  }

  value
}

fn expect_round_trip(width: Width, count: Size) {
  var rng = random.new(width), written = block_of_ones(width, count)
  values =
    List.filled_by(count, _ => if rng.below(4) == 0 { 0 } else { rng.next() >> (64 - width) })
  expect write(edit written, values)
  expect List.filled_by(count, column => read_plainly(written, column)) == values
  expect read(written, count) == values
  expect count_nonzero(written, count) == values.count(value => value != 0)
}

test "at every width, each value goes down its own column and comes back" {
  for width in 1..=64 {
    for count in [0, 1, 63, 64, 65, 511, 512, 513, 1216, 4095, 4096, 4097] {
      expect_round_trip(width, count)
    }
  }
}

test "values that fill several pieces come back" {
  expect_round_trip(each(1, 11), each(piece_columns, 2 * piece_columns + 5000))
}

test "a list that's read in larger pieces comes back" {
  values = List.filled_by(33 * piece_columns + 77, i => u64(i % 7))
  var written = Block.new(3, values.size)
  expect write(edit written, values)
  expect read(written, values.size) == values
}

test "a value with one bit too many is noticed, wherever it is" {
  width = each(1, 7, 8, 16, 17, 32, 63)
  var values = List.filled(piece_columns + 600, u64(0)), written = Block.new(width, values.size)
  values[each(0, 511, 599, values.size - 1)] = u64(1) << width
  expect not write(edit written, values)
}

test "columns past the last number aren't counted" {
  count = each(0, 1, 7, 8, 9, 63, 64, 65, 505, 512, 1216, 4095, 4096, 4097)
  expect count_nonzero(block_of_ones(2, count), count) == count
}

test "at every width, setting a column replaces its value and leaves the others" {
  count = 4_700
  for width in 1..=64 {
    var rng = random.new(width), written = block_of_ones(width, count)
    var values = List.filled_by(count, _ => rng.next() >> (64 - width))
    expect write(edit written, values)
    for column in [0, 7, 8, 63, 64, 511, 512, 4_095, 4_096, count - 1] {
      values[column] ^= u64.max_value() >> (64 - width)
      written.set(column, values[column])
    }

    expect read(written, count) == values
  }
}
