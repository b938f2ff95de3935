import random

const words_per_row = 19

// The rows are in reverse order, since nothing says that they have to be in order.
fn rows_for(width: Int) -> List<RowIndex> { List.filled_by(width, bit => 63 - bit) }

fn read_plainly(section: [u64], rows: [RowIndex], column: Int) -> u64 {
  var value = u64(0)
  for bit, row in rows {
    value |= ((section[row * words_per_row + column / 64] >> (column % 64)) & 1) << bit
  }

  value
}

test "at every width, each value goes down its own column and comes back" {
  var rng = random.new(1)
  for width in 1..=64 {
    for count in [0, 1, 63, 64, 65, 511, 512, 513, 64 * words_per_row] {
      rows = rows_for(width)
      values = List.filled_by(count, _ => rng.next() >> (64 - width))
      var section = List.filled(64 * words_per_row, u64.max_value())
      expect write(edit section, words_per_row, rows, values)
      expect List.filled_by(count, column => read_plainly(section, rows, column)) == values
      expect section[..(64 - width) * words_per_row].all(word => word == u64.max_value())

      var read_back = List.filled(count, u64.max_value())
      read(section, words_per_row, rows, edit read_back)
      expect read_back == values
    }
  }
}

test "a value with one bit too many is noticed, wherever it is" {
  width = each(1, 7, 8, 16, 17, 32, 63)
  var values = List.filled(600, u64(0)), section = List.filled(64 * words_per_row, u64(0))
  values[each(0, 511, 599)] = u64(1) << width
  expect not write(edit section, words_per_row, rows_for(width), values)
}

test "columns past the last number aren't counted" {
  section = List.filled(64 * words_per_row, u64.max_value())
  count = each(0, 1, 63, 64, 65, 64 * words_per_row)
  expect count_nonzero(section, words_per_row, rows_for(2), count) == count
}
