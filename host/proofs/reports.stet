// Lemmas that connect the marks in a strip to the numbers in its columns.
part of reports

// Whether the strip marks just the columns of one tile that are picked, among the first `count`.
spec fn Test.is_marked_by(self, strip: Strip, tile: Int, count: Int) -> Bool {
  every column in 0..strip_columns {
    strip_cell(strip, column)
      == (tile * strip_columns + column < count and @picks(tile * strip_columns + column))
  }
}

spec fn has_tile(numbers: Block, tile: Int) -> Bool {
  numbers.lines.size >= (tile + 1) * tile_lines(numbers.width)
}

// How many of the columns in from..to have a bit that's set.
spec fn nonzero_count(tiles: [Line], width: Int, from: Int, to: Int) -> Int {
  decreases to - from

  claim 0 <= result <= max(0, to - from)

  if to <= from { return 0 }
  nonzero_count(tiles, width, from, to - 1)
    + Int(any bit in 0..width { cell(tiles, width, to - 1, bit) })
}

proof fn one_more_tile(
  tiles: [Line],
  width: Int,
  start: Int,
  nonzero: Strip,
  used: Int,
  count: Int,
) {
  require start >= 0, used >= 0, 0 <= count <= strip_columns
  require every column in 0..strip_columns {
    strip_cell(nonzero, column)
      == (column < used and any bit in 0..width { cell(tiles, width, start + column, bit) })
  }

  decreases count

  claim nonzero_count(tiles, width, 0, start + min(used, count))
    == nonzero_count(tiles, width, 0, start) + ones_before(nonzero, count)

  if count > 0 { one_more_tile(tiles, width, start, nonzero, used, count - 1) }
}

proof fn same_cells_same_count(lines: [Line], tiles: [Line], width: Int, start: Int, count: Int) {
  require count >= 0
  require every column in start..start + count {
    every bit in 0..width {
      cell(lines, width, column, bit) == cell(tiles, width, column - start, bit)
    }
  }

  decreases count

  claim nonzero_count(lines, width, start, start + count) == nonzero_count(tiles, width, 0, count)

  if count > 0 { same_cells_same_count(lines, tiles, width, start, count - 1) }
}

proof fn nonzero_numbers(numbers: Block, from: Int, to: Int) {
  require 0 <= from <= to
  decreases to - from

  claim range_list(0, to).count(column => numbers.number(column) != 0)
    == range_list(0, from).count(column => numbers.number(column) != 0)
      + nonzero_count(numbers.lines, numbers.width, from, to)

  if from < to {
    nonzero_numbers(numbers, from, to - 1)
    spec bits = block.cells(numbers.lines, numbers.width, to - 1)
    prove every bit in 0..numbers.width {
      bits[bit] == cell(numbers.lines, numbers.width, to - 1, bit)
    }
  }
}

proof fn pieces_add_up(numbers: Block, counts: [Int], count: Size, pieces: Int) {
  require 0 <= pieces <= counts.size == count.ceil_div(piece_columns)
  require every piece in 0..counts.size {
    counts[piece] == nonzero_count(
      numbers.lines,
      numbers.width,
      piece * piece_columns,
      min(count, (piece + 1) * piece_columns),
    )
  }

  decreases pieces

  claim counts[..pieces].sum() == range_list(0, min(count, pieces * piece_columns))
    .count(column => numbers.number(column) != 0)

  if pieces > 0 {
    pieces_add_up(numbers, counts, count, pieces - 1)
    nonzero_numbers(numbers, (pieces - 1) * piece_columns, min(count, pieces * piece_columns))
  }
}

pub spec fn is_rising(columns: [Size]) -> Bool {
  every later, column in columns {
    every earlier in 0..later { columns[earlier] < column }
  }
}

// Whether the list has just the columns before `end` whose number isn't zero, in rising order.
spec fn lists_nonzero(found: [Size], test: Block, end: Int) -> Bool {
  is_rising(found) and every column: Size {
    found.has(column) == (column < end and test.number(column) != 0)
  }
}

// Whether the list has gained just the marked ones among the first `count` columns of a line.
spec fn has_added(found: [Size], before: [Size], line: Line, start: Int, count: Int) -> Bool {
  every column: Size {
    found.has(column)
      == (before.has(column) or (column < start + count and has_column(line, column - start)))
  }
}

// The number that a column's bits spell from this one up.
spec fn high_bits(numbers: Block, column: Int, bit: Int) -> Int {
  decreases numbers.width - bit

  claim 0 <= result < 1 << max(0, numbers.width - bit)

  if bit >= numbers.width { return 0 }
  2 * high_bits(numbers, column, bit + 1) + Int(cell(numbers.lines, numbers.width, column, bit))
}

proof fn high_and_low_bits(numbers: Block, column: Int, bit: Int) {
  require 0 <= bit <= numbers.width
  decreases numbers.width - bit

  spec bits = block.cells(numbers.lines, numbers.width, column)
  claim numbers.number(column)
    == high_bits(numbers, column, bit) * (1 << bit) + number_of(bits[..bit])

  if bit < numbers.width { high_and_low_bits(numbers, column, bit + 1) }
}

// The sum of the picked numbers in the columns from..to.
spec fn picked_sum(numbers: Block, test: Test, from: Int, to: Int) -> Int {
  decreases to - from

  claim 0 <= result <= max(0, to - from) * (1 << 64)

  if to <= from { return 0 }
  picked_sum(numbers, test, from, to - 1)
    + if test.picks(to - 1) { numbers.number(to - 1) } else { 0 }
}

// The sum of the high bits of the marked ones among the first `count` columns of a tile.
spec fn marked_sum(numbers: Block, tile: Int, marked: Strip, bit: Size, count: Int) -> Int {
  claim 0 <= result <= max(0, count) * (1 << 64)

  if count <= 0 { return 0 }
  last = high_bits(numbers, tile * strip_columns + count - 1, bit)
  marked_sum(numbers, tile, marked, bit, count - 1)
    + if strip_cell(marked, count - 1) { last } else { 0 }
}

// Whether `kept` marks just those of a tile's marked columns in which the bit is as given.
spec fn are_having_bit(
  kept: Strip,
  numbers: Block,
  tile: Int,
  marked: Strip,
  bit: Int,
  is_set: Bool,
) -> Bool {
  every column in 0..strip_columns {
    strip_cell(kept, column)
      == (strip_cell(marked, column)
        and cell(numbers.lines, numbers.width, tile * strip_columns + column, bit) == is_set)
  }
}

proof fn sum_of_one_more_bit(
  numbers: Block,
  tile: Int,
  marked: Strip,
  ones: Strip,
  bit: Size,
  count: Int,
) {
  require bit < numbers.width, 0 <= count <= strip_columns
  require are_having_bit(ones, numbers, tile, marked, bit, true)
  decreases count

  claim marked_sum(numbers, tile, marked, bit, count)
    == 2 * marked_sum(numbers, tile, marked, bit + 1, count) + ones_before(ones, count)

  if count > 0 {
    sum_of_one_more_bit(numbers, tile, marked, ones, bit, count - 1)
  }
}

proof fn sum_of_one_more_tile(
  numbers: Block,
  test: Test,
  picked: Strip,
  from: Int,
  tile: Int,
  count: Int,
  done: Int,
) {
  spec start = tile * strip_columns

  require from <= start <= count, 0 <= done <= strip_columns, test.is_marked_by(picked, tile, count)
  decreases done

  claim picked_sum(numbers, test, from, min(count, start + done))
    == picked_sum(numbers, test, from, start) + marked_sum(numbers, tile, picked, 0, done)

  if done > 0 {
    sum_of_one_more_tile(numbers, test, picked, from, tile, count, done - 1)
    high_and_low_bits(numbers, start + done - 1, 0)
  }
}

proof fn sum_over_range(numbers: Block, test: Test, count: Size) {
  claim picked_sum(numbers, test, 0, count)
    == range_list(0, count)
      .sum(column => if test.picks(column) { numbers.number(column) } else { 0 })

  if count > 0 { sum_over_range(numbers, test, count - 1) }
}

spec fn End.is_ahead(self, a: Int, b: Int) -> Bool {
  if self is :least { a < b } else { a > b }
}

// Whether it's the extreme of the picked numbers in the columns from..to, or none if there are
// none.
spec fn is_extreme(
  best: Extreme?,
  numbers: Block,
  end: End,
  test: Test,
  from: Int,
  to: Int,
) -> Bool {
  found = best else return every column in from..to { not test.picks(column) }
  from <= found.position < to
    and test.picks(found.position)
    and found.value == numbers.number(found.position)
    and every column in from..to {
      not test.picks(column)
        or end.is_ahead(found.value, numbers.number(column))
        or (found.value == numbers.number(column) and found.position <= column)
    }
}

// Whether the candidates are the picked columns of a tile whose high bits spell the value, and
// every other picked column is behind them.
spec fn are_leading(
  candidates: Strip,
  picked: Strip,
  numbers: Block,
  end: End,
  tile: Int,
  bit: Int,
  value: Int,
) -> Bool {
  every column in 0..strip_columns {
    spec high = high_bits(numbers, tile * strip_columns + column, bit)
    if strip_cell(candidates, column) {
      strip_cell(picked, column) and high == value
    } else {
      not strip_cell(picked, column) or end.is_ahead(value, high)
    }
  }
}

proof fn all_bits_are_the_number(numbers: Block, tile: Int) {
  claim every column in tile * strip_columns..(tile + 1) * strip_columns {
    high_bits(numbers, column, 0) == numbers.number(column)
  } by {
    high_and_low_bits(numbers, column, 0)
  }
}
