// Lemmas that connect the marks in a strip to the numbers in its columns.
part of reports

// Whether the strip marks just the columns of one tile that are picked, among the first `count`.
spec fn Test.is_marked_by(self, strip: Strip, tile: Int, count: Int) -> Bool {
  every column in 0..strip_columns {
    strip_cell(strip, column)
      == (tile * strip_columns + column < count and @picks(tile * strip_columns + column))
  }
}

proof fn nonzero_has_a_bit(numbers: Block, column: Int) {
  claim (numbers.number(column) != 0)
    == any bit in 0..numbers.width { cell(numbers.lines, numbers.width, column, bit) }

  spec bits = block.cells(numbers.lines, numbers.width, column)
  prove every bit in 0..numbers.width {
    bits[bit] == cell(numbers.lines, numbers.width, column, bit)
  }
}

pub spec fn is_rising(columns: [Size]) -> Bool {
  every later, column in columns {
    every earlier in 0..later { columns[earlier] < column }
  }
}

// Whether the list has just the columns before `end` whose number isn't zero, in rising order.
spec fn lists_nonzero(found: [Size], test: Block, end: Int) -> Bool {
  is_rising(found) and every column: Size {
    found.has(column) == (column < end and test.number(column) != 0)
  }
}

// Whether the list has gained just the marked ones among the first `count` columns of a line.
spec fn has_added(found: [Size], before: [Size], line: Line, start: Int, count: Int) -> Bool {
  every column: Size {
    found.has(column)
      == (before.has(column) or (column < start + count and has_column(line, column - start)))
  }
}
