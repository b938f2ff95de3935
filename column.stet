// What commands do to one column of one section. This is only for claims.
//
// A column is a list of cells, with one for each row.

pub module

import ./commands { Command, RowIndex }
import ./layout { zero_row }

pub spec fn cell_after(program: [Command], column: [Bool], row: RowIndex) -> Bool {
  last = program.last() else return column.get(row) == true
  earlier = program[..program.size - 1]
  match last {
    :copy_row(from, to) if row == to.index => cell_after(earlier, column, from.index)
    :invert(from, to) if row == to.index => not cell_after(earlier, column, from.index)
    :majority(a, b, c) if row == a.index or row == b.index or row == c.index => Int(
      cell_after(earlier, column, a.index)
    )
        + Int(cell_after(earlier, column, b.index))
        + Int(cell_after(earlier, column, c.index))
      >= 2
    else => cell_after(earlier, column, row)
  }
}

// Whether the commands leave the row as it was, whatever a column holds.
pub spec fn keeps(program: [Command], row: RowIndex) -> Bool {
  every column: List<Bool> {
    cell_after(program, column, row) == cell_after([], column, row)
  }
}

// The row from whose first contents this one was copied or inverted, or none if it holds what a
// majority left.
pub spec fn origin(program: [Command], row: RowIndex) -> RowIndex? {
  last = program.last() else return row
  earlier = program[..program.size - 1]
  match last {
    :copy_row(from, to) | :invert(from, to) if row == to.index => origin(earlier, from.index)
    :majority(a, b, c) if row == a.index or row == b.index or row == c.index => none
    else => origin(earlier, row)
  }
}

// Whether the row ends up holding what a majority left, or what the row of zeros or an input held.
pub spec fn comes_from(program: [Command], row: RowIndex, inputs: [RowIndex]) -> Bool {
  source = origin(program, row) else return true
  source == zero_row or inputs.has(source)
}

// Whether no majority depends on what any other row held at first.
pub spec fn votes_only_on(program: [Command], inputs: [RowIndex]) -> Bool {
  last = program.last() else return true
  earlier = program[..program.size - 1]
  :majority(a, b, c) = last else return votes_only_on(earlier, inputs)
  votes_only_on(earlier, inputs)
    and comes_from(earlier, a.index, inputs)
    and comes_from(earlier, b.index, inputs)
    and comes_from(earlier, c.index, inputs)
}

// The unsigned number that the rows then hold, lowest bit first.
pub spec fn number_after(program: [Command], column: [Bool], rows: [RowIndex]) -> Int {
  top = rows.last() else return 0
  lower = number_after(program, column, rows[..rows.size - 1])
  lower + if cell_after(program, column, top) { 1 << (rows.size - 1) } else { 0 }
}

// The unsigned number that the bits spell, lowest first.
pub spec fn number_of(bits: [Bool]) -> Int {
  claim 0 <= result < 1 << bits.size
  claim (result == 0) == not bits.has(true)

  top = bits.last() else return 0
  number_of(bits[..bits.size - 1]) + if top { 1 << (bits.size - 1) } else { 0 }
}

// What some rows of a column hold.
pub spec fn bits_in(column: [Bool], rows: [RowIndex]) -> List<Bool> {
  rows.map(row => column.get(row) == true)
}

internal proof fn same_cells_same_number(
  program: [Command],
  column: [Bool],
  rows: [RowIndex],
  bits: [Bool],
) {
  require bits.size == rows.size,
    every i, row in rows { cell_after(program, column, row) == bits[i] }

  claim number_after(program, column, rows) == number_of(bits)

  if rows.size > 0 {
    same_cells_same_number(program, column, rows[..rows.size - 1], bits[..bits.size - 1])
  }
}

internal proof fn sections_are_alike(
  program: [Command],
  section: commands.Section,
  column: [Bool],
  row: RowIndex,
) {
  claim cell_after(program.map(command => command.in_section(section)), column, row)
    == cell_after(program, column, row)
}
