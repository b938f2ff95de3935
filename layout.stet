// The shape of a section, and which commands a memory of such sections accepts.
//
// In every section, row 0 always holds zeros. The compute rows come next, and are the only ones
// that a majority may activate. The rest are data rows.

pub module

import ./commands { Command, Row, RowIndex, max_rows }

pub const zero_row = 0

// A row is a whole number of the host's words.
pub const word_bits = 64

pub data Layout {
  columns: Size where it > 0 and it % word_bits == 0 = 65_536,
  rows: Size where it <= max_rows = 512,
  compute_rows: Size where it >= 3 = 5,
} where compute_rows < rows

pub table Refusal    | explanation: Str {
  not_a_command      | "it isn't the encoding of any command"
  different_sections | "it combines rows from different sections"
  no_such_row        | "it names a row that the memory doesn't have"
  writes_zero_row    | "it overwrites the row of zeros"
  not_compute_rows   | "a majority can only activate compute rows"
  repeated_row       | "a majority needs three different rows"
}

pub fn Layout.words_per_row(self) -> Size { @columns / word_bits }

pub fn Layout.first_data_row(self) -> Size { 1 + @compute_rows }

pub fn Layout.is_compute_row(self, index: RowIndex) -> Bool { zero_row < index < @first_data_row() }

pub spec fn Layout.is_data_row(self, index: Int) -> Bool { @compute_rows < index < @rows }

pub fn Layout.compute_row_indexes(self) -> List<RowIndex> {
  claim every index: RowIndex { result.has(index) == @is_compute_row(index) }

  List.filled_by(@compute_rows, i => 1 + i)
}

pub fn Layout.has_row(self, sections: Size, row: Row) -> Bool {
  row.section < sections and row.index < @rows
}

// Returns the reason that a memory with this many sections can't run the command, if there is one.
pub fn Layout.refusal(self, sections: Size, command: Command) -> Refusal? {
  claim (result is none) == @allows(sections, command)
  claim (result == :different_sections) == crosses_sections(command)

  match command {
    :copy_row(from, to) | :invert(from, to) => {
      if from.section != to.section { return :different_sections }
      if not @has_row(sections, from) or not @has_row(sections, to) { return :no_such_row }
      if to.index == zero_row { return :writes_zero_row }
    }
    :majority(a, b, c) => {
      if a.section != b.section or b.section != c.section { return :different_sections }
      if not [a, b, c].all(row => @has_row(sections, row)) { return :no_such_row }
      if not [a, b, c].all(row => @is_compute_row(row.index)) { return :not_compute_rows }
      if a == b or b == c or a == c { return :repeated_row }
    }
  }

  none
}

pub spec fn crosses_sections(command: Command) -> Bool {
  match command {
    :copy_row(from, to) | :invert(from, to) => from.section != to.section
    :majority(a, b, c) => not a.section == b.section == c.section
  }
}

pub spec fn Layout.allows(self, sections: Size, command: Command) -> Bool {
  not crosses_sections(command) and match command {
    :copy_row(from, to) | :invert(from, to) =>
      from.section < sections and from.index < @rows and 1 <= to.index < @rows
    :majority(a, b, c) => a.section < sections
      and 1 <= min(a.index, min(b.index, c.index))
      and max(a.index, max(b.index, c.index)) <= @compute_rows
      and a.index != b.index
      and b.index != c.index
      and a.index != c.index
  }
}

// Whether each word is the encoding of a command that's allowed.
pub spec fn Layout.allows_all(self, sections: Size, words: [u64]) -> Bool {
  every word in words {
    commands.decode(word) is some(command) and @allows(sections, command)
  }
}
