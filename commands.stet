// The memory's three instructions, and their binary form.
//
// A command is one 64-bit word. From its highest bit down, it has:
//
//    4 bits   1 for a copy, 2 for an inversion or 3 for a majority
//   20 bits   the row that's read, or the first row of a majority
//   20 bits   the row that's written, or the second row of a majority
//   20 bits   zero, or the third row of a majority
//
// A row's 20 bits are ten for its section, and then ten for its index in that section.

pub module

pub const max_sections = 1024
pub const max_rows = 1024

pub type Section = Int where 0 <= it < max_sections
pub type RowIndex = Int where 0 <= it < max_rows

pub data Row { section: Section, index: RowIndex }

pub type Command =
  | copy_row(Row, Row)  // Overwrites the second row with the first.
  // Overwrites the second row with the opposite of the first. They may be the same.
  | invert(Row, Row)
  | majority(Row, Row, Row)  // Overwrites all three rows with the majority of each column.

Row is Shown {
  fn text(self) -> Text { "{@section}:{@index}" }
}

Command is Shown {
  fn text(self) -> Text {
    match self {
      :copy_row(from, to) => "copy {from} to {to}"
      :invert(from, to) => "invert {from} to {to}"
      :majority(a, b, c) => "majority {a} {b} {c}"
    }
  }
}

// The section of the command's first row.
pub fn Command.section(self) -> Section {
  match self {
    :copy_row(first, _) | :invert(first, _) | :majority(first, _, _) => first.section
  }
}

pub spec fn Command.overwrites(self, row: Row) -> Bool {
  match self {
    :copy_row(_, to) | :invert(_, to) => row == to
    :majority(a, b, c) => row == a or row == b or row == c
  }
}

// The same command, on the rows of another section.
pub fn Command.in_section(self, section: Section) -> Command {
  match self {
    :copy_row(from, to) => :copy_row(Row { ..from, section }, Row { ..to, section })
    :invert(from, to) => :invert(Row { ..from, section }, Row { ..to, section })
    :majority(a, b, c) =>
      :majority(Row { ..a, section }, Row { ..b, section }, Row { ..c, section })
  }
}

pub fn Command.encode(self) -> u64 {
  claim decode(result) == self

  match self {
    :copy_row(from, to) => pack(1, from.address(), to.address(), 0)
    :invert(from, to) => pack(2, from.address(), to.address(), 0)
    :majority(a, b, c) => pack(3, a.address(), b.address(), c.address())
  }
}

// Encodes a program for section 0 in each of the first sections, one section after another.
internal fn encode_in_sections(program: [Command], sections: Size) -> List<u64> {
  require sections <= max_sections

  claim result == in_sections(program, sections)

  var words = List.filled(sections * program.size, u64(0))
  firsts = program.map(command => command.in_section(0).encode())
  strides = program.map(command => command.in_section(1).encode() - command.in_section(0).encode())
  for section in 0..sections {
    invariant words[..section * program.size] == in_sections(program, section)

    prove every i in 0..program.size {
      firsts[i] + section * strides[i] == program[i].in_section(section).encode()
    } by {
      sections_are_evenly_spaced(program[i], section)
    }

    edit own = words.chunk(section, program.size)
    for i in 0..program.size { own[i] = firsts[i] + u64(section) * strides[i] }
  }

  words
}

internal spec fn in_sections(program: [Command], sections: Int) -> List<u64> {
  require 0 <= sections <= max_sections

  claim result.size == sections * program.size

  if sections == 0 { return [] }
  in_sections(program, sections - 1)
    + program.map(command => command.in_section(sections - 1).encode())
}

proof fn sections_are_evenly_spaced(command: Command, section: Section) {
  spec first = command.in_section(0).encode()
  claim command.in_section(section).encode()
    == first + section * (command.in_section(1).encode() - first)
}

// Returns none if the word isn't the encoding of any command.
pub fn decode(word: u64) -> Command? {
  first = row_at(word >> 40)
  second = row_at(word >> 20)
  third = row_at(word)
  match word >> 60 {
    1 if third.address() == 0 => :copy_row(first, second)
    2 if third.address() == 0 => :invert(first, second)
    3 => :majority(first, second, third)
    else => none
  }
}

// The commands that a batch has for one section, in order.
pub spec fn for_section(words: [u64], section: Int) -> List<Command> {
  last = words.last() else return []
  earlier = for_section(words[..words.size - 1], section)
  if decode(last) is some(command) and command.section() == section {
    earlier + [command]
  } else {
    earlier
  }
}

// No bit of a word is ignored, so two different words never mean the same command.
pub proof fn only_encodings_decode(word: u64) {
  claim if decode(word) is some(command) { command.encode() == word }
}

type Address = u64 where it < 1 << 20

fn Row.address(self) -> Address { u64(@section * max_rows + @index) }

// Reads the row in the lowest 20 bits.
fn row_at(bits: u64) -> Row {
  Row { section: Int(bits / max_rows % max_sections), index: Int(bits % max_rows) }
}

fn pack(opcode: u64, first: Address, second: Address, third: Address) -> u64 {
  require opcode < 16

  (opcode << 60) + (first << 40) + (second << 20) + third
}
