// The memory array itself, which runs binary commands and counts its activations.

pub module

import ./column { cell_after }
import ./commands { Command, Row, RowIndex, for_section, max_rows, max_sections }
import ./host/execute { word_after, word_at }
import ./layout { Layout, Refusal, crosses_sections, zero_row }

part proofs/machine

pub type SectionCount = Size where it <= max_sections

// How many commands of each kind were run.
pub data Activations { copies: Size = 0, inversions: Size = 0, majorities: Size = 0 }

// The number of times that a row was opened.
pub fn Activations.rows(self) -> Int { 2 * @copies + 2 * @inversions + 3 * @majorities }

// The counts for the same commands in each of several sections.
internal fn Activations.times(self, sections: SectionCount) -> Activations {
  Activations {
    copies: sections * @copies,
    inversions: sections * @inversions,
    majorities: sections * @majorities,
  }
}

pub spec fn Activations.are_those_of(self, words: [u64]) -> Bool {
  @copies == words.count(word => commands.decode(word) is some(:copy_row(_, _)))
    and @inversions == words.count(word => commands.decode(word) is some(:invert(_, _)))
    and @majorities == words.count(word => commands.decode(word) is some(:majority(_, _, _)))
}

Activations is Shown {
  fn text(self) -> Text {
    kinds = [
      @copies.with_noun("copy", "copies"),
      @inversions.with_noun("inversion", "inversions"),
      @majorities.with_noun("majority", "majorities"),
    ]

    "{@rows().with_noun("row activation", "row activations")} ({kinds.join(", ")})"
  }
}

// The position counts from 0.
pub data Refused { position: Size, reason: Refusal }

Refused is Shown {
  fn text(self) -> Text {
    "command {@position} was refused, because {@reason.explanation}"
  }
}

pub type Machine { pub readonly layout: Layout, sections: List<List<u64>> }
  claim every section in @sections { section.size == @layout.rows * @layout.words_per_row() }

  // The row of zeros never holds anything else.
  claim every section in @sections {
    every word in 0..@layout.words_per_row() { section[word] == 0 }
  }

// What one cell holds. A cell that the machine doesn't have counts as false.
pub spec fn Machine.cell(self, row: Row, column: Int) -> Bool {
  row.section < @sections.size
    and 0 <= column < @layout.columns
    and has_bit(
      word_at(@sections[row.section], @layout.words_per_row(), row.index, column / 64),
      column % 64,
    )
}

pub spec fn Machine.cells(self, section: commands.Section, column: Int) -> List<Bool> {
  range_list(0, max_rows).map(index => @cell(Row { section, index }, column))
}

pub fn Machine.new(layout: Layout, sections: SectionCount) -> Machine {
  claim result.layout == layout and result.section_count() == sections

  // Every row starts out as zeros.
  claim every row: Row {
    every column in 0..layout.columns { not result.cell(row, column) }
  }

  words = layout.rows * layout.words_per_row()
  Machine { layout, sections: List.filled_by(sections, _ => List.filled(words, u64(0))) }
}

pub fn Machine.section_count(self) -> Size { @sections.size }

// Column c of the row is bit c % 64 of word c / 64.
pub fn Machine.read_row(self, row: Row) -> [u64] {
  require @layout.has_row(@section_count(), row)

  claim result.size == @layout.words_per_row()
  claim every column in 0..@layout.columns {
    has_bit(result[column / 64], column % 64) == @cell(row, column)
  }

  @sections[row.section].chunk(row.index, @layout.words_per_row())
}

pub fn Machine.write_row(edit self, row: Row, words: [u64]) {
  require @layout.has_row(@section_count(), row), row.index != zero_row
  require words.size == @layout.words_per_row()

  claim @layout == old @layout and @sections.size == old @sections.size
  claim every column in 0..@layout.columns {
    @cell(row, column) == has_bit(words[column / 64], column % 64)
  }

  claim every other: Row {
    every column in 0..@layout.columns {
      other == row or @cell(other, column) == (old self).cell(other, column)
    }
  }

  @sections[row.section].chunk(row.index, words.size).copy_from(words)
}

// Runs the commands in order. If any of them is refused, none is run.
pub fn Machine.run(edit self, words: [u64]) -> Activations fails Refused {
  claim never panics
  claim succeeds == (old @layout).allows_all(old @sections.size, words)
  claim every word in words {
    if commands.decode(word) is some(command) and crosses_sections(command) { fails }
  }

  claim if fails { identical(self, old self) }
  claim if succeeds { result.are_those_of(words) }
  claim @layout == old @layout and @sections.size == old @sections.size

  // Each cell ends up with what its section's commands leave there, when they're run one by one.
  claim if succeeds {
    every row: Row {
      every column in 0..@layout.columns {
        @cell(row, column) == cell_after(
          for_section(words, row.section),
          (old self).cells(row.section, column),
          row.index,
        )
      }
    }
  }

  // A row only changes if a command names it as one to overwrite.
  claim every row: Row {
    if not words.any(word => commands.decode(word) is some(command) and command.overwrites(row)) {
      every column in 0..@layout.columns { @cell(row, column) == (old self).cell(row, column) }
    }
  }

  // A majority leaves all three rows holding the majority of each column.
  claim if succeeds and words.size == 1 and commands.decode(words[0]) is some(:majority(a, b, c)) {
    every column in 0..@layout.columns {
      spec votes = Int((old self).cell(a, column))
        + Int((old self).cell(b, column))
        + Int((old self).cell(c, column))
      @cell(a, column) == (votes >= 2)
        and @cell(b, column) == (votes >= 2)
        and @cell(c, column) == (votes >= 2)
    }
  }

  Batch { programs, activations } = admit(@layout, @sections.size, words)

  // No command reaches from one section into another, so they can run side by side.
  words_per_row = @layout.words_per_row()
  spec before = @sections
  @sections.parallel_each((i, edit section) => {
    proof rows_exist(old @layout, words, before.size, i)
    execute.run(edit section, words_per_row, programs[i])
  })

  proof zero_rows_are_kept(old self, @sections, words)
  proof words_give_cells(old self, self, words)
  proof unnamed_rows_are_kept(old self, words)
  proof lone_majority(old self, words)
  activations
}

// Commands that may be run, sorted by their sections.
internal data Batch { programs: List<List<Command>>, activations: Activations }

// Decodes and counts the commands, if a memory with this many sections can run them all.
internal fn admit(layout: Layout, sections: Size, words: [u64]) -> Batch fails Refused {
  claim succeeds == layout.allows_all(sections, words)
  claim if succeeds { result.activations.are_those_of(words) }
  claim if succeeds {
    result.programs.size == sections
      and every section in 0..sections { result.programs[section] == for_section(words, section) }
  }

  var programs = List.filled(sections, List<Command>()), activations = Activations {}
  for position, word in words {
    invariant programs.size == sections
    invariant every section in 0..sections {
      programs[section] == for_section(words[..position], section)
    }

    command = commands.decode(word) else fail Refused { position, reason: :not_a_command }
    if layout.refusal(sections, command) is some(reason) { fail Refused { position, reason } }

    programs[command.section()].push(command)
    match command {
      :copy_row(_, _) => activations.copies += 1
      :invert(_, _) => activations.inversions += 1
      :majority(_, _, _) => activations.majorities += 1
    }
  }

  Batch { programs, activations }
}
