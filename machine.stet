// The memory array itself, which runs binary commands and counts its activations.

pub module

import parallel
import ./commands { Command, Row, RowIndex, max_sections }
import ./host/execute
import ./host/vertical
import ./layout { Layout, Refusal, crosses_sections, zero_row }

pub type SectionCount = Size where it <= max_sections

// How many commands of each kind were run.
pub data Activations { copies: Size = 0, inversions: Size = 0, majorities: Size = 0 }

// The number of times that a row was opened.
pub fn Activations.rows(self) -> Int { 2 * @copies + 2 * @inversions + 3 * @majorities }

Activations is Shown {
  fn text(self) -> Text {
    kinds = [
      @copies.with_noun("copy", "copies"),
      @inversions.with_noun("inversion", "inversions"),
      @majorities.with_noun("majority", "majorities"),
    ]

    "{@rows().with_noun("row activation", "row activations")} ({kinds.join(", ")})"
  }
}

// The position counts from 0.
pub data Refused { position: Size, reason: Refusal }

Refused is Shown {
  fn text(self) -> Text {
    "command {@position} was refused, because {@reason.explanation}"
  }
}

pub type Machine { pub readonly layout: Layout, sections: List<List<u64>> }

// Every row starts out as zeros.
pub fn Machine.new(layout: Layout, sections: SectionCount) -> Machine {
  words = layout.rows * layout.words_per_row()
  Machine { layout, sections: List.filled_by(sections, _ => List.filled(words, u64(0))) }
}

pub fn Machine.section_count(self) -> Size { @sections.size }

// Column c of the row is bit c % 64 of word c / 64.
pub fn Machine.read_row(self, row: Row) -> [u64] {
  require @layout.has_row(@section_count(), row)

  @sections[row.section].chunk(row.index, @layout.words_per_row())
}

pub fn Machine.write_row(edit self, row: Row, words: [u64]) {
  require @layout.has_row(@section_count(), row), row.index != zero_row
  require words.size == @layout.words_per_row()

  @sections[row.section].chunk(row.index, words.size).copy_from(words)
}

// Runs the commands in order. If any of them is refused, none is run.
pub fn Machine.run(edit self, words: [u64]) -> Activations fails Refused {
  claim succeeds == every word in words {
    commands.decode(word) is some(command) and (old @layout).allows(old @sections.size, command)
  }

  claim every word in words {
    if commands.decode(word) is some(command) and crosses_sections(command) { fails }
  }

  claim if fails { identical(self, old self) }
  claim if succeeds {
    result.copies == words.count(word => commands.decode(word) is some(:copy_row(_, _)))
      and result.inversions == words.count(word => commands.decode(word) is some(:invert(_, _)))
      and result.majorities
        == words.count(word => commands.decode(word) is some(:majority(_, _, _)))
  }

  var programs = List.filled(@sections.size, List<Command>()), activations = Activations {}
  for position, word in words {
    command = commands.decode(word) else fail Refused { position, reason: :not_a_command }
    if @layout.refusal(@sections.size, command) is some(reason) {
      fail Refused { position, reason }
    }

    programs[command.section()].push(command)
    match command {
      :copy_row(_, _) => activations.copies += 1
      :invert(_, _) => activations.inversions += 1
      :majority(_, _, _) => activations.majorities += 1
    }
  }

  // No command reaches from one section into another, so they can run side by side.
  words_per_row = @layout.words_per_row()
  @sections.parallel_each(
    (i, edit section) => execute.run(edit section, words_per_row, programs[i])
  )
  activations
}

// The methods below hold one number in each column, filling one section before the next. In every
// section, `rows` names the row for each of its bits, lowest first.

// Returns false if a value is too wide, and the rows then hold nothing of use.
internal fn Machine.write_numbers(edit self, rows: [RowIndex], values: [u64]) -> Bool {
  layout = @layout
  var fits = List.filled(values.size.ceil_div(layout.columns), false)
  edit sections = @sections
  parallel.each_index(fits.size, i => {
    share = values.chunk_up_to(i, layout.columns)
    fits[i] = vertical.write(edit sections[i], layout.words_per_row(), rows, share)
  })

  not fits.has(false)
}

internal fn Machine.read_numbers(self, rows: [RowIndex], count: Size) -> List<u64> {
  var values = List.filled(count, u64(0))
  values.parallel_chunks(@layout.columns, (start, edit share) => {
    vertical.read(@sections[start / @layout.columns], @layout.words_per_row(), rows, edit share)
  })

  values
}

internal fn Machine.count_nonzero(self, rows: [RowIndex], count: Size) -> Int {
  var total = 0
  for start in 0..count by @layout.columns {
    share = min(@layout.columns, count - start)
    total += vertical.count_nonzero(
      @sections[start / @layout.columns],
      @layout.words_per_row(),
      rows,
      share,
    )
  }

  total
}
