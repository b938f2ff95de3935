// The memory array itself, which runs binary commands and counts its activations.

pub module

import ./commands { Command, Row, max_sections }
import ./host/execute
import ./layout { Layout, Refusal, crosses_sections, zero_row }

part proofs/machine

pub type SectionCount = Size where it <= max_sections

// How many commands of each kind were run.
pub data Activations { copies: Size = 0, inversions: Size = 0, majorities: Size = 0 }

// The number of times that a row was opened.
pub fn Activations.rows(self) -> Int { 2 * @copies + 2 * @inversions + 3 * @majorities }

// The counts for the same commands in each of several sections.
internal fn Activations.times(self, sections: SectionCount) -> Activations {
  Activations {
    copies: sections * @copies,
    inversions: sections * @inversions,
    majorities: sections * @majorities,
  }
}

pub spec fn Activations.are_those_of(self, words: [u64]) -> Bool {
  @copies == words.count(word => commands.decode(word) is some(:copy_row(_, _)))
    and @inversions == words.count(word => commands.decode(word) is some(:invert(_, _)))
    and @majorities == words.count(word => commands.decode(word) is some(:majority(_, _, _)))
}

Activations is Shown {
  fn text(self) -> Text {
    kinds = [
      @copies.with_noun("copy", "copies"),
      @inversions.with_noun("inversion", "inversions"),
      @majorities.with_noun("majority", "majorities"),
    ]

    "{@rows().with_noun("row activation", "row activations")} ({kinds.join(", ")})"
  }
}

// The position counts from 0.
pub data Refused { position: Size, reason: Refusal }

Refused is Shown {
  fn text(self) -> Text {
    "command {@position} was refused, because {@reason.explanation}"
  }
}

pub type Machine { pub readonly layout: Layout, sections: List<List<u64>> }

// Every row starts out as zeros.
pub fn Machine.new(layout: Layout, sections: SectionCount) -> Machine {
  words = layout.rows * layout.words_per_row()
  Machine { layout, sections: List.filled_by(sections, _ => List.filled(words, u64(0))) }
}

pub fn Machine.section_count(self) -> Size { @sections.size }

// Column c of the row is bit c % 64 of word c / 64.
pub fn Machine.read_row(self, row: Row) -> [u64] {
  require @layout.has_row(@section_count(), row)

  @sections[row.section].chunk(row.index, @layout.words_per_row())
}

pub fn Machine.write_row(edit self, row: Row, words: [u64]) {
  require @layout.has_row(@section_count(), row), row.index != zero_row
  require words.size == @layout.words_per_row()

  @sections[row.section].chunk(row.index, words.size).copy_from(words)
}

// Runs the commands in order. If any of them is refused, none is run.
pub fn Machine.run(edit self, words: [u64]) -> Activations fails Refused {
  claim succeeds == (old @layout).allows_all(old @sections.size, words)
  claim every word in words {
    if commands.decode(word) is some(command) and crosses_sections(command) { fails }
  }

  claim if fails { identical(self, old self) }
  claim if succeeds { result.are_those_of(words) }

  Batch { programs, activations } = admit(@layout, @sections.size, words)

  // No command reaches from one section into another, so they can run side by side.
  words_per_row = @layout.words_per_row()
  @sections.parallel_each(
    (i, edit section) => execute.run(edit section, words_per_row, programs[i])
  )
  activations
}

// Commands that may be run, sorted by their sections.
internal data Batch { programs: List<List<Command>>, activations: Activations }

// Decodes and counts the commands, if a memory with this many sections can run them all.
internal fn admit(layout: Layout, sections: Size, words: [u64]) -> Batch fails Refused {
  claim succeeds == layout.allows_all(sections, words)
  claim if succeeds { result.activations.are_those_of(words) }

  var programs = List.filled(sections, List<Command>()), activations = Activations {}
  for position, word in words {
    command = commands.decode(word) else fail Refused { position, reason: :not_a_command }
    if layout.refusal(sections, command) is some(reason) { fail Refused { position, reason } }

    programs[command.section()].push(command)
    match command {
      :copy_row(_, _) => activations.copies += 1
      :invert(_, _) => activations.inversions += 1
      :majority(_, _, _) => activations.majorities += 1
    }
  }

  Batch { programs, activations }
}
