// Lemmas about batches of commands.
part of machine

// Commands that the layout allows in one section are allowed in each, and count the same there.
internal proof fn repeated_batch(
  layout: Layout,
  program: [Command],
  counts: Activations,
  sections: SectionCount,
) {
  require every command in program { layout.allows(1, command) }
  require counts.are_those_of(program.map(command => command.encode()))

  spec words = commands.in_sections(program, sections)
  claim layout.allows_all(sections, words)
  claim words.count(word => commands.decode(word) is some(:copy_row(_, _)))
    == sections * counts.copies
  claim words.count(word => commands.decode(word) is some(:invert(_, _)))
    == sections * counts.inversions
  claim words.count(word => commands.decode(word) is some(:majority(_, _, _)))
    == sections * counts.majorities

  if sections > 0 { repeated_batch(layout, program, counts, sections - 1) }
}

proof fn missing_section_has_no_commands(
  layout: Layout,
  sections: Size,
  words: [u64],
  section: Int,
) {
  require layout.allows_all(sections, words), section >= sections

  claim for_section(words, section).is_empty()
}

spec fn Machine.leads_to(self, words: [u64], sections: [List<u64>]) -> Bool {
  @layout.allows_all(@sections.size, words)
    and sections.size == @sections.size
    and every i, section in sections {
      execute.is_outcome(section, @sections[i], @layout.words_per_row(), for_section(words, i))
    }
}

proof fn zero_rows_are_kept(before: Machine, sections: [List<u64>], words: [u64]) {
  require before.leads_to(words, sections)

  claim every i, section in sections {
    every word in 0..before.layout.words_per_row() { section[word] == 0 }
  } by {
    zero_word_is_kept(before, i, words, word)
    prove word_at(section, before.layout.words_per_row(), zero_row, word) == 0
  }
}

proof fn zero_word_is_kept(before: Machine, section: commands.Section, words: [u64], word: Int) {
  require before.layout.allows_all(before.sections.size, words)
  require section < before.sections.size, 0 <= word < before.layout.words_per_row()

  claim word_after(
    for_section(words, section),
    before.sections[section],
    before.layout.words_per_row(),
    zero_row,
    word,
  ) == 0

  if words.size > 0 {
    zero_word_is_kept(before, section, words[..words.size - 1], word)
  }
}

proof fn words_give_cells(before: Machine, after: Machine, words: [u64]) {
  require before.layout == after.layout, before.leads_to(words, after.sections)

  claim every row: Row {
    every column in 0..after.layout.columns {
      after.cell(row, column)
        == cell_after(for_section(words, row.section), before.cells(row.section, column), row.index)
    }
  } by {
    if row.section < before.sections.size {
      execute.words_hold_cells(
        for_section(words, row.section),
        before.sections[row.section],
        before.layout.words_per_row(),
        before.cells(row.section, column),
        row.index,
        column / 64,
        column % 64,
      )
    } else {
      missing_section_has_no_commands(before.layout, before.sections.size, words, row.section)
    }
  }
}

proof fn unnamed_rows_are_kept(before: Machine, words: [u64]) {
  require before.layout.allows_all(before.sections.size, words)

  claim every row: Row {
    if not words.any(word => commands.decode(word) is some(command) and command.overwrites(row)) {
      every column in 0..before.layout.columns {
        cell_after(for_section(words, row.section), before.cells(row.section, column), row.index)
          == before.cell(row, column)
      }
    }
  }

  if words.size > 0 { unnamed_rows_are_kept(before, words[..words.size - 1]) }
}

proof fn lone_majority(before: Machine, words: [u64]) {
  require before.layout.allows_all(before.sections.size, words)

  claim if words.size == 1 and commands.decode(words[0]) is some(:majority(a, b, c)) {
    every column in 0..before.layout.columns {
      every row: Row {
        if row == a or row == b or row == c {
          cell_after(for_section(words, row.section), before.cells(row.section, column), row.index)
            == (Int(before.cell(a, column))
                + Int(before.cell(b, column))
                + Int(before.cell(c, column))
              >= 2)
        }
      }
    }
  }

  if words.size == 1 and commands.decode(words[0]) is some(:majority(a, b, c)) {
    prove for_section(words, a.section) == [Command.majority(a, b, c)]
  }
}

internal proof fn encoded_program(layout: Layout, program: [Command]) {
  require every command in program { layout.allows(1, command) }

  claim for_section(program.map(command => command.encode()), 0) == program

  if program.size > 0 { encoded_program(layout, program[..program.size - 1]) }
}

internal proof fn section_of_repeated_batch(
  program: [Command],
  sections: SectionCount,
  section: commands.Section,
) {
  claim for_section(commands.in_sections(program, sections), section)
    == if section < sections { program.map(command => command.in_section(section)) } else { [] }

  if sections > 0 {
    section_of_repeated_batch(program, sections - 1, section)
    one_more_section(commands.in_sections(program, sections - 1), program, sections - 1, section)
  }
}

proof fn one_more_section(
  words: [u64],
  program: [Command],
  added: commands.Section,
  section: commands.Section,
) {
  claim for_section(words + program.map(command => command.in_section(added).encode()), section)
    == for_section(words, section)
      + if section == added { program.map(command => command.in_section(section)) } else { [] }

  if program.size > 0 {
    one_more_section(words, program[..program.size - 1], added, section)
  }
}

proof fn rows_exist(layout: Layout, words: [u64], sections: Size, section: Int) {
  require layout.allows_all(sections, words)

  spec words_per_row = layout.words_per_row()
  claim every command in for_section(words, section) {
    execute.has_rows_for(command, layout.rows * words_per_row, words_per_row)
  }

  if words.size > 0 {
    rows_exist(layout, words[..words.size - 1], sections, section)
  }
}
