// Carries out a bare machine's commands on the host's words, one by one. A section is one list of
// words, a row after another.

import ../column { cell_after }
import ../commands { Command, RowIndex }

// Columns never affect each other, so all of the commands can be run on one stretch of them before
// the next. A stretch of this many words keeps the compute rows in the host's fastest cache.
const stretch_words = 256

// The commands must all be for this section.
pub simd fn run(edit section: [u64], words_per_row: Size, program: [Command]) {
  proved require every command in program { has_rows_for(command, section.size, words_per_row) }

  claim never panics
  claim is_outcome(section, old section, words_per_row, program)

  for start in 0..words_per_row by stretch_words {
    invariant every row: RowIndex {
      every word in 0..words_per_row {
        word_at(section, words_per_row, row, word) == word_after(
          if word < start { program } else { [] },
          old section,
          words_per_row,
          row,
          word,
        )
      }
    }

    size = min(stretch_words, words_per_row - start)
    for done, command in program {
      invariant every row: RowIndex {
        every word in 0..words_per_row {
          word_at(section, words_per_row, row, word) == word_after(
            if word < start { program } else if word < start + size { program[..done] } else { [] },
            old section,
            words_per_row,
            row,
            word,
          )
        }
      }

      run_on_stretch(edit section, words_per_row, start, size, command)
    }
  }
}

inline fn run_on_stretch(
  edit section: [u64],
  words_per_row: Size,
  start: Size,
  size: Size,
  command: Command,
) {
  proved require start + size <= words_per_row, has_rows_for(command, section.size, words_per_row)

  claim never panics
  claim every row: RowIndex {
    every word in 0..words_per_row {
      word_at(section, words_per_row, row, word) == word_after(
        if start <= word < start + size { [command] } else { [] },
        old section,
        words_per_row,
        row,
        word,
      )
    }
  }

  match command {
    :copy_row(from, to) =>
      section.copy_items(from.index * words_per_row + start, to.index * words_per_row + start, size)
    :invert(from, to) => {
      source = from.index * words_per_row + start
      target = to.index * words_per_row + start
      for i in 0..size { section[target + i] = ~section[source + i] }
    }
    :majority(a, b, c) => {
      x = a.index * words_per_row + start
      y = b.index * words_per_row + start
      z = c.index * words_per_row + start
      for i in 0..size {
        word = majority(section[x + i], section[y + i], section[z + i])
        section[x + i] = word
        section[y + i] = word
        section[z + i] = word
      }
    }
  }
}

pub fn majority(a: u64, b: u64, c: u64) -> u64 {
  claim every k in 0..64 {
    ((result >> k) & 1 == 1) == (((a >> k) & 1) + ((b >> k) & 1) + ((c >> k) & 1) >= 2)
  } by bits

  (a & b) | (c & (a | b))
}

// The rest is only for claims.

// Whether a section of this size has the rows that the command names.
pub spec fn has_rows_for(command: Command, size: Int, words_per_row: Size) -> Bool {
  match command {
    :copy_row(from, to) | :invert(from, to) =>
      (from.index + 1) * words_per_row <= size and (to.index + 1) * words_per_row <= size
    :majority(a, b, c) => every row in [a, b, c] { (row.index + 1) * words_per_row <= size }
  }
}

pub spec fn word_at(section: [u64], words_per_row: Size, row: RowIndex, word: Int) -> u64 {
  section.get(row * words_per_row + word) else 0
}

// What the commands leave in 64 columns at once.
pub spec fn word_after(
  program: [Command],
  section: [u64],
  words_per_row: Size,
  row: RowIndex,
  word: Int,
) -> u64 {
  last = program.last() else return word_at(section, words_per_row, row, word)
  earlier = program[..program.size - 1]
  match last {
    :copy_row(from, to) if row == to.index =>
      word_after(earlier, section, words_per_row, from.index, word)
    :invert(from, to) if row == to.index =>
      ~word_after(earlier, section, words_per_row, from.index, word)
    :majority(a, b, c) if row == a.index or row == b.index or row == c.index => majority(
      word_after(earlier, section, words_per_row, a.index, word),
      word_after(earlier, section, words_per_row, b.index, word),
      word_after(earlier, section, words_per_row, c.index, word),
    )
    else => word_after(earlier, section, words_per_row, row, word)
  }
}

pub spec fn is_outcome(
  after: [u64],
  before: [u64],
  words_per_row: Size,
  program: [Command],
) -> Bool {
  after.size == before.size and every row: RowIndex {
    every word in 0..words_per_row {
      word_at(after, words_per_row, row, word)
        == word_after(program, before, words_per_row, row, word)
    }
  }
}

pub proof fn words_hold_cells(
  program: [Command],
  section: [u64],
  words_per_row: Size,
  cells: [Bool],
  row: RowIndex,
  word: Int,
  k: Int,
) {
  require 0 <= k < 64
  require every other: RowIndex {
    cells.get(other) == has_bit(word_at(section, words_per_row, other, word), k)
  }

  claim has_bit(word_after(program, section, words_per_row, row, word), k)
    == cell_after(program, cells, row)
}
