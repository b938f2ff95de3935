// Carries out a bare machine's commands on the host's words, one by one. A section is one list of
// words, a row after another.

import ../commands { Command }

// Columns never affect each other, so all of the commands can be run on one strip of them before
// the next. A strip of this many words keeps the compute rows in the host's fastest cache.
const strip_words = 256

// The layout must already have accepted the commands, and they must all be for this section.
pub simd fn run(edit section: [u64], words_per_row: Size, program: [Command]) {
  for start in 0..words_per_row by strip_words {
    size = min(strip_words, words_per_row - start)
    for command in program {
      match command {
        :copy_row(from, to) => section.copy_items(
          from.index * words_per_row + start,
          to.index * words_per_row + start,
          size,
        )
        :invert(from, to) => {
          source = from.index * words_per_row + start
          target = to.index * words_per_row + start
          for i in 0..size { section[target + i] = ~section[source + i] }
        }
        :majority(a, b, c) => {
          x = a.index * words_per_row + start
          y = b.index * words_per_row + start
          z = c.index * words_per_row + start
          for i in 0..size {
            word = majority(section[x + i], section[y + i], section[z + i])
            section[x + i] = word
            section[y + i] = word
            section[z + i] = word
          }
        }
      }
    }
  }
}

pub fn majority(a: u64, b: u64, c: u64) -> u64 {
  claim every k in 0..64 {
    ((result >> k) & 1 == 1) == (((a >> k) & 1) + ((b >> k) & 1) + ((c >> k) & 1) >= 2)
  } by bits

  (a & b) | (c & (a | b))
}
