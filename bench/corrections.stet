// Times corrections, and checks every item afterward.
// Its arguments are the number of items, their width in bits and the length of each list.
import random
import rowmem { Correction, Memory, Width }
import ./harness { arguments, check, usage }
import ./stopwatch { Stopwatch }

// Each round has a new list, so that its items aren't already in the host's cache.
const rounds = 5

const wanted: LogLine =
  "a number of items from 1 up, a width from 1 to 64 and the length of each list"

fn main() -> u8 {
  [some(count), some(bits), some(length)] = arguments() else return usage(wanted)
  width = Width.of(bits) else return usage(wanted)
  if count == 0 { return usage(wanted) }

  var rng = random.new(1), watch = Stopwatch {}, memory = Memory.new(count)
  var values = List.filled_by(count, _ => rng.next() >> (64 - width))
  numbers = memory.store(values, width)
  for _ in 0..rounds {
    corrections = List.filled_by(length, i => Correction {
      position: if i == 0 { count - 1 } else { rng.below(count) },
      value: rng.next() >> (64 - width),
    })

    watch.time("correct", () => memory.correct(numbers, corrections))
    for fix in corrections { values[fix.position] = fix.value }
    check("an item", memory.load(numbers) == values)
  }

  Console.print("{length.with_commas()} of {count.with_commas()} items corrected, all as listed")
  watch.print_first_and_best()
  0
}
