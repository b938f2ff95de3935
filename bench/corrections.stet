// Times corrections, and checks every item afterward.
// Its arguments are the number of items, their width in bits and the length of each list.
import random
import rowmem { Correction, Memory, Width }
import ./stopwatch { Stopwatch }

// Each round has a new list, so that its items aren't already in the host's cache.
const rounds = 5

fn main() -> u8 {
  [some(count), some(bits), some(length)] =
    Env.args().map(arg => Size.of(arg.to_int() else -1)) else return usage()
  width = Width.of(bits) else return usage()
  if count == 0 { return usage() }

  var rng = random.new(1), watch = Stopwatch {}, memory = Memory.new(count)
  var values = List.filled_by(count, _ => rng.next() >> (64 - width))
  numbers = memory.store(values, width)
  for _ in 0..rounds {
    corrections = List.filled_by(length, i => Correction {
      position: if i == 0 { count - 1 } else { rng.below(count) },
      value: rng.next() >> (64 - width),
    })

    watch.time("correct", () => memory.correct(numbers, corrections))
    for fix in corrections { values[fix.position] = fix.value }
    if memory.load(numbers) != values {
      Log.line("an item is wrong")
      return 1
    }
  }

  Console.print("{length.with_commas()} of {count.with_commas()} items corrected, all as listed")
  watch.print_first_and_best()
  0
}

fn usage() -> u8 {
  Log.line("give a number of items from 1 up, a width from 1 to 64 and the length of each list")
  2
}
