// Times each call, and checks every column of every answer against plain arithmetic.
// Its arguments are the number of items and their width in bits.
import random
import rowmem { Memory, Width }
import ./harness { WrongAnswer, arguments, check, usage }
import ./stopwatch { Stopwatch }

// The first round pays for the host's page faults, so the best of several is shown too.
const rounds = 5

const wanted: LogLine = "the number of items, and then a width from 1 to 64"

fn main() -> u8 {
  [some(count), some(bits)] = arguments() else return usage(wanted)
  width = Width.of(bits) else return usage(wanted)

  var rng = random.new(1), watch = Stopwatch {}, memory = Memory.new(count)
  xs = List.filled_by(count, _ => rng.next() >> (64 - width))
  ys = List.filled_by(count, _ => rng.next() >> (64 - width))
  mask = u64.max_value() >> (64 - width)
  for _ in 0..rounds {
    a = watch.time("store", () => memory.store(xs, width))
    b = memory.store(ys, width)
    sum = watch.time("add", () => memory.add(a, b, width)).numbers
    less = watch.time("compare", () => memory.compare(a, :less, b)).numbers
    found = watch.time("count", () => memory.count(less))
    sums = watch.time("load", () => memory.load(sum))

    verdicts = memory.load(less)
    for i in 0..count {
      if sums[i] != (xs[i] +% ys[i]) & mask or verdicts[i] != u64(xs[i] < ys[i]) {
        fail WrongAnswer { what: "column {i}" }
      }
    }

    check("the count", u64(found) == verdicts.sum())
    for numbers in [a, b, sum, less] { memory.free(numbers) }
  }

  Console.print("{count.with_commas()} items of {width} bits, all correct")
  watch.print_first_and_best()
  0
}
