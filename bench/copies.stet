// Times copies of a memory that has been trimmed, beside those of one that never freed anything.
// Its argument is the number of items. It fails if they take over twice as long.
import rowmem { Correction, Memory, Numbers, constant }
import ./harness { arguments, check, usage }
import ./stopwatch { Stopwatch }

const rounds = 5
const wanted: LogLine = "a number of items from 1 up"

fn main() -> u8 {
  [some(count)] = arguments() else return usage(wanted)
  if count == 0 { return usage(wanted) }

  var watch = Stopwatch {}, memory = Memory.new(count)
  weights = List.filled_by(count, item => u64(item % 30_000))
  weight = memory.store(weights, 15)
  just_stored = copy memory

  sums = List.filled_by(7, extra => memory.add(weight, constant(u64(extra)), 64).numbers)
  for sum in sums { memory.free(sum) }
  free_rows = memory.free_row_count()
  watch.time("trim", () => memory.trim())
  check("the count of free rows", memory.free_row_count() == free_rows)

  // The two take turns, so that a busy host slows both.
  total = weights.sum(grams => i128(grams))
  for _ in 0..rounds {
    time_copy("stored", just_stored, weight, total, edit watch)
    time_copy("trimmed", memory, weight, total, edit watch)
  }

  Console.print("{free_rows} rows are free, and each copy's total is {total}")
  watch.print_first_and_best()
  if watch.best("trimmed") > watch.best("stored") * 2 {
    Log.line("a copy of the trimmed memory took over twice as long")
    return 1
  }

  0
}

fn time_copy(name: Str, memory: Memory, weight: Numbers, total: i128, edit watch: Stopwatch) {
  // A build leaves out a copy that's only read, so the first item is given its own value again.
  copied = watch.time(name, () => {
    var trial = copy memory
    trial.correct(weight, [Correction { position: 0, value: 0 }])
    trial
  })

  check("a copy's total", copied.total(weight, constant(1)) == total)
}
