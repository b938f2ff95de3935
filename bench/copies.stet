// Times copies of a memory that has been trimmed, beside those of one that never freed anything.
// Its argument is the number of items. It fails if they take over twice as long.
import rowmem { Correction, Memory, Numbers, constant }
import ./stopwatch { Stopwatch }

const rounds = 5

data WrongAnswer { call: Text }

fn main() -> u8 {
  [some(count)] = Env.args().map(arg => Size.of(arg.to_int() else -1)) else return usage()
  if count == 0 { return usage() }

  var watch = Stopwatch {}, memory = Memory.new(count)
  weights = List.filled_by(count, item => u64(item % 30_000))
  weight = memory.store(weights, 15)
  just_stored = copy memory

  sums = List.filled_by(7, extra => memory.add(weight, constant(u64(extra)), 64).numbers)
  for sum in sums { memory.free(sum) }
  free_rows = memory.free_row_count()
  watch.time("trim", () => memory.trim())
  if memory.free_row_count() != free_rows { fail WrongAnswer { call: "free_row_count" } }

  // The two take turns, so that a busy host slows both.
  total = weights.sum(grams => i128(grams))
  for _ in 0..rounds {
    time_copy("stored", just_stored, weight, total, edit watch)
    time_copy("trimmed", memory, weight, total, edit watch)
  }

  Console.print("{free_rows} rows are free, and each copy's total is {total}")
  watch.print_first_and_best()
  if watch.best("trimmed") > watch.best("stored") * 2 {
    Log.line("a copy of the trimmed memory took over twice as long")
    return 1
  }

  0
}

fn time_copy(name: Str, memory: Memory, weight: Numbers, total: i128, edit watch: Stopwatch) {
  // A build leaves out a copy that's only read, so the first item is given its own value again.
  copied = watch.time(name, () => {
    var trial = copy memory
    trial.correct(weight, [Correction { position: 0, value: 0 }])
    trial
  })

  if copied.total(weight, constant(1)) != total { fail WrongAnswer { call: "total" } }
}

fn usage() -> u8 {
  Log.line("give a number of items from 1 up")
  2
}
