// Times the reports beside reading the numbers out and scanning them, and checks that they agree.
// Its arguments are the number of parcels and how rare a picked one is, which default to 20 million
// and one in 1,000.
import random
import rowmem { Extreme, Memory, Numbers, constant }
import ./stopwatch { Stopwatch }

const rounds = 5

data WrongAnswer { call: Text }

fn main() -> u8 {
  (count, rarity) = match Env.args().map(arg => Size.of(arg.to_int() else -1))[..] {
    [] => (20_000_000, 1_000)
    [some(count), some(rarity)] if rarity > 0 => (count, rarity)
    else => {
      Log.line("give the number of parcels and how rare a picked one is, or neither")
      return 2
    }
  }

  var rng = random.new(1), watch = Stopwatch {}, memory = Memory.new(count)
  weights = List.filled_by(count, _ => {
    u64(if rng.below(rarity) == 0 { rng.between(30_001, 32_767) } else { rng.between(0, 30_000) })
  })

  weight = memory.store(weights, 15)
  over = memory.compare(weight, :greater, constant(30_000)).numbers
  for _ in 0..rounds {
    time_reports(memory, weight, over, edit watch)
    capped = watch.time("choose", () => memory.choose(over, constant(30_000), weight)).numbers
    if memory.load(capped) != weights.map(grams => min(grams, 30_000)) {
      fail WrongAnswer { call: "choose" }
    }

    memory.free(capped)
  }

  Console.print("{memory.count(over).with_commas()} of {count.with_commas()} picked, all correct")
  watch.print_first_and_best()
  0
}

fn time_reports(memory: Memory, weight: Numbers, over: Numbers, edit watch: Stopwatch) {
  // This is the least that any report would cost if it read numbers out.
  picked = watch.time("scan", () => {
    var found = List<Size>()
    for item, verdict in memory.load(over) {
      if verdict != 0 { found.push(item) }
    }

    found
  })

  weights = memory.load(weight)
  lightest = picked.min_by(item => weights[item])
  heaviest = picked.min_by(item => ~weights[item])
  if watch.time("positions", () => memory.positions(over)) != picked {
    fail WrongAnswer { call: "positions" }
  }

  if watch.time("total", () => memory.total(weight, over))
      != picked.sum(item => i128(weights[item])) {
    fail WrongAnswer { call: "total" }
  }

  if watch.time("least", () => memory.least(weight, over)) != at(lightest, weights) {
    fail WrongAnswer { call: "least" }
  }

  if watch.time("greatest", () => memory.greatest(weight, over)) != at(heaviest, weights) {
    fail WrongAnswer { call: "greatest" }
  }
}

fn at(item: Size?, weights: [u64]) -> Extreme? {
  position = try item
  Extreme { value: weights[position], position }
}
