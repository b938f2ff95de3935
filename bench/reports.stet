// Times the reports beside reading the numbers out and scanning them, and checks that they agree.
// Its arguments are the number of parcels and how rare a picked one is, which default to 20 million
// and one in 1,000.
import random
import rowmem { Extreme, Memory, Numbers, constant }
import ./harness { arguments, check, usage }
import ./stopwatch { Stopwatch }

const rounds = 5

fn main() -> u8 {
  (count, rarity) = match arguments()[..] {
    [] => (20_000_000, 1_000)
    [some(count), some(rarity)] if rarity > 0 => (count, rarity)
    else => return usage("the number of parcels and how rare a picked one is, or neither")
  }

  var rng = random.new(1), watch = Stopwatch {}, memory = Memory.new(count)
  weights = List.filled_by(count, _ => {
    u64(if rng.below(rarity) == 0 { rng.between(30_001, 32_767) } else { rng.between(0, 30_000) })
  })

  weight = memory.store(weights, 15)
  over = memory.compare(weight, :greater, constant(30_000)).numbers
  for _ in 0..rounds {
    time_reports(memory, weight, over, edit watch)
    capped = watch.time("choose", () => memory.choose(over, constant(30_000), weight)).numbers
    check("the choice", memory.load(capped) == weights.map(grams => min(grams, 30_000)))
    memory.free(capped)
  }

  Console.print("{memory.count(over).with_commas()} of {count.with_commas()} picked, all correct")
  watch.print_first_and_best()
  0
}

fn time_reports(memory: Memory, weight: Numbers, over: Numbers, edit watch: Stopwatch) {
  // This is the least that any report would cost if it read numbers out.
  picked = watch.time("scan", () => {
    var found = List<Size>()
    for item, verdict in memory.load(over) {
      if verdict != 0 { found.push(item) }
    }

    found
  })

  weights = memory.load(weight)
  lightest = picked.min_by(item => weights[item])
  heaviest = picked.min_by(item => ~weights[item])
  positions = watch.time("positions", () => memory.positions(over))
  check("the list of positions", positions == picked)
  total = watch.time("total", () => memory.total(weight, over))
  check("the total", total == picked.sum(item => i128(weights[item])))
  least = watch.time("least", () => memory.least(weight, over))
  check("the least", least == at(lightest, weights))
  greatest = watch.time("greatest", () => memory.greatest(weight, over))
  check("the greatest", greatest == at(heaviest, weights))
}

fn at(item: Size?, weights: [u64]) -> Extreme? {
  position = try item
  Extreme { value: weights[position], position }
}
