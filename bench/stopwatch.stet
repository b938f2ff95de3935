// Times calls by name, for the benchmarks.

pub type Stopwatch { pub times: Map<Text, List<Duration>> = Map() }

pub fn Stopwatch.time<T: Owned, E>(edit self, name: Str, work: fn() -> T fails E) -> T fails E {
  start = Clock.monotonic()
  result = work()
  @times.get_or_insert(name, []).push(Clock.monotonic() - start)
  result
}

// Prints the time that all the calls of each name took.
pub fn Stopwatch.print_totals(self) {
  var total = 0s
  for name, taken in @times {
    var sum = 0s
    for duration in taken { sum += duration }
    Console.print("{name.pad_end(8)} {in_ms(sum)}")
    total += sum
  }

  Console.print("in all   {in_ms(total)}")
}

pub fn Stopwatch.best(self, name: Str) -> Duration { @times[name].sorted()[0] }

pub fn Stopwatch.print_first_and_best(self) {
  for name, taken in @times {
    Console.print("{name.pad_end(9)} first {in_ms(taken[0])}   best {in_ms(@best(name))}")
  }
}

fn in_ms(duration: Duration) -> Text {
  "{(duration.float_seconds() * 1000.0).to_fixed(2).pad_start(8)} ms"
}
