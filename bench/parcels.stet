// Times a depot's day: batches of parcels, weighed and checked one after another in one memory.
// Its arguments are the number of batches and the parcels in each, which default to 50 and 20
// million. Each batch's answers are checked against plain arithmetic, outside the timings.
import parallel
import random
import rowmem { Comparison, Memory, Numbers, constant }
import ./harness { arguments, check, usage }
import ./stopwatch { Stopwatch }

const limits: List<u64> = [500, 1_000, 2_000, 5_000, 10_000, 20_000, 30_000, 31_500]

// The caller's own work is shared among the cores in pieces of this many parcels.
const piece_size = 1 << 16

data Batch { contents: List<u64>, packaging: List<u64>, declared: List<u64> }

// The counts are of the parcels over each limit, then under their declared weight, then equal to
// it.
data Findings { counts: List<Int>, activations: Int, gross: List<u64>, is_as_declared: List<u64> }

fn main() -> u8 {
  (batches, count) = match arguments()[..] {
    [] => (50, 20_000_000)
    [some(batches), some(count)] => (batches, count)
    else => return usage("the number of batches and the parcels in each, or neither")
  }

  var watch = Stopwatch {}, activations = 0, found = 0
  var memory = watch.time("new", () => Memory.new(count))
  var batch = Batch {
    contents: List.filled(count, 0),
    packaging: List.filled(count, 0),
    declared: List.filled(count, 0),
  }

  for number in 0..batches {
    batch.draw(number)
    findings = weigh(edit memory, batch, edit watch)
    check("batch {number}", batch.agrees_with(findings))
    activations += findings.activations
    found += findings.counts.sum()
  }

  Console.print(
    "{found.with_commas()} comparisons held, in {activations.with_commas()} activations"
  )
  watch.print_totals()
  0
}

fn weigh(edit memory: Memory, batch: Batch, edit watch: Stopwatch) -> Findings {
  contents = watch.time("store", () => memory.store(batch.contents, 15))
  packaging = watch.time("store", () => memory.store(batch.packaging, 11))
  declared = watch.time("store", () => memory.store(batch.declared, 16))
  gross = watch.time("add", () => memory.add(contents, packaging, 16))
  excess = watch.time("subtract", () => memory.subtract(gross.numbers, declared, 16))

  var questions = limits.map(limit => (Comparison.greater, constant(limit)))
  questions.extend([(Comparison.less, declared), (Comparison.equal, declared)])

  var activations = gross.activations.rows() + excess.activations.rows()
  var verdicts = List<Numbers>(), counts = List<Int>()
  for (comparison, other) in questions {
    answer = watch.time("compare", () => memory.compare(gross.numbers, comparison, other))
    counts.push(watch.time("count", () => memory.count(answer.numbers)))
    activations += answer.activations.rows()
    verdicts.push(answer.numbers)
  }

  findings = Findings {
    counts,
    activations,
    gross: watch.time("load", () => memory.load(gross.numbers)),
    is_as_declared: watch.time("load", () => memory.load(verdicts[verdicts.size - 1])),
  }

  for numbers in verdicts + [contents, packaging, declared, gross.numbers, excess.numbers] {
    watch.time("free", () => memory.free(numbers))
  }

  findings
}

fn Batch.draw(edit self, seed: Int) {
  Batch { contents, packaging, declared } = edit self
  parallel.each_index(contents.size.ceil_div(piece_size), piece => {
    var rng = random.stream(seed, piece)
    edit some_contents = contents.chunk_up_to(piece, piece_size)
    edit some_packaging = packaging.chunk_up_to(piece, piece_size)
    edit some_declared = declared.chunk_up_to(piece, piece_size)
    for i in 0..some_contents.size {
      some_contents[i] = u64(rng.between(100, 31_000))
      some_packaging[i] = u64(rng.between(20, 2_000))
      some_declared[i] = some_contents[i] + some_packaging[i] + u64(rng.below(41)) - 20
    }
  })
}

fn Batch.agrees_with(self, findings: Findings) -> Bool {
  pieces = parallel.filled_by(@contents.size.ceil_div(piece_size), piece => {
    var counts = [0; 10], is_exact = true
    for i in piece * piece_size..min(@contents.size, (piece + 1) * piece_size) {
      gross = @contents[i] + @packaging[i]
      for k, limit in limits { counts[k] += Int(gross > limit) }
      counts[8] += Int(gross < @declared[i])
      counts[9] += Int(gross == @declared[i])
      if findings.gross[i] != gross or findings.is_as_declared[i] != u64(gross == @declared[i]) {
        is_exact = false
      }
    }

    (counts, is_exact)
  })

  pieces.all(piece => piece.1)
    and findings.counts == List.filled_by(10, k => pieces.sum(piece => piece.0[k]))
}
