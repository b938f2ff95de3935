// The plain model that other tests compare the package with: ordinary arithmetic on lists.
import random
import rowmem { Answer, Comparison, Memory, Numbers, Width }

pub type ComputeRows = Int where 3 <= it <= 7

pub type Operation = add(Width) | subtract(Width) | compare(Comparison) | both | either | opposite

pub fn Operation.plainly(self, a: u64, b: u64) -> u64 {
  match self {
    :add(width) => (a +% b) & largest(width)
    :subtract(width) => (a -% b) & largest(width)
    :compare(:less) => u64(a < b)
    :compare(:at_most) => u64(a <= b)
    :compare(:equal) => u64(a == b)
    :compare(:not_equal) => u64(a != b)
    :compare(:at_least) => u64(a >= b)
    :compare(:greater) => u64(a > b)
    :both => u64(a != 0 and b != 0)
    :either => u64(a != 0 or b != 0)
    :opposite => u64(a == 0)
  }
}

pub fn Operation.width(self) -> Width {
  match self {
    :add(width) | :subtract(width) => width
    :compare(_) | :both | :either | :opposite => 1
  }
}

pub fn one_bit_operations() -> List<Operation> {
  logic: List<Operation> = [:both, :either, :opposite]
  Comparison.all.map(comparison => Operation.compare(comparison)) + logic
}

pub fn largest(width: Width) -> u64 { u64.max_value() >> (64 - width) }

// Numbers in the memory, and the values that they should have.
pub data Tracked { numbers: Numbers, values: List<u64>, is_constant: Bool = false }

pub fn store(edit memory: Memory, values: [u64], width: Width) -> Tracked {
  Tracked { numbers: memory.store(values, width), values: copy values }
}

pub fn compute(edit memory: Memory, operation: Operation, a: Numbers, b: Numbers) -> Answer {
  match operation {
    :add(width) => memory.add(a, b, width)
    :subtract(width) => memory.subtract(a, b, width)
    :compare(comparison) => memory.compare(a, comparison, b)
    :both => memory.both(a, b)
    :either => memory.either(a, b)
    :opposite => memory.opposite(a)
  }
}

pub fn apply(edit memory: Memory, operation: Operation, a: Tracked, b: Tracked) -> Tracked {
  answer = compute(edit memory, operation, a.numbers, b.numbers)
  values = List.filled_by(a.values.size, i => operation.plainly(a.values[i], b.values[i]))
  Tracked { numbers: answer.numbers, values }
}

pub fn choose(edit memory: Memory, test: Tracked, a: Tracked, b: Tracked) -> Tracked {
  answer = memory.choose(test.numbers, a.numbers, b.numbers)
  expect answer.numbers.width == max(a.numbers.width, b.numbers.width)
  values =
    List.filled_by(a.values.size, i => if test.values[i] != 0 { a.values[i] } else { b.values[i] })
  Tracked { numbers: answer.numbers, values }
}

pub fn constant(value: u64, count: Size) -> Tracked {
  Tracked { numbers: rowmem.constant(value), values: List.filled(count, value), is_constant: true }
}

pub fn expect_intact(memory: Memory, tracked: Tracked) {
  expect memory.load(tracked.numbers) == tracked.values
  expect memory.count(tracked.numbers) == tracked.values.count(value => value != 0)
}

// It's usually at an edge of the range, which gives ties and long carries.
pub fn awkward_value(width: Width, edit rng: random.Rng) -> u64 {
  top = largest(width)
  edges = [0, 1, top / 2, top / 2 + 1, top - 1, top]
  edges.get(rng.below(9)) else (rng.next() & top)
}

pub fn awkward_values(count: Size, width: Width, edit rng: random.Rng) -> List<u64> {
  List.filled_by(count, _ => awkward_value(width, edit rng))
}
