// The plain model that other tests compare the package with: ordinary arithmetic on lists.
import random
import rowmem { Answer, Comparison, Memory, Numbers, Width }

pub fn largest(width: Width) -> u64 { u64.max_value() >> (64 - width) }

// Numbers in the memory, and the values that they should have.
pub data Tracked {
  numbers: Numbers,
  values: List<u64>,
  is_constant: Bool = false,
  is_freed: Bool = false,
}

pub fn store(edit memory: Memory, values: [u64], width: Width) -> Tracked {
  Tracked { numbers: memory.store(values, width), values: copy values }
}

pub fn constant(value: u64, count: Size) -> Tracked {
  Tracked { numbers: rowmem.constant(value), values: List.filled(count, value), is_constant: true }
}

pub fn expect_intact(memory: Memory, tracked: Tracked) {
  expect memory.load(tracked.numbers) == tracked.values
  expect memory.count(tracked.numbers) == tracked.values.count(value => value != 0)
}

// It's usually at an edge of the range, which gives ties and long carries.
pub fn awkward_value(width: Width, edit rng: random.Rng) -> u64 {
  top = largest(width)
  edges = [0, 1, top / 2, top / 2 + 1, top - 1, top]
  edges.get(rng.below(9)) else (rng.next() & top)
}

pub fn awkward_values(count: Size, width: Width, edit rng: random.Rng) -> List<u64> {
  List.filled_by(count, _ => awkward_value(width, edit rng))
}

pub type ComputeRows = Int where 3 <= it <= 7

// Each takes its operands from the front of a list, in the order of its call's parameters.
pub type Operation =
  | add(Width)
  | subtract(Width)
  | compare(Comparison)
  | both
  | either
  | opposite
  | choose

// The width is that of the sum and the difference.
pub fn every_operation(width: Width) -> List<Operation> {
  others: List<Operation> = [:add(width), :subtract(width), :both, :either, :opposite, :choose]
  Comparison.all.map(comparison => Operation.compare(comparison)) + others
}

pub fn Operation.operand_count(self) -> Size {
  match self {
    :opposite => 1
    :add(_) | :subtract(_) | :compare(_) | :both | :either => 2
    :choose => 3
  }
}

pub fn Operation.width(self, operands: [Tracked]) -> Width {
  match self {
    :add(width) | :subtract(width) => width
    :compare(_) | :both | :either | :opposite => 1
    :choose => max(operands[1].numbers.width, operands[2].numbers.width)
  }
}

fn Operation.plainly(self, values: [u64]) -> u64 {
  match self {
    :add(width) => (values[0] +% values[1]) & largest(width)
    :subtract(width) => (values[0] -% values[1]) & largest(width)
    :compare(:less) => u64(values[0] < values[1])
    :compare(:at_most) => u64(values[0] <= values[1])
    :compare(:equal) => u64(values[0] == values[1])
    :compare(:not_equal) => u64(values[0] != values[1])
    :compare(:at_least) => u64(values[0] >= values[1])
    :compare(:greater) => u64(values[0] > values[1])
    :both => u64(values[0] != 0 and values[1] != 0)
    :either => u64(values[0] != 0 or values[1] != 0)
    :opposite => u64(values[0] == 0)
    :choose => if values[0] != 0 { values[1] } else { values[2] }
  }
}

// Returns the memory's answer, and its numbers with the values that they should have.
pub fn apply(edit memory: Memory, operation: Operation, operands: [Tracked]) -> (Answer, Tracked) {
  numbers = operands.map(operand => operand.numbers)
  answer = match operation {
    :add(width) => memory.add(numbers[0], numbers[1], width)
    :subtract(width) => memory.subtract(numbers[0], numbers[1], width)
    :compare(comparison) => memory.compare(numbers[0], comparison, numbers[1])
    :both => memory.both(numbers[0], numbers[1])
    :either => memory.either(numbers[0], numbers[1])
    :opposite => memory.opposite(numbers[0])
    :choose => memory.choose(numbers[0], numbers[1], numbers[2])
  }

  expect answer.numbers.width == operation.width(operands)
  values = List.filled_by(
    memory.item_count,
    item => operation.plainly(operands.map(operand => operand.values[item])),
  )

  (answer, Tracked { numbers: answer.numbers, values })
}
