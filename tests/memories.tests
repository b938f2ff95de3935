// Gives numbers to memories that didn't make them.
import cores
import rowmem { Layout, Memory, Numbers, constant }

fn depot(weights: [u64]) -> (Memory, Numbers) {
  var memory = Memory.new(weights.size)
  numbers = memory.store(weights, 15)
  (memory, numbers)
}

const north_weights: List<u64> = [31_000, 32_000, 30_500]
const south_weights: List<u64> = [1, 2, 3]

test "a memory doesn't answer from another's numbers" {
  var (north, n) = depot(north_weights)
  var (south, _) = depot(south_weights)
  expect south.load(n) fails :other_memory
  expect south.count(n) fails :other_memory
  expect south.compare(n, :greater, constant(30_000)) fails :other_memory
  overweight = north.compare(n, :greater, constant(30_000))
  expect north.count(overweight.numbers) == 3
}

test "freeing another memory's numbers takes nothing from either" {
  (north, n) = depot(north_weights)
  var (south, s) = depot(south_weights)
  expect south.free(n) fails :other_memory
  expect south.load(s) == south_weights and north.load(n) == north_weights
  expect south.free_row_count() == 491 and north.free_row_count() == 491
}

test "another memory's numbers are refused as either operand, and so are its answers" {
  var (north, n) = depot(north_weights)
  var (south, s) = depot(south_weights)
  expect south.add(s, n, 16) fails :other_memory
  expect south.subtract(n, s, 16) fails :other_memory
  expect south.free_row_count() == 491
  doubled = north.add(n, n, 16).numbers
  expect north.load(doubled) == [62_000, 64_000, 61_000]
  expect south.load(doubled) fails :other_memory
}

test "another memory's numbers are refused whatever its size and values" {
  (_, n) = depot(north_weights)
  (lookalike, _) = depot(north_weights)
  expect Memory.new(5).load(n) fails :other_memory
  expect lookalike.load(n) fails :other_memory
}

test "only their owner says that numbers were freed, and the first operand gives the reason" {
  var (north, n) = depot(north_weights)
  var (south, s) = depot(south_weights)
  north.free(n)
  south.free(s)
  expect north.load(n) fails :freed
  expect south.load(n) fails :other_memory
  expect south.add(s, n, 16) fails :freed
  expect south.add(n, s, 16) fails :other_memory
}

test "an operand's fault comes before a lack of rows" {
  (_, n) = depot(north_weights)
  var full = Memory.new(3, Layout { columns: 64, rows: 16, compute_rows: 3 })
  gone = full.store(south_weights, 12)
  full.free(gone)
  own = full.store(south_weights, 12)
  expect full.add(own, own, 1) fails :out_of_rows
  expect full.add(own, n, 1) fails :other_memory
  expect full.add(own, gone, 1) fails :freed
}

test "a copy and its original share only the numbers that were made before they parted" {
  var original = Memory.new(3)
  w = original.store([10, 20, 30], 8)
  var copied = copy original
  plus_one = original.add(w, constant(1), 8).numbers
  plus_hundred = copied.add(w, constant(100), 8).numbers
  expect original.load(plus_hundred) fails :other_memory | :freed
  expect original.free(plus_hundred) fails :other_memory | :freed
  expect copied.load(plus_one) fails :other_memory | :freed
  expect copied.free(plus_one) fails :other_memory | :freed
  expect original.load(plus_one) == [11, 21, 31]
  expect copied.load(plus_hundred) == [110, 120, 130]

  copied.free(w)
  expect copied.load(w) fails :freed
  expect original.load(w) == [10, 20, 30]
}

test "one constant works with every memory" {
  var (north, n) = depot(north_weights)
  var (south, s) = depot(south_weights)
  two = constant(2)
  in_north = north.compare(n, :greater, two)
  in_south = south.compare(s, :greater, two)
  expect north.load(in_north.numbers) == [1, 1, 1] and south.load(in_south.numbers) == [0, 0, 1]
}

test "copies that work at the same time refuse each other's answers" {
  (north, n) = depot(north_weights)
  workers = cores.map([u64(1), 2, 3, 4], extra => {
    var memory = copy north
    sum = memory.add(n, constant(extra), 16).numbers
    (memory, sum)
  })

  for i, (memory, own) in workers {
    expect memory.load(own) == north_weights.map(grams => grams + u64(i) + 1)
    for j, (_, other) in workers {
      if i != j { expect memory.load(other) fails :other_memory | :freed }
    }
  }
}
