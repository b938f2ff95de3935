// Gives up the host's memory for freed rows.
import cores
import rowmem { Correction, Memory, Numbers, constant }
import ./samples { Parcels, six_parcels, weights }

// Only the weights and the overweight test are left. The last result is a sum that was freed.
fn after_billing() -> (Memory, Parcels, Numbers) {
  var (memory, parcels) = six_parcels()
  gross = memory.add(parcels.weight, constant(400), 16).numbers
  for numbers in [parcels.volumetric, parcels.zone, gross] { memory.free(numbers) }
  (memory, parcels, gross)
}

test "a trim changes no numbers, no refusal and no count of free rows" {
  var (memory, parcels, gross) = after_billing()
  memory.trim()
  expect memory.free_row_count() == 490
  expect memory.load(parcels.weight) == weights and memory.positions(parcels.over) == [2, 3, 5]
  expect memory.load(gross) fails :freed
}

test "a sum that's made again has the same commands and counts as without a trim" {
  var (untrimmed, parcels, _) = after_billing()
  var memory = copy untrimmed
  memory.trim()
  again = memory.add(parcels.weight, constant(400), 16)
  expected = untrimmed.add(parcels.weight, constant(400), 16)
  expect memory.load(again.numbers) == [30_300, 1_690, 30_950, 31_400, 900, 31_400]
  expect again.commands == expected.commands and again.activations == expected.activations
}

test "a copy is trimmed and corrected apart from its original" {
  (original, parcels, _) = after_billing()
  var copied = copy original
  copied.trim()
  copied.correct(parcels.weight, [Correction { position: 1, value: 1_300 }])
  expect copied.load(parcels.weight) == [29_900, 1_300, 30_550, 31_000, 500, 31_000]
  expect original.load(parcels.weight) == weights
}

test "copies that are trimmed at the same time each go on with their own numbers" {
  (original, parcels, _) = after_billing()
  extras: List<u64> = [1, 2, 3, 4]
  sums = cores.map(extras, extra => {
    var memory = copy original
    memory.trim()
    sum = memory.add(parcels.weight, constant(extra), 16).numbers
    memory.load(sum)
  })

  expect sums == extras.map(extra => weights.map(grams => grams + extra))
  expect original.load(parcels.weight) == weights
}

test "a new memory can be trimmed, even twice" {
  var memory = Memory.new(3)
  memory.trim()
  memory.trim()
  expect memory.free_row_count() == 506
  numbers = memory.store([5, 0, 1023], 10)
  expect memory.load(numbers) == [5, 0, 1023]
}

test "a memory of no items can be trimmed" {
  var memory = Memory.new(0)
  memory.trim()
  memory.free(memory.store([], 8))
  memory.trim()
  expect memory.free_row_count() == 506
}
