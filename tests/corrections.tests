// Corrects a few parcels after they've been weighed again.
import cores
import rowmem { Correction, Extreme, Layout, Memory, constant }
import ./samples { six_parcels, weights }

fn fix(position: Size, value: u64) -> Correction { Correction { position, value } }

test "later calls see the corrected values, and earlier answers stay as they were" {
  var (memory, parcels) = six_parcels()
  free_rows = memory.free_row_count()
  memory.correct(parcels.weight, [fix(2, 29_550), fix(4, 0)])
  expect memory.load(parcels.weight) == [29_900, 1_290, 29_550, 31_000, 0, 31_000]
  expect memory.count(parcels.weight) == 5 and memory.total(parcels.weight, constant(1)) == 122_740
  expect memory.free_row_count() == free_rows
  expect memory.positions(parcels.over) == [2, 3, 5]
  still_over = memory.compare(parcels.weight, :greater, constant(30_000)).numbers
  expect memory.positions(still_over) == [3, 5]
}

test "the later of two values stands, and an empty list changes nothing" {
  var (memory, parcels) = six_parcels()
  memory.correct(parcels.weight, [fix(5, 100), fix(0, 32_767), fix(5, 200)])
  expect memory.load(parcels.weight) == [32_767, 1_290, 30_550, 31_000, 500, 200]
  memory.correct(parcels.weight, [])
  expect memory.load(parcels.weight) == [32_767, 1_290, 30_550, 31_000, 500, 200]
}

test "an answer can be corrected, which leaves its operands alone" {
  var (memory, parcels) = six_parcels()
  memory.correct(parcels.over, [fix(3, 0), fix(0, 1)])
  expect memory.positions(parcels.over) == [0, 2, 5]
    and memory.total(parcels.weight, parcels.over) == 91_450
  expect memory.load(parcels.weight) == weights
}

test "a copy and its original are corrected apart" {
  var (original, parcels) = six_parcels()
  var copied = copy original
  copied.correct(parcels.weight, [fix(1, 1_300)])
  original.correct(parcels.weight, [fix(4, 600)])
  expect copied.load(parcels.weight) == [29_900, 1_300, 30_550, 31_000, 500, 31_000]
  expect original.load(parcels.weight) == [29_900, 1_290, 30_550, 31_000, 600, 31_000]
}

test "copies that are corrected at the same time each see only their own correction" {
  (original, parcels) = six_parcels()
  copies = cores.map([0, 1, 2, 3], position => {
    var memory = copy original
    memory.correct(parcels.weight, [fix(position, 7)])
    memory
  })

  expect original.load(parcels.weight) == weights
  for position, memory in copies {
    expect memory.load(parcels.weight)
      == List.filled_by(6, i => if i == position { 7 } else { weights[i] })
  }
}

test "corrections reach both sides of the border between two sections" {
  var memory = Memory.new(65_537)
  numbers = memory.store(List.filled_by(65_537, i => u64(i + 1)), 17)
  memory.correct(numbers, [fix(65_536, 131_071), fix(65_535, 0), fix(0, 7)])
  expect memory.total(numbers, constant(1)) == 2_147_581_957
  expect memory.least(numbers, constant(1)) == Extreme { value: 0, position: 65_535 }
  expect memory.greatest(numbers, constant(1)) == Extreme { value: 131_071, position: 65_536 }
  values = memory.load(numbers)
  expect values[1] == 2 and values[65_534] == 65_535
}

test "a full memory can be corrected" {
  var memory = Memory.new(3, Layout { columns: 64, rows: 16, compute_rows: 5 })
  numbers = memory.store([5, 0, 1023], 10)
  expect memory.free_row_count() == 0
  memory.correct(numbers, [fix(1, 512), fix(2, 1)])
  expect memory.load(numbers) == [5, 512, 1]
}

test "an item can be corrected to the largest number" {
  var memory = Memory.new(3)
  numbers = memory.store([0, 1, 2], 64)
  memory.correct(numbers, [fix(1, 18_446_744_073_709_551_615)])
  expect memory.load(numbers) == [0, 18_446_744_073_709_551_615, 2]
}

test "a position past the last item is refused, unless the numbers are at fault" {
  var (memory, parcels) = six_parcels()
  (_, elsewhere) = six_parcels()
  expect memory.correct(parcels.weight, [fix(6, 100)]) fails :no_such_item(6)

  corrections = each<List<Correction>>([fix(6, 100)], [fix(0, 32_768)], [])
  expect memory.correct(constant(5), corrections) fails :is_constant
  expect memory.correct(elsewhere.weight, corrections) fails :other_memory
  memory.free(parcels.weight)
  expect memory.correct(parcels.weight, corrections) fails :freed
}

test "the first position past the last item is given, and no item before it is corrected" {
  var (memory, parcels) = six_parcels()
  before = copy memory
  expect memory.correct(parcels.weight, [
    fix(0, 1),
    fix(9, 1),
    fix(6, 1),
    fix(1, 1),
  ]) fails :no_such_item(9)
  expect memory.correct(parcels.weight, [fix(0, 32_768), fix(4_096, 1)]) fails :no_such_item(4_096)
  expect memory == before
}

test "a value that doesn't fit is refused, even if a later one would replace it" {
  var (memory, parcels) = six_parcels()
  before = copy memory
  expect memory.correct(parcels.weight, [
    fix(0, 1),
    fix(4, 32_768),
    fix(2, 40_000),
  ]) fails :too_wide(4)
  expect memory.correct(parcels.over, [fix(3, 2), fix(3, 0)]) fails :too_wide(3)
  expect memory == before
}

test "a value that would be replaced is too wide, but a position past the end comes first" {
  var memory = Memory.new(200)
  numbers = memory.store(List.filled(200, 7), 15)
  expect memory.correct(numbers, [fix(3, 40_000), fix(3, 1)]) fails :too_wide(3)
  expect memory.correct(numbers, [fix(0, 1), fix(3, 40_000), fix(200, 1)]) fails :no_such_item(200)
  expect memory.load(numbers) == List.filled(200, u64(7))
}

test "a memory of no items only takes an empty list" {
  var memory = Memory.new(0)
  numbers = memory.store([], 8)
  memory.correct(numbers, [])
  expect memory.correct(numbers, [fix(0, 0)]) fails :no_such_item(0)
}
