// Works with the parcels that a test picks out.
import rowmem { Extreme, Layout, Memory, constant }
import ./samples { six_parcels }

fn found(value: u64, position: Size) -> Extreme { Extreme { value, position } }

test "two tests are joined in one row, by at most five commands" {
  var (memory, parcels) = six_parcels()
  heavy_enough = memory.compare(parcels.weight, :at_least, constant(1_000)).numbers
  light_enough = memory.compare(parcels.weight, :at_most, constant(30_000)).numbers
  free_rows = memory.free_row_count()
  both = memory.both(heavy_enough, light_enough)
  opposite = memory.opposite(both.numbers)
  either = memory.either(heavy_enough, light_enough)
  expect memory.load(both.numbers) == [1, 1, 0, 0, 0, 0]
  expect memory.load(opposite.numbers) == [0, 0, 1, 1, 1, 1]
  expect memory.load(either.numbers) == [1, 1, 1, 1, 1, 1]
  expect memory.free_row_count() == free_rows - 3
  for answer in [both, opposite, either] {
    expect answer.numbers.width == 1 and answer.commands.size <= 5
  }
}

test "numbers of any width serve as a test, even if they have no bit in common" {
  var (memory, parcels) = six_parcels()
  with_volume = memory.both(parcels.zone, parcels.volumetric).numbers
  with_eight = memory.both(parcels.zone, constant(8)).numbers
  unzoned = memory.opposite(parcels.zone).numbers
  expect memory.load(with_volume) == [1, 0, 1, 1, 0, 1]
  expect memory.load(with_eight) == [1, 0, 1, 1, 0, 1]
  expect memory.load(unzoned) == [0, 1, 0, 0, 1, 0]
  expect memory.positions(unzoned) == [1, 4]
}

test "a choice is as wide as its wider numbers, whichever items are picked" {
  var (memory, parcels) = six_parcels()
  fee = memory.choose(parcels.zone, constant(700), constant(5)).numbers
  expect memory.load(fee) == [700, 5, 700, 700, 5, 700] and fee.width == 10

  zone = memory.choose(constant(1), parcels.zone, parcels.weight).numbers
  memory.free(parcels.zone)
  expect memory.load(zone) == [2, 0, 4, 1, 0, 6] and zone.width == 15
}

test "each parcel is billed by the greater of its weights" {
  var (memory, parcels) = six_parcels()
  is_dense = memory.compare(parcels.weight, :greater, parcels.volumetric).numbers
  billed = memory.choose(is_dense, parcels.weight, parcels.volumetric)
  expect memory.load(billed.numbers) == [29_900, 4_000, 40_000, 31_000, 500, 31_000]
  expect memory.total(billed.numbers, constant(1)) == 136_400
  expect billed.numbers.width == 16 and billed.commands.size <= 12 * 16
}

test "only the overweight parcels have an excess" {
  var (memory, parcels) = six_parcels()
  difference = memory.subtract(parcels.weight, constant(30_000), 15).numbers
  excess = memory.choose(parcels.over, difference, constant(0)).numbers
  expect memory.load(excess) == [0, 0, 550, 1_000, 0, 1_000]
}

test "the first operand at fault gives the reason, even if it wouldn't be needed" {
  var (memory, parcels) = six_parcels()
  (_, elsewhere) = six_parcels()
  foreign = elsewhere.over
  memory.free(parcels.volumetric)
  free_rows = memory.free_row_count()
  expect memory.choose(constant(1), parcels.weight, parcels.volumetric) fails :freed
  expect memory.choose(foreign, parcels.volumetric, parcels.weight) fails :other_memory
  expect memory.choose(constant(0), parcels.volumetric, foreign) fails :freed
  expect memory.total(parcels.volumetric, constant(0)) fails :freed
  expect memory.total(foreign, parcels.volumetric) fails :other_memory
  expect memory.greatest(parcels.volumetric, foreign) fails :freed
  expect memory.least(foreign, parcels.volumetric) fails :other_memory
  expect memory.free_row_count() == free_rows
}

test "a full memory has no room for an opposite, but still reports" {
  var memory = Memory.new(3, Layout { columns: 64, rows: 16, compute_rows: 5 })
  numbers = memory.store([5, 0, 1023], 10)
  expect memory.free_row_count() == 0
  expect memory.opposite(numbers) fails :out_of_rows
  expect memory.positions(numbers) == [0, 2]
  expect memory.total(numbers, numbers) == 1_028
  expect memory.least(numbers, numbers) == found(5, 0)
}

test "the reports cover the overweight parcels" {
  (memory, parcels) = six_parcels()
  expect memory.positions(parcels.over) == [2, 3, 5]
  expect memory.total(parcels.weight, parcels.over) == 92_550
  expect memory.least(parcels.weight, parcels.over) == found(30_550, 2)
  expect memory.greatest(parcels.weight, parcels.over) == found(31_000, 3)
  expect memory.total(constant(250), parcels.over) == 750
  expect memory.least(constant(250), parcels.over) == found(250, 2)
  expect memory.greatest(constant(250), parcels.over) == found(250, 2)
}

test "zero can be the least" {
  (memory, parcels) = six_parcels()
  expect memory.least(parcels.volumetric, constant(1)) == found(0, 4)
}

test "with nothing picked, there's nothing to report" {
  (memory, parcels) = six_parcels()
  expect memory.positions(constant(0)) == []
  expect memory.total(parcels.weight, constant(0)) == 0
  expect memory.least(parcels.weight, constant(0)) is none
  expect memory.greatest(parcels.weight, constant(0)) is none

  empty = Memory.new(0)
  expect empty.positions(constant(1)) == []
  expect empty.total(constant(9), constant(1)) == 0
  expect empty.greatest(constant(9), constant(1)) is none
}

test "the reports reach the one item in a second section" {
  var memory = Memory.new(65_537)
  numbers = memory.store(List.filled_by(65_537, i => u64(i + 1)), 17)
  small = memory.compare(numbers, :less, constant(3)).numbers
  rest = memory.opposite(small).numbers
  expect memory.positions(small) == [0, 1]
  expect memory.positions(rest) == List.filled_by(65_535, i => i + 2)
  expect memory.total(numbers, rest) == 2_147_581_950
  expect memory.least(numbers, rest) == found(3, 2)
  expect memory.greatest(numbers, rest) == found(65_537, 65_536)
}

test "the largest numbers are reported exactly" {
  var memory = Memory.new(3)
  numbers = memory.store(List.filled(3, 18_446_744_073_709_551_615), 64)
  expect memory.total(numbers, constant(1)) == 55_340_232_221_128_654_845
  expect memory.least(numbers, constant(1)) == found(18_446_744_073_709_551_615, 0)
}

test "constants are reported on at once, however many items there are" {
  memory = Memory.new(1 << 56, Layout { columns: 1 << 46 })
  largest = constant(u64.max_value())
  expect memory.positions(constant(0)) == []
  expect memory.total(largest, largest) == i128(u64.max_value()) * (1 << 56)
  expect memory.least(largest, largest) == found(u64.max_value(), 0)
  expect memory.greatest(largest, constant(0)) is none
}
