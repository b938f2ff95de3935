// Compares the reports with plain scans of lists.
import random
import rowmem { Extreme, Memory, Width, constant }
import ./model { Tracked, awkward_value, largest, store }

fn expect_plain_reports(memory: Memory, tracked: Tracked, test: Tracked) {
  picked = List.filled_by(memory.item_count, i => i).filter(i => test.values[i] != 0)
  expect memory.positions(test.numbers) == picked
  expect memory.total(tracked.numbers, test.numbers) == picked.sum(i => i128(tracked.values[i]))

  var least: Extreme? = none, greatest: Extreme? = none
  for position in picked {
    here = Extreme { value: tracked.values[position], position }
    if here.value < (least else here).value or least is none { least = here }
    if here.value > (greatest else here).value or greatest is none { greatest = here }
  }

  expect memory.least(tracked.numbers, test.numbers) == least
  expect memory.greatest(tracked.numbers, test.numbers) == greatest
}

// About one in `rarity` isn't zero.
fn sparse_values(count: Size, width: Width, rarity: Int, edit rng: random.Rng) -> List<u64> {
  List.filled_by(count, _ => {
    if rng.below(rarity) == 0 { max(1, awkward_value(width, edit rng)) } else { 0 }
  })
}

// A store leaves zeros after the last item. Subtracting the complement from all ones leaves ones.
fn with_junk(edit memory: Memory, values: [u64], width: Width) -> Tracked {
  top = largest(width)
  complement = memory.store(values.map(value => top - value), width)
  numbers = memory.subtract(constant(top), complement, width).numbers
  memory.free(complement)
  Tracked { numbers, values: copy values }
}

// The same values stored and computed, and two constants.
fn of_every_kind(edit memory: Memory, values: [u64], width: Width) -> List<Tracked> {
  [
    model.constant(0, values.size),
    model.constant(largest(width), values.size),
    store(edit memory, values, width),
    with_junk(edit memory, values, width),
  ]
}

fn expect_plain_for(count: Size, width: Width, test_width: Width, rarity: Int, seed: Int) {
  var rng = random.new(seed), memory = Memory.new(count)
  tests = of_every_kind(edit memory, sparse_values(count, test_width, rarity, edit rng), test_width)
  for tracked in of_every_kind(
    edit memory,
    sparse_values(count, width, 1 + rng.below(2), edit rng),
    width,
  ) {
    for test in tests { expect_plain_reports(memory, tracked, test) }
  }
}

type Count = Int where 0 <= it <= 1200

test "a report covers just the picked items, at any width" (
  count: Count,
  width: Width,
  test_width: Width,
  rarity: u8,
  seed: u32,
) {
  expect_plain_for(count, width, test_width, 1 + Int(rarity), seed)
}

// The host works in lines of 512 items, tiles of 4,096 and pieces of 65,536.
test "a report covers just the picked items, however they fall in the host's memory" {
  set_time_limit(120s)
  count = each(511, 512, 513, 4_095, 4_096, 4_097, 65_536, 135_001)
  expect_plain_for(count, 17, 3, each(2, 9_000), 1)
}

test "an extreme is found wherever it lies, and a later tie doesn't displace it" {
  count = 140_000
  position = each(0, 7, 8, 511, 512, 4_095, 4_096, 65_535, 65_536, count - 3)
  var memory = Memory.new(count), values = List.filled(count, u64(500))
  for at in [position, count - 2] { values[at] = 499 }
  low = memory.store(values, 9)
  high = memory.subtract(constant(1_000), low, 9).numbers
  is_low = memory.compare(low, :less, constant(500)).numbers
  expect memory.least(low, constant(1)) == Extreme { value: 499, position }
  expect memory.greatest(high, constant(1)) == Extreme { value: 501, position }
  expect memory.greatest(constant(7), is_low) == Extreme { value: 7, position }
}
