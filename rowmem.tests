import sim

const readme: [u8] = embed "README.md"

// It has twelve data rows.
const small = Layout { columns: 64, rows: 16, compute_rows: 3 }

test "numbers that span several sections are read back as they were stored" {
  count = each(0, 1, 64, 65, 200)
  values = List.filled_by(count, i => u64(i * 37 % 101))
  var memory = Memory.new(count, small)
  numbers = memory.store(values, 7)
  expect memory.load(numbers) == values
  expect memory.count(numbers) == values.count(value => value != 0)
}

test "a constant is the same for every item, and takes no rows" {
  var memory = Memory.new(3, small)
  memory.free(constant(9))
  expect memory.load(constant(9)) == [9, 9, 9] and constant(9).width == 4
  expect memory.count(constant(9)) == 3 and memory.count(constant(0)) == 0
  expect memory.free_row_count() == 12
}

test "a store that's refused takes no rows, and harms no other numbers" {
  var memory = Memory.new(100, small)
  var values = List.filled(100, u64(15))
  kept = memory.store(values, 4)
  expect memory.store(values[1..], 4) fails :wrong_count(100)
  expect memory.store(values, 9) fails :out_of_rows
  values[70] = 16
  values[99] = 17
  expect memory.store(values, 4) fails :too_wide(70)
  expect memory.free_row_count() == 8 and memory.load(kept) == List.filled(100, u64(15))
}

test "a store that's refused keeps none of the host's memory" {
  var memory = Memory.new(2)
  _ = memory.store([1, 0], 1)
  before = copy memory
  for width in 1..64 {
    expect memory.store([1, u64.max_value()], width) fails :too_wide(1)
  }

  expect memory == before
}

test "freed numbers aren't mistaken for those that take their rows" {
  var memory = Memory.new(2, small)
  first = memory.store([1, 2], 12)
  memory.free(first)
  second = memory.store([3, 4], 12)
  expect memory.load(first) fails :freed
  expect memory.count(first) fails :freed
  expect memory.free(first) fails :freed
  expect memory.load(second) == [3, 4]
}

test "there can't be more sections than a command can name" {
  expect Memory.new(64 * 1024, small).sections == 1024
  expect Memory.new(64 * 1024 + 1, small) fails :too_many_items(65_536)
}

test "a sum wraps at its width, and not before" {
  var memory = Memory.new(3)
  a = memory.store([255, 200, 0], 8)
  b = memory.store([1, 100, 0], 7)
  wrapped = memory.add(a, b, 8)
  whole = memory.add(a, b, 9)
  expect memory.load(wrapped.numbers) == [0, 44, 0]
  expect memory.load(whole.numbers) == [256, 300, 0]
}

test "a constant that's wider than the numbers isn't cut short" {
  var memory = Memory.new(2, small)
  weights = memory.store([0, 15], 4)
  lighter = memory.compare(weights, :less, constant(16))
  expect memory.load(lighter.numbers) == [1, 1]
  expect memory.count(lighter.numbers) == 2
}

test "an answer has the commands that ran in each section, and their activations" {
  var memory = Memory.new(65, small)
  a = memory.store(List.filled(65, 1), 1)
  b = memory.store(List.filled(65, 0), 1)
  answer = memory.compare(a, :greater, b)
  listing = answer.commands.filter_map(word => commands.decode(word)).map(command => "{command}")
  expect listing == [0, 1].flat_map(s => [
    "copy {s}:4 to {s}:1",
    "invert {s}:5 to {s}:2",
    "copy {s}:0 to {s}:3",
    "majority {s}:1 {s}:2 {s}:3",
    "copy {s}:1 to {s}:6",
  ])

  expect answer.activations == Activations { copies: 6, inversions: 2, majorities: 2 }
  expect answer.activations.rows() == 22
}

test "with the default layout, each bit takes ten commands to add and three to compare" {
  var memory = Memory.new(1)
  a = memory.store([1], 64)
  b = memory.store([2], 64)
  expect memory.add(a, b, 64).commands.size == 10 * 64 + 2
  expect memory.compare(a, :less, b).commands.size == 3 * 64 + 2
  expect memory.compare(a, :equal, b).commands.size == 6 * 64 + 6
}

test "with the default layout and one-bit tests, logic takes five commands, or twelve a bit" {
  var memory = Memory.new(1)
  tests = [memory.store([1], 1), memory.store([0], 1), constant(0), constant(1)]
  wide = [memory.store([1], 64), memory.store([2], 64), memory.store([3], 2), constant(0x5a3)]
  for test in tests {
    expect memory.opposite(test).commands.size <= 5
    for other in tests {
      expect memory.both(test, other).commands.size <= 5
      expect memory.either(test, other).commands.size <= 5
    }

    for a in tests[..] + wide {
      for b in tests[..] + wide {
        chosen = memory.choose(test, a, b)
        expect chosen.commands.size <= 12 * chosen.numbers.width
        memory.free(chosen.numbers)
      }
    }
  }
}

test "with five compute rows, arithmetic needs no rows but its answer's" (
  value: u16,
  width: Width,
) {
  var memory = Memory.new(1, Layout { columns: 64, rows: 6 + 9 + 12 + width, compute_rows: 5 })
  operands = [memory.store([1], 9), memory.store([2], 12), constant(value)]
  for a in operands {
    for b in operands {
      memory.free(memory.add(a, b, width).numbers)
      memory.free(memory.subtract(a, b, width).numbers)
      for comparison in Comparison.all { memory.free(memory.compare(a, comparison, b).numbers) }
    }
  }
}

test "a computation that has no room for its answer, or for what it must save, changes nothing" {
  var memory = Memory.new(2, small)
  a = memory.store([3, 15], 4)
  b = memory.store([9, 1], 4)
  expect memory.add(a, b, each(4, 5)) fails :out_of_rows
  expect memory.free_row_count() == 4
  expect memory.load(a) == [3, 15] and memory.load(b) == [9, 1]
}

test "freed numbers can't be computed with" {
  var memory = Memory.new(1, small)
  gone = memory.store([1], 1)
  memory.free(gone)
  expect memory.add(gone, constant(1), 2) fails :freed
  expect memory.subtract(constant(1), gone, 2) fails :freed
  expect memory.compare(gone, :equal, gone) fails :freed
}

test "a memory keeps nothing of the numbers that it has freed, but their count" {
  var memory = Memory.new(2, small)
  first = memory.store([1, 2], 4)
  memory.free(first)
  before = copy memory
  for _ in 0..1000 { memory.free(memory.store([1, 2], 4)) }
  expect memory == Memory { ..before, next_serial: 1001 }
  expect memory.load(first) fails :freed
}

// Reads the copy, so that it has to be made.
fn bytes_to_copy(memory: Memory) -> Int {
  sim.bytes_allocated(() => {
    var copied = copy memory
    copied.free(constant(0))
  })
}

test "after a trim, a copy costs no more than if nothing had ever been freed" {
  var memory = Memory.new(2), never_freed = Memory.new(2)
  _ = memory.store([1, 2], 4)
  _ = never_freed.store([1, 2], 4)
  width = each<Width>(1, 4, 64)
  for numbers in List.filled_by(500 / width, _ => memory.store([0, 1], width)) {
    memory.free(numbers)
  }

  expect bytes_to_copy(memory) > bytes_to_copy(never_freed)
  memory.trim()
  expect bytes_to_copy(memory) <= bytes_to_copy(never_freed)
}

test "a trim with nothing to give up changes nothing, and rows that are freed later are kept" {
  var memory = Memory.new(2)
  numbers = memory.store([1, 2], 4)
  before = copy memory
  memory.trim()
  expect memory == before
  memory.free(numbers)
  expect bytes_to_copy(memory) > 4 * 512
}

// Finds the figures in "A row takes B bytes of the host's memory for every N items".
fn row_size_in_readme() -> (Int, Int)? {
  rest = try readme.cut_bytes("A row takes ").1
  sentence = rest.cut('.').0.replace(",", "")
  [bytes, items, ..] = sentence.words().filter_map(word => word.to_int()) else return none
  (bytes, items)
}

test "a row takes as much of the host's memory as README.md says" {
  count = each(3, 0, 1, 4_095, 4_096, 4_097, 65_537)
  width = each<Width>(15, 1, 64)
  var memory = Memory.new(count)
  _ = memory.store(List.filled(count, 0), width)
  cells = memory.stored.value_at(0).cells
  taken = sim.bytes_allocated(() => {
    var lines = copy cells.lines
    lines.clear()
  })

  (bytes, items) = row_size_in_readme()
    else panic("README.md needs a sentence like 'A row takes B bytes for every N items.'")
  expect taken == width * bytes * count.ceil_div(items)
}
