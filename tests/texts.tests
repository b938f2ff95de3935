// Reads each refusal's text as a user would. A number in it means what the word beside it says, so
// it has to be that fact about the call.
import rowmem { Correction, Layout, Memory, Problem, Width }
import rowmem/commands { Command, Row }
import rowmem/machine { Machine }

test "a store is refused for its count first, then for lack of rows, and then for a value" {
  var memory = Memory.new(3, Layout { columns: 64, rows: 16, compute_rows: 5 })
  expect memory.store([1, 4096], 11) fails reason
    and "{reason}" == "the memory needs exactly 3 values, one for each item"
  expect memory.store([1, 4096, 2], 11) fails reason
    and "{reason}" == "too few rows are free, so free some numbers or give the layout more rows"
  expect memory.store([1, 4096, 2], 10) fails reason
    and "{reason}" == "the value for item 1 has more bits than the width allows"
  expect memory.free_row_count() == 10
}

test "a memory with too many items is refused with the most that fit" {
  expect Memory.new(67_108_865) fails reason
    and "{reason}" == "only 67108864 items fit, unless the layout has more columns"
}

test "numbers that were freed are refused as freed" {
  var memory = Memory.new(3)
  numbers = memory.store([1, 2, 3], 2)
  memory.free(numbers)
  expect memory.load(numbers) fails reason and "{reason}" == "those numbers have been freed"
}

fn at(section: Int, index: Int) -> Row { Row { section, index } }

// Runs the word alone on a bare machine.
fn expect_refused_because(word: u64, explanation: Str) {
  var machine = Machine.new(Layout { columns: 64, rows: 8, compute_rows: 4 }, 2)
  expect machine.run([word]) fails refused
    and "{refused}" == "command 0 was refused, because {explanation}"
}

test "a command with two faults is refused for its sections first, and then for its rows" {
  expect_refused_because(
    Command.copy_row(at(0, 5), at(2, 5)).encode(),
    "it combines rows from different sections",
  )
  expect_refused_because(
    Command.copy_row(at(0, 8), at(0, 0)).encode(),
    "it names a row that the memory doesn't have",
  )
  expect_refused_because(
    Command.majority(at(0, 1), at(0, 1), at(0, 5)).encode(),
    "a majority can only activate compute rows",
  )
}

// Each phrase is a number and its noun, such as "item 4" or "6 values".
fn expect_only(true_phrases: [Text], reason: Problem) {
  text = "{reason}"
  words = text.words().map(word => copy word.trim_chars(","))
  for at, word in words {
    if word.to_u64() is none { continue }

    readings = [at - 1, at].filter_map(start => words.slice(start, start + 2)?.join(" "))
    expect readings.any(phrase => true_phrases.has(phrase))
  }

  // The user needs a number to find the fault by.
  expect true_phrases.any(phrase => text.contains(phrase))
}

fn ways_to_name(position: Size, value: u64) -> List<Text> {
  ["item {position}", "position {position}", "value {value}"]
}

test "a refused store's text says what each of its numbers is" (
  values: List<u64>,
  width: Width,
  is_one_short: Bool,
) {
  var memory = Memory.new(values.size + Int(is_one_short))
  _ = memory.store(values, width) catch reason {
    if is_one_short { return expect_only(["{memory.item_count} values"], reason) }

    position = values.find_where(value => value.bit_width() > width) else panic("they all fit")
    expect_only(ways_to_name(position, values[position]), reason)
  }
}

test "a refused correction's text says what each of its numbers is" (
  list: List<(u8, u64)>,
  width: Width,
) {
  var memory = Memory.new(200)
  numbers = memory.store(List.filled(200, 0), width)
  corrections = list.map(((position, value)) => Correction { position, value })
  memory.correct(numbers, corrections) catch reason {
    past_end = corrections.first_where(fix => fix.position >= 200)
    too_wide = corrections.first_where(fix => fix.value.bit_width() > width)
    fault = past_end else too_wide else panic("nothing is wrong with the list")
    expect_only(ways_to_name(fault.position, fault.value), reason)
  }
}

test "a refused memory's text says what each of its numbers is" (extra_words: u8, extra_items: u8) {
  layout = Layout { columns: 64 * (1 + Int(extra_words)) }
  most = 1024 * layout.columns
  _ = Memory.new(most + 1 + extra_items, layout) catch reason {
    expect_only(["{most} items"], reason)
  }
}
