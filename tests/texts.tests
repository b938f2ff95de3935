// The text of every refusal: first each of a Memory's problems, and then each of a bare machine's.
import rowmem { Correction, Layout, Memory, Problem, Width, constant }
import rowmem/commands { Command, Row }
import rowmem/layout { Refusal }
import rowmem/machine { Machine }

test "a memory with too many items is refused with the most that fit" {
  expect Memory.new(67_108_865) fails reason
    and "{reason}" == "only 67108864 items fit, unless the layout has more columns"
}

test "a store is refused for its count first, then for lack of rows, and then for a value" {
  var memory = Memory.new(3, Layout { columns: 64, rows: 16, compute_rows: 5 })
  expect memory.store([1, 4096], 11) fails reason
    and "{reason}" == "the memory needs exactly 3 values, one for each item"
  expect memory.store([1, 4096, 2], 11) fails reason
    and "{reason}" == "too few rows are free, so free some numbers or give the layout more rows"
  expect memory.store([1, 4096, 2], 10) fails reason
    and "{reason}" == "the value for item 1 has more bits than the width allows"
  expect memory.free_row_count() == 10
}

test "a store that's too wide is refused with a text that names the item" {
  var memory = Memory.new(3)
  expect memory.store([5, 40_000, 7], 15) fails reason
    and "{reason}" == "the value for item 1 has more bits than the width allows"
}

test "a correction that's too wide is refused with a text that names its item" {
  var memory = Memory.new(200)
  numbers = memory.store(List.filled(200, 7), 15)
  expect memory.correct(numbers, [Correction { position: 100, value: 40_000 }]) fails reason
    and reason == :too_wide(100)
    and "{reason}" == "the value for item 100 has more bits than the width allows"
}

test "a correction is refused for a position past the last item, and for a constant" {
  var memory = Memory.new(6)
  numbers = memory.store(List.filled(6, 7), 15)
  expect memory.correct(numbers, [Correction { position: 6, value: 1 }]) fails reason
    and "{reason}" == "position 6 is past the last item"
  expect memory.correct(constant(5), []) fails reason
    and "{reason}" == "a constant has no rows to correct"
}

test "numbers are refused as freed by their own memory, and as another's by any other" {
  var memory = Memory.new(3)
  numbers = memory.store([1, 2, 3], 2)
  memory.free(numbers)
  expect memory.load(numbers) fails reason and "{reason}" == "those numbers have been freed"
  expect Memory.new(3).load(numbers) fails reason
    and "{reason}" == "those numbers belong to another memory"
}

fn at(section: Int, index: Int) -> Row { Row { section, index } }

// A word that's refused for this reason, and how its text ends. Three of them have a second fault,
// which isn't the one that's reported.
fn example_of(reason: Refusal) -> (u64, Text) {
  match reason {
    :not_a_command => (0, "it isn't the encoding of any command")
    :different_sections =>
      (Command.copy_row(at(0, 5), at(2, 5)).encode(), "it combines rows from different sections")
    :no_such_row =>
      (Command.copy_row(at(0, 8), at(0, 0)).encode(), "it names a row that the memory doesn't have")
    :writes_zero_row =>
      (Command.copy_row(at(0, 5), at(0, 0)).encode(), "it overwrites the row of zeros")
    :not_compute_rows => (
      Command.majority(at(0, 1), at(0, 1), at(0, 5)).encode(),
      "a majority can only activate compute rows",
    )
    :repeated_row => (
      Command.majority(at(0, 1), at(0, 1), at(0, 2)).encode(),
      "a majority needs three different rows",
    )
  }
}

test "a bare machine says why it refused a command" {
  (word, ending) = example_of(each(Refusal.all))
  var machine = Machine.new(Layout { columns: 64, rows: 8, compute_rows: 4 }, 2)
  expect machine.run([word]) fails refused
    and "{refused}" == "command 0 was refused, because {ending}"
}

// The rest read a text as a user would. A number in it means what the word beside it says, so it
// has to be that fact about the call.

// Each phrase is a number and its noun, such as "item 4" or "6 values".
fn expect_only(true_phrases: [Text], reason: Problem) {
  text = "{reason}"
  words = text.words().map(word => copy word.trim_chars(","))
  for at, word in words {
    if word.to_u64() is none { continue }

    readings = [at - 1, at].filter_map(start => words.slice(start, start + 2)?.join(" "))
    expect readings.any(phrase => true_phrases.has(phrase))
  }

  // The user needs a number to find the fault by.
  expect true_phrases.any(phrase => text.contains(phrase))
}

fn ways_to_name(position: Size, value: u64) -> List<Text> {
  ["item {position}", "position {position}", "value {value}"]
}

test "a refused store's text says what each of its numbers is" (
  values: List<u64>,
  width: Width,
  is_one_short: Bool,
) {
  var memory = Memory.new(values.size + Int(is_one_short))
  _ = memory.store(values, width) catch reason {
    if is_one_short { return expect_only(["{memory.item_count} values"], reason) }

    position = values.find_where(value => value.bit_width() > width) else panic("they all fit")
    expect_only(ways_to_name(position, values[position]), reason)
  }
}

test "a refused correction's text says what each of its numbers is" (
  list: List<(u8, u64)>,
  width: Width,
) {
  var memory = Memory.new(200)
  numbers = memory.store(List.filled(200, 0), width)
  corrections = list.map(((position, value)) => Correction { position, value })
  memory.correct(numbers, corrections) catch reason {
    past_end = corrections.first_where(fix => fix.position >= 200)
    too_wide = corrections.first_where(fix => fix.value.bit_width() > width)
    fault = past_end else too_wide else panic("nothing is wrong with the list")
    expect_only(ways_to_name(fault.position, fault.value), reason)
  }
}

test "a refused memory's text says what each of its numbers is" (extra_words: u8, extra_items: u8) {
  layout = Layout { columns: 64 * (1 + Int(extra_words)) }
  most = 1024 * layout.columns
  _ = Memory.new(most + 1 + extra_items, layout) catch reason {
    expect_only(["{most} items"], reason)
  }
}
