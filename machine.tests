import random

const small = Layout { columns: 64, rows: 8, compute_rows: 4 }

fn at(section: Int, index: Int) -> Row { Row { section, index } }

fn encoded(program: [Command]) -> List<u64> { program.map(command => command.encode()) }

test "a majority leaves all three rows holding the majority of each column" {
  var machine = Machine.new(small, 1)
  machine.write_row(at(0, 1), [0b1111_0000])
  machine.write_row(at(0, 2), [0b1100_1100])
  machine.write_row(at(0, 4), [0b1010_1010])
  _ = machine.run(encoded([:majority(at(0, 1), at(0, 2), at(0, 4))]))
  expect machine.read_row(at(0, each(1, 2, 4))) == [0b1110_1000]
  expect machine.read_row(at(0, 3)) == [0]
}

test "a copy and an inversion open two rows, and a majority three" {
  var machine = Machine.new(small, 2)
  activations = machine.run(encoded([
    :copy_row(at(0, 5), at(0, 1)),
    :invert(at(1, 0), at(1, 1)),
    :invert(at(0, 1), at(0, 1)),
    :majority(at(0, 1), at(0, 2), at(0, 3)),
  ]))

  expect "{activations}" == "9 row activations (1 copy, 2 inversions, 1 majority)"
}

test "an empty batch is accepted, and opens no rows" {
  var machine = Machine.new(small, 2)
  expect "{machine.run([])}" == "0 row activations (0 copies, 0 inversions, 0 majorities)"
}

test "one refused command stops the whole batch" {
  var machine = Machine.new(small, 2)
  good = Command.invert(at(0, 0), at(0, 5)).encode()
  across = Command.copy_row(at(0, 5), at(1, 5)).encode()
  expect machine.run([good, across]) fails Refused { position: 1, reason: :different_sections }
  expect machine.run([good, good, 0]) fails Refused { position: 2, reason: :not_a_command }
  expect machine.read_row(at(0, 5)) == [0]
}

type Step {
  kind: Int where 0 <= it < 3,
  section: Int where 0 <= it < 2,
  first: Int where 0 <= it < 8,
  second: Int where 1 <= it < 8,
}

// A step's majority is of three compute rows in turn, of which there are four.
fn Step.command(self) -> Command {
  rows = List.filled_by(3, i => at(@section, 1 + (@first + i) % 4))
  match @kind {
    0 => :copy_row(at(@section, @first), at(@section, @second))
    1 => :invert(at(@section, @first), at(@section, @second))
    else => :majority(rows[0], rows[1], rows[2])
  }
}

// The plain version has one Bool for each cell of a row.
fn run_plainly(edit cells: Map<Row, List<Bool>>, command: Command) {
  match command {
    :copy_row(from, to) => cells[to] = copy cells[from]
    :invert(from, to) => cells[to] = cells[from].map(cell => not cell)
    :majority(a, b, c) => {
      winners = List.filled_by(
        cells[a].size,
        i => Int(cells[a][i]) + Int(cells[b][i]) + Int(cells[c][i]) >= 2,
      )
      for row in [a, b, c] { cells[row] = winners }
    }
  }
}

fn cells_of(words: [u64]) -> List<Bool> {
  List.filled_by(64 * words.size, column => (words[column / 64] >> (column % 64)) & 1 == 1)
}

fn expect_plain_result(words_per_row: Size, steps: [Step]) {
  var machine = Machine.new(Layout { ..small, columns: 64 * words_per_row }, 2)
  var cells = Map<Row, List<Bool>>(), rng = random.new(1)
  for section in 0..2 {
    for index in 0..8 {
      row = at(section, index)
      if index != 0 {
        machine.write_row(row, List.filled_by(words_per_row, _ => rng.next()))
      }

      cells[row] = cells_of(machine.read_row(row))
    }
  }

  program = steps.map(step => step.command())
  _ = machine.run(encoded(program))
  for command in program { run_plainly(edit cells, command) }
  for row, expected in cells { expect cells_of(machine.read_row(row)) == expected }
}

test "it agrees with a plain version that works a cell at a time" (steps: List<Step>) {
  expect_plain_result(2, steps)
}

test "rows of every awkward length agree with the plain version" {
  steps = List.filled_by(42, i => Step {
    kind: i % 3,
    section: i % 2,
    first: i * 5 % 8,
    second: 1 + i % 7,
  })

  expect_plain_result(each(1, 7, 8, 9, 255, 256, 257, 523), steps)
}
