import ../commands { Row }
import ../layout { Layout }
import ./arithmetic
import ./circuit { Circuit }

fn at(index: RowIndex) -> Row { Row { section: 0, index } }

fn inputs(rows: [RowIndex]) -> List<Signal> { rows.map(row => Signal { node: :row(row) }) }

test "an adder that lacks any one of its commands is rejected" {
  var built = Circuit.new([10, 11, 12, 13, 14, 15])
  sum = arithmetic.add(edit built, inputs([10, 11, 12]), inputs([13, 14, 15]), 4)
  outputs = List.filled_by(4, bit => Output { signal: sum[bit], row: 20 + bit })
  layout = Layout { compute_rows: each(3, 4, 5) }
  program = schedule.schedule(layout, built, outputs, [30, 31, 32]) else panic("three are enough")
  expect computes(program, built.gates, outputs)
  for missing in 0..program.size {
    expect not computes(program[..missing] + program[missing + 1..], built.gates, outputs)
  }
}

test "commands may read any row, but only write those that they're given" {
  expect only_writes([:copy_row(at(9), at(1)), :majority(at(1), at(2), at(3))], [1, 2, 3])
  expect not only_writes([:copy_row(at(1), at(9))], [1, 2, 3])
  expect not only_writes([:invert(at(9), at(9))], [1, 2, 3])
  expect not only_writes([:majority(at(1), at(2), at(3))], each([1, 2], [1, 3], [2, 3]))
}
