// Runs an answer's commands again on a bare machine.
import random
import rowmem { Answer, Layout, Memory, Width }
import rowmem/commands { Row }
import rowmem/machine { Machine }
import ./model { ComputeRows, Tracked, apply, awkward_values, every_operation, store }

test "an answer's commands give the same numbers and activations on a bare machine" (
  operand_widths: [Width; 3],
  width: Width,
  compute_rows: ComputeRows,
  count: u8,
) {
  layout = Layout { columns: 64, rows: 270, compute_rows }
  var memory = Memory.new(count, layout), rng = random.new(count)
  operands =
    operand_widths.map(bits => store(edit memory, awkward_values(count, bits, edit rng), bits))
  for operation in every_operation(width) {
    (answer, _) = apply(edit memory, operation, operands)
    expect_same_when_bare(memory, layout, operands, answer)
    memory.free(answer.numbers)
  }
}

// Runs the commands of an answer on a bare machine, whose first data rows hold the operands and
// then the answer. That carries out every copy on real rows, in every section. The other rows start
// out with junk, and the operands have to be there at the end.
fn expect_same_when_bare(memory: Memory, layout: Layout, operands: [Tracked], answer: Answer) {
  var bare = Machine.new(layout, memory.item_count.ceil_div(64))
  var rng = random.new(memory.item_count)
  for section in 0..bare.section_count() {
    for index in 1..layout.rows { bare.write_row(Row { section, index }, [rng.next()]) }
  }

  var first_row = layout.first_data_row()
  for operand in operands {
    write_plainly(edit bare, first_row, operand)
    first_row += operand.numbers.width
  }

  expect bare.run(answer.commands) == answer.activations

  first_row = layout.first_data_row()
  for numbers in operands.map(operand => operand.numbers) + [answer.numbers] {
    for column, value in memory.load(numbers) {
      for bit in 0..numbers.width {
        row = Row { section: column / 64, index: first_row + bit }
        expect (bare.read_row(row)[0] >> (column % 64)) & 1 == (value >> bit) & 1
      }
    }

    first_row += numbers.width
  }
}

fn write_plainly(edit bare: Machine, first_row: Size, tracked: Tracked) {
  for section in 0..bare.section_count() {
    for bit in 0..tracked.numbers.width {
      var word = u64(0)
      for column, value in tracked.values.chunk_up_to(section, 64) {
        word |= ((value >> bit) & 1) << column
      }

      bare.write_row(Row { section, index: first_row + bit }, [word])
    }
  }
}
