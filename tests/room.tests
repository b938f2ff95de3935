// Checks how many free rows an operation needs.
import random
import rowmem { Layout, Memory }
import ./model { apply, awkward_values, choose, constant, expect_intact, one_bit_operations, store }

// The proofs would let every operation be refused for lack of rows, so this pins down when one is.
test "an operation is only refused if it lacks rows for its answer and two saved values" {
  set_time_limit(120s)
  compute_rows = each(3, 4, 5)
  spare_rows = each(-1..=2)
  var rng = random.new(1)
  var operations = one_bit_operations()
  for width in [1, 2, 9, 13, 64] { operations.extend([:add(width), :subtract(width)]) }
  for operation in operations {
    free_rows = operation.width() + spare_rows
    var memory = Memory.new(70, Layout {
      columns: 64,
      rows: 1 + compute_rows + 9 + 12 + free_rows,
      compute_rows,
    })

    operands = [
      store(edit memory, awkward_values(70, 9, edit rng), 9),
      store(edit memory, awkward_values(70, 12, edit rng), 12),
      constant(0x5a3, 70),
    ]

    for a in operands {
      for b in operands {
        answer = apply(edit memory, operation, a, b) catch :out_of_rows {
          expect spare_rows < if compute_rows < 5 { 2 } else { 0 }
          expect memory.free_row_count() == free_rows
          continue
        }

        expect spare_rows >= 0
        expect_intact(memory, answer)
        memory.free(answer.numbers)
      }
    }

    for operand in operands { expect_intact(memory, operand) }
  }
}

test "a choice is only refused if it lacks rows for its answer and three saved values" {
  set_time_limit(120s)
  compute_rows = each(3, 4, 5, 6)
  spare_rows = each(-1..=3)
  var rng = random.new(1)
  for width in [1, 3, 11, 12] {
    free_rows = width + spare_rows
    var memory = Memory.new(70, Layout {
      columns: 64,
      rows: 1 + compute_rows + 1 + 3 + 12 + free_rows,
      compute_rows,
    })

    var operands = [u64(0), 1, 0x5a3].map(value => constant(value, 70))
    for bits in [1, 3, 12] {
      operands.push(store(edit memory, awkward_values(70, bits, edit rng), bits))
    }

    for test in operands {
      for a in operands {
        for b in operands.filter(b => max(a.numbers.width, b.numbers.width) == width) {
          answer = choose(edit memory, test, a, b) catch :out_of_rows {
            expect spare_rows < 3 and memory.free_row_count() == free_rows
            continue
          }

          expect spare_rows >= 0
          expect_intact(memory, answer)
          memory.free(answer.numbers)
        }
      }
    }

    for operand in operands { expect_intact(memory, operand) }
  }
}
