// Checks how many free rows an operation needs. The proofs would let every operation be refused for
// lack of rows, so this pins down when one is.
import random
import rowmem { Layout, Memory }
import ./model {
  Operation, Tracked, apply, awkward_values, constant, every_operation, expect_intact, store,
}

// The most free rows that it may need beyond its answer's, for the values that it saves on the way.
fn most_saved(operation: Operation, compute_rows: Size) -> Size {
  if operation is :choose { 3 } else if compute_rows < 5 { 2 } else { 0 }
}

// Every way to pick this many of the numbers, with repeats.
fn lists_of(count: Size, numbers: [Tracked]) -> List<List<Tracked>> {
  if count == 0 { return [[]] }
  lists_of(count - 1, numbers).flat_map(list => numbers.map(last => list + [last]))
}

test "an operation is only refused if it lacks rows for its answer and the values that it saves" {
  set_time_limit(120s)
  compute_rows = each(3, 4, 5, 6)
  spare_rows = each(-1..=3)
  var rng = random.new(1)
  for width in [1, 2, 3, 9, 11, 12, 13, 64] {
    free_rows = width + spare_rows
    var memory = Memory.new(70, Layout {
      columns: 64,
      rows: 1 + compute_rows + 1 + 3 + 9 + 12 + free_rows,
      compute_rows,
    })

    var numbers = [u64(0), 1, 0x5a3].map(value => constant(value, 70))
    for bits in [1, 3, 9, 12] {
      numbers.push(store(edit memory, awkward_values(70, bits, edit rng), bits))
    }

    for operation in every_operation(width) {
      for operands in lists_of(operation.operand_count(), numbers) {
        if operation.width(operands) != width { continue }

        (_, answer) = apply(edit memory, operation, operands) catch :out_of_rows {
          expect spare_rows < most_saved(operation, compute_rows)
          expect memory.free_row_count() == free_rows
          continue
        }

        expect spare_rows >= 0
        expect_intact(memory, answer)
        memory.free(answer.numbers)
      }
    }

    for tracked in numbers { expect_intact(memory, tracked) }
  }
}
