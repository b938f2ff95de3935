// Checks the scheduler's commands before they're run, so that its choices don't have to be trusted.

import ../column { cell_after }
import ../commands { Command, RowIndex, max_rows }
import ./circuit { Gate, Signal, Wires }
import ./schedule { Output }

// Whether the commands leave each output in its row. It follows which signal every row holds, so a
// value that was destroyed too soon shows up as a majority that isn't one of the circuit's gates.
pub fn computes(program: [Command], gates: [Gate], outputs: [Output]) -> Bool {
  claim every wires: Wires {
    if result and wires.obey(gates) {
      every output in outputs {
        cell_after(program, wires.rows, output.row) == wires.is_high(output.signal)
      }
    }
  }

  var held = List.filled_by(max_rows, row => Signal { node: :row(row) })
  for done, command in program {
    invariant every wires: Wires {
      if wires.obey(gates) {
        every row: RowIndex {
          cell_after(program[..done], wires.rows, row) == wires.is_high(held[row])
        }
      }
    }

    match command {
      :copy_row(from, to) => held[to.index] = held[from.index]
      :invert(from, to) => held[to.index] = held[from.index].opposite()
      :majority(a, b, c) => {
        gate = gates.find([held[a.index], held[b.index], held[c.index]]) else return false
        held[a.index] = Signal { node: :gate(gate) }
        held[b.index] = Signal { node: :gate(gate) }
        held[c.index] = Signal { node: :gate(gate) }
      }
    }
  }

  outputs.all(output => held[output.row] == output.signal)
}

// Whether the commands overwrite none but the given rows.
pub fn only_writes(program: [Command], writable: [RowIndex]) -> Bool {
  claim every column: List<Bool> {
    every row: RowIndex {
      if result and not writable.has(row) {
        cell_after(program, column, row) == cell_after([], column, row)
      }
    }
  }

  for command in program {
    is_allowed = match command {
      :copy_row(_, to) | :invert(_, to) => writable.has(to.index)
      :majority(a, b, c) =>
        writable.has(a.index) and writable.has(b.index) and writable.has(c.index)
    }

    if not is_allowed { return false }
  }

  true
}
