// What a scheduler has done so far, and what it still has to keep.
part of schedule

spec fn Scheduler.layout(self) -> Layout { @listing.job.layout }

spec fn Scheduler.is_output_row(self, row: RowIndex) -> Bool {
  @layout().is_data_row(row) and @listing.job.writable.has(row) and not @all_spare_rows.has(row)
}

spec fn Scheduler.is_for(self, job: Job, spare_rows: [RowIndex], outputs: [Output]) -> Bool {
  @listing.job == job
    and @all_spare_rows == spare_rows
    and outputs.all_distinct(output => output.row)
    and every output in outputs { @is_output_row(output.row) }
}

spec fn Scheduler.has_output(self, output: Output) -> Bool {
  @listing.signals[output.row] == output.signal
}

spec fn Scheduler.keeps_outputs(self, earlier: Scheduler) -> Bool {
  @listing.job == earlier.listing.job
    and @all_spare_rows == earlier.all_spare_rows
    and every row: RowIndex {
      not @is_output_row(row) or @listing.signals[row] == earlier.listing.signals[row]
    }
}

spec fn reads(gate: Gate, source: Int) -> Bool {
  any input in gate { input.node is :gate(other) and other == source }
}

spec fn is_output(outputs: [Output], index: Int) -> Bool {
  any output in outputs { output.signal.node is :gate(other) and other == index }
}

// How many of the gates from `from` on read the source, leaving out those on which no output
// depends.
spec fn readers(gates: [Gate], outputs: [Output], source: Int, from: Int) -> Int {
  require from >= 0
  decreases gates.size - from

  claim 0 <= result <= max(0, gates.size - from)

  if from >= gates.size { return 0 }
  is_needed = is_output(outputs, from) or readers(gates, outputs, from, from + 1) > 0
  readers(gates, outputs, source, from + 1) + Int(is_needed and reads(gates[from], source))
}

proof fn reads_of_gate(built: Circuit, outputs: [Output], index: Int) {
  require 0 <= index < built.gates.size

  spec gates = built.gates
  spec is_needed = is_output(outputs, index) or readers(gates, outputs, index, index + 1) > 0
  claim not reads(gates[index], index)
  claim every source in 0..gates.size {
    readers(gates, outputs, source, index)
      == readers(gates, outputs, source, index + 1) + Int(is_needed and reads(gates[index], source))
  }
}

// Whether a compute row other than the doomed ones holds the gate's value.
spec fn Scheduler.is_held(self, gate: Size, doomed: [RowIndex]) -> Bool {
  any row in 1..@held.size { @held[row] == gate and not doomed.has(row) }
}

spec fn Scheduler.survives(self, gate: Size, doomed: [RowIndex]) -> Bool {
  @saved.has(gate) or @is_held(gate, doomed)
}

// Whether each of the first gates that will be read again survives the loss of the doomed rows, or
// else is in a row that's still to be rescued.
spec fn Scheduler.keeps_needed(
  self,
  count: Int,
  doomed: [RowIndex],
  to_rescue: [RowIndex],
) -> Bool {
  every gate in 0..min(count, @reads_left.size) {
    @reads_left[gate] == 0
      or @survives(gate, doomed)
      or any row in to_rescue { @held.get(row) is some(held) and held == gate }
  }
}

spec fn Scheduler.can_fetch(self, signal: Signal, row: RowIndex) -> Bool {
  :gate(gate) = signal.node else return true
  (@held.get(row) is some(held) and held == gate) or @saved.has(gate)
}

// Whether the gate with this index can be the next to run.
spec fn Scheduler.is_ready(self, outputs: [Output], index: Size) -> Bool {
  @keeps_needed(index, [], []) and every gate, count in @reads_left {
    count == readers(@listing.job.circuit.gates, outputs, gate, index)
  }
}
