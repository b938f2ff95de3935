// Turns a circuit into commands for section 0, by deciding which compute rows each gate uses.
//
// A majority destroys its three inputs. The circuit's input rows are only ever copied, so they're
// safe. A gate's value is born in the compute rows, and if a later gate needs it, it's copied
// before its last row is overwritten: to another compute row if one is idle, or else to a spare
// data row.

import ../commands { Command, Row, RowIndex }
import ../layout { Layout }
import ./circuit { Circuit, Gate, Signal }

// A signal, and the data row that has to end up holding it.
pub data Output { signal: Signal, row: RowIndex }

// Returns none if it needs more spare rows than it was given.
pub fn schedule(
  layout: Layout,
  circuit: Circuit,
  outputs: [Output],
  spare_rows: [RowIndex],
) -> List<Command>? {
  var scheduler = Scheduler {
    compute_rows: layout.compute_row_indexes(),
    held: List.filled(layout.first_data_row(), none),
    reads_left: count_reads(circuit, outputs),
    spare_rows: spare_rows.reversed(),
  }

  for output in outputs {
    if output.signal.node is :row(row) { scheduler.move(row, output.row, output.signal.inverted) }
  }

  for index, gate in circuit.gates {
    wanted = outputs.filter(output => output.signal.node == :gate(index))
    if wanted.is_empty() and scheduler.reads_left[index] == 0 { continue }
    row = try scheduler.run_gate(index, gate)
    for output in wanted { scheduler.move(row, output.row, output.signal.inverted) }
  }

  scheduler.program
}

// Counts the gates that read each gate, leaving out those on which no output depends.
fn count_reads(circuit: Circuit, outputs: [Output]) -> List<Size> {
  var reads = List<Size>.filled(circuit.gates.size, 0)
  for index, gate in reverse circuit.gates {
    if reads[index] == 0 and not outputs.any(output => output.signal.node == :gate(index)) {
      continue
    }

    for input in gate {
      if input.node is :gate(source) { reads[source] += 1 }
    }
  }

  reads
}

type Scheduler {
  compute_rows: List<RowIndex>,

  // The gate whose value each compute row holds, by the row's index.
  held: List<Size?>,
  reads_left: List<Size>,

  // The data rows to which gates' values have been copied, and those that are still unused.
  saved: Map<Size, RowIndex> = Map(),
  spare_rows: List<RowIndex>,
  program: List<Command> = [],
}

// What it would take to overwrite a compute row, from the least to the most.
type Loss = nothing | a_copy_later | a_copy_now

// Returns one of the compute rows that then hold the gate's value.
fn Scheduler.run_gate(edit self, index: Size, gate: Gate) -> RowIndex? {
  for input in gate {
    if input.node is :gate(source) { @reads_left[source] -= 1 }
  }

  rows = @choose_rows(gate)
  for row in rows {
    if @loss(row, rows) is :a_copy_now and not @rescue(row, rows) { return none }
  }

  for i, input in gate { @fetch(input, rows[i]) }
  @program.push(:majority(row_at(rows[0]), row_at(rows[1]), row_at(rows[2])))
  for row in rows { @held[row] = index }
  rows[0]
}

// Returns a compute row for each input: one that already holds it, or else the cheapest to
// overwrite.
fn Scheduler.choose_rows(self, gate: Gate) -> List<RowIndex> {
  in_place = gate.map(input => @row_holding(input))
  var taken = in_place.filter_map(row => row), rows = List<RowIndex>()
  for found in in_place {
    row = found else {
      others = @compute_rows.filter(row => not taken.has(row))
      others.min_by(row => Int(@loss(row, taken))) else panic("a layout has three compute rows")
    }

    taken.push_unique(row)
    rows.push(row)
  }

  rows
}

fn Scheduler.row_holding(self, signal: Signal) -> RowIndex? {
  :gate(gate) = signal.node else return none
  @compute_rows.first_where(row => @held[row] == gate)
}

// The loss from overwriting a row, given that the doomed rows are about to be overwritten too.
fn Scheduler.loss(self, row: RowIndex, doomed: [RowIndex]) -> Loss {
  gate = @held[row] else return :nothing
  survivors =
    @compute_rows.count(other => other != row and @held[other] == gate and not doomed.has(other))
  if survivors >= @reads_left[gate] { return :nothing }
  if survivors > 0 or @saved.has(gate) { :a_copy_later } else { :a_copy_now }
}

// Copies a row's value out of the doomed rows. Returns false if there's nowhere to put it.
fn Scheduler.rescue(edit self, row: RowIndex, doomed: [RowIndex]) -> Bool {
  gate = @held[row] else panic("only a row that holds a value is rescued")
  idle =
    @compute_rows.first_where(other => not doomed.has(other) and @loss(other, doomed) is :nothing)
  if idle is some(refuge) {
    @move(row, refuge, false)
    @held[refuge] = gate
  } else {
    refuge = @spare_rows.pop() else return false
    @move(row, refuge, false)
    @saved[gate] = refuge
  }

  true
}

// Makes a compute row hold the signal, and frees the spare row of a value that's no longer needed.
fn Scheduler.fetch(edit self, signal: Signal, row: RowIndex) {
  match signal.node {
    :row(source) => @move(source, row, signal.inverted)
    :gate(gate) => {
      source = if @held[row] == gate {
        row
      } else {
        @saved.get(gate) else panic("a needed value is kept")
      }

      @move(source, row, signal.inverted)
      if @reads_left[gate] == 0 and @saved.swap_remove(gate) is some(spare) {
        @spare_rows.push(spare)
      }
    }
  }
}

fn Scheduler.move(edit self, from: RowIndex, to: RowIndex, inverted: Bool) {
  if inverted {
    @program.push(:invert(row_at(from), row_at(to)))
  } else if from != to {
    @program.push(:copy_row(row_at(from), row_at(to)))
  }
}

fn row_at(index: RowIndex) -> Row { Row { section: 0, index } }
