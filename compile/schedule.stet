// Turns a circuit into commands for section 0, by deciding which compute rows each gate uses.
//
// A majority destroys its three inputs. The circuit's input rows are only ever copied, so they're
// safe. A gate's value is born in the compute rows, and if a later gate needs it, it's copied
// before its last row is overwritten: to another compute row if one is idle, or else to a spare
// data row.

import ../column { cell_after }
import ../commands { Command, RowIndex }
import ../layout { Layout }
import ./circuit { Circuit, Gate, Signal, Wires }
import ./listing { Job, Listing, are_voters }

part proofs/schedule

// A signal, and the data row that has to end up holding it.
pub data Output { signal: Signal, row: RowIndex }

// Returns none if it needs more spare rows than it was given.
pub fn schedule(
  layout: Layout,
  circuit: Circuit,
  outputs: [Output],
  spare_rows: [RowIndex],
) -> List<Command>? {
  spec writable = outputs.map(output => output.row) + spare_rows
  proved require every row in circuit.inputs { layout.is_data_row(row) }
  proved require writable.size <= commands.max_rows, writable.all_distinct(row => row)
  proved require every row in writable { layout.is_data_row(row) and not circuit.inputs.has(row) }
  proved require every output in outputs { circuit.has(output.signal) }

  claim never panics
  claim terminates

  // Each output ends up in its row, so no value was destroyed while it was still needed.
  claim if result is some(program) {
    every wires: Wires {
      if wires.obey(circuit.gates) {
        every output in outputs {
          cell_after(program, wires.rows, output.row) == wires.is_high(output.signal)
        }
      }
    }
  }

  claim if result is some(program) {
    every command in program { layout.allows(1, command) }
  }

  claim if result is some(program) {
    column.votes_only_on(program, circuit.inputs)
      and every output in outputs { column.comes_from(program, output.row, circuit.inputs) }
  }

  claim if result is some(program) {
    every row: RowIndex {
      layout.is_compute_row(row) or writable.has(row) or column.keeps(program, row)
    }
  }

  spec job = Job { layout, circuit, writable }
  var scheduler = Scheduler {
    listing: Listing.new(proof_only(job)),
    all_spare_rows: proof_only(spare_rows),
    compute_rows: layout.compute_row_indexes(),
    held: List.filled(layout.first_data_row(), none),
    reads_left: count_reads(circuit, outputs),
    spare_rows: spare_rows.reversed(),
  }

  prove scheduler.is_for(job, spare_rows, outputs)
  for done, output in outputs {
    invariant scheduler.is_for(job, spare_rows, outputs)

    // No gate has run yet.
    invariant scheduler.is_ready(outputs, 0)

    // The outputs that need no gate are delivered first.
    invariant every earlier in outputs[..done] {
      earlier.signal.node is :gate(_) or scheduler.has_output(earlier)
    }

    if output.signal.node is :row(row) { scheduler.deliver(row, output) }
  }

  for index, gate in circuit.gates {
    invariant scheduler.is_for(job, spare_rows, outputs) and scheduler.is_ready(outputs, index)
    invariant every output in outputs {
      not output.signal.is_before(index) or scheduler.has_output(output)
    }

    proof reads_of_gate(circuit, outputs, index)
    wanted = outputs.filter(output => output.signal.node == :gate(index))
    if wanted.is_empty() and scheduler.reads_left[index] == 0 { continue }
    row = try scheduler.run_gate(index, gate)
    for done, output in wanted {
      invariant scheduler.is_for(job, spare_rows, outputs) and scheduler.held[row] == index
      invariant scheduler.is_ready(outputs, index + 1)
      invariant every other in outputs {
        if other.signal.is_before(index) or wanted[..done].has(other) {
          scheduler.has_output(other)
        }
      }

      // Outputs have different rows, so this one overwrites no other.
      prove every other in outputs { other == output or other.row != output.row }
      scheduler.deliver(row, output)
    }
  }

  scheduler.listing.program
}

// Counts the gates that read each gate, leaving out those on which no output depends.
fn count_reads(circuit: Circuit, outputs: [Output]) -> List<Size> {
  claim result.size == circuit.gates.size
  claim every gate, count in result { count == readers(circuit.gates, outputs, gate, 0) }

  var reads = List<Size>.filled(circuit.gates.size, 0)
  for index, gate in reverse circuit.gates {
    // Only later gates read this one, so its own count is already final.
    invariant every source, count in reads {
      count == readers(circuit.gates, outputs, source, index)
    }

    if reads[index] == 0 and not outputs.any(output => output.signal.node == :gate(index)) {
      continue
    }

    for input in gate {
      if input.node is :gate(source) { reads[source] += 1 }
    }
  }

  reads
}

type Scheduler {
  compute_rows: List<RowIndex>,

  // The gate whose value each compute row holds, by the row's index.
  held: List<Size?>,
  reads_left: List<Size>,

  // The data rows to which gates' values have been copied, and those that are still unused.
  saved: Map<Size, RowIndex> = Map(),
  spare_rows: List<RowIndex>,
  all_spare_rows: ProofOnly<List<RowIndex>>,
  listing: Listing,
}
  claim every row: RowIndex {
    @compute_rows.has(row) == @listing.job.layout.is_compute_row(row)
  }
  claim @held.size == @listing.job.layout.first_data_row()
    and @reads_left.size == @listing.job.circuit.gates.size
  claim every row in @listing.job.circuit.inputs {
    @listing.job.layout.is_data_row(row) and not @listing.job.writable.has(row)
  }
  claim every row in @all_spare_rows {
    @listing.job.layout.is_data_row(row) and @listing.job.writable.has(row)
  }
  claim @spare_rows.all_distinct(row => row)
    and every row in @spare_rows { @all_spare_rows.has(row) }

  // The rows really hold what's noted here.
  claim every row, held in @held {
    if held is some(gate) {
      gate < @reads_left.size and @listing.signals[row] == Signal { node: :gate(gate) }
    }
  }

  claim every gate, row in @saved {
    @listing.signals[row] == Signal { node: :gate(gate) }
      and @all_spare_rows.has(row)
      and not @spare_rows.has(row)
  }

  claim every method {
    @listing.job == old @listing.job and @all_spare_rows == old @all_spare_rows
  }
  claim every method except [deliver] { @keeps_outputs(old self) }

// Copies an output from the row that holds its node.
fn Scheduler.deliver(edit self, from: RowIndex, output: Output) {
  proved require from < @layout().rows,
    @listing.signals[from] == Signal { node: output.signal.node }
  proved require @is_output_row(output.row)

  claim identical(self, Scheduler { ..old self, listing: @listing })
  claim @listing.signals == (old @listing.signals).with_item_at(output.row, output.signal)

  @listing.move(from, output.row, output.signal.inverted)
}

// What it would take to overwrite a compute row, from the least to the most.
type Loss = nothing | a_copy_later | a_copy_now

// Returns one of the compute rows that then hold the gate's value.
fn Scheduler.run_gate(edit self, index: Size, gate: Gate) -> RowIndex? {
  proved require @listing.job.circuit.gates.get(index) == gate
  proved require @keeps_needed(index, [], [])
  proved require every input in gate {
    if input.node is :gate(source) { @reads_left[source] > 0 }
  }

  claim every source, count in @reads_left {
    count == (old @reads_left)[source] - Int(reads(gate, source))
  }

  // Every value that's still needed outlives the majority.
  claim if result is not none { @keeps_needed(index + 1, [], []) }
  claim if result is some(row) { @layout().is_compute_row(row) and @held[row] == index }

  @count_off(gate)
  rows = @choose_rows(gate)
  spec reads_left = @reads_left
  for done, row in rows {
    // Rescuing a value disturbs no output, and uses up none of its reads.
    invariant @keeps_outputs(old self) and @reads_left == reads_left
    invariant @keeps_needed(index, rows, rows[done..])
    invariant every i in 0..3 { @can_fetch(gate[i], rows[i]) }

    if @loss(row, rows) is :a_copy_now and not @rescue(row, rows) { return none }
  }

  for i, input in gate {
    invariant @keeps_needed(index, rows, [])
    invariant every k in i..3 { @can_fetch(gate[k], rows[k]) }

    // The inputs that have been fetched are still in their rows.
    invariant every k in 0..i {
      @listing.signals[rows[k]] == gate[k] and @held[rows[k]] is none
    }

    @fetch(input, rows[i])
  }

  @listing.majority(rows, index)
  spec fetched = self
  for row in rows { @held[row] = index }
  prove every row in 1..@held.size {
    @held[row] == if rows.has(row) { some(index) } else { fetched.held[row] }
  }

  prove @is_held(index, [])
  rows[0]
}

// Takes the gate's reads off those that are left.
fn Scheduler.count_off(edit self, gate: Gate) {
  proved require circuit.has_different_nodes(gate)
  proved require every input in gate {
    if input.node is :gate(source) { source < @reads_left.size and @reads_left[source] > 0 }
  }

  claim identical(self, Scheduler { ..old self, reads_left: @reads_left })
  claim every source, count in @reads_left {
    count == (old @reads_left)[source] - Int(reads(gate, source))
  }

  for input in gate {
    if input.node is :gate(source) { @reads_left[source] -= 1 }
  }
}

// Returns a compute row for each input: one that already holds it, or else the cheapest to
// overwrite.
fn Scheduler.choose_rows(self, gate: Gate) -> List<RowIndex> {
  proved require circuit.has_different_nodes(gate)

  claim are_voters(@layout(), result)
  claim every i, row in result {
    if @row_holding(gate[i]) is some(found) { row == found }
  }

  in_place = gate.map(input => @row_holding(input))
  var taken = in_place.filter_map(row => row), rows = List<RowIndex>()
  for done, found in in_place {
    invariant rows.size == done
      and rows.all_distinct(row => row)
      and every row in rows { @layout().is_compute_row(row) }
    invariant every row: RowIndex { taken.has(row) == (rows.has(row) or in_place.has(some(row))) }
    invariant every i, row in rows {
      if in_place[i] is some(holder) { row == holder } else { not in_place.has(some(row)) }
    }

    row = found else {
      prove not (taken.has(1) and taken.has(2) and taken.has(3))
      others = @compute_rows.filter(row => not taken.has(row))
      prove others.has(1) or others.has(2) or others.has(3)
      others.min_by(row => Int(@loss(row, taken))) else never
    }

    taken.push_unique(row)
    rows.push(row)
  }

  rows
}

fn Scheduler.row_holding(self, signal: Signal) -> RowIndex? {
  claim if result is some(row) {
    @layout().is_compute_row(row) and signal.node is :gate(gate) and @held[row] == gate
  }

  claim if signal.node is :gate(gate) { (result is not none) == @is_held(gate, []) }

  :gate(gate) = signal.node else return none
  @compute_rows.first_where(row => @held[row] == gate)
}

// The loss from overwriting a row, given that the doomed rows are about to be overwritten too.
fn Scheduler.loss(self, row: RowIndex, doomed: [RowIndex]) -> Loss {
  proved require @layout().is_compute_row(row)

  claim if result is :a_copy_now { @held[row] is not none }
  claim if result is not :a_copy_now and @held[row] is some(gate) {
    @reads_left[gate] == 0 or @survives(gate, doomed + [row])
  }

  gate = @held[row] else return :nothing
  survivors =
    @compute_rows.count(other => other != row and @held[other] == gate and not doomed.has(other))
  if survivors >= @reads_left[gate] { return :nothing }
  if survivors > 0 or @saved.has(gate) { :a_copy_later } else { :a_copy_now }
}

// Copies a row's value out of the doomed rows. Returns false if there's nowhere to put it.
fn Scheduler.rescue(edit self, row: RowIndex, doomed: [RowIndex]) -> Bool {
  proved require @layout().is_compute_row(row), doomed.has(row), @held[row] is not none

  claim @reads_left == old @reads_left
  claim every other in doomed { @held.get(other) == (old @held).get(other) }
  claim every gate, _ in old @saved { @saved.has(gate) }
  claim every gate, count in @reads_left {
    if count > 0 and (old self).survives(gate, doomed) { @survives(gate, doomed) }
  }

  claim if result and @held[row] is some(gate) { @survives(gate, doomed) }

  gate = @held[row] else never
  idle =
    @compute_rows.first_where(other => not doomed.has(other) and @loss(other, doomed) is :nothing)
  if idle is some(refuge) {
    @listing.move(row, refuge, false)
    @held[refuge] = gate
  } else {
    refuge = @spare_rows.pop() else return false
    @listing.move(row, refuge, false)
    @saved[gate] = refuge
  }

  true
}

// Makes a compute row hold the signal, and frees the spare row of a value that's no longer needed.
fn Scheduler.fetch(edit self, signal: Signal, row: RowIndex) {
  proved require @layout().is_compute_row(row),
    @listing.job.circuit.has(signal),
    @can_fetch(signal, row)

  claim @listing.signals == (old @listing.signals).with_item_at(row, signal)
  claim @held == (old @held).with_item_at(row, none) and @reads_left == old @reads_left
  claim every gate, _ in old @saved {
    @saved.has(gate) or (signal.node == :gate(gate) and @reads_left[gate] == 0)
  }

  match signal.node {
    :row(source) => @listing.move(source, row, signal.inverted)
    :gate(gate) => {
      source = if @held[row] == gate { row } else { @saved.get(gate) else never }
      @listing.move(source, row, signal.inverted)
      if @reads_left[gate] == 0 and @saved.swap_remove(gate) is some(spare) {
        @spare_rows.push(spare)
      }
    }
  }

  @held[row] = none
}
