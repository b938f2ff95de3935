// A list of commands for section 0 that's being written. For proofs, it follows which of a
// circuit's signals every row holds, so a majority can only be added where its three inputs are in
// place.

import ../column { cell_after }
import ../commands { Command, Row, RowIndex, max_rows }
import ../layout { Layout, zero_row }
import ./circuit { Circuit, Signal, Wires }

// What the commands are for, and which data rows they may overwrite.
pub spec data Job { layout: Layout, circuit: Circuit, writable: List<RowIndex> }

pub spec fn Job.may_write(self, row: RowIndex) -> Bool {
  @layout.is_compute_row(row) or (@writable.has(row) and @layout.is_data_row(row))
}

pub type Listing {
  pub readonly program: List<Command>,
  pub readonly job: ProofOnly<Job>,
  pub readonly signals: ProofOnly<List<Signal>>,
}
  claim @signals.size == max_rows
  claim every wires: Wires {
    if wires.obey(@job.circuit.gates) {
      every row: RowIndex {
        cell_after(@program, wires.rows, row) == wires.is_high(@signals[row])
      }
    }
  }

  claim every row: RowIndex { column.origin(@program, row) == @signals[row].row() }
  claim column.votes_only_on(@program, @job.circuit.inputs)
  claim every command in @program { @job.layout.allows(1, command) }
  claim every row: RowIndex {
    @job.may_write(row)
      or (@signals[row] == Signal { node: :row(row) } and column.keeps(@program, row))
  }

pub fn Listing.new(take job: ProofOnly<Job>) -> Listing {
  claim result.job == job

  Listing {
    program: [],
    job,
    signals: proof_only(range_list(0, max_rows).map(row => Signal { node: :row(row) })),
  }
}

pub fn Listing.move(edit self, from: RowIndex, to: RowIndex, inverted: Bool) {
  proved require from < @job.layout.rows, @job.may_write(to)

  spec source = (old @signals)[from]
  claim @job == old @job
  claim @signals
    == (old @signals).with_item_at(to, if inverted { source.opposite() } else { source })

  if inverted {
    @program.push(:invert(row_at(from), row_at(to)))
  } else if from != to {
    @program.push(:copy_row(row_at(from), row_at(to)))
  }

  @signals = proof_only(
    @signals.with_item_at(to, if inverted { @signals[from].opposite() } else { @signals[from] })
  )
}

// Works out a gate, whose inputs are in the rows.
pub fn Listing.majority(edit self, rows: [RowIndex], index: Size) {
  proved require are_voters(@job.layout, rows), index < @job.circuit.gates.size
  proved require every i, row in rows { @signals[row] == @job.circuit.gates[index][i] }

  claim @job == old @job
  claim every row: RowIndex {
    @signals[row] == if rows.has(row) { Signal { node: :gate(index) } } else { (old @signals)[row] }
  }

  @program.push(:majority(row_at(rows[0]), row_at(rows[1]), row_at(rows[2])))
  spec value = Signal { node: :gate(index) }
  @signals = proof_only(
    @signals.with_item_at(rows[0], value).with_item_at(rows[1], value).with_item_at(rows[2], value)
  )
}

pub spec fn are_voters(layout: Layout, rows: [RowIndex]) -> Bool {
  rows.size == 3
    and rows.all_distinct(row => row)
    and every row in rows { layout.is_compute_row(row) }
}

fn row_at(index: RowIndex) -> Row { Row { section: 0, index } }
