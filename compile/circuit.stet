// A circuit of majority gates, whose inputs are a section's rows. It says what to work out for each
// column, and leaves the choice of compute rows to the scheduler.

import ../commands { RowIndex }
import ../layout { zero_row }

part proofs/circuit

pub type Node = row(RowIndex) | gate(Size)

// Inverting costs nothing here, since a row can be inverted on its way into a compute row.
pub data Signal { node: Node, inverted: Bool = false }

pub const zero = Signal { node: :row(zero_row) }
pub const one = Signal { node: :row(zero_row), inverted: true }

pub fn Signal.opposite(self) -> Signal { Signal { ..self, inverted: not @inverted } }

pub type Gate = [Signal; 3]

// No two gates are the same.
pub type Circuit { pub readonly gates: List<Gate>, pub readonly inputs: ProofOnly<List<RowIndex>> }
  claim reads_only_earlier(@gates)
  claim every gate in @gates {
    has_different_nodes(gate) and every input in gate { input.is_from(@inputs) }
  }

// The inputs are the rows that it may read, besides the row of zeros.
pub fn Circuit.new(inputs: [RowIndex]) -> Circuit {
  Circuit { gates: [], inputs: proof_only(inputs) }
}

// Returns a signal for the majority of the three, and only adds a gate if it has to.
pub fn Circuit.majority(edit self, a: Signal, b: Signal, c: Signal) -> Signal {
  proved require @has(a), @has(b), @has(c)

  claim @extends(old self) and @has(result)
  claim every wires: Wires {
    if wires.obey(@gates) {
      wires.obey(old @gates) and wires.is_high(result) == wires.vote([a, b, c])
    }
  }

  // Two inputs that always agree decide the vote, and two that never do leave it to the third.
  if a.node == b.node {
    return if a == b { a } else { c }
  }

  if a.node == c.node {
    return if a == c { a } else { b }
  }

  if b.node == c.node {
    return if b == c { b } else { a }
  }

  if @gates.find([a, b, c]) is some(index) { return Signal { node: :gate(index) } }
  @gates.push([a, b, c])
  Signal { node: :gate(@gates.size - 1) }
}

// The rest is only for claims.

pub spec fn reads_only_earlier(gates: [Gate]) -> Bool {
  every index, gate in gates {
    every i in 0..3 {
      if gate[i].node is :gate(source) { source < index }
    }
  }
}

// Whether the signal is a row's, or that of one of the first `count` gates.
pub spec fn Signal.is_before(self, count: Int) -> Bool {
  not (@node is :gate(index) and index >= count)
}

// Whether the signal is a gate's, or that of the row of zeros or one of these rows.
pub spec fn Signal.is_from(self, rows: [RowIndex]) -> Bool {
  not (@node is :row(row) and row != zero_row and not rows.has(row))
}

pub spec fn Signal.row(self) -> RowIndex? {
  if @node is :row(row) { row } else { none }
}

pub spec fn has_different_nodes(gate: Gate) -> Bool {
  gate[0].node != gate[1].node and gate[1].node != gate[2].node and gate[0].node != gate[2].node
}

pub spec fn Circuit.has(self, signal: Signal) -> Bool {
  signal.is_before(@gates.size) and signal.is_from(@inputs)
}

pub spec fn Circuit.has_all(self, signals: [Signal]) -> Bool {
  every signal in signals { @has(signal) }
}

pub spec fn Circuit.extends(self, earlier: Circuit) -> Bool {
  @inputs == earlier.inputs and @gates.size >= earlier.gates.size
}

// What each row and each gate holds, in one column.
pub spec data Wires { rows: List<Bool>, gates: List<Bool> }

pub spec fn Wires.is_high(self, signal: Signal) -> Bool {
  signal.inverted != match signal.node {
    :row(row) => @rows.get(row) == true
    :gate(gate) => @gates.get(gate) == true
  }
}

pub spec fn Wires.vote(self, gate: Gate) -> Bool {
  Int(@is_high(gate[0])) + Int(@is_high(gate[1])) + Int(@is_high(gate[2])) >= 2
}

// Whether the row of zeros holds a zero, and each gate the majority of its inputs.
pub spec fn Wires.obey(self, gates: [Gate]) -> Bool {
  not @is_high(zero) and every index, gate in gates { (@gates.get(index) == true) == @vote(gate) }
}

// The unsigned number that the signals spell, lowest bit first.
pub spec fn Wires.number(self, bits: [Signal]) -> Int {
  claim 0 <= result < 1 << bits.size

  top = bits.last() else return 0
  @number(bits[..bits.size - 1]) + if @is_high(top) { 1 << (bits.size - 1) } else { 0 }
}
