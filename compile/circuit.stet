// A circuit of majority gates, whose inputs are a section's rows. It says what to work out for each
// column, and leaves the choice of compute rows to the scheduler.

import ../commands { RowIndex }
import ../layout { zero_row }

pub type Node = row(RowIndex) | gate(Size)

// Inverting costs nothing here, since a row can be inverted on its way into a compute row.
pub data Signal { node: Node, inverted: Bool = false }

pub const zero = Signal { node: :row(zero_row) }
pub const one = Signal { node: :row(zero_row), inverted: true }

pub fn Signal.opposite(self) -> Signal { Signal { ..self, inverted: not @inverted } }

pub type Gate = [Signal; 3]

// A gate only reads earlier gates, its inputs are three different nodes, and no two are the same.
pub type Circuit { pub readonly gates: List<Gate> }

pub fn Circuit.new() -> Circuit { Circuit { gates: [] } }

// Returns a signal for the majority of the three, and only adds a gate if it has to.
pub fn Circuit.majority(edit self, a: Signal, b: Signal, c: Signal) -> Signal {
  // Two inputs that always agree decide the vote, and two that never do leave it to the third.
  if a.node == b.node {
    return if a == b { a } else { c }
  }

  if a.node == c.node {
    return if a == c { a } else { b }
  }

  if b.node == c.node {
    return if b == c { b } else { a }
  }

  if @gates.find([a, b, c]) is some(index) { return Signal { node: :gate(index) } }
  @gates.push([a, b, c])
  Signal { node: :gate(@gates.size - 1) }
}
