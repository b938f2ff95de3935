// Builds circuits for unsigned arithmetic. A number is a list of signals, lowest bit first, and the
// bits above its last are zeros.

import ./circuit { Circuit, Signal, one, zero }

pub type Comparison = less | at_most | equal | not_equal | at_least | greater

// Returns the lowest `width` bits of a + b.
pub fn add(edit circuit: Circuit, a: [Signal], b: [Signal], width: Size) -> List<Signal> {
  ripple_add(edit circuit, resized(a, width), resized(b, width), zero)
}

// Returns the lowest `width` bits of a - b, which is a + ~b + 1.
pub fn subtract(edit circuit: Circuit, a: [Signal], b: [Signal], width: Size) -> List<Signal> {
  ripple_add(edit circuit, resized(a, width), resized(b, width).map(bit => bit.opposite()), one)
}

pub fn compare(edit circuit: Circuit, a: [Signal], comparison: Comparison, b: [Signal]) -> Signal {
  width = max(a.size, b.size)
  left = resized(a, width)
  right = resized(b, width)
  match comparison {
    :greater => exceeds(edit circuit, left, right, zero)
    :at_least => exceeds(edit circuit, left, right, one)
    :at_most => exceeds(edit circuit, left, right, zero).opposite()
    :less => exceeds(edit circuit, left, right, one).opposite()
    :equal => equals(edit circuit, left, right)
    :not_equal => equals(edit circuit, left, right).opposite()
  }
}

fn resized(bits: [Signal], width: Size) -> List<Signal> {
  List.filled_by(width, i => if i < bits.size { bits[i] } else { zero })
}

fn ripple_add(edit circuit: Circuit, a: [Signal], b: [Signal], carry_in: Signal) -> List<Signal> {
  require a.size == b.size

  var sum = List<Signal>(), carry = carry_in
  for i in 0..a.size {
    // This form reads the incoming carry only twice, and a majority leaves three copies of it. The
    // third goes into the sum of the bit before, so with five compute rows a carry is never copied.
    partial = circuit.majority(a[i].opposite(), b[i], carry)
    carry = circuit.majority(a[i], b[i], carry)
    sum.push(circuit.majority(carry.opposite(), a[i], partial))
  }

  sum
}

// Says whether a is greater than b, or gives `on_tie` if they're equal.
fn exceeds(edit circuit: Circuit, a: [Signal], b: [Signal], on_tie: Signal) -> Signal {
  require a.size == b.size

  // A bit in which they differ overrules all of the lower ones.
  var verdict = on_tie
  for i in 0..a.size { verdict = circuit.majority(a[i], b[i].opposite(), verdict) }
  verdict
}

fn equals(edit circuit: Circuit, a: [Signal], b: [Signal]) -> Signal {
  require a.size == b.size

  at_least = exceeds(edit circuit, a, b, one)
  greater = exceeds(edit circuit, a, b, zero)
  circuit.majority(at_least, greater.opposite(), zero)
}
