// Builds circuits for unsigned arithmetic. A number is a list of signals, lowest bit first, and the
// bits above its last are zeros.

import ./circuit { Circuit, Signal, Wires, one, zero }

pub type Comparison = less | at_most | equal | not_equal | at_least | greater

pub spec fn Comparison.holds(self, a: Int, b: Int) -> Bool {
  match self {
    :less => a < b
    :at_most => a <= b
    :equal => a == b
    :not_equal => a != b
    :at_least => a >= b
    :greater => a > b
  }
}

// Returns the lowest `width` bits of a + b.
pub fn add(edit circuit: Circuit, a: [Signal], b: [Signal], width: Size) -> List<Signal> {
  proved require circuit.has_all(a), circuit.has_all(b)

  claim circuit.extends(old circuit) and circuit.has_all(result)
  claim result.size == width
  claim every wires: Wires {
    if wires.obey(circuit.gates) {
      wires.number(result) == (wires.number(a) + wires.number(b)).floor_mod(1 << width)
    }
  }

  ripple_add(edit circuit, resized(a, width), resized(b, width), zero)
}

// Returns the lowest `width` bits of a - b, which is a + ~b + 1.
pub fn subtract(edit circuit: Circuit, a: [Signal], b: [Signal], width: Size) -> List<Signal> {
  proved require circuit.has_all(a), circuit.has_all(b)

  claim circuit.extends(old circuit) and circuit.has_all(result)
  claim result.size == width
  claim every wires: Wires {
    if wires.obey(circuit.gates) {
      wires.number(result) == (wires.number(a) - wires.number(b)).floor_mod(1 << width)
    }
  }

  ripple_add(edit circuit, resized(a, width), inverted(resized(b, width)), one)
}

pub fn compare(edit circuit: Circuit, a: [Signal], comparison: Comparison, b: [Signal]) -> Signal {
  proved require circuit.has_all(a), circuit.has_all(b)

  claim circuit.extends(old circuit) and circuit.has(result)
  claim every wires: Wires {
    if wires.obey(circuit.gates) {
      wires.is_high(result) == comparison.holds(wires.number(a), wires.number(b))
    }
  }

  width = max(a.size, b.size)
  left = resized(a, width)
  right = resized(b, width)
  match comparison {
    :greater => exceeds(edit circuit, left, right, zero)
    :at_least => exceeds(edit circuit, left, right, one)
    :at_most => exceeds(edit circuit, left, right, zero).opposite()
    :less => exceeds(edit circuit, left, right, one).opposite()
    :equal => equals(edit circuit, left, right)
    :not_equal => equals(edit circuit, left, right).opposite()
  }
}

pub fn resized(bits: [Signal], width: Size) -> List<Signal> {
  claim result.size == width and every bit in result { bit == zero or bits.has(bit) }
  claim every wires: Wires {
    if not wires.is_high(zero) { wires.number(result) == wires.number(bits) % (1 << width) }
  }

  var kept = List<Signal>()
  for i in 0..width {
    invariant kept.size == i
    invariant every wires: Wires {
      if not wires.is_high(zero) {
        wires.number(kept) == wires.number(bits[..min(i, bits.size)])
      }
    }

    kept.push(if i < bits.size { bits[i] } else { zero })
  }

  prove every wires: Wires {
    wires.number(bits[..min(width, bits.size)]) == wires.number(bits) % (1 << width)
  } by {
    low_bits_are_remainder(wires, bits, width)
  }

  kept
}

fn inverted(bits: [Signal]) -> List<Signal> {
  claim result.size == bits.size and every i, bit in result { bit.node == bits[i].node }
  claim every wires: Wires {
    wires.number(result) == (1 << bits.size) - 1 - wires.number(bits)
  }

  bits.map(bit => bit.opposite())
}

fn ripple_add(edit circuit: Circuit, a: [Signal], b: [Signal], carry_in: Signal) -> List<Signal> {
  require a.size == b.size
  proved require circuit.has_all(a), circuit.has_all(b), circuit.has(carry_in)

  claim circuit.extends(old circuit) and circuit.has_all(result)
  claim result.size == a.size
  claim every wires: Wires {
    if wires.obey(circuit.gates) {
      wires.number(result)
        == (wires.number(a) + wires.number(b) + Int(wires.is_high(carry_in))) % (1 << a.size)
    }
  }

  var sum = List<Signal>(), carry = carry_in
  for i in 0..a.size {
    invariant every wires: Wires {
      if wires.obey(circuit.gates) {
        wires.number(sum) + (if wires.is_high(carry) { 1 << i } else { 0 })
          == wires.number(a[..i]) + wires.number(b[..i]) + Int(wires.is_high(carry_in))
      }
    }

    // This form reads the incoming carry only twice, and a majority leaves three copies of it. The
    // third goes into the sum of the bit before, so with five compute rows a carry is never copied.
    partial = circuit.majority(a[i].opposite(), b[i], carry)
    carry = circuit.majority(a[i], b[i], carry)
    sum.push(circuit.majority(carry.opposite(), a[i], partial))
  }

  sum
}

// Says whether a is greater than b, or gives `on_tie` if they're equal.
fn exceeds(edit circuit: Circuit, a: [Signal], b: [Signal], on_tie: Signal) -> Signal {
  require a.size == b.size
  proved require circuit.has_all(a), circuit.has_all(b), circuit.has(on_tie)

  claim circuit.extends(old circuit) and circuit.has(result)
  claim every wires: Wires {
    if wires.obey(circuit.gates) {
      wires.obey(old circuit.gates)
        and wires.is_high(result)
          == (wires.number(a) + Int(wires.is_high(on_tie)) > wires.number(b))
    }
  }

  // A bit in which they differ overrules all of the lower ones.
  var verdict = on_tie
  for i in 0..a.size {
    invariant every wires: Wires {
      if wires.obey(circuit.gates) {
        wires.obey(old circuit.gates)
          and wires.is_high(verdict)
            == (wires.number(a[..i]) + Int(wires.is_high(on_tie)) > wires.number(b[..i]))
      }
    }

    verdict = circuit.majority(a[i], b[i].opposite(), verdict)
  }

  verdict
}

fn equals(edit circuit: Circuit, a: [Signal], b: [Signal]) -> Signal {
  require a.size == b.size
  proved require circuit.has_all(a), circuit.has_all(b)

  claim circuit.extends(old circuit) and circuit.has(result)

  at_least = exceeds(edit circuit, a, b, one)
  greater = exceeds(edit circuit, a, b, zero)
  circuit.majority(at_least, greater.opposite(), zero)
}

proof fn low_bits_are_remainder(wires: Wires, bits: [Signal], width: Size) {
  claim wires.number(bits[..min(width, bits.size)]) == wires.number(bits) % (1 << width)

  if bits.size > width {
    low_bits_are_remainder(wires, bits[..bits.size - 1], width)
    prove 1 << (bits.size - 1) == (1 << width) * (1 << (bits.size - 1 - width))
  }
}
