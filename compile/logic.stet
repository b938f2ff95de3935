// Builds circuits that join tests, and choose by them. A test is any number, and picks the columns
// in which it isn't zero.

import ./arithmetic { resized }
import ./circuit { Circuit, Signal, Wires, one, zero }

pub fn both(edit circuit: Circuit, a: [Signal], b: [Signal]) -> Signal {
  proved require circuit.has_all(a), circuit.has_all(b)

  claim circuit.extends(old circuit) and circuit.has(result)
  claim every wires: Wires {
    if wires.obey(circuit.gates) {
      wires.is_high(result) == (wires.number(a) != 0 and wires.number(b) != 0)
    }
  }

  left = picks(edit circuit, a)
  right = picks(edit circuit, b)
  circuit.majority(left, right, zero)
}

pub fn either(edit circuit: Circuit, a: [Signal], b: [Signal]) -> Signal {
  proved require circuit.has_all(a), circuit.has_all(b)

  claim circuit.extends(old circuit) and circuit.has(result)
  claim every wires: Wires {
    if wires.obey(circuit.gates) {
      wires.is_high(result) == (wires.number(a) != 0 or wires.number(b) != 0)
    }
  }

  left = picks(edit circuit, a)
  right = picks(edit circuit, b)
  circuit.majority(left, right, one)
}

// Returns the lowest `width` bits of a where the test picks, and of b elsewhere.
pub fn choose(
  edit circuit: Circuit,
  test: [Signal],
  a: [Signal],
  b: [Signal],
  width: Size,
) -> List<Signal> {
  proved require circuit.has_all(test), circuit.has_all(a), circuit.has_all(b)

  claim circuit.extends(old circuit) and circuit.has_all(result)
  claim result.size == width
  claim every wires: Wires {
    if wires.obey(circuit.gates) {
      wires.number(result)
        == wires.number(if wires.number(test) != 0 { a } else { b }) % (1 << width)
    }
  }

  is_picked = picks(edit circuit, test)
  first = resized(a, width)
  second = resized(b, width)
  var chosen = List<Signal>()
  for i in 0..width {
    invariant every wires: Wires {
      if wires.obey(circuit.gates) {
        wires.is_high(is_picked) == (wires.number(test) != 0)
          and wires.number(chosen)
            == if wires.is_high(is_picked) {
              wires.number(first[..i])
            } else {
              wires.number(second[..i])
            }
      }
    }

    if_picked = circuit.majority(is_picked, first[i], zero)
    otherwise = circuit.majority(is_picked.opposite(), second[i], zero)
    chosen.push(circuit.majority(if_picked, otherwise, one))
  }

  chosen
}

// Says whether any of the bits is set. That takes no gate for a single bit or a constant.
pub fn picks(edit circuit: Circuit, bits: [Signal]) -> Signal {
  proved require circuit.has_all(bits)

  claim circuit.extends(old circuit) and circuit.has(result)
  claim every wires: Wires {
    if wires.obey(circuit.gates) {
      wires.obey(old circuit.gates) and wires.is_high(result) == (wires.number(bits) != 0)
    }
  }

  var is_picked = zero
  for bit in bits { is_picked = circuit.majority(is_picked, bit, one) }
  is_picked
}
