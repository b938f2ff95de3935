// An operand of up to three bits, each of which is either in a row or a constant.
data Operand { value: Int, width: Int, is_constant: Bool }

fn small_operands() -> List<Operand> {
  var operands = List<Operand>()
  for width in 1..=3 {
    for value in 0..1 << width {
      for is_constant in [false, true] { operands.push(Operand { value, width, is_constant }) }
    }
  }

  operands
}

// Puts the operand's bits in the next rows of one column.
fn Operand.signals(self, edit cells: List<Bool>) -> List<Signal> {
  var signals = List<Signal>()
  for bit in 0..@width {
    is_set = (@value >> bit) & 1 == 1
    cells.push(is_set)
    signals.push(
      if not @is_constant {
        Signal { node: :row(cells.size - 1) }
      } else if is_set {
        one
      } else {
        zero
      }
    )
  }

  signals
}

fn is_high(signal: Signal, cells: [Bool], gates: [Bool]) -> Bool {
  signal.inverted != match signal.node {
    :row(row) => cells[row]
    :gate(gate) => gates[gate]
  }
}

fn evaluate(built: Circuit, outputs: [Signal], cells: [Bool]) -> Int {
  var gates = List<Bool>(), value = 0
  for gate in built.gates {
    gates.push(gate.count(input => is_high(input, cells, gates)) >= 2)
  }

  for bit, output in outputs { value += Int(is_high(output, cells, gates)) << bit }
  value
}

test "every pair of small operands is added and subtracted exactly" {
  width = each(1..=5)
  for a in small_operands() {
    for b in small_operands() {
      var cells: List<Bool> = [false], built = Circuit.new([1, 2, 3, 4, 5, 6])
      left = a.signals(edit cells)
      right = b.signals(edit cells)
      sum = add(edit built, left, right, width)
      difference = subtract(edit built, left, right, width)
      expect evaluate(built, sum, cells) == (a.value + b.value) % (1 << width)
      expect evaluate(built, difference, cells) == (a.value - b.value).floor_mod(1 << width)
    }
  }
}

test "every pair of small operands is compared exactly" {
  comparison = each(Comparison.all)
  for a in small_operands() {
    for b in small_operands() {
      var cells: List<Bool> = [false], built = Circuit.new([1, 2, 3, 4, 5, 6])
      left = a.signals(edit cells)
      right = b.signals(edit cells)
      verdict = compare(edit built, left, comparison, right)
      expected = match comparison {
        :less => a.value < b.value
        :at_most => a.value <= b.value
        :equal => a.value == b.value
        :not_equal => a.value != b.value
        :at_least => a.value >= b.value
        :greater => a.value > b.value
      }

      expect evaluate(built, [verdict], cells) == Int(expected)
    }
  }
}

test "adding zero, or comparing a number with itself, needs no gate" {
  bits = [Signal { node: :row(7) }, Signal { node: :row(8) }]
  var built = Circuit.new([7, 8])
  expect add(edit built, bits, [zero], 2) == bits
  expect compare(edit built, bits, :equal, bits) == one
  expect built.gates.is_empty()
}
