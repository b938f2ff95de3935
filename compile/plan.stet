// Turns an operation into commands for section 0: it builds a circuit, and schedules it.

import ../column { cell_after, number_after }
import ../commands { Command, RowIndex }
import ../layout { Layout, zero_row }
import ./arithmetic { Comparison }
import ./circuit { Circuit, Gate, Signal, Wires, one, settled, settled_wires_obey, zero }
import ./logic
import ./schedule { Output }

part proofs/plan

// A Size is the width of the answer. An opposite only reads its first operand, and a choice is the
// only one to read its third.
pub type Operation =
  | add(Size)
  | subtract(Size)
  | compare(Comparison)
  | both
  | either
  | opposite
  | choose(Size)

// The rows hold a number's bits, lowest first.
pub type Operand = rows(List<RowIndex>) | constant(u64)

pub fn Operand.row_list(self) -> [RowIndex] {
  match self {
    :rows(rows) => rows
    :constant(_) => []
  }
}

pub data Plan { program: List<Command>, answer_rows: List<RowIndex> }

// Whatever a column holds, it ends up with the answer of ordinary arithmetic.
pub spec fn Plan.works_out(self, operation: Operation, a: Operand, b: Operand, c: Operand) -> Bool {
  every cells: List<Bool> {
    if not cell_after([], cells, zero_row) {
      number_after(@program, cells, @answer_rows)
        == operation.answer(a.value(cells), b.value(cells), c.value(cells))
    }
  }
}

// Returns none if there are too few free rows.
pub fn plan(
  layout: Layout,
  operation: Operation,
  a: Operand,
  b: Operand,
  c: Operand,
  free_rows: [RowIndex],
) -> Plan? {
  proved require free_rows.size <= layout.rows
  proved require free_rows.all_distinct(row => row),
    every row in free_rows { layout.is_data_row(row) }
  proved require every row in a.row_list() + b.row_list() + c.row_list() {
    layout.is_data_row(row) and not free_rows.has(row)
  }

  claim never panics
  claim if result is some(made) {
    made.works_out(operation, a, b, c) and made.answer_rows.size == operation.width()
  }

  // No row changes, apart from the compute rows and the free ones.
  claim if result is some(made) {
    every row: RowIndex {
      layout.is_compute_row(row) or free_rows.has(row) or column.keeps(made.program, row)
    }
  }

  claim if result is some(made) {
    every command in made.program { layout.allows(1, command) }
  }

  claim if result is some(made) {
    spec inputs = a.row_list() + b.row_list() + c.row_list()
    column.votes_only_on(made.program, inputs)
      and every row in made.answer_rows { column.comes_from(made.program, row, inputs) }
  }

  claim if result is some(made) { made.answer_rows.is_prefix_of(free_rows) }

  var built = Circuit.new(a.row_list() + b.row_list() + c.row_list())
  bits = operation.build(edit built, a.signals(), b.signals(), c.signals())
  answer_rows = try free_rows.slice(0, bits.size)
  outputs = List.filled_by(bits.size, i => Output { signal: bits[i], row: answer_rows[i] })
  program = try schedule.schedule(layout, built, outputs, free_rows[bits.size..])

  prove every cells: List<Bool> {
    if not cell_after([], cells, zero_row) {
      number_after(program, cells, answer_rows)
        == operation.answer(a.value(cells), b.value(cells), c.value(cells))
    }
  } by {
    spec wires = settled(built.gates, cells)
    settled_wires_obey(built.gates, cells)
    same_bits_same_number(wires, bits, program, answer_rows)
  }

  Plan { program, answer_rows: copy answer_rows }
}

fn Operation.build(
  self,
  edit built: Circuit,
  a: [Signal],
  b: [Signal],
  c: [Signal],
) -> List<Signal> {
  proved require built.has_all(a), built.has_all(b), built.has_all(c)

  claim result.size == @width() and built.extends(old built) and built.has_all(result)
  claim every wires: Wires {
    if wires.obey(built.gates) {
      wires.number(result) == @answer(wires.number(a), wires.number(b), wires.number(c))
    }
  }

  match self {
    :add(width) => arithmetic.add(edit built, a, b, width)
    :subtract(width) => arithmetic.subtract(edit built, a, b, width)
    :compare(comparison) => [arithmetic.compare(edit built, a, comparison, b)]
    :both => [logic.both(edit built, a, b)]
    :either => [logic.either(edit built, a, b)]
    :opposite => [logic.picks(edit built, a).opposite()]
    :choose(width) => logic.choose(edit built, a, b, c, width)
  }
}

fn Operand.signals(self) -> List<Signal> {
  claim every bit in result { bit.node is :row(_) and bit.is_from(@row_list()) }
  claim every wires: Wires {
    if not wires.is_high(zero) { wires.number(result) == @value(wires.rows) }
  }

  match self {
    :rows(rows) => {
      bits = rows.map(row => Signal { node: :row(row) })
      prove every wires: Wires { wires.number(bits) == number_after([], wires.rows, rows) } by {
        same_bits_same_number(wires, bits, [], rows)
      }

      bits
    }
    :constant(value) => constant_bits(value)
  }
}

fn constant_bits(value: u64) -> List<Signal> {
  claim every bit in result { bit.node == zero.node }
  claim every wires: Wires {
    if not wires.is_high(zero) { wires.number(result) == value }
  }

  var bits = List<Signal>(), rest = value
  while rest != 0 {
    invariant every wires: Wires {
      if not wires.is_high(zero) { wires.number(bits) + rest * (1 << bits.size) == value }
    }

    bits.push(if rest % 2 == 1 { one } else { zero })
    rest /= 2
  }

  bits
}

pub spec fn Operation.width(self) -> Int {
  match self {
    :add(width) | :subtract(width) | :choose(width) => width
    :compare(_) | :both | :either | :opposite => 1
  }
}

pub spec fn Operation.answer(self, a: Int, b: Int, c: Int) -> Int {
  match self {
    :add(width) => (a + b).floor_mod(1 << width)
    :subtract(width) => (a - b).floor_mod(1 << width)
    :compare(comparison) => Int(comparison.holds(a, b))
    :both => Int(a != 0 and b != 0)
    :either => Int(a != 0 or b != 0)
    :opposite => Int(a == 0)
    :choose(width) => (if a != 0 { b } else { c }) % (1 << width)
  }
}

pub spec fn Operand.value(self, cells: [Bool]) -> Int {
  match self {
    :rows(rows) => number_after([], cells, rows)
    :constant(value) => Int(value)
  }
}
