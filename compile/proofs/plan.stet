// Lemmas that connect a circuit's wires to a column's cells.
part of plan

// The values that the gates take, when they're worked out in order.
spec fn settled(gates: [Gate], cells: [Bool]) -> Wires {
  claim result.rows == cells and result.gates.size == gates.size

  last = gates.last() else return Wires { rows: cells, gates: [] }
  earlier = settled(gates[..gates.size - 1], cells)
  Wires { rows: cells, gates: earlier.gates + [earlier.vote(last)] }
}

// The circuits' claims are about wires that obey them, and this shows that every column has some.
proof fn settled_wires_obey(gates: [Gate], cells: [Bool]) {
  require circuit.reads_only_earlier(gates), not cell_after([], cells, zero_row)

  claim settled(gates, cells).obey(gates)

  if gates.size > 0 { settled_wires_obey(gates[..gates.size - 1], cells) }
}

proof fn same_bits_same_number(wires: Wires, bits: [Signal], program: [Command], rows: [RowIndex]) {
  require bits.size == rows.size
  require every i in 0..bits.size {
    cell_after(program, wires.rows, rows[i]) == wires.is_high(bits[i])
  }

  claim wires.number(bits) == number_after(program, wires.rows, rows)

  if bits.size > 0 {
    same_bits_same_number(wires, bits[..bits.size - 1], program, rows[..rows.size - 1])
  }
}
