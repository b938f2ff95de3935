// Lemmas about a circuit's wires.
part of circuit

// The values that the gates take, when they're worked out in order.
pub spec fn settled(gates: [Gate], cells: [Bool]) -> Wires {
  claim result.rows == cells and result.gates.size == gates.size

  last = gates.last() else return Wires { rows: cells, gates: [] }
  earlier = settled(gates[..gates.size - 1], cells)
  Wires { rows: cells, gates: earlier.gates + [earlier.vote(last)] }
}

// The circuits' claims are about wires that obey them, and this shows that every column has some.
pub proof fn settled_wires_obey(gates: [Gate], cells: [Bool]) {
  require reads_only_earlier(gates), cells.get(zero_row) != true

  claim settled(gates, cells).obey(gates)

  if gates.size > 0 { settled_wires_obey(gates[..gates.size - 1], cells) }
}
