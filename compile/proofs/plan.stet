// Lemmas that connect a circuit's wires to a column's cells.
part of plan

proof fn same_bits_same_number(wires: Wires, bits: [Signal], program: [Command], rows: [RowIndex]) {
  require bits.size == rows.size
  require every i in 0..bits.size {
    cell_after(program, wires.rows, rows[i]) == wires.is_high(bits[i])
  }

  claim wires.number(bits) == number_after(program, wires.rows, rows)

  if bits.size > 0 {
    same_bits_same_number(wires, bits[..bits.size - 1], program, rows[..rows.size - 1])
  }
}
