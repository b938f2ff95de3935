// What a translator's steps have worked out so far.
part of steps

// Steps never write to an operand, or to the strip of zeros.
pub proof fn inputs_are_kept(steps: [Step], first: [Bool], second: [Bool]) {
  claim every bit: Size {
    bit_after(steps, first, second, :strip(:first, bit)) == first.get(bit)
      and bit_after(steps, first, second, :strip(:second, bit)) == second.get(bit)
  }

  claim bit_after(steps, first, second, :strip(:scratch, 0)) == false

  if steps.size > 0 { inputs_are_kept(steps[..steps.size - 1], first, second) }
}

spec fn Translator.is_for(
  self,
  first_rows: [RowIndex],
  second_rows: [RowIndex],
  gates_done: Int,
) -> Bool {
  @first_rows == first_rows
    and @second_rows == second_rows
    and @is_inverted.size == gates_done == @saved_in.size
}

spec fn Translator.held(self, wires: Wires, place: Place) -> Bool? {
  bit_after(@steps, bits_in(wires.rows, @first_rows), bits_in(wires.rows, @second_rows), place)
}

spec fn Translator.has_gate(self, wires: Wires, place: Place, index: Int) -> Bool {
  @held(wires, place) == ((wires.gates.get(index) == true) != (@is_inverted.get(index) == true))
}

spec fn Translator.has_saved(self, wires: Wires) -> Bool {
  every index, saved in @saved_in {
    if saved is some(strip) { @has_gate(wires, :strip(:scratch, strip), index) }
  }
}

// Whether each saved gate is in its strip, and the latest gate is in the accumulator.
spec fn Translator.has_gates(self, wires: Wires) -> Bool {
  @has_saved(wires)
    and (@is_inverted.is_empty() or @has_gate(wires, :accumulator, @is_inverted.size - 1))
}
