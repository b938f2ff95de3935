// What a translator's steps have worked out so far.
part of translate

spec fn Translator.is_for(self, operands: OperandRows, gates_done: Int) -> Bool {
  @operands == operands and @is_inverted.size == gates_done == @saved_in.size
}

spec fn Translator.held(self, wires: Wires, place: Place) -> Bool? {
  bit_after(@steps, @operands.bits(wires.rows), place)
}

spec fn Translator.has_gate(self, wires: Wires, place: Place, index: Int) -> Bool {
  @held(wires, place) == ((wires.gates.get(index) == true) != (@is_inverted.get(index) == true))
}

spec fn Translator.has_saved(self, wires: Wires) -> Bool {
  every index, saved in @saved_in {
    if saved is some(strip) { @has_gate(wires, :strip(:scratch, strip), index) }
  }
}

// Whether each saved gate is in its strip, and the latest gate is in the accumulator.
spec fn Translator.has_gates(self, wires: Wires) -> Bool {
  @has_saved(wires)
    and (@is_inverted.is_empty() or @has_gate(wires, :accumulator, @is_inverted.size - 1))
}

// Whether each value that the gate reads from scratch space is kept at least until then.
spec fn are_covered(last_reads: [Size?], index: Size, gate: Gate) -> Bool {
  every position, input in gate {
    if input.node is :gate(source) and accumulated_input(index, gate) != position {
      last_reads.get(source) is some(some(last)) and last >= index
    }
  }
}

// Whether each value that a gate from this one on reads from scratch space is there.
spec fn Translator.keeps_needed(self, index: Size) -> Bool {
  every source, saved in @saved_in {
    if @last_reads.get(source) is some(some(last)) and last >= index { saved is not none }
  }
}

spec fn Translator.can_read(self, signal: Signal) -> Bool {
  match signal.node {
    :gate(index) => index < @saved_in.size and @saved_in[index] is not none
    :row(_) => signal.is_from(@operands.all())
  }
}

// Whether the gate can be the next to be translated.
spec fn Translator.is_ready(self, index: Size, gate: Gate) -> Bool {
  @is_for(@operands, index)
    and index < @last_reads.size
    and @keeps_needed(index)
    and are_covered(@last_reads, index, gate)
    and every input in gate { input.is_before(index) and input.is_from(@operands.all()) }
}
