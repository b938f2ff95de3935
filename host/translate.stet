// Translates a section's commands into steps for the host.
//
// Most commands only carry a value from one row to another, and doing that to the host's memory
// would take far longer than the majorities do. So this follows each copy and inversion once, for
// all columns, and has every majority read its inputs from where they started. The latest majority
// stays in the host's registers, as the accumulator.

import ../column { bits_in, cell_after }
import ../commands { Command, RowIndex, max_rows }
import ../compile/circuit { Gate, Signal, Wires }
import ../layout { zero_row }
import ./routine { Routine, max_scratch_strips }
import ./steps {
  Flip, Input, OperandBits, OperandWidths, Place, SaveStrip, Step, bit_after, flipped,
  inputs_are_kept,
}

part proofs/translate

// Each list of rows has the lowest bit first. A constant has none, and nor does an operand that the
// operation doesn't take.
pub data OperandRows { first: [RowIndex], second: [RowIndex], third: [RowIndex] }

pub spec fn OperandRows.all(self) -> List<RowIndex> { @first + @second + @third }

pub spec fn OperandRows.bits(self, cells: [Bool]) -> OperandBits {
  OperandBits {
    first: bits_in(cells, @first),
    second: bits_in(cells, @second),
    third: bits_in(cells, @third),
  }
}

pub spec fn OperandRows.widths(self) -> OperandWidths {
  OperandWidths { first: @first.size, second: @second.size, third: @third.size }
}

pub spec fn votes_in(steps: [Step]) -> Int { steps.count(step => step is :vote(_, _)) }

// Whether the steps give what the commands would leave in the answer's rows, whatever a column
// holds.
pub spec fn stand_for(
  steps: [Step],
  program: [Command],
  operands: OperandRows,
  answer_rows: [RowIndex],
) -> Bool {
  every cells: List<Bool> {
    if not cell_after([], cells, zero_row) {
      every bit, row in answer_rows {
        bit_after(steps, operands.bits(cells), :answer(bit)) == cell_after(program, cells, row)
      }
    }
  }
}

// The answer's rows have the lowest bit first.
pub fn translate(program: [Command], operands: OperandRows, answer_rows: [RowIndex]) -> Routine {
  spec inputs = operands.all()
  proved require inputs.size <= 3 * max_rows, column.votes_only_on(program, inputs)
  proved require every row in answer_rows { column.comes_from(program, row, inputs) }

  claim never panics
  claim every step in result.steps {
    step.fits(operands.widths(), result.scratch_strips, answer_rows.size)
  }

  claim result.scratch_strips <= max_scratch_strips

  // Every majority is run, even if the answer doesn't depend on it.
  claim votes_in(result.steps) == program.count(command => command is :majority(_, _, _))
  claim stand_for(result.steps, program, operands, answer_rows)

  (gates, answer) = follow_copies(program, answer_rows)
  prove every gate in gates {
    every input in gate { input.is_from(inputs) }
  }

  prove every signal in answer { signal.is_from(inputs) }
  var translator = Translator {
    operands,
    answer_width: proof_only(answer_rows.size),
    last_reads: find_last_reads(gates),
  }

  spec last_reads = translator.last_reads
  var bits_of = List.filled(gates.size, List<Size>())
  for bit, signal in answer {
    invariant translator.answer_width == answer_rows.size
    invariant translator.is_for(operands, 0)
      and bits_of.size == gates.size
      and translator.last_reads == last_reads
    invariant every index, bits in bits_of {
      every other: Size {
        bits.has(other) == (other < bit and answer[other].node == :gate(index))
      }
    }

    invariant every wires: Wires {
      if wires.obey(gates) {
        every other in 0..bit {
          answer[other].node is :gate(_)
            or translator.held(wires, :answer(other)) == wires.is_high(answer[other])
        }
      }
    }

    match signal.node {
      :gate(index) => bits_of[index].push(bit)
      :row(_) => translator.emit_row(signal, bit)
    }
  }

  for index, gate in gates {
    invariant translator.answer_width == answer_rows.size
    invariant translator.is_for(operands, index)
      and translator.last_reads == last_reads
      and translator.keeps_needed(index)
    invariant every wires: Wires {
      if wires.obey(gates) {
        translator.has_gates(wires) and every bit, signal in answer {
          not signal.is_before(index)
            or translator.held(wires, :answer(bit)) == wires.is_high(signal)
        }
      }
    }

    translator.add_majority(index, gate)
    for done, bit in bits_of[index] {
      invariant translator.answer_width == answer_rows.size
      invariant translator.is_for(operands, index + 1)
        and translator.last_reads == last_reads
        and translator.keeps_needed(index + 1)
      invariant every wires: Wires {
        if wires.obey(gates) {
          translator.has_gates(wires) and every other, signal in answer {
            if signal.is_before(index) or bits_of[index][..done].has(other) {
              translator.held(wires, :answer(other)) == wires.is_high(signal)
            }
          }
        }
      }

      translator.steps.push(:emit(bit, flip(answer[bit].inverted != translator.is_inverted[index])))
    }
  }

  prove every cells: List<Bool> {
    if not cell_after([], cells, zero_row) {
      every bit, row in answer_rows {
        bit_after(translator.steps, operands.bits(cells), :answer(bit))
          == cell_after(program, cells, row)
      }
    }
  } by {
    circuit.settled_wires_obey(gates, cells)
    prove every bit, signal in answer {
      translator.held(circuit.settled(gates, cells), :answer(bit))
        == circuit.settled(gates, cells).is_high(signal)
    }
  }

  Routine { steps: translator.steps, scratch_strips: translator.scratch_strips }
}

// Returns the inputs of each majority command, and what the answer's rows hold at the end.
fn follow_copies(program: [Command], answer_rows: [RowIndex]) -> (List<Gate>, List<Signal>) {
  claim circuit.reads_only_earlier(result.0)
  claim result.0.size == program.count(command => command is :majority(_, _, _))
  claim every bit, signal in result.1 { signal.row() == column.origin(program, answer_rows[bit]) }
  claim every inputs: List<RowIndex> {
    if column.votes_only_on(program, inputs) {
      every gate in result.0 {
        every input in gate { input.is_from(inputs) }
      }
    }
  }

  claim result.1.size == answer_rows.size
    and every signal in result.1 { signal.is_before(result.0.size) }
  claim every wires: Wires {
    if wires.obey(result.0) {
      every bit, row in answer_rows {
        wires.is_high(result.1[bit]) == cell_after(program, wires.rows, row)
      }
    }
  }

  var held = List.filled_by(max_rows, row => Signal { node: :row(row) }), gates = List<Gate>()
  for done, command in program {
    invariant every row, signal in held {
      row < max_rows and signal.row() == column.origin(program[..done], row)
    }

    invariant held.size == max_rows
      and circuit.reads_only_earlier(gates)
      and every signal in held { signal.is_before(gates.size) }
    invariant every wires: Wires {
      if wires.obey(gates) {
        every row: RowIndex {
          wires.is_high(held[row]) == cell_after(program[..done], wires.rows, row)
        }
      }
    }

    match command {
      :copy_row(from, to) => held[to.index] = held[from.index]
      :invert(from, to) => held[to.index] = held[from.index].opposite()
      :majority(a, b, c) => {
        gates.push([held[a.index], held[b.index], held[c.index]])
        for row in [a, b, c] { held[row.index] = Signal { node: :gate(gates.size - 1) } }
      }
    }
  }

  (gates, answer_rows.map(row => held[row]))
}

// The position of an input that's the result of the gate before, and so is in the accumulator.
fn accumulated_input(index: Size, gate: Gate) -> Int? {
  gate.find_where(input => input.node is :gate(source) and source + 1 == index)
}

// For each gate, the last one that has to read it from scratch space, if any does.
fn find_last_reads(gates: [Gate]) -> List<Size?> {
  proved require circuit.reads_only_earlier(gates)

  claim result.size == gates.size
    and every index, gate in gates { are_covered(result, index, gate) }

  var last_reads = List<Size?>.filled(gates.size, none)
  for index, gate in gates {
    accumulated = accumulated_input(index, gate)
    for position, input in gate {
      if input.node is :gate(source) and accumulated != position { last_reads[source] = index }
    }
  }

  last_reads
}

type Translator {
  operands: OperandRows,
  answer_width: ProofOnly<Size>,
  last_reads: List<Size?>,

  // For each gate so far, whether the host holds the opposite of its value, and the scratch strip
  // that it was saved in, if it's still needed.
  is_inverted: List<Bool> = [],
  saved_in: List<SaveStrip?> = [],
  scratch_strips: SaveStrip = 1,
  idle_strips: List<SaveStrip> = [],
  was_read: [Bool; max_rows] = [false; max_rows],
  steps: List<Step> = [],
}
  // No strip is given to two values at once.
  claim @idle_strips.all_distinct(strip => strip)
    and every strip in @idle_strips { strip < @scratch_strips }
  claim every index, saved in @saved_in {
    if saved is some(strip) {
      strip < @scratch_strips
        and not @idle_strips.has(strip)
        and every earlier in 0..index { @saved_in[earlier] != strip }
    }
  }

  claim @saved_in.size <= @is_inverted.size and @scratch_strips <= @saved_in.size + 1
  claim every step in @steps {
    step.fits(@operands.widths(), @scratch_strips, @answer_width)
  }
  claim votes_in(@steps) == @is_inverted.size
  claim every method { @answer_width == old @answer_width }

fn Translator.emit_row(edit self, signal: Signal, bit: Size) {
  proved require @saved_in.is_empty(), @can_read(signal), bit < @answer_width

  claim identical(self, Translator { ..old self, was_read: @was_read, steps: @steps })
  claim every wires: Wires {
    if not wires.is_high(circuit.zero) {
      every other: Size {
        @held(wires, :answer(other))
          == if other == bit {
            some(wires.is_high(signal))
          } else {
            (old self).held(wires, :answer(other))
          }
      }
    }
  }

  @steps.push(:load(@input(signal)))
  @steps.push(:emit(bit, 0))
}

fn Translator.add_majority(edit self, index: Size, gate: Gate) {
  proved require @is_ready(index, gate)

  claim @is_for(old @operands, index + 1)
  claim @last_reads == old @last_reads and @keeps_needed(index + 1)
  claim every wires: Wires {
    if (old self).has_gates(wires)
        and not wires.is_high(circuit.zero)
        and (wires.gates.get(index) == true) == wires.vote(gate) {
      @has_gates(wires)
    }
  }

  claim every wires: Wires {
    every bit: Size {
      @held(wires, :answer(bit)) == (old self).held(wires, :answer(bit))
    }
  }

  @vote(index, gate)
  for input in gate {
    if input.node is :gate(source) and @last_reads[source] == index { @release(source) }
  }

  if @last_reads[index] is none { @saved_in.push(none) } else { @save() }
}

// Leaves the gate's value, or its opposite, in the accumulator.
fn Translator.vote(edit self, index: Size, gate: Gate) {
  proved require @is_ready(index, gate)

  claim identical(self, Translator {
    ..old self,
    was_read: @was_read,
    steps: @steps,
    is_inverted: @is_inverted,
  })

  claim @is_inverted.size == index + 1
  claim every wires: Wires {
    if (old self).has_gates(wires)
        and not wires.is_high(circuit.zero)
        and (wires.gates.get(index) == true) == wires.vote(gate) {
      @has_gates(wires)
    }
  }

  claim every wires: Wires {
    every bit: Size {
      @held(wires, :answer(bit)) == (old self).held(wires, :answer(bit))
    }
  }

  accumulated = accumulated_input(index, gate)
  position = accumulated else 0
  if accumulated is none { @steps.push(:load(@input(gate[0]))) }

  // If the accumulator holds the opposite of its input, inverting the other two as well gives the
  // opposite of the majority, at no cost.
  is_inverted = accumulated is not none and gate[position].inverted != @is_inverted[index - 1]
  prove every wires: Wires {
    if (old self).has_gates(wires) and not wires.is_high(circuit.zero) {
      @has_saved(wires)
        and @held(wires, :accumulator) == (wires.is_high(gate[position]) != is_inverted)
    }
  }

  @steps.push(
    :vote(
      @input(gate[(position + 1) % 3], is_inverted),
      @input(gate[(position + 2) % 3], is_inverted),
    )
  )

  @is_inverted.push(is_inverted)
}

// Gives back the strip of a gate that won't be read again.
fn Translator.release(edit self, index: Size) {
  if @saved_in[index].take() is some(strip) { @idle_strips.push(strip) }
}

// Saves the latest gate's value from the accumulator.
fn Translator.save(edit self) {
  proved require @saved_in.size + 1 == @is_inverted.size

  claim @is_for(old @operands, old @is_inverted.size)
  claim @last_reads == old @last_reads
    and (old @saved_in).is_prefix_of(@saved_in)
    and @saved_in[@saved_in.size - 1] is not none
  claim every wires: Wires {
    if (old self).has_gates(wires) { @has_gates(wires) }
  }

  claim every wires: Wires {
    every bit: Size {
      @held(wires, :answer(bit)) == (old self).held(wires, :answer(bit))
    }
  }

  strip = @idle_strips.pop() else {
    @scratch_strips += 1
    @scratch_strips - 1
  }

  @steps.push(:save(strip))
  @saved_in.push(strip)
}

fn Translator.input(edit self, signal: Signal, wants_opposite: Bool = false) -> Input {
  proved require @can_read(signal)

  claim identical(self, Translator { ..old self, was_read: @was_read })
  claim result.fits(@operands.widths(), @scratch_strips)
  claim every wires: Wires {
    if @has_saved(wires) and not wires.is_high(circuit.zero) {
      flipped(@held(wires, result.place()), result.flip)
        == (wires.is_high(signal) != wants_opposite)
    }
  } by {
    inputs_are_kept(@steps, @operands.bits(wires.rows))
  }

  inverted = signal.inverted != wants_opposite
  match signal.node {
    :gate(index) => Input {
      area: :scratch,
      strip: @saved_in[index] else never,
      flip: flip(inverted != @is_inverted[index]),
    }
    :row(row) if row == zero_row => Input { area: :scratch, strip: 0, flip: flip(inverted) }
    :row(row) => {
      is_first_read = not replace(edit @was_read[row], true)
      if @operands.first.find(row) is some(bit) {
        return Input { area: :first, strip: bit, flip: flip(inverted), is_first_read }
      }

      if @operands.second.find(row) is some(bit) {
        return Input { area: :second, strip: bit, flip: flip(inverted), is_first_read }
      }

      bit = @operands.third.find(row) else never
      Input { area: :third, strip: bit, flip: flip(inverted), is_first_read }
    }
  }
}

fn flip(inverted: Bool) -> Flip {
  if inverted { u64.max_value() } else { 0 }
}
