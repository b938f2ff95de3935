// Lemmas that connect a memory's blocks to the rows that its commands name.
part of rowmem

proof fn stored_cell(memory: Memory, id: Id, bit: Int, item: Int) {
  require memory.stored.has(id), 0 <= bit < memory.stored[id].rows.size

  spec held = memory.stored[id]
  claim memory.cell(held.rows[bit], item)
    == block.cell(held.cells.lines, held.cells.width, item, bit)
}

proof fn operand_in_column(
  memory: Memory,
  numbers: Numbers,
  operand: Operand,
  item: Int,
  leftovers: [Bool],
) {
  require memory.as_operand(numbers) == operand

  spec cells = memory.column(item, leftovers)
  claim not cell_after([], cells, layout.zero_row)
  claim bits_in(cells, operand.row_list()) == memory.tiles(numbers).bits(item)
  claim operand.value(cells) == memory.value(numbers, item)

  if numbers.source is :stored(id) {
    spec held = memory.stored[id]
    spec bits = block.cells(held.cells.lines, held.cells.width, item)
    prove every bit, row in held.rows { cells[row] == bits[bit] } by {
      stored_cell(memory, id, bit, item)
    }

    column.same_cells_same_number([], cells, held.rows, bits)
  }
}

// Whether the block holds what the plan's commands leave in the answer's rows.
spec fn Memory.is_planned(self, made: plan.Plan, answer: Block) -> Bool {
  answer.width == made.answer_rows.size and every item in 0..@item_count {
    every bit, row in made.answer_rows {
      every leftovers: List<Bool> {
        block.cell(answer.lines, answer.width, item, bit)
          == cell_after(made.program, @column(item, leftovers), row)
      }
    }
  }
}

proof fn block_holds_plan(
  memory: Memory,
  a: Numbers,
  b: Numbers,
  c: Numbers,
  first: Operand,
  second: Operand,
  third: Operand,
  tiles: Operands,
  made: plan.Plan,
  work: [Step],
  answer: Block,
) {
  require memory.as_operand(a) == first,
    memory.as_operand(b) == second,
    memory.as_operand(c) == third
  require answer.width == made.answer_rows.size

  spec rows = OperandRows {
    first: first.row_list(),
    second: second.row_list(),
    third: third.row_list(),
  }

  require tiles.first == memory.tiles(a),
    tiles.second == memory.tiles(b),
    tiles.third == memory.tiles(c)
  require translate.stand_for(work, made.program, rows, made.answer_rows)
  require every item in 0..memory.item_count {
    routine.is_answered(work, tiles, answer.lines, answer.width, item)
  }

  claim memory.is_planned(made, answer)

  prove every item in 0..memory.item_count {
    every bit, row in made.answer_rows {
      every leftovers: List<Bool> {
        block.cell(answer.lines, answer.width, item, bit)
          == cell_after(made.program, memory.column(item, leftovers), row)
      }
    }
  } by {
    operand_in_column(memory, a, first, item, leftovers)
    operand_in_column(memory, b, second, item, leftovers)
    operand_in_column(memory, c, third, item, leftovers)
  }
}

proof fn plan_gives_answer(
  memory: Memory,
  a: Numbers,
  b: Numbers,
  c: Numbers,
  first: Operand,
  second: Operand,
  third: Operand,
  made: plan.Plan,
  operation: Operation,
  answer: Block,
) {
  require memory.as_operand(a) == first,
    memory.as_operand(b) == second,
    memory.as_operand(c) == third
  require memory.is_planned(made, answer), made.works_out(operation, first, second, third)

  claim every item in 0..memory.item_count {
    answer.number(item)
      == operation.answer(memory.value(a, item), memory.value(b, item), memory.value(c, item))
  } by {
    operand_in_column(memory, a, first, item, [])
    operand_in_column(memory, b, second, item, [])
    operand_in_column(memory, c, third, item, [])
    column.same_cells_same_number(
      made.program,
      memory.column(item, []),
      made.answer_rows,
      block.cells(answer.lines, answer.width, item),
    )
  }
}

proof fn commands_give_rows(before: Memory, after: Memory, made: plan.Plan, answer_id: Id) {
  require before.layout == after.layout, before.item_count == after.item_count
  require every command in made.program { before.layout.allows(1, command) }
  require after.stored.get(answer_id) is some(answer) and before.is_planned(made, answer.cells)
  require every id, held in after.stored {
    if id == answer_id { held.rows == made.answer_rows } else { before.stored.get(id) == held }
  }

  require every cells: List<Bool> {
    every _, held in before.stored {
      every row in held.rows {
        cell_after(made.program, cells, row) == cell_after([], cells, row)
      }
    }
  }

  spec words = commands.in_sections(made.program, after.sections)
  claim after.is_outcome_of(words, before)

  prove every item in 0..after.item_count {
    every id, held in after.stored {
      every bit, row in held.rows {
        every leftovers: List<Bool> {
          cell_after(
            for_section(words, item / after.layout.columns),
            before.column(item, leftovers),
            row,
          ) == after.cell(row, item)
        }
      }
    }
  } by {
    spec section = item / after.layout.columns
    prove section < after.sections
    machine.section_of_repeated_batch(made.program, after.sections, section)
    column.sections_are_alike(made.program, section, before.column(item, leftovers), row)
    stored_cell(after, id, bit, item)
    if id != answer_id { stored_cell(before, id, bit, item) }
  }
}

proof fn constant_total(memory: Memory, numbers: Numbers, value: u64, test: Numbers, count: Size) {
  require numbers.source == :constant(value)

  claim range_list(0, count)
      .sum(item => if memory.picks(test, item) { memory.value(numbers, item) } else { 0 })
    == value * range_list(0, count).count(item => memory.value(test, item) != 0)

  if count > 0 { constant_total(memory, numbers, value, test, count - 1) }
}

proof fn same_rows_same_commands(memory: Memory, other: Memory) {
  require memory.layout == other.layout, memory.sections == other.sections
  require memory.stored == other.stored

  claim memory.plans_like(other)

  prove every row: Int { memory.is_free(row) == other.is_free(row) }
  prove identical(memory.free_rows(), other.free_rows())
  prove every numbers: Numbers {
    identical(memory.as_operand(numbers), other.as_operand(numbers))
  }
}
