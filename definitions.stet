// The terms that rowmem.stet's claims are written in. None of this is built into a program.
part of rowmem

// Whatever the two memories hold, and whether or not the owner has freed the numbers.
pub proof fn others_numbers_are_foreign(owner: Memory, other: Memory, numbers: Numbers) {
  claim if owner.tag != other.tag and numbers.source is :stored(_) {
    owner.is_foreign(numbers) or other.is_foreign(numbers)
  }
}

pub spec fn Memory.has(self, numbers: Numbers) -> Bool {
  :stored(id) = numbers.source else return true
  @stored.has(id)
}

pub spec fn Memory.has_freed(self, numbers: Numbers) -> Bool {
  numbers.source is :stored(id)
    and id.memory_tag == @tag
    and id.serial < @next_serial
    and not @stored.has(id)
}

// Whether the memory can tell that it never held the numbers.
pub spec fn Memory.is_foreign(self, numbers: Numbers) -> Bool {
  not @has(numbers) and not @has_freed(numbers)
}

// The operand that a call is refused for, if it's refused for either. Importers' claims may use it.
pub spec fn Memory.first_at_fault(self, a: Numbers, b: Numbers) -> Numbers {
  if @has(a) { b } else { a }
}

// The reason that a call gives for the first operand that the memory doesn't have, if there is one.
spec fn Memory.fault_in(self, operands: [Numbers]) -> Problem? {
  first = try operands.first_where(numbers => not @has(numbers))
  if @has_freed(first) { :freed } else { :other_memory }
}

// The item's number, which is what `load` returns for it.
pub spec fn Memory.value(self, numbers: Numbers, item: Int) -> Int {
  match numbers.source {
    :stored(id) => if @stored.get(id) is some(held) { held.cells.number(item) } else { 0 }
    :constant(value) => Int(value)
  }
}

pub spec fn Memory.picks(self, test: Numbers, item: Int) -> Bool { @value(test, item) != 0 }

// Whether it's the least or the greatest number that the test picks, at the lowest picked position
// that has it. It's none exactly when nothing is picked.
spec fn Memory.is_extreme(
  self,
  best: Extreme?,
  numbers: Numbers,
  end: reports.End,
  test: Numbers,
) -> Bool {
  found = best else return every item in 0..@item_count { not @picks(test, item) }
  @has_picked(found, numbers, test) and every item in 0..@item_count {
    spec other = @value(numbers, item)
    not @picks(test, item)
      or (if end is :least { found.value < other } else { found.value > other })
      or (found.value == other and found.position <= item)
  }
}

// Whether the test picks an item at that position, which has that value.
pub spec fn Memory.has_picked(self, found: Extreme, numbers: Numbers, test: Numbers) -> Bool {
  found.position < @item_count
    and @picks(test, found.position)
    and found.value == @value(numbers, found.position)
}

// Whether the numbers are as they were in an earlier state of the memory, if that had them.
pub spec fn Memory.keeps(self, numbers: Numbers, earlier: Memory) -> Bool {
  not earlier.has(numbers)
    or (@has(numbers)
      and every item in 0..@item_count { @value(numbers, item) == earlier.value(numbers, item) })
}

// The value of the last correction for the item, or else the number that it had.
pub spec fn corrected(corrections: [Correction], item: Int, number: Int) -> Int {
  claim corrections.any(fix => fix.position == item) or result == number

  last = corrections.last() else return number
  if last.position == item { return Int(last.value) }
  corrected(corrections[..corrections.size - 1], item, number)
}

// Whether it holds just the numbers that an earlier state of the memory did, in the same rows.
pub spec fn Memory.has_same_rows(self, earlier: Memory) -> Bool {
  every id: Id { @stored.get(id)?.rows == earlier.stored.get(id)?.rows }
}

// Whether the numbers are new, so that freeing them takes no others away, and are all that was
// added to an earlier state of the memory. They take one row for each bit.
pub spec fn Memory.gained_only(self, numbers: Numbers, earlier: Memory) -> Bool {
  numbers.source is :stored(id)
    and not earlier.has(numbers)
    and @has(numbers)
    and @stored[id].rows.size == numbers.width
    and every other, held in @stored { other == id or earlier.stored.get(other) == held }
}

// Whether it's a data row that holds no numbers.
spec fn Memory.is_free(self, row: Int) -> Bool {
  @layout.is_data_row(row) and every _, held in @stored { not held.rows.has(row) }
}

// Whether the row holds whatever earlier work left there. Any row does, compute rows included,
// unless it's the row of zeros or holds numbers.
spec fn Memory.holds_leftovers(self, row: RowIndex) -> Bool {
  row != layout.zero_row and every _, held in @stored { not held.rows.has(row) }
}

// What each row holds in the item's column.
pub spec fn Memory.column(self, item: Int, leftovers: [Bool]) -> List<Bool> {
  claim result.size == commands.max_rows

  range_list(0, commands.max_rows)
    .map(row => if @holds_leftovers(row) { leftovers.get(row) == true } else { @cell(row, item) })
}

spec fn Memory.cell(self, row: RowIndex, item: Int) -> Bool {
  any _, held in @stored {
    held.rows.find(row) is some(bit) and block.cell(held.cells.lines, held.cells.width, item, bit)
  }
}

// What every operation promises if it answers, given the memory as it was before the call.
spec fn Memory.has_answered(
  self,
  answer: Answer,
  earlier: Memory,
  operation: Operation,
  operands: [Numbers],
) -> Bool {
  earlier.fault_in(operands) is none
    and @accounts_for(answer, earlier)
    and earlier.commands_for(operation, operands) == answer.commands
}

// What every operation promises if it's refused.
spec fn Memory.has_refused(
  self,
  reason: Problem,
  earlier: Memory,
  operation: Operation,
  operands: [Numbers],
) -> Bool {
  identical(self, earlier)
    and reason == (earlier.fault_in(operands) else :out_of_rows)
    and earlier.commands_for(operation, operands) is none
}

// Whether each operation would run the same commands in both memories, or be refused by both.
spec fn Memory.plans_like(self, other: Memory) -> Bool {
  every operation: Operation, operands: List<Numbers> {
    @commands_for(operation, operands) == other.commands_for(operation, operands)
  }
}

// The commands that an operation runs, or none if it's refused. This says nothing of what they do.
// The operations only promise to match it so that `trim` can claim that it changes none of them.
spec fn Memory.commands_for(self, operation: Operation, operands: [Numbers]) -> List<u64>? {
  first = try @as_operand(operands.get(0) else no_operand)
  second = try @as_operand(operands.get(1) else no_operand)
  third = try @as_operand(operands.get(2) else no_operand)
  made = try plan.plan(@layout, operation, first, second, third, @free_rows())
  commands.in_sections(made.program, @sections)
}

// What the planner is given for the numbers, or none if the memory doesn't have them.
spec fn Memory.as_operand(self, numbers: Numbers) -> Operand? {
  claim if result is some(operand) {
    every row in operand.row_list() { @layout.is_data_row(row) and not @is_free(row) }
  }

  match numbers.source {
    :stored(id) => @stored.get(id).map(held => Operand.rows(copy held.rows))
    :constant(value) => Operand.constant(value)
  }
}

// Whether the answer's commands are what took the memory here from an earlier state.
pub spec fn Memory.accounts_for(self, answer: Answer, earlier: Memory) -> Bool {
  @gained_only(answer.numbers, earlier)
    and @layout.allows_all(@sections, answer.commands)
    and answer.activations.are_those_of(answer.commands)
    and @is_outcome_of(answer.commands, earlier)
}

// Whether running the commands one by one would leave every stored row as it is now. That covers
// the rows that were stored earlier, so no command destroys one.
spec fn Memory.is_outcome_of(self, words: [u64], earlier: Memory) -> Bool {
  every item in 0..@item_count {
    every _, held in @stored {
      every row in held.rows {
        every leftovers: List<Bool> {
          cell_after(
            for_section(words, item / @layout.columns),
            earlier.column(item, leftovers),
            row,
          ) == @cell(row, item)
        }
      }
    }
  }
}
