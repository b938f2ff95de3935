// Adds and compares millions of numbers inside a simulated memory, without reading them out.
//
// A Memory gives each item, such as a parcel, one column. A number goes down its column with one
// bit in each row, so a single row command works on one bit of every number at once.
//
// Any numbers can serve as a test, which picks each item whose number isn't zero.
//
// The terms that the claims use are in definitions.stet.

pub module

import clock { random_id }
import ./column { bits_in, cell_after }
import ./commands { Command, RowIndex, for_section, max_sections }
import ./compile/arithmetic
import ./compile/plan { Operand, Operation }
import ./host/block { Block }
import ./host/pool { Pool }
import ./host/reports
import ./host/routine { Operands, Tiles }
import ./host/steps { Step }
import ./host/translate { OperandRows }
import ./host/transpose
import ./layout
import ./machine { SectionCount }

part definitions, proofs/rowmem

pub type Layout = layout.Layout
pub type Activations = machine.Activations
pub type Comparison = arithmetic.Comparison
pub type Extreme = reports.Extreme

// The number of bits in each number.
pub type Width = block.Width

// Refers to one unsigned number for each item. Unless it's a constant, only the Memory that made it
// accepts it, along with any copies of that Memory that were taken afterward.
pub type Numbers { source: Source, pub readonly width: Width }
  claim match @source {
    :stored(id) => id.width == @width
    :constant(value) => value < 1 << @width
  }

type Source = stored(Id) | constant(u64)

// A memory never uses a serial again, so a Numbers that was freed can't lead to whatever took its
// rows. Copies of a memory have the same tag and go on to use the same serials, so each Numbers has
// a tag of its own too. The width is here so that numbers have the width that they state, whatever
// tags are drawn.
type Id { memory_tag: Tag, serial: Size, tag: Tag, width: Width }

// A random number, which tells apart things that are otherwise alike.
type Tag = Int where 0 <= it < tag_count

const tag_count = 1 << 62

// The numbers stay in the memory until they're freed. The commands are all those that were run to
// work them out, in every section.
pub data Answer { numbers: Numbers, activations: Activations, commands: List<u64> }

// A new value for the item at a position, counted from 0.
pub data Correction { position: Size, value: u64 }

pub type Problem =
  | too_many_items(Size)  // Holds the most that the layout has room for.
  | wrong_count(Size)     // Holds the number of values that the memory needs.
  | too_wide(Size)        // Holds the item's position, for the first value that doesn't fit.
  | no_such_item(Size)    // Holds the first position that's past the last item.
  | is_constant
  | out_of_rows
  | freed
  | other_memory

Problem is Shown {
  fn text(self) -> Text {
    match self {
      :too_many_items(most) => "only {most} items fit, unless the layout has more columns"
      :wrong_count(count) => "the memory needs exactly {count} values, one for each item"
      :too_wide(position) => "the value for item {position} has more bits than the width allows"
      :no_such_item(position) => "position {position} is past the last item"
      :is_constant => "a constant has no rows to correct"
      :out_of_rows => "too few rows are free, so free some numbers or give the layout more rows"
      :freed => "those numbers have been freed"
      :other_memory => "those numbers belong to another memory"
    }
  }
}

pub type Memory {
  layout: Layout,
  sections: SectionCount,
  pub readonly item_count: Size,
  tag: Tag,
  stored: Map<Id, Stored> = Map(),
  next_serial: Size = 0,
  pool: Pool,
}
  claim every id, held in @stored {
    id.memory_tag == @tag
      and id.serial < @next_serial
      and id.width == held.cells.width
      and every row in held.rows { @layout.is_data_row(row) }
  }

  claim @pool.item_count == @item_count and every _, held in @stored {
    held.cells.width == held.rows.size and held.cells.is_for(@item_count)
  }

  // No block is lost on its way between the pool and the stored numbers.
  claim @pool.rows_in_use == @stored.values().sum(held => Int(held.cells.width))
  claim @sections == @item_count.ceil_div(@layout.columns)

  // No row is given to two Numbers at once, or to two bits of one.
  claim every _, held in @stored { held.rows.all_distinct(row => row) }
  claim every id, held in @stored {
    every other_id, other in @stored {
      id == other_id or every row in held.rows { not other.rows.has(row) }
    }
  }

  claim every method {
    @item_count == old @item_count and @layout == old @layout and @tag == old @tag
  }

  // Only numbers that were really stored raise the limit on the host's memory, and a call that's
  // refused never leaves more of it held.
  claim every method {
    @pool.most_in_use == max(old @pool.most_in_use, @pool.rows_in_use)
  }
  claim every method {
    if fails { @pool.idle_rows() <= (old @pool).idle_rows() }
  }

  // Only `free` takes numbers away, and only `correct` changes them.
  claim every method except [free, correct] {
    every numbers: Numbers { @keeps(numbers, old self) }
  }

  // Numbers that were freed never come back, whatever takes their rows.
  claim every method {
    every numbers: Numbers {
      if (old self).has_freed(numbers) { @has_freed(numbers) }
    }
  }

  // Its own numbers never become another's.
  claim every method {
    every numbers: Numbers {
      if @is_foreign(numbers) { (old self).is_foreign(numbers) }
    }
  }

  // It only comes to accept an id by drawing that id's tag, and it has one draw for each serial.
  // That's what limits the chance of mistaking a given Numbers, however many calls are made.
  claim every method { @next_serial >= old @next_serial }
  claim every method {
    every id, _ in @stored {
      (old @stored).has(id)
        or (id.serial == old @next_serial
          and last random_id(limit) returned drawn
          and limit >= 1 << 62
          and id.tag == drawn)
    }
  }

// The rows have the lowest bit first, and are the same in every section. The block is what they
// hold.
type Stored { rows: List<RowIndex>, cells: Block }

// The same number for every item. It takes no rows, and can be used with any Memory.
pub fn constant(value: u64) -> Numbers {
  claim never panics
  claim every memory: Memory {
    memory.has(result)
      and every item in 0..memory.item_count { memory.value(result, item) == value }
  }

  Numbers { source: :constant(value), width: max(1, value.bit_width()) }
}

// Makes a memory with as many sections as it takes to give each item a column.
pub fn Memory.new(item_count: Size, layout: Layout = Layout {}) -> Memory fails Problem
    uses Random.bytes {
  claim never panics
  claim fails == (item_count > max_sections * layout.columns)
  claim if succeeds {
    result.item_count == item_count
      and result.layout == layout
      and result.stored.is_empty()
      and result.pool.most_in_use == 0
  }

  claim if succeeds {
    last random_id(limit) returned drawn and limit >= 1 << 62 and result.tag == drawn
  }

  sections = item_count.ceil_div(layout.columns)
  if sections > max_sections { fail :too_many_items(max_sections * layout.columns) }
  Memory { layout, sections, item_count, tag: new_tag(), pool: Pool.new(item_count) }
}

// Stores one value for each item, in `width` rows.
pub fn Memory.store(edit self, values: [u64], width: Width) -> Numbers fails Problem
    uses Random.bytes {
  claim never panics except [Memory.keep]

  // A value that doesn't fit is always refused, and so is never cut short.
  claim succeeds
    == (values.size == @item_count
      and width <= (old self).free_row_count()
      and every value in values { value < 1 << width })
  claim if fails :too_wide(position) { values.find_where(value => value >= 1 << width) == position }
  claim if succeeds {
    @gained_only(result, old self)
      and result.width == width
      and every item, value in values { @value(result, item) == value }
  }

  // A store that's refused may only let go of idle blocks.
  claim if fails { identical(self, Memory { ..old self, pool: @pool }) }
  claim if fails { @free_row_count() == (old self).free_row_count() }

  if values.size != @item_count { fail :wrong_count(@item_count) }
  free = @free_rows()
  rows = free.slice(0, width) else fail :out_of_rows
  var cells = @pool.get(width)
  if not transpose.write(edit cells, values) {
    fail :too_wide(values.find_where(value => value.bit_width() > width) else never)
  }

  @keep(rows, cells)
}

// Gives each listed item its new value, where the numbers lie. If a position comes twice, the later
// value stands. A list that's refused corrects no item.
pub fn Memory.correct(edit self, numbers: Numbers, corrections: [Correction]) fails Problem {
  claim never panics
  claim never allocates
  claim if succeeds {
    every item in 0..@item_count {
      @value(numbers, item) == corrected(corrections, item, (old self).value(numbers, item))
    }
  }

  // Nothing changes but the listed items of these numbers.
  claim every item in 0..@item_count {
    corrections.any(fix => fix.position == item)
      or @value(numbers, item) == (old self).value(numbers, item)
  }

  claim every other: Numbers { other.source == numbers.source or @keeps(other, old self) }
  claim @has_same_rows(old self) and @free_row_count() == (old self).free_row_count()
  claim identical(self, Memory { ..old self, stored: @stored })
  claim if fails { identical(self, old self) }

  spec is_held = numbers.source is :stored(_) and (old self).has(numbers)
  spec past_end = corrections.first_where(fix => fix.position >= old @item_count)
  spec too_wide = corrections.first_where(fix => fix.value >= 1 << numbers.width)
  claim succeeds == (is_held and past_end is none and too_wide is none)
  claim (fails :is_constant) == (numbers.source is :constant(_))
  claim (fails :freed) == (old self).has_freed(numbers)
  claim (fails :other_memory) == (old self).is_foreign(numbers)
  claim if is_held and past_end is some(fix) {
    fails :no_such_item(position) and position == fix.position
  }

  claim if is_held and past_end is none and too_wide is some(fix) {
    fails :too_wide(position) and position == fix.position
  }

  :stored(id) = numbers.source else fail :is_constant
  if not @stored.has(id) { fail @refusal(id) }
  if corrections.first_where(fix => fix.position >= @item_count) is some(fix) {
    fail :no_such_item(fix.position)
  }

  if corrections.first_where(fix => fix.value.bit_width() > numbers.width) is some(fix) {
    fail :too_wide(fix.position)
  }

  edit cells = @stored[id].cells
  spec before = cells
  for done, fix in corrections {
    invariant cells.width == before.width and cells.lines.size == before.lines.size
    invariant every item in 0..@item_count {
      cells.number(item) == corrected(corrections[..done], item, before.number(item))
    }

    cells.set(fix.position, fix.value)
  }
}

// Reads every item's number out of the memory.
pub fn Memory.load(self, numbers: Numbers) -> List<u64> fails Problem {
  claim never panics
  claim @fault_in([numbers]) == if fails reason { reason } else { none }
  claim if succeeds {
    result.size == @item_count and every item, value in result { value == @value(numbers, item) }
  }

  match numbers.source {
    :stored(id) => transpose.read(@find(id).cells, @item_count)
    :constant(value) => List.filled(@item_count, value)
  }
}

// Counts the items whose number isn't zero, such as those for which a comparison held.
pub fn Memory.count(self, numbers: Numbers) -> Int fails Problem {
  claim never panics
  claim @fault_in([numbers]) == if fails reason { reason } else { none }
  claim if succeeds {
    result == range_list(0, @item_count).count(item => @value(numbers, item) != 0)
  }

  match numbers.source {
    :stored(id) => reports.count_nonzero(@find(id).cells, @item_count)
    :constant(value) => if value == 0 { 0 } else { @item_count }
  }
}

// Lists the items that the test picks, counted from 0, in rising order.
pub fn Memory.positions(self, test: Numbers) -> List<Size> fails Problem {
  claim never panics
  claim @fault_in([test]) == if fails reason { reason } else { none }
  claim if succeeds {
    reports.is_rising(result) and every item: Size {
      result.has(item) == (item < @item_count and @picks(test, item))
    }
  }

  match test.source {
    :stored(id) => reports.positions(@find(id).cells, @item_count)
    :constant(value) => if value == 0 { [] } else { List.filled_by(@item_count, item => item) }
  }
}

// Adds up the numbers of the items that the test picks. An i128 has room for any such sum.
pub fn Memory.total(self, numbers: Numbers, test: Numbers) -> i128 fails Problem {
  claim never panics
  claim @fault_in([numbers, test]) == if fails reason { reason } else { none }
  claim if succeeds {
    result == range_list(0, @item_count)
      .sum(item => if @picks(test, item) { @value(numbers, item) } else { 0 })
  }

  proof if numbers.source is :constant(value) {
    constant_total(self, numbers, value, test, @item_count)
  }

  match numbers.source {
    :stored(id) => reports.total(@find(id).cells, @as_test(test), @item_count)
    :constant(value) => i128(value) * @count(test)
  }
}

// Finds the least number among the items that the test picks, or none if it picks none. In a tie,
// the lowest position wins.
pub fn Memory.least(self, numbers: Numbers, test: Numbers) -> Extreme? fails Problem {
  claim never panics
  claim @fault_in([numbers, test]) == if fails reason { reason } else { none }
  claim if succeeds { @is_extreme(result, numbers, :least, test) }

  @extreme(numbers, :least, test)
}

// Finds the greatest number among the items that the test picks, or none if it picks none. In a
// tie, the lowest position wins.
pub fn Memory.greatest(self, numbers: Numbers, test: Numbers) -> Extreme? fails Problem {
  claim never panics
  claim @fault_in([numbers, test]) == if fails reason { reason } else { none }
  claim if succeeds { @is_extreme(result, numbers, :greatest, test) }

  @extreme(numbers, :greatest, test)
}

// The seven operations follow. Each one's first claim says what it works out. What they all promise
// is stated once, by `has_answered` and `has_refused`.

// Works out a + b for each item, modulo 2 to the power of `width`. One bit more than the wider of
// the two is enough for any sum, but a width can't be more than 64.
pub fn Memory.add(edit self, a: Numbers, b: Numbers, width: Width) -> Answer fails Problem
    uses Random.bytes {
  claim if succeeds {
    result.numbers.width == width and every item in 0..@item_count {
      @value(result.numbers, item) == (@value(a, item) + @value(b, item)) % (1 << width)
    }
  }

  claim if succeeds { @has_answered(result, old self, :add(width), [a, b]) }
  claim if fails reason { @has_refused(reason, old self, :add(width), [a, b]) }
  claim never panics except [Memory.keep, Activations.times]

  @compute(:add(width), a, b)
}

// Works out a - b for each item, modulo 2 to the power of `width`, so it wraps where b is greater.
pub fn Memory.subtract(edit self, a: Numbers, b: Numbers, width: Width) -> Answer fails Problem
    uses Random.bytes {
  claim if succeeds {
    result.numbers.width == width and every item in 0..@item_count {
      @value(result.numbers, item) == (@value(a, item) - @value(b, item)).floor_mod(1 << width)
    }
  }

  claim if succeeds { @has_answered(result, old self, :subtract(width), [a, b]) }
  claim if fails reason { @has_refused(reason, old self, :subtract(width), [a, b]) }
  claim never panics except [Memory.keep, Activations.times]

  @compute(:subtract(width), a, b)
}

// Gives each item one bit, which is 1 if the comparison holds. The widths of a and b may differ.
pub fn Memory.compare(edit self, a: Numbers, comparison: Comparison, b: Numbers) -> Answer
    fails Problem uses Random.bytes {
  claim if succeeds {
    result.numbers.width == 1 and every item in 0..@item_count {
      @value(result.numbers, item) == Int(comparison.holds(@value(a, item), @value(b, item)))
    }
  }

  claim if succeeds {
    @has_answered(result, old self, :compare(comparison), [a, b])
  }

  claim if fails reason { @has_refused(reason, old self, :compare(comparison), [a, b]) }
  claim never panics except [Memory.keep, Activations.times]

  @compute(:compare(comparison), a, b)
}

// Gives each item one bit, which is 1 if both tests pick it.
pub fn Memory.both(edit self, a: Numbers, b: Numbers) -> Answer fails Problem uses Random.bytes {
  claim if succeeds {
    result.numbers.width == 1 and every item in 0..@item_count {
      @value(result.numbers, item) == Int(@picks(a, item) and @picks(b, item))
    }
  }

  claim if succeeds { @has_answered(result, old self, :both, [a, b]) }
  claim if fails reason { @has_refused(reason, old self, :both, [a, b]) }
  claim never panics except [Memory.keep, Activations.times]

  @compute(:both, a, b)
}

// Gives each item one bit, which is 1 if at least one of the tests picks it.
pub fn Memory.either(edit self, a: Numbers, b: Numbers) -> Answer fails Problem uses Random.bytes {
  claim if succeeds {
    result.numbers.width == 1 and every item in 0..@item_count {
      @value(result.numbers, item) == Int(@picks(a, item) or @picks(b, item))
    }
  }

  claim if succeeds { @has_answered(result, old self, :either, [a, b]) }
  claim if fails reason { @has_refused(reason, old self, :either, [a, b]) }
  claim never panics except [Memory.keep, Activations.times]

  @compute(:either, a, b)
}

// Gives each item one bit, which is 1 if the test doesn't pick it.
pub fn Memory.opposite(edit self, test: Numbers) -> Answer fails Problem uses Random.bytes {
  claim if succeeds {
    result.numbers.width == 1 and every item in 0..@item_count {
      @value(result.numbers, item) == Int(not @picks(test, item))
    }
  }

  claim if succeeds { @has_answered(result, old self, :opposite, [test]) }
  claim if fails reason { @has_refused(reason, old self, :opposite, [test]) }
  claim never panics except [Memory.keep, Activations.times]

  @compute(:opposite, test)
}

// Gives each item that the test picks its number from a, and every other item its number from b.
// The answer is as wide as the wider of a and b.
pub fn Memory.choose(edit self, test: Numbers, a: Numbers, b: Numbers) -> Answer fails Problem
    uses Random.bytes {
  claim if succeeds {
    result.numbers.width == max(a.width, b.width) and every item in 0..@item_count {
      @value(result.numbers, item) == @value(if @picks(test, item) { a } else { b }, item)
    }
  }

  spec choice = Operation.choose(max(a.width, b.width))
  claim if succeeds { @has_answered(result, old self, choice, [test, a, b]) }
  claim if fails reason { @has_refused(reason, old self, choice, [test, a, b]) }
  claim never panics except [Memory.keep, Activations.times]

  @compute(:choose(max(a.width, b.width)), test, a, b)
}

// Gives the numbers' rows back, for later calls to use. A constant has none, and stays usable.
pub fn Memory.free(edit self, numbers: Numbers) fails Problem {
  claim never panics
  claim (old self).fault_in([numbers]) == if fails reason { reason } else { none }
  claim if fails { identical(self, old self) }
  claim if succeeds and numbers.source is :stored(_) { @has_freed(numbers) }
  claim every other: Numbers { other.source == numbers.source or @keeps(other, old self) }
  claim every id, held in @stored { (old @stored).get(id) == held }

  :stored(id) = numbers.source else return
  freed = @stored.swap_remove(id) else fail @refusal(id)
  @pool.put(take freed.cells)
}

// Gives up the host's memory that's being kept for freed rows, which each copy would pay for too.
// Later calls answer as they would have, but new numbers take longer to get their rows.
pub fn Memory.trim(edit self) {
  claim never panics

  // The only rows that it still keeps are those of the numbers that it holds.
  claim @pool.idle_rows() == 0

  // Nothing else changes, apart from the size of the hash table.
  claim @stored == old @stored
  claim identical(self, Memory { ..old self, stored: @stored, pool: @pool })
  claim @free_row_count() == (old self).free_row_count()

  // The next operation runs the same commands, or is refused, just as it would without the trim.
  claim @plans_like(old self)

  @pool.trim()
  @stored.shrink_to_fit()  // It still has room for the entries of freed numbers.
  proof same_rows_same_commands(self, old self)
}

pub fn Memory.free_row_count(self) -> Size {
  claim never panics
  claim result == range_list(0, @layout.rows).count(row => @is_free(row))

  @free_rows().size
}

const no_operand = constant(0)

// Runs the operation's commands in every section, and keeps its answer as new numbers.
fn Memory.compute(
  edit self,
  operation: Operation,
  a: Numbers,
  b: Numbers = no_operand,
  c: Numbers = no_operand,
) -> Answer fails Problem {
  proved require 1 <= operation.width() <= 64

  claim never panics except [Memory.keep, Activations.times]
  claim if succeeds {
    result.numbers.width == operation.width() and every item in 0..@item_count {
      @value(result.numbers, item)
        == operation.answer(@value(a, item), @value(b, item), @value(c, item))
    }
  }

  claim if succeeds { @has_answered(result, old self, operation, [a, b, c]) }
  claim if fails reason { @has_refused(reason, old self, operation, [a, b, c]) }

  first = @operand(a)
  second = @operand(b)
  third = @operand(c)
  made = plan.plan(@layout, operation, first, second, third, @free_rows()) else fail :out_of_rows

  // Every section gets the same commands, so those of the first are decoded for them all.
  batch = machine.admit(@layout, 1, made.program.map(command => command.encode())) catch _ { never }

  proof machine.repeated_batch(@layout, made.program, batch.activations, @sections)
  proof machine.encoded_program(@layout, made.program)

  rows = OperandRows { first: first.row_list(), second: second.row_list(), third: third.row_list() }
  work = translate.translate(batch.programs[0], rows, made.answer_rows)
  var cells = @pool.get(made.answer_rows.size)
  tiles = Operands { first: @tiles(a), second: @tiles(b), third: @tiles(c) }
  routine.run(work, tiles, edit cells)

  proof block_holds_plan(old self, a, b, c, first, second, third, tiles, made, work.steps, cells)
  proof plan_gives_answer(old self, a, b, c, first, second, third, made, operation, cells)
  numbers = @keep(made.answer_rows, cells)

  // Without this step, the next one takes a long search.
  prove numbers.source is :stored(id) and @stored.has(id)
  proof if numbers.source is :stored(id) { commands_give_rows(old self, self, made, id) }

  Answer {
    numbers,
    activations: batch.activations.times(@sections),
    commands: commands.encode_in_sections(made.program, @sections),
  }
}

fn Memory.operand(self, numbers: Numbers) -> Operand fails Problem {
  claim @fault_in([numbers]) == if fails reason { reason } else { none }
  claim if succeeds { @as_operand(numbers) == result }

  match numbers.source {
    :stored(id) => :rows(copy @find(id).rows)
    :constant(value) => :constant(value)
  }
}

fn Memory.tiles(self, numbers: Numbers) -> Tiles {
  proved require @has(numbers)

  :stored(id) = numbers.source else return Tiles {}
  Tiles { width: @stored[id].cells.width, lines: @stored[id].cells.lines }
}

fn Memory.extreme(self, numbers: Numbers, end: reports.End, test: Numbers) -> Extreme?
    fails Problem {
  match numbers.source {
    :stored(id) => reports.extreme(@find(id).cells, end, @as_test(test), @item_count)
    :constant(value) =>
      reports.first_picked(@as_test(test), @item_count).map(position => Extreme { value, position })
  }
}

fn Memory.as_test(self, numbers: Numbers) -> reports.Test fails Problem {
  match numbers.source {
    :stored(id) => :stored(@find(id).cells)
    :constant(value) => :constant(value != 0)
  }
}

// Lists the data rows that hold no numbers.
fn Memory.free_rows(self) -> List<RowIndex> {
  claim result.all_distinct(row => row) and every row in result { @is_free(row) }
  claim result.size == range_list(0, @layout.rows).count(row => @is_free(row))
  claim result == range_list(0, @layout.rows).filter(row => @is_free(row))

  var is_used = [false; commands.max_rows], free = List<RowIndex>()
  free.reserve(@layout.rows)
  for _, held in @stored {
    invariant every id, done in @stored {
      _rest.has(id) or every row in done.rows { is_used[row] }
    }

    invariant every row: RowIndex {
      if is_used[row] {
        any _, owner in @stored { owner.rows.has(row) }
      }
    }

    for row in held.rows { is_used[row] = true }
  }

  for row in @layout.first_data_row()..@layout.rows {
    invariant free.all_distinct(each => each) and every earlier in free { earlier < row }
    invariant free.size == range_list(0, row).count(earlier => @is_free(earlier))
    invariant free == range_list(0, row).filter(earlier => @is_free(earlier))

    if not is_used[row] { free.push(row) }
  }

  free
}

fn Memory.find(self, id: Id) -> read Stored fails Problem { @stored.get(id) else fail @refusal(id) }

// Says why the id isn't among those that are stored. Nothing is kept of freed numbers, so those of
// a copy count as freed once this memory has used their serial.
fn Memory.refusal(self, id: Id) -> Problem {
  if id.memory_tag == @tag and id.serial < @next_serial { :freed } else { :other_memory }
}

fn Memory.keep(edit self, rows: [RowIndex], take cells: Block) -> Numbers {
  proved require rows.all_distinct(row => row) and every row in rows { @is_free(row) }
  proved require cells.width == rows.size and cells.is_for(@item_count),
    @pool.has_room_for(cells.width)

  @pool.count_in_use(cells.width)
  id = Id { memory_tag: @tag, serial: @next_serial, tag: new_tag(), width: cells.width }
  @stored[id] = Stored { rows: copy rows, cells }
  @next_serial += 1
  Numbers { source: :stored(id), width: rows.size }
}

// `Random.below` is quicker, but it often repeats itself in a caller's tests with generated inputs.
fn new_tag() -> Tag { random_id(tag_count) }
