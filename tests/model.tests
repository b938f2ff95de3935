// Compares the package, as a user sees it, with ordinary arithmetic on lists.
import random
import rowmem { Answer, Comparison, Correction, Layout, Memory, Numbers, Problem, Width }
import rowmem/commands { Row }
import rowmem/machine { Machine }

type Operation = add(Width) | subtract(Width) | compare(Comparison) | both | either | opposite

fn Operation.plainly(self, a: u64, b: u64) -> u64 {
  match self {
    :add(width) => (a +% b) & largest(width)
    :subtract(width) => (a -% b) & largest(width)
    :compare(:less) => u64(a < b)
    :compare(:at_most) => u64(a <= b)
    :compare(:equal) => u64(a == b)
    :compare(:not_equal) => u64(a != b)
    :compare(:at_least) => u64(a >= b)
    :compare(:greater) => u64(a > b)
    :both => u64(a != 0 and b != 0)
    :either => u64(a != 0 or b != 0)
    :opposite => u64(a == 0)
  }
}

fn one_bit_operations() -> List<Operation> {
  logic: List<Operation> = [:both, :either, :opposite]
  Comparison.all.map(comparison => Operation.compare(comparison)) + logic
}

fn largest(width: Width) -> u64 { u64.max_value() >> (64 - width) }

// Numbers in the memory, and the values that they should have.
data Tracked { numbers: Numbers, values: List<u64>, is_constant: Bool = false }

fn store(edit memory: Memory, values: [u64], width: Width) -> Tracked {
  Tracked { numbers: memory.store(values, width), values: copy values }
}

fn compute(edit memory: Memory, operation: Operation, a: Numbers, b: Numbers) -> Answer {
  match operation {
    :add(width) => memory.add(a, b, width)
    :subtract(width) => memory.subtract(a, b, width)
    :compare(comparison) => memory.compare(a, comparison, b)
    :both => memory.both(a, b)
    :either => memory.either(a, b)
    :opposite => memory.opposite(a)
  }
}

fn apply(edit memory: Memory, operation: Operation, a: Tracked, b: Tracked) -> Tracked {
  answer = compute(edit memory, operation, a.numbers, b.numbers)
  values = List.filled_by(a.values.size, i => operation.plainly(a.values[i], b.values[i]))
  Tracked { numbers: answer.numbers, values }
}

fn choose(edit memory: Memory, test: Tracked, a: Tracked, b: Tracked) -> Tracked {
  answer = memory.choose(test.numbers, a.numbers, b.numbers)
  expect answer.numbers.width == max(a.numbers.width, b.numbers.width)
  values =
    List.filled_by(a.values.size, i => if test.values[i] != 0 { a.values[i] } else { b.values[i] })
  Tracked { numbers: answer.numbers, values }
}

// Goes down the list on a copy that's dropped if the list is refused.
fn correct(edit memory: Memory, edit tracked: Tracked, corrections: [Correction]) {
  var values = copy tracked.values
  for fix in corrections {
    if fix.position >= values.size {
      expect memory.correct(tracked.numbers, corrections) fails :no_such_item(position)
        and position == fix.position
      return
    }

    values[fix.position] = fix.value
  }

  if corrections.first_where(fix => fix.value > largest(tracked.numbers.width)) is some(fix) {
    expect memory.correct(tracked.numbers, corrections) fails :too_wide(position)
      and position == fix.position
    return
  }

  memory.correct(tracked.numbers, corrections)
  tracked.values = values
}

fn constant(value: u64, count: Size) -> Tracked {
  Tracked { numbers: rowmem.constant(value), values: List.filled(count, value), is_constant: true }
}

fn expect_intact(memory: Memory, tracked: Tracked) {
  expect memory.load(tracked.numbers) == tracked.values
  expect memory.count(tracked.numbers) == tracked.values.count(value => value != 0)
}

// Most of these are at the edges of the range, which gives ties and long carries.
fn awkward_values(count: Size, width: Width, edit rng: random.Rng) -> List<u64> {
  top = largest(width)
  edges = [0, 1, top / 2, top / 2 + 1, top - 1, top]
  List.filled_by(count, _ => edges.get(rng.below(9)) else (rng.next() & top))
}

// About one in twenty has a position that's just too high, and as many have a bit too many.
fn awkward_corrections(count: Size, width: Width, edit rng: random.Rng) -> List<Correction> {
  awkward_values(rng.below(8), width, edit rng).map(value => Correction {
    position: if count == 0 or rng.below(20) == 0 {
      count + rng.below(2)
    } else {
      rng.below(count)
    },
    value: if width < 64 and rng.below(20) == 0 { value | (1 << width) } else { value },
  })
}

test "every operation is exact at every width, with few compute rows or many" {
  set_time_limit(120s)
  layout = Layout { columns: 64, rows: 208, compute_rows: each(3, 4, 5, 8) }
  var rng = random.new(1)
  for width in 1..=64 {
    var memory = Memory.new(100, layout)
    a = store(edit memory, awkward_values(100, width, edit rng), width)
    b = store(edit memory, awkward_values(100, width, edit rng), width)
    sums: List<Operation> = [:add(width), :add(min(64, width + 1)), :subtract(width)]
    for operation in sums + one_bit_operations() {
      answer = apply(edit memory, operation, a, b)
      expect_intact(memory, answer)
      memory.free(answer.numbers)
    }

    chosen = choose(edit memory, a, b, a)
    expect_intact(memory, chosen)
    expect_intact(memory, a)
    expect_intact(memory, b)
  }
}

// A u8 picks one of the numbers that are still in the memory.
type Step =
  | store(Width)
  | constant(u64)
  | apply(Operation, u8, u8)
  | choose(u8, u8, u8)
  | correct(u8)
  | free(u8)
  | trim

type ComputeRows = Int where 3 <= it <= 7

test "no series of calls changes numbers, except as they're corrected or freed" (
  steps: List<Step>,
  compute_rows: ComputeRows,
  count: u8,
) {
  var memory = Memory.new(count, Layout { columns: 128, rows: 300, compute_rows })
  var rng = random.new(count)
  var live: List<Tracked> = [store(edit memory, awkward_values(count, 9, edit rng), 9)]
  for step in steps {
    // This keeps room for the widest answer, and for the few values that are saved on the way.
    while memory.free_row_count() < 64 + 4 { memory.free(live.remove(0).numbers) }

    match step {
      :store(width) => live.push(store(edit memory, awkward_values(count, width, edit rng), width))
      :constant(value) => live.push(constant(value, count))
      :apply(operation, a, b) =>
        live.push(apply(edit memory, operation, live[Int(a) % live.size], live[Int(b) % live.size]))
      :choose(test, a, b) => live.push(
        choose(
          edit memory,
          live[Int(test) % live.size],
          live[Int(a) % live.size],
          live[Int(b) % live.size],
        )
      )
      :correct(pick) => {
        edit tracked = live[Int(pick) % live.size]
        corrections = awkward_corrections(count, tracked.numbers.width, edit rng)
        if tracked.is_constant {
          expect memory.correct(tracked.numbers, corrections) fails :is_constant
        } else {
          correct(edit memory, edit tracked, corrections)
        }
      }
      :free(pick) => if live.size > 1 { memory.free(live.remove(Int(pick) % live.size).numbers) }
      :trim => memory.trim()
    }

    for tracked in live { expect_intact(memory, tracked) }
  }

  for tracked in live { memory.free(tracked.numbers) }
  expect memory.free_row_count() == 300 - 1 - compute_rows
}

// A memory, all the numbers that it was ever given, and what its calls have answered so far.
data Session { memory: Memory, made: List<Numbers>, rng: random.Rng, answers: List<Text> = [] }

// The numbers may have been freed.
fn Session.pick(self, which: u8) -> Numbers { @made[Int(which) % @made.size] }

fn Session.record(edit self, answer: Answer) {
  @made.push(answer.numbers)
  @answers.push("{answer.commands} {answer.activations}")
}

fn Session.call(edit self, step: Step) fails Problem {
  count = @memory.item_count
  match step {
    :store(width) => @made.push(@memory.store(awkward_values(count, width, edit @rng), width))
    :constant(value) => @made.push(rowmem.constant(value))
    :apply(operation, a, b) => @record(compute(edit @memory, operation, @pick(a), @pick(b)))
    :choose(test, a, b) => @record(@memory.choose(@pick(test), @pick(a), @pick(b)))
    :correct(which) =>
      @memory.correct(@pick(which), awkward_corrections(count, @pick(which).width, edit @rng))
    :free(which) => @memory.free(@pick(which))
    :trim => @memory.trim()
  }
}

fn readings(memory: Memory, numbers: Numbers) -> Text fails Problem {
  extremes = [memory.least(numbers, numbers), memory.greatest(numbers, numbers)]
  "{memory.load(numbers)} {memory.count(numbers)} {memory.positions(numbers)} "
    + "{memory.total(numbers, numbers)} {extremes.filter_map(found => found)}"
}

// Makes the calls in a memory whose rows soon run out, and then reads all of the numbers.
fn answers_to(steps: [Step], compute_rows: ComputeRows, count: Size) -> List<Text> {
  memory = Memory.new(count, Layout { columns: 64, rows: 100, compute_rows })
  var session = Session { memory, made: [rowmem.constant(1)], rng: random.new(count) }
  for step in steps {
    session.call(step) catch reason { session.answers.push("{reason}") }
    if step is not :trim { session.answers.push("{session.memory.free_row_count()}") }
  }

  session.answers
    + session.made.map(numbers => readings(session.memory, numbers) catch reason { "{reason}" })
}

test "trims change no later answer, command, count or refusal" (
  steps: List<Step>,
  compute_rows: ComputeRows,
  count: u8,
) {
  // Without a trim, later numbers of these widths get blocks that have been written on.
  used: List<Step> = [:store(1), :store(2), :store(64), :free(1), :free(2), :free(3), :store(9)]
  expected = answers_to(used + steps.filter(step => step is not :trim), compute_rows, count)
  expect answers_to(used + [:trim] + steps, compute_rows, count) == expected
}

fn Operation.width(self) -> Width {
  match self {
    :add(width) | :subtract(width) => width
    :compare(_) | :both | :either | :opposite => 1
  }
}

// The proofs would let every operation be refused for lack of rows, so this pins down when one is.
test "an operation is only refused if it lacks rows for its answer and two saved values" {
  set_time_limit(120s)
  compute_rows = each(3, 4, 5)
  spare_rows = each(-1..=2)
  var rng = random.new(1)
  var operations = one_bit_operations()
  for width in [1, 2, 9, 13, 64] { operations.extend([:add(width), :subtract(width)]) }
  for operation in operations {
    free_rows = operation.width() + spare_rows
    var memory = Memory.new(70, Layout {
      columns: 64,
      rows: 1 + compute_rows + 9 + 12 + free_rows,
      compute_rows,
    })

    operands = [
      store(edit memory, awkward_values(70, 9, edit rng), 9),
      store(edit memory, awkward_values(70, 12, edit rng), 12),
      constant(0x5a3, 70),
    ]

    for a in operands {
      for b in operands {
        answer = apply(edit memory, operation, a, b) catch :out_of_rows {
          expect spare_rows < if compute_rows < 5 { 2 } else { 0 }
          expect memory.free_row_count() == free_rows
          continue
        }

        expect spare_rows >= 0
        expect_intact(memory, answer)
        memory.free(answer.numbers)
      }
    }

    for operand in operands { expect_intact(memory, operand) }
  }
}

test "a choice is only refused if it lacks rows for its answer and three saved values" {
  set_time_limit(120s)
  compute_rows = each(3, 4, 5, 6)
  spare_rows = each(-1..=3)
  var rng = random.new(1)
  for width in [1, 3, 11, 12] {
    free_rows = width + spare_rows
    var memory = Memory.new(70, Layout {
      columns: 64,
      rows: 1 + compute_rows + 1 + 3 + 12 + free_rows,
      compute_rows,
    })

    var operands = [u64(0), 1, 0x5a3].map(value => constant(value, 70))
    for bits in [1, 3, 12] {
      operands.push(store(edit memory, awkward_values(70, bits, edit rng), bits))
    }

    for test in operands {
      for a in operands {
        for b in operands.filter(b => max(a.numbers.width, b.numbers.width) == width) {
          answer = choose(edit memory, test, a, b) catch :out_of_rows {
            expect spare_rows < 3 and memory.free_row_count() == free_rows
            continue
          }

          expect spare_rows >= 0
          expect_intact(memory, answer)
          memory.free(answer.numbers)
        }
      }
    }

    for operand in operands { expect_intact(memory, operand) }
  }
}

test "an answer's commands give the same numbers and activations on a bare machine" (
  operation: Operation,
  compute_rows: ComputeRows,
  count: u8,
) {
  layout = Layout { columns: 64, rows: 100, compute_rows }
  var memory = Memory.new(count, layout), rng = random.new(count)
  a = store(edit memory, awkward_values(count, 9, edit rng), 9)
  b = store(edit memory, awkward_values(count, 7, edit rng), 7)
  answer = compute(edit memory, operation, a.numbers, b.numbers)
  expect_same_when_bare(memory, layout, [a, b], answer)
}

test "a choice's commands give the same numbers and activations on a bare machine" (
  widths: [Width; 3],
  compute_rows: ComputeRows,
  count: u8,
) {
  layout = Layout { columns: 64, rows: 270, compute_rows }
  var memory = Memory.new(count, layout), rng = random.new(count)
  operands = widths.map(width => store(edit memory, awkward_values(count, width, edit rng), width))
  answer = memory.choose(operands[0].numbers, operands[1].numbers, operands[2].numbers)
  expect_same_when_bare(memory, layout, operands, answer)
}

// Runs the commands of an answer on a bare machine, whose first data rows hold the operands and
// then the answer. That carries out every copy on real rows, in every section. The other rows start
// out with junk, and the operands have to be there at the end.
fn expect_same_when_bare(memory: Memory, layout: Layout, operands: [Tracked], answer: Answer) {
  var bare = Machine.new(layout, memory.item_count.ceil_div(64))
  var rng = random.new(memory.item_count)
  for section in 0..bare.section_count() {
    for index in 1..layout.rows { bare.write_row(Row { section, index }, [rng.next()]) }
  }

  var first_row = layout.first_data_row()
  for operand in operands {
    write_plainly(edit bare, first_row, operand)
    first_row += operand.numbers.width
  }

  expect bare.run(answer.commands) == answer.activations

  first_row = layout.first_data_row()
  for numbers in operands.map(operand => operand.numbers) + [answer.numbers] {
    for column, value in memory.load(numbers) {
      for bit in 0..numbers.width {
        row = Row { section: column / 64, index: first_row + bit }
        expect (bare.read_row(row)[0] >> (column % 64)) & 1 == (value >> bit) & 1
      }
    }

    first_row += numbers.width
  }
}

fn write_plainly(edit bare: Machine, first_row: Size, tracked: Tracked) {
  for section in 0..bare.section_count() {
    for bit in 0..tracked.numbers.width {
      var word = u64(0)
      for column, value in tracked.values.chunk_up_to(section, 64) {
        word |= ((value >> bit) & 1) << column
      }

      bare.write_row(Row { section, index: first_row + bit }, [word])
    }
  }
}
