// Makes generated series of calls on one memory.
import random
import rowmem { Answer, Correction, Layout, Memory, Numbers, Problem, Width }
import ./model {
  ComputeRows, Operation, Tracked, apply, awkward_values, constant, expect_intact, largest, store,
}

// A u8 picks one of the numbers that are still in the memory.
type Step = store(Width) | constant(u64) | apply(Operation, [u8; 3]) | correct(u8) | free(u8) | trim

// About one in twenty has a position that's just too high, and as many have a bit too many.
fn awkward_corrections(count: Size, width: Width, edit rng: random.Rng) -> List<Correction> {
  awkward_values(rng.below(8), width, edit rng).map(value => Correction {
    position: if count == 0 or rng.below(20) == 0 {
      count + rng.below(2)
    } else {
      rng.below(count)
    },
    value: if width < 64 and rng.below(20) == 0 { value | (1 << width) } else { value },
  })
}

// Goes down the list on a copy that's dropped if the list is refused.
fn correct(edit memory: Memory, edit tracked: Tracked, corrections: [Correction]) {
  var values = copy tracked.values
  for fix in corrections {
    if fix.position >= values.size {
      expect memory.correct(tracked.numbers, corrections) fails :no_such_item(position)
        and position == fix.position
      return
    }

    values[fix.position] = fix.value
  }

  if corrections.first_where(fix => fix.value > largest(tracked.numbers.width)) is some(fix) {
    expect memory.correct(tracked.numbers, corrections) fails :too_wide(position)
      and position == fix.position
    return
  }

  memory.correct(tracked.numbers, corrections)
  tracked.values = values
}

test "no series of calls changes numbers, except as they're corrected or freed" (
  steps: List<Step>,
  compute_rows: ComputeRows,
  count: u8,
) {
  var memory = Memory.new(count, Layout { columns: 128, rows: 300, compute_rows })
  var rng = random.new(count)
  var live: List<Tracked> = [store(edit memory, awkward_values(count, 9, edit rng), 9)]
  for step in steps {
    // This keeps room for the widest answer, and for the few values that are saved on the way.
    while memory.free_row_count() < 64 + 4 { memory.free(live.remove(0).numbers) }

    match step {
      :store(width) => live.push(store(edit memory, awkward_values(count, width, edit rng), width))
      :constant(value) => live.push(constant(value, count))
      :apply(operation, picks) =>
        live.push(apply(edit memory, operation, picks.map(pick => live[Int(pick) % live.size])).1)
      :correct(pick) => {
        edit tracked = live[Int(pick) % live.size]
        corrections = awkward_corrections(count, tracked.numbers.width, edit rng)
        if tracked.is_constant {
          expect memory.correct(tracked.numbers, corrections) fails :is_constant
        } else {
          correct(edit memory, edit tracked, corrections)
        }
      }
      :free(pick) => if live.size > 1 { memory.free(live.remove(Int(pick) % live.size).numbers) }
      :trim => memory.trim()
    }

    for tracked in live { expect_intact(memory, tracked) }
  }

  for tracked in live { memory.free(tracked.numbers) }
  expect memory.free_row_count() == 300 - 1 - compute_rows
}

// A memory, all the numbers that it was ever given, and what its calls have answered so far.
data Session { memory: Memory, made: List<Numbers>, rng: random.Rng, answers: List<Text> = [] }

// The numbers may have been freed.
fn Session.pick(self, which: u8) -> Numbers { @made[Int(which) % @made.size] }

fn Session.record(edit self, answer: Answer) {
  @made.push(answer.numbers)
  @answers.push("{answer.commands} {answer.activations}")
}

fn Session.call(edit self, step: Step) fails Problem {
  count = @memory.item_count
  match step {
    :store(width) => @made.push(@memory.store(awkward_values(count, width, edit @rng), width))
    :constant(value) => @made.push(rowmem.constant(value))
    :apply(operation, picks) => {
      operands =
        picks.map(which => Tracked { numbers: @pick(which), values: List.filled(count, 0) })
      @record(apply(edit @memory, operation, operands).0)
    }
    :correct(which) =>
      @memory.correct(@pick(which), awkward_corrections(count, @pick(which).width, edit @rng))
    :free(which) => @memory.free(@pick(which))
    :trim => @memory.trim()
  }
}

fn readings(memory: Memory, numbers: Numbers) -> Text fails Problem {
  extremes = [memory.least(numbers, numbers), memory.greatest(numbers, numbers)]
  "{memory.load(numbers)} {memory.count(numbers)} {memory.positions(numbers)} "
    + "{memory.total(numbers, numbers)} {extremes.filter_map(found => found)}"
}

// Makes the calls in a memory whose rows soon run out, and then reads all of the numbers.
fn answers_to(steps: [Step], compute_rows: ComputeRows, count: Size) -> List<Text> {
  memory = Memory.new(count, Layout { columns: 64, rows: 100, compute_rows })
  var session = Session { memory, made: [rowmem.constant(1)], rng: random.new(count) }
  for step in steps {
    session.call(step) catch reason { session.answers.push("{reason}") }
    if step is not :trim { session.answers.push("{session.memory.free_row_count()}") }
  }

  session.answers
    + session.made.map(numbers => readings(session.memory, numbers) catch reason { "{reason}" })
}

test "trims change no later answer, command, count or refusal" (
  steps: List<Step>,
  compute_rows: ComputeRows,
  count: u8,
) {
  // Without a trim, later numbers of these widths get blocks that have been written on.
  used: List<Step> = [:store(1), :store(2), :store(64), :free(1), :free(2), :free(3), :store(9)]
  expected = answers_to(used + steps.filter(step => step is not :trim), compute_rows, count)
  expect answers_to(used + [:trim] + steps, compute_rows, count) == expected
}
