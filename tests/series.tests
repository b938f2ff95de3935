// Makes generated series of calls on one memory.
import random
import rowmem { Correction, Layout, Memory, Numbers, Problem, Width }
import ./model {
  ComputeRows, Operation, Tracked, apply, awkward_values, constant, expect_intact, largest, store,
}

// A u8 picks one of the session's numbers.
type Step = store(Width) | constant(u64) | apply(Operation, [u8; 3]) | correct(u8) | free(u8) | trim

// A memory, the numbers that it has been given, and what its calls have answered so far.
data Session { memory: Memory, made: List<Tracked> = [], rng: random.Rng, answers: List<Text> = [] }

fn Session.new(count: Size, layout: Layout) -> Session {
  Session { memory: Memory.new(count, layout), rng: random.new(count) }
}

fn Session.index(self, pick: u8) -> Size { Int(pick) % @made.size }

// Takes the step in both the memory and the model.
fn Session.call(edit self, step: Step) fails Problem {
  count = @memory.item_count
  match step {
    :store(width) => @made.push(store(edit @memory, awkward_values(count, width, edit @rng), width))
    :constant(value) => @made.push(constant(value, count))
    :apply(operation, picks) => {
      (answer, tracked) = apply(edit @memory, operation, picks.map(pick => @made[@index(pick)]))
      @made.push(tracked)
      @answers.push("{answer.commands} {answer.activations}")
    }
    :correct(pick) => @correct(@index(pick))
    :free(pick) => {
      edit tracked = @made[@index(pick)]
      @memory.free(tracked.numbers)
      tracked.is_freed = true
    }
    :trim => @memory.trim()
  }
}

// Some lists are meant to be refused, so this checks the reason and doesn't pass it on.
fn Session.correct(edit self, index: Size) {
  edit tracked = @made[index]
  corrections = awkward_corrections(@memory.item_count, tracked.numbers.width, edit @rng)
  expected = fault_in(corrections, tracked)
  @memory.correct(tracked.numbers, corrections) catch reason {
    expect expected == reason
    @answers.push("{reason}")
    return
  }

  expect expected is none
  for fix in corrections { tracked.values[fix.position] = fix.value }
}

// About one in twenty has a position that's just too high, and as many have a bit too many.
fn awkward_corrections(count: Size, width: Width, edit rng: random.Rng) -> List<Correction> {
  awkward_values(rng.below(8), width, edit rng).map(value => Correction {
    position: if count == 0 or rng.below(20) == 0 {
      count + rng.below(2)
    } else {
      rng.below(count)
    },
    value: if width < 64 and rng.below(20) == 0 { value | (1 << width) } else { value },
  })
}

fn fault_in(corrections: [Correction], tracked: Tracked) -> Problem? {
  if tracked.is_constant { return :is_constant }
  if tracked.is_freed { return :freed }
  if corrections.first_where(fix => fix.position >= tracked.values.size) is some(fix) {
    return :no_such_item(fix.position)
  }

  too_wide = try corrections.first_where(fix => fix.value > largest(tracked.numbers.width))
  :too_wide(too_wide.position)
}

test "no series of calls changes numbers, except as they're corrected or freed" (
  steps: List<Step>,
  compute_rows: ComputeRows,
  count: u8,
) {
  var session = Session.new(count, Layout { columns: 128, rows: 300, compute_rows })
  session.call(:store(9))
  for step in steps {
    // This keeps room for the widest answer, and for the few values that are saved on the way.
    while session.memory.free_row_count() < 64 + 4 {
      session.memory.free(session.made.remove(0).numbers)
    }

    // No call here may fail, so there are always numbers to pick, and never freed ones.
    if step is :free(_) and session.made.size == 1 { continue }
    session.call(step)
    session.made.retain(tracked => not tracked.is_freed)
    for tracked in session.made { expect_intact(session.memory, tracked) }
  }

  for tracked in session.made { session.memory.free(tracked.numbers) }
  expect session.memory.free_row_count() == 300 - 1 - compute_rows
}

fn readings(memory: Memory, numbers: Numbers) -> Text fails Problem {
  extremes = [memory.least(numbers, numbers), memory.greatest(numbers, numbers)]
  "{memory.load(numbers)} {memory.count(numbers)} {memory.positions(numbers)} "
    + "{memory.total(numbers, numbers)} {extremes.filter_map(found => found)}"
}

// Makes the calls in a memory whose rows soon run out, and then reads all of the numbers. Those
// that were freed can still be picked.
fn answers_to(steps: [Step], compute_rows: ComputeRows, count: Size) -> List<Text> {
  var session = Session.new(count, Layout { columns: 64, rows: 100, compute_rows })
  session.call(:constant(1))
  for step in steps {
    session.call(step) catch reason { session.answers.push("{reason}") }
    if step is not :trim { session.answers.push("{session.memory.free_row_count()}") }
  }

  session.answers
    + session.made.map(made => readings(session.memory, made.numbers) catch reason { "{reason}" })
}

test "trims change no later answer, command, count or refusal" (
  steps: List<Step>,
  compute_rows: ComputeRows,
  count: u8,
) {
  // Without a trim, later numbers of these widths get blocks that have been written on.
  used: List<Step> = [:store(1), :store(2), :store(64), :free(1), :free(2), :free(3), :store(9)]
  expected = answers_to(used + steps.filter(step => step is not :trim), compute_rows, count)
  expect answers_to(used + [:trim] + steps, compute_rows, count) == expected
}
