// Compares several memories, and copies of them, with a plain record of who holds which numbers.
import rowmem { Correction, Layout, Memory, Numbers, Problem, constant }

// A family is a new memory and all the copies that descend from it.
data Made { numbers: Numbers, family: Int }

// The keys are positions in `World.made`.
data Depot { memory: Memory, family: Int, held: Map<Int, List<u64>>, freed: Set<Int> }
data World { depots: List<Depot> = [], made: List<Made> = [] }

// Memories of the same shape are the easiest to confuse, so there are only a few shapes.
type Shape = usual | narrow | longer

// A u8 picks a depot, or any of the numbers that were ever made.
type Step =
  | new(Shape)
  | duplicate(u8)
  | store(u8, u8)
  | add(u8, u8, u8)
  | correct(u8, u8, u8)
  | free(u8, u8)
  | trim(u8)

type Steps = List<Step> where it.size <= 24

fn World.open(edit self, shape: Shape) {
  memory = match shape {
    :usual => Memory.new(3)
    :narrow => Memory.new(3, Layout { columns: 64, rows: 300, compute_rows: 3 })
    :longer => Memory.new(5)
  }

  @depots.push(Depot { memory, family: @depots.size, held: Map(), freed: Set() })
}

fn World.record(edit self, at: Int, numbers: Numbers, take values: List<u64>) {
  @depots[at].held[@made.size] = values
  @made.push(Made { numbers, family: @depots[at].family })
}

fn World.store(edit self, at: Int, first: u8) {
  values = List.filled_by(@depots[at].memory.item_count, i => u64(first +% u8(i)))
  @record(at, @depots[at].memory.store(values, 8), values)
}

// The reasons that the depot may give for refusing these numbers. There are none if it holds them.
fn World.reasons(self, at: Int, which: Int) -> List<Problem> {
  depot = @depots[at]
  if depot.held.has(which) { return [] }
  if depot.freed.has(which) { return [:freed] }
  if depot.family == @made[which].family { [:other_memory, :freed] } else { [:other_memory] }
}

fn World.take_step(edit self, step: Step) {
  match step {
    :new(shape) => @open(shape)
    :duplicate(pick) => @depots.push(copy @depots[Int(pick) % @depots.size])
    :store(pick, first) => @store(Int(pick) % @depots.size, first)
    :add(pick, a, b) => @add(Int(pick) % @depots.size, Int(a) % @made.size, Int(b) % @made.size)
    :correct(pick, which, value) =>
      @correct(Int(pick) % @depots.size, Int(which) % @made.size, value)
    :free(pick, which) => @free(Int(pick) % @depots.size, Int(which) % @made.size)
    :trim(pick) => @depots[Int(pick) % @depots.size].memory.trim()
  }
}

fn World.add(edit self, at: Int, a: Int, b: Int) {
  reasons = @reasons(at, if @depots[at].held.has(a) { b } else { a })
  answer = @depots[at].memory.add(@made[a].numbers, @made[b].numbers, 8) catch reason {
    expect reasons.has(reason)
    return
  }

  expect reasons == []
  held = @depots[at].held
  @record(at, answer.numbers, List.filled_by(held[a].size, i => (held[a][i] + held[b][i]) % 256))
}

fn World.correct(edit self, at: Int, which: Int, value: u8) {
  reasons = @reasons(at, which)
  position = Int(value) % @depots[at].memory.item_count
  @depots[at].memory.correct(@made[which].numbers, [Correction { position, value }]) catch reason {
    expect reasons.has(reason)
    return
  }

  expect reasons == []
  @depots[at].held[which][position] = value
}

fn World.free(edit self, at: Int, which: Int) {
  reasons = @reasons(at, which)
  @depots[at].memory.free(@made[which].numbers) catch reason {
    expect reasons.has(reason)
    return
  }

  expect reasons == []
  _ = @depots[at].held.swap_remove(which)
  @depots[at].freed.add(which)
}

fn refusal(call: fn() fails Problem) -> Problem? {
  call() catch reason { return reason }
  none
}

// Numbers that the depot doesn't hold are given to every call, which has to refuse them.
fn World.expect_refused(edit self, at: Int, which: Int) {
  reasons = @reasons(at, which)
  numbers = @made[which].numbers
  edit memory = @depots[at].memory
  for given in [
    refusal(() => { _ = memory.load(numbers) }),
    refusal(() => { _ = memory.count(numbers) }),
    refusal(() => { _ = memory.positions(numbers) }),
    refusal(() => { _ = memory.total(numbers, constant(0)) }),
    refusal(() => { _ = memory.total(constant(0), numbers) }),
    refusal(() => { _ = memory.least(numbers, constant(0)) }),
    refusal(() => { _ = memory.least(constant(0), numbers) }),
    refusal(() => { _ = memory.greatest(numbers, constant(0)) }),
    refusal(() => { _ = memory.greatest(constant(0), numbers) }),
    refusal(() => memory.correct(numbers, [])),
    refusal(() => memory.free(numbers)),
    refusal(() => { _ = memory.add(numbers, constant(1), 8) }),
    refusal(() => { _ = memory.subtract(constant(1), numbers, 8) }),
    refusal(() => { _ = memory.compare(numbers, :less, constant(1)) }),
    refusal(() => { _ = memory.both(constant(0), numbers) }),
    refusal(() => { _ = memory.either(constant(1), numbers) }),
    refusal(() => { _ = memory.opposite(numbers) }),
    refusal(() => { _ = memory.choose(numbers, constant(1), constant(1)) }),
    refusal(() => { _ = memory.choose(constant(0), numbers, constant(1)) }),
    refusal(() => { _ = memory.choose(constant(1), constant(1), numbers) }),
  ] {
    expect given is some(reason) and reasons.has(reason)
  }
}

test "each memory answers for just the numbers that it holds, whoever made the rest" (
  steps: Steps,
) {
  var world = World {}
  world.open(:usual)
  world.store(0, 1)
  for step in steps {
    world.take_step(step)
    for at in 0..world.depots.size {
      free_rows = world.depots[at].memory.free_row_count()
      for which in 0..world.made.size {
        if not world.depots[at].held.has(which) { world.expect_refused(at, which) }
      }

      depot = world.depots[at]
      expect depot.memory.free_row_count() == free_rows
      for which, values in depot.held {
        expect depot.memory.load(world.made[which].numbers) == values
      }
    }
  }
}
