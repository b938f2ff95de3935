import random
import ../commands { Row }
import ../machine { Machine }
import ./circuit { zero }

fn with_compute_rows(compute_rows: Size) -> Layout {
  Layout { columns: 64, rows: 256, compute_rows }
}

fn row_at(index: RowIndex) -> Row { Row { section: 0, index } }

fn input(row: RowIndex) -> Signal { Signal { node: :row(row) } }

// The first gate's value is read by both of the others.
fn diamond() -> (Circuit, List<Output>) {
  var built = Circuit.new([10, 11, 12, 13, 14])
  shared_value = built.majority(input(10), input(11), input(12))
  left = built.majority(shared_value, input(13), zero)
  right = built.majority(shared_value.opposite(), input(14), zero)
  (built, [Output { signal: left, row: 20 }, Output { signal: right, row: 21 }])
}

test "a value that's still needed goes to a spare row before a majority destroys it" {
  (built, outputs) = diamond()
  program = schedule(with_compute_rows(3), built, outputs, [30]) else panic("one row is enough")
  expect program[3..].map(command => "{command}") == [
    "majority 0:1 0:2 0:3",
    "copy 0:1 to 0:30",
    "copy 0:13 to 0:2",
    "copy 0:0 to 0:3",
    "majority 0:1 0:2 0:3",
    "copy 0:1 to 0:20",
    "invert 0:30 to 0:1",
    "copy 0:14 to 0:2",
    "copy 0:0 to 0:3",
    "majority 0:1 0:2 0:3",
    "copy 0:1 to 0:21",
  ]
}

test "with no spare row, that takes a fourth compute row" {
  (built, outputs) = diamond()
  expect schedule(with_compute_rows(3), built, outputs, []) is none
  expect schedule(with_compute_rows(4), built, outputs, []) is not none
}

test "a gate on which no output depends isn't run" {
  (built, outputs) = diamond()
  program =
    schedule(with_compute_rows(3), built, outputs[..1], []) else panic("nothing is read twice")
  expect program.count(command => command is :majority(_, _, _)) == 2
}

// Six inputs, in rows 10 to 15, have 64 combinations, so one word tries them all.
const truth_table: [u64; 6] = [
  0xaaaa_aaaa_aaaa_aaaa,
  0xcccc_cccc_cccc_cccc,
  0xf0f0_f0f0_f0f0_f0f0,
  0xff00_ff00_ff00_ff00,
  0xffff_0000_ffff_0000,
  0xffff_ffff_0000_0000,
]

test "tangled circuits give the right outputs, and leave their inputs alone" (seed: u32) {
  var rng = random.new(seed)
  var machine = Machine.new(with_compute_rows(3 + rng.below(5)), 1)
  var built = Circuit.new([10, 11, 12, 13, 14, 15])
  var wires: List<(Signal, u64)> = [(zero, 0)]
  for row in 1..256 { machine.write_row(row_at(row), [rng.next()]) }
  for i, word in truth_table {
    machine.write_row(row_at(10 + i), [word])
    wires.push((input(10 + i), word))
  }

  for _ in 0..rng.below(60) {
    [(a, x), (b, y), (c, z)] = List.filled_by(3, _ => pick(wires, edit rng)) else panic("three")
    wires.push((built.majority(a, b, c), (x & y) | (x & z) | (y & z)))
  }

  wanted = List.filled_by(8, _ => pick(wires, edit rng))
  outputs = List.filled_by(8, i => Output { signal: wanted[i].0, row: 20 + i })
  spare_rows = List<RowIndex>.filled_by(60, i => 100 + i)
  program =
    schedule(machine.layout, built, outputs, spare_rows) else panic("each gate has a spare row")
  _ = machine.run(program.map(command => command.encode()))
  for i, (_, word) in wanted { expect machine.read_row(row_at(20 + i)) == [word] }
  for i, word in truth_table { expect machine.read_row(row_at(10 + i)) == [word] }
}

fn pick(wires: [(Signal, u64)], edit rng: random.Rng) -> (Signal, u64) {
  (signal, word) = wires[rng.below(wires.size)]
  if rng.chance(0.5) { (signal.opposite(), ~word) } else { (signal, word) }
}
