// The plain version is the bare Machine, which carries out every command on its own rows.
import random
import ../commands { Command, Row, RowIndex }
import ../layout { Layout }
import ../machine { Machine }
import ./translate { OperandRows }

const first_rows: List<RowIndex> = [7]
const second_rows: List<RowIndex> = [6, 8, 5]
const third_rows: List<RowIndex> = [14, 13]
const answer_rows: List<RowIndex> = [11, 9, 12, 10]
const writable_rows: List<RowIndex> = [1, 2, 3, 4, 9, 10, 11, 12]

fn at(index: RowIndex) -> Row { Row { section: 0, index } }

// It begins by writing every row that it may write, so that it depends only on the operands.
fn any_program(size: Size, edit rng: random.Rng) -> List<Command> {
  operand_rows = first_rows + second_rows + third_rows
  var program = writable_rows.map(
    row => Command.copy_row(at(operand_rows[rng.below(operand_rows.size)]), at(row))
  )
  for _ in 0..size {
    from = at(rng.below(15))
    to = at(writable_rows[rng.below(writable_rows.size)])
    voters = rng.sample([1, 2, 3, 4], 3)
    program.push(match rng.below(3) {
      0 => :copy_row(from, to)
      1 => :invert(from, to)
      else => :majority(at(voters[0]), at(voters[1]), at(voters[2]))
    })
  }

  program
}

fn row_of(from: Block, bit: Size) -> List<u64> {
  var words = List<u64>()
  for strip in bit..from.lines.size / strip_lines by from.width {
    for line in from.lines.chunk(strip, strip_lines) { words.extend(line) }
  }

  words
}

fn random_block(width: block.Width, columns: Size, edit rng: random.Rng) -> Block {
  var made = Block.new(width, columns)
  for edit line in made.lines {
    for lane in 0..lanes { line[lane] = rng.next() }
  }

  made
}

fn expect_plain_result(seed: Int, size: Size, tiles: Size) {
  columns = tiles * strips.strip_columns
  var rng = random.new(seed)
  var plain = Machine.new(Layout { columns, rows: 15, compute_rows: 4 }, 1)
  program = any_program(size, edit rng)
  a = random_block(1, columns, edit rng)
  b = random_block(3, columns, edit rng)
  c = random_block(2, columns, edit rng)
  for bit, row in first_rows { plain.write_row(at(row), row_of(a, bit)) }
  for bit, row in second_rows { plain.write_row(at(row), row_of(b, bit)) }
  for bit, row in third_rows { plain.write_row(at(row), row_of(c, bit)) }
  _ = plain.run(program.map(command => command.encode()))

  var answer = random_block(4, columns, edit rng)
  rows = OperandRows { first: first_rows, second: second_rows, third: third_rows }
  operands = Operands {
    first: Tiles { width: 1, lines: a.lines },
    second: Tiles { width: 3, lines: b.lines },
    third: Tiles { width: 2, lines: c.lines },
  }

  run(translate.translate(program, rows, answer_rows), operands, edit answer)
  for bit, row in answer_rows { expect row_of(answer, bit) == plain.read_row(at(row)) }
}

test "any commands leave what they would on a bare machine" (seed: u32, size: u8) {
  expect_plain_result(seed, size, 2)
}

test "rows that fill several pieces agree with the bare machine" {
  expect_plain_result(1, 100, each(piece_tiles, 2 * piece_tiles + 1))
}
