// A routine is a list of steps, which this carries out on every tile of some blocks.

import ./block { Block, cell, cells, piece_tiles, tile_lines }
import ./execute { majority }
import ./steps { Flip, Input, OperandBits, OperandWidths, Step, bit_after, inputs_are_kept }
import ./strips {
  Line, Strip, lanes, prefetch_strip, strip_cell, strip_columns, strip_lines, zeros,
}

part proofs/routine

// The steps that work out one tile of an answer, and how much scratch space they need.
pub data Routine { steps: List<Step>, scratch_strips: Size }

// A loose limit, which only shows that sizes can't overflow: a strip for each gate that a list has
// room for, and the one of zeros.
pub const max_scratch_strips = (1 << 48) + 1

// The rows of an operand, as a block has them. A constant has none.
pub data Tiles { width: Size = 0, lines: [Line] = [] }

pub spec fn Tiles.bits(self, column: Int) -> List<Bool> { cells(@lines, @width, column) }

pub data Operands { first: Tiles, second: Tiles, third: Tiles }

pub spec fn Operands.bits(self, column: Int) -> OperandBits {
  OperandBits {
    first: @first.bits(column),
    second: @second.bits(column),
    third: @third.bits(column),
  }
}

spec fn Operands.widths(self) -> OperandWidths {
  OperandWidths { first: @first.width, second: @second.width, third: @third.width }
}

// Whether a column of the answer holds each bit that the steps work out for it.
pub spec fn is_answered(
  steps: [Step],
  operands: Operands,
  answer: [Line],
  width: Int,
  column: Int,
) -> Bool {
  every bit in 0..width {
    agrees(bit_after(steps, operands.bits(column), :answer(bit)), cell(answer, width, column, bit))
  }
}

pub spec fn Tiles.has_tiles(self, count: Int) -> Bool {
  @width <= 64 and @lines.size >= count * @width * strip_lines
}

spec fn Operands.have_tiles(self, count: Int) -> Bool {
  @first.has_tiles(count) and @second.has_tiles(count) and @third.has_tiles(count)
}

// Whether the operands have this many tiles, and every strip that the routine names exists.
pub spec fn can_run(routine: Routine, operands: Operands, width: Int, tiles: Int) -> Bool {
  operands.have_tiles(tiles)
    and routine.scratch_strips <= max_scratch_strips
    and every step in routine.steps { step.fits(operands.widths(), routine.scratch_strips, width) }
}

pub fn run(routine: Routine, operands: Operands, edit answer: Block) {
  proved require can_run(
    routine,
    operands,
    answer.width,
    answer.lines.size / tile_lines(answer.width),
  )

  claim never panics
  claim answer.width == old answer.width and answer.lines.size == old answer.lines.size
  claim every column in 0..answer.lines.size / tile_lines(answer.width) * strip_columns {
    is_answered(routine.steps, operands, answer.lines, answer.width, column)
  }

  width = answer.width
  answer_lines = tile_lines(width)
  spec var before = answer.lines
  answer.lines.parallel_chunks(piece_tiles * answer_lines, (start, edit piece) => {
    invariant before == answer.lines
    invariant every column in 0..min(start, answer.lines.size) / answer_lines * strip_columns {
      is_answered(routine.steps, operands, answer.lines, width, column)
    }

    tile = start / answer_lines

    // All the operands have the tiles that this piece reads.
    proof {
      later_tiles(operands.first, tile, before.size / answer_lines)
      later_tiles(operands.second, tile, before.size / answer_lines)
      later_tiles(operands.third, tile, before.size / answer_lines)
    }

    run_piece(routine, operands.from(tile), width, edit piece)
    proof more_tiles(
      routine.steps,
      operands,
      before,
      answer.lines,
      piece,
      width,
      tile,
      piece.size / answer_lines,
    )
    spec before = answer.lines
  })
}

fn Tiles.from(self, tile: Size) -> Tiles {
  Tiles { width: @width, lines: @lines[tile * @width * strip_lines..] }
}

inline fn Operands.from(self, tile: Size) -> Operands {
  Operands { first: @first.from(tile), second: @second.from(tile), third: @third.from(tile) }
}

simd fn run_piece(routine: Routine, operands: Operands, width: block.Width, edit answer: [Line]) {
  proved require can_run(routine, operands, width, answer.size / tile_lines(width))

  claim never panics
  claim every column in 0..answer.size / tile_lines(width) * strip_columns {
    is_answered(routine.steps, operands, answer, width, column)
  }

  answer_lines = tile_lines(width)
  var scratch = List.filled(routine.scratch_strips * strip_lines, [u64(0); lanes])
  var accumulator = zeros
  for tile in 0..answer.size / answer_lines {
    // The strip of zeros is all that a tile needs from the one before.
    invariant has_zeros(scratch)

    spec before = answer
    tiles = operands.from(tile)
    edit out = answer[tile * answer_lines..]
    for done, step in routine.steps {
      // Each place that these steps have set holds the right bit in every column.
      invariant has_followed(routine.steps[..done], tiles, accumulator, scratch, out)

      run_step(
        step,
        tiles,
        edit accumulator,
        edit scratch,
        edit out,
        answer_lines,
        proof_only(routine.steps[..done]),
      )
    }

    proof first_tile(routine.steps, tiles, accumulator, scratch, out, width)
    proof more_tiles(routine.steps, operands, before, answer, out, width, tile, 1)
  }
}

inline fn run_step(
  step: Step,
  tiles: Operands,
  edit accumulator: Strip,
  edit scratch: [Line],
  edit out: [Line],
  answer_lines: Size,
  done: ProofOnly<List<Step>>,
) {
  proved require has_followed(done, tiles, accumulator, scratch, out)
  proved require tiles.have_tiles(1), answer_lines <= min(out.size, tile_lines(64))
  proved require step.fits(tiles.widths(), scratch.size / strip_lines, answer_lines / strip_lines)

  claim never panics
  claim has_followed(done + [step], tiles, accumulator, scratch, out)

  match step {
    :load(input) => put(strip_of(input, tiles, scratch), input.flip, edit accumulator)
    :vote(left, right) => vote(
      edit accumulator,
      strip_of(left, tiles, scratch),
      left.flip,
      strip_of(right, tiles, scratch),
      right.flip,
    )
    :save(strip) => put(accumulator, 0, edit scratch.chunk(strip, strip_lines))
    :emit(bit, flip) => {
      prefetch_strip(out, answer_lines + bit * strip_lines)
      put(accumulator, flip, edit out.chunk(bit, strip_lines))
    }
  }

  proof if step is :load(input) {
    input_is_known(done, tiles, old accumulator, old scratch, old out, input)
  }

  proof if step is :vote(left, right) {
    input_is_known(done, tiles, old accumulator, old scratch, old out, left)
    input_is_known(done, tiles, old accumulator, old scratch, old out, right)
  }
}

inline fn strip_of(input: Input, operands: Operands, scratch: [Line]) -> [Line] {
  claim result.size == strip_lines
  claim every column in 0..strip_columns {
    strip_cell(result, column) == tile_cell(area_of(input, operands, scratch), input.strip, column)
  }

  operand = match input.area {
    :first => operands.first
    :second => operands.second
    :third => operands.third
    :scratch => return scratch.chunk(input.strip, strip_lines)
  }

  if input.is_first_read {
    prefetch_strip(operand.lines, (operand.width + input.strip) * strip_lines)
  }

  operand.lines.chunk(input.strip, strip_lines)
}

inline fn put(from: [Line], flip: Flip, edit to: [Line]) {
  require from.size == strip_lines, to.size == strip_lines

  claim every column in 0..strip_columns {
    strip_cell(to, column) == (strip_cell(from, column) != (flip != 0))
  }

  for line in 0..strip_lines {
    invariant every k in 0..line {
      every lane in 0..lanes { to[k][lane] == from[k][lane] ^ flip }
    }

    for lane in 0..lanes { to[line][lane] = from[line][lane] ^ flip }
  }
}

inline fn vote(edit accumulator: Strip, x: [Line], x_flip: Flip, y: [Line], y_flip: Flip) {
  require x.size == strip_lines, y.size == strip_lines

  claim every column in 0..strip_columns {
    strip_cell(accumulator, column)
      == (Int(strip_cell(old accumulator, column))
          + Int(strip_cell(x, column) != (x_flip != 0))
          + Int(strip_cell(y, column) != (y_flip != 0))
        >= 2)
  }

  for line in 0..strip_lines {
    invariant every k in 0..strip_lines {
      every lane in 0..lanes {
        spec was = (old accumulator)[k][lane]
        accumulator[k][lane]
          == if k < line { majority(was, x[k][lane] ^ x_flip, y[k][lane] ^ y_flip) } else { was }
      }
    }

    for lane in 0..lanes {
      accumulator[line][lane] =
        majority(accumulator[line][lane], x[line][lane] ^ x_flip, y[line][lane] ^ y_flip)
    }
  }
}
