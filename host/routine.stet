// Carries out a routine's steps on every tile of some blocks.

import ./block {
  Block, Line, Strip, cell, cells, lanes, piece_tiles, prefetch_strip, strip_cell, strip_columns,
  strip_lines, tile_lines, zeros,
}
import ./execute { majority }
import ./steps { Flip, Input, Routine, Step, bit_after }

part proofs/routine

// The rows of an operand, as a block has them. A constant has none.
pub data Tiles { width: Size = 0, lines: [Line] = [] }

pub spec fn Tiles.bits(self, column: Int) -> List<Bool> { cells(@lines, @width, column) }

// Whether a column of the answer holds each bit that the steps work out for it.
pub spec fn is_answered(
  program: [Step],
  first: Tiles,
  second: Tiles,
  answer: [Line],
  width: Int,
  column: Int,
) -> Bool {
  every bit in 0..width {
    agrees(
      bit_after(program, first.bits(column), second.bits(column), :answer(bit)),
      cell(answer, width, column, bit),
    )
  }
}

pub spec fn Tiles.has_tiles(self, count: Int) -> Bool {
  @width <= 64 and @lines.size >= count * @width * strip_lines
}

// Whether the operands have this many tiles, and every strip that the routine names exists.
pub spec fn can_run(routine: Routine, first: Tiles, second: Tiles, width: Int, tiles: Int) -> Bool {
  first.has_tiles(tiles)
    and second.has_tiles(tiles)
    and routine.scratch_strips <= steps.max_scratch_strips
    and every step in routine.steps {
      step.fits(first.width, second.width, routine.scratch_strips, width)
    }
}

pub fn run(routine: Routine, first: Tiles, second: Tiles, edit answer: Block) {
  proved require can_run(
    routine,
    first,
    second,
    answer.width,
    answer.lines.size / tile_lines(answer.width),
  )

  claim never panics
  claim answer.width == old answer.width and answer.lines.size == old answer.lines.size
  claim every column in 0..answer.lines.size / tile_lines(answer.width) * strip_columns {
    is_answered(routine.steps, first, second, answer.lines, answer.width, column)
  }

  width = answer.width
  answer_lines = tile_lines(width)
  spec var before = answer.lines
  answer.lines.parallel_chunks(piece_tiles * answer_lines, (start, edit piece) => {
    invariant before == answer.lines
    invariant every column in 0..min(start, answer.lines.size) / answer_lines * strip_columns {
      is_answered(routine.steps, first, second, answer.lines, width, column)
    }

    tile = start / answer_lines

    // Both operands have the tiles that this piece reads.
    proof {
      later_tiles(first, tile, before.size / answer_lines)
      later_tiles(second, tile, before.size / answer_lines)
    }

    run_piece(routine, first.from(tile), second.from(tile), width, edit piece)
    proof more_tiles(
      routine.steps,
      first,
      second,
      before,
      answer.lines,
      piece,
      width,
      tile,
      piece.size / answer_lines,
    )
    spec before = answer.lines
  })
}

fn Tiles.from(self, tile: Size) -> Tiles {
  Tiles { width: @width, lines: @lines[tile * @width * strip_lines..] }
}

simd fn run_piece(
  routine: Routine,
  first: Tiles,
  second: Tiles,
  width: block.Width,
  edit answer: [Line],
) {
  proved require can_run(routine, first, second, width, answer.size / tile_lines(width))

  claim never panics
  claim every column in 0..answer.size / tile_lines(width) * strip_columns {
    is_answered(routine.steps, first, second, answer, width, column)
  }

  answer_lines = tile_lines(width)
  var scratch = List.filled(routine.scratch_strips * strip_lines, [u64(0); lanes])
  var accumulator = zeros
  for tile in 0..answer.size / answer_lines {
    // The strip of zeros is all that a tile needs from the one before.
    invariant has_zeros(scratch)

    spec before = answer
    a = first.from(tile)
    b = second.from(tile)
    edit out = answer[tile * answer_lines..]
    for done, step in routine.steps {
      // Each place that these steps have set holds the right bit in every column.
      invariant has_followed(routine.steps[..done], a, b, accumulator, scratch, out)

      run_step(
        step,
        a,
        b,
        edit accumulator,
        edit scratch,
        edit out,
        answer_lines,
        proof_only(routine.steps[..done]),
      )
    }

    proof first_tile(routine.steps, a, b, accumulator, scratch, out, width)
    proof more_tiles(routine.steps, first, second, before, answer, out, width, tile, 1)
  }
}

inline fn run_step(
  step: Step,
  a: Tiles,
  b: Tiles,
  edit accumulator: Strip,
  edit scratch: [Line],
  edit out: [Line],
  answer_lines: Size,
  done: ProofOnly<List<Step>>,
) {
  proved require has_followed(done, a, b, accumulator, scratch, out)
  proved require a.has_tiles(1), b.has_tiles(1), answer_lines <= min(out.size, tile_lines(64))
  proved require step.fits(a.width, b.width, scratch.size / strip_lines, answer_lines / strip_lines)

  claim never panics
  claim has_followed(done + [step], a, b, accumulator, scratch, out)

  match step {
    :load(input) => put(strip_of(input, a, b, scratch), input.flip, edit accumulator)
    :vote(left, right) => vote(
      edit accumulator,
      strip_of(left, a, b, scratch),
      left.flip,
      strip_of(right, a, b, scratch),
      right.flip,
    )
    :save(strip) => put(accumulator, 0, edit scratch.chunk(strip, strip_lines))
    :emit(bit, flip) => {
      prefetch_strip(out, answer_lines + bit * strip_lines)
      put(accumulator, flip, edit out.chunk(bit, strip_lines))
    }
  }

  proof if step is :load(input) {
    input_is_known(done, a, b, old accumulator, old scratch, old out, input)
  }

  proof if step is :vote(left, right) {
    input_is_known(done, a, b, old accumulator, old scratch, old out, left)
    input_is_known(done, a, b, old accumulator, old scratch, old out, right)
  }
}

inline fn strip_of(input: Input, first: Tiles, second: Tiles, scratch: [Line]) -> [Line] {
  claim result.size == strip_lines
  claim every column in 0..strip_columns {
    strip_cell(result, column)
      == tile_cell(area_of(input, first, second, scratch), input.strip, column)
  }

  if input.area is :scratch { return scratch.chunk(input.strip, strip_lines) }
  operand = if input.area is :first { first } else { second }
  if input.is_first_read {
    prefetch_strip(operand.lines, (operand.width + input.strip) * strip_lines)
  }

  operand.lines.chunk(input.strip, strip_lines)
}

inline fn put(from: [Line], flip: Flip, edit to: [Line]) {
  require from.size == strip_lines, to.size == strip_lines

  claim every column in 0..strip_columns {
    strip_cell(to, column) == (strip_cell(from, column) != (flip != 0))
  }

  for line in 0..strip_lines {
    invariant every k in 0..line {
      every lane in 0..lanes { to[k][lane] == from[k][lane] ^ flip }
    }

    for lane in 0..lanes { to[line][lane] = from[line][lane] ^ flip }
  }
}

inline fn vote(edit accumulator: Strip, x: [Line], x_flip: Flip, y: [Line], y_flip: Flip) {
  require x.size == strip_lines, y.size == strip_lines

  claim every column in 0..strip_columns {
    strip_cell(accumulator, column)
      == (Int(strip_cell(old accumulator, column))
          + Int(strip_cell(x, column) != (x_flip != 0))
          + Int(strip_cell(y, column) != (y_flip != 0))
        >= 2)
  }

  for line in 0..strip_lines {
    invariant every k in 0..strip_lines {
      every lane in 0..lanes {
        spec was = (old accumulator)[k][lane]
        accumulator[k][lane]
          == if k < line { majority(was, x[k][lane] ^ x_flip, y[k][lane] ^ y_flip) } else { was }
      }
    }

    for lane in 0..lanes {
      accumulator[line][lane] =
        majority(accumulator[line][lane], x[line][lane] ^ x_flip, y[line][lane] ^ y_flip)
    }
  }
}
