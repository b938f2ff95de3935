// Carries out a routine's steps on every tile of some blocks.

import ./block {
  Block, Line, Strip, lanes, piece_tiles, prefetch_strip, strip_lines, tile_lines, zeros,
}
import ./execute { majority }
import ./steps { Input, Routine }

// The rows of an operand, as a block has them. A constant has none.
pub data Tiles { width: Size = 0, lines: [Line] = [] }

pub fn run(routine: Routine, first: Tiles, second: Tiles, edit answer: Block) {
  answer_lines = tile_lines(answer.width)
  answer.lines.parallel_chunks(piece_tiles * answer_lines, (start, edit piece) => {
    tile = start / answer_lines
    run_piece(routine, first.from(tile), second.from(tile), answer_lines, edit piece)
  })
}

fn Tiles.from(self, tile: Size) -> Tiles {
  Tiles { width: @width, lines: @lines[tile * @width * strip_lines..] }
}

simd fn run_piece(
  routine: Routine,
  first: Tiles,
  second: Tiles,
  answer_lines: Size,
  edit answer: [Line],
) {
  var scratch = List.filled(routine.scratch_strips * strip_lines, [u64(0); lanes])
  var accumulator = zeros
  for tile in 0..answer.size / answer_lines {
    a = first.from(tile)
    b = second.from(tile)
    edit out = answer[tile * answer_lines..]
    for step in routine.steps {
      match step {
        :load(input) => {
          x = strip_of(input, a, b, scratch)
          for line in 0..strip_lines {
            for lane in 0..lanes { accumulator[line][lane] = x[line][lane] ^ input.flip }
          }
        }
        :vote(left, right) => {
          x = strip_of(left, a, b, scratch)
          y = strip_of(right, a, b, scratch)
          for line in 0..strip_lines {
            for lane in 0..lanes {
              accumulator[line][lane] = majority(
                accumulator[line][lane],
                x[line][lane] ^ left.flip,
                y[line][lane] ^ right.flip,
              )
            }
          }
        }
        :save(strip) => put(accumulator, 0, edit scratch.chunk(strip, strip_lines))
        :emit(bit, flip) => {
          prefetch_strip(out, answer_lines + bit * strip_lines)
          put(accumulator, flip, edit out.chunk(bit, strip_lines))
        }
      }
    }
  }
}

inline fn strip_of(input: Input, first: Tiles, second: Tiles, scratch: [Line]) -> [Line] {
  if input.area is :scratch { return scratch.chunk(input.strip, strip_lines) }
  operand = if input.area is :first { first } else { second }
  if input.is_first_read {
    prefetch_strip(operand.lines, (operand.width + input.strip) * strip_lines)
  }

  operand.lines.chunk(input.strip, strip_lines)
}

inline fn put(from: Strip, flip: u64, edit to: [Line]) {
  require to.size == strip_lines

  for line in 0..strip_lines {
    for lane in 0..lanes { to[line][lane] = from[line][lane] ^ flip }
  }
}
