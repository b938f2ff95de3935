// Lemmas that connect the host's words to what the steps mean for one column.
part of routine

spec fn agrees(expected: Bool?, actual: Bool) -> Bool { expected is none or expected == actual }

// A cell of the first tile.
spec fn tile_cell(lines: [Line], strip: Int, column: Int) -> Bool {
  lines.get(strip * strip_lines + column / strips.line_columns) is some(line)
    and strips.has_column(line, column % strips.line_columns)
}

spec fn area_of(input: Input, operands: Operands, scratch: [Line]) -> [Line] {
  match input.area {
    :first => operands.first.lines
    :second => operands.second.lines
    :third => operands.third.lines
    :scratch => scratch
  }
}

spec fn has_zeros(scratch: [Line]) -> Bool {
  every column in 0..strip_columns { not tile_cell(scratch, 0, column) }
}

// Whether the host holds all that these steps work out for the first tile.
spec fn has_followed(
  done: [Step],
  tiles: Operands,
  accumulator: Strip,
  scratch: [Line],
  out: [Line],
) -> Bool {
  has_zeros(scratch) and every column in 0..strip_columns {
    spec bits = tiles.bits(column)
    agrees(bit_after(done, bits, :accumulator), strip_cell(accumulator, column))
      and (every strip: Size {
        agrees(bit_after(done, bits, :strip(:scratch, strip)), tile_cell(scratch, strip, column))
      })
      and every bit: Size {
        agrees(bit_after(done, bits, :answer(bit)), tile_cell(out, bit, column))
      }
  }
}

proof fn input_is_known(
  done: [Step],
  tiles: Operands,
  accumulator: Strip,
  scratch: [Line],
  out: [Line],
  input: Input,
) {
  require has_followed(done, tiles, accumulator, scratch, out)

  claim every column in 0..strip_columns {
    agrees(
      bit_after(done, tiles.bits(column), input.place()),
      tile_cell(area_of(input, tiles, scratch), input.strip, column),
    )
  } by {
    inputs_are_kept(done, tiles.bits(column))
  }
}

proof fn first_tile(
  steps: [Step],
  tiles: Operands,
  accumulator: Strip,
  scratch: [Line],
  out: [Line],
  width: block.Width,
) {
  require has_followed(steps, tiles, accumulator, scratch, out)

  claim every column in 0..strip_columns { is_answered(steps, tiles, out, width, column) }
}

proof fn later_bits(operand: Tiles, tile: Size, column: Int) {
  require column >= 0, tile * operand.width * strip_lines <= operand.lines.size

  claim operand.from(tile).bits(column) == operand.bits(tile * strip_columns + column)
}

// Answering some more tiles leaves the earlier ones answered.
proof fn more_tiles(
  steps: [Step],
  operands: Operands,
  before: [Line],
  after: [Line],
  added: [Line],
  width: block.Width,
  tile: Size,
  count: Size,
) {
  spec start = tile * tile_lines(width)

  require operands.have_tiles(tile)
  require added.size >= count * tile_lines(width), before.size == after.size >= start + added.size
  require after[..start] == before[..start], after[start..start + added.size] == added
  require every column in 0..tile * strip_columns {
    is_answered(steps, operands, before, width, column)
  }

  require every column in 0..count * strip_columns {
    is_answered(steps, operands.from(tile), added, width, column)
  }

  claim every column in 0..(tile + count) * strip_columns {
    is_answered(steps, operands, after, width, column)
  } by {
    if column >= tile * strip_columns {
      spec within = column - tile * strip_columns
      later_bits(operands.first, tile, within)
      later_bits(operands.second, tile, within)
      later_bits(operands.third, tile, within)
    }
  }
}

proof fn later_tiles(operand: Tiles, tile: Size, count: Int) {
  require operand.has_tiles(count), tile <= count

  claim tile * operand.width * strip_lines <= operand.lines.size
  claim every fewer in 0..=count - tile { operand.from(tile).has_tiles(fewer) }
}
