// Lemmas about where a block keeps each bit.
part of block

// Whether the column has just the value's bits.
pub spec fn spells(tiles: [Line], width: Int, column: Int, value: u64) -> Bool {
  every bit in 0..64 {
    has_bit(value, bit) == (bit < width and cell(tiles, width, column, bit))
  }
}

pub proof fn spelled_number(block: Block, column: Int, value: u64) {
  require spells(block.lines, block.width, column, value)

  claim block.number(column) == value

  number_of_bits(cells(block.lines, block.width, column), value)
}

proof fn number_of_bits(bits: [Bool], value: u64) {
  require bits.size <= 64
  require every bit in 0..64 { has_bit(value, bit) == (bits.get(bit) == true) }
  decreases bits.size

  claim number_of(bits) == value

  if bits.size > 0 {
    spec top = bits.size - 1
    spec rest = value & ~(u64(1) << top)
    clearing_a_bit(value, top)
    number_of_bits(bits[..top], rest)
  }
}

proof fn clearing_a_bit(value: u64, top: Int) {
  require 0 <= top < 64

  spec rest = value & ~(u64(1) << top)
  claim every bit in 0..64 { has_bit(rest, bit) == (bit != top and has_bit(value, bit)) } by bits
  claim value == rest + if has_bit(value, top) { 1 << top } else { 0 } by bits
}

// A run of whole tiles has the same cells as the lines that it's part of.
pub proof fn cells_of_tiles(lines: [Line], tiles: [Line], width: Width, first: Int, count: Int) {
  require first >= 0, count >= 0
  require tiles.size >= count * tile_lines(width), lines.size >= (first + count) * tile_lines(width)
  require every i in 0..count * tile_lines(width) {
    tiles[i] == lines[first * tile_lines(width) + i]
  }

  claim every column in first * strip_columns..(first + count) * strip_columns {
    every bit in 0..width {
      cell(lines, width, column, bit) == cell(tiles, width, column - first * strip_columns, bit)
    }
  }
}

pub proof fn cells_of_strip(tiles: [Line], strip: [Line], width: Size, tile: Size, bit: Size) {
  require strip.size == strip_lines
  require every line in 0..strip_lines {
    tiles.get((tile * width + bit) * strip_lines + line) == strip[line]
  }

  claim every column in 0..strip_columns {
    strip_cell(strip, column) == cell(tiles, width, tile * strip_columns + column, bit)
  }
}

// How many of the columns in from..to have a bit that's set.
spec fn nonzero_count(tiles: [Line], width: Int, from: Int, to: Int) -> Int {
  decreases to - from

  claim 0 <= result <= max(0, to - from)

  if to <= from { return 0 }
  nonzero_count(tiles, width, from, to - 1)
    + Int(any bit in 0..width { cell(tiles, width, to - 1, bit) })
}

proof fn one_more_tile(
  tiles: [Line],
  width: Int,
  start: Int,
  nonzero: Strip,
  used: Int,
  count: Int,
) {
  require start >= 0, used >= 0, 0 <= count <= strip_columns
  require every column in 0..strip_columns {
    strip_cell(nonzero, column)
      == (column < used and any bit in 0..width { cell(tiles, width, start + column, bit) })
  }

  decreases count

  claim nonzero_count(tiles, width, 0, start + min(used, count))
    == nonzero_count(tiles, width, 0, start) + ones_before(nonzero, count)

  if count > 0 { one_more_tile(tiles, width, start, nonzero, used, count - 1) }
}

proof fn same_cells_same_count(lines: [Line], tiles: [Line], width: Int, start: Int, count: Int) {
  require count >= 0
  require every column in start..start + count {
    every bit in 0..width {
      cell(lines, width, column, bit) == cell(tiles, width, column - start, bit)
    }
  }

  decreases count

  claim nonzero_count(lines, width, start, start + count) == nonzero_count(tiles, width, 0, count)

  if count > 0 { same_cells_same_count(lines, tiles, width, start, count - 1) }
}

proof fn nonzero_numbers(block: Block, from: Int, to: Int) {
  require 0 <= from <= to
  decreases to - from

  claim range_list(0, to).count(column => block.number(column) != 0)
    == range_list(0, from).count(column => block.number(column) != 0)
      + nonzero_count(block.lines, block.width, from, to)

  if from < to {
    nonzero_numbers(block, from, to - 1)
    spec bits = cells(block.lines, block.width, to - 1)
    prove every bit in 0..block.width { bits[bit] == cell(block.lines, block.width, to - 1, bit) }
  }
}

proof fn pieces_add_up(block: Block, counts: [Int], count: Size, pieces: Int) {
  require 0 <= pieces <= counts.size == count.ceil_div(piece_columns)
  require every piece in 0..counts.size {
    counts[piece] == nonzero_count(
      block.lines,
      block.width,
      piece * piece_columns,
      min(count, (piece + 1) * piece_columns),
    )
  }

  decreases pieces

  claim counts[..pieces].sum()
    == range_list(0, min(count, pieces * piece_columns)).count(column => block.number(column) != 0)

  if pieces > 0 {
    pieces_add_up(block, counts, count, pieces - 1)
    nonzero_numbers(block, (pieces - 1) * piece_columns, min(count, pieces * piece_columns))
  }
}
