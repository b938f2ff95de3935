// Lemmas about where a block keeps each bit.
part of block

// Whether the column has just the value's bits.
pub spec fn spells(tiles: [Line], width: Int, column: Int, value: u64) -> Bool {
  every bit in 0..64 {
    has_bit(value, bit) == (bit < width and cell(tiles, width, column, bit))
  }
}

pub proof fn spelled_number(block: Block, column: Int, value: u64) {
  require spells(block.lines, block.width, column, value)

  claim block.number(column) == value

  number_of_bits(cells(block.lines, block.width, column), value)
}

proof fn number_of_bits(bits: [Bool], value: u64) {
  require bits.size <= 64
  require every bit in 0..64 { has_bit(value, bit) == (bits.get(bit) == true) }
  decreases bits.size

  claim number_of(bits) == value

  if bits.size > 0 {
    spec top = bits.size - 1
    spec rest = value & ~(u64(1) << top)
    clearing_a_bit(value, top)
    number_of_bits(bits[..top], rest)
  }
}

proof fn clearing_a_bit(value: u64, top: Int) {
  require 0 <= top < 64

  spec rest = value & ~(u64(1) << top)
  claim every bit in 0..64 { has_bit(rest, bit) == (bit != top and has_bit(value, bit)) } by bits
  claim value == rest + if has_bit(value, top) { 1 << top } else { 0 } by bits
}

// A run of whole tiles has the same cells as the lines that it's part of.
pub proof fn cells_of_tiles(lines: [Line], tiles: [Line], width: Width, first: Int, count: Int) {
  require first >= 0, count >= 0
  require tiles.size >= count * tile_lines(width), lines.size >= (first + count) * tile_lines(width)
  require every i in 0..count * tile_lines(width) {
    tiles[i] == lines[first * tile_lines(width) + i]
  }

  claim every column in first * strip_columns..(first + count) * strip_columns {
    every bit in 0..width {
      cell(lines, width, column, bit) == cell(tiles, width, column - first * strip_columns, bit)
    }
  }
}

pub proof fn cells_of_strip(tiles: [Line], strip: [Line], width: Size, tile: Size, bit: Size) {
  require strip.size == strip_lines
  require every line in 0..strip_lines {
    tiles.get((tile * width + bit) * strip_lines + line) == strip[line]
  }

  claim every column in 0..strip_columns {
    strip_cell(strip, column) == cell(tiles, width, tile * strip_columns + column, bit)
  }
}
