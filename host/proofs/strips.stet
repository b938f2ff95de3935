// Lemmas that connect the ones in a strip's words to its marked columns.
part of strips

spec fn low_ones(word: u64, count: Int) -> Int {
  opaque

  require 0 <= count <= 64

  if count == 0 { 0 } else { (word <<% (64 - count)).count_ones() }
}

proof fn one_more_bit(word: u64, k: Int) {
  require 0 <= k < 64

  claim low_ones(word, k + 1) == low_ones(word, k) + Int(has_bit(word, k)) by bits
}

// The lowest bits of a line's lanes are its first columns.
proof fn ones_in_line(strip: Strip, line: Int, bits: Int) {
  require 0 <= line < strip_lines, 0 <= bits <= 64
  decreases bits

  claim ones_before(strip, line * line_columns + bits * lanes)
    == ones_before(strip, line * line_columns) + strip[line].sum(word => low_ones(word, bits))

  if bits > 0 {
    ones_in_line(strip, line, bits - 1)
    ones_in_lanes(strip, line, bits - 1, lanes)
  }
}

proof fn ones_in_lanes(strip: Strip, line: Int, k: Int, count: Int) {
  require 0 <= line < strip_lines, 0 <= k < 64, 0 <= count <= lanes
  decreases count

  spec start = line * line_columns + k * lanes
  claim ones_before(strip, start + count) - ones_before(strip, start)
    == strip[line][..count].sum(word => low_ones(word, k + 1))
      - strip[line][..count].sum(word => low_ones(word, k))

  if count > 0 {
    ones_in_lanes(strip, line, k, count - 1)
    one_more_bit(strip[line][count - 1], k)
  }
}
