// A strip is the part of one row that the host works on at once, which is 64 words. A column whose
// bit is 1 is said to be marked.

import masks { first_set_bit }

part proofs/strips

// A line is one of the host's cache lines, and one of its widest vectors.
pub const lanes = 8
pub type Line = [u64; lanes]

// Column c of a line is bit c / 8 of lane c % 8. Eight neighboring numbers then stay in their own
// lanes while they're transposed.
pub const line_columns = 64 * lanes

// A strip is small enough to stay in the host's vector registers.
pub const strip_lines = 8
pub type Strip = [Line; strip_lines]
pub const strip_columns = strip_lines * line_columns

pub const zeros: Strip = [[0; lanes]; strip_lines]

pub spec fn has_column(line: Line, column: Int) -> Bool {
  column >= 0 and has_bit(line[column % lanes], column / lanes)
}

// One column of a strip, which counts as false past its end.
pub spec fn strip_cell(strip: [Line], column: Int) -> Bool {
  strip.get(column / line_columns) is some(line) and has_column(line, column % line_columns)
}

// Whether any column of the strip is marked.
pub spec fn has_mark(strip: Strip) -> Bool {
  any column in 0..strip_columns { strip_cell(strip, column) }
}

// How many of the columns before this one are marked.
pub spec fn ones_before(strip: Strip, column: Int) -> Int {
  claim 0 <= result <= max(0, column)

  if column <= 0 {
    0
  } else {
    ones_before(strip, column - 1) + Int(strip_cell(strip, column - 1))
  }
}

pub inline fn set_column(edit line: Line, column: Size, is_set: Bool) {
  proved require column < line_columns

  claim every other in 0..line_columns {
    has_column(line, other) == if other == column { is_set } else { has_column(old line, other) }
  }

  line[column % lanes] = with_bit(line[column % lanes], column / lanes, is_set)
}

inline fn with_bit(word: u64, place: Size, is_set: Bool) -> u64 {
  proved require place < 64

  claim every k in 0..64 {
    has_bit(result, k) == if k == place { is_set } else { has_bit(word, k) }
  } by bits

  (word & ~(u64(1) << place)) | (u64(is_set) << place)
}

// Asks the host to load the strip that begins at this line into its cache, if there is one.
pub inline fn prefetch_strip(lines: [Line], start: Size) {
  strip = lines.slice(start, start + strip_lines) else return

  // Naming a whole line would take two instructions, as the compiler doesn't know it's aligned.
  for line in 0..strip_lines { strip[line].prefetch(0) }
}

// Marks the first `count` columns.
pub fn first_columns(count: Size) -> Strip {
  claim every column in 0..strip_columns { strip_cell(result, column) == (column < count) }

  var strip = zeros
  for line in 0..strip_lines {
    for lane in 0..lanes {
      invariant every column in 0..strip_columns {
        strip_cell(strip, column)
          == (column < count
            and column / line_columns * lanes + column % lanes < line * lanes + lane)
      }

      bits = min(64, (count - line * line_columns - lane).ceil_div(lanes))
      if bits > 0 {
        strip[line][lane] = u64.max_value() >> (64 - bits)
        prove every k in 0..64 { has_bit(u64.max_value() >> (64 - bits), k) == (k < bits) } by bits
      }
    }
  }

  strip
}

pub inline fn unite(edit strip: Strip, other: [Line]) {
  proved require other.size == strip_lines

  claim every column in 0..strip_columns {
    strip_cell(strip, column) == (strip_cell(old strip, column) or strip_cell(other, column))
  }

  for line in 0..strip_lines {
    invariant every k in 0..strip_lines {
      every lane in 0..lanes {
        strip[k][lane] == (old strip)[k][lane] | (if k < line { other[k][lane] } else { 0 })
      }
    }

    for lane in 0..lanes { strip[line][lane] |= other[line][lane] }
  }
}

pub inline fn intersect(edit strip: Strip, other: Strip) {
  claim every column in 0..strip_columns {
    strip_cell(strip, column) == (strip_cell(old strip, column) and strip_cell(other, column))
  }

  for line in 0..strip_lines {
    for lane in 0..lanes { strip[line][lane] &= other[line][lane] }
  }
}

pub inline fn count_ones(strip: Strip) -> Int {
  claim result == ones_before(strip, strip_columns)

  var totals = [u64(0); lanes]
  add_ones(edit totals, strip)
  Int(totals.sum())
}

pub inline fn add_ones(edit totals: Line, strip: Strip) {
  proved require totals.sum() <= 1 << 56

  claim never panics
  claim totals.sum() == (old totals).sum() + ones_before(strip, strip_columns)

  for line in 0..strip_lines {
    invariant totals.sum() == (old totals).sum() + ones_before(strip, line * line_columns)

    for lane in 0..lanes { totals[lane] += u64(strip[line][lane].count_ones()) }
    proof ones_in_line(strip, line, 64)
  }
}

pub inline fn is_blank(strip: Strip) -> Bool {
  claim result == not has_mark(strip)

  var merged = [u64(0); lanes]
  for line in 0..strip_lines {
    invariant every lane in 0..lanes {
      every k in 0..64 {
        has_bit(merged[lane], k) == any earlier in 0..line { has_bit(strip[earlier][lane], k) }
      }
    }

    for lane in 0..lanes { merged[lane] |= strip[line][lane] }
  }

  // The lowest bit that's set anywhere belongs to a column that's marked.
  bits = in_any_lane(merged)
  spec bit = first_set_bit(bits)
  prove every line in 0..strip_lines {
    every lane in 0..lanes {
      if has_bit(strip[line][lane], bit) {
        strip_cell(strip, line * line_columns + bit * lanes + lane)
      }
    }
  }

  bits == 0
}

pub inline fn first_marked(strip: Strip) -> Size? {
  claim never panics
  claim if result is some(first) { first < strip_columns and strip_cell(strip, first) }
  claim every column in 0..(result else strip_columns) { not strip_cell(strip, column) }

  for line in 0..strip_lines {
    bits = in_any_lane(strip[line])
    if bits == 0 { continue }
    bit = first_set_bit(bits)
    lane = strip[line].find_where(word => (word >> bit) & 1 == 1) else never
    return line * line_columns + bit * lanes + lane
  }

  none
}

pub inline fn in_any_lane(line: Line) -> u64 {
  claim every k in 0..64 {
    has_bit(result, k) == any lane in 0..lanes { has_bit(line[lane], k) }
  }

  var bits = u64(0)
  for lane in 0..lanes { bits |= line[lane] }
  bits
}
