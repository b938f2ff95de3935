// Reports on the columns that a test picks, a tile at a time and without transposing them.

import ./block { Block, Line, lanes, line_columns, strip_columns, strip_lines }

// Lists those of the first `count` columns whose number isn't zero.
pub fn positions(test: Block, count: Size) -> List<Size> {
  proved require test.is_for(count)

  // A list that grew as it was filled could take twice the memory that it needs.
  var found = List<Size>()
  found.reserve(test.count_nonzero(count))
  add_positions(edit found, test, count)
  found
}

simd fn add_positions(edit found: List<Size>, test: Block, count: Size) {
  proved require test.is_for(count)

  for tile in 0..count.ceil_div(strip_columns) {
    picked = block.nonzero_columns(test.lines, test.width, tile, count)
    for line in 0..strip_lines {
      add_columns(edit found, picked[line], tile * strip_columns + line * line_columns)
    }
  }
}

// Neighboring columns are in different lanes, so rising order goes across the lanes for each bit.
inline fn add_columns(edit found: List<Size>, line: Line, start: Size) {
  var bits_left = in_any_lane(line)
  while bits_left != 0 {
    bit = bits_left.trailing_zeros()
    for lane in 0..lanes {
      if (line[lane] >> bit) & 1 == 1 { found.push(start + bit * lanes + lane) }
    }

    bits_left &= bits_left - 1
  }
}

inline fn in_any_lane(line: Line) -> u64 {
  var bits = u64(0)
  for lane in 0..lanes { bits |= line[lane] }
  bits
}
