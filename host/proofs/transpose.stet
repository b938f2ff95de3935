// Lemmas that follow each bit through packing and transposing.
part of transpose

// Whether each square's blocks of `side` by `side` bits have reached their places.
spec fn is_transposed<n>(square: [Line; n], original: [Line; n], side: Int) -> Bool {
  require side >= 1

  spec size = min(side, n)
  every k in 0..n {
    every lane in 0..lanes {
      every j in 0..64 {
        has_bit(square[k][lane], j) == has_bit(
          original[j % n / size * size + k % size][lane],
          j / n * n + k / size * size + j % size,
        )
      }
    }
  }
}

// Whether the line is what line k of the square becomes when its corners are swapped.
spec fn is_swapped<n, side>(line: Line, square: [Line; n], mask: u64, k: Int) -> Bool {
  opaque

  0 <= k < n and side < n and every lane in 0..lanes {
    line[lane]
      == if k / side % 2 == 0 {
        square[k][lane] ^ ((((square[k][lane] >> side) ^ square[k + side][lane]) & mask) <<% side)
      } else {
        square[k][lane] ^ (((square[k - side][lane] >> side) ^ square[k][lane]) & mask)
      }
  }
}

// The pass of swap_corners that changes line k.
spec fn pair_of<side>(k: Int) -> Int {
  opaque

  k / (2 * side) * side + k % side
}

proof fn rows_of_pair<n, side>(pair: Int, upper: Int) {
  require side < n, 0 <= pair < n / 2, upper == pair / side * 2 * side + pair % side

  claim 0 <= upper < n - side and upper / side % 2 == 0 and (upper + side) / side % 2 == 1
  claim every k in 0..n {
    (pair_of<side>(k) == pair) == (k == upper or k == upper + side)
  }
}

proof fn swapped_bits<side>(top: u64, bottom: u64, mask: u64, j: Int) {
  require mask == u64.max_value() / ((1 << side) + 1), 0 <= j < 64

  spec difference = ((top >> side) ^ bottom) & mask
  claim has_bit(top ^ (difference <<% side), j)
    == if j / side % 2 == 0 { has_bit(top, j) } else { has_bit(bottom, j - side) } by bits
  claim has_bit(bottom ^ difference, j)
    == if j / side % 2 == 0 { has_bit(top, j + side) } else { has_bit(bottom, j) } by bits
}

proof fn one_more_swap<n, side>(
  original: [Line; n],
  before: [Line; n],
  after: [Line; n],
  mask: u64,
) {
  require side < n, mask == u64.max_value() / ((1 << side) + 1)
  require is_transposed<n>(before, original, 2 * side)
  require every k in 0..n { is_swapped<n, side>(after[k], before, mask, k) }

  claim is_transposed<n>(after, original, side)

  prove every k in 0..n {
    every lane in 0..lanes {
      every j in 0..64 {
        has_bit(after[k][lane], j) == has_bit(
          original[j % n / side * side + k % side][lane],
          j / n * n + k / side * side + j % side,
        )
      }
    }
  } by {
    unfold is_swapped<n, side>(after[k], before, mask, k)
    spec upper = k - k / side % 2 * side
    swapped_bits<side>(before[upper][lane], before[upper + side][lane], mask, j)
    spec shift = (j / side % 2 - k / side % 2) * side
    spec row = k + shift
    spec bit = j - shift
    spec size = 2 * side
    prove 0 <= row < n and 0 <= bit < 64
    prove has_bit(after[k][lane], j) == has_bit(before[row][lane], bit)
    prove bit % n / size * size + row % size == j % n / side * side + k % side
    prove bit / n * n + row / size * size + bit % size == j / n * n + k / side * side + j % side
  }
}

// The value that a packed square has for a column.
spec fn field_of<n>(square: [Line; n], column: Int) -> u64 {
  require 0 <= column < line_columns

  (square[column / lanes % n][column % lanes] >> (column / lanes / n * n))
    & (u64.max_value() >> (64 - n))
}

proof fn field_bits<n>(word: u64, start: Int) {
  require 0 <= start <= 64 - n

  claim every bit in 0..64 {
    has_bit((word >> start) & (u64.max_value() >> (64 - n)), bit)
      == (bit < n and has_bit(word, start + bit))
  } by bits
}

// Bit b of a column's value is in line b of the rows, if those are the packed square transposed.
proof fn field_is_column<n>(rows: [Line; n], packed: [Line; n], column: Int) {
  require is_transposed<n>(packed, rows, 1) or is_transposed<n>(rows, packed, 1),
    0 <= column < line_columns

  claim every bit in 0..64 {
    has_bit(field_of<n>(packed, column), bit) == (bit < n and has_column(rows[bit], column))
  } by {
    spec j = column / lanes
    field_bits<n>(packed[j % n][column % lanes], j / n * n)
    if bit < n {
      spec at = j / n * n + bit
      prove at % n == bit and at / n * n + j % n == j
    }
  }
}

proof fn unpacked_group<n>(
  tiles: [Line],
  width: Width,
  group: Size,
  rows: [Line; n],
  packed: [Line; n],
) {
  require width <= n, is_transposed<n>(packed, rows, 1)
  require every bit in 0..n {
    if bit < width {
      tiles.get(line_of(width, group, bit)) == rows[bit]
    } else {
      rows[bit] == [u64(0); lanes]
    }
  }

  claim every column in group * line_columns..(group + 1) * line_columns {
    spells(tiles, width, column, field_of<n>(packed, column - group * line_columns))
  } by {
    field_is_column<n>(rows, packed, column - group * line_columns)
  }
}

proof fn width_of_bits(bits: u64, width: Width) {
  claim (bits.bit_width() <= width) == (bits < 1 << width)
}

proof fn union_fits(a: u64, b: u64) {
  claim every width in 1..=64 {
    ((a | b) < 1 << width) == (a < 1 << width and b < 1 << width)
  } by bits
}

// Whether the group's first `count` values are in the square, and have been added to `seen`.
spec fn is_packed<n>(
  square: [Line; n],
  seen: Line,
  seen_at_first: Line,
  group: [u64],
  count: Int,
) -> Bool {
  0 <= count <= group.size == line_columns
    and (not all_fit(group, n) or every column in 0..line_columns {
      field_of<n>(square, column) == if column < count { group[column] } else { 0 }
    })
    and every width in 1..=64 {
      all_fit(seen, width) == (all_fit(seen_at_first, width) and all_fit(group[..count], width))
    }
}

proof fn fields_are_apart<n>(word: u64, value: u64, field: Int, other: Int) {
  require value < 1 << n, 0 <= field < 64 / n, 0 <= other < 64 / n

  spec mask = u64.max_value() >> (64 - n)
  claim ((word | (value <<% (n * field))) >> (other * n)) & mask
    == ((word >> (other * n)) & mask) | (if other == field { value } else { 0 }) by bits
}

proof fn one_more_line<n>(
  before: [Line; n],
  after: [Line; n],
  seen_before: Line,
  seen: Line,
  seen_at_first: Line,
  group: [u64],
  field: Int,
  k: Int,
) {
  spec count = (n * field + k) * lanes

  require 0 <= field < 64 / n, 0 <= k < n
  require is_packed<n>(before, seen_before, seen_at_first, group, count)
  require every other in 0..n { other == k or after[other] == before[other] }
  require every lane in 0..lanes {
    after[k][lane] == before[k][lane] | (group[count + lane] <<% (n * field))
  }

  require every lane in 0..lanes { seen[lane] == seen_before[lane] | group[count + lane] }

  claim is_packed<n>(after, seen, seen_at_first, group, count + lanes)

  if all_fit(group, n) {
    prove every column in 0..line_columns {
      field_of<n>(after, column) == if column < count + lanes { group[column] } else { 0 }
    } by {
      spec lane = column % lanes
      fields_are_apart<n>(before[k][lane], group[count + lane], field, column / lanes / n)
      prove (count <= column < count + lanes)
        == (column / lanes % n == k and column / lanes / n == field)
    }
  }

  prove every width in 1..=64 {
    all_fit(seen, width)
      == (all_fit(seen_before, width) and all_fit(group[count..count + lanes], width))
  } by {
    lanes_fit(seen_before, group[count..count + lanes], seen, width)
  }
}

proof fn lanes_fit(a: [u64], b: [u64], union: [u64], width: Width) {
  require a.size == b.size == union.size, every i in 0..a.size { union[i] == a[i] | b[i] }

  claim all_fit(union, width) == (all_fit(a, width) and all_fit(b, width))
}

proof fn earlier_groups_are_kept(before: [Line], after: [Line], width: Width, group: Size) {
  spec start = group / strip_lines * tile_lines(width)

  require before.size == after.size
  require every i in 0..after.size {
    if i < start or i % strip_lines < group % strip_lines { after[i] == before[i] }
  }

  claim every column in 0..group * line_columns {
    every bit in 0..width {
      cell(after, width, column, bit) == cell(before, width, column, bit)
    }
  }
}

proof fn packed_group<n>(
  tiles: [Line],
  width: Width,
  group: Size,
  packed: [Line; n],
  rows: [Line; n],
) {
  require width <= n, is_transposed<n>(rows, packed, 1)
  require every bit in 0..width { tiles.get(line_of(width, group, bit)) == rows[bit] }

  claim every column in group * line_columns..(group + 1) * line_columns {
    spec value = field_of<n>(packed, column - group * line_columns)
    value >= 1 << width or spells(tiles, width, column, value)
  } by {
    field_is_column<n>(rows, packed, column - group * line_columns)
  }
}
