// Moves numbers between the host's layout, with one in each word, and a section's, with one in each
// column. In each function, `rows` names the row for each bit of the numbers, lowest bit first.

import ../commands { RowIndex }

// The numbers are transposed in groups that fill this many words of each row, which is a cache
// line.
const lanes = 8
const group_size = 64 * lanes

// Writes the values into the first columns, and may overwrite later ones. Returns false if a value
// has more bits than there are rows, and the rows then hold nothing of use.
pub fn write(edit section: [u64], words_per_row: Size, rows: [RowIndex], values: [u64]) -> Bool {
  require rows.size <= 64, values.size <= 64 * words_per_row

  bits_seen = match rows.size {
    0..=8 => write_groups<8>(edit section, words_per_row, rows, values)
    9..=16 => write_groups<16>(edit section, words_per_row, rows, values)
    17..=32 => write_groups<32>(edit section, words_per_row, rows, values)
    else => write_groups<64>(edit section, words_per_row, rows, values)
  }

  bits_seen.bit_width() <= rows.size
}

// Fills `values` from the first columns.
pub fn read(section: [u64], words_per_row: Size, rows: [RowIndex], edit values: [u64]) {
  require rows.size <= 64, values.size <= 64 * words_per_row

  match rows.size {
    0..=8 => read_groups<8>(section, words_per_row, rows, edit values)
    9..=16 => read_groups<16>(section, words_per_row, rows, edit values)
    17..=32 => read_groups<32>(section, words_per_row, rows, edit values)
    else => read_groups<64>(section, words_per_row, rows, edit values)
  }
}

// Counts the numbers that aren't zero among the first `count` columns, without transposing them.
pub simd fn count_nonzero(
  section: [u64],
  words_per_row: Size,
  rows: [RowIndex],
  count: Size,
) -> Int {
  require count <= 64 * words_per_row

  var nonzero = List.filled(count.ceil_div(64), u64(0))
  for row in rows {
    words = section.chunk(row, words_per_row)[..nonzero.size]
    for i, word in words { nonzero[i] |= word }
  }

  // Commands also work on the columns past the last number, so those may hold anything.
  if count % 64 != 0 { nonzero[count / 64] &= (u64(1) << (count % 64)) - 1 }
  nonzero.sum(word => word.count_ones())
}

// Numbers of at most n bits are first packed 64 / n to a word, so that the work of transposing them
// shrinks with their width. Returns every bit that's set in any of the values.
simd fn write_groups<n>(
  edit section: [u64],
  words_per_row: Size,
  rows: [RowIndex],
  values: [u64],
) -> u64 {
  var tile = [[u64(0); lanes]; n], padded = [u64(0); group_size], bits_seen = u64(0)
  for start in 0..values.size by group_size {
    size = min(group_size, values.size - start)
    if size == group_size {
      bits_seen |= pack<n>(values[start..start + group_size], edit tile)
    } else {
      padded[..size].copy_from(values[start..])
      bits_seen |= pack<n>(padded, edit tile)
    }

    transpose<n>(edit tile)
    words = size.ceil_div(64)
    for bit, row in rows {
      at = row * words_per_row + start / 64
      section[at..at + words].copy_from(tile[bit][..words])
    }
  }

  bits_seen
}

simd fn read_groups<n>(section: [u64], words_per_row: Size, rows: [RowIndex], edit values: [u64]) {
  var padded = [u64(0); group_size]
  for start in 0..values.size by group_size {
    size = min(group_size, values.size - start)
    words = size.ceil_div(64)
    var tile = [[u64(0); lanes]; n]
    for bit, row in rows {
      at = row * words_per_row + start / 64
      tile[bit][..words].copy_from(section[at..at + words])
    }

    transpose<n>(edit tile)
    if size == group_size {
      unpack<n>(tile, edit values[start..start + group_size])
    } else {
      unpack<n>(tile, edit padded)
      values[start..].copy_from(padded[..size])
    }
  }
}

// Each lane gets 64 values. Its word k holds values k, k + n, k + 2n and so on, in n bits each.
inline fn pack<n>(group: [u64], edit tile: [[u64; lanes]; n]) -> u64 {
  require group.size == group_size

  var bits_seen = u64(0)
  for value in group { bits_seen |= value }
  for lane in 0..lanes {
    var words = [u64(0); n]
    for field in 0..64 / n {
      for k in 0..n { words[k] |= group[64 * lane + n * field + k] <<% (n * field) }
    }

    for k in 0..n { tile[k][lane] = words[k] }
  }

  bits_seen
}

inline fn unpack<n>(tile: [[u64; lanes]; n], edit group: [u64]) {
  require group.size == group_size

  mask = u64.max_value() >> (64 - n)
  for lane in 0..lanes {
    var words = [u64(0); n]
    for k in 0..n { words[k] = tile[k][lane] }
    for field in 0..64 / n {
      for k in 0..n {
        group[64 * lane + n * field + k] = (words[k] >> (n * field)) & mask
      }
    }
  }
}

// Transposes each square of n by n bits, by swapping ever smaller corners. It's its own inverse.
inline fn transpose<n>(edit tile: [[u64; lanes]; n]) {
  swap_corners<n>(edit tile, 32, 0x0000_0000_ffff_ffff)
  swap_corners<n>(edit tile, 16, 0x0000_ffff_0000_ffff)
  swap_corners<n>(edit tile, 8, 0x00ff_00ff_00ff_00ff)
  swap_corners<n>(edit tile, 4, 0x0f0f_0f0f_0f0f_0f0f)
  swap_corners<n>(edit tile, 2, 0x3333_3333_3333_3333)
  swap_corners<n>(edit tile, 1, 0x5555_5555_5555_5555)
}

// It does nothing if the corners are too large for the square.
inline fn swap_corners<n>(edit tile: [[u64; lanes]; n], side: Size, mask: u64) {
  require 1 <= side <= 32

  if side >= n { return }
  for pair in 0..n / 2 {
    upper = pair / side * 2 * side + pair % side
    var top = tile[upper], bottom = tile[upper + side]
    for lane in 0..lanes {
      difference = ((top[lane] >> side) ^ bottom[lane]) & mask
      top[lane] ^= difference <<% side
      bottom[lane] ^= difference
    }

    tile[upper] = top
    tile[upper + side] = bottom
  }
}
