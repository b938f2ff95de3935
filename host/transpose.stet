// Moves numbers between the host's layout, with one in each word, and a block's, with one in each
// column.

import parallel
import ./block {
  Block, Width, cell, cells_of_tiles, line_of, piece_columns, piece_tiles, spelled_number, spells,
  tile_lines,
}
import ./strips {
  Line, has_column, lanes, line_columns, prefetch_strip, strip_columns, strip_lines,
}

part proofs/transpose

// The values are prefetched this many ahead of the one that's being read.
const prefetch_distance = 512

pub spec fn all_fit(values: [u64], width: Size) -> Bool {
  every value in values { value < 1 << width }
}

// Writes one value into each column. Returns false if a value is too wide for the block, which then
// holds nothing of use.
pub fn write(edit block: Block, values: [u64]) -> Bool {
  proved require block.is_for(values.size)

  claim block.width == old block.width and block.is_for(values.size)
  claim result == all_fit(values, block.width)
  claim if result {
    every column, value in values { block.number(column) == value }
  } by {
    prove every column, value in values { block.number(column) == value } by {
      spelled_number(block, column, value)
    }
  }

  width = block.width
  piece_lines = piece_tiles * tile_lines(width)
  edit lines = block.lines
  var bits_seen = List.filled(values.size.ceil_div(piece_columns), u64(0))
  parallel.each_index(bits_seen.size, piece => {
    spec done = min(values.size, piece * piece_columns)

    invariant all_fit(bits_seen[..piece], width) == all_fit(values[..done], width)
    invariant if all_fit(values, width) {
      every column in 0..done { spells(lines, width, column, values[column]) }
    }

    spec before = lines
    edit tiles = lines.chunk_up_to(piece, piece_lines)
    share = values.chunk_up_to(piece, piece_columns)
    bits_seen[piece] = match width {
      1..=8 => write_tiles<8>(edit tiles, width, share)
      9..=16 => write_tiles<16>(edit tiles, width, share)
      17..=32 => write_tiles<32>(edit tiles, width, share)
      else => write_tiles<64>(edit tiles, width, share)
    }

    proof cells_of_tiles(lines, before, width, 0, piece * piece_tiles)
    proof cells_of_tiles(
      lines,
      tiles,
      width,
      piece * piece_tiles,
      share.size.ceil_div(strip_columns),
    )
  })

  prove every bits in bits_seen { (bits.bit_width() <= width) == (bits < 1 << width) } by {
    width_of_bits(bits, width)
  }

  bits_seen.all(bits => bits.bit_width() <= width)
}

// Returns the numbers in the first `count` columns.
pub fn read(block: Block, count: Size) -> List<u64> {
  proved require block.is_for(count)

  claim result.size == count
  claim every column, value in result { value == block.number(column) } by {
    spelled_number(block, column, value)
  }

  var values = List.filled(count, u64(0))

  // Most of the time goes to the host, which clears the new list in pages of 2 MB. Cores that reach
  // a page together each clear one, so a long list is shared out in pieces of several pages.
  pieces = (count / (16 * piece_columns)).clamp(1, 32)
  values.parallel_chunks(pieces * piece_columns, (start, edit share) => {
    invariant every column in 0..min(start, count) {
      spells(block.lines, block.width, column, values[column])
    }

    tiles = block.lines[start / strip_columns * tile_lines(block.width)..]
    prove start % strip_columns == 0
    proof cells_of_tiles(
      block.lines,
      tiles,
      block.width,
      start / strip_columns,
      share.size.ceil_div(strip_columns),
    )
    match block.width {
      1..=8 => read_tiles<8>(tiles, block.width, edit share)
      9..=16 => read_tiles<16>(tiles, block.width, edit share)
      17..=32 => read_tiles<32>(tiles, block.width, edit share)
      else => read_tiles<64>(tiles, block.width, edit share)
    }
  })

  values
}

// Numbers of at most n bits are first packed 64 / n to a word, so that the work of transposing them
// shrinks with their width. Returns every bit that's set in any of the values.
simd fn write_tiles<n>(edit tiles: [Line], width: Width, values: [u64]) -> u64 {
  proved require width <= n

  claim (result < 1 << width) == all_fit(values, width)
  claim if all_fit(values, width) {
    every column, value in values { spells(tiles, width, column, value) }
  }

  var padded = [u64(0); line_columns], seen = [u64(0); lanes]
  for group in 0..values.size.ceil_div(line_columns) {
    spec done = min(values.size, group * line_columns)

    invariant done == values.size or every value in padded { value == 0 }
    invariant all_fit(seen, width) == all_fit(values[..done], width)
    invariant if all_fit(values, width) {
      every column in 0..done { spells(tiles, width, column, values[column]) }
    }

    share = values.chunk_up_to(group, line_columns)
    if share.size < line_columns { padded[..share.size].copy_from(share) }
    prefetch_next_tile(tiles, width, group)
    later = values[min(values.size, group * line_columns + prefetch_distance)..]
    var square =
      pack<n>(if share.size < line_columns { padded[..] } else { share }, edit seen, later)
    spec packed = square
    spec before = tiles
    transpose<n>(edit square)
    edit tile = tiles.chunk(group / strip_lines, tile_lines(width))

    // A loop to n, with a test of the width, would be compiled to read each line before writing it.
    for bit in 0..width { tile[bit * strip_lines + group % strip_lines] = square[bit] }
    proof earlier_groups_are_kept(before, tiles, width, group)
    proof packed_group<n>(tiles, width, group, packed, square)
  }

  var bits_seen = u64(0)
  for lane, bits in seen {
    invariant (bits_seen < 1 << width) == all_fit(seen[..lane], width)

    proof union_fits(bits_seen, bits)
    bits_seen |= bits
  }

  bits_seen
}

simd fn read_tiles<n>(tiles: [Line], width: Width, edit values: [u64]) {
  proved require width <= n

  claim every column, value in values { spells(tiles, width, column, value) }

  var padded = [u64(0); line_columns]
  for group in 0..values.size.ceil_div(line_columns) {
    invariant every column in 0..min(values.size, group * line_columns) {
      spells(tiles, width, column, values[column])
    }

    tile = tiles.chunk(group / strip_lines, tile_lines(width))
    prefetch_next_tile(tiles, width, group)
    var square = [[u64(0); lanes]; n]
    for bit in 0..n {
      invariant every k in 0..n {
        square[k]
          == if k < min(bit, width) {
            tile[k * strip_lines + group % strip_lines]
          } else {
            [u64(0); lanes]
          }
      }

      if bit < width { square[bit] = tile[bit * strip_lines + group % strip_lines] }
    }

    spec rows = square
    transpose<n>(edit square)
    proof unpacked_group<n>(tiles, width, group, rows, square)
    edit share = values.chunk_up_to(group, line_columns)
    if share.size == line_columns {
      unpack<n>(square, edit share)
    } else {
      unpack<n>(square, edit padded)
      share.copy_from(padded[..share.size])
    }
  }
}

// Each lane gets 64 values. Its word k holds values k, k + n, k + 2n and so on, in n bits each.
// It prefetches as many of the later values as it reads.
inline fn pack<n>(group: [u64], edit seen: Line, later: [u64]) -> [Line; n] {
  require group.size == line_columns

  claim is_packed<n>(result, seen, old seen, group, line_columns)

  var square = [[u64(0); lanes]; n]
  for field in 0..64 / n {
    for k in 0..n {
      // The values are packed in order, a line at a time.
      invariant is_packed<n>(square, seen, old seen, group, (n * field + k) * lanes)

      spec (before, seen_before) = (square, seen)
      var line = square[k]
      later.prefetch((n * field + k) * lanes)
      for lane in 0..lanes {
        value = group[(n * field + k) * lanes + lane]
        seen[lane] |= value
        line[lane] |= value <<% (n * field)
      }

      square[k] = line
      proof one_more_line<n>(before, square, seen_before, seen, old seen, group, field, k)
    }
  }

  square
}

inline fn unpack<n>(square: [Line; n], edit group: [u64]) {
  require group.size == line_columns

  claim every column, value in group { value == field_of<n>(square, column) }

  mask = u64.max_value() >> (64 - n)
  for field in 0..64 / n {
    for k in 0..n {
      line = square[k]
      for lane in 0..lanes {
        group[(n * field + k) * lanes + lane] = (line[lane] >> (n * field)) & mask
      }
    }
  }
}

// Transposes each square of n by n bits, by swapping ever smaller corners. It's its own inverse.
inline fn transpose<n>(edit square: [Line; n]) {
  claim is_transposed<n>(square, old square, 1)

  swap_corners<n, 32>(edit square, 0x0000_0000_ffff_ffff)
  swap_corners<n, 16>(edit square, 0x0000_ffff_0000_ffff)
  swap_corners<n, 8>(edit square, 0x00ff_00ff_00ff_00ff)
  swap_corners<n, 4>(edit square, 0x0f0f_0f0f_0f0f_0f0f)
  swap_corners<n, 2>(edit square, 0x3333_3333_3333_3333)
  swap_corners<n, 1>(edit square, 0x5555_5555_5555_5555)
}

// It does nothing if the corners are too large for the square.
inline fn swap_corners<n, side>(edit square: [Line; n], mask: u64) {
  proved require mask == u64.max_value() / ((1 << side) + 1)

  claim every original: [Line; n] {
    if is_transposed<n>(old square, original, 2 * side) { is_transposed<n>(square, original, side) }
  } by {
    if side < n { one_more_swap<n, side>(original, old square, square, mask) }
  }

  if side >= n { return }
  for pair in 0..n / 2 {
    invariant every k in 0..n {
      if pair_of<side>(k) < pair {
        is_swapped<n, side>(square[k], old square, mask, k)
      } else {
        square[k] == (old square)[k]
      }
    }

    upper = pair / side * 2 * side + pair % side
    proof rows_of_pair<n, side>(pair, upper)
    var top = square[upper], bottom = square[upper + side]
    for lane in 0..lanes {
      difference = ((top[lane] >> side) ^ bottom[lane]) & mask
      top[lane] ^= difference <<% side
      bottom[lane] ^= difference
    }

    prove is_swapped<n, side>(top, old square, mask, upper)
    prove is_swapped<n, side>(bottom, old square, mask, upper + side)
    square[upper] = top
    square[upper + side] = bottom
  }
}

// Each group of values prefetches its share of the tile after its own.
inline fn prefetch_next_tile(tiles: [Line], width: Width, group: Size) {
  for k in 0..width by strip_lines { prefetch_strip(tiles, (group + strip_lines) * width + k) }
}
