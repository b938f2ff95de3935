// Counts and reports on the columns that a test picks, a tile at a time and without transposing
// them.

import masks { clear_first_set_bit, first_set_bit }
import parallel
import ../column { number_of }
import ./block { Block, Width, cell, piece_columns, piece_tiles, tile_lines }
import ./strips {
  Line, Strip, add_ones, count_ones, first_columns, first_marked, has_column, has_mark, in_any_lane,
  intersect, is_blank, lanes, line_columns, ones_before, prefetch_strip, strip_cell, strip_columns,
  strip_lines, unite, zeros,
}

part proofs/reports

// A constant picks every column or none, and a block those whose number isn't zero.
pub type Test = constant(Bool) | stored(read Block)

pub spec fn Test.is_for(self, count: Int) -> Bool {
  not (self is :stored(held) and not held.is_for(count))
}

pub spec fn Test.picks(self, column: Int) -> Bool {
  match self {
    :constant(picks_all) => picks_all
    :stored(held) => held.number(column) != 0
  }
}

// Marks the columns of one tile that it picks, among the first `count` of all the tiles.
inline fn Test.in_tile(self, tile: Size, count: Size) -> Strip {
  proved require @is_for(count), tile * strip_columns < count

  claim @is_marked_by(result, tile, count)

  match self {
    :constant(true) => first_columns(count - tile * strip_columns)
    :constant(false) => zeros
    :stored(held) => nonzero_columns(held.lines, held.width, tile, count)
  }
}

// Counts the numbers that aren't zero among the first `count` columns, without transposing them.
pub fn count_nonzero(numbers: Block, count: Size) -> Int {
  proved require numbers.is_for(count)

  claim result == range_list(0, count).count(column => numbers.number(column) != 0)

  counts = parallel.filled_by(
    count.ceil_div(piece_columns),
    piece => count_in_piece(numbers, piece, count),
  )
  proof pieces_add_up(numbers, counts, count, counts.size)
  counts.sum()
}

fn count_in_piece(numbers: Block, piece: Size, count: Size) -> Int {
  proved require numbers.is_for(count), piece * piece_columns < count

  claim never panics
  claim 0 <= result <= min(piece_columns, count - piece * piece_columns)
  claim result == nonzero_count(
    numbers.lines,
    numbers.width,
    piece * piece_columns,
    min(count, (piece + 1) * piece_columns),
  )

  tiles = numbers.lines.chunk_up_to(piece, piece_tiles * tile_lines(numbers.width))
  columns = min(piece_columns, count - piece * piece_columns)
  proof same_cells_same_count(numbers.lines, tiles, numbers.width, piece * piece_columns, columns)
  count_in_tiles(tiles, numbers.width, columns)
}

simd fn count_in_tiles(tiles: [Line], width: Width, count: Size) -> Int {
  proved require tiles.size >= count.ceil_div(strip_columns) * tile_lines(width)

  claim never panics
  claim result == nonzero_count(tiles, width, 0, count)

  var totals = [u64(0); lanes]
  for index in 0..count.ceil_div(strip_columns) {
    invariant totals.sum() == nonzero_count(tiles, width, 0, min(count, index * strip_columns))

    nonzero = nonzero_columns(tiles, width, index, count)
    add_ones(edit totals, nonzero)
    proof one_more_tile(
      tiles,
      width,
      index * strip_columns,
      nonzero,
      min(count - index * strip_columns, strip_columns),
      strip_columns,
    )
  }

  Int(totals.sum())
}

// Marks the columns of one tile whose number isn't zero, among the first `count` of all the tiles.
inline fn nonzero_columns(tiles: [Line], width: Width, index: Size, count: Size) -> Strip {
  proved require tiles.size >= (index + 1) * tile_lines(width), index * strip_columns < count

  claim every column in 0..strip_columns {
    strip_cell(result, column)
      == (index * strip_columns + column < count
        and any bit in 0..width { cell(tiles, width, index * strip_columns + column, bit) })
  }

  var nonzero = zeros
  for bit in 0..width {
    invariant every column in 0..strip_columns {
      strip_cell(nonzero, column)
        == any lower in 0..bit { cell(tiles, width, index * strip_columns + column, lower) }
    }

    strip = tiles.chunk(index * width + bit, strip_lines)
    proof block.cells_of_strip(tiles, strip, width, index, bit)
    unite(edit nonzero, strip)
  }

  left = count - index * strip_columns
  if left < strip_columns { intersect(edit nonzero, first_columns(left)) }
  nonzero
}

// Lists those of the first `count` columns whose number isn't zero.
pub fn positions(test: Block, count: Size) -> List<Size> {
  proved require test.is_for(count)

  claim lists_nonzero(result, test, count)

  // A list that grew as it was filled could take twice the memory that it needs.
  var found = List<Size>()
  found.reserve(count_nonzero(test, count))
  add_positions(edit found, test, count)
  found
}

simd fn add_positions(edit found: List<Size>, test: Block, count: Size) {
  proved require test.is_for(count), found.is_empty()

  claim lists_nonzero(found, test, count)

  for tile in 0..count.ceil_div(strip_columns) {
    invariant lists_nonzero(found, test, min(count, tile * strip_columns))

    picked = nonzero_columns(test.lines, test.width, tile, count)
    for line in 0..strip_lines {
      invariant lists_nonzero(found, test, min(count, tile * strip_columns + line * line_columns))

      prove every column in 0..line_columns {
        has_column(picked[line], column) == strip_cell(picked, line * line_columns + column)
      }

      add_columns(edit found, picked[line], tile * strip_columns + line * line_columns)
    }
  }
}

// Neighboring columns are in different lanes, so rising order goes across the lanes for each bit.
inline fn add_columns(edit found: List<Size>, line: Line, start: Size) {
  proved require start + line_columns <= 1 << 56
  proved require is_rising(found), every column in found { column < start }

  claim is_rising(found) and has_added(found, old found, line, start, line_columns)

  var bits_left = in_any_lane(line)
  spec var bits_done = 0
  while bits_left != 0 {
    invariant 0 <= bits_done <= 64 and every k in 0..64 {
      has_bit(bits_left, k) == (k >= bits_done and has_bit(in_any_lane(line), k))
    }

    invariant is_rising(found) and has_added(found, old found, line, start, bits_done * lanes)
    decreases bits_left

    bit = first_set_bit(bits_left)
    for lane in 0..lanes {
      invariant is_rising(found) and has_added(found, old found, line, start, bit * lanes + lane)

      if (line[lane] >> bit) & 1 == 1 { found.push(start + bit * lanes + lane) }
    }

    bits_left = clear_first_set_bit(bits_left)
    spec bits_done = bit + 1
  }
}

// Adds up the picked numbers among the first `count` columns.
pub fn total(numbers: Block, test: Test, count: Size) -> i128 {
  proved require numbers.is_for(count), test.is_for(count)

  claim result == range_list(0, count)
    .sum(column => if test.picks(column) { numbers.number(column) } else { 0 })

  totals = parallel.filled_by(
    count.ceil_div(piece_columns),
    piece => total_in_piece(numbers, test, piece, count),
  )
  var sum: i128 = 0
  for piece, subtotal in totals {
    invariant sum == picked_sum(numbers, test, 0, min(count, piece * piece_columns))

    sum += subtotal
  }

  proof sum_over_range(numbers, test, count)
  sum
}

simd fn total_in_piece(numbers: Block, test: Test, piece: Size, count: Size) -> i128 {
  proved require numbers.is_for(count), test.is_for(count), piece * piece_columns < count

  claim never panics
  claim result
    == picked_sum(numbers, test, piece * piece_columns, min(count, (piece + 1) * piece_columns))

  var sum: i128 = 0
  for tile in piece * piece_tiles..min((piece + 1) * piece_tiles, count.ceil_div(strip_columns)) {
    invariant sum
      == picked_sum(numbers, test, piece * piece_columns, min(count, tile * strip_columns))

    picked = test.in_tile(tile, count)
    proof sum_of_one_more_tile(
      numbers,
      test,
      picked,
      piece * piece_columns,
      tile,
      count,
      strip_columns,
    )
    sum += total_in_tile(numbers, tile, picked)
  }

  sum
}

// Counts the picked ones in each row, from the highest bit down.
inline fn total_in_tile(numbers: Block, tile: Size, picked: Strip) -> i128 {
  proved require has_tile(numbers, tile)

  claim never panics
  claim result == marked_sum(numbers, tile, picked, 0, strip_columns)

  var sum: i128 = 0
  for bit in reverse 0..numbers.width {
    invariant sum == marked_sum(numbers, tile, picked, bit, strip_columns)

    ones = having_bit(numbers, tile, picked, bit, true)
    proof sum_of_one_more_bit(numbers, tile, picked, ones, bit, strip_columns)
    sum = 2 * sum + count_ones(ones)
  }

  sum
}

// The least or the greatest of some items' numbers, and the lowest position that has it.
pub data Extreme { value: u64, position: Size }

pub type End = least | greatest

// Returns none if none of the first `count` columns is picked.
pub fn extreme(numbers: Block, end: End, test: Test, count: Size) -> Extreme? {
  proved require numbers.is_for(count), test.is_for(count)

  claim is_extreme(result, numbers, end, test, 0, count)

  extremes = parallel.filled_by(
    count.ceil_div(piece_columns),
    piece => extreme_in_piece(numbers, end, test, piece, count),
  )
  var best: Extreme? = none
  for piece, found in extremes {
    invariant is_extreme(best, numbers, end, test, 0, min(count, piece * piece_columns))

    best = end.better(best, found)
  }

  best
}

simd fn extreme_in_piece(
  numbers: Block,
  end: End,
  test: Test,
  piece: Size,
  count: Size,
) -> Extreme? {
  proved require numbers.is_for(count), test.is_for(count), piece * piece_columns < count

  spec start = piece * piece_columns
  claim never panics
  claim is_extreme(result, numbers, end, test, start, min(count, start + piece_columns))

  var best: Extreme? = none
  for tile in piece * piece_tiles..min((piece + 1) * piece_tiles, count.ceil_div(strip_columns)) {
    invariant is_extreme(best, numbers, end, test, start, min(count, tile * strip_columns))

    best = end.better(best, extreme_in_tile(numbers, end, test, tile, count))
  }

  best
}

// Each bit, from the highest down, rules out the candidates that it puts behind another.
inline fn extreme_in_tile(
  numbers: Block,
  end: End,
  test: Test,
  tile: Size,
  count: Size,
) -> Extreme? {
  proved require numbers.is_for(count), test.is_for(count), tile * strip_columns < count

  spec start = tile * strip_columns
  claim never panics
  claim is_extreme(result, numbers, end, test, start, min(count, start + strip_columns))

  picked = test.in_tile(tile, count)
  if is_blank(picked) { return none }
  wanted = end is :greatest
  var candidates = picked, value = u64(0)
  for bit in reverse 0..numbers.width {
    invariant has_mark(candidates) and value < 1 << (numbers.width - bit)
    invariant are_leading(candidates, picked, numbers, end, tile, bit, value)

    ahead = having_bit(numbers, tile, candidates, bit, wanted)
    if is_blank(ahead) {
      value = 2 * value + u64(not wanted)
    } else {
      value = 2 * value + u64(wanted)
      candidates = ahead
    }
  }

  proof all_bits_are_the_number(numbers, tile)
  Extreme { value, position: tile * strip_columns + (first_marked(candidates) else never) }
}

// In a tie, the earlier one wins.
inline fn End.better(self, earlier: Extreme?, later: Extreme?) -> Extreme? {
  first = earlier else return later
  second = later else return earlier
  match self {
    :least => if second.value < first.value { second } else { first }
    :greatest => if second.value > first.value { second } else { first }
  }
}

// Returns the lowest of the first `count` columns that's picked.
pub simd fn first_picked(test: Test, count: Size) -> Size? {
  proved require test.is_for(count)

  claim if result is some(first) { first < count and test.picks(first) }
  claim every column in 0..(result else count) { not test.picks(column) }

  if test is :constant(false) { return none }
  for tile in 0..count.ceil_div(strip_columns) {
    invariant every column in 0..min(count, tile * strip_columns) { not test.picks(column) }

    if first_marked(test.in_tile(tile, count)) is some(column) {
      return tile * strip_columns + column
    }
  }

  none
}

// Marks those of a tile's marked columns in which the bit is set, or else those in which it's
// clear.
inline fn having_bit(numbers: Block, tile: Size, marked: Strip, bit: Size, is_set: Bool) -> Strip {
  proved require has_tile(numbers, tile), bit < numbers.width

  claim never panics
  claim are_having_bit(result, numbers, tile, marked, bit, is_set)

  prefetch_strip(numbers.lines, ((tile + 1) * numbers.width + bit) * strip_lines)
  strip = numbers.lines.chunk(tile * numbers.width + bit, strip_lines)
  proof block.cells_of_strip(numbers.lines, strip, numbers.width, tile, bit)
  flip = if is_set { 0 } else { u64.max_value() }
  var kept = marked
  for line in 0..strip_lines {
    invariant every k in 0..strip_lines {
      every lane in 0..lanes {
        kept[k][lane]
          == if k < line { marked[k][lane] & (strip[k][lane] ^ flip) } else { marked[k][lane] }
      }
    }

    for lane in 0..lanes { kept[line][lane] &= strip[line][lane] ^ flip }
  }

  kept
}
