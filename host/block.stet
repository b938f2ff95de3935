// How the host holds the rows of some numbers.
//
// Each row is cut into strips, and the strips of all the rows for the same columns lie together as
// a tile, lowest bit first. So work on whole rows goes through the host's memory once, in order.

import parallel
import ../column { number_of }

part proofs/block

// A line is one of the host's cache lines, and one of its widest vectors.
pub const lanes = 8
pub type Line = [u64; lanes]

// Column c of a line is bit c / 8 of lane c % 8. Eight neighboring numbers then stay in their own
// lanes while they're transposed.
pub const line_columns = 64 * lanes

// A strip is small enough to stay in the host's vector registers.
pub const strip_lines = 8
pub type Strip = [Line; strip_lines]
pub const strip_columns = strip_lines * line_columns

pub const zeros: Strip = [[0; lanes]; strip_lines]

// The cores share out the work in pieces of this many tiles.
pub const piece_tiles = 16
pub const piece_columns = piece_tiles * strip_columns

// The host gives out memory in pages of 4 KB, or of 2 MB for most of a long list.
const page_lines = 4096 / 64
const huge_page_lines = (2 << 20) / 64

// The number of bits in each number, and so of strips in each tile.
pub type Width = Int where 1 <= it <= 64

pub inline fn tile_lines(width: Width) -> Size { width * strip_lines }

// The columns after the last item's may hold anything. It's a list of lines and not of strips,
// since the host then hands it over as zeros without a pass to fill it.
pub data Block { width: Width, lines: List<Line> }

// The index of the line that has one bit of the numbers in a group of `line_columns` columns.
pub spec fn line_of(width: Int, group: Int, bit: Int) -> Int {
  (group / strip_lines * width + bit) * strip_lines + group % strip_lines
}

pub spec fn has_column(line: Line, column: Int) -> Bool {
  column >= 0 and has_bit(line[column % lanes], column / lanes)
}

// One bit of the number in a column of some tiles.
pub spec fn cell(tiles: [Line], width: Int, column: Int, bit: Int) -> Bool {
  tiles.get(line_of(width, column / line_columns, bit)) is some(line)
    and has_column(line, column % line_columns)
}

// The bits of the number in a column, lowest first.
pub spec fn cells(tiles: [Line], width: Int, column: Int) -> List<Bool> {
  range_list(0, width).map(bit => cell(tiles, width, column, bit))
}

pub spec fn Block.number(self, column: Int) -> Int { number_of(cells(@lines, @width, column)) }

pub spec fn Block.is_for(self, item_count: Int) -> Bool {
  @lines.size == item_count.ceil_div(strip_columns) * tile_lines(@width)
}

pub fn Block.new(width: Width, item_count: Size) -> Block {
  claim result.width == width and result.is_for(item_count)

  tiles = item_count.ceil_div(strip_columns)
  var lines = List.filled(tiles * tile_lines(width), [u64(0); lanes])

  // The host clears a page when it's first written. Cores that reach neighboring pages together
  // wait for each other, so each 2 MB is first written here, by one core.
  lines.parallel_chunks(huge_page_lines, (_, edit pages) => {
    for line in 0..pages.size by page_lines { pages[line][0] = 0 }
  })

  Block { width, lines }
}

// Asks the host to load the strip that begins at this line into its cache, if there is one.
pub inline fn prefetch_strip(lines: [Line], start: Size) {
  strip = lines.slice(start, start + strip_lines) else return

  // Naming a whole line would take two instructions, as the compiler doesn't know it's aligned.
  for line in 0..strip_lines { strip[line].prefetch(0) }
}

// Counts the numbers that aren't zero among the first `count` columns, without transposing them.
pub fn Block.count_nonzero(self, count: Size) -> Int {
  counts = parallel.filled_by(count.ceil_div(piece_columns), piece => {
    tiles = @lines.chunk_up_to(piece, piece_tiles * tile_lines(@width))
    count_in_tiles(tiles, @width, min(piece_columns, count - piece * piece_columns))
  })

  counts.sum()
}

simd fn count_in_tiles(tiles: [Line], width: Width, count: Size) -> Int {
  var totals = [u64(0); lanes]
  for index in 0..count.ceil_div(strip_columns) {
    var nonzero = zeros
    for bit in 0..width {
      strip = tiles.chunk(index * width + bit, strip_lines)
      for line in 0..strip_lines {
        for lane in 0..lanes { nonzero[line][lane] |= strip[line][lane] }
      }
    }

    left = count - index * strip_columns
    if left < strip_columns {
      wanted = first_columns(left)
      for line in 0..strip_lines {
        for lane in 0..lanes { nonzero[line][lane] &= wanted[line][lane] }
      }
    }

    for line in 0..strip_lines {
      for lane in 0..lanes { totals[lane] += u64(nonzero[line][lane].count_ones()) }
    }
  }

  Int(totals.sum())
}

// A strip with ones in its first `count` columns, and zeros in the rest.
fn first_columns(count: Size) -> Strip {
  var strip = zeros
  for line in 0..strip_lines {
    for lane in 0..lanes {
      bits = min(64, (count - line * line_columns - lane).ceil_div(lanes))
      if bits > 0 { strip[line][lane] = u64.max_value() >> (64 - bits) }
    }
  }

  strip
}
