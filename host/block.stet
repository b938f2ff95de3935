// How the host holds the rows of some numbers.
//
// Each row is cut into strips, and the strips of all the rows for the same columns lie together as
// a tile, lowest bit first. So work on whole rows goes through the host's memory once, in order.

import ../column { number_of }
import ./strips {
  Line, has_column, lanes, line_columns, set_column, strip_cell, strip_columns, strip_lines,
}

part proofs/block

// The cores share out the work in pieces of this many tiles.
pub const piece_tiles = 16
pub const piece_columns = piece_tiles * strip_columns

// The host gives out memory in pages of 4 KB, or of 2 MB for most of a long list.
const page_lines = 4096 / 64
const huge_page_lines = (2 << 20) / 64

// The number of bits in each number, and so of strips in each tile.
pub type Width = Int where 1 <= it <= 64

pub inline fn tile_lines(width: Width) -> Size { width * strip_lines }

// The columns after the last item's may hold anything. It's a list of lines and not of strips,
// since the host then hands it over as zeros without a pass to fill it.
pub data Block { width: Width, lines: List<Line> }

// The index of the line that has one bit of the numbers in a group of `line_columns` columns.
pub spec fn line_of(width: Int, group: Int, bit: Int) -> Int {
  (group / strip_lines * width + bit) * strip_lines + group % strip_lines
}

// One bit of the number in a column of some tiles.
pub spec fn cell(tiles: [Line], width: Int, column: Int, bit: Int) -> Bool {
  tiles.get(line_of(width, column / line_columns, bit)) is some(line)
    and has_column(line, column % line_columns)
}

// The bits of the number in a column, lowest first.
pub spec fn cells(tiles: [Line], width: Int, column: Int) -> List<Bool> {
  range_list(0, width).map(bit => cell(tiles, width, column, bit))
}

pub spec fn Block.number(self, column: Int) -> Int { number_of(cells(@lines, @width, column)) }

pub spec fn Block.is_for(self, item_count: Int) -> Bool {
  @lines.size == item_count.ceil_div(strip_columns) * tile_lines(@width)
}

pub fn Block.new(width: Width, item_count: Size) -> Block {
  claim result.width == width and result.is_for(item_count)

  tiles = item_count.ceil_div(strip_columns)
  var lines = List.filled(tiles * tile_lines(width), [u64(0); lanes])

  // The host clears a page when it's first written. Cores that reach neighboring pages together
  // wait for each other, so each 2 MB is first written here, by one core.
  lines.parallel_chunks(huge_page_lines, (_, edit pages) => {
    for line in 0..pages.size by page_lines { pages[line][0] = 0 }
  })

  Block { width, lines }
}

// Writes the value down one column, which touches one word for each bit.
pub fn Block.set(edit self, column: Size, value: u64) {
  proved require @lines.size >= (column / strip_columns + 1) * tile_lines(@width)
  proved require value < 1 << @width

  claim never panics
  claim @width == old @width and @lines.size == old @lines.size
  claim @number(column) == value
  claim every other: Size {
    other == column or @number(other) == (old self).number(other)
  }

  group = column / line_columns
  first_line = group / strip_lines * tile_lines(@width) + group % strip_lines
  for bit in 0..@width {
    invariant every other: Size {
      every k in 0..@width {
        cell(@lines, @width, other, k)
          == if other == column and k < bit {
            has_bit(value, k)
          } else {
            cell(old @lines, @width, other, k)
          }
      }
    }

    edit line = @lines[first_line + bit * strip_lines]
    set_column(edit line, column % line_columns, (value >> bit) & 1 == 1)
  }

  proof spelled_number(self, column, value)
}
