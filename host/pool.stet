// Keeps freed blocks for later numbers, since fresh memory from the host costs a page fault and a
// pass to clear it.

import ./block { Block, Width }

pub type Pool {
  pub readonly item_count: Size,
  idle: List<Block> = [],  // The oldest is first.
  pub readonly rows_in_use: Size = 0,
  pub readonly most_in_use: Size = 0,
}
  claim every idle in @idle { idle.is_for(@item_count) }
  claim @rows_in_use <= @most_in_use

  // It never holds more than twice the rows that were once in use together.
  claim @rows_in_use + @idle_rows() <= 2 * @most_in_use
  claim every method { @most_in_use == max(old @most_in_use, @rows_in_use) }
  claim every method { @item_count == old @item_count }

pub fn Pool.new(item_count: Size) -> Pool {
  claim result.item_count == item_count and result.most_in_use == 0

  Pool { item_count }
}

pub spec fn Pool.idle_rows(self) -> Int { @idle.sum(idle => Int(idle.width)) }

// The block may hold anything. It isn't in use until `count_in_use` says so, and until then it can
// just be dropped.
pub fn Pool.get(edit self, width: Width) -> Block {
  claim result.width == width and result.is_for(@item_count)
  claim @has_room_for(width)
  claim @rows_in_use == old @rows_in_use and @idle_rows() <= (old self).idle_rows()

  if @idle.find_last_where(idle => idle.width == width) is some(position) {
    return @idle.remove(position)
  }

  // Blocks of widths that are no longer wanted mustn't pile up.
  while not @has_room_for(width) { @idle.remove(0) }
  Block.new(width, @item_count)
}

pub fn Pool.count_in_use(edit self, width: Width) {
  proved require @has_room_for(width)

  claim @rows_in_use == old @rows_in_use + width

  @rows_in_use += width
  @most_in_use = max(@most_in_use, @rows_in_use)
}

// Whether it would keep to its limit with one more block in use. If the limit had no slack, a
// caller who took turns between two widths would get a new block every time.
pub fn Pool.has_room_for(self, width: Width) -> Bool {
  in_use = @rows_in_use + width
  in_use + @idle.sum(idle => Int(idle.width)) <= 2 * max(@most_in_use, in_use)
}

pub fn Pool.put(edit self, take freed: Block) {
  proved require freed.is_for(@item_count), freed.width <= @rows_in_use

  claim @rows_in_use == old @rows_in_use - freed.width

  @rows_in_use -= freed.width
  @idle.push(freed)
}

// Gives every idle block back to the host.
pub fn Pool.trim(edit self) {
  claim @idle_rows() == 0 and @rows_in_use == old @rows_in_use

  @idle = []  // `clear` would keep the list's own room.
}
