fn Pool.use(edit self, width: Width) -> Block {
  got = @get(width)
  @count_in_use(width)
  got
}

test "a freed block is used again for numbers of its width" {
  var pool = Pool.new(1), marked = pool.use(3)
  marked.lines[0][0] = 7
  pool.put(marked)
  pool.put(pool.use(4))
  expect pool.use(3).lines[0][0] == 7
}

// A u8 picks one of the blocks that are in use.
type Call = use(Width) | drop(Width) | put(u8)

test "it holds at most twice the rows that were once in use together" (calls: List<Call>) {
  var pool = Pool.new(1), used = List<Block>(), most = 0
  for call in calls {
    match call {
      :use(width) => {
        got = pool.use(width)
        expect got.width == width and got.lines.size == block.tile_lines(width)
        used.push(got)
      }
      :drop(width) => expect pool.get(width).width == width
      :put(pick) => if not used.is_empty() { pool.put(used.remove(Int(pick) % used.size)) }
    }

    in_use = used.sum(held => Int(held.width))
    most = max(most, in_use)
    expect in_use + pool.idle.sum(held => Int(held.width)) <= 2 * most
  }
}
