// Returns the offsets of chunks of these sizes, and how many of those offsets are wide.
fn placed(sizes: [Size], narrow_start: Size) -> (List<Int>, Int) {
  chunks = sizes.map(size => Chunk { track: 0, sample_count: 1, size })
  placement = place(chunks, narrow_start, narrow_reach)
  (placement.offsets.map(offset => Int(offset)), chunks.size - placement.narrow_count)
}

const limit = 0xffff_ffff

test "a chunk may start at the last narrow offset, however far it runs" {
  expect placed([limit - 100, 1 << 40], 100) == ([100, limit], 0)
}

test "one byte further, its offset is wide, and every chunk moves along" {
  expect placed([limit - 99, 1], 100) == ([104, limit + 5], 1)
}

test "widening one offset can push the next out of reach, and so on" {
  expect placed([9, 4, 4, 1], limit - 16) == ([limit - 4, limit + 5, limit + 9, limit + 13], 3)
}

test "offsets stay narrow if only widening them would put them out of reach" {
  expect placed([1, 1, 1], limit - 2) == ([limit - 2, limit - 1, limit], 0)
}

test "an index that's itself out of reach has only wide offsets" {
  expect placed([1, 1], limit + 1) == ([limit + 9, limit + 10], 2)
  expect placed([], limit + 1) == ([], 0)
}
