// Chooses which chunks get wide offsets. The index comes before the chunks, so each offset that's
// widened moves every chunk along, and may push another out of a narrow offset's reach.
import ./index
import ./interleave { Chunk }

// The largest narrow offset. Tests pass a smaller one, so that small files need widening.
pub const narrow_reach: u32 = u32.max_value()

// How much the index grows for each offset that's widened.
const growth = index.wide_offset_size - index.narrow_offset_size

// The first `narrow_count` offsets are narrow, and the rest are wide.
pub data Placement { offsets: List<Size>, narrow_count: Size }

// Where a chunk starts once some number of offsets have each gone from 4 bytes to 8.
pub spec fn offset_of(chunks: [Chunk], at: Int, narrow_start: Int, wide_count: Int) -> Int {
  narrow_start + 4 * wide_count + chunks.first_items(at).sum(chunk => chunk.size)
}

// `narrow_start` is where the first chunk would start if every offset were narrow.
pub fn place(chunks: [Chunk], narrow_start: Size, reach: u32) -> Placement {
  claim result.offsets.size == chunks.size and result.narrow_count <= chunks.size

  // The chunks follow the grown index, back to back.
  claim every i in 0..chunks.size {
    result.offsets[i] == offset_of(chunks, i, narrow_start, chunks.size - result.narrow_count)
  }

  // An offset is narrow exactly when a narrow one reaches.
  claim every i in 0..chunks.size { (i < result.narrow_count) == (result.offsets[i] <= reach) }

  // Wide offsets aren't their own excuse. With fewer, the last narrow one would be out of reach.
  claim every last_narrow in result.narrow_count..chunks.size {
    offset_of(chunks, last_narrow, narrow_start, chunks.size - last_narrow - 1) > reach
  }

  var offsets = List<Size>(), next = narrow_start
  for chunk in chunks {
    offsets.push(next)
    next += chunk.size
  }

  wide_count = count_wide(offsets, reach)
  for edit offset in offsets { offset += growth * wide_count }
  Placement { offsets, narrow_count: chunks.size - wide_count }
}

// Widens offsets one at a time, from the farthest, until the last narrow one is within reach.
fn count_wide(narrow_offsets: [Size], reach: u32) -> Size {
  var wide_count: Size = 0
  for offset in reverse narrow_offsets {
    if offset + growth * wide_count <= reach { break }
    wide_count += 1
  }

  wide_count
}
