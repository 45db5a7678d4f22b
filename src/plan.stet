// Plans the output: its index, and the order of its chunks. The plan is made from the tracks alone,
// so it doesn't depend on how the input was laid out, and a second run makes the same one.
import ./index { ChunkTable, Entry, Index, Track }
import ./interleave { Chunk }
import ./recording { box_header_size, signature }
import ./widening

pub type Plan {
  pub readonly entries: Index,
  pub readonly chunks: List<Chunk>,
  pub readonly data_start: Size,  // Where the first chunk goes.
}

pub fn Plan.new(tracks: [Track], reach: u32 = widening.narrow_reach) -> Plan {
  require tracks.size <= index.max_tracks

  // The tracks are carried over as they are, with each sample's size and time.
  claim result.entries.size == tracks.size
  claim every i in 0..tracks.size { result.entries[i].track == tracks[i] }

  // No offset is stored wide that a narrow one could hold.
  claim every entry in result.entries {
    every offset in entry.chunks.wide_offsets { offset > reach }
  }

  chunks = interleave.interleave(tracks)
  var entries = tracks.map(track => Entry { track, chunks: ChunkTable {} })
  for chunk in chunks {
    entries[chunk.track].chunks.sample_counts.push(chunk.sample_count)
  }

  // The entries have everything but their offsets now.
  narrow_start = header_size(entries) + index.narrow_offset_size * chunks.size
  placement = widening.place(chunks, narrow_start, reach)
  for i, offset in placement.offsets {
    edit table = entries[chunks[i].track].chunks
    if i < placement.narrow_count {
      table.narrow_offsets.push(u32(offset))
    } else {
      table.wide_offsets.push(u64(offset))
    }
  }

  data_start = header_size(entries)
  if placement.offsets.first() is some(first) and first != data_start {
    panic("the offsets were chosen for an index of another size")
  }

  Plan { entries, chunks, data_start }
}

pub fn Plan.index_end(self) -> Size { @data_start - box_header_size }

pub fn Plan.data_size(self) -> Size { @chunks.sum(chunk => chunk.size) }

// Returns all of the output that comes before its first chunk.
pub fn Plan.header(self) -> List<u8> {
  body = index.encode(@entries)
  concat([
    signature,
    recording.box_header(recording.index_tag, body.size),
    body,
    recording.box_header(recording.data_tag, @data_size()),
  ])
}

fn header_size(entries: [Entry]) -> Size {
  signature.size + box_header_size + index.encoded_size(entries) + box_header_size
}
