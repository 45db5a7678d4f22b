// Plans the output: its index, and the order of its chunks. The plan is made from the tracks alone,
// so it doesn't depend on how the input was laid out, and a second run makes the same one.
part proofs/plan

import ./index { ChunkTable, Entry, Index, Track }
import ./interleave { Chunk, is_merge_of, samples_in, data_size_of }
import ./recording { box_header_size, signature }
import ./runs { expand }
import ./timing { slot_of }
import ./widening { Placement }

pub type Plan {
  pub readonly entries: Index,
  pub readonly chunks: List<Chunk>,
  pub readonly data_start: Size,  // Where the first chunk goes.
}
  claim index.is_valid(@entries)
  claim is_merge_of(@chunks, @entries.map(entry => entry.track))
  // The index has each chunk's number of samples, and the place where it goes.
  claim @data_start == size_of_header(@entries)
  claim every track, entry in @entries {
    expand(entry.chunks.sample_counts.runs) == counts_of(@chunks, track)
      and entry.chunks.starts() == starts_of(@chunks, track, @data_start)
  }

// The start of a file whose index comes first, according to FORMAT.md.
pub spec fn header_bytes(entries: [Entry], data_size: Int) -> List<u8> {
  "REEL".bytes
    + [0, 0, 0, 1]
    + "indx".bytes
    + big_endian_bytes(index.index_bytes(entries).size, 8)
    + index.index_bytes(entries)
    + "data".bytes
    + big_endian_bytes(max(data_size, 0), 8)
}

pub spec fn size_of_header(entries: [Entry]) -> Int { 8 + 12 + index.body_size_of(entries) + 12 }

// The number of samples in each of a track's chunks.
pub spec fn counts_of(chunks: [Chunk], track: Int) -> [u32] {
  claim result.sum() == samples_in(chunks, track)

  last = chunks.last() else return []
  earlier = counts_of(chunks[..chunks.size - 1], track)
  if last.track == track { earlier + [u32(last.sample_count)] } else { earlier }
}

// Where each of a track's chunks starts, if all the chunks are stored back to back.
pub spec fn starts_of(chunks: [Chunk], track: Int, data_start: Int) -> [Int] {
  claim result.size == counts_of(chunks, track).size

  last = chunks.last() else return []
  earlier = chunks[..chunks.size - 1]
  starts = starts_of(earlier, track, data_start)
  if last.track == track { starts + [data_start + data_size_of(earlier)] } else { starts }
}

pub spec fn wide_count(entries: [Entry]) -> Int {
  entries.sum(entry => entry.chunks.wide_offsets.size)
}

pub fn Plan.new(tracks: [Track], reach: u32 = widening.narrow_reach) -> Plan {
  require tracks.size <= index.max_tracks
  proved require every track in tracks {
    track.durations.size == track.sizes.size and track.sizes.has_no_zero()
  }

  // The tracks are carried over as they are, with each sample's size and time.
  claim result.entries.size == tracks.size
  claim every i in 0..tracks.size { result.entries[i].track == tracks[i] }

  // An offset is stored wide exactly when a narrow one can't hold it.
  claim every entry in result.entries {
    every offset in entry.chunks.wide_offsets { offset > reach }
  }

  claim every entry in result.entries {
    every offset in entry.chunks.narrow_offsets { offset <= reach }
  }

  // No fewer would do. The index would shrink, but too many chunks would still be out of reach.
  claim wide_count(result.entries) <= result.chunks.size
  claim every fewer in 0..wide_count(result.entries) {
    every i in result.chunks.size - (fewer + 1)..result.chunks.size {
      result.data_start
          - 4 * (wide_count(result.entries) - fewer)
          + data_size_of(result.chunks[..i])
        > reach
    }
  }

  chunks = interleave.interleave(tracks)
  var entries = without_offsets(tracks, chunks)
  narrow_start = header_size(entries) + index.narrow_offset_size * chunks.size
  placement = widening.place(chunks, narrow_start, reach)
  spec grown_start = narrow_start + 4 * (chunks.size - placement.narrow_count)
  add_offsets(edit entries, chunks, placement, proof_only(grown_start), proof_only(reach))
  data_start = header_size(entries)
  Plan { entries, chunks, data_start }
}

// One sample, by its track, its chunk in that track, and its number in that track.
pub spec data Place { track: Int, chunk: Int, sample: Int }

// Going by the new index alone, no sample is stored after one from a later slot. Within a slot, the
// lower track comes first, and a track's samples are in their own order.
pub proof fn is_in_slot_order(plan: Plan, a: Place, b: Place) {
  require 0 <= a.track < plan.entries.size and plan.entries[a.track].chunks.holds(a.chunk, a.sample)
  require 0 <= b.track < plan.entries.size and plan.entries[b.track].chunks.holds(b.chunk, b.sample)
  require plan.entries[a.track].sample_start(a.chunk, a.sample)
    < plan.entries[b.track].sample_start(b.chunk, b.sample)

  spec a_slot = slot_of(plan.entries[a.track].track, a.sample)
  spec b_slot = slot_of(plan.entries[b.track].track, b.sample)
  claim a_slot <= b_slot
  claim if a_slot == b_slot {
    a.track < b.track or (a.track == b.track and a.sample < b.sample)
  }

  tracks = plan.entries.map(entry => entry.track)
  i = position_of(plan.chunks, a.track, a.chunk)
  j = position_of(plan.chunks, b.track, b.chunk)
  is_in_its_chunk(plan, a, i)
  is_in_its_chunk(plan, b, j)
  if i < j {
    later_chunks_play_later(plan.chunks, tracks, i, a.sample, j, b.sample)
  } else if i > j {
    size_grows(plan.chunks, j + 1, i)
  } else if a.sample < b.sample {
    timing.never_goes_back(tracks[a.track], a.sample, b.sample)
  } else {
    runs.sum_first_grows(expand(tracks[a.track].sizes.runs), b.sample, a.sample)
  }
}

// A track's samples in one slot share a chunk. So however short they are, the index has at most two
// offsets for each second of a track.
pub proof fn keeps_slots_whole(plan: Plan, a: Place, b: Place) {
  require 0 <= a.track < plan.entries.size and b.track == a.track

  spec entry = plan.entries[a.track]

  require entry.chunks.holds(a.chunk, a.sample), entry.chunks.holds(b.chunk, b.sample)
  require slot_of(entry.track, a.sample) == slot_of(entry.track, b.sample)

  claim a.chunk == b.chunk

  tracks = plan.entries.map(each => each.track)
  i = position_of(plan.chunks, a.track, a.chunk)
  j = position_of(plan.chunks, b.track, b.chunk)
  is_in_its_chunk(plan, a, i)
  is_in_its_chunk(plan, b, j)
  if i < j {
    later_chunks_play_later(plan.chunks, tracks, i, a.sample, j, b.sample)
  }

  if j < i {
    later_chunks_play_later(plan.chunks, tracks, j, b.sample, i, a.sample)
  }
}

// Returns an index that has everything but its offsets.
fn without_offsets(tracks: [Track], chunks: [Chunk]) -> List<Entry> {
  claim result.size == tracks.size
  claim every track, entry in result {
    counts_samples(entry, tracks[track], counts_of(chunks, track))
  }

  var entries = tracks.map(track => Entry { track, chunks: ChunkTable {} })
  for i, chunk in chunks {
    invariant every track, entry in entries {
      counts_samples(entry, tracks[track], counts_of(chunks[..i], track))
    }

    entries[chunk.track].chunks.sample_counts.push(chunk.sample_count)
  }

  entries
}

fn add_offsets(
  edit entries: List<Entry>,
  chunks: [Chunk],
  placement: Placement,
  data_start: ProofOnly<Int>,
  reach: ProofOnly<u32>,
) {
  proved require every entry in entries {
    entry.chunks.narrow_offsets.is_empty() and entry.chunks.wide_offsets.is_empty()
  }

  proved require placement.offsets.size == chunks.size and placement.narrow_count <= chunks.size
  proved require every i, offset in placement.offsets {
    offset == data_start + data_size_of(chunks[..i])
      and (i < placement.narrow_count) == (offset <= reach)
  }

  claim entries.size == old entries.size
  claim every track, entry in entries {
    adds_offsets(entry, (old entries)[track], starts_of(chunks, track, data_start), reach)
  }

  claim wide_count(entries) == chunks.size - placement.narrow_count
  claim index.body_size_of(entries)
    == index.body_size_of(old entries) + 4 * chunks.size + 4 * wide_count(entries)

  for i, offset in placement.offsets {
    invariant entries.size == old entries.size
    invariant every track, entry in entries {
      adds_offsets(entry, (old entries)[track], starts_of(chunks[..i], track, data_start), reach)
    }

    invariant if i <= placement.narrow_count {
      every entry in entries { entry.chunks.wide_offsets.is_empty() }
    }

    invariant wide_count(entries) == max(i - placement.narrow_count, 0)
    invariant index.body_size_of(entries)
      == index.body_size_of(old entries) + 4 * i + 4 * wide_count(entries)

    edit table = entries[chunks[i].track].chunks
    if i < placement.narrow_count {
      table.narrow_offsets.push(u32(offset))
    } else {
      table.wide_offsets.push(u64(offset))
    }
  }
}

pub fn Plan.index_end(self) -> Size { @data_start - box_header_size }

pub fn Plan.data_size(self) -> Size {
  claim result == data_size_of(@chunks)

  @chunks.sum(chunk => chunk.size)
}

// Returns all of the output that comes before its first chunk.
pub fn Plan.header(self) -> List<u8> {
  claim result == header_bytes(@entries, data_size_of(@chunks)) and result.size == @data_start

  body = index.encode(@entries)
  concat([
    signature,
    recording.box_header(recording.index_tag, body.size),
    body,
    recording.box_header(recording.data_tag, @data_size()),
  ])
}

fn header_size(entries: [Entry]) -> Size {
  claim result == size_of_header(entries)

  signature.size + box_header_size + index.encoded_size(entries) + box_header_size
}
