// Terms and lemmas for the proofs about a plan.
part of plan

spec fn counts_samples(entry: Entry, track: Track, counts: [u32]) -> Bool {
  entry.track == track
    and expand(entry.chunks.sample_counts.runs) == counts
    and entry.chunks.sample_counts.has_no_zero()
    and entry.chunks.narrow_offsets.is_empty()
    and entry.chunks.wide_offsets.is_empty()
}

spec fn adds_offsets(entry: Entry, before: Entry, starts: [Int], reach: u32) -> Bool {
  entry.track == before.track
    and entry.chunks.sample_counts == before.chunks.sample_counts
    and entry.chunks.starts() == starts
    and (every offset in entry.chunks.narrow_offsets { offset <= reach })
    and every offset in entry.chunks.wide_offsets { offset > reach }
}

proof fn size_grows(chunks: [Chunk], fewer: Int, more: Int) {
  require 0 <= fewer <= more <= chunks.size
  claim data_size_of(chunks[..fewer]) <= data_size_of(chunks[..more])
}

// Where a track's chunk is among all the chunks.
pub spec fn position_of(chunks: [Chunk], track: Int, chunk: Int) -> Int {
  claim if 0 <= chunk < counts_of(chunks, track).size {
    0 <= result < chunks.size
      and chunks[result].track == track
      and counts_of(chunks[..result], track).size == chunk
  }

  if chunks.is_empty() { return 0 }
  earlier = chunks[..chunks.size - 1]
  if chunk < counts_of(earlier, track).size {
    position_of(earlier, track, chunk)
  } else {
    earlier.size
  }
}

proof fn first_chunks_come_first(chunks: [Chunk], count: Int, track: Int, data_start: Int) {
  require 0 <= count <= chunks.size
  claim counts_of(chunks[..count], track).is_prefix_of(counts_of(chunks, track))
  claim starts_of(chunks[..count], track, data_start)
    .is_prefix_of(starts_of(chunks, track, data_start))

  if count < chunks.size {
    first_chunks_come_first(chunks[..chunks.size - 1], count, track, data_start)
  }
}

pub proof fn each_may_follow(chunks: [Chunk], tracks: [Track], i: Int) {
  require interleave.is_start_of_merge(chunks, tracks), 0 <= i < chunks.size
  claim interleave.may_follow(chunks[i], chunks[..i], tracks)

  if i < chunks.size - 1 { each_may_follow(chunks[..chunks.size - 1], tracks, i) }
}

// The index describes the plan's `i`th chunk, which is its track's chunk number `chunk`.
pub proof fn is_indexed(plan: Plan, i: Int, track: Int, chunk: Int) {
  require 0 <= i < plan.chunks.size,
    plan.chunks[i].track == track,
    chunk == counts_of(plan.chunks[..i], track).size
  claim track < plan.entries.size and chunk < plan.entries[track].chunks.sample_counts.size
  claim plan.entries[track].chunks.start_of(chunk)
    == plan.data_start + data_size_of(plan.chunks[..i])
  claim plan.entries[track].chunks.first_sample(chunk) == samples_in(plan.chunks[..i], track)
  claim plan.entries[track].chunks.first_sample(chunk + 1)
    == samples_in(plan.chunks[..i + 1], track)
  claim plan.entries[track].chunk_size(chunk) == plan.chunks[i].size

  first_chunks_come_first(plan.chunks, i + 1, track, plan.data_start)
  each_may_follow(plan.chunks, plan.entries.map(entry => entry.track), i)
}

pub proof fn is_in_its_chunk(plan: Plan, place: Place, i: Int) {
  require 0 <= place.track < plan.entries.size
    and plan.entries[place.track].chunks.holds(place.chunk, place.sample)
  require i == position_of(plan.chunks, place.track, place.chunk)
  claim 0 <= i < plan.chunks.size and plan.chunks[i].track == place.track
  claim place.chunk == counts_of(plan.chunks[..i], place.track).size
  claim samples_in(plan.chunks[..i], place.track)
    <= place.sample
    < samples_in(plan.chunks[..i + 1], place.track)
  claim data_size_of(plan.chunks[..i])
    <= plan.entries[place.track].sample_start(place.chunk, place.sample) - plan.data_start
    <= data_size_of(plan.chunks[..i + 1])

  entry = plan.entries[place.track]
  is_indexed(plan, i, place.track, place.chunk)
  runs.sum_first_grows(
    expand(entry.track.sizes.runs),
    entry.chunks.first_sample(place.chunk),
    place.sample,
  )
  runs.sum_first_grows(
    expand(entry.track.sizes.runs),
    place.sample,
    entry.chunks.first_sample(place.chunk + 1),
  )
}

proof fn later_chunks_play_later(chunks: [Chunk], tracks: [Track], i: Int, a: Int, j: Int, b: Int) {
  require interleave.is_start_of_merge(chunks, tracks), 0 <= i < j < chunks.size
  require a < samples_in(chunks[..i + 1], chunks[i].track),
    b >= samples_in(chunks[..j], chunks[j].track)
  decreases j

  spec a_slot = slot_of(tracks[chunks[i].track], a)
  spec b_slot = slot_of(tracks[chunks[j].track], b)
  claim a_slot < b_slot or (a_slot == b_slot and chunks[i].track < chunks[j].track)

  // From `a` to the last sample before chunk j, from there to that chunk's first, and on to `b`.
  last = samples_in(chunks[..j], chunks[j - 1].track) - 1
  first = samples_in(chunks[..j], chunks[j].track)
  if i == j - 1 {
    timing.never_goes_back(tracks[chunks[i].track], a, last)
  } else {
    later_chunks_play_later(chunks, tracks, i, a, j - 1, last)
  }

  each_may_follow(chunks, tracks, j)
  timing.never_goes_back(tracks[chunks[j].track], first, b)  // The last of the three steps.
}
