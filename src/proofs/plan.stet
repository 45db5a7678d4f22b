// Terms and lemmas for the proofs about a plan.
part of plan

spec fn counts_samples(entry: Entry, track: Track, counts: [u32]) -> Bool {
  entry.track == track
    and expand(entry.chunks.sample_counts.runs) == counts
    and entry.chunks.sample_counts.has_no_zero()
    and entry.chunks.narrow_offsets.is_empty()
    and entry.chunks.wide_offsets.is_empty()
}

spec fn adds_offsets(entry: Entry, before: Entry, starts: [Int], reach: u32) -> Bool {
  entry.track == before.track
    and entry.chunks.sample_counts == before.chunks.sample_counts
    and entry.chunks.starts() == starts
    and (every offset in entry.chunks.narrow_offsets { offset <= reach })
    and every offset in entry.chunks.wide_offsets { offset > reach }
}

proof fn size_grows(chunks: [Chunk], fewer: Int, more: Int) {
  require 0 <= fewer <= more <= chunks.size
  claim size_of(chunks[..fewer]) <= size_of(chunks[..more])
}
