// Terms and lemmas for the proof of how many bytes playback needs.
part of playback

// Whether the first `chunk_count` chunks have their share of the track's first `count` samples.
spec fn has_first(entry: Entry, count: Int, chunk_count: Int, downloaded: Int) -> Bool {
  every chunk in 0..chunk_count { has_first_in(entry, count, chunk, downloaded) }
}

spec fn has_first_in(entry: Entry, count: Int, chunk: Int, downloaded: Int) -> Bool {
  every sample in entry.chunks.first_sample(chunk)..min(
    count,
    entry.chunks.first_sample(chunk + 1),
  ) {
    entry.sample_end(chunk, sample) <= downloaded
  }
}

proof fn last_sample_ends_last(entry: Entry, count: Int, chunk: Int, downloaded: Int) {
  spec last = min(count, entry.chunks.first_sample(chunk + 1)) - 1

  require entry.chunks.first_sample(chunk) <= last

  claim has_first_in(entry, count, chunk, downloaded)
    == (entry.sample_end(chunk, last) <= downloaded)
}

proof fn has_opening_due(entry: Entry, entries: [Entry], count: Int, downloaded: Int) {
  spec durations = expand(entry.track.durations.runs)

  require entry.is_valid(), entries.has(entry), is_earliest(time_of(entry.track, 0), entries)
  require sum_first(durations, count - 1) == 0,
    count == entry.track.sizes.size or sum_first(durations, count) > 0

  claim has_earliest(entry, entries, downloaded)
    == has_first(entry, count, entry.chunks.sample_counts.size, downloaded)

  prove every sample in 0..entry.track.sizes.size {
    is_earliest(time_of(entry.track, sample), entries) == (sample < count)
  } by {
    if sample < count { runs.sum_first_grows(durations, sample, count - 1) }
  }
}
