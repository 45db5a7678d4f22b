// Terms and lemmas for the proof of how many bytes playback needs.
part of playback

// Whether the first `chunk_count` chunks have their share of the track's first `count` samples.
spec fn has_first(entry: Entry, count: Int, chunk_count: Int, downloaded: Int) -> Bool {
  every chunk in 0..chunk_count { has_first_in(entry, count, chunk, downloaded) }
}

spec fn has_first_in(entry: Entry, count: Int, chunk: Int, downloaded: Int) -> Bool {
  every sample in entry.chunks.first_sample(chunk)..min(
    count,
    entry.chunks.first_sample(chunk + 1),
  ) {
    entry.sample_end(chunk, sample) <= downloaded
  }
}

proof fn last_sample_ends_last(entry: Entry, count: Int, chunk: Int, downloaded: Int) {
  spec last = min(count, entry.chunks.first_sample(chunk + 1)) - 1

  require entry.chunks.first_sample(chunk) <= last

  claim has_first_in(entry, count, chunk, downloaded)
    == (entry.sample_end(chunk, last) <= downloaded)

  prove every sample in 0..last {
    entry.sample_end(chunk, sample) <= entry.sample_end(chunk, last)
  } by {
    runs.sum_first_grows(expand(entry.track.sizes.runs), sample + 1, last + 1)
  }
}

// A sample is due first if its track's first one is, and no time passes between them.
proof fn is_due_with_first(entry: Entry, entries: [Entry], sample: Int) {
  require entries.has(entry), 0 <= sample < entry.track.sizes.size
  claim is_earliest(time_of(entry.track, sample), entries)
    == (is_earliest(time_of(entry.track, 0), entries)
      and sum_first(expand(entry.track.durations.runs), sample) == 0)

  if sum_first(expand(entry.track.durations.runs), sample) > 0 {
    prove time_of(entry.track, 0).is_before(time_of(entry.track, sample))
  } else {
    prove time_of(entry.track, 0) == time_of(entry.track, sample)
  }
}

proof fn has_none_due(entry: Entry, entries: [Entry]) {
  require entry.is_valid(), entries.has(entry), not is_earliest(time_of(entry.track, 0), entries)
  claim every downloaded: Size { has_earliest(entry, entries, downloaded) }

  prove every sample in 0..entry.track.sizes.size {
    not is_earliest(time_of(entry.track, sample), entries)
  } by {
    is_due_with_first(entry, entries, sample)
  }
}

proof fn has_opening_due(entry: Entry, entries: [Entry], count: Int, downloaded: Int) {
  spec durations = expand(entry.track.durations.runs)

  require entry.is_valid(), entries.has(entry), is_earliest(time_of(entry.track, 0), entries)
  require sum_first(durations, count - 1) == 0,
    count == entry.track.sizes.size or sum_first(durations, count) > 0

  claim has_earliest(entry, entries, downloaded)
    == has_first(entry, count, entry.chunks.sample_counts.size, downloaded)

  prove every sample in 0..entry.track.sizes.size {
    is_earliest(time_of(entry.track, sample), entries) == (sample < count)
  } by {
    is_due_with_first(entry, entries, sample)
    if sample < count {
      runs.sum_first_grows(durations, sample, count - 1)
    } else {
      runs.sum_first_grows(durations, count, sample)
    }
  }
}
