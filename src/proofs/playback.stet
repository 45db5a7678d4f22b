// Terms and lemmas for the proof of how many bytes playback needs.
part of playback

spec fn is_opening(slot: Int, entries: [Entry]) -> Bool {
  is_due(slot, entries) and not is_due(slot + 1, entries)
}

// Whether the first `chunk_count` chunks have their share of the track's first `count` samples.
spec fn has_first(entry: Entry, count: Int, chunk_count: Int, downloaded: Int) -> Bool {
  every chunk in 0..chunk_count { has_first_in(entry, count, chunk, downloaded) }
}

spec fn has_first_in(entry: Entry, count: Int, chunk: Int, downloaded: Int) -> Bool {
  every sample in entry.chunks.first_sample(chunk)..min(
    count,
    entry.chunks.first_sample(chunk + 1),
  ) {
    entry.sample_end(chunk, sample) <= downloaded
  }
}

proof fn last_sample_ends_last(entry: Entry, count: Int, chunk: Int, downloaded: Int) {
  spec last = min(count, entry.chunks.first_sample(chunk + 1)) - 1

  require entry.chunks.first_sample(chunk) <= last

  claim has_first_in(entry, count, chunk, downloaded)
    == (entry.sample_end(chunk, last) <= downloaded)
}

proof fn due_samples_come_first(
  entry: Entry,
  entries: [Entry],
  opening: Int,
  count: Int,
  downloaded: Int,
) {
  require entry.is_valid(), is_opening(opening, entries), 0 <= count <= entry.track.sizes.size
  require count == 0 or slot_of(entry.track, count - 1) <= opening
  require count == entry.track.sizes.size or slot_of(entry.track, count) > opening
  claim has_due(entry, entries, downloaded)
    == has_first(entry, count, entry.chunks.sample_counts.size, downloaded)

  // Slots never go back, so the last sample that's due and the first that isn't settle the rest.
  prove every sample in 0..entry.track.sizes.size {
    is_due(slot_of(entry.track, sample), entries) == (sample < count)
  } by {
    if sample < count {
      timing.never_goes_back(entry.track, sample, count - 1)  // No later than one that is due.
    } else {
      timing.never_goes_back(entry.track, count, sample)  // No earlier than one that isn't due.
    }
  }
}

proof fn has_something_to_play(entries: [Entry], index_end: Int, opening: Int, downloaded: Int) {
  require index.is_valid(entries), can_start(entries, index_end, downloaded)
  require is_opening(opening, entries)
  claim entries.any(entry => {
    entry.track.has_sound_or_picture() and entry.sample_end(0, 0) <= downloaded
  })

  prove any entry in entries {
    entry.track.has_sound_or_picture() and slot_of(entry.track, 0) == opening
  }

  prove every entry in entries {
    if entry.track.has_sound_or_picture() and slot_of(entry.track, 0) == opening {
      entry.sample_end(0, 0) <= downloaded
    }
  } by {
    runs.values_are_positive(entry.chunks.sample_counts.runs)
    prove entry.chunks.holds(0, 0)
  }
}
