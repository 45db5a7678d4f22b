// Works out how much of a file a player has to download before it can start.
part proofs/playback

import ./index { Entry, Track }
import ./runs { expand, sum_first }
import ./timing { Time, time_of }

// Whether a player has the whole index, and every sample that's due at the recording's earliest
// time.
pub spec fn can_start(entries: [Entry], index_end: Int, downloaded: Int) -> Bool {
  index_end <= downloaded and every entry in entries { has_earliest(entry, entries, downloaded) }
}

pub spec fn has_earliest(entry: Entry, entries: [Entry], downloaded: Int) -> Bool {
  every chunk in 0..entry.chunks.sample_counts.size {
    every sample in entry.chunks.first_sample(chunk)..entry.chunks.first_sample(chunk + 1) {
      if is_earliest(time_of(entry.track, sample), entries) {
        entry.sample_end(chunk, sample) <= downloaded
      }
    }
  }
}

pub spec fn is_earliest(time: Time, entries: [Entry]) -> Bool {
  every entry in entries {
    every sample in 0..entry.track.sizes.size { not time_of(entry.track, sample).is_before(time) }
  }
}

pub fn bytes_needed(entries: [Entry], index_end: Size) -> Size {
  proved require index.is_valid(entries)
  claim result >= index_end

  // It's enough, and one byte fewer isn't.
  claim can_start(entries, index_end, result) and not can_start(entries, index_end, result - 1)

  // If there's any sound or picture, a player that has those bytes has some of it to play.
  claim if entries.any(entry => entry.track.has_sound_or_picture()) {
    entries.any(entry => entry.track.has_sound_or_picture() and entry.sample_end(0, 0) <= result)
  }

  var needed = index_end
  for entry in entries { needed = max(needed, end_of_earliest(entry, entries)) }

  needed
}

// Returns the offset by which a track has all of its samples that are due first, or 0 if it has
// none.
fn end_of_earliest(entry: Entry, entries: [Entry]) -> Size {
  proved require entry.is_valid() and entries.has(entry)
  claim every downloaded: Size {
    has_earliest(entry, entries, downloaded) == (result <= downloaded)
  }

  start = timing.start_of(entry.track) else return 0
  if not starts_first(start, entries) { return 0 }

  count = opening_count(entry.track)
  prove every downloaded: Size {
    has_earliest(entry, entries, downloaded)
      == has_first(entry, count, entry.chunks.sample_counts.size, downloaded)
  } by {
    has_opening_due(entry, entries, count, downloaded)
  }

  end_of_samples(entry, count)
}

fn starts_first(time: Time, entries: [Entry]) -> Bool {
  claim result == is_earliest(time, entries)

  for entry in entries {
    start = timing.start_of(entry.track) else continue
    if start.is_before(time) { return false }
  }

  true
}

// How many samples share the time of a track's first: any without a duration, and one more.
fn opening_count(track: Track) -> u32 {
  proved require track.durations.size == track.sizes.size
  claim 1 <= result <= track.sizes.size
  claim sum_first(expand(track.durations.runs), result - 1) == 0
  claim result == track.sizes.size or sum_first(expand(track.durations.runs), result) > 0

  first = track.durations.runs[0]
  proof runs.first_run_comes_first(track.durations.runs)
  if first.value > 0 { return 1 }
  if first.count == track.sizes.size { return first.count }
  first.count + 1
}

// Returns the offset by which a track's first `count` samples have all arrived.
fn end_of_samples(entry: Entry, count: u32) -> Size {
  proved require entry.is_valid() and count <= entry.track.sizes.size
  claim every downloaded: Size {
    has_first(entry, count, entry.chunks.sample_counts.size, downloaded) == (result <= downloaded)
  }

  var sample_counts = entry.chunks.sample_counts.reader(), sizes = entry.track.sizes.reader()
  var end = u64(0), left = count, chunk = 0
  while left > 0 {
    invariant sample_counts.unread() == expand(entry.chunks.sample_counts.runs)[chunk..]
    invariant count - left == min(count, entry.chunks.first_sample(chunk))
    invariant count - left <= entry.track.sizes.size
      and sizes.unread() == expand(entry.track.sizes.runs)[count - left..]
    invariant every downloaded: Size {
      has_first(entry, count, chunk, downloaded) == (end <= downloaded)
    }

    taken = min(left, sample_counts.next())
    proof runs.values_are_positive(entry.chunks.sample_counts.runs)
    prove taken > 0 and count - left + taken == min(count, entry.chunks.first_sample(chunk + 1))
    last_end = entry.chunks.offset(chunk) + sizes.sum_next(taken)
    prove last_end == entry.sample_end(chunk, count - left + taken - 1)
    prove every downloaded: Size {
      has_first_in(entry, count, chunk, downloaded) == (last_end <= downloaded)
    } by {
      last_sample_ends_last(entry, count, chunk, downloaded)
    }

    end = max(end, last_end)
    left -= taken
    chunk += 1
  }

  prove every later in chunk..entry.chunks.sample_counts.size {
    entry.chunks.first_sample(later) >= count
  } by {
    runs.sum_first_grows(expand(entry.chunks.sample_counts.runs), chunk, later)
  }

  Int(end)
}
