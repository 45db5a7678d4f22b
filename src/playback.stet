// Works out how much of a file a player has to download before it can start.
import ./index { Entry, Track }
import ./timing

// That's the whole index, and every sample that's due at the recording's earliest time.
pub fn bytes_needed(entries: [Entry], index_end: Size) -> Size {
  claim result >= index_end

  starts = entries.filter_map(entry => timing.start_of(entry.track))
  var needed = index_end
  for entry in entries {
    start = timing.start_of(entry.track) else continue
    if starts.any(other => other.is_before(start)) { continue }
    needed = max(needed, end_of_samples(entry, opening_count(entry.track)))
  }

  needed
}

// How many samples share the time of a track's first: any without a duration, and one more.
fn opening_count(track: Track) -> u32 {
  first = track.durations.runs[0]
  if first.value > 0 { return 1 }
  if first.count == track.sizes.size { first.count } else { first.count + 1 }
}

// Returns the offset by which a track's first `count` samples have all arrived.
fn end_of_samples(entry: Entry, count: u32) -> Size {
  var sample_counts = entry.chunks.sample_counts.reader(), sizes = entry.track.sizes.reader()
  var end = u64(0), left = count, chunk = 0
  while left > 0 {
    taken = min(left, sample_counts.next())
    end = max(end, entry.chunks.offset(chunk) + sizes.sum_next(taken))
    left -= taken
    chunk += 1
  }

  Int(end)
}
