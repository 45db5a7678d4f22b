// Works out how much of a file a player has to download before it can start.
part proofs/playback

import ./index { Entry }
import ./runs { expand }
import ./timing { Playhead, Slot, slot_of }

// Whether a player has the whole index, and every sample that's in the opening or an earlier slot.
pub spec fn can_start(entries: [Entry], index_end: Int, downloaded: Int) -> Bool {
  index_end <= downloaded and every entry in entries { has_due(entry, entries, downloaded) }
}

pub spec fn has_due(entry: Entry, entries: [Entry], downloaded: Int) -> Bool {
  every chunk in 0..entry.chunks.sample_counts.size {
    every sample in entry.chunks.first_sample(chunk)..entry.chunks.first_sample(chunk + 1) {
      if is_due(slot_of(entry.track, sample), entries) {
        entry.sample_end(chunk, sample) <= downloaded
      }
    }
  }
}

// Whether a slot is the opening or an earlier one: there's sound or picture, but none before it.
pub spec fn is_due(slot: Int, entries: [Entry]) -> Bool {
  (any entry in entries { entry.track.has_sound_or_picture() }) and every entry in entries {
    if entry.track.has_sound_or_picture() {
      every sample in 0..entry.track.sizes.size { slot <= slot_of(entry.track, sample) }
    }
  }
}

pub fn bytes_needed(entries: [Entry], index_end: Size) -> Size {
  proved require index.is_valid(entries)
  claim result >= index_end

  // It's enough, and one byte fewer isn't.
  claim can_start(entries, index_end, result) and not can_start(entries, index_end, result - 1)

  // If there's any sound or picture, a player that has those bytes has some of it to play.
  claim if entries.any(entry => entry.track.has_sound_or_picture()) {
    entries.any(entry => entry.track.has_sound_or_picture() and entry.sample_end(0, 0) <= result)
  }

  opening = opening_of(entries) else return index_end
  var needed = index_end
  for entry in entries {
    needed = max(needed, end_of_due(entry, proof_only(entries), opening))
  }

  proof has_something_to_play(entries, index_end, opening, needed)
  needed
}

// Returns the first slot that holds a sound or picture sample.
fn opening_of(entries: [Entry]) -> Slot? {
  proved require index.is_valid(entries)
  claim (result is none) == not entries.any(entry => entry.track.has_sound_or_picture())
  claim if result is some(slot) { is_opening(slot, entries) }

  entries
    .filter_map(entry => match entry.track.kind {
      :sound | :picture => Playhead(entry.track).slot()
      :chapters => none
    })
    .min()
}

// Returns the offset by which a track has all of its samples up to the end of the opening, or 0 if
// it has none.
fn end_of_due(entry: Entry, entries: ProofOnly<List<Entry>>, opening: Slot) -> Size {
  proved require entry.is_valid() and is_opening(opening, entries)
  claim every downloaded: Size {
    has_due(entry, entries, downloaded) == (result <= downloaded)
  }

  var playhead = Playhead(entry.track)
  playhead.pass(opening)
  count = playhead.passed
  prove every downloaded: Size {
    has_due(entry, entries, downloaded)
      == has_first(entry, count, entry.chunks.sample_counts.size, downloaded)
  } by {
    due_samples_come_first(entry, entries, opening, count, downloaded)
  }

  end_of_samples(entry, count)
}

// Returns the offset by which a track's first `count` samples have all arrived.
fn end_of_samples(entry: Entry, count: u32) -> Size {
  proved require entry.is_valid() and count <= entry.track.sizes.size
  claim every downloaded: Size {
    has_first(entry, count, entry.chunks.sample_counts.size, downloaded) == (result <= downloaded)
  }

  var sample_counts = entry.chunks.sample_counts.reader(), sizes = entry.track.sizes.reader()
  var end = u64(0), left = count, chunk = 0
  while left > 0 {
    invariant sample_counts.unread() == expand(entry.chunks.sample_counts.runs)[chunk..]
    invariant count - left == min(count, entry.chunks.first_sample(chunk))
    invariant count - left <= entry.track.sizes.size
      and sizes.unread() == expand(entry.track.sizes.runs)[count - left..]

    // `end` is just enough for the chunks so far.
    invariant every downloaded: Size {
      has_first(entry, count, chunk, downloaded) == (end <= downloaded)
    }

    taken = min(left, sample_counts.next())
    proof runs.values_are_positive(entry.chunks.sample_counts.runs)
    prove taken > 0 and count - left + taken == min(count, entry.chunks.first_sample(chunk + 1))
    last_end = entry.chunks.offset(chunk) + sizes.sum_next(taken)
    prove last_end == entry.sample_end(chunk, count - left + taken - 1)
    prove every downloaded: Size {
      has_first_in(entry, count, chunk, downloaded) == (last_end <= downloaded)
    } by {
      last_sample_ends_last(entry, count, chunk, downloaded)
    }

    end = max(end, last_end)
    left -= taken
    chunk += 1
  }

  prove every later in chunk..entry.chunks.sample_counts.size {
    entry.chunks.first_sample(later) >= count
  }

  Int(end)
}
