// Decides the order of the samples in the output, by merging the tracks in time order.
import ./index { Track }
import ./runs { Count }
import ./timing { Time }

// The next `sample_count` samples of a track, which take `size` bytes.
pub data Chunk { track: u8, sample_count: Count, size: Size }

// A track that has samples left, and the time of its next one.
data Waiting { track: u8, time: Time }

// A tie goes to the lower track, so the order doesn't depend on how the input was laid out.
fn goes_first(a: Waiting, b: Waiting) -> Bool {
  if a.track < b.track { not b.time.is_before(a.time) } else { a.time.is_before(b.time) }
}

// Returns the output's chunks in order. Each goes on until another track's sample is due.
pub fn interleave(tracks: [Track]) -> List<Chunk> {
  require tracks.size <= index.max_tracks
  require every track in tracks { track.durations.size == track.sizes.size }

  var durations = tracks.map(track => track.durations.reader())
  var sizes = tracks.map(track => track.sizes.reader())
  var queue = Heap<Waiting>()
  for number, track in tracks {
    time = timing.start_of(track) else continue
    queue.push(Waiting { track: u8(number), time }, goes_first)
  }

  var chunks = List<Chunk>()
  while queue.peek() is some(Waiting { track, time }) {
    add_sample(edit chunks, track, sizes[track].next())
    next_time = Time { ..time, ticks: time.ticks + durations[track].next() }
    if sizes[track].is_at_end() {
      queue.pop(goes_first)
    } else {
      queue.replace_first(Waiting { track, time: next_time }, goes_first)
    }
  }

  chunks
}

fn add_sample(edit chunks: List<Chunk>, track: u8, size: u32) {
  if edit chunks.last() is some(last) and last.track == track {
    last.sample_count += 1
    last.size += size
  } else {
    chunks.push(Chunk { track, sample_count: 1, size })
  }
}
