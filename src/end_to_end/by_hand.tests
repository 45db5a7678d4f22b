// Makes recordings whose every sample, chunk and offset was worked out by hand.
import ../plain { Chunk, Kind, Track, box, file_of, index_box, track_of_words }

// Makes a track with a sample for each word. One that's given no duration lasts a tick.
pub fn timed(
  kind: Kind,
  ticks_per_second: Int,
  first_tick: Int,
  words: Str,
  durations: [Int] = [],
) -> Track {
  var track = Track { ..track_of_words(words), kind, ticks_per_second, first_tick }
  for i, duration in durations { track.samples[i].duration = duration }
  track
}

// Returns tracks without samples. Many tests are the owner's cases, whose files had to be text,
// with no byte above 127. These tracks only grow the index until its size and the offsets have
// none. They stay so that the tests have the cases' very bytes, and a new test doesn't need them.
pub fn padding(count: Size, kind: Kind, ticks_per_second: Int = 1) -> List<Track> {
  List.filled(count, timed(kind, ticks_per_second, 0, ""))
}

// A recording's data box, and the number of samples and the offset of each chunk of each track. The
// last tracks can be left out if they have no chunks.
pub data Layout { data: Str, chunks: List<List<(Int, Int)>>, is_index_first: Bool = true }

pub fn recording(tracks: [Track], layout: Layout) -> List<u8> {
  var chunks = layout.chunks.map(own => {
    own.map(((sample_count, offset)) => Chunk { sample_count, offset })
  })

  chunks.grow_to(tracks.size, [])
  index = index_box(tracks, chunks)
  data = box("data", layout.data)
  file_of(if layout.is_index_first { [index, data] } else { [data, index] })
}
