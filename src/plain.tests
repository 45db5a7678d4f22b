// A slow and obvious version of the program, for other tests to compare with. It follows SPEC.md
// and FORMAT.md, and calls none of the program's code.

pub data Sample { duration: Int, bytes: List<u8> }

pub data Track {
  kind: u8 = 0,
  ticks_per_second: Int = 1,
  first_tick: Int = 0,
  samples: List<Sample>,
}

pub data Chunk { sample_count: Int, offset: Int, is_wide: Bool = false }

// Makes a track with a sample for each word, all of the same duration.
pub fn track_of(words: Str, duration: Int = 1) -> Track {
  Track { samples: words.words().map(word => Sample { duration, bytes: copy word.bytes }) }
}

pub fn box(tag: Str, body: [u8]) -> List<u8> { concat([tag, u64(body.size).be_bytes(), body]) }

pub fn file_of(boxes: [List<u8>]) -> List<u8> {
  concat(["REEL", u32(1).be_bytes(), boxes.flat_map(bytes => bytes)])
}

// `chunks` has a list for each track.
pub fn index_box(tracks: [Track], chunks: [List<Chunk>]) -> List<u8> {
  var body: List<u8> = [u8(tracks.size)]
  for number, track in tracks {
    body.push(track.kind)
    body.put_be32(u32(track.ticks_per_second))
    body.put_be32(u32(track.first_tick))
    body.extend(runs_of(track.samples.map(sample => sample.duration)))
    body.extend(runs_of(track.samples.map(sample => sample.bytes.size)))
    body.extend(runs_of(chunks[number].map(chunk => chunk.sample_count)))

    narrow = chunks[number].filter(chunk => not chunk.is_wide)
    body.put_be32(u32(narrow.size))
    for chunk in narrow { body.put_be32(u32(chunk.offset)) }

    wide = chunks[number].filter(chunk => chunk.is_wide)
    body.put_be32(u32(wide.size))
    for chunk in wide { body.put_be64(u64(chunk.offset)) }
  }

  box("indx", body)
}

fn runs_of(values: [Int]) -> List<u8> {
  runs = values.chunks_by(value => value)
  var bytes = copy u32(runs.size).be_bytes()[..]
  for run in runs {
    bytes.put_be32(u32(run.size))
    bytes.put_be32(u32(run[0]))
  }

  bytes
}

// A sample's place in its recording, and when it plays.
pub data Timed { track: Int, number: Int, seconds: F64 }

// Lists the samples by time, and then by track. With the small numbers that these tests use, a
// float is exact enough: equal fractions round alike, and unequal ones stay apart.
pub fn in_time_order(tracks: [Track]) -> List<Timed> {
  var all = List<Timed>()
  for track_number, track in tracks {
    for number in 0..track.samples.size {
      ticks = track.first_tick + track.samples[..number].sum(sample => sample.duration)
      seconds = F64(ticks) / F64(track.ticks_per_second)
      all.push(Timed { track: track_number, number, seconds })
    }
  }

  all.sorted_by(timed => (timed.seconds, timed.track, timed.number))
}

// Returns the file that the program should write. It begins with every offset narrow, and lays the
// file out again and again, until the offsets in the index are where the chunks really are.
pub fn rearranged(tracks: [Track], reach: Int = 0xffff_ffff) -> List<u8> {
  var data_start = 0
  loop {
    var chunks = List.filled(tracks.size, List<Chunk>()), data = List<u8>()
    for group in in_time_order(tracks).chunks_by(timed => timed.track) {
      offset = data_start + data.size
      chunk = Chunk { sample_count: group.size, offset, is_wide: offset > reach }
      chunks[group[0].track].push(chunk)
      for timed in group { data.extend(tracks[timed.track].samples[timed.number].bytes) }
    }

    file = file_of([index_box(tracks, chunks), box("data", data)])
    if file.size - data.size == data_start { return file }
    data_start = file.size - data.size
  }
}

// Returns the size of the shortest start of the file that has the index, and the earliest samples.
pub fn bytes_needed(tracks: [Track], chunks: [List<Chunk>], index_end: Int) -> Int {
  samples = in_time_order(tracks)
  var needed = index_end
  for timed in samples.filter(timed => timed.seconds == samples[0].seconds) {
    needed = max(needed, sample_ends(tracks[timed.track], chunks[timed.track])[timed.number])
  }

  needed
}

fn sample_ends(track: Track, chunks: [Chunk]) -> List<Int> {
  var ends = List<Int>()
  for chunk in chunks {
    var end = chunk.offset
    for _ in 0..chunk.sample_count {
      end += track.samples[ends.size].bytes.size
      ends.push(end)
    }
  }

  ends
}

// Reads from a file that's in memory.
pub fn read_at(file: [u8], at: Size, edit into: [u8]) { into.copy_from(file[at..at + into.size]) }
