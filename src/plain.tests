// A slow and obvious version of the program, for other tests to compare with. It follows SPEC.md
// and FORMAT.md, and calls none of the program's code.
import ./excerpt { Excerpt }

pub table Kind | code: u8 {
  sound        | 0
  picture      | 1
  chapters     | 2
}

pub data Sample { duration: Int, bytes: List<u8> }

pub data Track {
  kind: Kind = :sound,
  ticks_per_second: Int = 1,
  first_tick: Int = 0,
  samples: List<Sample>,
}

pub data Chunk { sample_count: Int, offset: Int, is_wide: Bool = false }

// Makes a track with a sample for each word, all of the same duration.
pub fn track_of_words(words: Str, duration: Int = 1) -> Track {
  Track { samples: words.words().map(word => Sample { duration, bytes: copy word.bytes }) }
}

pub fn box(tag: Str, body: [u8]) -> List<u8> { concat([tag, u64(body.size).be_bytes(), body]) }

pub fn file_of(boxes: [List<u8>]) -> List<u8> {
  concat(["REEL", u32(1).be_bytes(), boxes.flat_map(bytes => bytes)])
}

// `chunks` has a list for each track. A run that's longer than `longest_run` is split.
pub fn index_box(
  tracks: [Track],
  chunks: [List<Chunk>],
  longest_run: Int = 0xffff_ffff,
) -> List<u8> {
  var body: List<u8> = [u8(tracks.size)]
  for number, track in tracks {
    body.push(track.kind.code)
    body.put_be32(u32(track.ticks_per_second))
    body.put_be32(u32(track.first_tick))
    body.extend(runs_of(track.samples.map(sample => sample.duration), longest_run))
    body.extend(runs_of(track.samples.map(sample => sample.bytes.size), longest_run))
    body.extend(runs_of(chunks[number].map(chunk => chunk.sample_count), longest_run))

    narrow = chunks[number].filter(chunk => not chunk.is_wide)
    body.put_be32(u32(narrow.size))
    for chunk in narrow { body.put_be32(u32(chunk.offset)) }

    wide = chunks[number].filter(chunk => chunk.is_wide)
    body.put_be32(u32(wide.size))
    for chunk in wide { body.put_be64(u64(chunk.offset)) }
  }

  box("indx", body)
}

fn runs_of(values: [Int], longest_run: Int) -> List<u8> {
  var runs = List<List<Int>>()
  for same in values.chunks_by(value => value) {
    for run in same.chunks(longest_run) { runs.push(run) }
  }

  var bytes = copy u32(runs.size).be_bytes()[..]
  for run in runs {
    bytes.put_be32(u32(run.size))
    bytes.put_be32(u32(run[0]))
  }

  bytes
}

// A sample's place in its recording, and the half second in which it starts.
pub data Timed { track: Int, number: Int, slot: Int }

// Lists the samples slot by slot, and track by track within a slot.
pub fn in_slot_order(tracks: [Track]) -> List<Timed> {
  var all = List<Timed>()
  for track_number, track in tracks {
    for number in 0..track.samples.size {
      ticks = track.first_tick + track.samples[..number].sum(sample => sample.duration)
      slot = 2 * ticks / track.ticks_per_second
      all.push(Timed { track: track_number, number, slot })
    }
  }

  all.sorted_by(timed => (timed.slot, timed.track, timed.number))
}

// Returns the file that the program should write. It begins with every offset narrow, and lays the
// file out again and again, until the offsets in the index are where the chunks really are.
pub fn rearranged(tracks: [Track], reach: Int = 0xffff_ffff) -> List<u8> {
  var data_start = 0
  loop {
    var chunks = List.filled(tracks.size, List<Chunk>()), data = List<u8>()
    for group in in_slot_order(tracks).chunks_by(timed => timed.track) {
      offset = data_start + data.size
      chunk = Chunk { sample_count: group.size, offset, is_wide: offset > reach }
      chunks[group[0].track].push(chunk)
      for timed in group { data.extend(tracks[timed.track].samples[timed.number].bytes) }
    }

    file = file_of([index_box(tracks, chunks), box("data", data)])
    if file.size - data.size == data_start { return file }
    data_start = file.size - data.size
  }
}

// Returns the tracks of an excerpt. It tries each shift from `from` down, until one puts the start
// of every sample on a tick.
pub fn excerpt_of(tracks: [Track], excerpt: Excerpt) -> List<Track> {
  var shift = excerpt.from.units
  loop {
    shifted = tracks.filter_map(track => shifted_track(track, excerpt, shift))
    if shifted.size == tracks.size { return shifted }
    shift -= 1
  }
}

// Asks of each sample whether it's kept. The shift is in thousandths of a second, and the other
// times are in thousandths of a tick.
fn shifted_track(track: Track, excerpt: Excerpt, shift: Int) -> Track? {
  var kept = Track { ..track, first_tick: 0, samples: [] }
  if excerpt.without.any(kind => kind.name == track.kind.name) { return kept }

  from = excerpt.from.units * track.ticks_per_second
  to = excerpt.to.map(seconds => seconds.units * track.ticks_per_second)
  back = shift * track.ticks_per_second
  is_sound = track.kind is :sound
  for number, sample in track.samples {
    start = 1000 * (track.first_tick + track.samples[..number].sum(earlier => earlier.duration))
    var end = start + 1000 * sample.duration
    is_carried_in = not is_sound and start < from < end
    if (start < from and not is_carried_in) or (to is some(limit) and start >= limit) { continue }
    if not is_sound and to is some(limit) and end > limit { end = limit }

    new_start = if is_carried_in { 0 } else { start - back }
    if new_start % 1000 != 0 { return none }
    if kept.samples.is_empty() { kept.first_tick = new_start / 1000 }
    kept.samples.push(Sample { ..sample, duration: (end - back - new_start).ceil_div(1000) })
  }

  kept
}

// Lists the samples up to the end of the first slot that has sound or picture, if any does.
pub fn due_at_start(tracks: [Track]) -> List<Timed> {
  samples = in_slot_order(tracks)
  opening =
    samples.first_where(timed => tracks[timed.track].kind is not :chapters)?.slot else return []
  samples.filter(timed => timed.slot <= opening)
}

// Returns the size of the shortest start of the file that has the index, and those samples.
pub fn bytes_needed(tracks: [Track], chunks: [List<Chunk>], index_end: Int) -> Int {
  var needed = index_end
  for timed in due_at_start(tracks) {
    needed = max(needed, sample_ends(tracks[timed.track], chunks[timed.track])[timed.number])
  }

  needed
}

fn sample_ends(track: Track, chunks: [Chunk]) -> List<Int> {
  var ends = List<Int>()
  for chunk in chunks {
    var end = chunk.offset
    for _ in 0..chunk.sample_count {
      end += track.samples[ends.size].bytes.size
      ends.push(end)
    }
  }

  ends
}

// What a player finds in a file. `chunks` has a list for each track.
pub data Parsed { tracks: List<Track>, chunks: List<List<Chunk>> }

// Reads a recording as a player would. It's none if the file breaks any rule of FORMAT.md.
pub fn parse(file: [u8]) -> Parsed? {
  if not file.starts_with(file_of([])) { return none }
  first = try box_at(file, 8)
  second = try box_at(file, first.end)
  (index, data) = if first.tag == "indx".bytes { (first, second) } else { (second, first) }
  if index.tag != "indx".bytes or data.tag != "data".bytes or second.end < file.size { return none }

  var fields = Fields { rest: file[index.start..index.end] }
  var parsed = Parsed { tracks: [], chunks: [] }
  var is_free = List.filled_by(file.size, at => data.start <= at < data.end)
  for _ in 0..try next_number(edit fields, 1) {
    (track, chunks) = try next_track(edit fields, file, edit is_free)
    parsed.tracks.push(track)
    parsed.chunks.push(chunks)
  }

  if fields.rest.is_empty() { parsed } else { none }
}

// The part of an index that hasn't been read.
data Fields { rest: [u8] }

data FoundBox { tag: List<u8>, start: Int, end: Int }

fn box_at(file: [u8], at: Int) -> FoundBox? {
  size = try file.be64(at + 4)
  if size > u64(file.size - at - 12) { return none }
  FoundBox { tag: file[at..at + 4], start: at + 12, end: at + 12 + Int(size) }
}

// `is_free` says which bytes of the file are in the data box, and aren't yet part of a sample.
fn next_track(edit fields: Fields, file: [u8], edit is_free: List<Bool>) -> (Track, List<Chunk>)? {
  code = try next_number(edit fields, 1)
  kind = try Kind.all.first_where(known => known.code == code)
  ticks_per_second = try next_number(edit fields, 4)
  first_tick = try next_number(edit fields, 4)
  durations = try next_table(edit fields, file.size)
  sizes = try next_table(edit fields, file.size)
  sample_counts = try next_table(edit fields, file.size)
  if ticks_per_second == 0 or sizes.has(0) or sample_counts.has(0) { return none }
  if durations.size != sizes.size or sample_counts.sum() != sizes.size { return none }

  var chunks = List<Chunk>()
  for width in [4, 8] {
    for _ in 0..try next_number(edit fields, 4) {
      sample_count = try sample_counts.get(chunks.size)
      offset = try next_number(edit fields, width)
      chunks.push(Chunk { sample_count, offset, is_wide: width == 8 })
    }
  }

  if chunks.size < sample_counts.size { return none }
  var samples = List<Sample>()
  for chunk in chunks {
    var at = chunk.offset
    for _ in 0..chunk.sample_count {
      start = at
      for _ in 0..sizes[samples.size] {
        if is_free.get(at) != true { return none }
        is_free[at] = false
        at += 1
      }

      samples.push(Sample { duration: durations[samples.size], bytes: file[start..at] })
    }
  }

  (Track { kind, ticks_per_second, first_tick, samples }, chunks)
}

// No sample is empty, so a table can't have more values than the file has bytes.
fn next_table(edit fields: Fields, file_size: Size) -> List<Int>? {
  var values = List<Int>()
  for _ in 0..try next_number(edit fields, 4) {
    count = try next_number(edit fields, 4)
    if count == 0 or values.size + count > file_size { return none }
    values.grow_by(count, try next_number(edit fields, 4))
  }

  values
}

fn next_number(edit fields: Fields, width: Size) -> Int? {
  var number = u64(0)
  for byte in try fields.rest.slice(0, width) { number = number * 256 + byte }
  fields.rest = fields.rest[width..]
  Int.of(number)
}
