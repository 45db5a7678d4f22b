// Decides the order of the samples in the output, by merging the tracks in time order.
part proofs/interleave

import ./index { Track }
import ./runs { Count, Reader, expand }
import ./timing { Time, time_of }

// The next `sample_count` samples of a track, which take `size` bytes.
pub data Chunk { track: u8, sample_count: Count, size: Size }

// A track that has samples left, and the time of its next one.
data Waiting { track: u8, time: Time }

// A tie goes to the lower track, so the order doesn't depend on how the input was laid out.
fn goes_first(a: Waiting, b: Waiting) -> Bool {
  if a.track < b.track { not b.time.is_before(a.time) } else { a.time.is_before(b.time) }
}

// How many of a track's samples the chunks hold.
pub spec fn samples_in(chunks: [Chunk], track: Int) -> Int {
  claim result >= 0

  chunks.sum(chunk => if chunk.track == track { Int(chunk.sample_count) } else { 0 })
}

pub spec fn size_of(chunks: [Chunk]) -> Int {
  claim result >= 0

  chunks.sum(chunk => chunk.size)
}

// Whether the chunks hold each sample of each track once, and in time order.
pub spec fn is_merge_of(chunks: [Chunk], tracks: [Track]) -> Bool {
  is_start_of_merge(chunks, tracks)
    and every number, track in tracks { samples_in(chunks, number) == track.sizes.size }
}

pub spec fn is_start_of_merge(chunks: [Chunk], tracks: [Track]) -> Bool {
  claim if result {
    every chunk in chunks { chunk.track < tracks.size }
  }

  last = chunks.last() else return true
  earlier = chunks[..chunks.size - 1]
  is_start_of_merge(earlier, tracks) and may_follow(last, earlier, tracks)
}

// Whether the chunk is as large as its track's next samples, and none of those is due before the
// sample that's stored just before it.
pub spec fn may_follow(chunk: Chunk, earlier: [Chunk], tracks: [Track]) -> Bool {
  track = tracks.get(chunk.track) else return false
  first = samples_in(earlier, chunk.track)
  chunk.size == track.bytes_before(first + chunk.sample_count) - track.bytes_before(first)
    and comes_after(time_of(track, first), earlier, tracks)
}

// Whether a time is no earlier than that of the chunks' last sample.
pub spec fn comes_after(time: Time, chunks: [Chunk], tracks: [Track]) -> Bool {
  last = chunks.last() else return true
  track = tracks.get(last.track) else return false
  not time.is_before(time_of(track, samples_in(chunks, last.track) - 1))
}

// Returns the output's chunks in order. Each goes on until another track's sample is due.
pub fn interleave(tracks: [Track]) -> List<Chunk> {
  require tracks.size <= index.max_tracks
  require every track in tracks { track.durations.size == track.sizes.size }
  claim is_merge_of(result, tracks)

  var durations = tracks.map(track => track.durations.reader())
  var sizes = tracks.map(track => track.sizes.reader())
  var queue = first_samples(tracks), chunks = List<Chunk>()
  while queue.peek() is some(Waiting { track, time }) {
    invariant is_start_of_merge(chunks, tracks) and is_heap(queue.items(), goes_first)
    invariant durations.size == tracks.size and sizes.size == tracks.size
    invariant every number in 0..tracks.size {
      has_read(durations[number], tracks[number].durations, samples_in(chunks, number))
        and has_read(sizes[number], tracks[number].sizes, samples_in(chunks, number))
    }

    invariant every number in 0..tracks.size {
      times_queued(queue.items(), number)
        == if samples_in(chunks, number) < tracks[number].sizes.size { 1 } else { 0 }
    }

    invariant every waiting in queue.items() { is_next(waiting, chunks, tracks) }

    spec waiting = queue.items()
    spec sample = samples_in(chunks, track)
    proof first_is_earliest(waiting)

    size = sizes[track].next()
    next_time = Time { ..time, ticks: time.ticks + durations[track].next() }
    prove size == tracks[track].bytes_before(sample + 1) - tracks[track].bytes_before(sample)
    prove next_time == time_of(tracks[track], sample + 1)
    proof timing.never_goes_back(tracks[track], sample, sample + 1)
    add_sample(edit chunks, track, size, proof_only(tracks))
    prove every other in waiting { other.track == track or is_next(other, chunks, tracks) }
    prove is_next(Waiting { track, time: next_time }, chunks, tracks)
    if sizes[track].is_at_end() {
      drop_first(edit queue)
    } else {
      delay_first(edit queue, Waiting { track, time: next_time })
    }
  }

  chunks
}

fn drop_first(edit queue: Heap<Waiting>) {
  proved require queue.size > 0 and is_heap(queue.items(), goes_first)
  proved require times_queued(queue.items(), queue.items()[0].track) == 1
  claim is_heap(queue.items(), goes_first)
  claim every number: Int {
    times_queued(queue.items(), number)
      == if number == (old queue).items()[0].track {
        0
      } else {
        times_queued((old queue).items(), number)
      }
  }

  claim every waiting in queue.items() {
    (old queue).items().has(waiting) and waiting.track != (old queue).items()[0].track
  }

  queue.pop(goes_first)
}

fn delay_first(edit queue: Heap<Waiting>, delayed: Waiting) {
  proved require queue.size > 0 and is_heap(queue.items(), goes_first)
  proved require queue.items()[0].track == delayed.track
    and times_queued(queue.items(), delayed.track) == 1
  claim is_heap(queue.items(), goes_first)
  claim every number: Int {
    times_queued(queue.items(), number) == times_queued((old queue).items(), number)
  }

  claim every waiting in queue.items() {
    if waiting.track == delayed.track {
      waiting == delayed
    } else {
      (old queue).items().has(waiting)
    }
  }

  spec items = queue.items()
  prove every i in 1..items.size { items[i].track != delayed.track }

  proof is_an_order(items.with_item_at(0, delayed))
  queue.replace_first(delayed, goes_first)
}

fn first_samples(tracks: [Track]) -> Heap<Waiting> {
  require tracks.size <= index.max_tracks
  claim is_heap(result.items(), goes_first)
  claim every waiting in result.items() { is_next(waiting, [], tracks) }
  claim every number in 0..tracks.size {
    times_queued(result.items(), number) == if tracks[number].sizes.size > 0 { 1 } else { 0 }
  }

  var queue = Heap<Waiting>()
  for number, track in tracks {
    invariant is_heap(queue.items(), goes_first)
    invariant every waiting in queue.items() { is_next(waiting, [], tracks) }
    invariant every other in 0..tracks.size {
      times_queued(queue.items(), other)
        == if other < number and tracks[other].sizes.size > 0 { 1 } else { 0 }
    }

    time = timing.start_of(track) else continue
    proof is_an_order(queue.items() + [Waiting { track: u8(number), time }])
    queue.push(Waiting { track: u8(number), time }, goes_first)
  }

  queue
}

fn add_sample(edit chunks: List<Chunk>, track: u8, size: u32, tracks: ProofOnly<List<Track>>) {
  proved require is_start_of_merge(chunks, tracks)
  proved require may_follow(Chunk { track, sample_count: 1, size }, chunks, tracks)
  claim is_start_of_merge(chunks, tracks) and chunks.last()?.track == track
  claim every number: Int {
    samples_in(chunks, number)
      == samples_in(old chunks, number) + if number == track { 1 } else { 0 }
  }

  if edit chunks.last() is some(last) and last.track == track {
    last.sample_count += 1
    last.size += size
  } else {
    chunks.push(Chunk { track, sample_count: 1, size })
  }
}
