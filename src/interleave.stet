// Decides the order of the samples in the output, by merging the tracks slot by slot.
part proofs/interleave

import ./index { Track }
import ./runs { Count, Reader, expand }
import ./timing { Playhead, Slot, slot_of }

// The next `sample_count` samples of a track, which take `size` bytes.
pub data Chunk { track: u8, sample_count: Count, size: Size }

// A track that has samples left, and the slot of its next one.
data Waiting { track: u8, slot: Slot }

// Within a slot the lower track goes first, so the order doesn't depend on how the input was laid
// out.
fn goes_first(a: Waiting, b: Waiting) -> Bool {
  if a.slot == b.slot { a.track < b.track } else { a.slot < b.slot }
}

// How many of a track's samples the chunks hold.
pub spec fn samples_in(chunks: [Chunk], track: Int) -> Int {
  claim result >= 0

  chunks.sum(chunk => if chunk.track == track { Int(chunk.sample_count) } else { 0 })
}

// How many bytes of samples the chunks hold.
pub spec fn data_size_of(chunks: [Chunk]) -> Int {
  claim result >= 0

  chunks.sum(chunk => chunk.size)
}

// Whether the chunks hold each sample of each track once, slot by slot and then track by track.
pub spec fn is_merge_of(chunks: [Chunk], tracks: [Track]) -> Bool {
  is_start_of_merge(chunks, tracks)
    and every number, track in tracks { samples_in(chunks, number) == track.sizes.size }
}

pub spec fn is_start_of_merge(chunks: [Chunk], tracks: [Track]) -> Bool {
  claim if result {
    every chunk in chunks { chunk.track < tracks.size }
  }

  last = chunks.last() else return true
  earlier = chunks[..chunks.size - 1]
  is_start_of_merge(earlier, tracks) and may_follow(last, earlier, tracks)
}

// Whether the chunk is as large as its track's next samples, and it's their turn.
pub spec fn may_follow(chunk: Chunk, earlier: [Chunk], tracks: [Track]) -> Bool {
  track = tracks.get(chunk.track) else return false
  first = samples_in(earlier, chunk.track)
  chunk.size == track.bytes_before(first + chunk.sample_count) - track.bytes_before(first)
    and comes_after(slot_of(track, first), chunk.track, earlier, tracks)
}

// Whether the chunks end with a sample from an earlier slot, or from a lower track in this one.
pub spec fn comes_after(slot: Int, track: Int, chunks: [Chunk], tracks: [Track]) -> Bool {
  last = chunks.last() else return true
  last_track = tracks.get(last.track) else return false
  last_slot = slot_of(last_track, samples_in(chunks, last.track) - 1)
  last_slot < slot or (last_slot == slot and last.track < track)
}

// Returns the output's chunks in order. Each goes on until it's another track's turn.
pub fn interleave(tracks: [Track]) -> List<Chunk> {
  require tracks.size <= index.max_tracks
  require every track in tracks { track.durations.size == track.sizes.size }
  claim is_merge_of(result, tracks)

  var playheads = tracks.map(track => Playhead(track))
  var sizes = tracks.map(track => track.sizes.reader())
  var queue = starting_queue(tracks), chunks = List<Chunk>()
  while queue.peek() is some(Waiting { track, slot }) {
    // The chunks so far are in order, and the queue has the track whose turn is next on top.
    invariant is_start_of_merge(chunks, tracks) and is_heap(queue.items(), goes_first)
    invariant every number in 0..tracks.size {
      playheads[number].track == tracks[number]
        and playheads[number].passed == samples_in(chunks, number)
        and has_read(sizes[number], tracks[number].sizes, samples_in(chunks, number))
    }

    invariant every number in 0..tracks.size {
      times_queued(queue.items(), number)
        == if samples_in(chunks, number) < tracks[number].sizes.size { 1 } else { 0 }
    }

    invariant every waiting in queue.items() { is_next(waiting, chunks, tracks) }

    spec waiting = queue.items()
    proof first_is_earliest(waiting)

    first = playheads[track].passed
    playheads[track].pass(slot)
    sample_count = playheads[track].passed - first
    size = Int(sizes[track].sum_next(sample_count))
    proof runs.sum_from(expand(tracks[track].sizes.runs), first, sample_count)
    add_samples(edit chunks, Chunk { track, sample_count, size }, proof_only(tracks))
    prove every other in waiting { other.track == track or is_next(other, chunks, tracks) }
    if playheads[track].slot() is some(next_slot) {
      delay_first(edit queue, Waiting { track, slot: next_slot })
    } else {
      drop_first(edit queue)
    }
  }

  chunks
}

fn drop_first(edit queue: Heap<Waiting>) {
  proved require queue.size > 0 and is_heap(queue.items(), goes_first)
  proved require times_queued(queue.items(), queue.items()[0].track) == 1
  claim is_heap(queue.items(), goes_first)
  claim every number: Int {
    times_queued(queue.items(), number)
      == if number == (old queue).items()[0].track {
        0
      } else {
        times_queued((old queue).items(), number)
      }
  }

  claim every waiting in queue.items() {
    (old queue).items().has(waiting) and waiting.track != (old queue).items()[0].track
  }

  queue.pop(goes_first)
}

fn delay_first(edit queue: Heap<Waiting>, delayed: Waiting) {
  proved require queue.size > 0 and is_heap(queue.items(), goes_first)
  proved require queue.items()[0].track == delayed.track
    and times_queued(queue.items(), delayed.track) == 1
  claim is_heap(queue.items(), goes_first)
  claim every number: Int {
    times_queued(queue.items(), number) == times_queued((old queue).items(), number)
  }

  claim every waiting in queue.items() {
    if waiting.track == delayed.track {
      waiting == delayed
    } else {
      (old queue).items().has(waiting)
    }
  }

  spec items = queue.items()
  prove every i in 1..items.size { items[i].track != delayed.track }

  queue.replace_first(delayed, goes_first)
}

// Queues each track that has samples, by the slot of its first one.
fn starting_queue(tracks: [Track]) -> Heap<Waiting> {
  require tracks.size <= index.max_tracks
  proved require every track in tracks { track.durations.size == track.sizes.size }
  claim is_heap(result.items(), goes_first)
  claim every waiting in result.items() { is_next(waiting, [], tracks) }
  claim every number in 0..tracks.size {
    times_queued(result.items(), number) == if tracks[number].sizes.size > 0 { 1 } else { 0 }
  }

  var queue = Heap<Waiting>()
  for number, track in tracks {
    invariant every other in 0..tracks.size {
      times_queued(queue.items(), other)
        == if other < number and tracks[other].sizes.size > 0 { 1 } else { 0 }
    }

    slot = Playhead(track).slot() else continue
    queue.push(Waiting { track: u8(number), slot }, goes_first)
  }

  queue
}

fn add_samples(edit chunks: List<Chunk>, next: Chunk, tracks: ProofOnly<List<Track>>) {
  proved require is_start_of_merge(chunks, tracks) and may_follow(next, chunks, tracks)
  claim is_start_of_merge(chunks, tracks) and chunks.last()?.track == next.track
  claim every number: Int {
    samples_in(chunks, number)
      == samples_in(old chunks, number) + if number == next.track { next.sample_count } else { 0 }
  }

  if edit chunks.last() is some(last) and last.track == next.track {
    last.sample_count += next.sample_count
    last.size += next.size
  } else {
    chunks.push(next)
  }
}
