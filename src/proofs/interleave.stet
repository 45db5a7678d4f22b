// Terms and lemmas for the proof of the merge.
part of interleave

spec fn has_read(reader: Reader, table: runs.Runs, count: Int) -> Bool {
  0 <= count <= table.size and reader.unread() == expand(table.runs)[count..]
}

spec fn times_queued(queue: [Waiting], track: Int) -> Int {
  queue.count(waiting => waiting.track == track)
}

// Whether a track waits with the slot of its next sample, and that may come after the chunks.
spec fn is_next(waiting: Waiting, chunks: [Chunk], tracks: [Track]) -> Bool {
  tracks.get(waiting.track) is some(track)
    and waiting.slot == slot_of(track, samples_in(chunks, waiting.track))
    and comes_after(waiting.slot, waiting.track, chunks, tracks)
}

proof fn first_is_earliest(queue: [Waiting]) {
  require is_heap(queue, goes_first)
  claim every waiting in queue { not goes_first(waiting, queue[0]) }
}
