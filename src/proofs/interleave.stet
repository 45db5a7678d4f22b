// Terms and lemmas for the proof of the merge.
part of interleave

spec fn has_read(reader: Reader, table: runs.Runs, count: Int) -> Bool {
  0 <= count <= table.size and reader.unread() == expand(table.runs)[count..]
}

spec fn times_queued(queue: [Waiting], track: Int) -> Int {
  queue.count(waiting => waiting.track == track)
}

// Whether a track waits with the time of its next sample, and that may come after the chunks.
spec fn is_next(waiting: Waiting, chunks: [Chunk], tracks: [Track]) -> Bool {
  tracks.get(waiting.track) is some(track)
    and waiting.time == time_of(track, samples_in(chunks, waiting.track))
    and comes_after(waiting.time, chunks, tracks)
}

proof fn is_queued_twice(queue: [Waiting], i: Int) {
  require 1 <= i < queue.size
  claim if queue[i].track == queue[0].track { times_queued(queue, queue[0].track) >= 2 }
}

proof fn goes_first_is_transitive(a: Waiting, b: Waiting, c: Waiting) {
  claim if goes_first(a, c) { goes_first(a, b) or goes_first(b, c) }

  timing.is_transitive_with_ties(a.time, b.time, c.time)
  timing.is_transitive_with_ties(b.time, c.time, a.time)
  timing.is_transitive_with_ties(c.time, a.time, b.time)
  timing.is_transitive_with_ties(b.time, a.time, c.time)
  timing.is_transitive_with_ties(a.time, c.time, b.time)
  timing.is_transitive_with_ties(c.time, b.time, a.time)
}

proof fn is_an_order(queue: [Waiting]) {
  claim is_strict_weak_order(queue, goes_first)

  prove every a in queue {
    every b in queue {
      every c in queue { not goes_first(a, c) or goes_first(a, b) or goes_first(b, c) }
    }
  } by {
    goes_first_is_transitive(a, b, c)
  }
}

proof fn first_is_earliest(queue: [Waiting]) {
  require is_heap(queue, goes_first)
  claim every waiting in queue { not waiting.time.is_before(queue[0].time) }

  is_an_order(queue)
  heap_root_is_minimum(queue, goes_first)
}
