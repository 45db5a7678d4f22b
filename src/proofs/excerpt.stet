// Terms and lemmas for the proof of a cut.
part of excerpt

// The excerpt's tick for the edge between a sample and the one before it.
spec fn Excerpt.moved(self, track: Track, sample: Int) -> Int {
  if track.kind is :sound { return tick_of(track, sample) - @from_tick(track) }
  tick = max(tick_of(track, sample), @from_tick(track))
  (if @to is some(to) { min(tick, to * track.ticks_per_second) } else { tick }) - @from_tick(track)
}

// Ticks never go back, so the samples on each side of `count` settle the rest.
proof fn splits_at(track: Track, count: Int, tick: Int) {
  require 0 <= count <= track.durations.size
  require count == 0 or tick_of(track, count - 1) < tick
  require count == track.durations.size or tick_of(track, count) >= tick
  claim every sample in 0..track.durations.size {
    (tick_of(track, sample) < tick) == (sample < count)
  }
}

proof fn keeps_duration(excerpt: Excerpt, track: Track, sample: Int) {
  require 0 < sample < track.durations.size - 1
  require excerpt.keeps(track, sample - 1) and excerpt.keeps(track, sample + 1)
  claim expand(track.durations.runs)[sample]
    == excerpt.moved(track, sample + 1) - excerpt.moved(track, sample)
}

proof fn has_new_times(excerpt: Excerpt, track: Track, first: Int, cut: Track) {
  require cut.durations.size == 0 or cut.first_tick == excerpt.moved(track, first)
  require every sample in first..first + cut.durations.size { excerpt.keeps(track, sample) }
  require every i in 0..cut.durations.size {
    expand(cut.durations.runs)[i]
      == excerpt.moved(track, first + i + 1) - excerpt.moved(track, first + i)
  }

  claim every i in 0..cut.durations.size {
    tick_of(cut, i) == excerpt.new_start(track, first + i)
      and tick_of(cut, i + 1) == excerpt.new_end(track, first + i)
  }

  if cut.durations.size > 0 {
    prove every i in 0..=cut.durations.size { tick_of(cut, i) == excerpt.moved(track, first + i) }
  }
}
