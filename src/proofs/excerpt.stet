// Terms and lemmas for the proof of a cut.
part of excerpt

// The excerpt's tick for the edge between a sample and the one before it.
spec fn Excerpt.new_tick_of(self, track: Track, shift: Seconds, sample: Int) -> Int {
  if start_of(track, sample) < time_in(track, @from) { return 0 }
  edge = if track.kind is not :sound and @to is some(to) {
    min(start_of(track, sample), time_in(track, to))
  } else {
    start_of(track, sample)
  }

  (edge - time_in(track, shift) + 999) / 1000
}

// Ticks never go back, so the samples on each side of `count` settle the rest.
proof fn splits_at(track: Track, count: Int, time: Int) {
  require 0 <= count <= track.durations.size
  require count == 0 or start_of(track, count - 1) < time
  require count == track.durations.size or start_of(track, count) >= time
  claim every sample in 0..track.durations.size {
    (start_of(track, sample) < time) == (sample < count)
  }
}

proof fn keeps_duration(excerpt: Excerpt, track: Track, shift: Seconds, sample: Int) {
  require 0 < sample < track.durations.size - 1 and shift <= excerpt.from
  require excerpt.keeps(track, sample - 1) and excerpt.keeps(track, sample + 1)
  claim expand(track.durations.runs)[sample]
    == excerpt.new_tick_of(track, shift, sample + 1) - excerpt.new_tick_of(track, shift, sample)
}

proof fn has_new_times(excerpt: Excerpt, track: Track, shift: Seconds, first: Int, cut: Track) {
  require shift <= excerpt.from and excerpt.can_shift(track, shift)
  require 0 <= first <= first + cut.durations.size <= track.durations.size
  require cut.durations.size == 0 or cut.first_tick == excerpt.new_tick_of(track, shift, first)
  require every sample in first..first + cut.durations.size { excerpt.keeps(track, sample) }
  require every i in 0..cut.durations.size {
    expand(cut.durations.runs)[i]
      == excerpt.new_tick_of(track, shift, first + i + 1)
        - excerpt.new_tick_of(track, shift, first + i)
  }

  claim every i in 0..cut.durations.size {
    start_of(cut, i) == excerpt.new_start(track, shift, first + i)
      and 0 <= end_of(cut, i) - excerpt.new_end(track, shift, first + i) < 1000
  }

  if cut.durations.size > 0 {
    prove every i in 0..=cut.durations.size {
      tick_of(cut, i) == excerpt.new_tick_of(track, shift, first + i)
    }
  }
}
