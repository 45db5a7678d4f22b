// Chooses the samples of a track that an excerpt keeps, and gives them their new times.
part proofs/excerpt

import ./index { Kind, Track }
import ./runs { Runs, expand }
import ./timing { Playhead, tick_of }

// The times are whole seconds from the input's time 0, so they're exact at every tick rate.
pub data Excerpt { from: u32 = 0, to: u32? = none, without: List<Kind> = [] }
  where to is none or from < (to else 0)

// A track of an excerpt. It has consecutive samples of the input's track, from `first_sample` on.
pub data Cut { track: Track, first_sample: u32 }

// The rules for an excerpt, as NOTES.md gives them. Ticks are those of the input's track.

pub spec fn Excerpt.from_tick(self, track: Track) -> Int { @from * track.ticks_per_second }

pub spec fn Excerpt.keeps(self, track: Track, sample: Int) -> Bool {
  not @without.has(track.kind) and (@has_start_of(track, sample) or @carries_in(track, sample))
}

pub spec fn Excerpt.has_start_of(self, track: Track, sample: Int) -> Bool {
  tick_of(track, sample) >= @from_tick(track)
    and if @to is some(to) { tick_of(track, sample) < to * track.ticks_per_second } else { true }
}

pub spec fn Excerpt.carries_in(self, track: Track, sample: Int) -> Bool {
  track.kind is :picture | :chapters
    and tick_of(track, sample) < @from_tick(track) < tick_of(track, sample + 1)
}

// When a sample that's kept starts in the excerpt, and when it ends there.
pub spec fn Excerpt.new_start(self, track: Track, sample: Int) -> Int {
  if @carries_in(track, sample) { 0 } else { tick_of(track, sample) - @from_tick(track) }
}

pub spec fn Excerpt.new_end(self, track: Track, sample: Int) -> Int {
  if track.kind is :picture | :chapters and @to is some(to) {
    min(tick_of(track, sample + 1), to * track.ticks_per_second) - @from_tick(track)
  } else {
    tick_of(track, sample + 1) - @from_tick(track)
  }
}

// Whether `cut` is what the rules make of `track`, whose sample number `first` is the cut's first.
pub spec fn Excerpt.gives(self, track: Track, first: Int, cut: Track) -> Bool {
  cut.kind == track.kind
    and cut.ticks_per_second == track.ticks_per_second
    and (cut.sizes.size > 0 or cut.first_tick == 0)
    and cut.has_sizes_from(track, first)
    and (every sample in 0..track.sizes.size {
      @keeps(track, sample) == (first <= sample < first + cut.sizes.size)
    })
    and every i in 0..cut.sizes.size {
      tick_of(cut, i) == @new_start(track, first + i)
        and tick_of(cut, i + 1) == @new_end(track, first + i)
    }
}

// Excerpts that meet share no sound sample, and together have all the sound from the start of one
// to the end of the other.
pub proof fn parts_meet(track: Track, sample: Int, earlier: Excerpt, later: Excerpt) {
  require track.durations.size == track.sizes.size and track.sizes.has_no_zero()
  require track.kind is :sound and 0 <= sample < track.sizes.size
  require earlier.to == later.from
    and not earlier.without.has(:sound)
    and not later.without.has(:sound)
  claim not (earlier.cut(track).has(sample) and later.cut(track).has(sample))
  claim (earlier.cut(track).has(sample) or later.cut(track).has(sample))
    == Excerpt { from: earlier.from, to: later.to }.has_start_of(track, sample)
}

spec fn Cut.has(self, sample: Int) -> Bool {
  @first_sample <= sample < @first_sample + @track.sizes.size
}

// Tracks don't drift apart. At every rate, each sample goes back by exactly the same number of
// seconds, unless it's a track's first picture or chapter, and plays at 0.
pub proof fn stays_in_step(excerpt: Excerpt, track: Track, first: Int, cut: Track, sample: Int) {
  require excerpt.gives(track, first, cut) and 0 <= sample < cut.sizes.size
  claim tick_of(track, first + sample) - tick_of(cut, sample) == excerpt.from * cut.ticks_per_second
    or (track.kind is not :sound and sample == 0 and cut.first_tick == 0)
}

// Its work depends on the number of runs in the track's tables, and not on the number of samples.
pub fn Excerpt.cut(self, track: Track) -> Cut {
  proved require track.durations.size == track.sizes.size and track.sizes.has_no_zero()
  claim never panics
  claim @gives(track, result.first_sample, result.track)
  claim result.track.durations.size == result.track.sizes.size and result.track.sizes.has_no_zero()

  (first, end) = @kept_samples(track)
  var sizes = Runs.new()
  sizes.extend(track.sizes, first, end)
  cut = Track {
    kind: track.kind,
    ticks_per_second: track.ticks_per_second,
    // It fits, since it's no more than the old first tick, or the duration of the sample before.
    first_tick: if first == end { 0 } else { u32(@new_tick(track, first)) },
    durations: @new_durations(track, first, end),
    sizes,
  }

  proof has_new_times(self, track, first, cut)
  Cut { track: cut, first_sample: first }
}

// Returns the first sample that's kept, and the one after the last.
fn Excerpt.kept_samples(self, track: Track) -> (u32, u32) {
  claim result.0 <= result.1 <= track.durations.size
  claim every sample in 0..track.durations.size {
    @keeps(track, sample) == (result.0 <= sample < result.1)
  }

  if @without.has(track.kind) { return (0, 0) }

  var playhead = Playhead(track)
  playhead.pass_until(tick_at(track, @from))
  var first = playhead.passed
  proof splits_at(track, first, @from_tick(track))
  if can_be_shortened(track.kind) and first > 0 and playhead.ticks > tick_at(track, @from) {
    first -= 1  // The sample before is carried in.
  }

  to = @to else return (first, track.durations.size)
  playhead.pass_until(tick_at(track, to))
  proof splits_at(track, playhead.passed, to * track.ticks_per_second)
  (first, playhead.passed)
}

// Only the first and the last of the samples can be shortened.
fn Excerpt.new_durations(self, track: Track, first: u32, end: u32) -> Runs {
  proved require first <= end <= track.durations.size
  proved require every sample in first..end { @keeps(track, sample) }
  claim result.size == end - first and every i in 0..end - first {
    expand(result.runs)[i] == @moved(track, first + i + 1) - @moved(track, first + i)
  }

  var durations = Runs.new()
  if first < end { durations.push(@new_duration(track, first)) }
  if end - first > 1 {
    prove every sample in first + 1..end - 1 {
      expand(track.durations.runs)[sample] == @moved(track, sample + 1) - @moved(track, sample)
    } by {
      keeps_duration(self, track, sample)
    }

    durations.extend(track.durations, first + 1, end - 1)
    durations.push(@new_duration(track, end - 1))
  }

  durations
}

fn Excerpt.new_duration(self, track: Track, sample: u32) -> u32 {
  proved require sample < track.durations.size and @keeps(track, sample)
  claim result == @moved(track, sample + 1) - @moved(track, sample)

  u32(@new_tick(track, sample + 1) - @new_tick(track, sample))
}

// Returns the excerpt's tick for the start of a sample that's kept, or for the end of the last one.
fn Excerpt.new_tick(self, track: Track, sample: u32) -> i128 {
  proved require sample <= track.durations.size
  claim result == @moved(track, sample)

  var tick = track.first_tick + i128(track.durations.sum_before(sample))
  if can_be_shortened(track.kind) {
    tick = max(tick, tick_at(track, @from))
    if @to is some(to) { tick = min(tick, tick_at(track, to)) }
  }

  tick - tick_at(track, @from)
}

table can_be_shortened(kind: Kind) -> Bool {
  :sound                => false
  :picture or :chapters => true
}

fn tick_at(track: Track, seconds: u32) -> i128 { i128(seconds) * track.ticks_per_second }
