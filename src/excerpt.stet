// Chooses the samples that an excerpt keeps, and gives them their new times.
part proofs/excerpt

import ./clock_time { Seconds }
import ./index { Entry, Kind, Track }
import ./runs { Runs, expand, max_size }
import ./timing { Playhead, tick_of }

// The times are from the input's time 0. One may fall between a track's ticks, so they're compared
// in milliticks, or thousandths of a tick, which are exact at every rate.
pub data Excerpt { from: Seconds = 0, to: Seconds? = none, without: List<Kind> = [] }
  where to is none or from < (to else 0)

// A track's samples from `first` up to, but not including, `end`.
pub data Stretch { first: u32, end: u32 }

// What an excerpt takes from one recording.
pub type Selection {
  pub readonly excerpt: Excerpt,
  pub readonly shift: Seconds,       // How far its samples go back.
  pub readonly kept: List<Stretch>,  // One for each of the recording's tracks.
}

// An excerpt would have no sound or picture.
pub data NothingToPlay {}

// A shift before `from` has made a first time or a duration too large for the format.
pub data TooManyTicks {}

// The rules for an excerpt, from README.md and NOTES.md. They count in a track's milliticks.

pub spec fn time_in(track: Track, time: Seconds) -> Int { time.units * track.ticks_per_second }

pub spec fn start_of(track: Track, sample: Int) -> Int { 1000 * tick_of(track, sample) }

pub spec fn end_of(track: Track, sample: Int) -> Int { start_of(track, sample + 1) }

pub spec fn Excerpt.keeps(self, track: Track, sample: Int) -> Bool {
  not @without.has(track.kind) and (@has_start_of(track, sample) or @carries_in(track, sample))
}

pub spec fn Excerpt.has_start_of(self, track: Track, sample: Int) -> Bool {
  start_of(track, sample) >= time_in(track, @from)
    and if @to is some(to) { start_of(track, sample) < time_in(track, to) } else { true }
}

pub spec fn Excerpt.carries_in(self, track: Track, sample: Int) -> Bool {
  track.kind is :picture | :chapters
    and start_of(track, sample) < time_in(track, @from) < end_of(track, sample)
}

// Whether each sample that's kept, and isn't carried in, can go back by exactly `shift`.
pub spec fn Excerpt.can_shift(self, track: Track, shift: Seconds) -> Bool {
  time_in(track, shift) % 1000 == 0 or every sample in 0..track.durations.size {
    not @keeps(track, sample) or @carries_in(track, sample)
  }
}

// Whether `shift` is the latest time, up to `from`, by which every track can go back.
pub spec fn Excerpt.has_shift(self, entries: [Entry], shift: Seconds) -> Bool {
  shift <= @from
    and (every entry in entries { @can_shift(entry.track, shift) })
    and every later: Seconds {
      if shift < later <= @from {
        any entry in entries { not @can_shift(entry.track, later) }
      }
    }
}

// When a sample that's kept starts in the excerpt, and when it ends there, before that's rounded.
pub spec fn Excerpt.new_start(self, track: Track, shift: Seconds, sample: Int) -> Int {
  if @carries_in(track, sample) { 0 } else { start_of(track, sample) - time_in(track, shift) }
}

pub spec fn Excerpt.new_end(self, track: Track, shift: Seconds, sample: Int) -> Int {
  if track.kind is :picture | :chapters and @to is some(to) {
    min(end_of(track, sample), time_in(track, to)) - time_in(track, shift)
  } else {
    end_of(track, sample) - time_in(track, shift)
  }
}

// Whether the format has room for the new first time, and for each new duration.
pub spec fn Excerpt.fits(self, track: Track, shift: Seconds) -> Bool {
  every sample in 0..track.durations.size {
    if @keeps(track, sample) {
      @new_end(track, shift, sample) - @new_start(track, shift, sample) <= 1000 * max_size
        and ((sample > 0 and @keeps(track, sample - 1))
          or @new_start(track, shift, sample) <= 1000 * max_size)
    }
  }
}

// Whether `cut` is what the rules make of `track`, whose sample number `first` is the cut's first.
pub spec fn Excerpt.gives(self, track: Track, shift: Seconds, first: Int, cut: Track) -> Bool {
  cut.kind == track.kind
    and cut.ticks_per_second == track.ticks_per_second
    and (cut.sizes.size > 0 or cut.first_tick == 0)
    and cut.has_sizes_from(track, first)
    and (every sample in 0..track.sizes.size {
      @keeps(track, sample) == (first <= sample < first + cut.sizes.size)
    })
    and every i in 0..cut.sizes.size {
      start_of(cut, i) == @new_start(track, shift, first + i)
        and 0 <= end_of(cut, i) - @new_end(track, shift, first + i) < 1000
    }
}

// Whether the stretch has just the samples that the rules keep.
pub spec fn Excerpt.keeps_just(self, track: Track, kept: Stretch) -> Bool {
  kept.first <= kept.end <= track.durations.size
    and every sample in 0..track.durations.size { @keeps(track, sample) == kept.has(sample) }
}

pub spec fn Stretch.has(self, sample: Int) -> Bool { @first <= sample < @end }

// Whether it has the shift and the samples that the rules give for these tracks.
pub spec fn Selection.is_from(self, entries: [Entry]) -> Bool {
  @excerpt.has_shift(entries, @shift)
    and @kept.size == entries.size
    and every i, entry in entries { @excerpt.keeps_just(entry.track, @kept[i]) }
}

// Whether `cut` is what the rules make of `track`, which is the recording's track of that number.
pub spec fn Selection.gives(self, number: Int, track: Track, cut: Track) -> Bool {
  @kept.get(number) is some(kept) and @excerpt.gives(track, @shift, kept.first, cut)
}

// Excerpts that meet share no sound sample, and together have all the sound from the start of one
// to the end of the other, whatever their shifts.
pub proof fn parts_meet(track: Track, sample: Int, earlier: Excerpt, later: Excerpt) {
  require track.kind is :sound and 0 <= sample < track.durations.size
  require earlier.to == later.from
    and not earlier.without.has(:sound)
    and not later.without.has(:sound)
  claim not (earlier.kept_samples(track).has(sample) and later.kept_samples(track).has(sample))
  claim (earlier.kept_samples(track).has(sample) or later.kept_samples(track).has(sample))
    == Excerpt { from: earlier.from, to: later.to }.has_start_of(track, sample)
}

// Tracks don't drift apart. At every rate, each sample goes back by exactly the same number of
// seconds, unless it's a track's first picture or chapter, and plays at 0.
pub proof fn stays_in_step(
  excerpt: Excerpt,
  track: Track,
  shift: Seconds,
  first: Int,
  cut: Track,
  sample: Int,
) {
  require excerpt.gives(track, shift, first, cut) and 0 <= sample < cut.sizes.size
  claim 1000 * (tick_of(track, first + sample) - tick_of(cut, sample))
      == shift.units * cut.ticks_per_second
    or (track.kind is not :sound and sample == 0 and cut.first_tick == 0)
}

// The pause before an excerpt's `from` is under a second, and there's none in whole seconds.
pub proof fn shift_is_close(excerpt: Excerpt, entries: [Entry], shift: Seconds) {
  require excerpt.has_shift(entries, shift)
  claim excerpt.from.units / 1000 * 1000 <= shift.units <= excerpt.from.units

  whole = Seconds.units(excerpt.from.units / 1000 * 1000)
  prove every entry in entries { excerpt.can_shift(entry.track, whole) }
}

// Only a shift before `from` can make a number too large, so whole seconds never do.
pub proof fn exact_shift_fits(excerpt: Excerpt, track: Track) {
  claim excerpt.fits(track, excerpt.from)
}

pub fn Excerpt.select(self, entries: [Entry]) -> Selection {
  claim result.excerpt == self and result.is_from(entries)

  kept = entries.map(entry => @kept_samples(entry.track))
  Selection { excerpt: self, shift: @shift(entries), kept }
}

// Returns the excerpt's tracks, given those that it was selected from.
pub fn Selection.cut_tracks(self, entries: [Entry]) -> List<Track> {
  proved require index.is_valid(entries) and @is_from(entries)
  claim if succeeds {
    result.size == entries.size and every i, cut in result {
      @gives(i, entries[i].track, cut)
        and cut.durations.size == cut.sizes.size
        and cut.sizes.has_no_zero()
    }
  }

  claim if succeeds {
    any cut in result { cut.has_sound_or_picture() }
  }

  spec has_nothing_to_play = every entry in entries {
    every sample in 0..entry.track.sizes.size {
      entry.track.kind is :chapters or not @excerpt.keeps(entry.track, sample)
    }
  }

  // If its ticks fit, it's refused just when the rules keep no sound or picture.
  claim if every entry in entries { @excerpt.fits(entry.track, @shift) } {
    if has_nothing_to_play { fails NothingToPlay } else { succeeds }
  } else {
    fails TooManyTicks
  }

  cuts = List.filled_by(entries.size, i => @excerpt.cut(entries[i].track, @kept[i], @shift))
  if cuts.all(cut => cut.kind is :chapters or cut.sizes.size == 0) { fail NothingToPlay {} }
  cuts
}

// Returns the time by which samples go back. Rounding `from` to each track's own ticks would put
// the tracks out of step, so this is on a tick of all that have a sample to move.
fn Excerpt.shift(self, entries: [Entry]) -> Seconds {
  claim never panics
  claim @has_shift(entries, result)

  // A whole second is on every track's tick, so there's no need to go through the tables.
  if @from.units % 1000 == 0 { return @from }

  moves = entries.map(entry => @moves_a_sample(entry.track))
  var shift = @from

  // This stops at a whole second, if not before.
  while any i in 0..entries.size { moves[i] and milliticks(entries[i].track, shift) % 1000 != 0 } {
    shift -= 0.001
  }

  shift
}

// Whether it keeps a sample that isn't carried in.
fn Excerpt.moves_a_sample(self, track: Track) -> Bool {
  claim result == any sample in 0..track.durations.size {
    @keeps(track, sample) and not @carries_in(track, sample)
  }

  Stretch { first, end } = @kept_samples(track)
  first < end and start_milliticks(track, end - 1) >= milliticks(track, @from)
}

// Its work depends on the number of runs in the track's tables, and not on the number of samples.
fn Excerpt.cut(self, track: Track, kept: Stretch, shift: Seconds) -> Track {
  proved require track.durations.size == track.sizes.size and track.sizes.has_no_zero()
  proved require @keeps_just(track, kept) and shift <= @from and @can_shift(track, shift)
  claim never panics
  claim succeeds == @fits(track, shift)
  claim if succeeds { @gives(track, shift, kept.first, result) }
  claim if succeeds {
    result.durations.size == result.sizes.size and result.sizes.has_no_zero()
  }

  Stretch { first, end } = kept
  var sizes = Runs.new()
  sizes.extend(track.sizes, first, end)
  cut = Track {
    kind: track.kind,
    ticks_per_second: track.ticks_per_second,
    first_tick: if first == end { 0 } else { to_field(@new_tick(track, shift, first)) },
    durations: @new_durations(track, shift, first, end),
    sizes,
  }

  proof has_new_times(self, track, shift, first, cut)
  cut
}

fn Excerpt.kept_samples(self, track: Track) -> Stretch {
  claim never panics
  claim @keeps_just(track, result)

  if @without.has(track.kind) { return Stretch { first: 0, end: 0 } }

  from = milliticks(track, @from)
  var playhead = Playhead(track)
  playhead.pass_until(round_up_to_tick(from))
  var first = playhead.passed
  proof splits_at(track, first, time_in(track, @from))
  if can_play_in_part(track.kind) and first > 0 and 1000 * i128(playhead.ticks) > from {
    first -= 1  // The sample before is carried in.
  }

  to = @to else return Stretch { first, end: track.durations.size }
  playhead.pass_until(round_up_to_tick(milliticks(track, to)))
  proof splits_at(track, playhead.passed, time_in(track, to))
  Stretch { first, end: playhead.passed }
}

// Only the first and the last of the samples can change their durations.
fn Excerpt.new_durations(self, track: Track, shift: Seconds, first: u32, end: u32) -> Runs {
  proved require first <= end <= track.durations.size and shift <= @from
  proved require every sample in first..end { @keeps(track, sample) }
  claim succeeds == every sample in first..end {
    @new_tick_of(track, shift, sample + 1) - @new_tick_of(track, shift, sample) <= max_size
  }

  claim if succeeds {
    result.size == end - first and every i in 0..end - first {
      expand(result.runs)[i]
        == @new_tick_of(track, shift, first + i + 1) - @new_tick_of(track, shift, first + i)
    }
  }

  var durations = Runs.new()
  if first < end { durations.push(@new_duration(track, shift, first)) }
  if end - first > 1 {
    prove every sample in first + 1..end - 1 {
      expand(track.durations.runs)[sample]
        == @new_tick_of(track, shift, sample + 1) - @new_tick_of(track, shift, sample)
    } by {
      keeps_duration(self, track, shift, sample)
    }

    durations.extend(track.durations, first + 1, end - 1)
    durations.push(@new_duration(track, shift, end - 1))
  }

  durations
}

fn Excerpt.new_duration(self, track: Track, shift: Seconds, sample: u32) -> u32 {
  proved require sample < track.durations.size and @keeps(track, sample) and shift <= @from
  claim if succeeds {
    result == @new_tick_of(track, shift, sample + 1) - @new_tick_of(track, shift, sample)
  }

  to_field(@new_tick(track, shift, sample + 1) - @new_tick(track, shift, sample))
}

// Returns the excerpt's tick for the start of a sample that's kept, or for the end of the last one.
fn Excerpt.new_tick(self, track: Track, shift: Seconds, sample: u32) -> i128 {
  proved require sample <= track.durations.size and shift <= @from
  claim result == @new_tick_of(track, shift, sample)

  var edge = start_milliticks(track, sample)
  if edge < milliticks(track, @from) { return 0 }  // The sample is carried in.
  if can_play_in_part(track.kind) and @to is some(to) { edge = min(edge, milliticks(track, to)) }
  round_up_to_tick(edge - milliticks(track, shift))
}

// Whether a sample that reaches past an edge of the excerpt can play for just the time inside. If
// so, it's carried in at the start, and shortened at the end.
table can_play_in_part(kind: Kind) -> Bool {
  :sound                => false
  :picture or :chapters => true
}

fn milliticks(track: Track, time: Seconds) -> i128 { i128(time.units) * track.ticks_per_second }

fn start_milliticks(track: Track, sample: u32) -> i128 {
  proved require sample <= track.durations.size

  1000 * (track.first_tick + i128(track.durations.sum_before(sample)))
}

fn round_up_to_tick(thousandths: i128) -> i128 { (thousandths + 999) / 1000 }

// The index has 4 bytes for a first time or a duration.
fn to_field(ticks: i128) -> u32 { u32.of(ticks) else fail TooManyTicks {} }
