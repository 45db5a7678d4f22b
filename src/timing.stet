// Compares the times of samples whose tracks tick at different rates.
import ./index { TickRate, Track }
import ./runs { expand, sum_first }

// A number of seconds, as a fraction. It's never rounded, which could turn an order into a tie.
pub data Time { ticks: u64, ticks_per_second: TickRate }

// When a sample plays, according to FORMAT.md.
pub spec fn time_of(track: Track, sample: Int) -> Time {
  ticks = track.first_tick + sum_first(expand(track.durations.runs), sample)
  Time { ticks: u64(ticks), ticks_per_second: track.ticks_per_second }
}

// Returns the time of a track's first sample, if it has one.
pub fn start_of(track: Track) -> Time? {
  claim (result is none) == (track.sizes.size == 0)
  claim if result is some(time) { time == time_of(track, 0) }

  if track.sizes.size == 0 { return none }
  Time { ticks: track.first_tick, ticks_per_second: track.ticks_per_second }
}

pub fn Time.is_before(self, other: Time) -> Bool {
  claim never panics

  i128(@ticks) * other.ticks_per_second < i128(other.ticks) * @ticks_per_second
}

// Times that fall in different whole seconds are in the order of those seconds.
pub proof fn agrees_with_whole_seconds(a: Time, b: Time) {
  require a.ticks / a.ticks_per_second < b.ticks / b.ticks_per_second
  claim a.is_before(b) and not b.is_before(a)
}

// On any clock that has a tick for each of two times, they're in the order of those ticks. So the
// smallest difference counts, and equal times at different rates are a tie.
pub proof fn agrees_with_a_shared_clock(a: Time, b: Time, rate: Int, a_tick: Int, b_tick: Int) {
  require rate >= 1
  require a_tick * a.ticks_per_second == a.ticks * rate
  require b_tick * b.ticks_per_second == b.ticks * rate
  claim a.is_before(b) == (a_tick < b_tick)
}

// Sorting needs this to be an order, even where some of the times are equal.
pub proof fn is_transitive(a: Time, b: Time, c: Time) {
  require not b.is_before(a), b.is_before(c)
  claim a.is_before(c)
}

pub proof fn is_transitive_with_ties(a: Time, b: Time, c: Time) {
  claim if a.is_before(c) { a.is_before(b) or b.is_before(c) }
}

// No sample plays before an earlier one of its track.
pub proof fn never_goes_back(track: Track, earlier: Int, later: Int) {
  require earlier <= later
  claim not time_of(track, later).is_before(time_of(track, earlier))
}
