// Compares the times of samples whose tracks tick at different rates.
import ./index { TickRate, Track }

// A number of seconds, as a fraction. It's never rounded, which could turn an order into a tie.
pub data Time { ticks: u64, ticks_per_second: TickRate }

// Returns the time of a track's first sample, if it has one.
pub fn start_of(track: Track) -> Time? {
  if track.sizes.size == 0 { return none }
  Time { ticks: track.first_tick, ticks_per_second: track.ticks_per_second }
}

pub fn Time.is_before(self, other: Time) -> Bool {
  claim never panics

  i128(@ticks) * other.ticks_per_second < i128(other.ticks) * @ticks_per_second
}

// Times that fall in different whole seconds are in the order of those seconds.
pub proof fn agrees_with_whole_seconds(a: Time, b: Time) {
  require a.ticks / a.ticks_per_second < b.ticks / b.ticks_per_second
  claim a.is_before(b) and not b.is_before(a)
}

// Sorting needs this to be an order, even where some of the times are equal.
pub proof fn is_transitive(a: Time, b: Time, c: Time) {
  require not b.is_before(a), b.is_before(c)
  claim a.is_before(c)
}
