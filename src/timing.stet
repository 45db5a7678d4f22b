// Compares the times of samples whose tracks tick at different rates.
import ./index { TickRate, Track }
import ./runs { Reader, expand, sum_first }

// A number of seconds, as a fraction. It's never rounded, which could turn an order into a tie.
pub data Time { ticks: u64, ticks_per_second: TickRate }

// When a sample plays, according to FORMAT.md.
pub spec fn time_of(track: Track, sample: Int) -> Time {
  ticks = track.first_tick + sum_first(expand(track.durations.runs), sample)
  Time { ticks: u64(ticks), ticks_per_second: track.ticks_per_second }
}

// Returns the time of a track's first sample, if it has one.
pub fn start_of(track: Track) -> Time? {
  claim (result is none) == (track.sizes.size == 0)
  claim if result is some(time) { time == time_of(track, 0) }

  if track.sizes.size == 0 { return none }
  Time { ticks: track.first_tick, ticks_per_second: track.ticks_per_second }
}

pub fn Time.is_before(self, other: Time) -> Bool {
  claim never panics

  i128(@ticks) * other.ticks_per_second < i128(other.ticks) * @ticks_per_second
}

// Times that fall in different whole seconds are in the order of those seconds.
pub proof fn agrees_with_whole_seconds(a: Time, b: Time) {
  require a.ticks / a.ticks_per_second < b.ticks / b.ticks_per_second
  claim a.is_before(b) and not b.is_before(a)
}

// On any clock that has a tick for each of two times, they're in the order of those ticks. So the
// smallest difference counts, and equal times at different rates are a tie.
pub proof fn agrees_with_a_shared_clock(a: Time, b: Time, rate: Int, a_tick: Int, b_tick: Int) {
  require rate >= 1
  require a_tick * a.ticks_per_second == a.ticks * rate
  require b_tick * b.ticks_per_second == b.ticks * rate
  claim a.is_before(b) == (a_tick < b_tick)
}

// Sorting needs this to be an order, even where some of the times are equal.
pub proof fn is_transitive(a: Time, b: Time, c: Time) {
  require not b.is_before(a), b.is_before(c)
  claim a.is_before(c)
}

pub proof fn is_transitive_with_ties(a: Time, b: Time, c: Time) {
  claim if a.is_before(c) { a.is_before(b) or b.is_before(c) }
}

// No sample plays before an earlier one of its track.
pub proof fn never_goes_back(track: Track, earlier: Int, later: Int) {
  require earlier <= later
  claim not time_of(track, later).is_before(time_of(track, earlier))
}

// Time is cut into slots of half a second, which are numbered from time 0. The latest slots are too
// far off for 64 bits.
pub type Slot = i128 where it >= 0

// The tick at which a sample starts, according to FORMAT.md.
pub spec fn tick_of(track: Track, sample: Int) -> Int {
  track.first_tick + sum_first(expand(track.durations.runs), sample)
}

pub spec fn slot_of(track: Track, sample: Int) -> Int {
  2 * tick_of(track, sample) / track.ticks_per_second
}

// No sample is in an earlier slot than one that's before it in its track.
pub proof fn slots_never_go_back(track: Track, earlier: Int, later: Int) {
  require earlier <= later
  claim slot_of(track, earlier) <= slot_of(track, later)
}

// A position in a track, which moves on by whole slots.
pub type Playhead {
  pub readonly track: read Track,
  pub readonly passed: u32 = 0,  // How many samples are behind it.
  ticks: u64,                    // When the next one plays.
  durations: Reader,
}
  claim @passed <= @track.durations.size
    and @durations.unread() == expand(@track.durations.runs)[@passed..]
  claim @ticks == tick_of(@track, @passed)

pub fn Playhead.new(track: Track) -> Playhead {
  claim result.track == track and result.passed == 0

  Playhead { track, ticks: track.first_tick, durations: track.durations.reader() }
}

// Returns the slot of the next sample, if there is one.
pub fn Playhead.slot(self) -> Slot? {
  claim (result is none) == (@passed == @track.durations.size)
  claim if result is some(slot) { slot == slot_of(@track, @passed) }

  if @durations.is_at_end() { return none }
  2 * i128(@ticks) / @track.ticks_per_second
}

// Moves past the samples in this slot and any earlier one. It takes them a run at a time, since a
// slot may hold billions.
pub fn Playhead.pass(edit self, slot: Slot) {
  claim @track == old @track and @passed >= old @passed
  claim @passed == old @passed or slot_of(@track, @passed - 1) <= slot
  claim @passed == @track.durations.size or slot_of(@track, @passed) > slot

  // At an odd rate, the next slot may begin between two ticks.
  end_tick = ((slot + 1) * @track.ticks_per_second + 1) / 2
  while @ticks < end_tick and not @durations.is_at_end() {
    invariant @track == old @track and old @passed <= @passed <= @track.durations.size
    invariant @durations.unread() == expand(@track.durations.runs)[@passed..]
    invariant @ticks == tick_of(@track, @passed)
    invariant @passed == old @passed or tick_of(@track, @passed - 1) < end_tick

    run = @durations.next_run_reaching(end_tick - @ticks)
    proof runs.sum_through_run(expand(@track.durations.runs), @passed, run)
    @ticks += u64(run.count) * run.value
    @passed += run.count
  }
}
