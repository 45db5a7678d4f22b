// Puts the samples of tracks that tick at different rates into slots of half a second.
import ./index { TickRate, Track }
import ./runs { Reader, expand, sum_first }

// Slots are numbered from time 0. The latest are too far off for 64 bits.
pub type Slot = i128 where it >= 0

// The tick at which a sample starts, according to FORMAT.md.
pub spec fn tick_of(track: Track, sample: Int) -> Int {
  track.first_tick + sum_first(expand(track.durations.runs), sample)
}

pub spec fn slot_of(track: Track, sample: Int) -> Int {
  2 * tick_of(track, sample) / track.ticks_per_second
}

// Each second has two slots. A sample is in the later one just if it starts at least half of the
// way through that second.
pub proof fn agrees_with_whole_seconds(track: Track, sample: Int, seconds: Int, ticks: Int) {
  require 0 <= ticks < track.ticks_per_second
  require tick_of(track, sample) == seconds * track.ticks_per_second + ticks
  claim slot_of(track, sample)
    == 2 * seconds + if 2 * ticks >= track.ticks_per_second { 1 } else { 0 }
}

// A sample that plays no later than another is in no later a slot, whatever their rates. So equal
// times share a slot.
pub proof fn agrees_across_rates(a: Track, a_sample: Int, b: Track, b_sample: Int) {
  require tick_of(a, a_sample) * b.ticks_per_second <= tick_of(b, b_sample) * a.ticks_per_second
  claim slot_of(a, a_sample) <= slot_of(b, b_sample)

  slot = slot_of(a, a_sample)

  // The start of a's slot is no later than a, and so no later than b.
  prove slot * a.ticks_per_second <= 2 * tick_of(a, a_sample)
  prove slot * a.ticks_per_second * b.ticks_per_second
    <= 2 * tick_of(a, a_sample) * b.ticks_per_second
  prove slot * b.ticks_per_second <= 2 * tick_of(b, b_sample)
}

// No sample is in an earlier slot than one that's before it in its track.
pub proof fn never_goes_back(track: Track, earlier: Int, later: Int) {
  require earlier <= later
  claim slot_of(track, earlier) <= slot_of(track, later)
}

// A position in a track, which only moves forward.
pub type Playhead {
  pub readonly track: read Track,
  pub readonly passed: u32 = 0,  // How many samples are behind it.
  pub readonly ticks: u64,       // When the next one plays.
  durations: Reader,
}
  claim @passed <= @track.durations.size
    and @durations.unread() == expand(@track.durations.runs)[@passed..]
  claim @ticks == tick_of(@track, @passed)

pub fn Playhead.new(track: Track) -> Playhead {
  claim result.track == track and result.passed == 0

  Playhead { track, ticks: track.first_tick, durations: track.durations.reader() }
}

// Returns the slot of the next sample, if there is one.
pub fn Playhead.slot(self) -> Slot? {
  claim (result is none) == (@passed == @track.durations.size)
  claim if result is some(slot) { slot == slot_of(@track, @passed) }

  if @durations.is_at_end() { return none }
  2 * i128(@ticks) / @track.ticks_per_second
}

// Moves past the samples in this slot and any earlier one.
pub fn Playhead.pass(edit self, slot: Slot) {
  claim @track == old @track and @passed >= old @passed
  claim @passed == old @passed or slot_of(@track, @passed - 1) <= slot
  claim @passed == @track.durations.size or slot_of(@track, @passed) > slot

  // At an odd rate, the next slot may begin between two ticks.
  @pass_until(((slot + 1) * @track.ticks_per_second + 1) / 2)
}

// Moves past the samples that start before a tick. It takes them a run at a time, since there may
// be billions.
pub fn Playhead.pass_until(edit self, end_tick: i128) {
  claim @track == old @track and @passed >= old @passed
  claim @passed == old @passed or tick_of(@track, @passed - 1) < end_tick
  claim @passed == @track.durations.size or tick_of(@track, @passed) >= end_tick

  while @ticks < end_tick and not @durations.is_at_end() {
    run = @durations.next_run_reaching(end_tick - @ticks)
    proof runs.sum_through_run(expand(@track.durations.runs), @passed, run)
    @ticks += u64(run.count) * run.value
    @passed += run.count
  }
}
