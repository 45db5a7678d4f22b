// Makes tracks as the index holds them, for tests of their times and their order.
import ./index { Kind, TickRate, Track }
import ./runs { Count, Runs }

// A table's runs, each a count and a value.
pub type Pairs = List<(Count, u32)>

pub fn track_of(
  kind: Kind,
  ticks_per_second: TickRate,
  first_tick: u32,
  durations: Pairs,
  sample_size: u32 = 1,
) -> Track {
  var track = Track { kind, ticks_per_second, first_tick, durations: Runs.new(), sizes: Runs.new() }
  for (count, duration) in durations {
    track.durations.push(duration, count)
    track.sizes.push(sample_size, count)
  }

  track
}
