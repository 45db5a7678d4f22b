import ./index_tracks { track_of }
import ./runs { max_size }

// Returns each slot that has samples, and how many.
fn slots_of(track: Track) -> List<(Slot, u32)> {
  var playhead = Playhead(track), slots = List<(Slot, u32)>()
  while playhead.slot() is some(slot) {
    first = playhead.passed
    playhead.pass(slot)
    slots.push((slot, playhead.passed - first))
  }

  slots
}

test "a sample is in the slot in which it starts, counted from time 0" {
  expect slots_of(track_of(:sound, 100, 49, [(1, 1), (1, 49), (2, 1)])) == [(0, 1), (1, 2), (2, 1)]
  expect slots_of(track_of(:sound, 10, 34, [(1, 100), (2, 0)])) == [(6, 1), (26, 2)]
  expect slots_of(track_of(:sound, 10, 34, [])) == []
}

test "at an odd rate, a slot begins between two ticks" {
  expect slots_of(track_of(:sound, 3, 0, [(6, 1)])) == [(0, 2), (1, 1), (2, 2), (3, 1)]
  expect slots_of(track_of(:sound, max_size, 0, [(max_size, 1)]))
    == [(0, 1 << 31), (1, (1 << 31) - 1)]
}

test "billions of samples are passed at once, up to the latest time that there can be" {
  expect slots_of(track_of(:sound, 1, 0, [(max_size, 0)])) == [(0, max_size)]

  track = track_of(:sound, 1, max_size, [(max_size, max_size)])
  last_slot = 2 * i128(max_size) * max_size
  var playhead = Playhead(track)
  playhead.pass(last_slot - 1)
  expect playhead.passed == max_size - 1 and playhead.slot() == last_slot
  playhead.pass(last_slot)
  expect playhead.slot() is none
}

test "a playhead stops at the first sample that doesn't start before a tick" {
  (tick, passed) = each((0, 0), (5, 0), (6, 1), (9, 2), (10, 5), (99, 5))
  track = track_of(:sound, 1, 5, [(2, 2), (2, 0), (1, 7)])
  var playhead = Playhead(track)
  playhead.pass_until(tick)
  expect playhead.passed == passed
}
