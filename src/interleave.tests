import ./index_tracks { track_of }

// Returns each chunk's track and number of samples.
fn order_of(tracks: [Track]) -> List<(Int, Int)> {
  interleave(tracks).map(chunk => (chunk.track, chunk.sample_count))
}

test "tracks are merged by half seconds, and not by ticks" {
  // One plays at 0, 1/2 and 1, and the other at 1/5, 2/5, 3/5 and 4/5.
  tracks = [
    track_of(:sound, 2, 0, [(3, 1)], sample_size: 10),
    track_of(:sound, 1000, 200, [(4, 200)], sample_size: 10),
  ]
  expect order_of(tracks) == [(0, 1), (1, 2), (0, 1), (1, 2), (0, 1)]
  expect interleave(tracks).map(chunk => chunk.size) == [10, 20, 10, 20, 10]
}

test "a tie goes to the lower track, with all that it has at that time" {
  tracks = [track_of(:sound, 2, 0, [(1, 2), (2, 0)]), track_of(:sound, 3, 0, [(1, 0), (2, 3)])]
  expect order_of(tracks) == [(0, 1), (1, 2), (0, 2), (1, 1)]
}

test "within a slot the lower track goes first, even if it plays later" {
  expect order_of([track_of(:sound, 10, 33, [(3, 1)]), track_of(:sound, 10, 30, [(3, 4)])])
    == [(0, 2), (1, 2), (0, 1), (1, 1)]
}

test "a track without samples gets no chunks" {
  expect order_of([]) == []
  expect order_of([track_of(:sound, 1, 0, []), track_of(:sound, 1, 5, [(2, 1)])]) == [(1, 2)]
}

test "times a tick apart at the highest rates are in different slots" {
  // (n - 1) / n is just before a whole second.
  n = u32.max_value()
  expect order_of([track_of(:sound, n - 1, n - 1, [(1, 1)]), track_of(:sound, n, n - 1, [(1, 1)])])
    == [(1, 1), (0, 1)]
  expect order_of([track_of(:sound, n, n - 1, [(1, 1)]), track_of(:sound, n - 1, n - 2, [(1, 1)])])
    == [(0, 1), (1, 1)]
}

test "times far in the future don't overflow" {
  n = u32.max_value()
  tracks = [
    track_of(:sound, n - 1, n, [(3, n)]),
    track_of(:sound, n, n, [(3, n)]),
    track_of(:sound, 1, n, [(2, n)]),
  ]
  expect order_of(tracks) == [(0, 1), (1, 1), (0, 1), (1, 1), (0, 1), (1, 1), (2, 2)]
}
