import ./generated
import ./index_tracks { Pairs, track_of }
import ./in_memory
import ./plain
import ./runs { max_size }

const latest: Seconds = 4_294_967_295

fn shift_of(excerpt: Excerpt, tracks: [Track]) -> Seconds {
  excerpt.shift(tracks.map(track => Entry { track, chunks: index.ChunkTable {} }))
}

fn cut_by(excerpt: Excerpt, track: Track, shift: Seconds) -> Track {
  excerpt.cut(track, excerpt.kept_samples(track), shift)
}

fn cut_alone(excerpt: Excerpt, track: Track) -> Track {
  cut_by(excerpt, track, shift_of(excerpt, [track]))
}

// Expects that the cut begins at that sample of the track, and has these times.
fn expect_cut(excerpt: Excerpt, track: Track, first_sample: u32, first_tick: u32, pairs: Pairs) {
  expected = track_of(track.kind, track.ticks_per_second, first_tick, pairs)
  expect cut_alone(excerpt, track) == expected and excerpt.kept_samples(track).first == first_sample
}

test "sound that straddles the start is left out, and sound that straddles the end stays whole" {
  expect_cut(Excerpt { from: 1, to: 2 }, track_of(:sound, 10, 0, [(9, 4)]), 3, 2, [(2, 4)])
}

test "a picture or a chapter is carried in, and shortened at the end" {
  kind = each(Kind.picture, Kind.chapters)
  excerpt = Excerpt { from: 1, to: 2 }
  expect_cut(excerpt, track_of(kind, 10, 0, [(9, 3)]), 3, 0, [(1, 2), (2, 3), (1, 2)])
  expect_cut(excerpt, track_of(kind, 10, 0, [(1, 99)]), 0, 0, [(1, 10)])
  expect_cut(Excerpt { from: 1 }, track_of(kind, 10, 0, [(1, 99)]), 0, 0, [(1, 89)])
}

test "a sample that ends at the start, or starts at the end, is left out" {
  track = track_of(each(Kind.all), 1, 0, [(1, 5), (2, 0), (1, 5), (2, 0), (1, 5)])
  expect_cut(Excerpt { from: 5, to: 10 }, track, 1, 0, [(2, 0), (1, 5)])
}

test "a track with no samples left gets a first time of 0" {
  kind = each(Kind.all)
  excerpt = each(Excerpt { to: 3 }, Excerpt { from: 5 }, Excerpt { without: [kind] })
  expect cut_alone(excerpt, track_of(kind, 2, 6, [(4, 1)])) == track_of(kind, 2, 0, [])
  expect cut_alone(excerpt, track_of(kind, 2, 6, [])) == track_of(kind, 2, 0, [])
}

test "billions of samples are cut at once, at the highest rate and the latest time" {
  // Each sample starts one tick before a whole second.
  track = track_of(:picture, max_size, max_size - 1, [(max_size, max_size)])
  late = Excerpt { from: latest - 1, to: latest }
  expect_cut(late, track, max_size - 2, 0, [(1, max_size - 1), (1, 1)])
  expect_cut(Excerpt { from: latest }, track, max_size - 1, 0, [(1, max_size - 1)])
  expect_cut(Excerpt {}, track, 0, max_size - 1, [(max_size, max_size)])
}

test "without an end, samples after the latest TIME are kept" {
  track = track_of(:sound, 1, max_size - 1, [(3, max_size)])
  expect_cut(Excerpt { from: latest }, track, 1, max_size - 1, [(2, max_size)])
}

test "a thousandth of a second counts in choosing the samples" {
  track = track_of(:sound, 4, 0, [(9, 1)])
  expect_cut(Excerpt { from: 1.25, to: 1.251 }, track, 5, 0, [(1, 1)])
  expect_cut(Excerpt { from: 1.251, to: 2 }, track, 6, 1, [(2, 1)])
  expect_cut(Excerpt { to: 1.25 }, track, 0, 0, [(5, 1)])
}

test "the shift is on a tick of every track in which a sample starts" {
  sound = track_of(:sound, 44100, 0, [(999, 1152)])
  picture = track_of(:picture, 25, 0, [(999, 1)])
  chapters = track_of(:chapters, 1, 0, [(2, 5)])
  expect shift_of(Excerpt { from: 1.579 }, [sound]) == 1.57
  expect shift_of(Excerpt { from: 1.579 }, [sound, picture]) == 1.56
  expect shift_of(Excerpt { from: 1.56 }, [sound, picture]) == 1.56
  expect shift_of(Excerpt { from: 1.56 }, [sound, picture, chapters]) == 1
}

test "a track that's empty, left out or only carried in has no say in the shift" {
  tracks = [track_of(:chapters, 1, 0, [(2, 5)]), track_of(:sound, 1, 0, [])]
  expect shift_of(Excerpt { from: 1.567, without: [:chapters] }, tracks) == 1.567
  expect shift_of(Excerpt { from: 1.567, to: 5 }, tracks) == 1.567
  expect shift_of(Excerpt { from: 10.567 }, tracks) == 10.567
}

test "an end between two ticks goes to the later one" {
  track = track_of(each(Kind.picture, Kind.chapters), 1, 0, [(2, 5)])
  expect_cut(Excerpt { to: 5.001 }, track, 0, 0, [(1, 5), (1, 1)])
  expect_cut(Excerpt { from: 1.5, to: 1.501 }, track, 0, 0, [(1, 1)])
  expect_cut(Excerpt { from: 1.5, to: 3.5 }, track, 0, 0, [(1, 2)])
  expect_cut(Excerpt { from: 6.5 }, track, 1, 0, [(1, 4)])
}

test "a fraction is exact at the highest rate and the latest time" {
  // Each sample starts one tick before a whole second, and a fifth of a second is whole ticks.
  track = track_of(:picture, max_size, max_size - 1, [(max_size, max_size)])
  late = Excerpt { from: latest - 0.001, to: latest }
  expect_cut(late, track, max_size - 2, 0, [(1, max_size / 5 - 1), (1, 1)])
}

test "a first time or a duration that an early shift makes too large is refused" {
  kind = each(Kind.all)
  excerpt = Excerpt { from: 1.75 }
  expect cut_by(excerpt, track_of(kind, 2, 3, [(2, max_size)]), 1) fails TooManyTicks {}

  cut = cut_by(excerpt, track_of(kind, 2, 3, [(2, max_size - 1)]), 1)
  expect max(cut.first_tick, cut.durations.runs[0].value) == max_size
}

test "the tracks are the plain version's" (seed: u32) {
  made = generated.from_seed(seed)
  for excerpt in generated.excerpts(seed) {
    expected = in_memory.open(plain.rearranged(plain.excerpt_of(made.tracks, excerpt))).tracks()
    tracks = in_memory.open(made.file).tracks()
    shift = shift_of(excerpt, tracks)
    expect tracks.map(track => cut_by(excerpt, track, shift)) == expected
  }
}
