// Makes small recordings from a seed, and lays them out in the untidy ways that FORMAT.md allows.
import random { Rng }
import ./clock_time { Seconds }
import ./excerpt { Excerpt }
import ./index { Kind }
import ./plain { Chunk, Sample, Track, box, file_of, index_box }

pub data Generated {
  tracks: List<Track>,
  file: List<u8>,
  data_start: Int,  // Where the data box's body starts and ends.
  data_end: Int,
  bytes_needed: Int,
  unused_bytes: Int,
}

pub fn from_seed(seed: u32) -> Generated {
  var rng = random.new(seed)
  var tracks = List<Track>()
  for _ in 0..rng.below(5) { tracks.push(any_track(edit rng)) }
  any_layout(tracks, edit rng)
}

// Returns excerpts that begin and end among a recording's samples, and some that miss them. The
// first five are in whole seconds, and the others are often on some tracks' ticks and not on all.
pub fn excerpts(seed: u32) -> List<Excerpt> {
  var rng = random.new(~seed)
  List.filled_by(10, number => {
    step = if number < 5 { 1000 } else { [500, 250, 200, 125, 1][rng.below(5)] }
    from = 1000 * (number % 5) + step * rng.below(1000 / step)
    length = step * rng.below(5000 / step)
    Excerpt {
      from: Seconds.units(from),
      to: if length == 0 or rng.below(9) == 0 { none } else { Seconds.units(from + length) },
      without: Kind.all.filter(_ => rng.below(6) == 0),
    }
  })
}

// The numbers are small, so that ties and runs are common.
fn any_track(edit rng: Rng) -> Track {
  var samples = List<Sample>()
  longest = 1 + rng.below(9)
  for _ in 0..rng.below(9) {
    var bytes = List<u8>()
    for _ in 0..=rng.below(longest) { bytes.push(u8(rng.below(256))) }
    samples.push(Sample { duration: rng.below(3), bytes })
  }

  Track {
    kind: plain.Kind.all[rng.below(3)],
    ticks_per_second: 1 + rng.below(9),
    first_tick: rng.below(5),
    samples,
  }
}

// Cuts the tracks into chunks anywhere, and stores those in any order, sometimes with gaps. Any
// number of a track's offsets are wide, runs may be split, and either box comes first.
fn any_layout(tracks: [Track], edit rng: Rng) -> Generated {
  var chunks = List.filled(tracks.size, List<Chunk>()), contents = List<(Int, Int, List<u8>)>()
  for number, track in tracks {
    first_wide = rng.below(9)
    var done = 0
    while done < track.samples.size {
      sample_count = 1 + rng.below(track.samples.size - done)
      bytes = track.samples[done..done + sample_count].flat_map(sample => sample.bytes)
      contents.push((number, chunks[number].size, bytes))
      chunks[number].push(Chunk { sample_count, offset: 0, is_wide: done >= first_wide })
      done += sample_count
    }
  }

  longest_run = 1 + rng.below(8)
  index_is_first = rng.below(2) == 0
  data_start = 20 + if index_is_first { index_box(tracks, chunks, longest_run).size } else { 0 }
  rng.shuffle(edit contents)
  var data = List<u8>(), unused_bytes = 0
  for (track, chunk, bytes) in contents {
    chunks[track][chunk].offset = data_start + data.size
    data.extend(bytes)
    if rng.below(4) == 0 {
      data.extend("gap")
      unused_bytes += 3
    }
  }

  var boxes: List<List<u8>> = [box("data", data), index_box(tracks, chunks, longest_run)]
  if index_is_first { boxes.reverse() }
  file = file_of(boxes)
  index_end = if index_is_first { data_start - 12 } else { file.size }
  Generated {
    tracks: copy tracks,
    file,
    data_start,
    data_end: data_start + data.size,
    bytes_needed: plain.bytes_needed(tracks, chunks, index_end),
    unused_bytes,
  }
}
