import ./clock_time { Seconds }
import ./damage { Damage }
import ./excerpt { NothingToPlay }
import ./generated
import ./in_memory
import ./plain

type SmallPiece = Int where 1 <= it <= 40

data Limits {
  narrow_reach: u32 = widening.narrow_reach,
  piece_size: pieces.PieceSize = pieces.piece_size,
}

fn run(file: [u8], limits: Limits, wanted: Excerpt? = none) -> (List<u8>, Report) {
  job = prepare(file.size, in_memory.reader(file), limits.narrow_reach, wanted)
  var output = List<u8>()
  _ = job.write_output(in_memory.reader(file), bytes => output.extend(bytes), limits.piece_size)
  (output, job.report())
}

fn rearranged(file: [u8], limits: Limits = Limits {}) -> List<u8> { run(file, limits).0 }

// Returns a reach that's usually among the chunks, so that some offsets are wide and some aren't.
fn reach_for(made: generated.Generated, from_end: u8) -> u32 {
  u32(max(plain.rearranged(made.tracks).size - from_end % 80, 0))
}

test "the output is the plain version's" (seed: u32, from_end: u8, piece_size: SmallPiece) {
  made = generated.from_seed(seed)
  expect rearranged(made.file) == plain.rearranged(made.tracks)

  narrow_reach = reach_for(made, from_end)
  expect rearranged(made.file, Limits { narrow_reach, piece_size })
    == plain.rearranged(made.tracks, narrow_reach)
}

test "a second run changes nothing" (seed: u32, from_end: u8, piece_size: SmallPiece) {
  made = generated.from_seed(seed)
  limits = Limits { narrow_reach: reach_for(made, from_end), piece_size }
  once = rearranged(made.file, limits)
  expect rearranged(once, limits) == once
}

fn changes_nothing(file: [u8], piece_size: SmallPiece) -> Bool {
  job = prepare(file.size, in_memory.reader(file))
  job.changes_nothing(in_memory.reader(file), piece_size)
}

test "a file is only called finished if the output is the same" (seed: u32, piece: SmallPiece) {
  made = generated.from_seed(seed)
  output = plain.rearranged(made.tracks)
  expect changes_nothing(output, piece)
  expect changes_nothing(made.file, piece) == (made.file == output)

  // These have the output's size, and a few are valid recordings that belong in another order.
  for at, byte in output {
    var file = copy output
    file[at] = byte +% 1
    parsed = plain.parse(file) else continue
    expect changes_nothing(file, piece) == (file == plain.rearranged(parsed.tracks))
  }
}

test "the report counts just the bytes that playback needs" (seed: u32, from_end: u8) {
  made = generated.from_seed(seed)
  (output, report) =
    run(made.file, Limits { narrow_reach: reach_for(made, from_end), piece_size: 64 })
  expect report.before == Startup { bytes_needed: made.bytes_needed, file_size: made.file.size }

  // The output ends with the samples, and all but those that are due at the start can be cut off.
  due = plain.due_at_start(made.tracks)
  due_size = due.sum(timed => made.tracks[timed.track].samples[timed.number].bytes.size)
  data_size = made.tracks.sum(track => track.samples.sum(sample => sample.bytes.size))
  spare = if due.is_empty() { recording.box_header_size + data_size } else { data_size - due_size }
  expect report.after == Startup { bytes_needed: output.size - spare, file_size: output.size }
}

test "the report counts the wide offsets and the unused bytes" (seed: u32, from_end: u8) {
  made = generated.from_seed(seed)
  (output, report) =
    run(made.file, Limits { narrow_reach: reach_for(made, from_end), piece_size: 64 })
  parsed = plain.parse(output) else panic("the output isn't a recording")
  expect report.wide_offsets == parsed.chunks.sum(chunks => chunks.count(chunk => chunk.is_wide))
  expect report.unused_bytes == made.unused_bytes
}

// Adds a read's size to `sizes` if it's in the data box.
fn read_and_count(made: generated.Generated, edit sizes: List<Size>, at: Size, edit into: [u8]) {
  in_memory.read_at(made.file, at, edit into)
  if made.data_start <= at < made.data_end { sizes.push(into.size) }
}

test "samples are read once, and copied in pieces" (seed: u32, piece_size: SmallPiece) {
  made = generated.from_seed(seed)
  var read_sizes = List<Size>(), write_sizes = List<Size>()
  job = prepare(
    made.file.size,
    (at, edit into) => read_and_count(made, edit read_sizes, at, edit into),
  )
  _ = job.write_output(
    (at, edit into) => read_and_count(made, edit read_sizes, at, edit into),
    bytes => write_sizes.push(bytes.size),
    piece_size,
  )

  sample_bytes = made.tracks.sum(track => track.samples.sum(sample => sample.bytes.size))
  expect read_sizes.sum() == sample_bytes
  expect read_sizes.all(size => size <= piece_size)
  expect write_sizes[1..].all(size => size <= piece_size)  // The first write is the header.
}

test "a player finds the same samples in the output" (
  seed: u32,
  from_end: u8,
  piece_size: SmallPiece,
) {
  made = generated.from_seed(seed)
  output = rearranged(made.file, Limits { narrow_reach: reach_for(made, from_end), piece_size })
  expect plain.parse(output)?.tracks == made.tracks
}

// Expects that the file is refused if it breaks FORMAT.md, and is rearranged if it doesn't.
fn expect_right_verdict(file: [u8]) {
  limits = Limits { piece_size: 64 }
  parsed = plain.parse(file)
  once = rearranged(file, limits) catch Damage(_) {
    expect parsed is none
    return
  }

  expect parsed is some(valid) and once == plain.rearranged(valid.tracks)
  expect rearranged(once, limits) == once
}

test "a changed byte is refused, or makes another recording" (seed: u32, place: u16, byte: u8) {
  var file = generated.from_seed(seed).file
  file[place % file.size] = byte
  expect_right_verdict(file)
}

test "each byte that's off by one is refused, or makes another recording" {
  original = generated.from_seed(u32(each(0..8))).file
  for at, byte in original {
    for changed in [byte +% 1, byte -% 1] {
      var file = copy original
      file[at] = changed
      expect_right_verdict(file)
    }
  }
}

test "as many tracks as the format allows" {
  tracks = List.filled_by(255, number => {
    plain.Track { ..plain.track_of_words("a{number} b{number}"), ticks_per_second: number + 1 }
  })

  expect rearranged(plain.rearranged(tracks, reach: 0)) == plain.rearranged(tracks)
}

// Returns none if the excerpt is refused.
fn excerpt_of(file: [u8], wanted: Excerpt, limits: Limits) -> (List<u8>, Report)? {
  run(file, limits, wanted) catch NothingToPlay(_) { return none }
}

test "an excerpt is the plain version's, and a second run changes nothing" (
  seed: u32,
  from_end: u8,
  piece_size: SmallPiece,
) {
  made = generated.from_seed(seed)
  for wanted in generated.excerpts(seed) {
    tracks = plain.excerpt_of(made.tracks, wanted)
    narrow_reach = u32(max(plain.rearranged(tracks).size - from_end % 40, 0))
    limits = Limits { narrow_reach, piece_size }
    result = excerpt_of(made.file, wanted, limits)
    expect (result is none)
      == tracks.all(track => track.kind is :chapters or track.samples.is_empty())

    (output, _) = result else continue
    expect output == plain.rearranged(tracks, narrow_reach)
    expect rearranged(output, limits) == output
  }
}

test "an excerpt's report describes the whole input, and then the excerpt" (seed: u32) {
  made = generated.from_seed(seed)
  limits = Limits { piece_size: 64 }
  for wanted in generated.excerpts(seed) {
    (output, report) = excerpt_of(made.file, wanted, limits) else continue
    expect report == Report {
      before: Startup { bytes_needed: made.bytes_needed, file_size: made.file.size },
      after: run(output, limits).1.before,
      wide_offsets: 0,
      unused_bytes: made.unused_bytes,
      kept: Kept {
        samples: plain.excerpt_of(made.tracks, wanted).sum(track => track.samples.size),
        out_of: made.tracks.sum(track => track.samples.size),
      },
    }
  }
}

test "an excerpt reads only the samples that it keeps" (seed: u32) {
  made = generated.from_seed(seed)
  for wanted in generated.excerpts(seed) {
    var sizes = List<Size>()
    job = prepare(
      made.file.size,
      (at, edit into) => read_and_count(made, edit sizes, at, edit into),
      excerpt: wanted,
    ) catch NothingToPlay(_) {
      continue
    }

    _ = job.write_output(
      (at, edit into) => read_and_count(made, edit sizes, at, edit into),
      _ => {},
      64,
    )
    tracks = plain.excerpt_of(made.tracks, wanted)
    expect sizes.sum() == tracks.sum(track => track.samples.sum(sample => sample.bytes.size))
  }
}

test "excerpts that meet have each sound sample once" (seed: u32) {
  made = generated.from_seed(seed)
  (a, b, c): (Seconds, Seconds, Seconds) = each((1, 2, 4), (0.5, 1.333, 2.75))
  parts = [
    Excerpt { to: a },
    Excerpt { from: a, to: b },
    Excerpt { from: b, to: c },
    Excerpt { from: c },
  ]
  var joined = List.filled(made.tracks.size, List<plain.Sample>())
  for wanted in parts {
    (output, _) = excerpt_of(made.file, wanted, Limits { piece_size: 64 }) else continue
    parsed = plain.parse(output) else panic("the output isn't a recording")
    for number, track in parsed.tracks { joined[number].extend(track.samples) }
  }

  for number, track in made.tracks {
    if track.kind is :sound { expect joined[number] == track.samples }
  }
}
