// Joins the claims of the plan and the copy, to show that each sample keeps its bytes.
part of rearrange

spec fn are_skipped(job: Job, skipped: [Size]) -> Bool {
  skipped.size == job.input.entries.size and every i in 0..skipped.size {
    skipped[i] == job.input.entries[i].track.bytes_before(job.first_sample(i))
  }
}

// Whether the output has a header of the planned size, and then all the bytes that the copy wrote.
spec fn is_copy(job: Job, skipped: [Size], file: [u8], output: [u8]) -> Bool {
  origins = origins_of(job.output.chunks, job.input.chunks, skipped)
  are_skipped(job, skipped)
    and origins.size == data_size_of(job.output.chunks)
    and output.size == job.output.data_start + origins.size
    and output[job.output.data_start..] == pieces.bytes_at(file, origins)
    and job.input.data_body.end <= file.size
}

proof fn keeps_samples(job: Job, skipped: [Size], file: [u8], output: [u8]) {
  require is_copy(job, skipped, file, output)
  claim every i, entry in job.output.entries {
    has_same_samples(output, entry, file, job.input.entries[i], job.first_sample(i))
  }

  prove every track, entry in job.output.entries {
    has_same_samples(output, entry, file, job.input.entries[track], job.first_sample(track))
  } by {
    source = job.input.entries[track]
    first = job.first_sample(track)
    prove every chunk in 0..entry.chunks.sample_counts.size {
      every source_chunk in 0..source.chunks.sample_counts.size {
        every sample in 0..entry.track.sizes.size {
          if entry.chunks.holds(chunk, sample)
              and source.chunks.holds(source_chunk, first + sample) {
            sample_in(output, entry, chunk, sample) is some(bytes)
              and sample_in(file, source, source_chunk, first + sample) == bytes
          }
        }
      }
    } by {
      keeps_sample(job, skipped, file, output, Place { track, chunk, sample }, source_chunk)
    }
  }
}

proof fn keeps_sample(
  job: Job,
  skipped: [Size],
  file: [u8],
  output: [u8],
  place: Place,
  source_chunk: Int,
) {
  require is_copy(job, skipped, file, output), 0 <= place.track < job.output.entries.size
  require job.output.entries[place.track].chunks.holds(place.chunk, place.sample)

  spec source_sample = job.first_sample(place.track) + place.sample

  require job.input.entries[place.track].chunks.holds(source_chunk, source_sample)

  claim sample_in(output, job.output.entries[place.track], place.chunk, place.sample) is some(bytes)
    and sample_in(file, job.input.entries[place.track], source_chunk, source_sample) == bytes

  entry = job.output.entries[place.track]
  source = job.input.entries[place.track]
  start = entry.sample_start(place.chunk, place.sample)
  source_start = source.sample_start(source_chunk, source_sample)
  first_byte = entry.track.bytes_before(place.sample)
  size = entry.track.bytes_before(place.sample + 1) - first_byte
  origins = origins_of(job.output.chunks, job.input.chunks, skipped)
  sizes_follow_source(entry.track, source.track, job.first_sample(place.track), place.sample)
  sizes_follow_source(entry.track, source.track, job.first_sample(place.track), place.sample + 1)
  is_inside_chunk(source, source_chunk, source_sample)
  sample_is_copied(job, skipped, place)
  sample_is_in_source(job.input.chunks[place.track], source, source_chunk, source_sample)
  span = job.input.chunks[place.track][source_chunk]
  prove span.start <= source_start and source_start + size <= span.end <= file.size
  prove every i in 0..size { output[start + i] == file[source_start + i] } by {
    prove origins[start - job.output.data_start + i] == source_start + i
    prove output[job.output.data_start..][start - job.output.data_start + i] == output[start + i]
  }
}

proof fn sizes_follow_source(track: Track, source: Track, first: Int, count: Int) {
  require track.has_sizes_from(source, first), 0 <= count <= track.sizes.size
  claim track.bytes_before(count) == source.bytes_before(first + count) - source.bytes_before(first)
}

proof fn is_inside_chunk(entry: Entry, chunk: Int, sample: Int) {
  require entry.chunks.holds(chunk, sample)
  claim entry.chunks.start_of(chunk)
    <= entry.sample_start(chunk, sample)
    <= entry.sample_end(chunk, sample)
  claim entry.sample_end(chunk, sample) <= entry.chunks.start_of(chunk) + entry.chunk_size(chunk)
}

// Whether one list has, at `at`, the `size` items that another has at `other_at`.
spec fn is_shared(list: [Int], at: Int, other: [Int], other_at: Int, size: Int) -> Bool {
  0 <= at <= at + size <= list.size
    and 0 <= other_at <= other_at + size <= other.size
    and list[at..at + size] == other[other_at..other_at + size]
}

// The output's side: a sample's place gets the track's bytes that belong to that sample.
proof fn sample_is_copied(job: Job, skipped: [Size], place: Place) {
  require origins_of(job.output.chunks, job.input.chunks, skipped).size
    == data_size_of(job.output.chunks)
  require 0 <= place.track < job.output.entries.size
  require job.output.entries[place.track].chunks.holds(place.chunk, place.sample)

  spec entry = job.output.entries[place.track]
  claim is_shared(
    origins_of(job.output.chunks, job.input.chunks, skipped),
    entry.sample_start(place.chunk, place.sample) - job.output.data_start,
    offsets_of(place.track, job.input.chunks, skipped),
    entry.track.bytes_before(place.sample),
    entry.track.bytes_before(place.sample + 1) - entry.track.bytes_before(place.sample),
  )

  order = job.output.chunks
  i = plan.position_of(order, place.track, place.chunk)
  plan.is_in_its_chunk(job.output, place, i)
  plan.is_indexed(job.output, i, place.track, place.chunk)
  is_inside_chunk(entry, place.chunk, place.sample)
  bytes_follow_samples(order, job.output.entries.map(each => each.track), i, place.track)
  runs.values_are_positive(entry.track.sizes.runs)
  prove entry.track.bytes_before(place.sample + 1) > entry.track.bytes_before(place.sample)
  chunk_is_copied(order, job.input.chunks, skipped, i)
}

proof fn bytes_follow_samples(order: [Chunk], tracks: [Track], count: Int, track: Int) {
  require interleave.is_start_of_merge(order, tracks),
    0 <= count <= order.size,
    0 <= track < tracks.size
  decreases count
  claim bytes_in(order[..count], track)
    == tracks[track].bytes_before(samples_in(order[..count], track))

  if count > 0 {
    bytes_follow_samples(order, tracks, count - 1, track)
    plan.each_may_follow(order, tracks, count - 1)
  }
}

proof fn nothing_is_added(order: [Chunk], sources: [List<Span>], skipped: [Size]) {
  claim origins_of(order, sources, skipped).size <= data_size_of(order)

  if order.size > 0 { nothing_is_added(order[..order.size - 1], sources, skipped) }
}

proof fn chunk_is_copied(order: [Chunk], sources: [List<Span>], skipped: [Size], i: Int) {
  require origins_of(order, sources, skipped).size == data_size_of(order), 0 <= i < order.size
  require order[i].track < sources.size, order[i].size > 0
  claim is_shared(
    origins_of(order, sources, skipped),
    data_size_of(order[..i]),
    offsets_of(order[i].track, sources, skipped),
    bytes_in(order[..i], order[i].track),
    order[i].size,
  )

  earlier = order[..order.size - 1]
  nothing_is_added(earlier, sources, skipped)
  if i < earlier.size { chunk_is_copied(earlier, sources, skipped, i) }
}

// The input's side: the track's bytes that belong to a sample are where the old index says.
proof fn sample_is_in_source(spans: [Span], entry: Entry, chunk: Int, sample: Int) {
  require recording.are_chunks_of(spans, entry), entry.chunks.holds(chunk, sample)

  spec start = entry.track.bytes_before(sample)
  spec end = entry.track.bytes_before(sample + 1)
  claim start <= end <= offsets_in(spans).size
    and offsets_in(spans)[start..end]
      == range_list(entry.sample_start(chunk, sample), entry.sample_end(chunk, sample))

  is_inside_chunk(entry, chunk, sample)
  spans_follow_samples(spans, entry, chunk)
  span_is_in_offsets(spans, chunk)
}

spec fn total_size(spans: [Span]) -> Int { spans.sum(span => span.end - span.start) }

proof fn spans_follow_samples(spans: [Span], entry: Entry, count: Int) {
  require recording.are_chunks_of(spans, entry), 0 <= count <= spans.size
  decreases count
  claim total_size(spans[..count]) == entry.track.bytes_before(entry.chunks.first_sample(count))

  if count > 0 { spans_follow_samples(spans, entry, count - 1) }
}

proof fn span_is_in_offsets(spans: [Span], i: Int) {
  require 0 <= i < spans.size
  claim is_shared(
    offsets_in(spans),
    total_size(spans[..i]),
    range_list(spans[i].start, spans[i].end),
    0,
    spans[i].end - spans[i].start,
  )

  if i > 0 { span_is_in_offsets(spans[1..], i - 1) }
}
