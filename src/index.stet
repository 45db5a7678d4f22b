// A recording's index, and the body of the box that stores it. FORMAT.md describes each field.
import cursor { Cursor }
import ./damage { Damage }
import ./runs { Count, Run, Runs, expand, sum_first }

pub const max_tracks = 255
pub const narrow_offset_size = 4
pub const wide_offset_size = 8
const run_size = 8
const entry_fields_size = 29  // A kind, a tick rate, a first tick, and the lengths of five lists.

// A kind is stored as its position in this list.
pub type Kind = sound | picture | chapters
pub type TickRate = u32 where it >= 1

// All that's known of a track's samples, apart from where they are.
pub data Track {
  kind: Kind,
  ticks_per_second: TickRate,
  first_tick: u32,
  durations: Runs,
  sizes: Runs,
}

// Where a track's samples are.
pub data ChunkTable {
  sample_counts: Runs = Runs.new(),
  narrow_offsets: List<u32> = [],
  wide_offsets: List<u64> = [],
}

pub data Entry { track: Track, chunks: ChunkTable }
pub type Index = List<Entry> where it.size <= max_tracks

pub fn ChunkTable.offset_count(self) -> Size { @narrow_offsets.size + @wide_offsets.size }

pub fn ChunkTable.offset(self, chunk: Size) -> u64 {
  require chunk < @offset_count()
  claim result == @start_of(chunk)

  narrow_count = @narrow_offsets.size
  if chunk < narrow_count { @narrow_offsets[chunk] } else { @wide_offsets[chunk - narrow_count] }
}

// Whether each sample has a duration, a size and a chunk, and each chunk has an offset.
pub fn Entry.is_consistent(self) -> Bool {
  @track.durations.size == @track.sizes.size
    and @chunks.sample_counts.total == @track.sizes.size
    and @chunks.sample_counts.size == @chunks.offset_count()
}

// What FORMAT.md says that the tables mean. Samples and chunks are numbered within their track.

// The total size of the samples before this one.
pub spec fn Track.bytes_before(self, sample: Int) -> Int { sum_first(expand(@sizes.runs), sample) }

// Whether its sizes are those of another track's samples, from that one's number `first` on.
pub spec fn Track.has_sizes_from(self, other: Track, first: Int) -> Bool {
  0 <= first <= first + @sizes.size <= other.sizes.size
    and expand(@sizes.runs) == expand(other.sizes.runs)[first..first + @sizes.size]
}

pub spec fn Track.has_sound_or_picture(self) -> Bool {
  @kind is :sound | :picture and @sizes.size > 0
}

pub spec fn ChunkTable.first_sample(self, chunk: Int) -> Int {
  sum_first(expand(@sample_counts.runs), chunk)
}

pub spec fn ChunkTable.starts(self) -> [Int] {
  @narrow_offsets.map(offset => Int(offset)) + @wide_offsets.map(offset => Int(offset))
}

pub spec fn ChunkTable.start_of(self, chunk: Int) -> Int { @starts().get(chunk) else 0 }

pub spec fn Entry.chunk_size(self, chunk: Int) -> Int {
  @track.bytes_before(@chunks.first_sample(chunk + 1))
    - @track.bytes_before(@chunks.first_sample(chunk))
}

pub spec fn ChunkTable.holds(self, chunk: Int, sample: Int) -> Bool {
  0 <= chunk < @sample_counts.size and @first_sample(chunk) <= sample < @first_sample(chunk + 1)
}

// Where a sample of this chunk starts in the file.
pub spec fn Entry.sample_start(self, chunk: Int, sample: Int) -> Int {
  @chunks.start_of(chunk)
    + @track.bytes_before(sample)
    - @track.bytes_before(@chunks.first_sample(chunk))
}

pub spec fn Entry.sample_end(self, chunk: Int, sample: Int) -> Int {
  @sample_start(chunk, sample + 1)
}

// Whether FORMAT.md allows the entry: it's consistent, and no sample or chunk is empty.
pub spec fn Entry.is_valid(self) -> Bool {
  @is_consistent() and @track.sizes.has_no_zero() and @chunks.sample_counts.has_no_zero()
}

pub spec fn is_valid(entries: [Entry]) -> Bool {
  every entry in entries { entry.is_valid() }
}

// Each sample is in a chunk, so a claim about the samples of every chunk leaves none out.
pub proof fn has_a_chunk(entry: Entry, sample: Int) {
  require entry.is_valid(), 0 <= sample < entry.track.sizes.size
  claim any chunk in 0..entry.chunks.sample_counts.size { entry.chunks.holds(chunk, sample) }

  prove every count in 0..=entry.chunks.sample_counts.size {
    entry.chunks.first_sample(count) <= sample
      or any chunk in 0..count { entry.chunks.holds(chunk, sample) }
  }
}

// The bytes that FORMAT.md gives an index, and each of its parts. A part's writer claims to append
// those. Its reader claims that if they come next, it returns the same value and moves past them.
pub spec fn index_bytes(entries: [Entry]) -> List<u8> {
  big_endian_bytes(entries.size, 1) + entries.flat_map(entry_bytes)
}

spec fn entry_bytes(entry: Entry) -> List<u8> {
  track_bytes(entry.track) + chunks_bytes(entry.chunks)
}

spec fn track_bytes(track: Track) -> List<u8> {
  big_endian_bytes(Int(track.kind), 1)
    + narrow_bytes(track.ticks_per_second)
    + narrow_bytes(track.first_tick)
    + runs_bytes(track.durations.runs)
    + runs_bytes(track.sizes.runs)
}

spec fn chunks_bytes(chunks: ChunkTable) -> List<u8> {
  runs_bytes(chunks.sample_counts.runs)
    + narrow_list_bytes(chunks.narrow_offsets)
    + wide_list_bytes(chunks.wide_offsets)
}

spec fn runs_bytes(runs: [Run]) -> List<u8> {
  big_endian_bytes(runs.size, 4) + runs.flat_map(run_bytes)
}

spec fn run_bytes(run: Run) -> List<u8> { narrow_bytes(run.count) + narrow_bytes(run.value) }

spec fn narrow_list_bytes(offsets: [u32]) -> List<u8> {
  big_endian_bytes(offsets.size, 4) + offsets.flat_map(narrow_bytes)
}

spec fn wide_list_bytes(offsets: [u64]) -> List<u8> {
  big_endian_bytes(offsets.size, 4) + offsets.flat_map(wide_bytes)
}

spec fn narrow_bytes(number: u32) -> List<u8> { big_endian_bytes(number, 4) }

spec fn wide_bytes(number: u64) -> List<u8> { big_endian_bytes(number, 8) }

// An index that's written is read back as the same index.
pub proof fn reads_back(entries: Index) {
  require is_valid(entries)
  claim decode(encode(entries)) == entries
}

pub fn decode(body: [u8]) -> Index fails Damage {
  claim never panics
  claim if succeeds { is_valid(result) }
  claim every written: Index {
    if is_valid(written) and body == index_bytes(written) { succeeds and result == written }
  }

  var fields = cursor.new(body), entries = List<Entry>()
  track_count = fields.u8() catch _ { fail Damage.index_cut_short }
  for i in 0..track_count {
    invariant is_valid(entries)
    invariant every written: Index {
      if is_valid(written) and body == index_bytes(written) {
        track_count == written.size
          and entries == written[..i]
          and fields.rest == written[i..].flat_map(entry_bytes)
      }
    }

    entry = read_entry(edit fields) catch cursor.Error(_) { fail Damage.index_cut_short }
    if not entry.is_consistent() { fail Damage.tables_disagree }
    entries.push(entry)
  }

  if not fields.is_at_end() { fail Damage.index_too_long }
  entries
}

fn read_entry(edit fields: Cursor) -> Entry {
  claim if succeeds {
    result.track.sizes.has_no_zero() and result.chunks.sample_counts.has_no_zero()
  }

  claim every entry: Entry {
    if entry.is_valid() and (old fields.rest).starts_with(entry_bytes(entry)) {
      succeeds and result == entry and old fields.rest == entry_bytes(entry) + fields.rest
    }
  }

  track = read_track(edit fields)
  Entry { track, chunks: read_chunks(edit fields) }
}

fn read_track(edit fields: Cursor) -> Track {
  claim if succeeds { result.sizes.has_no_zero() }
  claim every track: Track {
    if track.sizes.has_no_zero() and (old fields.rest).starts_with(track_bytes(track)) {
      succeeds and result == track and old fields.rest == track_bytes(track) + fields.rest
    }
  }

  kind = Kind.all.get(fields.u8()) else fail Damage.unknown_kind
  ticks_per_second = TickRate.of(fields.be32()) else fail Damage.no_tick_rate
  first_tick = fields.be32()
  durations = read_runs(edit fields)
  sizes = read_runs(edit fields)
  if not sizes.has_no_zero() { fail Damage.empty_sample }
  Track { kind, ticks_per_second, first_tick, durations, sizes }
}

fn read_chunks(edit fields: Cursor) -> ChunkTable {
  claim if succeeds { result.sample_counts.has_no_zero() }
  claim every chunks: ChunkTable {
    if chunks.sample_counts.has_no_zero()
        and chunks.narrow_offsets.size + chunks.wide_offsets.size <= runs.max_size
        and (old fields.rest).starts_with(chunks_bytes(chunks)) {
      succeeds and result == chunks and old fields.rest == chunks_bytes(chunks) + fields.rest
    }
  }

  sample_counts = read_runs(edit fields)
  if not sample_counts.has_no_zero() { fail Damage.empty_chunk }
  narrow_offsets = read_narrow_offsets(edit fields)
  ChunkTable { sample_counts, narrow_offsets, wide_offsets: read_wide_offsets(edit fields) }
}

// This and the next two grow their lists as items are read, and reserve nothing for the count. A
// false count can still take about as much memory as the rest of the index box, which is read as
// items.
fn read_runs(edit fields: Cursor) -> Runs {
  claim every written: Runs {
    if (old fields.rest).starts_with(runs_bytes(written.runs)) {
      succeeds and result == written and old fields.rest == runs_bytes(written.runs) + fields.rest
    }
  }

  var table = Runs.new()
  run_count = fields.be32()
  for i in 0..run_count {
    invariant every written: Runs {
      if (old fields.rest).starts_with(runs_bytes(written.runs)) {
        run_count == written.runs.size
          and table.runs == written.runs[..i]
          and old fields.rest
            == narrow_bytes(run_count) + written.runs[..i].flat_map(run_bytes) + fields.rest
      }
    }

    prove every written: Runs {
      if (old fields.rest).starts_with(runs_bytes(written.runs)) {
        fields.rest.starts_with(run_bytes(written.runs[i]))
          and table.has_room_for(written.runs[i].count)
      }
    } by {
      runs.size_grows(written.runs, i + 1)
    }

    read_run(edit fields, edit table)
  }

  table
}

fn read_run(edit fields: Cursor, edit table: Runs) {
  claim every run: Run {
    if (old fields.rest).starts_with(run_bytes(run))
        and (old table).has_room_for(run.count)
        and (old table).runs.last()?.value != run.value {
      succeeds
        and table.runs == old table.runs + [run]
        and old fields.rest == run_bytes(run) + fields.rest
    }
  }

  count = Count.of(fields.be32()) else fail Damage.empty_run
  if not table.has_room_for(count) { fail Damage.table_too_long }
  table.push(fields.be32(), count)
}

fn read_narrow_offsets(edit fields: Cursor) -> List<u32> {
  claim every written: List<u32> {
    if written.size <= runs.max_size and (old fields.rest).starts_with(narrow_list_bytes(written)) {
      succeeds and result == written and old fields.rest == narrow_list_bytes(written) + fields.rest
    }
  }

  var offsets = List<u32>()
  count = fields.be32()
  for i in 0..count {
    invariant every written: List<u32> {
      if written.size <= runs.max_size
          and (old fields.rest).starts_with(narrow_list_bytes(written)) {
        count == written.size
          and offsets == written[..i]
          and old fields.rest
            == narrow_bytes(count) + written[..i].flat_map(narrow_bytes) + fields.rest
      }
    }

    offsets.push(fields.be32())
  }

  offsets
}

fn read_wide_offsets(edit fields: Cursor) -> List<u64> {
  claim every written: List<u64> {
    if written.size <= runs.max_size and (old fields.rest).starts_with(wide_list_bytes(written)) {
      succeeds and result == written and old fields.rest == wide_list_bytes(written) + fields.rest
    }
  }

  var offsets = List<u64>()
  count = fields.be32()
  for i in 0..count {
    invariant every written: List<u64> {
      if written.size <= runs.max_size and (old fields.rest).starts_with(wide_list_bytes(written)) {
        count == written.size
          and offsets == written[..i]
          and old fields.rest
            == narrow_bytes(count) + written[..i].flat_map(wide_bytes) + fields.rest
      }
    }

    offsets.push(fields.be64())
  }

  offsets
}

// The size of the index box's body.
pub spec fn body_size_of(entries: [Entry]) -> Int { 1 + entries.sum(entry => entry.size()) }

pub spec fn Entry.size(self) -> Int {
  29
    + 8 * (@track.durations.runs.size + @track.sizes.runs.size + @chunks.sample_counts.runs.size)
    + 4 * @chunks.narrow_offsets.size
    + 8 * @chunks.wide_offsets.size
}

// How many bytes `encode` gives. Offsets can't be chosen until this is known.
pub fn encoded_size(entries: [Entry]) -> Size {
  claim result == body_size_of(entries)

  1 + entries.sum(entry => entry.encoded_size())
}

fn Entry.encoded_size(self) -> Size {
  claim result == @size()

  run_count = @track.durations.runs.size + @track.sizes.runs.size + @chunks.sample_counts.runs.size
  entry_fields_size
    + run_size * run_count
    + narrow_offset_size * @chunks.narrow_offsets.size
    + wide_offset_size * @chunks.wide_offsets.size
}

pub fn encode(entries: Index) -> List<u8> {
  require every entry in entries { entry.is_consistent() }
  claim result.size == body_size_of(entries)
  claim result == index_bytes(entries)

  var body: List<u8> = [u8(entries.size)]
  for at, entry in entries {
    invariant body == big_endian_bytes(entries.size, 1) + entries[..at].flat_map(entry_bytes)

    put_entry(edit body, entry)
  }

  body
}

fn put_entry(edit body: List<u8>, entry: Entry) {
  require entry.is_consistent()
  claim body.size == old body.size + entry.size()
  claim body == old body + entry_bytes(entry)

  body.push(u8(Int(entry.track.kind)))
  body.put_be32(entry.track.ticks_per_second)
  body.put_be32(entry.track.first_tick)
  put_runs(edit body, entry.track.durations)
  put_runs(edit body, entry.track.sizes)
  put_runs(edit body, entry.chunks.sample_counts)
  put_narrow_offsets(edit body, entry.chunks.narrow_offsets)
  put_wide_offsets(edit body, entry.chunks.wide_offsets)
}

fn put_runs(edit body: List<u8>, table: Runs) {
  claim body.size == old body.size + 4 + run_size * table.runs.size
  claim body == old body + runs_bytes(table.runs)

  body.put_be32(u32(table.runs.size))
  for i, run in table.runs {
    invariant body
      == old body + big_endian_bytes(table.runs.size, 4) + table.runs[..i].flat_map(run_bytes)

    body.put_be32(run.count)
    body.put_be32(run.value)
  }
}

fn put_narrow_offsets(edit body: List<u8>, offsets: [u32]) {
  claim body.size == old body.size + 4 + narrow_offset_size * offsets.size
  claim body == old body + narrow_list_bytes(offsets)

  body.put_be32(u32(offsets.size))
  for offset in offsets { body.put_be32(offset) }
}

fn put_wide_offsets(edit body: List<u8>, offsets: [u64]) {
  claim body.size == old body.size + 4 + wide_offset_size * offsets.size
  claim body == old body + wide_list_bytes(offsets)

  body.put_be32(u32(offsets.size))
  for offset in offsets { body.put_be64(offset) }
}
