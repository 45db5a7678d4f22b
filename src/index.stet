// A recording's index, and the body of the box that stores it. FORMAT.md describes each field.
import cursor { Cursor }
import ./damage { Damage }
import ./runs { Count, Runs }

pub const max_tracks = 255
pub const narrow_offset_size = 4
pub const wide_offset_size = 8
const run_size = 8
const entry_fields_size = 29  // A kind, a tick rate, a first tick, and the lengths of five lists.

// A kind is stored as its position in this list.
pub type Kind = sound | picture | chapters
pub type TickRate = u32 where it >= 1

// All that's known of a track's samples, apart from where they are.
pub data Track {
  kind: Kind,
  ticks_per_second: TickRate,
  first_tick: u32,
  durations: Runs,
  sizes: Runs,
}

// Where a track's samples are.
pub data ChunkTable {
  sample_counts: Runs = Runs.new(),
  narrow_offsets: List<u32> = [],
  wide_offsets: List<u64> = [],
}

pub data Entry { track: Track, chunks: ChunkTable }
pub type Index = List<Entry> where it.size <= max_tracks

pub fn ChunkTable.offset_count(self) -> Size { @narrow_offsets.size + @wide_offsets.size }

pub fn ChunkTable.offset(self, chunk: Size) -> u64 {
  require chunk < @offset_count()

  narrow_count = @narrow_offsets.size
  if chunk < narrow_count { @narrow_offsets[chunk] } else { @wide_offsets[chunk - narrow_count] }
}

// Whether each sample has a duration, a size and a chunk, and each chunk has an offset.
pub fn Entry.is_consistent(self) -> Bool {
  @track.durations.size == @track.sizes.size
    and @chunks.sample_counts.total == @track.sizes.size
    and @chunks.sample_counts.size == @chunks.offset_count()
}

pub fn decode(body: [u8]) -> Index fails Damage {
  claim never panics
  claim if succeeds {
    every entry in result { entry.is_consistent() }
  }

  var fields = cursor.new(body), entries = List<Entry>()
  track_count = fields.u8() catch _ { fail Damage.index_cut_short }
  for _ in 0..track_count {
    entry = read_entry(edit fields) catch cursor.Error(_) { fail Damage.index_cut_short }
    if not entry.is_consistent() { fail Damage.tables_disagree }
    entries.push(entry)
  }

  if not fields.is_at_end() { fail Damage.index_too_long }
  entries
}

fn read_entry(edit fields: Cursor) -> Entry {
  kind = Kind.all.get(fields.u8()) else fail Damage.unknown_kind
  ticks_per_second = TickRate.of(fields.be32()) else fail Damage.no_tick_rate
  first_tick = fields.be32()
  durations = read_runs(edit fields)
  sizes = read_runs(edit fields)
  if sizes.runs.any(run => run.value == 0) { fail Damage.empty_sample }

  sample_counts = read_runs(edit fields)
  if sample_counts.runs.any(run => run.value == 0) { fail Damage.empty_chunk }

  // The lists grow as their items are read, so a false count can't claim any memory.
  var chunks = ChunkTable { sample_counts }
  for _ in 0..fields.be32() { chunks.narrow_offsets.push(fields.be32()) }
  for _ in 0..fields.be32() { chunks.wide_offsets.push(fields.be64()) }

  Entry { track: Track { kind, ticks_per_second, first_tick, durations, sizes }, chunks }
}

fn read_runs(edit fields: Cursor) -> Runs {
  var table = Runs.new()
  for _ in 0..fields.be32() {
    count = Count.of(fields.be32()) else fail Damage.empty_run
    if not table.has_room_for(count) { fail Damage.table_too_long }
    table.push(fields.be32(), count)
  }

  table
}

// How many bytes `encode` gives. Offsets can't be chosen until this is known.
pub fn encoded_size(entries: [Entry]) -> Size { 1 + entries.sum(entry => entry.encoded_size()) }

fn Entry.encoded_size(self) -> Size {
  run_count = @track.durations.runs.size + @track.sizes.runs.size + @chunks.sample_counts.runs.size
  entry_fields_size
    + run_size * run_count
    + narrow_offset_size * @chunks.narrow_offsets.size
    + wide_offset_size * @chunks.wide_offsets.size
}

pub fn encode(entries: Index) -> List<u8> {
  require every entry in entries { entry.is_consistent() }
  claim if encoded_size(entries) returns size { result.size == size }

  var body: List<u8> = [u8(entries.size)]
  for at, entry in entries {
    invariant body.size == 1 + entries[..at].sum(done => done.encoded_size())

    put_entry(edit body, entry)
  }

  body
}

fn put_entry(edit body: List<u8>, entry: Entry) {
  require entry.is_consistent()
  claim body.size == old body.size + entry.encoded_size()

  body.push(u8(Int(entry.track.kind)))
  body.put_be32(entry.track.ticks_per_second)
  body.put_be32(entry.track.first_tick)
  put_runs(edit body, entry.track.durations)
  put_runs(edit body, entry.track.sizes)
  put_runs(edit body, entry.chunks.sample_counts)
  put_narrow_offsets(edit body, entry.chunks.narrow_offsets)
  put_wide_offsets(edit body, entry.chunks.wide_offsets)
}

fn put_runs(edit body: List<u8>, table: Runs) {
  claim body.size == old body.size + 4 + run_size * table.runs.size

  body.put_be32(u32(table.runs.size))
  for run in table.runs {
    body.put_be32(run.count)
    body.put_be32(run.value)
  }
}

fn put_narrow_offsets(edit body: List<u8>, offsets: [u32]) {
  claim body.size == old body.size + 4 + narrow_offset_size * offsets.size

  body.put_be32(u32(offsets.size))
  for offset in offsets { body.put_be32(offset) }
}

fn put_wide_offsets(edit body: List<u8>, offsets: [u64]) {
  claim body.size == old body.size + 4 + wide_offset_size * offsets.size

  body.put_be32(u32(offsets.size))
  for offset in offsets { body.put_be64(offset) }
}
