// The whole job, from one recording to another. It uses no ports.
part proofs/rearrange

import ./excerpt { Excerpt, Selection }
import ./index { Entry, Track }
import ./interleave { Chunk, samples_in, data_size_of }
import ./pieces { bytes_in, offsets_in, offsets_of, origins_of }
import ./plan { Place, Plan }
import ./playback { can_start }
import ./recording { Recording, Span }
import ./runs { expand }
import ./transcript { Transcript }
import ./widening

// How much of a file has to be downloaded before it can play.
pub data Startup { bytes_needed: Size, file_size: Size }

// How many of the input's samples an excerpt has.
pub data Kept { samples: Size, out_of: Size }

pub data Report {
  before: Startup,
  after: Startup,
  wide_offsets: Size,
  unused_bytes: Size,  // Those in the input's data box that belong to no sample.
  kept: Kept?,
}

// An input whose index has passed every check, and the plan for its output.
pub type Job {
  input: Recording,
  selection: Selection?,  // This is none unless the output is an excerpt.
  output: Plan,
}
  // The output has the input's tracks, with each sample's size and time, or else just what the
  // rules for an excerpt make of them.
  claim @output.entries.size == @input.entries.size
  claim every i, entry in @output.entries {
    if @selection is some(selection) {
      selection.gives(i, @input.entries[i].track, entry.track)
    } else {
      entry.track == @input.entries[i].track
    }
  }

  claim if @selection is some(selection) {
    selection.is_from(@input.entries)
      and any entry in @output.entries { entry.track.has_sound_or_picture() }
  }

// The command always uses the default reach, and the default size of a piece below. Tests shrink
// them, so that small files reach every case.
pub fn prepare<E>(
  file_size: Size,
  read_at: fn(Size, edit [u8]) fails E,
  narrow_reach: u32 = widening.narrow_reach,
  excerpt: Excerpt? = none,
) -> Job {
  claim if succeeds {
    result.input.file_size == file_size and result.selection?.excerpt == excerpt
  }

  claim if succeeds { Plan.new returned _ }  // Main's claims about signals and saves rely on this.

  input = recording.open(file_size, read_at)
  selection = excerpt?.select(input.entries)
  tracks = selection?.cut_tracks(input.entries) else input.tracks()
  output = Plan(tracks, narrow_reach)
  Job { input, selection, output }
}

// The sample of one of the input's tracks at which the output's track starts.
spec fn Job.first_sample(self, track: Int) -> Int {
  if @selection is some(selection) and selection.kept.get(track) is some(kept) {
    kept.first
  } else {
    0
  }
}

// Whether each of a's samples has the same bytes as b's that's `first` further on, where each
// file's index says that they are.
spec fn has_same_samples(a: [u8], a_entry: Entry, b: [u8], b_entry: Entry, first: Int) -> Bool {
  every a_chunk in 0..a_entry.chunks.sample_counts.size {
    every b_chunk in 0..b_entry.chunks.sample_counts.size {
      every sample in 0..a_entry.track.sizes.size {
        if a_entry.chunks.holds(a_chunk, sample) and b_entry.chunks.holds(b_chunk, first + sample) {
          sample_in(a, a_entry, a_chunk, sample) is some(bytes)
            and sample_in(b, b_entry, b_chunk, first + sample) == bytes
        }
      }
    }
  }
}

spec fn sample_in(file: [u8], entry: Entry, chunk: Int, sample: Int) -> [u8]? {
  start = entry.sample_start(chunk, sample)
  end = entry.sample_end(chunk, sample)
  if 0 <= start <= end <= file.size { file[start..end] } else { none }
}

// The output is written in order.
pub fn Job.write_output<E>(
  self,
  read_at: fn(Size, edit [u8]) fails E,
  write: fn([u8]) fails E,
  piece_size: pieces.PieceSize = pieces.piece_size,
) -> Transcript {
  // Whatever file the reads came from, the output is the new index and then a data box with the
  // samples that it lists.
  claim every file: List<u8> {
    if succeeds and result.agrees_with(file) and @input.data_body.end <= file.size {
      result.written.starts_with(plan.header_bytes(@output.entries, data_size_of(@output.chunks)))
        and result.written.size == @output.data_start + data_size_of(@output.chunks)
        and every i, entry in @output.entries {
          has_same_samples(result.written, entry, file, @input.entries[i], @first_sample(i))
        }
    }
  }

  var transcript = Transcript.new()
  header = @output.header()
  transcript.write(header, write)
  skipped = @skipped_bytes()
  pieces.copy_samples(
    @input.chunks,
    skipped,
    @output.chunks,
    piece_size,
    edit transcript,
    read_at,
    write,
  )
  prove every file: List<u8> {
    if transcript.agrees_with(file) and @input.data_body.end <= file.size {
      every i, entry in @output.entries {
        has_same_samples(transcript.written, entry, file, @input.entries[i], @first_sample(i))
      }
    }
  } by {
    keeps_samples(self, skipped, file, transcript.written)
  }

  transcript
}

// Whether the input already has the very bytes of the output. No sample has to be read: a file that
// starts with the new index has each one where that puts it, and they fill its data box.
pub fn Job.changes_nothing<E>(
  self,
  read_at: fn(Size, edit [u8]) fails E,
  piece_size: pieces.PieceSize = pieces.piece_size,
) -> Bool {
  if @input.file_size != @output.data_start + @output.data_size() { return false }

  var at = 0
  for expected in @output.header().chunks(piece_size) {
    var found = List.filled(expected.size, u8(0))
    read_at(at, edit found)
    if found != expected { return false }
    at += expected.size
  }

  true
}

// Returns how many of each track's bytes come before the output's first sample.
fn Job.skipped_bytes(self) -> List<Size> {
  claim are_skipped(self, result)

  selection = @selection else return List.filled(@input.entries.size, 0)
  List.filled_by(@input.entries.size, i => {
    Int(@input.entries[i].track.sizes.sum_before(selection.kept[i].first))
  })
}

pub fn Job.report(self) -> Report {
  claim result.before.is_right_for(@input.entries, @input.index_body.end)
  claim result.after.is_right_for(@output.entries, 8 + 12 + index.body_size_of(@output.entries))
  claim result.before.file_size == @input.file_size
    and result.after.file_size == @output.data_start + data_size_of(@output.chunks)
  claim result.wide_offsets == plan.wide_count(@output.entries)

  sample_bytes = @input.entries.sum(entry => Int(entry.track.sizes.total))
  kept = Kept { samples: sample_count(@output.entries), out_of: sample_count(@input.entries) }
  Report {
    before: Startup {
      bytes_needed: playback.bytes_needed(@input.entries, @input.index_body.end),
      file_size: @input.file_size,
    },
    after: Startup {
      bytes_needed: playback.bytes_needed(@output.entries, @output.index_end()),
      file_size: @output.data_start + @output.data_size(),
    },
    wide_offsets: @output.entries.sum(entry => entry.chunks.wide_offsets.size),
    unused_bytes: @input.data_body.size() - sample_bytes,
    kept: if @selection is none { none } else { kept },
  }
}

fn sample_count(entries: [Entry]) -> Size { entries.sum(entry => Int(entry.track.sizes.size)) }

spec fn Startup.is_right_for(self, entries: [Entry], index_end: Int) -> Bool {
  can_start(entries, index_end, @bytes_needed)
    and not can_start(entries, index_end, @bytes_needed - 1)
}

pub fn Report.lines(self) -> List<Text> {
  var lines: List<Text> = ["before: {@before.describe()}", "after:  {@after.describe()}"]
  if @wide_offsets > 0 { lines.push("wide offsets: {@wide_offsets}") }
  if @unused_bytes > 0 { lines.push("unused bytes left out: {@unused_bytes}") }
  if @kept is some(kept) {
    lines.push("excerpt: kept {kept.samples} of {kept.out_of} samples")
  }

  lines
}

fn Startup.describe(self) -> Text {
  "playback starts after {@bytes_needed} of {@file_size} bytes"
}
