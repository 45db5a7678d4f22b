// The whole job, from one recording to another. It uses no ports.
import ./pieces
import ./plan { Plan }
import ./playback
import ./recording
import ./transcript { Transcript }
import ./widening

// The command always uses the defaults. Tests shrink them, so that small files reach every case.
pub data Limits {
  narrow_reach: u32 = widening.narrow_reach,
  piece_size: pieces.PieceSize = pieces.piece_size,
}

// How much of a file has to be downloaded before it can play.
pub data Startup { bytes_needed: Size, file_size: Size }

pub data Report {
  before: Startup,
  after: Startup,
  wide_offsets: Size,
  unused_bytes: Size,  // Those in the input's data box that belong to no sample.
}

// The output is written in order, and only once the input's index has passed every check.
pub fn rearrange<E>(
  file_size: Size,
  read_at: fn(Size, edit [u8]) fails E,
  write: fn([u8]) fails E,
  limits: Limits = Limits {},
) -> Report {
  input = recording.open(file_size, read_at)
  output = Plan(input.tracks(), limits.narrow_reach)
  var transcript = Transcript.new()
  transcript.write(output.header(), write)
  pieces.copy_samples(
    input.chunks,
    output.chunks,
    limits.piece_size,
    edit transcript,
    read_at,
    write,
  )

  Report {
    before: Startup {
      bytes_needed: playback.bytes_needed(input.entries, input.index_body.end),
      file_size,
    },
    after: Startup {
      bytes_needed: playback.bytes_needed(output.entries, output.index_end()),
      file_size: output.data_start + output.data_size(),
    },
    wide_offsets: output.entries.sum(entry => entry.chunks.wide_offsets.size),
    unused_bytes: input.data_body.size() - output.data_size(),
  }
}

pub fn Report.lines(self) -> List<Text> {
  var lines: List<Text> = ["before: {@before.describe()}", "after:  {@after.describe()}"]
  if @wide_offsets > 0 { lines.push("wide offsets: {@wide_offsets}") }
  if @unused_bytes > 0 { lines.push("unused bytes left out: {@unused_bytes}") }
  lines
}

fn Startup.describe(self) -> Text {
  "playback starts after {@bytes_needed} of {@file_size} bytes"
}
