// The whole job, from one recording to another. It uses no ports.
import ./pieces
import ./plan { Plan }
import ./recording
import ./widening

// The command always uses the defaults. Tests shrink them, so that small files reach every case.
pub data Limits {
  narrow_reach: u32 = widening.narrow_reach,
  piece_size: pieces.PieceSize = pieces.piece_size,
}

// The output is written in order, and only once the input's index has passed every check.
pub fn rearrange<E>(
  file_size: Size,
  read_at: fn(Size, edit [u8]) fails E,
  write: fn([u8]) fails E,
  limits: Limits = Limits {},
) {
  input = recording.open(file_size, read_at)
  output = Plan(input.tracks(), limits.narrow_reach)
  write(output.header())
  pieces.copy_samples(input.chunks, output.chunks, limits.piece_size, read_at, write)
}
