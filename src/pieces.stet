// Copies the samples into their new order, one piece of the output at a time.
//
// Interleaved chunks are tiny, so reading each by itself would take a system call for every few
// hundred bytes. Instead, a piece's parts are sorted by where they are in the input, and neighbors
// are read together. That's usually one read for each track, and no byte is ever read twice.
import ./interleave { Chunk }
import ./recording { Span }

pub const piece_size: PieceSize = 256 << 10

pub type PieceSize = Size where it >= 1

// Some bytes of the input, and where they go in the piece.
data Part { from: Span, to: Size }

// The bytes of one track that haven't been copied yet.
type Source {
  chunks: [Span],
  used: Size = 0,  // How many bytes of the first chunk have been.
}

// `sources` has each track's chunks in the input, and `order` has the chunks of the output.
pub fn copy_samples<E>(
  sources: [List<Span>],
  order: [Chunk],
  max_piece_size: PieceSize,
  read_at: fn(Size, edit [u8]) fails E,
  write: fn([u8]) fails E,
) {
  var unread = sources.map(chunks => Source { chunks })
  var piece = Piece.new(max_piece_size)
  for chunk in order {
    var left = chunk.size
    while left > 0 {
      from = unread[chunk.track].next(min(left, piece.room()))
      piece.add(from)
      left -= from.size()
      if piece.room() == 0 { piece.flush(read_at, write) }
    }
  }

  if piece.size > 0 { piece.flush(read_at, write) }
}

// Takes the track's next bytes, stopping early at the end of an input chunk.
fn Source.next(edit self, max_size: Size) -> Span {
  chunk = @chunks.first() else panic("the plan has more bytes than the track")
  start = chunk.start + @used
  end = min(start + max_size, chunk.end)
  @used += end - start
  if end == chunk.end { self = Source { chunks: @chunks[1..] } }
  Span { start, end }
}

type Piece {
  parts: List<Part> = [],
  size: Size = 0,  // The total size of the parts.
  input: List<u8>,
  output: List<u8>,
}

fn Piece.new(capacity: PieceSize) -> Piece {
  Piece { input: List.filled(capacity, u8(0)), output: List.filled(capacity, u8(0)) }
}

fn Piece.room(self) -> Size { @output.size - @size }

fn Piece.add(edit self, from: Span) {
  @parts.push(Part { from, to: @size })
  @size += from.size()
}

// Reads the parts, writes them out in the order that they were added, and empties the piece.
fn Piece.flush<E>(edit self, read_at: fn(Size, edit [u8]) fails E, write: fn([u8]) fails E) {
  @parts.sort_by_int(part => part.from.start)
  var done = 0
  while done < @parts.size {
    parts = leading_neighbors(@parts[done..])
    start = parts[0].from.start
    read_at(start, edit @input[..parts[parts.size - 1].from.end - start])
    for part in parts {
      bytes = @input[part.from.start - start..part.from.end - start]
      @output[part.to..part.to + bytes.size].copy_from(bytes)
    }

    done += parts.size
  }

  write(@output[..@size])
  @parts.clear()
  @size = 0
}

// Returns the first part, and those that follow it in the input without a gap.
fn leading_neighbors(parts: [Part]) -> [Part] {
  var count = 1
  while count < parts.size and parts[count].from.start == parts[count - 1].from.end { count += 1 }
  parts[..count]
}
