// Copies the samples into their new order, one piece of the output at a time.
//
// A piece may have many parts: half a second of a track can be small, and the input may have a
// chunk for every sample. So that each part doesn't take a system call, they're sorted by where
// they are in the input, and neighbors are read together. That's usually one read for each track,
// and no byte is ever read twice.
part proofs/pieces

import ./interleave { Chunk }
import ./recording { Span }
import ./transcript { Transcript }

pub const piece_size: PieceSize = 256 << 10

pub type PieceSize = Size where it >= 1

// Some bytes of the input, and where they go in the piece.
data Part { from: Span, to: Size }

// The bytes of one track that haven't been copied yet.
type Source {
  chunks: [Span],
  used: Size = 0,  // How many bytes of the first chunk have been.
}

// The offset of each byte in these spans, in order.
pub spec fn offsets_in(spans: [Span]) -> [Int] {
  first = spans.first() else return []
  range_list(first.start, first.end) + offsets_in(spans[1..])
}

// How many of a track's bytes the chunks hold.
pub spec fn bytes_in(chunks: [Chunk], track: Int) -> Int {
  claim result >= 0

  chunks.sum(chunk => if chunk.track == track { chunk.size } else { 0 })
}

// The offset of each of a track's bytes, apart from those at its start that are skipped.
pub spec fn offsets_of(track: Int, sources: [List<Span>], skipped: [Size]) -> [Int] {
  offsets = offsets_in(sources.get(track) else [])
  offsets[min(skipped.get(track) else 0, offsets.size)..]
}

// Where in the input each byte of the output's chunks comes from. A chunk has its track's next
// bytes.
pub spec fn origins_of(order: [Chunk], sources: [List<Span>], skipped: [Size]) -> [Int] {
  last = order.last() else return []
  earlier = order[..order.size - 1]
  offsets = offsets_of(last.track, sources, skipped)
  start = min(bytes_in(earlier, last.track), offsets.size)
  origins_of(earlier, sources, skipped) + offsets[start..min(start + last.size, offsets.size)]
}

pub spec fn byte_at(file: [u8], offset: Int) -> u8 { file.get(offset) else 0 }

pub spec fn bytes_at(file: [u8], offsets: [Int]) -> [u8] {
  offsets.map(offset => byte_at(file, offset))
}

// `sources` has each track's chunks in the input, and `skipped` has how many of its first bytes to
// leave unread. `order` has the chunks of the output.
pub fn copy_samples<E>(
  sources: [List<Span>],
  skipped: [Size],
  order: [Chunk],
  max_piece_size: PieceSize,
  edit transcript: Transcript,
  read_at: fn(Size, edit [u8]) fails E,
  write: fn([u8]) fails E,
) {
  claim every file: List<u8> {
    if succeeds and transcript.agrees_with(file) {
      transcript.written
        == old transcript.written + bytes_at(file, origins_of(order, sources, skipped))
    }
  }

  claim if succeeds {
    origins_of(order, sources, skipped).size == interleave.data_size_of(order)
  }

  claim before Transcript.read(_, _, into, _) { into.size <= max_piece_size }
  claim before Transcript.write(_, bytes, _) { bytes.size <= max_piece_size }

  var unread = List.filled_by(sources.size, track => Source.new(sources[track], skipped[track]))
  var piece = Piece.new(max_piece_size)
  for i, chunk in order {
    invariant every track in 0..sources.size {
      has_used(unread[track], offsets_of(track, sources, skipped), bytes_in(order[..i], track))
    }

    invariant every file: List<u8> {
      if transcript.agrees_with(file) {
        piece.after(transcript.written, file)
          == old transcript.written + bytes_at(file, origins_of(order[..i], sources, skipped))
      }
    }

    edit source = unread[chunk.track]
    spec offsets = source.unread()
    piece.copy_next(chunk.size, edit source, edit transcript, read_at, write)
    prove origins_of(order[..i + 1], sources, skipped)
      == origins_of(order[..i], sources, skipped) + offsets[..chunk.size]
  }

  if piece.size > 0 { piece.flush(edit transcript, read_at, write) }
}

fn Source.new(chunks: [Span], skipped: Size) -> Source {
  claim has_used(result, offsets_in(chunks), skipped)

  var source = Source { chunks }, left = skipped
  while left > 0 {
    invariant has_used(source, offsets_in(chunks), skipped - left)

    left -= source.next(left).size()
  }

  source
}

// Takes the track's next bytes, stopping early at the end of an input chunk.
fn Source.next(edit self, max_size: Size) -> Span {
  claim result.end - result.start <= max_size
  claim (old self).unread() == range_list(result.start, result.end) + @unread()

  chunk = @chunks.first() else panic("the plan has more bytes than the track")
  start = chunk.start + @used
  end = min(start + max_size, chunk.end)
  @used += end - start
  if end == chunk.end { self = Source { chunks: @chunks[1..] } }
  Span { start, end }
}

type Piece {
  parts: List<Part> = [],
  size: Size = 0,  // The total size of the parts.
  input: List<u8>,
  output: List<u8>,
  origins: ProofOnly<List<Int>> = proof_only([]),  // Where each of its bytes is in the input.
}
  claim @origins.size == @size and @input.size == @output.size
  claim every part in @parts { part.fits(@origins) }
  claim every at in 0..@size { is_filled(@parts, at) }

fn Piece.new(capacity: PieceSize) -> Piece {
  Piece { input: List.filled(capacity, u8(0)), output: List.filled(capacity, u8(0)) }
}

fn Piece.room(self) -> Size { @output.size - @size }

fn Piece.add(edit self, from: Span) {
  claim @origins == old @origins + range_list(from.start, from.end)

  @parts.push(Part { from, to: @size })
  @size += from.size()
  @origins = proof_only(@origins + range_list(from.start, from.end))
}

// Adds a source's next `count` bytes, and flushes the piece whenever it's full.
fn Piece.copy_next<E>(
  edit self,
  count: Size,
  edit source: Source,
  edit transcript: Transcript,
  read_at: fn(Size, edit [u8]) fails E,
  write: fn([u8]) fails E,
) {
  claim if succeeds {
    @output.size == old @output.size
      and count <= (old source).unread().size
      and source.unread() == (old source).unread()[count..]
  }

  claim every file: List<u8> {
    if succeeds and transcript.agrees_with(file) {
      (old transcript).agrees_with(file)
        and @after(transcript.written, file)
          == (old self).after(old transcript.written, file)
            + bytes_at(file, (old source).unread()[..count])
    }
  }

  spec offsets = source.unread()
  var left = count
  while left > 0 {
    invariant 0 <= left <= count and @output.size == old @output.size
    invariant count - left <= offsets.size and source.unread() == offsets[count - left..]
    invariant every file: List<u8> {
      if transcript.agrees_with(file) {
        (old transcript).agrees_with(file)
          and @after(transcript.written, file)
            == (old self).after(old transcript.written, file)
              + bytes_at(file, offsets[..count - left])
      }
    }

    from = source.next(min(left, @room()))
    prove offsets[..count - left + from.end - from.start]
      == offsets[..count - left] + range_list(from.start, from.end)
    @add(from)
    left -= from.size()
    if @room() == 0 { @flush(edit transcript, read_at, write) }
  }
}

// Reads the parts, writes them out in the order that they were added, and empties the piece.
fn Piece.flush<E>(
  edit self,
  edit transcript: Transcript,
  read_at: fn(Size, edit [u8]) fails E,
  write: fn([u8]) fails E,
) {
  claim if succeeds { @origins.is_empty() and @output.size == old @output.size }
  claim every file: List<u8> {
    if succeeds and transcript.agrees_with(file) {
      (old transcript).agrees_with(file)
        and transcript.written == old transcript.written + bytes_at(file, old @origins)
    }
  }

  @parts.sort_by_int(part => part.from.start)
  var done = 0
  while done < @parts.size {
    invariant 0 <= done <= @parts.size and transcript.written == old transcript.written
    invariant every file: List<u8> {
      if transcript.agrees_with(file) {
        (old transcript).agrees_with(file) and every at in 0..@size {
          if is_filled(@parts[..done], at) { @output.get(at) == byte_at(file, @origins[at]) }
        }
      }
    }

    parts = leading_neighbors(@parts[done..])
    start = parts[0].from.start
    edit bytes = @input[..parts[parts.size - 1].from.end - start]
    transcript.read(start, edit bytes, read_at)
    scatter(bytes, start, parts, edit @output, @origins)
    done += parts.size
  }

  transcript.write(@output[..@size], write)
  @parts.clear()
  @size = 0
  @origins = proof_only([])
}

// Moves each part to its place in the output, from the bytes that were read at `start`.
fn scatter(
  bytes: [u8],
  start: Size,
  parts: [Part],
  edit output: [u8],
  origins: ProofOnly<List<Int>>,
) {
  proved require every part in parts { part.fits(origins) }
  claim every at in 0..origins.size {
    if is_filled(parts, at) {
      at < output.size and bytes.get(origins[at] - start) == output[at]
    } else {
      output.get(at) == (old output).get(at)
    }
  }

  for part in parts {
    from = bytes[part.from.start - start..part.from.end - start]
    output[part.to..part.to + from.size].copy_from(from)
  }
}

// Returns the first part, and those that follow it in the input without a gap.
fn leading_neighbors(parts: [Part]) -> [Part] {
  claim result.size <= parts.size and result == parts[..result.size]

  var count = 1
  while count < parts.size and parts[count].from.start == parts[count - 1].from.end { count += 1 }
  parts[..count]
}
