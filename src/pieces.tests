import ./in_memory

data Copied { reads: List<Text>, writes: List<Text> }

// Copies two tracks, "abcdef" and "XYZ", taking two bytes and one byte in turn.
fn copied(
  file: Str,
  sources: [List<Span>],
  max_piece_size: PieceSize,
  skipped: List<Size> = [0, 0],
) -> Copied {
  order = List.filled_by(6, i => Chunk { track: u8(i % 2), sample_count: 1, size: 2 - i % 2 })
  var reads = List<Text>(), writes = List<Text>(), transcript = Transcript.new()
  copy_samples(
    sources,
    skipped,
    order,
    max_piece_size,
    edit transcript,
    (at, edit into) => {
      in_memory.read_at(file, at, edit into)
      reads.push(into.utf8_lossy())
    },
    piece => writes.push(piece.utf8_lossy()),
  )

  Copied { reads, writes }
}

fn span(start: Size, end: Size) -> Span { Span { start, end } }

test "a piece takes one read for each track" {
  expect copied("abcdef.XYZ", [[span(0, 6)], [span(7, 10)]], 6)
    == Copied { reads: ["abcd", "XY", "ef", "Z"], writes: ["abXcdY", "efZ"] }
}

test "samples that are in order already take one read" {
  sources: List<List<Span>> = [
    [span(0, 2), span(3, 5), span(6, 8)],
    [span(2, 3), span(5, 6), span(8, 9)],
  ]

  expect copied("abXcdYefZ", sources, 99) == Copied { reads: ["abXcdYefZ"], writes: ["abXcdYefZ"] }
}

test "pieces of any size give the same bytes, and read each of them once" {
  size = each(1..=10)
  sources: List<List<Span>> = [[span(8, 11), span(1, 4)], [span(6, 8), span(0, 1)]]
  result = copied("Zdef..XYabc", sources, size)
  expect result.writes == "abXcdYefZ".bytes.chunks(size).map(piece => piece.utf8_lossy())
  expect result.reads.all(bytes => bytes.size <= size)
  expect result.reads.join("").bytes.sorted() == "XYZabcdef".bytes
}

test "bytes that are skipped or left over aren't read" {
  // The skips end inside one track's second chunk, and at the end of the other's first.
  sources: List<List<Span>> = [[span(0, 2), span(2, 11)], [span(11, 13), span(13, 17)]]
  expect copied("...abcdef....XYZ.", sources, 99, skipped: [3, 2])
    == Copied { reads: ["abcdef", "XYZ"], writes: ["abXcdYefZ"] }
}
