import ./generated
import ./in_memory
import ./plain { Chunk, box, file_of, index_box, track_of_words }

// Ten bytes of data, at offsets 20 to 30 if this box comes first.
fn data_box() -> List<u8> { box("data", "0123456789") }

// An index with chunks of 3 and 1 bytes in one track, and a chunk of 2 bytes in another.
fn index_with(first: Int, second: Int, other: Int) -> List<u8> {
  index_box(
    [track_of_words("a bb c"), track_of_words("dd")],
    [
      [Chunk { sample_count: 2, offset: first }, Chunk { sample_count: 1, offset: second }],
      [Chunk { sample_count: 1, offset: other, is_wide: true }],
    ],
  )
}

fn open_with(first: Int, second: Int, other: Int) -> Recording {
  in_memory.open(file_of([data_box(), index_with(first, second, other)]))
}

fn damage_with(first: Int, second: Int, other: Int) -> Damage? {
  _ = open_with(first, second, other) catch damage { return damage }
  none
}

test "chunks may be in any order, with gaps between them" {
  opened = open_with(27, 20, 21)
  expect opened.data_body == Span { start: 20, end: 30 } and opened.index_body.start == 42
  expect opened.chunks[0] == [Span { start: 27, end: 30 }, Span { start: 20, end: 21 }]
  expect opened.chunks[1] == [Span { start: 21, end: 23 }]
}

test "the index may come first" {
  opened = in_memory.open(file_of([box("indx", [0]), data_box()]))
  expect opened.index_body == Span { start: 20, end: 21 }
  expect opened.data_body == Span { start: 33, end: 43 }
}

test "a chunk outside the data box is refused" {
  expect open_with(19, 24, 25) fails Damage.chunk_outside_data
  expect open_with(28, 20, 21) fails Damage.chunk_outside_data
  expect open_with(20, 23, Int.max_value()) fails Damage.chunk_outside_data
}

test "chunks that share a byte are refused" {
  expect open_with(20, 22, 25) fails Damage.chunks_overlap
  expect open_with(21, 27, 20) fails Damage.chunks_overlap
  expect open_with(20, 25, 25) fails Damage.chunks_overlap
}

test "three chunks are accepted just where they fit without sharing a byte" {
  for first in 19..=30 {
    for second in 19..=30 {
      for other in 19..=30 {
        bytes = [first, first + 1, first + 2, second, other, other + 1]
        expected: Damage? = if bytes.any(at => not 20 <= at < 30) {
          :chunk_outside_data
        } else if Set.of(bytes).size < bytes.size {
          :chunks_overlap
        } else {
          none
        }

        expect damage_with(first, second, other) == expected
      }
    }
  }
}

test "a file needs its signature, and one box of each kind" {
  empty_index = box("indx", [0])
  expect in_memory.open("RIFF and so on") fails Damage.no_signature
  expect in_memory.open(file_of([data_box()])) fails Damage.no_index
  expect in_memory.open(file_of([empty_index])) fails Damage.no_data
  expect in_memory.open(file_of([data_box(), empty_index, data_box()])) fails Damage.repeated_box
  expect in_memory.open(file_of([
    data_box(),
    empty_index,
    box("note", []),
  ])) fails Damage.unknown_box
}

test "a box can't be larger than the file" {
  header = concat(["indx", u64.max_value().be_bytes()])
  expect in_memory.open(file_of([data_box(), header])) fails Damage.box_cut_short
}

test "a file that's cut short anywhere is refused" {
  file = file_of([data_box(), index_with(20, 23, 24)])
  for size in 0..file.size {
    expected: Damage = match size {
      0..=7 => :no_signature
      8 | 30 => :no_index
      else => :box_cut_short
    }

    _ = in_memory.open(file[..size]) catch damage {
      expect damage == expected
      continue
    }

    panic("{size} bytes were accepted")
  }
}

type Verdict = accepted(Index) | refused(Damage)

fn verdict_on_index(body: [u8], first_read: Size) -> Verdict {
  span = Span { start: 0, end: body.size }
  entries = read_index(span, first_read, in_memory.reader(body)) catch damage {
    return :refused(damage)
  }

  :accepted(entries)
}

test "an index that's read in steps gets the same verdict" (seed: u32, place: u16, byte: u8) {
  var body = index.encode(in_memory.open(generated.from_seed(seed).file).entries)
  first_read = each(1, 7, 50)
  expect verdict_on_index(body, first_read) == :accepted(index.decode(body))
  expect verdict_on_index(body + List.filled(500, byte), first_read) == :refused(:index_too_long)

  body[place % body.size] = byte
  expect verdict_on_index(body, first_read) == verdict_on_index(body, body.size)
}
