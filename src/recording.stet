// Opens a recording: finds its boxes, reads its index, and checks where that says the chunks are.
// No sample is read here.
import ./damage { Damage }
import ./index { Entry, Index }
import ./runs { expand }

pub const signature: [u8] = ['R', 'E', 'E', 'L', 0, 0, 0, 1]
pub const index_tag = "indx"
pub const data_tag = "data"
pub const box_header_size = 12
const first_index_read = 16 << 20  // Enough for the whole index of a million samples or so.

// The bytes of a file from `start` up to, but not including, `end`.
pub data Span { start: Size, end: Size } where start <= end

pub fn Span.size(self) -> Size { @end - @start }

pub type Recording {
  pub readonly file_size: Size,
  pub readonly entries: Index,
  pub readonly chunks: List<List<Span>>,  // Each track's chunks, in the order that they play.
  pub readonly index_body: Span,
  pub readonly data_body: Span,
}
  claim index.is_valid(@entries)
  claim @chunks.size == @entries.size
    and every i in 0..@entries.size { are_chunks_of(@chunks[i], @entries[i]) }
  // The chunks are inside the data box, and no byte is in two of them.
  claim every of_track in @chunks { are_inside(of_track, @data_body) }
  claim every at: Size { chunks_at(@chunks, at) <= 1 }

// Whether the spans are where the entry says that its chunks are.
pub spec fn are_chunks_of(spans: [Span], entry: Entry) -> Bool {
  spans.size == entry.chunks.sample_counts.size and every i in 0..spans.size {
    spans[i].start == entry.chunks.start_of(i)
      and spans[i].end == spans[i].start + entry.chunk_size(i)
  }
}

pub spec fn are_inside(spans: [Span], outer: Span) -> Bool {
  every span in spans { outer.start <= span.start and span.end <= outer.end }
}

// How many chunks hold the file's byte at `at`.
spec fn chunks_at(chunks: [List<Span>], at: Int) -> Int {
  chunks.sum(of_track => spans_at(of_track, at))
}

spec fn spans_at(spans: [Span], at: Int) -> Int { spans.count(span => span.start <= at < span.end) }

pub fn Recording.tracks(self) -> List<index.Track> { @entries.map(entry => entry.track) }

pub fn box_header(tag: Str, body_size: Size) -> List<u8> {
  concat([tag, u64(body_size).be_bytes()])
}

// `read_at` fills a buffer from an offset in the file. It's never asked for bytes past `file_size`.
pub fn open<E>(file_size: Size, read_at: fn(Size, edit [u8]) fails E) -> Recording {
  claim never panics
  claim if succeeds { result.file_size == file_size }

  (index_body, data_body) = find_boxes(file_size, read_at)
  entries = read_index(index_body, first_index_read, read_at)
  chunks = entries.map(entry => locate_chunks(entry, data_body))
  if any_overlap(chunks) { fail Damage.chunks_overlap }
  Recording { file_size, entries, chunks, index_body, data_body }
}

// Returns where the bodies of the index box and the data box are.
fn find_boxes<E>(file_size: Size, read_at: fn(Size, edit [u8]) fails E) -> (Span, Span) {
  var found = List.filled(min(signature.size, file_size), u8(0))
  read_at(0, edit found)
  if found != signature { fail Damage.no_signature }

  var index_body: Span? = none, data_body: Span? = none
  var at: Size = signature.size
  while at < file_size {
    if file_size - at < box_header_size { fail Damage.box_cut_short }
    var header = [u8(0); box_header_size]
    read_at(at, edit header)

    tag = header[..4]
    if tag != index_tag.bytes and tag != data_tag.bytes { fail Damage.unknown_box }
    edit body = if tag == index_tag.bytes { index_body } else { data_body }
    if body is not none { fail Damage.repeated_box }

    start = at + box_header_size
    size = header.load_be64(4)
    if size > u64(file_size - start) { fail Damage.box_cut_short }
    at = start + Int(size)
    body = Span { start, end: at }
  }

  (index_body else fail Damage.no_index, data_body else fail Damage.no_data)
}

// A damaged box may be as large as the file, and full of samples. So more of it is only read while
// decoding what has been read finds no fault but that it's cut short.
fn read_index<E>(body: Span, first_read: Size, read_at: fn(Size, edit [u8]) fails E) -> Index {
  require first_read > 0
  claim if succeeds { index.is_valid(result) }

  var bytes = List<u8>()
  loop {
    done = bytes.size
    bytes.grow_to(min(body.size(), max(first_read, 2 * done)), 0)
    read_at(body.start + done, edit bytes[done..])
    if bytes.size == body.size() { return index.decode(bytes) }

    _ = index.decode(bytes) catch :index_cut_short { continue }
    fail Damage.index_too_long
  }
}

fn locate_chunks(entry: Entry, data_body: Span) -> List<Span> {
  require entry.is_consistent()
  claim if succeeds {
    are_chunks_of(result, entry) and are_inside(result, data_body)
  }

  var chunks = List<Span>()
  var sample_counts = entry.chunks.sample_counts.reader(), sizes = entry.track.sizes.reader()
  for chunk in 0..entry.chunks.offset_count() {
    invariant sample_counts.unread() == expand(entry.chunks.sample_counts.runs)[chunk..]
    invariant sizes.unread() == expand(entry.track.sizes.runs)[entry.chunks.first_sample(chunk)..]
    invariant chunks.size == chunk and are_inside(chunks, data_body)
    invariant every i in 0..chunk {
      chunks[i].start == entry.chunks.start_of(i)
        and chunks[i].end == chunks[i].start + entry.chunk_size(i)
    }

    start = i128(entry.chunks.offset(chunk))
    end = start + sizes.sum_next(sample_counts.next())
    if start < data_body.start or end > data_body.end { fail Damage.chunk_outside_data }
    chunks.push(Span { start: Int(start), end: Int(end) })
  }

  chunks
}

// Shared bytes would let a small file stand for an output of almost any size.
fn any_overlap(chunks: [List<Span>]) -> Bool {
  claim if not result {
    every at: Size { chunks_at(chunks, at) <= 1 }
  }

  var by_start = List<Span>()
  for i, of_track in chunks {
    invariant every at: Size { spans_at(by_start, at) == chunks_at(chunks[..i], at) }

    by_start.extend(of_track)
  }

  by_start.sort_by_int(chunk => chunk.start)
  for i in 1..by_start.size {
    invariant every j in 1..min(i, by_start.size) { by_start[j - 1].end <= by_start[j].start }

    if by_start[i].start < by_start[i - 1].end { return true }
  }

  prove every at: Size { spans_at(by_start, at) <= 1 } by { spans_in_order_are_apart(by_start, at) }
  false
}

proof fn spans_in_order_are_apart(spans: [Span], at: Int) {
  require every i in 1..spans.size { spans[i - 1].end <= spans[i].start }
  claim spans_at(spans, at) <= 1
  claim if spans.last() is some(last) and at >= last.end { spans_at(spans, at) == 0 }

  if spans.size > 0 { spans_in_order_are_apart(spans[..spans.size - 1], at) }
}
