import codec

const by_hand = """
  01
  01 00000019 00000002
  00000001 00000003 00000001
  00000002 00000001 00000009 00000002 00000004
  00000002 00000001 00000002 00000001 00000001
  00000001 00000014
  00000001 0000000100000000
  """

fn from_hex(text: Str) -> List<u8> {
  codec.from_hex(text.words().list().join("")) else panic("the test's hex is wrong")
}

// Returns the index above, with the bytes at one place replaced.
fn patched(at: Size, hex: Str) -> List<u8> {
  var body = from_hex(by_hand)
  patch = from_hex(hex)
  body[at..at + patch.size].copy_from(patch)
  body
}

fn pairs(table: Runs) -> List<(Int, Int)> { table.runs.map(run => (run.count, run.value)) }

test "an index that was worked by hand is read, and written back" {
  entries = decode(from_hex(by_hand))
  [entry] = entries else panic("expected one track")
  expect entry.track.kind == :picture
  expect entry.track.ticks_per_second == 25 and entry.track.first_tick == 2
  expect pairs(entry.track.durations) == [(3, 1)]
  expect pairs(entry.track.sizes) == [(1, 9), (2, 4)]
  expect pairs(entry.chunks.sample_counts) == [(1, 2), (1, 1)]
  expect entry.chunks.offset(0) == 20 and entry.chunks.offset(1) == 1 << 32
  expect encode(entries) == from_hex(by_hand)
}

test "an index may have no tracks" { expect encode(decode([0])) == [0] }

test "runs of one value are joined as they're read" {
  expect pairs(decode(patched(30, "00000004"))[0].track.sizes) == [(3, 4)]
}

test "an index that's cut short anywhere is refused" {
  body = from_hex(by_hand)
  for size in 0..body.size { expect decode(body[..size]) fails :index_cut_short }
}

test "each kind of damage is named" {
  expect decode(from_hex("{by_hand} 00")) fails :index_too_long
  expect decode(patched(1, "03")) fails :unknown_kind
  expect decode(patched(2, "00000000")) fails :no_tick_rate
  expect decode(patched(14, "00000000")) fails :empty_run
  expect decode(patched(26, "ffffffff")) fails :table_too_long
  expect decode(patched(30, "00000000")) fails :empty_sample
  expect decode(patched(50, "00000000")) fails :empty_chunk
  expect decode(patched(62, "ffffffff")) fails :index_cut_short
}

test "tables that disagree are refused" {
  expect decode(patched(14, "00000004")) fails :tables_disagree  // A duration too many.
  expect decode(patched(50, "00000003")) fails :tables_disagree  // A sample too many in a chunk.
  expect decode(patched(46, "00000002 00000001")) fails :tables_disagree  // An offset too few.
}
