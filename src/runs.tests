// With so few values, neighbors are often equal.
type SmallValue = u32 where it <= 2
type SmallCount = u32 where 1 <= it <= 4

test "equal neighbors are joined into one run" {
  var table = Runs.new()
  for value in [7, 7, 9, 7] { table.push(u32(value)) }
  table.push(7, count: 3)
  expect table.runs.map(run => (run.count, run.value)) == [(2, 7), (1, 9), (4, 7)]
  expect table.size == 7 and table.total == 51
}

test "a table reads back like a plain list" (pushes: List<(SmallValue, SmallCount)>, step: u8) {
  var table = Runs.new(), plain = List<u32>()
  for (value, count) in pushes {
    table.push(value, count)
    plain.grow_by(count, value)
  }

  var one_by_one = table.reader()
  for value in plain { expect one_by_one.next() == value }
  expect one_by_one.is_at_end()

  var in_groups = table.reader()
  for group in plain.chunks(1 + step % 7) {
    expect in_groups.sum_next(u32(group.size)) == group.sum()
  }

  expect in_groups.is_at_end()
}

test "the fullest table doesn't overflow" {
  var table = Runs.new()
  table.push(u32.max_value(), count: max_size - 1)
  expect table.has_room_for(1) and not table.has_room_for(2)
  table.push(u32.max_value())
  var values = table.reader()
  expect table.total == 0xffff_fffe_0000_0001 and values.sum_next(max_size) == table.total
}

test "any stretch of a table can be copied" (pushes: List<(SmallValue, SmallCount)>, a: u8, b: u8) {
  var table = Runs.new(), plain = List<u32>()
  for (value, count) in pushes {
    table.push(value, count)
    plain.grow_by(count, value)
  }

  end = u32(a) % (table.size + 1)
  start = u32(b) % (end + 1)
  expect table.sum_before(end) == plain[..end].sum()

  var copied = Runs.new(), expected = Runs.new()
  copied.push(1)
  copied.extend(table, start, end)
  expected.push(1)
  for value in plain[start..end] { expected.push(value) }
  expect copied == expected
}

test "billions of values are copied at once" {
  var table = Runs.new(), copied = Runs.new()
  table.push(7, count: max_size)
  copied.extend(table, 1, max_size - 1)
  expect copied.runs == [Run { count: max_size - 2, value: 7 }]
}
