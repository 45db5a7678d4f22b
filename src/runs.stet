// A run-length table: a series of numbers, stored as runs of equal ones.

// The most values that a table can stand for. FORMAT.md sets this limit.
pub const max_size = (1 << 32) - 1

pub type Count = u32 where it >= 1
pub data Run { count: Count, value: u32 }

pub type Runs {
  pub readonly runs: List<Run> = [],
  pub readonly size: u32 = 0,   // How many values there are.
  pub readonly total: u64 = 0,  // Their sum.
}
  claim @size == expand(@runs).size and @total == expand(@runs).sum()
  claim @total <= @size * max_size and @runs.size <= @size
  // No run could be joined to the one before it, so a series has only one table.
  claim every i in 1..@runs.size { @runs[i - 1].value != @runs[i].value }

// The series that the runs stand for.
pub spec fn expand(runs: [Run]) -> [u32] {
  last = runs.last() else return []
  expand(runs[..runs.size - 1]) + repeated(last.value, last.count)
}

pub spec fn repeated(value: u32, count: Int) -> [u32] {
  claim result.size == max(count, 0) and result.sum() == result.size * value
  claim every item in result { item == value }

  if count <= 0 { [] } else { repeated(value, count - 1) + [value] }
}

// The sum of a series' first `count` values.
pub spec fn sum_first(values: [u32], count: Int) -> Int {
  claim 0 <= result <= values.sum()

  values[..min(max(count, 0), values.size)].sum()
}

pub proof fn sum_first_grows(values: [u32], fewer: Int, more: Int) {
  require fewer <= more
  claim sum_first(values, fewer) <= sum_first(values, more)
}

pub proof fn sum_from(values: [u32], at: Int, count: Int) {
  require 0 <= at <= at + count <= values.size
  claim values[at..][..count].sum() == sum_first(values, at + count) - sum_first(values, at)
}

// The sums just before and just after the last value of a run, which starts at `at`.
pub proof fn sum_through_run(values: [u32], at: Int, run: Run) {
  require 0 <= at <= values.size, values[at..].starts_with(repeated(run.value, run.count))
  claim sum_first(values, at + run.count) == sum_first(values, at) + run.count * run.value
  claim sum_first(values, at + run.count - 1) == sum_first(values, at + run.count) - run.value
}

pub proof fn values_are_positive(runs: [Run]) {
  require every run in runs { run.value > 0 }
  claim every value in expand(runs) { value > 0 }
}

// A table's first runs stand for no more values than all of them do.
pub proof fn size_grows(runs: [Run], count: Int) {
  require 0 <= count <= runs.size
  claim expand(runs[..count]).size <= expand(runs).size

  if count < runs.size { size_grows(runs[..runs.size - 1], count) }
}

pub fn Runs.new() -> Runs { Runs {} }

pub fn Runs.has_room_for(self, count: Count) -> Bool { count <= max_size - @size }

pub fn Runs.has_no_zero(self) -> Bool { @runs.all(run => run.value > 0) }

// Adds a value to the end of the series, `count` times.
pub fn Runs.push(edit self, value: u32, count: Count = 1) {
  require @has_room_for(count)
  claim expand(@runs) == expand(old @runs) + repeated(value, count)
  claim if (old @runs).last()?.value != value { @runs == old @runs + [Run { count, value }] }
  claim if (old self).has_no_zero() and value > 0 { @has_no_zero() }

  if edit @runs.last() is some(last) and last.value == value {
    last.count += count
  } else {
    @runs.push(Run { count, value })
  }

  @size += count
  @total += u64(count) * value
}

// Adds another table's values, from `start` up to `end`, a run at a time.
pub fn Runs.extend(edit self, other: Runs, start: u32, end: u32) {
  proved require start <= end <= other.size and @size + end - start <= max_size
  claim expand(@runs) == expand(old @runs) + expand(other.runs)[start..end]
  claim if (old self).has_no_zero() and other.has_no_zero() { @has_no_zero() }

  var values = other.reader(), at = start
  _ = values.sum_next(start)
  while at < end {
    invariant start <= at <= end and values.unread() == expand(other.runs)[at..]
    invariant expand(@runs) == expand(old @runs) + expand(other.runs)[start..at]

    run = values.next_run(end - at)
    prove if other.has_no_zero() { run.value > 0 } by { values_are_positive(other.runs) }
    @push(run.value, run.count)
    at += run.count
  }
}

// Returns the sum of the values before the one at `end`.
pub fn Runs.sum_before(self, end: u32) -> u64 {
  proved require end <= @size
  claim result == sum_first(expand(@runs), end)

  var values = @reader()
  values.sum_next(end)
}

// Reads a table's values in order, without expanding it.
pub type Reader {
  rest: [Run],
  used: u32 = 0,  // How many values of the first run have been read.
}
  claim if @rest.is_empty() { @used == 0 } else { @used < @rest[0].count }

// The values that haven't been read.
pub spec fn Reader.unread(self) -> [u32] { expand_rest(@rest, @used) }

spec fn expand_rest(runs: [Run], used: Int) -> [u32] {
  first = runs.first() else return []
  repeated(first.value, first.count - used) + expand(runs[1..])
}

// `expand` works from the last run, and a reader from the first.
proof fn expand_from_front(runs: [Run]) {
  claim expand(runs) == expand_rest(runs, 0)

  if runs.size > 1 { expand_from_front(runs[..runs.size - 1]) }
}

pub fn Runs.reader(self) -> Reader {
  claim result.unread() == expand(@runs)

  proof expand_from_front(@runs)
  Reader { rest: @runs }
}

pub fn Reader.is_at_end(self) -> Bool {
  claim result == @unread().is_empty()

  @rest.is_empty()
}

pub fn Reader.next(edit self) -> u32 {
  proved require not @unread().is_empty()
  claim never panics
  claim (old self).unread() == [result] + @unread()

  @next_run(1).value
}

// Returns the sum of the next `count` values, a run at a time.
pub fn Reader.sum_next(edit self, count: u32) -> u64 {
  proved require count <= @unread().size
  claim never panics
  claim result == (old self).unread()[..count].sum() and @unread() == (old self).unread()[count..]

  spec values = @unread()
  var sum = u64(0), left = count
  while left > 0 {
    invariant sum == values[..count - left].sum() and @unread() == values[count - left..]
    invariant left <= count and sum <= (count - left) * max_size

    run = @next_run(left)
    sum += u64(run.count) * run.value
    left -= run.count
  }

  sum
}

// Reads the rest of the current run, or as little of it as adds up to at least `target`.
pub fn Reader.next_run_reaching(edit self, target: i128) -> Run {
  proved require not @unread().is_empty() and target > 0
  claim (old self).unread() == repeated(result.value, result.count) + @unread()
  claim (result.count - 1) * result.value < target

  value = @rest[0].value
  @next_run(if value == 0 { max_size } else { u32(min((target - 1) / value + 1, max_size)) })
}

// Reads the rest of the current run, or its next `max_count` values if that's fewer.
fn Reader.next_run(edit self, max_count: Count) -> Run {
  proved require not @unread().is_empty()
  claim never panics
  claim result.count <= max_count
  claim (old self).unread() == repeated(result.value, result.count) + @unread()

  run = @rest.first() else panic("read past the end of a table")
  count = min(max_count, run.count - @used)
  proof expand_from_front(@rest[1..])
  @used += count
  if @used == run.count { self = Reader { rest: @rest[1..] } }
  Run { count, value: run.value }
}
