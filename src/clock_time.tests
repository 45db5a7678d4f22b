fn seconds_in(text: Str) -> Seconds? { Time.read(text)?.seconds }

test "a time has one, two or three fields" (seconds: u32) {
  last = (seconds % 60).zero_pad(2)
  expect seconds_in("{seconds}") == Seconds(seconds)
  expect seconds_in("{seconds / 60}:{last}") == Seconds(seconds)
  expect seconds_in("{seconds / 3600}:{(seconds / 60 % 60).zero_pad(2)}:{last}") == Seconds(seconds)
}

test "the first field may have any number of digits" {
  expect seconds_in(each("90", "1:30", "0:01:30", "00000000000000000000001:30")) == 90
}

test "the latest time is 4294967295 seconds" {
  expect seconds_in(each("4294967295", "71582788:15", "1193046:28:15")) == 4294967295
  expect seconds_in(each("4294967296", "71582788:16", "1193046:28:16")) is none
  expect seconds_in(each("9223372036854775807:59:59", "18446744073709551616")) is none
}

test "a later field has two digits, and is under 60" {
  expect seconds_in(each("0:5", "0:005", "0:60", "0:60:00", "0:1:30", "0:00:60", "0:+5")) is none
}

test "nothing else is a time" {
  expect seconds_in(each("", ":", ":30", "1:", "1::30", "0:00:00:00")) is none
  expect seconds_in(each("-1", "+1", "1.5", "90s", " 1", "1 ", "1_0", "٣")) is none
}
