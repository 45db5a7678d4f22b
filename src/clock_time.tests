fn seconds_in(text: Str) -> Seconds? { Time.read(text)?.seconds }

test "a time has one, two or three fields" (seconds: u32) {
  last = (seconds % 60).zero_pad(2)
  expect seconds_in("{seconds}") == Seconds(seconds)
  expect seconds_in("{seconds / 60}:{last}") == Seconds(seconds)
  expect seconds_in("{seconds / 3600}:{(seconds / 60 % 60).zero_pad(2)}:{last}") == Seconds(seconds)
}

test "the last field may have a fraction" (time: Seconds) {
  whole = time.units / 1000
  last = "{(whole % 60).zero_pad(2)}.{(time.units % 1000).zero_pad(3)}"
  expect seconds_in("{time}") == time and seconds_in("{Time { seconds: time }}") == time
  expect seconds_in("{whole / 60}:{last}") == time
  expect seconds_in("{whole / 3600}:{(whole / 60 % 60).zero_pad(2)}:{last}") == time
}

test "zeros at the end of a fraction change nothing" {
  expect seconds_in(each("1.5", "1.50", "1.500", "0:01.5")) == 1.5
  expect seconds_in(each("0.05", "0.050")) == 0.05
  expect seconds_in(each("2", "2.0", "2.00", "2.000")) == 2
}

test "a fraction has one to three digits, and follows the last field" {
  expect seconds_in(each(".5", "1.", "1.2345", "1,5", "1.5:00", "1:5.5", "0.0500")) is none
  expect seconds_in(each(".", "1..5", "1.5.5", "1:.5", "0:60.0", "1.:00", "1.5:0")) is none
  expect seconds_in(each("1.-5", "1.+5", "1. 5", "1.5 ", "1.5s", "1.e1", "1.٣", "-0.5")) is none
}

test "the first field may have any number of digits" {
  expect seconds_in(each("90", "1:30", "0:01:30", "00000000000000000000001:30")) == 90
}

test "the latest time is 4294967295 seconds" {
  expect seconds_in(each("4294967295", "71582788:15", "1193046:28:15")) == 4294967295
  expect seconds_in(each("4294967295.000", "1193046:28:15.0")) == 4294967295
  expect seconds_in("4294967294.999") == 4294967294.999
  expect seconds_in(each("4294967295.001", "1193046:28:15.001")) is none
  expect seconds_in(each("4294967296", "71582788:16", "1193046:28:16")) is none
  expect seconds_in(each("9223372036854775807:59:59", "18446744073709551616")) is none
}

test "a later field has two digits, and is under 60" {
  expect seconds_in(each("0:5", "0:005", "0:60", "0:60:00", "0:1:30", "0:00:60", "0:+5")) is none
}

test "nothing else is a time" {
  expect seconds_in(each("", ":", ":30", "1:", "1::30", "0:00:00:00")) is none
  expect seconds_in(each("-1", "+1", "90s", " 1", "1 ", "1_0", "٣")) is none
}
