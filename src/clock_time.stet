// A TIME on the command line: whole seconds, written as 90, 1:30 or 0:01:30.

pub type Seconds = Decimal(3) where 0 <= it <= 4_294_967_295

pub data Time { seconds: Seconds }

pub Time is Shown {
  fn text(self) -> Text { @seconds.text().without_trailing_zeros() }
}

pub Time is FromText {
  misfit = "must be whole seconds, such as 90, 1:30 or 0:01:30, up to 4294967295"

  fn read(text: Str) -> Time? {
    fields = text.split(':').list()
    if fields.size > 3 { return none }

    var seconds = i128(try fields[0].parse_digits(10))
    for field in fields[1..] {
      value = try field.parse_digits(10)
      if field.size != 2 or value >= 60 { return none }
      seconds = 60 * seconds + value
    }

    Time { seconds: Seconds(try u32.of(seconds)) }
  }
}
