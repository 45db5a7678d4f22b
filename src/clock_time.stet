// A TIME on the command line: seconds, to a thousandth, written as 90, 1:30.25 or 0:01:30.125.

const max_seconds = 4_294_967_295

pub type Seconds = Decimal(3) where 0 <= it.units <= 1000 * max_seconds

pub data Time { seconds: Seconds }

pub Time is Shown {
  fn text(self) -> Text { @seconds.text().without_trailing_zeros() }
}

pub Time is FromText {
  misfit = "must be seconds, such as 90, 1:30.25 or 0:01:30.125, up to 4294967295"

  fn read(text: Str) -> Time? {
    (whole, fraction) = text.cut('.')
    fields = whole.split(':').list()
    if fields.size > 3 { return none }

    var seconds = i128(try fields[0].parse_digits(10))
    for field in fields[1..] {
      value = try field.parse_digits(10)
      if field.size != 2 or value >= 60 { return none }
      seconds = 60 * seconds + value
    }

    thousandths = if fraction is some(digits) { try read_thousandths(digits) } else { 0 }
    total = 1000 * seconds + thousandths
    if total > 1000 * max_seconds { return none }
    Time { seconds: Seconds.units(Int(total)) }
  }
}

// Reads the digits after a point.
fn read_thousandths(digits: Str) -> Int? {
  if digits.is_empty() or digits.size > 3 { return none }
  digits.pad_end(3, '0').parse_digits(10)
}
